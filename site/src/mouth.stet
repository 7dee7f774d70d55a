// The drawing of the shared tongue.
import ../../share/candy { Timer }

// A grain whose timer is known shows the round that it pops in, and `due` gives it its color.
pub type Piece = timed(due: Timer, pops_in: Int) | hidden | burst

pub view Mouth(pieces: List<Piece>, label: Str) {
  <svg class="mouth" viewBox="0 0 360 340" role="img" aria-label={label}>
    <path
      class="lips"
      d="M14 108C56 22 138 6 180 34C222 6 304 22 346 108C316 200 252 228 180 228S44 200 14 108Z"
    />
    <path class="throat" d="M44 108C98 58 262 58 316 108C286 180 232 198 180 198S74 180 44 108Z"/>
    <path class="teeth" d="M72 90C124 63 236 63 288 90L280 106C228 94 132 94 80 106Z"/>
    <path class="gaps" d="M112 76V99M146 71V97M180 69V96M214 71V97M248 76V99"/>
    <path class="gloss" d="M84 54Q112 32 146 34"/>
    <path
      class="tongue"
      d="M74 156C74 112 140 110 180 124C220 110 286 112 286 156V228C286 298 238 334 180 334S74 298 74 228Z"
    />
    <path class="groove" d="M180 128V250"/>
    for i, piece in pieces key i {
      <g transform={place(i, pieces.size)} style.--order="{i}"><PieceShape piece={piece}/></g>
    }
  </svg>
}

// One grain by itself, for a legend or a button.
pub view Chip(piece: Piece) {
  <svg class="chip" viewBox="-12 -12 24 24" aria-hidden="true"><PieceShape piece={piece}/></svg>
}

const crystal = "M-9-4-3-10 6-9 10-1 7 8-2 10-9 5Z"
const star = "M0-12 3-6 9-9 6-3 12 0 6 3 9 9 3 6 0 12-3 6-9 9-6 3-12 0-6-3-9-9-3-6Z"

view PieceShape(piece: Piece) {
  match piece {
    :timed(due, pops_in) => <g class="grain {due.name}">
      <path d={crystal}/><text>"{pops_in}"</text>
    </g>
    :hidden => <g class="grain unknown"><path d={crystal}/><text>"?"</text></g>
    :burst => <g class="burst"><path d={star}/><circle r="3"/></g>
  }
}

const golden_angle = 2.39996

// Grains spiral outward like a sunflower's seeds, so adding one doesn't move the rest. They shrink
// in steps as the tongue fills.
fn place(index: Int, count: Int) -> Text {
  room = F64(if count <= 12 { 12 } else if count <= 24 { 24 } else { max(count, 48) })
  distance = 88.0 * ((F64(index) + 0.5) / room).sqrt()
  angle = F64(index) * golden_angle
  (x, y) = (180.0 + distance * angle.cos(), 222.0 + distance * angle.sin())
  "translate({x.to_fixed(1)} {y.to_fixed(1)}) scale({(6.2 / room.sqrt()).to_fixed(2)})"
}
