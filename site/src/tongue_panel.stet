// The tongue as one player knows it, with a legend that gives the same counts in words.
import ../../share/candy { Timer }
import ../../src/board { Board }
import ./board_facts { open_round, own_due }
import ./mouth { Chip, Mouth, Piece }

pub table timer_label(timer: Timer) -> Str {
  :now         => "now"
  :next_round  => "next round"
  :round_after => "the round after"
}

// `draft` is the grains that you've chosen and not yet locked in.
pub view TonguePanel(board: Board, draft: List<Timer> = [], bursts: Int = 0) {
  live own = Timer.all.map(due => (due, own_due(board, draft, due)))
  live pieces = List.filled(bursts, Piece.burst)
    + List.filled(board.rivals_fizzing, Piece.hidden)
    + @own.flat_map(((due, count)) => List.filled(count, own_piece(board, due)))

  <div class="stage tongue-panel">
    <Mouth pieces={@pieces} label="The shared tongue"/>
    <ul class="legend">
      if bursts > 0 {
        <li><Chip piece={:burst}/><span>"{bursts} just popped"</span></li>
      }
      if board.rivals_fizzing > 0 { <RivalsGrains board={board}/> }
      for (due, count) in @own if count > 0 key due {
        <li>
          <Chip piece={own_piece(board, due)}/>
          <span>"{count} of yours for round {open_round(board) + due.delay}"</span>
        </li>
      }
      if @pieces.is_empty() { <li>"Nothing is fizzing, as far as you know."</li> }
    </ul>
  </div>
}

view RivalsGrains(board: Board) {
  live sure = board.rivals_sure_to_pop
  live verb = if @sure == 1 { "pops" } else { "pop" }

  <li>
    <Chip piece={:hidden}/>
    <div>
      <span>"{board.rivals_fizzing} still fizzing from rivals"</span>
      if @sure > 0 {
        <span class="sure">"At least {@sure} of them {@verb} in round {open_round(board)}"</span>
      }
    </div>
  </li>
}

pub fn own_piece(board: Board, due: Timer) -> Piece { :timed(due, open_round(board) + due.delay) }
