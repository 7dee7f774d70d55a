// How a player is shown, wherever a game lists them.
import icons { Icon }

// It's a badge, since a person could put any word or picture in their name.
pub view RobotBadge() {
  <span class="badge robot"><Icon name={icons.bot}/>"Robot"</span>
}

// This goes under a move that a stand-in made.
pub view StandInMark() { <small class="stand-in">"stand-in"</small> }

// The stand-in's share has a line of its own, which leaves room for a name on a phone.
pub view Points(total: Int, by_stand_in: Int) {
  {total.with_noun("point", "points")}
  if by_stand_in > 0 {
    ", " <span class="stand-in">"{by_stand_in} by stand-in"</span>
  }
}

// A name that doesn't fit is shortened before its number, which is what tells namesakes apart.
pub view PlayerName(name: Str) {
  live end = number_start(name)

  <span class="name player-name" title={name}>
    <span>{name[..@end]}</span>
    if @end < name.size { <span class="name-number">{name[@end..]}</span> }
  </span>
}

// A game's numbers have one digit. This keeps two of them, for "Sam 2 2" beside "Sam 2".
fn number_start(name: Str) -> Int {
  var start = name.size
  for _ in 0..2 {
    if start >= 2 and name[start - 2] == ' ' and name[start - 1].is_digit() { start -= 2 }
  }

  start
}

expect ["Sam", "R2", "Sam 2", "Sam 2 2", "1 1 1 1", " 2", ""].map(number_start)
  == [3, 2, 3, 3, 3, 0, 0]
