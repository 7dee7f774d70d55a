// Telling a game's players apart by name.
import unicode
import ./game { Seat }

// Any kind of space, including those that have no width.
fn is_gap(c: Char) -> Bool {
  c.is_space() or c is '\u{200b}'..='\u{200d}' | '\u{2060}' | '\u{feff}'
}

// Two names count as the same if this gives the same for both.
pub fn key_of(name: Str) -> Text {
  var kept = ""
  for c in name.chars {
    if not is_gap(c) { kept.push_char(c) }
  }

  unicode.name_key(kept)
}

fn is_taken(name: Str, seats: [Seat]) -> Bool {
  seats.any(seat => key_of(seat.name) == key_of(name))
}

pub spec fn are_distinct(seats: [Seat]) -> Bool {
  every seat in seats {
    seats.count(other => key_of(other.name) == key_of(seat.name)) == 1
  }
}

// Returns `seats` with `seat` at the end, numbered if its name is taken.
pub fn add(seats: [Seat], seat: Seat) -> List<Seat> {
  claim result.size == seats.size + 1
  spec added = result[seats.size]
  claim result == seats + [added] and added.player_id == seat.player_id
  claim result.count(other => key_of(other.name) == key_of(added.name)) == 1
  claim if are_distinct(seats) { are_distinct(result) }

  named = Seat { ..seat, name: distinct(seat.name, seats) }
  seats.list() + [named]
}

// Returns the name under which someone called `name` sits down among `seats`.
fn distinct(name: Str, seats: [Seat]) -> Text {
  claim every seat in seats { key_of(seat.name) != key_of(result) }
  claim is_taken(name, seats) or result == name

  if not is_taken(name, seats) { return name }
  (stem, _) = unicode.split_suffix_where(name, is_gap)
  "{stem} {free_number(stem, seats)}"
}

fn free_number(stem: Str, seats: [Seat]) -> Int {
  claim result >= 2 and not is_taken("{stem} {result}", seats)
  claim every lower in 2..result { is_taken("{stem} {lower}", seats) }

  var number = 2
  while is_taken("{stem} {number}", seats) {
    invariant every lower in 2..number { is_taken("{stem} {lower}", seats) }

    number += 1
  }

  number
}
