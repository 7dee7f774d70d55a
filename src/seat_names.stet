// Telling a game's players apart by name.
import unicode

// Any kind of space, including those that have no width.
fn is_gap(c: Char) -> Bool {
  c.is_space() or c is '\u{200b}'..='\u{200d}' | '\u{2060}' | '\u{feff}'
}

// Two names count as the same if this gives the same for both.
pub fn key_of(name: Str) -> Text {
  var kept = ""
  for c in name.chars {
    if not is_gap(c) { kept.push_char(c) }
  }

  unicode.name_key(kept)
}
