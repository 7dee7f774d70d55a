// A game is known by a code that's short enough to call across a room.
import random { Rng }

// These leave out the characters that look alike: 0 and O, and 1, I and L.
const alphabet = "23456789ABCDEFGHJKMNPQRSTUVWXYZ"
const code_size = 6

pub fn draw(edit rng: Rng) -> Text {
  var code = ""
  for _ in 0..code_size { code.push(alphabet[rng.below(alphabet.size)]) }
  code
}

// Returns the code that someone meant by what they typed. There are many kinds of space and
// hyphen, so it keeps just the letters and digits.
pub fn tidy(typed: Str) -> Text {
  typed.upper_ascii().bytes.filter(byte => byte is 'A'..='Z' | '0'..='9').utf8_lossy()
}

expect tidy(" k7q-m2X ") == "K7QM2X"

// Returns the code in what someone typed or pasted, which may be a whole invitation link.
pub fn in_text(text: Str) -> Text {
  upper = text.upper_ascii()
  after_join = upper.cut_text("/JOIN/").1 else return tidy(text)
  tidy(after_join.cut_in(ascii_set("?#")).0)
}

expect in_text(" HTTPS://EXAMPLE.COM/JOIN/K7Q-M2X. ") == "K7QM2X"
expect in_text("https://example.com/join/k7qm2x/?from=chat#top") == "K7QM2X"
expect in_text("#k7q?m2x") == "K7QM2X"
