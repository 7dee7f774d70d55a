// The rule about names shares `key_of` with the code, so it's tested by itself.
test "spaces and zero-width spaces don't make a name different" (before: Text, after: Text) {
  gap = each(" ", "\t", "\u{a0}", "\u{3000}", "\u{200b}", "\u{2060}", "\u{feff}")
  expect key_of("{before}{gap}{after}") == key_of("{before}{after}")
}

test "capitals don't make a name different, in any alphabet" {
  (one, other) = each(
    ("Sam", "sAM"),
    ("Émile", "éMILE"),
    ("Юля", "юЛЯ"),
    ("Νίκος", "ΝΊΚΟΣ"),
    ("Strauß", "STRAUSS"),
  )
  expect key_of(one) == key_of(other)
}

test "letters, accents, digits and punctuation do" {
  expect key_of("Sam") != key_of(each("Pam", "Sám", "Sam 2", "Sam.", "Samm"))
}
