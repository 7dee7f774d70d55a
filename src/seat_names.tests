// The rule about names shares `key_of` with the code, so it's tested by itself.
test "spaces and zero-width spaces don't make a name different" (before: Text, after: Text) {
  gap = each(" ", "\t", "\u{a0}", "\u{3000}", "\u{200b}", "\u{2060}", "\u{feff}")
  expect key_of("{before}{gap}{after}") == key_of("{before}{after}")
}

test "capitals don't make a name different, in any alphabet" {
  (one, other) = each(
    ("Sam", "sAM"),
    ("Émile", "éMILE"),
    ("Юля", "юЛЯ"),
    ("Νίκος", "ΝΊΚΟΣ"),
    ("Strauß", "STRAUSS"),
  )
  expect key_of(one) == key_of(other)
}

test "letters, accents, digits and punctuation do" {
  expect key_of("Sam") != key_of(each("Pam", "Sám", "Sam 2", "Sam.", "Samm"))
}

fn seated(names: [Str]) -> List<Seat> { names.map(name => Seat { player_id: "", name }) }

test "a namesake gets the lowest number that's free, however the others are spelled" {
  expect distinct("Sam", seated(["Pam", "Sam 2"])) == "Sam"
  expect distinct("Sam", seated(["Sam", "Sam 3"])) == "Sam 2"
  expect distinct("Sam ", seated(["SAM", "sam2", "S am 3", "Sam 5"])) == "Sam 4"
}

test "eight people with any one name are numbered in turn" (name: Text) {
  var seats = seated([name])
  for number in 2..=8 {
    given = distinct(name, seats)
    expect given.ends_with(" {number}") and key_of(given) == key_of("{name}{number}")
    seats.extend(seated([given]))
  }
}
