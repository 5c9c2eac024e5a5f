fn Split.pieces(self) -> List<Text> { List.filled_by(@ends.size, index => Text(@piece(index))) }

test "a value that fits is one piece" {
  value = each("", "abc", "abcde", "abcé")
  expect Split.of(value, 5).pieces() == [value]
}

test "a long value fills each piece in turn" {
  expect Split.of("abcde" + "x".repeat(40), 5).pieces() == ["abcde", "x".repeat(40)]
  expect Split.of("abcde" + "x".repeat(41), 5).pieces() == ["abcde", "x".repeat(40), "x"]
}

// Each of these is one character to a person, whatever stands beside it.
table Character | text: Str {
  letter        | "a"
  space         | " "
  two_bytes     | "é"
  three_bytes   | "語"
  accented      | "e\u{301}"
  flag          | "🇳🇴"
  family        | "👩\u{200d}👩\u{200d}👧"
}

test "a character that would straddle the edge moves whole to the next piece" {
  wide = each(Character.all[2..]).text
  expect Split.of("abcd{wide}", 5).pieces() == ["abcd", wide]
}

test "pieces are as full as they can be, and hold only whole characters" (
  characters: List<Character>,
  first_width: u8,
) {
  width = Int(first_width) % 31
  var expected: List<Text> = [""], room = width
  for character in characters {
    if character.text.size > room {
      expected.push("")
      room = 40
    }

    expected[expected.size - 1].add(character.text)
    room -= character.text.size
  }

  split = Split.of(characters.map(character => character.text).join(""), width)
  expect split.pieces() == expected and split.is_whole()
}

test "the pieces stop at a character that's wider than a continuation" {
  split = Split.of("abcdef" + "e" + "\u{301}".repeat(20) + "g", 5)
  expect split.pieces() == ["abcde", "f"] and not split.is_whole()
}

test "a limit drops the last pieces" {
  var split = Split.of("x".repeat(100), 5)
  split.limit_to(1)
  expect split.kept() == "x".repeat(45) and not split.is_whole()
}
