fn Split.pieces(self) -> List<Text> { List.filled_by(@ends.size, index => Text(@piece(index))) }

test "a value that fits is one piece" {
  value = each("", "abc", "abcde", "abcé")
  expect Split.of(value, 5).pieces() == [value]
}

test "a long value fills each piece in turn" {
  expect Split.of("abcde" + "x".repeat(40), 5).pieces() == ["abcde", "x".repeat(40)]
  expect Split.of("abcde" + "x".repeat(41), 5).pieces() == ["abcde", "x".repeat(40), "x"]
}

// Each of these is one character to a person, whatever stands beside it.
table Character | text: Str {
  letter        | "a"
  space         | " "
  two_bytes     | "é"
  three_bytes   | "語"
  accented      | "e\u{301}"
  flag          | "🇳🇴"
  family        | "👩\u{200d}👩\u{200d}👧"
}

test "a character that would straddle the edge moves whole to the next piece" {
  wide = each(Character.all[2..]).text
  expect Split.of("abcd{wide}", 5).pieces() == ["abcd", wide]
}

test "so does a syllable, a keycap or an emoji with a skin tone" {
  wide = each("\u{1112}\u{1161}\u{11ab}", "क्षि", "1\u{fe0f}\u{20e3}", "👍\u{1f3fd}")
  for width in 1..=wide.size { expect Split.of("a{wide}", width).pieces() == ["a", wide] }
}

test "pieces are as full as they can be, and hold only whole characters" (
  characters: List<Character>,
  first_width: u8,
) {
  width = Int(first_width) % 31
  var expected: List<Text> = [""], room = width
  for character in characters {
    if character.text.size > room {
      expected.push("")
      room = 40
    }

    expected[expected.size - 1].add(character.text)
    room -= character.text.size
  }

  split = Split.of(characters.map(character => character.text).join(""), width)
  expect split.pieces() == expected and split.is_whole()
}

test "the pieces stop at a character that's wider than a continuation" {
  split = Split.of("abcdef" + "e" + "\u{301}".repeat(20) + "g", 5)
  expect split.pieces() == ["abcde", "f"] and not split.is_whole()
}

test "a limit drops the last pieces" {
  var split = Split.of("x".repeat(100), 5)
  split.limit_to(1)
  expect split.kept() == "x".repeat(45) and not split.is_whole()
}

// Code points that join with their neighbors, by each of Unicode's rules.
table Joiner      | text: Str {
  letter          | "a"
  space           | " "
  accent          | "\u{301}"
  half_flag       | "\u{1f1f3}"
  emoji           | "👩"
  skin_tone       | "\u{1f3fd}"
  emoji_joiner    | "\u{200d}"
  hangul_initial  | "\u{1100}"
  hangul_vowel    | "\u{1161}"
  hangul_final    | "\u{11a8}"
  hangul_syllable | "한"
  consonant       | "क"
  virama          | "\u{94d}"
  vowel_sign      | "\u{93f}"
  prefix          | "\u{600}"
  control         | "\u{85}"
}

// This is what the proofs take for granted, as `are_character_edges`.
fn expect_cuts_at_last_edge(value: Str) {
  var edges: List<Size> = [0]
  for character in unicode.graphemes(value) { edges.push(edges[edges.size - 1] + character.size) }
  for start in edges {
    for width in 0..=40 {
      expect piece_end(value, start, width) == edges.filter(edge => edge <= start + width).max()
    }
  }
}

test "a piece ends at the last edge between characters that's in range" (joiners: List<Joiner>) {
  expect_cuts_at_last_edge(joiners.first_items(30).map(joiner => joiner.text).join(""))
}

test "so it does for every three joiners in a row, and for a run of them" {
  first = each(Joiner.all).text
  for second in Joiner.all {
    expect_cuts_at_last_edge("{first}{second.text}".repeat(9))
    for third in Joiner.all { expect_cuts_at_last_edge("{first}{second.text}{third.text}") }
  }
}
