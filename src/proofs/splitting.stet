// What `reach` comes to, without reference to how the code cuts.
part of splitting

// In printable ASCII, every byte of every record can be used.
pub proof fn ascii_fills_every_piece(value: Str, first_width: Size, count: Size) {
  require every byte in value.bytes { ' ' <= byte <= '~' }
  claim reach(value, first_width, count) == min(value.size, first_width + 40 * count)

  if count > 0 { ascii_fills_every_piece(value, first_width, count - 1) }
}

// These are the offsets between the value's characters, and the Unicode library always finds the
// last one in range. The library doesn't prove that of itself, so splitting.tests tries it.
spec fn are_character_edges(value: Str, edges: [Size]) -> Bool {
  edges.has(0) and every start in edges {
    value.is_boundary(start) and every width in 0..=40 {
      edges.any(edge => edge == furthest_end(value, start, width)) and every edge in edges {
        if edge <= start + width { edge <= furthest_end(value, start, width) }
      }
    }
  }
}

// No piece ends inside a character.
pub proof fn no_character_is_split(value: Str, edges: [Size], first_width: Size, count: Size) {
  require are_character_edges(value, edges), first_width <= 40
  claim edges.any(edge => edge == reach(value, first_width, count))

  if count > 0 { no_character_is_split(value, edges, first_width, count - 1) }
}

// No other way of cutting between characters gets more of the value into as many pieces.
pub proof fn no_cutting_gets_further(value: Str, edges: [Size], first_width: Size, cuts: [Size]) {
  require are_character_edges(value, edges), first_width <= 40
  require every cut in cuts { edges.has(cut) }
  require cuts.size > 0, cuts[0] <= first_width
  require every i in 1..cuts.size { cuts[i] <= cuts[i - 1] + 40 }
  claim cuts[cuts.size - 1] <= reach(value, first_width, cuts.size - 1)

  if cuts.size > 1 {
    no_cutting_gets_further(value, edges, first_width, cuts[..cuts.size - 1])
    no_character_is_split(value, edges, first_width, cuts.size - 2)
  }
}

proof fn reach_grows(value: Str, first_width: Size, fewer: Int, more: Int) {
  require fewer <= more
  claim reach(value, first_width, fewer) <= reach(value, first_width, more)
  decreases more - fewer

  if fewer < more { reach_grows(value, first_width, fewer, more - 1) }
}

proof fn stays_stuck(value: Str, first_width: Size, stuck: Int, count: Int) {
  require stuck >= 0, reach(value, first_width, stuck + 1) == reach(value, first_width, stuck)
  claim reach(value, first_width, count) == reach(value, first_width, min(count, stuck))
  decreases count

  if count > stuck { stays_stuck(value, first_width, stuck, count - 1) }
}
