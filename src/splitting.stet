// Cuts a value into the pieces that records can hold.
import unicode

part proofs/splitting

pub const continuation_width = 40

// Where a piece ends if it's as full as it can be: at the end of the value if that fits, or else at
// the start of the first character that doesn't.
spec fn furthest_end(value: Str, start: Int, width: Size) -> Int {
  require value.is_boundary(start)
  claim start <= result <= min(start + width, value.size) and value.is_boundary(result)

  if value.size <= start + width { return value.size }
  start + unicode.grapheme_start(value[start..], width)
}

// How many bytes of a value fit in its field and this many continuations.
pub spec fn reach(value: Str, first_width: Size, continuation_count: Int) -> Int {
  claim 0 <= result <= value.size and value.is_boundary(result)

  if continuation_count <= 0 { return furthest_end(value, 0, first_width) }
  furthest_end(value, reach(value, first_width, continuation_count - 1), 40)
}

// Piece 0 is for the customer's own record, and each later one is for a continuation.
pub type Split {
  pub readonly value: Text,
  pub readonly first_width: Size,
  pub readonly ends: List<Size>,
}
  // Each piece starts where the last one ended, and fits in its record.
  claim @ends.size >= 1 and @ends[0] <= @first_width
  claim every i in 1..@ends.size { @ends[i - 1] < @ends[i] <= @ends[i - 1] + continuation_width }

  // No piece ends among the bytes of one code point.
  claim every end in @ends { end <= @value.size and @value.is_boundary(end) }

  // Each piece is as full as it can be.
  claim every i, end in @ends { end == reach(@value, @first_width, i) }

// Returns the end of the longest piece from `start` that fits, without parting a letter from its
// accents or an emoji from its modifiers.
fn piece_end(value: Str, start: Size, width: Size) -> Size {
  require value.is_boundary(start)
  claim start <= result <= min(start + width, value.size) and value.is_boundary(result)
  claim if value.size <= start + width { result == value.size }
  claim result == furthest_end(value, start, width)

  rest = value[start..]
  if rest.size <= width { value.size } else { start + unicode.grapheme_start(rest, width) }
}

// Cuts the value into as few pieces as possible. They stop short of a character that's too wide for
// a continuation, such as a letter under a heap of accents.
pub fn Split.of(take value: Text, first_width: Size) -> Split {
  claim result.value == old value and result.first_width == first_width
  claim if (old value).size <= first_width {
    result.is_whole() and result.continuation_count() == 0
  }

  claim result.needs_no_more()

  var end = piece_end(value, 0, first_width)
  var ends: List<Size> = [end]
  while end < value.size {
    invariant end == reach(value, first_width, ends.size - 1)
    invariant every i, each_end in ends { each_end == reach(value, first_width, i) }

    next = piece_end(value, end, continuation_width)
    if next == end { break }
    ends.push(next)
    end = next
  }

  prove every count: Size { reach(value, first_width, count) <= end } by {
    stays_stuck(value, first_width, ends.size - 1, count)
    reach_grows(value, first_width, min(count, ends.size - 1), ends.size - 1)
  }

  Split { value, first_width, ends }
}

// No number of continuations would get any further into the value.
pub spec fn Split.needs_no_more(self) -> Bool {
  every count: Size { reach(@value, @first_width, count) <= @ends[@ends.size - 1] }
}

pub fn Split.continuation_count(self) -> Size {
  claim result + 1 == @ends.size

  @ends.size - 1
}

// Returns the offset in the value at which a piece starts.
pub fn Split.start(self, index: Size) -> Size {
  require index < @ends.size

  if index == 0 { 0 } else { @ends[index - 1] }
}

pub fn Split.piece(self, index: Size) -> Str {
  require index < @ends.size

  // Each piece carries on from the one before it, with no gap or overlap.
  claim result
    == if index == 0 { @value[..@ends[0]] } else { @value[@ends[index - 1]..@ends[index]] }

  @value[@start(index)..@ends[index]]
}

// Returns the part of the value that the pieces hold.
pub fn Split.kept(self) -> Str { @value[..@ends[@ends.size - 1]] }

pub fn Split.is_whole(self) -> Bool {
  claim result == (@kept() == @value)

  @ends[@ends.size - 1] == @value.size
}

// Drops the pieces that would need more continuations than this.
pub fn Split.limit_to(edit self, continuation_count: Size) {
  claim @value == old @value and @first_width == old @first_width
  claim @ends == (old @ends).first_items(continuation_count + 1)

  @ends.truncate(continuation_count + 1)
}
