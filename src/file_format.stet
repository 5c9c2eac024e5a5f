// What the records have to be, byte for byte. Only claims use this. It's written from README.md,
// and takes no column or width from the writer.
import ./fields { value_of }
import ./layout { Layout, every_value_fits }

spec fn padded(text: [u8], width: Int) -> [u8] { text + repeated_byte(' ', width - text.size) }

pub spec fn customer_line(texts: [Str]) -> [u8] {
  opaque

  require texts.size == 8

  "C".bytes
    + padded(texts[0], 8)
    + padded(texts[1], 30)
    + padded(texts[2], 30)
    + padded(texts[3], 20)
    + padded(texts[4], 10)
    + padded(texts[5], 20)
    + padded(texts[6], 30)
    + padded(texts[7], 30)
    + "\n".bytes
}

pub spec fn continuation_line(
  id: [u8],
  number: Int,
  field_number: Int,
  offset: Int,
  piece: [u8],
) -> [u8] {
  opaque

  "X".bytes
    + padded(id, 8)
    + signed_decimal(number)
    + signed_decimal(field_number)
    + zero_padded(offset, 3)
    + padded(piece, 165)
    + "\n".bytes
}

pub spec fn trailer_line(count: Int) -> [u8] {
  opaque

  "T".bytes + padded(zero_padded(count, 9), 178) + "\n".bytes
}

// The continuations of one field, up to the one for piece `last`. Their numbers carry on from those
// of the fields before it.
pub spec fn continuations_of(layout: Layout, field: Int, last: Int) -> [u8] {
  require 0 <= field < 8, last < layout.splits[field].ends.size

  if last <= 0 { return [] }
  split = layout.splits[field]
  id = layout.splits[0].value
  number = layout.splits[..field].sum(earlier => earlier.continuation_count()) + last
  start = split.ends[last - 1]
  continuations_of(layout, field, last - 1)
    + continuation_line(id, number, field + 1, start, split.value.bytes[start..split.ends[last]])
}

// A customer's own record, and the continuations of the first `field_count` fields.
pub spec fn records_up_to(layout: Layout, field_count: Int) -> [u8] {
  require field_count <= 8

  if field_count <= 0 {
    return customer_line(layout.splits.map(split => split.value[..split.ends[0]]))
  }

  field = field_count - 1
  records_up_to(layout, field) + continuations_of(layout, field, layout.splits[field].ends.size - 1)
}

pub spec fn records_of(layout: Layout) -> [u8] {
  opaque

  records_up_to(layout, 8)
}

// A customer who needs no continuation is just their values, padded, which is what the old writer
// makes of them.
pub proof fn fitting_customer_is_one_plain_record(cells: [Text; 8], layout: Layout) {
  require layout.is_for(cells), every_value_fits(cells)
  claim records_of(layout) == customer_line(cells.map(cell => value_of(cell)))

  prove every i in 0..8 { layout.splits[i].value.size <= layout.splits[i].first_width } by {
    cases i
  }

  prove every i in 0..8 {
    layout.splits[i].ends[0] == layout.splits[i].value.size and layout.splits[i].ends.size == 1
  }

  prove layout.splits.map(split => split.value[..split.ends[0]])
    == cells.map(cell => value_of(cell))
  prove every n in 0..=8 { records_up_to(layout, n) == records_up_to(layout, 0) }
}
