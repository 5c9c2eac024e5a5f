// The new writer. legacy/custrec.h describes the records.
import ./fields { Field }
import ./file_format {
  continuation_line, continuations_of, customer_line, records_of, records_up_to, trailer_line,
}
import ./layout { Layout }
import ./legacy { TooManyRecords }

pub const record_size = 180
const max_records = 999_999_999

// The records of a file that has no trailer yet. There's no counter to get out of step with them.
pub type Writer { pub readonly bytes: List<u8> }
  claim @bytes.size % record_size == 0

pub fn Writer.new() -> Writer { Writer { bytes: [] } }

// Adds the customer's own record, and then its continuations, numbered from 1.
pub fn Writer.add(edit self, layout: Layout) {
  claim @bytes == old @bytes + records_of(layout)

  // The trailer's count is worked out from the size, and file_format.stet doesn't say what that is.
  claim @bytes.size == old @bytes.size + record_size * (1 + layout.continuation_count())

  @bytes.extend(customer_record(layout))
  id = layout.split(:id).piece(0)
  prove id == layout.splits[0].value
  var number = 0
  for i, field in Field.all {
    invariant number == layout.splits[..i].sum(done => done.continuation_count())
    invariant @bytes == old @bytes + records_up_to(layout, i)
    invariant @bytes.size == old @bytes.size + record_size * (1 + number)

    split = layout.splits[i]
    spec earlier = number
    for index in 1..split.ends.size {
      invariant number == earlier + index - 1
      invariant @bytes
        == old @bytes + records_up_to(layout, i) + continuations_of(layout, i, index - 1)

      number += 1
      @bytes.extend(continuation_record(id, number, field, split.start(index), split.piece(index)))
    }
  }
}

// Returns the whole file, with its trailer.
pub fn Writer.finish(take self) -> List<u8> {
  claim succeeds == ((old self).bytes.size / record_size <= 999_999_999)
  claim if succeeds {
    spec body = (old self).bytes
    result == body + trailer_line(body.size / 180)
  }

  var file = take @bytes
  file.extend(trailer(file.size / record_size))
  file
}

fn trailer(count: Size) -> List<u8> {
  claim succeeds == (count <= 999_999_999)
  claim if succeeds { result == trailer_line(count) }

  if count > max_records { fail TooManyRecords {} }
  var record = blank_record('T')
  put(edit record, 1, count.zero_pad(9))
  record
}

fn customer_record(layout: Layout) -> List<u8> {
  claim result == customer_line(layout.splits.map(split => split.value[..split.ends[0]]))

  var record = blank_record('C')
  for i, field in Field.all {
    invariant every other: Field {
      if Int(other) < i {
        holds(record, other.column, other.width, layout.split(other).piece(0))
      } else {
        holds(record, other.column, other.width, [])
      }
    }

    put(edit record, field.column, layout.split(field).piece(0))
  }

  record
}

fn continuation_record(id: Str, number: Int, field: Field, offset: Size, piece: Str) -> List<u8> {
  require id.size <= 8, 1 <= number <= 3, offset <= 999, piece.size <= 40
  claim result == continuation_line(id, number, Int(field) + 1, offset, piece)

  var record = blank_record('X')
  put(edit record, 1, id)
  put(edit record, 9, "{number}{Int(field) + 1}{offset.zero_pad(3)}")
  put(edit record, 14, piece)
  record
}

// These columns of the record have all of the text, and then only spaces. It describes a record
// that's partly filled in, which the whole lines of file_format.stet can't.
spec fn holds(record: [u8], column: Int, width: Int, text: [u8]) -> Bool {
  text.size <= width and 0 <= column and column + width <= record.size and every i in 0..width {
    record[column + i] == if i < text.size { text[i] } else { ' ' }
  }
}

fn blank_record(kind: u8) -> List<u8> {
  var record = List.filled(record_size, u8(' '))
  record[0] = kind
  record[record_size - 1] = '\n'
  record
}

fn put(edit record: [u8], column: Size, text: [u8]) {
  require column + text.size <= record.size
  claim every i in 0..record.size {
    record[i] == if column <= i < column + text.size { text[i - column] } else { (old record)[i] }
  }

  for i, byte in text { record[column + i] = byte }
}
