// Decides which of a customer's values continue, and whether the customer has to be held back.
import ./fields { Field, address_count, cleaned, field_count, required_count, value_of }
import ./splitting { Split, reach }

part proofs/layout

pub const max_continuations = 3

// A customer who can be sent, with a Split for each Field.
pub type Layout { pub readonly splits: List<Split> }
  claim @splits.size == field_count
  claim every field: Field { @splits[Int(field)].first_width == field.width }

  // No required field is shortened.
  claim every field: Field {
    if field.is_required { @splits[Int(field)].is_whole() }
  }

  // Nor is the rest of the address.
  claim @splits[Int(Field.street2)].is_whole()

  // Each continuation repeats the id, so the id itself never continues.
  claim @splits[0].continuation_count() == 0
  claim @splits.sum(split => split.continuation_count()) <= 3

  // A field goes short only when all the continuations are taken, and none by a less important one.
  claim every i in 0..field_count {
    @splits[i].needs_no_more() or @splits[..=i].sum(split => split.continuation_count()) == 3
  }

// Why a customer is held back.
pub type Hold =
  | blank(Field)
  | long_id
  | wide_character(Field)
  | too_many_continuations(required_needs: List<Size>)
  | street2_not_whole

// Gives each field what it needs, in order of priority, until the continuations run out.
fn share(needs: [Size]) -> List<Size> {
  proved require needs.size == field_count
  claim result.size == field_count
  claim result.sum() == min(needs.sum(), max_continuations)
  claim every i in 0..field_count { result[i] <= needs[i] }

  // No field gets a continuation while a more important one is short.
  claim every i in 0..field_count {
    every later in i + 1..field_count {
      if result[later] > 0 { result[i] == needs[i] }
    }
  }

  var shares = copy needs, left: Size = max_continuations
  for i, need in needs {
    shares[i] = min(need, left)
    left -= shares[i]
  }

  shares
}

// Returns what's wrong with a required field, however many continuations it might get.
fn unsendable(field: Field, split: Split) -> Hold? {
  if split.value.is_empty() { return :blank(field) }

  // Each continuation repeats the id, so the id itself can't continue.
  if field == :id and split.value.size > field.width { return :long_id }
  if not split.is_whole() { return :wide_character(field) }
  none
}

fn reason_to_hold(splits: [Split]) -> Hold? {
  proved require splits.size == field_count
  claim (result is none) == fits(splits)

  for field in Field.all {
    if field.is_required and unsendable(field, splits[Int(field)]) is some(hold) { return hold }
  }

  needs = Field.all.map(field => if field.is_required {
    splits[Int(field)].continuation_count()
  } else {
    0
  })

  if needs.sum() > max_continuations { return :too_many_continuations(needs) }

  // street2 is next in priority, so it has whatever the required fields leave.
  street2 = splits[Int(Field.street2)]
  left = max_continuations - needs.sum()
  if street2.is_whole() and street2.continuation_count() <= left {
    none
  } else {
    :street2_not_whole
  }
}

spec fn fits(splits: [Split]) -> Bool {
  splits[0].value.size <= 8
    and (every i in 0..required_count { splits[i].value.size > 0 and splits[i].is_whole() })
    and splits[Int(Field.street2)].is_whole()
    and splits[..address_count].sum(split => split.continuation_count()) <= 3
}

// Takes splits that have all the continuations they could use, and leaves each field its share.
fn Layout.sharing(take splits: List<Split>) -> Layout {
  proved require splits.size == field_count
  proved require every field: Field { splits[Int(field)].first_width == field.width }
  proved require every split in splits { split.needs_no_more() }
  claim succeeds == fits(old splits)
  claim if succeeds {
    every i in 0..field_count { result.splits[i].value == (old splits)[i].value }
  }

  if reason_to_hold(splits) is some(hold) { fail hold }

  shares = share(splits.map(split => split.continuation_count()))
  spec full = splits
  prove full[..address_count].sum(split => split.continuation_count())
    == full.map(split => split.continuation_count())[..address_count].sum()
  prove shares[Int(Field.street2)] == full[Int(Field.street2)].continuation_count()
  for i in 0..field_count {
    invariant splits.size == field_count
    invariant every later in i..field_count { splits[later] == full[later] }
    invariant every done in 0..i {
      splits[done].value == full[done].value
        and splits[done].first_width == full[done].first_width
        and splits[done].ends == full[done].ends[..shares[done] + 1]
    }

    splits[i].limit_to(shares[i])
  }

  prove splits[Int(Field.street2)].ends == full[Int(Field.street2)].ends
  Layout { splits }
}

// The fewest continuations that hold all of a field's value, or 4 if three don't.
spec fn need(cells: [Text; field_count], field: Field) -> Int {
  opaque

  claim 0 <= result <= 4

  value = value_of(cells[Int(field)])
  if reach(value, field.width, 0) == value.size { return 0 }
  if reach(value, field.width, 1) == value.size { return 1 }
  if reach(value, field.width, 2) == value.size { return 2 }
  if reach(value, field.width, 3) == value.size { 3 } else { 4 }
}

spec fn address_need(cells: [Text; field_count]) -> Int {
  opaque

  need(cells, :name)
    + need(cells, :street)
    + need(cells, :city)
    + need(cells, :postcode)
    + need(cells, :street2)
}

pub spec fn can_be_sent(cells: [Text; field_count]) -> Bool {
  opaque

  (every i in 0..required_count { value_of(cells[i]).size > 0 })
    and value_of(cells[0]).size <= 8
    and address_need(cells) <= 3
}

// This is what it means to need no continuation.
pub spec fn every_value_fits(cells: [Text; field_count]) -> Bool {
  every field: Field { value_of(cells[Int(field)]).size <= field.width }
}

pub spec fn Layout.is_for(self, cells: [Text; field_count]) -> Bool {
  every i in 0..field_count { @splits[i].value == value_of(cells[i]) }
}

// Fails with a Hold if the customer can't be sent.
pub fn Layout.of(cells: [Text; field_count]) -> Layout {
  claim succeeds == can_be_sent(cells)
  claim if succeeds { result.is_for(cells) }

  // Whoever has every required field, and nothing too long, is sent whole on one record.
  claim if every_value_fits(cells)
      and (every i in 0..required_count { value_of(cells[i]).size > 0 }) {
    succeeds
      and every split in result.splits { split.is_whole() and split.continuation_count() == 0 }
  }

  splits = Field.all.map(field => Split.of(cleaned(cells[Int(field)]), field.width))

  // Deciding by the pieces is deciding by the cells.
  prove fits(splits) == can_be_sent(cells) by { pieces_decide_as_cells(cells, splits) }
  Layout.sharing(splits)
}

pub fn is_held_back(cells: [Text; field_count]) -> Bool {
  claim result == not can_be_sent(cells)

  _ = Layout.of(cells) catch _ { return true }
  false
}

// The only overlong value that a customer without continuations can have is a company or note that
// no continuation would help, because its next character is too wide for one.
pub proof fn overflow_is_continued_if_it_can_be(layout: Layout, field: Field) {
  spec split = layout.splits[Int(field)]
  claim if layout.continuation_count() == 0 and split.value.size > field.width {
    (field == :company or field == :note) and split.needs_no_more()
  }
}

pub fn Layout.split(self, field: Field) -> read Split { @splits[Int(field)] }

pub fn Layout.continuation_count(self) -> Size { @splits.sum(split => split.continuation_count()) }
