// A lemma for `Layout.of`.
part of layout

proof fn pieces_decide_as_cells(cells: [Text; field_count], splits: [Split]) {
  require splits.size == field_count, every split in splits { split.needs_no_more() }
  require every i in 0..field_count { splits[i].value == value_of(cells[i]) }
  require every field: Field { splits[Int(field)].first_width == field.width }
  claim fits(splits) == can_be_sent(cells)

  prove every field: Field {
    need(cells, field)
      == if splits[Int(field)].is_whole() {
        min(splits[Int(field)].continuation_count(), 4)
      } else {
        4
      }
  }

  prove splits[..address_count].sum(split => split.continuation_count())
    == splits[0].continuation_count()
      + splits[1].continuation_count()
      + splits[2].continuation_count()
      + splits[3].continuation_count()
      + splits[4].continuation_count()
      + splits[5].continuation_count()
}
