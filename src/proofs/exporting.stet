// Lemmas for `addresses_arrive_whole`.
part of exporting

proof fn entry_is_whole(entry: Entry, layout: Layout, customer: Customer) {
  require is_entry_for(entry, layout), layout.is_for(customer.cells)
  claim every field in 0..address_count {
    entry.values[field] == value_of(customer.cells[field]).bytes
  }
}

proof fn layouts_follow_customers(customers: [Customer], outcomes: [Outcome]) {
  require outcomes.size == customers.size
  require every i, customer in customers { is_outcome_for(outcomes[i], customer) }

  spec fitting = customers.filter(customer => can_be_sent(customer.cells))
  claim sent_layouts(outcomes).size == fitting.size
  claim every i, customer in fitting { sent_layouts(outcomes)[i].is_for(customer.cells) }

  if customers.size > 0 {
    layouts_follow_customers(customers[..customers.size - 1], outcomes[..outcomes.size - 1])
  }
}
