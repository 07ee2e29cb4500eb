// Lemmas about counting a plan's minutes.
part of flight

proof fn holds_no_more(slots: [Slot], others: [Slot]) {
  require every i, slot in slots {
    slot is :idle or (i < others.size and others[i] is not :idle)
  }

  claim held_in(slots) <= held_in(others)

  if slots.size > 0 and others.size > 0 { holds_no_more(slots[1..], others[1..]) }
}
