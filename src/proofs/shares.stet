// Lemmas about sums over the sharers.
part of shares

proof fn sums_agree(sharers: [Sharer], others: [Sharer], f: fn(Sharer) -> Int) {
  require sharers.size == others.size, every i, sharer in sharers { f(sharer) == f(others[i]) }
  claim sharers.sum(f) == others.sum(f)

  if sharers.size > 0 { sums_agree(sharers[1..], others[1..], f) }
}

proof fn sum_of_the_rest(
  was: Map<Text, Sharer>,
  rest: Map<Text, Sharer>,
  flight: Str,
  f: fn(Sharer) -> Int,
) {
  require was.has(flight)
  require identical(rest.entry_list(), was.entry_list().filter(entry => entry.key != flight))
  claim rest.values().sum(f) == was.values().sum(f) - f(was[flight])

  entries = was.entry_list()
  at = was.position(flight) else 0
  filter_all(entries[..at], entry => entry.key != flight)
  filter_all(entries[at + 1..], entry => entry.key != flight)
  prove identical(rest.values(), was.values().without(at))
  sum_without(was.values(), at, f)
}

proof fn order_leaves_the_sum(
  one: Map<Text, Sharer>,
  other: Map<Text, Sharer>,
  f: fn(Sharer) -> Int,
) {
  require every flight: Text { identical(one.get(flight), other.get(flight)) }
  claim one.values().sum(f) == other.values().sum(f)

  permutation_of_equal_maps(one, other)
  permutation_sum(one.values(), other.values(), f)
}

pub proof fn nothing_on_an_unused_beam(shares: Shares, beam: BeamId, minute: Int) {
  require every flight: Text {
    if shares.booking_of(flight) is some(booking) { not booking.slot_at(minute).holds(beam) }
  }

  claim shares.extra_on(beam, minute) == 0 == shares.wanted_on(beam, minute)
}
