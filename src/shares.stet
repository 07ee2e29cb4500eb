// The units that flights have beyond their leasts. This is part of the ledger, and no part of
// planning, which sees only the leasts.
part shares_terms, proofs/shares

import ./booking { Ask, Booking }
import ./minutes { Minute }
import ./network { BeamId, Capacity }
import ./spare

// A flight whose demand is more than its least, or once was.
type Sharer {
  booking: Booking,
  now: Int,                     // The latest minute that its call has seen begin.
  extras: List<Capacity> = [],  // What it has beyond its least, in each of the booking's slots.
}
  claim @extras.size == @booking.slots.size
  claim every i, extra in @extras { extra <= @booking.ask_at(@booking.start + i).most_extra() }

// A flight in a handover isn't on either beam, so it takes no part.
fn Sharer.is_on(self, beam: BeamId, minute: Int) -> Bool { @booking.slot_at(minute) == :on(beam) }

fn Sharer.extra_in(self, minute: Int) -> Capacity {
  if @booking.slot_at(minute) is :on(_) { @extras[minute - @booking.start] } else { 0 }
}

// The flight keeps its extra units only in the minutes whose slots stay as they were.
fn Sharer.rebooked(self, booking: Booking) -> Sharer {
  proved require booking.keeps_asks_of(@booking)
  claim never panics
  claim identical(result.booking, booking) and result.now == @now
  claim every minute: Int {
    result.extra_in(minute)
      == if booking.slot_at(minute) == @booking.slot_at(minute) { @extra_in(minute) } else { 0 }
  }

  extras: List<Capacity> = List.filled_by(booking.slots.size, i => {
    minute = booking.start + i
    if booking.slots[i] == @booking.slot_at(minute) { @extra_in(minute) } else { 0 }
  })

  Sharer { booking, now: @now, extras }
}

// The sharers are in the order that their calls opened, which settles ties.
pub type Shares { sharers: Map<Text, Sharer> }

pub fn Shares.new() -> Shares { Shares { sharers: Map() } }

pub fn Shares.is_empty(self) -> Bool {
  claim if result {
    every beam: BeamId, minute: Int { @extra_on(beam, minute) == 0 == @wanted_on(beam, minute) }
  }

  @sharers.is_empty()
}

pub fn Shares.open(edit self, flight: Str, ask: Ask, start: Minute) {
  proved require @booking_of(flight) is none
  claim never panics
  claim if ask.least == ask.demand {
    @booking_of(flight) is none
  } else {
    identical(@booking_of(flight), Booking { ask, start })
  }

  claim every other: Text {
    other == flight or identical(@sharers.get(other), (old @sharers).get(other))
  }

  claim every minute: Int {
    if minute >= start { @has_begun(minute) == (old self).has_begun(minute) }
  }

  claim every beam: BeamId, minute: Int { @agrees_on(old self, beam, minute) }

  if ask.least == ask.demand { return }
  @sharers[flight] = Sharer { booking: Booking { ask, start }, now: start - 1 }
}

// Lets a flight that has only asked for its least take part in sharing. It goes where its call's
// opening puts it, which is its place in `bookings`.
pub fn Shares.admit(edit self, flight: Str, bookings: Map<Text, Booking>) {
  proved require bookings.has(flight) and @follows(bookings)
  proved require @booking_of(flight) is not none or bookings[flight].wants_only_its_least()
  claim never panics
  claim identical(@booking_of(flight), bookings.get(flight))
  claim every other: Text {
    other == flight or identical(@booking_of(other), (old self).booking_of(other))
  }

  claim every other: Text, minute: Int {
    @extra_of(other, minute) == (old self).extra_of(other, minute)
  }

  claim every minute: Int {
    if @has_begun(minute) {
      (old self).has_begun(minute) or minute < bookings[flight].start
    }
  }

  claim every beam: BeamId, minute: Int { @agrees_on(old self, beam, minute) }

  if @sharers.has(flight) { return }
  booking = bookings[flight]
  extras: List<Capacity> = List.filled(booking.slots.size, 0)
  @sharers[flight] = Sharer { booking, now: booking.start - 1, extras }

  spec all = @sharers
  var ordered = Map<Text, Sharer>()
  for name, _ in bookings {
    invariant every other: Text {
      is_moved = bookings.has(other) and not _rest.has(other)
      identical(ordered.get(other), if is_moved { all.get(other) } else { none })
        and identical(@sharers.get(other), if is_moved { none } else { all.get(other) })
    }

    if @sharers.swap_remove(name) is some(sharer) { ordered[name] = sharer }
  }

  @sharers = ordered
  prove every beam: BeamId, minute: Int { @agrees_on(old self, beam, minute) } by {
    order_leaves_the_sum(@sharers, all, sharer => sharer.extra_on(beam, minute))
    order_leaves_the_sum(@sharers, all, sharer => sharer.wanted_on(beam, minute))
  }
}

pub fn Shares.rebook(edit self, flight: Str, booking: Booking) {
  proved require if @booking_of(flight) is some(was) { booking.keeps_asks_of(was) }
  claim never panics
  claim every other: Text {
    if other == flight and (old self).booking_of(flight) is not none {
      identical(@booking_of(other), booking)
    } else {
      identical(@booking_of(other), (old self).booking_of(other))
    }
  }

  claim every minute: Int { @has_begun(minute) == (old self).has_begun(minute) }
  claim every other: Text, minute: Int {
    @extra_of(other, minute) == (old self).extra_of(other, minute)
      or (other == flight
        and (old self).booking_of(flight) is some(was)
        and was.slot_at(minute) != booking.slot_at(minute))
  }

  claim every beam: BeamId, minute: Int {
    @agrees_on(old self, beam, minute)
      or ((old self).booking_of(flight) is some(was) and was.differs_on(booking, beam, minute))
  }

  if not @sharers.has(flight) { return }
  spec before = @sharers[flight]
  @sharers[flight] = @sharers[flight].rebooked(booking)
  spec after = @sharers[flight]
  prove every beam: BeamId, minute: Int {
    @agrees_on(old self, beam, minute) or before.booking.differs_on(booking, beam, minute)
  } by {
    if not before.booking.differs_on(booking, beam, minute) {
      prove after.extra_on(beam, minute) == before.extra_on(beam, minute)
      prove after.wanted_on(beam, minute) == before.wanted_on(beam, minute)
      sums_agree(
        @sharers.values(),
        (old @sharers).values(),
        sharer => sharer.extra_on(beam, minute),
      )
      sums_agree(
        @sharers.values(),
        (old @sharers).values(),
        sharer => sharer.wanted_on(beam, minute),
      )
    }
  }
}

pub fn Shares.keep_time(edit self, flight: Str, now: Minute) {
  claim never panics
  claim @has_flights_of(old self)
  claim every other: Text, minute: Int {
    @extra_of(other, minute) == (old self).extra_of(other, minute)
  }

  claim every beam: BeamId, minute: Int { @agrees_on(old self, beam, minute) }
  claim every minute: Int {
    if minute > now { @has_begun(minute) == (old self).has_begun(minute) }
  }

  if edit @sharers.get(flight) is some(sharer) { sharer.now = max(sharer.now, now) }
}

pub fn Shares.close(edit self, flight: Str) {
  claim never panics
  claim @booking_of(flight) is none
  claim every other: Text {
    other == flight or identical(@sharers.get(other), (old @sharers).get(other))
  }

  claim every minute: Int {
    if @has_begun(minute) { (old self).has_begun(minute) }
  }

  claim every beam: BeamId, minute: Int {
    @extra_on(beam, minute) <= (old self).extra_on(beam, minute)
  }

  claim every beam: BeamId, minute: Int {
    @agrees_on(old self, beam, minute)
      or ((old self).booking_of(flight) is some(was) and was.slot_at(minute).holds(beam))
  }

  if not @sharers.has(flight) { return }
  spec was = @sharers[flight]
  @sharers.retain((name, _) => name != flight)
  prove every beam: BeamId, minute: Int {
    @extra_on(beam, minute) == (old self).extra_on(beam, minute) - was.extra_on(beam, minute)
      and @wanted_on(beam, minute)
        == (old self).wanted_on(beam, minute) - was.wanted_on(beam, minute)
  } by {
    sum_of_the_rest(old @sharers, @sharers, flight, sharer => sharer.extra_on(beam, minute))
    sum_of_the_rest(old @sharers, @sharers, flight, sharer => sharer.wanted_on(beam, minute))
  }
}

// Returns the units that a flight has in each slot of its booking.
pub fn Shares.units(self, flight: Str, booking: Booking) -> List<Int> {
  claim never panics
  claim result.size == booking.slots.size
  claim every i, units in result {
    units == booking.ask_at(booking.start + i).least + @extra_of(flight, booking.start + i)
  }

  sharer = @sharers.get(flight)
  List.filled_by(booking.slots.size, i => {
    minute = booking.start + i
    booking.ask_at(minute).least + (sharer?.extra_in(minute) else 0)
  })
}

// Shares `room`, which is what the leasts leave of a beam in one minute, among the flights on it.
pub fn Shares.share(edit self, beam: BeamId, minute: Int, room: Capacity) {
  claim never panics
  claim @fills(beam, minute, room)
  claim @has_flights_of(old self)
  claim every when: Int { @has_begun(when) == (old self).has_begun(when) }
  claim every flight: Text, when: Int {
    when == minute or @extra_of(flight, when) == (old self).extra_of(flight, when)
  }

  claim every other: BeamId, when: Int {
    (other == beam and when == minute) or @agrees_on(old self, other, when)
  }

  found = @find_on(beam, minute)

  // Once the clock has been set back, one call may change a minute that has begun for another.
  if found.has_begun and found.extra <= room { return }

  extras = spare.divide(found.asks, room)
  for i, extra in extras {
    invariant @differs_only_on(old self, beam, minute)
    invariant every later in found.positions[i..] {
      identical(@sharers.values()[later], (old @sharers).values()[later])
    }

    invariant @extra_on(beam, minute)
      == extras[..i].sum() + (old self).extra_at(found.positions[i..], minute)

    @set_extra(found.positions[i], proof_only(beam), minute, extra)
  }

  prove every other: BeamId, when: Int {
    if other != beam or when != minute { @agrees_on(old self, other, when) }
  } by {
    sums_agree(@sharers.values(), (old @sharers).values(), sharer => sharer.extra_on(other, when))
    sums_agree(@sharers.values(), (old @sharers).values(), sharer => sharer.wanted_on(other, when))
  }
}

// The sharers that are on a beam in some minute, and the extra units that they have between them.
data Found {
  positions: List<Size> = [],
  asks: List<Ask> = [],
  extra: i128 = 0,
  has_begun: Bool = false,
}

fn Shares.find_on(self, beam: BeamId, minute: Int) -> Found {
  claim never panics
  claim @lists(result.positions, result.asks, beam, minute)
  claim result.asks.sum(ask => ask.demand - ask.least) == @wanted_on(beam, minute)
  claim result.extra == @extra_on(beam, minute) == @extra_at(result.positions, minute)
  claim if result.has_begun { @has_begun(minute) }

  var found = Found {}
  for position in 0..@sharers.size {
    invariant every earlier in found.positions { earlier < position }
    invariant found.asks.sum(ask => ask.demand - ask.least)
      == @sharers.values()[..position].sum(sharer => sharer.wanted_on(beam, minute))
    invariant found.extra
      == @sharers.values()[..position].sum(sharer => sharer.extra_on(beam, minute))
    invariant found.extra == @extra_at(found.positions, minute)

    sharer = @sharers.value_at(position)
    if not sharer.is_on(beam, minute) { continue }
    found.positions.push(position)
    found.asks.push(sharer.booking.ask_at(minute))
    found.extra += sharer.extra_in(minute)
    if minute <= sharer.now { found.has_begun = true }
  }

  found
}

fn Shares.set_extra(
  edit self,
  position: Size,
  beam: ProofOnly<BeamId>,
  minute: Int,
  extra: Capacity,
) {
  proved require @sharers.values().get(position) is some(was)
    and was.is_on(beam, minute)
    and extra <= was.booking.ask_at(minute).most_extra()
  claim never panics
  claim @differs_only_on(old self, beam, minute)
  claim every i, sharer in @sharers.values() {
    i == position or identical(sharer, (old @sharers).values()[i])
  }

  claim @extra_on(beam, minute)
    == (old self).extra_on(beam, minute)
      - (old @sharers).values()[position].extra_in(minute)
      + extra

  edit sharer = @sharers.value_at(position)
  sharer.extras[minute - sharer.booking.start] = extra
}
