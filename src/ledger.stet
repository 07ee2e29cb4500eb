// Every open flight's booking, the load that they put on each beam in each minute, and how what's
// left is shared. All calls share one ledger and edit it in place, where a panic would end the
// server, so each method that edits it has to claim that it never panics.
//
// A call is reset if one request keeps the processor too long. So no method may do more sharing
// than its own flight's booking calls for, however much other calls have left undone.
part ledger_terms, proofs/ledger

import ./beam_minutes { BeamMinute, add_changes, has_minute, held_among, remove_each }
import ./booking { Ask, Booking, Slot }
import ./loads { Loads }
import ./minutes { Minute }
import ./network { BeamId, Capacity }
import ./shares { Shares, nothing_on_an_unused_beam }

pub shared port Bookings = Ledger {
  open,
  booking,
  has_room,
  revise,
  change_ask,
  refresh_units,
  close,
}

pub type Ledger {
  capacities: List<Capacity>,
  bookings: Map<Text, Booking> = Map(),  // These are in the order that their calls opened.
  loads: Loads = Loads.new(),
  shares: Shares = Shares.new(),

  // Where calls that ended left room that hasn't been shared yet. Many may end at once, as in a
  // shutdown, so each beam and minute is put off until a flight that holds it needs it done.
  freed: Set<BeamMinute> = Set(),
  latest: ProofOnly<Int> = proof_only(0),  // The latest minute that any call has said has begun.
}
  // No beam is overbooked in any minute.
  claim every beam: BeamId, minute: Int {
    booked(@bookings, beam, minute) <= capacity_of(@capacities, beam)
  }

  // The loads are exactly what the open flights hold, so no capacity leaks away.
  claim every beam: BeamId, minute: Int {
    @loads.of(beam, minute) == booked(@bookings, beam, minute)
  }

  // Nor do the leasts and the extra units together come to more than a beam's capacity.
  claim every beam: BeamId, minute: Int {
    @loads.of(beam, minute) + @shares.extra_on(beam, minute) <= capacity_of(@capacities, beam)
  }

  // In minutes to come, nothing is left over while a flight wants it, unless it has just been
  // freed.
  claim every beam: BeamId, minute: Int {
    if minute > @latest and not @freed.has((beam, minute)) {
      @shares.extra_on(beam, minute) == min(
        capacity_of(@capacities, beam) - @loads.of(beam, minute),
        @shares.wanted_on(beam, minute),
      )
    }
  }

  claim @shares.follows(@bookings)

  // Every flight that wants more than its least takes part in sharing.
  claim every flight: Text {
    if @bookings.get(flight) is some(own) and @shares.booking_of(flight) is none {
      own.wants_only_its_least()
    }
  }

  claim every minute: Int {
    if @shares.has_begun(minute) { minute <= @latest }
  }
  claim every _, own in @bookings { own.start - 1 <= @latest }
  claim every method { @capacities == old @capacities }

fn capacity_of(capacities: [Capacity], beam: BeamId) -> Capacity { capacities.get(beam) else 0 }

pub fn Ledger.new(take capacities: List<Capacity>) -> Ledger { Ledger { capacities } }

pub fn Ledger.booking(self, flight: Str) -> Booking? { @bookings.get(flight) }

// Gives a flight an empty booking. Returns false if it's already open.
pub fn Ledger.open(edit self, flight: Str, ask: Ask, start: Minute) -> Bool {
  claim never panics
  claim result == not (old @bookings).has(flight)
  claim if result { @bookings.get(flight) == Booking { ask, start } }
  claim result or @bookings.get(flight) == (old @bookings).get(flight)
  claim @keeps_other_bookings(flight, old self)

  // No other flight's units change.
  claim every other: Text, minute: Int {
    (result and other == flight) or @keeps_units(other, minute, old self)
  }

  if @bookings.has(flight) { return false }
  @latest = proof_only(max(@latest, start - 1))
  @bookings[flight] = Booking { ask, start }
  @shares.open(flight, ask, start)
  true
}

// Whether the other flights leave enough of a beam for this one.
pub fn Ledger.has_room(self, flight: Str, beam: BeamId, minute: Int) -> Bool {
  claim result
    == (@bookings.get(flight) is some(own)
      and booked(@bookings, beam, minute) - own.least_on(beam, minute) + own.ask_at(minute).least
        <= capacity_of(@capacities, beam))

  own = @bookings.get(flight) else return false
  @loads.of(beam, minute) - own.least_on(beam, minute) + own.ask_at(minute).least
    <= capacity_of(@capacities, beam)
}

fn Ledger.fits(self, flight: Str, booking: Booking) -> Bool {
  claim result == every beam: BeamId, minute: Int {
    if booking.slot_at(minute).holds(beam) { @has_room(flight, beam, minute) }
  }

  every minute in booking.start..booking.end() {
    match booking.slot_at(minute) {
      :idle => true
      :on(beam) => @has_room(flight, beam, minute)
      :handover(from, to) => @has_room(flight, from, minute) and @has_room(flight, to, minute)
    }
  }
}

// Replaces the part of a flight's booking that isn't settled. Returns false, and changes nothing,
// if the flight isn't open or there's no room for the new slots.
pub fn Ledger.revise(edit self, flight: Str, now: Minute, rest: [Slot]) -> Bool {
  claim never panics
  claim if (old @bookings).get(flight) is some(was) {
    result == every beam: BeamId, minute: Int {
      if minute >= was.first_open(now) and was.revised(now, rest).slot_at(minute).holds(beam) {
        (old self).has_room(flight, beam, minute)
      }
    }
  }

  claim result or identical(self, old self)
  claim @has_only_shared_for(flight, old self)
  claim if result {
    (old @bookings).get(flight) is some(was) and @bookings.get(flight) == was.revised(now, rest)
  }

  claim @keeps_other_bookings(flight, old self)
  claim @keeps_past_units(now, old self)

  was = @bookings.get(flight) else return false
  revised = was.revised(now, rest)
  if not @fits(flight, revised) { return false }
  @rebook(flight, now, revised)
  true
}

// Gives a flight a new ask in the minutes that aren't settled. The beams that it held in those may
// be too full for it now, so it gives them up, and has to be planned again.
pub fn Ledger.change_ask(edit self, flight: Str, now: Minute, ask: Ask) {
  claim never panics
  claim @bookings.get(flight) == (old @bookings).get(flight)?.asking(now, ask)
  claim @has_only_shared_for(flight, old self)
  claim @keeps_other_bookings(flight, old self)
  claim @keeps_past_units(now, old self)

  // Unless its least is larger, there's still room for it on every beam that it held.
  claim if (old @bookings).get(flight) is some(was) {
    every beam: BeamId, minute: Int {
      if was.slot_at(minute).holds(beam) and minute >= was.first_open(now) {
        ask.least > was.ask_at(minute).least or @has_room(flight, beam, minute)
      }
    }
  }

  was = @bookings.get(flight) else return
  settled = was.asking(now, ask)
  if ask.least < ask.demand { @shares.admit(flight, @bookings) }
  @rebook(flight, now, settled)
}

fn Ledger.rebook(edit self, flight: Str, now: Minute, revised: Booking) {
  proved require @bookings.get(flight) is some(own)
    and revised.start == own.start
    and revised.keeps_asks_of(own)
    and every minute: Int {
      minute > now or revised.slot_at(minute) == own.slot_at(minute)
    }

  proved require every beam: BeamId, minute: Int {
    if revised.slot_at(minute).holds(beam) { @has_room(flight, beam, minute) }
  }

  proved require @shares.booking_of(flight) is not none or revised.wants_only_its_least()
  claim never panics
  claim @bookings.get(flight) == revised
  claim @has_only_shared_for(flight, old self)
  claim @keeps_other_bookings(flight, old self)
  claim @keeps_past_units(now, old self)

  was = @bookings[flight]
  var changed = Set<BeamMinute>()
  if not @shares.is_empty() { add_changes(edit changed, was, revised, now) }
  @loads.add(was, -1)
  @loads.add(revised, 1)
  @shares.rebook(flight, revised)
  @bookings[flight] = revised
  remove_each(edit @freed, changed)
  share_out(edit @shares, changed, @capacities, @loads, proof_only(@bookings))
}

// Brings a flight's share up to date: it shares out what ended calls have freed of that flight's
// beams, which may raise other flights' units too, and then records that `now` has begun for it.
// Returns the units that it has in each slot of its booking, or none if it isn't open.
pub fn Ledger.refresh_units(edit self, flight: Str, now: Minute) -> List<Int>? {
  claim never panics
  claim identical(@bookings, old @bookings)
  claim every beam: BeamId, minute: Int {
    not (@holds(flight, beam, minute) and @freed.has((beam, minute)))
  }

  claim (result is none) == (@bookings.get(flight) is none)

  // They're the flight's share, and lie between its least and its demand.
  claim if result is some(units) and @bookings.get(flight) is some(own) {
    units.size == own.slots.size and every i, amount in units {
      ask = own.ask_at(own.start + i)
      amount == ask.least + @shares.extra_of(flight, own.start + i)
        and ask.least <= amount <= ask.demand
        and (own.slots[i] is :on(_) or amount == ask.least)
    }
  }

  // It changes no flight's units, except to share out what had been freed.
  claim every any_flight: Text { @keeps_units_unless_freed(any_flight, old self) }

  claim @has_only_shared_for(flight, old self)

  end = (try @bookings.get(flight)).end()
  @share_freed(flight, end)
  @latest = proof_only(max(@latest, now))
  @shares.keep_time(flight, now)
  @shares.units(flight, @bookings[flight])
}

// Takes a flight out of the ledger, with all that it holds. The others gain nothing from that in a
// minute that has begun.
pub fn Ledger.close(edit self, flight: Str, now: Minute) {
  claim never panics
  claim not @bookings.has(flight)
  claim @keeps_other_bookings(flight, old self)

  // The others' units stay as they were, except to share out what had been freed earlier. What's
  // freed now is only in minutes that haven't begun.
  claim every other: Text {
    other == flight or @keeps_units_unless_freed(other, old self)
  }

  claim every beam: BeamId, minute: Int {
    if minute <= now and @freed.has((beam, minute)) {
      (old @freed).has((beam, minute)) and not (old self).holds(flight, beam, minute)
    }
  }

  claim @has_only_shared_for(flight, old self)

  // What was freed in minutes that have since begun is shared while this flight still counts.
  @share_freed(flight, now + 1)
  @latest = proof_only(max(@latest, now))
  was = @bookings.get(flight) else return
  @loads.add(was, -1)
  @shares.close(flight)
  if @shares.is_empty() {
    @freed = Set()
  } else {
    add_changes(edit @freed, was, Booking { ..was, slots: [] }, now)
  }

  @bookings.retain((name, _) => name != flight)

  // Only this flight's booking has left the sums, as it has left the loads.
  prove every beam: BeamId, minute: Int {
    booked(@bookings, beam, minute)
      == booked(old @bookings, beam, minute) - was.least_on(beam, minute)
  }

  @forget_unused(was)
}

// A beam that an ended flight has left empty has nothing to share, and no flight would refresh it.
fn Ledger.forget_unused(edit self, ended: Booking) {
  claim never panics
  claim identical(self, Ledger { ..old self, freed: @freed })
  claim every pair: BeamMinute {
    if @freed.has(pair) { (old @freed).has(pair) }
  }

  proof unused_beams_have_no_shares(@shares, @loads, @bookings)
  var unused = held_among(@freed, ended, ended.end())
  unused.retain(((beam, minute)) => @loads.of(beam, minute) == 0)
  remove_each(edit @freed, unused)
}

// Shares what has been freed of the beams that one flight holds, in its minutes before `end`.
fn Ledger.share_freed(edit self, flight: Str, end: Int) {
  claim never panics
  claim identical(@bookings, old @bookings) and @shares.has_flights_of(old @shares)
  claim @has_only_shared_for(flight, old self)
  claim every beam: BeamId, minute: Int {
    @freed.has((beam, minute))
      == ((old @freed).has((beam, minute)) and not (minute < end and @holds(flight, beam, minute)))
  }

  claim every any_flight: Text { @keeps_units_unless_freed(any_flight, old self) }

  if @freed.is_empty() { return }
  own = @bookings.get(flight) else return
  due = held_among(@freed, own, end)
  remove_each(edit @freed, due)
  share_out(edit @shares, due, @capacities, @loads, proof_only(@bookings))
}

fn share_out(
  edit shares: Shares,
  changed: Set<BeamMinute>,
  capacities: [Capacity],
  loads: Loads,
  bookings: ProofOnly<Map<Text, Booking>>,
) {
  proved require shares.follows(bookings)
  proved require every beam: BeamId, minute: Int {
    loads.of(beam, minute) == booked(bookings, beam, minute) <= capacity_of(capacities, beam)
  }

  claim never panics
  claim shares.has_flights_of(old shares)
  claim every minute: Int { shares.has_begun(minute) == (old shares).has_begun(minute) }
  claim every flight: Text, minute: Int {
    has_minute(changed, minute)
      or shares.extra_of(flight, minute) == (old shares).extra_of(flight, minute)
  }

  claim every beam: BeamId, minute: Int {
    if changed.has((beam, minute)) {
      shares.fills(beam, minute, capacity_of(capacities, beam) - loads.of(beam, minute))
    } else {
      shares.agrees_on(old shares, beam, minute)
    }
  }

  for (beam, minute) in changed {
    invariant shares.has_flights_of(old shares)
    invariant every when: Int { shares.has_begun(when) == (old shares).has_begun(when) }
    invariant every flight: Text, when: Int {
      has_minute(changed, when)
        or shares.extra_of(flight, when) == (old shares).extra_of(flight, when)
    }

    invariant every other: BeamId, when: Int {
      if changed.has((other, when)) and not _rest.has((other, when)) {
        shares.fills(other, when, capacity_of(capacities, other) - loads.of(other, when))
      } else {
        shares.agrees_on(old shares, other, when)
      }
    }

    load = loads.of(beam, minute)
    proof if load == 0 { nothing_on_an_unused_beam(shares, beam, minute) }
    if load > 0 {
      shares.share(beam, minute, capacity_of(capacities, beam) - load)
    }
  }
}
