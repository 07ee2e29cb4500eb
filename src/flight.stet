// One flight, for as long as its call lasts. Nothing here waits, so no other call can book anything
// between the making of a plan and its entry in the ledger. `uses Bookings` keeps it that way.
part flight_terms, proofs/flight

import ./booking { Ask, Booking, Slot, held_in }
import ./course { Course }
import ./ledger { Bookings }
import ./minutes { Minute }
import ./network { BeamId, Cover, Network, is_in_order, offers }
import ./outages { Outage }
import ./planner
import ./route { Route, Waypoint }

// A flight has to arrive within this time of its call's opening, which bounds what it holds.
pub const horizon_minutes = 72 * 60

// A flight may have just landed, but a route that ended longer ago than this has the wrong times.
const max_time_since_arrival = 1h

// A caller's clock may be this far out. A position that's ahead by no more is taken as made now.
const max_clock_skew = 1m
const max_position_age = 1h

pub type Rejection = in_use | already_over | too_far_ahead | stale_position | future_position

// However a call ends, even in a panic, its Flight is dropped, and that frees its capacity.
pub unique type Flight {
  pub readonly name: Text,
  course: Course,
  latest_arrival: Moment,
  stale_before: Moment? = none,  // A position from before this would undo newer news.
  now: Moment,  // This never goes back, so setting the clock back can't reopen the past.
} cleanup leave(name)
  // No position is taken as made in the future.
  claim if @stale_before is some(time) { time <= @now }

  // Only a flight in the air has an earliest arrival, so any further delay is one in the air too.
  claim @course.earliest_arrival is none or @course.expected.start_time() <= @now
  claim every method {
    @now >= old @now and @name == old @name and @latest_arrival == old @latest_arrival
  }

fn leave(name: Str) { Bookings.close(name, minutes.containing(Clock.now())) }

pub type News = delay(Duration) | diversion(List<Waypoint>) | position(Waypoint)

pub fn Flight.open(network: Network, name: Str, ask: Ask, take route: Route, now: Moment) -> Flight
    uses Bookings {
  claim before Bookings.open(opened, asked, start) {
    opened == name and asked == ask and start == minutes.containing(now) + 1
  }

  // A call that's refused can't revise the flight of the call that has its name.
  claim before Bookings.revise(revised, minute, _) {
    revised == name and minute == minutes.containing(now) and Bookings.open returned true
  }

  claim if succeeds {
    result.name == name and result.now == now and identical(result.course.expected, route)
  }

  // A route that ended over an hour ago never opens a call.
  claim if Bookings.open called { route.arrival() >= now - 1h }

  claim if succeeds {
    result.course.earliest_arrival is none and result.latest_arrival == now + 72h
  }

  claim if succeeds { result.course.leaves_from(route.waypoints[0]) }
  claim succeeds == Bookings.open returned true
  claim if succeeds { result.is_booked_inside(network) }
  claim if succeeds { result.is_booked_best(network) } except [Bookings.revise]

  check_not_over(route.arrival(), now)
  latest_arrival = now + 1m * horizon_minutes
  if route.arrival() > latest_arrival { fail Rejection.too_far_ahead }
  if not Bookings.open(name, ask, minutes.containing(now) + 1) { fail Rejection.in_use }
  flight = Flight { name, course: Course.new(route), latest_arrival, now }
  flight.book(flight.best_rest(network, flight.booking()))
  flight
}

fn check_not_over(arrival: Moment, now: Moment) {
  if arrival < now - max_time_since_arrival { fail Rejection.already_over }
}

// Plans the rest of the flight again. If this fails, the course and the plan stay as they were.
pub fn Flight.revise(edit self, network: Network, news: News, clock: Moment) uses Bookings {
  claim @now == max(old @now, clock)
  claim before Bookings.revise(name, minute, _) {
    name == old @name and minute == minutes.containing(max(old @now, clock))
  }

  claim if fails {
    identical(@course, old @course) and @stale_before == old @stale_before
  }

  // A position is only taken if it's recent, and no later news has been. The caller's clock may be
  // a minute out.
  claim if succeeds and news is :position(report) {
    @now - 1h <= report.time <= @now + 1m and report.time >= ((old @stale_before) else report.time)
  }

  // A route that ended over an hour ago never changes a plan.
  claim if succeeds and news is :diversion(waypoints) and waypoints.last() is some(last) {
    last.time >= @now - 1h
  }

  claim if succeeds {
    @stale_before == match news {
      :position(report) => min(report.time, @now)
      :delay(_) | :diversion(_) => max(@now - 1m, (old @stale_before) else (@now - 1m))
    }
  }

  // A delay in the air adds to the arrival, which becomes the earliest. Only a diversion clears it.
  claim if succeeds {
    match news {
      :delay(delay) => if (old @course).expected.start_time() <= @now {
        @course.earliest_arrival == (old @course).expected.arrival() + delay
      } else {
        @course.earliest_arrival is none
      }
      :position(_) => @course.earliest_arrival == (old @course).earliest_arrival
      :diversion(_) => @course.earliest_arrival is none
    }
  }

  // The departure time is the latest route's first, plus the delays that came before it.
  claim if succeeds {
    match news {
      :diversion(waypoints) => waypoints.size < 2 or @course.leaves_from(waypoints[0])
      :delay(delay) => if (old @course).departure is some(was) {
        time = if @now < was.time { was.time + delay } else { was.time }
        @course.leaves_from(Waypoint { time, point: was.gate() })
      }
      :position(_) => identical(@course.departure, (old @course).departure)
    }
  }

  // A position from the gate never has the flight leave before that time.
  claim if succeeds and news is :position(report) and @course.departure is some(departure) {
    if min(report.time, @now) < departure.time and report.point.km_to(departure.gate()) <= 10.0 {
      @course.stays_until(departure, report.point)
    }
  }

  claim if succeeds { @course.expected.arrival() <= @latest_arrival }
  claim succeeds == Bookings.revise called
  claim if succeeds { @is_booked_inside(network) }
  claim if succeeds { @is_booked_best(network) } except [Bookings.revise]

  @now = max(@now, clock)
  var stale_before = @now - max_clock_skew
  course = match news {
    :delay(delay) => @course.delayed(delay, @now)
    :diversion(waypoints) => {
      if waypoints.last() is some(last) { check_not_over(last.time, @now) }
      @course.diverted(waypoints, @now)
    }
    :position(report) => {
      time = @time_of(report)
      stale_before = time
      @course.seen_at(Waypoint { ..report, time })
    }
  }

  if course.expected.arrival() > @latest_arrival { fail Rejection.too_far_ahead }
  @course = course
  @stale_before = max(stale_before, @stale_before else stale_before)
  @book(@best_rest(network, @booking()))
}

// Plans the rest of the flight again, with a new demand and least.
pub fn Flight.change_ask(edit self, network: Network, ask: Ask, clock: Moment) uses Bookings {
  claim @now == max(old @now, clock)

  // It says nothing of where the flight is.
  claim identical(@course, old @course) and @stale_before == old @stale_before

  // The ledger is given the new ask, and then the best plan for it.
  spec minute_now = minutes.containing(max(old @now, clock))
  claim before Bookings.change_ask(name, minute, asked) {
    name == old @name and minute == minute_now and asked == ask
  }

  claim before Bookings.revise(name, minute, _) {
    name == old @name and minute == minute_now and Bookings.change_ask called
  }

  claim (@now < @latest_arrival) == Bookings.change_ask called
  claim if @now < @latest_arrival { @is_booked_inside(network) }
  claim if @now < @latest_arrival { @is_booked_best(network) } except [Bookings.revise]

  @now = max(@now, clock)

  // No minute from here on can ever be flown, and a booking mustn't grow past the horizon.
  if @now >= @latest_arrival { return }
  Bookings.change_ask(@name, @minute(), ask)
  @book(@best_rest(network, @booking()))
}

// Takes up capacity that other flights have freed, but only if that wins back a lost minute.
// Returns whether the plan changed.
pub fn Flight.improve(edit self, network: Network, clock: Moment) -> Bool uses Bookings {
  claim @now == max(old @now, clock)
  claim identical(@course, old @course) and @stale_before == old @stale_before
  claim before Bookings.revise(name, minute, _) {
    name == old @name and minute == minutes.containing(max(old @now, clock))
  }

  // The caller is told of every change.
  claim result == Bookings.revise called
  claim result or @has_nothing_to_win(network) except [Bookings.revise]
  claim if result { @is_booked_inside(network) }
  claim if result { @is_booked_best(network) } except [Bookings.revise]

  @now = max(@now, clock)
  booking = @booking()
  if @is_served_wherever_covered(network, booking) { return false }

  rest = @best_rest(network, booking)
  prove every other: List<Slot> {
    if @is_possible_rest(network, booking, other) { held_in(other) <= held_in(rest) }
  }

  if booking.revised(@minute(), rest).held_minutes() <= booking.held_minutes() { return false }
  @book(rest)
  true
}

// This is a quick way to tell that there's nothing to win back.
fn Flight.is_served_wherever_covered(self, network: Network, booking: Booking) -> Bool {
  spec first = booking.first_open(@minute())
  claim if result {
    every other: List<Slot> {
      if @is_possible_rest(network, booking, other) {
        held_in(other) <= held_in(booking.slots_from(first))
      }
    }
  }

  found = @outages(network, booking)
  if not found.all(outage => outage.causes == [:no_coverage]) { return false }
  prove every minute: Int, beam: BeamId {
    if first <= minute <= @course.expected.last_minute() and @may_hold(network, beam, minute) {
      not outages.includes(found, minute) and booking.slot_at(minute) is not :idle
    }
  }

  prove every other: List<Slot> {
    if @is_possible_rest(network, booking, other) {
      held_in(other) <= held_in(booking.slots_from(first))
    }
  } by {
    prove every i, slot in other {
      if slot.ends_on() is some(beam) {
        slot.holds(beam) and booking.slot_at(first + i) is not :idle
      }
    }

    holds_no_more(other, booking.slots_from(first))
  }

  true
}

pub fn Flight.keep_time(edit self, clock: Moment) { @now = max(@now, clock) }

fn Flight.time_of(self, report: Waypoint) -> Moment {
  claim succeeds
    == (@now - 1h <= report.time <= @now + 1m and report.time >= (@stale_before else report.time))
  claim if succeeds { result == min(report.time, @now) }

  if report.time > @now + max_clock_skew { fail Rejection.future_position }
  if report.time < @now - max_position_age { fail Rejection.stale_position }
  if @stale_before is some(last) and report.time < last { fail Rejection.stale_position }
  min(report.time, @now)
}

pub fn Flight.booking(self) -> Booking {
  Bookings.booking(@name) else panic("a Flight is in the ledger")
}

// Has the ledger share out what's been freed of the flight's beams, and move its share on to the
// current minute. Returns the units that it then has in each slot of its booking.
pub fn Flight.refresh_units(self) -> List<Int> {
  Bookings.refresh_units(@name, @minute()) else panic("a Flight is in the ledger")
}

// Returns the outages that the flight has with this booking, from the current minute on.
pub fn Flight.outages(self, network: Network, booking: Booking) -> List<Outage> {
  claim every minute: Int {
    outages.includes(result, minute) == @loses(network, booking, minute)
  }

  // Every minute from now that begins before the earliest arrival is booked or warned of.
  claim if @course.earliest_arrival is some(earliest) {
    every minute: Int {
      if minute >= max(@minute(), booking.start) and minute * 60_000_000 < earliest.micros() {
        booking.slot_at(minute) is not :idle or outages.includes(result, minute)
      }
    }
  }

  claim every outage in result { outage.admits_coverage(network, @course.expected) }

  outages.find(
    network,
    @course.expected,
    booking,
    @minute(),
    (beam, minute) => Bookings.has_room(@name, beam, minute),
  )
}

fn Flight.minute(self) -> Minute { minutes.containing(@now) }

fn Flight.book(self, rest: [Slot]) {
  if not Bookings.revise(@name, @minute(), rest) { panic("a plan has to fit") }
}

// Returns the best slots for the minutes that aren't settled.
fn Flight.best_rest(self, network: Network, booking: Booking) -> List<Slot> {
  // The flight is only given beams that it's inside.
  claim every i, slot in result {
    every beam: BeamId {
      if slot.holds(beam) {
        network.is_inside(beam, @course.expected, booking.first_open(@minute()) + i)
      }
    }
  }

  claim @is_best_rest(network, booking, result)

  first = booking.first_open(@minute())
  var choices = List<List<Cover>>()
  for minute in first..@course.expected.last_minute() + 1 {
    invariant choices.size == minute - first
    invariant every covers in choices { is_in_order(covers) }
    invariant every i, covers in choices {
      every cover in covers { network.is_inside(cover.beam, @course.expected, first + i) }
    }

    invariant every i, covers in choices {
      every beam: BeamId {
        if @may_hold(network, beam, first + i) { offers(covers, beam) }
      }
    }

    choices.push(@choices_in(network, minute))
  }

  prove every other: List<Slot> {
    if other.size == choices.size and @may_hold_all(network, first, other) {
      every i, slot in other { planner.allows(choices[i], slot) }
    }
  }

  planner.plan(booking.slot_at(first - 1).ends_on(), choices, network.handover_minutes)
}

// Returns the beams that the flight is inside for a whole minute, and that have room for it.
fn Flight.choices_in(self, network: Network, minute: Int) -> List<Cover> {
  claim every cover in result { network.is_inside(cover.beam, @course.expected, minute) }
  claim every beam: BeamId {
    if @may_hold(network, beam, minute) { offers(result, beam) }
  }

  claim is_in_order(result)

  if minute < @course.expected.first_minute() { return [] }
  network.covers(@course.expected, minute)
    .filter(cover => Bookings.has_room(@name, cover.beam, minute))
}
