// The messages of a call. Each is a JSON object on a line of its own, and "type" says which it is.
import json { Json }
import time { Timestamp }
import ./booking { Ask, Booking, Demand, Slot }
import ./earth { Point }
import ./flight
import ./minutes
import ./network { Network }
import ./outages { Cause, Outage, includes }
import ./route

pub type FlightName = Text
  where 1 <= it.size <= 64 and it.bytes.all(byte => byte is '!'..='~'),
    "must be 1 to 64 ASCII characters, with no spaces"

pub type DelayMinutes = Int where 1 <= it <= flight.horizon_minutes

pub type Request =
  | open(Open)
  | delay(Delay)
  | divert(Divert)
  | position(Waypoint)
  | demand(Ask)
  | end

pub Request is Json { tag = :member("type") }

pub data Open {
  token: Text,
  flight: FlightName,
  demand: Demand,
  least: Demand? = none,
  route: List<Waypoint>,
} where (least else demand) <= demand, "least can't be more than demand"

pub data Delay { minutes: DelayMinutes }
pub data Divert { route: List<Waypoint> }
pub data Waypoint { time: Moment, lat: earth.Latitude, lon: earth.Longitude }

pub fn Open.ask(self) -> Ask { Ask { least: @least else @demand, demand: @demand } }

pub fn Waypoint.on_earth(self) -> route.Waypoint {
  route.Waypoint { time: @time, point: Point.at(@lat, @lon) }
}

// Each request gets one reply. An update is a changed plan, which no request asked for.
pub type Reply = plan(Plan) | update(Plan) | ended | error(Refusal)
pub Reply is Json { tag = :member("type") }

pub data Plan { steps: List<Step>, warnings: List<Warning> }

// A stretch on one beam, or if `handover_to` is given, a handover from that beam to another. It
// only has `units` if the call gave its least.
pub data Step {
  from: Timestamp,
  until: Timestamp,
  beam: Text,
  handover_to: Text? = none,
  units: Int? = none,
}

// A time in which the passengers will have no service.
pub data Warning { from: Timestamp, until: Timestamp, causes: List<Cause> }

pub type Code =
  | bad_message
  | bad_token
  | bad_route
  | bad_position
  | not_open
  | already_open
  | flight_in_use
  | try_later
  | shutting_down

// Why a request wasn't carried out. The code is for programs, and the message is for people.
pub data Refusal { code: Code, message: Text }

pub fn parse(line: [u8]) -> Request {
  json.decode_strict<Request>(line, accepts_non_finite: false) catch e {
    fail Refusal { code: :bad_message, message: e.public_message() }
  }
}

pub fn Reply.line(self) -> Text {
  claim any encoded: Text { json.spells(encoded, self) and result == encoded + "\n" }

  json.encode(self) + "\n"
}

// A Timestamp ends with the year 9999, so the claims are about the minutes from 1970 until then.
pub spec fn is_dated(minute: Int) -> Bool { 0 <= minute < 4_223_371_680 }

spec fn is_between(minute: Int, from: Timestamp, until: Timestamp) -> Bool {
  from.to_parts().0 <= minute * 60 < until.to_parts().0
}

pub spec fn Plan.warns_of(self, minute: Int) -> Bool {
  any warning in @warnings { is_between(minute, warning.from, warning.until) }
}

// Whether the steps have one for each minute in which a booking holds a beam, and say nothing else.
pub spec fn shows(steps: [Step], network: Network, booking: Booking, units: [Int]) -> Bool {
  every minute: Int {
    if is_dated(minute) {
      shows_at(steps, network, booking.slot_at(minute), units.get(minute - booking.start), minute)
    }
  }
}

spec fn shows_at(steps: [Step], network: Network, slot: Slot, units: Int?, minute: Int) -> Bool {
  (slot is :idle or any step in steps { is_between(minute, step.from, step.until) })
    and every step in steps {
      if is_between(minute, step.from, step.until) {
        step.names(network, slot) and step.units == units
      }
    }
}

spec fn Step.names(self, network: Network, slot: Slot) -> Bool {
  match slot {
    :idle => false
    :on(beam) => is_named(network, beam, @beam) and @handover_to is none
    :handover(from, to) =>
      is_named(network, from, @beam) and @handover_to is some(name) and is_named(network, to, name)
  }
}

spec fn is_named(network: Network, beam: Int, name: Str) -> Bool {
  network.beams.get(beam) is some(found) and found.name == name
}

// `units` has an item for each of the booking's slots, or is empty if the call isn't told them.
pub fn plan_of(network: Network, booking: Booking, units: [Int], outages: [Outage]) -> Plan {
  claim shows(result.steps, network, booking, units)
  claim every minute: Int {
    if is_dated(minute) { result.warns_of(minute) == includes(outages, minute) }
  }

  claim result.warnings.size == outages.size
    and every i, outage in outages { result.warnings[i].causes == outage.causes }

  warnings = outages.map(outage => Warning {
    from: timestamp(outage.from),
    until: timestamp(outage.until),
    causes: outage.causes,
  })

  Plan { steps: steps_of(network, booking, units), warnings }
}

// Returns a step for each run of equal slots, with equal units, that aren't idle.
fn steps_of(network: Network, booking: Booking, units: [Int]) -> List<Step> {
  claim shows(result, network, booking, units)

  var steps = List<Step>(), begin: Int = booking.start
  for last in booking.start..booking.end() {
    invariant booking.start <= begin <= last
    invariant every minute in begin..last {
      booking.slot_at(minute) == booking.slot_at(last)
        and units.get(minute - booking.start) == units.get(last - booking.start)
    }

    invariant every minute: Int {
      if is_dated(minute) {
        shows_at(
          steps,
          network,
          if minute < begin { booking.slot_at(minute) } else { :idle },
          units.get(minute - booking.start),
          minute,
        )
      }
    }

    (slot, amount) = (booking.slot_at(last), units.get(last - booking.start))
    if booking.slot_at(last + 1) == slot and units.get(last + 1 - booking.start) == amount {
      continue
    }

    if step_of(network, slot, amount, begin, last + 1) is some(step) { steps.push(step) }
    begin = last + 1
  }

  steps
}

fn step_of(network: Network, slot: Slot, units: Int?, begin: Int, end: Int) -> Step? {
  claim (result is none) == (slot is :idle)
  claim if result is some(step) {
    step.names(network, slot) and step.units == units and every minute: Int {
      if is_dated(minute) {
        is_between(minute, step.from, step.until) == (begin <= minute < end)
      }
    }
  }

  (from, until) = (timestamp(begin), timestamp(end))
  match slot {
    :idle => none
    :on(beam) => Step { from, until, beam: network.beams[beam].name, units }
    :handover(beam, to) => Step {
      from,
      until,
      beam: network.beams[beam].name,
      handover_to: network.beams[to].name,
      units,
    }
  }
}

fn timestamp(minute: Int) -> Timestamp {
  claim every other: Int {
    if is_dated(other) { (other * 60 < result.to_parts().0) == (other < minute) }
  }

  Timestamp.of(minutes.start_of(minute))
}
