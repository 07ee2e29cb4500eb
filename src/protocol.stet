// The messages of a call. Each is a JSON object on a line of its own, and "type" says which it is.
import json { Json }
import time { Timestamp }
import ./booking { Booking, Demand }
import ./earth { Point }
import ./flight
import ./minutes
import ./network { Network }
import ./outages { Cause, Outage }
import ./route

pub type FlightName = Text
  where 1 <= it.size <= 64 and it.bytes.all(byte => byte is '!'..='~'),
    "must be 1 to 64 ASCII characters, with no spaces"

pub type DelayMinutes = Int where 1 <= it <= flight.horizon_minutes

pub type Request = open(Open) | delay(Delay) | divert(Divert) | position(Waypoint) | end
pub Request is Json { tag = :member("type") }

pub data Open { token: Text, flight: FlightName, demand: Demand, route: List<Waypoint> }
pub data Delay { minutes: DelayMinutes }
pub data Divert { route: List<Waypoint> }
pub data Waypoint { time: Moment, lat: earth.Latitude, lon: earth.Longitude }

pub fn Waypoint.on_earth(self) -> route.Waypoint {
  route.Waypoint { time: @time, point: Point.at(@lat, @lon) }
}

// Each request gets one reply. An update is a better plan, which no request asked for.
pub type Reply = plan(Plan) | update(Plan) | ended | error(Refusal)
pub Reply is Json { tag = :member("type") }

pub data Plan { steps: List<Step>, warnings: List<Warning> }

// A stretch on one beam, or if `handover_to` is given, a handover from that beam to another.
pub data Step { from: Timestamp, until: Timestamp, beam: Text, handover_to: Text? = none }

// A time in which the passengers will have no service.
pub data Warning { from: Timestamp, until: Timestamp, causes: List<Cause> }

pub type Code =
  | bad_message
  | bad_token
  | bad_route
  | bad_position
  | not_open
  | already_open
  | flight_in_use
  | try_later
  | shutting_down

// Why a request wasn't carried out. The code is for programs, and the message is for people.
pub data Refusal { code: Code, message: Text }

pub fn parse(line: [u8]) -> Request {
  json.decode_strict<Request>(line, accepts_non_finite: false) catch e {
    fail Refusal { code: :bad_message, message: e.public_message() }
  }
}

pub fn Reply.line(self) -> Text { json.encode(self) + "\n" }

pub fn plan_of(network: Network, booking: Booking, outages: [Outage]) -> Plan {
  warnings = outages.map(outage => Warning {
    from: timestamp(outage.from),
    until: timestamp(outage.until),
    causes: outage.causes,
  })

  Plan { steps: steps_of(network, booking), warnings }
}

fn steps_of(network: Network, booking: Booking) -> List<Step> {
  var steps = List<Step>(), minute: Int = booking.start
  for run in booking.slots.chunks_by(slot => slot) {
    from = timestamp(minute)
    minute += run.size
    until = timestamp(minute)
    match run[0] {
      :idle => {}
      :on(beam) => steps.push(Step { from, until, beam: network.beams[beam].name })
      :handover(beam, to) => steps.push(Step {
        from,
        until,
        beam: network.beams[beam].name,
        handover_to: network.beams[to].name,
      })
    }
  }

  steps
}

fn timestamp(minute: Int) -> Timestamp { Timestamp.of(minutes.start_of(minute)) }
