// Checks that when half of 4,000 long flights end in one minute, the rest keep their calls and
// their bookings, and are told of their units. It waits for real minutes, so it isn't in test/. To
// run it:
//
//     stet build && PROGRAM=tmp/main PORT=7400 stet run slow/endings.stet
import json
import math { tau }
import net
import random
import tasks
import time { Timestamp }
import /test/harness {
  Call, Plan, Stop, beams_over_earth, next_minute, open_call, save_beams, with_server,
}

const beam_count = 2000
const flight_count = 4000
const beam_file = "tmp/slow_beams.json"
const demand = `{"type":"demand","demand":4,"least":1}`

// A call that shares its beams, and the latest plan that it was sent.
type Caller { call: Call, plan: Plan = Plan { steps: [], warnings: [] } }

// Takes in the next line, and returns whether it was a reply.
fn Caller.read(edit self) -> Bool {
  line = @call.read_line()
  if line.contains("the line is too long") { return true }
  @plan = json.decode<Plan>(line)
  if @plan.steps.any(step => step.units is none) { panic("a call wasn't told its units") }
  line.contains(`"type":"plan"`)
}

fn Caller.read_reply(edit self) {
  while not @read() {}
}

fn Caller.minutes_held(self) -> Int { @plan.steps.sum(step => step.minutes()) }

fn open_sharing(port: net.Port, flight: Str, route: [Stop], units: Int) -> Caller {
  var caller = Caller { call: open_call(port, flight, route, units, least: 1) }
  caller.read_reply()
  caller
}

// It leaves a random place within two hours, and flies straight for 16 hours at 850 km/h.
fn any_route(edit rng: random.Rng) -> List<Stop> {
  (north, lon) = ((rng.float() * 2.0 - 1.0).asin(), rng.float() * 360.0 - 180.0)
  (bearing, angle) = (rng.float() * tau, 16.0 * 850.0 / 6371.0)
  end_north = (north.sin() * angle.cos() + north.cos() * angle.sin() * bearing.cos()).asin()
  east =
    (bearing.sin() * angle.sin() * north.cos()).atan2(angle.cos() - north.sin() * end_north.sin())
  end_lon = lon + east.to_degrees()
  departure = Clock.now() + 1s * rng.below(7200)
  [
    Stop { time: Timestamp.of(departure), lat: north.to_degrees(), lon },
    Stop {
      time: Timestamp.of(departure + 16h),
      lat: end_north.to_degrees(),
      lon: end_lon - (end_lon / 360.0).round() * 360.0,
    },
  ]
}

fn sleep_until(time: Moment) { _ = tasks.sleep(time - Clock.now()) }

fn check_endings(port: net.Port) {
  var rng = random.new(1), staying = List<Caller>(), leaving = List<Caller>()
  for i in 0..flight_count {
    caller = open_sharing(port, "F{i}", any_route(edit rng), 4)
    if i % 2 == 0 { staying.push(caller) } else { leaving.push(caller) }
  }

  // These two want a whole beam, so the one that stays has an update coming when the other ends.
  sleep_until(next_minute() + 5s)
  minute = next_minute()
  parked = [-1m, 1h].map(offset => Stop { time: Timestamp.of(minute + offset), lat: 0.0, lon: 0.0 })
  leaving.push(open_sharing(port, "rival", parked, 1000))
  var last = open_sharing(port, "last", parked, 1000)

  // Some callers take 57 s over a line, and finish it while the server is busy. Every other one is
  // too long.
  sleep_until(minute - 54s)
  slow = List.filled_by(20, i => (100 * i, " ".repeat(i % 2 * 300_000)))
  for (who, padding) in slow { staying[who].call.socket.add(demand + padding) }
  leaving.clear()
  sleep_until(minute + 3s)
  for (who, padding) in slow { staying[who].call.socket.add(padding + "\n") }

  if last.read() or last.plan.steps.any(step => step.units is some(units) and units < 900) {
    panic("a call wasn't told")
  }

  for (who, _) in slow { staying[who].read_reply() }
  Console.print("the server was busy for {Clock.now() - minute}")

  sleep_until(minute + 2m)
  for edit caller in staying {
    held = caller.minutes_held()
    caller.call.send(demand)
    caller.read_reply()
    if caller.minutes_held() < held { panic("a flight lost service") }
  }
}

fn main() {
  save_beams(beam_file, beams_over_earth(beam_count, 493.0, 1000))
  with_server(beam_file, none, port => check_endings(port))
}
