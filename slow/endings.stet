// Checks that when half of 4,000 long flights end in one minute, the rest keep their calls and
// their bookings, and are told of their units. It waits for real minutes, so it isn't in test/. To
// run it:
//
//     stet build && PROGRAM=tmp/main PORT=7400 stet run slow/endings.stet
import exec
import io
import json { Json }
import math { tau }
import net
import random
import settings
import tasks
import time { Timestamp }

const token = "0123456789abcdef0123"
const beam_count = 2000
const flight_count = 4000
const beam_file = "tmp/slow_beams.json"
const demand = `{"type":"demand","demand":4,"least":1}`

data Beam is Json { name: Text, lat: F64, lon: F64, radius_km: F64, capacity: Int }
data Stop is Json { time: Timestamp, lat: F64, lon: F64 }
data Step { from: Moment, until: Moment, beam: Text, handover_to: Text? = none, units: Int }
data Plan is Json { steps: List<Step> }

type Call { socket: net.Conn, unread: List<u8> = [], plan: Plan = Plan { steps: [] } }

// Takes in the next line, and returns whether it was a reply.
fn Call.read(edit self) -> Bool {
  while not @unread.has('\n') {
    @unread.append(@socket.next() else panic("a call was closed"))
  }

  end = @unread.find_or_end('\n')
  line = copy @unread[..end]
  @unread.remove_range(0, end + 1)
  if line.contains("the line is too long") { return true }
  @plan = json.decode<Plan>(line)
  line.contains(`"type":"plan"`)
}

fn Call.read_reply(edit self) {
  while not @read() {}
}

fn open_call(port: net.Port, flight: Str, route: [Stop], units: Int) -> Call {
  var call = Call { socket: net.connect("127.0.0.1", port) }
  open = json.object()
    .put("type", "open")
    .put("token", token)
    .put("flight", flight)
    .put("demand", units)
    .put("least", 1)
    .put("route", route)
  call.socket.add("{open.finish()}\n")
  call.read_reply()
  call
}

// It leaves a random place within two hours, and flies straight for 16 hours at 850 km/h.
fn any_route(edit rng: random.Rng) -> List<Stop> {
  (north, lon) = ((rng.float() * 2.0 - 1.0).asin(), rng.float() * 360.0 - 180.0)
  (bearing, angle) = (rng.float() * tau, 16.0 * 850.0 / 6371.0)
  end_north = (north.sin() * angle.cos() + north.cos() * angle.sin() * bearing.cos()).asin()
  east =
    (bearing.sin() * angle.sin() * north.cos()).atan2(angle.cos() - north.sin() * end_north.sin())
  end_lon = lon + east.to_degrees()
  departure = Clock.now() + 1s * rng.below(7200)
  [
    Stop { time: Timestamp.of(departure), lat: north.to_degrees(), lon },
    Stop {
      time: Timestamp.of(departure + 16h),
      lat: end_north.to_degrees(),
      lon: end_lon - (end_lon / 360.0).round() * 360.0,
    },
  ]
}

fn next_minute() -> Moment { Clock.now().round_down(1m) + 1m }

fn sleep_until(time: Moment) { _ = tasks.sleep(time - Clock.now()) }

fn Plan.minutes_held(self) -> Int { @steps.sum(step => (step.until - step.from).seconds() / 60) }

fn check_endings(port: net.Port) {
  var rng = random.new(1), staying = List<Call>(), leaving = List<Call>()
  for i in 0..flight_count {
    call = open_call(port, "F{i}", any_route(edit rng), 4)
    if i % 2 == 0 { staying.push(call) } else { leaving.push(call) }
  }

  // These two want a whole beam, so the one that stays has an update coming when the other ends.
  sleep_until(next_minute() + 5s)
  minute = next_minute()
  parked = [-1m, 1h].map(offset => Stop { time: Timestamp.of(minute + offset), lat: 0.0, lon: 0.0 })
  leaving.push(open_call(port, "rival", parked, 1000))
  var last = open_call(port, "last", parked, 1000)

  // Some callers take 57 s over a line, and finish it while the server is busy. Every other one is
  // too long.
  sleep_until(minute - 54s)
  slow = List.filled_by(20, i => (100 * i, " ".repeat(i % 2 * 300_000)))
  for (who, padding) in slow { staying[who].socket.add(demand + padding) }
  leaving.clear()
  sleep_until(minute + 3s)
  for (who, padding) in slow { staying[who].socket.add(padding + "\n") }

  if last.read() or last.plan.steps.any(step => step.units < 900) { panic("a call wasn't told") }
  for (who, _) in slow { staying[who].read_reply() }
  Console.print("the server was busy for {Clock.now() - minute}")

  sleep_until(minute + 2m)
  for edit call in staying {
    held = call.plan.minutes_held()
    call.socket.add("{demand}\n")
    call.read_reply()
    if call.plan.minutes_held() < held { panic("a flight lost service") }
  }
}

fn main() {
  beams = List.filled_by(beam_count, i => Beam {
    name: "b{i}",
    lat: (1.0 - 2.0 * (F64(i) + 0.5) / F64(beam_count)).asin().to_degrees(),
    lon: F64((i * 137_508) % 360_000) / 1000.0 - 180.0,
    radius_km: 493.0,
    capacity: 1000,
  })

  io.save(beam_file, json.object().put("beams", beams).finish())
  program = Env.get("PROGRAM") else panic("PROGRAM isn't set")
  port = settings.port("PORT") else panic("PORT isn't set")
  command = exec.any_program(program, ["--listen", "127.0.0.1:{port}", "--beams", beam_file])
  env: List<exec.Variable> = [exec.Variable { name: "TOKENS", value: "ops:{token}" }]
  :started(server) = exec.start(command, exec.Start { output: :pipe, error: :inherit, env })
    else panic("the server didn't start")
  if Exec.stream(server, :output)?.next() is none { panic("the server didn't start") }

  check_endings(port)

  if exec.stop(server, :term, 10s) is not :exited(0) { panic("the server didn't stop cleanly") }
}
