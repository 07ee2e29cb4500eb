// Checks that 1,000 eight-hour flights on shared beams all get their updates within two seconds of
// a minute's start. It waits for a real minute, so it isn't in test/. To run it:
//
//     stet build && PROGRAM=tmp/main PORT=7400 stet run slow/updates.stet
import exec
import io
import json { Json }
import net
import settings
import tasks
import time { Timestamp }

const token = "0123456789abcdef0123"
const flight_count = 1000
const billion = 1_000_000_000
const beam_file = "tmp/slow_beams.json"

data Beam is Json { name: Text, lat: F64, lon: F64, radius_km: F64, capacity: Int }
data Stop is Json { time: Timestamp, lat: F64, lon: F64 }

// The flight crosses ten beams. It can use any number of units, so each other flight lowers them.
fn open_call(port: net.Port, flight: Str, departure: Moment, least: Int) -> net.Conn {
  route = [
    Stop { time: Timestamp.of(departure), lat: 0.0, lon: 0.0 },
    Stop { time: Timestamp.of(departure + 8h), lat: 0.0, lon: 63.0 },
  ]

  call = net.connect("127.0.0.1", port)
  open = json.object()
    .put("type", "open")
    .put("token", token)
    .put("flight", flight)
    .put("demand", billion)
    .put("least", least)
    .put("route", route)
  call.add("{open.finish()}\n")
  if not read_line(call).contains(`"type":"plan"`) { panic("a call didn't open") }
  call
}

fn read_line(call: net.Conn) -> List<u8> {
  var line = List<u8>()
  while not line.ends_with("\n") { line.append(call.next() else panic("the call was closed")) }
  line
}

fn next_minute() -> Moment { Clock.now().round_down(1m) + 1m }

fn check_updates(port: net.Port) {
  // The opens all have to be in one minute, so that each call is sent just one update.
  if next_minute() - Clock.now() < 45s { _ = tasks.sleep(next_minute() - Clock.now() + 1s) }
  minute = next_minute()

  // They leave within 40 minutes of each other, so the units change in nearly every minute.
  calls = List.filled_by(flight_count, i => open_call(port, "F{i}", minute + 1m * (i % 40), 1))
  last = open_call(port, "last", minute + 20m, billion / 2)
  if Clock.now() >= minute { panic("the opens took too long") }

  for call in calls {
    if not read_line(call).contains(`"type":"update"`) { panic("a call had no update") }
    if Clock.now() < minute { panic("an update came early") }
  }

  late = Clock.now() - minute
  Console.print("{calls.size} updates took {late}")
  if late > 2s { panic("the updates were too slow") }
  net.reset(last)
}

fn main() {
  beams = List.filled_by(10, i => Beam {
    name: "b{i}",
    lat: 0.0,
    lon: 7.0 * F64(i),
    radius_km: 500.0,
    capacity: billion,
  })

  io.save(beam_file, json.object().put("beams", beams).finish())
  program = Env.get("PROGRAM") else panic("PROGRAM isn't set")
  port = settings.port("PORT") else panic("PORT isn't set")
  command = exec.any_program(program, ["--listen", "127.0.0.1:{port}", "--beams", beam_file])
  env: List<exec.Variable> = [exec.Variable { name: "TOKENS", value: "ops:{token}" }]
  :started(server) = exec.start(command, exec.Start { output: :pipe, error: :inherit, env })
    else panic("the server didn't start")
  if Exec.stream(server, :output)?.next() is none { panic("the server didn't start") }

  check_updates(port)

  if exec.stop(server, :term, 10s) is not :exited(0) { panic("the server didn't stop cleanly") }
}
