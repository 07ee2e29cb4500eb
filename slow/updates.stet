// Checks that 1,000 eight-hour flights on shared beams all get their updates within two seconds of
// a minute's start. It waits for a real minute, so it isn't in test/. To run it:
//
//     stet build && PROGRAM=tmp/main PORT=7400 stet run slow/updates.stet
import net
import tasks
import time { Timestamp }
import /test/harness { Beam, Call, Stop, billion, next_minute, open_call, save_beams, with_server }

const flight_count = 1000
const beam_file = "tmp/slow_beams.json"

// The flight crosses ten beams. It can use any number of units, so each other flight lowers them.
fn open_crossing(port: net.Port, flight: Str, departure: Moment, least: Int) -> Call {
  route = [
    Stop { time: Timestamp.of(departure), lat: 0.0, lon: 0.0 },
    Stop { time: Timestamp.of(departure + 8h), lat: 0.0, lon: 63.0 },
  ]

  var call = open_call(port, flight, route, billion, least)
  if not call.read_line().contains(`"type":"plan"`) { panic("a call didn't open") }
  call
}

fn check_updates(port: net.Port) {
  // The opens all have to be in one minute, so that each call is sent just one update.
  if next_minute() - Clock.now() < 45s { _ = tasks.sleep(next_minute() - Clock.now() + 1s) }
  minute = next_minute()

  // They leave within 40 minutes of each other, so the units change in nearly every minute.
  var calls =
    List.filled_by(flight_count, i => open_crossing(port, "F{i}", minute + 1m * (i % 40), 1))
  last = open_crossing(port, "last", minute + 20m, billion / 2)
  if Clock.now() >= minute { panic("the opens took too long") }

  for edit call in calls {
    if not call.read_line().contains(`"type":"update"`) { panic("a call had no update") }
    if Clock.now() < minute { panic("an update came early") }
  }

  late = Clock.now() - minute
  Console.print("{calls.size} updates took {late}")
  if late > 2s { panic("the updates were too slow") }
  net.reset(last.socket)
}

fn main() {
  beams = List.filled_by(10, i => Beam {
    name: "b{i}",
    lat: 0.0,
    lon: 7.0 * F64(i),
    radius_km: 500.0,
    capacity: billion,
  })

  save_beams(beam_file, beams)
  with_server(beam_file, none, port => check_updates(port))
}
