// Starts the built server and makes calls to it, for run.stet and the scripts in slow/.
import error
import exec
import io
import json { Json }
import net
import settings
import time { Timestamp }

const token = "0123456789abcdef0123"

pub const billion = 1_000_000_000

pub data Beam is Json { name: Text, lat: F64, lon: F64, radius_km: F64, capacity: Int }

// The golden angle is 137.508 degrees. Turning by it from each beam to the next, as a sunflower's
// seeds do, never lines them up.
const golden_angle_millidegrees = 137_508

// Spreads beams evenly over the Earth, each in its own band of latitude. The bands have equal
// areas.
pub fn beams_over_earth(count: Int, radius_km: F64, capacity: Int) -> List<Beam> {
  List.filled_by(count, i => Beam {
    name: "b{i}",
    lat: (1.0 - 2.0 * (F64(i) + 0.5) / F64(count)).asin().to_degrees(),
    lon: F64((i * golden_angle_millidegrees) % 360_000) / 1000.0 - 180.0,
    radius_km,
    capacity,
  })
}

pub fn save_beams(file: Path, beams: [Beam], handover_minutes: Int = 2) {
  io.save(
    file,
    json.object().put("handover_minutes", handover_minutes).put("beams", beams).finish(),
  )
}

// Runs `checks` against the server that PROGRAM names, which has to stop cleanly afterward.
pub fn with_server(
  beam_file: Str,
  memory_limit: Str?,
  checks: fn(net.Port) fails error.Error | json.Error,
) {
  program = Env.get("PROGRAM") else panic("PROGRAM isn't set")
  port = settings.port("PORT") else panic("PORT isn't set")
  command = exec.any_program(program, ["--listen", "127.0.0.1:{port}", "--beams", beam_file])
  var env: List<exec.Variable> = [exec.Variable { name: "TOKENS", value: "ops:{token}" }]
  if memory_limit is some(value) { env.push(exec.Variable { name: "STET_MEMORY", value }) }

  :started(server) = exec.start(command, exec.Start { output: :pipe, error: :inherit, env })
    else panic("the server didn't start")
  if Exec.stream(server, :output)?.next() is none { panic("the server didn't start") }

  checks(port)

  if exec.stop(server, :term, 10s) is not :exited(0) { panic("the server didn't stop cleanly") }
}

pub data Stop is Json { time: Timestamp, lat: F64, lon: F64 }

pub data Step {
  from: Moment,
  until: Moment,
  beam: Text,
  handover_to: Text? = none,
  units: Int? = none,
}

pub data Warning { causes: List<Text> }
pub data Plan is Json { steps: List<Step>, warnings: List<Warning> }

pub fn Step.minutes(self) -> Int { (@until - @from).seconds() / 60 }

// `unread` is what has arrived after the last line that was read.
pub data Call { socket: net.Conn, unread: List<u8> = [] }

pub fn connect(port: net.Port) -> Call { Call { socket: net.connect("127.0.0.1", port) } }

// Sends an `open`, and doesn't wait for its reply.
pub fn open_call(
  port: net.Port,
  flight: Str,
  route: [Stop],
  demand: Int,
  least: Int? = none,
) -> Call {
  call = connect(port)
  var open = json.object()
    .put("type", "open")
    .put("token", token)
    .put("flight", flight)
    .put("demand", demand)
    .put("route", route)
  if least is some(given) { open = open.put("least", given) }
  call.send(open.finish())
  call
}

pub fn Call.send(self, line: Str) { @socket.add("{line}\n") }

pub fn Call.read_line(edit self) -> List<u8> {
  while not @unread.has('\n') {
    @unread.append(@socket.next() else panic("a call was closed"))
  }

  end = @unread.find_or_end('\n')
  line = copy @unread[..end]
  @unread.remove_range(0, end + 1)
  line
}

pub fn Call.read_plan(edit self) -> Plan { json.decode<Plan>(@read_line()) }

pub fn next_minute() -> Moment { Clock.now().round_down(1m) + 1m }
