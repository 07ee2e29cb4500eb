// Runs the built server on real sockets with the most beams that it allows. Hundreds of flights
// open at once and compete for the same beams, and then the longest route is planned. Then a
// caller stops reading, and resets its call. Then calls fill a server that has little memory. Last,
// long flights share a beam of a billion units, and one of them changes its demand.
import error
import exec
import io
import json { Json }
import net
import settings
import tasks
import time { Timestamp }

const token = "0123456789abcdef0123"
const beam_count = 10_000
const capacity = 10
const demand = 3
const billion = 1_000_000_000

data Beam is Json { name: Text, lat: F64, lon: F64, radius_km: F64, capacity: Int }
data Stop is Json { time: Timestamp, lat: F64, lon: F64 }
data Step { from: Moment, until: Moment, beam: Text, handover_to: Text? = none, units: Int? = none }
data Warning { causes: List<Text> }
data Plan is Json { steps: List<Step>, warnings: List<Warning> }

// Spreads the beams evenly over the Earth, so that about 90 cover each place.
fn beam_file() -> Text {
  beams = List.filled_by(beam_count, i => Beam {
    name: "b{i}",
    lat: (1.0 - 2.0 * (F64(i) + 0.5) / F64(beam_count)).asin().to_degrees(),
    lon: F64((i * 137_508) % 360_000) / 1000.0 - 180.0,
    radius_km: 1200.0,
    capacity,
  })

  json.object().put("handover_minutes", 10).put("beams", beams).finish()
}

// Flies east for `count` waypoints, which are a minute and an eighth of a degree apart.
fn route_of(count: Int, lat: F64) -> List<Stop> {
  start = Clock.now().round_down(1m) + 10m
  List.filled_by(count, i => Stop {
    time: Timestamp.of(start + 1m * i),
    lat,
    lon: F64(i % 2880) / 8.0 - 180.0,
  })
}

fn open_call(
  port: net.Port,
  flight: Str,
  route: [Stop],
  units: Int = demand,
  least: Int? = none,
) -> net.Conn {
  call = net.connect("127.0.0.1", port)
  var open = json.object()
    .put("type", "open")
    .put("token", token)
    .put("flight", flight)
    .put("demand", units)
    .put("route", route)
  if least is some(given) { open = open.put("least", given) }
  call.add("{open.finish()}\n")
  call
}

fn read_line(call: net.Conn) -> List<u8> {
  var line = List<u8>()
  while not line.ends_with("\n") { line.append(call.next() else panic("the call was closed")) }
  line
}

fn change_demand(call: net.Conn, units: Int, least: Int) -> Plan {
  request = json.object().put("type", "demand").put("demand", units).put("least", least)
  call.add("{request.finish()}\n")
  loop {
    line = read_line(call)
    if not line.contains(`"type":"update"`) { return json.decode<Plan>(line) }
  }
}

fn check_crowd(port: net.Port) {
  route = route_of(240, 45.0)
  calls = List.filled_by(400, i => open_call(port, "F{i}", route))
  plans = calls.map(call => json.decode<Plan>(read_line(call)))

  var loads = Map<(Text, Moment), Int>()
  for step in plans.flat_map(plan => plan.steps) {
    for minute in 0..(step.until - step.from).seconds() / 60 {
      loads.get_or_insert((step.beam, step.from + 1m * minute), 0) += demand
      if step.handover_to is some(beam) {
        loads.get_or_insert((beam, step.from + 1m * minute), 0) += demand
      }
    }
  }

  if loads.any((_, load) => load > capacity) { panic("a beam is overbooked") }
  served = plans.count(plan => plan.warnings.is_empty())
  if not 100 <= served < 400 { panic("{served} flights have unbroken service") }

  for call in calls { call.add("\{\"type\":\"end\"}\n") }
  for call in calls {
    if not read_line(call).contains("ended") { panic("a call didn't end") }
  }

  late = json.decode<Plan>(read_line(open_call(port, "late", route)))
  if not late.warnings.is_empty() { panic("capacity wasn't freed") }
}

fn check_longest_route(port: net.Port) {
  call = open_call(port, "long", route_of(71 * 60, 0.0))
  plan = json.decode<Plan>(read_line(call))
  if plan.steps.is_empty() or not plan.warnings.is_empty() { panic("the long route has gaps") }

  shared = change_demand(call, billion, 1)
  if not shared.warnings.is_empty() or shared.steps.first()?.units != capacity {
    panic("the long route didn't get its new demand")
  }
}

// Each flight here takes the whole of a beam, so two get the same plan only if the first is gone.
fn check_reset(port: net.Port) {
  route = route_of(240, -45.0)
  stalled = open_call(port, "stalled", route, capacity)
  plan = read_line(stalled)

  // These are refused, and their replies are far more than the sockets hold. So the server waits to
  // send, and then so does this.
  sent = tasks.limit_waits(3s, () => Net.write(stalled, "\{\}\n".repeat(20_000_000)))
  if sent is not :timed_out {
    panic("the server went on reading from a caller that doesn't")
  }

  other = read_line(open_call(port, "other", route_of(240, -20.0), capacity))
  if json.decode<Plan>(other).steps.is_empty() { panic("another call wasn't served") }

  net.reset(stalled)
  for _ in 0..100 {
    reply = read_line(open_call(port, "stalled", route, capacity))
    if reply == plan { return }
    if not reply.contains("flight_in_use") { panic("a reset didn't free the capacity") }
    _ = tasks.sleep(100ms)
  }

  panic("a reset didn't end the call")
}

// The server allows as many connections as fit in its memory, so this opens calls until it's full.
fn check_full(port: net.Port) {
  route = route_of(10, 45.0)
  var calls = List<(net.Conn, List<u8>)>()
  loop {
    call = open_call(port, "F{calls.size}", route, 1)
    reply = read_line(call)
    if reply.contains("try_later") { break }
    calls.push((call, reply))
    if calls.size > 1000 { panic("the server never filled up") }
  }

  if calls.size < 100 { panic("the server only took {calls.size} calls") }

  // This caller sends no open, so it can only be refused for want of a connection.
  extra = net.connect("127.0.0.1", port)
  refusal = json.parse(read_line(extra))
  if refusal.at("type").text() != "error" or refusal.at("code").text() != "try_later" {
    panic("a caller wasn't told that the server is full")
  }

  if extra.next() is not none { panic("a caller that was turned away wasn't cut off") }

  for (call, plan) in calls {
    at_gate = json.object()
      .put("type", "position")
      .put("time", Timestamp.of(Clock.now()))
      .put("lat", route[0].lat)
      .put("lon", route[0].lon)
    call.add("{at_gate.finish()}\n")
    if read_line(call) != plan { panic("an open call lost its plan") }
  }
}

fn check_largest_share(port: net.Port) {
  start = route_of(1, 0.0)[0]
  route = [start, Stop { ..start, time: Timestamp.of(start.time.moment() + 70h) }]
  var calls = List<net.Conn>()
  for i, units in [billion, 500_000_000, 333_333_333] {
    began = Clock.monotonic()
    calls.push(open_call(port, "F{i}", route, billion, least: 1))
    plan = json.decode<Plan>(read_line(calls[i]))
    if Clock.monotonic() - began > 1s { panic("an open took over a second") }
    if plan.steps.map(step => step.units) != [units] { panic("a flight didn't get its share") }
  }

  asked = Clock.monotonic()
  changed = change_demand(calls[0], billion, billion - 2)
  if Clock.monotonic() - asked > 1s { panic("a demand took over a second") }
  if changed.steps.map(step => step.units) != [billion - 2] { panic("a least wasn't raised") }
}

fn with_server(memory_limit: Str?, checks: fn(net.Port) fails error.Error | json.Error) {
  program = Env.get("PROGRAM") else panic("PROGRAM isn't set")
  port = settings.port("PORT") else panic("PORT isn't set")
  command = exec.any_program(program, ["--listen", "127.0.0.1:{port}", "--beams", "beams.json"])
  var env: List<exec.Variable> = [exec.Variable { name: "TOKENS", value: "ops:{token}" }]
  if memory_limit is some(value) { env.push(exec.Variable { name: "STET_MEMORY", value }) }

  :started(server) = exec.start(command, exec.Start { output: :pipe, error: :inherit, env })
    else panic("the server didn't start")
  if Exec.stream(server, :output)?.next() is none { panic("the server didn't start") }

  checks(port)

  if exec.stop(server, :term, 10s) is not :exited(0) { panic("the server didn't stop cleanly") }
}

fn main() {
  io.save("beams.json", beam_file())
  with_server(none, port => {
    check_crowd(port)
    check_longest_route(port)
    check_reset(port)
  })

  with_server("32M", port => check_full(port))

  beam = Beam { name: "wide", lat: 0.0, lon: -180.0, radius_km: 500.0, capacity: billion }
  io.save("beams.json", json.object().put("beams", [beam]).finish())
  with_server(none, port => check_largest_share(port))
}
