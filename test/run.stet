// Runs the built server on real sockets with the most beams that it allows. Hundreds of flights
// open at once and compete for the same beams, and then the longest route is planned. Then a
// caller stops reading, and resets its call. Then calls fill a server that has little memory. Last,
// long flights share a beam of a billion units, and one of them changes its demand.
import json
import net
import tasks
import time { Timestamp }
import ./harness {
  Beam, Call, Plan, Stop, beams_over_earth, billion, connect, open_call, save_beams, with_server,
}

const beam_file = "beams.json"
const capacity = 10
const demand = 3

// Flies east for `count` waypoints, which are a minute and an eighth of a degree apart.
fn route_of(count: Int, lat: F64) -> List<Stop> {
  start = Clock.now().round_down(1m) + 10m
  List.filled_by(count, i => Stop {
    time: Timestamp.of(start + 1m * i),
    lat,
    lon: F64(i % 2880) / 8.0 - 180.0,
  })
}

fn change_demand(edit call: Call, units: Int, least: Int) -> Plan {
  request = json.object().put("type", "demand").put("demand", units).put("least", least)
  call.send(request.finish())
  loop {
    line = call.read_line()
    if not line.contains(`"type":"update"`) { return json.decode<Plan>(line) }
  }
}

fn check_crowd(port: net.Port) {
  route = route_of(240, 45.0)
  var calls = List.filled_by(400, i => open_call(port, "F{i}", route, demand))
  plans = List.filled_by(calls.size, i => calls[i].read_plan())

  var loads = Map<(Text, Moment), Int>()
  for step in plans.flat_map(plan => plan.steps) {
    for minute in 0..step.minutes() {
      loads.get_or_insert((step.beam, step.from + 1m * minute), 0) += demand
      if step.handover_to is some(beam) {
        loads.get_or_insert((beam, step.from + 1m * minute), 0) += demand
      }
    }
  }

  if loads.any((_, load) => load > capacity) { panic("a beam is overbooked") }
  served = plans.count(plan => plan.warnings.is_empty())
  if not 100 <= served < 400 { panic("{served} flights have unbroken service") }

  for call in calls { call.send(`{"type":"end"}`) }
  for edit call in calls {
    if not call.read_line().contains("ended") { panic("a call didn't end") }
  }

  late = open_call(port, "late", route, demand).read_plan()
  if not late.warnings.is_empty() { panic("capacity wasn't freed") }
}

fn check_longest_route(port: net.Port) {
  var call = open_call(port, "long", route_of(71 * 60, 0.0), demand)
  plan = call.read_plan()
  if plan.steps.is_empty() or not plan.warnings.is_empty() { panic("the long route has gaps") }

  shared = change_demand(edit call, billion, 1)
  if not shared.warnings.is_empty() or shared.steps.first()?.units != capacity {
    panic("the long route didn't get its new demand")
  }
}

// Each flight here takes the whole of a beam, so two get the same plan only if the first is gone.
fn check_reset(port: net.Port) {
  route = route_of(240, -45.0)
  var stalled = open_call(port, "stalled", route, capacity)
  plan = stalled.read_line()

  // These are refused, and their replies are far more than the sockets hold. So the server waits to
  // send, and then so does this.
  sent = tasks.limit_waits(3s, () => Net.write(stalled.socket, "\{\}\n".repeat(20_000_000)))
  if sent is not :timed_out {
    panic("the server went on reading from a caller that doesn't")
  }

  other = open_call(port, "other", route_of(240, -20.0), capacity).read_plan()
  if other.steps.is_empty() { panic("another call wasn't served") }

  net.reset(stalled.socket)
  for _ in 0..100 {
    reply = open_call(port, "stalled", route, capacity).read_line()
    if reply == plan { return }
    if not reply.contains("flight_in_use") { panic("a reset didn't free the capacity") }
    _ = tasks.sleep(100ms)
  }

  panic("a reset didn't end the call")
}

// The server allows as many connections as fit in its memory, so this opens calls until it's full.
fn check_full(port: net.Port) {
  route = route_of(10, 45.0)
  var calls = List<(Call, List<u8>)>()
  loop {
    var call = open_call(port, "F{calls.size}", route, 1)
    reply = call.read_line()
    if reply.contains("try_later") { break }
    calls.push((call, reply))
    if calls.size > 1000 { panic("the server never filled up") }
  }

  if calls.size < 100 { panic("the server only took {calls.size} calls") }

  // This caller sends no open, so it can only be refused for want of a connection.
  var extra = connect(port)
  refusal = json.parse(extra.read_line())
  if refusal.at("type").text() != "error" or refusal.at("code").text() != "try_later" {
    panic("a caller wasn't told that the server is full")
  }

  if not extra.unread.is_empty() or extra.socket.next() is not none {
    panic("a caller that was turned away wasn't cut off")
  }

  for edit (call, plan) in calls {
    at_gate = json.object()
      .put("type", "position")
      .put("time", Timestamp.of(Clock.now()))
      .put("lat", route[0].lat)
      .put("lon", route[0].lon)
    call.send(at_gate.finish())
    if call.read_line() != plan { panic("an open call lost its plan") }
  }
}

fn check_largest_share(port: net.Port) {
  start = route_of(1, 0.0)[0]
  route = [start, Stop { ..start, time: Timestamp.of(start.time.moment() + 70h) }]
  var calls = List<Call>()
  for i, units in [billion, 500_000_000, 333_333_333] {
    began = Clock.monotonic()
    calls.push(open_call(port, "F{i}", route, billion, least: 1))
    plan = calls[i].read_plan()
    if Clock.monotonic() - began > 1s { panic("an open took over a second") }
    if plan.steps.map(step => step.units) != [units] { panic("a flight didn't get its share") }
  }

  asked = Clock.monotonic()
  changed = change_demand(edit calls[0], billion, billion - 2)
  if Clock.monotonic() - asked > 1s { panic("a demand took over a second") }
  if changed.steps.map(step => step.units) != [billion - 2] { panic("a least wasn't raised") }
}

fn main() {
  // About 90 beams cover each place.
  save_beams(beam_file, beams_over_earth(10_000, 1200.0, capacity), handover_minutes: 10)
  with_server(beam_file, none, port => {
    check_crowd(port)
    check_longest_route(port)
    check_reset(port)
  })

  with_server(beam_file, "32M", port => check_full(port))

  beam = Beam { name: "wide", lat: 0.0, lon: -180.0, radius_km: 500.0, capacity: billion }
  save_beams(beam_file, [beam])
  with_server(beam_file, none, port => check_largest_share(port))
}
