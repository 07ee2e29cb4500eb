// These tests run the real main on a simulated network and clock.
import fake_net
import json
import net
import random
import runtime
import tasks
import time
import server/scenarios {
  checkpoint, close, move_clock, run_command, send_sigterm, wait, write_bytes,
}
import ./fixtures { one_unit_at_a_time }

const token = "0123456789abcdef0123"

// Along the equator, west covers longitudes -4.5 to 4.5, middle 2.5 to 11.5, and east 9.5 to 18.5.
const three_beams = `
  {"handover_minutes": 2, "beams": [
    {"name": "west",   "lat": 0, "lon": 0,  "radius_km": 500, "capacity": 10},
    {"name": "middle", "lat": 0, "lon": 7,  "radius_km": 500, "capacity": 6},
    {"name": "east",   "lat": 0, "lon": 14, "radius_km": 500, "capacity": 10}
  ]}
  `

fn with_server(scenario: fn()) { with_beams(three_beams, scenario) }

// Begins the scenario this long after 09:00.
fn with_server_at(past_nine: Duration, scenario: fn()) {
  with_server(() => {
    wait_until("09:00", past_nine)
    scenario()
  })
}

fn with_beams(beams: Str, scenario: fn()) {
  scenarios.run(
    main,
    settings: ["--listen", "127.0.0.1:8090", "--beams", "beams.json", "TOKENS=ops:{token}"],
    files: [("beams.json", beams)],
    scenario,
  )
}

// A scene begins just after 09:00 on this day.
fn today_at(time: Str) -> Text { "2027-03-01T{time}:00Z" }

fn span(node: json.Node) -> Text {
  "{node.at("from").text()[11..16]}-{node.at("until").text()[11..16]}"
}

fn summarize_step(step: json.Node) -> Text {
  target = if step.at("handover_to").opt_text() is some(name) { ">{name}" } else { "" }
  units = if step.at("units").opt_int() is some(count) { " {count}" } else { "" }
  "{span(step)} {step.at("beam").text()}{target}{units}"
}

fn summarize_warning(warning: json.Node) -> Text {
  "lost {span(warning)} {warning.at("causes").decode<List<Text>>().join(" ")}"
}

// Puts the replies in a few words, with an item for each step and warning of a plan.
fn summarize(bytes: [u8]) -> List<Text> {
  var items = List<Text>()
  for line in bytes.utf8_lossy().lines() {
    reply = json.parse(line)
    match reply.at("type").text() {
      "plan" | "update" => {
        if reply.at("type").text() == "update" { items.push("update") }
        for step in reply.at("steps").items() { items.push(summarize_step(step)) }
        for warning in reply.at("warnings").items() { items.push(summarize_warning(warning)) }
      }
      "error" => items.push("error {reply.at("code").text()}")
      other => items.push(other)
    }
  }

  items
}

// Sends a line on the named connection, which stays open, and returns the replies.
fn send(connection: Str, line: Str) -> List<Text> {
  summarize(write_bytes(connection, "{line}\n", 1s).bytes())
}

// Like `send`, for a line that has to end the call.
fn send_last(connection: Str, line: Str) -> List<Text> {
  reply = write_bytes(connection, "{line}\n", 1s)
  expect reply.is_closed()
  summarize(reply.bytes())
}

// Returns what a call has been sent, or is sent within `timeout`.
fn receive(connection: Str, timeout: Duration = 100ms) -> List<Text> {
  summarize(write_bytes(connection, "", timeout).bytes())
}

data Stop is json.Json { time: Text, lat: F64 = 0.0, lon: F64 }

fn stop(time: Str, lon: F64, lat: F64 = 0.0) -> Stop { Stop { time: today_at(time), lat, lon } }

// An `open` to which more fields can be added.
fn open_object(flight: Str, demand: Int, route: [Stop]) -> json.Writer {
  json.object()
    .put("type", "open")
    .put("token", token)
    .put("flight", flight)
    .put("demand", demand)
    .put("route", route)
}

fn open(flight: Str, demand: Int = 4, route: [Stop] = eastbound()) -> Text {
  open_object(flight, demand, route).finish()
}

fn open_sharing(flight: Str, demand: Int, least: Int, route: [Stop] = under_way()) -> Text {
  open_object(flight, demand, route).put("least", least).finish()
}

// `least` is any JSON at all.
fn open_with_raw_least(flight: Str, demand: Int, least: Str) -> Text {
  open_object(flight, demand, under_way()).put("least", json.decode<json.RawJson>(least)).finish()
}

// It flies a degree in five minutes, and is halfway between two beams at 09:27 and at 10:02.
fn eastbound() -> List<Stop> { [stop("09:10", 0.1), stop("10:20", 14.1)] }

const eastbound_plan: List<Text> = [
  "09:10-09:26 west",
  "09:26-09:28 west>middle",
  "09:28-10:01 middle",
  "10:01-10:03 middle>east",
  "10:03-10:20 east",
]

// What's left for that flight when middle is full.
const plan_without_middle: List<Text> = [
  "09:10-09:31 west",
  "09:58-10:20 east",
  "lost 09:31-09:58 no_capacity",
]

fn delay(minutes: Int) -> Text {
  json.object().put("type", "delay").put("minutes", minutes).finish()
}

fn divert(route: [Stop]) -> Text {
  json.object().put("type", "divert").put("route", route).finish()
}

fn position(time: Str, lon: F64, lat: F64 = 0.0) -> Text {
  json.object()
    .put("type", "position")
    .put("time", today_at(time))
    .put("lat", lat)
    .put("lon", lon)
    .finish()
}

const end = `{"type":"end"}`

test "a flight has one call at a time, and a call has one flight" with scenarios {
  with_server(() => {
    expect send("a", open("BA1")) == eastbound_plan
    expect send_last("b", open("BA1")) == ["error flight_in_use"]
    expect send("a", open("BA2")) == ["error already_open"]

    expect send_last("a", end) == ["ended"]
    expect send("c", open("BA1")) == eastbound_plan
    close("c")
    expect send("d", open("BA1")) == eastbound_plan
  })
}

test "of calls that open the same flight at once, one gets it" with scenarios {
  with_server(() => {
    replies = simulate(only: [], () => tasks.map_index(3, i => send("call-{i}", open("BA1"))[0]))
    expect replies.sorted() == ["09:10-09:26 west", "error flight_in_use", "error flight_in_use"]
  })
}

test "a later flight gets what's left, and all of it once the first call has ended" with scenarios {
  with_server(() => {
    expect send("a", open("BA1")) == eastbound_plan
    expect send("b", open("BA2")) == plan_without_middle
    expect send("c", open("BA3", demand: 2)) == eastbound_plan

    expect send_last("a", end) == ["ended"]
    close("b")
    expect send("d", open("BA4")) == eastbound_plan
  })
}

test "capacity that's freed goes to one silent flight that was short of it" with scenarios {
  with_server(() => {
    expect send("a", open("BA1")) == eastbound_plan
    expect send("b", open("BA2")) == plan_without_middle
    expect send("c", open("BA3", 4, [stop("09:40", 7.0), stop("09:50", 7.0)]))
      == ["lost 09:40-09:50 no_capacity"]
    wait(3m)
    expect receive("b", 1s) == []

    close("a")
    wait(1m)
    expect receive("b") == ["update"] + eastbound_plan
    expect receive("c", 1s) == []
  })
}

test "freed capacity is taken up even in a gap that's partly outside every beam" with scenarios {
  with_server(() => {
    northbound = [stop("09:10", 7.0), stop("09:40", 7.0, 6.0)]
    _ = send("a", open("BA1", 4, northbound))
    expect send("b", open("BA2", 4, northbound)) == ["lost 09:10-09:40 no_capacity no_coverage"]

    close("a")
    wait(1m)
    expect receive("b") == ["update", "09:10-09:32 middle", "lost 09:32-09:40 no_coverage"]
  })
}

test "each gap has a warning of its own, in a plan and in an update" with scenarios {
  with_server(() => {
    _ = send("a", open("BA1", 6, [stop("09:10", 7.0), stop("12:00", 7.0)]))
    expect send("b", open("BA2", 4, [stop("09:10", -5.9), stop("11:20", 20.1)])) == [
      "09:18-10:01 west",
      "10:28-11:11 east",
      "lost 09:10-09:18 no_coverage",
      "lost 10:01-10:28 no_capacity",
      "lost 11:11-11:20 no_coverage",
    ]

    close("a")
    wait(1m)
    expect receive("b") == [
      "update",
      "09:18-09:56 west",
      "09:56-09:58 west>middle",
      "09:58-10:31 middle",
      "10:31-10:33 middle>east",
      "10:33-11:11 east",
      "lost 09:10-09:18 no_coverage",
      "lost 11:11-11:20 no_coverage",
    ]
  })
}

test "a handover lasts as long as the beam file says" with scenarios {
  // The flight is inside both west and middle for the nine whole minutes from 09:23.
  (setting, expected) = each(
    ("", "09:10-09:26 west, 09:26-09:28 west>middle, 09:28-09:40 middle"),
    (`"handover_minutes": 1,`, "09:10-09:27 west, 09:27-09:28 west>middle, 09:28-09:40 middle"),
    (`"handover_minutes": 9,`, "09:10-09:23 west, 09:23-09:32 west>middle, 09:32-09:40 middle"),
    (`"handover_minutes": 10,`, "09:10-09:27 west, 09:28-09:40 middle, lost 09:27-09:28 switching"),
  )

  with_beams(three_beams.replace(`"handover_minutes": 2,`, setting), () => {
    expect send("a", open("BA1", 4, [stop("09:10", 0.05), stop("09:40", 6.05)])).join(", ")
      == expected
  })
}

test "flights that open at once don't overbook a beam" with scenarios {
  with_server(() => {
    plans = simulate(only: [], () => tasks.map_index(3, i => send("call-{i}", open("BA{i}", 3))))
    expect plans.count(plan => plan == eastbound_plan) == 2
    expect plans.count(plan => plan == plan_without_middle) == 1
  })
}

test "a beam carries exactly the capacity that the file gives it" with scenarios {
  with_server(() => {
    hold = [stop("09:10", 7.0), stop("09:20", 7.0)]
    expect send("a", open("BA1", 7, hold)) == ["lost 09:10-09:20 no_capacity"]
    expect send("b", open("BA2", 6, hold)) == ["09:10-09:20 middle"]
    expect send("c", open("BA3", 1, hold)) == ["lost 09:10-09:20 no_capacity"]
  })
}

test "north and south, and east and west, mean the same in a route as in the file" with scenarios {
  beams = `{"beams": [{"name": "britain", "lat": 54, "lon": -3, "radius_km": 100, "capacity": 9}]}`
  (lat, lon) = (each(54.0, -54.0), each(-3.0, 3.0))
  with_beams(beams, () => {
    expect send("a", open("BA1", 1, [stop("09:10", lon, lat), stop("09:20", lon, lat)]))
      == if lat > 0.0 and lon < 0.0 {
        ["09:10-09:20 britain"]
      } else {
        ["lost 09:10-09:20 no_coverage"]
      }
  })
}

test "a minute is open to change until its first second, and not after" with scenarios {
  (pause, first_open) = each((28s, "09:01"), (30s, "09:02"))
  with_server(() => {
    wait(30s)  // This keeps the call's own timer from reading the clock first.
    _ = send("b", open("BA2", 1, [stop("09:40", 0.0), stop("09:50", 0.0)]))
    wait(pause)
    hold = [stop("09:00", 0.0), stop("09:10", 0.0)]
    expect send("b", divert(hold))[0] == "{first_open}-09:10 west"
    expect send("c", open("BA3", 1, hold)) == ["{first_open}-09:10 west"]
  })
}

test "a call that opens in the air is planned from the next minute" with scenarios {
  with_server(() => {
    expect send("a", open("BA1", 1, [stop("08:00", 0.0), stop("09:30", 1.0)]))
      == ["09:01-09:30 west"]
  })
}

test "a route that can't be planned is refused" with scenarios {
  with_server(() => {
    far_ahead = Stop { time: "2027-03-04T09:01:00Z", lon: 1.0 }
    expect send_last("a", open("BA1", 1, [stop("09:10", 0.0), far_ahead])) == ["error bad_route"]
    expect send_last("b", open("BA1", 1, eastbound().reversed())) == ["error bad_route"]
    expect send_last("c", open("BA1", 1, [stop("09:10", 0.0), stop("09:20", 181.0)]))
      == ["error bad_message"]
    expect send_last("d", open("BA1", demand: 0)) == ["error bad_message"]
    expect send("e", open("BA1")) == eastbound_plan
  })
}

// This flight is already in the air when a scene begins. It flies 1.4 degrees in ten minutes.
fn under_way() -> List<Stop> { [stop("08:50", 0.0), stop("10:30", 14.0)] }

fn a_day_early(line: Str) -> Text { line.replace("2027-03-01", "2027-02-28") }

fn expect_already_over(connection: Str, line: Str) {
  reply = write_bytes(connection, "{line}\n", 1s).bytes()
  expect summarize(reply) == ["error bad_route"] and reply.contains("the route is already over")
}

test "a route with yesterday's date opens no call" with scenarios {
  with_server(() => {
    expect_already_over("a", a_day_early(open("F", 4, under_way())))
    expect send("b", open("F", 4, under_way())).last() == "10:06-10:30 east"
  })
}

// A scene can't stop the clock, so flight.tests has the case of exactly an hour.
test "a route may have ended within the last hour, and no earlier" with scenarios {
  with_server(() => {
    landed = open("F", 4, [stop("07:00", 0.0), stop("08:00", 14.0)])
    expect_already_over("a", landed.replace("08:00:00", "07:59:59"))
    reply = write_bytes("b", "{landed.replace("08:00:00", "08:00:01")}\n", 1s)
    expect reply.bytes().utf8_lossy().trim() == `{"type":"plan","steps":[],"warnings":[]}`
  })
}

test "a diversion with yesterday's date is refused, and the flight keeps its capacity"
    with scenarios {
  route = each(under_way(), [stop("10:30", 14.0)])
  with_server(() => {
    plan = send("a", open("F", 4, under_way()))
    expect_already_over("a", a_day_early(divert(route)))
    expect send("b", open("G", 4, under_way()))
      == ["09:01-09:22 west", "09:58-10:30 east", "lost 09:22-09:58 no_capacity"]
    expect send("a", position("09:00", 1.4)) == plan
  })
}

test "a delay moves the plan, and frees the minutes that it leaves" with scenarios {
  with_server(() => {
    expect send("a", open("BA1")) == eastbound_plan
    expect send("a", delay(60)) == [
      "10:10-10:26 west",
      "10:26-10:28 west>middle",
      "10:28-11:01 middle",
      "11:01-11:03 middle>east",
      "11:03-11:20 east",
    ]
    expect send("b", open("BA2")) == eastbound_plan
  })
}

test "a delay into another flight's minutes costs only the delayed flight" with scenarios {
  with_server(() => {
    _ = send("a", open("BA1", 4, [stop("10:00", 7.0), stop("10:30", 7.0)]))
    expect send("b", open("BA2", 4, [stop("09:30", 7.0), stop("10:00", 7.0)]))
      == ["09:30-10:00 middle"]
    expect send("b", delay(10)) == ["09:40-10:00 middle", "lost 10:00-10:10 no_capacity"]
    expect receive("a", 1s) == []
  })
}

test "of flights that are delayed into the same minutes at once, one gets them" with scenarios {
  with_server(() => {
    _ = send("call-0", open("BA0", 4, [stop("09:10", 7.0), stop("09:20", 7.0)]))
    _ = send("call-1", open("BA1", 4, [stop("09:20", 7.0), stop("09:30", 7.0)]))
    plans = simulate(only: [], () => tasks.map_index(2, i => send("call-{i}", delay(50 - 10 * i))))
    expect plans.sorted() == [["10:00-10:10 middle"], ["lost 10:00-10:10 no_capacity"]]
  })
}

test "a call that's cut off in the middle of a line frees its capacity" with scenarios {
  with_server(() => {
    expect send("a", open("BA1")) == eastbound_plan
    _ = write_bytes("a", `{"type":"del`, 1s)
    wait(2m)
    expect send("b", open("BA2")) == eastbound_plan
  })
}

// Opens BA1 on a socket of the test's own, which reads nothing unless the test does.
fn open_on_socket() -> net.Conn {
  socket = net.connect("127.0.0.1", scenarios.port)
  socket.add("{open("BA1")}\n")
  expect summarize(socket.next() else panic("the call was closed")) == eastbound_plan
  socket
}

test "a call that's reset frees its flight and its capacity at once" with scenarios {
  // It's reset while silent, in the middle of a line, or with a reply on its way.
  unanswered = each("", `{"type":"del`, "{position("09:00", 0.1)}\n")
  with_server(() => {
    socket = open_on_socket()
    expect send("b", open("BA2")) == plan_without_middle
    close("b")

    socket.add(unanswered)
    net.reset(socket)
    expect send("c", open("BA1")) == eastbound_plan
  })
}

test "a caller that stops reading holds up nobody, and loses its call after a minute"
    with scenarios {
  with_server(() => {
    socket = open_on_socket()
    socket.add("{position("09:00", 0.1)}\n".repeat(400))  // The replies come to 160 KB.
    wait(50s)
    expect send("b", open("BA2")) == plan_without_middle
    close("b")

    wait(20s)
    expect send("c", open("BA1")) == eastbound_plan
    net.reset(socket)
  })
}

test "a caller that only closes its sending side ends its call" with scenarios {
  with_server(() => {
    socket = open_on_socket()
    Net.shutdown(socket)
    expect socket.next() is none
    expect send("b", open("BA1")) == eastbound_plan
  })
}

test "a line that's dripped in, or never ends, can't hold a call for over a minute" with scenarios {
  beginning = each(1, 300_000)
  with_server(() => {
    expect send("a", open("BA1")) == eastbound_plan
    _ = write_bytes("a", " ".repeat(beginning), 1s)
    wait(40s)
    expect not write_bytes("a", " ", 1s).is_closed()

    wait(25s)
    expect send("b", open("BA1")) == eastbound_plan
  })
}

test "a diversion keeps the past and the handover under way" with scenarios {
  with_server(() => {
    expect send("a", open("BA1")) == eastbound_plan
    wait(26m)
    expect send("a", divert([stop("09:44", 0.0)])) == [
      "09:10-09:26 west",
      "09:26-09:28 west>middle",
      "09:28-09:30 middle>west",
      "09:30-09:44 west",
    ]
  })
}

test "a flight that leaves a beam during its handover keeps the handover, and is warned"
    with scenarios {
  with_server(() => {
    expect send("a", open("BA1")) == eastbound_plan
    wait(26m)
    expect send("a", divert([stop("09:26", 1.0), stop("09:40", 0.0)])) == [
      "09:10-09:26 west",
      "09:26-09:28 west>middle",
      "09:29-09:40 west",
      "lost 09:26-09:29 left_beam switching",
    ]
  })
}

test "a position leaves the plan alone if it's on time, and moves the rest if it's late"
    with scenarios {
  with_server(() => {
    expect send("a", open("BA1")) == eastbound_plan
    wait(20m)
    expect send("a", position("09:20", 2.1)) == eastbound_plan
    wait(20m)
    expect send("a", position("09:40", 5.1)) == [
      "09:10-09:26 west",
      "09:26-09:28 west>middle",
      "09:28-10:06 middle",
      "10:06-10:08 middle>east",
      "10:08-10:25 east",
    ]
  })
}

fn wait_until(time_of_day: Str, seconds: Duration = 0s) {
  wait((time.parse(today_at(time_of_day)) else panic("not a time")) + seconds - Clock.now())
}

// Waits until a position is `age` old, and then sends it.
fn report(connection: Str, time: Str, lon: F64, age: Duration = 0s) -> List<Text> {
  wait_until(time, age)
  send(connection, position(time, lon))
}

// Says when and on which beam a plan ends. It must have no warnings.
fn end_of(plan: [Text]) -> Text {
  expect not plan.any(item => item.starts_with("lost"))
  plan.last()?.cut('-').1 else panic("there are no steps")
}

// Opens a flight that's delayed by 40 minutes in the air, and is still on its first schedule ten
// minutes later. Returns its plan then.
fn open_and_delay(connection: Str) -> List<Text> {
  _ = send(connection, open("F", 4, under_way()))
  _ = send(connection, position("09:00", 1.4))
  expect send(connection, delay(40)).any(item => item.contains("-11:10 "))
  report(connection, "09:10", 2.8)
}

test "positions may make a flight later than its delay in the air, but never earlier"
    with scenarios {
  with_server(() => {
    expect end_of(open_and_delay("a")) == "11:10 east"
    expect end_of(report("a", "10:00", 2.8)) == "11:20 east"
    expect end_of(report("a", "10:30", 9.8)) == "11:10 east"
  })
}

test "a further delay adds to the wait for the first" with scenarios {
  with_server(() => {
    _ = open_and_delay("a")
    expect end_of(send("a", delay(10))) == "11:20 east"

    // It's farther on than it was taken to be, and too near west's edge for a handover.
    expect report("a", "09:20", 4.2).last_items(2)
      == ["10:06-11:20 east", "lost 09:21-09:22 switching"]
  })
}

test "a diversion clears a delay in the air" with scenarios {
  pause = each(0s, 600ms)  // The new route begins at the moment that the diversion is taken.
  with_server(() => {
    _ = open_and_delay("a")
    wait(pause)
    expect end_of(send("a", divert([stop("09:40", 7.0)]))) == "09:40 middle"
    expect end_of(report("a", "09:20", 4.2)) == "09:40 middle"
  })
}

test "a refused delay sets no earliest arrival" with scenarios {
  with_server(() => {
    _ = send("a", open("F", 4, under_way()))
    expect send("a", delay(72 * 60)) == ["error bad_route"]
    expect end_of(report("a", "09:05", 2.8)) == "10:25 east"
  })
}

test "a refused message leaves the earliest arrival as it was" with scenarios {
  // With the wait, this delay is a minute over the limit of 72 hours.
  refused = each(delay(72 * 60 - 129), divert([]), a_day_early(divert(under_way())))
  with_server(() => {
    _ = open_and_delay("a")
    expect send("a", refused) == ["error bad_route"]
    expect end_of(report("a", "09:20", 4.2)) == "11:10 east"
    expect end_of(send("a", delay(72 * 60 - 130))) == "09:00 east"
  })
}

test "a wait for the earliest arrival is warned of if the beam is full" with scenarios {
  with_server(() => {
    parked = [stop("10:30", 14.0), stop("11:30", 14.0)]
    expect send("b", open("G", 10, parked)) == ["10:30-11:30 east"]
    plan = open_and_delay("a")
    expect plan.last_items(2) == ["10:06-10:30 east", "lost 10:30-11:10 no_capacity"]
    expect receive("b", 1s) == []
    expect send("b", position("09:10", 14.0)) == ["10:30-11:30 east"]
  })
}

test "a position may still make up a delay from before departure" with scenarios {
  with_server(() => {
    _ = send("a", open("F", 4, [stop("09:30", 0.0), stop("11:10", 14.0)]))
    expect end_of(send("a", delay(40))) == "11:50 east"

    // It has left early, so the minute that has begun wasn't booked.
    expect report("a", "09:40", 1.4).last_items(2)
      == ["10:46-11:10 east", "lost 09:40-09:41 switching"]
  })
}

test "a position from before a delay or a diversion doesn't undo it" with scenarios {
  news = each(divert([stop("10:50", 0.1)]), delay(30))
  with_server(() => {
    expect send("a", open("BA1")) == eastbound_plan
    wait(50m)
    _ = send("a", news)

    // This is just where the flight was due to be at the time.
    expect send("a", position("09:40", 6.1)) == ["error bad_position"]
    expect send("a", position("09:50", 8.1))[0] == "09:10-09:26 west"
  })
}

test "an overdue flight that's given a new route doesn't leave early by reporting from its gate"
    with scenarios {
  with_server(() => {
    expect send("a", open("BA1")) == eastbound_plan
    wait(15m)
    plan = send("a", divert([stop("09:50", 0.1), stop("11:00", 14.1)]))
    expect plan == [
      "09:10-10:06 west",
      "10:06-10:08 west>middle",
      "10:08-10:41 middle",
      "10:41-10:43 middle>east",
      "10:43-11:00 east",
    ]

    wait(5m)
    expect send("a", position("09:20", 0.1)) == plan
  })
}

test "positions during a hold leave the plan alone" with scenarios {
  // Each case is where the hold ends, and where the flight reports from.
  (end_lon, lon, lat) = each(
    (1.0, 1.0, 0.09),   // It's 10 km to one side.
    (1.0, 1.0, 0.4),    // It's 44 km to one side.
    (1.0, 0.97, 0.0),   // It's parked 3 km short.
    (1.01, 1.01, 0.0),  // It's already at the place, 1 km on, that it's due to leave from.
  )

  route = [stop("08:55", 0.0), stop("09:00", 1.0), stop("09:40", end_lon), stop("09:50", 3.0)]
  with_server(() => {
    expect send("a", open("BA1", 4, route)) == ["09:01-09:50 west"]
    for minute in 1..=20 {
      wait(1m)
      expect send("a", position("09:{minute.zero_pad(2)}", lon, lat)) == ["09:01-09:50 west"]
    }
  })
}

test "a position outside every beam brings a warning at once" with scenarios {
  with_server(() => {
    _ = send("a", open("BA1", 4, [stop("09:00", 0.0), stop("09:40", 0.0, 4.0)]))
    wait(20m)
    expect send("a", position("09:20", 0.0, 5.0))
      == ["09:01-09:21 west", "09:24-09:28 west", "lost 09:20-09:24 left_beam no_coverage"]
  })
}

test "a position is refused if it's out of order, long past or in the future" with scenarios {
  with_server(() => {
    expect send("a", open("BA1")) == eastbound_plan
    wait(20m)
    expect send("a", position("08:19", 0.1)) == ["error bad_position"]
    expect send("a", position("09:22", 2.5)) == ["error bad_position"]
    expect send("a", position("09:19", 1.9)) == eastbound_plan
    expect send("a", position("09:18", 0.5)) == ["error bad_position"]
  })
}

test "a position that's slightly ahead of the clock is taken as made now" with scenarios {
  with_server(() => {
    expect send("a", open("BA1")) == eastbound_plan
    wait(20m)

    // It's 09:20 and a moment, so the flight is on time, and not a minute late.
    expect send("a", position("09:21", 2.11)) == eastbound_plan
    wait(10s)
    expect send("a", position("09:20", 2.16).replace("09:20:00", "09:20:10")) == eastbound_plan
  })
}

test "a position that's refused doesn't count as the last one" with scenarios {
  with_server(() => {
    longest = [
      stop("09:00", 0.0),
      stop("09:40", 4.0),
      Stop { time: "2027-03-04T09:00:00Z", lon: 4.0 },
    ]
    plan = send("a", open("BA1", 4, longest))
    wait(20m)
    expect send("a", position("09:20", 1.0)) == ["error bad_route"]  // It would arrive too late.
    expect send("a", position("09:19", 1.9)) == plan
  })
}

test "setting the clock back doesn't reopen the past" with scenarios {
  with_server(() => {
    _ = send("a", open("BA1"))
    wait(20m)
    landing = divert([stop("09:15", 1.0), stop("09:16", 1.0)])
    expect send("a", landing) == ["09:10-09:21 west"]
    move_clock(-15m)
    expect send("a", landing) == ["09:10-09:21 west"]
  })
}

test "setting the clock back doesn't reopen the past of a silent call" with scenarios {
  with_server(() => {
    hold = [stop("09:10", 7.0), stop("09:50", 7.0)]
    _ = send("a", open("BA1", 4, hold))
    expect send("b", open("BA2", 4, hold)) == ["lost 09:10-09:50 no_capacity"]
    wait(30m)
    move_clock(-15m)

    close("a")
    wait(1m)
    expect receive("b") == ["update", "09:31-09:50 middle", "lost 09:30-09:31 switching"]
  })
}

test "a refused message leaves the call open and its plan as it was" with scenarios {
  with_server(() => {
    expect send("a", open("BA1")) == eastbound_plan
    expect send("a", delay(72 * 60)) == ["error bad_route"]
    expect send("a", divert([])) == ["error bad_route"]
    expect send("a", delay(0)) == ["error bad_message"]
    expect send("a", "x".repeat(300_000)) == ["error bad_message"]
    expect send("b", open("BA2")) == plan_without_middle
    expect send("a", delay(1))[0] == "09:11-09:27 west"
  })
}

test "a call has to begin with open and a known token" with scenarios {
  with_server(() => {
    expect send_last("a", end) == ["error not_open"]
    expect send_last("b", "hello") == ["error bad_message"]
    expect send_last("c", open("BA1").replace(token, "a guess")) == ["error bad_token"]
    expect send_last("d", open("two words")) == ["error bad_message"]
  })
}

test "an address that keeps guessing is told to try later, and never opens a call" with scenarios {
  with_server(() => {
    began = Clock.now()
    guesses = tasks.map_index(40, i => {
      fake_net.at(fake_net.nth_address(1))  // Only a public address is limited.
      socket = net.connect("127.0.0.1", scenarios.port)
      socket.add("{open("BA{i}").replace(token, "a guess")}\n")
      (summarize(socket.next() else panic("there was no reply")), socket)
    })

    expect Clock.now() - began < 1s
    expect Set.of(guesses.map(((reply, _)) => reply.join(", ")))
      == Set.of(["error bad_token", "error try_later"])

    // The guessers haven't hung up, and this flight needs the whole of middle.
    expect send("a", open("BA39", 6)) == eastbound_plan
    for (_, socket) in guesses { expect socket.next() is none }
  })
}

test "when memory is short, a new flight is refused and those in the air keep their calls"
    with scenarios {
  with_server(() => {
    plan = send("a", open("F", 4, under_way()))
    runtime.simulate_memory_shortage(true)
    expect send_last("b", open("G", 2, under_way())) == ["error try_later"]
    expect send("a", position("09:00", 1.4)) == plan

    // This takes the rest of middle, so the refused call left nothing booked.
    runtime.simulate_memory_shortage(false)
    expect send("c", open("G", 2, under_way())) == plan
  })
}

test "a name, a demand or a line that's over its limit is refused, as is an unknown field"
    with scenarios {
  with_server(() => {
    expect send_last("a", open("x".repeat(65))) == ["error bad_message"]
    expect send_last("b", open("BA1", 1_000_000_001)) == ["error bad_message"]
    expect send_last("c", open("BA1").replace(`"demand"`, `"rank":1,"demand"`))
      == ["error bad_message"]
    expect send_last("d", " ".repeat(300_000) + open("BA1")) == ["error bad_message"]
    expect send("e", open("x".repeat(64), 1_000_000_000)) == ["lost 09:10-10:20 no_capacity"]
  })
}

test "a connection that opens no call is closed after a minute" with scenarios {
  with_server(() => {
    expect not write_bytes("a", "", 55s).is_closed()
    expect write_bytes("a", "", 10s).is_closed()
  })
}

test "a call may be silent for hours, and doesn't hold up a shutdown" with scenarios {
  with_server(() => {
    expect send("a", open("BA1")) == eastbound_plan
    wait(5h)

    since = checkpoint()
    send_sigterm()
    expect since.exit_codes() == [0]
    expect checkpoint().at - since.at < 1000
    expect receive("a") == ["error shutting_down"]
  })
}

test "the server doesn't start without tokens, or with a bad beam file" with scenarios {
  (good_part, bad_part) = each(("500", "0"), (": 2,", ": 0,"), (": 2,", ": 11,"), (": 6", ": -1"))
  bad = three_beams.replace(good_part, bad_part)
  scenarios.run(main, autostart: false, files: [("good", three_beams), ("bad", bad)], () => {
    expect run_command("--listen 127.0.0.1:8090 --beams good").exit_code == 2
    expect run_command("TOKENS=ops:{token} --listen 127.0.0.1:8090 --beams bad").exit_code == 2
  })
}

fn parked_at(lon: F64, from: Str = "08:50", until: Str = "10:00") -> List<Stop> {
  [stop(from, lon), stop(until, lon)]
}

// The plan of a flight that's `under_way`, and has room in every beam.
const usual_plan: List<Text> = [
  "09:01-09:14 west",
  "09:14-09:16 west>middle",
  "09:16-10:04 middle",
  "10:04-10:06 middle>east",
  "10:06-10:30 east",
]

fn usual_plan_with(units: [Int]) -> List<Text> {
  List.filled_by(usual_plan.size, i => "{usual_plan[i]} {units[i]}")
}

test "a flight alone has its demand outside handovers, and is told so if it gave a least"
    with scenarios {
  with_server(() => {
    expect send("a", open_sharing("A", 4, 2)) == usual_plan_with([4, 2, 4, 2, 4])
    close("a")
    expect send("b", open_sharing("A", 4, 4)) == usual_plan_with([4, 4, 4, 4, 4])
    close("b")
    expect send("c", open("A", 4, under_way())) == usual_plan
    close("c")
    expect send("d", open_with_raw_least("A", 4, "null")) == usual_plan
  })
}

test "a least that isn't a whole number from 1 to the demand books nothing" with scenarios {
  least = each("0", "5", "1.5", "-1", `"2"`)
  with_server(() => {
    expect send_last("a", open_with_raw_least("A", 4, least)) == ["error bad_message"]
    expect send("b", open("A", 6, under_way())) == usual_plan
  })
}

test "each reply gives the units as they then stand" with scenarios {
  with_server(() => {
    expect send("a", open_sharing("A", 10, 5, parked_at(0.0))) == ["09:01-10:00 west 10"]
    expect send("b", open_sharing("B", 10, 1, parked_at(0.0))) == ["09:01-10:00 west 5"]
    expect send("c", open_sharing("C", 2, 1, parked_at(0.0))) == ["09:01-10:00 west 2"]
    expect send("a", position("09:00", 0.0)) == ["09:01-10:00 west 5"]
    expect send("b", position("09:00", 0.0)) == ["09:01-10:00 west 3"]
  })
}

test "a beam of a billion units is shared to the last one, for 70 hours" with scenarios {
  route = [stop("08:50", 0.0), Stop { time: "2027-03-04T06:50:00Z", lon: 0.0 }]
  with_beams(three_beams.replace(": 10}", ": 1000000000}"), () => {
    for name in ["a", "b", "c"] { _ = send(name, open_sharing(name, 1_000_000_000, 1, route)) }
    expect ["a", "b", "c"].flat_map(name => send(name, position("09:00", 0.0)))
      == ["09:01-06:50 west 333333334", "09:01-06:50 west 333333333", "09:01-06:50 west 333333333"]
  })
}

fn update(steps: [Text]) -> List<Text> { ["update"] + steps }

fn open_three_on_the_crossing() {
  expect send("a", open_sharing("A", 4, 2)) == usual_plan_with([4, 2, 4, 2, 4])
  expect send("b", open_sharing("B", 4, 2)) == usual_plan_with([4, 2, 3, 2, 4])
  expect send("c", open_sharing("C", 4, 2)) == usual_plan_with([3, 2, 2, 2, 3])
  wait_until("09:00", 59s)
  expect receive("a") == [] and receive("b") == []

  wait_until("09:01")
  expect receive("a") == update(usual_plan_with([4, 2, 2, 2, 4]))
  expect receive("b") == update(usual_plan_with([3, 2, 2, 2, 3]))
  expect receive("c") == []
}

test "as a minute begins, each call whose units have changed is told" with scenarios {
  with_server_at(10s, open_three_on_the_crossing)
}

test "a silent call that's sharing still wins back lost minutes" with scenarios {
  with_server_at(10s, () => {
    open_three_on_the_crossing()
    wait_until("09:01", 30s)
    expect send("d", open_sharing("D", 4, 2)) == [
      "09:02-09:14 west 2",
      "09:14-09:22 west 4",
      "09:58-10:06 east 4",
      "10:06-10:30 east 2",
      "lost 09:22-09:58 no_capacity",
    ]

    wait_until("09:02")
    expect receive("a")[..3] == update(["09:01-09:02 west 4", "09:02-09:14 west 3"])
    expect receive("b") == []
    expect receive("c")[..3] == update(["09:01-09:02 west 3", "09:02-09:14 west 2"])

    wait_until("09:02", 40s)
    expect send_last("c", end) == ["ended"]
    wait_until("09:03")
    expect receive("d")[..3] == update(["09:02-09:03 west 2", "09:03-09:14 west 3"])

    // That update doesn't put off its next look for freed capacity.
    wait_until("09:03", 31s)
    expect receive("d") == update(
      ["09:02-09:03 west 2", "09:03-09:14 west 3"] + usual_plan_with([3, 2, 2, 2, 3])[1..]
    )
  })
}

test "a flight with no least takes its demand from what's spare, and gets no updates"
    with scenarios {
  with_server_at(10s, () => {
    expect send("a", open_sharing("A", 6, 1)) == usual_plan_with([6, 1, 6, 1, 6])
    expect send("b", open("B", 4, under_way())) == usual_plan
    wait_until("09:01")
    expect receive("a") == update(usual_plan_with([6, 1, 2, 1, 6]))

    wait_until("10:40")
    expect receive("a") == [] and receive("b") == []
  })
}

test "past steps give what a flight had, even once the other flight has ended" with scenarios {
  is_silent = each(true, false)
  with_server_at(10s, () => {
    expect send("p", open_sharing("P", 6, 1, parked_at(7.0))) == ["09:01-10:00 middle 6"]
    for i in 1..=65 {
      wait_until("09:00", 7s + 10s * i)
      if not is_silent { expect send("p", "hello") == ["error bad_message"] }
      if i == 62 {
        wait_until("09:10", 30s)
        expect send("q", open_sharing("Q", 6, 1, parked_at(7.0))) == ["09:11-10:00 middle 3"]
      }
    }

    wait_until("09:11")
    expect receive("p") == update(["09:01-09:11 middle 6", "09:11-10:00 middle 3"])

    wait_until("09:20", 30s)
    close("q")
    wait_until("09:20", 40s)
    expect send("p", position("09:20", 7.0).replace("09:20:00", "09:20:40"))
      == ["09:01-09:11 middle 6", "09:11-09:21 middle 3", "09:21-10:00 middle 6"]
    wait(5m)
    expect receive("p") == []
  })
}

test "the shares follow a delay, and a change that's undone within a minute isn't told"
    with scenarios {
  with_server_at(10s, () => {
    _ = send("p", open_sharing("P", 6, 1, parked_at(7.0)))
    expect send("q", open_sharing("Q", 6, 4, parked_at(7.0, "09:20", "09:30")))
      == ["09:20-09:30 middle 4"]
    wait_until("09:01")
    expect receive("p")
      == update(["09:01-09:20 middle 6", "09:20-09:30 middle 2", "09:30-10:00 middle 6"])

    wait_until("09:05", 30s)
    expect send("q", delay(10)) == ["09:30-09:40 middle 4"]
    wait_until("09:06")
    expect receive("p")
      == update(["09:01-09:30 middle 6", "09:30-09:40 middle 2", "09:40-10:00 middle 6"])

    wait_until("09:07", 10s)
    _ = send("r", open_sharing("R", 6, 1, parked_at(7.0)))
    wait_until("09:07", 20s)
    expect send_last("r", end) == ["ended"]
    wait_until("09:08", 5s)
    expect receive("p") == [] and receive("q") == []
  })
}

test "a flight that's reopened loses its place in a tie" with scenarios {
  with_server_at(10s, () => {
    for name in ["x", "y"] { _ = send(name, open_sharing(name, 4, 1, parked_at(0.0))) }
    expect send("z", open_sharing("z", 4, 1, parked_at(0.0))) == ["09:01-10:00 west 3"]
    wait_until("09:01")
    expect receive("x") == [] and receive("y") == update(["09:01-10:00 west 3"])

    wait_until("09:05", 10s)
    expect send_last("x", end) == ["ended"]
    wait_until("09:05", 20s)
    expect send("x2", open_sharing("x", 4, 1, parked_at(0.0))) == ["09:06-10:00 west 3"]
    wait_until("09:06")
    expect receive("y") == update(["09:01-09:06 west 3", "09:06-10:00 west 4"])
    expect receive("x2") == [] and receive("z") == []
  })
}

test "an update's warnings begin with the current minute, though no line was taken" with scenarios {
  with_server_at(10s, () => {
    southbound = [stop("09:00", 7.0, 6.0), stop("09:30", 7.0)]
    expect send("p", open_sharing("P", 6, 1, southbound))
      == ["09:08-09:30 middle 6", "lost 09:01-09:08 no_coverage"]
    for _ in 0..8 {
      wait(30s)
      expect send("p", "hello") == ["error bad_message"]
    }

    _ = send("q", open("Q", 2, parked_at(7.0)))
    wait_until("09:05")
    expect receive("p") == update(["09:08-09:30 middle 4", "lost 09:05-09:08 no_coverage"])
  })
}

test "updates keep to the clock when it's set, and setting it back doesn't reopen past units"
    with scenarios {
  with_server_at(10s, () => {
    for name in ["p", "q"] { _ = send(name, open_sharing(name, 6, 1, parked_at(7.0))) }
    move_clock(30s)
    wait_until("09:01")
    expect receive("p") == update(["09:01-10:00 middle 3"])

    wait_until("09:30", 10s)
    move_clock(-15m)
    wait(2s)
    close("q")
    wait_until("09:16")
    expect receive("p") == update(["09:01-09:31 middle 3", "09:31-10:00 middle 6"])
  })
}

// Leaves P partway through a line from 09:00:30, and lowers its units.
fn lower_units_during(beginning: Str) {
  _ = send("p", open_sharing("P", 6, 1, parked_at(7.0)))
  wait_until("09:00", 30s)
  _ = write_bytes("p", beginning, 1s)
  _ = send("q", open("Q", 2, parked_at(7.0)))
  wait_until("09:01")
  expect receive("p") == update(["09:01-10:00 middle 4"])
}

test "a call that's partway through a line is told of its units, and can finish the line"
    with scenarios {
  (padding, reply) =
    each((0, "ended"), (300_000, "error bad_message"), (900_000, "error bad_message"))
  with_server_at(10s, () => {
    lower_units_during(" ".repeat(padding) + end[..5])
    wait_until("09:01", 25s)
    expect send("p", end[5..]) == [reply]
  })
}

test "an update gives a call no more time to finish its line" with scenarios {
  (beginning, drip) = (each(1, 300_000), each(0, 1, 300_000))
  with_server_at(10s, () => {
    lower_units_during(" ".repeat(beginning))
    wait_until("09:01", 25s)
    expect not write_bytes("p", " ".repeat(drip), 1s).is_closed()
    wait_until("09:01", 35s)
    expect send("r", open("P", 4, parked_at(7.0))) == ["09:02-10:00 middle"]
  })
}

test "a call that has had an update partway through a line is told of a shutdown" with scenarios {
  beginning = each(1, 300_000)
  with_server_at(10s, () => {
    lower_units_during(" ".repeat(beginning))
    send_sigterm()
    wait(5s)
    expect receive("p") == ["error shutting_down"]
  })
}

test "calls that open and end at once are left with shares that fill the beam" with scenarios {
  with_server_at(10s, () => {
    _ = send("old", open_sharing("old", 10, 1, parked_at(0.0)))
    replies = simulate(only: [], () => tasks.map_index(4, i => {
      if i == 3 { return send_last("old", end) }
      send("call-{i}", open_sharing("F{i}", 10, 1, parked_at(0.0)))
    }))

    wait_until("09:01")
    latest = List.filled_by(3, i => (replies[i] + receive("call-{i}")).last() else "")
    expect latest.sorted() == ["09:01-10:00 west 3", "09:01-10:00 west 3", "09:01-10:00 west 4"]
  })
}

fn ask_for(demand: Int, least: Int) -> Text {
  json.object().put("type", "demand").put("demand", demand).put("least", least).finish()
}

test "a new demand applies from the next minute, and past steps keep their units" with scenarios {
  with_server_at(10s, () => {
    _ = send("a", open_sharing("A", 4, 2))
    wait_until("09:05", 30s)
    west: List<Text> = ["09:01-09:06 west 4", "09:06-09:14 west 8"]
    expect send("a", ask_for(8, 3)) == west + usual_plan_with([8, 3, 6, 3, 8])[1..]

    wait_until("09:20", 30s)
    expect send("a", ask_for(2, 1))
      == west + [
        "09:14-09:16 west>middle 3",
        "09:16-09:21 middle 6",
        "09:21-10:04 middle 2",
        "10:04-10:06 middle>east 1",
        "10:06-10:30 east 2",
      ]

    wait_until("10:40")
    expect receive("a") == []
  })
}

test "a refused demand changes nothing, and one that's taken brings units" with scenarios {
  with_server_at(10s, () => {
    _ = send("a", open("A", 4, under_way()))
    wait_until("09:05", 30s)
    for fields in [
      `"demand":4,"least":0`,
      `"demand":4,"least":5`,
      `"demand":4,"least":1.5`,
      `"demand":1000000001,"least":1`,
      `"demand":4`,
      `"least":1`,
      `"demand":4,"least":null`,
      `"demand":4,"least":1,"flight":"A"`,
    ] {
      expect send("a", "\{\"type\":\"demand\",{fields}}") == ["error bad_message"]
    }

    expect send("a", position("09:02", 1.68)) == usual_plan
    expect send("a", ask_for(4, 4)) == usual_plan_with([4, 4, 4, 4, 4])
    expect send_last("b", ask_for(4, 4)) == ["error not_open"]
  })
}

test "a larger least lowers another flight's units, and that call is told" with scenarios {
  with_server_at(10s, () => {
    for name in ["p", "q"] { _ = send(name, open_sharing(name, 6, 1, parked_at(7.0))) }
    wait_until("09:10", 30s)
    expect receive("p") == update(["09:01-10:00 middle 3"])
    expect send("q", ask_for(6, 5)) == ["09:01-09:11 middle 3", "09:11-10:00 middle 5"]
    wait_until("09:11")
    expect receive("p") == update(["09:01-09:11 middle 3", "09:11-10:00 middle 1"])
  })
}

test "a least that doesn't fit is warned of, and costs no other flight anything" with scenarios {
  with_server_at(10s, () => {
    _ = send("p", open("P", 4, parked_at(7.0)))
    _ = send("q", open_sharing("Q", 2, 2, parked_at(7.0)))
    wait_until("09:10", 30s)
    expect send("q", ask_for(3, 3)) == ["09:01-09:11 middle 2", "lost 09:11-10:00 no_capacity"]
    wait_until("09:20", 30s)
    expect send("q", ask_for(3, 2))
      == ["09:01-09:11 middle 2", "09:21-10:00 middle 2", "lost 09:20-09:21 no_capacity"]
    wait_until("10:10")
    expect receive("p") == []
  })
}

test "room that a smaller least frees goes to a silent flight" with scenarios {
  with_server_at(10s, () => {
    _ = send("p", open_sharing("P", 6, 6, parked_at(7.0)))
    expect send("q", open_sharing("Q", 3, 2, parked_at(7.0))) == ["lost 09:01-10:00 no_capacity"]
    wait_until("09:10", 30s)
    expect send("p", ask_for(6, 4)) == ["09:01-10:00 middle 6"]
    wait_until("09:13")
    expect receive("q") == update(["09:12-10:00 middle 2", "lost 09:11-09:12 switching"])
    expect receive("p") == update(["09:01-09:12 middle 6", "09:12-10:00 middle 4"])
  })
}

test "a flight that only begins to share later keeps its place in a tie" with scenarios {
  first = each(open_sharing("X", 3, 3, parked_at(0.0)), open("X", 3, parked_at(0.0)))
  with_server_at(10s, () => {
    _ = send("x", first)
    expect send("y", open_sharing("Y", 4, 1, parked_at(0.0))) == ["09:01-10:00 west 4"]
    expect send("z", open_sharing("Z", 4, 1, parked_at(0.0))) == ["09:01-10:00 west 3"]
    wait_until("09:05", 10s)
    expect send("x", ask_for(4, 1)) == ["09:01-09:06 west 3", "09:06-10:00 west 4"]
    wait_until("09:06")
    expect receive("y") == update(["09:01-09:06 west 4", "09:06-10:00 west 3"])
    expect receive("x") == [] and receive("z") == []
  })
}

test "a demand says nothing of where the flight is" with scenarios {
  with_server_at(10s, () => {
    _ = send("p", open_sharing("P", 2, 1, parked_at(7.0, "09:20", "09:30")))
    wait_until("09:05", 30s)
    expect send("p", ask_for(5, 2)) == ["09:20-09:30 middle 5"]

    wait_until("09:31", 10s)
    _ = send("a", open_sharing("A", 4, 2))
    wait_until("09:40", 30s)
    plan = send("a", ask_for(5, 2))
    expect end_of(plan) == "10:30 east 5"
    expect send("a", position("09:35", 6.3)) == plan
  })
}

test "a demand leaves the handover under way as it was, whether or not its least would fit"
    with scenarios {
  (demand, least, rest) = each(
    (1, 1, "09:16-10:04 middle 1"),
    (8, 3, "09:16-10:04 middle 6"),
    (7, 7, "09:17-09:22 west 7"),  // Middle can never carry this.
  )

  with_server_at(10s, () => {
    _ = send("a", open_sharing("A", 4, 2))
    wait_until("09:14", 30s)
    expect send("a", ask_for(demand, least))[..3]
      == ["09:01-09:14 west 4", "09:14-09:16 west>middle 2", rest]

    // The handover still holds just the old least.
    expect send("b", open_sharing("B", 10, 1, parked_at(0.0)))[0].ends_with("west 8")
  })
}

test "a call that opened with no least gets updates once it has sent a demand" with scenarios {
  with_server_at(10s, () => {
    _ = send("p", open("P", 2, parked_at(7.0)))
    wait_until("09:05", 10s)
    expect send("p", ask_for(6, 1)) == ["09:01-09:06 middle 2", "09:06-10:00 middle 6"]
    _ = send("q", open("Q", 2, parked_at(7.0)))
    wait_until("09:05", 59s)
    expect receive("p") == []
    wait_until("09:06")
    expect receive("p") == update(["09:01-09:06 middle 2", "09:06-10:00 middle 4"])
    expect send("p", delay(5))
      == ["09:01-09:06 middle 2", "09:06-10:00 middle 4", "10:00-10:05 middle 6"]
  })
}

test "a demand keeps the earliest arrival, and doesn't let an old position in" with scenarios {
  with_server(() => {
    _ = open_and_delay("a")
    expect end_of(send("a", ask_for(3, 1))) == "11:10 east 3"
    expect send("a", position("09:09", 2.66)) == ["error bad_position"]
    expect end_of(report("a", "09:12", 3.08)) == "11:10 east 3"
  })
}

test "a demand that's sent after the arrival holds if the flight turns out to be late"
    with scenarios {
  with_server_at(10s, () => {
    _ = send("p", open("P", 2, parked_at(7.0)))
    wait_until("11:30", 10s)
    expect send("p", ask_for(5, 3)) == ["09:01-10:00 middle 2"]
    expect send("p", delay(120))
      == ["09:01-10:00 middle 2", "11:31-12:00 middle 5", "lost 11:30-11:31 switching"]
  })
}

test "setting the clock back doesn't let a demand change the past" with scenarios {
  with_server_at(10s, () => {
    _ = send("p", open_sharing("P", 6, 1, parked_at(7.0)))
    wait_until("09:30", 10s)
    move_clock(-15m)
    expect send("p", ask_for(2, 2)) == ["09:01-09:31 middle 6", "09:31-10:00 middle 2"]
  })
}

test "of flights that raise their leasts at once, one gets the room" with scenarios {
  with_server_at(10s, () => {
    for i in 0..3 { _ = send("call-{i}", open("F{i}", 2, parked_at(0.0))) }
    plans = simulate(only: [], () => tasks.map_index(3, i => send("call-{i}", ask_for(6, 6))))
    expect plans.count(plan => plan == ["09:01-10:00 west 6"]) == 1
    expect plans.count(plan => plan == ["lost 09:01-10:00 no_capacity"]) == 2
  })
}

data SentStep { from: Moment, until: Moment, beam: Text, handover_to: Text? = none, units: Int }
data SentPlan is json.Json { steps: List<SentStep>, warnings: json.RawJson }

// A demand and a least, and the first minute that they're for.
data Asked { from: Moment, demand: Int, least: Int }

// A caller knows only what it has been sent. `had` has its units in each minute, as that began.
data Caller {
  name: Text,
  asks: List<Asked>,
  steps: List<SentStep> = [],
  had: Map<Moment, Int?> = Map(),
}

fn Caller.step_at(self, minute: Moment) -> SentStep? {
  @steps.first_where(step => step.from <= minute < step.until)
}

fn Caller.beams_at(self, minute: Moment) -> List<Text> {
  step = @step_at(minute) else return []
  if step.handover_to is some(to) { [step.beam, to] } else { [step.beam] }
}

// Sends a line, if there is one, and takes in each plan and update. Returns the last one's
// warnings.
fn Caller.exchange(edit self, line: Str) -> Text {
  var warnings = ""
  for reply in write_bytes(@name, line, 100ms).bytes().utf8_lossy().lines() {
    plan = json.decode<SentPlan>(reply)
    expect reply.contains(`"type":"plan"`) or plan.steps != @steps
    for i in 1..plan.steps.size {
      (before, after) = (plan.steps[i - 1], plan.steps[i])
      expect SentStep { ..before, from: before.until, until: after.until } != after
    }

    @steps = plan.steps
    warnings = json.encode(plan.warnings)
  }

  warnings
}

fn expect_fair_shares(callers: [Caller], minute: Moment) {
  for (beam, capacity) in [("west", 10), ("middle", 6), ("east", 10)] {
    on_beam = callers.filter(caller => caller.beams_at(minute).has(beam))
    asks = on_beam.map(caller => {
      ask = caller.asks.last_where(ask => ask.from <= minute) else panic("it hadn't opened")
      (if caller.beams_at(minute).size == 1 { ask.demand } else { ask.least }, ask.least)
    })

    units = on_beam.filter_map(caller => caller.step_at(minute)?.units)
    expect units.sum() <= capacity and units == one_unit_at_a_time(asks, capacity)
  }
}

fn any_route(edit rng: random.Rng, minute: Int) -> List<Stop> {
  [-5, 10, 25].map(offset => stop("09:{(minute + 5 + offset).zero_pad(2)}", rng.float() * 14.0))
}

fn any_ask(edit rng: random.Rng, from: Moment, asks_for_more: Bool) -> Asked {
  (least, more) = (1 + rng.below(3), rng.below(6))
  Asked { from, least, demand: least + if asks_for_more { more } else { 0 } }
}

// The next minute, or the end of the handover that's under way.
fn Caller.first_open_minute(self) -> Moment {
  if @step_at(Clock.now()) is some(step) and step.handover_to is not none { return step.until }
  Clock.now().round_down(1m) + 1m
}

// Flies random calls for 20 minutes, and checks their units as each minute begins. Returns all that
// they were told of their beams and warnings.
fn fly_sharing(seed: Int, asks_for_more: Bool) -> List<Text> {
  var rng = random.new(u64(seed)), callers = List<Caller>(), log = List<Text>()
  for minute in 0..20 {
    // No two requests are in the same second of a minute, so no calls' timers tie.
    for second in [10 + minute, 35 + minute] {
      wait_until("09:{minute.zero_pad(2)}", 1s * second)
      who = rng.below(7)
      if who >= callers.size {
        (name, ask) = ("{minute}-{second}", any_ask(edit rng, Clock.now(), asks_for_more))
        var caller = Caller { name, asks: [ask] }
        log.push(
          caller.exchange(
            open_sharing(name, ask.demand, ask.least, any_route(edit rng, minute)) + "\n"
          )
        )
        callers.push(caller)
        continue
      }

      match rng.below(4) {
        0 => close(callers.remove(who).name)
        1 => log.push(callers[who].exchange(delay(1 + rng.below(5)) + "\n"))
        2 => log.push(callers[who].exchange(divert(any_route(edit rng, minute)) + "\n"))
        else => {
          edit caller = callers[who]
          _ = caller.exchange("")
          ask = any_ask(edit rng, caller.first_open_minute(), asks_for_more)
          caller.asks.push(ask)
          log.push(caller.exchange(ask_for(ask.demand, ask.least) + "\n"))
        }
      }
    }

    wait_until("09:{(minute + 1).zero_pad(2)}")
    now = (Clock.now() + 1s).round_down(1m)  // A wait may end a fraction of a millisecond short.
    for edit caller in callers {
      _ = caller.exchange("")
      caller.had[now] = caller.step_at(now)?.units
      for past, units in caller.had { expect caller.step_at(past)?.units == units }
      log.push("{List.filled_by(40, i => caller.beams_at(now + 1m * i))}")
    }

    for ahead in 0..40 { expect_fair_shares(callers, now + 1m * ahead) }
  }

  log
}

test "random calls know their shares as each minute begins, and sharing costs none of them service"
    with scenarios {
  seed = each(0..12)
  var logs = List<List<Text>>()
  for asks_for_more in [true, false] {
    with_server(() => logs.push(fly_sharing(seed, asks_for_more)))
  }

  expect logs[0] == logs[1]
}

fn time_at(minutes_past_nine: Int) -> Text {
  "{(9 + minutes_past_nine / 60).zero_pad(2)}:{(minutes_past_nine % 60).zero_pad(2)}"
}

fn round_trip() -> List<Stop> {
  [stop("07:10", 0.0), stop("08:50", 14.0), stop("10:30", 0.0)]
}

// The plan of a flight that's on east at 09:01, and flies to longitude 0.
fn homeward_plan(arrival: Int) -> List<Text> {
  [first, first_end, second, second_end, last] =
    [76, 74, 26, 24, 0].map(before => time_at(arrival - before)) else panic("there are five")
  [
    "09:01-{first} east",
    "{first}-{first_end} east>middle",
    "{first_end}-{second} middle",
    "{second}-{second_end} middle>west",
    "{second_end}-{last} west",
  ]
}

test "a round trip that's delayed on its way home stays on its way home" with scenarios {
  with_server_at(10s, () => {
    _ = send("a", open("F", 4, round_trip()))
    _ = send("a", position("09:00", 12.6))
    expect send("a", delay(30)) == homeward_plan(120)
    for minute in 1..30 { _ = report("a", time_at(minute), 12.6, 10s) }
    for minute in 30..120 {
      expect report("a", time_at(minute), 0.14 * F64(120 - minute), 10s) == homeward_plan(120)
    }
  })
}

test "a round trip that turns short of its waypoint is followed home" with scenarios {
  with_server_at(10s, () => {
    _ = send("a", open("F", 4, [stop("07:25", 0.0), stop("09:05", 14.0), stop("10:45", 0.0)]))
    for minute in 0..=4 {
      _ = report("a", time_at(minute), 13.3 + 0.14 * F64(minute), 10s)
    }

    for minute in 5..103 {
      expect report("a", time_at(minute), 0.14 * F64(103 - minute), 10s) == homeward_plan(103)
    }
  })
}

test "a late round trip that's first taken to be homeward is found to be outbound" with scenarios {
  with_server_at(10s, () => {
    _ = send("a", open("F", 4, round_trip()))
    expect send("a", position("09:00", 12.6)) == homeward_plan(90)
    _ = report("a", "09:01", 12.74, 10s)
    expect report("a", "09:02", 12.88, 10s) == homeward_plan(110)
  })
}

test "a flight that's stuck at its stopover keeps its new departure when it reports from the gate"
    with scenarios {
  route = [stop("07:00", 0.0), stop("07:50", 7.0), stop("08:45", 7.0), stop("09:35", 14.0)]
  plan: List<Text> = ["09:01-11:24 middle", "11:24-11:26 middle>east", "11:26-11:50 east"]
  with_server_at(10s, () => {
    _ = send("a", open("F", 4, route))
    _ = send("a", divert([stop("11:00", 7.0), stop("11:50", 14.0)]))
    expect send("a", position("09:00", 7.0)) == plan
    expect report("a", "09:01", 7.0, 10s) == plan
  })
}

fn leaving_at_eleven() -> List<Stop> { [stop("11:00", 0.0), stop("12:40", 14.0)] }

// The plan for that route, once the flight's service has begun.
const plan_from_the_gate: List<Text> = [
  "09:01-11:24 west",
  "11:24-11:26 west>middle",
  "11:26-12:14 middle",
  "12:14-12:16 middle>east",
  "12:16-12:40 east",
]

test "a flight that has turned back keeps its new departure when it reports from the gate"
    with scenarios {
  with_server_at(10s, () => {
    _ = send("a", open("F", 4, [stop("08:30", 0.0), stop("10:10", 14.0)]))
    _ = send("a", position("09:00", 4.2))
    _ = send("a", divert([stop("09:30", 0.0)]))
    _ = report("a", "09:10", 2.8, 10s)
    _ = send("a", divert(leaving_at_eleven()))
    expect report("a", "09:30", 0.0, 10s) == plan_from_the_gate
  })
}

test "a position from just before a diversion puts an overdue flight at its gate" with scenarios {
  with_server_at(10s, () => {
    _ = send("a", open("F", 4, [stop("08:00", 0.0), stop("09:40", 14.0)]))
    _ = send("a", divert(leaving_at_eleven()))
    expect send("a", position("09:00", 0.0)) == plan_from_the_gate
  })
}

test "a position from the gate puts right a stray one" with scenarios {
  with_server_at(10s, () => {
    _ = send("a", open("F", 4, leaving_at_eleven()))
    expect end_of(send("a", position("09:00", -3.0))) == "11:03 east"
    expect report("a", "09:25", 0.0, 10s) == plan_from_the_gate
  })
}

test "a delay after a stray position still adds to the departure time" with scenarios {
  with_server_at(10s, () => {
    _ = send("a", open("F", 4, leaving_at_eleven()))
    _ = send("a", position("09:00", -3.0))
    wait_until("09:10", 10s)
    _ = send("a", delay(30))
    expect end_of(report("a", "09:25", 0.0, 10s)) == "13:10 east"
  })
}

test "a position from beyond the gate is still an early departure" with scenarios {
  with_server_at(10s, () => {
    _ = send("a", open("F", 4, leaving_at_eleven()))
    expect report("a", "10:51", 0.14, 10s).last_items(2)
      == ["12:06-12:30 east", "lost 10:51-10:52 switching"]
  })
}

// Opens P, which fills middle, and Q, which has no service.
fn open_one_without_service() {
  _ = send("p", open_sharing("P", 6, 6, parked_at(7.0)))
  expect send("q", open_sharing("Q", 3, 2, parked_at(7.0))) == ["lost 09:01-10:00 no_capacity"]
}

test "a flight that keeps sending refused lines still wins back service" with scenarios {
  (line, code) = each((ask_for(4, 0), "bad_message"), (position("07:00", 7.0), "bad_position"))
  with_server_at(10s, () => {
    open_one_without_service()
    var replies = List<Text>()
    for i in 0..25 {
      if i == 20 {
        wait_until("09:10", 30s)
        _ = send("p", ask_for(6, 4))
      }

      wait_until("09:00", 40s + 30s * i)
      replies.append(send("q", line))
    }

    expect replies.count(reply => reply == "error {code}") == 25
    expect replies.filter(reply => reply != "error {code}")
      == update(["09:12-10:00 middle 2", "lost 09:11-09:12 switching"])
  })
}

// Returns what a caller sends in each of some seconds. Its lines are all refused. They may come
// several at once, or in two parts that are up to 55 seconds apart.
fn any_refused_lines(edit rng: random.Rng, seconds: Int) -> List<Text> {
  lines = [
    "hello",
    ask_for(4, 0),
    open("Q"),
    position("07:00", 7.0),
    position("11:00", 7.0),
    delay(72 * 60),
    divert([]),
    " ".repeat(600_000),
  ]

  var parts: List<Text> = List.filled(seconds + 200, ""), second = 0
  while second < seconds {
    line = rng.choice(lines) else panic("no lines")
    second += rng.choice([0, 0, 1, 30]) else panic("no pauses")
    parts[second].add(line[..line.size / 2])
    second += rng.choice([0, 20, 55]) else panic("no pauses")
    parts[second].add("{line[line.size / 2..]}\n")
  }

  parts[..seconds]
}

// Room is freed at some second. Returns the updates that Q is sent, and when.
fn updates_while_sending(parts: [Text], freed_at: Int) -> List<Text> {
  open_one_without_service()
  var updates = List<Text>()
  for second, part in parts {
    wait_until("09:00", 20s + 500ms + 1s * second)
    if second == freed_at { close("p") }
    for item in summarize(write_bytes("q", part, 100ms).bytes()) {
      if not item.starts_with("error") { updates.push("{second}: {item}") }
    }
  }

  updates
}

test "whatever lines are refused, and however they arrive, service is won back as in silence"
    with scenarios {
  var rng = random.new(u64(each(0..20))), logs = List<List<Text>>()
  freed_at = rng.below(120)
  silence: List<Text> = List.filled(200, "")
  for parts in [silence, any_refused_lines(edit rng, 200)] {
    with_server_at(10s, () => logs.push(updates_while_sending(parts, freed_at)))
  }

  expect not logs[0].is_empty() and logs[1] == logs[0]
}

test "lines that come in one write are answered in order, and none after an end" with scenarios {
  lines = [open("F", 4, under_way()), "", position("09:00", 1.4), end, delay(5)]
  with_server_at(10s, () => {
    reply = write_bytes("a", lines.map(line => "{line}\r\n").join(""), 1s)
    expect summarize(reply.bytes()) == usual_plan + ["error bad_message"] + usual_plan + ["ended"]
    expect reply.is_closed()
  })
}

test "a line may have 256 KB before its ending, and one that's longer is only refused"
    with scenarios {
  ending = each("", "\r")  // `send` adds the LF.
  line = position("09:00", 1.4)
  with_server_at(10s, () => {
    _ = send("a", open("F", 4, under_way()))
    expect send("a", line.pad_end(262_144) + ending) == usual_plan
    expect send("a", line.pad_end(262_145) + ending) == ["error bad_message"]
    expect send("a", line) == usual_plan
  })
}

test "a route's times may have any offset, and the plan's are in UTC" with scenarios {
  route = [
    Stop { time: "2027-03-01T14:20:00+05:30", lon: 0.0 },
    Stop { time: "2027-03-01T02:30:00-08:00", lon: 14.0 },
  ]

  with_server_at(10s, () => {
    reply = write_bytes("a", "{open("F", 4, route)}\n", 1s).bytes()
    expect summarize(reply) == usual_plan and reply.contains(today_at("09:01"))
  })
}

test "a position is before the departure time by its own time, and not by when it's taken"
    with scenarios {
  (time, arrival) = each(("08:58", "10:39 east"), ("09:00", "10:40 east"))
  with_server_at(10s, () => {
    _ = send("a", open("F", 4, [stop("08:59", 0.0), stop("10:39", 14.0)]))
    expect end_of(send("a", position("08:30", -3.0))) == "10:33 east"
    expect end_of(send("a", position(time, 0.0))) == arrival
  })
}

test "a flight that passes its new route's first waypoint early waits there until it next reports"
    with scenarios {
  with_server_at(10s, () => {
    _ = send("a", open("F", 4, under_way()))
    _ = send("a", divert([stop("09:30", 1.4), stop("11:00", 14.0)]))
    expect send("a", position("09:00", 1.4)) == [
      "09:01-09:44 west",
      "09:44-09:46 west>middle",
      "09:46-10:34 middle",
      "10:34-10:36 middle>east",
      "10:36-11:00 east",
    ]
    expect report("a", "09:01", 1.54, 10s) == usual_plan
  })
}

test "a position from a stopover keeps a diversion's departure, but cuts a delay short"
    with scenarios {
  route = [stop("07:15", 0.0), stop("08:05", 7.0), stop("09:05", 7.0), stop("09:55", 14.0)]
  (news, plan) = each(
    (
      divert([stop("11:05", 7.0), stop("11:55", 14.0)]),
      "09:01-11:29 middle, 11:29-11:31 middle>east, 11:31-11:55 east",
    ),
    (delay(120), "09:01-10:24 middle, 10:24-10:26 middle>east, 10:26-11:55 east"),
  )

  with_server_at(10s, () => {
    _ = send("a", open("F", 4, route))
    _ = send("a", position("09:00", 7.0))
    _ = send("a", news)
    expect send("a", position("09:00", 7.0)).join(", ") == plan
  })
}

test "a flight that's off its pace and turns between two positions is outbound until the next"
    with scenarios {
  with_server_at(10s, () => {
    _ = send("a", open("F", 4, [stop("07:05", 0.0), stop("08:45", 14.0), stop("10:25", 0.0)]))
    expect end_of(send("a", position("08:25", 11.2))) == "10:25 west"
    expect end_of(send("a", position("08:59", 12.74))) == "10:48 west"
    expect end_of(send("a", position("09:00", 12.6))) == "10:30 west"
  })
}
