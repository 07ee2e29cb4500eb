// These tests run the real main on a simulated network and clock.
import json
import tasks
import server/scenarios { checkpoint, close, send_sigterm, wait, write_bytes }

const token = "0123456789abcdef0123"

// Along the equator, west covers longitudes -4.5 to 4.5, middle 2.5 to 11.5, and east 9.5 to 18.5.
const three_beams = `
  {"handover_minutes": 2, "beams": [
    {"name": "west",   "lat": 0, "lon": 0,  "radius_km": 500, "capacity": 10},
    {"name": "middle", "lat": 0, "lon": 7,  "radius_km": 500, "capacity": 6},
    {"name": "east",   "lat": 0, "lon": 14, "radius_km": 500, "capacity": 10}
  ]}
  `

fn with_server(scenario: fn()) {
  scenarios.run(
    main,
    settings: ["--listen", "127.0.0.1:8090", "--beams", "beams.json", "TOKENS=ops:{token}"],
    files: [("beams.json", three_beams)],
    scenario,
  )
}

// A scene begins just after 09:00 on this day.
fn today_at(time: Str) -> Text { "2027-03-01T{time}:00Z" }

fn span(node: json.Node) -> Text {
  "{node.at("from").text()[11..16]}-{node.at("until").text()[11..16]}"
}

fn summarize_step(step: json.Node) -> Text {
  target = if step.at("handover_to").opt_text() is some(name) { ">{name}" } else { "" }
  "{span(step)} {step.at("beam").text()}{target}"
}

fn summarize_warning(warning: json.Node) -> Text {
  "lost {span(warning)} {warning.at("causes").decode<List<Text>>().join(" ")}"
}

// Puts the replies in a few words, with an item for each step and warning of a plan.
fn summarize(bytes: [u8]) -> List<Text> {
  var items = List<Text>()
  for line in bytes.utf8_lossy().lines() {
    reply = json.parse(line)
    match reply.at("type").text() {
      "plan" => {
        for step in reply.at("steps").items() { items.push(summarize_step(step)) }
        for warning in reply.at("warnings").items() { items.push(summarize_warning(warning)) }
      }
      "error" => items.push("error {reply.at("code").text()}")
      other => items.push(other)
    }
  }

  items
}

// Sends a line on the named connection, which stays open, and returns the replies.
fn send(connection: Str, line: Str) -> List<Text> {
  summarize(write_bytes(connection, "{line}\n", 1s).bytes())
}

// Like `send`, for a line that has to end the call.
fn send_last(connection: Str, line: Str) -> List<Text> {
  reply = write_bytes(connection, "{line}\n", 1s)
  expect reply.is_closed()
  summarize(reply.bytes())
}

fn receive(connection: Str) -> List<Text> { summarize(write_bytes(connection, "", 1s).bytes()) }

data Stop is json.Json { time: Text, lat: F64 = 0.0, lon: F64 }

fn stop(time: Str, lon: F64, lat: F64 = 0.0) -> Stop { Stop { time: today_at(time), lat, lon } }

fn open(flight: Str, demand: Int = 4, route: [Stop] = eastbound()) -> Text {
  json.object()
    .put("type", "open")
    .put("token", token)
    .put("flight", flight)
    .put("demand", demand)
    .put("route", route)
    .finish()
}

// It flies a degree in five minutes, and is halfway between two beams at 09:27 and at 10:02.
fn eastbound() -> List<Stop> { [stop("09:10", 0.1), stop("10:20", 14.1)] }

const eastbound_plan: List<Text> = [
  "09:10-09:26 west",
  "09:26-09:28 west>middle",
  "09:28-10:01 middle",
  "10:01-10:03 middle>east",
  "10:03-10:20 east",
]

// What's left for that flight when middle is full.
const plan_without_middle: List<Text> = [
  "09:10-09:31 west",
  "09:58-10:20 east",
  "lost 09:31-09:58 no_capacity",
]

const end = `{"type":"end"}`

test "a flight has one call at a time, and a call has one flight" with scenarios {
  with_server(() => {
    expect send("a", open("BA1")) == eastbound_plan
    expect send_last("b", open("BA1")) == ["error flight_in_use"]
    expect send("a", open("BA2")) == ["error already_open"]

    expect send_last("a", end) == ["ended"]
    expect send("c", open("BA1")) == eastbound_plan
    close("c")
    expect send("d", open("BA1")) == eastbound_plan
  })
}

test "of calls that open the same flight at once, one gets it" with scenarios {
  with_server(() => {
    replies = simulate(only: [], () => tasks.map_index(3, i => send("call-{i}", open("BA1"))[0]))
    expect replies.sorted() == ["09:10-09:26 west", "error flight_in_use", "error flight_in_use"]
  })
}

test "a later flight gets what's left, and all of it once the first call has ended" with scenarios {
  with_server(() => {
    expect send("a", open("BA1")) == eastbound_plan
    expect send("b", open("BA2")) == plan_without_middle
    expect send("c", open("BA3", demand: 2)) == eastbound_plan

    expect send_last("a", end) == ["ended"]
    close("b")
    expect send("d", open("BA4")) == eastbound_plan
  })
}

test "flights that open at once don't overbook a beam" with scenarios {
  with_server(() => {
    plans = simulate(only: [], () => tasks.map_index(3, i => send("call-{i}", open("BA{i}", 3))))
    expect plans.count(plan => plan == eastbound_plan) == 2
    expect plans.count(plan => plan == plan_without_middle) == 1
  })
}

test "a call that opens in the air is planned from the next minute" with scenarios {
  with_server(() => {
    expect send("a", open("BA1", 1, [stop("08:00", 0.0), stop("09:30", 1.0)]))
      == ["09:01-09:30 west"]
  })
}

test "a route that can't be planned is refused" with scenarios {
  with_server(() => {
    far_ahead = Stop { time: "2027-03-04T09:01:00Z", lon: 1.0 }
    expect send_last("a", open("BA1", 1, [stop("09:10", 0.0), far_ahead])) == ["error bad_route"]
    expect send_last("b", open("BA1", 1, eastbound().reversed())) == ["error bad_route"]
    expect send_last("c", open("BA1", 1, [stop("09:10", 0.0), stop("09:20", 181.0)]))
      == ["error bad_message"]
    expect send_last("d", open("BA1", demand: 0)) == ["error bad_message"]
    expect send("e", open("BA1")) == eastbound_plan
  })
}

test "a call has to begin with open and a known token" with scenarios {
  with_server(() => {
    expect send_last("a", end) == ["error not_open"]
    expect send_last("b", "hello") == ["error bad_message"]
    expect send_last("c", open("BA1").replace(token, "a guess")) == ["error bad_token"]
    expect send_last("d", open("two words")) == ["error bad_message"]
  })
}

test "a call may be silent for hours, and doesn't hold up a shutdown" with scenarios {
  with_server(() => {
    expect send("a", open("BA1")) == eastbound_plan
    wait(5h)

    since = checkpoint()
    send_sigterm()
    expect since.exit_codes() == [0]
    expect checkpoint().at - since.at < 1000
    expect receive("a") == ["error shutting_down"]
  })
}
