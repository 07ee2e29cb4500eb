// These tests run the real main on a simulated network and clock.
import json
import tasks
import server/scenarios { checkpoint, close, send_sigterm, wait, write_bytes }

const token = "0123456789abcdef0123"

// Along the equator, west covers longitudes -4.5 to 4.5, middle 2.5 to 11.5, and east 9.5 to 18.5.
const three_beams = `
  {"handover_minutes": 2, "beams": [
    {"name": "west",   "lat": 0, "lon": 0,  "radius_km": 500, "capacity": 10},
    {"name": "middle", "lat": 0, "lon": 7,  "radius_km": 500, "capacity": 6},
    {"name": "east",   "lat": 0, "lon": 14, "radius_km": 500, "capacity": 10}
  ]}
  `

fn with_server(scenario: fn()) {
  scenarios.run(
    main,
    settings: ["--listen", "127.0.0.1:8090", "--beams", "beams.json", "TOKENS=ops:{token}"],
    files: [("beams.json", three_beams)],
    scenario,
  )
}

// Puts each reply in a few words.
fn summarize(bytes: [u8]) -> List<Text> {
  bytes.utf8_lossy().lines().map(line => {
    reply = json.parse(line)
    kind = reply.at("type").text()
    if kind == "error" { "error {reply.at("code").text()}" } else { copy kind }
  })
}

// Sends a line on the named connection, which stays open, and returns the replies.
fn send(connection: Str, line: Str) -> List<Text> {
  summarize(write_bytes(connection, "{line}\n", 1s).bytes())
}

// Like `send`, for a line that has to end the call.
fn send_last(connection: Str, line: Str) -> List<Text> {
  reply = write_bytes(connection, "{line}\n", 1s)
  expect reply.is_closed()
  summarize(reply.bytes())
}

fn receive(connection: Str) -> List<Text> { summarize(write_bytes(connection, "", 1s).bytes()) }

fn open(flight: Str) -> Text {
  json.object()
    .put("type", "open")
    .put("token", token)
    .put("flight", flight)
    .put("demand", 1)
    .finish()
}

const end = `{"type":"end"}`

test "a flight has one call at a time, and a call has one flight" with scenarios {
  with_server(() => {
    expect send("a", open("BA1")) == ["opened"]
    expect send_last("b", open("BA1")) == ["error flight_in_use"]
    expect send("a", open("BA2")) == ["error already_open"]

    expect send_last("a", end) == ["ended"]
    expect send("c", open("BA1")) == ["opened"]
    close("c")
    expect send("d", open("BA1")) == ["opened"]
  })
}

test "of calls that open the same flight at once, one gets it" with scenarios {
  with_server(() => {
    replies = simulate(only: [], () => tasks.map_index(3, i => send("call-{i}", open("BA1"))[0]))
    expect replies.sorted() == ["error flight_in_use", "error flight_in_use", "opened"]
  })
}

test "a call has to begin with open and a known token" with scenarios {
  with_server(() => {
    expect send_last("a", end) == ["error not_open"]
    expect send_last("b", "hello") == ["error bad_message"]
    expect send_last("c", open("BA1").replace(token, "a guess")) == ["error bad_token"]
    expect send_last("d", open("two words")) == ["error bad_message"]
  })
}

test "a call may be silent for hours, and doesn't hold up a shutdown" with scenarios {
  with_server(() => {
    expect send("a", open("BA1")) == ["opened"]
    wait(5h)

    since = checkpoint()
    send_sigterm()
    expect since.exit_codes() == [0]
    expect checkpoint().at - since.at < 1000
    expect receive("a") == ["error shutting_down"]
  })
}
