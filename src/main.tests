// Starts the real main on a simulated network and clock, and tests its starting and stopping. The
// scenes/ folder uses these servers to test the rest, with a file for each rule.
import server/scenarios { checkpoint, run_command, send_sigterm, wait }
import ./scenes/helpers/client { open, receive, send, wait_until }
import ./scenes/helpers/samples { eastbound_plan }

pub const token = "0123456789abcdef0123"

// Along the equator, west covers longitudes -4.5 to 4.5, middle 2.5 to 11.5, and east 9.5 to 18.5.
pub const three_beams = `
  {"handover_minutes": 2, "beams": [
    {"name": "west",   "lat": 0, "lon": 0,  "radius_km": 500, "capacity": 10},
    {"name": "middle", "lat": 0, "lon": 7,  "radius_km": 500, "capacity": 6},
    {"name": "east",   "lat": 0, "lon": 14, "radius_km": 500, "capacity": 10}
  ]}
  `

pub fn with_server(scenario: fn()) { with_beams(three_beams, scenario) }

// Begins the scenario this long after 09:00.
pub fn with_server_at(past_nine: Duration, scenario: fn()) {
  with_server(() => {
    wait_until("09:00", past_nine)
    scenario()
  })
}

pub fn with_beams(beams: Str, scenario: fn()) {
  scenarios.run(
    main,
    settings: ["--listen", "127.0.0.1:8090", "--beams", "beams.json", "TOKENS=ops:{token}"],
    files: [("beams.json", beams)],
    scenario,
  )
}

test "the server doesn't start without tokens, or with a bad beam file" with scenarios {
  (good_part, bad_part) = each(("500", "0"), (": 2,", ": 0,"), (": 2,", ": 11,"), (": 6", ": -1"))
  bad = three_beams.replace(good_part, bad_part)
  scenarios.run(main, autostart: false, files: [("good", three_beams), ("bad", bad)], () => {
    expect run_command("--listen 127.0.0.1:8090 --beams good").exit_code == 2
    expect run_command("TOKENS=ops:{token} --listen 127.0.0.1:8090 --beams bad").exit_code == 2
  })
}

test "a call may be silent for hours, and doesn't hold up a shutdown" with scenarios {
  with_server(() => {
    expect send("a", open("BA1")) == eastbound_plan
    wait(5h)

    since = checkpoint()
    send_sigterm()
    expect since.exit_codes() == [0]
    expect checkpoint().at - since.at < 1000
    expect receive("a") == ["error shutting_down"]
  })
}
