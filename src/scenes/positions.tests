// Which positions are taken, and what they do to a flight that's flying on or in a hold.
import server/scenarios { wait }
import /src/main { with_server }
import ./helpers/client { Stop, delay, divert, open, position, send, stop }
import ./helpers/samples { eastbound_plan }

test "a position leaves the plan alone if it's on time, and moves the rest if it's late"
    with scenarios {
  with_server(() => {
    expect send("a", open("BA1")) == eastbound_plan
    wait(20m)
    expect send("a", position("09:20", 2.1)) == eastbound_plan
    wait(20m)
    expect send("a", position("09:40", 5.1)) == [
      "09:10-09:26 west",
      "09:26-09:28 west>middle",
      "09:28-10:06 middle",
      "10:06-10:08 middle>east",
      "10:08-10:25 east",
    ]
  })
}

test "a position outside every beam brings a warning at once" with scenarios {
  with_server(() => {
    _ = send("a", open("BA1", 4, [stop("09:00", 0.0), stop("09:40", 0.0, 4.0)]))
    wait(20m)
    expect send("a", position("09:20", 0.0, 5.0))
      == ["09:01-09:21 west", "09:24-09:28 west", "lost 09:20-09:24 left_beam no_coverage"]
  })
}

test "positions during a hold leave the plan alone" with scenarios {
  // Each case is where the hold ends, and where the flight reports from.
  (end_lon, lon, lat) = each(
    (1.0, 1.0, 0.09),   // It's 10 km to one side.
    (1.0, 1.0, 0.4),    // It's 44 km to one side.
    (1.0, 0.97, 0.0),   // It's parked 3 km short.
    (1.01, 1.01, 0.0),  // It's already at the place, 1 km on, that it's due to leave from.
  )

  route = [stop("08:55", 0.0), stop("09:00", 1.0), stop("09:40", end_lon), stop("09:50", 3.0)]
  with_server(() => {
    expect send("a", open("BA1", 4, route)) == ["09:01-09:50 west"]
    for minute in 1..=20 {
      wait(1m)
      expect send("a", position("09:{minute.zero_pad(2)}", lon, lat)) == ["09:01-09:50 west"]
    }
  })
}

test "a position is refused if it's out of order, long past or in the future" with scenarios {
  with_server(() => {
    expect send("a", open("BA1")) == eastbound_plan
    wait(20m)
    expect send("a", position("08:19", 0.1)) == ["error bad_position"]
    expect send("a", position("09:22", 2.5)) == ["error bad_position"]
    expect send("a", position("09:19", 1.9)) == eastbound_plan
    expect send("a", position("09:18", 0.5)) == ["error bad_position"]
  })
}

test "a position from before a delay or a diversion doesn't undo it" with scenarios {
  news = each(divert([stop("10:50", 0.1)]), delay(30))
  with_server(() => {
    expect send("a", open("BA1")) == eastbound_plan
    wait(50m)
    _ = send("a", news)

    // This is just where the flight was due to be at the time.
    expect send("a", position("09:40", 6.1)) == ["error bad_position"]
    expect send("a", position("09:50", 8.1))[0] == "09:10-09:26 west"
  })
}

test "a position that's slightly ahead of the clock is taken as made now" with scenarios {
  with_server(() => {
    expect send("a", open("BA1")) == eastbound_plan
    wait(20m)

    // It's 09:20 and a moment, so the flight is on time, and not a minute late.
    expect send("a", position("09:21", 2.11)) == eastbound_plan
    wait(10s)
    expect send("a", position("09:20", 2.16).replace("09:20:00", "09:20:10")) == eastbound_plan
  })
}

test "a position that's refused doesn't count as the last one" with scenarios {
  with_server(() => {
    longest = [
      stop("09:00", 0.0),
      stop("09:40", 4.0),
      Stop { time: "2027-03-04T09:00:00Z", lon: 4.0 },
    ]
    plan = send("a", open("BA1", 4, longest))
    wait(20m)
    expect send("a", position("09:20", 1.0)) == ["error bad_route"]  // It would arrive too late.
    expect send("a", position("09:19", 1.9)) == plan
  })
}
