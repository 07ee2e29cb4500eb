// Until its departure time, a position from its gate has a flight wait there.
import server/scenarios { wait }
import /src/main { with_server, with_server_at }
import ./helpers/client {
  Stop, delay, divert, end_of, open, position, report, send, stop, wait_until,
}
import ./helpers/samples { eastbound_plan, under_way, usual_plan }

fn leaving_at_eleven() -> List<Stop> { [stop("11:00", 0.0), stop("12:40", 14.0)] }

// The plan for that route, once the flight's service has begun.
const plan_from_the_gate: List<Text> = [
  "09:01-11:24 west",
  "11:24-11:26 west>middle",
  "11:26-12:14 middle",
  "12:14-12:16 middle>east",
  "12:16-12:40 east",
]

test "an overdue flight that's given a new route doesn't leave early by reporting from its gate"
    with scenarios {
  with_server(() => {
    expect send("a", open("BA1")) == eastbound_plan
    wait(15m)
    plan = send("a", divert([stop("09:50", 0.1), stop("11:00", 14.1)]))
    expect plan == [
      "09:10-10:06 west",
      "10:06-10:08 west>middle",
      "10:08-10:41 middle",
      "10:41-10:43 middle>east",
      "10:43-11:00 east",
    ]

    wait(5m)
    expect send("a", position("09:20", 0.1)) == plan
  })
}

test "a flight that's stuck at its stopover keeps its new departure when it reports from the gate"
    with scenarios {
  route = [stop("07:00", 0.0), stop("07:50", 7.0), stop("08:45", 7.0), stop("09:35", 14.0)]
  plan: List<Text> = ["09:01-11:24 middle", "11:24-11:26 middle>east", "11:26-11:50 east"]
  with_server_at(10s, () => {
    _ = send("a", open("F", 4, route))
    _ = send("a", divert([stop("11:00", 7.0), stop("11:50", 14.0)]))
    expect send("a", position("09:00", 7.0)) == plan
    expect report("a", "09:01", 7.0, 10s) == plan
  })
}

test "a flight that has turned back keeps its new departure when it reports from the gate"
    with scenarios {
  with_server_at(10s, () => {
    _ = send("a", open("F", 4, [stop("08:30", 0.0), stop("10:10", 14.0)]))
    _ = send("a", position("09:00", 4.2))
    _ = send("a", divert([stop("09:30", 0.0)]))
    _ = report("a", "09:10", 2.8, 10s)
    _ = send("a", divert(leaving_at_eleven()))
    expect report("a", "09:30", 0.0, 10s) == plan_from_the_gate
  })
}

test "a position from just before a diversion puts an overdue flight at its gate" with scenarios {
  with_server_at(10s, () => {
    _ = send("a", open("F", 4, [stop("08:00", 0.0), stop("09:40", 14.0)]))
    _ = send("a", divert(leaving_at_eleven()))
    expect send("a", position("09:00", 0.0)) == plan_from_the_gate
  })
}

test "a position from the gate puts right a stray one" with scenarios {
  with_server_at(10s, () => {
    _ = send("a", open("F", 4, leaving_at_eleven()))
    expect end_of(send("a", position("09:00", -3.0))) == "11:03 east"
    expect report("a", "09:25", 0.0, 10s) == plan_from_the_gate
  })
}

test "a delay after a stray position still adds to the departure time" with scenarios {
  with_server_at(10s, () => {
    _ = send("a", open("F", 4, leaving_at_eleven()))
    _ = send("a", position("09:00", -3.0))
    wait_until("09:10", 10s)
    _ = send("a", delay(30))
    expect end_of(report("a", "09:25", 0.0, 10s)) == "13:10 east"
  })
}

test "a position from beyond the gate is still an early departure" with scenarios {
  with_server_at(10s, () => {
    _ = send("a", open("F", 4, leaving_at_eleven()))
    expect report("a", "10:51", 0.14, 10s).last_items(2)
      == ["12:06-12:30 east", "lost 10:51-10:52 switching"]
  })
}

test "a position is before the departure time by its own time, and not by when it's taken"
    with scenarios {
  (time, arrival) = each(("08:58", "10:39 east"), ("09:00", "10:40 east"))
  with_server_at(10s, () => {
    _ = send("a", open("F", 4, [stop("08:59", 0.0), stop("10:39", 14.0)]))
    expect end_of(send("a", position("08:30", -3.0))) == "10:33 east"
    expect end_of(send("a", position(time, 0.0))) == arrival
  })
}

test "a flight that passes its new route's first waypoint early waits there until it next reports"
    with scenarios {
  with_server_at(10s, () => {
    _ = send("a", open("F", 4, under_way()))
    _ = send("a", divert([stop("09:30", 1.4), stop("11:00", 14.0)]))
    expect send("a", position("09:00", 1.4)) == [
      "09:01-09:44 west",
      "09:44-09:46 west>middle",
      "09:46-10:34 middle",
      "10:34-10:36 middle>east",
      "10:36-11:00 east",
    ]
    expect report("a", "09:01", 1.54, 10s) == usual_plan
  })
}

test "a position from a stopover keeps a diversion's departure, but cuts a delay short"
    with scenarios {
  route = [stop("07:15", 0.0), stop("08:05", 7.0), stop("09:05", 7.0), stop("09:55", 14.0)]
  (news, plan) = each(
    (
      divert([stop("11:05", 7.0), stop("11:55", 14.0)]),
      "09:01-11:29 middle, 11:29-11:31 middle>east, 11:31-11:55 east",
    ),
    (delay(120), "09:01-10:24 middle, 10:24-10:26 middle>east, 10:26-11:55 east"),
  )

  with_server_at(10s, () => {
    _ = send("a", open("F", 4, route))
    _ = send("a", position("09:00", 7.0))
    _ = send("a", news)
    expect send("a", position("09:00", 7.0)).join(", ") == plan
  })
}
