// Where a route passes a place twice, the direction that a flight has moved in decides its leg.
import server/scenarios
import /src/main { with_server_at }
import ./helpers/client { Stop, delay, end_of, open, position, report, send, stop }

fn time_at(minutes_past_nine: Int) -> Text {
  "{(9 + minutes_past_nine / 60).zero_pad(2)}:{(minutes_past_nine % 60).zero_pad(2)}"
}

fn round_trip() -> List<Stop> {
  [stop("07:10", 0.0), stop("08:50", 14.0), stop("10:30", 0.0)]
}

// The plan of a flight that's on east at 09:01, and flies to longitude 0.
fn homeward_plan(arrival: Int) -> List<Text> {
  [first, first_end, second, second_end, last] =
    [76, 74, 26, 24, 0].map(before => time_at(arrival - before)) else panic("there are five")
  [
    "09:01-{first} east",
    "{first}-{first_end} east>middle",
    "{first_end}-{second} middle",
    "{second}-{second_end} middle>west",
    "{second_end}-{last} west",
  ]
}

test "a round trip that's delayed on its way home stays on its way home" with scenarios {
  with_server_at(10s, () => {
    _ = send("a", open("F", 4, round_trip()))
    _ = send("a", position("09:00", 12.6))
    expect send("a", delay(30)) == homeward_plan(120)
    for minute in 1..30 { _ = report("a", time_at(minute), 12.6, 10s) }
    for minute in 30..120 {
      expect report("a", time_at(minute), 0.14 * F64(120 - minute), 10s) == homeward_plan(120)
    }
  })
}

test "a round trip that turns short of its waypoint is followed home" with scenarios {
  with_server_at(10s, () => {
    _ = send("a", open("F", 4, [stop("07:25", 0.0), stop("09:05", 14.0), stop("10:45", 0.0)]))
    for minute in 0..=4 {
      _ = report("a", time_at(minute), 13.3 + 0.14 * F64(minute), 10s)
    }

    for minute in 5..103 {
      expect report("a", time_at(minute), 0.14 * F64(103 - minute), 10s) == homeward_plan(103)
    }
  })
}

test "a late round trip that's first taken to be homeward is found to be outbound" with scenarios {
  with_server_at(10s, () => {
    _ = send("a", open("F", 4, round_trip()))
    expect send("a", position("09:00", 12.6)) == homeward_plan(90)
    _ = report("a", "09:01", 12.74, 10s)
    expect report("a", "09:02", 12.88, 10s) == homeward_plan(110)
  })
}

test "a flight that's off its pace and turns between two positions is outbound until the next"
    with scenarios {
  with_server_at(10s, () => {
    _ = send("a", open("F", 4, [stop("07:05", 0.0), stop("08:45", 14.0), stop("10:25", 0.0)]))
    expect end_of(send("a", position("08:25", 11.2))) == "10:25 west"
    expect end_of(send("a", position("08:59", 12.74))) == "10:48 west"
    expect end_of(send("a", position("09:00", 12.6))) == "10:30 west"
  })
}
