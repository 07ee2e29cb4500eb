// How spare capacity is shared, and when a call is told its units.
import tasks
import server/scenarios { close, wait }
import /src/main { three_beams, with_beams, with_server, with_server_at }
import ./helpers/client {
  Stop, delay, end, open, open_sharing, open_with_raw_least, position, receive, send, send_last,
  stop, update, wait_until,
}
import ./helpers/samples { parked_at, under_way, usual_plan, usual_plan_with }

fn open_three_on_the_crossing() {
  expect send("a", open_sharing("A", 4, 2)) == usual_plan_with([4, 2, 4, 2, 4])
  expect send("b", open_sharing("B", 4, 2)) == usual_plan_with([4, 2, 3, 2, 4])
  expect send("c", open_sharing("C", 4, 2)) == usual_plan_with([3, 2, 2, 2, 3])
  wait_until("09:00", 59s)
  expect receive("a") == [] and receive("b") == []

  wait_until("09:01")
  expect receive("a") == update(usual_plan_with([4, 2, 2, 2, 4]))
  expect receive("b") == update(usual_plan_with([3, 2, 2, 2, 3]))
  expect receive("c") == []
}

test "a flight alone has its demand outside handovers, and is told so if it gave a least"
    with scenarios {
  with_server(() => {
    expect send("a", open_sharing("A", 4, 2)) == usual_plan_with([4, 2, 4, 2, 4])
    close("a")
    expect send("b", open_sharing("A", 4, 4)) == usual_plan_with([4, 4, 4, 4, 4])
    close("b")
    expect send("c", open("A", 4, under_way())) == usual_plan
    close("c")
    expect send("d", open_with_raw_least("A", 4, "null")) == usual_plan
  })
}

test "each reply gives the units as they then stand" with scenarios {
  with_server(() => {
    expect send("a", open_sharing("A", 10, 5, parked_at(0.0))) == ["09:01-10:00 west 10"]
    expect send("b", open_sharing("B", 10, 1, parked_at(0.0))) == ["09:01-10:00 west 5"]
    expect send("c", open_sharing("C", 2, 1, parked_at(0.0))) == ["09:01-10:00 west 2"]
    expect send("a", position("09:00", 0.0)) == ["09:01-10:00 west 5"]
    expect send("b", position("09:00", 0.0)) == ["09:01-10:00 west 3"]
  })
}

test "a beam of a billion units is shared to the last one, for 70 hours" with scenarios {
  route = [stop("08:50", 0.0), Stop { time: "2027-03-04T06:50:00Z", lon: 0.0 }]
  with_beams(three_beams.replace(": 10}", ": 1000000000}"), () => {
    for name in ["a", "b", "c"] { _ = send(name, open_sharing(name, 1_000_000_000, 1, route)) }
    expect ["a", "b", "c"].flat_map(name => send(name, position("09:00", 0.0)))
      == ["09:01-06:50 west 333333334", "09:01-06:50 west 333333333", "09:01-06:50 west 333333333"]
  })
}

test "as a minute begins, each call whose units have changed is told" with scenarios {
  with_server_at(10s, open_three_on_the_crossing)
}

test "a silent call that's sharing still wins back lost minutes" with scenarios {
  with_server_at(10s, () => {
    open_three_on_the_crossing()
    wait_until("09:01", 30s)
    expect send("d", open_sharing("D", 4, 2)) == [
      "09:02-09:14 west 2",
      "09:14-09:22 west 4",
      "09:58-10:06 east 4",
      "10:06-10:30 east 2",
      "lost 09:22-09:58 no_capacity",
    ]

    wait_until("09:02")
    expect receive("a")[..3] == update(["09:01-09:02 west 4", "09:02-09:14 west 3"])
    expect receive("b") == []
    expect receive("c")[..3] == update(["09:01-09:02 west 3", "09:02-09:14 west 2"])

    wait_until("09:02", 40s)
    expect send_last("c", end) == ["ended"]
    wait_until("09:03")
    expect receive("d")[..3] == update(["09:02-09:03 west 2", "09:03-09:14 west 3"])

    // That update doesn't put off its next look for freed capacity.
    wait_until("09:03", 31s)
    expect receive("d") == update(
      ["09:02-09:03 west 2", "09:03-09:14 west 3"] + usual_plan_with([3, 2, 2, 2, 3])[1..]
    )
  })
}

test "a flight with no least takes its demand from what's spare, and gets no updates"
    with scenarios {
  with_server_at(10s, () => {
    expect send("a", open_sharing("A", 6, 1)) == usual_plan_with([6, 1, 6, 1, 6])
    expect send("b", open("B", 4, under_way())) == usual_plan
    wait_until("09:01")
    expect receive("a") == update(usual_plan_with([6, 1, 2, 1, 6]))

    wait_until("10:40")
    expect receive("a") == [] and receive("b") == []
  })
}

test "the shares follow a delay, and a change that's undone within a minute isn't told"
    with scenarios {
  with_server_at(10s, () => {
    _ = send("p", open_sharing("P", 6, 1, parked_at(7.0)))
    expect send("q", open_sharing("Q", 6, 4, parked_at(7.0, "09:20", "09:30")))
      == ["09:20-09:30 middle 4"]
    wait_until("09:01")
    expect receive("p")
      == update(["09:01-09:20 middle 6", "09:20-09:30 middle 2", "09:30-10:00 middle 6"])

    wait_until("09:05", 30s)
    expect send("q", delay(10)) == ["09:30-09:40 middle 4"]
    wait_until("09:06")
    expect receive("p")
      == update(["09:01-09:30 middle 6", "09:30-09:40 middle 2", "09:40-10:00 middle 6"])

    wait_until("09:07", 10s)
    _ = send("r", open_sharing("R", 6, 1, parked_at(7.0)))
    wait_until("09:07", 20s)
    expect send_last("r", end) == ["ended"]
    wait_until("09:08", 5s)
    expect receive("p") == [] and receive("q") == []
  })
}

test "a flight that's reopened loses its place in a tie" with scenarios {
  with_server_at(10s, () => {
    for name in ["x", "y"] { _ = send(name, open_sharing(name, 4, 1, parked_at(0.0))) }
    expect send("z", open_sharing("z", 4, 1, parked_at(0.0))) == ["09:01-10:00 west 3"]
    wait_until("09:01")
    expect receive("x") == [] and receive("y") == update(["09:01-10:00 west 3"])

    wait_until("09:05", 10s)
    expect send_last("x", end) == ["ended"]
    wait_until("09:05", 20s)
    expect send("x2", open_sharing("x", 4, 1, parked_at(0.0))) == ["09:06-10:00 west 3"]
    wait_until("09:06")
    expect receive("y") == update(["09:01-09:06 west 3", "09:06-10:00 west 4"])
    expect receive("x2") == [] and receive("z") == []
  })
}

test "an update's warnings begin with the current minute, though no line was taken" with scenarios {
  with_server_at(10s, () => {
    southbound = [stop("09:00", 7.0, 6.0), stop("09:30", 7.0)]
    expect send("p", open_sharing("P", 6, 1, southbound))
      == ["09:08-09:30 middle 6", "lost 09:01-09:08 no_coverage"]
    for _ in 0..8 {
      wait(30s)
      expect send("p", "hello") == ["error bad_message"]
    }

    _ = send("q", open("Q", 2, parked_at(7.0)))
    wait_until("09:05")
    expect receive("p") == update(["09:08-09:30 middle 4", "lost 09:05-09:08 no_coverage"])
  })
}

test "calls that open and end at once are left with shares that fill the beam" with scenarios {
  with_server_at(10s, () => {
    _ = send("old", open_sharing("old", 10, 1, parked_at(0.0)))
    replies = simulate(only: [], () => tasks.map_index(4, i => {
      if i == 3 { return send_last("old", end) }
      send("call-{i}", open_sharing("F{i}", 10, 1, parked_at(0.0)))
    }))

    wait_until("09:01")
    latest = List.filled_by(3, i => (replies[i] + receive("call-{i}")).last() else "")
    expect latest.sorted() == ["09:01-10:00 west 3", "09:01-10:00 west 3", "09:01-10:00 west 4"]
  })
}
