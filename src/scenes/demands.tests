// What a `demand` changes, and from when.
import tasks
import server/scenarios
import /src/main { with_server_at }
import ./helpers/client {
  ask_for, delay, end_of, open, open_sharing, position, receive, send, send_last, update,
  wait_until,
}
import ./helpers/samples { parked_at, under_way, usual_plan, usual_plan_with }

test "a new demand applies from the next minute, and past steps keep their units" with scenarios {
  with_server_at(10s, () => {
    _ = send("a", open_sharing("A", 4, 2))
    wait_until("09:05", 30s)
    west: List<Text> = ["09:01-09:06 west 4", "09:06-09:14 west 8"]
    expect send("a", ask_for(8, 3)) == west + usual_plan_with([8, 3, 6, 3, 8])[1..]

    wait_until("09:20", 30s)
    expect send("a", ask_for(2, 1))
      == west + [
        "09:14-09:16 west>middle 3",
        "09:16-09:21 middle 6",
        "09:21-10:04 middle 2",
        "10:04-10:06 middle>east 1",
        "10:06-10:30 east 2",
      ]

    wait_until("10:40")
    expect receive("a") == []
  })
}

test "a refused demand changes nothing, and one that's taken brings units" with scenarios {
  with_server_at(10s, () => {
    _ = send("a", open("A", 4, under_way()))
    wait_until("09:05", 30s)
    for fields in [
      `"demand":4,"least":0`,
      `"demand":4,"least":5`,
      `"demand":4,"least":1.5`,
      `"demand":1000000001,"least":1`,
      `"demand":4`,
      `"least":1`,
      `"demand":4,"least":null`,
      `"demand":4,"least":1,"flight":"A"`,
    ] {
      expect send("a", "\{\"type\":\"demand\",{fields}}") == ["error bad_message"]
    }

    expect send("a", position("09:02", 1.68)) == usual_plan
    expect send("a", ask_for(4, 4)) == usual_plan_with([4, 4, 4, 4, 4])
    expect send_last("b", ask_for(4, 4)) == ["error not_open"]
  })
}

test "a larger least lowers another flight's units, and that call is told" with scenarios {
  with_server_at(10s, () => {
    for name in ["p", "q"] { _ = send(name, open_sharing(name, 6, 1, parked_at(7.0))) }
    wait_until("09:10", 30s)
    expect receive("p") == update(["09:01-10:00 middle 3"])
    expect send("q", ask_for(6, 5)) == ["09:01-09:11 middle 3", "09:11-10:00 middle 5"]
    wait_until("09:11")
    expect receive("p") == update(["09:01-09:11 middle 3", "09:11-10:00 middle 1"])
  })
}

test "a least that doesn't fit is warned of, and costs no other flight anything" with scenarios {
  with_server_at(10s, () => {
    _ = send("p", open("P", 4, parked_at(7.0)))
    _ = send("q", open_sharing("Q", 2, 2, parked_at(7.0)))
    wait_until("09:10", 30s)
    expect send("q", ask_for(3, 3)) == ["09:01-09:11 middle 2", "lost 09:11-10:00 no_capacity"]
    wait_until("09:20", 30s)
    expect send("q", ask_for(3, 2))
      == ["09:01-09:11 middle 2", "09:21-10:00 middle 2", "lost 09:20-09:21 no_capacity"]
    wait_until("10:10")
    expect receive("p") == []
  })
}

test "a flight that only begins to share later keeps its place in a tie" with scenarios {
  first = each(open_sharing("X", 3, 3, parked_at(0.0)), open("X", 3, parked_at(0.0)))
  with_server_at(10s, () => {
    _ = send("x", first)
    expect send("y", open_sharing("Y", 4, 1, parked_at(0.0))) == ["09:01-10:00 west 4"]
    expect send("z", open_sharing("Z", 4, 1, parked_at(0.0))) == ["09:01-10:00 west 3"]
    wait_until("09:05", 10s)
    expect send("x", ask_for(4, 1)) == ["09:01-09:06 west 3", "09:06-10:00 west 4"]
    wait_until("09:06")
    expect receive("y") == update(["09:01-09:06 west 4", "09:06-10:00 west 3"])
    expect receive("x") == [] and receive("z") == []
  })
}

test "a demand says nothing of where the flight is" with scenarios {
  with_server_at(10s, () => {
    _ = send("p", open_sharing("P", 2, 1, parked_at(7.0, "09:20", "09:30")))
    wait_until("09:05", 30s)
    expect send("p", ask_for(5, 2)) == ["09:20-09:30 middle 5"]

    wait_until("09:31", 10s)
    _ = send("a", open_sharing("A", 4, 2))
    wait_until("09:40", 30s)
    plan = send("a", ask_for(5, 2))
    expect end_of(plan) == "10:30 east 5"
    expect send("a", position("09:35", 6.3)) == plan
  })
}

test "a call that opened with no least gets updates once it has sent a demand" with scenarios {
  with_server_at(10s, () => {
    _ = send("p", open("P", 2, parked_at(7.0)))
    wait_until("09:05", 10s)
    expect send("p", ask_for(6, 1)) == ["09:01-09:06 middle 2", "09:06-10:00 middle 6"]
    _ = send("q", open("Q", 2, parked_at(7.0)))
    wait_until("09:05", 59s)
    expect receive("p") == []
    wait_until("09:06")
    expect receive("p") == update(["09:01-09:06 middle 2", "09:06-10:00 middle 4"])
    expect send("p", delay(5))
      == ["09:01-09:06 middle 2", "09:06-10:00 middle 4", "10:00-10:05 middle 6"]
  })
}

test "a demand that's sent after the arrival holds if the flight turns out to be late"
    with scenarios {
  with_server_at(10s, () => {
    _ = send("p", open("P", 2, parked_at(7.0)))
    wait_until("11:30", 10s)
    expect send("p", ask_for(5, 3)) == ["09:01-10:00 middle 2"]
    expect send("p", delay(120))
      == ["09:01-10:00 middle 2", "11:31-12:00 middle 5", "lost 11:30-11:31 switching"]
  })
}

test "of flights that raise their leasts at once, one gets the room" with scenarios {
  with_server_at(10s, () => {
    for i in 0..3 { _ = send("call-{i}", open("F{i}", 2, parked_at(0.0))) }
    plans = simulate(only: [], () => tasks.map_index(3, i => send("call-{i}", ask_for(6, 6))))
    expect plans.count(plan => plan == ["09:01-10:00 west 6"]) == 1
    expect plans.count(plan => plan == ["lost 09:01-10:00 no_capacity"]) == 2
  })
}
