// No revision changes a minute that has begun, or the handover under way, whatever the clock does.
import server/scenarios { close, move_clock, wait }
import /src/main { with_server, with_server_at }
import ./helpers/client {
  ask_for, divert, open, open_sharing, position, receive, send, stop, update, wait_until,
}
import ./helpers/samples { eastbound_plan, parked_at }

test "a minute is open to change until its first second, and not after" with scenarios {
  (pause, first_open) = each((28s, "09:01"), (30s, "09:02"))
  with_server(() => {
    wait(30s)  // This keeps the call's own timer from reading the clock first.
    _ = send("b", open("BA2", 1, [stop("09:40", 0.0), stop("09:50", 0.0)]))
    wait(pause)
    hold = [stop("09:00", 0.0), stop("09:10", 0.0)]
    expect send("b", divert(hold))[0] == "{first_open}-09:10 west"
    expect send("c", open("BA3", 1, hold)) == ["{first_open}-09:10 west"]
  })
}

test "a diversion keeps the past and the handover under way" with scenarios {
  with_server(() => {
    expect send("a", open("BA1")) == eastbound_plan
    wait(26m)
    expect send("a", divert([stop("09:44", 0.0)])) == [
      "09:10-09:26 west",
      "09:26-09:28 west>middle",
      "09:28-09:30 middle>west",
      "09:30-09:44 west",
    ]
  })
}

test "a flight that leaves a beam during its handover keeps the handover, and is warned"
    with scenarios {
  with_server(() => {
    expect send("a", open("BA1")) == eastbound_plan
    wait(26m)
    expect send("a", divert([stop("09:26", 1.0), stop("09:40", 0.0)])) == [
      "09:10-09:26 west",
      "09:26-09:28 west>middle",
      "09:29-09:40 west",
      "lost 09:26-09:29 left_beam switching",
    ]
  })
}

test "a demand leaves the handover under way as it was, whether or not its least would fit"
    with scenarios {
  (demand, least, rest) = each(
    (1, 1, "09:16-10:04 middle 1"),
    (8, 3, "09:16-10:04 middle 6"),
    (7, 7, "09:17-09:22 west 7"),  // Middle can never carry this.
  )

  with_server_at(10s, () => {
    _ = send("a", open_sharing("A", 4, 2))
    wait_until("09:14", 30s)
    expect send("a", ask_for(demand, least))[..3]
      == ["09:01-09:14 west 4", "09:14-09:16 west>middle 2", rest]

    // The handover still holds just the old least.
    expect send("b", open_sharing("B", 10, 1, parked_at(0.0)))[0].ends_with("west 8")
  })
}

test "past steps give what a flight had, even once the other flight has ended" with scenarios {
  is_silent = each(true, false)
  with_server_at(10s, () => {
    expect send("p", open_sharing("P", 6, 1, parked_at(7.0))) == ["09:01-10:00 middle 6"]
    for i in 1..=65 {
      wait_until("09:00", 7s + 10s * i)
      if not is_silent { expect send("p", "hello") == ["error bad_message"] }
      if i == 62 {
        wait_until("09:10", 30s)
        expect send("q", open_sharing("Q", 6, 1, parked_at(7.0))) == ["09:11-10:00 middle 3"]
      }
    }

    wait_until("09:11")
    expect receive("p") == update(["09:01-09:11 middle 6", "09:11-10:00 middle 3"])

    wait_until("09:20", 30s)
    close("q")
    wait_until("09:20", 40s)
    expect send("p", position("09:20", 7.0).replace("09:20:00", "09:20:40"))
      == ["09:01-09:11 middle 6", "09:11-09:21 middle 3", "09:21-10:00 middle 6"]
    wait(5m)
    expect receive("p") == []
  })
}

test "setting the clock back doesn't reopen the past" with scenarios {
  with_server(() => {
    _ = send("a", open("BA1"))
    wait(20m)
    landing = divert([stop("09:15", 1.0), stop("09:16", 1.0)])
    expect send("a", landing) == ["09:10-09:21 west"]
    move_clock(-15m)
    expect send("a", landing) == ["09:10-09:21 west"]
  })
}

test "setting the clock back doesn't reopen the past of a silent call" with scenarios {
  with_server(() => {
    hold = [stop("09:10", 7.0), stop("09:50", 7.0)]
    _ = send("a", open("BA1", 4, hold))
    expect send("b", open("BA2", 4, hold)) == ["lost 09:10-09:50 no_capacity"]
    wait(30m)
    move_clock(-15m)

    close("a")
    wait(1m)
    expect receive("b") == ["update", "09:31-09:50 middle", "lost 09:30-09:31 switching"]
  })
}

test "updates keep to the clock when it's set, and setting it back doesn't reopen past units"
    with scenarios {
  with_server_at(10s, () => {
    for name in ["p", "q"] { _ = send(name, open_sharing(name, 6, 1, parked_at(7.0))) }
    move_clock(30s)
    wait_until("09:01")
    expect receive("p") == update(["09:01-10:00 middle 3"])

    wait_until("09:30", 10s)
    move_clock(-15m)
    wait(2s)
    close("q")
    wait_until("09:16")
    expect receive("p") == update(["09:01-09:31 middle 3", "09:31-10:00 middle 6"])
  })
}

test "setting the clock back doesn't let a demand change the past" with scenarios {
  with_server_at(10s, () => {
    _ = send("p", open_sharing("P", 6, 1, parked_at(7.0)))
    wait_until("09:30", 10s)
    move_clock(-15m)
    expect send("p", ask_for(2, 2)) == ["09:01-09:31 middle 6", "09:31-10:00 middle 2"]
  })
}
