// What a delay moves, and the earliest arrival that one in the air sets.
import server/scenarios { wait }
import /src/main { with_server }
import ./helpers/client {
  ask_for, delay, divert, end_of, open, position, receive, report, send, stop,
}
import ./helpers/samples { a_day_early, eastbound_plan, under_way }

// Opens a flight that's delayed by 40 minutes in the air, and is still on its first schedule ten
// minutes later. Returns its plan then.
fn open_and_delay(connection: Str) -> List<Text> {
  _ = send(connection, open("F", 4, under_way()))
  _ = send(connection, position("09:00", 1.4))
  expect send(connection, delay(40)).any(item => item.contains("-11:10 "))
  report(connection, "09:10", 2.8)
}

test "a delay moves the plan, and frees the minutes that it leaves" with scenarios {
  with_server(() => {
    expect send("a", open("BA1")) == eastbound_plan
    expect send("a", delay(60)) == [
      "10:10-10:26 west",
      "10:26-10:28 west>middle",
      "10:28-11:01 middle",
      "11:01-11:03 middle>east",
      "11:03-11:20 east",
    ]
    expect send("b", open("BA2")) == eastbound_plan
  })
}

test "a position may still make up a delay from before departure" with scenarios {
  with_server(() => {
    _ = send("a", open("F", 4, [stop("09:30", 0.0), stop("11:10", 14.0)]))
    expect end_of(send("a", delay(40))) == "11:50 east"

    // It has left early, so the minute that has begun wasn't booked.
    expect report("a", "09:40", 1.4).last_items(2)
      == ["10:46-11:10 east", "lost 09:40-09:41 switching"]
  })
}

test "positions may make a flight later than its delay in the air, but never earlier"
    with scenarios {
  with_server(() => {
    expect end_of(open_and_delay("a")) == "11:10 east"
    expect end_of(report("a", "10:00", 2.8)) == "11:20 east"
    expect end_of(report("a", "10:30", 9.8)) == "11:10 east"
  })
}

test "a further delay adds to the wait for the first" with scenarios {
  with_server(() => {
    _ = open_and_delay("a")
    expect end_of(send("a", delay(10))) == "11:20 east"

    // It's farther on than it was taken to be, and too near west's edge for a handover.
    expect report("a", "09:20", 4.2).last_items(2)
      == ["10:06-11:20 east", "lost 09:21-09:22 switching"]
  })
}

test "a diversion clears a delay in the air" with scenarios {
  pause = each(0s, 600ms)  // The new route begins at the moment that the diversion is taken.
  with_server(() => {
    _ = open_and_delay("a")
    wait(pause)
    expect end_of(send("a", divert([stop("09:40", 7.0)]))) == "09:40 middle"
    expect end_of(report("a", "09:20", 4.2)) == "09:40 middle"
  })
}

test "a refused delay sets no earliest arrival" with scenarios {
  with_server(() => {
    _ = send("a", open("F", 4, under_way()))
    expect send("a", delay(72 * 60)) == ["error bad_route"]
    expect end_of(report("a", "09:05", 2.8)) == "10:25 east"
  })
}

test "a refused message leaves the earliest arrival as it was" with scenarios {
  // With the wait, this delay is a minute over the limit of 72 hours.
  refused = each(delay(72 * 60 - 129), divert([]), a_day_early(divert(under_way())))
  with_server(() => {
    _ = open_and_delay("a")
    expect send("a", refused) == ["error bad_route"]
    expect end_of(report("a", "09:20", 4.2)) == "11:10 east"
    expect end_of(send("a", delay(72 * 60 - 130))) == "09:00 east"
  })
}

test "a wait for the earliest arrival is warned of if the beam is full" with scenarios {
  with_server(() => {
    parked = [stop("10:30", 14.0), stop("11:30", 14.0)]
    expect send("b", open("G", 10, parked)) == ["10:30-11:30 east"]
    plan = open_and_delay("a")
    expect plan.last_items(2) == ["10:06-10:30 east", "lost 10:30-11:10 no_capacity"]
    expect receive("b", 1s) == []
    expect send("b", position("09:10", 14.0)) == ["10:30-11:30 east"]
  })
}

test "a demand keeps the earliest arrival, and doesn't let an old position in" with scenarios {
  with_server(() => {
    _ = open_and_delay("a")
    expect end_of(send("a", ask_for(3, 1))) == "11:10 east 3"
    expect send("a", position("09:09", 2.66)) == ["error bad_position"]
    expect end_of(report("a", "09:12", 3.08)) == "11:10 east 3"
  })
}
