// A plan keeps to the beams' capacity and handovers, and costs no other flight its booking.
import tasks
import server/scenarios { close }
import /src/main { three_beams, with_beams, with_server }
import ./helpers/client { delay, end, open, receive, send, send_last, stop }
import ./helpers/samples { eastbound_plan, plan_without_middle }

test "a call that opens in the air is planned from the next minute" with scenarios {
  with_server(() => {
    expect send("a", open("BA1", 1, [stop("08:00", 0.0), stop("09:30", 1.0)]))
      == ["09:01-09:30 west"]
  })
}

test "a handover lasts as long as the beam file says" with scenarios {
  // The flight is inside both west and middle for the nine whole minutes from 09:23.
  (setting, expected) = each(
    ("", "09:10-09:26 west, 09:26-09:28 west>middle, 09:28-09:40 middle"),
    (`"handover_minutes": 1,`, "09:10-09:27 west, 09:27-09:28 west>middle, 09:28-09:40 middle"),
    (`"handover_minutes": 9,`, "09:10-09:23 west, 09:23-09:32 west>middle, 09:32-09:40 middle"),
    (`"handover_minutes": 10,`, "09:10-09:27 west, 09:28-09:40 middle, lost 09:27-09:28 switching"),
  )

  with_beams(three_beams.replace(`"handover_minutes": 2,`, setting), () => {
    expect send("a", open("BA1", 4, [stop("09:10", 0.05), stop("09:40", 6.05)])).join(", ")
      == expected
  })
}

test "a beam carries exactly the capacity that the file gives it" with scenarios {
  with_server(() => {
    hold = [stop("09:10", 7.0), stop("09:20", 7.0)]
    expect send("a", open("BA1", 7, hold)) == ["lost 09:10-09:20 no_capacity"]
    expect send("b", open("BA2", 6, hold)) == ["09:10-09:20 middle"]
    expect send("c", open("BA3", 1, hold)) == ["lost 09:10-09:20 no_capacity"]
  })
}

test "flights that open at once don't overbook a beam" with scenarios {
  with_server(() => {
    plans = simulate(only: [], () => tasks.map_index(3, i => send("call-{i}", open("BA{i}", 3))))
    expect plans.count(plan => plan == eastbound_plan) == 2
    expect plans.count(plan => plan == plan_without_middle) == 1
  })
}

test "a later flight gets what's left, and all of it once the first call has ended" with scenarios {
  with_server(() => {
    expect send("a", open("BA1")) == eastbound_plan
    expect send("b", open("BA2")) == plan_without_middle
    expect send("c", open("BA3", demand: 2)) == eastbound_plan

    expect send_last("a", end) == ["ended"]
    close("b")
    expect send("d", open("BA4")) == eastbound_plan
  })
}

test "a delay into another flight's minutes costs only the delayed flight" with scenarios {
  with_server(() => {
    _ = send("a", open("BA1", 4, [stop("10:00", 7.0), stop("10:30", 7.0)]))
    expect send("b", open("BA2", 4, [stop("09:30", 7.0), stop("10:00", 7.0)]))
      == ["09:30-10:00 middle"]
    expect send("b", delay(10)) == ["09:40-10:00 middle", "lost 10:00-10:10 no_capacity"]
    expect receive("a", 1s) == []
  })
}

test "of flights that are delayed into the same minutes at once, one gets them" with scenarios {
  with_server(() => {
    _ = send("call-0", open("BA0", 4, [stop("09:10", 7.0), stop("09:20", 7.0)]))
    _ = send("call-1", open("BA1", 4, [stop("09:20", 7.0), stop("09:30", 7.0)]))
    plans = simulate(only: [], () => tasks.map_index(2, i => send("call-{i}", delay(50 - 10 * i))))
    expect plans.sorted() == [["10:00-10:10 middle"], ["lost 10:00-10:10 no_capacity"]]
  })
}
