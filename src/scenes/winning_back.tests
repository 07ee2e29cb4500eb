// A call that has no request taken wins back lost minutes from capacity that others have freed.
import random
import server/scenarios { close, wait, write_bytes }
import /src/main { with_server, with_server_at }
import ./helpers/client {
  ask_for, delay, divert, open, open_sharing, position, receive, send, stop, summarize, update,
  wait_until,
}
import ./helpers/samples { eastbound_plan, parked_at, plan_without_middle }

// Opens P, which fills middle, and Q, which has no service.
fn open_one_without_service() {
  _ = send("p", open_sharing("P", 6, 6, parked_at(7.0)))
  expect send("q", open_sharing("Q", 3, 2, parked_at(7.0))) == ["lost 09:01-10:00 no_capacity"]
}

// Returns what a caller sends in each of some seconds. Its lines are all refused. They may come
// several at once, or in two parts that are up to 55 seconds apart.
fn any_refused_lines(edit rng: random.Rng, seconds: Int) -> List<Text> {
  lines = [
    "hello",
    ask_for(4, 0),
    open("Q"),
    position("07:00", 7.0),
    position("11:00", 7.0),
    delay(72 * 60),
    divert([]),
    " ".repeat(600_000),
  ]

  var parts: List<Text> = List.filled(seconds + 200, ""), second = 0
  while second < seconds {
    line = rng.choice(lines) else panic("no lines")
    second += rng.choice([0, 0, 1, 30]) else panic("no pauses")
    parts[second].add(line[..line.size / 2])
    second += rng.choice([0, 20, 55]) else panic("no pauses")
    parts[second].add("{line[line.size / 2..]}\n")
  }

  parts[..seconds]
}

// Room is freed at some second. Returns the updates that Q is sent, and when.
fn updates_while_sending(parts: [Text], freed_at: Int) -> List<Text> {
  open_one_without_service()
  var updates = List<Text>()
  for second, part in parts {
    wait_until("09:00", 20s + 500ms + 1s * second)
    if second == freed_at { close("p") }
    for item in summarize(write_bytes("q", part, 100ms).bytes()) {
      if not item.starts_with("error") { updates.push("{second}: {item}") }
    }
  }

  updates
}

test "capacity that's freed goes to one silent flight that was short of it" with scenarios {
  with_server(() => {
    expect send("a", open("BA1")) == eastbound_plan
    expect send("b", open("BA2")) == plan_without_middle
    expect send("c", open("BA3", 4, [stop("09:40", 7.0), stop("09:50", 7.0)]))
      == ["lost 09:40-09:50 no_capacity"]
    wait(3m)
    expect receive("b", 1s) == []

    close("a")
    wait(1m)
    expect receive("b") == ["update"] + eastbound_plan
    expect receive("c", 1s) == []
  })
}

test "freed capacity is taken up even in a gap that's partly outside every beam" with scenarios {
  with_server(() => {
    northbound = [stop("09:10", 7.0), stop("09:40", 7.0, 6.0)]
    _ = send("a", open("BA1", 4, northbound))
    expect send("b", open("BA2", 4, northbound)) == ["lost 09:10-09:40 no_capacity no_coverage"]

    close("a")
    wait(1m)
    expect receive("b") == ["update", "09:10-09:32 middle", "lost 09:32-09:40 no_coverage"]
  })
}

test "each gap has a warning of its own, in a plan and in an update" with scenarios {
  with_server(() => {
    _ = send("a", open("BA1", 6, [stop("09:10", 7.0), stop("12:00", 7.0)]))
    expect send("b", open("BA2", 4, [stop("09:10", -5.9), stop("11:20", 20.1)])) == [
      "09:18-10:01 west",
      "10:28-11:11 east",
      "lost 09:10-09:18 no_coverage",
      "lost 10:01-10:28 no_capacity",
      "lost 11:11-11:20 no_coverage",
    ]

    close("a")
    wait(1m)
    expect receive("b") == [
      "update",
      "09:18-09:56 west",
      "09:56-09:58 west>middle",
      "09:58-10:31 middle",
      "10:31-10:33 middle>east",
      "10:33-11:11 east",
      "lost 09:10-09:18 no_coverage",
      "lost 11:11-11:20 no_coverage",
    ]
  })
}

test "room that a smaller least frees goes to a silent flight" with scenarios {
  with_server_at(10s, () => {
    _ = send("p", open_sharing("P", 6, 6, parked_at(7.0)))
    expect send("q", open_sharing("Q", 3, 2, parked_at(7.0))) == ["lost 09:01-10:00 no_capacity"]
    wait_until("09:10", 30s)
    expect send("p", ask_for(6, 4)) == ["09:01-10:00 middle 6"]
    wait_until("09:13")
    expect receive("q") == update(["09:12-10:00 middle 2", "lost 09:11-09:12 switching"])
    expect receive("p") == update(["09:01-09:12 middle 6", "09:12-10:00 middle 4"])
  })
}

test "a flight that keeps sending refused lines still wins back service" with scenarios {
  (line, code) = each((ask_for(4, 0), "bad_message"), (position("07:00", 7.0), "bad_position"))
  with_server_at(10s, () => {
    open_one_without_service()
    var replies = List<Text>()
    for i in 0..25 {
      if i == 20 {
        wait_until("09:10", 30s)
        _ = send("p", ask_for(6, 4))
      }

      wait_until("09:00", 40s + 30s * i)
      replies.append(send("q", line))
    }

    expect replies.count(reply => reply == "error {code}") == 25
    expect replies.filter(reply => reply != "error {code}")
      == update(["09:12-10:00 middle 2", "lost 09:11-09:12 switching"])
  })
}

test "whatever lines are refused, and however they arrive, service is won back as in silence"
    with scenarios {
  var rng = random.new(u64(each(0..20))), logs = List<List<Text>>()
  freed_at = rng.below(120)
  silence: List<Text> = List.filled(200, "")
  for parts in [silence, any_refused_lines(edit rng, 200)] {
    with_server_at(10s, () => logs.push(updates_while_sending(parts, freed_at)))
  }

  expect not logs[0].is_empty() and logs[1] == logs[0]
}
