// How lines are read, how long they may be and take, and that updates go on meanwhile.
import server/scenarios { send_sigterm, wait, write_bytes }
import /src/main { with_server, with_server_at }
import ./helpers/client {
  delay, divert, end, open, open_sharing, position, receive, send, summarize, update, wait_until,
}
import ./helpers/samples { eastbound_plan, parked_at, plan_without_middle, under_way, usual_plan }

// Leaves P partway through a line from 09:00:30, and lowers its units.
fn lower_units_during(beginning: Str) {
  _ = send("p", open_sharing("P", 6, 1, parked_at(7.0)))
  wait_until("09:00", 30s)
  _ = write_bytes("p", beginning, 1s)
  _ = send("q", open("Q", 2, parked_at(7.0)))
  wait_until("09:01")
  expect receive("p") == update(["09:01-10:00 middle 4"])
}

test "lines that come in one write are answered in order, and none after an end" with scenarios {
  lines = [open("F", 4, under_way()), "", position("09:00", 1.4), end, delay(5)]
  with_server_at(10s, () => {
    reply = write_bytes("a", lines.map(line => "{line}\r\n").join(""), 1s)
    expect summarize(reply.bytes()) == usual_plan + ["error bad_message"] + usual_plan + ["ended"]
    expect reply.is_closed()
  })
}

test "a line may have 256 KB before its ending, and one that's longer is only refused"
    with scenarios {
  ending = each("", "\r")  // `send` adds the LF.
  line = position("09:00", 1.4)
  with_server_at(10s, () => {
    _ = send("a", open("F", 4, under_way()))
    expect send("a", line.pad_end(262_144) + ending) == usual_plan
    expect send("a", line.pad_end(262_145) + ending) == ["error bad_message"]
    expect send("a", line) == usual_plan
  })
}

test "a refused message leaves the call open and its plan as it was" with scenarios {
  with_server(() => {
    expect send("a", open("BA1")) == eastbound_plan
    expect send("a", delay(72 * 60)) == ["error bad_route"]
    expect send("a", divert([])) == ["error bad_route"]
    expect send("a", delay(0)) == ["error bad_message"]
    expect send("a", "x".repeat(300_000)) == ["error bad_message"]
    expect send("b", open("BA2")) == plan_without_middle
    expect send("a", delay(1))[0] == "09:11-09:27 west"
  })
}

test "a line that's dripped in, or never ends, can't hold a call for over a minute" with scenarios {
  beginning = each(1, 300_000)
  with_server(() => {
    expect send("a", open("BA1")) == eastbound_plan
    _ = write_bytes("a", " ".repeat(beginning), 1s)
    wait(40s)
    expect not write_bytes("a", " ", 1s).is_closed()

    wait(25s)
    expect send("b", open("BA1")) == eastbound_plan
  })
}

test "a call that's partway through a line is told of its units, and can finish the line"
    with scenarios {
  (padding, reply) =
    each((0, "ended"), (300_000, "error bad_message"), (900_000, "error bad_message"))
  with_server_at(10s, () => {
    lower_units_during(" ".repeat(padding) + end[..5])
    wait_until("09:01", 25s)
    expect send("p", end[5..]) == [reply]
  })
}

test "an update gives a call no more time to finish its line" with scenarios {
  (beginning, drip) = (each(1, 300_000), each(0, 1, 300_000))
  with_server_at(10s, () => {
    lower_units_during(" ".repeat(beginning))
    wait_until("09:01", 25s)
    expect not write_bytes("p", " ".repeat(drip), 1s).is_closed()
    wait_until("09:01", 35s)
    expect send("r", open("P", 4, parked_at(7.0))) == ["09:02-10:00 middle"]
  })
}

test "a call that has had an update partway through a line is told of a shutdown" with scenarios {
  beginning = each(1, 300_000)
  with_server_at(10s, () => {
    lower_units_during(" ".repeat(beginning))
    send_sigterm()
    wait(5s)
    expect receive("p") == ["error shutting_down"]
  })
}
