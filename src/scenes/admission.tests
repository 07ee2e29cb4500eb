// Who may open a call, and what an `open` has to give.
import fake_net
import net
import runtime
import tasks
import server/scenarios { close, write_bytes }
import /src/main { token, with_server }
import ./helpers/client { end, open, open_with_raw_least, position, send, send_last, summarize }
import ./helpers/samples { eastbound_plan, under_way, usual_plan }

test "a call has to begin with open and a known token" with scenarios {
  with_server(() => {
    expect send_last("a", end) == ["error not_open"]
    expect send_last("b", "hello") == ["error bad_message"]
    expect send_last("c", open("BA1").replace(token, "a guess")) == ["error bad_token"]
    expect send_last("d", open("two words")) == ["error bad_message"]
  })
}

test "an address that keeps guessing is told to try later, and never opens a call" with scenarios {
  with_server(() => {
    began = Clock.now()
    guesses = tasks.map_index(40, i => {
      fake_net.at(fake_net.nth_address(1))  // Only a public address is limited.
      socket = net.connect("127.0.0.1", scenarios.port)
      socket.add("{open("BA{i}").replace(token, "a guess")}\n")
      (summarize(socket.next() else panic("there was no reply")), socket)
    })

    expect Clock.now() - began < 1s
    expect Set.of(guesses.map(((reply, _)) => reply.join(", ")))
      == Set.of(["error bad_token", "error try_later"])

    // The guessers haven't hung up, and this flight needs the whole of middle.
    expect send("a", open("BA39", 6)) == eastbound_plan
    for (_, socket) in guesses { expect socket.next() is none }
  })
}

test "when memory is short, a new flight is refused and those in the air keep their calls"
    with scenarios {
  with_server(() => {
    plan = send("a", open("F", 4, under_way()))
    runtime.simulate_memory_shortage(true)
    expect send_last("b", open("G", 2, under_way())) == ["error try_later"]
    expect send("a", position("09:00", 1.4)) == plan

    // This takes the rest of middle, so the refused call left nothing booked.
    runtime.simulate_memory_shortage(false)
    expect send("c", open("G", 2, under_way())) == plan
  })
}

test "a flight has one call at a time, and a call has one flight" with scenarios {
  with_server(() => {
    expect send("a", open("BA1")) == eastbound_plan
    expect send_last("b", open("BA1")) == ["error flight_in_use"]
    expect send("a", open("BA2")) == ["error already_open"]

    expect send_last("a", end) == ["ended"]
    expect send("c", open("BA1")) == eastbound_plan
    close("c")
    expect send("d", open("BA1")) == eastbound_plan
  })
}

test "of calls that open the same flight at once, one gets it" with scenarios {
  with_server(() => {
    replies = simulate(only: [], () => tasks.map_index(3, i => send("call-{i}", open("BA1"))[0]))
    expect replies.sorted() == ["09:10-09:26 west", "error flight_in_use", "error flight_in_use"]
  })
}

test "a name, a demand or a line that's over its limit is refused, as is an unknown field"
    with scenarios {
  with_server(() => {
    expect send_last("a", open("x".repeat(65))) == ["error bad_message"]
    expect send_last("b", open("BA1", 1_000_000_001)) == ["error bad_message"]
    expect send_last("c", open("BA1").replace(`"demand"`, `"rank":1,"demand"`))
      == ["error bad_message"]
    expect send_last("d", " ".repeat(300_000) + open("BA1")) == ["error bad_message"]
    expect send("e", open("x".repeat(64), 1_000_000_000)) == ["lost 09:10-10:20 no_capacity"]
  })
}

test "a least that isn't a whole number from 1 to the demand books nothing" with scenarios {
  least = each("0", "5", "1.5", "-1", `"2"`)
  with_server(() => {
    expect send_last("a", open_with_raw_least("A", 4, least)) == ["error bad_message"]
    expect send("b", open("A", 6, under_way())) == usual_plan
  })
}

test "a connection that opens no call is closed after a minute" with scenarios {
  with_server(() => {
    expect not write_bytes("a", "", 55s).is_closed()
    expect write_bytes("a", "", 10s).is_closed()
  })
}
