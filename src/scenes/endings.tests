// However a call ends, its flight's name and capacity are freed.
import net
import server/scenarios { close, wait, write_bytes }
import /src/main { with_server }
import ./helpers/client { open, position, send, summarize }
import ./helpers/samples { eastbound_plan, plan_without_middle }

// Opens BA1 on a socket of the test's own, which reads nothing unless the test does.
fn open_on_socket() -> net.Conn {
  socket = net.connect("127.0.0.1", scenarios.port)
  socket.add("{open("BA1")}\n")
  expect summarize(socket.next() else panic("the call was closed")) == eastbound_plan
  socket
}

test "a call that's cut off in the middle of a line frees its capacity" with scenarios {
  with_server(() => {
    expect send("a", open("BA1")) == eastbound_plan
    _ = write_bytes("a", `{"type":"del`, 1s)
    wait(2m)
    expect send("b", open("BA2")) == eastbound_plan
  })
}

test "a call that's reset frees its flight and its capacity at once" with scenarios {
  // It's reset while silent, in the middle of a line, or with a reply on its way.
  unanswered = each("", `{"type":"del`, "{position("09:00", 0.1)}\n")
  with_server(() => {
    socket = open_on_socket()
    expect send("b", open("BA2")) == plan_without_middle
    close("b")

    socket.add(unanswered)
    net.reset(socket)
    expect send("c", open("BA1")) == eastbound_plan
  })
}

test "a caller that stops reading holds up nobody, and loses its call after a minute"
    with scenarios {
  with_server(() => {
    socket = open_on_socket()
    socket.add("{position("09:00", 0.1)}\n".repeat(400))  // The replies come to 160 KB.
    wait(50s)
    expect send("b", open("BA2")) == plan_without_middle
    close("b")

    wait(20s)
    expect send("c", open("BA1")) == eastbound_plan
    net.reset(socket)
  })
}

test "a caller that only closes its sending side ends its call" with scenarios {
  with_server(() => {
    socket = open_on_socket()
    Net.shutdown(socket)
    expect socket.next() is none
    expect send("b", open("BA1")) == eastbound_plan
  })
}
