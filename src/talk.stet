// Handles one call, which is one connection: it opens a flight, and lasts until the flight's end.
import net
import tasks
import server/auth_throttle
import server/config
import server/listener
import ./ledger { Bookings }
import ./minutes
import ./protocol { Refusal, Reply }

const max_line_size = 256 << 10

pub const options: listener.Options = listener.Options {
  read_timeout: 60s,
  request_read_timeout: 60s,
  shutdown_timeout: 4s,
  files_per_connection: 0,
}

// However a call ends, even in a panic, its Seat is dropped, and that takes it out of the ledger.
unique type Seat { flight: Text } cleanup Bookings.close(flight)

pub fn handle_connection(edit connection: listener.Connection, tokens: config.Tokens) {
  last = run_call(edit connection, tokens) catch Refusal(refusal) { Reply.error(refusal) }
  connection.send(last.line())
}

// Returns the call's last reply, which is sent once the flight has left the ledger.
fn run_call(edit connection: listener.Connection, tokens: config.Tokens) -> Reply {
  :open(open) = read_request(edit connection)
    else fail Refusal { code: :not_open, message: "a call has to begin with open" }
  check_token(connection.socket, open.token, tokens)

  if not Bookings.open(open.flight, open.demand, minutes.containing(Clock.now()) + 1) {
    fail Refusal { code: :flight_in_use, message: "another call has this flight open" }
  }

  _seat = Seat { flight: open.flight }
  connection.send(Reply.opened.line())

  connection.idle_timeout = forever  // A call may be silent for hours. Keepalive drops a dead one.
  loop {
    reply = match read_request(edit connection) {
      :open(_) => Reply.error(Refusal { code: :already_open, message: "a call has one flight" })
      :end => return :ended
    }

    connection.send(reply.line())
  }
}

fn read_request(edit connection: listener.Connection) -> protocol.Request {
  connection.mark_idle()
  protocol.parse(connection.read_line(max_line_size))
}

fn check_token(socket: net.Conn, token: Str, tokens: config.Tokens) {
  match auth_throttle.verify_token_text(socket, token, tokens) {
    :valid(_) => {}
    :invalid => fail Refusal { code: :bad_token, message: "the token isn't known" }
    :try_later => fail Refusal { code: :try_later, message: "too many wrong tokens" }
  }
}

// The listener calls this whenever a connection ends, unless handle_connection returned normally.
pub fn send_goodbye(socket: net.Conn, reason: listener.EndReason) {
  refusal = match reason {
    :full => Refusal { code: :try_later, message: "the server is full" }
    :draining => Refusal { code: :shutting_down, message: "the server is shutting down" }
    :too_long => Refusal { code: :bad_message, message: "the line is too long" }
    :idle | :stopped(_) | :closed | :aborted => return
  }

  _ = Net.write(socket, Reply.error(refusal).line())
}
