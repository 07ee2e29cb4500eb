// Runs one connection, which is one call, from its `open` to its last reply. call.stet has what
// each request does, and lines.stet has the waiting between them.
import net
import server/auth_throttle
import server/config
import server/listener
import ./call { Call }
import ./flight { Flight }
import ./lines { has_sent_each_plan, line_too_long, max_line_size, max_line_time, next_line }
import ./network { Network }
import ./protocol { Refusal, Reply }

const server_full = Refusal { code: :try_later, message: "the server is full" }

pub const options: listener.Options = listener.Options {
  read_timeout: 60s,
  request_read_timeout: max_line_time,
  shutdown_timeout: 4s,
  files_per_connection: 0,
  memory_per_connection: 128 << 10,  // This includes the flight's share of the ledger.
}

pub fn handle_connection(
  edit connection: listener.Connection,
  network: Network,
  tokens: config.Tokens,
) {
  // No call opens unless the token that it sent is known.
  claim before Flight.open(_, _, _, _, _) {
    last protocol.parse returned :open(open)
      and last auth_throttle.verify_token_text(_, open.token, tokens) returned :valid(_)
  }

  // What memory is left is kept for the flights that are already open.
  claim before Flight.open(_, _, _, _, _) { last config.has_memory_for_growth returned true }

  // Each line that's sent is a reply's JSON, and each plan in one is what `issue_plan` just gave.
  claim before listener.Connection.send(_, bytes) {
    last Reply.line returned line and bytes == line.bytes
  }

  claim before Reply.line(reply) {
    if reply is :plan(plan) | :update(plan) { last Call.issue_plan returned plan }
  }

  // Whenever the booking has changed, the new plan is sent before the call waits for more.
  claim before listener.Connection.wait_for_input_or(_, _, _, _) { has_sent_each_plan() }
  claim before listener.Connection.wait_for_more_input_or(_, _, _, _) { has_sent_each_plan() }
  claim before listener.Connection.read_line(_, _) { has_sent_each_plan() }

  last = run_call(edit connection, network, tokens) catch Refusal(refusal) { Reply.error(refusal) }
  connection.send(last.line())
}

// Returns the call's last reply, which is sent once the flight has left the ledger.
fn run_call(
  edit connection: listener.Connection,
  network: Network,
  tokens: config.Tokens,
) -> Reply {
  var call = open_call(edit connection, network, tokens)
  connection.send(Reply.plan(call.issue_plan(network)).line())

  connection.idle_timeout = forever  // A call may be silent for hours. Keepalive drops a dead one.
  loop {
    invariant has_sent_each_plan()

    // A mistake in one message doesn't cost a flight in the air its capacity.
    reply = {
      line = next_line(edit connection, network, edit call)
      call.answer(network, line)
    } catch Refusal(refusal) {
      Reply.error(refusal)
    }

    if reply is :ended { return reply }
    connection.send(reply.line())
  }
}

fn open_call(
  edit connection: listener.Connection,
  network: Network,
  tokens: config.Tokens,
) -> Call {
  connection.mark_idle()
  :open(open) = protocol.parse(connection.read_line(max_line_size))
    else fail Refusal { code: :not_open, message: "a call has to begin with open" }
  check_token(connection.socket, open.token, tokens)
  if not config.has_memory_for_growth() { fail server_full }
  Call.open(network, open)
}

fn check_token(socket: net.Conn, token: Str, tokens: config.Tokens) {
  match auth_throttle.verify_token_text(socket, token, tokens) {
    :valid(_) => {}
    :invalid => fail Refusal { code: :bad_token, message: "the token isn't known" }
    :try_later => fail Refusal { code: :try_later, message: "too many wrong tokens" }
  }
}

// The listener calls this whenever a connection ends, unless handle_connection returned normally.
pub fn send_goodbye(socket: net.Conn, reason: listener.EndReason) {
  // A caller who's turned away by a full server is told so.
  claim if reason is :full {
    any Reply.line(reply) returned line {
      reply is :error(refusal) and refusal.code is :try_later and Net.write(_, line.bytes) called
    }
  }

  refusal = match reason {
    :full => server_full
    :draining => Refusal { code: :shutting_down, message: "the server is shutting down" }
    :too_long => line_too_long
    :idle | :stopped(_) | :closed | :aborted => return
  }

  _ = Net.write(socket, Reply.error(refusal).line())
}
