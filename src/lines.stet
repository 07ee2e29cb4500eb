// Waits for an open call's lines, and sends it its updates meanwhile.
import tasks
import server/listener
import ./call { Call }
import ./flight { Flight }
import ./ledger { Bookings }
import ./minutes
import ./network { Network }
import ./protocol { Refusal, Reply }

pub const max_line_size = 256 << 10
pub const max_line_time = 60s
pub const line_too_long = Refusal { code: :bad_message, message: "the line is too long" }

const max_skip_step = 1s  // If a step of skipping a line takes longer, the call was held up.
const minute_began = tasks.Notify.new()

// Waits for the call's next line, for however long it's silent, and reads it.
pub fn next_line(
  edit connection: listener.Connection,
  network: Network,
  edit call: Call,
) -> List<u8> {
  // Neither waiting nor a line that's too long changes what the flight asks for, or what it's told.
  claim Flight.change_ask never called and call.has_units == old call.has_units

  while wait_for(:new_line, edit connection, network, edit call) is not :input {
    invariant has_sent_each_plan()
  }

  began = Clock.monotonic()
  buffer_line(edit connection, network, edit call)
  _ = tasks.yield_now()  // A fast sender may never make this call wait.
  connection.read_line(max_line_size) catch listener.EndReason.too_long {
    skip_line(edit connection, network, edit call, began)
    fail line_too_long
  }
}

// Waits until the line has arrived in full, or is known to be too long. If that takes over
// `max_line_time`, the wait fails and ends the call, since that's the listener's limit for a
// request.
fn buffer_line(edit connection: listener.Connection, network: Network, edit call: Call) {
  var searched = 0

  // Past this size, it's too long even if it ends in CR LF.
  while not connection.buffered()[searched..].has('\n')
      and connection.buffered_size() <= max_line_size + 1 {
    invariant has_sent_each_plan()

    searched = connection.buffered_size()
    _ = wait_for(:more_of_line, edit connection, network, edit call)
  }
}

// Drops a line that's too long, and ends the call if that line takes over `max_line_time`. The
// listener's own `skip_line` would hold up an update, and its time limit would start again after
// one. As in the listener's limit, time that other calls held this one up doesn't count.
fn skip_line(
  edit connection: listener.Connection,
  network: Network,
  edit call: Call,
  line_began: MonotonicTime,
) {
  var time_left = max(line_began + max_line_time - Clock.monotonic(), max_skip_step)
  loop {
    invariant has_sent_each_plan()

    step_began = Clock.monotonic()
    if connection.buffered().find('\n') is some(end) { return connection.skip(end + 1) }
    connection.skip(connection.buffered_size())
    _ = tasks.yield_now()  // A fast sender may never make this call wait.
    _ = wait_for(:more_to_skip(time_left), edit connection, network, edit call)
    time_left = time_left - min(Clock.monotonic() - step_began, max_skip_step)
  }
}

type Awaited = new_line | more_of_line | more_to_skip(time_left: Duration)

// Sends the updates that are due, and then waits until there's input or another may be due. That
// goes on even partway through a line, since the line may turn out to be refused.
fn wait_for(
  awaited: Awaited,
  edit connection: listener.Connection,
  network: Network,
  edit call: Call,
) -> listener.InputWaitResult {
  call.send_updates(edit connection, network)
  var timeout = call.time_to_retry()
  match awaited {
    :new_line => connection.mark_idle()
    :more_of_line =>
      return connection.wait_for_more_input_or(minute_began, timeout, () => call.is_due_a_check())
    :more_to_skip(time_left) => {
      if time_left <= 0s { fail listener.EndReason.idle }
      timeout = min(timeout, min(time_left, max_skip_step))
    }
  }

  connection.wait_for_input_or(minute_began, timeout, () => call.is_due_a_check())
}

// Wakes the calls as each minute begins. It reads the clock every second, in case that's been set.
pub fn announce_minutes() {
  var minute = minutes.containing(Clock.now())
  loop {
    now = Clock.now()
    if minutes.containing(now) != minute { minute_began.wake_all() }
    minute = minutes.containing(now)
    if tasks.sleep(min(minutes.start_of(minute + 1) - now, 1s)) is not :woke { return }
  }
}

// Whether a plan has been issued since the booking last changed, and each one has been sent.
pub spec fn has_sent_each_plan() -> Bool {
  (after Bookings.revise(_, _, _) returned _ { Call.issue_plan returned _ })
    and has_sent_what_it_made()
}

spec fn has_sent_what_it_made() -> Bool {
  (after Call.issue_plan(_, _) returned plan {
    any Reply.line(reply) returned _ { reply == :plan(plan) or reply == :update(plan) }
  }) and after Reply.line(_) returned _ { listener.Connection.send returned _ }
}
