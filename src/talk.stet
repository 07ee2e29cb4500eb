// Handles one call, which is one connection: it opens a flight, and lasts until the flight's end.
import net
import tasks
import server/auth_throttle
import server/config
import server/listener
import ./booking { Ask }
import ./flight { Flight, News, Rejection }
import ./ledger { Bookings }
import ./minutes { Minute }
import ./network { Network }
import ./protocol { Refusal, Reply }
import ./route { BadRoute, Route }

const max_line_size = 256 << 10
const max_line_time = 60s
const max_skip_step = 1s  // If a step of skipping a line takes longer, the call was held up.
const server_full = Refusal { code: :try_later, message: "the server is full" }
const line_too_long = Refusal { code: :bad_message, message: "the line is too long" }

// A call that has had no request taken looks for freed capacity this often. Each has its own timer,
// so that the end of one call doesn't set all the others planning at once.
const retry_interval = 1m

const minute_began = tasks.Notify.new()

pub const options: listener.Options = listener.Options {
  read_timeout: 60s,
  request_read_timeout: max_line_time,
  shutdown_timeout: 4s,
  files_per_connection: 0,
  memory_per_connection: 128 << 10,  // This includes the flight's share of the ledger.
}

type Call {
  flight: Flight,
  has_units: Bool,  // A call is only told its units once it has given a least.
  sent_units: List<Int> = [],
  checked_in: Minute,  // The minute in which `sent_units` was last compared with the ledger.
  retry_at: MonotonicTime,
}
  claim @has_units or @sent_units.is_empty()

fn Call.is_due_a_check(self) -> Bool {
  @has_units and minutes.containing(Clock.now()) != @checked_in
}

fn next_retry() -> MonotonicTime { Clock.monotonic() + retry_interval }

fn Call.time_to_retry(self) -> Duration { @retry_at - Clock.monotonic() }

// Wakes the calls as each minute begins. It reads the clock every second, in case that's been set.
pub fn announce_minutes() {
  var minute = minutes.containing(Clock.now())
  loop {
    now = Clock.now()
    if minutes.containing(now) != minute { minute_began.wake_all() }
    minute = minutes.containing(now)
    if tasks.sleep(min(minutes.start_of(minute + 1) - now, 1s)) is not :woke { return }
  }
}

pub fn handle_connection(
  edit connection: listener.Connection,
  network: Network,
  tokens: config.Tokens,
) {
  // No call opens unless the token that it sent is known.
  claim before Flight.open(_, _, _, _, _) {
    last protocol.parse returned :open(open)
      and last auth_throttle.verify_token_text(_, open.token, tokens) returned :valid(_)
  }

  // What memory is left is kept for the flights that are already open.
  claim before Flight.open(_, _, _, _, _) { last config.has_memory_for_growth returned true }

  // Each line that's sent is a reply's JSON, and each plan in one is what `current_plan` just gave.
  claim before listener.Connection.send(_, bytes) {
    last Reply.line returned line and bytes == line.bytes
  }

  claim before Reply.line(reply) {
    if reply is :plan(plan) | :update(plan) { last current_plan returned plan }
  }

  // Whenever the booking has changed, the new plan is sent before the call waits for more.
  claim before listener.Connection.wait_for_input_or(_, _, _, _) { has_sent_each_plan() }
  claim before listener.Connection.wait_for_more_input_or(_, _, _, _) { has_sent_each_plan() }
  claim before listener.Connection.read_line(_, _) { has_sent_each_plan() }

  last = run_call(edit connection, network, tokens) catch Refusal(refusal) { Reply.error(refusal) }
  connection.send(last.line())
}

spec fn has_sent_each_plan() -> Bool {
  (after Bookings.revise(_, _, _) returned _ { current_plan returned _ })
    and has_sent_what_it_made()
}

spec fn has_sent_what_it_made() -> Bool {
  (after current_plan(_, _) returned plan {
    any Reply.line(reply) returned _ { reply == :plan(plan) or reply == :update(plan) }
  }) and after Reply.line(_) returned _ { listener.Connection.send returned _ }
}

// Returns the call's last reply, which is sent once the flight has left the ledger.
fn run_call(
  edit connection: listener.Connection,
  network: Network,
  tokens: config.Tokens,
) -> Reply {
  var call = open_call(edit connection, network, tokens)
  connection.send(Reply.plan(current_plan(network, edit call)).line())

  connection.idle_timeout = forever  // A call may be silent for hours. Keepalive drops a dead one.
  loop {
    invariant has_sent_each_plan()

    // A mistake in one message doesn't cost a flight in the air its capacity.
    reply = {
      line = next_line(edit connection, network, edit call)
      answer(network, edit call, line)
    } catch Refusal(refusal) {
      Reply.error(refusal)
    }

    if reply is :ended { return reply }
    if reply is :plan(_) { call.retry_at = next_retry() }
    connection.send(reply.line())
  }
}

fn send_updates(edit connection: listener.Connection, network: Network, edit call: Call) {
  if call.time_to_retry() <= 0s {
    if call.flight.improve(network, Clock.now()) {
      connection.send(Reply.update(current_plan(network, edit call)).line())
    }

    call.retry_at = next_retry()
  }

  check_units(edit connection, network, edit call)
}

// Once in each minute, sends an update if the call's units aren't those that it was last sent.
fn check_units(edit connection: listener.Connection, network: Network, edit call: Call) {
  spec was_sent = (old call).sent_units
  claim if succeeds {
    (current_plan called) == any Bookings.units(_, _) returned some(units) { units != was_sent }
  }

  claim if succeeds {
    after Call.is_due_a_check(_) returned true { Bookings.units(call.flight.name, _) called }
  }

  claim current_plan called or call.sent_units == was_sent

  if not call.is_due_a_check() { return }
  now = Clock.now()
  call.checked_in = minutes.containing(now)
  call.flight.keep_time(now)
  if call.flight.units() != call.sent_units {
    connection.send(Reply.update(current_plan(network, edit call)).line())
  }
}

// Waits for the call's next line, for however long it's silent, and reads it.
fn next_line(edit connection: listener.Connection, network: Network, edit call: Call) -> List<u8> {
  // Neither waiting nor a line that's too long changes what the flight asks for, or what it's told.
  claim Flight.change_ask never called and call.has_units == old call.has_units

  while wait_for(:new_line, edit connection, network, edit call) is not :input {
    invariant has_sent_each_plan()
  }

  began = Clock.monotonic()
  buffer_line(edit connection, network, edit call)
  _ = tasks.yield_now()  // A fast sender may never make this call wait.
  connection.read_line(max_line_size) catch listener.EndReason.too_long {
    skip_line(edit connection, network, edit call, began)
    fail line_too_long
  }
}

// Waits until the line has arrived in full, or is known to be too long. If that takes over
// `max_line_time`, the wait fails and ends the call, since that's the listener's limit for a
// request.
fn buffer_line(edit connection: listener.Connection, network: Network, edit call: Call) {
  var searched = 0

  // Past this size, it's too long even if it ends in CR LF.
  while not connection.buffered()[searched..].has('\n')
      and connection.buffered_size() <= max_line_size + 1 {
    invariant has_sent_each_plan()

    searched = connection.buffered_size()
    _ = wait_for(:more_of_line, edit connection, network, edit call)
  }
}

// Drops a line that's too long, and ends the call if that line takes over `max_line_time`. The
// listener's own `skip_line` would hold up an update, and its time limit would start again after
// one. As in the listener's limit, time that other calls held this one up doesn't count.
fn skip_line(
  edit connection: listener.Connection,
  network: Network,
  edit call: Call,
  line_began: MonotonicTime,
) {
  var time_left = max(line_began + max_line_time - Clock.monotonic(), max_skip_step)
  loop {
    invariant has_sent_each_plan()

    step_began = Clock.monotonic()
    if connection.buffered().find('\n') is some(end) { return connection.skip(end + 1) }
    connection.skip(connection.buffered_size())
    _ = tasks.yield_now()  // A fast sender may never make this call wait.
    _ = wait_for(:more_to_skip(time_left), edit connection, network, edit call)
    time_left = time_left - min(Clock.monotonic() - step_began, max_skip_step)
  }
}

type Awaited = new_line | more_of_line | more_to_skip(time_left: Duration)

// Sends the updates that are due, and then waits until there's input or another may be due. That
// goes on even partway through a line, since the line may turn out to be refused.
fn wait_for(
  awaited: Awaited,
  edit connection: listener.Connection,
  network: Network,
  edit call: Call,
) -> listener.InputWaitResult {
  send_updates(edit connection, network, edit call)
  var timeout = call.time_to_retry()
  match awaited {
    :new_line => connection.mark_idle()
    :more_of_line =>
      return connection.wait_for_more_input_or(minute_began, timeout, () => call.is_due_a_check())
    :more_to_skip(time_left) => {
      if time_left <= 0s { fail listener.EndReason.idle }
      timeout = min(timeout, min(time_left, max_skip_step))
    }
  }

  connection.wait_for_input_or(minute_began, timeout, () => call.is_due_a_check())
}

fn answer(network: Network, edit call: Call, line: [u8]) -> Reply {
  // A flight's ask is only changed to what a `demand` gave, and never by a line that's refused.
  claim before Flight.change_ask(_, _, ask, _) { last protocol.parse returned :demand(ask) }
  claim if fails {
    Flight.change_ask never called and call.has_units == old call.has_units
  }

  // A `demand` that can be read is never refused, and from then on the call is told its units.
  claim after protocol.parse(_) returned :demand(ask) { Flight.change_ask(_, _, ask, _) called }
  claim if Flight.change_ask called { succeeds and result is :plan(_) and call.has_units }

  news: News = match protocol.parse(line) {
    :open(_) => fail Refusal { code: :already_open, message: "a call has one flight" }
    :delay(delay) => :delay(1m * delay.minutes)
    :divert(divert) => :diversion(divert.route.map(waypoint => waypoint.on_earth()))
    :position(report) => :position(report.on_earth())
    :demand(ask) => return change_demand(network, edit call, ask)
    :end => return :ended
  }

  or_refuse(() => call.flight.revise(network, news, Clock.now()))
  :plan(current_plan(network, edit call))
}

fn change_demand(network: Network, edit call: Call, ask: Ask) -> Reply {
  now = Clock.now()
  call.flight.change_ask(network, ask, now)
  call.has_units = true
  call.checked_in = minutes.containing(now)
  :plan(current_plan(network, edit call))
}

fn current_plan(network: Network, edit call: Call) -> protocol.Plan {
  // Its steps are the ledger's booking, and it warns of exactly the minutes that are lost.
  claim last Bookings.booking(call.flight.name) returned some(booking)
    and protocol.shows(result.steps, network, booking, call.sent_units)
    and every minute: Int {
      if protocol.is_dated(minute) {
        result.warns_of(minute) == call.flight.loses(network, booking, minute)
      }
    }

  // It has the ledger's units if the call gave a least, and otherwise none.
  claim call.has_units == old call.has_units
  claim if call.has_units {
    last Bookings.units(call.flight.name, _) returned some(units) and units == call.sent_units
  }

  booking = call.flight.booking()
  if call.has_units { call.sent_units = call.flight.units() }
  protocol.plan_of(network, booking, call.sent_units, call.flight.outages(network, booking))
}

fn open_call(
  edit connection: listener.Connection,
  network: Network,
  tokens: config.Tokens,
) -> Call {
  connection.mark_idle()
  :open(open) = protocol.parse(connection.read_line(max_line_size))
    else fail Refusal { code: :not_open, message: "a call has to begin with open" }
  check_token(connection.socket, open.token, tokens)
  if not config.has_memory_for_growth() { fail server_full }

  now = Clock.now()
  flight = or_refuse(() => {
    route = Route.new(open.route.map(waypoint => waypoint.on_earth()))
    Flight.open(network, open.flight, open.ask(), route, now)
  })

  Call {
    flight,
    has_units: open.least is not none,
    checked_in: minutes.containing(now),
    retry_at: next_retry(),
  }
}

// Turns the failures of `work` into the protocol's refusals.
fn or_refuse<T>(work: fn() -> T fails BadRoute | Rejection) -> T {
  work() catch e {
    fail match e {
      BadRoute(bad) => Refusal { code: :bad_route, message: bad.message }
      Rejection(:in_use) => Refusal {
        code: :flight_in_use,
        message: "another call has this flight",
      }
      Rejection(:stale_position) => Refusal {
        code: :bad_position,
        message: "it's over an hour old, or there has been newer news",
      }
      Rejection(:future_position) => Refusal { code: :bad_position, message: "it's in the future" }
      Rejection(:already_over) => Refusal { code: :bad_route, message: "the route is already over" }
      Rejection(:too_far_ahead) => Refusal {
        code: :bad_route,
        message: "it arrives over {flight.horizon_minutes / 60} hours after the call opened",
      }
    }
  }
}

fn check_token(socket: net.Conn, token: Str, tokens: config.Tokens) {
  match auth_throttle.verify_token_text(socket, token, tokens) {
    :valid(_) => {}
    :invalid => fail Refusal { code: :bad_token, message: "the token isn't known" }
    :try_later => fail Refusal { code: :try_later, message: "too many wrong tokens" }
  }
}

// The listener calls this whenever a connection ends, unless handle_connection returned normally.
pub fn send_goodbye(socket: net.Conn, reason: listener.EndReason) {
  // A caller who's turned away by a full server is told so.
  claim if reason is :full {
    any Reply.line(reply) returned line {
      reply is :error(refusal) and refusal.code is :try_later and Net.write(_, line.bytes) called
    }
  }

  refusal = match reason {
    :full => server_full
    :draining => Refusal { code: :shutting_down, message: "the server is shutting down" }
    :too_long => line_too_long
    :idle | :stopped(_) | :closed | :aborted => return
  }

  _ = Net.write(socket, Reply.error(refusal).line())
}
