// What an open call does with each request, and which updates it's sent.
import server/listener
import ./booking { Ask }
import ./flight { Flight, News, Rejection }
import ./ledger { Bookings }
import ./minutes { Minute }
import ./network { Network }
import ./protocol { Plan, Refusal, Reply }
import ./route { BadRoute, Route }

// A call that has had no request taken looks for freed capacity this often. Each has its own timer,
// so that the end of one call doesn't set all the others planning at once.
const retry_interval = 1m

pub type Call {
  flight: Flight,
  pub readonly has_units: Bool,  // A call is only told its units once it has given a least.
  sent_units: List<Int> = [],
  checked_in: Minute,  // The minute in which `sent_units` was last compared with the ledger.
  retry_at: MonotonicTime,
}
  claim @has_units or @sent_units.is_empty()

pub fn Call.open(network: Network, open: protocol.Open) -> Call {
  now = Clock.now()
  flight = or_refuse(() => {
    route = Route.new(open.route.map(waypoint => waypoint.on_earth()))
    Flight.open(network, open.flight, open.ask(), route, now)
  })

  Call {
    flight,
    has_units: open.least is not none,
    checked_in: minutes.containing(now),
    retry_at: next_retry(),
  }
}

// Carries out the request on a line, and returns its reply, or else fails with a Refusal.
pub fn Call.answer(edit self, network: Network, line: [u8]) -> Reply {
  // A flight's ask is only changed to what a `demand` gave, and never by a line that's refused.
  claim before Flight.change_ask(_, _, ask, _) { last protocol.parse returned :demand(ask) }
  claim if fails {
    Flight.change_ask never called and @has_units == old @has_units
  }

  // A `demand` that can be read is never refused, and from then on the call is told its units.
  claim after protocol.parse(_) returned :demand(ask) { Flight.change_ask(_, _, ask, _) called }
  claim if Flight.change_ask called { succeeds and result is :plan(_) and @has_units }

  match protocol.parse(line) {
    :open(_) => fail Refusal { code: :already_open, message: "a call has one flight" }
    :delay(delay) => @revise(network, :delay(1m * delay.minutes))
    :divert(divert) => @revise(network, :diversion(divert.route.map(stop => stop.on_earth())))
    :position(report) => @revise(network, :position(report.on_earth()))
    :demand(ask) => @change_demand(network, ask)
    :end => return :ended
  }

  plan = @issue_plan(network)
  @retry_at = next_retry()
  :plan(plan)
}

fn Call.revise(edit self, network: Network, news: News) {
  or_refuse(() => @flight.revise(network, news, Clock.now()))
}

fn Call.change_demand(edit self, network: Network, ask: Ask) {
  now = Clock.now()
  @flight.change_ask(network, ask, now)
  @has_units = true
  @checked_in = minutes.containing(now)
}

// Returns the plan as it stands, and records its units as sent. So it has to be sent.
pub fn Call.issue_plan(edit self, network: Network) -> Plan {
  // Its steps are the ledger's booking, and it warns of exactly the minutes that are lost.
  claim last Bookings.booking(@flight.name) returned some(booking)
    and protocol.shows(result.steps, network, booking, @sent_units)
    and every minute: Int {
      if protocol.is_dated(minute) {
        result.warns_of(minute) == @flight.loses(network, booking, minute)
      }
    }

  // It has the ledger's units if the call gave a least, and otherwise none.
  claim @has_units == old @has_units
  claim if @has_units {
    last Bookings.refresh_units(@flight.name, _) returned some(units) and units == @sent_units
  }

  booking = @flight.booking()
  if @has_units { @sent_units = @flight.refresh_units() }
  protocol.plan_of(network, booking, @sent_units, @flight.outages(network, booking))
}

fn next_retry() -> MonotonicTime { Clock.monotonic() + retry_interval }

pub fn Call.time_to_retry(self) -> Duration { @retry_at - Clock.monotonic() }

pub fn Call.is_due_a_check(self) -> Bool {
  @has_units and minutes.containing(Clock.now()) != @checked_in
}

// Does whichever has come due of looking for freed capacity and checking the flight's units.
pub fn Call.send_updates(edit self, edit connection: listener.Connection, network: Network) {
  if @time_to_retry() <= 0s {
    if @flight.improve(network, Clock.now()) {
      connection.send(Reply.update(@issue_plan(network)).line())
    }

    @retry_at = next_retry()
  }

  @check_units(edit connection, network)
}

// Once in each minute, sends an update if the call's units aren't those that it was last sent.
fn Call.check_units(edit self, edit connection: listener.Connection, network: Network) {
  spec was_sent = old @sent_units
  claim if succeeds {
    (Call.issue_plan called)
      == any Bookings.refresh_units(_, _) returned some(units) { units != was_sent }
  }

  claim if succeeds {
    after Call.is_due_a_check(_) returned true { Bookings.refresh_units(@flight.name, _) called }
  }

  claim Call.issue_plan called or @sent_units == was_sent

  if not @is_due_a_check() { return }
  now = Clock.now()
  @checked_in = minutes.containing(now)
  @flight.keep_time(now)
  if @flight.refresh_units() != @sent_units {
    connection.send(Reply.update(@issue_plan(network)).line())
  }
}

// Turns the failures of `work` into the protocol's refusals.
fn or_refuse<T>(work: fn() -> T fails BadRoute | Rejection) -> T {
  work() catch e {
    fail match e {
      BadRoute(bad) => Refusal { code: :bad_route, message: bad.message }
      Rejection(:in_use) => Refusal {
        code: :flight_in_use,
        message: "another call has this flight",
      }
      Rejection(:stale_position) => Refusal {
        code: :bad_position,
        message: "it's over an hour old, or there has been newer news",
      }
      Rejection(:future_position) => Refusal { code: :bad_position, message: "it's in the future" }
      Rejection(:already_over) => Refusal { code: :bad_route, message: "the route is already over" }
      Rejection(:too_far_ahead) => Refusal {
        code: :bad_route,
        message: "it arrives over {flight.horizon_minutes / 60} hours after the call opened",
      }
    }
  }
}
