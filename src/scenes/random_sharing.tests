// Random calls check their units against a model, knowing only what they've been sent.
import json
import random
import server/scenarios { close, write_bytes }
import /src/fixtures { one_unit_at_a_time }
import /src/main { with_server }
import ./helpers/client { Stop, ask_for, delay, divert, open_sharing, stop, wait_until }

data SentStep { from: Moment, until: Moment, beam: Text, handover_to: Text? = none, units: Int }

data SentPlan is json.Json { steps: List<SentStep>, warnings: json.RawJson }

// A demand and a least, and the first minute that they're for.
data Asked { from: Moment, demand: Int, least: Int }

// A caller knows only what it has been sent. `had` has its units in each minute, as that began.
data Caller {
  name: Text,
  asks: List<Asked>,
  steps: List<SentStep> = [],
  had: Map<Moment, Int?> = Map(),
}

fn Caller.step_at(self, minute: Moment) -> SentStep? {
  @steps.first_where(step => step.from <= minute < step.until)
}

fn Caller.beams_at(self, minute: Moment) -> List<Text> {
  step = @step_at(minute) else return []
  if step.handover_to is some(to) { [step.beam, to] } else { [step.beam] }
}

// The next minute, or the end of the handover that's under way.
fn Caller.first_open_minute(self) -> Moment {
  if @step_at(Clock.now()) is some(step) and step.handover_to is not none { return step.until }
  Clock.now().round_down(1m) + 1m
}

// Sends a line, if there is one, and takes in each plan and update. Returns the last one's
// warnings.
fn Caller.exchange(edit self, line: Str) -> Text {
  var warnings = ""
  for reply in write_bytes(@name, line, 100ms).bytes().utf8_lossy().lines() {
    plan = json.decode<SentPlan>(reply)
    expect reply.contains(`"type":"plan"`) or plan.steps != @steps
    for i in 1..plan.steps.size {
      (before, after) = (plan.steps[i - 1], plan.steps[i])
      expect SentStep { ..before, from: before.until, until: after.until } != after
    }

    @steps = plan.steps
    warnings = json.encode(plan.warnings)
  }

  warnings
}

fn expect_fair_shares(callers: [Caller], minute: Moment) {
  for (beam, capacity) in [("west", 10), ("middle", 6), ("east", 10)] {
    on_beam = callers.filter(caller => caller.beams_at(minute).has(beam))
    asks = on_beam.map(caller => {
      ask = caller.asks.last_where(ask => ask.from <= minute) else panic("it hadn't opened")
      (if caller.beams_at(minute).size == 1 { ask.demand } else { ask.least }, ask.least)
    })

    units = on_beam.filter_map(caller => caller.step_at(minute)?.units)
    expect units.sum() <= capacity and units == one_unit_at_a_time(asks, capacity)
  }
}

fn any_route(edit rng: random.Rng, minute: Int) -> List<Stop> {
  [-5, 10, 25].map(offset => stop("09:{(minute + 5 + offset).zero_pad(2)}", rng.float() * 14.0))
}

fn any_ask(edit rng: random.Rng, from: Moment, asks_for_more: Bool) -> Asked {
  (least, more) = (1 + rng.below(3), rng.below(6))
  Asked { from, least, demand: least + if asks_for_more { more } else { 0 } }
}

// Flies random calls for 20 minutes, and checks their units as each minute begins. Returns all that
// they were told of their beams and warnings.
fn fly_sharing(seed: Int, asks_for_more: Bool) -> List<Text> {
  var rng = random.new(u64(seed)), callers = List<Caller>(), log = List<Text>()
  for minute in 0..20 {
    // No two requests are in the same second of a minute, so no calls' timers tie.
    for second in [10 + minute, 35 + minute] {
      wait_until("09:{minute.zero_pad(2)}", 1s * second)
      who = rng.below(7)
      if who >= callers.size {
        (name, ask) = ("{minute}-{second}", any_ask(edit rng, Clock.now(), asks_for_more))
        var caller = Caller { name, asks: [ask] }
        log.push(
          caller.exchange(
            open_sharing(name, ask.demand, ask.least, any_route(edit rng, minute)) + "\n"
          )
        )
        callers.push(caller)
        continue
      }

      match rng.below(4) {
        0 => close(callers.remove(who).name)
        1 => log.push(callers[who].exchange(delay(1 + rng.below(5)) + "\n"))
        2 => log.push(callers[who].exchange(divert(any_route(edit rng, minute)) + "\n"))
        else => {
          edit caller = callers[who]
          _ = caller.exchange("")
          ask = any_ask(edit rng, caller.first_open_minute(), asks_for_more)
          caller.asks.push(ask)
          log.push(caller.exchange(ask_for(ask.demand, ask.least) + "\n"))
        }
      }
    }

    wait_until("09:{(minute + 1).zero_pad(2)}")
    now = (Clock.now() + 1s).round_down(1m)  // A wait may end a fraction of a millisecond short.
    for edit caller in callers {
      _ = caller.exchange("")
      caller.had[now] = caller.step_at(now)?.units
      for past, units in caller.had { expect caller.step_at(past)?.units == units }
      log.push("{List.filled_by(40, i => caller.beams_at(now + 1m * i))}")
    }

    for ahead in 0..40 { expect_fair_shares(callers, now + 1m * ahead) }
  }

  log
}

test "random calls know their shares as each minute begins, and sharing costs none of them service"
    with scenarios {
  seed = each(0..12)
  var logs = List<List<Text>>()
  for asks_for_more in [true, false] {
    with_server(() => logs.push(fly_sharing(seed, asks_for_more)))
  }

  expect logs[0] == logs[1]
}
