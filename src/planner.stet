// Chooses a flight's beams. It's a shortest path through the minutes, in which the state at the end
// of each minute is the beam that the flight is on, if any.
import ./booking { Slot }
import ./network { BeamId, Cover, HandoverMinutes, offers }

// Costs are compared field by field, so no number of handovers outweighs a lost minute. A join is a
// handover, or a connection after a gap. `off_center` settles ties, and so puts a handover in the
// middle of an overlap, where a flight that strays a little is still inside both beams.
data Cost is Ordered { lost_minutes: Int = 0, joins: Int = 0, off_center: Int = 0 }

fn Cost.plus(self, lost_minutes: Int = 0, joins: Int = 0, off_center: Int = 0) -> Cost {
  Cost {
    lost_minutes: @lost_minutes + lost_minutes,
    joins: @joins + joins,
    off_center: @off_center + off_center,
  }
}

// The cheapest way to be on a beam, or on none. Its last move began on the beam `from`.
data Way { beam: BeamId?, cost: Cost, from: BeamId? }

// The slot that fills each minute of the way's last move.
fn Way.slot(self) -> Slot {
  beam = @beam else return :idle
  if @from is some(from) and from != beam { :handover(from, beam) } else { :on(beam) }
}

// The ways to end one minute. Those in `on` are in the order of their beams.
type Stage { idle: Way? = none, on: List<Way> = [] }
  claim if @idle is some(way) { way.beam is none }

fn Stage.way_to(self, beam: BeamId?) -> Way? {
  claim if result is some(way) { way.beam == beam and (@idle == way or @on.has(way)) }

  id = beam else return @idle
  way = try @on.get(@on.partition_point(way => way.beam is some(other) and other < id))
  if way.beam == id { way } else { none }
}

fn Stage.cheapest(self) -> Way {
  claim @idle == result or @on.has(result)

  var best = @idle
  for way in @on { keep_cheaper(edit best, way) }
  best else panic("a stage always has a way")
}

fn keep_cheaper(edit best: Way?, way: Way) {
  if best is some(known) and known.cost <= way.cost { return }
  best = way
}

// Whether a slot holds only beams that are among `covers`.
pub spec fn allows(covers: [Cover], slot: Slot) -> Bool {
  match slot {
    :idle => true
    :on(beam) => offers(covers, beam)
    :handover(from, to) => offers(covers, from) and offers(covers, to)
  }
}

// The minutes that a move takes, if it begins with this slot.
spec fn length_of(slot: Slot, handover_minutes: HandoverMinutes) -> Int {
  if slot is :handover(_, _) { handover_minutes } else { 1 }
}

// Whether a flight that's on the beam `on`, if any, can follow these slots. Each handover leaves
// the beam that it's on for another, and lasts its full time. Any other change of beam takes a gap.
pub spec fn is_flyable(on: BeamId?, slots: [Slot], handover_minutes: HandoverMinutes) -> Bool {
  slot = slots.first() else return true
  length = length_of(slot, handover_minutes)
  can_begin = match slot {
    :idle => true
    :on(beam) => on is none or on == beam
    :handover(from, to) => on == from and to != from
  }

  can_begin
    and length <= slots.size
    and (every i in 0..length { slots[i] == slot })
    and is_flyable(slot.ends_on(), slots[length..], handover_minutes)
}

// Whether a way's last move, which ends at the stage `end`, uses only beams that are on offer.
spec fn is_sound(
  way: Way,
  choices: [List<Cover>],
  end: Int,
  handover_minutes: HandoverMinutes,
) -> Bool {
  length = length_of(way.slot(), handover_minutes)
  length <= end <= choices.size
    and every minute in end - length..end { allows(choices[minute], way.slot()) }
}

spec fn Stage.is_sound(
  self,
  choices: [List<Cover>],
  end: Int,
  handover_minutes: HandoverMinutes,
) -> Bool {
  (if @idle is some(way) { is_sound(way, choices, end, handover_minutes) })
    and every way in @on { is_sound(way, choices, end, handover_minutes) }
}

// Whether this is the stage before the first minute, whose only way is on the beam `start`.
spec fn Stage.is_origin(self, start: BeamId?) -> Bool {
  (if @idle is some(way) { way.beam == start }) and every way in @on { way.beam == start }
}

// Returns a slot for each item of `choices`, which lists the beams that the flight may hold in that
// minute, in the order of their ids. The flight begins on the beam `start`, if any.
pub fn plan(
  start: BeamId?,
  choices: [List<Cover>],
  handover_minutes: HandoverMinutes,
) -> List<Slot> {
  claim result.size == choices.size
  claim every minute, slot in result { allows(choices[minute], slot) }
  claim is_flyable(start, result, handover_minutes)

  origin = Way { beam: start, cost: Cost {}, from: none }
  var stages: List<Stage> = [
    if start is none { Stage { idle: origin } } else { Stage { on: [origin] } },
  ]
  for _ in choices {
    invariant stages.size >= 1 and stages[0].is_origin(start)

    // Every way is sound when it's added, so tracing any of them back gives a sound plan.
    invariant every end in 1..stages.size { stages[end].is_sound(choices, end, handover_minutes) }

    stages.push(next_stage(stages, choices, handover_minutes))
  }

  trace_back(proof_only(start), stages, choices, handover_minutes)
}

// Works out the ways to end the next minute, given the stage before it and each earlier one.
fn next_stage(stages: [Stage], choices: [List<Cover>], handover_minutes: HandoverMinutes) -> Stage {
  require 1 <= stages.size <= choices.size
  claim result.is_sound(choices, stages.size, handover_minutes)

  before = stages[stages.size - 1]
  cheapest = before.cheapest()
  var stage = Stage {
    idle: Way { beam: none, cost: cheapest.cost.plus(lost_minutes: 1), from: cheapest.beam },
  }

  window = choices[max(stages.size - handover_minutes, 0)..stages.size]
  source = if window.size < handover_minutes {
    none
  } else {
    cheapest_to_leave(stages[stages.size - handover_minutes], window)
  }

  for cover in choices[stages.size - 1] {
    beam = cover.beam
    var best: Way? = none
    if before.way_to(beam) is some(stay) {
      keep_cheaper(edit best, Way {
        beam,
        cost: stay.cost.plus(off_center: cover.off_center),
        from: beam,
      })
    }

    if before.idle is some(gap) {
      keep_cheaper(edit best, Way {
        beam,
        cost: gap.cost.plus(joins: 1, off_center: cover.off_center),
        from: none,
      })
    }

    // If this beam is itself the cheapest to leave, staying on it beats any handover to it.
    if source is some(old_way)
        and old_way.beam != beam
        and cost_to_hold(beam, window) is some(off_center) {
      keep_cheaper(edit best, Way {
        beam,
        cost: old_way.cost.plus(joins: 1, off_center: off_center),
        from: old_way.beam,
      })
    }

    if best is some(way) { stage.on.push(way) }
  }

  stage
}

// Returns the best way from which to hand over during `window`, with the cost of holding its beam.
fn cheapest_to_leave(stage: Stage, window: [List<Cover>]) -> Way? {
  claim if result is some(way) {
    way.beam is some(beam) and every covers in window { offers(covers, beam) }
  }

  var best: Way? = none
  for way in stage.on {
    if way.beam is some(beam) and cost_to_hold(beam, window) is some(off_center) {
      keep_cheaper(edit best, Way { ..way, cost: way.cost.plus(off_center: off_center) })
    }
  }

  best
}

// Returns none if the beam can't be held in every minute of `window`.
fn cost_to_hold(beam: BeamId, window: [List<Cover>]) -> Int? {
  claim if result is not none {
    every covers in window { offers(covers, beam) }
  }

  var total = 0
  for covers in window {
    cover = try covers.get(covers.partition_point(cover => cover.beam < beam))
    if cover.beam != beam { return none }
    total += cover.off_center
  }

  total
}

fn trace_back(
  start: ProofOnly<BeamId?>,
  stages: [Stage],
  choices: [List<Cover>],
  handover_minutes: HandoverMinutes,
) -> List<Slot> {
  proved require stages.size == choices.size + 1 and stages[0].is_origin(start)
  proved require every end in 1..stages.size {
    stages[end].is_sound(choices, end, handover_minutes)
  }

  claim result.size == choices.size
  claim every minute, slot in result { allows(choices[minute], slot) }
  claim is_flyable(start, result, handover_minutes)

  var slots = List.filled(choices.size, Slot.idle), end: Int = choices.size
  var way = stages[end].cheapest()
  while end > 0 {
    invariant end == 0 or is_sound(way, choices, end, handover_minutes)
    invariant end > 0 or way.beam == start
    invariant is_flyable(way.beam, slots[end..], handover_minutes)

    spec later = slots[end..]
    begin = end - if way.slot() is :handover(_, _) { handover_minutes } else { 1 }
    for minute in begin..end { slots[minute] = way.slot() }
    prove slots[begin..][end - begin..] == later
    prove is_flyable(way.from, slots[begin..], handover_minutes)
    end = begin
    way = stages[end].way_to(way.from) else panic("a way began somewhere")
  }

  slots
}
