// Chooses a flight's beams. It's a shortest path through the minutes, in which the state at the end
// of each minute is the beam that the flight is on, if any.
part proofs/planner

import ./booking { Slot }
import ./network { BeamId, Cover, HandoverMinutes, is_in_order, offers }

// Costs are compared field by field, so no number of handovers outweighs a lost minute. A join is a
// handover, or a connection after a gap. `off_center` settles ties, and so puts a handover in the
// middle of an overlap, where a flight that strays a little is still inside both beams.
data Cost is Ordered { lost_minutes: Int = 0, joins: Int = 0, off_center: Int = 0 }

fn Cost.plus(self, lost_minutes: Int = 0, joins: Int = 0, off_center: Int = 0) -> Cost {
  Cost {
    lost_minutes: @lost_minutes + lost_minutes,
    joins: @joins + joins,
    off_center: @off_center + off_center,
  }
}

// The cheapest way to be on a beam, or on none. Its last move began on the beam `from`.
data Way { beam: BeamId?, cost: Cost, from: BeamId? }

// The slot that fills each minute of the way's last move.
fn Way.slot(self) -> Slot {
  beam = @beam else return :idle
  if @from is some(from) and from != beam { :handover(from, beam) } else { :on(beam) }
}

// The ways to end one minute. Those in `on` are in the order of their beams.
type Stage { idle: Way? = none, on: List<Way> = [] }
  claim if @idle is some(way) { way.beam is none }
  claim every way in @on { way.beam is not none }
  claim every j in 0..@on.size {
    every i in 0..j { (@on[i].beam else 0) < (@on[j].beam else 0) }
  }

fn Stage.way_to(self, beam: BeamId?) -> Way? {
  claim if result is some(way) { way.beam == beam and (@idle == way or @on.has(way)) }
  claim beam is not none or result == @idle
  claim every way in @on {
    if way.beam == beam { result == way }
  }

  id = beam else return @idle
  way = try @on.get(@on.partition_point(way => way.beam is some(other) and other < id))
  if way.beam == id { way } else { none }
}

fn Stage.cheapest(self) -> Way {
  claim @way_to(result.beam) == result
  claim every beam: BeamId? {
    if @way_to(beam) is some(way) { result.cost <= way.cost }
  }

  var best = @idle
  for done, way in @on {
    invariant if @idle is some(gap) { best is some(known) and known.cost <= gap.cost }
    invariant every seen in @on[..done] { best is some(known) and known.cost <= seen.cost }

    keep_cheaper(edit best, way)
  }

  best else panic("a stage always has a way")
}

fn keep_cheaper(edit best: Way?, way: Way) {
  if best is some(known) and known.cost <= way.cost { return }
  best = way
}

// Whether a slot holds only beams that are among `covers`.
pub spec fn allows(covers: [Cover], slot: Slot) -> Bool {
  match slot {
    :idle => true
    :on(beam) => offers(covers, beam)
    :handover(from, to) => offers(covers, from) and offers(covers, to)
  }
}

// The minutes that a move takes, if it begins with this slot.
spec fn length_of(slot: Slot, handover_minutes: HandoverMinutes) -> Int {
  if slot is :handover(_, _) { handover_minutes } else { 1 }
}

// Whether a flight that's on the beam `on`, if any, can follow these slots. Each handover leaves
// the beam that it's on for another, and lasts its full time. Any other change of beam takes a gap.
pub spec fn is_flyable(on: BeamId?, slots: [Slot], handover_minutes: HandoverMinutes) -> Bool {
  slot = slots.first() else return true
  length = length_of(slot, handover_minutes)
  can_begin = match slot {
    :idle => true
    :on(beam) => on is none or on == beam
    :handover(from, to) => on == from and to != from
  }

  can_begin
    and length <= slots.size
    and (every i in 0..length { slots[i] == slot })
    and is_flyable(slot.ends_on(), slots[length..], handover_minutes)
}

// Whether a plan has a slot for each minute, holds only beams that are on offer, and can be flown.
pub spec fn is_possible(
  start: BeamId?,
  choices: [List<Cover>],
  slots: [Slot],
  handover_minutes: HandoverMinutes,
) -> Bool {
  slots.size == choices.size
    and (every minute, slot in slots { allows(choices[minute], slot) })
    and is_flyable(start, slots, handover_minutes)
}

pub spec fn lost_in(slots: [Slot]) -> Int { slots.count(slot => slot is :idle) }

// The handovers, and the connections after a gap, of a flight that begins on the beam `on`.
pub spec fn joins_in(on: BeamId?, slots: [Slot]) -> Int {
  slot = slots.first() else return 0
  joins_in(slot.ends_on(), slots[1..]) + if slot is :idle or slot.ends_on() == on { 0 } else { 1 }
}

// Whether a plan loses fewer minutes than `other`, or else as many with no more joins.
pub spec fn is_as_good(start: BeamId?, slots: [Slot], other: [Slot]) -> Bool {
  lost_in(slots) < lost_in(other)
    or (lost_in(slots) == lost_in(other) and joins_in(start, slots) <= joins_in(start, other))
}

// Returns a slot for each item of `choices`, which lists the beams that the flight may hold in that
// minute, in the order of their ids. The flight begins on the beam `start`, if any.
pub fn plan(
  start: BeamId?,
  choices: [List<Cover>],
  handover_minutes: HandoverMinutes,
) -> List<Slot> {
  proved require every covers in choices { is_in_order(covers) }
  claim is_possible(start, choices, result, handover_minutes)

  // No possible plan is better.
  claim every other: List<Slot> {
    if is_possible(start, choices, other, handover_minutes) { is_as_good(start, result, other) }
  }

  origin = Way { beam: start, cost: Cost {}, from: none }
  var stages: List<Stage> = [
    if start is none { Stage { idle: origin } } else { Stage { on: [origin] } },
  ]
  for done, _ in choices {
    // There's a stage for the start, and one for each minute so far.
    invariant stages.size == done + 1 and stages[0].is_origin(start)

    // Each way can be traced back to a plan that costs what the way says.
    invariant every end in 1..stages.size { is_sound(stages, end, choices, handover_minutes) }

    // No cheaper move was passed over.
    invariant every end in 1..stages.size { is_complete(stages, end, choices, handover_minutes) }

    stages.push(next_stage(stages, choices, handover_minutes))
  }

  slots = trace_back(proof_only(start), stages, choices, handover_minutes)
  prove every other: List<Slot> {
    if is_possible(start, choices, other, handover_minutes) { is_as_good(start, slots, other) }
  } by {
    matches_any_plan(stages, choices, handover_minutes, 0, start, 0, 0, other)
  }

  slots
}

// Works out the ways to end the next minute, given the stage before it and each earlier one.
fn next_stage(stages: [Stage], choices: [List<Cover>], handover_minutes: HandoverMinutes) -> Stage {
  require 1 <= stages.size <= choices.size
  proved require every covers in choices { is_in_order(covers) }
  spec end = stages.size
  spec earlier = stages[max(end - handover_minutes, 0)]
  claim result.is_sound(stages[end - 1], earlier, choices, end, handover_minutes)
  claim result.is_complete(stages[end - 1], earlier, choices, end, handover_minutes)

  before = stages[stages.size - 1]
  cheapest = before.cheapest()
  idle = Way { beam: none, cost: cheapest.cost.plus(lost_minutes: 1), from: cheapest.beam }

  window = choices[max(stages.size - handover_minutes, 0)..stages.size]
  source = if window.size < handover_minutes {
    none
  } else {
    cheapest_to_leave(stages[stages.size - handover_minutes], window)
  }

  covers = choices[stages.size - 1]
  var on = List<Way>()
  for done, cover in covers {
    invariant every way in on {
      way.beam is some(beam) and every later in covers[done..] { beam < later.beam }
    }

    invariant every j in 0..on.size {
      every i in 0..j { (on[i].beam else 0) < (on[j].beam else 0) }
    }

    invariant every way in on {
      way.is_sound(before, earlier, choices, end, handover_minutes)
    }

    invariant every seen in covers[..done] {
      beats_moves_onto(none, seen.beam, before, source, window) or any way in on {
        way.beam == seen.beam and beats_moves_onto(way, seen.beam, before, source, window)
      }
    }

    if cheapest_onto(cover, before, source, window) is some(way) { on.push(way) }
  }

  stage = Stage { idle, on }
  prove every cover in covers {
    beats_moves_onto(stage.way_to(cover.beam), cover.beam, before, source, window)
  }

  proof if end >= handover_minutes {
    one_source_will_do(stage, before, earlier, source, covers, window)
  }

  stage
}

// Returns the best of staying on a beam, connecting to it after a gap, and handing over to it from
// `source` during `window`.
fn cheapest_onto(cover: Cover, before: Stage, source: Way?, window: [List<Cover>]) -> Way? {
  proved require every covers in window { is_in_order(covers) }
  claim if result is some(way) { way.beam == cover.beam }
  claim beats_moves_onto(result, cover.beam, before, source, window)

  beam = cover.beam
  var best: Way? = none
  if before.way_to(beam) is some(stay) {
    keep_cheaper(edit best, Way {
      beam,
      cost: stay.cost.plus(off_center: cover.off_center),
      from: beam,
    })
  }

  if before.idle is some(gap) {
    keep_cheaper(edit best, Way {
      beam,
      cost: gap.cost.plus(joins: 1, off_center: cover.off_center),
      from: none,
    })
  }

  // If this beam is itself the cheapest to leave, staying on it beats any handover to it.
  if source is some(old_way)
      and old_way.beam != beam
      and cost_to_hold(beam, window) is some(off_center) {
    keep_cheaper(edit best, Way {
      beam,
      cost: old_way.cost.plus(joins: 1, off_center: off_center),
      from: old_way.beam,
    })
  }

  best
}

// Returns the best way from which to hand over during `window`, with the cost of holding its beam.
fn cheapest_to_leave(stage: Stage, window: [List<Cover>]) -> Way? {
  proved require every covers in window { is_in_order(covers) }
  claim is_source(result, stage, stage.on, window)

  var best: Way? = none
  for way in stage.on {
    if way.beam is some(beam) and cost_to_hold(beam, window) is some(off_center) {
      keep_cheaper(edit best, Way { ..way, cost: way.cost.plus(off_center: off_center) })
    }
  }

  best
}

// Returns none if the beam can't be held in every minute of `window`.
fn cost_to_hold(beam: BeamId, window: [List<Cover>]) -> Int? {
  proved require every covers in window { is_in_order(covers) }
  claim (result is not none) == is_held(beam, window)

  var total = 0
  for covers in window {
    cover = try covers.get(covers.partition_point(cover => cover.beam < beam))
    if cover.beam != beam { return none }
    total += cover.off_center
  }

  total
}

fn trace_back(
  start: ProofOnly<BeamId?>,
  stages: [Stage],
  choices: [List<Cover>],
  handover_minutes: HandoverMinutes,
) -> List<Slot> {
  proved require stages.size == choices.size + 1 and stages[0].is_origin(start)
  proved require every end in 1..stages.size { is_sound(stages, end, choices, handover_minutes) }
  claim is_possible(start, choices, result, handover_minutes)

  // It costs no more than any way to end the last minute.
  claim every last: BeamId? {
    if stages[choices.size].way_to(last) is some(way) {
      is_at_most(lost_in(result), joins_in(start, result), way.cost.lost_minutes, way.cost.joins)
    }
  }

  var slots = List.filled(choices.size, Slot.idle), end: Int = choices.size
  var way = stages[end].cheapest()
  spec total = way.cost
  while end > 0 {
    invariant 0 <= end <= choices.size == slots.size and stages[end].way_to(way.beam) == way
    invariant every minute, slot in slots { allows(choices[minute], slot) }
    invariant is_flyable(way.beam, slots[end..], handover_minutes)
    invariant way.cost.lost_minutes + lost_in(slots[end..]) == total.lost_minutes
    invariant way.cost.joins + joins_in(way.beam, slots[end..]) == total.joins

    spec later = slots[end..]
    begin = end - if way.slot() is :handover(_, _) { handover_minutes } else { 1 }
    for minute in begin..end { slots[minute] = way.slot() }
    prove slots[begin..][end - begin..] == later
    proof first_move(way.from, slots[begin..], end - begin)
    end = begin
    way = stages[end].way_to(way.from) else panic("a way began somewhere")
  }

  slots
}
