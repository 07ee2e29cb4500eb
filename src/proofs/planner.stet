// Why the planner's answer is the best. Each stage is sound, so its ways can be traced back to
// plans that cost what they say. Each is also complete, so it keeps up with any plan, move by move.
// `off_center` only settles ties, and plays no part here.
part of planner

spec fn is_held(beam: BeamId, window: [List<Cover>]) -> Bool {
  every covers in window { offers(covers, beam) }
}

spec fn is_at_most(lost: Int, joins: Int, other_lost: Int, other_joins: Int) -> Bool {
  lost < other_lost or (lost == other_lost and joins <= other_joins)
}

// Whether there's a way, and it's no worse than so many lost minutes and joins.
spec fn is_within(best: Way?, lost: Int, joins: Int) -> Bool {
  best is some(way) and is_at_most(way.cost.lost_minutes, way.cost.joins, lost, joins)
}

spec fn Stage.costs(self, beam: BeamId?, lost: Int, joins: Int) -> Bool {
  @way_to(beam) is some(way) and way.cost.lost_minutes == lost and way.cost.joins == joins
}

// Whether this is the stage before the first minute, whose only way is on the beam `start`.
spec fn Stage.is_origin(self, start: BeamId?) -> Bool {
  @costs(start, 0, 0) and every beam: BeamId? { beam == start or @way_to(beam) is none }
}

// Whether a way's last move uses only beams that are on offer, and adds the right cost to a way
// that led to it. The move ends at the stage `end`, and began at `before`, or if it's a handover,
// `earlier`.
spec fn Way.is_sound(
  self,
  before: Stage,
  earlier: Stage,
  choices: [List<Cover>],
  end: Int,
  handover_minutes: HandoverMinutes,
) -> Bool {
  length = length_of(@slot(), handover_minutes)
  began = if @slot() is :handover(_, _) { earlier } else { before }
  lost = if @beam is none { 1 } else { 0 }
  joins = if @beam is none or @beam == @from { 0 } else { 1 }
  length <= end <= choices.size
    and (every minute in end - length..end { allows(choices[minute], @slot()) })
    and began.costs(@from, @cost.lost_minutes - lost, @cost.joins - joins)
}

spec fn Stage.is_sound(
  self,
  before: Stage,
  earlier: Stage,
  choices: [List<Cover>],
  end: Int,
  handover_minutes: HandoverMinutes,
) -> Bool {
  (if @idle is some(way) {
    way.is_sound(before, earlier, choices, end, handover_minutes)
  })
    and every way in @on {
      way.is_sound(before, earlier, choices, end, handover_minutes)
    }
}

// Whether no move that ends at this stage beats the way that it has.
spec fn Stage.is_complete(
  self,
  before: Stage,
  earlier: Stage,
  choices: [List<Cover>],
  end: Int,
  handover_minutes: HandoverMinutes,
) -> Bool {
  1 <= end <= choices.size
    and @has_gaps(before)
    and @has_stays(before, choices[end - 1])
    and (end < handover_minutes or @has_handovers(earlier, choices[end - handover_minutes..end]))
}

spec fn Stage.has_gaps(self, before: Stage) -> Bool {
  every beam: BeamId? {
    if before.way_to(beam) is some(way) {
      is_within(@idle, way.cost.lost_minutes + 1, way.cost.joins)
    }
  }
}

spec fn Stage.has_stays(self, before: Stage, covers: [Cover]) -> Bool {
  every cover in covers {
    (if before.way_to(cover.beam) is some(way) {
      is_within(@way_to(cover.beam), way.cost.lost_minutes, way.cost.joins)
    })
      and if before.idle is some(gap) {
        is_within(@way_to(cover.beam), gap.cost.lost_minutes, gap.cost.joins + 1)
      }
  }
}

// A handover may be left out if the flight could as cheaply have been on its new beam all along.
spec fn Stage.has_handovers(self, earlier: Stage, window: [List<Cover>]) -> Bool {
  every from: BeamId, to: BeamId {
    if is_held(from, window) and is_held(to, window) and earlier.way_to(from) is some(way) {
      is_within(@way_to(to), way.cost.lost_minutes, way.cost.joins + 1)
        or is_within(earlier.way_to(to), way.cost.lost_minutes, way.cost.joins)
    }
  }
}

spec fn is_sound(
  stages: [Stage],
  end: Int,
  choices: [List<Cover>],
  handover_minutes: HandoverMinutes,
) -> Bool {
  1 <= end < stages.size
    and stages[end].is_sound(
      stages[end - 1],
      stages[max(end - handover_minutes, 0)],
      choices,
      end,
      handover_minutes,
    )
}

spec fn is_complete(
  stages: [Stage],
  end: Int,
  choices: [List<Cover>],
  handover_minutes: HandoverMinutes,
) -> Bool {
  1 <= end < stages.size
    and stages[end].is_complete(
      stages[end - 1],
      stages[max(end - handover_minutes, 0)],
      choices,
      end,
      handover_minutes,
    )
}

// Whether `best` is the cheapest of a stage's `ways` whose beam can be held through `window`.
spec fn is_source(best: Way?, stage: Stage, ways: [Way], window: [List<Cover>]) -> Bool {
  (if best is some(way) {
    way.beam is some(beam)
      and is_held(beam, window)
      and stage.costs(beam, way.cost.lost_minutes, way.cost.joins)
  })
    and every way in ways {
      if way.beam is some(beam) and is_held(beam, window) {
        is_within(best, way.cost.lost_minutes, way.cost.joins)
      }
    }
}

// Whether `best` is as cheap as staying on a beam, connecting to it, and handing over from
// `source`.
spec fn beats_moves_onto(
  best: Way?,
  beam: BeamId,
  before: Stage,
  source: Way?,
  window: [List<Cover>],
) -> Bool {
  (if before.way_to(beam) is some(stay) {
    is_within(best, stay.cost.lost_minutes, stay.cost.joins)
  })
    and (if before.idle is some(gap) { is_within(best, gap.cost.lost_minutes, gap.cost.joins + 1) })
    and if source is some(way) and way.beam != beam and is_held(beam, window) {
      is_within(best, way.cost.lost_minutes, way.cost.joins + 1)
    }
}

// Only the cheapest beam to leave needs trying.
proof fn one_source_will_do(
  stage: Stage,
  before: Stage,
  earlier: Stage,
  source: Way?,
  covers: [Cover],
  window: [List<Cover>],
) {
  require is_source(source, earlier, earlier.on, window),
    window.size > 0,
    window[window.size - 1] == covers
  require every cover in covers {
    beats_moves_onto(stage.way_to(cover.beam), cover.beam, before, source, window)
  }

  claim stage.has_handovers(earlier, window)
}

// What a plan's first move adds to the cost of the rest.
proof fn first_move(on: BeamId?, slots: [Slot], length: Int) {
  require 1 <= length <= slots.size, every i in 0..length { slots[i] == slots[0] }
  decreases length

  slot = slots[0]
  claim lost_in(slots) == lost_in(slots[length..]) + if slot is :idle { length } else { 0 }
  claim joins_in(on, slots)
    == joins_in(slot.ends_on(), slots[length..])
      + if slot is :idle or slot.ends_on() == on { 0 } else { 1 }

  if length > 1 { first_move(slot.ends_on(), slots[1..], length - 1) }
}

// Staying on a beam costs nothing.
proof fn can_stay(
  stages: [Stage],
  choices: [List<Cover>],
  handover_minutes: HandoverMinutes,
  begin: Int,
  end: Int,
  beam: BeamId,
  lost: Int,
  joins: Int,
) {
  require 0 <= begin <= end <= choices.size, stages.size == choices.size + 1
  require every at in 1..stages.size { is_complete(stages, at, choices, handover_minutes) }
  require every minute in begin..end { offers(choices[minute], beam) }
  require is_within(stages[begin].way_to(beam), lost, joins)
  decreases end - begin
  claim is_within(stages[end].way_to(beam), lost, joins)

  if begin < end {
    can_stay(stages, choices, handover_minutes, begin, end - 1, beam, lost, joins)
    prove is_complete(stages, end, choices, handover_minutes)
  }
}

// If a stage can be reached at some cost, the last is reached at that plus the cost of any plan
// for the minutes between.
proof fn matches_any_plan(
  stages: [Stage],
  choices: [List<Cover>],
  handover_minutes: HandoverMinutes,
  begin: Int,
  on: BeamId?,
  lost: Int,
  joins: Int,
  rest: [Slot],
) {
  require 0 <= begin, begin + rest.size == choices.size, stages.size == choices.size + 1
  require every at in 1..stages.size { is_complete(stages, at, choices, handover_minutes) }
  require every i, slot in rest { allows(choices[begin + i], slot) }
  require is_flyable(on, rest, handover_minutes), is_within(stages[begin].way_to(on), lost, joins)
  decreases rest.size
  claim any last: BeamId? {
    is_within(stages[choices.size].way_to(last), lost + lost_in(rest), joins + joins_in(on, rest))
  }

  if rest.first() is some(slot) {
    length = length_of(slot, handover_minutes)
    end = begin + length
    now_lost = lost + if slot is :idle { 1 } else { 0 }
    now_joins = joins + if slot is :idle or slot.ends_on() == on { 0 } else { 1 }
    first_move(on, rest, length)
    prove is_complete(stages, end, choices, handover_minutes)
    prove is_within(stages[end].way_to(slot.ends_on()), now_lost, now_joins) by {
      if slot is :handover(from, to) {
        prove is_held(from, choices[begin..end]) and is_held(to, choices[begin..end])
        if is_within(stages[begin].way_to(to), lost, joins) {
          can_stay(stages, choices, handover_minutes, begin, end, to, lost, joins)
        }
      }
    }

    matches_any_plan(
      stages,
      choices,
      handover_minutes,
      end,
      slot.ends_on(),
      now_lost,
      now_joins,
      rest[length..],
    )
  }
}
