// Chooses a flight's beams. It's a shortest path through the minutes, in which the state at the end
// of each minute is the beam that the flight is on, if any.
import ./booking { Slot }
import ./network { BeamId, Cover, HandoverMinutes }

// Costs are compared field by field, so no number of handovers outweighs a lost minute. A join is a
// handover, or a connection after a gap. `off_center` settles ties, and so puts a handover in the
// middle of an overlap, where a flight that strays a little is still inside both beams.
data Cost is Ordered { lost_minutes: Int = 0, joins: Int = 0, off_center: Int = 0 }

fn Cost.plus(self, lost_minutes: Int = 0, joins: Int = 0, off_center: Int = 0) -> Cost {
  Cost {
    lost_minutes: @lost_minutes + lost_minutes,
    joins: @joins + joins,
    off_center: @off_center + off_center,
  }
}

// The cheapest way to be on a beam, or on none. Its last move began on the beam `from`.
data Way { beam: BeamId?, cost: Cost, from: BeamId? }

// The ways to end one minute. Those in `on` are in the order of their beams.
data Stage { idle: Way? = none, on: List<Way> = [] }

fn Stage.way_to(self, beam: BeamId?) -> Way? {
  id = beam else return @idle
  way = try @on.get(@on.partition_point(way => way.beam is some(other) and other < id))
  if way.beam == id { way } else { none }
}

fn Stage.cheapest(self) -> Way {
  var best = @idle
  for way in @on { keep_cheaper(edit best, way) }
  best else panic("a stage always has a way")
}

fn keep_cheaper(edit best: Way?, way: Way) {
  if best is some(known) and known.cost <= way.cost { return }
  best = way
}

// Returns a slot for each item of `choices`, which lists the beams that the flight may hold in that
// minute, in the order of their ids. The flight begins on the beam `start`, if any.
pub fn plan(
  start: BeamId?,
  choices: [List<Cover>],
  handover_minutes: HandoverMinutes,
) -> List<Slot> {
  origin = Way { beam: start, cost: Cost {}, from: none }
  var stages: List<Stage> = [
    if start is none { Stage { idle: origin } } else { Stage { on: [origin] } },
  ]
  for end in 1..=choices.size {
    stages.push(next_stage(stages, choices[..end], handover_minutes))
  }

  trace_back(stages, handover_minutes)
}

// Works out the ways to end the last minute of `choices`, given the stage before each minute.
fn next_stage(stages: [Stage], choices: [List<Cover>], handover_minutes: HandoverMinutes) -> Stage {
  before = stages[stages.size - 1]
  cheapest = before.cheapest()
  var stage = Stage {
    idle: Way { beam: none, cost: cheapest.cost.plus(lost_minutes: 1), from: cheapest.beam },
  }

  window = choices.last_items(handover_minutes)
  source = if window.size < handover_minutes {
    none
  } else {
    cheapest_to_leave(stages[stages.size - handover_minutes], window)
  }

  for cover in choices[choices.size - 1] {
    beam = cover.beam
    var best: Way? = none
    if before.way_to(beam) is some(stay) {
      keep_cheaper(edit best, Way {
        beam,
        cost: stay.cost.plus(off_center: cover.off_center),
        from: beam,
      })
    }

    if before.idle is some(gap) {
      keep_cheaper(edit best, Way {
        beam,
        cost: gap.cost.plus(joins: 1, off_center: cover.off_center),
        from: none,
      })
    }

    // If this beam is itself the cheapest to leave, staying on it beats any handover to it.
    if source is some(old_way)
        and old_way.beam != beam
        and cost_to_hold(beam, window) is some(off_center) {
      keep_cheaper(edit best, Way {
        beam,
        cost: old_way.cost.plus(joins: 1, off_center: off_center),
        from: old_way.beam,
      })
    }

    if best is some(way) { stage.on.push(way) }
  }

  stage
}

// Returns the best way from which to hand over during `window`, with the cost of holding its beam.
fn cheapest_to_leave(stage: Stage, window: [List<Cover>]) -> Way? {
  var best: Way? = none
  for way in stage.on {
    if way.beam is some(beam) and cost_to_hold(beam, window) is some(off_center) {
      keep_cheaper(edit best, Way { ..way, cost: way.cost.plus(off_center: off_center) })
    }
  }

  best
}

// Returns none if the beam can't be held in every minute of `window`.
fn cost_to_hold(beam: BeamId, window: [List<Cover>]) -> Int? {
  var total = 0
  for covers in window {
    cover = try covers.get(covers.partition_point(cover => cover.beam < beam))
    if cover.beam != beam { return none }
    total += cover.off_center
  }

  total
}

fn trace_back(stages: [Stage], handover_minutes: HandoverMinutes) -> List<Slot> {
  var slots = List<Slot>(), way = stages[stages.size - 1].cheapest()
  while slots.size < stages.size - 1 {
    match (way.from, way.beam) {
      (_, none) => slots.push(:idle)
      (some(from), some(to)) if from != to => slots.grow_by(handover_minutes, :handover(from, to))
      (_, some(beam)) => slots.push(:on(beam))
    }

    way = stages[stages.size - 1 - slots.size].way_to(way.from) else panic("a way began somewhere")
  }

  slots.reverse()
  slots
}
