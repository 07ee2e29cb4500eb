// Divides what the leasts leave of one beam, in one minute, among the flights that want more.
import ./booking { Ask }
import ./network { Capacity }

// What a flight gets beyond its least, if all are brought as near to `level` units as they may be.
fn extra_at(ask: Ask, level: Int) -> Capacity { min(max(level, ask.least), ask.demand) - ask.least }

// Returns what each flight gets beyond its least. It's as if `spare` were given out a unit at a
// time, to the flight with the fewest that's short of its demand, or in a tie to the earliest.
pub fn divide(asks: [Ask], spare: Capacity) -> List<Capacity> {
  claim never panics
  claim result.size == asks.size
  claim every i, ask in asks { ask.least + result[i] <= ask.demand }

  // It gives out all that there is, unless every flight has its demand.
  claim result.sum() == min(spare, asks.sum(ask => ask.demand - ask.least))

  // No flight was given its last unit ahead of one that's short and had a better claim to it.
  claim every i, ask in asks {
    every j, other in asks {
      if result[i] > 0 and other.least + result[j] < other.demand {
        ask.least + result[i] <= other.least + result[j] + if i < j { 1 } else { 0 }
      }
    }
  }

  // There may be a billion units, so this searches for the last round that can be given in full.
  var level = 0, left: Capacity = spare, too_high = 1
  for ask in asks { too_high = max(too_high, ask.demand + 1) }
  while too_high - level > 1 {
    invariant 0 <= level < too_high <= network.max_units + 1
    invariant left == spare - taken_at(asks, level)
    invariant taken_at(asks, too_high) > spare or every ask in asks { ask.demand < too_high }

    middle = (level + too_high) / 2
    if left_at(asks, middle, spare) is some(rest) {
      level = middle
      left = rest
    } else {
      too_high = middle
    }
  }

  var extras = List<Capacity>()
  for done, ask in asks {
    invariant extras.size == done
    invariant extras.sum() + left + taken_at(asks[done..], level) == spare
    invariant left == 0 or extras.sum() == taken_at(asks[..done], level + 1)
    invariant every i, extra in extras {
      extra == extra_at(asks[i], level + 1) or (left == 0 and extra == extra_at(asks[i], level))
    }

    invariant every j in 0..done {
      every i in 0..j {
        extras[i] == extra_at(asks[i], level + 1) or extras[j] == extra_at(asks[j], level)
      }
    }

    is_raised = left > 0 and ask.least <= level < ask.demand
    if is_raised { left -= 1 }
    extras.push(extra_at(ask, if is_raised { level + 1 } else { level }))
  }

  extras
}

spec fn taken_at(asks: [Ask], level: Int) -> Int { asks.sum(ask => extra_at(ask, level)) }

// Returns what's left of `spare` once all are brought to `level`, or none if there isn't enough.
fn left_at(asks: [Ask], level: Int, spare: Capacity) -> Capacity? {
  claim if result is some(left) {
    left == spare - taken_at(asks, level)
  } else {
    taken_at(asks, level) > spare
  }

  var left: Capacity = spare
  for ask in asks {
    extra = extra_at(ask, level)
    if extra > left { return none }
    left -= extra
  }

  left
}
