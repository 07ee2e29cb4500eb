// Divides what the leasts leave of one beam, in one minute, among the flights that want more.
import ./booking { Demand }
import ./network { Capacity }

pub data Ask { least: Demand, demand: Demand } where least <= demand

// What a flight gets beyond its least, if all are brought as near to `level` units as they may be.
fn Ask.extra_at(self, level: Int) -> Capacity { min(max(level, @least), @demand) - @least }

// Returns what each flight gets beyond its least. It's as if `spare` were given out a unit at a
// time, to the flight with the fewest that's short of its demand, or in a tie to the earliest.
pub fn divide(asks: [Ask], spare: Capacity) -> List<Capacity> {
  // There may be a billion units, so this searches for the last round that can be given in full.
  var level = 0, left: Capacity = spare, too_high = 1
  for ask in asks { too_high = max(too_high, ask.demand + 1) }
  while too_high - level > 1 {
    middle = (level + too_high) / 2
    if left_at(asks, middle, spare) is some(rest) {
      level = middle
      left = rest
    } else {
      too_high = middle
    }
  }

  var extras = List<Capacity>()
  for ask in asks {
    is_raised = left > 0 and ask.least <= level < ask.demand
    if is_raised { left -= 1 }
    extras.push(ask.extra_at(if is_raised { level + 1 } else { level }))
  }

  extras
}

// Returns what's left of `spare` once all are brought to `level`, or none if there isn't enough.
fn left_at(asks: [Ask], level: Int, spare: Capacity) -> Capacity? {
  var left: Capacity = spare
  for ask in asks {
    extra = ask.extra_at(level)
    if extra > left { return none }
    left -= extra
  }

  left
}
