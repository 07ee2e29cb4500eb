import random
import ./fixtures { exactly, one_unit_at_a_time }

// Two beams of 5 units, with flights a and b, which need 3 each from minute 1.
fn two_flights() -> Ledger {
  var ledger = Ledger.new([5, 5])
  expect ledger.open("a", exactly(3), 1) and ledger.open("b", exactly(3), 1)
  ledger
}

test "a beam that's full in one minute is free in the next" {
  var ledger = two_flights()
  expect ledger.revise("a", 0, [:on(0)])
  expect not ledger.revise("b", 0, [:on(0), :on(0)])
  expect ledger.revise("b", 0, [:idle, :on(0)])
}

test "a handover needs room in both beams" {
  var ledger = two_flights()
  expect ledger.revise("a", 0, [:on(0), :handover(0, 1)])
  expect not ledger.has_room("b", 0, 2) and not ledger.has_room("b", 1, 2)
  expect not ledger.revise("b", 0, [:on(1), :handover(1, 0)])
}

test "a flight doesn't compete with its own booking, and a revision frees what it gives up" {
  var ledger = two_flights()
  expect ledger.revise("a", 0, [:on(0), :on(0)])
  expect ledger.revise("a", 0, [:on(0), :idle])
  expect ledger.has_room("b", 0, 2) and not ledger.has_room("b", 0, 1)
}

test "closing a flight frees even a handover under way, and leaves nothing in memory" {
  var ledger = two_flights()
  expect ledger.revise("a", 0, [:on(0), :handover(0, 1), :handover(0, 1)])
  expect ledger.revise("a", 2, [])
  expect not ledger.has_room("b", 1, 3)

  ledger.close("a", 2)
  expect ledger.has_room("b", 1, 3) and ledger.loads.units.is_empty()
}

test "a beam or a flight that doesn't exist has no room" {
  var ledger = two_flights()
  expect not ledger.revise("a", 0, [:on(2)]) and not ledger.revise("c", 0, [:on(0)])
}

// Opens a flight that wants all 6 units of beam 0, from the next minute to minute 4.
fn Ledger.park(edit self, flight: Str, now: Minute, least: Int = 1) {
  expect @open(flight, Ask { least, demand: 6 }, now + 1)
  expect @revise(flight, now, List.filled(4 - now, Slot.on(0)))
}

test "a flight's end goes to the others from the next minute, though nobody asks until later" {
  var ledger = Ledger.new([6])
  for flight in ["a", "b", "c"] { ledger.park(flight, 0) }
  ledger.close("b", 1)
  ledger.close("c", 3)
  expect ledger.units("a", 9) == [2, 3, 3, 6]
  expect ledger.units("b", 9) is none
}

test "after the clock is set back, past units only give way to a least that needs them" {
  var ledger = Ledger.new([6])
  for flight in ["a", "b"] { ledger.park(flight, 0) }
  expect ledger.units("a", 3) == [3, 3, 3, 3]
  ledger.close("b", 0)
  expect ledger.units("a", 3) == [3, 3, 3, 6]

  ledger.park("c", 0, least: 3)
  expect ledger.units("a", 3) == [3, 3, 3, 3]
  ledger.park("d", 2, least: 2)
  expect ledger.units("a", 3) == [3, 3, 1, 1]
}

// The model's flight. It's given its units as each minute begins, and they're never changed.
data Modeled { name: Text, ask: Ask, booking: Booking, had: Map<Int, Int> = Map() }

const capacities = [7, 12]

fn modeled_units(flights: [Modeled], who: Int, minute: Int) -> Int {
  own = flights[who]
  if own.had.get(minute) is some(units) { return units }
  :on(beam) = own.booking.slot_at(minute) else return own.ask.least
  asks = flights.map(flight => match flight.booking.slot_at(minute) {
    :on(held) if held == beam => (Int(flight.ask.demand), Int(flight.ask.least))
    :handover(_, _) => (Int(flight.ask.least), Int(flight.ask.least))
    else => (0, 0)
  })

  one_unit_at_a_time(asks, capacities[beam])[who]
}

fn any_slot(edit rng: random.Rng) -> Slot {
  rng.choice([Slot.idle, :on(0), :on(0), :on(1), :on(1), :handover(0, 1)]) else panic("no slots")
}

fn share_at_random(seed: Int) {
  var rng = random.new(u64(seed)), now = 0, flights = List<Modeled>()
  var ledger = Ledger.new(capacities.map(capacity => capacity))
  var plain = Ledger.new(capacities.map(capacity => capacity))  // Here all ask for their leasts.
  for _ in 0..80 {
    name = "{rng.below(6)}"
    who = flights.find_where(flight => flight.name == name) else {
      least = 1 + rng.below(3)
      ask = Ask { least, demand: least + rng.below(3) * rng.below(5) }
      expect ledger.open(name, ask, now + 1) and plain.open(name, exactly(least), now + 1)
      flights.push(Modeled { name, ask, booking: Booking { ask, start: now + 1 } })
      continue
    }

    match rng.below(7) {
      0 => {
        ledger.close(name, now)
        plain.close(name, now)
        _ = flights.remove(who)
      }
      1 => {
        now += 1
        for i in 0..flights.size { flights[i].had[now] = modeled_units(flights, i, now) }
      }
      2 | 3 => {
        booking = flights[who].booking
        expect ledger.units(name, now)
          == List.filled_by(booking.slots.size, i => modeled_units(flights, who, booking.start + i))
      }
      else => {
        rest = List.filled_by(rng.below(8), _ => any_slot(edit rng))
        expect ledger.revise(name, now, rest) == plain.revise(name, now, rest)
        flights[who].booking.slots = plain.bookings[name].slots
      }
    }

    expect ledger.bookings.size == plain.bookings.size and flights.all(flight => {
      ledger.bookings[flight.name] == flight.booking
        and plain.bookings[flight.name]
          == Booking { ..flight.booking, ask: exactly(flight.ask.least) }
    })
  }
}

test "units match a model through random changes, and bookings are as if nobody shared" {
  for seed in 0..400 { share_at_random(seed) }
}
