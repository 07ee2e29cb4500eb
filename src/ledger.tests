import random
import ./fixtures { exactly, one_unit_at_a_time }

// Two beams of 5 units, with flights a and b, which need 3 each from minute 1.
fn two_flights() -> Ledger {
  var ledger = Ledger.new([5, 5])
  expect ledger.open("a", exactly(3), 1) and ledger.open("b", exactly(3), 1)
  ledger
}

test "a beam that's full in one minute is free in the next" {
  var ledger = two_flights()
  expect ledger.revise("a", 0, [:on(0)])
  expect not ledger.revise("b", 0, [:on(0), :on(0)])
  expect ledger.revise("b", 0, [:idle, :on(0)])
}

test "a handover needs room in both beams" {
  var ledger = two_flights()
  expect ledger.revise("a", 0, [:on(0), :handover(0, 1)])
  expect not ledger.has_room("b", 0, 2) and not ledger.has_room("b", 1, 2)
  expect not ledger.revise("b", 0, [:on(1), :handover(1, 0)])
}

test "a flight doesn't compete with its own booking, and a revision frees what it gives up" {
  var ledger = two_flights()
  expect ledger.revise("a", 0, [:on(0), :on(0)])
  expect ledger.revise("a", 0, [:on(0), :idle])
  expect ledger.has_room("b", 0, 2) and not ledger.has_room("b", 0, 1)
}

test "closing a flight frees even a handover under way, and leaves nothing in memory" {
  var ledger = two_flights()
  expect ledger.revise("a", 0, [:on(0), :handover(0, 1), :handover(0, 1)])
  expect ledger.revise("a", 2, [])
  expect not ledger.has_room("b", 1, 3)

  ledger.close("a", 2)
  expect ledger.has_room("b", 1, 3) and ledger.loads.leasts.is_empty()
}

test "a beam or a flight that doesn't exist has no room" {
  var ledger = two_flights()
  expect not ledger.revise("a", 0, [:on(2)]) and not ledger.revise("c", 0, [:on(0)])
}

// Opens a flight that wants all 6 units of beam 0, from the next minute to minute 4.
fn Ledger.park(edit self, flight: Str, now: Minute, least: Int = 1) {
  expect @open(flight, Ask { least, demand: 6 }, now + 1)
  expect @revise(flight, now, List.filled(4 - now, Slot.on(0)))
}

test "a flight's end goes to the others from the next minute, though nobody asks until later" {
  var ledger = Ledger.new([6])
  for flight in ["a", "b", "c"] { ledger.park(flight, 0) }
  ledger.close("b", 1)
  ledger.close("c", 3)
  expect ledger.refresh_units("a", 9) == [2, 3, 3, 6]
  expect ledger.refresh_units("b", 9) is none
}

test "after the clock is set back, past units only give way to a least that needs them" {
  var ledger = Ledger.new([6])
  for flight in ["a", "b"] { ledger.park(flight, 0) }
  expect ledger.refresh_units("a", 3) == [3, 3, 3, 3]
  ledger.close("b", 0)
  expect ledger.refresh_units("a", 3) == [3, 3, 3, 6]

  ledger.park("c", 0, least: 3)
  expect ledger.refresh_units("a", 3) == [3, 3, 3, 3]
  ledger.park("d", 2, least: 2)
  expect ledger.refresh_units("a", 3) == [3, 3, 1, 1]
}

test "a new ask leaves the past as it was, and closing frees each minute's own least" {
  var ledger = Ledger.new([6])
  for flight in ["a", "b"] { ledger.park(flight, 0) }
  ledger.change_ask("a", 2, exactly(5))
  expect ledger.revise("a", 2, [:on(0), :on(0)])
  expect ledger.refresh_units("a", 2) == [3, 3, 5, 5]
    and ledger.refresh_units("b", 2) == [3, 3, 1, 1]

  for flight in ["a", "b"] { ledger.close(flight, 2) }
  expect ledger.loads.leasts.is_empty()
}

test "a flight that begins to share doesn't hold up what was freed in minutes that have begun" {
  var ledger = Ledger.new([6])
  expect ledger.open("exact", exactly(2), 1) and ledger.revise("exact", 0, [:on(0), :on(0), :on(0)])
  for flight in ["a", "b"] { ledger.park(flight, 0) }
  ledger.close("b", 1)
  ledger.change_ask("exact", 3, Ask { least: 1, demand: 6 })
  expect ledger.refresh_units("a", 3) == [2, 4, 4, 6]
}

test "after the clock is set back, a minute is shared again by the asks that it had" {
  var ledger = Ledger.new([6])
  ledger.park("a", 0)
  ledger.change_ask("a", 2, exactly(1))
  expect ledger.revise("a", 2, [:on(0), :on(0)])
  expect ledger.refresh_units("a", 2) == [6, 6, 1, 1]
  ledger.park("b", 0)
  expect ledger.refresh_units("a", 2) == [3, 3, 1, 1]
    and ledger.refresh_units("b", 0) == [3, 3, 5, 5]
}

// The model's flight. It's given its units as each minute begins, and they're never changed. Each
// of its asks comes with the first minute that it's for.
data Modeled { name: Text, asks: List<(Int, Ask)>, booking: Booking, had: Map<Int, Int> = Map() }

fn Modeled.ask_in(self, minute: Int) -> Ask {
  (@asks.last_where(((from, _)) => from <= minute) else @asks[0]).1
}

const capacities = [7, 12]

fn modeled_units(flights: [Modeled], who: Int, minute: Int) -> Int {
  own = flights[who]
  if own.had.get(minute) is some(units) { return units }
  :on(beam) = own.booking.slot_at(minute) else return own.ask_in(minute).least
  asks = flights.map(flight => {
    ask = flight.ask_in(minute)
    match flight.booking.slot_at(minute) {
      :on(held) if held == beam => (Int(ask.demand), Int(ask.least))
      :handover(_, _) => (Int(ask.least), Int(ask.least))
      else => (0, 0)
    }
  })

  one_unit_at_a_time(asks, capacities[beam])[who]
}

fn any_slot(edit rng: random.Rng) -> Slot {
  rng.choice([Slot.idle, :on(0), :on(0), :on(1), :on(1), :handover(0, 1)]) else panic("no slots")
}

fn any_ask(edit rng: random.Rng) -> Ask {
  least = 1 + rng.below(3)
  Ask { least, demand: least + rng.below(3) * rng.below(5) }
}

fn share_at_random(seed: Int) {
  var rng = random.new(u64(seed)), now = 0, flights = List<Modeled>()
  var ledger = Ledger.new(capacities.map(capacity => capacity))
  var plain = Ledger.new(capacities.map(capacity => capacity))  // Here all ask for their leasts.
  for _ in 0..90 {
    name = "{rng.below(6)}"
    who = flights.find_where(flight => flight.name == name) else {
      ask = any_ask(edit rng)
      expect ledger.open(name, ask, now + 1) and plain.open(name, exactly(ask.least), now + 1)
      flights.push(Modeled {
        name,
        asks: [(now + 1, ask)],
        booking: Booking { ask, start: now + 1 },
      })

      continue
    }

    match rng.below(8) {
      0 => {
        ledger.close(name, now)
        plain.close(name, now)
        _ = flights.remove(who)
      }
      1 => {
        now += 1
        for i in 0..flights.size { flights[i].had[now] = modeled_units(flights, i, now) }
      }
      2 | 3 => {
        booking = flights[who].booking
        expect ledger.refresh_units(name, now)
          == List.filled_by(booking.slots.size, i => modeled_units(flights, who, booking.start + i))
      }
      4 => {
        ask = any_ask(edit rng)
        ledger.change_ask(name, now, ask)
        plain.change_ask(name, now, exactly(ask.least))
        edit flight = flights[who]
        flight.asks.push((flight.booking.first_open(now), ask))
        flight.booking = flight.booking.revised(now, [])
      }
      else => {
        rest = List.filled_by(rng.below(8), _ => any_slot(edit rng))
        expect ledger.revise(name, now, rest) == plain.revise(name, now, rest)
        flights[who].booking.slots = plain.bookings[name].slots
      }
    }

    expect ledger.freed.all(pair => ledger.loads.leasts.has(pair))  // Nothing's left in memory.
    expect ledger.bookings.size == plain.bookings.size and flights.all(flight => {
      (own, least) = (ledger.bookings[flight.name], plain.bookings[flight.name])
      own.slots == least.slots == flight.booking.slots
        and own.start == least.start == flight.booking.start
        and every minute in own.start..own.end() + 2 {
          own.ask_at(minute) == flight.ask_in(minute)
            and least.ask_at(minute) == exactly(flight.ask_in(minute).least)
        }
    })
  }
}

test "units match a model through random changes, and bookings are as if nobody shared" {
  for seed in 0..400 { share_at_random(seed) }
}
