// The units that flights have beyond their leasts. This is part of the ledger, and no part of
// planning, which sees only the leasts.
import ./booking { Booking, Demand }
import ./minutes { Minute }
import ./network { BeamId, Capacity }
import ./spare { Ask }

// A flight whose demand is more than its least.
type Sharer {
  booking: Booking,
  demand: Demand,
  now: Int,                     // The latest minute that its call has seen begin.
  extras: List<Capacity> = [],  // What it has beyond its least, in each of the booking's slots.
}

// A flight in a handover isn't on either beam, so it takes no part.
fn Sharer.is_on(self, beam: BeamId, minute: Int) -> Bool { @booking.slot_at(minute) == :on(beam) }

fn Sharer.extra_in(self, minute: Int) -> Capacity {
  if @booking.slot_at(minute) is :on(_) { @extras[minute - @booking.start] } else { 0 }
}

// The flight keeps its extra units only in the minutes whose slots stay as they were.
fn Sharer.rebooked(self, booking: Booking) -> Sharer {
  extras: List<Capacity> = List.filled_by(booking.slots.size, i => {
    minute = booking.start + i
    if booking.slots[i] == @booking.slot_at(minute) { @extra_in(minute) } else { 0 }
  })

  Sharer { booking, demand: @demand, now: @now, extras }
}

// The sharers are in the order that their calls opened, which settles ties.
pub type Shares { sharers: Map<Text, Sharer> }

pub fn Shares.new() -> Shares { Shares { sharers: Map() } }

pub fn Shares.is_empty(self) -> Bool { @sharers.is_empty() }

pub fn Shares.open(edit self, flight: Str, ask: Ask, start: Minute) {
  if ask.least == ask.demand { return }
  booking = Booking { least: ask.least, start }
  @sharers[flight] = Sharer { booking, demand: ask.demand, now: start - 1 }
}

pub fn Shares.rebook(edit self, flight: Str, booking: Booking) {
  if @sharers.get(flight) is some(was) { @sharers[flight] = was.rebooked(booking) }
}

pub fn Shares.keep_time(edit self, flight: Str, now: Minute) {
  if edit @sharers.get(flight) is some(sharer) { sharer.now = max(sharer.now, now) }
}

pub fn Shares.close(edit self, flight: Str) {
  if @sharers.has(flight) { @sharers.retain((name, _) => name != flight) }
}

// Returns the units that a flight has in each slot of its booking.
pub fn Shares.units(self, flight: Str, booking: Booking) -> List<Int> {
  sharer = @sharers.get(flight) else return List.filled(booking.slots.size, booking.least)
  List.filled_by(booking.slots.size, i => booking.least + sharer.extra_in(booking.start + i))
}

// Shares `room`, which is what the leasts leave of a beam in one minute, among the flights on it.
pub fn Shares.share(edit self, beam: BeamId, minute: Int, room: Capacity) {
  var positions = List<Size>(), asks = List<Ask>(), has_begun = false, left: Int = room
  for position in 0..@sharers.size {
    sharer = @sharers.value_at(position)
    if not sharer.is_on(beam, minute) { continue }
    positions.push(position)
    asks.push(Ask { least: sharer.booking.least, demand: sharer.demand })
    if minute <= sharer.now { has_begun = true }
    if left >= 0 { left -= sharer.extra_in(minute) }
  }

  // Once the clock has been set back, one call may change a minute that has begun for another.
  if has_begun and left >= 0 { return }

  for i, extra in spare.divide(asks, room) {
    edit sharer = @sharers.value_at(positions[i])
    sharer.extras[minute - sharer.booking.start] = extra
  }
}
