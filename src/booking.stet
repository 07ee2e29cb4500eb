// What one flight holds in each minute, and how much of that a revision may change.
import ./minutes { Minute }
import ./network { BeamId }

pub type Demand = Int where 1 <= it <= network.max_units

pub data Ask { least: Demand, demand: Demand }
  where least <= demand, "least can't be more than demand"

pub spec fn Ask.most_extra(self) -> Int { @demand - @least }

// One minute of a plan. In a handover, the flight holds its least in both beams.
pub type Slot = idle | on(BeamId) | handover(from: BeamId, to: BeamId)

pub fn Slot.holds(self, beam: BeamId) -> Bool {
  match self {
    :idle => false
    :on(held) => beam == held
    :handover(from, to) => beam == from or beam == to
  }
}

// The beam that the flight is on once this minute's slot, or its whole handover, is over.
pub fn Slot.ends_on(self) -> BeamId? {
  match self {
    :idle => none
    :on(beam) | :handover(_, beam) => beam
  }
}

// `slots` has one item for each minute from `start`, and the flight is idle in all other minutes.
pub data Booking {
  ask: Ask,
  start: Minute,
  slots: List<Slot> = [],
  earlier_asks: List<Ask> = [],  // These stand in for `ask` in the minutes before it applied.
}

pub fn Booking.end(self) -> Int { @start + @slots.size }

pub fn Booking.slot_at(self, minute: Int) -> Slot {
  if @start <= minute < @end() { @slots[minute - @start] } else { :idle }
}

pub fn Booking.ask_at(self, minute: Int) -> Ask {
  if @start <= minute < @start + @earlier_asks.size { @earlier_asks[minute - @start] } else { @ask }
}

pub fn Booking.held_minutes(self) -> Int { @slots.count(slot => slot is not :idle) }

// The slots from some minute to the booking's end.
pub spec fn Booking.slots_from(self, minute: Int) -> [Slot] {
  @slots[min(max(minute - @start, 0), @slots.size)..]
}

pub spec fn held_in(slots: [Slot]) -> Int { slots.count(slot => slot is not :idle) }

// How much of a beam this booking holds in a minute, which is its least or nothing.
pub fn Booking.least_on(self, beam: BeamId, minute: Int) -> Int {
  if @slot_at(minute).holds(beam) { @ask_at(minute).least } else { 0 }
}

// Whether a change from this booking to `other` changes how a beam is used in a minute.
pub spec fn Booking.differs_on(self, other: Booking, beam: BeamId, minute: Int) -> Bool {
  @slot_at(minute) != other.slot_at(minute)
    and (@slot_at(minute).holds(beam) or other.slot_at(minute).holds(beam))
}

pub spec fn Booking.wants_only_its_least(self) -> Bool {
  every minute: Int { @ask_at(minute).most_extra() == 0 }
}

// Whether this booking asks for what `was` did, in each minute in which it holds a beam.
pub spec fn Booking.keeps_asks_of(self, was: Booking) -> Bool {
  every minute: Int {
    @slot_at(minute) is :idle or @ask_at(minute) == was.ask_at(minute)
  }
}

// A minute is settled if it has begun, or if it's part of the handover that's under way.
pub spec fn Booking.is_settled(self, minute: Int, now: Minute) -> Bool {
  minute <= now
    or (@slot_at(now) is :handover(_, _)
      and every between in now..=minute { @slot_at(between) == @slot_at(now) })
}

// Returns the first minute that a revision may change.
pub fn Booking.first_open(self, now: Minute) -> Int {
  claim result > now and result >= @start
  claim result <= max(now + 1, @end())
  claim every minute: Int {
    if @is_settled(minute, now) { minute < result }
  }

  claim every minute in @start..result { @is_settled(minute, now) }

  current = @slot_at(now)
  var open = max(now + 1, @start)
  while current is :handover(_, _) and @slot_at(open) == current { open += 1 }
  open
}

// Returns this booking with `rest` in place of all its slots from `first_open` on.
pub fn Booking.revised(self, now: Minute, rest: [Slot]) -> Booking {
  claim result.ask == @ask and result.earlier_asks == @earlier_asks and result.start == @start
  claim every minute: Int {
    if @is_settled(minute, now) { result.slot_at(minute) == @slot_at(minute) }
  }

  claim every minute: Int {
    if minute < @first_open(now) { result.slot_at(minute) == @slot_at(minute) }
  }

  claim every i, slot in rest { result.slot_at(@first_open(now) + i) == slot }
  claim result.end() == @first_open(now) + rest.size
  claim result.held_minutes() - @held_minutes()
    == held_in(rest) - held_in(@slots_from(@first_open(now)))

  settled = List.filled_by(@first_open(now) - @start, i => @slot_at(@start + i))
  spec kept = min(settled.size, @slots.size)
  prove settled[..kept] == @slots[..kept]
  prove held_in(settled[kept..]) == 0
  Booking { ..self, slots: settled + rest }
}

// Returns what's settled of this booking, with a new ask for all the minutes after that.
pub fn Booking.asking(self, now: Minute, ask: Ask) -> Booking {
  claim result.ask == ask and result.start == @start and result.end() == @first_open(now)
  claim every minute in @start..@first_open(now) {
    result.slot_at(minute) == @slot_at(minute) and result.ask_at(minute) == @ask_at(minute)
  }

  claim every minute: Int {
    if minute >= @first_open(now) { result.ask_at(minute) == ask }
  }

  settled = @revised(now, [])
  earlier_asks = List.filled_by(settled.slots.size, i => @ask_at(@start + i))
  Booking { ..settled, ask, earlier_asks }
}
