import ./booking { Slot }
import ./fixtures { along_equator, equator_beams, exactly }

// At a degree a minute, it's inside beam 0 in minutes 0 to 3, and inside beam 1 in minutes 3 to 10.
fn outages_of(slots: [Slot], now: Minute = -1, has_room: Bool = true) -> List<Outage> {
  route = along_equator([(0.0, 0.0), (13.0, 13.0)])
  booking = Booking { ask: exactly(1), start: 0, slots: copy slots }
  find(equator_beams([0.0, 7.0], 5), route, booking, now, (_, _) => has_room)
}

test "each run of lost minutes is one outage, with all of its causes" {
  slots = List.filled(4, Slot.on(0)) + [Slot.idle] + List.filled(6, Slot.on(1))
  expect outages_of(slots) == [
    Outage { from: 4, until: 5, causes: [:switching] },
    Outage { from: 11, until: 13, causes: [:no_coverage] },
  ]
  expect outages_of(slots[..4], has_room: false)
    == [Outage { from: 4, until: 13, causes: [:no_capacity, :no_coverage] }]
}

test "the current minute counts, and earlier ones don't" {
  expect outages_of([], now: 12) == [Outage { from: 12, until: 13, causes: [:no_coverage] }]
  expect outages_of([], now: 13) == []
}

test "holding a beam isn't service once the flight is outside it" {
  slots: List<Slot> = [:on(0), :on(0), :handover(0, 1), :handover(0, 1), :on(0), :on(1)]
  expect outages_of(slots)[..2] == [
    Outage { from: 2, until: 3, causes: [:left_beam] },
    Outage { from: 4, until: 5, causes: [:left_beam] },
  ]
}
