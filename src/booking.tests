import ./fixtures { exactly }

// On beam 0 in minute 10, then one handover in minutes 11 and 12, and another in 13 and 14.
fn two_handovers() -> Booking {
  slots: List<Slot> = [
    :on(0),
    :handover(0, 1),
    :handover(0, 1),
    :handover(1, 2),
    :handover(1, 2),
    :on(2),
  ]
  Booking { ask: exactly(3), start: 10, slots }
}

test "a handover holds the least in both beams" {
  booking = two_handovers()
  expect [0, 1, 2].map(beam => booking.least_on(u16(beam), 11)) == [3, 3, 0]
  expect booking.least_on(0, 9) == 0 and booking.least_on(2, 16) == 0
}

test "a handover is settled once it has begun, and the one straight after it isn't" {
  booking = two_handovers()
  expect [9, 10, 11, 12, 13, 14, 15].map(now => booking.first_open(now))
    == [10, 11, 13, 13, 15, 15, 16]
}

test "a revision replaces only what isn't settled" {
  expect two_handovers().revised(10, []).slots == [:on(0)]
  expect two_handovers().revised(11, [:on(1)]).slots
    == [:on(0), :handover(0, 1), :handover(0, 1), :on(1)]
}

test "a revision after the booking's end leaves the minutes between idle" {
  booking = Booking { ask: exactly(1), start: 10, slots: [:on(0)] }
  expect booking.revised(12, [:on(1)]).slots == [:on(0), :idle, :idle, :on(1)]
}

fn leasts_of(booking: Booking) -> List<Int> {
  List.filled_by(6, i => Int(booking.ask_at(10 + i).least))
}

test "a new ask applies from the next minute, or once the handover under way is over" {
  expect leasts_of(two_handovers().asking(9, exactly(5))) == [5, 5, 5, 5, 5, 5]
  expect leasts_of(two_handovers().asking(10, exactly(5))) == [3, 5, 5, 5, 5, 5]
  expect leasts_of(two_handovers().asking(11, exactly(5))) == [3, 3, 3, 5, 5, 5]
}

test "each minute keeps the ask that it had, through later asks and revisions" {
  booking = two_handovers()
    .asking(10, exactly(4))
    .asking(10, exactly(5))
    .revised(10, [:on(0), :on(0), :on(0)])
    .asking(12, exactly(1))
    .revised(12, [:on(0)])
  expect [10, 11, 12, 13, 14].map(minute => booking.least_on(0, minute)) == [3, 5, 5, 1, 0]
}
