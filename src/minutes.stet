// Capacity is booked by the minute. Minutes are numbered from the start of 1970, in UTC.

// This is wide enough for the minute of any Moment.
pub type Minute = Int where -(1 << 34) <= it <= 1 << 34

pub fn containing(time: Moment) -> Minute {
  claim result * 60_000_000 <= time.micros() < (result + 1) * 60_000_000

  time.micros().floor_div(60_000_000)
}

pub fn start_of(minute: Int) -> Moment { Moment.from_seconds(minute * 60) }

expect containing(start_of(7)) == 7 and containing(start_of(7) - 1us) == 6
