# Notes

## What must always hold
1. In no minute is a beam booked beyond its capacity, nor do its flights' units add up to more.
2. A flight is only given service from a beam in minutes that it spends wholly inside that beam.
3. A revision, which includes a `demand`, never changes a minute that has begun or a handover that's
   under way. Nor does another flight's ending change a flight's units in a minute that has begun.
4. However a call ends, all of its future capacity is free for other flights.
5. Nothing that other calls do, even all ending at once, costs a flight its call or changes its plan
   for the worse, except that they may lower its units.
6. Passengers never lose a minute of service that the call wasn't warned of.
7. No plan loses more minutes than it has to, or has more handovers than it needs for that.
8. A route that ended over an hour ago never opens a call or changes a plan.
9. No position makes a flight's service and warnings end before the arrival that its last delay in
   the air gave, unless it has since been diverted.
10. No call opens without a known token.
11. Sharing never costs a minute of service. Every flight has the beams and warnings that it would
    have if all asked for just their least.
12. A flight's units lie between its least and its demand. In minutes to come, none of a beam is
    left over while a flight on it, outside a handover, is short of its demand.
13. A call is told of every change to its units, at the latest as the first changed minute begins.
14. A `demand` that doesn't raise the flight's least never adds to its minutes without service,
    though it may move a gap.
15. A refused line leaves an open call as it was, and never costs it service that it would have won
    back in silence.
16. A position from the gate at the start of a route never has the flight leave before its departure
    time.

## Other rules

### Calls
- A flight's name is 1 to 64 ASCII characters with no spaces. Demand is 1 to a billion units, and
  capacity is 0 to a billion. An unknown field is refused. A `least` of null counts as left out, so
  it's refused in a `demand`.
- A public address that has sent about 30 wrong tokens gets `try_later` in place of `bad_token`, and
  one more guess every two seconds.
- An open call may be silent for any time. It lasts past the flight's arrival, and still takes
  delays, positions and demands, since the flight may be that late.
- A connection is closed if its `open`, or any line that it has begun, takes over a minute. Time in
  which the server was too busy to read it doesn't count. A call gets each `update` even partway
  through a line, and that gives it no more time.
- A caller that stops reading loses its call once a reply has waited a minute for room to be sent.
  Closing just the sending side of the connection ends the call too.

### Plans
- A flight needs service in every UTC minute that its route touches, apart from the minute in which
  its call opens.
- Connecting after a gap counts as a handover in comparing plans. Ties go to the plan that keeps
  nearest to its beams' centers.
- A beam carries all of a flight's least or none, and that room stays with the flight that booked it
  first. Room that's freed goes to whichever flight is planned next, with no queue. So a flight that
  gives up a beam by raising its least may not get it back by lowering it.
- The cause in a warning of the current minute goes by the least that the flight had as it began.
- If the server's clock is set back, a flight's past units stay, unless another flight then books
  one of those minutes and the beam can't carry both. That minute is shared again, since rules 1 and
  11 come first.

### Positions
- A position is matched to the nearest place on the route, where a minute off schedule counts as a
  kilometer. The flight then heads for the next waypoint, and flies any extra distance at 900 km/h.
- Legs up to 25 km apart pass the same place. Of those that go in the direction that a flight has
  moved, it keeps to its own, or else takes the next. One that hasn't moved stays on its leg,
  delayed or not.
- A flight has only turned once it has gone over 10 km back along its route. Moving sideways, beyond
  the route's end or in a hold shows no direction. Within about 5 km of a turn, the schedule
  decides.
- Two positions with a turn between them can point the wrong way. So the schedule decides if the
  flight has moved over 1 km and is where its filed pace would put it, within half a minute and a
  tenth of the time between. Otherwise the direction from one to the other decides, until the next.
- A leg that's flown at 60 km/h or less is a hold, such as a stopover. A position within 25 km of
  it, from ten minutes before it begins until it ends, leaves the schedule as it is. One that's
  farther off makes it end later only if the flight can't get back in time.
- Whether a position is before the departure time goes by its own time, and not by when it's taken.

### Delays
- A flight counts as in the air from when it's first due to have left, or reports that it has. So a
  delay sets an earliest arrival for one that's overdue at its gate, even on a new route.
- Delays add up. A flight in the air that has reported no position on its latest route waits one out
  at that route's start. Wherever it waits, it still needs service.
- Past its departure time, a flight that's sitting out a delay at the start of its route isn't sent
  off by a position within 10 km of there. That includes a new route from the same airport, and one
  that began at a gate that it has reported from. Any other position then overrides earlier delays,
  apart from the earliest arrival. So send a hold along the way as a `divert`, with two waypoints at
  one place.
