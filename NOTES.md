# Notes

## What must always hold
1. No beam is ever booked beyond its capacity, in any minute.
2. A flight is only given service from a beam in minutes that it spends wholly inside that beam.
3. A revision never changes a minute that has begun, or a handover that is under way. A `demand` is
   a revision too, so those minutes keep the demand and least that they had.
4. However a call ends, all of its future capacity is free for other flights.
5. Nothing that one call does changes another flight's plan for the worse, except that it may lower
   that flight's units, though never below its least.
6. Passengers never lose a minute of service that the call wasn't warned of.
7. No plan loses more minutes than it has to, or has more handovers than it needs for that.
8. A route that ended over an hour ago never opens a call or changes a plan.
9. No position makes a flight's service and warnings end before the arrival that its last delay in
   the air gave, unless it has since been diverted.
10. No call opens without a known token.
11. Sharing never costs a minute of service. Every flight has the beams and warnings that it would
    have if all asked for just their least.
12. A flight's units lie between its least and its demand, and a beam's never add up to more than
    its capacity. In minutes to come, none is left over while a flight on that beam, outside a
    handover, is short of its demand.
13. A call is told of every change to its units, at the latest as the first changed minute begins.
14. A `demand` that doesn't raise the flight's least never costs it a minute of service.
15. A refused `demand` changes nothing.
16. A position from the gate at the start of a route never has the flight leave before its departure
    time.
17. No call is lost because others have ended.
18. A refused line never costs a flight service that it would have won back in silence.

## Other rules
- A handover lasts a set number of whole minutes, in which the flight is inside both beams and holds
  its least in both. Where that can't be done, it's without service for at least a minute between.
- Short gaps come before few handovers. A plan loses as few minutes as it can, and among such plans
  has the fewest handovers.
- If a flight leaves a beam in a minute that has begun, or in a handover that's under way, the
  booking stays. Those minutes don't count as service, and the call is warned with `left_beam`.
- A beam carries all of a flight's least or none, and a least stays with the flight that booked it
  first. A `least` of null counts as left out, so it's refused in a `demand`.
- A handover that's under way keeps its old least, and a `demand` applies from its end.
- Rule 14 counts minutes. A `demand` gets the best plan, as any revision does, so a gap may move.
- A flight that raises its least gives up the beams that are too full for it. Others may take that
  room before it lowers its least again.
- The cause in a warning of the current minute goes by the least that the flight had as it began.
- Once a minute has begun, a flight's units in it never change, even if another flight ends.
- A call gets each `update`, about units or service won back, even while it's partway through
  sending a line. That gives it no more time to finish the line.
- A flight needs service in every UTC minute that its route touches, apart from the minute in which
  its call opens.
- A public address that has sent about 30 wrong tokens gets `try_later` in place of `bad_token`, and
  one more guess every two seconds.
- A flight has one call at a time. If a caller vanishes without closing its connection, the flight's
  name and capacity stay taken until TCP keepalive notices.
- An open call may be silent for any time, and lasts past the flight's arrival. A connection is
  closed if its `open`, or any line that it has begun, takes over a minute. Time in which the server
  was too busy to read it doesn't count.
- A caller that stops reading loses its call once a reply has waited a minute for room to be sent.
  Closing just the sending side of the connection ends the call too.
- A flight's name is 1 to 64 ASCII characters with no spaces. Demand is 1 to a billion units, and
  capacity is 0 to a billion. An unknown field is refused.
- Connecting after a gap counts as a handover in comparing plans. Ties go to the plan that keeps
  nearest to its beams' centers.
- A position is matched to the nearest place on the route, where a minute off schedule counts as a
  kilometer. The flight then heads for the next waypoint, and flies any extra distance at 900 km/h.
- Where a route passes a place twice, the way that the flight has been moving decides its leg. Of
  legs that go the same way, it keeps to its own, or else takes the next. One that hasn't moved
  stays on its leg, delayed or not. Legs up to 25 km apart pass the same place.
- Two positions with a turn between them can point the wrong way. So the schedule decides if the
  flight has moved over 1 km and is where its filed pace would put it, within half a minute and a
  tenth of the time between. Otherwise the direction from one to the other decides, until the next.
- A flight has only turned once it has gone over 10 km back along its route. Moving sideways, beyond
  the route's end or in a hold shows no way. Within about 5 km of a turn, the schedule decides.
- A leg that's flown at 60 km/h or less is a hold, such as a stopover. A position within 25 km of
  it, from ten minutes before it begins until it ends, leaves the schedule as it is. One that's
  farther off makes it end later only if the flight can't get back in time.
- Whether a position is before the departure time goes by its own time, and not by when it's taken.
- Past its departure time, a flight that's sitting out a delay at the start of its route isn't sent
  off by a position within 10 km of there. That includes a new route from the same airport, and one
  that began at a gate that it has reported from. Any other position then overrides earlier delays,
  apart from the earliest arrival. So send a hold along the way as a `divert`, with two waypoints at
  one place.
- A position is refused if it's older than the last one, over a minute older than the last delay or
  diversion, over an hour old, or over a minute ahead of the server's clock. One that's less far
  ahead is taken as made now.
- Delays add up. Once a flight is due to have left, a delay holds it at its latest position, or at
  the start of its latest route if it has reported none on that. So one that has never reported or
  diverted has waited at its airport. It still needs service meanwhile.
- For the earliest arrival, a flight is in the air from when it's first due to have left, or reports
  that it has. So a delay sets one for a flight that's overdue at its gate, even on a new route.
- Only an `open` or a `divert` is refused for a route that's over. A delay, a position or a
  `demand` is taken however long ago the flight was due to arrive, since it may be that late.
- Room for a least that's freed goes to whichever flight is planned next. There's no queue for it.
- If the server's clock is set back, even to put right a jump ahead, an open call's time stands
  still until the clock catches up. Its positions and diversions are judged by the call's time.
  Its past units stay too, unless another flight then books one of those minutes and the beam can't
  carry both. That minute is shared again, since rules 11 and 12 come first.
- Only `open` is refused when memory is short.
