# Notes

## Open questions
- **What if a flight leaves a beam that it can no longer give up?** The spec says that a flight uses
  a beam only while inside it, and also that a revision leaves a handover under way untouched. A
  diversion can set the two against each other, and can do the same in the minute that has already
  begun. The booking then stays, but those minutes don't count as service, and the call is warned.
- **What is a handover?** The spec doesn't say. Here it lasts a set number of whole minutes, in
  which the flight is inside both beams and holds its demand in both, so service doesn't break.
  Where that can't be done, the flight is without service for at least a minute between the beams.
- **Which matters more, few handovers or short gaps?** Here it's gaps. A plan loses as few minutes
  as it can, and among such plans has the fewest handovers.
- **Can a flight have part of its demand, or push out another?** Here it can't. A beam carries all
  of a flight's demand or none, and capacity stays with the flight that booked it first.

## What must always hold
1. No beam is ever booked beyond its capacity, in any minute.
2. A flight is only given service from a beam in minutes that it spends wholly inside that beam.
3. A revision never changes a minute that has begun, or a handover that is under way.
4. However a call ends, all of its future capacity is free for other flights.
5. Nothing that one call does changes another flight's plan for the worse.
6. Passengers never lose a minute of service that the call wasn't warned of.
7. No plan loses more minutes than it has to, or has more handovers than it needs for that.
