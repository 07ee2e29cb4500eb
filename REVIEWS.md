# Reviews

## 2027-01-09, at 85066b4
One bug was found. The examples use the ticket's beams: west, middle and east, on the equator at
longitudes 0, 7 and 14, with a radius of 500 km, capacities of 10, 6 and 10, and handovers of 2
minutes. Every place is on the equator, and where times of day are given, calls open at 09:00:10.

### Bug: after a delay on the way home, a round trip is taken to be outbound again
**Input.** A flight opens with demand 4, on longitude 0 at 07:10, 14 at 08:50 and 0 at 10:30. It
reports 12.6 at 09:00, which is on time and ten minutes into the way home. Then, as README.md
advises, it sends a `delay` of 30. It holds at 12.6 until 09:30, flies home at its filed pace of
0.14 degrees a minute, and lands at 11:00. It reports its true position every minute.

**Right answer.** From 09:30, the plan that the `delay` itself got: east until 09:44, a handover,
middle until 10:34, a handover, and west until 11:00. The flight does just what it said, and the
beams are empty and overlap, so it should lose nothing (NOTES.md, rules 6 and 7). A flight with only
the homeward leg as its route, which reported every ten minutes, did get that plan.

**What the program did.** It planned for a flight that's heading back out to 14, for the rest of the
call, though every position from 09:31 was farther west than the one before.
- At 09:50 the plan kept east until 10:44, with no warning. The flight left east just after 09:52.
  The first it heard was `left_beam` at 09:53, and it had no service until 09:56.
- The same happened at the edge of middle, from 10:42 to 10:46. So neither handover was made, and
  about eight minutes were lost without notice.
- After the landing at 11:00, it still booked hours of west, middle and east for a whole further
  round trip, which other flights can't then have.

NOTES.md's rule for matching a position (a minute off schedule counts as a kilometer) gives this
answer. But the flight had already reported from the homeward leg, and no owner would want it. With
positions only every ten minutes, this flight was wrong at 09:30 and right again at 09:40.

That was the real `main` on a simulated clock. To see it at once on the built server, give the route
as now − 110, now − 10 and now + 90 minutes, and send the position, the delay and the same position
again. The handover from east comes 20 minutes later than it does with only the homeward leg. It
also happens with a stopover of 40 minutes at 14, for a flight that's 5 minutes out of it.

### For the owner to decide
Each of these was seen, follows README.md or NOTES.md, and could hurt a user.
1. **Refused lines keep a flight from winning back service.** In the ticket's case 5, Q is sent
   middle from 09:12 if it's silent. If it sends a refused `demand` (4/0) every 30 seconds, it still
   has nothing at 09:30, though there's room. README.md promises that only "after each minute of
   silence", but the ticket says that a refused `demand` changes nothing. Should a refused line
   count as silence?
2. **A round trip that's very late at its gate is taken to have landed.** The route is 0 at
   now − 70 minutes, 7 at now − 20 and 0 at now + 30, and the first position is 0, now. The plan is
   then empty, with no warning.
3. **A position from the gate cuts short a delay at a stopover.** The flight stops at 7 from 08:05
   to 09:05, and at 09:00 reports there and sends a `delay` of 120. One more position from there, at
   09:01, has it leave at 10:01, which is neither the filed time nor 11:05. Unless it keeps
   reporting, it's handed to east while it's still on the ground, outside that beam.
4. **One stray position before departure loses the departure time.** A flight that's due out in two
   hours reports once from 330 km away, as its aircraft might on the way in. It's booked as leaving
   now, and a position from its airport doesn't put that right.
5. **A `demand` waits for the handover under way** (the open question in NOTES.md). A flight with
   4/4 that sends 1/1 at 09:14:30 keeps 4 units of both beams until 09:16. That can be nine minutes
   more.
6. **Long delays can reset calls when memory is short.** With a limit of 32 MB and 128 calls open,
   each sent a `delay` of 70 hours. 69 of them were reset, with no `error`. The server stayed up.
7. **A clock that jumps a day ahead and back freezes open calls.** Positions are refused, and a
   `demand` gets a `plan` with the old units and no sign that it had no effect.
8. **A flight may get just its least beside an empty beam.** Parked at 4 with 6/1, it got 1 unit of
   a busy middle, which is the nearer beam, while west had 10 to spare.
9. **A landed flight is warned of `switching`.** A position from its destination, on time at 11:00,
   gets a warning for 11:00 to 11:01.

### What else was tried, with nothing found
- 60 built servers for nine minutes of real time, with 6,952 random opens, ends, demands, delays,
  diversions and positions. Independent models checked every flight's units as each minute began,
  4,206 plans for being the best, that the past stayed put, and that a least that's no larger lost
  no service.
- Odd lines: nanoseconds and offsets in times, the year 0, repeated and unknown fields, huge
  numbers, deep nesting, bad UTF-8, and lines at and over 256 KB. A wrong token, a flight in use, a
  `demand` as the first line, and a shutdown with a call open.
- A 4,300-waypoint flight among 10,000 beams (0.1 s a request). 900 flights on one beam that all
  sent a `demand` at once (21 s in all), and then closed at once. Floods of 3,000 demands and of a
  million blank lines held another call up for under 10 ms.

A caller that vanishes couldn't be tried over loopback. Keepalive is on, with a timer of 100 s.

## 2027-01-09, a second review, at 85c4a92
This one looked where the first didn't, and found two more bugs. The first review's bug is still
there. The examples use the same beams and conventions, unless they say otherwise.

### Bug 1: a position from the gate brings a new route's departure forward
**Input.** A flight opens with demand 4, on longitude 0 at 07:00, a stopover at 7 from 07:50 to
08:45, and 14 at 09:35. It's still at its gate at 7, so the team sends a `divert` with its new
route: 7 at 11:00 and 14 at 11:50. The flight then reports from the gate, at 7 at 09:00.

**Right answer.** The plan that the `divert` got: middle until 11:24, a handover, and east until
11:50. NOTES.md says that a position within 10 km of the route's start, before the flight is due to
leave, doesn't bring the departure forward, and that this "includes a new route from the same
airport, for a flight that's overdue or has turned back". A flight whose first route began at 7 did
keep that plan.

**What the program did.** It had the flight leave two hours early, with no warning: middle until
09:24, a handover, and east until 09:50. A second position from the gate didn't put that right.
- The flight was handed to east while it was on the ground, outside that beam.
- Its real minutes were given up. Another flight with demand 4, parked at 7, then took middle from
  10:30. When the first reported its departure at 11:00, it lost 11:00 to 11:18 to `no_capacity`.

**It also happens to a flight that has turned back.** The route is 0 at 08:30 to 14 at 10:10. At
09:00 the flight reports 4.2, and is diverted to 0 at 09:30. At 09:10 it reports 2.8, and is given a
new route, 0 at 11:00 to 14 at 12:40. At 09:30 it reports from the gate at 0. The plan should still
end at 12:40, as it does without the first `divert`, but it has the flight leave at once and end at
11:10.

Those were the real `main` on a simulated clock. Both show at once on the built server too. For the
first, give the route as now − 125, − 75, − 15 and + 35 minutes, and the new one as + 120 and + 170.

### Bug 2: when many calls end together, another flight's call is reset
**Input.** On the built server, with no memory limit, 2,000 beams are spread evenly over the Earth,
each with a radius of 493 km and a capacity of 1,000. 3,000 flights open with demand 4 and least 1.
Each leaves a random place within two hours, and flies straight for 16 hours at 850 km/h. Half of
the callers close their connections within one minute, as when a gateway restarts. The rest stay
silent.

**Right answer.** The other 1,500 calls stay open, and keep their bookings (NOTES.md, rule 5).
README.md gives 3,000 calls and flights of 16 hours as sizes that it suits. It warns that this case
is slow, but of resets only near the memory limit.

**What the program did.** As the next minute began, it answered nobody for 11 s. Then one of the
silent calls was reset, with no `error`, and its flight was no longer open. The log has "task
stopped: it used its 10000 ms of processor time without waiting or yielding". The same happened with
5,000 and 6,000 flights of eight hours, after about 20 s, and one call was lost each time. With
3,000 of eight hours, it stopped for about 4 s and lost none. A slower machine would need fewer.

### The first review's bug needs no delay
A round trip only has to turn a little short of its waypoint. The route is 0 at 07:25, 14 at 09:05
and 0 at 10:45. The flight keeps to it until 09:04, turns for home at 13.86, which is 16 km short,
and reports its true position every minute. It was taken to be outbound from then on. Both handovers
were missed, 09:36 to 09:39 and 10:26 to 10:29 were lost without notice, and on landing at 10:43 it
was booked until 14:03. That was on a simulated clock.

### For the owner to decide
Each of these was seen on the built server, follows README.md or NOTES.md, and could hurt a user.
The numbers go on from the first review's.

10. **A caller that vanishes can lock its flight out for a quarter of an hour.** Its name and its
    capacity were held for 195 s if it was sent nothing, and for 940 s if it was sent an `update`
    meanwhile, as a flight that's sharing may be. Until then, opening it again gets `flight_in_use`.
    This was tried with a filter on the caller's socket that dropped every packet.
11. **An overdue flight that's given a new route is taken to be flying back to its airport.** One
    that was 50 minutes overdue at 0, and had last reported from its gate, got a new route from 0 in
    two hours. It was given middle for the next hour, with no warning, though its gate is outside
    that beam. README.md advises a position before a `delay`, but not before a `divert`.
12. **A flight that reaches its stopover early is taken to leave it early.** One that reported every
    minute, and landed 20 minutes early for a stop of 100, had its onward leg booked 20 minutes
    before the filed time.

### What else was tried, with nothing found
- 1,500 random flights that never double back, with turns, stopovers, the poles and the date line,
  from 25 minutes early to 50 late. After 35,592 true positions, each flight's last plan was checked
  against independent geometry. All were right but 27, whose flights were off schedule and still in
  a stopover.
- Beam files that were cut short, empty, doubled, misspelled, out of range, piped in or behind a
  link, odd beam names, and bad `TOKENS`.
- 2,200 strangers that each sent 250 KB of a line to a server with 256 MB. No open call was lost,
  and a new one got in.
- Requests sent on after a wrong token or an `end`, CRLF, a half-closed connection, lines that
  straddled their writes for over three minutes, and 120 demands at once for a 69-hour flight.
- A shutdown with 2,000 calls, half of them revising, in which all got `shutting_down`. A restart on
  the same port, and README.md's example.
