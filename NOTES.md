# Notes

## Open questions about the spec
None.

## Rules that must always hold
1. Nobody else is shown my home corner, my limits or my walk. The planner sees only the route, the
   totals and each trip's counts. (README.md says what can be worked out from those.)
2. I count as served only if I can walk to a chosen stop within my own limit, with no stairs if I
   said that I must avoid them.
3. The route never takes more minutes, or has more stops, than the planner allowed.
4. Take any one stop off a newly placed route, and at least the plan's minimum of riders, not counting
   the planner, would lose their ride. That comes before serving more people.
5. The map and the terms that I gave my home under never change, and a plan closes only once, so the
   planner can't compare one result with another to find me, unless I enter another of their plans.
6. Nobody else can change my home, and it's deleted when I withdraw it, when I leave, or when the
   plan is deleted.
7. With join codes set, nobody joins without one, and no code ever makes two accounts.
8. No join code appears in a reply or the log.
9. Only served riders hold or wait for a seat, and no trip seats more than it has seats, even if
   bookings race or the server crashes.
10. No seat is empty while someone waits for it, and nobody passes me in a line.
11. Nobody else is shown my booking, stop or times. Beyond the route and totals, nothing sent to
    others depends on my home, except through my having booked.
12. A home that's given or changed after closing never changes the route, the totals or anyone else's
    ride, and is as private as any other.
13. With approved maps set, no plan is made on any other map.
14. A timetable takes away no seat or wait, unless it names that trip in `drop`. A waiting rider may
    still be moved to the trip that they asked for.

## Other rules
- A street takes as long to walk either way. `one_way` binds only the shuttle, and `stairs` only riders.
- A walk or a route that takes exactly its limit is within it.
- A new map is refused if a possible stop is listed twice, is the workplace, or has no road to it. An
  older plan whose map lists its workplace may still stop there.
- Corners' names are matched exactly, including case.
- A route is one trip from its first stop to the workplace, by the streets' driving times, with a
  wait at each stop.
- Of the routes that keep the terms and rule 4, more riders served come first, then fewer stops, and
  then the quicker route. No single added, dropped or swapped stop gives a better one of them, and
  no two stops in place of one serve more riders, but a larger change may. Shorter walks don't count.
- If no stop can be used, the plan still closes, with no stops and nobody served.
- A rider is sent to their nearest chosen stop. Seats play no part in placing stops, so a served
  rider may find every trip full.
- A rider may withdraw after closing, and then loses their ride, seat and wait. The totals stay as
  they were, since a change would show whether that rider was served. One who withdraws or leaves
  while the plan is `closing` may still be counted, but never one who did so while it was open.
- A planner may ride in their own plan. They count in its totals and in ranking routes, but never
  toward a stop's minimum.
- Any member who has a plan's id may give a home, except while the plan is `closing`.
- A rider who changes their home and is still served keeps their seat and their place in line. One
  who is no longer served gets the usual 204, loses both in the same change, just as if they had
  canceled, and doesn't get them back by changing it again.
- A closed plan's quota of riders counts the homes that it has now, and not its `riders`.
- A plan that closed before there was a rule 4 keeps its route, totals and rides.
- A timetable or a booking whose body has the wrong shape gets 400 before any other refusal, as a home
  does, and so does a name in both `drop` and `trips`, even a new one. Booking any text that names no
  trip, even an empty one, gets `unknown_trip`.
- `seats_taken` goes by the seats that are held before the change, even if the change itself would
  move some of those riders to another trip.
- Two riders who each wait for the other's full trip both go on waiting.
- A rider with a home can read or delete their booking at any stage, even if they have none.
- What's deleted may stay in the data folder's files for up to a day.
- For a day, a repeat of a write under `/plans` that was accepted with an `idempotency-key` gets the
  first reply and changes nothing, whatever has become of the home or the plan. Another request under
  that key gets 409 `key_reused`, unless its body has the wrong shape. A refusal isn't kept.
- So a booking's reply, with its rider's stop and times, can stay in the data folder for up to two
  days after the booking: one to answer repeats, and one to be erased. Withdrawing the home or deleting
  the plan doesn't shorten that. Nothing is erased while the server is stopped.
- A join's code is checked before its name and password, so only someone with a good code can learn
  from a join that a name is taken. A body that has no code as text gets `bad_code` too.
- A used code stays used if it's taken out of the file and put back, or the server runs for a while
  without `JOIN_CODES`. A code that's sent while there's no such setting isn't used up.
- A code's 16 characters are Unicode characters, not bytes. The server doesn't start if the file
  isn't UTF-8, or if `JOIN_CODES` is set but empty.
- A street that's written from its other end makes a different map, even if it's two-way. The file of
  approved maps is read as strictly as a request, so an unknown field in it stops the start.
- One network address may sign up 600 accounts an hour.
