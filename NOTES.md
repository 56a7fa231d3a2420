# Notes

## Open questions about the spec
None.

## Rules that must always hold
1. Nobody else is shown my home corner, limits, walk, booking, stop or times, whenever I gave my home.
   Beyond the route and totals, nothing that's sent to others depends on my home, except through my
   having booked. (README.md says what can be worked out from the route, totals and trips' counts.)
2. I count as served only if I can walk to a chosen stop within my own limit, with no stairs if I
   said that I must avoid them.
3. The route never takes more minutes, or has more stops, than the planner allowed.
4. Take any one stop off a newly placed route, and at least the plan's minimum of riders, not counting
   the planner, would lose their ride. That comes before serving more people.
5. A plan's map and terms never change, and it closes only once. No later home changes its route, its
   totals or anyone else's ride. So the planner can't compare one result with another to find me,
   unless I enter another of their plans.
6. Nobody else can change my home, and it's deleted when I withdraw it, when I leave, or when the
   plan is deleted.
7. With join codes set, nobody joins without one. No code ever makes two accounts, or appears in a
   reply or the log.
8. With approved maps set, no plan is made on any other map.
9. Only served riders hold or wait for a seat, and no trip seats more than it has seats, even if
   bookings race or the server crashes.
10. No seat is empty while someone waits for it, and nobody passes me in a line.
11. A timetable takes away no seat or wait, unless it names that trip in `drop`. A waiting rider may
    still be moved to the trip that they asked for.

## Other rules

### Maps and routes
- A street takes as long to walk either way. `one_way` binds only the shuttle, and `stairs` only riders.
- Corners' names are matched exactly, including case.
- A street that's written from its other end makes a different map, even if it's two-way. The file of
  approved maps is read as strictly as a request, so an unknown field in it stops the start.
- A walk or a route that takes exactly its limit is within it.
- Of the routes that keep the terms and rule 4, more riders served come first, then fewer stops, and
  then the quicker route. Shorter walks don't count.
- Seats play no part in placing stops, so a served rider may find every trip full.
- If no stop can be used, the plan still closes, with no stops and nobody served.

### Riders and seats
- A planner may ride in their own plan, and counts in its totals and in ranking routes.
- A rider who withdraws or leaves while the plan is `closing` may still be counted, but never one who
  did so while it was open.
- A closed plan's quota of riders counts the homes that it has now, and not its `riders`.
- A home, a timetable or a booking whose body has the wrong shape gets 400 before any other refusal, and
  so does a name in both `drop` and `trips`, even a new one. Booking any text that names no trip, even
  an empty one, gets `unknown_trip`.
- `seats_taken` goes by the seats that are held before the change, even if the change itself would
  move some of those riders to another trip.
- A rider with a home can read or delete their booking at any stage, even if they have none.

### Stored data
- A refusal isn't kept for repeats. Another request under an `idempotency-key` that's in use gets
  409 `key_reused`, unless its body has the wrong shape.
- What's deleted may stay in the data folder's files for up to a day. A booking's kept reply has its
  rider's stop and times, and withdrawing the home or deleting the plan doesn't erase it any sooner.
  Nothing is erased while the server is stopped.

### Joining
- A join's code is checked before its name and password, so only someone with a good code can learn
  from a join that a name is taken. A body that has no code as text gets `bad_code` too.
- A used code stays used if it's taken out of the file and put back, or the server runs for a while
  without `JOIN_CODES`. A code that's sent while there's no such setting isn't used up.
- A code's 16 characters are Unicode characters, not bytes. The server doesn't start if the file
  isn't UTF-8, or if `JOIN_CODES` is set but empty.
- One network address may sign up 600 accounts an hour.
