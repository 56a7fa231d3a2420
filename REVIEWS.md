# Reviews

## 2027-01-09, at d96f66f

I found one small bug, and no lost data, panic, or wrong route, ride or seat. The first question for
the owner, below, matters more than the bug.

### What I tried, on the built server
- 600 drawn maps with about 60,000 bookings, late homes, withdrawals and timetables, and some kills.
  Routes, walks, times, seats and places all matched a model of my own.
- 888 drawn towns against the best of all routes. 28 served fewer than it, at worst 31 against 34.
- Strangers, repeats, quotas, odd ids, times, numbers and trip names, a codes file from Windows, and
  eight joins with one code.
- The largest map as a grid, as one long road and as 99,501 corners, each with 1,000 riders. Homes raced
  with bookings, and the server was killed or stopped while closing.
- A second server on the same data, and a data file cut short. It refused to start both times.
- A rush to book on the largest map. With 128 callers at once, all were answered. With 300, the library
  held off a quarter with 504, and none of those was booked.

### Bug: a booking's repeat isn't answered once its rider withdraws
- **Input.** In TICKET.md's plan, ann books early with an `idempotency-key`, and gets 200 and a seat
  from b. She withdraws her home, and sends the same booking with the same key.
- **Right answer.** The first reply. NOTES.md says that it "is kept for a day to answer its repeats,
  even if the rider withdraws".
- **What it did.** It answered 404 `not_found`. After a change to a and 399 s, which no stop serves,
  it answered 409 `not_served`. Once she gave e and 30 s, the repeat got the first reply again, with
  its seat from b, though her booking was `{}`. Nothing wrong was saved.

### For the owner to decide
Each of these follows the rules as they're written, but could hurt a rider.

1. **A planner alone can make the route list every rider's corner.** Take 32 corners, and add a possible
   stop for each pair, such as `c1+c9`, which is 300 s on foot from those two and 30 s by road from
   work. The terms are 12 stops, 60 minutes and a minimum of 2. With `JOIN_CODES` set, 24 honest riders
   at different corners gave limits of 300 to 899 s. The route was `c0+c1`, `c2+c4`, `c5+c7` and so on,
   which named exactly their 24 corners, though not whose each was. Nobody conspired, and the planner
   gave no home. Rule 4 holds, yet SPEC.md says that no home corner is ever shown to the planner.
   Should someone else have to approve a map?
2. **A slip in a late home costs a seat, with no warning** (the open question in NOTES.md). bo held
   early's only seat, and cy waited. He gave a and 399 s, and then his old home again, and got 204 both
   times. cy had his seat, and booking again put him in the line.
3. **A slip in a trip's name empties it.** The planner sent `Early` for `early`, got 200, and put the
   name back. Its seats and line were gone for good.
4. **A planner who deletes their account deletes the running shuttle.** Its riders' bookings then get
   404, and there's no way to hand a plan over first.
5. **Two riders who wait for each other's full trips both go on waiting,** though both could move.
6. **A member of many huge plans can't leave in one call.** With a seat in each of 14 plans, where all
   10,000 riders waited for the next trip, `DELETE /me` ran for 14 s and got 413 `over_memory`. With 13
   it worked, in 18 s. Withdrawing homes first works, as README.md says. It's unlikely in real use.
