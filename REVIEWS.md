# Reviews

## 2027-01-09, at d96f66f

I found one small bug, and no lost data, panic, or wrong route, ride or seat. The first question for
the owner, below, matters more than the bug.

### What I tried, on the built server
- 600 drawn maps with about 60,000 bookings, late homes, withdrawals and timetables, and some kills.
  Routes, walks, times, seats and places all matched a model of my own.
- 888 drawn towns against the best of all routes. 28 served fewer than it, at worst 31 against 34.
- Strangers, repeats, quotas, odd ids, times, numbers and trip names, a codes file from Windows, and
  eight joins with one code.
- The largest map as a grid, as one long road and as 99,501 corners, each with 1,000 riders. Homes raced
  with bookings, and the server was killed or stopped while closing.
- A second server on the same data, and a data file cut short. It refused to start both times.
- A rush to book on the largest map. With 128 callers at once, all were answered. With 300, the library
  held off a quarter with 504, and none of those was booked.

### Bug: a booking's repeat isn't answered once its rider withdraws
- **Input.** In TICKET.md's plan, ann books early with an `idempotency-key`, and gets 200 and a seat
  from b. She withdraws her home, and sends the same booking with the same key.
- **Right answer.** The first reply. NOTES.md says that it "is kept for a day to answer its repeats,
  even if the rider withdraws".
- **What it did.** It answered 404 `not_found`. After a change to a and 399 s, which no stop serves,
  it answered 409 `not_served`. Once she gave e and 30 s, the repeat got the first reply again, with
  its seat from b, though her booking was `{}`. Nothing wrong was saved.

### For the owner to decide
Each of these follows the rules as they're written, but could hurt a rider.

1. **A planner alone can make the route list every rider's corner.** Take 32 corners, and add a possible
   stop for each pair, such as `c1+c9`, which is 300 s on foot from those two and 30 s by road from
   work. The terms are 12 stops, 60 minutes and a minimum of 2. With `JOIN_CODES` set, 24 honest riders
   at different corners gave limits of 300 to 899 s. The route was `c0+c1`, `c2+c4`, `c5+c7` and so on,
   which named exactly their 24 corners, though not whose each was. Nobody conspired, and the planner
   gave no home. Rule 4 holds, yet SPEC.md says that no home corner is ever shown to the planner.
   Should someone else have to approve a map?
2. **A slip in a late home costs a seat, with no warning** (the open question in NOTES.md). bo held
   early's only seat, and cy waited. He gave a and 399 s, and then his old home again, and got 204 both
   times. cy had his seat, and booking again put him in the line.
3. **A slip in a trip's name empties it.** The planner sent `Early` for `early`, got 200, and put the
   name back. Its seats and line were gone for good.
4. **A planner who deletes their account deletes the running shuttle.** Its riders' bookings then get
   404, and there's no way to hand a plan over first.
5. **Two riders who wait for each other's full trips both go on waiting,** though both could move.
6. **A member of many huge plans can't leave in one call.** With a seat in each of 14 plans, where all
   10,000 riders waited for the next trip, `DELETE /me` ran for 14 s and got 413 `over_memory`. With 13
   it worked, in 18 s. Withdrawing homes first works, as README.md says. It's unlikely in real use.

## 2027-01-09, at 34027b3

A second review, of what the one above didn't try. I found no new bug. The code is unchanged, so its
bug and its six questions still stand.

### What I tried, on the built server
- Data from four older builds (4512718, 32a9585, 2b07015 and 68530c5), singly and in turn, each killed
  just after a large plan was told to close. Routes, rides, bookings and logins were kept, closings
  finished, and old plans took timetables and late homes. A build from before timetables refused the
  newer data, and left it whole.
- 400 drawn towns with one-way streets, stairs and a planner who rides, 240 of them with routes of 9 to
  12 stops. By my own model, every order was the quickest, every total and minimum was right, and no
  single change of a stop was better.
- Full plans of 10,000 riders on a long road, a star and two dense maps, which closed in 1 to 13 s. The
  star took longest. A road of over 2^32 seconds. Twelve kills in a row during one closing.
- Deleting a plan, its trips or its planner, with 10,000 seats and 10,000 waits. Each took under a second.
- Memory filled with maps, and a limit on the size of files. Writes were refused, and no accepted plan was
  missing after a kill. With memory full, riders could still cancel, withdraw and leave.
- A data folder behind a link, which worked; with a flipped bit, which stopped the start; and replaced
  while in use, which got 503.
- Misspelled, repeated and null fields, broken Unicode, NUL in trip names, and maps far over the limits.
  One `idempotency-key` from several callers and several times at once, a race for the quota of plans,
  and a name that's taken again after its member leaves. No corner or plan id reached the log, and no
  code, password or token reached the log or the data folder.
- In scenario tests that I didn't commit, 40 days with the server down, 400 idle days, and erasure. A
  deleted plan left the files within 5 hours, even with restarts. But after a booking with an
  `idempotency-key`, its stop's name stayed for 30 to 35 hours. That fits NOTES.md only if the day
  for the reply and the day for the files are added up.

### For the owner to decide
Each of these follows the rules as they're written, but could hurt a rider.

1. **The search can leave a third of the riders unserved when a route would serve them all.** Take six
   villages. In each, the possible stops west, mid and east are in a line, 300 s apart on foot and 30 s by
   road, and mid is 120 s by road from work. At west, and again at east, three riders walk 300 s and two
   walk 100 s. The terms are 12 stops, 60 minutes and the default minimum of 3. The route had west and
   east in one village and mid in the other five, and served 40 of 60, with 5 stops and 36 minutes to
   spare. With the mids left off the list of possible stops, it served all 60, in 2,010 s. Two villages
   show it too, with 16 of 20. README.md doesn't promise the best route, but nothing warns the planner,
   and a plan closes only once. Should the search also try two stops in place of one?
2. **Nobody but its rider can free one seat.** ann took the only seat, and didn't sign in for 400 days. She
   still had it, and bo had to wait. Someone who leaves the employer keeps their seat in that way. So does
   someone who forgets their password, who can't withdraw their home either, since there's no reset. The
   planner can only drop the whole trip, with everyone's seats and places. And without `JOIN_CODES`, two
   new accounts with the plan's id gave a stop as their home and took both seats of a trip, ahead of a
   real rider. Should seats lapse, or should whoever runs the server be able to remove a member?
3. **A walk doesn't say which of two streets to take.** a and b are joined by stairs of 60 s and a ramp of
   200 s. A rider who avoids stairs and one who doesn't were both sent by `["a","b"]`. Only the seconds
   differed, so the first has to read the map to learn that the short way has stairs.
4. **The workplace can take a stop from those who need one.** On TICKET.md's map with w as a possible stop
   too, and terms of 1 stop and a minimum of 2, three riders live at w and two at b, and all walk 0 s. The
   route was w alone, in 0 s, and "served" the three. The two at b got no ride. Should a map that lists
   the workplace as a stop be refused?
