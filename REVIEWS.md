# Reviews

## 2027-01-07, at 6f10238

I called the released library from a throwaway program, which had a model of its own.

- Half a million requests in small yards with odd connections, repairs, tracks left alone, and the
  largest ids, blocks and lengths. A full search agreed with every plan and final answer. The parked
  cars and put-back moves were right too.
- Half a million cars and 150,000 trains in half-empty ladder yards, with short, full, doubled,
  reversing and repaired leads, and short body tracks.
- Times in crowded yards of up to 100 tracks, corrections at their limits, a bad enum and the demo.

I saw no panic, no list that couldn't be carried out, and no false `no_route` or `no_room`.

### Bugs

Cars are listed from west to east, and are 50 long unless it says otherwise. `max_positions` is
`usual_max_positions`, and no track is left alone.

**1. A train that fills the lead takes three minutes to get `gave_up`, in a half-empty yard.**

- Input: track 0, the lead, is 5,000 long and open west. Tracks 1 to 100 are 3,600 long, and the
  empty track 101 is 5,000. All of those are open east, and connected to the lead. Each track t of 1
  to 100 holds cars 100t+1 to 100t+30, of which the first is 50 long and the rest 60. The train is
  those 100 first cars, in one block, wanted at the lead's west end.
- Right: an answer in seconds, and there is a plan. The same train at track 101's east end is
  planned in 0.02 s. After its moves and put-back moves, one more move takes it to the lead.
  README.md warns that this may need a search, but its time for giving up on 100 tracks is 6
  seconds, and the header says that this limit suits someone who is waiting.
- Seen: `gave_up` after 178 s. With the lead and track 101 10 longer, there's a plan in 0.02 s. The
  same yard with 10 tracks of 10 cars, a lead of 300 and a train of 6 gets `gave_up` in 3 s. A train
  of 80 cars for a body track, in a yard of 45 tracks that were 98% full, took 50 s to give up.

**2. One short body track splits a string that fits every lead.**

- Input: lead 0 is 600 long and open east, and lead 1 is 600 long and open west. Tracks 2 to 11 are
  empty and open at both ends, with their west ends connected to lead 0 and their east ends to lead
  1. Track 2 is 100 long, and the others are 1,500. Track 12 is 1,500 long, open west and connected
  to lead 0, and holds cars 1 to 10. Track 13 is 1,500 long, empty, open east and connected to lead
  1. The train is cars 1 to 10, in one block, wanted at track 13's east end.
- Right: one cut, in four moves, by way of lead 0, track 3 and lead 1. README.md says that in such a
  yard "a string of one block arrives as one cut … unless it's too long for a lead on its way".
- Seen: five cuts of two cars, all over track 2, in 20 moves. If the short track is number 3 or 11,
  the plan has the four moves, so it depends on the order in which the tracks were entered.

**3. A train that can't be made up gets `gave_up`, in a half-empty ladder yard with an empty
destination.** README.md says that "there a request needs no search".

- Input A: lead 0 is 80 long and open west. Tracks 1 to 11 are 1,500 long, open east and connected
  to it. Each track t of 1 to 10 holds cars 100t+1 to 100t+10. Car 110 is 89 long, so it can never
  leave. The train is car 109, wanted at track 11's east end.
- Input B: leads 0 and 1 are 600 long and open west. Tracks 2 to 12 are 1,500 long, open east and
  connected to both. Tracks 2 to 11 hold ten cars each. Lead 0 holds cars 1 to 6, and lead 1 holds
  car 9. Cars 6 and 9 are under repair, so no car can move twice. The train is car 4 in block 1 and
  car 5 in block 2, wanted at track 12's east end, where they can only arrive in the wrong order.
- Right: a final answer for each, even with a `max_positions` of 0.
- Seen: `gave_up` for both, which tells the office that there may still be a plan. A still gets it
  with a limit of 200,000, and so does `plan_dig` for car 109. B gets `no_room` at once if lead 1
  isn't connected.

### For the owner to decide

README.md or NOTES.md names each of these gaps. I tried them, and they could hurt a user.

- **An old plan can fetch the wrong car, with no warning.** Take the yard of 3A with a lead of 300
  and every car 50 long, and plan car 105 to track 11's east end. Then let a car arrive on track 1.
  `Yard_make_moves` accepts the plan, and delivers car 106. Should it be refused?
- **An arrival may be set right against a car under repair,** though no move may. Should that only
  be allowed while the yard is first entered?
- **A true length can't always be recorded.** A correction that would overfill a track is refused,
  so the wrong length stays in use. That's the open question in NOTES.md.
- **A train with another car among its own, on a track under repair, gets `gave_up`** in a yard of
  ten half-empty tracks. It can never be made up, but the office is told that there may be a plan.
