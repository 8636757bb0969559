# Reviews

## 2027-01-07, at 6f10238

I called the released library from a throwaway program, which had a model of its own.

- Half a million requests in small yards with odd connections, repairs, tracks left alone, and the
  largest ids, blocks and lengths. A full search agreed with every plan and final answer. The parked
  cars and put-back moves were right too.
- Half a million cars and 150,000 trains in half-empty ladder yards, with short, full, doubled,
  reversing and repaired leads, and short body tracks.
- Times in crowded yards of up to 100 tracks, corrections at their limits, a bad enum and the demo.

I saw no panic, no list that couldn't be carried out, and no false `no_route` or `no_room`.

### Bugs

Cars are listed from west to east, and are 50 long unless it says otherwise. `max_positions` is
`usual_max_positions`, and no track is left alone.

**1. A train that fills the lead takes three minutes to get `gave_up`, in a half-empty yard.**

- Input: track 0, the lead, is 5,000 long and open west. Tracks 1 to 100 are 3,600 long, and the
  empty track 101 is 5,000. All of those are open east, and connected to the lead. Each track t of 1
  to 100 holds cars 100t+1 to 100t+30, of which the first is 50 long and the rest 60. The train is
  those 100 first cars, in one block, wanted at the lead's west end.
- Right: an answer in seconds, and there is a plan. The same train at track 101's east end is
  planned in 0.02 s. After its moves and put-back moves, one more move takes it to the lead.
  README.md warns that this may need a search, but its time for giving up on 100 tracks is 6
  seconds, and the header says that this limit suits someone who is waiting.
- Seen: `gave_up` after 178 s. With the lead and track 101 10 longer, there's a plan in 0.02 s. The
  same yard with 10 tracks of 10 cars, a lead of 300 and a train of 6 gets `gave_up` in 3 s. A train
  of 80 cars for a body track, in a yard of 45 tracks that were 98% full, took 50 s to give up.

**2. One short body track splits a string that fits every lead.**

- Input: lead 0 is 600 long and open east, and lead 1 is 600 long and open west. Tracks 2 to 11 are
  empty and open at both ends, with their west ends connected to lead 0 and their east ends to lead
  1. Track 2 is 100 long, and the others are 1,500. Track 12 is 1,500 long, open west and connected
  to lead 0, and holds cars 1 to 10. Track 13 is 1,500 long, empty, open east and connected to lead
  1. The train is cars 1 to 10, in one block, wanted at track 13's east end.
- Right: one cut, in four moves, by way of lead 0, track 3 and lead 1. README.md says that in such a
  yard "a string of one block arrives as one cut … unless it's too long for a lead on its way".
- Seen: five cuts of two cars, all over track 2, in 20 moves. If the short track is number 3 or 11,
  the plan has the four moves, so it depends on the order in which the tracks were entered.

**3. A train that can't be made up gets `gave_up`, in a half-empty ladder yard with an empty
destination.** README.md says that "there a request needs no search".

- Input A: lead 0 is 80 long and open west. Tracks 1 to 11 are 1,500 long, open east and connected
  to it. Each track t of 1 to 10 holds cars 100t+1 to 100t+10. Car 110 is 89 long, so it can never
  leave. The train is car 109, wanted at track 11's east end.
- Input B: leads 0 and 1 are 600 long and open west. Tracks 2 to 12 are 1,500 long, open east and
  connected to both. Tracks 2 to 11 hold ten cars each. Lead 0 holds cars 1 to 6, and lead 1 holds
  car 9. Cars 6 and 9 are under repair, so no car can move twice. The train is car 4 in block 1 and
  car 5 in block 2, wanted at track 12's east end, where they can only arrive in the wrong order.
- Right: a final answer for each, even with a `max_positions` of 0.
- Seen: `gave_up` for both, which tells the office that there may still be a plan. A still gets it
  with a limit of 200,000, and so does `plan_dig` for car 109. B gets `no_room` at once if lead 1
  isn't connected.

### For the owner to decide

README.md or NOTES.md names each of these gaps. I tried them, and they could hurt a user.

- **An old plan can fetch the wrong car, with no warning.** Take the yard of 3A with a lead of 300
  and every car 50 long, and plan car 105 to track 11's east end. Then let a car arrive on track 1.
  `Yard_make_moves` accepts the plan, and delivers car 106. Should it be refused?
- **An arrival may be set right against a car under repair,** though no move may. Should that only
  be allowed while the yard is first entered?
- **A true length can't always be recorded.** A correction that would overfill a track is refused,
  so the wrong length stays in use. That's the open question in NOTES.md.
- **A train with another car among its own, on a track under repair, gets `gave_up`** in a yard of
  ten half-empty tracks. It can never be made up, but the office is told that there may be a plan.

## 2027-01-07, a second review, at 93bbd80

I called the released library from throwaway programs that replayed plans on a model of their own,
with about four million requests in all. I looked where the review above didn't:

- Cars and trains in branching yards, and in two or three groups of tracks in a row. Crossovers
  between body tracks, and two ladders with few tracks on one, or few between them.
- Trains on a destination that has cars on it, and which of those stay.
- Each request again with west and east swapped, with the tracks renumbered, or with one connection
  fewer, to compare the plans.
- Times in crowded branching yards of up to 100 tracks, and the memory that a search takes.
- From C, four threads on one yard, a copy that outlives its yard, running out of memory inside
  `railyard_TRY`, and leaks.

I saw no panic, no leak, no list that couldn't be carried out, and no put-back moves missing where
they're promised. The three bugs above haven't been fixed, and these are new.

### Bugs

Cars are listed from west to east, and are all 50 long. A track t with n cars holds 100t+1 to
100t+n. `max_positions` is `usual_max_positions`, and no track is left alone.

**1. A train whose cars have to be sorted beyond the destination gets `gave_up`, in a ladder yard
that's mostly empty.**

- Input: lead 0 is 300 long and open east, and lead 1 is 300 long and open west. Tracks 2 to 13 are
  3,000 long. Track 2 is empty and open at both ends, with its west end connected to lead 0 and its
  east end to lead 1. Track 3 is open west, is connected to lead 0, and has 20 cars. Tracks 4 to 13
  are open east, are connected to lead 1, and have 10 cars each. The train is cars 320 down to 301,
  one to a block, wanted at track 2's east end. That's the order in which they already stand.
- Right: a plan, with no search. README.md promises that for such a yard, and NOTES.md lets a
  train's cars "pass over the destination before they come to stay". These 24 moves do it, and move
  no other car: take cuts of 6, 6, 6 and 2 over lead 0, track 2 and lead 1 to tracks 4, 5, 6 and 7,
  and then bring each back to track 2, in that order.
- Seen: `gave_up`, even with a limit of 100,000. One more empty track on lead 0 gives a plan, unless
  it's left alone. A train of car 320 alone gets `gave_up` too, even with 200,000, though `plan_dig`
  takes that car to the same end in 14 moves with no search. There the other cars only have to pass
  over the destination, and README.md only warns of parking them on it.

**2. A plan takes 64 moves where 6 do, in a half-empty yard, depending on which end is called west.**

- Input: lead 0 is 600 long, open east, and has 11 cars. Lead 1 is 1,500 long, open west and empty.
  Tracks 2 to 13 are 3,000 long. Tracks 2 to 11 have 30 cars each and are open at both ends, with
  their west ends connected to lead 0 and their east ends to lead 1. Track 12 is open west, is
  connected to lead 0, and has one car. Track 13 is empty, open east and connected to lead 1. Car
  1201 is wanted at track 13's east end, by `plan_dig` or as a train.
- Right: about 6 moves. Take track 2's 30 cars over lead 1 to track 3, and then run the car through
  track 2. README.md says that a plan is "short in a yard with room to spare", and only warns of
  far longer ones in a crowded yard. The header says that west and east are "just names".
- Seen: 64 moves, and 60 more to put back. Track 2's cars go over lead 0 one at a time, while lead 1
  stands empty. With west and east swapped throughout, the plan has the 6 moves, and 2 to put back.
  If lead 0 is empty and 100 long, it's 34 moves against 6.

**3. A train of three cars has its destination emptied for it, though it fits in front.** This is the
mildest, since NOTES.md allows a train to come in by the other end, and the cars can be put back.

- Input: lead 0 is 600 long and open east, and lead 1 is 600 long and open west. Tracks 2 to 12 are
  3,000 long, have 30 cars each and are open at both ends, with their west ends connected to lead 0
  and their east ends to lead 1. The train is car 230 in block 1, and 229 and 218 in block 2, wanted
  at track 12's east end.
- Right: a short plan, as for bug 2. If track 12's west end isn't connected, the library finds one
  of 6 moves that leaves no car parked, and those moves work in this yard too.
- Seen: 18 moves, and 16 more to put back. All 30 cars come off track 12, and 57 cars are left
  parked. If lead 0 is shortened to 100, the plan has 6 moves again.

### For the owner to decide

README.md or NOTES.md names each of these gaps. I tried them, and they could hurt a user.

- **To save two moves, `plan_dig` may empty the destination and offer no way back.** Take the yard
  of bug 3 with only 10 cars on track 12, which might be a train, and ask for car 228 at its west
  end. The plan has 4 moves, leaves all 10 on track 2, and has no put-back moves. A plan of 6 moves
  leaves them standing and can be put back. Should that one win, or should `plan_dig` take tracks to
  leave alone, as `plan_train` does?
- **Nothing but `max_positions` limits a search's memory.** With 100 full tracks of 60 cars, a limit
  of a million took 49 s and 518 MB. An office that passes a huge limit to get a final answer would
  run out of memory, which aborts its program outside `railyard_TRY`. Should README.md give that
  cost?
