# Rail yard car positions

This is a library for a rail yard office's C program. Freight cars can only leave a track at an open
end, so their order matters as much as their place. The library keeps that order, and checks moves
and draft lists of moves. It also plans the moves that dig out a buried car, or make up a train.

## Dig out a car

Build the library, which takes about 12 seconds:

    stet build --lib c railyard.stet -o dist/c

Save this as example.c. It asks for car 2, which stands behind cars 3 and 4.

```c
#include <stdio.h>
#include <stdlib.h>
#include "railyard.h"

static void insist(bool is_ok) { if (!is_ok) exit(1); }

int main(void) {
  railyard_Yard yard;
  railyard_Yard_new(&yard);

  // Track 0 is 100 long. Tracks 1 to 3 are 300 long, and their east ends lead to its west end.
  railyard_TrackEnd lead = {0, railyard_End_west};
  insist(railyard_Yard_add_track(&yard, 100, railyard_OpenEnds_west).kind == railyard_IntOrRefusal_ok);
  for (int track = 1; track <= 3; track++) {
    railyard_TrackEnd end = {track, railyard_End_east};
    insist(railyard_Yard_add_track(&yard, 300, railyard_OpenEnds_east).kind == railyard_IntOrRefusal_ok);
    insist(railyard_Yard_connect(&yard, &end, &lead).kind == railyard_NothingOrRefusal_ok);
  }

  railyard_TrackEnd home = {1, railyard_End_east}, to = {2, railyard_End_east};
  for (int id = 1; id <= 4; id++) {
    railyard_Car car = {.id = id, .length = 50};
    insist(railyard_Yard_add_car(&yard, &home, &car).kind == railyard_NothingOrRefusal_ok);
  }

  railyard_PlanOrNoPlan plan = railyard_plan_dig(&yard, 2, &to, railyard_usual_max_positions);
  insist(plan.kind == railyard_PlanOrNoPlan_ok);
  for (size_t i = 0; i < plan.ok.moves.size; i++) {
    railyard_Move move = plan.ok.moves.data[i];
    printf("Take %d from track %d to track %d.\n", (int)move.count, (int)move.from.track, (int)move.to.track);
  }

  railyard_drop_Plan(&plan.ok);
  railyard_drop_Yard(&yard);
}
```

Then compile it and run it:

    cc -O2 -iquote dist/c example.c dist/c/railyard_rt.c dist/c/librailyard.a -pthread -o dist/example
    dist/example

```text
Take 2 from track 1 to track 0.
Take 2 from track 0 to track 3.
Take 1 from track 1 to track 0.
Take 1 from track 0 to track 2.
```

[The demo](hosts/c/demo.c) is a larger program to start from, and compiles in the same way. Given a
car such as `102`, or the word `train`, it prints a diagram and a radio log for
[that car](hosts/c/demo.txt) or for [a train](hosts/c/demo_train.txt).
`sh test/hosts.sh` runs the example, the demo and the tests in C.

To ship the library, use `stet release railyard.stet --lib c -o dist/c`. That also runs the proofs
and the tests, and **takes about three minutes the first time.**

## The yard

- A **track** has a length, and a west and an east end, of which one or both are open. A **car** has
  your id for it, and a length in the same unit.
- A **connection** joins open ends of two tracks, both ways. No car stands on one, so a run-around or
  a turning loop is a track of its own.
- A **lead** is a track that cars are pulled onto, on their way between others. A **ladder** is a row
  of connections from one end of a lead to one end of each of its **body tracks,** which are where
  cars are kept. A **running track** is one that cars cross to reach another part of the yard.
- A **string** is some cars that stand together, and a **cut** is a string that's moved as one.
- A **move** takes the `count` cars nearest to one end over a connection, and shoves them in at the
  other. The first car out goes in deepest, so a string is reversed where east meets east or west
  meets west. Going from one track to another by way of a lead is two moves, a pull and a shove.
- A car that's **under repair** can't be taken. Its track is under repair too, even if it's a lead or
  a running track, and no move sets cars on it at either end. Such a move is refused with
  `car_under_repair` and such a car. Cars may still be pulled off as far as that car, and clearing
  the track's last mark lets moves in again. Any other car or track is **sound.**
- An **arrival** isn't a move, since `Yard_add_car` is how the office enters the yard as it stands.
  So it may be set right against a car under repair.
- A **correction** replaces the length of a car or a track at once, and isn't a move either. It works
  for a car that's buried or under repair, and for a track with cars on it. If a track's cars would
  then be longer than the track, it's refused with `overfills` and that track. So first move a car
  off, or correct the other length that's wrong.

## The calls

Each name begins with `railyard_`, and dist/c/railyard.h has the details.

| To | Call |
|-|-|
| Describe the yard | `Yard_new`, `Yard_add_track`, `Yard_connect` |
| Record arrivals, departures and repairs | `Yard_add_car`, `Yard_remove_car`, `Yard_set_under_repair` |
| Correct a length | `Yard_correct_car_length`, `Yard_correct_track_length` |
| Draw the diagram | `Yard_track_count`, `Yard_cars_on`, `Yard_room_on`, `Yard_locate` |
| Check or make a move | `Yard_check_move`, `Yard_make_move` |
| Try a list on a copy, or make all of it or none | `Yard_try_moves`, `Yard_make_moves` |
| See what's in front of a car | `Yard_cars_to_pull` |
| Get moves that bring a car to an open end | `plan_dig` |
| Get moves that make up a train at an open end | `plan_train` |

Test each result's `kind`. Free yards, plans and lists with `drop_Yard`, `drop_Plan`,
`drop_TrainPlan` and `drop_CarList`. Nothing else may use a yard while a call changes it. An invalid
enum value or a lack of memory aborts the process, unless the call is inside `railyard_TRY`.

## Plans

`plan_dig` takes a car and the open end where it's wanted, whose track is the **destination.** The
car is **dug out** when it stands first at that end.

`plan_train` takes several cars, each with a **block** number. The train is **made up** when its cars
are the first at that end, with the lower blocks nearer to it. Any order will do within a block, and
other cars may stand behind. No move is from or to a track that you say is **left alone,** so name
the tracks of trains that are made up already.

A plan has the moves, the other cars that they leave **parked** on other tracks, and usually
**put-back moves,** which return those cars. A train's plan also lists its cars as they'll stand from
that end. If there's no plan, the call says why:

| Answer | What it means |
|-|-|
| `refused` | The request has a fault, which the answer names. |
| `no_route` | Connections, lengths, repairs or tracks left alone keep a car from that end. This is final. |
| `no_room` | There's no plan for another reason. This is final too. |
| `gave_up` | The search reached the `max_positions` that you passed, and there may still be a plan. That happens mostly in a large yard that's all but full. |

## A plan's limits

These hold for a train too, since each of its cuts is dug out as a single car would be.

- **A plan is for the yard as it stood, so ask again after any change,** even a correction. Its moves
  give counts and not ids, so an old plan may still be accepted, and take the wrong cars.
- **A plan may take every car off the destination,** to come in by its other end, and may then have
  no put-back moves.
- A plan is short in a yard with room to spare, but not always the shortest. In a crowded one it can
  be far longer than it need be.
- A track is cleared from the end that looks quicker, so over the lead that takes its cars whole if
  only one does. But the cars ahead of the chosen one leave by the end that it does, which takes many
  moves if that has to be over a short lead.
- A car that's too long for every track that it could leave by never moves, and no other passes it.
  Plans go around it, and a car that it shuts in gets `no_room`.
- A sound car that's wanted on a track under repair, and stands on another, gets `no_route`. One that
  stands there can be uncovered or fetched. If other cars have to come off, they can't return, so the
  plan has no put-back moves.
- If a string has no place to wait whole, or a loop turns it the wrong way round, the whole train is
  planned car by car. So is one that takes a search, which seldom finds a plan in a large yard.

### What needs no search

The planner works as a crew would, and only searches if that gets stuck. It needs no search to move
on the cars of running tracks or leads that cut off the free room, however many there are in a row.

A **half-empty ladder yard** has a ladder at one end or at both, each with one or more leads. Ten or
more of its body tracks are sound, at most half full and not left alone, and they're all connected to
the rest. There, apart from the shapes in the next section, you get a plan or a final answer with no
search for:

- any car, at any open end;
- any train on a sound body track, even if its cars have to be sorted beyond that track;
- any train on an empty lead, even one that it fills exactly, if an empty body track on that lead
  would hold it too.

Two more things hold there, outside those shapes, if a train's destination is an empty body track:

- No other car is left on it. One passes over it only if no other way to the room is found, and then
  the plan may have no put-back moves.
- A string of one block arrives as one cut, and so does a string of whole blocks in the right order.
  It's only split if it's too long for a lead on its way or for every track between the ladders, or
  if its own ladder has too little room to uncover it whole.

### What may need a search

Even a half-empty ladder yard may need a search, and so get `gave_up`, in these rarer shapes:

- The room that the cars in the way can get to is too small for them. That can be so if one track
  is far longer than the others, if their ladder has few tracks and no way to the other, or if the
  way there is too short for some of them.
- Other cars have to be parked on a train's destination, as when that's the only sound track on a
  lead under repair.
- A car of the train stands on the destination, and so does a car that can never leave it.
- Cars have to come off a lead under repair, and the sound leads are too short for some of the
  yard's cars.
- A train is wanted on a lead that has cars on it, or that no empty body track would stand in for,
  mostly if it all but fills the lead.
- A train has another car among its own on a track under repair. It takes a search to rule that out.

Any roomy yard may need one where its room is hard to use:

- The room is on the car's own route, or all in one line of tracks, with no good place to set the car
  aside while others pass it.
- Every way to the room is too short for some of the cars, and those cars fit in few places.
- Every way to the room is over a track under repair, which can't be cleared.

### Time and memory

`max_positions` isn't a limit on time or on memory. **A search's time grows with the yard and with
the train's length, and can be minutes at `usual_max_positions`. Its memory grows with the limit.**
These searches gave up, in yards of 100 tracks:

| Request | Yard | Limit | Took |
|-|-|-|-|
| One car | Full, 60 cars a track | Usual | 0.3 s |
| One car | Nearly enough room, 60 cars a track | Usual | 4 s |
| One car | Full, 60 cars a track | 1,000,000 | 49 s, and about 500 MB |
| A train of 15 or 150, stuck at its first car | Full, 60 cars a track | Usual | 6 to 10 s |
| A train of 40 that fills the lead | Nearly full, 30 cars a track | Usual | 63 s |
| A train of 100 that fills the lead | Nearly full, 30 cars a track | Usual | 91 s |
| A train of 100 that fills the lead, and fits no body track | Half full, 30 cars a track | Usual | 148 s |

With no search too, the time grows with the train's length. These had room to spare:

| Train | From 100 tracks of 60 cars | From 2,000 tracks of 500 |
|-|-|-|
| 150 cars, on one ladder | 0.05 s | 11 s |
| 150 cars, with a ladder at each end, and so more ways to try | 0.8 s | Two minutes |
| 30 cars that had to be sorted beyond the destination | 0.1 s | 23 s |

## What's proved

These are proved for every yard and every `Yard_` call:

- Every car is on exactly one track, and no move adds or loses one.
- No track holds more than its length.
- A move keeps the cars of its two tracks in the same order along the rails, and leaves the other
  tracks alone.
- No move, list or departure takes a car that's under repair. No move or list sets cars on a track
  under repair, even in passing.
- A move is accepted exactly when it joins connected open ends, goes to a sound track, and takes one
  or more cars that are there, are sound and fit. A list does just what its moves would do one by one.
- Only `Yard_connect` changes the connections, and no call changes a track's open ends.
- A correction is accepted exactly when the car or track exists, the length is above 0, and the
  track's cars still fit on it. It changes that one length and nothing else, and no other call
  changes a length. The free room, arrivals and moves go by the lengths as they now stand.
- A refused call changes nothing. Its reason is true, and the track, car or move that it names is at
  fault. If several things are wrong, it may name any of them.
- None of these calls panics.

These are proved of `plan_dig` and `plan_train`, for every yard and every request:

- A plan's moves can be carried out as written. They leave the car dug out, or the train made up in
  the order that the plan gives.
- If it has put-back moves, those can be carried out next. They return every other car to its track
  and its order there. The car or the train is still first at that end, in the same order.
- Neither list sets cars on a track under repair, has a move from or to a track that's left alone, or
  has two moves in a row over the same connection, in either direction.
- Its list of parked cars has just the other cars that end up on another track, and says truly where
  each came from and where it's left.
- After `no_route` or `no_room`, no list of moves that keeps off the tracks left alone would meet the
  request. A refusal's reason is true, and after one from `plan_dig`, no list would dig out the car.
- The call never panics, and always comes to an end.

Put-back moves and a train's moves are **checked on every call.** They're tried on a copy of the
yard, and are only offered if they work there, which is why their proofs hold. C's enum values are
checked on every call too.

The proofs are about the Stet source. They suppose that memory doesn't run out, and that C keeps to
the rules at the top of railyard.h. They don't say that a plan is found whenever there is one, so a
planner that always said `gave_up` would meet them. Nor do they say whether you get `no_route` or
`no_room`, how long a call takes, how long a plan is, or when it has put-back moves.

## What's only tested

These are tested against a plain model, in small random yards with odd connections, in full-sized
ones with a ladder at each end, and in ones that branch:

- All of "What needs no search" is tested, with leads that are short, doubled, under repair or left
  alone, with short body tracks, and with the room on either ladder. That no other car passes over
  the destination is only tested where each ladder has room of its own.
- A small yard with no limit never gets `gave_up`. A train of one car needs no search there if
  digging out that car needs none.
- In a branching yard, any car gets to any open end with no search, however full the tracks between
  are. Those yards have empty tracks, in fans of three, that would hold all the cars twice, and a way
  to each that's long enough for any car and has none under repair.
- With room to spare, a plan from one track to another on the same ladder is no longer than a
  crew's, and parks nothing on the destination. In small crowded yards, only the total length of many
  plans is tested.
- With one short or busy lead, a car's plan across the yard is no longer than a crew's, whichever
  end is called west.
- `no_route` is told from `no_room` as above, also for a car that's wanted on a track under repair.
- A small yard whose lengths were corrected gets the same plans as one that's entered afresh.
- The parked cars are listed once each, by track and from west to east.
- Put-back moves are offered whenever no other car comes or goes on the destination, or comes off a
  track under repair.
- A train with a fault is refused, and one that's made up needs no moves.
- Over many trains in exact order, of 2 to 30 cars, plans take fewer moves than digging out the cars
  one at a time with nothing put back. A single plan may take more.

The scripts in test/ test the C side, in yards of up to a million cars.
