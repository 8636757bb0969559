# Rail yard car positions

A library for a yard office's C program. It keeps the order of the cars on each track, checks moves
and draft move lists, and proposes pulls and parking places to dig out a buried car, or to make up a
train in block order.

## Build it and run the demo

    stet release railyard.stet --lib c -o dist/c
    cc -O2 -iquote dist/c hosts/c/demo.c dist/c/railyard_rt.c dist/c/librailyard.a -pthread -o dist/demo
    dist/demo 102
    dist/demo train

[The demo](hosts/c/demo.c) builds a yard, digs out a car and prints
[the diagram and the radio log](hosts/c/demo.txt), or does
[the same for a train](hosts/c/demo_train.txt). Start your own program from it.
`sh test/hosts.sh` runs the tests in C.

## The model

- A **track** has a length, and a west and an east end, of which one or both are open. A **car** has
  your id for it, and a length in the same unit.
- A **connection** joins open ends of two tracks, both ways. No car stands on one, so a lead, a
  run-around or a turning loop is a track of its own.
- A **move** takes the `count` cars nearest to one end over a connection, and shoves them in at the
  other. The first car out goes in deepest, so a string is reversed where east meets east or west
  meets west. Going from one track to another by way of a lead is two moves, a pull and a shove.
- A **car under repair** can't be taken, and while a track holds one, no move sets cars on that
  track, at either end. That includes leads and running tracks. The move is refused with
  `car_under_repair`, naming such a car. Cars may still be pulled off, as far as the car under
  repair, and clearing the track's last mark lets moves in again.
- **Arrivals aren't held to that rule,** since `Yard_add_car` is how the office enters the yard as it
  stands. So an arrival may be set right against a car under repair.
- A **correction** replaces the length of a car or a track at once, and isn't a move. It works for a
  car that's buried or under repair, and for a track with cars on it. If a track's cars would then
  be longer than the track, it's refused with `overfills` and that track. So first move a car off,
  or correct the other length that's wrong. Ask again for any plan that was made before it.

## The calls

Each name begins with `railyard_`, and dist/c/railyard.h has the details.

| To | Call |
|-|-|
| Describe the yard | `Yard_new`, `Yard_add_track`, `Yard_connect` |
| Record arrivals, departures and repairs | `Yard_add_car`, `Yard_remove_car`, `Yard_set_under_repair` |
| Correct a length | `Yard_correct_car_length`, `Yard_correct_track_length` |
| Draw the diagram | `Yard_track_count`, `Yard_cars_on`, `Yard_room_on`, `Yard_locate` |
| Check or make a move | `Yard_check_move`, `Yard_make_move` |
| Try a list on a copy, or make all of it or none | `Yard_try_moves`, `Yard_make_moves` |
| See what's in front of a car | `Yard_cars_to_pull` |
| Get moves that bring a car to an open end | `plan_dig` |
| Get moves that make up a train at an open end | `plan_train` |

A plan has the moves, where they leave the other cars, and usually moves that put those cars back.
It's short in a yard with room to spare, but not always the shortest, and in a crowded one it can be
far longer than it need be. `no_route` and `no_room` mean that there's no plan. `gave_up` only means
that the search reached the `max_positions` you passed. That happens mostly in a large yard that's all
but full.

- **An old plan isn't refused just because the yard has changed.** Its moves give counts and not
  ids, so they may be accepted and take the wrong cars. Ask again after any change.
- **A plan may take every car off the destination,** to come in by its other end, and may then have
  no put-back moves. That's so for one car and for a train.
- A track that has to be cleared is cleared from the end that looks quicker, so over the lead that
  takes its cars whole if only one does. The cars ahead of the chosen one leave by the end that it
  does, which takes many moves if that has to be over a short lead.
- A car that's too long for every track that it could leave by never moves, and no other passes it.
  Plans go around it, and a car that it shuts in gets `no_room`.

If the free room lies beyond running tracks or leads that have cars on them, the plan moves those
cars on first, however many such tracks there are in a row. That takes no search. A roomy yard can
still need a search, and so get `gave_up`, where its room is hard to use:

- The room is on the car's own route, or all in one line of tracks, with no good place to set the car
  aside while others pass it.
- Every way to the room is too short for some of the cars, and the places that those cars do fit are
  few.
- Every way to the room is over a track under repair, which can't be cleared.

Plans keep off a track under repair too. A sound car that's wanted there, and stands on another
track, gets `no_route`. One that stands there can be uncovered or fetched, but if other cars have to
come off, they can't return, and so the plan has no put-back moves.

`max_positions` isn't a limit on time or on memory. **A search's time grows with the yard and with
the train's length, and can be minutes at `usual_max_positions`. Its memory grows with the limit.**
These searches gave up, in yards of 100 tracks:

| Request | Yard | Limit | Took |
|-|-|-|-|
| One car | Full, 60 cars a track | Usual | 0.3 s |
| One car | Nearly enough room, 60 cars a track | Usual | 4 s |
| One car | Full, 60 cars a track | 1,000,000 | 49 s, and about 500 MB |
| A train of 15 or 150, stuck at its first car | Full, 60 cars a track | Usual | 6 to 10 s |
| A train of 40 that fills the lead | Nearly full, 30 cars a track | Usual | 63 s |
| A train of 100 that fills the lead | Nearly full, 30 cars a track | Usual | 91 s |
| A train of 100 that fills the lead, and fits no body track | Half full, 30 cars a track | Usual | 148 s |

Test each result's `kind`. Free yards, plans and lists with `drop_Yard`, `drop_Plan`,
`drop_TrainPlan` and `drop_CarList`. Nothing else may use a yard while a call changes it. An invalid
enum value or a lack of memory aborts the process, unless the call is inside `railyard_TRY`.

## Making up a train

`plan_train` takes the train's cars, each with a block number, the open end where it's wanted, any
tracks to leave alone, and `max_positions`. The train is **made up** when its cars are the first at
that end, with the lower blocks nearer to it. Any order will do within a block, and other cars may
stand behind. No move is from or to a track that's **left alone,** so name the tracks of trains that
are made up already.

The plan has the moves, the train's cars as they'll stand from that end, the parked cars, and
usually put-back moves. `no_route` means that connections, lengths, repairs or tracks left alone
keep one of the cars from that end, and `no_room` that there's no plan for another reason. Both are
final.

The limits for one car hold for a train too, since each cut is dug out as a single car would be. If
a string has no place to wait whole, or a loop turns it the wrong way round, the whole train is
planned car by car. So is one that takes a search, which seldom finds a plan in a large yard.

With no search too, the time grows with the train's length. With room to spare on one ladder, a
train of 150 cars took 0.05 s from 100 tracks of 60, and 11 s from 2,000 tracks of 500. With a
ladder at each end there are more ways to try, and those took 0.8 s and two minutes. A train of 30
that had to be sorted beyond the destination took 0.1 s and 23 s.

## What needs no search

A **half-empty ladder yard** has a ladder at one end or at both. Each ladder has one or more leads,
which are connected by one end to one end of each of its body tracks. Ten or more of the body tracks
are sound, at most half full and not left alone, and they're all connected to the rest. There these
requests get a plan or a final answer with no search:

- Any car, at any open end.
- Any train on a sound body track, even if its cars have to be sorted beyond that track.
- Any train on an empty lead, if an empty body track on that lead would hold it too. It may fill the
  lead exactly.

These rarer shapes may still need a search, and so get `gave_up`:

- The room that the cars in the way can get to is too small for them. That can be so if one track
  is far longer than the others, if their ladder has few tracks and no way to the other, or if the
  way there is too short for some of them.
- Other cars have to be parked on a train's destination, as when that's the only sound track on a
  lead under repair.
- A car of the train stands on the destination, and so does a car that can never leave it.
- Cars have to come off a lead under repair, and the sound leads are too short for some of the
  yard's cars.
- A train is wanted on a lead that has cars on it, or that no empty body track would stand in for,
  mostly if it all but fills the lead.

It also takes a search to rule out a train with another car among its own on a track under repair.

Outside those shapes, two more things hold if a train's destination is an empty body track:

- No other car is left on it. One passes over it only if no other way to the room is found, and then
  the plan may have no put-back moves.
- A string of one block arrives as one cut, and so does a string of whole blocks in the right order.
  It's only split if it's too long for a lead on its way or for every track between the ladders, or
  if its own ladder has too little room to uncover it whole.

## What's proved and what's tested

**Proved,** for every yard and every `Yard_` call:

- Every car is on exactly one track, and no move adds or loses one.
- No track holds more than its length.
- A move keeps the cars of its two tracks in the same order along the rails, and leaves the other
  tracks alone.
- No move, list or departure takes a car that's under repair.
- No move or list sets cars on a track that holds a car under repair, even in passing.
- A move is accepted exactly when it joins connected open ends, goes to a track with no car under
  repair, and takes one or more cars that are there, aren't under repair and fit. A list does just
  what its moves would do one by one.
- Only `Yard_connect` changes the connections, and no call changes a track's open ends.
- A correction is accepted exactly when the car or track exists, the length is above 0, and the
  track's cars still fit on it. It changes that one length and nothing else, and no other call
  changes a length. The free room, arrivals and moves go by the lengths as they now stand.
- A refused call changes nothing. Its reason is true, and the track, car or move that it names is at
  fault. If several things are wrong, it may name any of them.
- None of these calls panics.

**Proved** of `plan_dig`, for every yard and every request:

- A plan's moves can be carried out as written, and leave the car first at the chosen end.
- If it has put-back moves, those can be carried out next. They return every other car to its track
  and its order there, and the car is still first at that end.
- Neither list sets cars on a track that holds a car under repair.
- Neither list has two moves in a row over the same connection, in either direction.
- Its list of parked cars has just the other cars that end up on another track, and says truly where
  each came from and where it's left.
- After `no_route`, `no_room` or `refused`, no list of moves would dig out the car. A refusal's
  reason is true.
- It never panics, and always comes to an end.

**Proved** of `plan_train`, for every yard and every request:

- A plan's moves can be carried out as written, and leave the train made up, in the order that the
  plan gives.
- If it has put-back moves, those can be carried out next. They return every car outside the train
  to its track and its order there, and the train is still first at that end, in the same order.
- Neither list has a move from or to a track that's left alone, sets cars on a track that holds a
  car under repair, or has two moves in a row over the same connection.
- Its list of parked cars has just the cars outside the train that end up on another track, and says
  truly where each came from and where it's left.
- After `no_route` or `no_room`, no list of moves that keeps off the tracks left alone would make up
  the train. A refusal's reason is true.
- It never panics, and always comes to an end.

**Where the proofs stop:**

- They're about the Stet source. They suppose that memory doesn't run out, and that C keeps to the
  rules at the top of railyard.h.
- What's proved of a plan holds for the yard as it stood when you asked. Its moves give counts and
  not ids, so after any other change they may still be accepted, and take the wrong cars. Ask again.
- They don't say that a plan is found whenever there is one. A planner that always said `gave_up`
  would meet them.
- They show that `no_route` and `no_room` are final, but not which of the two you get.
- They don't say how long a call takes, how long a plan is, or when it has put-back moves.

**Checked on every call:** C's enum values, put-back moves and a train's moves. Those moves are tried
on a copy of the yard, and are only offered if they work there, which is why their proofs hold.

**Only tested,** against a plain model, on small random yards with odd connections, on full-sized
ones with a ladder at each end, and on ones that branch:

- All that's said under "What needs no search", with leads that are short, doubled, under repair or
  left alone, with short body tracks, and with the room on either ladder. That no other car passes
  over the destination is only tested where each ladder has room of its own.
- A small yard with no limit never gets `gave_up`. A train of one car needs no search there if
  digging out that car needs none.
- In a branching yard, any car gets to any open end with no search, however full the tracks between
  are. Those yards have empty tracks, in fans of three, that would hold all the cars twice, and a way
  to each that's long enough for any car and has none under repair.
- With room to spare, a plan from one track to another on the same ladder is no longer than a
  crew's, and parks nothing on the destination. In small crowded yards, only the total length of many
  plans is tested.
- With one short or busy lead, a car's plan across the yard is no longer than a crew's, whichever
  end is called west.
- A sound car that's wanted on a track under repair, and stands on another, gets `no_route`.
- A small yard whose lengths were corrected gets the same plans as one that's entered afresh.
- The parked cars are listed once each, by track and from west to east.
- Put-back moves are offered whenever no other car comes or goes on the destination track, or comes
  off a track under repair.
- A train with a fault is refused, one that's made up needs no moves, and `no_route` is told from
  `no_room` as above. Its put-back moves and the order of its parked cars are as for one car.
- Over many trains in exact order, of 2 to 30 cars, plans take fewer moves than digging out the cars
  one at a time with nothing put back. A single plan may take more.

The C side is tested by the scripts in test/, in yards of up to a million cars.
