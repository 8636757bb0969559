# Notes

## Open questions
None.

## Rules that must always hold
1. Every car is on exactly one track. No move loses a car or makes a second one.
2. Cars never pass through each other. They come and go only at open ends, and change tracks only
   over a connection.
3. No track holds more than its length, even after a correction.
4. A car under repair is never taken off its track, and no move sets cars on a track that holds one.
5. A request that's refused changes nothing, even if it's the last move of a list.
6. Every proposed move list, put-back moves included, can be carried out as written, and a plan does
   dig out the car. A train's moves leave it made up, and its put-back moves leave it as it stands.
7. The library never says that a car can't be dug out, or a train made up, when it can.
8. The reason for a refusal is true, and the track, car or move that it names is at fault.
9. No move of a train's plan or of its put-back moves is from or to a track that's left alone.
10. After a length is corrected, every answer goes by the new length.
11. A correction changes that one length and nothing else, and no other call changes a length.
12. In a half-empty ladder yard, every request that README.md says needs no search gets a plan or a
    final answer without one.

## Other rules
### The yard
- A length is a positive whole number, and cars may fill a track exactly.
- The engine takes no room, and can get to any open end. To leave room for it, give a lead a shorter
  length.
- A car's id is any number that no car in the yard has. It can be used again once that car has left.
- Cars arrive and leave at any open end, connected or not. A car may arrive already under repair.
- A track can't be connected to itself. Connecting two ends again changes nothing. Tracks and
  connections can't be removed.
- A copy of the yard from a draft is a yard of its own, so a change to one leaves the other as it was.

### Any plan
- A car under repair can be uncovered where it stands, but nothing behind it can be reached from
  that side.
- A plan never takes a car out of the yard, and may leave cars on a lead. It parks them on the
  destination only if it finds no better place from the end that they leave by.
- A plan may move the cars behind the chosen one too, and take it off its track and back, as it must
  to get it to an end of that track that has no connection. It only moves the cars of running tracks
  and leads that aren't on its route if it's stuck with the room that's already in reach.
- A shorter plan may win over one that has put-back moves.
- `max_positions` is the only limit on a search, so that an answer never depends on the machine. At 0
  or less there's no search. For one car, that leaves the direct way, a detour, which first parks all
  the cars of its track, and clearing the way to more room. A train that can't be built up in the
  usual way may also be sorted beyond the destination, or made up on a track next to it first.
- Where README.md leaves it open, this is how `no_route` is told from `no_room`:
  - A car that's too long for every way off its track gets `no_route`. One that it keeps from
    crossing that track gets `no_room`.
  - A car whose only way out is a lead under repair gets `no_route`, even to be uncovered. The lead's
    own cars can still be set in front of it.
  - A train whose cars can all get onto the destination, or stand there, may be unable to come first
    at the wanted end. It gets `no_route` if a car under repair stands in front of one of them, or if
    digging out would say so for each of them. Otherwise it gets `no_room`, as for two cars in the
    wrong order on a track that's left alone.

### A train
- A request is refused for no cars, an unknown car or track, a car that's listed twice or is under
  repair, a closed end, or a train longer than the destination. That's so even if it stands made up
  already. Otherwise one that does needs no moves, even on a track that's left alone.
- A train may be brought in by the destination's other end, and its cars may be parked on the way,
  or pass over the destination before they come to stay.
- A string has to fit the shortest lead on its way to the end where the train is brought in. Of
  several ways, it's coupled for the one that takes the most. It's split if that saves sending other
  cars over the destination, or emptying it just for the string to pass.
- Cars that stand on the destination stay there if they fit behind the train, or are its rear cars in
  the right order, unless any of it is brought in by the other end. If some have to go and none is
  in the train, they may leave by either end.
