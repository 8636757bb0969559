# Notes

## Open questions
None.

## Rules that must always hold
1. Every car is on exactly one track. No move loses a car or makes a second one.
2. Cars never pass through each other. They come and go only at open ends, and change tracks only
   over a connection.
3. No track holds more than its length, even after a correction.
4. A car under repair is never taken off its track, and no move sets cars on a track that holds one.
5. A request that's refused changes nothing, even if it's the last move of a list.
6. Every proposed move list, put-back moves included, can be carried out as written, and a plan does
   dig out the car. A train's moves leave it made up, and its put-back moves leave it as it stands.
7. The library never says that a car can't be dug out, or a train made up, when it can.
8. The reason for a refusal is true, and the track, car or move that it names is at fault.
9. No move of a train's plan or of its put-back moves is from or to a track that's left alone.
10. After a length is corrected, every answer goes by the new length.
11. A correction changes that one length and nothing else, and no other call changes a length.
12. In a half-empty ladder yard, every request that README.md says needs no search gets a plan or a
    final answer without one.

## Other rules
- A length is a positive whole number, and cars may fill a track exactly. A move takes at least one
  car.
- The engine takes no room, and can get to any open end. To leave room for it, give a lead a shorter
  length.
- A correction isn't a move. It works for a car that's buried or under repair, and for a track that
  has cars on it. The new length may be the same as the old.
- A correction that would overfill a track is refused with `overfills` and that track.
- A copy of the yard from a draft is a yard of its own, so a correction in one leaves the other as
  it was.
- A car's id is any number that no car in the yard has. It can be used again once that car has left.
- Cars arrive and leave at any open end, connected or not. A car may arrive already under repair.
- A track can't be connected to itself. Connecting two ends again changes nothing. Tracks and
  connections can't be removed.
- A car under repair can be uncovered where it stands, but nothing behind it can be reached from
  that side.
- A car is dug out when it stands first at the open end that the caller names.
- A plan needn't be the shortest, and a shorter plan may win over one that can be put back.
- `max_positions` is the only limit on a search, so that an answer never depends on the machine.
- A lead under repair shuts in the cars that have no other way out, so a request to uncover or fetch
  one gets `no_route`. The lead's own cars can still be set in front of them.
- A plan parks cars on the destination track only if it finds no better place from the end that
  they leave by, and may leave them on a lead. It never takes a car out of the yard.
- A plan that takes other cars off a track under repair has no put-back moves. Any other has them
  whenever no other car comes or goes on the destination track.
- A plan may move the cars behind the chosen one too, and take it off its track and back, as it must
  to get it to an end of that track that has no connection.
- If several things are wrong with a request, its refusal may name any of them.
- A plan is for the yard as it stood. Its moves give counts and not ids, so ask again after any
  other change.
- A plan may move the cars of running tracks and leads that aren't on the chosen car's route, to reach
  the room beyond them. It does that only if it's stuck with the room that's already in reach.
- A `max_positions` of 0 or less allows no search. For one car, that leaves the direct way, a
  detour, which first parks all the cars of the chosen car's track, and clearing the way to more
  room.
- For a train, it also leaves sorting its cars beyond the destination, and making it up on a track
  next to the destination first. Those are only tried if it can't be built up in the usual way.
- A car that's too long for every way off its track gets `no_route`. One that it shuts in, or keeps
  from crossing that track, gets `no_room`.
- A train is made up when its cars are the first ones at the open end that the caller names, with no
  other car among them, and a lower block always nearer that end. Other cars may stand behind it.
- A train's request is refused for no cars, an unknown car or track, a car that's listed twice or is
  under repair, a closed end, or a train longer than the destination. That's so even if it stands
  made up already. Otherwise one that does needs no moves, even on a track that's left alone.
- A train gets `no_route` if connections, track lengths, repairs or tracks left alone keep one of
  its cars from the destination, and `no_room` if there's no plan for any other reason.
- If a train's cars can all get onto the destination, or stand there, but can't come first at the
  wanted end, it's `no_route` if a car under repair stands in front of one of them, or if digging
  out would say `no_route` for each of them. Otherwise it's `no_room`, as for two cars in the wrong
  order on a track that's left alone.
- Where leads differ in length, the one that a string has to fit is the shortest on its way to the
  end where the train is brought in. Of several ways, it's coupled for the one that takes the most.
- A train's plan has put-back moves whenever no car outside the train comes or goes on the
  destination, or comes off a track under repair.
- A train may be brought in by the destination's other end, and its cars may be parked on the way,
  or pass over the destination before they come to stay.
- A string is split if that saves sending other cars over the destination, or emptying it just for
  the string to pass.
- Cars that stand on a train's destination stay there if they fit behind it, or are its rear cars in
  the right order, unless any of it is brought in by the other end. If some have to go and none is
  in the train, they may leave by either end.
