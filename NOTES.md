# Notes

## Open questions
- **May cars be set on a track that holds a car under repair?** The spec only forbids *taking* such
  a car, so they may. The model knows the order of cars and not their spots, so it counts all of a
  track's free length as usable from either open end, and can't tell if a shove would nudge that car.
  So a track of 100 with a car of 10 under repair accepts 90 from the west and, once those have left,
  90 from the east. A plan may park cars against such a car even when another track is empty. The
  alternative is to close the track to other cars, or to keep plans off it unless they need it.
- **Does the engine count?** The spec doesn't mention one, so it takes no room, and is assumed to be
  able to get to any open end. To leave room for it, give a lead a shorter length.
- **When is a car dug out?** The caller names an open end, of the car's own track or of another, and
  the car is dug out when it stands first at that end.
- **How short must a plan be?** The spec doesn't say, so the planner takes the first way that works,
  and prefers a shorter plan to one that can be put back. Always finding the shortest would take a
  full search, which only a small yard can afford.
- **How long may the office wait for a plan?** The only limit is `max_positions`, and a large, nearly
  full yard can take seconds to reach the usual one. The alternative is a time limit, which would
  make the answer depend on the machine.

## Rules that must always hold
1. Every car is on exactly one track. No move loses a car or makes a second one.
2. Cars never pass through each other. They come and go only at open ends, and change tracks only
   over a connection.
3. No track holds more than its length.
4. A car under repair is never taken off its track.
5. A request that's refused changes nothing, even if it's the last move of a list.
6. Every proposed move list can be carried out as written, and does dig out the car.
7. The library never says that a car can't be dug out when it can.
8. The reason for a refusal is true, and the track, car or move that it names is at fault.

## Other rules
- A length is a positive whole number, and cars may fill a track exactly. A move takes at least one
  car.
- A car's id is any number that no car in the yard has. It can be used again once that car has left.
- Cars arrive and leave at any open end, connected or not. A car may arrive already under repair.
- A track can't be connected to itself. Connecting two ends again changes nothing. Tracks and
  connections can't be removed.
- A car under repair can be uncovered where it stands, but nothing behind it can be reached from
  that side.
- A plan parks cars on the destination track only if it finds no better place, and may leave them on
  a lead. It never takes a car out of the yard.
- A plan has put-back moves whenever no other car comes or goes on the destination track.
- A plan may move the cars behind the chosen one too, and take it off its track and back, as it must
  to get it to an end of that track that has no connection.
- If several things are wrong with a request, its refusal may name any of them.
- A plan is for the yard as it stood. Its moves give counts and not ids, so ask again after any
  other change.
- A `max_positions` of 0 or less allows no search, only the direct way and a detour, which first
  parks all the cars of the chosen car's track.
