# Notes

## Open questions
- **May cars be set on a track that holds a car under repair?** The spec only forbids *taking* such
  a car, so they may. The model knows the order of cars and not their spots, so it counts all of a
  track's free length as usable from either open end, and can't tell if a shove would nudge that car.
- **Does the engine count?** The spec doesn't mention one, so it takes no room, and is assumed to be
  able to get to any open end. To leave room for it, give a lead a shorter length.
- **When is a car dug out?** The caller names an open end, of the car's own track or of another, and
  the car is dug out when it stands first at that end.

## Rules that must always hold
1. Every car is on exactly one track. No move loses a car or makes a second one.
2. Cars never pass through each other. They come and go only at open ends, and change tracks only
   over a connection.
3. No track holds more than its length.
4. A car under repair is never taken off its track.
5. A request that's refused changes nothing, even if it's the last move of a list.
6. Every proposed move list can be carried out as written, and does dig out the car.
7. The library never says that a car can't be dug out when it can.
