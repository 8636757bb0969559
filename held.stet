// A car is *held* if no move can ever take it, because each way off its track is shut. No other car
// can pass it. There are two causes, which the planner uses differently:
//
// - It's held *by the layout* if an end with no way out, or a car under repair, shuts each way.
//   `Layout` finds those cars itself, and takes their length off the room that a track can have.
// - It's held *by length* if some way is shut only by a car that's too long for every track that's
//   connected there. This file finds those, and a `Layout` that's given their ids keeps routes from
//   passing them. A car that only they keep from its end gets `no_room`, and not `no_route`.

must not panic

part proofs/held_cars

import ./track { Car, End }
import ./yard {
  Move, Position, TrackEnd, Yard, has_one_place, leads_to, moved, part_way, replay_keeps_layout,
  replayed,
}

// Says that a car could leave by an end, if it stood first there and the next track were empty.
spec fn can_go(yard: Yard, car: Car, at: TrackEnd) -> Bool {
  not car.is_under_repair and any to: TrackEnd {
    yard.has_link(at, to) and car.length <= yard.tracks[to.track].length
  }
}

spec fn can_all_go(yard: Yard, cars: [Car], at: TrackEnd) -> Bool {
  every car in cars { can_go(yard, car, at) }
}

// Says that a car is among `cars`, and that it and those before it can all go.
spec fn gets_out(yard: Yard, cars: [Car], id: Int, at: TrackEnd) -> Bool {
  any depth, car in cars { car.id == id and can_all_go(yard, cars[..depth + 1], at) }
}

// Says that a car gets out by no end, where it stands `now`.
spec fn stays_held(start: Yard, now: Yard, id: Int) -> Bool {
  every at: TrackEnd { not gets_out(start, now.seen_from(at), id, at) }
}

pub spec fn is_held(yard: Yard, id: Int) -> Bool {
  opaque
  stays_held(yard, yard, id)
}

// For each end of a track, a length that no car can exceed and still leave there.
pub data Limits { west: Int = 0, east: Int = 0 }

pub fn Limits.at(self, end: End) -> Int {
  if end is :west { @west } else { @east }
}

spec fn Limits.are_for(self, yard: Yard, track: Int) -> Bool {
  every from: TrackEnd {
    every to: TrackEnd {
      if from.track == track and yard.has_link(from, to) {
        yard.tracks[to.track].length <= @at(from.end)
      }
    }
  }
}

// Each limit is the length of the longest track that's connected at that end, or 0 if there's none.
// A track under repair takes no cars, so it's usually left out, which gives tighter limits.
pub fn limits_in(yard: Yard, counts_repair_tracks: Bool = false) -> List<Limits> {
  claim result.size == yard.tracks.size
  claim every track, limits in result { limits.are_for(yard, track) }

  var limits = List.filled(yard.tracks.size, Limits {})
  for (from, to) in yard.connections {
    invariant every a: TrackEnd {
      every b: TrackEnd {
        if yard.has_link(a, b) and not _rest.has((a, b)) {
          yard.tracks[b.track].length <= limits[a.track].at(a.end)
        }
      }
    }

    target = yard.tracks[to.track]
    if target.repairs > 0 and not counts_repair_tracks { continue }
    edit own = limits[from.track]
    if from.end is :west {
      own.west = max(own.west, target.length)
    } else {
      own.east = max(own.east, target.length)
    }
  }

  limits
}

fn held_among(yard: Yard, track: Int, limits: Limits) -> [Car] {
  proved require yard.has_track(track) and limits.are_for(yard, track)
  claim every car in result { yard.tracks[track].cars.has(car) and is_held(yard, car.id) }

  cars = yard.tracks[track].cars
  first = cars.find_where(car => car.is_under_repair or car.length > limits.west) else return []
  last = cars.find_last_where(car => car.is_under_repair or car.length > limits.east) else return []
  if first > last { return [] }
  prove every index in first..=last { is_held(yard, cars[index].id) } by {
    held_between(yard, track, first, index, last)
  }

  cars[first..=last]
}

// Returns the ids of the outermost held cars, on each track where a car's length holds them. Those
// are enough to keep a route from the rest.
pub fn ids_held_by_length(yard: Yard) -> Set<Int> {
  claim every id in result { is_held(yard, id) }

  var held_ids = Set<Int>()
  for track, limits in limits_in(yard) {
    held = held_among(yard, track, limits)
    (west, east) = (held.first() else continue, held.last() else continue)
    if (limits.west > 0 and not west.is_under_repair)
        or (limits.east > 0 and not east.is_under_repair) {
      held_ids.add(west.id)
      held_ids.add(east.id)
    }
  }

  held_ids
}

// Returns a track's held cars, from west to east.
pub fn held_on(yard: Yard, track: Int) -> [Car] {
  proved require yard.has_track(track)
  claim every car in result { yard.tracks[track].cars.has(car) and is_held(yard, car.id) }

  held_among(yard, track, limits_in(yard)[track])
}

// Says whether a track is too short for both `cars` and the ones that are held there.
pub fn is_too_full_for(yard: Yard, track: Int, cars: [Car]) -> Bool {
  proved require yard.has_track(track)
  claim if result {
    every moves: List<Move> { not gathers(yard, moves, cars, track) }
  }

  all = Set.of(cars + held_on(yard, track)).keys()
  if all.sum(car => i128(car.length)) <= yard.tracks[track].length { return false }
  prove every moves: List<Move> { not gathers(yard, moves, cars, track) } by {
    gathered_cars_fit(yard, moves, cars, track, all)
  }

  true
}

// Says that `moves` can be carried out, and leave all of `cars` on one track.
pub spec fn gathers(yard: Yard, moves: [Move], cars: [Car], track: Int) -> Bool {
  replayed(yard, moves) is some(after)
    and after.has_track(track)
    and every car in cars { after.tracks[track].cars.has(car) }
}
