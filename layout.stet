// What no move can change about a yard.

must not panic

part paths, proofs/held_by_layout

import ./held { is_held }
import ./track { Car, End, Track, are_free, has_no_repairs, length_of }
import ./way { Way }
import ./yard {
  Move, TrackEnd, Yard, leads_to, moved, part_way, replay_keeps_cars, replay_keeps_layout,
}

pub type Layout {
  pub readonly yard: ProofOnly<Yard>,
  // The ends that cars can move to from each end, by its slot. None is on a track under repair.
  links: List<List<TrackEnd>>,
  // The room that each track would have with only the cars that the layout holds there.
  pub readonly max_room: List<Int>,
  // The held cars that it was told of. held.stet says how those differ from the ones that it finds.
  pub readonly held_ids: Set<Int>,
  // Whether each track is open at both ends, and has no car under repair and none of those.
  pub readonly can_be_crossed: List<Bool>,
}
  claim lists_connections(@links, @yard)
  claim @max_room.size == @yard.tracks.size and @can_be_crossed.size == @yard.tracks.size
  claim every number, track in @yard.tracks {
    @max_room[number] == track.length - length_held_by_layout(@yard, number)
      and @can_be_crossed[number] == is_passable(track, @held_ids)
  }
  claim every id in @held_ids { is_held(@yard, id) }

spec fn is_passable(track: Track, held_ids: Set<Int>) -> Bool {
  track.open_ends == :both and are_free(track.cars, held_ids)
}

pub spec fn is_exit(yard: Yard, at: TrackEnd) -> Bool {
  any to: TrackEnd { yard.has_link(at, to) }
}

// The length of a track's cars that could never leave it, however long the other tracks were.
pub spec fn length_held_by_layout(yard: Yard, track: Int) -> Int {
  require yard.has_track(track)
  claim 0 <= result <= yard.tracks[track].length - yard.tracks[track].room

  cars_held_by_layout(
    yard.tracks[track].cars,
    is_exit(yard, TrackEnd { track, end: :west }),
    is_exit(yard, TrackEnd { track, end: :east }),
  ).sum(car => car.length)
}

// From each exit, the cars can leave up to the first one that's under repair.
spec fn cars_held_by_layout(cars: [Car], has_west_exit: Bool, has_east_exit: Bool) -> [Car] {
  first = if has_west_exit { cars.find_where(car => car.is_under_repair) else cars.size } else { 0 }
  last = if has_east_exit {
    cars.find_last_where(car => car.is_under_repair) else -1
  } else {
    cars.size - 1
  }

  if first <= last { cars[first..=last] } else { [] }
}

spec fn lists_connections(links: [List<TrackEnd>], yard: Yard) -> Bool {
  links.size == 2 * yard.tracks.size and every from: TrackEnd {
    every to: TrackEnd {
      if yard.has_track(from.track) { links[slot(from)].has(to) == yard.has_link(from, to) }
    }
  }
}

// With no `held_ids`, it supposes that no car is held by its length.
pub fn Layout.new(yard: Yard, take held_ids: Set<Int> = Set()) -> Layout {
  proved require every id in held_ids { is_held(yard, id) }
  claim identical(result.yard, yard) and identical(result.held_ids, old held_ids)

  var links = List.filled(2 * yard.tracks.size, List<TrackEnd>())
  for (from, to) in yard.connections {
    invariant links.size == 2 * yard.tracks.size
    invariant every a: TrackEnd {
      every b: TrackEnd {
        if yard.has_track(a.track) {
          links[slot(a)].has(b) == (yard.has_link(a, b) and not _rest.has((a, b)))
        }
      }
    }

    if yard.tracks[to.track].repairs == 0 { links[slot(from)].push(to) }
  }

  var max_room = List<Int>(), can_be_crossed = List<Bool>()
  for number, track in yard.tracks {
    invariant max_room.size == number and can_be_crossed.size == number
    invariant every done in 0..number {
      max_room[done] == yard.tracks[done].length - length_held_by_layout(yard, done)
        and can_be_crossed[done] == is_passable(yard.tracks[done], held_ids)
    }

    (west, east) = (TrackEnd { track: number, end: :west }, TrackEnd { track: number, end: :east })
    (west_links, east_links) = (links[slot(west)], links[slot(east)])
    prove if west_links.size > 0 { west_links.has(west_links[0]) }
    prove if east_links.size > 0 { east_links.has(east_links[0]) }
    prove is_exit(yard, west) == (west_links.size > 0)
      and is_exit(yard, east) == (east_links.size > 0)
    held = held_length(track, west_links.size > 0, east_links.size > 0)
    prove held == length_held_by_layout(yard, number)
    max_room.push(track.length - held)
    has_held_car = not held_ids.is_empty() and track.cars.any(car => held_ids.has(car.id))
    can_be_crossed.push(track.open_ends is :both and track.repairs == 0 and not has_held_car)
  }

  Layout { yard: proof_only(yard), links, max_room, held_ids, can_be_crossed }
}

// Adds up the cars that can't get to an exit without moving a car under repair.
fn held_length(track: Track, has_west_exit: Bool, has_east_exit: Bool) -> Int {
  claim result
    == cars_held_by_layout(track.cars, has_west_exit, has_east_exit).sum(car => car.length)

  if track.repairs == 0 and (has_west_exit or has_east_exit) { return 0 }

  var first = 0, end = track.cars.size
  if has_west_exit {
    first = track.cars.find_where(car => car.is_under_repair) else return 0
  }

  if has_east_exit {
    end = 1 + (track.cars.find_last_where(car => car.is_under_repair) else return 0)
  }

  length_of(track.cars[first..end])
}

pub fn Layout.links_of(self, at: TrackEnd) -> [TrackEnd] {
  require 0 <= at.track < @max_room.size
  claim every to: TrackEnd { result.has(to) == @yard.has_link(at, to) }

  @links[slot(at)]
}

// Says whether the car that's first at an end can never leave, because no move can start at that
// end and the track can never be emptied by the other.
pub fn Layout.is_blocked_for_good(self, at: TrackEnd, yard: Yard) -> Bool {
  proved require identical(@yard, yard) and yard.has_track(at.track)
  claim result == (not is_exit(yard, at) and length_held_by_layout(yard, at.track) > 0)

  links = @links_of(at)
  prove if links.size > 0 { links.has(links[0]) }
  links.is_empty() and @max_room[at.track] < yard.tracks[at.track].length
}

// A slot is a number for a track's end, from 0 up to twice the number of tracks.
pub fn slot(at: TrackEnd) -> Int {
  require 0 <= at.track <= 1 << 56

  2 * at.track + if at.end is :west { 0 } else { 1 }
}
