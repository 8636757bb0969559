// What no move can change about a yard.

must not panic

part paths

import ./track { Car, End, Track, length_of }
import ./way { Way }
import ./yard { Move, TrackEnd, Yard }

pub type Layout {
  pub readonly yard: ProofOnly<Yard>,
  // The ends that each end is connected to, by its slot.
  links: List<List<TrackEnd>>,
  // The room that each track would have if every car that can leave it had left.
  pub readonly max_room: List<Int>,
  // Whether each track is open at both ends, and could be emptied.
  pub readonly can_be_crossed: List<Bool>,
}
  claim lists_connections(@links, @yard)
  claim @max_room.size == @yard.tracks.size and @can_be_crossed.size == @yard.tracks.size
  claim every number, track in @yard.tracks { 0 <= @max_room[number] <= track.length }

spec fn lists_connections(links: [List<TrackEnd>], yard: Yard) -> Bool {
  links.size == 2 * yard.tracks.size and every from: TrackEnd {
    every to: TrackEnd {
      if yard.has_track(from.track) {
        links[slot(from)].has(to) == yard.connections.has((from, to))
      }
    }
  }
}

pub fn Layout.new(yard: Yard) -> Layout {
  claim identical(result.yard, yard)

  var links = List.filled(2 * yard.tracks.size, List<TrackEnd>())
  for (from, to) in yard.connections {
    invariant links.size == 2 * yard.tracks.size
    invariant every a: TrackEnd {
      every b: TrackEnd {
        if yard.has_track(a.track) {
          links[slot(a)].has(b) == (yard.connections.has((a, b)) and not _rest.has((a, b)))
        }
      }
    }

    links[slot(from)].push(to)
  }

  var max_room = List<Int>(), can_be_crossed = List<Bool>()
  for number, track in yard.tracks {
    exits = End.all.filter(end => not links[slot(TrackEnd { track: number, end })].is_empty())
    stuck = stuck_length(track, exits)
    max_room.push(track.length - stuck)
    can_be_crossed.push(track.open_ends is :both and stuck == 0)
  }

  Layout { yard: proof_only(yard), links, max_room, can_be_crossed }
}

// Adds up the cars that can't get to any of `exits` without moving a car under repair.
fn stuck_length(track: Track, exits: [End]) -> Int {
  claim 0 <= result <= track.length

  var first = 0, end = track.cars.size
  if exits.has(:west) {
    first = track.cars.find_where(car => car.is_under_repair) else return 0
  }

  if exits.has(:east) {
    end = 1 + (track.cars.find_last_where(car => car.is_under_repair) else return 0)
  }

  length_of(track.cars[first..end])
}

pub fn Layout.links_of(self, at: TrackEnd) -> [TrackEnd] {
  require 0 <= at.track < @max_room.size
  claim every to: TrackEnd { result.has(to) == @yard.connections.has((at, to)) }

  @links[slot(at)]
}

// A slot is a number for a track's end, from 0 up to twice the number of tracks.
fn slot(at: TrackEnd) -> Int {
  require 0 <= at.track <= 1 << 56

  2 * at.track + if at.end is :west { 0 } else { 1 }
}
