// What it takes for a string of cars to get from one end to another. This is all for proofs.

part proofs/carry

import ./track { Car }
import ./yard { Move, TrackEnd, Yard, leads_to, moved, replay_goes_on, replayed }

// A string that stands first at `start` makes `moves`, and then stands first at `goal`. Its stops
// are numbered from 0, and each move follows the stop that has the same number.
pub spec data Way { start: TrackEnd, moves: List<Move>, goal: TrackEnd }

pub spec fn Way.arrival(self, stop: Int) -> TrackEnd {
  if 0 < stop <= @moves.size { @moves[stop - 1].to } else { @start }
}

pub spec fn Way.departure(self, stop: Int) -> TrackEnd {
  if 0 <= stop < @moves.size { @moves[stop].from } else { @goal }
}

// Whether the string leaves a stop by the other end than the one where it came in.
pub spec fn Way.crosses(self, stop: Int) -> Bool { @arrival(stop) != @departure(stop) }

// Says that each move takes `count` cars over a connection, from the track where they then are.
pub spec fn Way.is_unbroken(self, yard: Yard, count: Int) -> Bool {
  (every move in @moves { move.count == count and yard.has_link(move.from, move.to) })
    and every stop in 0..=@moves.size { @arrival(stop).track == @departure(stop).track }
}

// Says that `count` cars can leave the start, that each track on the way has room for them, and
// that those which they cross are empty.
pub spec fn Way.is_clear(self, yard: Yard, count: Int) -> Bool {
  if count <= 0 or not yard.can_pull(@start, count) { return false }
  length = yard.seen_from(@start)[..count].sum(car => car.length)
  @is_unbroken(yard, count)
    and (every move in @moves {
      move.to.track == @start.track or length <= yard.tracks[move.to.track].room
    })
    and every stop in 0..=@moves.size {
      not @crosses(stop) or yard.seen_from(@arrival(stop)).is_empty()
    }
}

// The cars that are met from `at`, if the `count` cars nearest to `start` are lifted out of the
// yard.
pub spec fn left_behind(yard: Yard, start: TrackEnd, count: Int, at: TrackEnd) -> [Car] {
  require 0 <= count <= yard.seen_from(start).size

  cars = yard.seen_from(at)
  if at == start {
    cars[count..]
  } else if at.track == start.track {
    cars[..cars.size - count]
  } else {
    cars
  }
}

// The yard after a string has gone a way that's clear. Only the string has moved.
pub spec fn Way.outcome(self, yard: Yard, count: Int) -> Yard {
  opaque

  require @is_clear(yard, count)

  spec string = yard.seen_from(@start)[..count]
  spec length = string.sum(car => car.length)
  claim leads_to(yard, @moves, result) and result.has_layout_of(yard)
  claim if count == 1 { result.seen_from(@goal).first() == string[0] }
  claim every at: TrackEnd {
    at == @goal or left_behind(yard, @start, count, at).is_prefix_of(result.seen_from(at))
  }

  claim every number, track in yard.tracks {
    result.tracks[number].room
      == track.room
        + (if number == @start.track { length } else { 0 })
        - (if number == @goal.track { length } else { 0 })
  }

  proof string_reaches_stop(yard, self, count, @moves.size)
  prove @moves[..@moves.size] == @moves
  after = replayed(yard, @moves) else yard
  prove carries(yard, @start, count, @goal, after)
  prove every number, track in yard.tracks {
    after.tracks[number].room
      == track.room
        + (if number == @start.track { length } else { 0 })
        - (if number == @goal.track { length } else { 0 })
  } by {
    string_leaves_room(yard, @start, count, @goal, after, TrackEnd { track: number, end: :west })
  }

  spec far_end = @goal.far_end()
  prove after.seen_from(far_end) == after.seen_from(@goal).reversed()
  prove left_behind(yard, @start, count, far_end)
    == left_behind(yard, @start, count, @goal).reversed()
  prove left_behind(yard, @start, count, far_end).is_prefix_of(after.seen_from(far_end))
  after
}

// Says that `car` is among `cars`, and that those ahead of it add up to `length`.
pub spec fn stands_behind(cars: [Car], car: Car, length: Int) -> Bool {
  any depth, each in cars {
    each == car and cars[..depth].sum(ahead => ahead.length) == length
  }
}
