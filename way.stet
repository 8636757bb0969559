// What it takes for a string of cars to get from one end to another. This is all for proofs.

import ./yard { Move, TrackEnd, Yard, leads_to, moved, replay_goes_on, replayed }

// A string that stands first at `start` makes `moves`, and then stands first at `goal`. Its stops
// are numbered from 0, and each move follows the stop that has the same number.
pub spec data Way { start: TrackEnd, moves: List<Move>, goal: TrackEnd }

pub spec fn Way.arrival(self, stop: Int) -> TrackEnd {
  if 0 < stop <= @moves.size { @moves[stop - 1].to } else { @start }
}

pub spec fn Way.departure(self, stop: Int) -> TrackEnd {
  if 0 <= stop < @moves.size { @moves[stop].from } else { @goal }
}

// Whether the string leaves a stop by the other end than the one where it came in.
pub spec fn Way.crosses(self, stop: Int) -> Bool { @arrival(stop) != @departure(stop) }

// Says that each move takes `count` cars over a connection, from the track where they then are.
pub spec fn Way.is_unbroken(self, yard: Yard, count: Int) -> Bool {
  (every move in @moves {
    move.count == count and yard.connections.has((move.from, move.to))
  }) and every stop in 0..=@moves.size { @arrival(stop).track == @departure(stop).track }
}
