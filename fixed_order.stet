// Tells, with no search, that a train can't be made up because its cars can never change places.

must not panic

part proofs/no_passing

import ./train { Train, blocks_tell_all, is_made_up, makes_up }
import ./yard { Move, TrackEnd, Yard, leads_to, moved, part_way, replay_keeps_layout, replayed }

// Says that no list of moves makes the train up, if that's plain from the destination's
// connections.
pub fn is_out_of_order_for_good(yard: Yard, train: Train) -> Bool {
  proved require yard.is_open(train.to) and not is_made_up(yard, train.cars, train.to)
  claim if result {
    every moves: List<Move> { not makes_up(yard, moves, train.cars, train.to) }
  }

  to = train.to
  if not yard.connections.any(((from, _)) => from.track == to.track) {
    prove every moves: List<Move> { not makes_up(yard, moves, train.cars, to) } by {
      unconnected_track_stays(yard, moves, to)
    }

    return true
  }

  line = Line { front: feeder_of(yard, to), to, back: feeder_of(yard, to.far_end()) }
  if not line.is_shut(yard) { return false }

  // Look for two of the train's cars that stand the wrong way round.
  ids = line.ids_in(yard)
  var last: (Int, Int)? = none
  for index, id in ids {
    invariant if last is some(pair) { train.blocks.get(pair.0) == pair.1 }

    block = train.blocks.get(id) else continue
    if last is some((ahead, ahead_block)) and ahead_block > block {
      if ids[..index].has(id) or ids[index..].has(ahead) { return false }
      prove every moves: List<Move> { not makes_up(yard, moves, train.cars, to) } by {
        wrong_order_is_final(line, yard, train, id, ahead, moves)
      }

      return true
    }

    last = (id, block)
  }

  false
}

// The destination, and the track whose cars can be shoved in at each of its ends, if any can.
data Line { front: TrackEnd?, to: TrackEnd, back: TrackEnd? }

fn feeder_of(yard: Yard, at: TrackEnd) -> TrackEnd? {
  proved require yard.has_track(at.track)
  claim if result is some(from) { yard.has_link(from, at) }

  if yard.tracks[at.track].repairs > 0 { return none }
  for (from, to) in yard.connections {
    if to == at { return from }
  }

  none
}

// Says that cars can only move along the line toward the destination, or leave it for good. That's
// so if the destination is under repair, or the only tracks that feed it are.
fn Line.is_shut(self, yard: Yard) -> Bool {
  proved require @front?.track != @to.track and @back?.track != @to.track
  claim if result { @is_shut_in(yard) }

  if @front is some(front) and front.track == @back?.track { return false }
  yard.connections.all(((from, to)) => {
    not @has(to.track)
      or yard.tracks[to.track].repairs > 0
      or (from == @front and to == @to)
      or (from == @back and to == @to.far_end())
  })
}

fn Line.has(self, track: Int) -> Bool {
  track == @to.track or track == @front?.track or track == @back?.track
}

// Lists the line's cars from its front to its back.
fn Line.ids_in(self, yard: Yard) -> List<Int> {
  claim result == @ids(yard)

  ids_from(yard, @front).reversed() + ids_from(yard, @to) + ids_from(yard, @back)
}

fn ids_from(yard: Yard, end: TrackEnd?) -> List<Int> {
  claim result == ids_seen(yard, end)

  at = end else return []
  track = yard.tracks.get(at.track) else return []
  List.filled_by(track.cars.size, depth => track.car_at(at.end, depth).id)
}
