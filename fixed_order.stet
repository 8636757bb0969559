// Tells, with no search, that a train can't be made up because its cars can never change places.

must not panic

part proofs/no_passing

import ./train { Train, blocks_tell_all, is_made_up, makes_up }
import ./yard {
  Move, TrackEnd, Yard, leads_to, moved, part_way, replay_keeps_cars, replay_keeps_layout, replayed,
}

// Says that no list of moves makes the train up, if that's plain from the destination's
// connections.
pub fn is_out_of_order_for_good(yard: Yard, train: Train) -> Bool {
  proved require yard.is_open(train.to) and not is_made_up(yard, train.cars, train.to)
  claim if result {
    every moves: List<Move> { not makes_up(yard, moves, train.cars, train.to) }
  }

  to = train.to
  if not yard.connections.any(((from, _)) => from.track == to.track) {
    prove every moves: List<Move> { not makes_up(yard, moves, train.cars, to) } by {
      unconnected_track_stays(yard, moves, to)
    }

    return true
  }

  // Cars can change places if any can come to the destination and go back.
  if yard.connections.any(((from, at)) => {
    at.track == to.track
      and yard.tracks[from.track].repairs == 0
      and yard.tracks[at.track].repairs == 0
  }) {
    return false
  }

  backs = feeders_of(yard, train, to.far_end())
  for front in feeders_of(yard, train, to) {
    for back in backs {
      if has_wrong_order(yard, train, Line { front, to, back }) { return true }
    }
  }

  false
}

// The destination, and at each of its ends one track whose cars can be shoved in there, or none.
data Line { front: TrackEnd?, to: TrackEnd, back: TrackEnd? }

// Lists the ends from which some of the train's cars could be shoved in at `at`, or else just none.
fn feeders_of(yard: Yard, train: Train, at: TrackEnd) -> List<TrackEnd?> {
  proved require yard.has_track(at.track)

  var feeders = List<TrackEnd?>()
  for (from, to) in yard.connections {
    if to != at or yard.tracks[at.track].repairs > 0 { continue }
    if yard.tracks[from.track].cars.any(car => train.blocks.has(car.id)) { feeders.push(from) }
  }

  if feeders.is_empty() { [none] } else { feeders }
}

// Says whether two of the train's cars stand the wrong way round on a line, and can never pass.
fn has_wrong_order(yard: Yard, train: Train, line: Line) -> Bool {
  proved require line.to == train.to
  claim if result {
    every moves: List<Move> { not makes_up(yard, moves, train.cars, train.to) }
  }

  ids = line.ids_in(yard)
  var last: (Int, Int)? = none
  for index, id in ids {
    invariant if last is some(pair) { train.blocks.get(pair.0) == pair.1 }

    block = train.blocks.get(id) else continue
    if last is some((ahead, ahead_block)) and ahead_block > block {
      if ids[..index].has(id) or ids[index..].has(ahead) { return false }
      if not line.is_shut(yard, id, ahead) { return false }
      prove every moves: List<Move> { not makes_up(yard, moves, train.cars, train.to) } by {
        wrong_order_is_final(line, yard, train, id, ahead, moves)
      }

      return true
    }

    last = (id, block)
  }

  false
}

// Says that the cars `a` and `b` can only move along the line toward the destination, or leave it
// for good. That's so if the destination is under repair, or all the tracks that feed it are.
fn Line.is_shut(self, yard: Yard, a: Int, b: Int) -> Bool {
  claim if result { @is_shut_in(yard, a, b) }

  if @front?.track == @to.track or @back?.track == @to.track { return false }
  if @front is some(front) and front.track == @back?.track { return false }
  yard.connections.all(((from, to)) => {
    source = yard.tracks[from.track]
    not @has(to.track)
      or yard.tracks[to.track].repairs > 0
      or @joins(from, to)
      or (to.track == @to.track
        and not @has(from.track)
        and source.repairs > 0
        and source.cars.all(car => car.id != a and car.id != b))
  })
}

fn Line.joins(self, from: TrackEnd, to: TrackEnd) -> Bool {
  (from == @front and to == @to) or (from == @back and to == @to.far_end())
}

fn Line.has(self, track: Int) -> Bool {
  track == @to.track or track == @front?.track or track == @back?.track
}

// Lists the line's cars from its front to its back.
fn Line.ids_in(self, yard: Yard) -> List<Int> {
  claim result == @ids(yard)

  ids_from(yard, @front).reversed() + ids_from(yard, @to) + ids_from(yard, @back)
}

fn ids_from(yard: Yard, end: TrackEnd?) -> List<Int> {
  claim result == ids_seen(yard, end)

  at = end else return []
  track = yard.tracks.get(at.track) else return []
  List.filled_by(track.cars.size, depth => track.car_at(at.end, depth).id)
}
