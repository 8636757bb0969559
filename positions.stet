// Tells the positions of a search apart. Two yards are in the same position if they differ only in
// which of several like cars stands where.

must not panic

part proofs/alike

import ./draft { Draft }
import ./request { Request }
import ./track { Car }
import ./train { blocks_tell_all }
import ./yard { Move, TrackEnd, Yard, leads_to, moved, part_way, replay_keeps_layout, replayed }

// All that a plan depends on about a car.
data Kind { length: Int, is_under_repair: Bool, block: Int? }

// How a track differs from the start: it has `middle` between cars that are as they were.
pub type Difference { track: Int, same_at_west: Int, middle: List<Kind>, same_at_east: Int }

// Identifies a position by what has changed, which stays small however large the yard is.
pub fn differences(draft: Draft, start: Yard, request: Request) -> List<Difference> {
  proved require identical(draft.start, start)
  claim describes(result, start, draft.yard, request)

  proof replay_keeps_layout(start, draft.moves, draft.yard)
  proof other_tracks_stay(start, draft.moves, draft.yard)
  var found = List<Difference>()
  used = tracks_used(draft.moves)
  for index, track in used {
    invariant every each in found { each.is_between(start, draft.yard, request) }
    invariant every done in used[..index] { is_covered(found, start, draft.yard, request, done) }

    prove used.has(track) and start.has_track(track)
    before = kinds(start.tracks[track].cars, request)
    now = kinds(draft.yard.tracks[track].cars, request)
    if now != before { found.push(difference(track, before, now)) }
  }

  prove every track in 0..start.tracks.size {
    is_covered(found, start, draft.yard, request, track)
  } by {
    cases used.has(track)
  }

  found
}

// Returns each track that a move leaves or enters, once and in order.
fn tracks_used(moves: [Move]) -> List<Int> {
  claim every track: Int {
    result.has(track) == any move in moves { move.from.track == track or move.to.track == track }
  }

  var tracks = moves.map(move => move.from.track) + moves.map(move => move.to.track)
  prove every index, move in moves {
    tracks[index] == move.from.track and tracks[moves.size + index] == move.to.track
  }

  tracks.sort()
  tracks.dedup()
  tracks
}

fn difference(track: Int, before: [Kind], now: [Kind]) -> Difference {
  claim result.track == track and result.turns(before, now)

  same_at_west = common_prefix(before, now)
  same_at_east = common_prefix(before[same_at_west..].reversed(), now[same_at_west..].reversed())
  Difference {
    track,
    same_at_west,
    middle: now[same_at_west..now.size - same_at_east],
    same_at_east,
  }
}

fn kinds(cars: [Car], request: Request) -> List<Kind> {
  claim result == kinds_of(cars, request)

  cars.map(car => Kind {
    length: car.length,
    is_under_repair: car.is_under_repair,
    block: request.block_of(car.id),
  })
}

fn common_prefix(a: [Kind], b: [Kind]) -> Int {
  claim 0 <= result <= min(a.size, b.size) and a[..result] == b[..result]

  var size = 0
  while size < a.size and size < b.size and a[size] == b[size] { size += 1 }
  size
}
