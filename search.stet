// Finds plans for yards that are too tight for the direct way, by making other moves first.

must not panic

import ./direct { direct_plan }
import ./draft { Draft }
import ./layout { Layout }
import ./route { Goal }
import ./track { Car }
import ./yard { Move, Yard, digs_out, replay_keeps_layout, replayed }

pub type Outcome = found(List<Move>) | tried_everything | reached_limit

// Tries the direct way from the yard as it stands, then from each position that's one move away,
// then two, and so on. The direct way can't fail once the goal is met, so if the positions run out,
// there's no plan. `max_positions` doesn't count the first.
pub fn search(yard: Yard, layout: Layout, goal: Goal, max_positions: Int) -> Outcome {
  proved require identical(layout.yard, yard) and goal.is_in(yard)
  claim if result is :found(moves) { digs_out(yard, moves, goal.car.id, goal.to) }

  var draft = Draft(yard)
  if direct_plan(edit draft, layout, goal) is some(moves) { return :found(moves) }

  var seen = Set<List<Difference>>(), queue = Deque<List<Move>>()
  seen.add([])
  queue.push_back([])
  while queue.pop_front() is some(moves_so_far) {
    invariant identical(draft.start, yard) and draft.moves.is_empty()
    invariant every moves in queue { replayed(yard, moves) is not none }

    draft.make(moves_so_far)
    for (from, to) in yard.connections {
      invariant identical(draft.start, yard) and draft.moves == moves_so_far
      invariant every moves in queue { replayed(yard, moves) is not none }

      // If a string can't make a move, nor can a longer one.
      var count = 1
      while draft.try_move(Move { from, to, count }) {
        invariant identical(draft.start, yard) and draft.moves == moves_so_far
        invariant every moves in queue { replayed(yard, moves) is not none }

        position = differences(draft, yard, goal.car)
        if not seen.has(position) {
          if seen.size > max_positions { return :reached_limit }
          if direct_plan(edit draft, layout, goal) is some(moves) { return :found(moves) }
          seen.add(position)
          queue.push_back(draft.moves)
        }

        draft.rewind(moves_so_far.size)
        count += 1
      }
    }

    draft.rewind(0)
  }

  :tried_everything
}

// All that a plan depends on about a car. Swapping two of one kind doesn't make a new position.
type Kind = wanted | under_repair | ordinary(Int)

// How a track differs from the start: it has `middle` between cars that are as they were.
type Difference { track: Int, same_at_west: Int, middle: List<Kind>, same_at_east: Int }

// Identifies a position by what has changed, which stays small however large the yard is.
fn differences(draft: Draft, start: Yard, wanted: Car) -> List<Difference> {
  proved require identical(draft.start, start)

  proof replay_keeps_layout(start, draft.moves, draft.yard)
  var found = List<Difference>()
  for track in tracks_used(draft.moves) {
    before = kinds(start.tracks[track].cars, wanted)
    now = kinds(draft.yard.tracks[track].cars, wanted)
    if now != before { found.push(difference(track, before, now)) }
  }

  found
}

// Returns each track that a move leaves or enters, once and in order.
fn tracks_used(moves: [Move]) -> List<Int> {
  claim every track: Int {
    result.has(track) == any move in moves { move.from.track == track or move.to.track == track }
  }

  var tracks = moves.map(move => move.from.track) + moves.map(move => move.to.track)
  prove every index, move in moves {
    tracks[index] == move.from.track and tracks[moves.size + index] == move.to.track
  }

  tracks.sort()
  tracks.dedup()
  tracks
}

fn difference(track: Int, before: [Kind], now: [Kind]) -> Difference {
  same_at_west = common_prefix(before, now)
  same_at_east = common_prefix(before[same_at_west..].reversed(), now[same_at_west..].reversed())
  Difference {
    track,
    same_at_west,
    middle: now[same_at_west..now.size - same_at_east],
    same_at_east,
  }
}

fn kinds(cars: [Car], wanted: Car) -> List<Kind> {
  cars.map(car => {
    if car.id == wanted.id { return Kind.wanted }
    if car.is_under_repair { :under_repair } else { :ordinary(car.length) }
  })
}

fn common_prefix(a: [Kind], b: [Kind]) -> Int {
  claim 0 <= result <= min(a.size, b.size) and a[..result] == b[..result]

  var size = 0
  while size < a.size and size < b.size and a[size] == b[size] { size += 1 }
  size
}
