// Finds plans for yards that are too tight for the direct way, by making other moves first.

must not panic

part visits

import ./direct { clearing_plan, detour_plan, direct_plan }
import ./draft { Draft, is_merged }
import ./layout { Layout }
import ./positions {
  Difference, buried_in_every_position, described_alike, describes, differences, is_among,
  leads_only_to,
}
import ./route { Goal }
import ./yard { Move, TrackEnd, Yard, digs_out, leads_to, shorter_string_is_allowed, moved }

pub type Outcome = found(List<Move>) | tried_everything | reached_limit

// Tries the direct way, a detour and clearing from the yard as it stands, then the direct way from
// each position that's one move away, then two, and so on. The direct way can't fail once the goal
// is met, so if the positions run out, there's no plan. `max_positions` doesn't count the first.
pub fn search(yard: Yard, layout: Layout, goal: Goal, max_positions: Int) -> Outcome {
  spec wanted = goal.car.id

  proved require identical(layout.yard, yard) and goal.is_in(yard)
  claim if result is :found(moves) { digs_out(yard, moves, wanted, goal.to) and is_merged(moves) }
  claim if result is :tried_everything {
    every moves: List<Move> { not digs_out(yard, moves, wanted, goal.to) }
  }

  var draft = Draft(yard)
  if direct_plan(edit draft, layout, goal) is some(moves) { return :found(moves) }
  if detour_plan(edit draft, layout, goal) is some(moves) { return :found(moves) }
  if clearing_plan(edit draft, layout, goal) is some(moves) { return :found(moves) }

  var visits = Visits.new(yard, goal)
  while visits.next() is some(moves_so_far) {
    invariant identical(draft.start, yard) and draft.moves.is_empty() and visits.is_for(yard, goal)
    invariant every index in 0..visits.taken() {
      leads_only_to(visits.yards[index], visits.yards, wanted)
    }

    invariant visits.is_within(max_positions)
    decreases max(max_positions, 0) + 1 - visits.taken()

    spec earlier = visits.yards
    spec current = visits.taken() - 1
    draft.make(moves_so_far)
    spec now = draft.yard
    prove identical(now, earlier[current])
    for (from, to) in yard.connections {
      invariant identical(draft.start, yard)
        and draft.moves == moves_so_far
        and visits.is_for(yard, goal)
      invariant visits.taken() == current + 1 and grows(earlier, visits.yards)
      invariant every move: Move {
        if now.allows(move) and not _rest.has((move.from, move.to)) {
          is_among(visits.yards, moved(now, move), wanted)
        }
      }

      spec before = visits.yards
      if try_strings(edit draft, edit visits, yard, layout, goal, max_positions, from, to)
          is some(outcome) {
        return outcome
      }

      proof stays_among(before, visits.yards, wanted)
    }

    proof stays_among(earlier, visits.yards, wanted)

    // Every move from this position has now been tried.
    prove leads_only_to(now, visits.yards, wanted)
    draft.rewind(0)
  }

  prove every moves: List<Move> { not digs_out(yard, moves, wanted, goal.to) } by {
    buried_in_every_position(visits.yards, yard, wanted, goal.to, moves)
  }

  :tried_everything
}

// Visits each position that's one move from `from` to `to` away. Returns none if the search goes
// on.
fn try_strings(
  edit draft: Draft,
  edit visits: Visits,
  yard: Yard,
  layout: Layout,
  goal: Goal,
  max_positions: Int,
  from: TrackEnd,
  to: TrackEnd,
) -> Outcome? {
  spec now = old draft.yard

  proved require identical(layout.yard, yard) and identical(draft.start, yard)
  proved require goal.is_in(yard) and visits.is_for(yard, goal) and visits.is_within(max_positions)
  claim visits.is_within(max_positions)
  claim result is not some(:tried_everything)
  claim if result is some(:found(moves)) {
    digs_out(yard, moves, goal.car.id, goal.to) and is_merged(moves)
  }

  claim if result is none {
    identical(draft, old draft)
      and visits.is_for(yard, goal)
      and visits.taken() == (old visits).taken()
      and grows(old visits.yards, visits.yards)
      and every move: Move {
        if now.allows(move) and move.from == from and move.to == to {
          is_among(visits.yards, moved(now, move), goal.car.id)
        }
      }
  }

  start = draft.moves.size
  var count = 1
  while draft.try_move(Move { from, to, count }) {
    invariant identical(draft, old draft) and visits.is_for(yard, goal)
    invariant every move: Move {
      if now.allows(move) and move.from == from and move.to == to and move.count < count {
        is_among(visits.yards, moved(now, move), goal.car.id)
      }
    }

    decreases now.seen_from(from).size + 1 - count

    position = differences(draft, yard, goal.car.id)
    if not visits.has(position, draft) {
      if visits.seen.size > max_positions { return :reached_limit }
      if direct_plan(edit draft, layout, goal) is some(moves) { return :found(moves) }
      visits.add(position, draft)
    }

    draft.rewind(start)
    count += 1
  }

  // If a string can't make a move, nor can a longer one.
  prove every move: Move {
    if now.allows(move) and move.from == from and move.to == to { move.count < count }
  } by {
    shorter_string_is_allowed(now, move, count)
  }

  none
}
