// Finds plans for yards that are too tight for the direct way, by making other moves first.

must not panic

part visits

import ./assembly { assembly_plan }
import ./direct { dig_plan }
import ./draft { Draft, is_merged }
import ./layout { Layout }
import ./positions {
  Difference, unmet_in_every_position, described_alike, describes, differences, is_among,
  leads_only_to,
}
import ./request { Request }
import ./yard { Move, TrackEnd, Yard, leads_to, shorter_string_is_allowed, moved }

pub type Outcome = found(List<Move>) | tried_everything | reached_limit

// Tries for a quick plan from the yard as it stands, then from each position that's one move away,
// then two, and so on. That can't fail once the request is met, so if the positions run out,
// there's no plan. `max_positions` doesn't count the first.
pub fn search(yard: Yard, layout: Layout, request: Request, max_positions: Int) -> Outcome {
  proved require identical(layout.yard, yard) and request.is_in(yard)
  claim if result is :found(moves) { request.is_met_by(yard, moves) and is_merged(moves) }
  claim if result is :tried_everything {
    every moves: List<Move> { not request.is_met_by(yard, moves) }
  }

  var draft = Draft(yard)
  if quick_plan(edit draft, layout, request, tries_hard: true) is some(moves) {
    return :found(moves)
  }

  var visits = Visits.new(yard, request)
  while visits.next() is some(moves_so_far) {
    invariant identical(draft.start, yard)
      and draft.moves.is_empty()
      and visits.is_for(yard, request)
    invariant every index in 0..visits.taken() {
      leads_only_to(visits.yards[index], visits.yards, request)
    }

    invariant visits.is_within(max_positions)
    decreases max(max_positions, 0) + 1 - visits.taken()

    spec earlier = visits.yards
    spec current = visits.taken() - 1
    draft.make(moves_so_far)
    spec now = draft.yard
    prove identical(now, earlier[current])
    for (from, to) in yard.connections {
      invariant identical(draft.start, yard)
        and draft.moves == moves_so_far
        and visits.is_for(yard, request)
      invariant visits.taken() == current + 1 and grows(earlier, visits.yards)
      invariant every move: Move {
        if now.allows(move) and not _rest.has((move.from, move.to)) {
          is_among(visits.yards, moved(now, move), request)
        }
      }

      spec before = visits.yards
      if try_strings(edit draft, edit visits, yard, layout, request, max_positions, from, to)
          is some(outcome) {
        return outcome
      }

      proof stays_among(before, visits.yards, request)
    }

    proof stays_among(earlier, visits.yards, request)

    // Every move from this position has now been tried.
    prove leads_only_to(now, visits.yards, request)
    draft.rewind(0)
  }

  prove every moves: List<Move> { not request.is_met_by(yard, moves) } by {
    unmet_in_every_position(visits.yards, yard, request, moves)
  }

  :tried_everything
}

// Plans with no search, and leaves the draft as it was. Unless it tries hard, it only goes the
// direct way.
fn quick_plan(
  edit draft: Draft,
  layout: Layout,
  request: Request,
  tries_hard: Bool,
) -> List<Move>? {
  proved require identical(layout.yard, draft.start) and request.is_in(draft.start)
  claim identical(draft, old draft)
  claim if result is some(moves) { request.is_met_by(draft.start, moves) and is_merged(moves) }
  claim if request.is_met_in(draft.yard) { result is not none }

  match request {
    :dig(goal) => dig_plan(edit draft, layout, goal, tries_hard)
    :make_up(train) => assembly_plan(edit draft, layout, train, tries_hard)
  }
}

// Visits each position that's one move from `from` to `to` away. Returns none if the search goes
// on.
fn try_strings(
  edit draft: Draft,
  edit visits: Visits,
  yard: Yard,
  layout: Layout,
  request: Request,
  max_positions: Int,
  from: TrackEnd,
  to: TrackEnd,
) -> Outcome? {
  spec now = old draft.yard

  proved require identical(layout.yard, yard) and identical(draft.start, yard)
  proved require request.is_in(yard)
    and visits.is_for(yard, request)
    and visits.is_within(max_positions)
  claim visits.is_within(max_positions)
  claim result is not some(:tried_everything)
  claim if result is some(:found(moves)) { request.is_met_by(yard, moves) and is_merged(moves) }

  claim if result is none {
    identical(draft, old draft)
      and visits.is_for(yard, request)
      and visits.taken() == (old visits).taken()
      and grows(old visits.yards, visits.yards)
      and every move: Move {
        if now.allows(move) and move.from == from and move.to == to {
          is_among(visits.yards, moved(now, move), request)
        }
      }
  }

  start = draft.moves.size
  var count = 1
  while draft.try_move(Move { from, to, count }) {
    invariant identical(draft, old draft) and visits.is_for(yard, request)
    invariant every move: Move {
      if now.allows(move) and move.from == from and move.to == to and move.count < count {
        is_among(visits.yards, moved(now, move), request)
      }
    }

    decreases now.seen_from(from).size + 1 - count

    position = differences(draft, yard, request)
    if not visits.has(position, draft) {
      if visits.seen.size > max_positions { return :reached_limit }
      if quick_plan(edit draft, layout, request, tries_hard: false) is some(moves) {
        return :found(moves)
      }

      visits.add(position, draft)
    }

    draft.rewind(start)
    count += 1
  }

  // If a string can't make a move, nor can a longer one.
  prove every move: Move {
    if now.allows(move) and move.from == from and move.to == to { move.count < count }
  } by {
    shorter_string_is_allowed(now, move, count)
  }

  none
}
