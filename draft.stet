// A copy of a yard for the planner to try moves on, and take them back.

must not panic

import ./yard {
  Move, Yard, leads_to, moved, moves_can_cancel, moves_can_merge, part_way, replay_goes_on,
  replayed,
}

pub type Draft {
  pub readonly start: ProofOnly<Yard>,
  pub readonly yard: Yard,
  pub readonly moves: List<Move>,
}
  // Its moves can be carried out as written, and its yard is what they make.
  claim leads_to(@start, @moves, @yard)
  claim @yard.has_links_of(@start)

pub fn Draft.new(yard: Yard) -> Draft {
  claim identical(result.start, yard) and identical(result.yard, yard) and result.moves.is_empty()

  Draft { start: proof_only(yard), yard, moves: [] }
}

// Makes a move if the yard allows it, and says whether it did.
pub fn Draft.try_move(edit self, move: Move) -> Bool {
  claim result == (old @yard).allows(move)
  claim if result {
    @moves == old @moves + [move] and identical(@yard, moved(old @yard, move))
  } else {
    identical(self, old self)
  }

  claim identical(@start, old @start)

  @yard.make_move(move) catch _ { return false }
  @moves.push(move)
  true
}

// Makes moves that the planner has already found room for.
pub fn Draft.make(edit self, moves: [Move]) {
  proved require replayed(@yard, moves) is not none
  claim @moves == old @moves + moves and leads_to(old @yard, moves, @yard)
  claim identical(@start, old @start)

  for index, move in moves {
    invariant @moves == old @moves + moves[..index] and leads_to(old @yard, moves[..index], @yard)
    invariant identical(@start, old @start)

    prove identical(part_way(old @yard, moves, index), @yard)
    if not @try_move(move) { panic("the planner only makes moves that the yard allows") }
  }
}

// Forgets the moves so far, and makes the yard as it now stands the start.
pub fn Draft.start_here(edit self) {
  claim identical(@yard, old @yard) and identical(@start, @yard) and @moves.is_empty()

  @start = proof_only(@yard)
  @moves.clear()
}

// Takes back all but the first `count` moves.
pub fn Draft.rewind(edit self, count: Int) {
  require 0 <= count <= @moves.size
  claim @moves == (old @moves)[..count]
  claim identical(@start, old @start)

  while @moves.size > count {
    spec earlier = part_way(@start, @moves, @moves.size - 1)
    move = @moves.remove(@moves.size - 1)
    @yard.take_back(move, proof_only(earlier))
  }
}

// Returns the draft's moves, but makes one move of each run that goes over the same connection, or
// none if as many cars come back as went.
pub fn Draft.merged_moves(self) -> List<Move> {
  claim leads_to(@start, result, @yard)
  claim is_merged(result)

  var joined = List<Move>()
  for index, move in @moves {
    invariant leads_to(@start, joined, part_way(@start, @moves, index))

    if joined.last() is some(last) and last.from == move.from and last.to == move.to {
      spec earlier = part_way(@start, joined, joined.size - 1)
      proof moves_can_merge(earlier, last, move)
      both = Move { ..move, count: last.count + move.count }
      joined.truncate(joined.size - 1)
      joined.push(both)
    } else if joined.last() is some(last) and last.from == move.to and last.to == move.from {
      spec earlier = part_way(@start, joined, joined.size - 1)
      proof moves_can_cancel(earlier, last, move)
      joined.truncate(joined.size - 1)
      if last.count > move.count { joined.push(Move { ..last, count: last.count - move.count }) }
      if move.count > last.count { joined.push(Move { ..move, count: move.count - last.count }) }
    } else {
      joined.push(move)
    }
  }

  joined
}

// Says that no two moves in a row go over the same connection, in either direction.
pub spec fn is_merged(moves: [Move]) -> Bool {
  every index in 1..moves.size {
    (last, next) = (moves[index - 1], moves[index])
    (next.from, next.to) != (last.from, last.to) and (next.to, next.from) != (last.from, last.to)
  }
}

// Says that a draft has only had moves added to it.
pub spec fn extends(draft: Draft, before: Draft) -> Bool {
  identical(draft.start, before.start) and before.moves.is_prefix_of(draft.moves)
}
