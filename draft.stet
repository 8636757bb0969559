// A copy of a yard for the planner to try moves on, and take them back.

import ./yard { Move, Yard }

pub type Draft { pub readonly yard: Yard, pub readonly moves: List<Move> }

pub fn Draft.new(yard: Yard) -> Draft { Draft { yard, moves: [] } }

// Makes a move if the yard allows it, and says whether it did.
pub fn Draft.try_move(edit self, move: Move) -> Bool {
  @yard.make_move(move) catch _ { return false }
  @moves.push(move)
  true
}

// Makes moves that the planner has already found room for.
pub fn Draft.make(edit self, moves: [Move]) {
  for move in moves {
    if not @try_move(move) { panic("the planner only makes moves that the yard allows") }
  }
}

// Takes back all but the first `count` moves.
pub fn Draft.rewind(edit self, count: Int) {
  for move in reverse @moves.split_off(count) {
    @yard.make_move(opposite(move)) catch _ { panic("the last move can always be taken back") }
  }
}

pub fn opposite(move: Move) -> Move { Move { from: move.to, to: move.from, count: move.count } }
