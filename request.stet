// What a search is asked to bring about.

must not panic

import ./route { Goal }
import ./train { Train, is_made_up }
import ./yard { Move, Yard, replayed }

pub type Request = dig(Goal) | make_up(Train)

// Returns none for a car that isn't wanted. One that's to be dug out is a block of its own.
pub fn Request.block_of(self, id: Int) -> Int? {
  match self {
    :dig(goal) => if id == goal.car.id { 0 } else { none }
    :make_up(train) => train.blocks.get(id)
  }
}

pub spec fn Request.is_in(self, yard: Yard) -> Bool {
  match self {
    :dig(goal) => goal.is_in(yard)
    :make_up(train) => train.is_in(yard)
  }
}

pub spec fn Request.is_met_in(self, yard: Yard) -> Bool {
  match self {
    :dig(goal) => yard.has_first(goal.car.id, goal.to)
    :make_up(train) => is_made_up(yard, train.cars, train.to)
  }
}

// Says that `moves` can be carried out, and then the request is met.
pub spec fn Request.is_met_by(self, yard: Yard, moves: [Move]) -> Bool {
  replayed(yard, moves) is some(after) and @is_met_in(after)
}
