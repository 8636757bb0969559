// What the planner is asked to bring about, and whether the cars have a way to get there.

must not panic

import ./held { held_on, ids_held_by_length, is_held }
import ./layout { Layout }
import ./route { Goal, car_can_come_first, routes }
import ./train { Train, is_made_up, makes_up, members_come_first }
import ./yard { Move, Yard, digs_out, replayed }

pub type Request = dig(Goal) | make_up(Train)

// Returns none for a car that isn't wanted. One that's to be dug out is a block of its own.
pub fn Request.block_of(self, id: Int) -> Int? {
  match self {
    :dig(goal) => if id == goal.car.id { 0 } else { none }
    :make_up(train) => train.blocks.get(id)
  }
}

// Returns the held cars that the wanted ones have to keep clear of.
pub fn Request.held_ids_in(self, yard: Yard) -> Set<Int> {
  proved require @is_in(yard)
  claim (every id in result { is_held(yard, id) }) and @can_avoid(result)

  match self {
    :dig(_) => ids_held_by_length(yard)
    :make_up(train) => ids_held_outside(yard, train)
  }
}

// No car that's held on the destination can stand among the train's, whatever holds it. But the
// train's own cars may be held there, and can still be made up where they stand.
fn ids_held_outside(yard: Yard, train: Train) -> Set<Int> {
  proved require train.is_in(yard)
  claim every id in result { is_held(yard, id) and not train.blocks.has(id) }

  var ids = ids_held_by_length(yard)
  ids.extend(held_on(yard, train.to.track).map(car => car.id))
  ids.retain(id => not train.blocks.has(id))
  ids
}

// Says whether the wanted cars could come first at their end, if there were room for the others.
pub fn Request.is_in_reach(self, yard: Yard, layout: Layout) -> Bool {
  proved require identical(layout.yard, yard) and @is_in(yard) and @can_avoid(layout.held_ids)
  claim if not result {
    every moves: List<Move> { not @is_met_by(yard, moves) }
  }

  match self {
    :dig(goal) => car_can_come_first(yard, layout, goal)
    :make_up(train) => train_can_come_first(yard, layout, train)
  }
}

// Says whether each of a train's cars could get to its end, and one of them be first there.
fn train_can_come_first(yard: Yard, layout: Layout, train: Train) -> Bool {
  proved require identical(layout.yard, yard) and train.is_in(yard)
  proved require every id in layout.held_ids { not train.blocks.has(id) }
  claim if not result {
    every moves: List<Move> { not makes_up(yard, moves, train.cars, train.to) }
  }

  var can_be_first = false
  for index, car in train.members {
    invariant can_be_first or every tried in train.members[..index] {
      every moves: List<Move> { not digs_out(yard, moves, tried.id, train.to) }
    }

    goal = Goal { car, to: train.to }
    if routes(yard, layout, goal).is_empty() {
      prove every moves: List<Move> { not makes_up(yard, moves, train.cars, train.to) } by {
        members_come_first(train, yard, moves, layout.held_ids)
      }

      return false
    }

    can_be_first = can_be_first or car_can_come_first(yard, layout, goal)
  }

  proof if not can_be_first {
    prove every moves: List<Move> { not makes_up(yard, moves, train.cars, train.to) } by {
      members_come_first(train, yard, moves, layout.held_ids)
    }
  }

  can_be_first
}

// Says that none of these cars is in the train, if there is one.
pub spec fn Request.can_avoid(self, held_ids: Set<Int>) -> Bool {
  if self is :make_up(train) {
    every id in held_ids { not train.blocks.has(id) }
  } else {
    true
  }
}

pub spec fn Request.is_in(self, yard: Yard) -> Bool {
  match self {
    :dig(goal) => goal.is_in(yard)
    :make_up(train) => train.is_in(yard)
  }
}

pub spec fn Request.is_met_in(self, yard: Yard) -> Bool {
  match self {
    :dig(goal) => yard.has_first(goal.car.id, goal.to)
    :make_up(train) => is_made_up(yard, train.cars, train.to)
  }
}

// Says that `moves` can be carried out, and then the request is met.
pub spec fn Request.is_met_by(self, yard: Yard, moves: [Move]) -> Bool {
  replayed(yard, moves) is some(after) and @is_met_in(after)
}
