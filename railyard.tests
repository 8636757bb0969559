import random
import ./drawn_yards { random_yard }
import ./helpers { east, ladder, lay, move, picture, west, yard_of_four_cars }
import ./plan_checks { check_plan }
import ./track { Car }

// These allow no search, so they show what the direct way and a detour can do.
fn moves_for(yard: Yard, car: Int, to: TrackEnd) -> List<Move> { plan_dig(yard, car, to, 0).moves }

fn outcome(yard: Yard, car: Int, to: TrackEnd) -> Text {
  picture(yard.try_moves(moves_for(yard, car, to)))
}

test "a car that's already first needs no moves" {
  expect moves_for(ladder(10, [(20, [1, 2])]), 2, east(1)).is_empty()
}

test "with a long lead, one pull takes the car and those ahead of it" {
  yard = ladder(40, [(40, [1, 2, 3, 4]), (40, [])])
  expect moves_for(yard, 2, east(2)) == [move(3, east(1), west(0)), move(1, west(0), east(2))]
}

test "with a short lead, the cars ahead are parked a string at a time" {
  yard = ladder(20, [(60, [1, 2, 3, 4, 5, 6]), (60, []), (60, [])])
  expect moves_for(yard, 1, east(2)).size == 6
  expect outcome(yard, 1, east(2)) == "2 | | 1 | 5 6 3 4"
}

test "a car can be uncovered where it stands, even if it's under repair" {
  var yard = ladder(20, [(40, [1, 2, 3, 4]), (40, [])])
  yard.set_under_repair(1, each(false, true))
  expect outcome(yard, 1, east(1)) == "2 | 1 | 3 4"
}

test "the car leaves by the end that takes fewer moves, unless a repair blocks it" {
  var yard = Yard.new()
  lay(edit yard, 10, :east)
  lay(edit yard, 10, :west)
  for ids in [[1, 2, 3, 4], List<Int>(), List<Int>()] {
    lay(edit yard, 40, :both, ids)
    yard.connect(east(0), west(yard.track_count() - 1))
    yard.connect(west(1), east(yard.track_count() - 1))
  }

  expect outcome(yard, 3, east(3)) == "| | 1 2 | 3 | 4"
  yard.set_under_repair(4, true)
  expect outcome(yard, 3, east(3)) == "| | 4 | 3 | 2 1"
}

test "a crowded lead is put away first if that saves moves" {
  var yard = ladder(60, [(60, [1, 2, 3, 4, 5, 6]), (10, []), (200, [])])
  for id in 11..=15 { yard.add_car(west(0), Car { id, length: 10 }) }
  expect moves_for(yard, 1, east(2)).size == 3
}

test "room is made on a full destination, and a track on the way is emptied" {
  var yard = ladder(10, [(10, [1]), (50, [])])
  lay(edit yard, 20, :both, [2, 3])
  lay(edit yard, 10, :east, [4])
  yard.connect(west(0), east(3))
  yard.connect(west(3), east(4))
  expect outcome(yard, 1, east(4)) == "| | 3 2 4 | | 1"
}

test "a request that makes no sense is refused" {
  var yard = ladder(10, [(30, [1, 2]), (30, [])])
  yard.set_under_repair(2, true)
  expect plan_dig(yard, 9, east(2), 0) fails :refused(:no_such_car(9))
  expect plan_dig(yard, 1, east(3), 0) fails :refused(:no_such_track(3))
  expect plan_dig(yard, 1, west(2), 0) fails :refused(:closed_end(west(2)))
  expect plan_dig(yard, 2, east(2), 0) fails :refused(:car_under_repair(2))
  expect plan_dig(yard, 1, east(2), 0) fails :no_route
}

test "a plan says where cars are parked, and how to put them back" {
  var yard = ladder(20, [(50, [1, 2, 3, 4, 5]), (50, [6]), (50, [7])])
  plan = plan_dig(yard, 2, east(2), 0)
  expect plan.parked == [
    Parked { car: 3, home: 1, track: 0 },
    Parked { car: 4, home: 1, track: 3 },
    Parked { car: 5, home: 1, track: 3 },
  ]

  yard.make_moves(plan.moves)
  yard.make_moves(plan.put_back else panic("the car is out of the way"))
  expect picture(yard) == "| 1 3 4 5 | 6 2 | 7"
}

test "nothing is put back if that would bury the car again" {
  expect plan_dig(ladder(20, [(30, [1, 2])]), 1, east(1), 0).put_back is none

  // Car 2 has to be parked on the destination, under car 1.
  expect plan_dig(ladder(10, [(20, [1, 2]), (20, [])]), 1, east(2), 0).put_back is none
}

test "connecting two ends again changes no plan" {
  var yard = yard_of_four_cars()
  plan = plan_dig(yard, 2, east(2), 0)
  expect plan.moves.size == 4 and plan.put_back?.size == 2
  expect plan.parked == [Parked { car: 3, home: 1, track: 3 }, Parked { car: 4, home: 1, track: 3 }]

  (a, b) = each((east(1), west(0)), (west(0), east(1)))
  yard.connect(a, b)
  expect plan_dig(yard, 2, east(2), 0) == plan
}

test "an old plan is still accepted after an arrival, and takes the wrong car" {
  var yard = yard_of_four_cars()
  moves = moves_for(yard, 4, east(2))
  expect moves.map(each => each.count) == [1, 1]

  yard.add_car(east(1), Car { id: 5, length: 50 })
  yard.make_moves(moves)
  expect picture(yard) == "| 1 2 3 4 | 5 |"
}

test "the longest possible cars and tracks don't overflow a plan" {
  longest = Int.max_value()
  var yard = ladder(longest, [(longest, [1]), (longest, []), (longest, []), (longest, [])])
  yard.add_car(east(1), Car { id: 2, length: longest - 10 })
  yard.add_car(east(2), Car { id: 3, length: longest })
  yard.add_car(west(0), Car { id: 4, length: 10 })
  expect plan_dig(yard, 1, east(2), usual_max_positions).moves.size > 0
}

// Car 1 is behind a long car, which only fits where a short one now stands.
fn tight_yard() -> Yard {
  var yard = ladder(20, [(30, [1]), (20, [3]), (10, [])])
  yard.add_car(east(1), Car { id: 2, length: 20 })
  yard
}

test "a tight yard takes a search, which stops at its limit" {
  yard = tight_yard()
  expect plan_dig(yard, 1, west(0), each(-1, 0)) fails :gave_up
  moves = plan_dig(yard, 1, west(0), usual_max_positions).moves
  expect picture(yard.try_moves(moves)) == "1 | | 2 | 3"
}

test "a yard with too little room has no plan" {
  var yard = ladder(10, [(30, [1, 2, 3]), (10, [4])])
  expect plan_dig(yard, 1, east(1), usual_max_positions) fails :no_room
}

test "a car can leave by one end, so that those on its other side can follow" {
  var yard = ladder(10, [(10, []), (10, [])])
  lay(edit yard, 20, :both, [1, 2])
  yard.connect(west(0), east(3))
  moves = plan_dig(yard, 2, west(3), usual_max_positions).moves
  expect yard.try_moves(moves).is_first(2, west(3))
}

test "a car gets to its own track's end to the main line, with no search" {
  var yard = ladder(50, List.filled(8, (300, List<Int>())))
  lay(edit yard, 300, :both, List.filled_by(20, index => index))
  yard.connect(west(0), east(9))
  for max_positions in [usual_max_positions, 0] {
    expect yard.try_moves(plan_dig(yard, 2, west(9), max_positions).moves).is_first(2, west(9))
  }
}

test "a detour uses a long lead, clears a full one and isn't shut in on a running track" {
  var yard = ladder(40, [(80, [])])
  lay(edit yard, 40, :both, [1, 2, 3])
  yard.connect(west(0), east(2))
  expect moves_for(yard, 2, west(2)).size == 3

  for id in 11..=14 { yard.add_car(west(0), Car { id, length: 10 }) }
  expect moves_for(yard, 2, west(2)).size == 4

  // Here the cars have to cross track 3 to get anywhere.
  yard = ladder(40, [(80, []), (80, [])])
  lay(edit yard, 40, :both)
  lay(edit yard, 40, :both, [1, 2, 3])
  yard.connect(west(0), east(3))
  yard.connect(west(3), east(4))
  expect yard.try_moves(moves_for(yard, 2, west(4))).is_first(2, west(4))
}

test "there's no route to an unconnected end if the cars there can never leave" {
  var yard = ladder(50, List.filled(8, (300, List<Int>())))
  for id in 11..=30 { yard.add_car(east(1 + id % 8), Car { id, length: id }) }
  lay(edit yard, 300, :both, [1, 2, 3])
  if each(true, false) {
    yard.connect(west(0), east(9))
    yard.set_under_repair(each(2, 3), true)
  }

  expect plan_dig(yard, 2, west(9), usual_max_positions) fails :no_route
  expect moves_for(yard, 1, west(9)).is_empty()
}

test "a plan doesn't make a move only to take it straight back" {
  var yard = Yard.new()
  lay(edit yard, 60, :west, [1])
  lay(edit yard, 50, :west)
  lay(edit yard, 60, :both, [2])
  yard.add_car(west(1), Car { id: 4, length: 20 })
  yard.add_car(west(1), Car { id: 5, length: 30 })
  for end in [east(2), west(0)] { yard.connect(west(1), end) }
  expect plan_dig(yard, 4, west(2), usual_max_positions).moves == [
    move(2, west(1), west(0)),
    move(1, east(2), west(1)),
    move(1, west(0), west(1)),
    move(1, west(1), east(2)),
  ]

  // Here a detour takes all three cars to track 1, and the direct way at once brings car 1 back.
  yard = Yard.new()
  lay(edit yard, 30, :both, [1, 2, 3])
  for track in [1, 2] {
    lay(edit yard, 30, :west)
    yard.connect(east(0), west(track))
  }

  expect moves_for(yard, 2, west(0))
    == [move(2, east(0), west(1)), move(1, east(0), west(2)), move(1, west(1), east(0))]
}

test "there's a plan exactly when the model has one, and the model accepts it" (seed: u32) {
  set_time_limit(120s)
  var rng = random.new(seed)
  (yard, model) = random_yard(edit rng, 6)
  reachable = model.reachable_goals()
  for car in model.cars.flat_map(cars => cars.map(each => each.id)) {
    for to in model.open_ends {
      plan = plan_dig(yard, car, to, Int.max_value()) catch problem {
        expect problem is not :gave_up and not reachable.has((car, to))
        continue
      }

      check_plan(model, car, to, plan)
    }
  }
}

// A single plan in a crowded yard can be several moves too long, so this looks at the total.
test "plans take fewer moves in all than the best that can be done a car at a time" {
  var planned = 0, fewest = 0
  for seed in 0..60 {
    var rng = random.new(seed)
    (yard, model) = random_yard(edit rng, 5)
    for (car, to), moves in model.reachable_goals() {
      planned += plan_dig(yard, car, to, Int.max_value()).moves.size
      fewest += moves
    }
  }

  expect planned < fewest
}

test "cars are parked on the destination only when the other tracks are full" {
  lead = each(1, 2, 3)
  ahead = each(1..=5)
  spare = each(0..=5)
  ids = List.filled_by(1 + ahead, index => index)
  var yard = ladder(10 * lead, [(60, ids), (60, [])])
  for track in 3..3 + spare {
    lay(edit yard, 10, :east)
    yard.connect(east(track), west(0))
  }

  plan = plan_dig(yard, 0, east(2), 0)
  on_destination = plan.parked.count(parked => parked.track == 2)
  expect on_destination <= max(0, ahead - spare)
  expect (plan.put_back is not none) == (on_destination == 0)
}
