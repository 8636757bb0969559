// A track that holds a car under repair takes no cars, except those that arrive in the yard.

import ./aftermath { Parked }
import ./helpers { east, ladder, lay, move, picture, west }
import ./railyard { Plan, plan_dig, usual_max_positions }
import ./track { Car }
import ./yard { BadMove, TrackEnd, Yard }

test "no move sets cars on a track under repair, at either end, until the mark is cleared" {
  var yard = Yard.new()
  lay(edit yard, 100, :both, [1])
  lay(edit yard, 90, :east, [2], car_length: 90)
  lay(edit yard, 90, :west, [3], car_length: 90)
  yard.connect(east(1), west(0))
  yard.connect(west(2), east(0))
  yard.set_under_repair(1, true)

  for shove in [move(1, east(1), west(0)), move(1, west(2), east(0))] {
    expect yard.check_move(shove) fails :car_under_repair(1)
    expect yard.make_move(shove) fails :car_under_repair(1)
    expect picture(yard) == "1 | 2 | 3"
  }

  yard.set_under_repair(1, false)
  yard.make_move(move(1, east(1), west(0)))
  expect picture(yard) == "2 1 | | 3"
}

test "a track stays closed until its last mark is cleared, and a full one says so too" {
  var yard = ladder(30, [(30, [1, 2, 3])])
  yard.add_car(west(0), Car { id: 4, length: 10 })
  for car in [1, 1, 2] { yard.set_under_repair(car, true) }
  for car in [1, 1, 3] { yard.set_under_repair(car, false) }
  shove = move(1, west(0), east(1))
  expect yard.check_move(shove) fails :car_under_repair(2)

  _ = yard.remove_car(east(1))
  expect yard.check_move(shove) fails :car_under_repair(2)
  yard.set_under_repair(2, false)
  yard.check_move(shove)
}

fn yard_with_repair() -> Yard {
  var yard = ladder(100, [(300, [1, 2, 3, 4, 5]), (300, [7, 8, 9]), (300, []), (300, [])], 50)
  yard.set_under_repair(7, true)
  yard
}

fn plan_for(car: Int, to: TrackEnd) -> Plan {
  plan_dig(yard_with_repair(), car, to, usual_max_positions)
}

test "a car can be pulled off a track under repair, but can't go back" {
  var yard = yard_with_repair()
  moves = [move(1, east(2), west(0)), move(1, west(0), east(2))]
  expect yard.try_moves(moves) fails BadMove { index: 1, reason: :car_under_repair(7) }
  expect yard.make_moves(moves) fails BadMove { index: 1, reason: :car_under_repair(7) }
  expect picture(yard) == "| 1 2 3 4 5 | 7 8 9 | |"

  yard.make_moves(moves[..1])
  expect picture(yard) == "9 | 1 2 3 4 5 | 7 8 | |"
}

test "a plan parks nothing on a track under repair" {
  plan = plan_for(1, east(4))
  back = plan.put_back else panic("the car is out of the way")
  expect (plan.moves + back).all(each => each.to.track != 2)
  expect picture(yard_with_repair().try_moves(plan.moves + back)) == "| 2 3 4 5 | 7 8 9 | | 1"
}

test "no car has a route to a track under repair, but one that's there can be uncovered" {
  expect plan_for(5, east(2)) fails :no_route

  plan = plan_for(7, east(2))
  expect plan.moves == [move(2, east(2), west(0))] and plan.put_back is none
}

test "a car can be fetched from a track under repair, but those ahead of it aren't put back" {
  buried = plan_for(8, east(4))
  expect buried.parked.map(parked => parked.car) == [9] and buried.put_back is none
  expect yard_with_repair().try_moves(buried.moves).is_first(8, east(4))

  first = plan_for(9, east(4))
  expect first.moves.size == 2 and first.parked.is_empty()
  expect first.put_back is some(back) and back.is_empty()
}

test "a car can still arrive on a track under repair" {
  var yard = yard_with_repair()
  yard.add_car(east(2), Car { id: 10, length: 50 })
  expect yard.cars_on(2).map(car => car.id) == [7, 8, 9, 10]
}

test "a lead under repair shuts in the cars of its ladder, and its own can still leave" {
  var yard = ladder(50, [(50, [1, 2]), (50, []), (20, [3, 4])])
  for id in 11..=13 {
    yard.add_car(west(0), Car { id, length: 10, is_under_repair: id == 11 })
  }

  expect plan_dig(yard, 2, each(west(0), east(2)), 0) fails :no_route
  expect plan_dig(yard, 1, east(1), 0) fails :no_route
  expect plan_dig(yard, 12, east(3), 0) fails :no_route
  expect yard.try_moves(plan_dig(yard, 12, east(1), 0).moves).is_first(12, east(1))
}
