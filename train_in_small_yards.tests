// Trains in small yards: the office's cases, and a comparison with every position of the model.

import random
import ./aftermath { Parked }
import ./drawn_yards { random_open_end, random_yard }
import ./helpers { block, east, in_order, ladder, lay, move, picture, west, yard_of_four_cars }
import ./plan_checks { check_train_plan }
import ./railyard { TrainPlan, plan_dig, plan_train, usual_max_positions }
import ./track { Car }
import ./train { TrainCar }
import ./yard { Move, TrackEnd, Yard }

fn office_yard() -> Yard {
  cars: List<List<Int>> = [[1, 2, 3, 4, 5, 6, 7, 8], [11, 12, 13, 14], [21, 22], [], []]
  ladder(300, cars.map(ids => (600, ids)), car_length: 50)
}

fn plan_for(
  cars: [TrainCar],
  to: TrackEnd = east(5),
  left_alone: [Int] = [],
  yard: Yard = office_yard(),
) -> TrainPlan {
  // None of these needs a search to find its plan.
  plan_train(yard, cars, to, left_alone, 0) catch :gave_up {
    _ = plan_train(yard, cars, to, left_alone, usual_max_positions)
    panic("that took a search")
  }
}

fn after(plan: TrainPlan) -> Yard { office_yard().try_moves(plan.moves) }

fn put_back_of(plan: TrainPlan) -> List<Move> {
  plan.put_back else panic("the train is out of the way")
}

test "a train is made up in exact order, and the other cars are put back" {
  plan = plan_for(in_order([13, 2, 21, 7]))
  expect plan.cars == [13, 2, 21, 7]
  expect after(plan).cars_on(5).map(car => car.id) == [7, 21, 2, 13]
  expect picture(after(plan).try_moves(put_back_of(plan)))
    == "| 1 3 4 5 6 8 | 11 12 14 | 22 | | 7 21 2 13"
}

test "a string of one block, or of whole blocks in the right order, goes as one cut" {
  plan = plan_for(each(block(1, [5, 3, 6, 4]), in_order([6, 5, 4, 3])))
  expect plan.moves == [move(6, east(1), west(0)), move(4, west(0), east(5))]
  expect plan.cars == [6, 5, 4, 3]
  expect plan.parked == [Parked { car: 7, home: 1, track: 0 }, Parked { car: 8, home: 1, track: 0 }]

  two = plan_for(block(40, [21, 22]) + block(-5, [11, 12, 13, 14]))
  expect two.moves.size <= 4
  expect after(two).cars_on(5).map(car => car.id) == [21, 22, 11, 12, 13, 14]
}

fn arrivals(plan: TrainPlan) -> List<Int> {
  plan.moves.filter(each => each.to.track == 5).map(each => each.count)
}

test "a string stays whole while it's parked, and when the lead has to be cleared for it" {
  expect arrivals(plan_for(block(1, [3, 4, 5, 6, 7]) + block(2, [1]))) == [1, 5]
  expect arrivals(plan_for(block(1, [3, 4, 5, 6, 7, 8]) + block(2, [11]))) == [1, 6]
}

test "a string that's too long for the lead is divided between its blocks" {
  expect arrivals(plan_for(block(1, [5, 6, 7, 8]) + block(2, [1, 2, 3, 4]))) == [4, 4]
}

test "a string only has to fit the leads on its way, and the shortest of those" {
  var yard = office_yard()
  lay(edit yard, 100, :both)
  lay(edit yard, 600, :east)
  yard.connect(west(0), east(6))
  yard.connect(west(6), east(7))
  string = block(1, [5, 6, 7, 8])
  expect arrivals(plan_for(string, yard: yard)) == [4]

  moves = plan_for(string, east(7), yard: yard).moves
  expect moves.filter(each => each.to.track == 7).map(each => each.count) == [2, 2]
}

test "whole blocks go as one cut if their way reverses them into the right order" {
  var yard = office_yard()
  lay(edit yard, 600, :west, [31, 32, 33], car_length: 50)
  yard.connect(west(6), west(0))
  expect plan_for(in_order([31, 32, 33]), yard: yard).moves.size == 2
  expect plan_for(in_order([33, 32, 31]), yard: yard).moves.size > 2
}

test "cars that are on the destination are put in order, or stay if they're in it" {
  expect after(plan_for(in_order([7, 8]), east(1))).cars_on(1).last_items(2).map(car => car.id)
    == [8, 7]

  longer = plan_for(in_order([22, 8, 7]), east(1))
  expect longer.moves.size == 2 and put_back_of(longer).is_empty()
}

test "a train may fill the destination, and cars that don't fit behind it are parked" {
  cars = block(1, [1, 2, 3, 4, 5, 6, 7, 8, 11, 12, 13, 14])
  expect after(plan_for(cars)).room_on(5) == 0
  expect plan_for(cars[..11], east(3)).parked.map(parked => parked.car) == [14, 22]
}

test "a train can be made up on the lead" {
  expect after(plan_for(in_order([13, 2, 21, 7]), west(0))).cars_on(0).map(car => car.id)
    == [13, 2, 21, 7]
}

test "no move of either list touches a track that's left alone" {
  plan = plan_for(in_order([1]), left_alone: [2, 3, 2])
  expect (plan.moves + put_back_of(plan)).all(each => {
    each.from.track is not 2 | 3 and each.to.track is not 2 | 3
  })
}

test "a train that's made up needs no moves, even on a track that's left alone" {
  expect plan_for(in_order([8, 7]), east(1), each<List<Int>>([], [1]))
    == TrainPlan { moves: [], cars: [8, 7], parked: [], put_back: some([]) }
}

test "a train that's made up is still refused if a track to leave alone doesn't exist" {
  (yard, train) = (yard_of_four_cars(), in_order([4, 3]))
  expect plan_train(yard, train, east(1), [1], 0).moves.is_empty()
  expect plan_train(yard, train, east(1), [4], 0) fails :refused(:no_such_track(4))
}

test "a track that's left alone keeps a car from the destination" {
  (car, track) = each((21, 3), (8, 0), (8, 5))
  expect plan_for(in_order([car]), left_alone: [track]) fails :no_route
  expect plan_for(in_order([7]), east(1), [1]) fails :no_route
}

test "a train that makes no sense is refused" {
  expect plan_for([]) fails :refused(:bad_count)
  expect plan_for(in_order([99])) fails :refused(:no_such_car(99))
  expect plan_for(each(block(1, [8, 8]), in_order([8, 8]))) fails :refused(:duplicate_car(8))
  expect plan_for(in_order([8]), west(5)) fails :refused(:closed_end(west(5)))
  expect plan_for(in_order([8]), left_alone: [6]) fails :refused(:no_such_track(6))
  expect plan_for(in_order([8]), left_alone: [-1]) fails :refused(:no_such_track(-1))
  expect plan_for(block(1, [1, 2, 3, 4, 5, 6, 7, 8, 11, 12, 13, 14, 21])) fails :refused(
    :overfills(5)
  )
}

test "a train's cars can come off a track under repair, but no car can go onto it" {
  var yard = office_yard()
  yard.set_under_repair(12, true)

  both = plan_for(in_order([14, 13]), yard: yard)
  expect both.moves.size == 2 and both.parked.is_empty() and both.put_back == some([])

  one = plan_for(in_order([13]), yard: yard)
  expect one.parked.map(parked => parked.car) == [14] and one.put_back is none

  expect plan_for(in_order([14, 11]), yard: yard) fails :no_route
  expect plan_for(in_order([8]), east(2), yard: yard) fails :no_route
  expect plan_for(in_order([14, 13, 12]), east(2), yard: yard) fails :refused(:car_under_repair(12))
}

test "a train on its destination has no route if a car under repair is in front of one of its cars" {
  var yard = office_yard()
  yard.set_under_repair(12, true)
  expect plan_for(in_order([14, 13, 11]), east(2), yard: yard) fails :no_route
}

test "it takes a search to rule out a train with another car among its own, under repair" {
  var yard = yard_of_four_cars()
  yard.set_under_repair(1, true)
  expect plan_train(yard, in_order([4, 2]), east(1), [], 0) fails :gave_up
  expect plan_train(yard, in_order([4, 2]), east(1), [], usual_max_positions) fails :no_room
}

test "a car that comes off a lead under repair isn't parked where it would be shut in" {
  var yard = ladder(300, [(600, [])])
  lay(edit yard, 600, :both)
  lay(edit yard, 600, :both)
  lay(edit yard, 300, :east)
  lay(edit yard, 600, :west)
  for track in [2, 3] { yard.connect(east(track), west(0)) }
  for track in [2, 3, 5] { yard.connect(west(track), east(4)) }
  for id in 1..=3 {
    yard.add_car(west(0), Car { id, length: 50, is_under_repair: id == 1 })
  }

  expect plan_for(in_order([3, 2]), west(5), yard: yard).cars == [3, 2]
}

test "there's no room for a train whose cars can never change places" {
  yard = ladder(50, [(100, [1, 2]), (100, [])], car_length: 50)
  moves = plan_for(in_order([1, 2]), east(2), yard: yard).moves
  expect picture(yard.try_moves(moves)) == "| | 2 1"
  expect plan_for(in_order([2, 1]), east(2), yard: yard) fails :no_room
  expect plan_for(block(1, [2, 1]), east(2), yard: yard).cars == [1, 2]
}

test "cars that can't change places get a final answer with no search" {
  var yard = office_yard()
  expect plan_train(yard, in_order(each([7, 8], [8, 6])), east(1), [1], 0) fails :no_room

  yard.set_under_repair(1, true)
  expect plan_train(yard, in_order([6, 7]), east(1), [], 0) fails :no_room
  expect plan_for(in_order([7, 6]), east(1), yard: yard).cars == [7, 6]

  for id in 31..=35 {
    yard.add_car(west(0), Car { id, length: 50, is_under_repair: id == 31 })
  }

  expect plan_train(yard, in_order([34, 32]), east(5), [], 0) fails :no_room
  expect plan_for(in_order([32, 34]), yard: yard).cars == [32, 34]
}

test "a train has a plan exactly when the model can make it up" (seed: u32) {
  set_time_limit(120s)
  var rng = random.new(seed)
  (yard, whole) = random_yard(edit rng, 6)
  left_alone = List.filled_by(rng.below(4) / 2, _ => rng.below(whole.lengths.size))
  model = whole.leaving_alone(left_alone)
  positions = model.positions()
  var cars = model.cars.flat_map(each => each).filter(car => not car.is_under_repair)
  for _ in 0..min(12, 3 * cars.size) {
    rng.shuffle(edit cars)
    wanted = cars.first_items(1 + rng.below(4))
    train = wanted.map(car => TrainCar { id: car.id, block: rng.below(3) - 1 })
    to = random_open_end(edit rng, model)
    plan = plan_train(yard, train, to, left_alone, Int.max_value()) catch problem {
      expect not positions.any(((position, _)) => position.has_made_up(train, to))
      if wanted.sum(car => car.length) > model.lengths[to.track] {
        expect problem == :refused(:overfills(to.track))
      } else {
        expect problem is :no_route | :no_room
      }

      continue
    }

    check_train_plan(model, train, to, plan)
  }
}

test "a train of one car needs no search, if digging out that car needs none" (seed: u32) {
  var rng = random.new(seed)
  (yard, model) = random_yard(edit rng, 8)
  for car in model.cars.flat_map(cars => cars).filter(car => not car.is_under_repair) {
    for to in model.open_ends {
      _ = plan_dig(yard, car.id, to, 0) catch _ { continue }
      train = in_order([car.id])
      check_train_plan(model, train, to, plan_train(yard, train, to, [], 0))
    }
  }
}
