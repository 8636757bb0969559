import random
import ./drawn_yards { random_move, random_yard }
import ./helpers { east, ladder, lay, move, picture, west }

test "cars arrive and leave at either open end" {
  var yard = Yard.new()
  lay(edit yard, 50, :both, [1, 2])
  yard.add_car(west(0), Car { id: 3, length: 25 })
  expect picture(yard) == "3 1 2" and yard.room_on(0) == 5
  expect yard.remove_car(east(0)).id == 2 and yard.remove_car(west(0)).id == 3
  expect yard.cars_on(0) == [Car { id: 1, length: 10 }] and yard.room_on(0) == 40
}

test "a track needs a length, and has to exist" {
  var yard = Yard.new()
  expect yard.add_track(each(0, -1), :both) fails :bad_length
  expect yard.add_track(1, :both) == 0 and yard.track_count() == 1
  expect yard.cars_on(1) fails :no_such_track(1)
  expect yard.room_on(-1) fails :no_such_track(-1)
}

test "a car that can't come in is refused" {
  var yard = Yard.new()
  lay(edit yard, 30, :east, [1])
  lay(edit yard, 30, :east)
  expect yard.add_car(east(2), Car { id: 2, length: 10 }) fails :no_such_track(2)
  expect yard.add_car(west(0), Car { id: 2, length: 10 }) fails :closed_end(west(0))
  expect yard.add_car(east(0), Car { id: 2, length: 0 }) fails :bad_length
  expect yard.add_car(east(1), Car { id: 1, length: 10 }) fails :duplicate_car(1)
  expect yard.add_car(east(0), Car { id: 2, length: each(21, Int.max_value()) }) fails :overfills(0)
  yard.add_car(east(0), Car { id: 2, length: 20 })
  expect picture(yard) == "1 2 |"
}

test "a car that has left can come back" {
  var yard = Yard.new()
  lay(edit yard, 30, :east, [1])
  lay(edit yard, 30, :west, [2, 3])
  car = yard.remove_car(east(0))
  expect yard.locate(1) fails :no_such_car(1)
  expect yard.remove_car(east(0)) fails :too_few_cars(0)
  expect yard.remove_car(east(1)) fails :closed_end(east(1))
  yard.add_car(west(1), car)
  expect yard.locate(3) == Position { track: 1, index: 2 }
}

test "a car under repair stays until its mark is cleared" {
  var yard = Yard.new()
  lay(edit yard, 30, :east, [1, 2])
  yard.set_under_repair(2, true)
  expect yard.remove_car(east(0)) fails :car_under_repair(2)
  yard.set_under_repair(2, false)
  expect yard.remove_car(east(0)).id == 2
  expect yard.set_under_repair(2, true) fails :no_such_car(2)
}

test "a pull to the lead and a shove back keep a string's order" {
  var yard = ladder(30, [(50, [1, 2, 3]), (50, [4])])
  yard.make_move(move(2, east(1), west(0)))
  expect picture(yard) == "2 3 | 1 | 4"
  yard.make_move(move(2, west(0), east(2)))
  expect picture(yard) == "| 1 | 4 2 3"
}

test "a string is reversed where two like ends meet" {
  (from, to, expected) = each(
    (east(0), west(1), "1 | 2 3 4 5"),
    (east(0), east(1), "1 | 4 5 3 2"),
    (west(0), east(1), "3 | 4 5 1 2"),
    (west(0), west(1), "3 | 2 1 4 5"),
  )
  var yard = Yard.new()
  lay(edit yard, 50, :both, [1, 2, 3])
  lay(edit yard, 50, :both, [4, 5])
  yard.connect(to, from)
  yard.make_move(move(2, from, to))
  expect picture(yard) == expected
}

test "a trip around a turning loop brings a string back reversed" {
  var yard = Yard.new()
  lay(edit yard, 30, :east, [1, 2, 3])
  lay(edit yard, 30, :both)
  for end in [west(1), east(1)] { yard.connect(east(0), end) }
  yard.make_move(move(3, east(0), west(1)))
  yard.make_move(move(3, east(1), east(0)))
  expect picture(yard) == "3 2 1 |"
}

test "a connection joins open ends of two tracks" {
  var yard = ladder(30, [(50, [])])
  lay(edit yard, 30, :both)
  expect yard.connect(west(0), east(3)) fails :no_such_track(3)
  expect yard.connect(west(1), east(2)) fails :closed_end(west(1))
  expect yard.connect(west(2), east(2)) fails :same_track(2)
}

test "a move that can't be made says why" {
  var yard = ladder(20, [(50, [1, 2, 3]), (50, [4, 5])])
  yard.set_under_repair(4, true)
  expect yard.make_move(move(1, east(3), west(0))) fails :no_such_track(3)
  expect yard.make_move(move(1, west(1), west(0))) fails :closed_end(west(1))
  expect yard.make_move(move(1, east(1), east(1))) fails :same_track(1)
  expect yard.make_move(move(1, east(1), east(2))) fails :not_connected
  expect yard.make_move(move(each(0, Int.min_value()), east(1), west(0))) fails :bad_count
  expect yard.make_move(move(each(4, Int.max_value()), east(1), west(0))) fails :too_few_cars(1)
  expect yard.make_move(move(2, east(2), west(0))) fails :car_under_repair(4)
  expect yard.make_move(move(3, east(1), west(0))) fails :overfills(0)
  expect picture(yard) == "| 1 2 3 | 4 5"
}

test "a draft shows its outcome and leaves the yard alone" {
  var yard = ladder(20, [(50, [1, 2, 3]), (50, [])])
  moves = [move(2, east(1), west(0)), move(1, west(0), east(2))]
  expect picture(yard.try_moves(moves)) == "3 | 1 | 2"
  expect picture(yard.try_moves([])) == "| 1 2 3 |"
  yard.make_moves(moves)
  expect picture(yard) == "3 | 1 | 2"
}

test "a list with a bad move names it, and none of its moves is made" {
  var yard = ladder(20, [(50, [1, 2, 3]), (50, [])])
  moves = [move(2, east(1), west(0)), move(1, east(1), west(0)), move(1, west(0), east(2))]
  expect yard.try_moves(moves) fails BadMove { index: 1, reason: :overfills(0) }
  expect yard.make_moves(moves) fails BadMove { index: 1, reason: :overfills(0) }
  expect picture(yard) == "| 1 2 3 |"
}

test "the cars to pull are those between the car and an open end" {
  var yard = Yard.new()
  lay(edit yard, 50, :both, [1, 2, 3, 4, 5])
  expect yard.cars_to_pull(3, :west).map(car => car.id) == [1, 2]
  expect yard.cars_to_pull(2, :east).map(car => car.id) == [5, 4, 3]
  expect yard.cars_to_pull(5, :east).is_empty()
  expect yard.cars_to_pull(6, :east) fails :no_such_car(6)
}

test "a car can't be reached past a bumper or a car under repair" {
  var yard = ladder(20, [(50, [1, 2, 3])])
  yard.set_under_repair(2, true)
  expect yard.cars_to_pull(1, :west) fails :closed_end(west(1))
  expect yard.cars_to_pull(1, :east) fails :car_under_repair(2)
  expect yard.cars_to_pull(2, :east).map(car => car.id) == [3]
}

test "moves agree with the model, singly and as a list" (seed: u32) {
  var rng = random.new(seed)
  (start, first_model) = random_yard(edit rng, 12)
  var yard = copy start, model = copy first_model, made = List<Move>()
  for _ in 0..60 {
    move = random_move(edit rng, model)
    if model.after(move) is some(next) {
      expect model.faults(move).is_empty()
      yard.make_move(move)
      made.push(move)
      model = next
    } else {
      faults = model.faults(move)
      expect yard.check_move(move) fails reason and faults.has(reason)
      expect yard.make_move(move) fails reason and faults.has(reason)
      expect start.try_moves(made + [move, move]) fails bad
        and bad.index == made.size
        and faults.has(bad.reason)
    }

    expect yard.tracks.map(track => track.cars) == model.cars
  }

  expect start.try_moves(made).tracks.map(track => track.cars) == model.cars
}
