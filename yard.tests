import ./helpers { east, lay, picture, west }

test "cars arrive and leave at either open end" {
  var yard = Yard.new()
  lay(edit yard, 50, :both, [1, 2])
  yard.add_car(west(0), Car { id: 3, length: 25 })
  expect picture(yard) == "3 1 2" and yard.room_on(0) == 5
  expect yard.remove_car(east(0)).id == 2 and yard.remove_car(west(0)).id == 3
  expect yard.cars_on(0) == [Car { id: 1, length: 10 }] and yard.room_on(0) == 40
}

test "a track needs a length, and has to exist" {
  var yard = Yard.new()
  expect yard.add_track(each(0, -1), :both) fails :bad_length
  expect yard.add_track(1, :both) == 0 and yard.track_count() == 1
  expect yard.cars_on(1) fails :no_such_track(1)
  expect yard.room_on(-1) fails :no_such_track(-1)
}

test "a car that can't come in is refused" {
  var yard = Yard.new()
  lay(edit yard, 30, :east, [1])
  lay(edit yard, 30, :east)
  expect yard.add_car(east(2), Car { id: 2, length: 10 }) fails :no_such_track(2)
  expect yard.add_car(west(0), Car { id: 2, length: 10 }) fails :closed_end(west(0))
  expect yard.add_car(east(0), Car { id: 2, length: 0 }) fails :bad_length
  expect yard.add_car(east(1), Car { id: 1, length: 10 }) fails :duplicate_car(1)
  expect yard.add_car(east(0), Car { id: 2, length: each(21, Int.max_value()) }) fails :overfills(0)
  yard.add_car(east(0), Car { id: 2, length: 20 })
  expect picture(yard) == "1 2 |"
}

test "a car that has left can come back" {
  var yard = Yard.new()
  lay(edit yard, 30, :east, [1])
  lay(edit yard, 30, :west, [2, 3])
  car = yard.remove_car(east(0))
  expect yard.locate(1) fails :no_such_car(1)
  expect yard.remove_car(east(0)) fails :too_few_cars(0)
  expect yard.remove_car(east(1)) fails :closed_end(east(1))
  yard.add_car(west(1), car)
  expect yard.locate(3) == Position { track: 1, index: 2 }
}

test "a car under repair stays until its mark is cleared" {
  var yard = Yard.new()
  lay(edit yard, 30, :east, [1, 2])
  yard.set_under_repair(2, true)
  expect yard.remove_car(east(0)) fails :car_under_repair(2)
  yard.set_under_repair(2, false)
  expect yard.remove_car(east(0)).id == 2
  expect yard.set_under_repair(2, true) fails :no_such_car(2)
}
