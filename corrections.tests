// Correcting the length of a car or a track.

import ./helpers { east, ladder, move, picture, west }
import ./track { Car }
import ./yard { BadMove, Yard }

fn office_yard() -> Yard {
  cars: List<List<Int>> = [[1, 2, 3, 4, 5, 6, 7, 8], [11, 12, 13], []]
  var yard = ladder(300, cars.map(ids => (600, ids)), car_length: 50)
  yard.set_under_repair(12, true)
  yard
}

test "a buried car can be made longer, shorter or the same, and keeps its place" {
  var yard = office_yard()
  for (length, room) in [(80, 170), (20, 230), (20, 230)] {
    yard.correct_car_length(3, length)
    expect picture(yard) == "| 1 2 3 4 5 6 7 8 | 11 12 13 |"
    expect yard.cars_on(1)[2] == Car { id: 3, length } and yard.room_on(1) == room
  }
}

test "a car may grow to fill its track, but no further" {
  var yard = office_yard()
  expect yard.correct_car_length(3, each(251, Int.max_value())) fails :overfills(1)
  expect yard == office_yard()

  for _ in 0..2 { yard.correct_car_length(3, 250) }
  expect yard.room_on(1) == 0
  expect yard.correct_car_length(8, 51) fails :overfills(1)
}

test "a car's correction needs a length, and a car that's in the yard" {
  var yard = office_yard()
  expect yard.correct_car_length(3, each(0, -5, Int.min_value())) fails :bad_length
  expect yard.correct_car_length(99, 50) fails :no_such_car(99)
  expect yard == office_yard()
}

test "a car leaves the yard with its corrected length, and frees that much room" {
  var yard = office_yard()
  yard.correct_car_length(8, 70)
  expect yard.remove_car(east(1)) == Car { id: 8, length: 70 } and yard.room_on(1) == 250
}

test "a draft's copy keeps the lengths that it was made with, and a new draft has the new ones" {
  var yard = office_yard()
  pull = move(1, east(1), west(0))
  draft = yard.try_moves([pull])
  yard.correct_car_length(8, 70)
  expect yard.room_on(1) == 180
  expect draft.cars_on(0) == [Car { id: 8, length: 50 }] and draft.room_on(0) == 250

  expect yard.try_moves([pull]).room_on(0) == 230
  expect yard.try_moves(List.filled(6, pull)) fails BadMove { index: 5, reason: :overfills(0) }
}
