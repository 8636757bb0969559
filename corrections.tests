// Correcting the length of a car or a track.

import random
import ./aftermath { Parked }
import ./drawn_yards { random_move, random_open_end, random_yard }
import ./helpers { block, east, in_order, ladder, lay, move, picture, west }
import ./model { Model }
import ./railyard { NoPlan, plan_dig, plan_train, usual_max_positions }
import ./track { Car }
import ./yard { BadMove, Move, TrackEnd, Yard }

fn office_yard() -> Yard {
  cars: List<List<Int>> = [[1, 2, 3, 4, 5, 6, 7, 8], [11, 12, 13], []]
  var yard = ladder(300, cars.map(ids => (600, ids)), car_length: 50)
  yard.set_under_repair(12, true)
  yard
}

test "a buried car can be made longer, shorter or the same, and keeps its place" {
  var yard = office_yard()
  for (length, room) in [(80, 170), (20, 230), (20, 230)] {
    yard.correct_car_length(3, length)
    expect picture(yard) == "| 1 2 3 4 5 6 7 8 | 11 12 13 |"
    expect yard.cars_on(1)[2] == Car { id: 3, length } and yard.room_on(1) == room
  }
}

test "a car may grow to fill its track, but no further" {
  var yard = office_yard()
  expect yard.correct_car_length(3, each(251, Int.max_value())) fails :overfills(1)
  expect yard == office_yard()

  for _ in 0..2 { yard.correct_car_length(3, 250) }
  expect yard.room_on(1) == 0
  expect yard.correct_car_length(8, 51) fails :overfills(1)
}

test "a car's correction needs a length, and a car that's in the yard" {
  var yard = office_yard()
  expect yard.correct_car_length(3, each(0, -5, Int.min_value())) fails :bad_length
  expect yard.correct_car_length(99, 50) fails :no_such_car(99)
  expect yard == office_yard()
}

test "a car leaves the yard with its corrected length, and frees that much room" {
  var yard = office_yard()
  yard.correct_car_length(8, 70)
  expect yard.remove_car(east(1)) == Car { id: 8, length: 70 } and yard.room_on(1) == 250
}

test "a draft's copy keeps the lengths that it was made with, and a new draft has the new ones" {
  var yard = office_yard()
  pull = move(1, east(1), west(0))
  draft = yard.try_moves([pull])
  yard.correct_car_length(8, 70)
  expect yard.room_on(1) == 180
  expect draft.cars_on(0) == [Car { id: 8, length: 50 }] and draft.room_on(0) == 250

  expect yard.try_moves([pull]).room_on(0) == 230
  expect yard.try_moves(List.filled(6, pull)) fails BadMove { index: 5, reason: :overfills(0) }
}

test "a track may shrink to the length of its cars, but no further" {
  var yard = office_yard()
  expect yard.correct_track_length(1, each(399, 1)) fails :overfills(1)
  expect yard == office_yard()

  for _ in 0..2 { yard.correct_track_length(1, 400) }
  expect yard.room_on(1) == 0
}

test "a track's correction needs a length, and a track that exists" {
  var yard = office_yard()
  for length in [0, -5, Int.min_value()] {
    for track in [1, 3] {
      expect yard.correct_track_length(track, length) fails :bad_length
    }
  }

  expect yard.correct_track_length(4, 600) fails :no_such_track(4)
  expect yard.correct_track_length(-1, 600) fails :no_such_track(-1)
  expect yard == office_yard()
}

test "the longest possible lengths don't overflow a correction" {
  var yard = office_yard()
  longest = Int.max_value()
  yard.correct_track_length(2, longest)
  expect yard.correct_car_length(11, longest - 99) fails :overfills(2)
  yard.correct_car_length(11, longest - 100)
  expect yard.room_on(2) == 0
  expect yard.correct_track_length(2, longest - 1) fails :overfills(2)

  yard.correct_car_length(11, 50)
  yard.correct_track_length(2, 600)
  expect yard == office_yard()
}

test "moves go by the corrected lengths" {
  var yard = office_yard()
  six = move(6, east(1), west(0))
  yard.check_move(six)

  yard.correct_car_length(3, 80)
  expect yard.check_move(six) fails :overfills(0)
  expect yard.make_move(six) fails :overfills(0)
  yard.check_move(move(5, east(1), west(0)))

  yard.correct_track_length(0, 330)
  yard.make_move(six)
  expect yard.room_on(0) == 0
}

test "corrections work on a track under repair, and the mark stays" {
  var yard = office_yard()
  yard.correct_car_length(12, 65)
  expect yard.room_on(2) == 435
  yard.correct_car_length(11, 40)
  expect yard.room_on(2) == 445
  yard.correct_track_length(2, 700)
  expect yard.room_on(2) == 545
  expect yard.make_move(move(2, east(2), west(0))) fails :car_under_repair(12)
}

test "arrivals go by a track's corrected length" {
  var yard = office_yard()
  yard.correct_track_length(1, 450)
  expect yard.room_on(1) == 50
  expect yard.add_car(east(1), Car { id: 9, length: 60 }) fails :overfills(1)
  yard.add_car(east(1), Car { id: 9, length: 50 })
}

test "both kinds of plan go by the corrected lengths" {
  var yard = office_yard()
  yard.correct_track_length(0, 40)
  expect plan_dig(yard, 8, east(3), usual_max_positions) fails :no_route
  expect plan_train(yard, block(1, [8]), east(3), [], usual_max_positions) fails :no_route

  yard.correct_car_length(8, 40)
  expect plan_dig(yard, 8, east(3), usual_max_positions).moves.size == 2
  expect plan_train(yard, block(1, [8]), east(3), [], usual_max_positions).moves.size == 2
}

test "a train has to fit its destination by the corrected lengths" {
  var yard = office_yard()
  train = block(1, [1, 2, 3, 4, 5, 6, 7, 8])
  yard.correct_track_length(3, 399)
  expect plan_train(yard, train, east(3), [], usual_max_positions) fails :refused(:overfills(3))

  yard.correct_car_length(1, 49)
  yard.make_moves(plan_train(yard, train, east(3), [], usual_max_positions).moves)
  expect yard.room_on(3) == 0
}

test "a long car keeps others from crossing its track, until a lead is corrected to take it" {
  var yard = Yard.new()
  lay(edit yard, 80, :east)
  lay(edit yard, 80, :west)
  lay(edit yard, 300, :both, [2], car_length: 89)
  lay(edit yard, 300, :west, [1], car_length: 50)
  for _ in 4..=5 { lay(edit yard, 300, :east) }
  for track in [2, 3] { yard.connect(east(0), west(track)) }
  for track in [2, 4, 5] { yard.connect(east(track), west(1)) }

  for length in [80, 88] {
    yard.correct_track_length(1, length)
    expect plan_dig(yard, 1, east(4), 0) fails :no_room
    expect plan_train(yard, in_order([1]), east(4), [], 0) fails :no_room
  }

  yard.correct_track_length(1, 89)
  (dug, train) = (plan_dig(yard, 1, east(4), 0), plan_train(yard, in_order([1]), east(4), [], 0))
  expect dug.moves.size == 6 and dug.parked == [Parked { car: 2, home: 2, track: 5 }]
  expect train.moves.size == 6 and train.parked == dug.parked
}

// Tries one correction in both. It may name a missing car or track, or a length that won't do.
fn correct_at_random(edit rng: random.Rng, edit yard: Yard, edit model: Model) {
  is_car = rng.below(2) == 0
  (number, length) = (rng.below(8) - 1, rng.below(if is_car { 6 } else { 11 }) - 1)
  (next, faults) = if is_car {
    model.with_car_length(number, length)
  } else {
    model.with_track_length(number, length)
  }

  {
    if is_car {
      yard.correct_car_length(number, length)
    } else {
      yard.correct_track_length(number, length)
    }
  } catch reason {
    expect faults.has(reason)
    return
  }

  expect faults.is_empty()
  model = next
}

test "corrections agree with the model, and so do the moves between them" (seed: u32) {
  var rng = random.new(seed)
  (start, first_model) = random_yard(edit rng, 12)
  var yard = copy start, model = copy first_model
  for _ in 0..60 {
    correct_at_random(edit rng, edit yard, edit model)
    expect yard == model.to_yard()

    step = random_move(edit rng, model)
    if model.after(step) is some(next) {
      yard.make_move(step)
      model = next
    } else {
      expect yard.make_move(step) fails _
    }
  }
}

type Answer = moves(List<Move>) | no_plan(NoPlan)

fn answers(yard: Yard, car: Int, to: TrackEnd) -> (Answer, Answer) {
  train = in_order([car, car + 1])
  (
    Answer.moves(plan_dig(yard, car, to, 50).moves) catch problem { :no_plan(problem) },
    Answer.moves(plan_train(yard, train, to, [], 50).moves) catch problem { :no_plan(problem) },
  )
}

test "a corrected yard gets the same plans as one that's entered afresh" (seed: u32) {
  var rng = random.new(seed)
  (start, first_model) = random_yard(edit rng, 6)
  var yard = copy start, model = copy first_model
  for _ in 0..20 {
    correct_at_random(edit rng, edit yard, edit model)
    (car, to) = (rng.below(4), random_open_end(edit rng, model))
    expect answers(yard, car, to) == answers(model.to_yard(), car, to)
  }
}
