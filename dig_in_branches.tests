// Digging out one car in yards that branch, where the free room lies beyond running tracks with
// cars on them.

import random
import ./drawn_yards { fill_last_track, longest_car, random_open_end }
import ./helpers { east, ladder, lay, west }
import ./model { Model }
import ./plan_checks { check_plan }
import ./railyard { plan_dig, usual_max_positions }
import ./track { Car, End, OpenEnds }
import ./yard { TrackEnd, Yard }

fn ids(first: Int, count: Int) -> List<Int> { List.filled_by(count, index => first + index) }

fn expect_plan(yard: Yard, car: Int, to: TrackEnd, max_positions: Int = 0) {
  expect yard.try_moves(plan_dig(yard, car, to, max_positions).moves).is_first(car, to)
}

test "a car is dug out when the room lies beyond one full running track, or two" {
  var yard = ladder(300, [(1_500, ids(1, 20))], car_length: 50)
  lay(edit yard, 1_000, :both, ids(101, 20), car_length: 50)
  lay(edit yard, 300, :both, ids(201, each(0, 6)), car_length: 50)
  yard.connect(east(2), west(0))
  yard.connect(east(3), west(2))
  for track in 4..=7 {
    lay(edit yard, 1_500, :east)
    yard.connect(east(track), west(3))
  }

  expect_plan(yard, 1, each(east(1), west(0)), each(usual_max_positions, 0))
}

// Track 1 has the cars 1 to 10. Each running track leads on from the one before, and the first from
// the lead. Two empty tracks lie beyond the last.
fn yard_with_running_tracks(running: [(Int, List<Int>)]) -> Yard {
  var yard = ladder(30, [(100, ids(1, 10))])
  var joint = west(0)
  for (length, cars) in running {
    lay(edit yard, length, :both, cars)
    yard.connect(joint, east(yard.track_count() - 1))
    joint = west(yard.track_count() - 1)
  }

  for _ in 0..2 {
    lay(edit yard, 1_000, :east)
    yard.connect(joint, east(yard.track_count() - 1))
  }

  yard
}

test "a long row of running tracks is cleared, be they full or not" {
  cars = each(1, 3, 4)
  yard = yard_with_running_tracks(List.filled_by(20, row => (40, ids(100 + 10 * row, cars))))
  expect_plan(yard, each(1, 150), each(east(1), west(0), east(2), west(12)))
}

test "a running track's car that's too long to go on is parked on the near side" {
  var yard = yard_with_running_tracks([(40, [11, 12]), (15, [])])
  yard.add_car(east(2), Car { id: 13, length: 20 })

  // While only the lead can hold it, that takes a search.
  expect_plan(yard, 1, east(1), usual_max_positions)

  lay(edit yard, 20, :east)
  yard.connect(east(6), west(0))
  expect_plan(yard, 1, east(1))
}

test "a long car is parked nearby, and the short ones behind it go over a short running track" {
  var yard = yard_with_running_tracks([(15, [11])])
  for _ in 0..2 { _ = yard.remove_car(east(1)) }
  yard.add_car(east(1), Car { id: 12, length: 20 })
  lay(edit yard, 20, :east)
  yard.connect(east(5), west(0))
  expect_plan(yard, 1, east(1))
}

test "a running track that can't be cleared is passed over for one that can" {
  var yard = yard_with_running_tracks([(40, []), (15, [])])
  yard.add_car(
    east(2),
    each(Car { id: 11, length: 40 }, Car { id: 11, length: 10, is_under_repair: true }),
  )
  expect plan_dig(yard, 1, east(1), 0) fails :gave_up

  lay(edit yard, 40, :both, ids(21, 4))
  yard.connect(west(0), east(6))
  yard.connect(west(6), east(3))
  expect_plan(yard, 1, east(1))
}

// Draws a yard whose tracks branch off each other at any end, often several in a row and sometimes
// in a loop. Most are full or nearly so, and each is long enough for any car.
fn crowded_branches(edit rng: random.Rng) -> Model {
  var model = Model {}
  model.add_track(longest_car + rng.below(600), :both)
  fill_last_track(edit rng, edit model, 100)
  for _ in 0..2 + rng.below(10) {
    joint = if rng.below(2) == 0 {
      model.open_ends[model.open_ends.size - 1]
    } else {
      random_open_end(edit rng, model)
    }

    length = longest_car + rng.below(600)
    add_branch(edit rng, edit model, joint, length, is_through: rng.below(4) > 0)
    percent = [0, rng.below(100), 100, 100][rng.below(4)]
    fill_last_track(edit rng, edit model, percent)
  }

  for _ in 0..rng.below(3) {
    (a, b) = (random_open_end(edit rng, model), random_open_end(edit rng, model))
    if a.track != b.track { model.connect(a, b) }
  }

  model
}

// Adds an empty track, and connects either of its ends to `joint`.
fn add_branch(
  edit rng: random.Rng,
  edit model: Model,
  joint: TrackEnd,
  length: Int,
  is_through: Bool,
) {
  at = TrackEnd { track: model.lengths.size, end: End.all[rng.below(2)] }
  one_end = if at.end is :west { OpenEnds.west } else { :east }
  model.add_track(length, if is_through { :both } else { one_end })
  model.connect(joint, at)
}

// Adds fans of three empty tracks, at up to three ends. Together they'd hold all the cars twice.
fn add_ample_room(edit rng: random.Rng, edit model: Model) {
  joints = List.filled_by(1 + rng.below(3), _ => random_open_end(edit rng, model))
  all_cars = model.cars.sum(cars => cars.sum(car => car.length))
  for joint in joints {
    for _ in 0..3 {
      length = longest_car + 2 * all_cars / (3 * joints.size)
      add_branch(edit rng, edit model, joint, length, is_through: false)
    }
  }
}

// Adds a track between two of the `ends` that's no way to room, since it's too short for some cars
// or holds one under repair.
fn add_false_way(edit rng: random.Rng, edit model: Model, ends: [TrackEnd]) {
  track = model.lengths.size
  if rng.below(2) == 0 {
    model.add_track(1 + rng.below(longest_car - 1), :both)
  } else {
    model.add_track(2_000, :both)
    model.cars[track].push(Car { id: -track, length: 50, is_under_repair: true })
  }

  for at in [west(track), east(track)] { model.connect(at, ends[rng.below(ends.size)]) }
}

test "with ample room anywhere beyond movable cars, any car gets to any open end at once" (
  seed: u32,
) {
  var rng = random.new(seed)
  var model = crowded_branches(edit rng)
  add_ample_room(edit rng, edit model)
  sound = copy model
  for _ in 0..rng.below(3) { add_false_way(edit rng, edit model, sound.open_ends) }

  yard = model.to_yard()
  for track, cars in sound.cars {
    car = rng.choice(cars) else continue
    for to in sound.open_ends.filter(at => at.track == track) + [random_open_end(edit rng, sound)] {
      check_plan(model, car.id, to, plan_dig(yard, car.id, to, 0))
    }
  }
}
