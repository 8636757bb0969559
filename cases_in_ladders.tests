// The office's cases, for a car or a train, in fixed ladder yards that are at most half full. One
// that's tried with both `limits` has to be answered with a search allowed, and without.

import ./helpers { block, east, in_order, west }
import ./ladder_yards { add_body_track, add_track, two_leads }
import ./model { Model }
import ./plan_checks { check_plan, check_train_plan }
import ./railyard { TrainPlan, plan_dig, plan_train, usual_max_positions }
import ./track { Car }
import ./train { TrainCar }
import ./yard { TrackEnd }

const limits = [0, usual_max_positions]

fn checked_train_plan(model: Model, train: [TrainCar], to: TrackEnd, limit: Int) -> TrainPlan {
  plan = plan_train(model.to_yard(), train, to, [], limit)
  check_train_plan(model, train, to, plan)
  plan
}

// Track 0 is the lead, and the last track is empty. On each of the others, the deepest car is 50
// long and the rest are 60.
fn short_cars_deepest(lead: Int, tracks: Int, length: Int, cars: Int, last_length: Int) -> Model {
  var model = Model {}
  add_track(edit model, lead, :west)
  for track in 1..=tracks {
    add_track(edit model, length, :east, cars)
    for edit car in model.cars[track][1..] { car.length = 60 }
  }

  add_track(edit model, last_length, :east)
  for track in 1..=tracks + 1 { model.connect(east(track), west(0)) }
  model
}

test "a train may fill the lead exactly" {
  model = short_cars_deepest(lead: 300, tracks: 10, length: 1_200, cars: 10, last_length: 1_200)
  ids = [101, 201, 301, 401, 501, 601]
  plan = checked_train_plan(model, each(block(1, ids), in_order(ids)), west(0), each(limits))
  expect model.to_yard().try_moves(plan.moves).room_on(0) == 0
}

test "a train that fills the lead may have the smallest and largest blocks, at either end" {
  var model = short_cars_deepest(lead: 300, tracks: 10, length: 1_200, cars: 10, last_length: 1_200)
  model.open_ends.push(east(0))
  ids = [101, 201, 301, 401, 501, 601]
  blocks = [Int.min_value(), -1, 0, 1, Int.max_value() - 1, Int.max_value()]
  train = List.filled_by(6, index => TrainCar { id: ids[index], block: blocks[index] })
  plan = checked_train_plan(model, train, each(west(0), east(0)), 0)
  expect plan.cars == ids and model.to_yard().try_moves(plan.moves).room_on(0) == 0
}

test "a train of 100 cars from 100 tracks may fill the lead exactly" {
  model = short_cars_deepest(lead: 5_000, tracks: 100, length: 3_600, cars: 30, last_length: 5_000)
  train = block(1, List.filled_by(100, index => 100 * index + 101))
  _ = checked_train_plan(model, train, west(0), each(limits))
}

// Track 3 is alone on the west ladder, and track 2 is the only way to the east one.
fn room_beyond_track_2() -> Model {
  var model = two_leads(300, 300)
  add_body_track(edit model, 3_000, :both)
  add_body_track(edit model, 3_000, :west, cars: 20)
  for _ in 4..=13 { add_body_track(edit model, 3_000, :east, cars: 10) }
  model
}

test "a train's cars are sorted beyond the destination, and brought back" {
  train = in_order(List.filled_by(20, index => 320 - index))
  plan = checked_train_plan(room_beyond_track_2(), train, east(2), each(limits))
  expect plan.moves.size <= 24 and plan.parked.is_empty()
}

test "the cars in a train's way pass over the destination, if that's the only way to the room" {
  plan = checked_train_plan(room_beyond_track_2(), in_order([320]), east(2), each(limits))
  expect plan.moves.size <= 14
}

test "a running track is cleared over the lead that takes its cars whole, at either end" {
  var model = each(two_leads(600, 1_500, cars_on_west_lead: 11), two_leads(100, 1_500))
  for _ in 2..=11 { add_body_track(edit model, 3_000, :both, cars: 30) }
  add_body_track(edit model, 3_000, :west, cars: 1)
  add_body_track(edit model, 3_000, :east)

  limit = each(limits)
  for (layout, to) in [(model, east(13)), (model.mirrored(), west(13))] {
    plan = plan_dig(layout.to_yard(), 1201, to, limit)
    check_plan(layout, 1201, to, plan)
    expect plan.moves.size <= 6
    expect checked_train_plan(layout, in_order([1201]), to, limit).moves.size <= 6
  }
}

test "a plan may empty the destination to come in by its other end, and then puts nothing back" {
  var model = two_leads(600, 600)
  for _ in 2..=11 { add_body_track(edit model, 3_000, :both, cars: 30) }
  add_body_track(edit model, 3_000, :both, cars: 10)

  plan = plan_dig(model.to_yard(), 228, west(12), 0)
  check_plan(model, 228, west(12), plan)
  expect plan.moves.size == 4 and plan.put_back is none
  expect plan.parked.map(parked => (parked.car, parked.track))
    == [(229, 1), (230, 1)] + model.cars[12].map(car => (car.id, 2))
}

test "room for a train is made over the lead that takes the destination's cars whole" {
  var model = two_leads(600, 1_500, cars_on_west_lead: 11)
  add_body_track(edit model, 3_000, :both, cars: 30)
  add_body_track(edit model, 5_000, :west, cars: 48)
  for track in 4..=13 {
    add_body_track(edit model, 3_000, if track < 8 { :west } else { :east })
  }

  // Two moves take 18 cars off, one or two clear the west lead, and eight bring the train.
  train = block(1, model.cars[3].map(car => car.id))
  expect checked_train_plan(model, train, west(2), 0).moves.size <= 12
  expect checked_train_plan(model.mirrored(), train, east(2), 0).moves.size <= 12
}

test "a string goes whole around a short track, wherever that was entered" {
  short = each(2..=11)
  var model = two_leads(600, 600)
  for track in 2..=11 {
    add_body_track(edit model, if track == short { 100 } else { 1_500 }, :both)
  }

  add_body_track(edit model, 1_500, :west, cars: 10)
  add_body_track(edit model, 1_500, :east)

  train = block(1, model.cars[12].map(car => car.id))
  plan = checked_train_plan(model, train, east(13), each(limits))
  expect plan.moves.map(move => move.count) == [10, 10, 10, 10]
}

test "there's no room for a car that's behind one too long ever to leave its track" {
  var model = Model {}
  add_track(edit model, 80, :west)
  for track in 1..=11 {
    add_track(edit model, 1_500, :east, cars: if track <= 10 { 10 } else { 0 })
    model.connect(east(track), west(0))
  }

  model.cars[1][9].length = 89
  (yard, limit) = (model.to_yard(), each(limits))
  expect plan_dig(yard, 109, east(11), limit) fails :no_room
  expect plan_dig(yard, 109, east(1), limit) fails :no_room
  expect plan_train(yard, in_order([109]), east(11), [], limit) fails :no_room
  expect plan_dig(yard, 110, east(11), limit) fails :no_route
  check_plan(model, 209, east(11), plan_dig(yard, 209, east(11), limit))
}

// No car that's 89 long fits a lead.
fn short_leads() -> Model {
  var model = two_leads(80, 80)
  for _ in 2..=11 { add_body_track(edit model, 1_000, :both, cars: 9) }
  add_body_track(edit model, 1_000, :both)
  model
}

test "cars go around tracks that a long car blocks, or else over the destination" {
  var model = short_leads()
  for track in 2..=each(10, 11) { model.cars[track][4].length = 89 }
  _ = checked_train_plan(model, in_order([201, 309, 401, 509]), each(west(12), east(12)), 0)
}

test "a train has the room that a long car leaves on the destination, and no more" {
  var model = short_leads()
  model.cars[2][4].length = 89
  ids = (model.cars[3] + model.cars[4] + model.cars[5]).map(car => car.id)
  _ = checked_train_plan(model, block(1, ids[..18]), west(2), 0)
  expect plan_train(model.to_yard(), block(1, ids[..19]), west(2), [], 0) fails :no_room
}

test "there's no room for cars in the wrong order, if both leads are under repair" {
  var model = Model {}
  add_track(edit model, 600, :west, cars: 6)
  add_track(edit model, 600, :west)
  model.cars[0][5].is_under_repair = true
  model.cars[1] = [Car { id: 9, length: 50, is_under_repair: true }]
  for track in 2..=12 {
    add_track(edit model, 1_500, :east, cars: if track <= 11 { 10 } else { 0 })
    for lead in [0, 1] { model.connect(east(track), west(lead)) }
  }

  limit = each(limits)
  expect plan_train(model.to_yard(), in_order([4, 5]), east(12), [], limit) fails :no_room
  _ = checked_train_plan(model, in_order([5, 4]), east(12), limit)
}

test "there's no room for cars that come from both sides of one that can never leave" {
  var model = two_leads(600, 600, cars_on_west_lead: 2)
  model.cars[0][0].is_under_repair = true
  model.cars[1] = [Car { id: 8, length: 50 }, Car { id: 9, length: 50, is_under_repair: true }]
  for _ in 2..=12 { add_body_track(edit model, 1_500, :both, cars: 10) }
  expect plan_train(
    model.to_yard(),
    block(1, [2, 8]),
    each(west(12), east(12)),
    [],
    0,
  ) fails :no_room
}

test "a car that comes off a lead under repair isn't parked where a long car shuts it in" {
  var model = two_leads(80, 600)
  model.cars[1] =
    List.filled_by(3, index => Car { id: index + 1, length: 50, is_under_repair: index == 2 })
  add_body_track(edit model, 1_000, :east)
  for _ in 3..=11 { add_body_track(edit model, 1_000, :both, cars: 9) }
  add_body_track(edit model, 1_000, :west)
  model.cars[3][4].length = 89
  _ = checked_train_plan(model, in_order(each([1, 2], [2, 1])), west(12), 0)
}

test "the destination's cars stay if the train fits a shorter track between the ladders" {
  var model = two_leads(600, 600)
  add_body_track(edit model, 3_000, :both, cars: 30)
  add_body_track(edit model, 400, :both)
  for track in 4..=13 {
    add_body_track(edit model, 1_500, if track < 9 { :west } else { :east }, cars: 10)
  }

  expect checked_train_plan(model, in_order([401, 501]), east(2), 0).parked.is_empty()
}
