// Making up trains in drawn ladder yards that are half empty, with no search.

import random
import ./drawn_yards { fill_last_track, longest_car, random_open_end }
import ./helpers { block, east, in_order, west }
import ./ladder_yards {
  add_body_track, add_destination, bridged_yard, east_lead, first_body_track, ladder_yard,
  two_leads, west_lead, yard_with_departures,
}
import ./layout { Layout }
import ./model { Model }
import ./plan_checks { check_plan, check_train_plan }
import ./railyard { TrainPlan, plan_dig, plan_train }
import ./route { Goal, car_can_come_first }
import ./track { Car, End }
import ./train { TrainCar }
import ./yard { TrackEnd, Yard }

// Draws strings of sound cars from these tracks, as far as they fit in `length`. Some are of one
// block, some of blocks that rise or fall, and some of any blocks.
fn random_train(edit rng: random.Rng, model: Model, tracks: [Int], length: Int) -> List<TrainCar> {
  var train = List<TrainCar>(), left = length
  (blocks, longest) = ([1, 4, 1_000][rng.below(3)], [1, 4, 12][rng.below(3)])
  for _ in 0..1 + rng.below(20) {
    cars = model.cars[tracks[rng.below(tracks.size)]]
    if cars.is_empty() { continue }
    (first, step) = (rng.below(blocks), rng.below(4) - 1)
    for index, car in cars[rng.below(cars.size)..].first_items(1 + rng.below(longest)) {
      if car.is_under_repair or car.length > left or train.any(each => each.id == car.id) { break }
      train.push(TrainCar {
        id: car.id,
        block: if step == 2 { rng.below(blocks) } else { first + step * index },
      })

      left -= car.length
    }
  }

  rng.shuffle(edit train)
  train
}

fn all_tracks(model: Model) -> List<Int> { List.filled_by(model.lengths.size, track => track) }

// Returns the train's longest strings of one block, and of whole blocks that follow each other in
// the order that they're wanted from `end`. No way through these yards reverses a string.
fn strings_of(model: Model, train: [TrainCar], end: End) -> List<List<Car>> {
  block_of = Map.of(train, car => (car.id, car.block))
  var blocks = train.map(car => car.block).sorted()
  blocks.dedup()

  var strings = List<List<Car>>()
  for cars in model.cars {
    var whole = List<Car>(), next: Int? = none
    for run in (if end is :west { copy cars } else { cars.reversed() }).chunks_by(
      car => block_of.get(car.id)
    ) {
      number = block_of.get(run[0].id)
      if number is not none { strings.push(run) }
      is_whole = run.size == train.count(car => car.block == number)
      if not is_whole or number != next { strings.push(replace(edit whole, [])) }
      if is_whole { whole.extend(run) }
      next = blocks.first_where(each => number is some(last) and each > last)
    }

    strings.push(whole)
  }

  strings.filter(string => string.size > 1)
}

fn check_good_plan(model: Model, train: [TrainCar], to: TrackEnd, plan: TrainPlan) {
  check_train_plan(model, train, to, plan)
  expect not model.moves_others_on(to.track, plan.moves, plan.cars)

  var arrivals = List<List<Int>>()
  for index, cut in model.cuts(plan.moves) {
    if plan.moves[index].to.track == to.track { arrivals.push(cut) }
  }

  lead = min(model.lengths[west_lead], model.lengths[east_lead])
  for string in strings_of(model, train, to.end) {
    if string.sum(car => car.length) > lead { continue }
    for cut in arrivals {
      expect string.count(car => cut.has(car.id)) % string.size == 0
    }
  }
}

test "with no repairs, any train is made up, its strings stay whole and no other car joins it" (
  seed: u32,
) {
  set_time_limit(120s)
  var rng = random.new(seed)
  var model = yard_with_departures(edit rng).without_repairs()
  to = add_destination(edit rng, edit model)
  train = random_train(edit rng, model, all_tracks(model), model.lengths[to.track])
  if train.is_empty() { return }
  check_good_plan(model, train, to, plan_train(model.to_yard(), train, to, [], 0))
}

test "short body tracks split no string, if one track between the ladders is long enough" (
  seed: u32,
) {
  set_time_limit(120s)
  var rng = random.new(seed)
  var model = yard_with_departures(edit rng).without_repairs()
  var between: List<Int> = [6, 7, 8, 9]
  rng.shuffle(edit between)
  for track in between[..1 + rng.below(3)] {
    model.lengths[track] = longest_car + rng.below(200)
    model.cars[track].truncate(rng.below(2))
  }

  to = add_destination(edit rng, edit model)
  one_ladder = all_tracks(model).filter(track => 2 <= track < 6)
  train = random_train(edit rng, model, one_ladder, model.lengths[to.track])
  if train.is_empty() { return }
  check_good_plan(model, train, to, plan_train(model.to_yard(), train, to, [], 0))
}

// May put a lead under repair, and add tracks that are to be left alone. Returns those, and perhaps
// a lead too.
fn add_troubles(edit rng: random.Rng, edit model: Model) -> List<Int> {
  var left_alone = List<Int>()
  for _ in 0..rng.below(3) {
    left_alone.push(model.lengths.size)
    add_body_track(edit model, 1_200, :both)
    fill_last_track(edit rng, edit model, 50)
  }

  if rng.below(6) == 0 { left_alone.push(rng.below(first_body_track)) }
  for lead in [west_lead, east_lead] {
    cars = model.cars[lead].size
    if cars > 0 and rng.below(4) == 0 { model.cars[lead][rng.below(cars)].is_under_repair = true }
  }

  left_alone
}

// Leaves out the cars that have no route, since most trains would otherwise have one of those.
fn cars_in_reach(model: Model, to: TrackEnd) -> Model {
  yard = model.to_yard()
  layout = Layout(yard)
  cars =
    model.cars.map(all => all.filter(car => car_can_come_first(yard, layout, Goal { car, to })))
  Model { ..model, cars }
}

// Expects a plan or a final answer with no search, and returns none for the latter. It's proved
// that there's no plan after one of those, so they need no model.
fn plan_unless_final(yard: Yard, train: [TrainCar], to: TrackEnd, left_alone: [Int]) -> TrainPlan? {
  plan_train(yard, train, to, left_alone, 0) catch problem {
    expect problem is :no_route | :no_room
    return none
  }
}

test "with repairs and tracks left alone, a train gets a good plan or a final answer" (seed: u32) {
  set_time_limit(120s)
  var rng = random.new(seed)
  var whole = ladder_yard(edit rng, 20, 50)
  left_alone = add_troubles(edit rng, edit whole)
  to = add_destination(edit rng, edit whole)
  (yard, model) = (whole.to_yard(), whole.leaving_alone(left_alone))

  in_reach = cars_in_reach(model, to)

  for (source, tracks) in [
    (model, all_tracks(model)),
    (in_reach, all_tracks(model)),
    (in_reach, all_tracks(model).filter(track => track < first_body_track)),
  ] {
    train = random_train(edit rng, source, tracks, model.lengths[to.track])
    if train.is_empty() { continue }
    plan = plan_unless_final(yard, train, to, left_alone) else continue
    check_good_plan(model, train, to, plan)
  }
}

// Adds a lead with a car under repair, which is connected to the same ends as `lead`.
fn add_repaired_twin(edit rng: random.Rng, edit model: Model, lead: Int) {
  twin = model.lengths.size
  model.add_track(300 + rng.below(600), :both)
  fill_last_track(edit rng, edit model, 100)
  for (from, to) in model.connections.filter(((from, _)) => from.track == lead) {
    model.connect(TrackEnd { ..from, track: twin }, to)
  }

  cars = model.cars[twin].size
  model.cars[twin][rng.below(cars)].is_under_repair = true
}

test "with several leads under repair, a train of their cars gets a plan or a final answer" (
  seed: u32,
) {
  set_time_limit(120s)
  var rng = random.new(seed)
  var whole = ladder_yard(edit rng, 20, 50)
  to = add_destination(edit rng, edit whole)
  for lead in [west_lead, east_lead] {
    for _ in 0..1 + rng.below(3) { add_repaired_twin(edit rng, edit whole, lead) }
  }

  // Usually no sound lead is left.
  left_alone = [west_lead, east_lead].filter(_ => rng.below(6) > 0)
  model = whole.leaving_alone(left_alone)
  twins = all_tracks(model).filter(track => track > to.track)
  for _ in 0..4 {
    train = random_train(edit rng, cars_in_reach(model, to), twins, model.lengths[to.track])
    if train.is_empty() { continue }
    plan = plan_unless_final(whole.to_yard(), train, to, left_alone) else continue
    check_train_plan(model, train, to, plan)
  }
}

test "with leads too short for some cars, a car or a train gets a plan or a final answer" (
  seed: u32,
) {
  set_time_limit(120s)
  var rng = random.new(seed)
  var model = yard_with_departures(edit rng)
  for lead in [west_lead, east_lead] {
    if rng.below(4) == 0 { continue }
    model.lengths[lead] = 60 + rng.below(longest_car - 60)
    model.cars[lead] = []
  }

  to = if rng.below(2) == 0 {
    add_destination(edit rng, edit model)
  } else {
    random_open_end(edit rng, model)
  }

  if to.track < first_body_track or model.has_repair_on(to.track) { return }
  (yard, in_reach) = (model.to_yard(), cars_in_reach(model, to))
  for track in all_tracks(model) {
    car = (rng.choice(model.cars[track]) else continue).id
    plan = plan_dig(yard, car, to, 0) catch problem {
      expect problem is not :gave_up
      continue
    }

    check_plan(model, car, to, plan)
  }

  others = all_tracks(model).filter(track => track != to.track)
  for tracks in [others, [others[rng.below(others.size)]]] {
    train = random_train(edit rng, in_reach, tracks, model.lengths[to.track])
    if train.is_empty() { continue }
    plan = plan_unless_final(yard, train, to, []) else continue
    check_train_plan(model, train, to, plan)
  }
}

test "a train is made up on any sound body track, whatever stands there" (seed: u32) {
  set_time_limit(120s)
  var rng = random.new(seed)
  model = yard_with_departures(edit rng)
  to = random_open_end(edit rng, model)
  if to.track < first_body_track or model.has_repair_on(to.track) { return }

  in_reach = cars_in_reach(model, to)
  for tracks in [all_tracks(model), all_tracks(model).filter(track => track == to.track)] {
    train = random_train(edit rng, in_reach, tracks, model.lengths[to.track])
    if train.is_empty() { continue }
    check_train_plan(model, train, to, plan_train(model.to_yard(), train, to, [], 0))
  }
}

test "a train is made up on an empty lead, if an empty body track on it would hold the train" (
  seed: u32,
) {
  set_time_limit(120s)
  var rng = random.new(seed)
  var model = yard_with_departures(edit rng)
  spare = add_destination(edit rng, edit model).track
  leads = model.connections.filter(((from, _)) => from.track == spare).map(((_, at)) => at.track)
  lead = leads[rng.below(leads.size)]
  model.cars[lead] = []

  ends = model.open_ends.filter(at => at.track == lead)
  to = ends[rng.below(ends.size)]
  train = random_train(edit rng, cars_in_reach(model, to), all_tracks(model), model.lengths[spare])
  if train.is_empty() { return }

  // The less room the train leaves on the lead, the fewer cars can pass it there.
  cars = model.cars.flat_map(all => all.filter(car => train.any(each => each.id == car.id)))
  length = cars.sum(car => car.length) + [0, 0, rng.below(100), rng.below(600)][rng.below(4)]
  model.lengths[lead] = max(length, longest_car)
  check_train_plan(model, train, to, plan_train(model.to_yard(), train, to, [], 0))
}

test "cars pass over the destination if it's the only track between the ladders" (seed: u32) {
  var rng = random.new(seed)
  (model, to) = bridged_yard(edit rng, [2, 4, 6, 8, 10, 12])
  train = random_train(edit rng, model, all_tracks(model), 1_200)
  if train.is_empty() { return }
  check_good_plan(model, train, to, plan_train(model.to_yard(), train, to, [], 0))
}

test "a train is made up between two ladders, however the room is divided between them" (
  seed: u32,
) {
  set_time_limit(120s)
  var rng = random.new(seed)
  stubs = List.filled_by([1, 1, 2, 10, 11, 11, rng.below(13)][rng.below(7)], index => index + 2)
  var (model, to) = bridged_yard(edit rng, stubs)

  // The destination may have cars on it, and there may be another way across for the short cars.
  if rng.below(3) == 0 { fill_last_track(edit rng, edit model, 50) }
  if rng.below(3) == 0 { add_body_track(edit model, 60, :both) }

  for tracks in [all_tracks(model), [2, 13]] {
    train = random_train(edit rng, model, tracks, 1_200)
    if train.is_empty() { continue }
    plan = plan_train(model.to_yard(), train, to, [], 0)
    check_train_plan(model, train, to, plan)

    if not model.cars[to.track].is_empty() { continue }
    expect plan.parked.all(parked => parked.track != to.track)

    // Other cars have no need to pass if each ladder has four tracks.
    if 4 <= stubs.size <= 8 {
      expect not model.moves_others_on(to.track, plan.moves, plan.cars)
    }
  }
}

test "a string isn't split to couple part of it to what the first cut left of a block" {
  var model = two_leads(40, 20)
  for _ in 2..=6 { add_body_track(edit model, 120, :both) }
  model.cars[2] = List.filled_by(6, index => Car { id: index + 1, length: 10 })
  model.cars[3] = List.filled_by(6, index => Car { id: index + 11, length: 10 })
  train = in_order([5, 4]) + block(3, [3, 11])
  check_good_plan(model, train, east(6), plan_train(model.to_yard(), train, east(6), [], 0))
}

test "a train of 80 cars is made up from 40 tracks, at either end" {
  var model = Model {}, train = List<TrainCar>()
  model.add_track(900, :west)
  for track in 1..=41 {
    model.add_track(if track == 41 { 4_000 } else { 3_000 }, :both)
  }

  model.add_track(900, :east)
  for track in 1..=41 {
    model.connect(east(track), west(0))
    model.connect(west(track), east(42))
  }

  for track in 1..=40 {
    model.cars[track] = List.filled_by(25, index => Car { id: 100 * track + index + 1, length: 50 })
    for number in [5, 20] {
      train.push(TrainCar { id: 100 * track + number, block: track % 4 })
    }
  }

  to = each(east(41), west(41))
  plan = plan_train(model.to_yard(), train, to, [], 0)
  check_train_plan(model, train, to, plan)
  expect plan.put_back is not none and not model.moves_others_on(41, plan.moves, plan.cars)
}

// Counts the moves that dig out a train's cars one at a time, from its rear, with none put back.
fn moves_one_at_a_time(start: Yard, train: [TrainCar], to: TrackEnd) -> Int {
  var yard = copy start, total = 0
  for car in reverse train.sorted_by(each => each.block) {
    moves = plan_dig(yard, car.id, to, 0).moves
    yard.make_moves(moves)
    total += moves.size
  }

  total
}

// These trains are in exact order and drawn car by car, so strings are of little help.
test "plans take fewer moves in all than digging out the cars one at a time" {
  set_time_limit(120s)
  (size, has_two_ladders) = (each(2, 3, 5, 15, 30), each(false, true))
  var planned = 0, dug = 0
  for seed in 0..100 {
    var rng = random.new(seed)
    var model = ladder_yard(edit rng, 20, 50).without_repairs()
    to = east(model.lengths.size)
    add_body_track(edit model, 2_600, :both)
    if not has_two_ladders { model = model.leaving_alone([west_lead]) }

    served = model.connections.filter(((from, _)) => from == west(east_lead))
    var cars = served.flat_map(((_, at)) => model.cars[at.track].map(car => car.id))
    rng.shuffle(edit cars)
    train = in_order(cars[..size])
    yard = model.to_yard()
    planned += plan_train(yard, train, to, [], 0).moves.size
    dug += moves_one_at_a_time(yard, train, to)
  }

  expect planned < dug
}
