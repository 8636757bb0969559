// Digging out one car in drawn yards like real ones: a ladder at each end, a dozen tracks, and
// hundreds of cars of mixed lengths. They're far too large for a full search, so each test knows in
// some other way that there is a plan.

import random
import ./drawn_yards { random_open_end }
import ./helpers { block, east, west }
import ./ladder_yards {
  east_lead, first_body_track, ladder_yard, uneven_leads, west_lead, yard_with_departures,
}
import ./model { Model }
import ./plan_checks { check_plan }
import ./railyard { plan_dig, plan_train }
import ./track { Car, End }
import ./yard { Move, TrackEnd }

// A car on a body track, the end by which it can leave, and the cars that are ahead of it there.
data Buried { car: Car, exit: TrackEnd, ahead: List<Car> }

// Returns none if it draws a car that a bumper or a repair shuts in.
fn random_buried(edit rng: random.Rng, model: Model) -> Buried? {
  exit = random_open_end(edit rng, model)
  if exit.track < first_body_track { return none }

  cars = if exit.end is :west {
    copy model.cars[exit.track]
  } else {
    model.cars[exit.track].reversed()
  }

  if cars.is_empty() { return none }
  depth = rng.below(cars.size)
  if cars[..=depth].any(car => car.is_under_repair) { return none }
  Buried { car: cars[depth], exit, ahead: cars[..depth] }
}

test "with room to spare, a plan is found at once, is short and spares the destination" (
  seed: u32,
) {
  var rng = random.new(seed)
  model = ladder_yard(edit rng, 20, 70)
  yard = model.to_yard()
  for _ in 0..12 {
    Buried { car, exit, ahead } = random_buried(edit rng, model) else continue

    // The car goes to another body track on the same ladder, which has room for it.
    to = TrackEnd { track: first_body_track + rng.below(8), end: exit.end }
    if to.track == exit.track { continue }
    if model.has_repair_on(to.track) {
      expect plan_dig(yard, car.id, to, 0) fails :no_route
      continue
    }

    plan = plan_dig(yard, car.id, to, 0)
    check_plan(model, car.id, to, plan)
    expect plan.parked.all(parked => parked.track != to.track)
    expect plan.moves.size <= crew_moves(model, exit, ahead, to)
  }
}

// Counts the moves of a crew that takes each string over the lead to the body track with most room,
// and then fetches the car. A string is as long as the lead and that track allow.
fn crew_moves(model: Model, exit: TrackEnd, ahead: [Car], to: TrackEnd) -> Int {
  lead = if exit.end is :west { west_lead } else { east_lead }
  var rooms = model.open_ends
    .filter(at => at.end == exit.end and at.track >= first_body_track)
    .filter(at => at.track != exit.track and at.track != to.track)
    .filter(at => not model.has_repair_on(at.track))
    .map(at => model.room_on(at.track))
  var moves = 2, next = 0
  while next < ahead.size {
    edit room = rooms.max_by(each => each) else panic("there are other tracks")
    var length = 0
    while next < ahead.size and length + ahead[next].length <= min(room, model.room_on(lead)) {
      length += ahead[next].length
      next += 1
    }

    expect length > 0
    room -= length
    moves += 2
  }

  moves
}

test "cars are cleared over the lead that takes them whole, whichever end is called west" (
  seed: u32,
) {
  var rng = random.new(seed)
  var model = uneven_leads(edit rng)
  var to = TrackEnd { track: 4 + rng.below(10), end: End.all[rng.below(2)] }
  if rng.below(2) == 0 { to = [west(2), east(3)][rng.below(2)] }
  car = model.cars[2 + rng.below(2)][0].id

  // The destination may be the only way from one ladder to the other.
  if to.track >= 4 and rng.below(2) == 0 {
    model.connections.retain(((a, b)) => [a, b].all(at => {
      at.track < 4 or at.track == to.track or (at.end is :west) == (at.track % 2 == 0)
    }))
  }

  // A crew takes two moves to clear a running track, and four to run the car through it.
  for (layout, end) in [(model, to), (model.mirrored(), to.far_end())] {
    expect plan_dig(layout.to_yard(), car, end, 0).moves.size <= 6
    expect plan_train(layout.to_yard(), block(1, [car]), end, [], 0).moves.size <= 6
  }
}

test "with room to spare, a car gets to any end that no repair shuts off" (seed: u32) {
  var rng = random.new(seed)
  model = ladder_yard(edit rng, 20, 60)
  yard = model.to_yard()
  for _ in 0..8 {
    buried = random_buried(edit rng, model) else continue
    to = random_open_end(edit rng, model)
    if model.has_repair_on(to.track) and to != buried.exit {
      expect plan_dig(yard, buried.car.id, to, 0) fails :no_route
    } else {
      check_plan(model, buried.car.id, to, plan_dig(yard, buried.car.id, to, 0))
    }
  }
}

// Draws a car from each track that has any, and asks for it at each open end of that track and at
// one more.
fn random_requests(edit rng: random.Rng, model: Model) -> List<(Int, TrackEnd)> {
  var requests = List<(Int, TrackEnd)>()
  for track, cars in model.cars {
    car = rng.choice(cars) else continue
    for to in model.open_ends.filter(at => at.track == track) { requests.push((car.id, to)) }
    requests.push((car.id, random_open_end(edit rng, model)))
  }

  requests
}

test "with room to spare and no repairs, any car gets to any open end at once" (seed: u32) {
  var rng = random.new(seed)
  model = yard_with_departures(edit rng).without_repairs()
  yard = model.to_yard()
  for (car, to) in random_requests(edit rng, model) {
    check_plan(model, car, to, plan_dig(yard, car, to, 0))
  }
}

// It's proved that there's no plan after either of these answers, so they need no model.
test "with room to spare, a request gets a final answer at once, whatever is under repair" (
  seed: u32,
) {
  var rng = random.new(seed)
  var model = yard_with_departures(edit rng)
  for edit cars in model.cars[..first_body_track] {
    for edit car in cars { car.is_under_repair = rng.below(8) == 0 }
  }

  yard = model.to_yard()
  for (car, to) in random_requests(edit rng, model) {
    plan = plan_dig(yard, car, to, 0) catch problem {
      expect problem is :no_route or problem == :refused(:car_under_repair(car))
      continue
    }

    check_plan(model, car, to, plan)
  }
}

test "a packed yard is never said to have no plan for what random moves achieve" (seed: u32) {
  var rng = random.new(seed)
  var start = ladder_yard(edit rng, 97, 100)

  // Random moves only get far enough to need a search if they're spent on a few tracks.
  if each(false, true) {
    start.connections.retain(((a, b)) => max(a.track, b.track) < first_body_track + 3)
  }

  yard = start.to_yard()
  var model = copy start
  for _ in 0..600 {
    (from, to) = model.connections[rng.below(model.connections.size)]
    model = model.after(Move { from, to, count: 1 + rng.below(4) }) else continue
  }

  for to in model.open_ends {
    car = model.first_at(to) else continue
    plan = plan_dig(yard, car, to, 10) catch problem {
      expect problem is :gave_up
      continue
    }

    check_plan(start, car, to, plan)
  }
}
