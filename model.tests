// A slow, plain yard that's written from the spec's words, and calls none of the library's rules.

import random
import ./aftermath { Parked }
import ./railyard { Plan, TrainPlan }
import ./track { Car, End, OpenEnds }
import ./train { TrainCar }
import ./yard { Move, Refusal, TrackEnd, Yard }

pub data Model {
  lengths: List<Int> = [],
  cars: List<List<Car>> = [],
  open_ends: List<TrackEnd> = [],
  connections: List<(TrackEnd, TrackEnd)> = [],
}

pub fn Model.add_track(edit self, length: Int, open_ends: OpenEnds) {
  track = @lengths.size
  @lengths.push(length)
  @cars.push([])
  if open_ends is not :east { @open_ends.push(TrackEnd { track, end: :west }) }
  if open_ends is not :west { @open_ends.push(TrackEnd { track, end: :east }) }
}

pub fn Model.connect(edit self, a: TrackEnd, b: TrackEnd) { @connections.extend([(a, b), (b, a)]) }

pub fn Model.room_on(self, track: Int) -> Int {
  @lengths[track] - @cars[track].sum(car => car.length)
}

pub fn Model.has_repair_on(self, track: Int) -> Bool {
  @cars[track].any(car => car.is_under_repair)
}

// Builds the library's yard with the same tracks, connections and cars.
pub fn Model.to_yard(self) -> Yard {
  var yard = Yard.new()
  for track, cars in @cars {
    match @open_ends.filter(at => at.track == track) {
      [at] if at.end is :west => {
        _ = yard.add_track(@lengths[track], :west)
        for car in reverse cars { yard.add_car(at, car) }
      }
      ends => {
        _ = yard.add_track(@lengths[track], if ends.size == 2 { :both } else { :east })
        for car in cars { yard.add_car(TrackEnd { track, end: :east }, car) }
      }
    }
  }

  for (a, b) in @connections { yard.connect(a, b) }

  yard
}

// Rolls the cars over one at a time. Returns none if that breaks a rule.
pub fn Model.after(self, move: Move) -> Model? {
  if move.count < 1 or not @connections.has((move.from, move.to)) { return none }
  if @has_repair_on(move.to.track) { return none }

  var next = copy self
  for _ in 0..move.count {
    edit source = next.cars[move.from.track]
    if source.is_empty() { return none }
    car = source.remove(if move.from.end is :west { 0 } else { source.size - 1 })
    if car.is_under_repair { return none }

    edit target = next.cars[move.to.track]
    target.insert(if move.to.end is :west { 0 } else { target.size }, car)
    if target.sum(each => each.length) > @lengths[move.to.track] { return none }
  }

  next
}

// Lists all that's wrong with a move.
fn Model.faults(self, move: Move) -> List<Refusal> {
  var faults = List<Refusal>()
  for at in [move.from, move.to] {
    if @cars.get(at.track) is none {
      faults.push(:no_such_track(at.track))
    } else if not @open_ends.has(at) {
      faults.push(:closed_end(at))
    }
  }

  if move.from.track == move.to.track { faults.push(:same_track(move.from.track)) }
  if not @connections.has((move.from, move.to)) { faults.push(:not_connected) }
  if move.count < 1 { return faults + [:bad_count] }

  source = @cars.get(move.from.track) else return faults
  if move.count > source.size { faults.push(:too_few_cars(move.from.track)) }

  string = if move.from.end is :west {
    source.first_items(move.count)
  } else {
    source.last_items(move.count)
  }

  for car in string {
    if car.is_under_repair { faults.push(:car_under_repair(car.id)) }
  }

  target = @cars.get(move.to.track) else return faults
  for car in target {
    if car.is_under_repair { faults.push(:car_under_repair(car.id)) }
  }

  if (target + string).sum(car => car.length) > @lengths[move.to.track] {
    faults.push(:overfills(move.to.track))
  }

  faults
}

// Writes a car's new length down, whatever it is. Also lists all that's wrong with doing so.
pub fn Model.with_car_length(self, id: Int, length: Int) -> (Model, List<Refusal>) {
  cars = @cars.map(all => all.map(car => if car.id == id { Car { ..car, length } } else { car }))
  next = Model { ..self, cars }
  var faults = next.faults_of_length(length)
  if not cars.any(all => all.any(car => car.id == id)) { faults.push(:no_such_car(id)) }
  (next, faults)
}

// Does the same for a track.
pub fn Model.with_track_length(self, track: Int, length: Int) -> (Model, List<Refusal>) {
  if @lengths.get(track) is none {
    return (self, @faults_of_length(length) + [:no_such_track(track)])
  }

  var next = copy self
  next.lengths[track] = length
  (next, next.faults_of_length(length))
}

fn Model.faults_of_length(self, length: Int) -> List<Refusal> {
  var faults = List<Refusal>()
  if length <= 0 { faults.push(:bad_length) }
  for track in 0..@lengths.size {
    if @room_on(track) < 0 { faults.push(:overfills(track)) }
  }

  faults
}

pub fn Model.after_all(self, moves: [Move]) -> Model? {
  var model = copy self
  for move in moves { model = try model.after(move) }
  model
}

pub fn Model.first_at(self, at: TrackEnd) -> Int? {
  cars = @cars[at.track]
  (if at.end is :west { cars.first() } else { cars.last() })?.id
}

pub fn Model.ids_without(self, id: Int) -> List<List<Int>> {
  @cars.map(cars => cars.map(car => car.id).filter(each => each != id))
}

// Visits every position that moves can lead to. Returns each car and end where it's ever first,
// with the fewest moves of single cars that get it there. `after` does no more with a string than
// that.
pub fn Model.reachable_goals(self) -> Map<(Int, TrackEnd), Int> {
  var goals = Map<(Int, TrackEnd), Int>(), seen = Set.of([@cars]), waiting = Deque.of([(self, 0)])
  while waiting.pop_front() is some((model, moves)) {
    for at in @open_ends {
      if model.first_at(at) is some(car) { _ = goals.get_or_insert((car, at), moves) }
    }

    for (from, to) in @connections {
      next = model.after(Move { from, to, count: 1 }) else continue
      if seen.has(next.cars) { continue }
      seen.add(next.cars)
      waiting.push_back((next, moves + 1))
    }
  }

  goals
}

// Carries out a plan in the model, and checks all that it says.
pub fn check_plan(before: Model, car: Int, to: TrackEnd, plan: Plan) {
  after = before.after_all(plan.moves) else panic("the model refuses the plan")
  expect after.first_at(to) == car
  expect plan.moves.is_empty() == (before.first_at(to) == car)
  expect every i in 1..plan.moves.size {
    plan.moves[i - 1].from != plan.moves[i].from or plan.moves[i - 1].to != plan.moves[i].to
  }

  homes = before.ids_without(car)
  var parked = List<Parked>()
  for track, ids in after.ids_without(car) {
    for id in ids {
      home = homes.find_where(others => others.has(id)) else panic("a new car")
      if home != track { parked.push(Parked { car: id, home, track }) }
    }
  }

  expect plan.parked == parked
  if parked.any(each => before.has_repair_on(each.home)) {
    expect plan.put_back is none
  } else if plan.put_back is some(back) {
    last = after.after_all(back) else panic("the model refuses to put the cars back")
    expect last.first_at(to) == car and last.ids_without(car) == homes
  } else {
    // The car can only be in the way of others that came or went on its track.
    expect before.moves_others_on(to.track, plan.moves, car)
  }
}

fn Model.moves_others_on(self, track: Int, moves: [Move], car: Int) -> Bool {
  var model = copy self
  for move in moves {
    model = model.after(move) else panic("the model refuses the plan")
    if model.ids_without(car)[track] != @ids_without(car)[track] { return true }
  }

  false
}

// The same yard, with no way on or off these tracks.
pub fn Model.leaving_alone(self, tracks: [Int]) -> Model {
  connections = @connections.filter(((a, b)) => not tracks.has(a.track) and not tracks.has(b.track))
  Model { ..self, connections }
}

// The same yard, with west and east swapped throughout.
pub fn Model.mirrored(self) -> Model {
  Model {
    ..self,
    cars: @cars.map(cars => cars.reversed()),
    open_ends: @open_ends.map(at => at.far_end()),
    connections: @connections.map(((from, to)) => (from.far_end(), to.far_end())),
  }
}

pub fn Model.ids_from(self, at: TrackEnd) -> List<Int> {
  ids = @cars[at.track].map(car => car.id)
  if at.end is :west { ids } else { ids.reversed() }
}

pub fn Model.has_made_up(self, train: [TrainCar], to: TrackEnd) -> Bool {
  first = @ids_from(to).first_items(train.size)
  train.all(car => first.has(car.id)) and train.all(a => {
    train.all(b => a.block >= b.block or (first.find(a.id) else 0) < (first.find(b.id) else 0))
  })
}

// Lists every position that moves can lead to.
pub fn Model.positions(self) -> List<Model> {
  var found: List<Model> = [self], seen = Set.of([@cars]), done = 0
  while done < found.size {
    for (from, to) in @connections {
      next = found[done].after(Move { from, to, count: 1 }) else continue
      if seen.has(next.cars) { continue }
      seen.add(next.cars)
      found.push(next)
    }

    done += 1
  }

  found
}

// Returns the cars that each move takes.
pub fn Model.cuts(self, moves: [Move]) -> List<List<Int>> {
  var model = copy self, cuts = List<List<Int>>()
  for move in moves {
    cuts.push(model.ids_from(move.from)[..move.count])
    model = model.after(move) else panic("the model refuses the plan")
  }

  cuts
}

// Says whether a car outside the train comes or goes on a track.
pub fn Model.moves_outsider_on(self, track: Int, moves: [Move], train: [Int]) -> Bool {
  for index, cut in @cuts(moves) {
    is_there = moves[index].from.track == track or moves[index].to.track == track
    if is_there and cut.any(id => not train.has(id)) { return true }
  }

  false
}

fn Model.outsiders(self, train: [Int]) -> List<List<Int>> {
  @cars.map(cars => cars.map(car => car.id).filter(id => not train.has(id)))
}

// Carries out a train's plan in the model, and checks all that it says.
pub fn check_train_plan(before: Model, train: [TrainCar], to: TrackEnd, plan: TrainPlan) {
  after = before.after_all(plan.moves) else panic("the model refuses the plan")
  expect after.has_made_up(train, to) and plan.cars == after.ids_from(to)[..train.size]
  expect plan.moves.is_empty() == before.has_made_up(train, to)

  homes = before.outsiders(plan.cars)
  var parked = List<Parked>()
  for track, ids in after.outsiders(plan.cars) {
    for id in ids.filter(each => not homes[track].has(each)) {
      home = homes.find_where(others => others.has(id)) else panic("a new car")
      parked.push(Parked { car: id, home, track })
    }
  }

  expect plan.parked == parked
  if parked.any(each => before.has_repair_on(each.home)) {
    expect plan.put_back is none
  } else if plan.put_back is some(back) {
    last = after.after_all(back) else panic("the model refuses to put the cars back")
    expect last.ids_from(to)[..train.size] == plan.cars and last.outsiders(plan.cars) == homes
  } else {
    expect before.moves_outsider_on(to.track, plan.moves, plan.cars)
  }
}

// Makes a small, crowded yard with odd connections, and the same yard as a model. The cars' ids
// count from 0.
pub fn random_yard(edit rng: random.Rng, max_cars: Int) -> (Yard, Model) {
  var yard = Yard.new(), model = Model {}
  for _ in 0..2 + rng.below(4) {
    length = 2 + rng.below(7)
    open_ends = OpenEnds.all[rng.below(3)]
    _ = yard.add_track(length, open_ends)
    model.add_track(length, open_ends)
  }

  for _ in 0..model.lengths.size + rng.below(5) {
    (a, b) = (random_open_end(edit rng, model), random_open_end(edit rng, model))
    if a.track == b.track { continue }
    yard.connect(a, b)
    model.connect(a, b)
  }

  var id = 0
  for _ in 0..max_cars {
    at = random_open_end(edit rng, model)
    car = Car { id, length: 1 + rng.below(3), is_under_repair: rng.below(12) == 0 }
    edit cars = model.cars[at.track]
    if cars.sum(each => each.length) + car.length > model.lengths[at.track] { continue }
    cars.insert(if at.end is :west { 0 } else { cars.size }, car)
    yard.add_car(at, car)
    id += 1
  }

  (yard, model)
}

// Lengths are in feet.
const car_lengths: List<Int> = [34, 42, 50, 50, 55, 60, 60, 68, 89]
pub const longest_car = 89

// Adds cars to the newest track, until the next would make it more than `percent` full.
pub fn fill_last_track(edit rng: random.Rng, edit model: Model, percent: Int) {
  track = model.lengths.size - 1
  var left = model.lengths[track] * percent / 100
  loop {
    length = car_lengths[rng.below(car_lengths.size)]
    if length > left { break }
    id = model.cars.sum(cars => cars.size)
    model.cars[track].push(Car { id, length })
    left -= length
  }
}

pub fn random_open_end(edit rng: random.Rng, model: Model) -> TrackEnd {
  model.open_ends[rng.below(model.open_ends.size)]
}

// Most of these moves follow a connection. The rest may name a closed end or a missing track.
pub fn random_move(edit rng: random.Rng, model: Model) -> Move {
  count = rng.below(4)
  if rng.below(5) > 0 and rng.choice(model.connections) is some((from, to)) {
    return Move { from, to, count }
  }

  from = TrackEnd { track: rng.below(7) - 1, end: End.all[rng.below(2)] }
  to = TrackEnd { track: rng.below(7) - 1, end: End.all[rng.below(2)] }
  Move { from, to, count }
}

test "moves agree with the model, singly and as a list" (seed: u32) {
  var rng = random.new(seed)
  (start, first_model) = random_yard(edit rng, 12)
  var yard = copy start, model = copy first_model, made = List<Move>()
  for _ in 0..60 {
    move = random_move(edit rng, model)
    if model.after(move) is some(next) {
      expect model.faults(move).is_empty()
      yard.make_move(move)
      made.push(move)
      model = next
    } else {
      faults = model.faults(move)
      expect yard.check_move(move) fails reason and faults.has(reason)
      expect yard.make_move(move) fails reason and faults.has(reason)
      expect start.try_moves(made + [move, move]) fails bad
        and bad.index == made.size
        and faults.has(bad.reason)
    }

    expect yard.tracks.map(track => track.cars) == model.cars
  }

  expect start.try_moves(made).tracks.map(track => track.cars) == model.cars
}
