// A slow, plain yard that's written from the spec's words, and calls none of the library's rules.

import ./track { Car, OpenEnds }
import ./train { TrainCar }
import ./yard { Move, Refusal, TrackEnd, Yard }

pub data Model {
  lengths: List<Int> = [],
  cars: List<List<Car>> = [],
  open_ends: List<TrackEnd> = [],
  connections: List<(TrackEnd, TrackEnd)> = [],
}

pub fn Model.add_track(edit self, length: Int, open_ends: OpenEnds) {
  track = @lengths.size
  @lengths.push(length)
  @cars.push([])
  if open_ends is not :east { @open_ends.push(TrackEnd { track, end: :west }) }
  if open_ends is not :west { @open_ends.push(TrackEnd { track, end: :east }) }
}

pub fn Model.connect(edit self, a: TrackEnd, b: TrackEnd) { @connections.extend([(a, b), (b, a)]) }

pub fn Model.room_on(self, track: Int) -> Int {
  @lengths[track] - @cars[track].sum(car => car.length)
}

pub fn Model.has_repair_on(self, track: Int) -> Bool {
  @cars[track].any(car => car.is_under_repair)
}

// Builds the library's yard with the same tracks, connections and cars.
pub fn Model.to_yard(self) -> Yard {
  var yard = Yard.new()
  for track, cars in @cars {
    match @open_ends.filter(at => at.track == track) {
      [at] if at.end is :west => {
        _ = yard.add_track(@lengths[track], :west)
        for car in reverse cars { yard.add_car(at, car) }
      }
      ends => {
        _ = yard.add_track(@lengths[track], if ends.size == 2 { :both } else { :east })
        for car in cars { yard.add_car(TrackEnd { track, end: :east }, car) }
      }
    }
  }

  for (a, b) in @connections { yard.connect(a, b) }

  yard
}

// Rolls the cars over one at a time. Returns none if that breaks a rule.
pub fn Model.after(self, move: Move) -> Model? {
  if move.count < 1 or not @connections.has((move.from, move.to)) { return none }
  if @has_repair_on(move.to.track) { return none }

  var next = copy self
  for _ in 0..move.count {
    edit source = next.cars[move.from.track]
    if source.is_empty() { return none }
    car = source.remove(if move.from.end is :west { 0 } else { source.size - 1 })
    if car.is_under_repair { return none }

    edit target = next.cars[move.to.track]
    target.insert(if move.to.end is :west { 0 } else { target.size }, car)
    if target.sum(each => each.length) > @lengths[move.to.track] { return none }
  }

  next
}

// Lists all that's wrong with a move.
pub fn Model.faults(self, move: Move) -> List<Refusal> {
  var faults = List<Refusal>()
  for at in [move.from, move.to] {
    if @cars.get(at.track) is none {
      faults.push(:no_such_track(at.track))
    } else if not @open_ends.has(at) {
      faults.push(:closed_end(at))
    }
  }

  if move.from.track == move.to.track { faults.push(:same_track(move.from.track)) }
  if not @connections.has((move.from, move.to)) { faults.push(:not_connected) }
  if move.count < 1 { return faults + [:bad_count] }

  source = @cars.get(move.from.track) else return faults
  if move.count > source.size { faults.push(:too_few_cars(move.from.track)) }

  string = if move.from.end is :west {
    source.first_items(move.count)
  } else {
    source.last_items(move.count)
  }

  for car in string {
    if car.is_under_repair { faults.push(:car_under_repair(car.id)) }
  }

  target = @cars.get(move.to.track) else return faults
  for car in target {
    if car.is_under_repair { faults.push(:car_under_repair(car.id)) }
  }

  if (target + string).sum(car => car.length) > @lengths[move.to.track] {
    faults.push(:overfills(move.to.track))
  }

  faults
}

// Writes a car's new length down, whatever it is. Also lists all that's wrong with doing so.
pub fn Model.with_car_length(self, id: Int, length: Int) -> (Model, List<Refusal>) {
  cars = @cars.map(all => all.map(car => if car.id == id { Car { ..car, length } } else { car }))
  next = Model { ..self, cars }
  var faults = next.faults_of_length(length)
  if not cars.any(all => all.any(car => car.id == id)) { faults.push(:no_such_car(id)) }
  (next, faults)
}

// Does the same for a track.
pub fn Model.with_track_length(self, track: Int, length: Int) -> (Model, List<Refusal>) {
  if @lengths.get(track) is none {
    return (self, @faults_of_length(length) + [:no_such_track(track)])
  }

  var next = copy self
  next.lengths[track] = length
  (next, next.faults_of_length(length))
}

fn Model.faults_of_length(self, length: Int) -> List<Refusal> {
  var faults = List<Refusal>()
  if length <= 0 { faults.push(:bad_length) }
  for track in 0..@lengths.size {
    if @room_on(track) < 0 { faults.push(:overfills(track)) }
  }

  faults
}

pub fn Model.after_all(self, moves: [Move]) -> Model? {
  var model = copy self
  for move in moves { model = try model.after(move) }
  model
}

pub fn Model.first_at(self, at: TrackEnd) -> Int? {
  cars = @cars[at.track]
  (if at.end is :west { cars.first() } else { cars.last() })?.id
}

// The same yard, with no way on or off these tracks.
pub fn Model.leaving_alone(self, tracks: [Int]) -> Model {
  connections = @connections.filter(((a, b)) => not tracks.has(a.track) and not tracks.has(b.track))
  Model { ..self, connections }
}

// The same yard, with every mark cleared.
pub fn Model.without_repairs(self) -> Model {
  Model { ..self, cars: @cars.map(cars => cars.map(car => Car { ..car, is_under_repair: false })) }
}

// The same yard, with west and east swapped throughout.
pub fn Model.mirrored(self) -> Model {
  Model {
    ..self,
    cars: @cars.map(cars => cars.reversed()),
    open_ends: @open_ends.map(at => at.far_end()),
    connections: @connections.map(((from, to)) => (from.far_end(), to.far_end())),
  }
}

pub fn Model.ids_from(self, at: TrackEnd) -> List<Int> {
  ids = @cars[at.track].map(car => car.id)
  if at.end is :west { ids } else { ids.reversed() }
}

pub fn Model.has_made_up(self, train: [TrainCar], to: TrackEnd) -> Bool {
  first = @ids_from(to).first_items(train.size)
  train.all(car => first.has(car.id)) and train.all(a => {
    train.all(b => a.block >= b.block or (first.find(a.id) else 0) < (first.find(b.id) else 0))
  })
}

// Lists every position that moves can lead to, with the fewest moves of single cars that get there.
// `after` does no more with a string than that.
pub fn Model.positions(self) -> List<(Model, Int)> {
  var found: List<(Model, Int)> = [(self, 0)], seen = Set.of([@cars]), done = 0
  while done < found.size {
    (model, moves) = copy found[done]
    for (from, to) in @connections {
      next = model.after(Move { from, to, count: 1 }) else continue
      if seen.has(next.cars) { continue }
      seen.add(next.cars)
      found.push((next, moves + 1))
    }

    done += 1
  }

  found
}

// Returns each car and end where it's ever first, with the fewest such moves that get it there.
pub fn Model.reachable_goals(self) -> Map<(Int, TrackEnd), Int> {
  var goals = Map<(Int, TrackEnd), Int>()
  for (model, moves) in @positions() {
    for at in @open_ends {
      if model.first_at(at) is some(car) { _ = goals.get_or_insert((car, at), moves) }
    }
  }

  goals
}

// Returns the cars that each move takes.
pub fn Model.cuts(self, moves: [Move]) -> List<List<Int>> {
  var model = copy self, cuts = List<List<Int>>()
  for move in moves {
    cuts.push(model.ids_from(move.from)[..move.count])
    model = model.after(move) else panic("the model refuses the plan")
  }

  cuts
}

// Says whether a car that isn't `wanted` comes or goes on a track.
pub fn Model.moves_others_on(self, track: Int, moves: [Move], wanted: [Int]) -> Bool {
  for index, cut in @cuts(moves) {
    is_there = moves[index].from.track == track or moves[index].to.track == track
    if is_there and cut.any(id => not wanted.has(id)) { return true }
  }

  false
}

// Lists each track's cars that aren't `wanted`.
pub fn Model.others(self, wanted: [Int]) -> List<List<Int>> {
  @cars.map(cars => cars.map(car => car.id).filter(id => not wanted.has(id)))
}
