// Yards, cars and moves that are drawn at random, for the tests of any kind of yard.

import random
import ./model { Model }
import ./track { Car, End, OpenEnds }
import ./yard { Move, TrackEnd, Yard }

// Makes a small, crowded yard with odd connections, and the same yard as a model. The cars' ids
// count from 0.
pub fn random_yard(edit rng: random.Rng, max_cars: Int) -> (Yard, Model) {
  var yard = Yard.new(), model = Model {}
  for _ in 0..2 + rng.below(4) {
    length = 2 + rng.below(7)
    open_ends = OpenEnds.all[rng.below(3)]
    _ = yard.add_track(length, open_ends)
    model.add_track(length, open_ends)
  }

  for _ in 0..model.lengths.size + rng.below(5) {
    (a, b) = (random_open_end(edit rng, model), random_open_end(edit rng, model))
    if a.track == b.track { continue }
    yard.connect(a, b)
    model.connect(a, b)
  }

  var id = 0
  for _ in 0..max_cars {
    at = random_open_end(edit rng, model)
    car = Car { id, length: 1 + rng.below(3), is_under_repair: rng.below(12) == 0 }
    edit cars = model.cars[at.track]
    if cars.sum(each => each.length) + car.length > model.lengths[at.track] { continue }
    cars.insert(if at.end is :west { 0 } else { cars.size }, car)
    yard.add_car(at, car)
    id += 1
  }

  (yard, model)
}

// Lengths are in feet.
const car_lengths: List<Int> = [34, 42, 50, 50, 55, 60, 60, 68, 89]
pub const longest_car = 89

// Adds cars to the newest track, until the next would make it more than `percent` full.
pub fn fill_last_track(edit rng: random.Rng, edit model: Model, percent: Int) {
  track = model.lengths.size - 1
  var left = model.lengths[track] * percent / 100
  loop {
    length = car_lengths[rng.below(car_lengths.size)]
    if length > left { break }
    id = model.cars.sum(cars => cars.size)
    model.cars[track].push(Car { id, length })
    left -= length
  }
}

pub fn random_open_end(edit rng: random.Rng, model: Model) -> TrackEnd {
  model.open_ends[rng.below(model.open_ends.size)]
}

// Most of these moves follow a connection. The rest may name a closed end or a missing track.
pub fn random_move(edit rng: random.Rng, model: Model) -> Move {
  count = rng.below(4)
  if rng.below(5) > 0 and rng.choice(model.connections) is some((from, to)) {
    return Move { from, to, count }
  }

  from = TrackEnd { track: rng.below(7) - 1, end: End.all[rng.below(2)] }
  to = TrackEnd { track: rng.below(7) - 1, end: End.all[rng.below(2)] }
  Move { from, to, count }
}
