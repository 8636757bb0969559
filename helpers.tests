// Short ways for the tests to build a yard and to look at it.

import ./track { Car, OpenEnds }
import ./train { TrainCar }
import ./yard { Move, TrackEnd, Yard }

pub fn west(track: Int) -> TrackEnd { TrackEnd { track, end: :west } }
pub fn east(track: Int) -> TrackEnd { TrackEnd { track, end: :east } }
pub fn move(count: Int, from: TrackEnd, to: TrackEnd) -> Move { Move { from, to, count } }

// Adds a track whose cars are all the same length, and are listed from west to east.
pub fn lay(
  edit yard: Yard,
  length: Int,
  open_ends: OpenEnds,
  ids: [Int] = [],
  car_length: Int = 10,
) {
  track = yard.add_track(length, open_ends)
  if open_ends is :west {
    for id in reverse ids { yard.add_car(west(track), Car { id, length: car_length }) }
  } else {
    for id in ids { yard.add_car(east(track), Car { id, length: car_length }) }
  }
}

// Track 0 is an empty lead. Each of the others is given by its length and its cars, and its east
// end is connected to the lead's west end.
pub fn ladder(lead_length: Int, tracks: [(Int, List<Int>)], car_length: Int = 10) -> Yard {
  var yard = Yard.new()
  lay(edit yard, lead_length, :west)
  for index, (length, ids) in tracks {
    lay(edit yard, length, :east, ids, car_length)
    yard.connect(east(index + 1), west(0))
  }

  yard
}

pub fn yard_of_four_cars() -> Yard {
  ladder(100, [(300, [1, 2, 3, 4]), (300, []), (300, [])], car_length: 50)
}

// Shows each track's cars from west to east, as in "1 2 | | 3".
pub fn picture(yard: Yard) -> Text {
  var words = List<Text>()
  for number, track in yard.tracks {
    if number > 0 { words.push("|") }
    for car in track.cars { words.push("{car.id}") }
  }

  words.join(" ")
}

pub fn block(number: Int, ids: [Int]) -> List<TrainCar> {
  ids.map(id => TrainCar { id, block: number })
}

// One car to a block, numbered from 1.
pub fn in_order(ids: [Int]) -> List<TrainCar> {
  List.filled_by(ids.size, index => TrainCar { id: ids[index], block: index + 1 })
}
