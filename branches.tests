// Plans in yards that branch, where the free room lies beyond running tracks with cars on them.

import ./helpers { east, ladder, lay, west }
import ./railyard { plan_dig, usual_max_positions }
import ./yard { TrackEnd, Yard }

fn ids(first: Int, count: Int) -> List<Int> { List.filled_by(count, index => first + index) }

fn expect_plan(yard: Yard, car: Int, to: TrackEnd, max_positions: Int = 0) {
  expect yard.try_moves(plan_dig(yard, car, to, max_positions).moves).is_first(car, to)
}

test "a car is dug out when the room lies beyond one full running track, or two" {
  var yard = ladder(300, [(1_500, ids(1, 20))], car_length: 50)
  lay(edit yard, 1_000, :both, ids(101, 20), car_length: 50)
  lay(edit yard, 300, :both, ids(201, each(0, 6)), car_length: 50)
  yard.connect(east(2), west(0))
  yard.connect(east(3), west(2))
  for track in 4..=7 {
    lay(edit yard, 1_500, :east)
    yard.connect(east(track), west(3))
  }

  expect_plan(yard, 1, each(east(1), west(0)), each(usual_max_positions, 0))
}
