import ./helpers { east, ladder, lay, move, picture, west }
import ./track { Car }

fn moves_for(yard: Yard, car: Int, to: TrackEnd) -> List<Move> { plan_dig(yard, car, to).moves }

fn outcome(yard: Yard, car: Int, to: TrackEnd) -> Text {
  picture(yard.try_moves(moves_for(yard, car, to)))
}

test "a car that's already first needs no moves" {
  expect moves_for(ladder(10, [(20, [1, 2])]), 2, east(1)).is_empty()
}

test "with a long lead, one pull takes the car and those ahead of it" {
  yard = ladder(40, [(40, [1, 2, 3, 4]), (40, [])])
  expect moves_for(yard, 2, east(2)) == [move(3, east(1), west(0)), move(1, west(0), east(2))]
}

test "with a short lead, the cars ahead are parked a string at a time" {
  yard = ladder(20, [(60, [1, 2, 3, 4, 5, 6]), (60, []), (60, [])])
  expect moves_for(yard, 1, east(2)).size == 6
  expect outcome(yard, 1, east(2)) == "2 | | 1 | 5 6 3 4"
}

test "a car can be uncovered where it stands, even if it's under repair" {
  var yard = ladder(20, [(40, [1, 2, 3, 4]), (40, [])])
  yard.set_under_repair(1, each(false, true))
  expect outcome(yard, 1, east(1)) == "2 | 1 | 3 4"
}

test "the car leaves by the end that takes fewer moves, unless a repair blocks it" {
  var yard = Yard.new()
  lay(edit yard, 10, :east)
  lay(edit yard, 10, :west)
  for ids in [[1, 2, 3, 4], List<Int>(), List<Int>()] {
    lay(edit yard, 40, :both, ids)
    yard.connect(east(0), west(yard.track_count() - 1))
    yard.connect(west(1), east(yard.track_count() - 1))
  }

  expect outcome(yard, 3, east(3)) == "| | 1 2 | 3 | 4"
  yard.set_under_repair(4, true)
  expect outcome(yard, 3, east(3)) == "| | 4 | 3 | 2 1"
}

test "a crowded lead is put away first if that saves moves" {
  var yard = ladder(60, [(60, [1, 2, 3, 4, 5, 6]), (10, []), (200, [])])
  for id in 11..=15 { yard.add_car(west(0), Car { id, length: 10 }) }
  expect moves_for(yard, 1, east(2)).size == 3
}

test "room is made on a full destination, and a track on the way is emptied" {
  var yard = ladder(10, [(10, [1]), (50, [])])
  lay(edit yard, 20, :both, [2, 3])
  lay(edit yard, 10, :east, [4])
  yard.connect(west(0), east(3))
  yard.connect(west(3), east(4))
  expect outcome(yard, 1, east(4)) == "| | 3 2 4 | | 1"
}

test "a request that makes no sense is refused" {
  var yard = ladder(10, [(30, [1, 2]), (30, [])])
  yard.set_under_repair(2, true)
  expect plan_dig(yard, 9, east(2)) fails :refused(:no_such_car(9))
  expect plan_dig(yard, 1, east(3)) fails :refused(:no_such_track(3))
  expect plan_dig(yard, 1, west(2)) fails :refused(:closed_end(west(2)))
  expect plan_dig(yard, 2, east(2)) fails :refused(:car_under_repair(2))
  expect plan_dig(yard, 1, east(2)) fails :no_route
}
