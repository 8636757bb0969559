import ./helpers { block, east, in_order, ladder, west }

fn line_up(cars: [TrainCar], to: TrackEnd = east(1)) -> List<Int>? {
  yard = ladder(10, [(50, [1, 2, 3, 4]), (50, [5])])
  Train(yard, cars, to).line_up(yard)
}

test "a train is made up if its cars come first, with the lower blocks nearer" {
  expect line_up(in_order([4, 3])) == [4, 3]
  expect line_up(block(0, [2, 4, 3])) == [4, 3, 2]
  expect line_up(block(Int.max_value(), [1, 2]) + block(Int.min_value(), [3, 4])) == [4, 3, 2, 1]
}

test "it isn't if it's out of order, incomplete, or has another car ahead of it or among it" {
  expect line_up(each(in_order([3, 4]), in_order([4, 5]), in_order([3]), block(1, [4, 2]))) is none
  expect line_up(in_order([5, 4]), east(2)) is none
}

test "a train has to have cars, each of them once" {
  yard = ladder(10, [(50, [7, 8])])
  expect Train(yard, [], east(1)) fails :bad_count
  expect Train(yard, block(1, [8, 7]) + block(each(1, 2), [8]), east(1)) fails :duplicate_car(8)
}

test "its cars have to be there, sound, and no longer than the destination" {
  var yard = ladder(10, [(50, [1, 2, 3, 4]), (20, [5])])
  yard.set_under_repair(4, true)
  expect Train(yard, in_order([2, 1]), east(2)).members.map(car => car.id) == [1, 2]
  expect Train(yard, in_order([1, 9]), east(2)) fails :no_such_car(9)
  expect Train(yard, in_order([4]), east(1)) fails :car_under_repair(4)
  expect Train(yard, in_order([1, 2, 5]), east(2)) fails :overfills(2)
  expect Train(yard, in_order([1]), west(2)) fails :closed_end(west(2))
  expect Train(yard, in_order([1]), east(3)) fails :no_such_track(3)
}

test "the longest possible cars don't overflow a train's length" {
  longest = Int.max_value()
  yard = ladder(longest, [(longest, [1]), (longest, [2])], car_length: longest)
  expect Train(yard, in_order([1, 2]), east(2)) fails :overfills(2)
}
