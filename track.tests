fn cars(ids: [Int]) -> List<Car> { ids.map(id => Car { id, length: 10 }) }

test "the car that leads a shove goes in deepest" {
  var track = Track.new(100, :both)
  track.shove(:east, cars([1, 2]))
  track.shove(:west, cars([3, 4]))
  expect track.cars == cars([4, 3, 1, 2]) and track.room == 60
}

test "a pull takes the nearest car first" {
  var track = Track.new(100, :both)
  track.shove(:east, cars([1, 2, 3, 4, 5]))
  expect track.pull(:east, 2) == cars([5, 4])
  expect track.pull(:west, 2) == cars([1, 2])
  expect track.cars == cars([3]) and track.room == 90
}

test "an end that isn't open has a bumper" {
  end = each(End.all)
  expect Track.new(1, :both).is_open(end)
  expect Track.new(1, :west).is_open(end) == (end == :west)
  expect Track.new(1, :east).is_open(end) == (end == :east)
}
