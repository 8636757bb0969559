import ./helpers { east, ladder, lay, move, west }

test "cars that are shut in by repairs or unconnected ends never give up their room" {
  (ends, repairs, expected) = each<(List<TrackEnd>, List<Int>, Int)>(
    ([], [], 50),
    ([east(1)], [], 100),
    ([east(1)], [2], 80),
    ([west(1)], [2], 60),
    ([west(1), east(1)], [2], 90),
    ([west(1), east(1)], [2, 4], 70),
  )
  var yard = ladder(10, [])
  lay(edit yard, 100, :both, [1, 2, 3, 4, 5])
  for end in ends { yard.connect(end, west(0)) }
  for car in repairs { yard.set_under_repair(car, true) }
  expect Layout(yard).max_room[1] == expected
}

test "a string backs out of a lead, and crosses a track only if it's allowed to" {
  var yard = ladder(10, [(10, [])])
  lay(edit yard, 10, :both)
  lay(edit yard, 10, :east)
  yard.connect(west(0), east(2))
  yard.connect(west(2), east(3))

  blocked = Layout(yard).explore(east(1), _ => 1, _ => none)
  expect blocked.ends == [east(1), west(0), east(2)]
  expect blocked.moves_to(east(3), 2) is none
  expect blocked.previous(east(2)) == west(0) and blocked.previous(east(1)) is none

  clear = Layout(yard).explore(east(1), _ => 1, track => if track == 2 { 0 } else { none })
  expect clear.moves_to(east(3), 2)
    == [move(2, east(1), west(0)), move(2, west(0), east(2)), move(2, west(2), east(3))]
}
