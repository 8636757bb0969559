import ./helpers { east, ladder, lay, picture, west }

// Parks `length` of track 1's cars, leaving room for one car on the lead and on `destination`.
fn after_parking(yard: Yard, length: Int, destination: Int) -> Text {
  var draft = Draft(yard)
  room = Map.of_pairs([(0, 10), (destination, 10)])
  reserved = Reserved { exit: east(1), room, destination }
  is_done = park(edit draft, Layout(yard), reserved, east(1), length, is_last: true)
  outcome = picture(draft.yard)

  draft.rewind(0)
  expect picture(draft.yard) == picture(yard)
  if is_done { outcome } else { "stuck at {outcome}" }
}

test "cars wait on the lead if they all fit, with room to spare for the buried car" {
  yard = ladder(30, [(40, [1, 2, 3, 4]), (40, []), (40, [])])
  expect after_parking(yard, 20, 2) == "3 4 | 1 2 | |"
  expect after_parking(yard, 30, 2) == "| 1 | | 2 3 4"
}

test "the lead is filled last, so that the tracks behind it can be used" {
  yard = ladder(30, [(50, [1, 2, 3, 4, 5]), (10, []), (10, []), (10, [])])
  expect after_parking(yard, 40, 2) == "2 3 | 1 | | 5 | 4"
}

test "the destination takes other cars only if need be" {
  yard = ladder(10, [(40, [1, 2, 3, 4]), (30, []), (10, [])])
  expect after_parking(yard, 10, 2) == "| 1 2 3 | | 4"
  expect after_parking(yard, 30, 2) == "| 1 | 3 2 | 4"
}

test "parking stops at a car under repair, or when the room runs out" {
  var yard = ladder(10, [(40, [1, 2, 3, 4]), (10, []), (20, [])])
  expect after_parking(yard, 30, 2) == "stuck at | 1 2 | | 4 3"
  yard.set_under_repair(3, true)
  expect after_parking(yard, 30, 2) == "stuck at | 1 2 3 | | 4"
}

test "cars can be run around to the back of their own track, unless it's reserved" {
  var yard = Yard.new()
  lay(edit yard, 10, :both)
  lay(edit yard, 30, :both, [1, 2, 3])
  yard.connect(east(1), east(0))
  yard.connect(west(1), west(0))
  expect after_parking(yard, 20, 0) == "| 2 3 1"

  var draft = Draft(yard)
  reserved = Reserved { exit: east(1), room: Map.of_pairs([(0, 10), (1, 30)]), destination: 0 }
  expect not park(edit draft, Layout(yard), reserved, east(1), 20, is_last: true)
}
