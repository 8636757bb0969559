import ./helpers { east, ladder, lay, move, west }

fn routes_for(yard: Yard, id: Int, to: TrackEnd) -> List<Route> {
  at = yard.locate(id)
  routes(yard, Layout(yard), Goal { car: yard.tracks[at.track].cars[at.index], to })
}

test "a car needs its own length where it backs out, and all of a track that it crosses" {
  var yard = ladder(30, [(50, [1, 2, 3])])
  lay(edit yard, 40, :both, [4])
  yard.connect(west(0), east(2))
  expect routes_for(yard, 1, west(2)) == [
    Route {
      exit: east(1),
      length_ahead: 20,
      moves: [move(1, east(1), west(0)), move(1, west(0), east(2))],
      room: Map.of_pairs([(0, 10), (2, 40)]),
    },
  ]
}

test "a route goes around a crowded track" {
  var yard = Yard.new()
  lay(edit yard, 10, :east, [1])
  lay(edit yard, 10, :west)
  lay(edit yard, 30, :both, [2, 3])
  lay(edit yard, 30, :both)
  for track in [2, 3] {
    yard.connect(east(0), west(track))
    yard.connect(east(track), west(1))
  }

  expect routes_for(yard, 1, west(1)).map(route => route.room.keys()) == [[3, 1]]
}

test "there's no route past a car under repair, or over a track that's too short" {
  expect routes_for(ladder(9, [(50, [1]), (50, [])]), 1, east(2)).is_empty()

  var yard = ladder(10, [(50, [1, 2]), (10, [3])])
  expect routes_for(yard, 1, east(2)).size == 1
  yard.set_under_repair(each(1, 2, 3), true)
  expect routes_for(yard, 1, east(2)).is_empty()
}
