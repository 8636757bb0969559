import random
import ./drawn_yards { random_open_end, random_yard }
import ./helpers { east, ladder, lay, move, west }

test "cars that are shut in by repairs or unconnected ends never give up their room" {
  (ends, repairs, expected) = each<(List<TrackEnd>, List<Int>, Int)>(
    ([], [], 50),
    ([east(1)], [], 100),
    ([east(1)], [2], 80),
    ([west(1)], [2], 60),
    ([west(1), east(1)], [2], 90),
    ([west(1), east(1)], [2, 4], 70),
  )
  var yard = ladder(10, [])
  lay(edit yard, 100, :both, [1, 2, 3, 4, 5])
  for end in ends { yard.connect(end, west(0)) }
  for car in repairs { yard.set_under_repair(car, true) }
  expect Layout(yard).max_room[1] == expected
}

test "a string backs out of a lead, and crosses a track only if it's allowed to" {
  var yard = ladder(10, [(10, [])])
  lay(edit yard, 10, :both)
  lay(edit yard, 10, :east)
  yard.connect(west(0), east(2))
  yard.connect(west(2), east(3))

  var costs = List.filled(4, Costs { to_enter: 1, to_cross: none })
  blocked = Layout(yard).explore(east(1), costs)
  expect blocked.ends == [east(1), west(0), east(2)]
  expect blocked.moves_to(east(3), 2) is none
  expect blocked.previous(2) == west(0) and blocked.previous(0) is none

  costs[2].to_cross = 0
  clear = Layout(yard).explore(east(1), costs)
  expect clear.moves_to(east(3), 2)
    == [move(2, east(1), west(0)), move(2, west(0), east(2)), move(2, west(2), east(3))]
}

test "each path is as cheap as any that a plain search finds" (seed: u32) {
  var rng = random.new(seed)
  (yard, model) = random_yard(edit rng, 0)
  costs = model.lengths.map(_ => Costs { to_enter: rng.below(5), to_cross: rng.below(5) })
  start = random_open_end(edit rng, model)
  steps = model.connections + model.open_ends.map(at => (at, at.far_end()))

  var cheapest = Map.of_pairs([(start, 0)])
  for _ in 0..2 * costs.size {
    for (from, to) in steps {
      total = (cheapest.get(from) else continue) + cost_of(costs, from, to)
      cheapest[to] = min(total, cheapest.get(to) else total)
    }
  }

  paths = Layout(yard).explore(start, costs)
  var totals = Map<TrackEnd, Int>()
  for index, at in paths.ends {
    totals[at] = if paths.previous(index) is some(from) {
      totals[from] + cost_of(costs, from, at)
    } else {
      0
    }
  }

  expect totals == cheapest and totals.values().is_sorted()
}

fn cost_of(costs: [Costs], from: TrackEnd, to: TrackEnd) -> Int {
  step = costs[to.track]
  (if from.track == to.track { step.to_cross } else { step.to_enter }) else panic("all have costs")
}
