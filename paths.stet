// The paths that a string of cars can take through a yard.

part of layout

// What it costs a string to come onto a track, and to cross it. Either is none if it can't.
pub data Costs { to_enter: Size?, to_cross: Size? }

pub spec fn can_enter(costs: [Costs], track: Int) -> Bool {
  0 <= track < costs.size and costs[track].to_enter is not none
}

pub spec fn can_cross(costs: [Costs], track: Int) -> Bool {
  0 <= track < costs.size and costs[track].to_cross is not none
}

pub spec fn can_step(yard: Yard, costs: [Costs], from: TrackEnd, to: TrackEnd) -> Bool {
  if from.track == to.track { return from != to and can_cross(costs, to.track) }
  yard.has_link(from, to) and can_enter(costs, to.track)
}

// The ends that a string can get to, and the cheapest way to each.
pub type Paths {
  pub readonly yard: ProofOnly<Yard>,
  pub readonly costs: ProofOnly<List<Costs>>,
  // The cheapest comes first, and that's where the string starts.
  pub readonly ends: List<TrackEnd>,
  // For each of those but the first, the index of the end before it on the way there.
  sources: List<Int>,
}
  claim @ends.size > 0 and is_tree(@yard, @costs, @ends, @sources)

spec fn is_tree(yard: Yard, costs: [Costs], ends: [TrackEnd], sources: [Int]) -> Bool {
  sources.size == ends.size
    and (every at in ends { yard.has_track(at.track) })
    and every index in 1..ends.size {
      0 <= sources[index] < index and can_step(yard, costs, ends[sources[index]], ends[index])
    }
}

// One more step, to `to` from the end whose index is `source`. Its cost is that of the whole way.
type Step { cost: i128, to: TrackEnd, source: Int }

fn is_cheaper(a: Step, b: Step) -> Bool {
  if a.cost != b.cost { return a.cost < b.cost }
  if a.to.track != b.to.track { return a.to.track < b.to.track }
  if a.to.end != b.to.end { return a.to.end is :west }
  a.source < b.source
}

// Finds where a string that stands first at `start` can go. It may follow a connection onto a
// track, and from there either back out or cross to the other end. `costs` has an item for each
// track. This is Dijkstra's search, written out because `graph.Search` has no claims to build on.
pub fn Layout.explore(self, start: TrackEnd, costs: [Costs]) -> Paths {
  require 0 <= start.track < costs.size and costs.size == @max_room.size
  claim identical(result.yard, @yard) and result.costs == costs and result.ends[0] == start

  // No end is left out.
  claim every from in result.ends {
    every to: TrackEnd {
      if can_step(@yard, costs, from, to) { result.ends.has(to) }
    }
  }

  var ends = List<TrackEnd>(), sources = List<Int>(), is_reached = List.filled(@links.size, false)
  var waiting = Heap<Step>()
  offer(edit waiting, Step { cost: 0, to: start, source: 0 })
  while take_cheapest(edit waiting) is some(step) {
    invariant is_reached.size == @links.size and is_tree(@yard, costs, ends, sources)
    invariant every at: TrackEnd {
      if @yard.has_track(at.track) { is_reached[slot(at)] == ends.has(at) }
    }

    invariant every each in waiting.items() { each.extends(@yard, costs, start, ends) }
    invariant if ends.size > 0 { ends[0] == start } else { waiting.size > 0 }
    invariant every from in ends {
      every to: TrackEnd {
        if can_step(@yard, costs, from, to) { ends.has(to) or is_awaited(waiting.items(), to) }
      }
    }

    decreases (is_reached.count(each => not each), waiting.size)

    at = step.to
    if is_reached[slot(at)] { continue }
    is_reached[slot(at)] = true
    source = ends.size
    ends.push(at)
    sources.push(step.source)

    links = @links_of(at)
    for index, to in links {
      invariant every each in waiting.items() { each.extends(@yard, costs, start, ends) }
      invariant every from in ends[..source] {
        every next: TrackEnd {
          if can_step(@yard, costs, from, next) {
            ends.has(next) or is_awaited(waiting.items(), next)
          }
        }
      }

      invariant every next in links[..index] {
        if can_enter(costs, next.track) { ends.has(next) or is_awaited(waiting.items(), next) }
      }

      if not is_reached[slot(to)] and costs[to.track].to_enter is some(cost) {
        offer(edit waiting, Step { cost: step.cost + cost, to, source })
      }
    }

    far_end = at.far_end()
    if not is_reached[slot(far_end)] and costs[at.track].to_cross is some(cost) {
      offer(edit waiting, Step { cost: step.cost + cost, to: far_end, source })
    }
  }

  Paths { yard: @yard, costs: proof_only(costs), ends, sources }
}

fn offer(edit waiting: Heap<Step>, step: Step) {
  claim every each in waiting.items() { each == step or (old waiting).items().has(each) }
  claim every to: TrackEnd {
    is_awaited(waiting.items(), to) == (to == step.to or is_awaited((old waiting).items(), to))
  }

  waiting.push(step, is_cheaper)
}

fn take_cheapest(edit waiting: Heap<Step>) -> Step? {
  spec before = (old waiting).items()

  claim result is none or waiting.size < before.size
  claim every each in waiting.items() { before.has(each) }
  claim if result is some(step) {
    before.has(step) and every to: TrackEnd {
      is_awaited(before, to) == (to == step.to or is_awaited(waiting.items(), to))
    }
  } else {
    before.is_empty()
  }

  waiting.pop(is_cheaper)
}

spec fn is_awaited(waiting: [Step], to: TrackEnd) -> Bool {
  any each in waiting { each.to == to }
}

spec fn Step.extends(self, yard: Yard, costs: [Costs], start: TrackEnd, ends: [TrackEnd]) -> Bool {
  yard.has_track(@to.track)
    and 0 <= @cost <= ends.size * (1 << 56)
    and (@to == start or (0 <= @source < ends.size and can_step(yard, costs, ends[@source], @to)))
}

// Returns the end before `ends[index]` on the way there. It's on the same track if the string
// crosses it.
pub fn Paths.previous(self, index: Int) -> TrackEnd? {
  require 0 <= index < @ends.size

  if index == 0 { none } else { @ends[@sources[index]] }
}

// Returns the moves that take a string of `count` cars to `goal`, or none if it can't get there.
pub fn Paths.moves_to(self, goal: TrackEnd, count: Int) -> List<Move>? {
  claim (result is not none) == @ends.has(goal)
  claim if result is some(moves) { @allows(Way { start: @ends[0], moves, goal }, count) }
  claim if result is some(moves) and goal == @ends[0] { moves.is_empty() }

  var index = try @ends.find(goal), moves = List<Move>()
  while index > 0 {
    invariant 0 <= index < @ends.size
    invariant @allows(Way { start: @ends[index], moves: moves.reversed(), goal }, count)
    invariant goal != @ends[0] or (index == 0 and moves.is_empty())
    decreases index

    (from, to) = (@ends[@sources[index]], @ends[index])

    // Crossing a track takes no move, since a string that's alone there is first at both ends.
    if from.track != to.track { moves.push(Move { from, to, count }) }
    index = @sources[index]
  }

  moves.reversed()
}

pub spec fn Paths.allows(self, way: Way, count: Int) -> Bool {
  way.is_unbroken(@yard, count)
    and (every move in way.moves { can_enter(@costs, move.to.track) })
    and every stop in 0..=way.moves.size {
      not way.crosses(stop) or can_cross(@costs, way.arrival(stop).track)
    }
}
