// What no move can change about a yard, and the paths that a string of cars can take through it.

import graph
import ./track { End, Track }
import ./yard { Move, TrackEnd, Yard }

pub type Layout {
  // The ends that each end is connected to, by its slot.
  links: List<List<TrackEnd>>,
  // The room that each track would have if every car that can leave it had left.
  pub readonly max_room: List<Int>,
  // Whether each track is open at both ends, and could be emptied.
  pub readonly can_be_crossed: List<Bool>,
}

pub fn Layout.new(yard: Yard) -> Layout {
  var links = List.filled(2 * yard.tracks.size, List<TrackEnd>())
  for (from, to) in yard.connections { links[slot(from)].push(to) }

  var max_room = List<Int>(), can_be_crossed = List<Bool>()
  for number, track in yard.tracks {
    exits = End.all.filter(end => not links[slot(TrackEnd { track: number, end })].is_empty())
    stuck = stuck_length(track, exits)
    max_room.push(track.length - stuck)
    can_be_crossed.push(track.open_ends is :both and stuck == 0)
  }

  Layout { links, max_room, can_be_crossed }
}

// Adds up the cars that can't get to any of `exits` without moving a car under repair.
fn stuck_length(track: Track, exits: [End]) -> Int {
  var first = 0, end = track.cars.size
  if exits.has(:west) {
    first = track.cars.find_where(car => car.is_under_repair) else return 0
  }

  if exits.has(:east) {
    end = 1 + (track.cars.find_last_where(car => car.is_under_repair) else return 0)
  }

  track.cars[first..end].sum(car => car.length)
}

pub fn Layout.links_of(self, at: TrackEnd) -> [TrackEnd] { @links[slot(at)] }

// The ends that a string can get to, and the cheapest way to each.
pub type Paths {
  // The cheapest comes first, and that's where the string starts.
  pub readonly ends: List<TrackEnd>,
  search: graph.Search,
}

// Finds where a string that stands first at `start` can go. It may follow a connection onto a
// track, and from there either back out or cross to the other end. The closures give the cost of
// entering and of crossing a track, or none if the string can't.
pub fn Layout.explore(
  self,
  start: TrackEnd,
  cost_to_enter: fn(Int) -> Int?,
  cost_to_cross: fn(Int) -> Int?,
) -> Paths {
  var search = graph.Search.new(@links.size), ends = List<TrackEnd>()

  // allow(slow-guard): the list has one item.
  search.start([step(start, 0)])
  while search.next() is some((index, _)) {
    at = end_in(index)
    ends.push(at)
    for next in @links[index] {
      if cost_to_enter(next.track) is some(cost) { _ = search.relax(step(next, cost)) }
    }

    if cost_to_cross(at.track) is some(cost) {
      _ = search.relax(step(TrackEnd { ..at, end: at.end.opposite() }, cost))
    }
  }

  Paths { ends, search }
}

// Returns the end before `at` on the way there. It's on the same track if the string crosses it.
pub fn Paths.previous(self, at: TrackEnd) -> TrackEnd? {
  (index, _) = try @search.paths.last_step(slot(at))
  end_in(index)
}

// Returns the moves that take a string of `count` cars to `goal`, or none if it can't get there.
pub fn Paths.moves_to(self, goal: TrackEnd, count: Int) -> List<Move>? {
  ends = (try @search.paths.path(slot(goal))).nodes.map(index => end_in(index))
  var moves = List<Move>()
  for i in 1..ends.size {
    // Crossing a track takes no move, since a string that's alone there is first at both ends.
    if ends[i - 1].track != ends[i].track {
      moves.push(Move { from: ends[i - 1], to: ends[i], count })
    }
  }

  moves
}

// A slot is a number for a track's end, from 0 up to twice the number of tracks.
pub fn slot(at: TrackEnd) -> Int {
  2 * at.track + if at.end is :west { 0 } else { 1 }
}

fn end_in(slot_number: Int) -> TrackEnd {
  TrackEnd { track: slot_number / 2, end: if slot_number % 2 == 0 { :west } else { :east } }
}

fn step(to: TrackEnd, cost: Int) -> graph.Step { graph.Step { to: slot(to), cost: u32(cost) } }
