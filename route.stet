// The way that the buried car itself will go, once other cars have been cleared from it.

import ./layout { Costs, Layout }
import ./track { Car, End }
import ./yard { Move, TrackEnd, Yard }

// To get `car` to stand first at the open end `to`.
pub data Goal { car: Car, to: TrackEnd }

pub data Route {
  // The end by which the car leaves its track.
  exit: TrackEnd,
  // The total length of the cars between it and that end.
  length_ahead: Int,
  // The car's own moves. There are none if it only has to be uncovered.
  moves: List<Move>,
  // The room that it needs on each other track, in the order that it gets there.
  room: Map<Int, Int>,
}

// Returns a route from each end of the car's track that has one. This supposes that any car which
// can be moved at all can be got out of the way, so if there's no route, there's no plan.
pub fn routes(yard: Yard, layout: Layout, goal: Goal) -> List<Route> {
  End.all.filter_map(end => route_from(yard, layout, goal, end))
}

fn route_from(yard: Yard, layout: Layout, goal: Goal, end: End) -> Route? {
  car = goal.car
  home = (yard.locate(car.id) catch _ { panic("a goal's car is in the yard") }).track
  exit = TrackEnd { track: home, end }

  // This is refused only if the end is closed, or a car under repair is in the way.
  ahead = yard.cars_to_pull(car.id, end) catch _ { return none }

  costs = List.filled_by(yard.tracks.size, track => costs_of(yard, layout, car, home, track))
  moves = try layout.explore(exit, costs).moves_to(goal.to, 1)

  var room = Map<Int, Int>()
  for index, move in moves {
    if move.to.track == home { continue }
    next = moves.get(index + 1)?.from else goal.to
    room[move.to.track] = if next == move.to { car.length } else { yard.tracks[next.track].length }
  }

  Route { exit, length_ahead: ahead.sum(each => each.length), moves, room }
}

// A cost is a rough number of moves. Parking a string takes two, a pull and a shove.
fn costs_of(yard: Yard, layout: Layout, car: Car, home: Int, track: Int) -> Costs {
  can_enter = not car.is_under_repair and car.length <= layout.max_room[track]
  has_room = track == home or car.length <= yard.tracks[track].room

  // To cross its own track is to leave by the other end, which has a route of its own.
  can_cross = track != home and layout.can_be_crossed[track]
  Costs {
    to_enter: if not can_enter { none } else if has_room { 1 } else { 3 },
    to_cross: if can_cross { 2 * yard.tracks[track].cars.size } else { none },
  }
}
