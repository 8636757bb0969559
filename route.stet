// The way that the buried car itself will go, once other cars have been cleared from it.

must not panic

part proofs/no_route

import ./layout { Costs, Layout, can_step, is_exit, replay_keeps_stuck, stuck_on }
import ./track { Car, End, has_no_repairs, length_of }
import ./way { Way }
import ./yard {
  Move, TrackEnd, Yard, digs_out, id_names_one_car, has_one_place, Position, leads_to, moved,
  part_way, replay_keeps_cars, replay_keeps_layout, replayed,
}

// To get `car` to stand first at the open end `to`.
pub data Goal { car: Car, to: TrackEnd }

pub spec fn Goal.is_in(self, yard: Yard) -> Bool {
  yard.has_car(@car.id) and yard.is_only(@car) and yard.is_open(@to)
}

pub proof fn goal_stays_in(goal: Goal, start: Yard, moves: [Move], after: Yard) {
  require goal.is_in(start), leads_to(start, moves, after)
  claim goal.is_in(after)

  replay_keeps_layout(start, moves, after)
  replay_keeps_cars(start, moves, after)
}

pub data Route {
  // The end by which the car leaves its track.
  exit: TrackEnd,
  // The total length of the cars between it and that end.
  length_ahead: Int,
  // The car's own moves. There are none if it only has to be uncovered.
  moves: List<Move>,
  // The room that it needs on each other track, in the order that it gets there.
  room: Map<Int, Int>,
}

// Returns a route from each end of the car's track that has one. This supposes that any car which
// can be moved at all can be got out of the way, so if there's no route, there's no plan.
pub fn routes(yard: Yard, layout: Layout, goal: Goal) -> List<Route> {
  proved require yard.has_layout_of(layout.yard) and goal.is_in(yard)
  claim if result.is_empty() and identical(layout.yard, yard) {
    every moves: List<Move> { not digs_out(yard, moves, goal.car.id, goal.to) }
  }

  home = (yard.locate(goal.car.id) catch _ { panic("a goal's car is in the yard") }).track
  prove yard.tracks[home].cars.has(goal.car)
  proof id_names_one_car(yard, home, goal.car)

  var found = List<Route>()
  if route_from(yard, layout, goal, TrackEnd { track: home, end: :west }) is some(route) {
    found.push(route)
  }

  if route_from(yard, layout, goal, TrackEnd { track: home, end: :east }) is some(route) {
    found.push(route)
  }

  proof if found.is_empty() and identical(layout.yard, yard) {
    prove every at: TrackEnd {
      if can_leave_by(yard, goal.car, at) { yard.tracks[at.track].cars.has(goal.car) }
    }

    prove is_trapped(yard, goal, home, yard)
    prove every moves: List<Move> { not digs_out(yard, moves, goal.car.id, goal.to) } by {
      trapped_car_stays_buried(yard, goal, home, moves)
    }
  }

  found
}

fn route_from(yard: Yard, layout: Layout, goal: Goal, exit: TrackEnd) -> Route? {
  proved require yard.has_layout_of(layout.yard) and goal.is_in(yard)
  proved require yard.has_track(exit.track) and yard.tracks[exit.track].cars.has(goal.car)
  claim if result is none and identical(layout.yard, yard) and can_leave_by(yard, goal.car, exit) {
    is_cut_off(yard, goal, exit.track, exit)
  }

  car = goal.car
  home = exit.track
  ahead = length_ahead(yard, car, exit) else return none
  costs = List.filled_by(yard.tracks.size, track => costs_of(yard, layout, car, home, track))
  paths = layout.explore(exit, costs)
  moves = paths.moves_to(goal.to, 1) else {
    proof if identical(layout.yard, yard) {
      prove every from: TrackEnd {
        every to: TrackEnd {
          if can_pass(yard, car, home, from, to) { can_step(yard, costs, from, to) }
        }
      }

      cut_off_by(yard, goal, home, exit, paths.ends)
    }

    return none
  }

  var room = Map<Int, Int>()
  for index, move in moves {
    if move.to.track == home { continue }
    next = moves.get(index + 1)?.from else goal.to
    room[move.to.track] = if next == move.to {
      car.length
    } else {
      yard.tracks[move.to.track].length
    }
  }

  Route { exit, length_ahead: ahead, moves, room }
}

// Adds up the cars between `car` and `exit`. Returns none if that end is closed, or one of them is
// under repair.
fn length_ahead(yard: Yard, car: Car, exit: TrackEnd) -> Int? {
  proved require yard.has_track(exit.track) and yard.tracks[exit.track].cars.has(car)
  claim (result is not none) == can_leave_by(yard, car, exit)
  claim if result is some(length) {
    any depth, each in yard.seen_from(exit) {
      each == car and length == yard.seen_from(exit)[..depth].sum(ahead => ahead.length)
    }
  }

  track = yard.tracks[exit.track]
  if not track.is_open(exit.end) { return none }

  var total = 0
  for depth in 0..track.cars.size {
    invariant total == track.seen_from(exit.end)[..depth].sum(each => each.length)
    invariant every each in track.seen_from(exit.end)[..depth] {
      each != car and not each.is_under_repair
    }

    each = track.car_at(exit.end, depth)
    if each == car { return total }
    if each.is_under_repair { return none }
    total += each.length
  }

  none
}

// A cost is a rough number of moves. Parking a string takes two, a pull and a shove.
fn costs_of(yard: Yard, layout: Layout, car: Car, home: Int, track: Int) -> Costs {
  require 0 <= track < yard.tracks.size
  proved require yard.has_layout_of(layout.yard)

  can_enter = not car.is_under_repair and car.length <= layout.max_room[track]
  has_room = track == home or car.length <= yard.tracks[track].room

  // To cross its own track is to leave by the other end, which has a route of its own.
  can_cross = track != home and layout.can_be_crossed[track]
  Costs {
    to_enter: if not can_enter { none } else if has_room { 1 } else { 3 },
    to_cross: if can_cross { 2 * yard.tracks[track].cars.size } else { none },
  }
}
