// The way that the buried car itself will go, once other cars have been cleared from it.

must not panic

part proofs/no_route

import ./held { held_car_is_spared, held_car_stays }
import ./layout {
  Costs, Layout, can_step, is_exit, is_next_to, replay_keeps_first, replay_keeps_held_length,
  length_held_by_layout,
}
import ./parking { Rules }
import ./track { Car, End, are_free, has_no_repairs, is_exposed, length_of }
import ./way { Way, stands_behind }
import ./yard {
  Move, TrackEnd, Yard, digs_out, id_names_one_car, leads_to, moved, part_way, replay_keeps_cars,
  replay_keeps_layout, replayed,
}

// To get `car` to stand first at the open end `to`.
pub data Goal { car: Car, to: TrackEnd, rules: Rules = Rules {} }

pub spec fn Goal.is_in(self, yard: Yard) -> Bool {
  yard.has_car(@car.id) and yard.is_only(@car) and yard.is_open(@to)
}

// Says that `moves` can be carried out, and leave the car behind only free ones at that end.
pub spec fn Goal.is_exposed_by(self, layout: Layout, moves: [Move]) -> Bool {
  replayed(layout.yard, moves) is some(after) and can_leave_by(after, layout, @car, @to)
}

// Returns the track that the car stands on.
pub fn Goal.home_in(self, yard: Yard) -> Int {
  proved require @is_in(yard)
  claim yard.has_track(result) and yard.tracks[result].cars.has(@car)

  (yard.locate(@car.id) catch _ { panic("a goal's car is in the yard") }).track
}

pub proof fn goal_stays_in(goal: Goal, start: Yard, moves: [Move], after: Yard) {
  require goal.is_in(start), leads_to(start, moves, after)
  claim goal.is_in(after)

  replay_keeps_layout(start, moves, after)
  replay_keeps_cars(start, moves, after)
}

pub data Route {
  // The end by which the car leaves its track.
  exit: TrackEnd,
  // The total length of the cars between it and that end.
  length_ahead: Int,
  // The car's own moves. There are none if it only has to be uncovered.
  moves: List<Move>,
  // The room that it needs on each other track, in the order that it gets there.
  room: Map<Int, Int>,
}

pub spec fn Route.way(self, goal: Goal) -> Way {
  Way { start: @exit, moves: @moves, goal: goal.to }
}

// Says that the car could go this way, if it stood first at the exit and each track had its `room`.
pub spec fn Route.suits(self, yard: Yard, goal: Goal) -> Bool {
  way = @way(goal)
  yard.is_open(@exit)
    and way.is_unbroken(yard, 1)
    and (@moves.is_empty() or not goal.car.is_under_repair)
    and (every track, room in @room {
      yard.has_track(track) and track != @exit.track and room >= 0
    })
    and (every move in @moves {
      move.to.track == @exit.track
        or (@room.get(move.to.track) is some(room) and room >= goal.car.length)
    })
    and every stop in 0..=@moves.size {
      track = way.arrival(stop).track
      not way.crosses(stop)
        or (@room.get(track) is some(room) and room >= yard.tracks[track].length)
    }
}

pub spec fn Route.starts_in(self, yard: Yard, goal: Goal) -> Bool {
  stands_behind(yard.seen_from(@exit), goal.car, @length_ahead)
}

pub spec fn Route.needs_nothing(self) -> Bool { @length_ahead == 0 and @room.is_empty() }

// Says whether the car could come first at its end, if there were room for the cars in its way.
pub fn car_can_come_first(yard: Yard, layout: Layout, goal: Goal) -> Bool {
  proved require identical(layout.yard, yard) and goal.is_in(yard)
  claim if not result {
    every moves: List<Move> { not digs_out(yard, moves, goal.car.id, goal.to) }
  }

  // From a track under repair, the car can still be set in front of cars that can never leave.
  home = goal.home_in(yard)
  is_next_door = End.all.any(end => yard.connections.has((TrackEnd { track: home, end }, goal.to)))
  if layout.is_blocked_for_good(goal.to, yard)
      and not is_next_door
      and not yard.is_first(goal.car.id, goal.to) {
    prove every moves: List<Move> { not digs_out(yard, moves, goal.car.id, goal.to) } by {
      blocked_end_is_final(yard, goal, home, moves)
    }

    return false
  }

  not routes(yard, layout, goal).is_empty()
}

// Returns a route from each end of the car's track that has one. This supposes that any car which
// can be moved at all can be got out of the way, so if there's no route, there's no plan.
pub fn routes(yard: Yard, layout: Layout, goal: Goal) -> List<Route> {
  proved require yard.has_layout_of(layout.yard) and goal.is_in(yard)
  claim every route in result {
    route.suits(layout.yard, goal) and route.starts_in(yard, goal)
  }

  claim if yard.has_first(goal.car.id, goal.to) {
    any route in result { route.needs_nothing() }
  }

  claim if result.is_empty() and identical(layout.yard, yard) {
    every moves: List<Move> {
      not digs_out(yard, moves, goal.car.id, goal.to) and not goal.is_exposed_by(layout, moves)
    }
  }

  home = goal.home_in(yard)
  proof id_names_one_car(yard, home, goal.car)

  proof if yard.has_first(goal.car.id, goal.to) {
    prove yard.tracks[goal.to.track].cars.has(yard.seen_from(goal.to)[0])
  }

  var found = List<Route>()
  if route_from(yard, layout, goal, TrackEnd { track: home, end: :west }) is some(route) {
    found.push(route)
  }

  if route_from(yard, layout, goal, TrackEnd { track: home, end: :east }) is some(route) {
    found.push(route)
  }

  proof if found.is_empty() and identical(layout.yard, yard) {
    // The car can only leave by the ends of its own track, and both are cut off.
    prove is_trapped(layout, goal, home, yard)
    prove every moves: List<Move> {
      not digs_out(yard, moves, goal.car.id, goal.to) and not goal.is_exposed_by(layout, moves)
    } by {
      trapped_car_stays_buried(layout, goal, home, moves)
    }
  }

  found
}

fn route_from(yard: Yard, layout: Layout, goal: Goal, exit: TrackEnd) -> Route? {
  proved require yard.has_layout_of(layout.yard) and goal.is_in(yard)
  proved require yard.has_track(exit.track) and yard.tracks[exit.track].cars.has(goal.car)
  claim if result is some(route) {
    route.suits(layout.yard, goal) and route.starts_in(yard, goal)
  }

  claim if exit == goal.to and yard.seen_from(exit).first() == goal.car {
    result is some(route) and route.needs_nothing()
  }

  claim if result is none
      and identical(layout.yard, yard)
      and can_leave_by(yard, layout, goal.car, exit) {
    is_cut_off(layout, goal, exit.track, exit)
  }

  car = goal.car
  home = exit.track
  ahead = length_ahead(yard, layout, car, exit) else return none
  costs = List.filled_by(yard.tracks.size, track => costs_of(yard, layout, car, home, track))
  paths = layout.explore(exit, costs)
  moves = paths.moves_to(goal.to, 1) else {
    proof if identical(layout.yard, yard) { cut_off_by(layout, goal, home, exit, paths.ends) }

    return none
  }

  spec way = Way { start: exit, moves, goal: goal.to }
  prove every stop in 0..=moves.size {
    not way.crosses(stop) or (stop > 0 and way.arrival(stop).track != home)
  }

  prove if moves.size > 0 { moves.has(moves[0]) and not car.is_under_repair }
  room = room_along(yard, car, exit, moves, goal.to)

  Route { exit, length_ahead: ahead, moves, room }
}

// A car needs its own length where it backs out, and all of a track that it crosses.
fn room_along(yard: Yard, car: Car, exit: TrackEnd, moves: [Move], to: TrackEnd) -> Map<Int, Int> {
  proved require every move in moves { yard.has_track(move.to.track) }
  claim if moves.is_empty() { result.is_empty() }
  claim has_room_for(result, yard, car, Way { start: exit, moves, goal: to }, moves.size)

  var room = Map<Int, Int>()
  for index, move in moves {
    invariant has_room_for(room, yard, car, Way { start: exit, moves, goal: to }, index)

    track = move.to.track
    if track == exit.track { continue }
    next = moves.get(index + 1)?.from else to
    needed = if next == move.to { car.length } else { max(car.length, yard.tracks[track].length) }
    room[track] = max(needed, room.get(track) else 0)
  }

  room
}

// Says that `room` is enough for the first `count` moves of a way.
spec fn has_room_for(room: Map<Int, Int>, yard: Yard, car: Car, way: Way, count: Int) -> Bool {
  (every track, length in room {
    yard.has_track(track) and track != way.start.track and length >= 0
  })
    and every index, move in way.moves {
      track = move.to.track
      index >= count
        or track == way.start.track
        or (room.get(track) is some(length)
          and length >= car.length
          and (not way.crosses(index + 1) or length >= yard.tracks[track].length))
    }
}

// Adds up the cars between `car` and `exit`. Returns none if that end is closed, or one of them is
// under repair or held.
fn length_ahead(yard: Yard, layout: Layout, car: Car, exit: TrackEnd) -> Int? {
  proved require yard.has_track(exit.track) and yard.tracks[exit.track].cars.has(car)
  claim (result is not none) == can_leave_by(yard, layout, car, exit)
  claim if yard.is_open(exit) and yard.seen_from(exit).first() == car { result == 0 }
  claim if result is some(length) { stands_behind(yard.seen_from(exit), car, length) }

  track = yard.tracks[exit.track]
  if not track.is_open(exit.end) { return none }

  var total = 0
  for depth in 0..track.cars.size {
    invariant total == track.seen_from(exit.end)[..depth].sum(each => each.length)
    invariant every each in track.seen_from(exit.end)[..depth] {
      each != car and not each.is_under_repair and not layout.held_ids.has(each.id)
    }

    each = track.car_at(exit.end, depth)
    if each == car { return total }
    if each.is_under_repair or layout.held_ids.has(each.id) { return none }
    total += each.length
  }

  none
}

// A cost is a rough number of moves. Parking a string takes two, a pull and a shove.
fn costs_of(yard: Yard, layout: Layout, car: Car, home: Int, track: Int) -> Costs {
  require 0 <= track < yard.tracks.size
  proved require yard.has_layout_of(layout.yard)

  can_enter = not car.is_under_repair and car.length <= layout.max_room[track]
  has_room = track == home or car.length <= yard.tracks[track].room

  // To cross its own track is to leave by the other end, which has a route of its own.
  can_cross = track != home and layout.can_be_crossed[track]
  Costs {
    to_enter: if not can_enter { none } else if has_room { 1 } else { 3 },
    to_cross: if can_cross { 2 * yard.tracks[track].cars.size } else { none },
  }
}
