// Plans for a yard whose free room is cut off. Parking only goes where the way is already clear, so
// it can't use the room beyond a running track or a lead that has cars on it.

part of direct

// Parks the cars that the direct way would, but clears a way to more room whenever they run out of
// places. Returns the shortest list that works, and leaves the draft as it was.
fn clearing_plan(edit draft: Draft, layout: Layout, goal: Goal) -> List<Move>? {
  proved require identical(layout.yard, draft.start) and goal.is_in(draft.start)
  claim identical(draft, old draft)
  claim if result is some(moves) {
    digs_out(draft.start, moves, goal.car.id, goal.to) and is_merged(moves)
  }

  start = draft.moves.size
  var plans = List<List<Move>>(), was_home = List.filled(layout.max_room.size, false)
  loop {
    invariant extends(draft, old draft) and was_home.size == layout.max_room.size

    decreases was_home.count(each => not each)

    proof goal_stays_in(goal, draft.start, draft.moves, draft.yard)
    choices = routes(draft.yard, layout, goal)
    route = choices.first() else break
    home = route.exit.track
    if was_home[home] { break }
    was_home[home] = true

    spec here = draft
    for choice in choices {
      invariant identical(draft, here)
      invariant every plan in plans {
        digs_out(draft.start, plan, goal.car.id, goal.to) and is_merged(plan)
      }

      if plan_beyond(edit draft, layout, goal, choice) is some(plan) { plans.push(plan) }
    }

    if not plans.is_empty() or draft.yard.tracks[home].repairs > 0 { break }

    // The way to the room may be over the car's own track. So park all of that track's cars, this
    // one included, clear of its route, and start again from where it then stands.
    reserved = reserve(reserved_for(route, goal), layout, [home] + route.room.keys())
    make_room_beyond(edit draft, layout, reserved, home, layout.max_room[home])
  }

  draft.rewind(start)
  plans.min_by(plan => plan.size)
}

// Clears one route and uncovers the car, and leaves the rest to the direct way.
fn plan_beyond(edit draft: Draft, layout: Layout, goal: Goal, route: Route) -> List<Move>? {
  proved require identical(layout.yard, draft.start) and goal.is_in(draft.start)
  proved require route.suits(layout.yard, goal) and route.starts_in(draft.yard, goal)
  claim identical(draft, old draft)
  claim if result is some(moves) {
    digs_out(draft.start, moves, goal.car.id, goal.to) and is_merged(moves)
  }

  start = draft.moves.size
  home = route.exit.track
  prove route.length_ahead <= draft.yard.seen_from(route.exit).sum(car => car.length)
  room_at_home = draft.yard.tracks[home].room + route.length_ahead
  reserved = reserve(reserved_for(route, goal), layout, [home])
  for track, room in route.room {
    invariant extends(draft, old draft)

    make_room_beyond(edit draft, layout, reserved, track, room)
  }

  park_beyond(edit draft, layout, reserved, route.exit, room_at_home)
  plan = direct_plan(edit draft, layout, goal)
  draft.rewind(start)
  plan
}

// Returns moves that park cars from `exit` until its track has `room`, and leaves the draft as it
// was. Unless it tries hard, it clears no way for them.
pub fn room_plan(
  edit draft: Draft,
  exit: TrackEnd,
  room: Int,
  rules: Rules,
  tries_hard: Bool,
) -> List<Move>? {
  proved require draft.moves.is_empty() and draft.yard.has_track(exit.track) and room >= 0
  claim identical(draft, old draft)

  // This plans no route, so it needn't know which cars are held by length. Parking stops at a car
  // that doesn't fit, and clearing crosses the track of one only as a last resort.
  layout = Layout(draft.yard)
  reserved = Reserved {
    exit,
    room: Map.of_pairs([(exit.track, room)]),
    destination: exit.track,
    rules,
  }

  if tries_hard {
    park_beyond(edit draft, layout, reserved, exit, room)
  } else {
    _ = park_until(edit draft, layout, reserved, exit, room)
  }

  plan = if draft.yard.tracks[exit.track].room >= room { some(draft.merged_moves()) } else { none }
  draft.rewind(0)
  plan
}

// Parks cars from the other end of a track until it has `room`, if that's quicker than the `usual`,
// or if a held car keeps some of them from that end.
pub fn park_from_far_end(edit draft: Draft, layout: Layout, usual: TrackEnd, room: Int) {
  proved require identical(layout.yard, draft.start) and layout.yard.has_track(usual.track)
  proved require room >= 0
  claim extends(draft, old draft)

  reserved = Reserved {
    exit: usual,
    room: Map.of_pairs([(usual.track, room)]),
    destination: usual.track,
  }

  if not layout.can_be_crossed[usual.track]
      or quicker_end(draft.yard, layout, reserved, usual, room) != usual {
    _ = park_until(edit draft, layout, reserved, usual.far_end(), room)
  }
}

// Keeps parked cars off these tracks too.
fn reserve(reserved: Reserved, layout: Layout, tracks: [Int]) -> Reserved {
  proved require every track in tracks { layout.yard.has_track(track) }

  var more = copy reserved
  for track in tracks { more.room[track] = layout.max_room[track] }
  more
}

fn make_room_beyond(edit draft: Draft, layout: Layout, reserved: Reserved, track: Int, room: Int) {
  proved require identical(layout.yard, draft.start) and layout.yard.has_track(track) and room >= 0
  claim extends(draft, old draft)

  first = quicker_end(draft.yard, layout, reserved, TrackEnd { track, end: :west }, room)
  park_beyond(edit draft, layout, reserved, first, room)
  park_beyond(edit draft, layout, reserved, first.far_end(), room)
}

// Parks cars from `from` until its track has `room`, and clears ways to more places if need be.
fn park_beyond(edit draft: Draft, layout: Layout, reserved: Reserved, from: TrackEnd, room: Int) {
  proved require identical(layout.yard, draft.start) and layout.yard.has_track(from.track)
  proved require room >= 0
  claim extends(draft, old draft)

  start = draft.moves.size
  if park_until(edit draft, layout, reserved, from, room) { return }

  // The cars that block a way may need the places that are near, so they go first.
  draft.rewind(start)
  if clear_and_park(edit draft, layout, reserved, from, room) { return }

  // Once those places are full, the next car may be one that fits a way that the first didn't.
  if park_until(edit draft, layout, reserved, from, room) { return }
  _ = clear_and_park(edit draft, layout, reserved, from, room)
}

// Clears the way to the nearest place that's cut off from `from`, parks what it then can, and so on
// with the next place. Says whether that gave the track its `room`.
fn clear_and_park(
  edit draft: Draft,
  layout: Layout,
  reserved: Reserved,
  from: TrackEnd,
  room: Int,
) -> Bool {
  proved require identical(layout.yard, draft.start) and layout.yard.has_track(from.track)
  proved require room >= 0
  claim extends(draft, old draft)

  for limit in car_limits(draft.yard, layout) {
    costs = List.filled_by(layout.max_room.size, track => {
      cars_stay = track == from.track or track == reserved.exit.track
      clearing_costs(draft.yard, layout, track, limit, cars_stay)
    })

    paths = layout.explore(from, costs)
    for place in paths.ends {
      next = draft.yard.tracks[from.track].first_at(from.end) else return false
      if next.length > limit { return false }
      if draft.yard.tracks[place.track].room - next.length
          < (reserved.room.get(place.track) else 0) {
        continue
      }

      moves_before = draft.moves.size
      way = paths.moves_to(place, 1) else panic("a place is on the paths")
      clear_way(edit draft, layout, reserved, way, limit)
      if draft.moves.size == moves_before { continue }
      if park_until(edit draft, layout, reserved, from, room) { return true }
    }
  }

  false
}

// A way's limit is the longest car that can take it. This lists the limits that ways could have,
// highest first, since a way that any car can take also suits the cars that stand on it.
fn car_limits(yard: Yard, layout: Layout) -> List<Int> {
  longest = yard.tracks.flat_map(track => track.cars.map(car => car.length)).max() else return []
  var limits = layout.max_room.map(room => min(room, longest))
  limits.sort()
  limits.dedup()
  limits.reversed()
}

// The cost of crossing a track that has a car too long for the way, and so might not be emptied.
const last_resort = 1 << 56

// What a track costs on a way with this limit, with the moves that would clear it.
fn clearing_costs(yard: Yard, layout: Layout, track: Int, limit: Int, cars_stay: Bool) -> Costs {
  proved require yard.has_layout_of(layout.yard) and yard.has_track(track)

  cars = yard.tracks[track].cars
  room = if cars_stay { yard.tracks[track].room } else { layout.max_room[track] }
  to_clear = if cars.any(car => car.length > limit) { last_resort } else { 2 * cars.size }
  Costs {
    to_enter: if room >= limit { 1 } else { none },
    to_cross: if layout.can_be_crossed[track] and not cars_stay { to_clear } else { none },
  }
}

// Sends onward the cars of each track that blocks a way. It starts with the farthest, which opens
// the way for the next.
fn clear_way(edit draft: Draft, layout: Layout, reserved: Reserved, way: [Move], limit: Int) {
  proved require identical(layout.yard, draft.start)
  proved require every move in way { layout.yard.has_track(move.from.track) }
  claim extends(draft, old draft)

  for stop in reverse 1..way.size {
    onward = way[stop].from
    track = onward.track
    all_of_it = layout.max_room[track]
    needed = if way[stop - 1].to == onward { limit } else { all_of_it }
    if draft.yard.tracks[track].room >= needed { continue }

    nearer = reserve(reserved, layout, way[..stop].map(move => move.from.track))
    _ = park_until(edit draft, layout, nearer, onward, all_of_it)

    // A car that's too long for the rest of the way may be able to leave by the other end.
    if draft.yard.tracks[track].cars.any(car => car.length > limit) {
      _ = park_until(edit draft, layout, nearer, onward.far_end(), all_of_it)
    }
  }
}

// Parks cars from `from` until its track has `room`, and says whether it has.
fn park_until(
  edit draft: Draft,
  layout: Layout,
  reserved: Reserved,
  from: TrackEnd,
  room: Int,
) -> Bool {
  proved require identical(layout.yard, draft.start) and layout.yard.has_track(from.track)
  proved require room >= 0
  claim extends(draft, old draft)

  shortfall = room - draft.yard.tracks[from.track].room
  park(edit draft, layout, reserved, from, shortfall, is_last: false)
}
