// Plans for a yard whose free room is cut off, by running tracks or leads that have cars on them.

part of direct

// Parks the cars that the direct way would, but clears a way to more room whenever they run out of
// places. Returns the shortest list that works, and leaves the draft as it was.
fn clearing_plan(edit draft: Draft, layout: Layout, goal: Goal) -> List<Move>? {
  proved require identical(layout.yard, draft.start) and goal.is_in(draft.start)
  claim identical(draft, old draft)
  claim if result is some(moves) {
    digs_out(draft.start, moves, goal.car.id, goal.to) and is_merged(moves)
  }

  start = draft.moves.size
  var plans = List<List<Move>>(), was_home = List.filled(layout.max_room.size, false)
  loop {
    invariant extends(draft, old draft) and was_home.size == layout.max_room.size

    decreases was_home.count(each => not each)

    proof goal_stays_in(goal, draft.start, draft.moves, draft.yard)
    choices = routes(draft.yard, layout, goal)
    route = choices.first() else break
    home = route.exit.track
    if was_home[home] { break }
    was_home[home] = true

    spec here = draft
    for choice in choices {
      invariant identical(draft, here)
      invariant every plan in plans {
        digs_out(draft.start, plan, goal.car.id, goal.to) and is_merged(plan)
      }

      if plan_beyond(edit draft, layout, goal, choice) is some(plan) { plans.push(plan) }
    }

    if not plans.is_empty() or draft.yard.tracks[home].repairs > 0 { break }

    // The way to the room may be over the car's own track. So park all of that track's cars, this
    // one included, clear of its route, and start again from where it then stands.
    reserved = reserve(reserved_for(route, goal), layout, [home] + route.room.keys())
    _ = make_room(edit draft, layout, reserved, home, layout.max_room[home], clears_ways: true)
  }

  draft.rewind(start)
  plans.min_by(plan => plan.size)
}

// Clears one route and uncovers the car, and leaves the rest to the direct way.
fn plan_beyond(edit draft: Draft, layout: Layout, goal: Goal, route: Route) -> List<Move>? {
  proved require identical(layout.yard, draft.start) and goal.is_in(draft.start)
  proved require route.suits(layout.yard, goal) and route.starts_in(draft.yard, goal)
  claim identical(draft, old draft)
  claim if result is some(moves) {
    digs_out(draft.start, moves, goal.car.id, goal.to) and is_merged(moves)
  }

  start = draft.moves.size
  home = route.exit.track
  prove route.length_ahead <= draft.yard.seen_from(route.exit).sum(car => car.length)
  room_at_home = draft.yard.tracks[home].room + route.length_ahead
  reserved = reserve(reserved_for(route, goal), layout, [home])
  for track, room in route.room {
    invariant extends(draft, old draft)

    _ = make_room(edit draft, layout, reserved, track, room, clears_ways: true)
  }

  _ = make_room_from(edit draft, layout, reserved, route.exit, room_at_home, clears_ways: true)
  plan = direct_plan(edit draft, layout, goal)
  draft.rewind(start)
  plan
}

// Returns moves that park cars from `exit` until its track has `room`, and leaves the draft as it
// was. Unless it tries hard, it clears no way for them.
pub fn room_plan(
  edit draft: Draft,
  exit: TrackEnd,
  room: Int,
  rules: Rules,
  tries_hard: Bool,
) -> List<Move>? {
  proved require draft.moves.is_empty() and draft.yard.has_track(exit.track) and room >= 0
  claim identical(draft, old draft)

  // This plans no route, so it needn't know which cars are held by length. Parking stops at a car
  // that doesn't fit, and clearing crosses the track of one only as a last resort.
  layout = Layout(draft.yard)
  reserved = Reserved {
    exit,
    room: Map.of_pairs([(exit.track, room)]),
    destination: exit.track,
    rules,
  }

  _ = make_room_from(edit draft, layout, reserved, exit, room, clears_ways: tries_hard)
  plan = if draft.yard.tracks[exit.track].room >= room { some(draft.merged_moves()) } else { none }
  draft.rewind(0)
  plan
}

// Parks cars from the other end of a track until it has `room`, if that's quicker than the `usual`,
// or if a held car keeps some of them from that end.
pub fn park_from_far_end(edit draft: Draft, layout: Layout, usual: TrackEnd, room: Int) {
  proved require identical(layout.yard, draft.start) and layout.yard.has_track(usual.track)
  proved require room >= 0
  claim extends(draft, old draft)

  reserved = Reserved {
    exit: usual,
    room: Map.of_pairs([(usual.track, room)]),
    destination: usual.track,
  }

  if not layout.can_be_crossed[usual.track]
      or quicker_end(draft.yard, layout, reserved, usual, room) != usual {
    _ = make_room_from(edit draft, layout, reserved, usual.far_end(), room)
  }
}
