// Plans for a yard whose free room is cut off, by running tracks or leads that have cars on them.

part of direct

// Parks the cars that the direct way would, but clears a way to more room whenever they run out of
// places. Returns the shortest list that works, and leaves the draft as it was.
fn clearing_plan(edit draft: Draft, layout: Layout, goal: Goal) -> List<Move>? {
  proved require identical(layout.yard, draft.start) and goal.is_in(draft.start)
  claim identical(draft, old draft)
  claim if result is some(moves) {
    digs_out(draft.start, moves, goal.car.id, goal.to) and is_merged(moves)
  }

  start = draft.moves.size
  var plans = List<List<Move>>(), was_home = List.filled(layout.max_room.size, false)
  loop {
    invariant extends(draft, old draft) and was_home.size == layout.max_room.size

    decreases was_home.count(each => not each)

    proof goal_stays_in(goal, draft.start, draft.moves, draft.yard)
    choices = routes(draft.yard, layout, goal)
    route = choices.first() else break
    home = route.exit.track
    if was_home[home] { break }
    was_home[home] = true

    spec here = draft
    for choice in choices {
      invariant identical(draft, here)
      invariant every plan in plans {
        digs_out(draft.start, plan, goal.car.id, goal.to) and is_merged(plan)
      }

      if plan_beyond(edit draft, layout, goal, choice) is some(plan) { plans.push(plan) }
    }

    if not plans.is_empty() or draft.yard.tracks[home].repairs > 0 { break }

    // The way to the room may be over the car's own track. So park all of that track's cars, this
    // one included, clear of its route, and start again from where it then stands.
    reserved = reserve(reserved_for(route, goal), layout, [home] + route.room.keys())
    _ = make_room(edit draft, layout, reserved, home, layout.max_room[home], clears_ways: true)
  }

  draft.rewind(start)
  plans.min_by(plan => plan.size)
}

// Clears one route and uncovers the car, and leaves the rest to the direct way.
fn plan_beyond(edit draft: Draft, layout: Layout, goal: Goal, route: Route) -> List<Move>? {
  proved require identical(layout.yard, draft.start) and goal.is_in(draft.start)
  proved require route.suits(layout.yard, goal) and route.starts_in(draft.yard, goal)
  claim identical(draft, old draft)
  claim if result is some(moves) {
    digs_out(draft.start, moves, goal.car.id, goal.to) and is_merged(moves)
  }

  start = draft.moves.size
  home = route.exit.track
  prove route.length_ahead <= draft.yard.seen_from(route.exit).sum(car => car.length)
  room_at_home = draft.yard.tracks[home].room + route.length_ahead
  reserved = reserve(reserved_for(route, goal), layout, [home])
  for track, room in route.room {
    invariant extends(draft, old draft)

    _ = make_room(edit draft, layout, reserved, track, room, clears_ways: true)
  }

  _ = make_room_from(edit draft, layout, reserved, route.exit, room_at_home, clears_ways: true)
  plan = direct_plan(edit draft, layout, goal)
  draft.rewind(start)
  plan
}
