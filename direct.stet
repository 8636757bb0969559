// Plans as a crew would: clear the route, park the cars ahead, and then fetch the car. That's
// quick in a yard of any size, but can get stuck in a tight one.

must not panic

part clearing, detour

import ./draft { Draft, extends, is_merged }
import ./layout { Layout }
import ./parking { Reserved, park, shortfall_shrinks }
import ./room { make_room, make_room_from, reserve }
import ./route { Goal, Route, goal_stays_in, routes }
import ./track { End }
import ./way { stays_behind }
import ./yard { Move, TrackEnd, Yard, digs_out }

// Goes the direct way. If that's stuck and it tries hard, it goes on to a detour and then clearing.
pub fn dig_plan(edit draft: Draft, layout: Layout, goal: Goal, tries_hard: Bool) -> List<Move>? {
  proved require identical(layout.yard, draft.start) and goal.is_in(draft.start)
  claim identical(draft, old draft)
  claim if result is some(moves) {
    digs_out(draft.start, moves, goal.car.id, goal.to) and is_merged(moves)
  }

  claim if draft.yard.has_first(goal.car.id, goal.to) { result is not none }

  if direct_plan(edit draft, layout, goal) is some(moves) { return moves }
  if not tries_hard { return none }
  detour_plan(edit draft, layout, goal) else clearing_plan(edit draft, layout, goal)
}

// Tries each end of the car's track, and returns the shortest list that works. The draft's own
// moves come first in that list, and the draft is left as it was.
fn direct_plan(edit draft: Draft, layout: Layout, goal: Goal) -> List<Move>? {
  proved require identical(layout.yard, draft.start) and goal.is_in(draft.start)
  claim identical(draft, old draft)
  claim if result is some(moves) {
    digs_out(draft.start, moves, goal.car.id, goal.to) and is_merged(moves)
  }

  claim if draft.yard.has_first(goal.car.id, goal.to) { result is not none }

  proof goal_stays_in(goal, draft.start, draft.moves, draft.yard)
  var plans = List<List<Move>>()
  choices = routes(draft.yard, layout, goal)
  for index, route in choices {
    invariant plans.size > 0 or every tried in choices[..index] { not tried.needs_nothing() }
    invariant identical(draft, old draft)
    invariant every plan in plans {
      digs_out(draft.start, plan, goal.car.id, goal.to) and is_merged(plan)
    }

    if plan_by(edit draft, layout, goal, route, none) is some(plan) { plans.push(plan) }

    // Cars left on the lead force short pulls, so it may pay to put them away first.
    lead = lead_at(layout, route.exit) else continue
    if route.length_ahead == 0 or draft.yard.tracks[lead].cars.is_empty() { continue }
    if plan_by(edit draft, layout, goal, route, lead) is some(plan) { plans.push(plan) }
  }

  plans.min_by(plan => plan.size)
}

// Returns the track that's connected to `exit` and could have the most room.
fn lead_at(layout: Layout, exit: TrackEnd) -> Int? {
  require 0 <= exit.track < layout.max_room.size
  claim if result is some(lead) { layout.yard.has_track(lead) and lead != exit.track }

  var lead: Int? = none
  links = layout.links_of(exit)
  for at in links {
    if lead is some(track) and layout.max_room[track] >= layout.max_room[at.track] { continue }
    lead = at.track
  }

  lead
}

// Tries one route, after putting away what it can of the cars on `lead`.
fn plan_by(edit draft: Draft, layout: Layout, goal: Goal, route: Route, lead: Int?) -> List<Move>? {
  proved require identical(layout.yard, draft.start) and goal.is_in(draft.start)
  proved require route.suits(layout.yard, goal) and route.starts_in(draft.yard, goal)
  proved require if lead is some(track) {
    layout.yard.has_track(track) and track != route.exit.track
  }

  claim identical(draft, old draft)
  claim if result is some(moves) {
    digs_out(draft.start, moves, goal.car.id, goal.to) and is_merged(moves)
  }

  claim if route.needs_nothing() { result is not none }

  start = draft.moves.size
  reserved = reserved_for(route, goal)
  if lead is some(track) {
    _ = make_room(edit draft, layout, reserved, track, layout.max_room[track])
  }

  var plan: List<Move>? = none
  if clear_route(edit draft, layout, reserved) {
    spec cleared = draft.yard
    proof stays_behind(
      (old draft.yard).seen_from(route.exit),
      goal.car,
      route.length_ahead,
      cleared.seen_from(route.exit),
    )
    if park(edit draft, layout, reserved, route.exit, route.length_ahead, is_last: true) {
      fetch(edit draft, goal, route)
      plan = draft.merged_moves()
    }
  }

  draft.rewind(start)
  plan
}

fn reserved_for(route: Route, goal: Goal) -> Reserved {
  Reserved { exit: route.exit, room: route.room, destination: goal.to.track, rules: goal.rules }
}

// Makes the car's own moves, once it's uncovered and its route is clear.
fn fetch(edit draft: Draft, goal: Goal, route: Route) {
  proved require route.suits(draft.start, goal) and draft.start.is_open(goal.to)
  proved require draft.yard.seen_from(route.exit).first() == goal.car
  proved require has_room(draft.yard, route.room)
  claim extends(draft, old draft)
  claim draft.yard.has_first(goal.car.id, goal.to)

  spec way = route.way(goal)
  spec before = draft.yard
  proof if route.moves.is_empty() {
    prove way.arrival(0) == route.exit and not way.crosses(0)
  } else {
    prove every stop in 0..=route.moves.size {
      not way.crosses(stop) or before.seen_from(way.arrival(stop)).is_empty()
    }

    prove way.is_clear(before, 1)
    prove way.outcome(before, 1).has_first(goal.car.id, goal.to)
  }

  draft.make(route.moves)
}

spec fn has_room(yard: Yard, room: Map<Int, Int>) -> Bool {
  every track, length in room { yard.has_track(track) and yard.tracks[track].room >= length }
}

// Parks cars until each track has the room that's reserved on it, and says whether it has.
fn clear_route(edit draft: Draft, layout: Layout, reserved: Reserved) -> Bool {
  proved require identical(layout.yard, draft.start)
  proved require every track, room in reserved.room {
    layout.yard.has_track(track) and track != reserved.exit.track and room >= 0
  }

  claim extends(draft, old draft)
  claim reserved.keeps_exit(old draft.yard, draft.yard)
  claim if result { has_room(draft.yard, reserved.room) } else { not reserved.room.is_empty() }

  // Clearing one track may open the way to clear another, so this goes on while any car moves.
  loop {
    invariant extends(draft, old draft)
    invariant reserved.keeps_exit(old draft.yard, draft.yard)

    decreases reserved.shortfall_in(draft.yard)

    spec short_before = reserved.shortfall_in(draft.yard)
    moves_before = draft.moves.size
    var is_clear = true
    for track, room in reserved.room {
      invariant extends(draft, old draft)
      invariant reserved.keeps_exit(old draft.yard, draft.yard)
      invariant every done, length in reserved.room {
        not is_clear or _rest.has(done) or draft.yard.tracks[done].room >= length
      }

      invariant reserved.shortfall_in(draft.yard) <= short_before
      invariant draft.moves.size == moves_before or reserved.shortfall_in(draft.yard) < short_before

      spec before = draft.yard
      if not make_room(edit draft, layout, reserved, track, room) { is_clear = false }
      proof shortfall_shrinks(reserved, before, draft.yard, track)
    }

    if is_clear { return true }
    if draft.moves.size == moves_before { return false }
  }
}
