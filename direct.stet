// Plans as a crew would: clear the route, park the cars ahead, and then fetch the car. That's
// quick in a yard of any size, but can get stuck in a tight one.

import ./draft { Draft }
import ./layout { Layout }
import ./parking { Reserved, park }
import ./route { Goal, Route, goal_stays_in, routes }
import ./track { End }
import ./yard { Move, TrackEnd }

// Tries each end of the car's track, and returns the shortest list that works. The draft's own
// moves come first in that list, and the draft is left as it was.
pub fn direct_plan(edit draft: Draft, layout: Layout, goal: Goal) -> List<Move>? {
  proved require identical(layout.yard, draft.start) and goal.is_in(draft.start)
  claim identical(draft.start, old draft.start)

  proof goal_stays_in(goal, draft.start, draft.moves, draft.yard)
  start = draft.moves.size
  var plans = List<List<Move>>()
  for route in routes(draft.yard, layout, goal) {
    reserved = Reserved { exit: route.exit, room: route.room, destination: goal.to.track }
    if follow(edit draft, layout, route, reserved) { plans.push(merged(draft.moves)) }
    draft.rewind(start)

    // Cars left on the lead force short pulls, so it may pay to put them away first.
    lead = layout.links_of(route.exit).map(at => at.track).max_by(track => layout.max_room[track])
      else continue
    if route.length_ahead == 0 or draft.yard.tracks[lead].cars.is_empty() { continue }
    _ = make_room(edit draft, layout, reserved, lead, layout.max_room[lead])
    if follow(edit draft, layout, route, reserved) { plans.push(merged(draft.moves)) }
    draft.rewind(start)
  }

  plans.min_by(plan => plan.size)
}

// Makes the moves that get the car along a route, and says whether it got there.
fn follow(edit draft: Draft, layout: Layout, route: Route, reserved: Reserved) -> Bool {
  // Clearing one track may open the way to clear another, so this goes on while any car moves.
  loop {
    moves_before = draft.moves.size
    var is_clear = true
    for track, room in route.room {
      if not make_room(edit draft, layout, reserved, track, room) { is_clear = false }
    }

    if is_clear { break }
    if draft.moves.size == moves_before { return false }
  }

  if not park(edit draft, layout, reserved, route.exit, route.length_ahead, is_last: true) {
    return false
  }

  draft.make(route.moves)
  true
}

// Parks cars from either end of a track until it has `room`, and says whether it has.
fn make_room(edit draft: Draft, layout: Layout, reserved: Reserved, track: Int, room: Int) -> Bool {
  for end in End.all {
    shortfall = room - draft.yard.tracks[track].room
    if park(edit draft, layout, reserved, TrackEnd { track, end }, shortfall, is_last: false) {
      return true
    }
  }

  false
}

// Makes one move of each run that goes between the same two ends, which has the same outcome.
pub fn merged(moves: [Move]) -> List<Move> {
  var joined = List<Move>()
  for move in moves {
    if edit joined.last() is some(last) and last.from == move.from and last.to == move.to {
      last.count += move.count
    } else {
      joined.push(move)
    }
  }

  joined
}
