// Plans for a car that's in its own way. The direct way takes the cars ahead of it out by the end
// that it's to use. If they can't go there, as at an end with no connection, the car has to leave
// by the other end first, so that they can follow it.

part of direct

// Parks all the cars of the car's track, itself included, and then goes the direct way from there.
// Returns the shortest list that works, and leaves the draft as it was.
fn detour_plan(edit draft: Draft, layout: Layout, goal: Goal) -> List<Move>? {
  proved require identical(layout.yard, draft.start) and goal.is_in(draft.start)
  claim identical(draft, old draft)
  claim if result is some(moves) {
    digs_out(draft.start, moves, goal.car.id, goal.to) and is_merged(moves)
  }

  proof goal_stays_in(goal, draft.start, draft.moves, draft.yard)
  home = goal.home_in(draft.yard)
  var plans = List<List<Move>>()
  for detour in detours {
    invariant every plan in plans {
      digs_out(draft.start, plan, goal.car.id, goal.to) and is_merged(plan)
    }

    start = draft.moves.size
    empty_track(edit draft, layout, goal, home, detour)
    if direct_plan(edit draft, layout, goal) is some(plan) { plans.push(plan) }
    draft.rewind(start)
  }

  plans.min_by(plan => plan.size)
}

// How to empty the car's track. Leaving the last of its cars on the lead saves moves, but can shut
// the car in there.
data Detour { exit: End, clears_lead: Bool, may_stay_on_lead: Bool }

const detours: List<Detour> = End.all.flat_map(exit => [
  Detour { exit, clears_lead: false, may_stay_on_lead: true },
  Detour { exit, clears_lead: false, may_stay_on_lead: false },
  Detour { exit, clears_lead: true, may_stay_on_lead: true },
  Detour { exit, clears_lead: true, may_stay_on_lead: false },
])

// Parks as many of a track's cars as there are places for.
fn empty_track(edit draft: Draft, layout: Layout, goal: Goal, track: Int, detour: Detour) {
  proved require identical(layout.yard, draft.start) and layout.yard.has_track(track)
  claim extends(draft, old draft)

  exit = TrackEnd { track, end: detour.exit }
  reserved = Reserved { exit, room: Map(), destination: goal.to.track, rules: goal.rules }
  if detour.clears_lead and lead_at(layout, exit) is some(lead) {
    _ = make_room(edit draft, layout, reserved, lead, layout.max_room[lead])
  }

  length = layout.max_room[track] - draft.yard.tracks[track].room
  _ = park(edit draft, layout, reserved, exit, length, is_last: detour.may_stay_on_lead)
}
