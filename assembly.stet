// Makes up a train as a crew would: dig out its cuts one after another, and set each in front of
// the last. That's quick in a yard of any size, but can get stuck in a tight one. It only proposes
// moves, and those are kept if the yard allows them and they leave the train made up.

must not panic

import ./approaches { Approaches, Access }
import ./coupling { Coupled }
import ./destination { park_from_far_end, room_plan }
import ./direct { dig_plan }
import ./draft { Draft, extends, is_merged }
import ./held { ids_held_by_length }
import ./layout { Layout }
import ./next_cut { Pick, next_goal }
import ./parking { Rules }
import ./route { Goal }
import ./train { Train, TrainCar, is_made_up, makes_up }
import ./yard { Move, Refusal, TrackEnd, Yard }

// Returns a list that has the draft's own moves first, and leaves the draft as it was. If it tries
// hard, it keeps strings together where it can, and digs as hard as for a single car.
pub fn assembly_plan(
  edit draft: Draft,
  layout: Layout,
  train: Train,
  tries_hard: Bool,
) -> List<Move>? {
  proved require identical(layout.yard, draft.start) and train.is_in(draft.start)
  claim identical(draft, old draft)
  claim if result is some(moves) {
    makes_up(draft.start, moves, train.cars, train.to) and is_merged(moves)
  }

  claim if is_made_up(draft.yard, train.cars, train.to) { result is not none }

  if plan_in_place(edit draft, layout, train, tries_hard) is some(moves) { return moves }
  if not tries_hard { return none }

  // One car can be dug out like any other, which may park cars on the destination.
  if train.cars.size == 1
      and train.members.first() is some(car)
      and dig_plan(edit draft, layout, Goal { car, to: train.to }, tries_hard) is some(moves) {
    return moves
  }

  staged_plan(draft, layout, train)
}

// Builds the train up on its destination.
fn plan_in_place(edit draft: Draft, layout: Layout, train: Train, tries_hard: Bool) -> List<Move>? {
  proved require identical(layout.yard, draft.start) and draft.start.is_open(train.to)
  claim identical(draft, old draft)
  claim if result is some(moves) {
    makes_up(draft.start, moves, train.cars, train.to) and is_merged(moves)
  }

  claim if is_made_up(draft.yard, train.cars, train.to) { result is not none }

  if train.line_up(draft.yard) is not none { return draft.merged_moves() }
  if not tries_hard {
    return plan_in(edit draft, layout, train, Style { tries_hard })
  }

  for style in hard_styles {
    if plan_in(edit draft, layout, train, style) is some(moves) { return moves }
  }

  none
}

// A train that's growing on a lead leaves less and less room for the cars that have to pass there.
// So this makes it up on a track next to the destination, and then brings it over whole.
fn staged_plan(draft: Draft, layout: Layout, train: Train) -> List<Move>? {
  proved require identical(layout.yard, draft.start) and draft.start.is_open(train.to)
  claim if result is some(moves) {
    makes_up(draft.start, moves, train.cars, train.to) and is_merged(moves)
  }

  staged = try staged_train(draft.yard, layout, train)
  var trial = copy draft
  moves = try plan_in_place(edit trial, layout, staged, tries_hard: true)
  trial.rewind(0)
  trial.make(moves)
  plan_in_place(edit trial, layout, train, tries_hard: true)
}

// Returns the train as it has to stand on a track next to its destination, to go there in one move.
// Of the tracks that would hold it, an empty one is best, and then the one with the most room.
fn staged_train(yard: Yard, layout: Layout, train: Train) -> Train? {
  proved require yard.has_layout_of(layout.yard) and yard.is_open(train.to)
  claim if result is some(staged) { yard.is_open(staged.to) }

  places = (layout.links_of(train.to) + layout.links_of(train.to.far_end())).filter(
    at => layout.max_room[at.track] >= train.length
  )
  place =
    try places.max_by(at => (yard.tracks[at.track].cars.is_empty(), yard.tracks[at.track].room))

  // The first car out goes in deepest.
  is_turned = layout.links_of(train.to).has(place)
  cars = train.cars.map(car => if is_turned { TrainCar { ..car, block: ~car.block } } else { car })
  Train(yard, cars, place) catch _ { return none }
}

data Style { keeps_strings: Bool = false, ferries: Ferried? = none, tries_hard: Bool = true }

// Which cars may be taken over the destination, to the room beyond it.
type Ferried = train_only | any_cars

// It's better to split a string than to send other cars over the destination.
const hard_styles = [
  Style { keeps_strings: true },
  Style { keeps_strings: true, ferries: :train_only },
  Style {},
  Style { ferries: :train_only },
  Style { keeps_strings: true, ferries: :any_cars },
  Style { ferries: :any_cars },
]

// Tries each end of the destination as the way in. The plan that brings in the fewest cuts wins,
// and then the shortest.
fn plan_in(edit draft: Draft, layout: Layout, train: Train, style: Style) -> List<Move>? {
  proved require identical(layout.yard, draft.start) and draft.start.is_open(train.to)
  claim identical(draft, old draft)
  claim if result is some(moves) {
    makes_up(draft.start, moves, train.cars, train.to) and is_merged(moves)
  }

  start = draft.moves.size
  var plans = List<List<Move>>()
  for entry in [train.to, train.to.far_end()] {
    invariant every plan in plans {
      makes_up(draft.start, plan, train.cars, train.to) and is_merged(plan)
    }

    if not is_connected(draft.yard, entry) { continue }
    has_cars = not draft.yard.tracks[entry.track].cars.is_empty()
    access =
      Access(draft.yard, layout, entry, spares_destination: has_cars and style.ferries is none)
    for opening in openings(draft.yard, train, access, style) {
      if style.tries_hard and entry == train.to {
        clear_from_behind(edit draft, layout, train, access, opening)
      }

      // If the stand-in were ever refused, the train just wouldn't get made up.
      assemble(edit draft, train, access, opening, style) catch _ {}
      if train.line_up(draft.yard) is not none { plans.push(draft.merged_moves()) }
      draft.rewind(start)
    }
  }

  plans.min_by(plan => (plan.count(move => move.to.track == train.to.track), plan.size))
}

fn is_connected(yard: Yard, at: TrackEnd) -> Bool {
  yard.connections.any(((from, _)) => from == at)
}

// Which of the train's cuts to bring in. All but the first come by the other end, before the rest.
type Share =
  | all
  // The first cut is alone on the destination, so either end will do for it.
  | first_cut
  // The stranded cuts are taken off again by the main entry, unless they already stand right.
  | stranded
  // Each stranded cut is parked beyond the destination before the next comes, for want of room to
  // sort them where they are.
  | ferried

// Lists the choices of what to bring in by the other end.
fn openings(yard: Yard, train: Train, access: Access, style: Style) -> List<Share?> {
  proved require yard.has_track(access.other.entry.track)

  other = access.other.entry
  has_other_end = is_connected(yard, other)
  if has_other_end and has_stranded_car(yard, train, access) {
    if style.ferries is none { [:stranded] } else { [:ferried] }
  } else if style.ferries is not none {
    []
  } else if has_other_end and style.tries_hard and yard.tracks[other.track].cars.is_empty() {
    [none, :first_cut]
  } else {
    [none]
  }
}

fn has_stranded_car(yard: Yard, train: Train, access: Access) -> Bool {
  for number, track in yard.tracks {
    for index, car in track.cars {
      if train.blocks.has(car.id) and access.is_stranded(number, track, index) { return true }
    }
  }

  false
}

// The destination's cars usually leave by the end where the first cut comes in. If none of them is
// in the train, they can as well leave by the other, so this takes them off there if that's
// quicker.
fn clear_from_behind(
  edit draft: Draft,
  layout: Layout,
  train: Train,
  access: Access,
  opening: Share?,
) {
  proved require identical(layout.yard, draft.start)
    and layout.yard.has_track(access.main.entry.track)
  claim extends(draft, old draft)

  entry = approaches_for(access, opening else :all).entry
  destination = draft.yard.tracks[entry.track]
  if opening is some(:ferried) or destination.cars.any(car => train.blocks.has(car.id)) { return }
  room = if opening is none { train.length } else { destination.length }
  park_from_far_end(edit draft, layout, entry, room)
}

// Makes up as much of the train as it can.
fn assemble(edit draft: Draft, train: Train, access: Access, opening: Share?, style: Style)
    fails Refusal {
  claim extends(draft, old draft)

  var cuts = Coupled(draft.yard, train, access, style.keeps_strings)
  if style.ferries is some(cars) {
    if not ferry(edit draft, edit cuts, train, access, cars) { return }
  } else if opening is some(share) {
    cuts.switch_to(approaches_for(access, share).entry, draft.yard)
    if not bring_in(edit draft, edit cuts, train, access, share, style) { return }
    cuts.switch_to(access.main.entry, draft.yard)
  }

  _ = bring_in(edit draft, edit cuts, train, access, :all, style)
}

// Takes the stranded cuts over the destination, least buried first, and parks them beyond it. Says
// whether it got to the end.
fn ferry(edit draft: Draft, edit cuts: Coupled, train: Train, access: Access, cars: Ferried) -> Bool
    fails Refusal {
  proved require cuts.is_ready_for(access.main.entry)
  claim extends(draft, old draft)
  claim if succeeds and result { cuts.is_ready_for(access.main.entry) }

  (main, other) = (access.main.entry, access.other.entry)
  all_of_it = cuts.draft.yard.tracks[main.track].length
  if not take_off(edit draft, edit cuts, main, all_of_it, Rules {}, tries_hard: true) {
    return false
  }

  // There are no more cuts than cars.
  for _ in train.cars {
    cuts.switch_to(other, draft.yard)
    goal = next_goal(cuts, access, access.other, :any_stranded) else break
    if not dig_out(edit draft, edit cuts, goal, tries_hard: true) {
      if cars is :train_only { return false }

      // The cars in its way have no room on their own side, so they go over the destination too.
      cuts.switch_to(other, draft.yard, is_through: true)
      var again = next_goal(cuts, access, access.other, :any_stranded) else return false
      again.rules.closed = Set()
      if not dig_out(edit draft, edit cuts, again, tries_hard: true) { return false }
    }

    cuts.switch_to(main, draft.yard)
    rules = Rules { urgency: goal.rules.urgency }
    if not take_off(edit draft, edit cuts, main, all_of_it, rules, tries_hard: true) {
      return false
    }
  }

  cuts.switch_to(main, draft.yard)
  true
}

fn approaches_for(access: Access, share: Share) -> read Approaches {
  if share is :all { access.main } else { access.other }
}

// Takes off the destination's cars that can't stay, and brings in a share of the train. Says
// whether it got to the end.
fn bring_in(
  edit draft: Draft,
  edit cuts: Coupled,
  train: Train,
  access: Access,
  share: Share,
  style: Style,
) -> Bool {
  proved require cuts.is_ready_for(approaches_for(access, share).entry)
  claim extends(draft, old draft)

  entry = approaches_for(access, share).entry
  room = if share is :all {
    room_to_make(cuts, train, entry)
  } else {
    cuts.draft.yard.tracks[entry.track].length
  }

  if not take_off(edit draft, edit cuts, entry, room, Rules {}, style.tries_hard) { return false }

  // There are no more cuts than cars.
  for _ in train.cars {
    pick = if share is :stranded { Pick.latest_stranded } else { :earliest_turn }
    goal = next_goal(cuts, access, approaches_for(access, share), pick) else break
    if not dig_out(edit draft, edit cuts, goal, style.tries_hard) { return false }
    if share is :first_cut { break }
  }

  true
}

// Parks the destination's cars from `exit` until it has `room`, and says whether it could.
fn take_off(
  edit draft: Draft,
  edit cuts: Coupled,
  exit: TrackEnd,
  room: Int,
  rules: Rules,
  tries_hard: Bool,
) -> Bool {
  proved require cuts.is_ready_for(exit) and room >= 0
  claim extends(draft, old draft) and cuts.is_ready_for(exit)

  moves = room_plan(edit cuts.draft, exit, room, rules, tries_hard) else return false
  cuts.make(moves, edit draft)
}

// Brings one cut in, and says whether it could.
fn dig_out(edit draft: Draft, edit cuts: Coupled, goal: Goal, tries_hard: Bool) -> Bool {
  proved require cuts.is_ready_for(goal.to) and goal.is_in(cuts.draft.yard)
  claim extends(draft, old draft) and cuts.is_ready_for(goal.to)

  // The cut's route has to go around the held cars. They're found afresh, since the stand-in has
  // its own ids and connections.
  layout = Layout(cuts.draft.yard, ids_held_by_length(cuts.draft.yard))
  moves = dig_plan(edit cuts.draft, layout, goal, tries_hard) else return false
  cuts.make(moves, edit draft)
}

// Returns the room that the destination has with only the cuts that needn't move. Those are any
// cars that fit behind the train, and then the train's own cuts for as long as they're in turn.
fn room_to_make(cuts: Coupled, train: Train, entry: TrackEnd) -> Int {
  proved require cuts.draft.yard.has_track(entry.track)
  claim result >= 0

  destination = cuts.draft.yard.tracks[entry.track]
  deep_end = entry.end.opposite()
  order = cuts.order()
  var room = destination.length, spare = train.spare_length, placed = 0
  for depth in 0..destination.cars.size {
    invariant room
      == destination.length - destination.seen_from(deep_end)[..depth].sum(cut => cut.length)

    cut = destination.car_at(deep_end, depth)
    if cuts.turn_of(cut) is some(turn) {
      if order.get(placed) != turn { break }
      placed += 1
    } else {
      if entry != train.to or placed > 0 or cut.length > spare { break }
      spare -= cut.length
    }

    room -= cut.length
  }

  room
}
