// Makes up a train as a crew would, one cut after another. That's quick in a yard of any size, but
// can get stuck in a tight one. It only proposes moves, and those are kept if the yard allows them
// and they leave the train made up.
//
// This file says what's tried, and bringing_in.stet makes each attempt. The first of these that
// gives a plan wins, and a search only tries `quick_style`:
//
// 1. Each of `hard_styles` in turn, on the destination. A style tries both of that track's ends as
//    the main entry, with each of its openings that suits, and keeps the best plan.
// 2. For a train of one car, digging it out like any other.
// 3. Each of `hard_styles` on a track next to the destination, and then again to bring it over.

must not panic

part bringing_in

import ./approaches { Access, Approaches }
import ./coupling { Coupled }
import ./destination { park_from_far_end, room_to_make, take_all_off, take_off }
import ./direct { dig_plan }
import ./draft { Draft, extends, is_merged }
import ./held { ids_held_by_length }
import ./layout { Layout }
import ./next_cut { Pick, next_goal }
import ./parking { Rules }
import ./route { Goal }
import ./train { Train, TrainCar, is_made_up, makes_up }
import ./yard { Move, Refusal, TrackEnd, Yard }

// What comes in by the destination's other end, before the rest comes by the main entry. A cut is
// stranded if it has to pass over the destination to get to the main entry.
type Opening =
  | nothing
  // The first cut is alone on the destination, so either end will do for it.
  | first_cut
  // The stranded cuts, which are taken off again by the main entry unless they already stand right.
  | stranded
  // The stranded cuts, for want of room to sort them where they are. Each is parked beyond the
  // destination before the next comes.
  | ferry_train
  // The same, and the cars in their way may go over the destination too.
  | ferry_any_cars

// Unless a style keeps strings, each car is a cut of its own. If it tries hard, it digs as hard as
// for a single car.
data Style { keeps_strings: Bool, openings: List<Opening>, tries_hard: Bool = true }

// It's better to split a string than to send other cars over the destination.
const hard_styles = [
  Style { keeps_strings: true, openings: [:nothing, :first_cut, :stranded] },
  Style { keeps_strings: true, openings: [:ferry_train] },
  Style { keeps_strings: false, openings: [:nothing, :first_cut, :stranded] },
  Style { keeps_strings: false, openings: [:ferry_train] },
  Style { keeps_strings: true, openings: [:ferry_any_cars] },
  Style { keeps_strings: false, openings: [:ferry_any_cars] },
]

const quick_style = Style {
  keeps_strings: false,
  openings: [:nothing, :stranded],
  tries_hard: false,
}

// Returns a list that has the draft's own moves first, and leaves the draft as it was.
pub fn assembly_plan(
  edit draft: Draft,
  layout: Layout,
  train: Train,
  tries_hard: Bool,
) -> List<Move>? {
  proved require identical(layout.yard, draft.start) and train.is_in(draft.start)
  claim identical(draft, old draft)
  claim if result is some(moves) {
    makes_up(draft.start, moves, train.cars, train.to) and is_merged(moves)
  }

  claim if is_made_up(draft.yard, train.cars, train.to) { result is not none }

  if plan_in_place(edit draft, layout, train, tries_hard) is some(moves) { return moves }
  if not tries_hard { return none }

  // One car can be dug out like any other, which may park cars on the destination.
  if train.cars.size == 1
      and train.members.first() is some(car)
      and dig_plan(edit draft, layout, Goal { car, to: train.to }, tries_hard) is some(moves) {
    return moves
  }

  staged_plan(draft, layout, train)
}

// Builds the train up on its destination.
fn plan_in_place(edit draft: Draft, layout: Layout, train: Train, tries_hard: Bool) -> List<Move>? {
  proved require identical(layout.yard, draft.start) and draft.start.is_open(train.to)
  claim identical(draft, old draft)
  claim if result is some(moves) {
    makes_up(draft.start, moves, train.cars, train.to) and is_merged(moves)
  }

  claim if is_made_up(draft.yard, train.cars, train.to) { result is not none }

  if train.line_up(draft.yard) is not none { return draft.merged_moves() }
  if not tries_hard { return plan_in(edit draft, layout, train, quick_style) }
  for style in hard_styles {
    if plan_in(edit draft, layout, train, style) is some(moves) { return moves }
  }

  none
}

// A train that's growing on a lead leaves less and less room for the cars that have to pass there.
// So this makes it up on a track next to the destination, and then brings it over whole.
fn staged_plan(draft: Draft, layout: Layout, train: Train) -> List<Move>? {
  proved require identical(layout.yard, draft.start) and draft.start.is_open(train.to)
  claim if result is some(moves) {
    makes_up(draft.start, moves, train.cars, train.to) and is_merged(moves)
  }

  staged = try staged_train(draft.yard, layout, train)
  var trial = copy draft
  moves = try plan_in_place(edit trial, layout, staged, tries_hard: true)
  trial.rewind(0)
  trial.make(moves)
  plan_in_place(edit trial, layout, train, tries_hard: true)
}

// Returns the train as it has to stand on a track next to its destination, to go there in one move.
// Of the tracks that would hold it, an empty one is best, and then the one with the most room.
fn staged_train(yard: Yard, layout: Layout, train: Train) -> Train? {
  proved require yard.has_layout_of(layout.yard) and yard.is_open(train.to)
  claim if result is some(staged) { yard.is_open(staged.to) }

  places = (layout.links_of(train.to) + layout.links_of(train.to.far_end())).filter(
    at => layout.max_room[at.track] >= train.length
  )
  place =
    try places.max_by(at => (yard.tracks[at.track].cars.is_empty(), yard.tracks[at.track].room))

  // The first car out goes in deepest, so a train that comes in at its wanted end has to stand the
  // other way round. `~` reverses the blocks' order as `-` would, but can't overflow at the lowest.
  is_turned = layout.links_of(train.to).has(place)
  cars = train.cars.map(car => if is_turned { TrainCar { ..car, block: ~car.block } } else { car })
  Train(yard, cars, place) catch _ { return none }
}

// Tries each end of the destination as the main entry. The plan that brings in the fewest cuts
// wins, and then the shortest.
fn plan_in(edit draft: Draft, layout: Layout, train: Train, style: Style) -> List<Move>? {
  proved require identical(layout.yard, draft.start) and draft.start.is_open(train.to)
  claim identical(draft, old draft)
  claim if result is some(moves) {
    makes_up(draft.start, moves, train.cars, train.to) and is_merged(moves)
  }

  // A ferry empties the destination in any case.
  ferries = style.openings.any(opening => opening is :ferry_train | :ferry_any_cars)
  spares_destination = not ferries and not draft.yard.tracks[train.to.track].cars.is_empty()

  start = draft.moves.size
  var plans = List<List<Move>>()
  for entry in [train.to, train.to.far_end()] {
    invariant every plan in plans {
      makes_up(draft.start, plan, train.cars, train.to) and is_merged(plan)
    }

    if not is_connected(draft.yard, entry) { continue }
    access = Access(draft.yard, layout, entry, spares_destination)
    for opening in openings_that_suit(draft.yard, train, access, style) {
      // If the stand-in were ever refused, the train just wouldn't get made up.
      assemble(edit draft, layout, train, access, opening, style) catch _ {}
      if train.line_up(draft.yard) is not none { plans.push(draft.merged_moves()) }
      draft.rewind(start)
    }
  }

  plans.min_by(plan => (plan.count(move => move.to.track == train.to.track), plan.size))
}

fn is_connected(yard: Yard, at: TrackEnd) -> Bool {
  yard.connections.any(((from, _)) => from == at)
}

fn openings_that_suit(yard: Yard, train: Train, access: Access, style: Style) -> List<Opening> {
  proved require yard.has_track(access.other.entry.track)

  other = access.other.entry
  has_other_end = is_connected(yard, other)
  has_stranded = has_other_end and has_stranded_car(yard, train, access)
  style.openings.filter(opening => match opening {
    :nothing => not has_stranded
    :first_cut => not has_stranded and has_other_end and yard.tracks[other.track].cars.is_empty()
    :stranded | :ferry_train | :ferry_any_cars => has_stranded
  })
}

fn has_stranded_car(yard: Yard, train: Train, access: Access) -> Bool {
  for number, track in yard.tracks {
    for index, car in track.cars {
      if train.blocks.has(car.id) and access.is_stranded(number, track, index) { return true }
    }
  }

  false
}
