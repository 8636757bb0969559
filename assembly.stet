// Makes up a train as a crew would: dig out its cuts one after another, and set each in front of
// the last. That's quick in a yard of any size, but can get stuck in a tight one. It only proposes
// moves, and those are kept if the yard allows them and they leave the train made up.

must not panic

import ./approaches { Approaches }
import ./coupling { Coupled }
import ./direct { dig_plan, room_plan }
import ./draft { Draft, is_merged }
import ./layout { Layout }
import ./parking { Rules }
import ./route { Goal }
import ./track { Car, Track }
import ./train { Train, TrainCar, is_made_up, makes_up }
import ./yard { Move, TrackEnd, Yard, id_names_one_car }

// Returns a list that has the draft's own moves first, and leaves the draft as it was. If it tries
// hard, it keeps strings together where it can, and digs as hard as for a single car.
pub fn assembly_plan(
  edit draft: Draft,
  layout: Layout,
  train: Train,
  tries_hard: Bool,
) -> List<Move>? {
  proved require identical(layout.yard, draft.start) and draft.start.is_open(train.to)
  claim identical(draft, old draft)
  claim if result is some(moves) {
    makes_up(draft.start, moves, train.cars, train.to) and is_merged(moves)
  }

  claim if is_made_up(draft.yard, train.cars, train.to) { result is not none }

  if train.line_up(draft.yard) is not none { return draft.merged_moves() }
  if tries_hard
      and plan_in(edit draft, layout, train, Style { keeps_strings: true, tries_hard })
        is some(moves) {
    return moves
  }

  plan_in(edit draft, layout, train, Style { keeps_strings: false, tries_hard })
}

data Style { keeps_strings: Bool, tries_hard: Bool }

// Tries each end of the destination as the way in. The plan that brings in the fewest cuts wins,
// and then the shortest.
fn plan_in(edit draft: Draft, layout: Layout, train: Train, style: Style) -> List<Move>? {
  proved require identical(layout.yard, draft.start) and draft.start.is_open(train.to)
  claim identical(draft, old draft)
  claim if result is some(moves) {
    makes_up(draft.start, moves, train.cars, train.to) and is_merged(moves)
  }

  start = draft.moves.size
  var plans = List<List<Move>>()
  far_end = TrackEnd { ..train.to, end: train.to.end.opposite() }
  for (entry, other) in [(train.to, far_end), (far_end, train.to)] {
    invariant identical(draft, old draft)
    invariant every plan in plans {
      makes_up(draft.start, plan, train.cars, train.to) and is_merged(plan)
    }

    if not is_connected(draft.yard, entry) { continue }
    approaches = Approaches(draft.yard, layout, entry)
    for opening in openings(draft.yard, train, approaches, other, style) {
      invariant identical(draft, old draft)
      invariant every plan in plans {
        makes_up(draft.start, plan, train.cars, train.to) and is_merged(plan)
      }

      if opening is some(share) {
        bring_in(edit draft, train, Approaches(draft.yard, layout, other), style, share)
      }

      bring_in(edit draft, train, approaches, style, :all)
      if train.line_up(draft.yard) is not none { plans.push(draft.merged_moves()) }
      draft.rewind(start)
    }
  }

  plans.min_by(plan => (plan.count(move => move.to.track == train.to.track), plan.size))
}

fn is_connected(yard: Yard, at: TrackEnd) -> Bool {
  yard.connections.any(((from, _)) => from == at)
}

// Which of the train's cuts to bring in by one end.
type Share =
  | all
  // Just the one that has to come first by the other end.
  | first_cut
  // Those that can't get to the other end, except over the destination. They're taken off again by
  // that end, unless they already stand right.
  | stranded(Approaches)

// Lists the choices of what to bring in by the `other` end, before the rest comes by `approaches`.
fn openings(
  yard: Yard,
  train: Train,
  approaches: Approaches,
  other: TrackEnd,
  style: Style,
) -> List<Share?> {
  proved require yard.has_track(other.track)

  if not is_connected(yard, other) { return [none] }
  for number, track in yard.tracks {
    for index, car in track.cars {
      if train.blocks.has(car.id) and approaches.of(number, track, index) is none {
        return [:stranded(approaches)]
      }
    }
  }

  if style.tries_hard and yard.tracks[other.track].cars.is_empty() {
    [none, :first_cut]
  } else {
    [none]
  }
}

// Brings in as much of its share as it can, after taking off the cars that can't stay.
fn bring_in(edit draft: Draft, train: Train, approaches: Approaches, style: Style, share: Share) {
  proved require draft.start.has_track(approaches.entry.track)
  claim identical(draft.start, old draft.start) and (old draft.moves).is_prefix_of(draft.moves)

  // The first car in goes deepest.
  entry = approaches.entry
  var order = train.cars.sorted_by(car => car.block)
  if (entry == train.to) != (share is :first_cut) { order.reverse() }

  (staying, room) = cars_that_stay(draft.yard.tracks[entry.track], train, order, entry)
  order.retain(car => not staying.has(car.id))

  // If the stand-in or one of its moves were ever refused, the train just wouldn't get made up.
  blocks = order.chunks_by(car => car.block)
  var cuts = Coupled(draft.yard, blocks, approaches, style.keeps_strings) catch _ { return }
  clearing = room_plan(edit cuts.draft, entry, room, style.tries_hard) else return
  if not cuts.make(clearing, edit draft) { return }

  // There are no more cuts than cars.
  for _ in order {
    invariant identical(draft.start, old draft.start)
      and (old draft.moves).is_prefix_of(draft.moves)

    goal = next_goal(cuts, approaches, share) else return
    layout = Layout(cuts.draft.yard)
    moves = dig_plan(edit cuts.draft, layout, goal, style.tries_hard) else return
    if not cuts.make(moves, edit draft) or share is :first_cut { return }
  }
}

// Returns the destination's cars that needn't move, and the room that they leave. Those are any
// that fit behind the train, and then the train's own for as long as they're in `order`.
fn cars_that_stay(
  destination: Track,
  train: Train,
  order: [TrainCar],
  entry: TrackEnd,
) -> (Set<Int>, Int) {
  claim result.1 >= 0

  var staying = Set<Int>(), room = destination.length, spare = train.spare_length, placed = 0
  for depth in 0..destination.cars.size {
    invariant room
      == destination.length
        - destination.seen_from(entry.end.opposite())[..depth].sum(car => car.length)

    car = destination.car_at(entry.end.opposite(), depth)
    if train.blocks.get(car.id) is some(block) {
      if order.get(placed)?.block != block { break }
      placed += 1
    } else {
      if entry != train.to or placed > 0 or car.length > spare { break }
      spare -= car.length
    }

    staying.add(car.id)
    room -= car.length
  }

  (staying, room)
}

// No turn is as late as this, since no list is as long.
const last_turn = 1 << 48

// Chooses the least buried of the cuts whose turn it is, and has the cars in its way parked where
// they won't bury the next ones. Returns none if they've all come in.
fn next_goal(cuts: Coupled, approaches: Approaches, share: Share) -> Goal? {
  spec yard = cuts.draft.yard

  proved require yard.is_open(approaches.entry)
  claim if result is some(goal) { goal.is_in(yard) }

  entry = approaches.entry
  var best: (Size, Int, Car)? = none, rules = Rules { closed: Set.of([entry.track]) }
  rules.urgency[entry.track] = last_turn + 1
  rules.closed.add_all(approaches.dead_ends)
  for number, track in cuts.draft.yard.tracks {
    if number == entry.track { continue }
    for index, cut in track.cars {
      turn = cuts.turn_of(cut) else continue
      rules.urgency[number] = max(last_turn - turn, rules.urgency.get(number) else 0)

      if share is :stranded(others) and others.of(number, track, index) is not none { continue }
      exit = approaches.of(number, track, index)?.exit else entry.end
      depth = if exit is :west { index } else { track.cars.size - 1 - index }
      if best is some((first, least, _)) and (first, least) <= (turn, depth) { continue }
      best = (turn, depth, cut)
    }
  }

  (_, _, car) = try best
  Goal { car, to: entry, rules }
}
