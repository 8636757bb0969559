// What a plan leaves behind: the cars that it parked, and the way to put them back.

must not panic

import ./draft { Draft, is_merged }
import ./yard {
  Move, TrackEnd, Yard, leads_to, opposite, part_way, replay_keeps_layout, replayed,
  was_on_changed_track,
}

// A car that a plan leaves on another track than the one where it found it.
pub data Parked { car: Int, home: Int, track: Int }

// Lists the parked cars by track, from west to east. The car that was dug out isn't one.
pub fn parked_cars(before: Yard, after: Yard, dug_out: Int) -> List<Parked> {
  proved require after.has_layout_of(before) and after.has_cars_of(before)

  var changed = List<Int>(), homes = Map<Int, Int>()
  for number, track in before.tracks {
    invariant every each in changed {
      before.has_track(each) and before.tracks[each].cars != after.tracks[each].cars
    }

    invariant every done in 0..number {
      before.tracks[done].cars == after.tracks[done].cars
        or every car in before.tracks[done].cars { homes.has(car.id) }
    }

    if track.cars == after.tracks[number].cars { continue }
    changed.push(number)
    for car in track.cars { homes[car.id] = number }
  }

  var parked = List<Parked>()
  for track in changed {
    for index, car in after.tracks[track].cars {
      proof was_on_changed_track(before, after, track, index)
      home = homes[car.id]
      if home != track and car.id != dug_out { parked.push(Parked { car: car.id, home, track }) }
    }
  }

  parked
}

// Returns moves that take every other car from `after` to where it was `before`, by undoing `moves`
// without the car that was dug out. Returns none if that car is in their way.
pub fn put_back(
  before: Yard,
  moves: [Move],
  after: Yard,
  dug_out: Int,
  to: TrackEnd,
) -> List<Move>? {
  proved require leads_to(before, moves, after)
  claim if result is some(back) {
    puts_back(back, before, after, dug_out, to) and is_merged(back)
  }

  proof replay_keeps_layout(before, moves, after)
  var draft = Draft(after)
  for move in reverse undoing(before, moves, dug_out) {
    invariant identical(draft.start, after)

    if not draft.try_move(move) { return none }
  }

  last = draft.yard
  if not last.is_first(dug_out, to) { return none }
  for number, track in last.tracks {
    others = track.cars.filter(car => car.id != dug_out)
    if others != before.tracks[number].cars.filter(car => car.id != dug_out) { return none }
  }

  draft.merged_moves()
}

// Says that `back` can be carried out from `after`, and then the car that was dug out is first at
// `to`, and the others are on the same tracks and in the same order as `before`.
pub spec fn puts_back(back: [Move], before: Yard, after: Yard, dug_out: Int, to: TrackEnd) -> Bool {
  last = replayed(after, back) else return false
  last.is_first(dug_out, to)
    and last.tracks.size == before.tracks.size
    and every number, track in last.tracks {
      track.cars.filter(car => car.id != dug_out)
        == before.tracks[number].cars.filter(car => car.id != dug_out)
    }
}

// Returns the opposite of each move, without the car that was dug out.
fn undoing(before: Yard, moves: [Move], dug_out: Int) -> List<Move> {
  proved require replayed(before, moves) is not none
  claim every move in result { move.count > 0 }

  var draft = Draft(before), undone = List<Move>()
  for index, move in moves {
    invariant identical(draft.start, before) and draft.moves == moves[..index]

    prove identical(part_way(before, moves, index), draft.yard) and draft.yard.allows(move)
    cut = draft.yard.tracks[move.from.track].nearest(move.from.end, move.count)
    count = cut.count(car => car.id != dug_out)
    if count > 0 { undone.push(opposite(Move { ..move, count })) }
    if not draft.try_move(move) { panic("the plan can be carried out") }
  }

  undone
}
