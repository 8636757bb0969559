// What a plan leaves behind: the cars that it parked, and the way to put them back.

must not panic

import ./draft { Draft, is_merged }
import ./track { Car }
import ./yard {
  Move, TrackEnd, Yard, keeps_off_repairs, leads_to, opposite, part_way, replay_keeps_layout,
  replayed, was_on_changed_track,
}

// A car that a plan leaves on another track than the one where it found it.
pub data Parked { car: Int, home: Int, track: Int }

// Lists the parked cars by track, from west to east. The car that was dug out isn't one.
pub fn parked_cars(before: Yard, after: Yard, dug_out: Int) -> List<Parked> {
  proved require after.has_layout_of(before) and after.has_cars_of(before)
  claim every each in result { each.is_true_of(before, after, dug_out) }
  claim leaves_none_out(result, before, after, dug_out)

  var changed = List<Int>(), homes = Map<Int, Int>()
  for number, track in before.tracks {
    invariant every each in changed {
      before.has_track(each) and before.tracks[each].cars != after.tracks[each].cars
    }

    invariant every done in 0..number {
      before.tracks[done].cars == after.tracks[done].cars
        or every car in before.tracks[done].cars { homes.has(car.id) }
    }

    invariant every id, home in homes { stands_on(before, id, home) }
    invariant every done in 0..number {
      before.tracks[done].cars == after.tracks[done].cars or changed.has(done)
    }

    if track.cars == after.tracks[number].cars { continue }
    changed.push(number)
    spec earlier = homes
    for index, car in track.cars {
      invariant every id, home in homes { stands_on(before, id, home) }
      invariant every id: Int { homes.has(id) or not earlier.has(id) }
      invariant every done in track.cars[..index] { homes.has(done.id) }

      homes[car.id] = number
    }
  }

  var parked = List<Parked>()
  for count, track in changed {
    invariant every done in changed[..count] {
      covers(parked, after.tracks[done].cars, before, done, dug_out)
    }

    for index, car in after.tracks[track].cars {
      invariant every done in changed[..count] {
        covers(parked, after.tracks[done].cars, before, done, dug_out)
      }

      invariant covers(parked, after.tracks[track].cars[..index], before, track, dug_out)

      proof was_on_changed_track(before, after, track, index)
      home = homes[car.id]
      if home != track and car.id != dug_out { parked.push(Parked { car: car.id, home, track }) }
    }
  }

  parked
}

// Says that the car was on its `home` before, and is on another `track` after.
pub spec fn Parked.is_true_of(self, before: Yard, after: Yard, dug_out: Int) -> Bool {
  @car != dug_out
    and @home != @track
    and stands_on(before, @car, @home)
    and stands_on(after, @car, @track)
}

// Says that each other car that has changed tracks is listed.
pub spec fn leaves_none_out(parked: [Parked], before: Yard, after: Yard, dug_out: Int) -> Bool {
  every number, track in after.tracks { covers(parked, track.cars, before, number, dug_out) }
}

spec fn covers(parked: [Parked], cars: [Car], before: Yard, track: Int, dug_out: Int) -> Bool {
  every car in cars {
    car.id == dug_out
      or stands_on(before, car.id, track)
      or any each in parked { each.car == car.id }
  }
}

spec fn stands_on(yard: Yard, id: Int, track: Int) -> Bool {
  yard.has_track(track) and any car in yard.tracks[track].cars { car.id == id }
}

// Returns moves that take every other car from `after` to where it was `before`, by undoing `moves`
// without the car that was dug out. Returns none if that car is in their way, or a car under repair
// keeps them off their track.
pub fn put_back(
  before: Yard,
  moves: [Move],
  after: Yard,
  dug_out: Int,
  to: TrackEnd,
) -> List<Move>? {
  proved require leads_to(before, moves, after)
  claim if result is some(back) {
    puts_back(back, before, after, dug_out, to)
      and is_merged(back)
      and keeps_off_repairs(back, before)
  }

  proof replay_keeps_layout(before, moves, after)
  var draft = Draft(after)
  for move in reverse undoing(before, moves, dug_out) {
    invariant identical(draft.start, after)

    if not draft.try_move(move) { return none }
  }

  last = draft.yard
  if not last.is_first(dug_out, to) { return none }
  for number, track in last.tracks {
    others = track.cars.filter(car => car.id != dug_out)
    if others != before.tracks[number].cars.filter(car => car.id != dug_out) { return none }
  }

  back = draft.merged_moves()
  proof replay_keeps_layout(after, back, last)
  back
}

// Says that `back` can be carried out from `after`, and then the car that was dug out is first at
// `to`, and the others are on the same tracks and in the same order as `before`.
pub spec fn puts_back(back: [Move], before: Yard, after: Yard, dug_out: Int, to: TrackEnd) -> Bool {
  last = replayed(after, back) else return false
  last.is_first(dug_out, to)
    and last.tracks.size == before.tracks.size
    and every number, track in last.tracks {
      track.cars.filter(car => car.id != dug_out)
        == before.tracks[number].cars.filter(car => car.id != dug_out)
    }
}

// Returns the opposite of each move, without the car that was dug out.
fn undoing(before: Yard, moves: [Move], dug_out: Int) -> List<Move> {
  proved require replayed(before, moves) is not none
  claim every move in result { move.count > 0 }

  var draft = Draft(before), undone = List<Move>()
  for index, move in moves {
    invariant identical(draft.start, before) and draft.moves == moves[..index]

    prove identical(part_way(before, moves, index), draft.yard) and draft.yard.allows(move)
    cut = draft.yard.tracks[move.from.track].nearest(move.from.end, move.count)
    count = cut.count(car => car.id != dug_out)
    if count > 0 { undone.push(opposite(Move { ..move, count })) }
    if not draft.try_move(move) { panic("the plan can be carried out") }
  }

  undone
}
