// What a plan leaves behind: the cars that it parked, and the way to put them back. `fetched` lists
// the cars that the plan was for, as they then stand from the end where they were wanted.

must not panic

import ./draft { Draft, is_merged }
import ./track { Car }
import ./yard {
  Move, TrackEnd, Yard, keeps_off_repairs, leads_to, opposite, part_way, replay_keeps_layout,
  replayed, was_on_changed_track,
}

// A car that a plan leaves on another track than the one where it found it.
pub data Parked { car: Int, home: Int, track: Int }

// Lists the parked cars by track, from west to east. The fetched cars aren't among them.
pub fn parked_cars(before: Yard, after: Yard, fetched: [Int]) -> List<Parked> {
  proved require after.has_layout_of(before) and after.has_cars_of(before)
  claim every each in result { each.is_true_of(before, after, fetched) }
  claim leaves_none_out(result, before, after, fetched)

  var changed = List<Int>(), homes = Map<Int, Int>()
  for number, track in before.tracks {
    invariant every each in changed {
      before.has_track(each) and before.tracks[each].cars != after.tracks[each].cars
    }

    invariant every done in 0..number {
      before.tracks[done].cars == after.tracks[done].cars
        or every car in before.tracks[done].cars { homes.has(car.id) }
    }

    invariant every id, home in homes { stands_on(before, id, home) }
    invariant every done in 0..number {
      before.tracks[done].cars == after.tracks[done].cars or changed.has(done)
    }

    if track.cars == after.tracks[number].cars { continue }
    changed.push(number)
    spec earlier = homes
    for index, car in track.cars {
      invariant every id, home in homes { stands_on(before, id, home) }
      invariant every id: Int { homes.has(id) or not earlier.has(id) }
      invariant every done in track.cars[..index] { homes.has(done.id) }

      homes[car.id] = number
    }
  }

  is_fetched = Set.of(fetched)
  var parked = List<Parked>()
  for count, track in changed {
    invariant every done in changed[..count] {
      covers(parked, after.tracks[done].cars, before, done, fetched)
    }

    for index, car in after.tracks[track].cars {
      invariant every done in changed[..count] {
        covers(parked, after.tracks[done].cars, before, done, fetched)
      }

      invariant covers(parked, after.tracks[track].cars[..index], before, track, fetched)

      proof was_on_changed_track(before, after, track, index)
      home = homes[car.id]
      if home != track and not is_fetched.has(car.id) {
        parked.push(Parked { car: car.id, home, track })
      }
    }
  }

  parked
}

// Says that the car was on its `home` before, and is on another `track` after.
pub spec fn Parked.is_true_of(self, before: Yard, after: Yard, fetched: [Int]) -> Bool {
  not fetched.has(@car)
    and @home != @track
    and stands_on(before, @car, @home)
    and stands_on(after, @car, @track)
}

// Says that each other car that has changed tracks is listed.
pub spec fn leaves_none_out(parked: [Parked], before: Yard, after: Yard, fetched: [Int]) -> Bool {
  every number, track in after.tracks { covers(parked, track.cars, before, number, fetched) }
}

spec fn covers(parked: [Parked], cars: [Car], before: Yard, track: Int, fetched: [Int]) -> Bool {
  every car in cars {
    fetched.has(car.id)
      or stands_on(before, car.id, track)
      or any each in parked { each.car == car.id }
  }
}

spec fn stands_on(yard: Yard, id: Int, track: Int) -> Bool {
  yard.has_track(track) and any car in yard.tracks[track].cars { car.id == id }
}

// Returns moves that take every other car from `after` to where it was `before`, by undoing `moves`
// without the fetched cars. Returns none if those are in their way, or a car under repair keeps
// them off their track.
pub fn put_back(
  before: Yard,
  moves: [Move],
  after: Yard,
  fetched: [Int],
  to: TrackEnd,
) -> List<Move>? {
  proved require leads_to(before, moves, after)
  claim if result is some(back) {
    puts_back(back, before, after, fetched, to)
      and is_merged(back)
      and keeps_off_repairs(back, before)
  }

  proof replay_keeps_layout(before, moves, after)
  is_fetched = Set.of(fetched)
  var draft = Draft(after)
  for move in reverse undoing(before, moves, is_fetched) {
    if not draft.try_move(move) { return none }
  }

  last = draft.yard
  if last.first_ids(to, fetched.size) != fetched { return none }
  for number, track in last.tracks {
    was = before.tracks[number].cars
    if track.cars != was
        and others(track.cars, is_fetched, proof_only(fetched))
          != others(was, is_fetched, proof_only(fetched)) {
      return none
    }
  }

  back = draft.merged_moves()
  proof replay_keeps_layout(after, back, last)
  back
}

fn others(cars: [Car], is_fetched: Set<Int>, fetched: ProofOnly<List<Int>>) -> List<Car> {
  proved require every id: Int { is_fetched.has(id) == fetched.has(id) }
  claim result == cars.filter(car => not fetched.has(car.id))

  cars.filter(car => not is_fetched.has(car.id))
}

// Says that `back` can be carried out from `after`, and then the fetched cars are first at `to`,
// and the others are on the same tracks and in the same order as `before`.
pub spec fn puts_back(
  back: [Move],
  before: Yard,
  after: Yard,
  fetched: [Int],
  to: TrackEnd,
) -> Bool {
  last = replayed(after, back) else return false
  last.has_in_front(fetched, to)
    and last.tracks.size == before.tracks.size
    and every number, track in last.tracks {
      track.cars.filter(car => not fetched.has(car.id))
        == before.tracks[number].cars.filter(car => not fetched.has(car.id))
    }
}

// Returns the opposite of each move, without the fetched cars.
fn undoing(before: Yard, moves: [Move], is_fetched: Set<Int>) -> List<Move> {
  proved require replayed(before, moves) is not none
  claim every move in result { move.count > 0 }

  var draft = Draft(before), undone = List<Move>()
  for index, move in moves {
    invariant identical(draft.start, before) and draft.moves == moves[..index]

    prove identical(part_way(before, moves, index), draft.yard) and draft.yard.allows(move)
    cut = draft.yard.tracks[move.from.track].nearest(move.from.end, move.count)
    count = cut.count(car => not is_fetched.has(car.id))
    if count > 0 { undone.push(opposite(Move { ..move, count })) }
    if not draft.try_move(move) { panic("the plan can be carried out") }
  }

  undone
}
