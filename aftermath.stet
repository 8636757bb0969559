// What a plan leaves behind: the cars that it parked, and the way to put them back.

import ./direct { merged }
import ./draft { Draft }
import ./yard { Move, TrackEnd, Yard, opposite, replayed }

// A car that a plan leaves on another track than the one where it found it.
pub data Parked { car: Int, home: Int, track: Int }

// Lists the parked cars by track, from west to east. The car that was dug out isn't one.
pub fn parked_cars(before: Yard, after: Yard, dug_out: Int) -> List<Parked> {
  var changed = List<Int>(), homes = Map<Int, Int>()
  for number, track in before.tracks {
    if track.cars == after.tracks[number].cars { continue }
    changed.push(number)
    for car in track.cars { homes[car.id] = number }
  }

  var parked = List<Parked>()
  for track in changed {
    for car in after.tracks[track].cars {
      home = homes[car.id]
      if home != track and car.id != dug_out { parked.push(Parked { car: car.id, home, track }) }
    }
  }

  parked
}

// Returns moves that take every other car from `after` to where it was `before`, by undoing `moves`
// without the car that was dug out. Returns none if that car is in their way.
pub fn put_back(
  before: Yard,
  moves: [Move],
  after: Yard,
  dug_out: Int,
  to: TrackEnd,
) -> List<Move>? {
  claim if result is some(back) { puts_back(back, before, after, dug_out, to) }

  back = undoing(before, moves, dug_out)
  last = after.try_moves(back) catch _ { return none }
  if not last.is_first(dug_out, to) or last.tracks.size != before.tracks.size { return none }
  for number, track in last.tracks {
    others = track.cars.filter(car => car.id != dug_out)
    if others != before.tracks[number].cars.filter(car => car.id != dug_out) { return none }
  }

  back
}

// Says that `back` can be carried out from `after`, and then the car that was dug out is first at
// `to`, and the others are on the same tracks and in the same order as `before`.
pub spec fn puts_back(back: [Move], before: Yard, after: Yard, dug_out: Int, to: TrackEnd) -> Bool {
  last = replayed(after, back) else return false
  last.is_first(dug_out, to)
    and last.tracks.size == before.tracks.size
    and every number, track in last.tracks {
      track.cars.filter(car => car.id != dug_out)
        == before.tracks[number].cars.filter(car => car.id != dug_out)
    }
}

fn undoing(before: Yard, moves: [Move], dug_out: Int) -> List<Move> {
  var draft = Draft(before), undone = List<Move>()
  for move in moves {
    cut = draft.yard.tracks[move.from.track].nearest(move.from.end, move.count)
    count = cut.count(car => car.id != dug_out)
    if count > 0 { undone.push(opposite(Move { ..move, count })) }
    draft.make([move])
  }

  merged(undone.reversed())
}
