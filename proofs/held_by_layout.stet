// No move frees the cars that the layout holds on a track, and few can change which car is first at
// an end that they block.

part of layout

proof fn free_cars_are_not_held(cars: [Car], free: [Car], has_west: Bool, has_east: Bool) {
  require has_no_repairs(free)
  claim if has_west {
    cars_held_by_layout(free + cars, has_west, has_east)
      == cars_held_by_layout(cars, has_west, has_east)
  }

  claim if has_east {
    cars_held_by_layout(cars + free, has_west, has_east)
      == cars_held_by_layout(cars, has_west, has_east)
  }
}

proof fn move_keeps_held_length(before: Yard, move: Move, track: Int) {
  require before.allows(move), before.has_track(track)
  claim length_held_by_layout(moved(before, move), track) >= length_held_by_layout(before, track)

  after = moved(before, move)
  cut = before.seen_from(move.from)[..move.count]
  has_west = is_exit(before, TrackEnd { track, end: :west })
  has_east = is_exit(before, TrackEnd { track, end: :east })
  (was, now) = (before.tracks[track].cars, after.tracks[track].cars)
  prove is_exit(after, TrackEnd { track, end: :west }) == has_west
  prove is_exit(after, TrackEnd { track, end: :east }) == has_east
  prove is_exit(before, move.from)
  if track == move.from.track {
    prove was == if move.from.end is :west { cut + now } else { now + cut.reversed() }
    free_cars_are_not_held(now, cut, has_west, has_east)
    free_cars_are_not_held(now, cut.reversed(), has_west, has_east)
  } else if track == move.to.track {
    prove now == if move.to.end is :west { cut.reversed() + was } else { was + cut }
    prove has_no_repairs(was) and has_no_repairs(now)
  }
}

pub proof fn replay_keeps_held_length(start: Yard, moves: [Move], after: Yard, track: Int) {
  require leads_to(start, moves, after), start.has_track(track), after.has_track(track)
  claim length_held_by_layout(after, track) >= length_held_by_layout(start, track)

  last = moves.last() else return
  before = part_way(start, moves, moves.size - 1)
  replay_keeps_held_length(start, moves[..moves.size - 1], before, track)
  move_keeps_held_length(before, last, track)
}

proof fn move_keeps_first(before: Yard, move: Move, at: TrackEnd) {
  require before.allows(move), before.has_track(at.track), move.to != at
  require not is_exit(before, at), length_held_by_layout(before, at.track) > 0
  claim moved(before, move).seen_from(at).first() == before.seen_from(at).first()

  after = moved(before, move)
  cut = before.seen_from(move.from)[..move.count]
  move_keeps_held_length(before, move, at.track)
  prove is_exit(before, move.from)
  prove before.seen_from(at).size > 0 and after.seen_from(at).size > 0
  if at.track == move.from.track {
    prove before.seen_from(move.from) == cut + after.seen_from(move.from)
    prove before.seen_from(at) == after.seen_from(at) + cut.reversed()
  } else if at.track == move.to.track {
    prove after.seen_from(at) == before.seen_from(at) + cut
  }
}

// Says that the car stands on a track that's connected to `at`.
pub spec fn is_next_to(yard: Yard, car: Car, at: TrackEnd) -> Bool {
  any from: TrackEnd {
    yard.connections.has((from, at))
      and yard.has_track(from.track)
      and yard.tracks[from.track].cars.has(car)
  }
}

// Only tracks under repair are connected to such an end, and no car can get to one of those.
pub proof fn replay_keeps_first(start: Yard, moves: [Move], after: Yard, at: TrackEnd) {
  require leads_to(start, moves, after), start.has_track(at.track)
  require not is_exit(start, at), length_held_by_layout(start, at.track) > 0
  claim if after.seen_from(at).first() is some(car) {
    start.seen_from(at).first() == car or is_next_to(start, car, at)
  }

  last = moves.last() else return
  earlier = moves[..moves.size - 1]
  before = part_way(start, moves, moves.size - 1)
  replay_keeps_layout(start, earlier, before)
  replay_keeps_held_length(start, earlier, before, at.track)
  replay_keeps_first(start, earlier, before, at)
  if last.to != at {
    move_keeps_first(before, last, at)
    return
  }

  replay_keeps_cars(start, earlier, before)
  car = before.seen_from(last.from)[last.count - 1]
  prove after.seen_from(at).first() == car
  prove not start.has_link(at, last.from)
  prove not has_no_repairs(start.tracks[last.from.track].cars)
  prove before.tracks[last.from.track].cars.has(car)
  prove start.tracks[last.from.track].cars.has(car)
}
