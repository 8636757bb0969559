// No move changes which cars are stuck on a track, or which is first at an end that they block.

part of layout

proof fn stuck_ignores_free_cars(cars: [Car], free: [Car], has_west: Bool, has_east: Bool) {
  require has_no_repairs(free)
  claim if has_west {
    stuck_among(free + cars, has_west, has_east) == stuck_among(cars, has_west, has_east)
  }

  claim if has_east {
    stuck_among(cars + free, has_west, has_east) == stuck_among(cars, has_west, has_east)
  }
}

proof fn move_keeps_stuck(before: Yard, move: Move, track: Int) {
  require before.allows(move), before.has_track(track)
  claim stuck_on(moved(before, move), track) == stuck_on(before, track)

  after = moved(before, move)
  cut = before.seen_from(move.from)[..move.count]
  has_west = is_exit(before, TrackEnd { track, end: :west })
  has_east = is_exit(before, TrackEnd { track, end: :east })
  (was, now) = (before.tracks[track].cars, after.tracks[track].cars)
  prove is_exit(before, move.from) and is_exit(before, move.to)
  if track == move.from.track {
    prove was == if move.from.end is :west { cut + now } else { now + cut.reversed() }
    stuck_ignores_free_cars(now, cut, has_west, has_east)
    stuck_ignores_free_cars(now, cut.reversed(), has_west, has_east)
  } else if track == move.to.track {
    prove now == if move.to.end is :west { cut.reversed() + was } else { was + cut }
    stuck_ignores_free_cars(was, cut, has_west, has_east)
    stuck_ignores_free_cars(was, cut.reversed(), has_west, has_east)
  }
}

pub proof fn replay_keeps_stuck(start: Yard, moves: [Move], after: Yard, track: Int) {
  require leads_to(start, moves, after), start.has_track(track), after.has_track(track)
  claim stuck_on(after, track) == stuck_on(start, track)

  last = moves.last() else return
  before = part_way(start, moves, moves.size - 1)
  replay_keeps_stuck(start, moves[..moves.size - 1], before, track)
  move_keeps_stuck(before, last, track)
}

proof fn move_keeps_first(before: Yard, move: Move, at: TrackEnd) {
  require before.allows(move), before.has_track(at.track)
  require not is_exit(before, at), stuck_on(before, at.track) > 0
  claim moved(before, move).seen_from(at).first() == before.seen_from(at).first()

  after = moved(before, move)
  cut = before.seen_from(move.from)[..move.count]
  move_keeps_stuck(before, move, at.track)
  prove is_exit(before, move.from) and is_exit(before, move.to)
  prove before.seen_from(at).size > 0 and after.seen_from(at).size > 0
  if at.track == move.from.track {
    prove before.seen_from(move.from) == cut + after.seen_from(move.from)
    prove before.seen_from(at) == after.seen_from(at) + cut.reversed()
  } else if at.track == move.to.track {
    prove after.seen_from(at) == before.seen_from(at) + cut
  }
}

pub proof fn replay_keeps_first(start: Yard, moves: [Move], after: Yard, at: TrackEnd) {
  require leads_to(start, moves, after), start.has_track(at.track)
  require not is_exit(start, at), stuck_on(start, at.track) > 0
  claim after.seen_from(at).first() == start.seen_from(at).first()

  last = moves.last() else return
  earlier = moves[..moves.size - 1]
  before = part_way(start, moves, moves.size - 1)
  replay_keeps_layout(start, earlier, before)
  replay_keeps_stuck(start, earlier, before, at.track)
  replay_keeps_first(start, earlier, before, at)
  move_keeps_first(before, last, at)
}
