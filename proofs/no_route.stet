// Why a car that has no route can't be dug out by any list of moves.
//
// Call an end *cut off* if the car can't pass from it to the goal, even with every other car that
// can move out of its way. If each end that the car could leave by is cut off, then that's still so
// after any move. But the goal itself isn't cut off.

part of route

// Says that no car under repair stands between `car` and the open end `at`.
spec fn can_leave_by(yard: Yard, car: Car, at: TrackEnd) -> Bool {
  yard.is_open(at) and is_exposed(yard.seen_from(at), car)
}

spec fn can_pass(yard: Yard, car: Car, home: Int, from: TrackEnd, to: TrackEnd) -> Bool {
  if not yard.has_track(to.track) { return false }
  track = yard.tracks[to.track]
  stuck = stuck_on(yard, to.track)
  if from.track == to.track {
    return from != to and to.track != home and track.open_ends == :both and track.repairs == 0
  }

  yard.has_link(from, to) and not car.is_under_repair and car.length <= track.length - stuck
}

spec fn is_closed_off(yard: Yard, goal: Goal, home: Int, ends: [TrackEnd]) -> Bool {
  not ends.has(goal.to) and every from in ends {
    every to: TrackEnd {
      if can_pass(yard, goal.car, home, from, to) { ends.has(to) }
    }
  }
}

spec fn is_cut_off(yard: Yard, goal: Goal, home: Int, at: TrackEnd) -> Bool {
  opaque
  any ends: List<TrackEnd> { ends.has(at) and is_closed_off(yard, goal, home, ends) }
}

// Says that each end by which the car could leave its track in `now` is cut off in `start`.
spec fn is_trapped(start: Yard, goal: Goal, home: Int, now: Yard) -> Bool {
  every at: TrackEnd {
    if can_leave_by(now, goal.car, at) { is_cut_off(start, goal, home, at) }
  }
}

proof fn cut_off_by(yard: Yard, goal: Goal, home: Int, at: TrackEnd, ends: List<TrackEnd>) {
  require ends.size <= 1 << 48, ends.has(at), is_closed_off(yard, goal, home, ends)
  claim is_cut_off(yard, goal, home, at)
}

proof fn stays_cut_off(yard: Yard, goal: Goal, home: Int, from: TrackEnd, to: TrackEnd) {
  require is_cut_off(yard, goal, home, from)
  claim from != goal.to
  claim if can_pass(yard, goal.car, home, from, to) { is_cut_off(yard, goal, home, to) }
}

proof fn exposed_in_join(near: [Car], far: [Car], car: Car) {
  claim is_exposed(near + far, car)
    == (is_exposed(near, car) or (has_no_repairs(near) and is_exposed(far, car)))
}

proof fn move_keeps_trapped(
  start: Yard,
  goal: Goal,
  home: Int,
  before: Yard,
  move: Move,
  at: TrackEnd,
) {
  require start.has_track(home), start.tracks[home].cars.has(goal.car)
  require before.has_links_of(start), before.keeps_repairs_of(start), before.allows(move)
  require stuck_on(before, move.to.track) >= stuck_on(start, move.to.track)
  require is_trapped(start, goal, home, start), is_trapped(start, goal, home, before)
  require can_leave_by(moved(before, move), goal.car, at)
  claim is_cut_off(start, goal, home, at)

  car = goal.car
  after = moved(before, move)
  cut = before.seen_from(move.from)[..move.count]
  prove has_no_repairs(cut)
  prove before.seen_from(move.from) == cut + after.seen_from(move.from)
  exposed_in_join(cut, after.seen_from(move.from), car)
  if can_leave_by(before, car, at) { return }

  if at.track == move.from.track {
    prove at != move.from
    prove before.seen_from(at) == after.seen_from(at) + cut.reversed()
    exposed_in_join(after.seen_from(at), cut.reversed(), car)
    return
  }

  // So the car has just come onto this track, in the string that moved.
  prove at.track == move.to.track
  if at == move.to {
    exposed_in_join(cut.reversed(), before.seen_from(at), car)
  } else {
    prove after.seen_from(at) == before.seen_from(at) + cut
    exposed_in_join(before.seen_from(at), cut, car)
  }

  prove cut.has(car)
  prove can_leave_by(before, car, move.from)
  prove car.length <= cut.sum(each => each.length)
  prove can_pass(start, car, home, move.from, move.to)
  stays_cut_off(start, goal, home, move.from, move.to)
  if at == move.to { return }

  prove has_no_repairs(before.tracks[at.track].cars)
  prove has_no_repairs(start.tracks[at.track].cars)
  if at.track == home {
    prove start.seen_from(at).has(car) and has_no_repairs(start.seen_from(at))
    prove can_leave_by(start, car, at)
  } else {
    stays_cut_off(start, goal, home, move.to, at)
  }
}

proof fn replay_keeps_trapped(start: Yard, goal: Goal, home: Int, moves: [Move], after: Yard) {
  require start.has_track(home), start.tracks[home].cars.has(goal.car)
  require is_trapped(start, goal, home, start), leads_to(start, moves, after)
  claim is_trapped(start, goal, home, after)

  last = moves.last() else return
  earlier = moves[..moves.size - 1]
  before = part_way(start, moves, moves.size - 1)
  replay_keeps_trapped(start, goal, home, earlier, before)
  replay_keeps_layout(start, earlier, before)
  replay_keeps_cars(start, earlier, before)
  replay_keeps_stuck(start, earlier, before, last.to.track)
  prove every at: TrackEnd {
    if can_leave_by(after, goal.car, at) { is_cut_off(start, goal, home, at) }
  } by {
    move_keeps_trapped(start, goal, home, before, last, at)
  }
}

proof fn trapped_car_stays_buried(start: Yard, goal: Goal, home: Int, moves: [Move]) {
  require start.has_track(home), start.tracks[home].cars.has(goal.car)
  require is_trapped(start, goal, home, start)
  claim not digs_out(start, moves, goal.car.id, goal.to) and not goal.is_exposed_by(start, moves)

  after = replayed(start, moves) else return
  replay_keeps_trapped(start, goal, home, moves, after)
  if not after.has_first(goal.car.id, goal.to) { return }
  replay_keeps_cars(start, moves, after)
  prove start.is_only(goal.car) by { id_names_one_car(start, home, goal.car) }
}

proof fn blocked_end_is_final(start: Yard, goal: Goal, home: Int, moves: [Move]) {
  require goal.is_in(start), start.has_track(home), start.tracks[home].cars.has(goal.car)
  require not is_exit(start, goal.to), stuck_on(start, goal.to.track) > 0
  require not start.has_first(goal.car.id, goal.to)
  require every end: End {
    not start.connections.has((TrackEnd { track: home, end }, goal.to))
  }

  claim not digs_out(start, moves, goal.car.id, goal.to)

  after = replayed(start, moves) else return
  if not after.has_first(goal.car.id, goal.to) { return }
  replay_keeps_first(start, moves, after, goal.to)
  id_names_one_car(start, home, goal.car)
}
