// Why a car that has no route can't be dug out by any list of moves.
//
// Call an end *cut off* if the car can't pass from it to the goal, even with every other car that
// can move out of its way. If each end that the car could leave by is cut off, then that's still so
// after any move. But the goal itself isn't cut off.

part of route

// Says that no held car and no car under repair stands between `car` and the open end `at`.
spec fn can_leave_by(yard: Yard, layout: Layout, car: Car, at: TrackEnd) -> Bool {
  yard.is_open(at) and is_exposed(yard.seen_from(at), car, layout.held_ids)
}

spec fn can_pass(layout: Layout, car: Car, home: Int, from: TrackEnd, to: TrackEnd) -> Bool {
  if not layout.yard.has_track(to.track) { return false }
  if from.track == to.track {
    return from != to and to.track != home and layout.can_be_crossed[to.track]
  }

  layout.yard.has_link(from, to)
    and not car.is_under_repair
    and car.length <= layout.max_room[to.track]
}

spec fn is_closed_off(layout: Layout, goal: Goal, home: Int, ends: [TrackEnd]) -> Bool {
  not ends.has(goal.to) and every from in ends {
    every to: TrackEnd {
      if can_pass(layout, goal.car, home, from, to) { ends.has(to) }
    }
  }
}

spec fn is_cut_off(layout: Layout, goal: Goal, home: Int, at: TrackEnd) -> Bool {
  opaque
  any ends: List<TrackEnd> { ends.has(at) and is_closed_off(layout, goal, home, ends) }
}

// Says that each end by which the car could leave its track in `now` was cut off at the start.
spec fn is_trapped(layout: Layout, goal: Goal, home: Int, now: Yard) -> Bool {
  every at: TrackEnd {
    if can_leave_by(now, layout, goal.car, at) { is_cut_off(layout, goal, home, at) }
  }
}

proof fn cut_off_by(layout: Layout, goal: Goal, home: Int, at: TrackEnd, ends: List<TrackEnd>) {
  require ends.size <= 1 << 48, ends.has(at), is_closed_off(layout, goal, home, ends)
  claim is_cut_off(layout, goal, home, at)
}

proof fn stays_cut_off(layout: Layout, goal: Goal, home: Int, from: TrackEnd, to: TrackEnd) {
  require is_cut_off(layout, goal, home, from)
  claim from != goal.to
  claim if can_pass(layout, goal.car, home, from, to) { is_cut_off(layout, goal, home, to) }
}

proof fn exposed_in_join(near: [Car], far: [Car], car: Car, held_ids: Set<Int>) {
  claim is_exposed(near + far, car, held_ids)
    == (is_exposed(near, car, held_ids)
      or (are_free(near, held_ids) and is_exposed(far, car, held_ids)))
}

proof fn move_keeps_trapped(
  layout: Layout,
  goal: Goal,
  home: Int,
  before: Yard,
  move: Move,
  at: TrackEnd,
) {
  spec start = layout.yard

  require start.has_track(home), start.tracks[home].cars.has(goal.car)
  require before.has_links_of(start), before.keeps_repairs_of(start), before.allows(move)
  require are_free(before.seen_from(move.from)[..move.count], layout.held_ids)
  require are_free(start.tracks[move.to.track].cars, layout.held_ids)
    or not are_free(before.tracks[move.to.track].cars, layout.held_ids)
  require length_held_by_layout(before, move.to.track)
    >= length_held_by_layout(start, move.to.track)
  require is_trapped(layout, goal, home, start), is_trapped(layout, goal, home, before)
  require can_leave_by(moved(before, move), layout, goal.car, at)

  claim is_cut_off(layout, goal, home, at)

  car = goal.car
  after = moved(before, move)
  cut = before.seen_from(move.from)[..move.count]
  prove before.seen_from(move.from) == cut + after.seen_from(move.from)
  exposed_in_join(cut, after.seen_from(move.from), car, layout.held_ids)
  if can_leave_by(before, layout, car, at) { return }

  if at.track == move.from.track {
    prove at != move.from
    prove before.seen_from(at) == after.seen_from(at) + cut.reversed()
    exposed_in_join(after.seen_from(at), cut.reversed(), car, layout.held_ids)
    return
  }

  // So the car has just come onto this track, in the string that moved.
  prove at.track == move.to.track
  if at == move.to {
    exposed_in_join(cut.reversed(), before.seen_from(at), car, layout.held_ids)
  } else {
    prove after.seen_from(at) == before.seen_from(at) + cut
    exposed_in_join(before.seen_from(at), cut, car, layout.held_ids)
  }

  prove cut.has(car)
  prove can_leave_by(before, layout, car, move.from)
  prove car.length <= cut.sum(each => each.length)
  prove can_pass(layout, car, home, move.from, move.to)
  stays_cut_off(layout, goal, home, move.from, move.to)
  if at == move.to { return }

  prove are_free(before.tracks[at.track].cars, layout.held_ids)
  prove are_free(start.tracks[at.track].cars, layout.held_ids)
  if at.track == home {
    prove start.seen_from(at).has(car) and are_free(start.seen_from(at), layout.held_ids)
    prove can_leave_by(start, layout, car, at)
  } else {
    stays_cut_off(layout, goal, home, move.to, at)
  }
}

proof fn replay_keeps_trapped(layout: Layout, goal: Goal, home: Int, moves: [Move], after: Yard) {
  spec start = layout.yard

  require start.has_track(home), start.tracks[home].cars.has(goal.car)
  require is_trapped(layout, goal, home, start), leads_to(start, moves, after)

  claim is_trapped(layout, goal, home, after)

  last = moves.last() else return
  earlier = moves[..moves.size - 1]
  before = part_way(start, moves, moves.size - 1)
  replay_keeps_trapped(layout, goal, home, earlier, before)
  replay_keeps_layout(start, earlier, before)
  replay_keeps_cars(start, earlier, before)
  replay_keeps_held_length(start, earlier, before, last.to.track)
  prove every car in before.seen_from(last.from)[..last.count] {
    not layout.held_ids.has(car.id)
  } by {
    if layout.held_ids.has(car.id) { held_car_is_spared(start, earlier, before, last, car.id) }
  }

  prove every car in start.tracks[last.to.track].cars {
    not layout.held_ids.has(car.id) or before.tracks[last.to.track].cars.has(car)
  } by {
    if layout.held_ids.has(car.id) { held_car_stays(start, earlier, before, last.to.track, car) }
  }

  prove every at: TrackEnd {
    if can_leave_by(after, layout, goal.car, at) { is_cut_off(layout, goal, home, at) }
  } by {
    move_keeps_trapped(layout, goal, home, before, last, at)
  }
}

proof fn trapped_car_stays_buried(layout: Layout, goal: Goal, home: Int, moves: [Move]) {
  spec start = layout.yard

  require start.has_track(home), start.tracks[home].cars.has(goal.car)
  require is_trapped(layout, goal, home, start)

  claim not digs_out(start, moves, goal.car.id, goal.to) and not goal.is_exposed_by(layout, moves)

  after = replayed(start, moves) else return
  replay_keeps_trapped(layout, goal, home, moves, after)
  if not after.has_first(goal.car.id, goal.to) { return }
  replay_keeps_cars(start, moves, after)
  prove start.is_only(goal.car) by { id_names_one_car(start, home, goal.car) }
}

proof fn blocked_end_is_final(start: Yard, goal: Goal, home: Int, moves: [Move]) {
  require goal.is_in(start), start.has_track(home), start.tracks[home].cars.has(goal.car)
  require not is_exit(start, goal.to), length_held_by_layout(start, goal.to.track) > 0
  require not start.has_first(goal.car.id, goal.to)
  require every end: End {
    not start.connections.has((TrackEnd { track: home, end }, goal.to))
  }

  claim not digs_out(start, moves, goal.car.id, goal.to)

  after = replayed(start, moves) else return
  if not after.has_first(goal.car.id, goal.to) { return }
  replay_keeps_first(start, moves, after, goal.to)
  id_names_one_car(start, home, goal.car)
}
