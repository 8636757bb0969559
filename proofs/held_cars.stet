// Why a car that's held stays held, and stays on its track.

part of held

proof fn gets_out_of_join(yard: Yard, near: [Car], far: [Car], id: Int, at: TrackEnd) {
  claim gets_out(yard, near + far, id, at)
    == (gets_out(yard, near, id, at)
      or (can_all_go(yard, near, at) and gets_out(yard, far, id, at)))
}

proof fn held_at_end(yard: Yard, track: Int, first: Int, index: Int, last: Int, at: TrackEnd) {
  spec cars = yard.tracks[track].cars

  require yard.has_track(track), 0 <= first <= index <= last < cars.size
  require not can_go(yard, cars[first], TrackEnd { track, end: :west })
  require not can_go(yard, cars[last], TrackEnd { track, end: :east })

  claim not gets_out(yard, yard.seen_from(at), cars[index].id, at)

  if not yard.has_track(at.track) { return }
  line = yard.seen_from(at)
  prove every depth, car in line {
    car.id != cars[index].id or not can_all_go(yard, line[..depth + 1], at)
  } by {
    if car.id == cars[index].id {
      there = Position {
        track: at.track,
        index: if at.end is :west { depth } else { line.size - 1 - depth },
      }

      has_one_place(yard, Position { track, index }, there)
    }
  }
}

proof fn held_between(yard: Yard, track: Int, first: Int, index: Int, last: Int) {
  spec cars = yard.tracks[track].cars

  require yard.has_track(track), 0 <= first <= index <= last < cars.size
  require not can_go(yard, cars[first], TrackEnd { track, end: :west })
  require not can_go(yard, cars[last], TrackEnd { track, end: :east })

  claim is_held(yard, cars[index].id)

  prove every at: TrackEnd { not gets_out(yard, yard.seen_from(at), cars[index].id, at) } by {
    held_at_end(yard, track, first, index, last, at)
  }
}

proof fn move_spares_held(start: Yard, before: Yard, move: Move, id: Int) {
  require before.has_links_of(start), before.allows(move), stays_held(start, before, id)
  claim can_all_go(start, before.seen_from(move.from)[..move.count], move.from)
  claim every car in before.seen_from(move.from)[..move.count] { car.id != id }

  cut = before.seen_from(move.from)[..move.count]

  // The whole cut fits the next track, so each of its cars can go.
  prove every car in cut { car.length <= cut.sum(each => each.length) }
}

proof fn move_keeps_held(start: Yard, before: Yard, move: Move, id: Int, at: TrackEnd) {
  require before.has_links_of(start), before.allows(move), stays_held(start, before, id)
  claim not gets_out(start, moved(before, move).seen_from(at), id, at)

  move_spares_held(start, before, move, id)
  cut = before.seen_from(move.from)[..move.count]
  (was, now) = (before.seen_from(at), moved(before, move).seen_from(at))
  prove not gets_out(start, was, id, at)
  prove before.seen_from(move.from) == cut + moved(before, move).seen_from(move.from)
  if at == move.from {
    gets_out_of_join(start, cut, now, id, at)
  } else if at.track == move.from.track {
    prove was == now + cut.reversed()
    gets_out_of_join(start, now, cut.reversed(), id, at)
  } else if at == move.to {
    gets_out_of_join(start, cut.reversed(), was, id, at)
  } else if at.track == move.to.track {
    prove now == was + cut
    gets_out_of_join(start, was, cut, id, at)
  } else {
    prove now == was
  }
}

proof fn replay_keeps_held(start: Yard, moves: [Move], after: Yard, id: Int) {
  require leads_to(start, moves, after), is_held(start, id)
  claim stays_held(start, after, id)

  last = moves.last() else return
  before = part_way(start, moves, moves.size - 1)
  replay_keeps_held(start, moves[..moves.size - 1], before, id)
  replay_keeps_layout(start, moves[..moves.size - 1], before)
  prove every at: TrackEnd { not gets_out(start, after.seen_from(at), id, at) } by {
    move_keeps_held(start, before, last, id, at)
  }
}

// No move that comes after these takes the car.
pub proof fn held_car_is_spared(start: Yard, moves: [Move], before: Yard, move: Move, id: Int) {
  require leads_to(start, moves, before), before.allows(move), is_held(start, id)
  claim every car in before.seen_from(move.from)[..move.count] { car.id != id }

  replay_keeps_held(start, moves, before, id)
  replay_keeps_layout(start, moves, before)
}

pub proof fn held_car_stays(start: Yard, moves: [Move], after: Yard, track: Int, car: Car) {
  require leads_to(start, moves, after), is_held(start, car.id)
  require start.has_track(track), start.tracks[track].cars.has(car)
  claim after.has_track(track) and after.tracks[track].cars.has(car)

  last = moves.last() else return
  earlier = moves[..moves.size - 1]
  before = part_way(start, moves, moves.size - 1)
  held_car_stays(start, earlier, before, track, car)
  held_car_is_spared(start, earlier, before, last, car.id)
  cut = before.seen_from(last.from)[..last.count]
  prove before.seen_from(last.from) == cut + after.seen_from(last.from)
  if track == last.from.track {
    prove before.seen_from(last.from).has(car) and after.seen_from(last.from).has(car)
  } else if track == last.to.track {
    prove before.seen_from(last.to).has(car) and after.seen_from(last.to).has(car)
  }
}

proof fn some_are_no_longer(some_cars: [Car], cars: [Car]) {
  require some_cars.all_distinct(car => car), every car in some_cars { cars.has(car) }
  require every car in cars { car.length > 0 }
  claim some_cars.sum(car => car.length) <= cars.sum(car => car.length)

  last = some_cars.last() else return
  index = cars.find(last) else return
  some_are_no_longer(some_cars[..some_cars.size - 1], cars.without(index))
}

proof fn gathered_cars_fit(start: Yard, moves: [Move], cars: [Car], track: Int, all: [Car]) {
  require start.has_track(track), all.all_distinct(car => car)
  require every car in all {
    cars.has(car) or (start.tracks[track].cars.has(car) and is_held(start, car.id))
  }

  claim if gathers(start, moves, cars, track) {
    all.sum(car => car.length) <= start.tracks[track].length
  }

  after = replayed(start, moves) else return
  if not gathers(start, moves, cars, track) { return }
  replay_keeps_layout(start, moves, after)
  prove every car in all { after.tracks[track].cars.has(car) } by {
    if not cars.has(car) { held_car_stays(start, moves, after, track, car) }
  }

  some_are_no_longer(all, after.tracks[track].cars)
}
