// Facts about moves and lists of them, which the planner's proofs are built on.

part of yard

// A track's cars have different ids, and those all fit in one Set.
proof fn track_size_is_bounded(yard: Yard, track: Int) {
  require yard.has_track(track)
  claim yard.tracks[track].cars.size <= 1 << 32

  cars = yard.tracks[track].cars
  prove every id: Int { copies(cars, id) <= Int(yard.car_ids.has(id)) }

  prove every car in cars { copies(cars, car.id) > 0 }
  pigeonhole(cars, car => car.id, yard.car_ids.keys())
}

proof fn same_cars_make_same_yard(a: Yard, b: Yard) {
  require a.has_layout_of(b), identical(a.car_ids, b.car_ids)
  require every number, track in a.tracks { track.cars == b.tracks[number].cars }
  claim identical(a, b)
}

proof fn move_has_one_outcome(before: Yard, move: Move, after: Yard) {
  require before.allows(move), after.follows(before, move), identical(after.car_ids, before.car_ids)
  claim identical(after, moved(before, move))

  same_cars_make_same_yard(after, moved(before, move))
}

proof fn move_can_be_undone(before: Yard, move: Move) {
  require before.allows(move), before.has_link(move.to, move.from)
  claim moved(before, move).allows(opposite(move))
  claim identical(moved(moved(before, move), opposite(move)), before)

  move_has_one_outcome(moved(before, move), opposite(move), before)
}

pub proof fn replay_goes_on(start: Yard, moves: [Move], before: Yard, move: Move) {
  require leads_to(start, moves, before), before.allows(move)
  claim leads_to(start, moves + [move], moved(before, move))
}

// The yard as it is after the first `count` moves of a list that can be carried out.
pub spec fn part_way(start: Yard, moves: [Move], count: Int) -> Yard {
  require 0 <= count <= moves.size, replayed(start, moves) is not none
  claim leads_to(start, moves[..count], result)
  claim if count < moves.size {
    result.allows(moves[count]) and leads_to(start, moves[..count + 1], moved(result, moves[count]))
  }

  proof replay_can_stop_early(start, moves, count)
  proof if count < moves.size {
    replay_can_stop_early(start, moves, count + 1)
    prove moves[..count + 1][..count] == moves[..count]
  }

  replayed(start, moves[..count]) else start
}

proof fn replay_can_stop_early(start: Yard, moves: [Move], count: Int) {
  require 0 <= count <= moves.size, replayed(start, moves) is not none
  claim replayed(start, moves[..count]) is not none
}

pub proof fn replay_keeps_layout(start: Yard, moves: [Move], after: Yard) {
  require leads_to(start, moves, after)
  claim after.has_links_of(start) and identical(after.car_ids, start.car_ids)
  claim every move in moves { start.has_track(move.from.track) }
  claim keeps_off_repairs(moves, start)

  if moves.size > 0 {
    replay_keeps_layout(start, moves[..moves.size - 1], part_way(start, moves, moves.size - 1))
  }
}

pub proof fn replay_keeps_cars(start: Yard, moves: [Move], after: Yard) {
  require leads_to(start, moves, after)
  claim after.keeps_repairs_of(start) and after.spares_repairs_of(start)
  claim every car: Car {
    if start.is_only(car) { after.is_only(car) }
  }

  last = moves.last() else return
  before = part_way(start, moves, moves.size - 1)
  replay_keeps_cars(start, moves[..moves.size - 1], before)
  move_keeps_cars(before, last)
}

proof fn move_keeps_cars(before: Yard, move: Move) {
  require before.allows(move)
  claim moved(before, move).keeps_repairs_of(before)
  claim moved(before, move).spares_repairs_of(before)
  claim every car: Car {
    if before.is_only(car) { moved(before, move).is_only(car) }
  }

  after = moved(before, move)
  (from, to) = (move.from.track, move.to.track)
  cut = before.seen_from(move.from)[..move.count]
  prove before.seen_from(move.from) == cut + after.seen_from(move.from)
  prove every car: Car {
    before.tracks[from].cars.has(car) == (cut.has(car) or after.tracks[from].cars.has(car))
  }

  prove every car: Car {
    after.tracks[to].cars.has(car) == (cut.has(car) or before.tracks[to].cars.has(car))
  }
}

// Says that any car in the yard which has this one's id is just like it.
pub spec fn Yard.is_only(self, car: Car) -> Bool {
  every track in @tracks {
    every each in track.cars { each.id != car.id or each == car }
  }
}

pub proof fn has_one_place(yard: Yard, a: Position, b: Position) {
  require yard.has_track(a.track), 0 <= a.index < yard.tracks[a.track].cars.size
  require yard.has_track(b.track), 0 <= b.index < yard.tracks[b.track].cars.size
  require yard.tracks[a.track].cars[a.index].id == yard.tracks[b.track].cars[b.index].id
  claim a == b

  cars = yard.tracks[a.track].cars
  id = cars[a.index].id
  prove places_of(yard.tracks, id) <= 1
}

pub proof fn ids_differ(yard: Yard, at: TrackEnd) {
  claim yard.seen_from(at).all_distinct(car => car.id)

  if not yard.has_track(at.track) { return }
  cars = yard.tracks[at.track].cars
  prove every far in 0..cars.size {
    every near in 0..far { cars[near].id != cars[far].id }
  } by {
    has_one_place(
      yard,
      Position { track: at.track, index: near },
      Position { track: at.track, index: far },
    )
  }
}

pub proof fn id_names_one_car(yard: Yard, home: Int, car: Car) {
  require yard.has_track(home), yard.tracks[home].cars.has(car)
  claim yard.has_car(car.id) and yard.is_only(car)
  claim every number, track in yard.tracks {
    if track.cars.has(car) { number == home }
  }
}

// Two moves in a row between the same ends do what one move of all their cars does.
pub proof fn moves_can_merge(yard: Yard, first: Move, second: Move) {
  require yard.allows(first), moved(yard, first).allows(second)
  require first.from == second.from, first.to == second.to
  claim first.count + second.count <= yard.seen_from(first.from).size
  claim every both: Move {
    if both.from == first.from
        and both.to == first.to
        and both.count == first.count + second.count {
      yard.allows(both) and identical(moved(yard, both), moved(moved(yard, first), second))
    }
  }

  middle = moved(yard, first)
  cars = yard.seen_from(first.from)
  count = first.count + second.count
  both = Move { ..first, count }
  (near, far) = (cars[..first.count], cars[first.count..][..second.count])
  prove cars[..count] == near + far
  reversed_join(near, far)
  prove middle.tracks[first.to.track].room
    == yard.tracks[first.to.track].room - near.sum(car => car.length)
  prove yard.can_pull(first.from, count)
  prove yard.allows(both)
  prove moved(middle, second).follows(yard, both)
  move_has_one_outcome(yard, both, moved(middle, second))
}

// A string can go in two parts.
proof fn move_can_split(yard: Yard, move: Move, count: Int) {
  require yard.allows(move), 0 < count < move.count

  spec first = Move { ..move, count }
  spec rest = Move { ..move, count: move.count - count }
  claim yard.allows(first) and moved(yard, first).allows(rest)
  claim identical(moved(moved(yard, first), rest), moved(yard, move))

  cars = yard.seen_from(move.from)
  (near, far) = (cars[..count], cars[count..][..rest.count])
  prove cars[..move.count] == near + far
  prove yard.seen_from(move.to).sum(car => car.length)
    == yard.tracks[move.to.track].cars.sum(car => car.length)
  moves_can_merge(yard, first, rest)
}

// A move and one straight back do what one move of the cars that are left over does.
pub proof fn moves_can_cancel(yard: Yard, first: Move, second: Move) {
  require yard.allows(first), moved(yard, first).allows(second)
  require first.from == second.to, first.to == second.from

  spec after = moved(moved(yard, first), second)
  claim if first.count == second.count { identical(after, yard) }
  claim if first.count > second.count {
    net = Move { ..first, count: first.count - second.count }
    yard.allows(net) and identical(after, moved(yard, net))
  }

  claim if second.count > first.count {
    net = Move { ..second, count: second.count - first.count }
    yard.allows(net) and identical(after, moved(yard, net))
  }

  move_can_be_undone(yard, first)
  if first.count > second.count {
    net = Move { ..first, count: first.count - second.count }
    move_can_split(yard, first, net.count)
    move_can_be_undone(moved(yard, net), opposite(second))
  } else if second.count > first.count {
    move_can_split(moved(yard, first), second, first.count)
  }
}

// A car that's on a track whose cars have changed was on such a track before.
pub proof fn was_on_changed_track(before: Yard, after: Yard, track: Int, index: Int) {
  require after.has_layout_of(before), after.has_cars_of(before), after.has_track(track)
  require 0 <= index < after.tracks[track].cars.size,
    before.tracks[track].cars != after.tracks[track].cars

  spec id = after.tracks[track].cars[index].id
  claim any home, each in before.tracks {
    each.cars != after.tracks[home].cars and any car in each.cars { car.id == id }
  }

  prove copies(after.tracks[track].cars, id) > 0
  prove places_of(after.tracks, id) > 0 and places_of(before.tracks, id) > 0
}

pub proof fn shorter_string_is_allowed(yard: Yard, move: Move, count: Int) {
  require yard.allows(move)
  claim if 0 < count <= move.count { yard.allows(Move { ..move, count }) }
}
