// Why two cars of a line that's shut keep their order, for as long as they're on it.

part of fixed_order

spec fn ids_seen(yard: Yard, end: TrackEnd?) -> [Int] {
  if end is some(at) { yard.seen_from(at).map(car => car.id) } else { [] }
}

spec fn Line.ids(self, yard: Yard) -> [Int] {
  ids_seen(yard, @front).reversed() + ids_seen(yard, @to) + ids_seen(yard, @back)
}

spec fn Line.is_shut_in(self, yard: Yard, a: Int, b: Int) -> Bool {
  (@front is none or @front?.track != @back?.track)
    and @front?.track != @to.track
    and @back?.track != @to.track
    and every from: TrackEnd {
      every to: TrackEnd {
        if yard.has_link(from, to) and @has(to.track) {
          @joins(from, to)
            or (to.track == @to.track
              and not @has(from.track)
              and never_holds(yard, from.track, a, b))
        }
      }
    }
}

// Says that a track holds neither car, and takes no more.
spec fn never_holds(yard: Yard, track: Int, a: Int, b: Int) -> Bool {
  yard.has_track(track)
    and yard.tracks[track].repairs > 0
    and every car in yard.tracks[track].cars { car.id != a and car.id != b }
}

spec fn precedes(ids: [Int], a: Int, b: Int) -> Bool {
  any index, id in ids { id == b and ids[..index].has(a) }
}

proof fn precedes_in_line(line: Line, yard: Yard, a: Int, b: Int) {
  spec front = ids_seen(yard, line.front).reversed()
  spec middle = ids_seen(yard, line.to)
  spec back = ids_seen(yard, line.back)
  claim precedes(line.ids(yard), a, b)
    == (precedes(front, a, b)
      or precedes(middle, a, b)
      or precedes(back, a, b)
      or (front.has(a) and (middle.has(b) or back.has(b)))
      or (middle.has(a) and back.has(b)))
}

// Says that as far as `a` and `b` go, `now` has nothing that `was` didn't.
spec fn is_within(now: [Int], was: [Int], a: Int, b: Int) -> Bool {
  (was.has(a) or not now.has(a))
    and (was.has(b) or not now.has(b))
    and (precedes(was, a, b) or not precedes(now, a, b))
}

proof fn part_is_within(near: [Int], far: [Int], a: Int, b: Int) {
  claim is_within(near, near + far, a, b) and is_within(far, near + far, a, b)
}

proof fn move_only_takes(before: Yard, move: Move, end: TrackEnd?, a: Int, b: Int) {
  require before.allows(move), end?.track != move.to.track

  spec was = ids_seen(before, end)
  spec now = ids_seen(moved(before, move), end)
  claim is_within(now, was, a, b) and is_within(now.reversed(), was.reversed(), a, b)

  at = end else return
  if at.track != move.from.track {
    prove now == was
    return
  }

  cut = ids_seen(before, move.from)[..move.count]
  rest = ids_seen(moved(before, move), move.from)
  prove ids_seen(before, move.from) == cut + rest
  reversed_join(cut, rest)
  part_is_within(cut, rest, a, b)
  part_is_within(rest.reversed(), cut.reversed(), a, b)
  if at == move.from { return }
  prove was == (cut + rest).reversed() and now == rest.reversed()
  prove was.reversed() == cut + rest and now.reversed() == rest
}

proof fn move_along_line(line: Line, before: Yard, move: Move, a: Int, b: Int) {
  require line.is_shut_in(before, a, b), before.allows(move), line.joins(move.from, move.to)
  claim line.ids(moved(before, move)) == line.ids(before)

  after = moved(before, move)
  cut = ids_seen(before, move.from)[..move.count]
  prove ids_seen(before, move.from) == cut + ids_seen(after, move.from)
  prove ids_seen(after, move.to) == cut.reversed() + ids_seen(before, move.to)
  if move.to == line.to {
    prove ids_seen(after, line.back) == ids_seen(before, line.back)
    reversed_join(cut, ids_seen(after, move.from))
  } else {
    prove ids_seen(after, line.front) == ids_seen(before, line.front)
    prove ids_seen(after, line.to) == ids_seen(before, line.to) + cut
  }
}

proof fn move_brings_others(before: Yard, move: Move, end: TrackEnd, a: Int, b: Int) {
  require before.allows(move),
    end.track == move.to.track,
    never_holds(before, move.from.track, a, b)

  spec was = ids_seen(before, end)
  spec now = ids_seen(moved(before, move), end)
  claim is_within(now, was, a, b)

  cut = ids_seen(before, move.from)[..move.count]
  prove not cut.has(a) and not cut.has(b)
  if end == move.to {
    prove now == cut.reversed() + was
  } else {
    prove moved(before, move).seen_from(end)
      == before.seen_from(end) + before.seen_from(move.from)[..move.count]
    prove now == was + cut
  }
}

proof fn replay_keeps_order(line: Line, start: Yard, moves: [Move], after: Yard, a: Int, b: Int) {
  require line.is_shut_in(start, a, b), leads_to(start, moves, after)
  claim if precedes(line.ids(after), a, b) { precedes(line.ids(start), a, b) }

  last = moves.last() else return
  earlier = moves[..moves.size - 1]
  before = part_way(start, moves, moves.size - 1)
  replay_keeps_order(line, start, earlier, before, a, b)
  replay_keeps_layout(start, earlier, before)
  replay_keeps_cars(start, earlier, before)
  prove line.is_shut_in(before, a, b)
  if line.joins(last.from, last.to) {
    move_along_line(line, before, last, a, b)
    return
  }

  move_only_takes(before, last, line.front, a, b)
  move_only_takes(before, last, line.back, a, b)
  if last.to.track == line.to.track {
    move_brings_others(before, last, line.to, a, b)
  } else {
    move_only_takes(before, last, line.to, a, b)
  }

  precedes_in_line(line, before, a, b)
  precedes_in_line(line, after, a, b)
}

proof fn wrong_order_is_final(
  line: Line,
  start: Yard,
  train: Train,
  a: Int,
  b: Int,
  moves: [Move],
) {
  require line.is_shut_in(start, a, b), line.to == train.to, not precedes(line.ids(start), a, b)
  require train.blocks.has(a), train.blocks.has(b), train.blocks[a] < train.blocks[b]
  claim not makes_up(start, moves, train.cars, train.to)

  after = replayed(start, moves) else return
  if not is_made_up(after, train.cars, train.to) { return }
  blocks_tell_all(train, after)
  ids = ids_seen(after, line.to)
  first = ids[..train.cars.size]
  prove first.has(a) and first.has(b)
  near = first.find(a) else return
  far = first.find(b) else return
  prove near < far and ids[..far].has(a) and ids[far] == b
  precedes_in_line(line, after, a, b)
  replay_keeps_order(line, start, moves, after, a, b)
}

proof fn unconnected_track_stays(start: Yard, moves: [Move], to: TrackEnd) {
  require every pair in start.connections { pair.0.track != to.track }
  claim if replayed(start, moves) is some(after) {
    after.seen_from(to) == start.seen_from(to) and after.has_layout_of(start)
  }

  if moves.size > 0 { unconnected_track_stays(start, moves[..moves.size - 1], to) }
}
