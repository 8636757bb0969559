// Why a search loses nothing by visiting only one of the yards that are in the same position.

part of positions

spec fn kinds_of(cars: [Car], wanted: Int) -> [Kind] {
  cars.map(car => Kind {
    length: car.length,
    is_under_repair: car.is_under_repair,
    is_wanted: car.id == wanted,
  })
}

spec fn kinds_on(yard: Yard, track: Int, wanted: Int) -> [Kind] {
  if yard.has_track(track) { kinds_of(yard.tracks[track].cars, wanted) } else { [] }
}

spec fn Difference.turns(self, before: [Kind], now: [Kind]) -> Bool {
  0 <= @same_at_west <= before.size
    and 0 <= @same_at_east <= before.size
    and now == before[..@same_at_west] + @middle + before[before.size - @same_at_east..]
}

spec fn Difference.is_between(self, start: Yard, now: Yard, wanted: Int) -> Bool {
  @turns(kinds_on(start, @track, wanted), kinds_on(now, @track, wanted))
}

spec fn is_covered(
  position: [Difference],
  start: Yard,
  now: Yard,
  wanted: Int,
  track: Int,
) -> Bool {
  kinds_on(now, track, wanted) == kinds_on(start, track, wanted)
    or any each in position { each.track == track }
}

// Says that `position` has all the ways in which `now` differs from `start`.
pub spec fn describes(position: [Difference], start: Yard, now: Yard, wanted: Int) -> Bool {
  opaque
  now.has_layout_of(start)
    and (every each in position { each.is_between(start, now, wanted) })
    and every track in 0..start.tracks.size { is_covered(position, start, now, wanted, track) }
}

pub spec fn are_alike(a: Yard, b: Yard, wanted: Int) -> Bool {
  opaque
  a.has_layout_of(b)
    and every track in 0..a.tracks.size { kinds_on(a, track, wanted) == kinds_on(b, track, wanted) }
}

pub spec fn is_among(yards: [Yard], yard: Yard, wanted: Int) -> Bool {
  any each in yards { are_alike(each, yard, wanted) }
}

// Says that every move from `yard` leads to the position of one of `yards`.
pub spec fn leads_only_to(yard: Yard, yards: [Yard], wanted: Int) -> Bool {
  every move: Move {
    if yard.allows(move) { is_among(yards, moved(yard, move), wanted) }
  }
}

proof fn other_tracks_stay(start: Yard, moves: [Move], after: Yard) {
  require leads_to(start, moves, after)
  claim after.tracks.size == start.tracks.size and every number, track in start.tracks {
    after.tracks[number].cars == track.cars
      or any move in moves { move.from.track == number or move.to.track == number }
  }

  if moves.size > 0 {
    other_tracks_stay(start, moves[..moves.size - 1], part_way(start, moves, moves.size - 1))
  }
}

pub proof fn described_alike(position: [Difference], start: Yard, a: Yard, b: Yard, wanted: Int) {
  require describes(position, start, a, wanted), describes(position, start, b, wanted)
  claim are_alike(a, b, wanted)
}

proof fn alike_from_end(a: Yard, b: Yard, wanted: Int, at: TrackEnd) {
  require are_alike(a, b, wanted), a.has_track(at.track)
  claim a.has_layout_of(b)
    and kinds_of(a.seen_from(at), wanted) == kinds_of(b.seen_from(at), wanted)
  claim a.tracks[at.track].room == b.tracks[at.track].room
  claim a.tracks[at.track].repairs == b.tracks[at.track].repairs

  kinds_match(a.tracks[at.track].cars, b.tracks[at.track].cars, wanted)
}

proof fn kinds_match(a: [Car], b: [Car], wanted: Int) {
  require kinds_of(a, wanted) == kinds_of(b, wanted)
  claim a.size == b.size and every index, car in a {
    car.length == b[index].length
      and car.is_under_repair == b[index].is_under_repair
      and (car.id == wanted) == (b[index].id == wanted)
  }

  claim every count in 0..=a.size {
    a[..count].sum(car => car.length) == b[..count].sum(car => car.length)
  }

  claim a.sum(car => car.length) == b.sum(car => car.length)
  claim a.count(car => car.is_under_repair) == b.count(car => car.is_under_repair)
}

proof fn alike_from_ends(a: Yard, b: Yard, wanted: Int, at: TrackEnd) {
  require kinds_of(a.seen_from(at), wanted) == kinds_of(b.seen_from(at), wanted), a.has_layout_of(b)
  claim kinds_on(a, at.track, wanted) == kinds_on(b, at.track, wanted)

  if a.has_track(at.track) and at.end is :east {
    prove kinds_on(a, at.track, wanted) == kinds_of(a.seen_from(at), wanted).reversed()
  }
}

proof fn alike_yards_move_alike(a: Yard, b: Yard, wanted: Int, move: Move) {
  require are_alike(a, b, wanted), b.allows(move)
  claim a.allows(move) and are_alike(moved(a, move), moved(b, move), wanted)

  unfold are_alike(a, b, wanted)
  alike_from_end(a, b, wanted, move.from)
  alike_from_end(a, b, wanted, move.to)
  kinds_match(a.seen_from(move.from), b.seen_from(move.from), wanted)
  kinds_match(a.seen_from(move.to), b.seen_from(move.to), wanted)
  prove a.can_pull(move.from, move.count)

  (next_a, next_b) = (moved(a, move), moved(b, move))
  prove kinds_of(next_a.seen_from(move.from), wanted)
    == kinds_of(next_b.seen_from(move.from), wanted)
  prove kinds_of(next_a.seen_from(move.to), wanted) == kinds_of(next_b.seen_from(move.to), wanted)
  alike_from_ends(next_a, next_b, wanted, move.from)
  alike_from_ends(next_a, next_b, wanted, move.to)
}

proof fn alike_in_turn(a: Yard, b: Yard, c: Yard, wanted: Int) {
  require are_alike(a, b, wanted), are_alike(b, c, wanted)
  claim are_alike(a, c, wanted)
}

proof fn replay_stays_among(yards: [Yard], start: Yard, moves: [Move], after: Yard, wanted: Int) {
  require is_among(yards, start, wanted), leads_to(start, moves, after)
  require every yard in yards { leads_only_to(yard, yards, wanted) }
  claim is_among(yards, after, wanted)

  last = moves.last() else return
  before = part_way(start, moves, moves.size - 1)
  replay_stays_among(yards, start, moves[..moves.size - 1], before, wanted)
  like_before = yards.first_where(yard => are_alike(yard, before, wanted)) else return
  alike_yards_move_alike(like_before, before, wanted, last)
  next = moved(like_before, last)
  prove is_among(yards, next, wanted)
  like_next = yards.first_where(yard => are_alike(yard, next, wanted)) else return
  alike_in_turn(like_next, next, after, wanted)
}

// If no move leads out of some positions, and the car is buried in each, it can't be dug out.
pub proof fn buried_in_every_position(
  yards: [Yard],
  start: Yard,
  wanted: Int,
  to: TrackEnd,
  moves: [Move],
) {
  require is_among(yards, start, wanted)
  require every yard in yards {
    leads_only_to(yard, yards, wanted) and not yard.has_first(wanted, to)
  }

  claim not digs_out(start, moves, wanted, to)

  after = replayed(start, moves) else return
  replay_stays_among(yards, start, moves, after, wanted)
  like_after = yards.first_where(yard => are_alike(yard, after, wanted)) else return
  if after.has_track(to.track) { alike_from_end(like_after, after, wanted, to) }
}
