// Why a search loses nothing by visiting only one of the yards that are in the same position.

part of positions

spec fn kinds_of(cars: [Car], request: Request) -> [Kind] {
  cars.map(car => Kind {
    length: car.length,
    is_under_repair: car.is_under_repair,
    block: request.block_of(car.id),
  })
}

spec fn kinds_on(yard: Yard, track: Int, request: Request) -> [Kind] {
  if yard.has_track(track) { kinds_of(yard.tracks[track].cars, request) } else { [] }
}

spec fn Difference.turns(self, before: [Kind], now: [Kind]) -> Bool {
  0 <= @same_at_west <= before.size
    and 0 <= @same_at_east <= before.size
    and now == before[..@same_at_west] + @middle + before[before.size - @same_at_east..]
}

spec fn Difference.is_between(self, start: Yard, now: Yard, request: Request) -> Bool {
  @turns(kinds_on(start, @track, request), kinds_on(now, @track, request))
}

spec fn is_covered(
  position: [Difference],
  start: Yard,
  now: Yard,
  request: Request,
  track: Int,
) -> Bool {
  kinds_on(now, track, request) == kinds_on(start, track, request)
    or any each in position { each.track == track }
}

// Says that `position` has all the ways in which `now` differs from `start`.
pub spec fn describes(position: [Difference], start: Yard, now: Yard, request: Request) -> Bool {
  opaque
  now.has_layout_of(start)
    and (every each in position { each.is_between(start, now, request) })
    and every track in 0..start.tracks.size { is_covered(position, start, now, request, track) }
}

pub spec fn are_alike(a: Yard, b: Yard, request: Request) -> Bool {
  opaque
  a.has_layout_of(b) and every track in 0..a.tracks.size {
    kinds_on(a, track, request) == kinds_on(b, track, request)
  }
}

pub spec fn is_among(yards: [Yard], yard: Yard, request: Request) -> Bool {
  any each in yards { are_alike(each, yard, request) }
}

// Says that every move from `yard` leads to the position of one of `yards`.
pub spec fn leads_only_to(yard: Yard, yards: [Yard], request: Request) -> Bool {
  every move: Move {
    if yard.allows(move) { is_among(yards, moved(yard, move), request) }
  }
}

proof fn other_tracks_stay(start: Yard, moves: [Move], after: Yard) {
  require leads_to(start, moves, after)
  claim after.tracks.size == start.tracks.size and every number, track in start.tracks {
    after.tracks[number].cars == track.cars
      or any move in moves { move.from.track == number or move.to.track == number }
  }

  if moves.size > 0 {
    other_tracks_stay(start, moves[..moves.size - 1], part_way(start, moves, moves.size - 1))
  }
}

pub proof fn described_alike(
  position: [Difference],
  start: Yard,
  a: Yard,
  b: Yard,
  request: Request,
) {
  require describes(position, start, a, request), describes(position, start, b, request)
  claim are_alike(a, b, request)
}

proof fn alike_from_end(a: Yard, b: Yard, request: Request, at: TrackEnd) {
  require are_alike(a, b, request), a.has_track(at.track)
  claim a.has_layout_of(b)
    and kinds_of(a.seen_from(at), request) == kinds_of(b.seen_from(at), request)
  claim a.tracks[at.track].room == b.tracks[at.track].room
  claim a.tracks[at.track].repairs == b.tracks[at.track].repairs

  kinds_match(a.tracks[at.track].cars, b.tracks[at.track].cars, request)
}

proof fn kinds_match(a: [Car], b: [Car], request: Request) {
  require kinds_of(a, request) == kinds_of(b, request)
  claim a.size == b.size and every index, car in a {
    car.length == b[index].length
      and car.is_under_repair == b[index].is_under_repair
      and request.block_of(car.id) == request.block_of(b[index].id)
  }

  claim every count in 0..=a.size {
    a[..count].sum(car => car.length) == b[..count].sum(car => car.length)
  }

  claim a.sum(car => car.length) == b.sum(car => car.length)
  claim a.count(car => car.is_under_repair) == b.count(car => car.is_under_repair)
}

proof fn alike_from_ends(a: Yard, b: Yard, request: Request, at: TrackEnd) {
  require kinds_of(a.seen_from(at), request) == kinds_of(b.seen_from(at), request),
    a.has_layout_of(b)
  claim kinds_on(a, at.track, request) == kinds_on(b, at.track, request)

  if a.has_track(at.track) and at.end is :east {
    prove kinds_on(a, at.track, request) == kinds_of(a.seen_from(at), request).reversed()
  }
}

proof fn alike_yards_move_alike(a: Yard, b: Yard, request: Request, move: Move) {
  require are_alike(a, b, request), b.allows(move)
  claim a.allows(move) and are_alike(moved(a, move), moved(b, move), request)

  unfold are_alike(a, b, request)
  alike_from_end(a, b, request, move.from)
  alike_from_end(a, b, request, move.to)
  kinds_match(a.seen_from(move.from), b.seen_from(move.from), request)
  kinds_match(a.seen_from(move.to), b.seen_from(move.to), request)
  prove a.can_pull(move.from, move.count)

  (next_a, next_b) = (moved(a, move), moved(b, move))
  prove kinds_of(next_a.seen_from(move.from), request)
    == kinds_of(next_b.seen_from(move.from), request)
  prove kinds_of(next_a.seen_from(move.to), request) == kinds_of(next_b.seen_from(move.to), request)
  alike_from_ends(next_a, next_b, request, move.from)
  alike_from_ends(next_a, next_b, request, move.to)
}

proof fn alike_in_turn(a: Yard, b: Yard, c: Yard, request: Request) {
  require are_alike(a, b, request), are_alike(b, c, request)
  claim are_alike(a, c, request)
}

proof fn replay_stays_among(
  yards: [Yard],
  start: Yard,
  moves: [Move],
  after: Yard,
  request: Request,
) {
  require is_among(yards, start, request), leads_to(start, moves, after)
  require every yard in yards { leads_only_to(yard, yards, request) }
  claim is_among(yards, after, request)

  last = moves.last() else return
  before = part_way(start, moves, moves.size - 1)
  replay_stays_among(yards, start, moves[..moves.size - 1], before, request)
  like_before = yards.first_where(yard => are_alike(yard, before, request)) else return
  alike_yards_move_alike(like_before, before, request, last)
  next = moved(like_before, last)
  prove is_among(yards, next, request)
  like_next = yards.first_where(yard => are_alike(yard, next, request)) else return
  alike_in_turn(like_next, next, after, request)
}

proof fn met_alike(a: Yard, b: Yard, request: Request) {
  require are_alike(a, b, request)
  claim if request.is_met_in(b) { request.is_met_in(a) }

  to = match request {
    :dig(goal) => goal.to
    :make_up(train) => train.to
  }

  if not b.has_track(to.track) { return }
  alike_from_end(a, b, request, to)
  kinds_match(a.seen_from(to), b.seen_from(to), request)
  if request is :make_up(train) {
    blocks_tell_all(train, a)
    blocks_tell_all(train, b)
  }
}

// If no move leads out of some positions, and the request isn't met in any, it can't be met.
pub proof fn unmet_in_every_position(yards: [Yard], start: Yard, request: Request, moves: [Move]) {
  require is_among(yards, start, request)
  require every yard in yards {
    leads_only_to(yard, yards, request) and not request.is_met_in(yard)
  }

  claim not request.is_met_by(start, moves)

  after = replayed(start, moves) else return
  replay_stays_among(yards, start, moves, after, request)
  like_after = yards.first_where(yard => are_alike(yard, after, request)) else return
  met_alike(like_after, after, request)
}
