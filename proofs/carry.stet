// Why a string can make each move of a way that's clear, and disturbs no other car.

part of way

// Says that `now` is `yard` with the `count` cars nearest to `start` set down at `at`, either way
// round.
spec fn carries(yard: Yard, start: TrackEnd, count: Int, at: TrackEnd, now: Yard) -> Bool {
  if count <= 0 or not yard.can_pull(start, count) { return false }
  string = yard.seen_from(start)[..count]
  rest = left_behind(yard, start, count, at)
  now.has_links_of(yard)
    and yard.has_track(at.track)
    and (now.seen_from(at) == string + rest or now.seen_from(at) == string.reversed() + rest)
    and every other: TrackEnd {
      other.track == at.track or now.seen_from(other) == left_behind(yard, start, count, other)
    }
}

proof fn string_can_cross(
  yard: Yard,
  start: TrackEnd,
  count: Int,
  from: TrackEnd,
  to: TrackEnd,
  now: Yard,
) {
  require carries(yard, start, count, from, now)
  require from == to or (from.track == to.track and yard.seen_from(from).is_empty())
  claim carries(yard, start, count, to, now)
}

proof fn string_leaves_room(
  yard: Yard,
  start: TrackEnd,
  count: Int,
  at: TrackEnd,
  now: Yard,
  other: TrackEnd,
) {
  require carries(yard, start, count, at, now), yard.has_track(other.track)

  spec length = yard.seen_from(start)[..count].sum(car => car.length)
  claim now.tracks[other.track].room
    == yard.tracks[other.track].room
      + (if other.track == start.track { length } else { 0 })
      - (if other.track == at.track { length } else { 0 })

  cars = yard.seen_from(start)
  end = if other.track == at.track { at } else { other }
  prove cars == cars[..count] + cars[count..]
  if end.track == start.track and end != start {
    prove left_behind(yard, start, count, end) == cars[count..].reversed()
  }

  prove left_behind(yard, start, count, end).sum(car => car.length)
    == yard.tracks[end.track].cars.sum(car => car.length)
      - (if end.track == start.track { length } else { 0 })
  prove now.seen_from(end).sum(car => car.length)
    == now.tracks[end.track].cars.sum(car => car.length)
}

proof fn string_can_move(yard: Yard, start: TrackEnd, move: Move, now: Yard) {
  require carries(yard, start, move.count, move.from, now), yard.has_link(move.from, move.to)
  require move.to.track == start.track
    or yard.seen_from(start)[..move.count].sum(car => car.length) <= yard.tracks[move.to.track].room
  claim now.allows(move) and carries(yard, start, move.count, move.to, moved(now, move))

  string = yard.seen_from(start)[..move.count]
  cut = now.seen_from(move.from)[..move.count]
  prove cut == string or cut == string.reversed()
  reversed_twice(string)
  string_leaves_room(yard, start, move.count, move.from, now, move.to)
  prove now.can_pull(move.from, move.count)
  prove now.allows(move)

  after = moved(now, move)
  far_end = move.from.far_end()
  prove after.seen_from(move.from) == left_behind(yard, start, move.count, move.from)
  prove after.seen_from(far_end) == after.seen_from(move.from).reversed()
  prove left_behind(yard, start, move.count, far_end)
    == left_behind(yard, start, move.count, move.from).reversed()
  prove every other: TrackEnd {
    other.track == move.to.track
      or after.seen_from(other) == left_behind(yard, start, move.count, other)
  } by {
    cases other.track == move.from.track
  }
}

proof fn string_reaches_stop(yard: Yard, way: Way, count: Int, stop: Int) {
  require way.is_clear(yard, count), 0 <= stop <= way.moves.size
  claim replayed(yard, way.moves[..stop]) is some(now)
    and carries(yard, way.start, count, way.departure(stop), now)

  if stop == 0 { return }

  string_reaches_stop(yard, way, count, stop - 1)
  before = replayed(yard, way.moves[..stop - 1]) else return
  move = way.moves[stop - 1]
  string_can_move(yard, way.start, move, before)
  string_can_cross(
    yard,
    way.start,
    count,
    way.arrival(stop),
    way.departure(stop),
    moved(before, move),
  )
}

pub proof fn stays_behind(cars: [Car], car: Car, length: Int, more: [Car]) {
  require stands_behind(cars, car, length), cars.is_prefix_of(more)
  claim stands_behind(more, car, length)
}

// Taking no more cars than are needed to clear `length` never takes the car behind them.
pub proof fn comes_forward(cars: [Car], car: Car, length: Int, count: Int) {
  require stands_behind(cars, car, length), every each in cars { each.length > 0 }
  require 0 < count <= cars.size, cars[..count - 1].sum(each => each.length) < length

  spec taken = cars[..count].sum(each => each.length)
  claim stands_behind(cars[count..], car, length - taken)
}
