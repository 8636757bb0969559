// A yard's tracks and cars, and the only operations that change them.

must not panic

part refusals, proofs/left_alone, proofs/replay

import ./track { Car, End, OpenEnds, Track, copies, has_no_repairs, length_of }

// One end of a track. Tracks are numbered from 0, in the order that they were added.
pub data TrackEnd { track: Int, end: End }

pub fn TrackEnd.far_end(self) -> TrackEnd { TrackEnd { ..self, end: @end.opposite() } }

// Takes the `count` cars nearest to `from`, as one coupled string, and shoves them in at `to`. The
// first car out goes in deepest, so the string's order from west to east is reversed if both ends
// are west or both are east.
pub data Move { from: TrackEnd, to: TrackEnd, count: Int }

pub fn opposite(move: Move) -> Move { Move { from: move.to, to: move.from, count: move.count } }

// Why a request was refused. A case's number is a track's, unless its name speaks of a car.
pub type Refusal =
  | bad_length
  | bad_count
  | no_such_track(Int)
  | no_such_car(Int)
  | duplicate_car(Int)
  | closed_end(TrackEnd)
  | same_track(Int)
  | not_connected
  | too_few_cars(Int)
  | car_under_repair(Int)
  | overfills(Int)

// The first move of a list that couldn't be made, counting from 0.
pub data BadMove { index: Int, reason: Refusal }

// Where a car stands. The westernmost car of a track has the index 0.
pub data Position { track: Int, index: Int }

// A yard's tracks, the connections between them, and the order of the cars on each. Only `connect`
// changes the connections.
pub type Yard {
  pub readonly tracks: List<Track>,
  // Each connection is here twice, once for each direction.
  pub readonly connections: Set<(TrackEnd, TrackEnd)>,
  // The cars that were added and haven't been removed.
  car_ids: Set<Int>,
}
  // **Every car is on exactly one track,** and only once there.
  claim every id: Int { places_of(@tracks, id) == Int(@car_ids.has(id)) }
  // A connection joins open ends of two tracks, and can be used in both directions.
  claim every pair in @connections {
    is_open_end(@tracks, pair.0)
      and pair.0.track != pair.1.track
      and @connections.has((pair.1, pair.0))
  }

spec fn places_of(tracks: [Track], id: Int) -> Int { tracks.sum(track => copies(track.cars, id)) }

export fn Yard.new() -> Yard {
  claim result.tracks.is_empty() and result.connections.is_empty()

  Yard { tracks: [], connections: Set(), car_ids: Set() }
}

// Adds an empty track, and returns its number. Use any unit of length, but the same for the cars.
export fn Yard.add_track(edit self, length: Int, open_ends: OpenEnds) -> Int fails Refusal {
  claim fails == (length <= 0)
  claim if fails reason { reason == :bad_length }
  claim if fails { identical(self, old self) }
  claim identical(@connections, old @connections)
  claim if succeeds {
    result == (old @tracks).size and @tracks == old @tracks + [Track.new(length, open_ends)]
  }

  if length <= 0 { fail :bad_length }
  @tracks.push(Track.new(length, open_ends))
  @tracks.size - 1
}

// Joins open ends of two tracks, in both directions. An end may have many connections, as a lead
// does. No car can stand on a connection, so give a lead or a turning loop a track of its own.
export fn Yard.connect(edit self, a: TrackEnd, b: TrackEnd) fails Refusal {
  claim succeeds == (@is_open(a) and @is_open(b) and a.track != b.track)
  claim if fails reason { (old self).is_fault_of_ends(reason, a, b) }
  claim if fails { identical(self, old self) }
  claim @tracks == old @tracks
  claim if succeeds {
    every pair: (TrackEnd, TrackEnd) {
      @connections.has(pair) == ((old @connections).has(pair) or pair == (a, b) or pair == (b, a))
    }
  }

  @check_ends(a, b)
  @connections.add((a, b))
  @connections.add((b, a))
}

// Brings a car into the yard at an open end, where it then stands first. Unlike a move, this may
// put it on a track that holds a car under repair.
export fn Yard.add_car(edit self, at: TrackEnd, car: Car) fails Refusal {
  claim succeeds
    == old (@is_open(at) and not @car_ids.has(car.id) and 0 < car.length <= @tracks[at.track].room)
  claim if fails reason { (old self).is_fault_of_arrival(reason, at, car) }
  claim if fails { identical(self, old self) }
  claim identical(@connections, old @connections)
  claim if succeeds {
    @seen_from(at) == [car] + (old self).seen_from(at) and @differs_only_on(old self, at, at)
  }

  @check_open(at)
  if car.length <= 0 { fail :bad_length }
  if @car_ids.has(car.id) { fail :duplicate_car(car.id) }
  if car.length > @tracks[at.track].room { fail :overfills(at.track) }

  @tracks[at.track].shove(at.end, [car])
  @car_ids.add(car.id)
}

// Takes the car that stands first at an open end out of the yard, and returns it.
export fn Yard.remove_car(edit self, at: TrackEnd) -> Car fails Refusal {
  claim succeeds == (old self).can_pull(at, 1)
  claim if fails reason { (old self).is_fault_of_pull(reason, at, 1) }
  claim if fails { identical(self, old self) }
  claim identical(@connections, old @connections)
  claim if succeeds {
    [result] + @seen_from(at) == (old self).seen_from(at) and @differs_only_on(old self, at, at)
  }

  claim if succeeds { not result.is_under_repair }

  @check_pull(at, 1)
  car = @tracks[at.track].pull(at.end, 1)[0]
  _ = @car_ids.swap_remove(car.id)
  car
}

// Makes one move, or refuses it and changes nothing. No move takes a car under repair, or sets cars
// on a track that holds one.
export fn Yard.make_move(edit self, move: Move) fails Refusal {
  spec before = old self
  spec from = move.from
  spec to = move.to

  claim succeeds == before.allows(move)
  claim if fails reason { before.is_fault_of_move(reason, move) }
  claim if fails { identical(self, before) }
  claim if succeeds {
    @follows(before, move) and identical(self, moved(before, move))
  }

  claim identical(@connections, old @connections)

  // **No car is lost.**
  claim identical(@car_ids, before.car_ids)

  // **Cars never pass through each other.** Take the two tracks as one line, from the far end of
  // the first to the far end of the second. Its cars are in the same order as they were.
  claim if succeeds {
    @seen_from(from).reversed() + @seen_from(to)
      == before.seen_from(from).reversed() + before.seen_from(to)
  }

  // **A car under repair stays.**
  claim @keeps_repairs_of(before)

  // **No car is shoved against it.**
  claim @spares_repairs_of(before)

  @check_move(move)
  @shift(move)
  proof move_has_one_outcome(before, move, self)
}

// Makes the yard what it was before its last move. That's for a draft, and isn't itself a move,
// since no move could return cars to a track under repair.
pub fn Yard.take_back(edit self, move: Move, before: ProofOnly<Yard>) {
  proved require before.allows(move) and identical(self, moved(before, move))
  claim identical(self, before)

  @shift(opposite(move))
  proof same_cars_make_same_yard(self, before)
}

fn Yard.shift(edit self, move: Move) {
  proved require @has_room_for(move)
  claim @follows(old self, move) and identical(@car_ids, old @car_ids)

  cut = @tracks[move.from.track].pull(move.from.end, move.count)
  @tracks[move.to.track].shove(move.to.end, cut)
}

// Refuses a move if `make_move` would, without making it.
export fn Yard.check_move(self, move: Move) fails Refusal {
  claim succeeds == @allows(move)
  claim if fails reason { @is_fault_of_move(reason, move) }

  @check_ends(move.from, move.to)
  if not @connections.has((move.from, move.to)) { fail :not_connected }
  if move.count <= 0 { fail :bad_count }
  @check_pull(move.from, move.count)

  target = @tracks[move.to.track]
  if target.repairs > 0 and target.cars.first_where(car => car.is_under_repair) is some(car) {
    fail :car_under_repair(car.id)
  }

  cut = @tracks[move.from.track].nearest(move.from.end, move.count)
  if length_of(cut) > target.room { fail :overfills(move.to.track) }
}

// Tries a draft list of moves on a copy of the yard, and returns that copy.
export fn Yard.try_moves(self, moves: [Move]) -> Yard fails BadMove {
  claim succeeds == (replayed(self, moves) is not none)
  claim if fails bad { @is_fault_of_list(bad, moves) }
  claim if succeeds { identical(replayed(self, moves), some(result)) }
  claim if succeeds {
    identical(result.car_ids, @car_ids) and result.keeps_repairs_of(self)
  }

  claim if succeeds {
    result.spares_repairs_of(self) and keeps_off_repairs(moves, self)
  }

  claim if succeeds { result.has_layout_of(self) }

  var draft = copy self
  for index, move in moves {
    invariant identical(replayed(self, moves[..index]), some(draft))

    draft.make_move(move) catch reason { fail BadMove { index, reason } }
  }

  proof replay_keeps_layout(self, moves, draft)
  draft
}

// Makes all of the moves in order, or none of them.
export fn Yard.make_moves(edit self, moves: [Move]) fails BadMove {
  claim succeeds == (replayed(old self, moves) is not none)
  claim if fails bad { (old self).is_fault_of_list(bad, moves) }
  claim if succeeds { identical(replayed(old self, moves), some(self)) }
  claim if fails { identical(self, old self) }
  claim identical(@connections, old @connections)
  claim identical(@car_ids, old @car_ids) and @keeps_repairs_of(old self)
  claim @spares_repairs_of(old self)
  claim if succeeds { keeps_off_repairs(moves, old self) }
  claim @has_layout_of(old self)

  self = @try_moves(moves)
}

export fn Yard.track_count(self) -> Int { @tracks.size }

// Returns a track's cars from west to east. They're borrowed, until the yard next changes.
export fn Yard.cars_on(self, track: Int) -> [Car] fails Refusal {
  claim succeeds == (0 <= track < @tracks.size)
  claim if fails reason { reason == :no_such_track(track) }
  claim if succeeds { result == @tracks[track].cars }

  (@tracks.get(track) else fail :no_such_track(track)).cars
}

// Returns how much of a track's length is free.
export fn Yard.room_on(self, track: Int) -> Int fails Refusal {
  claim succeeds == (0 <= track < @tracks.size)
  claim if fails reason { reason == :no_such_track(track) }
  claim if succeeds {
    result == @tracks[track].length - @tracks[track].cars.sum(car => car.length)
  }

  (@tracks.get(track) else fail :no_such_track(track)).room
}

export fn Yard.locate(self, car: Int) -> Position fails Refusal {
  claim succeeds == @car_ids.has(car)
  claim if fails reason { reason == :no_such_car(car) }
  claim if succeeds {
    0 <= result.track < @tracks.size
      and 0 <= result.index < @tracks[result.track].cars.size
      and @tracks[result.track].cars[result.index].id == car
  }

  for number, track in @tracks {
    if track.cars.find_where(each => each.id == car) is some(index) {
      return Position { track: number, index }
    }
  }

  fail :no_such_car(car)
}

// Returns the cars that stand between a car and one end of its track, outermost first. Refuses if
// that end is closed, or if one of them is under repair.
export fn Yard.cars_to_pull(self, car: Int, end: End) -> List<Car> fails Refusal {
  claim if not @car_ids.has(car) { fails :no_such_car(id) and id == car }
  claim if @locate(car) returns at {
    way_in = TrackEnd { track: at.track, end }
    cars = @tracks[at.track].cars
    ahead = if end is :west { cars[..at.index] } else { cars[at.index + 1..] }
    succeeds == (@is_open(way_in) and every each in ahead { not each.is_under_repair })
  }

  claim if fails reason and @locate(car) returns at {
    count = if end is :west { at.index } else { @tracks[at.track].cars.size - 1 - at.index }
    @is_fault_of_pull(reason, TrackEnd { track: at.track, end }, count)
  }

  // With these cars gone, the chosen car would stand first.
  claim if succeeds and @locate(car) returns at {
    cars = @seen_from(TrackEnd { track: at.track, end })
    result.size < cars.size and result == cars[..result.size] and cars[result.size].id == car
  }

  at = @locate(car)
  track = @tracks[at.track]
  count = if end is :west { at.index } else { track.cars.size - 1 - at.index }
  @check_pull(TrackEnd { track: at.track, end }, count)

  cars = track.nearest(end, count)
  if end is :west { copy cars } else { cars.reversed() }
}

// Marks a car as under repair, or clears the mark.
export fn Yard.set_under_repair(edit self, car: Int, is_under_repair: Bool) fails Refusal {
  claim succeeds == (old @car_ids).has(car)
  claim if fails reason { reason == :no_such_car(car) }
  claim if fails { identical(self, old self) }
  claim identical(@connections, old @connections)
  claim @tracks.size == (old @tracks).size
  claim every number, track in @tracks {
    track.cars == (old @tracks)[number].cars.map(each => {
      if each.id == car { Car { ..each, is_under_repair } } else { each }
    })
  }

  claim @has_layout_of(old self)

  at = @locate(car)

  // No other car has this id.
  prove every number, track in @tracks {
    every index, each in track.cars { each.id != car or (number == at.track and index == at.index) }
  } by {
    has_one_place(self, at, Position { track: number, index })
  }

  @tracks[at.track].set_under_repair(at.index, is_under_repair)
}

// Replaces a car's length, even if it's buried or under repair. Refuses with `overfills` if the
// cars on its track would then be longer than the track.
export fn Yard.correct_car_length(edit self, car: Int, length: Int) fails Refusal {
  claim succeeds
    == old (@car_ids.has(car)
      and length > 0
      and every track in @tracks { would_fit(track, car, length) })
  claim if fails reason { (old self).is_fault_of_car_length(reason, car, length) }
  claim if fails { identical(self, old self) }
  claim identical(@connections, old @connections)
  claim @has_layout_of(old self)

  // **That one length changes, and nothing else.**
  claim if succeeds {
    every number, track in @tracks {
      track.cars == (old @tracks)[number].cars.map(each => {
        if each.id == car { Car { ..each, length } } else { each }
      })
    }
  }

  if length <= 0 { fail :bad_length }
  at = @locate(car)

  // No other car has this id.
  prove every number, track in @tracks {
    every index, each in track.cars { each.id != car or (number == at.track and index == at.index) }
  } by {
    has_one_place(self, at, Position { track: number, index })
  }

  edit home = @tracks[at.track]
  if length - home.cars[at.index].length > home.room { fail :overfills(at.track) }
  home.correct_car_length(at.index, length)
}

// Replaces a track's length, even if it has cars on it. Refuses with `overfills` if those would
// then be longer than the track.
export fn Yard.correct_track_length(edit self, track: Int, length: Int) fails Refusal {
  claim succeeds
    == old (@has_track(track)
      and length > 0
      and @tracks[track].cars.sum(car => car.length) <= length)
  claim if fails reason { (old self).is_fault_of_track_length(reason, track, length) }
  claim if fails { identical(self, old self) }
  claim identical(@connections, old @connections)
  claim @tracks.size == (old @tracks).size

  // **That one length changes, and nothing else.**
  claim if succeeds {
    every number, before in old @tracks {
      @tracks[number].length == (if number == track { length } else { before.length })
        and @tracks[number].open_ends == before.open_ends
        and @tracks[number].cars == before.cars
    }
  }

  if length <= 0 { fail :bad_length }
  edit target = @tracks.get(track) else fail :no_such_track(track)
  if length < target.length - target.room { fail :overfills(track) }
  target.correct_length(length)
}

// Returns a copy for a planner, in which no move can be from or to any of these tracks.
pub fn Yard.leaving_alone(self, tracks: [Int]) -> Yard fails Refusal {
  claim succeeds == every track in tracks { @has_track(track) }
  claim if fails reason {
    reason is :no_such_track(track) and tracks.has(track) and not @has_track(track)
  }

  claim if succeeds { result.leaves_alone(self, tracks) }

  if tracks.first_where(track => @tracks.get(track) is none) is some(track) {
    fail :no_such_track(track)
  }

  is_alone = Set.of(tracks)
  var connections = copy @connections
  connections.retain(((from, to)) => not is_alone.has(from.track) and not is_alone.has(to.track))
  Yard { ..self, connections }
}

// Says whether a car stands first at an open end.
pub fn Yard.is_first(self, car: Int, at: TrackEnd) -> Bool {
  claim result == @has_first(car, at)

  @check_open(at) catch _ { return false }
  @tracks[at.track].first_at(at.end)?.id == car
}

// Returns the ids of the `count` cars nearest to an open end, outermost first. Returns none if it
// has too few.
pub fn Yard.first_ids(self, at: TrackEnd, count: Size) -> List<Int>? {
  claim (result is not none) == (@is_open(at) and count <= @seen_from(at).size)
  claim if result is some(ids) { ids.size == count and @has_in_front(ids, at) }

  @check_open(at) catch _ { return none }
  track = @tracks[at.track]
  if count > track.cars.size { return none }
  List.filled_by(count, depth => track.car_at(at.end, depth).id)
}

pub fn Yard.check_open(self, at: TrackEnd) fails Refusal {
  claim succeeds == @is_open(at)
  claim if fails reason { @is_fault_of_end(reason, at) }

  track = @tracks.get(at.track) else fail :no_such_track(at.track)
  if not track.is_open(at.end) { fail :closed_end(at) }
}

fn Yard.check_ends(self, a: TrackEnd, b: TrackEnd) fails Refusal {
  claim succeeds == (@is_open(a) and @is_open(b) and a.track != b.track)
  claim if fails reason { @is_fault_of_ends(reason, a, b) }

  @check_open(a)
  @check_open(b)

  // With no length for such a loop, nothing would stop a long string from meeting its own tail.
  if a.track == b.track { fail :same_track(a.track) }
}

fn Yard.check_pull(self, from: TrackEnd, count: Int) fails Refusal {
  require count >= 0
  claim succeeds == @can_pull(from, count)
  claim if fails reason { @is_fault_of_pull(reason, from, count) }

  @check_open(from)
  track = @tracks[from.track]
  if count > track.cars.size { fail :too_few_cars(from.track) }
  if track.nearest(from.end, count).first_where(car => car.is_under_repair) is some(car) {
    fail :car_under_repair(car.id)
  }
}

pub spec fn Yard.has_track(self, track: Int) -> Bool { 0 <= track < @tracks.size }

pub spec fn Yard.has_car(self, id: Int) -> Bool { @car_ids.has(id) }

pub spec fn Yard.has_cars_of(self, other: Yard) -> Bool { identical(@car_ids, other.car_ids) }

pub spec fn Yard.is_open(self, at: TrackEnd) -> Bool { is_open_end(@tracks, at) }

spec fn is_open_end(tracks: [Track], at: TrackEnd) -> Bool {
  if not 0 <= at.track < tracks.size { return false }
  open_ends = tracks[at.track].open_ends
  open_ends == :both or (open_ends == :west) == (at.end == :west)
}

// Says that a track would still hold its cars, if any that has this id had this length.
spec fn would_fit(track: Track, id: Int, length: Int) -> Bool {
  every car in track.cars {
    car.id != id or track.cars.sum(each => each.length) - car.length + length <= track.length
  }
}

pub spec fn Yard.seen_from(self, at: TrackEnd) -> [Car] {
  if @has_track(at.track) { @tracks[at.track].seen_from(at.end) } else { [] }
}

pub spec fn Yard.has_first(self, car: Int, at: TrackEnd) -> Bool {
  @is_open(at) and @seen_from(at).size > 0 and @seen_from(at)[0].id == car
}

// Says that these cars are the first at an open end, in this order.
pub spec fn Yard.has_in_front(self, ids: [Int], at: TrackEnd) -> Bool {
  cars = @seen_from(at)
  @is_open(at) and ids.size <= cars.size and every depth, id in ids { cars[depth].id == id }
}

pub spec fn Yard.can_pull(self, from: TrackEnd, count: Int) -> Bool {
  cars = @seen_from(from)
  @is_open(from) and 0 <= count <= cars.size and every i in 0..count { not cars[i].is_under_repair }
}

// Says that there's a connection, and that no car under repair keeps moves off the track at `to`.
pub spec fn Yard.has_link(self, from: TrackEnd, to: TrackEnd) -> Bool {
  @connections.has((from, to)) and @has_track(to.track) and @tracks[to.track].repairs == 0
}

pub spec fn Yard.allows(self, move: Move) -> Bool {
  @has_link(move.from, move.to) and @has_room_for(move)
}

// Says that the move's cars can leave their track, and fit on another.
spec fn Yard.has_room_for(self, move: Move) -> Bool {
  move.count > 0
    and @can_pull(move.from, move.count)
    and @is_open(move.to)
    and move.from.track != move.to.track
    and @seen_from(move.from)[..move.count].sum(car => car.length) <= @tracks[move.to.track].room
}

// Says that this is the yard that `move` makes of `before`.
pub spec fn Yard.follows(self, before: Yard, move: Move) -> Bool {
  cars = before.seen_from(move.from)
  0 <= move.count <= cars.size
    and @seen_from(move.from) == cars[move.count..]
    and @seen_from(move.to) == cars[..move.count].reversed() + before.seen_from(move.to)
    and @differs_only_on(before, move.from, move.to)
}

// The yard after each move in turn, or none if one of them isn't allowed.
pub spec fn replayed(yard: Yard, moves: [Move]) -> Yard? {
  last = moves.last() else return yard
  before = try replayed(yard, moves[..moves.size - 1])
  if before.allows(last) { moved(before, last) } else { none }
}

// Says that `moves` can be carried out in `before`, and make `after` of it.
pub spec fn leads_to(before: Yard, moves: [Move], after: Yard) -> Bool {
  identical(replayed(before, moves), some(after))
}

// Says that `moves` can be carried out, and then leave `car` first at the open end `to`.
pub spec fn digs_out(yard: Yard, moves: [Move], car: Int, to: TrackEnd) -> Bool {
  replayed(yard, moves) is some(after) and after.has_first(car, to)
}

// The yard that an allowed move makes.
pub spec fn moved(yard: Yard, move: Move) -> Yard {
  opaque

  require yard.allows(move)
  claim result.follows(yard, move) and identical(result.car_ids, yard.car_ids)
  claim result.has_links_of(yard)

  Move { from, to, count } = move
  cars = yard.seen_from(from)
  proof track_size_is_bounded(yard, from.track)
  proof track_size_is_bounded(yard, to.track)
  source = yard.tracks[from.track].holding(from.end, cars[count..])
  target = yard.tracks[to.track].holding(to.end, cars[..count].reversed() + yard.seen_from(to))
  prove cars == cars[..count] + cars[count..]
  prove has_no_repairs(cars[..count]) and has_no_repairs(cars[..count].reversed())
  prove source.repairs == yard.tracks[from.track].repairs and target.repairs == 0
  tracks = yard.tracks.with_item_at(from.track, source).with_item_at(to.track, target)
  prove every id: Int { places_of(tracks, id) == places_of(yard.tracks, id) } by {
    prove copies(yard.tracks[from.track].cars, id) == copies(cars, id)
    prove copies(cars, id) == copies(cars[..count], id) + copies(source.cars, id)
    prove copies(yard.tracks[to.track].cars, id) == copies(yard.seen_from(to), id)
    prove copies(target.cars, id) == copies(cars[..count], id) + copies(yard.seen_from(to), id)
  }

  Yard { ..yard, tracks }
}

// Says that each car that was under repair is still on the same track.
pub spec fn Yard.keeps_repairs_of(self, before: Yard) -> Bool {
  @tracks.size == before.tracks.size and every number, track in before.tracks {
    every car in track.cars { not car.is_under_repair or @tracks[number].cars.has(car) }
  }
}

// Says that no car has come onto a track that held a car under repair.
pub spec fn Yard.spares_repairs_of(self, before: Yard) -> Bool {
  @tracks.size == before.tracks.size and every number, track in before.tracks {
    has_no_repairs(track.cars) or every car in @tracks[number].cars { track.cars.has(car) }
  }
}

// Says that none of the moves goes to a track that holds a car under repair, even in passing.
pub spec fn keeps_off_repairs(moves: [Move], yard: Yard) -> Bool {
  every move in moves {
    yard.has_track(move.to.track) and has_no_repairs(yard.tracks[move.to.track].cars)
  }
}

// Says that none of the moves is from or to one of these tracks.
pub spec fn keeps_off(moves: [Move], tracks: [Int]) -> Bool {
  every move in moves {
    not tracks.has(move.from.track) and not tracks.has(move.to.track)
  }
}

// Says that this is the `whole` yard, but with no connections to these tracks.
pub spec fn Yard.leaves_alone(self, whole: Yard, tracks: [Int]) -> Bool {
  @tracks == whole.tracks and @has_cars_of(whole) and every pair: (TrackEnd, TrackEnd) {
    @connections.has(pair)
      == (whole.connections.has(pair)
        and not tracks.has(pair.0.track)
        and not tracks.has(pair.1.track))
  }
}

// Says that the tracks are as they were, apart from the cars on those of `a` and `b`.
spec fn Yard.differs_only_on(self, before: Yard, a: TrackEnd, b: TrackEnd) -> Bool {
  @has_layout_of(before) and every number, track in @tracks {
    number == a.track or number == b.track or track == before.tracks[number]
  }
}

// Says that the two yards have the same connections, and tracks of the same lengths and open ends.
pub spec fn Yard.has_layout_of(self, other: Yard) -> Bool {
  identical(@connections, other.connections)
    and @tracks.size == other.tracks.size
    and every number, track in @tracks {
      track.length == other.tracks[number].length
        and track.open_ends == other.tracks[number].open_ends
    }
}

// Says that the two yards also have repairs on the same tracks, which no move can change.
pub spec fn Yard.has_links_of(self, other: Yard) -> Bool {
  @has_layout_of(other)
    and every number, track in @tracks { track.repairs == other.tracks[number].repairs }
}
