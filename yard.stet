// A yard's tracks and cars, and the only operations that change them.

import ./track { Car, End, OpenEnds, Track }

// One end of a track. Tracks are numbered from 0, in the order that they were added.
pub data TrackEnd { track: Int, end: End }

// Why a request was refused. A case's number is a track's, unless its name speaks of a car.
pub type Refusal =
  | bad_length
  | no_such_track(Int)
  | no_such_car(Int)
  | duplicate_car(Int)
  | closed_end(TrackEnd)
  | too_few_cars(Int)
  | car_under_repair(Int)
  | overfills(Int)

// Where a car stands. The westernmost car of a track has the index 0.
pub data Position { track: Int, index: Int }

// `car_ids` has the cars that were added and haven't been removed.
pub type Yard { pub readonly tracks: List<Track>, car_ids: Set<Int> }
  // **Every car is on exactly one track,** and only once there.
  claim every id: Int { places_of(@tracks, id) == Int(@car_ids.has(id)) }

spec fn places_of(tracks: [Track], id: Int) -> Int {
  tracks.sum(track => track.cars.count(car => car.id == id))
}

export fn Yard.new() -> Yard {
  claim result.tracks.is_empty()

  Yard { tracks: [], car_ids: Set() }
}

// Adds an empty track, and returns its number. Use any unit of length, but the same for the cars.
export fn Yard.add_track(edit self, length: Int, open_ends: OpenEnds) -> Int fails Refusal {
  claim fails == (length <= 0)
  claim if fails { identical(self, old self) }
  claim if succeeds {
    result == (old @tracks).size and @tracks == old @tracks + [Track.new(length, open_ends)]
  }

  if length <= 0 { fail :bad_length }
  @tracks.push(Track.new(length, open_ends))
  @tracks.size - 1
}

// Brings a car into the yard at an open end, where it then stands first.
export fn Yard.add_car(edit self, at: TrackEnd, car: Car) fails Refusal {
  claim succeeds
    == old (@is_open(at) and not @car_ids.has(car.id) and 0 < car.length <= @tracks[at.track].room)
  claim if fails { identical(self, old self) }
  claim if succeeds {
    @seen_from(at) == [car] + (old self).seen_from(at) and @differs_only_on(old self, at, at)
  }

  @check_open(at)
  if car.length <= 0 { fail :bad_length }
  if @car_ids.has(car.id) { fail :duplicate_car(car.id) }
  if car.length > @tracks[at.track].room { fail :overfills(at.track) }

  @tracks[at.track].shove(at.end, [car])
  @car_ids.add(car.id)
}

// Takes the car that stands first at an open end out of the yard, and returns it.
export fn Yard.remove_car(edit self, at: TrackEnd) -> Car fails Refusal {
  claim succeeds == (old self).can_pull(at, 1)
  claim if fails { identical(self, old self) }
  claim if succeeds {
    [result] + @seen_from(at) == (old self).seen_from(at) and @differs_only_on(old self, at, at)
  }

  claim if succeeds { not result.is_under_repair }

  @check_pull(at, 1)
  car = @tracks[at.track].pull(at.end, 1)[0]
  _ = @car_ids.swap_remove(car.id)
  car
}

export fn Yard.track_count(self) -> Int { @tracks.size }

// Returns a track's cars from west to east. They're borrowed, until the yard next changes.
export fn Yard.cars_on(self, track: Int) -> [Car] fails Refusal {
  claim succeeds == (0 <= track < @tracks.size)
  claim if succeeds { result == @tracks[track].cars }

  (@tracks.get(track) else fail :no_such_track(track)).cars
}

// Returns how much of a track's length is free.
export fn Yard.room_on(self, track: Int) -> Int fails Refusal {
  claim succeeds == (0 <= track < @tracks.size)
  claim if succeeds {
    result == @tracks[track].length - @tracks[track].cars.sum(car => car.length)
  }

  (@tracks.get(track) else fail :no_such_track(track)).room
}

export fn Yard.locate(self, car: Int) -> Position fails Refusal {
  claim succeeds == @car_ids.has(car)
  claim if succeeds {
    0 <= result.track < @tracks.size
      and 0 <= result.index < @tracks[result.track].cars.size
      and @tracks[result.track].cars[result.index].id == car
  }

  for number, track in @tracks {
    if track.cars.find_where(each => each.id == car) is some(index) {
      return Position { track: number, index }
    }
  }

  fail :no_such_car(car)
}

// Marks a car as under repair, or clears the mark.
export fn Yard.set_under_repair(edit self, car: Int, is_under_repair: Bool) fails Refusal {
  claim succeeds == (old @car_ids).has(car)
  claim if fails { identical(self, old self) }
  claim @tracks.size == (old @tracks).size
  claim every number, track in @tracks {
    track.cars == (old @tracks)[number].cars.map(each => {
      if each.id == car { Car { ..each, is_under_repair } } else { each }
    })
  }

  at = @locate(car)
  @tracks[at.track].set_under_repair(at.index, is_under_repair)
}

pub fn Yard.check_open(self, at: TrackEnd) fails Refusal {
  claim succeeds == @is_open(at)

  track = @tracks.get(at.track) else fail :no_such_track(at.track)
  if not track.is_open(at.end) { fail :closed_end(at) }
}

fn Yard.check_pull(self, from: TrackEnd, count: Int) fails Refusal {
  require count > 0
  claim succeeds == @can_pull(from, count)

  @check_open(from)
  track = @tracks[from.track]
  if count > track.cars.size { fail :too_few_cars(from.track) }
  if track.nearest(from.end, count).first_where(car => car.is_under_repair) is some(car) {
    fail :car_under_repair(car.id)
  }
}

spec fn Yard.is_open(self, at: TrackEnd) -> Bool {
  if not 0 <= at.track < @tracks.size { return false }
  open_ends = @tracks[at.track].open_ends
  open_ends == :both or (open_ends == :west) == (at.end == :west)
}

spec fn Yard.seen_from(self, at: TrackEnd) -> [Car] {
  if 0 <= at.track < @tracks.size { @tracks[at.track].seen_from(at.end) } else { [] }
}

spec fn Yard.can_pull(self, from: TrackEnd, count: Int) -> Bool {
  cars = @seen_from(from)
  @is_open(from) and 1 <= count <= cars.size and every i in 0..count { not cars[i].is_under_repair }
}

// Says that the tracks are as they were, apart from the cars on those of `a` and `b`.
spec fn Yard.differs_only_on(self, before: Yard, a: TrackEnd, b: TrackEnd) -> Bool {
  @tracks.size == before.tracks.size and every number, track in @tracks {
    track.length == before.tracks[number].length
      and track.open_ends == before.tracks[number].open_ends
      and (number == a.track or number == b.track or track == before.tracks[number])
  }
}
