// One track, and the cars on it in order. Cars come and go only at its ends.

must not panic

// These are just names for a track's two ends, and needn't match the compass.
pub type End = west | east

pub fn End.opposite(self) -> End {
  if self is :west { :east } else { :west }
}

// The ends where cars can come and go. Any other end has a bumper.
pub type OpenEnds = west | east | both

// The caller chooses the id. The length is in the same unit as the tracks' lengths.
pub data Car { id: Int, length: Int, is_under_repair: Bool = false }

// The cars are listed from west to east, and `room` is the length that they leave free. `repairs`
// counts those that are under repair, so that a move needn't look at them all.
pub type Track {
  pub readonly length: Int,
  pub readonly open_ends: OpenEnds,
  pub readonly cars: List<Car>,
  pub readonly room: Int,
  pub readonly repairs: Int,
}
  claim every car in @cars { car.length > 0 }
  claim @room == @length - @cars.sum(car => car.length)
  claim @repairs == repairs_among(@cars)
  // **No track is overfilled.**
  claim @cars.sum(car => car.length) <= @length

pub fn Track.new(length: Int, open_ends: OpenEnds) -> Track {
  require length > 0
  claim result.length == length and result.open_ends == open_ends and result.cars.is_empty()

  Track { length, open_ends, cars: [], room: length, repairs: 0 }
}

pub fn Track.is_open(self, end: End) -> Bool {
  match @open_ends {
    :west => end is :west
    :east => end is :east
    :both => true
  }
}

// The cars as someone who walks in from `end` meets them.
pub spec fn Track.seen_from(self, end: End) -> [Car] {
  if end is :west { @cars } else { @cars.reversed() }
}

// The same track with other cars on it, which are listed as they're met from `end`.
pub spec fn Track.holding(self, end: End, cars: [Car]) -> Track {
  require cars.size <= max_list_size, every car in cars { car.length > 0 }
  require cars.sum(car => car.length) <= @length
  claim result.seen_from(end) == cars
  claim result.length == @length and result.open_ends == @open_ends
  claim result.repairs == repairs_among(cars)
  claim every id: Int { copies(result.cars, id) == copies(cars, id) }

  Track {
    ..self,
    cars: if end is :west { cars } else { cars.reversed() },
    room: @length - cars.sum(car => car.length),
    repairs: repairs_among(cars),
  }
}

const max_list_size = 1 << 48

// Returns the car that has `depth` others between it and `end`.
pub fn Track.car_at(self, end: End, depth: Int) -> Car {
  require 0 <= depth < @cars.size
  claim result == @seen_from(end)[depth]

  @cars[if end is :west { depth } else { @cars.size - 1 - depth }]
}

pub fn Track.first_at(self, end: End) -> Car? {
  claim result == @seen_from(end).first()

  if end is :west { @cars.first() } else { @cars.last() }
}

// Returns the `count` cars nearest to `end`, listed from west to east.
pub fn Track.nearest(self, end: End, count: Int) -> [Car] {
  require 0 <= count <= @cars.size
  claim result.sum(car => car.length) == @seen_from(end)[..count].sum(car => car.length)

  prove @cars.reversed()[..count] == @cars[@cars.size - count..].reversed()
  if end is :west { @cars[..count] } else { @cars[@cars.size - count..] }
}

// Counts the cars that have to leave by `end` for the track to have `room`, or all if that's too
// few.
pub fn Track.cars_for_room(self, end: End, room: Int) -> Int {
  var free = @room
  for depth in 0..@cars.size {
    invariant free == @room + @seen_from(end)[..depth].sum(car => car.length)

    if free >= room { return depth }
    free += @car_at(end, depth).length
  }

  @cars.size
}

// Takes off the `count` cars nearest to `end`, and returns them in the order that they leave.
pub fn Track.pull(edit self, end: End, count: Int) -> List<Car> {
  require 0 <= count <= @cars.size
  claim result.size == count
  claim result + @seen_from(end) == (old self).seen_from(end)
  claim every id: Int {
    copies(@cars, id) + copies(result, id) == copies(old @cars, id)
  }

  claim @length == old @length and @open_ends == old @open_ends

  var cut = copy @nearest(end, count)
  @room += length_of(cut)
  @repairs -= cut.count(car => car.is_under_repair)
  if end is :west {
    @cars.remove_range(0, count)
  } else {
    @cars.truncate(@cars.size - count)
    cut.reverse()
  }

  cut
}

// Shoves a cut of cars in at `end`. Its first car leads, and so goes in deepest.
pub fn Track.shove(edit self, end: End, cut: [Car]) {
  proved require every car in cut { car.length > 0 }
  proved require cut.sum(car => car.length) <= @room
  claim @seen_from(end) == cut.reversed() + (old self).seen_from(end)
  claim every id: Int { copies(@cars, id) == copies(old @cars, id) + copies(cut, id) }
  claim @length == old @length and @open_ends == old @open_ends

  @room -= length_of(cut)
  @repairs += cut.count(car => car.is_under_repair)
  if end is :west { @cars.replace_range(0, 0, cut.reversed()) } else { @cars.extend(cut) }
}

pub fn Track.set_under_repair(edit self, index: Int, is_under_repair: Bool) {
  require 0 <= index < @cars.size
  claim @cars == (old @cars).with_item_at(index, Car { ..(old @cars)[index], is_under_repair })
  claim @length == old @length and @open_ends == old @open_ends

  @repairs += Int(is_under_repair) - Int(@cars[index].is_under_repair)
  @cars[index].is_under_repair = is_under_repair
}

pub fn Track.correct_car_length(edit self, index: Int, length: Int) {
  require 0 <= index < @cars.size
  proved require 0 < length <= @cars[index].length + @room
  claim @cars == (old @cars).with_item_at(index, Car { ..(old @cars)[index], length })
  claim @length == old @length and @open_ends == old @open_ends

  @room += @cars[index].length - length
  @cars[index].length = length
}

pub fn Track.correct_length(edit self, length: Int) {
  proved require length >= @length - @room
  claim @length == length
  claim @cars == old @cars and @open_ends == old @open_ends

  @room += length - @length
  @length = length
}

pub fn length_of(cars: [Car]) -> Int {
  proved require every car in cars { car.length > 0 }
  proved require cars.sum(car => car.length) <= Int.max_value()
  claim result == cars.sum(car => car.length)

  var total = 0
  for car in cars { total += car.length }

  total
}

pub spec fn copies(cars: [Car], id: Int) -> Int { cars.count(car => car.id == id) }

spec fn repairs_among(cars: [Car]) -> Int { cars.count(car => car.is_under_repair) }

pub spec fn has_no_repairs(cars: [Car]) -> Bool {
  every car in cars { not car.is_under_repair }
}

// Says that none of the cars is under repair, or has one of the `held_ids`.
pub spec fn are_free(cars: [Car], held_ids: Set<Int>) -> Bool {
  every car in cars { not car.is_under_repair and not held_ids.has(car.id) }
}

// Says that `car` is among `cars`, with only free ones before it.
pub spec fn is_exposed(cars: [Car], car: Car, held_ids: Set<Int>) -> Bool {
  any depth, each in cars { each == car and are_free(cars[..depth], held_ids) }
}
