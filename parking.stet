// Chooses where to park cars that are in the way, and takes them there.

import ./draft { Draft }
import ./layout { Costs, Layout, Paths }
import ./yard { Move, TrackEnd, Yard }

// What parked cars have to leave free for the car that's being dug out.
pub data Reserved {
  // The end by which it will leave its track.
  exit: TrackEnd,
  // The room that it needs on each track of its route. To cross a track, it needs all of it.
  room: Map<Int, Int>,
  // The track that it's going to, which takes other cars only if need be.
  destination: Int,
}

// How choosy to be about a parking place, from most to least.
type Care = off_destination | off_passages | anywhere

// Parks cars from `from` until `length` of them have left, or there's no place for the next.
// Returns whether enough have. `is_last` says that no others will have to be parked afterward.
pub fn park(
  edit draft: Draft,
  layout: Layout,
  reserved: Reserved,
  from: TrackEnd,
  length: Int,
  is_last: Bool,
) -> Bool {
  var left = length
  while left > 0 {
    job = Job { yard: draft.yard, layout, reserved, from, left, is_last }
    cut = job.next_cut() else return false
    draft.make(cut.moves)
    left -= cut.length
  }

  true
}

// What's still to be parked from one end.
type Job {
  yard: read Yard,
  layout: read Layout,
  reserved: read Reserved,
  from: TrackEnd,
  left: Int,
  is_last: Bool,
}

// A string of cars, and the moves that take it to its parking place.
type Cut { length: Int, moves: List<Move> }

// Takes as many cars as will fit in one place, to the nearest such place.
fn Job.next_cut(self) -> Cut? {
  lengths = @cut_lengths()
  passages = @passages(try lengths.first())
  for care in Care.all {
    // Wherever a string can be parked, so can a shorter one.
    count = lengths.partition_point(length => {
      @nearest_place(@paths(length), length, care, passages) is not none
    })

    if count == 0 { continue }

    length = lengths[count - 1]
    paths = @paths(length)
    place = @nearest_place(paths, length, care, passages) else panic("the search just found one")
    moves = paths.moves_to(place, count) else panic("a place is on the paths")
    return Cut { length, moves }
  }

  none
}

// Returns the length of the first car, of the first two, and so on, for each string that could
// leave and has no more cars than are needed.
fn Job.cut_lengths(self) -> List<Int> {
  cars = @yard.tracks[@from.track].cars
  longest = @layout.links_of(@from).map(next => @yard.tracks[next.track].room).max() else return []

  var lengths = List<Int>(), total = 0
  for depth in 0..cars.size {
    car = cars[if @from.end is :west { depth } else { cars.size - 1 - depth }]
    if total >= @left or car.is_under_repair or car.length > longest - total { break }
    total += car.length
    lengths.push(total)
  }

  lengths
}

fn Job.paths(self, length: Int) -> Paths {
  costs = List.filled_by(@yard.tracks.size, track => Costs {
    to_enter: if @room_beside(track, length) >= 0 { 1 } else { none },
    to_cross: if @yard.tracks[track].cars.is_empty() { 0 } else { none },
  })

  @layout.explore(@from, costs)
}

// Returns the room that a track would have left with the string on it.
fn Job.room_beside(self, track: Int, length: Int) -> Int {
  room = @yard.tracks[track].room
  if track == @from.track { room } else { room - length }
}

fn Job.nearest_place(self, paths: Paths, length: Int, care: Care, passages: Set<Int>) -> TrackEnd? {
  for at in paths.ends {
    if not @can_park(at, length) { continue }
    if care is :off_destination and at.track == @reserved.destination { continue }

    // A passage that can hold all that's left won't be needed as a passage again.
    is_in_the_way = passages.has(at.track) and not (@is_last and @can_park(at, @left))
    if care is :anywhere or not is_in_the_way { return at }
  }

  none
}

fn Job.can_park(self, at: TrackEnd, length: Int) -> Bool {
  if at == @reserved.exit { return false }

  // Cars that go around to the back of their own track clear its exit, but make no room on it.
  if at.track == @from.track { return @from == @reserved.exit }
  @room_beside(at.track, length) >= (@reserved.room.get(at.track) else 0)
}

// Returns the tracks, such as a lead, that a string runs over on its way to a parking place.
// Filling one of those would cut off the room behind it.
fn Job.passages(self, length: Int) -> Set<Int> {
  paths = @paths(length)
  var ends_on_the_way = Set<TrackEnd>()
  for index, at in reverse paths.ends {
    previous = paths.previous(index) else continue
    is_place = previous.track != at.track and @can_park(at, length)
    if is_place or ends_on_the_way.has(at) { ends_on_the_way.add(previous) }
  }

  Set.of(ends_on_the_way.filter_map(at => if at == @from { none } else { at.track }))
}
