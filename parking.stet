// Chooses where to park cars that are in the way, and takes them there.

must not panic

part proofs/trips

import ./draft { Draft, extends }
import ./layout { Costs, Layout, Paths, can_cross, can_enter }
import ./track { Car }
import ./way { Way, comes_forward, left_behind, stands_behind, stays_behind }
import ./yard { Move, TrackEnd, Yard }

// What parked cars have to leave free, for a car that's being dug out or a train that's to come in.
pub data Reserved {
  // The end that's being uncovered. The car will leave its track there, or the train come in.
  exit: TrackEnd,
  // The room that's needed on each track. To cross a track, a car needs all of it. If the exit's
  // track is listed, no cars go around to the back of that.
  room: Map<Int, Int>,
  // The track where the car or the train is wanted, which takes other cars only if need be.
  destination: Int,
  rules: Rules = Rules {},
}

// What the rest of a train asks of parking, while it's being made up.
pub data Rules {
  // No cars are parked on the destination or taken off it, so what's been brought in stays as it
  // is.
  seals_destination: Bool = false,
  // No cars are parked at these ends.
  closed: Set<TrackEnd> = Set(),
  // How soon a track's cars will be wanted. Of places that are equally near, the least urgent is
  // used.
  urgency: Map<Int, Urgency> = Map(),
}

// One more move outweighs any track's urgency.
const move_cost = 1 << 50

pub type Urgency = Int where 0 <= it < move_cost

fn Reserved.is_sealed(self, track: Int) -> Bool {
  @rules.seals_destination and track == @destination
}

// Says that no track has given up room that's reserved on it.
pub spec fn Reserved.keeps_room(self, before: Yard, after: Yard) -> Bool {
  after.has_layout_of(before) and every track, room in @room {
    if before.has_track(track) {
      after.tracks[track].room >= min(room, before.tracks[track].room)
    }
  }
}

// Says that no car has come or gone at the exit.
pub spec fn Reserved.keeps_exit(self, before: Yard, after: Yard) -> Bool {
  before.seen_from(@exit).is_prefix_of(after.seen_from(@exit))
}

// The room that has yet to be made, on all tracks together.
pub spec fn Reserved.shortfall_in(self, yard: Yard) -> Int {
  claim result >= 0

  @room.entry_list().sum(entry => shortfall_on(yard, entry.key, entry.value))
}

spec fn shortfall_on(yard: Yard, track: Int, room: Int) -> Int {
  if yard.has_track(track) { max(0, room - yard.tracks[track].room) } else { 0 }
}

// Says that a track which had less than `room` now has more than it had.
pub spec fn gains_room(before: Yard, after: Yard, track: Int, room: Int) -> Bool {
  shortfall_on(after, track, room) < shortfall_on(before, track, room)
}

// How choosy to be about a parking place, from most to least.
type Care = off_destination | off_passages | anywhere

// Parks cars from `from` until `length` of them have left, or there's no place for the next.
// Returns whether enough have. `is_last` says that no others will have to be parked afterward.
pub fn park(
  edit draft: Draft,
  layout: Layout,
  reserved: Reserved,
  from: TrackEnd,
  length: Int,
  is_last: Bool,
) -> Bool {
  spec before = old draft.yard

  proved require identical(layout.yard, draft.start) and draft.yard.has_track(from.track)
  claim extends(draft, old draft)
  claim reserved.keeps_room(before, draft.yard)
  claim if length <= 0 { result and identical(draft, old draft) }

  // Clearing another track makes room on it.
  claim if from.track != reserved.exit.track {
    gain = draft.yard.tracks[from.track].room - before.tracks[from.track].room
    reserved.keeps_exit(before, draft.yard)
      and (not result or gain >= length)
      and (gain > 0 or identical(draft, old draft))
  }

  // Clearing the exit uncovers the car that was behind `length` of others.
  claim every car: Car {
    if result and from == reserved.exit and stands_behind(before.seen_from(from), car, length) {
      draft.yard.seen_from(from).first() == car
    }
  }

  var left = length
  while left > 0 {
    invariant extends(draft, old draft)
    invariant left <= length
      and (left < length or identical(draft, old draft))
      and (length > 0 or left == length)
    invariant if from.track != reserved.exit.track {
      reserved.keeps_exit(before, draft.yard)
        and draft.yard.tracks[from.track].room == before.tracks[from.track].room + length - left
    }

    invariant every car: Car {
      if from == reserved.exit and stands_behind(before.seen_from(from), car, length) {
        stands_behind(draft.yard.seen_from(from), car, left)
      }
    }

    decreases left

    job = Job { yard: draft.yard, layout, reserved, from, left, is_last }
    trip = job.next_trip() else return false
    spec now = draft.yard
    proof trip_does_its_job(now, reserved, from, left, trip)
    draft.make(trip.moves)
    left -= trip.length
  }

  true
}

// Returns the end to park a track's cars from, if it's to have `room`. That's the `usual` one
// unless the other is quicker, to judge by the first trip from each.
pub fn quicker_end(
  yard: Yard,
  layout: Layout,
  reserved: Reserved,
  usual: TrackEnd,
  room: Int,
) -> TrackEnd {
  proved require yard.has_links_of(layout.yard) and yard.has_track(usual.track) and room >= 0
  claim result.track == usual.track

  (left, other) = (room - yard.tracks[usual.track].room, usual.far_end())
  if left <= 0 or layout.links_of(other).is_empty() { return usual }

  // One pull and one shove leave nothing worth saving.
  moves = Job { yard, layout, reserved, from: usual, left, is_last: false }.moves_to_expect()
  if moves <= 2 { return usual }
  by_other = Job { yard, layout, reserved, from: other, left, is_last: false }
  if by_other.moves_to_expect() < moves { other } else { usual }
}

// What's still to be parked from one end.
type Job {
  yard: read Yard,
  layout: read Layout,
  reserved: read Reserved,
  from: TrackEnd,
  left: Length,
  is_last: Bool,
}
  claim @yard.has_links_of(@layout.yard) and @yard.has_track(@from.track)

type Length = Int where it > 0

// The moves that take one string of cars to its parking place.
type Trip { count: Int, length: Length, place: TrackEnd, moves: List<Move> }

spec fn Trip.way(self, from: TrackEnd) -> Way { Way { start: from, moves: @moves, goal: @place } }

// Says that the trip can be made, has no more cars than `left` needs, and leaves what's reserved.
spec fn Trip.is_sound(self, yard: Yard, reserved: Reserved, from: TrackEnd, left: Int) -> Bool {
  cars = yard.seen_from(from)
  @way(from).is_clear(yard, @count)
    and @length == cars[..@count].sum(car => car.length)
    and cars[..@count - 1].sum(car => car.length) < left
    and yard.has_track(@place.track)
    and @place != reserved.exit
    and if @place.track == from.track {
      from == reserved.exit
    } else {
      yard.tracks[@place.track].room - @length >= (reserved.room.get(@place.track) else 0)
    }
}

// Counts the moves that the job would take if each trip were like the next.
fn Job.moves_to_expect(self) -> i128 {
  trip = @next_trip() else return i128.max_value()
  i128(@left.ceil_div(trip.length)) * trip.moves.size
}

// Takes as many cars as will fit in one place, to the nearest such place.
fn Job.next_trip(self) -> Trip? {
  claim if result is some(trip) { trip.is_sound(@yard, @reserved, @from, @left) }

  if @reserved.is_sealed(@from.track) { return none }

  lengths = @string_lengths()
  shortest = try lengths.first()
  paths = @paths(shortest)
  passages = @passages(paths, shortest)
  for care in Care.all {
    if @nearest_place(paths, shortest, care, passages) is none { continue }

    // Wherever a string can be parked, so can a shorter one, so this is a binary search. It
    // starts with the longest, which is usually the answer.
    var longest: Trip? = none, low = 0, high = lengths.size
    while low < high {
      decreases high - low

      middle = if low == 0 and high == lengths.size { high - 1 } else { (low + high) / 2 }
      if @trip_for(middle + 1, lengths[middle], care, passages) is some(trip) {
        longest = trip
        low = middle + 1
      } else {
        high = middle
      }
    }

    if longest is not none { return longest }
  }

  none
}

// Takes the first `count` cars, which add up to `length`, to the nearest place that has room.
fn Job.trip_for(self, count: Int, length: Length, care: Care, passages: Set<Int>) -> Trip? {
  spec cars = @yard.seen_from(@from)

  proved require count > 0 and @yard.can_pull(@from, count)
  proved require length == cars[..count].sum(car => car.length)
  proved require cars[..count - 1].sum(car => car.length) < @left
  claim if result is some(trip) { trip.is_sound(@yard, @reserved, @from, @left) }

  paths = @paths(length)
  place = try @nearest_place(paths, length, care, passages)
  moves = paths.moves_to(place, count) else panic("a place is on the paths")
  prove Way { start: @from, moves, goal: place }.is_clear(@yard, count)
  Trip { count, length, place, moves }
}

// Returns the length of the first car, of the first two, and so on, for each string that could
// leave and has no more cars than are needed.
fn Job.string_lengths(self) -> List<Length> {
  spec cars = @yard.seen_from(@from)

  claim result.is_empty() or @yard.can_pull(@from, result.size)
  claim every index, length in result {
    length == cars[..index + 1].sum(car => car.length)
      and cars[..index].sum(car => car.length) < @left
  }

  track = @yard.tracks[@from.track]
  links = @layout.links_of(@from)
  longest = links.map(next => @yard.tracks[next.track].room).max() else return []
  prove links.has(links[0]) and @yard.is_open(@from)

  var lengths = List<Length>(), total = 0
  for depth in 0..track.cars.size {
    invariant lengths.size == depth and @yard.can_pull(@from, depth)
    invariant total == cars[..depth].sum(car => car.length) and total >= 0

    car = track.car_at(@from.end, depth)
    if total >= @left or car.is_under_repair or car.length > longest - total { break }
    total += car.length
    lengths.push(total)
  }

  lengths
}

fn Job.paths(self, length: Length) -> Paths {
  claim identical(result.yard, @layout.yard) and result.ends[0] == @from
  claim every number, track in @yard.tracks {
    can_enter(result.costs, number) == (number == @from.track or length <= track.room)
      and can_cross(result.costs, number) == track.cars.is_empty()
  }

  costs = List.filled_by(@yard.tracks.size, track => Costs {
    to_enter: if @room_beside(track, length) >= 0 {
      move_cost + (@reserved.rules.urgency.get(track) else 0)
    } else {
      none
    },
    to_cross: if @yard.tracks[track].cars.is_empty() { 0 } else { none },
  })

  @layout.explore(@from, costs)
}

// Returns the room that a track would have left with the string on it.
fn Job.room_beside(self, track: Int, length: Length) -> Int {
  require 0 <= track < @yard.tracks.size

  room = @yard.tracks[track].room
  if track == @from.track { room } else { room - length }
}

fn Job.nearest_place(
  self,
  paths: Paths,
  length: Length,
  care: Care,
  passages: Set<Int>,
) -> TrackEnd? {
  proved require identical(paths.yard, @layout.yard)
  claim if result is some(at) {
    paths.ends.has(at) and @yard.has_track(at.track) and @can_park(at, length)
  }

  for at in paths.ends {
    if not @can_park(at, length) { continue }
    if care is :off_destination and at.track == @reserved.destination { continue }

    // A passage that can hold all that's left won't be needed as a passage again.
    is_in_the_way = passages.has(at.track) and not (@is_last and @can_park(at, @left))
    if care is :anywhere or not is_in_the_way { return at }
  }

  none
}

fn Job.can_park(self, at: TrackEnd, length: Length) -> Bool {
  require 0 <= at.track < @yard.tracks.size

  if at == @reserved.exit or @reserved.is_sealed(at.track) or @reserved.rules.closed.has(at) {
    return false
  }

  // Cars that go around to the back of their own track clear its exit, but make no room on it.
  if at.track == @from.track {
    return @from == @reserved.exit and not @reserved.room.has(at.track)
  }

  @room_beside(at.track, length) >= (@reserved.room.get(at.track) else 0)
}

// Returns the tracks, such as a lead, that a string runs over on its way to a parking place.
// Filling one of those would cut off the room behind it.
fn Job.passages(self, paths: Paths, length: Length) -> Set<Int> {
  proved require identical(paths.yard, @layout.yard)

  var ends_on_the_way = Set<TrackEnd>()
  for index, at in reverse paths.ends {
    previous = paths.previous(index) else continue
    is_place = previous.track != at.track and @can_park(at, length)
    if is_place or ends_on_the_way.has(at) { ends_on_the_way.add(previous) }
  }

  Set.of(ends_on_the_way.filter_map(at => if at == @from { none } else { at.track }))
}
