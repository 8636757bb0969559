// Makes room on a track, by parking its cars. Parking only goes where the way is already clear, so
// it can't use the room beyond a running track or a lead that has cars on it. A call that
// `clears_ways` moves those cars on first, if it has to.

must not panic

import ./draft { Draft, extends }
import ./layout { Costs, Layout }
import ./parking { Reserved, gains_room, park, quicker_end }
import ./yard { Move, TrackEnd, Yard }

// Parks cars from the quicker end of a track, and then from the other, until it has `room`. Says
// whether it has.
pub fn make_room(
  edit draft: Draft,
  layout: Layout,
  reserved: Reserved,
  track: Int,
  room: Int,
  clears_ways: Bool = false,
) -> Bool {
  proved require identical(layout.yard, draft.start) and layout.yard.has_track(track) and room >= 0
  claim extends(draft, old draft)
  claim if not clears_ways and track != reserved.exit.track {
    only_makes_room(draft, old draft, reserved, track, room)
      and (not result or draft.yard.tracks[track].room >= room)
  }

  first = quicker_end(draft.yard, layout, reserved, TrackEnd { track, end: :west }, room)
  make_room_from(edit draft, layout, reserved, first, room, clears_ways)
    or make_room_from(edit draft, layout, reserved, first.far_end(), room, clears_ways)
}

// Does the same from just one end.
pub fn make_room_from(
  edit draft: Draft,
  layout: Layout,
  reserved: Reserved,
  from: TrackEnd,
  room: Int,
  clears_ways: Bool = false,
) -> Bool {
  proved require identical(layout.yard, draft.start) and layout.yard.has_track(from.track)
  proved require room >= 0
  claim extends(draft, old draft)
  claim if not clears_ways and from.track != reserved.exit.track {
    only_makes_room(draft, old draft, reserved, from.track, room)
      and (not result or draft.yard.tracks[from.track].room >= room)
  }

  start = draft.moves.size
  if park_until(edit draft, layout, reserved, from, room) { return true }
  if not clears_ways { return false }

  // The cars that block a way may need the places that are near, so they go first.
  draft.rewind(start)
  if clear_and_park(edit draft, layout, reserved, from, room) { return true }

  // Once those places are full, the next car may be one that fits a way that the first didn't.
  park_until(edit draft, layout, reserved, from, room)
    or clear_and_park(edit draft, layout, reserved, from, room)
}

// Says that what's reserved is as it was, and that any new moves brought the track nearer to
// `room`.
pub spec fn only_makes_room(
  draft: Draft,
  before: Draft,
  reserved: Reserved,
  track: Int,
  room: Int,
) -> Bool {
  reserved.keeps_room(before.yard, draft.yard)
    and reserved.keeps_exit(before.yard, draft.yard)
    and (identical(draft, before) or gains_room(before.yard, draft.yard, track, room))
}

// Parks cars from `from`, over ways that are clear, until its track has `room`. Says whether it
// has.
fn park_until(
  edit draft: Draft,
  layout: Layout,
  reserved: Reserved,
  from: TrackEnd,
  room: Int,
) -> Bool {
  proved require identical(layout.yard, draft.start) and layout.yard.has_track(from.track)
  proved require room >= 0
  claim extends(draft, old draft)
  claim if from.track != reserved.exit.track {
    only_makes_room(draft, old draft, reserved, from.track, room)
      and (not result or draft.yard.tracks[from.track].room >= room)
  }

  shortfall = room - draft.yard.tracks[from.track].room
  park(edit draft, layout, reserved, from, shortfall, is_last: false)
}

// Clears the way to the nearest place that's cut off from `from`, parks what it then can, and so on
// with the next place. Says whether that gave the track its `room`.
fn clear_and_park(
  edit draft: Draft,
  layout: Layout,
  reserved: Reserved,
  from: TrackEnd,
  room: Int,
) -> Bool {
  proved require identical(layout.yard, draft.start) and layout.yard.has_track(from.track)
  proved require room >= 0
  claim extends(draft, old draft)

  for limit in car_limits(draft.yard, layout) {
    costs = List.filled_by(layout.max_room.size, track => {
      cars_stay = track == from.track or track == reserved.exit.track
      clearing_costs(draft.yard, layout, track, limit, cars_stay)
    })

    paths = layout.explore(from, costs)
    for place in paths.ends {
      next = draft.yard.tracks[from.track].first_at(from.end) else return false
      if next.length > limit { return false }
      if draft.yard.tracks[place.track].room - next.length
          < (reserved.room.get(place.track) else 0) {
        continue
      }

      moves_before = draft.moves.size
      way = paths.moves_to(place, 1) else panic("a place is on the paths")
      clear_way(edit draft, layout, reserved, way, limit)
      if draft.moves.size == moves_before { continue }
      if park_until(edit draft, layout, reserved, from, room) { return true }
    }
  }

  false
}

// A way's limit is the longest car that can take it. This lists the limits that ways could have,
// highest first, since a way that any car can take also suits the cars that stand on it.
fn car_limits(yard: Yard, layout: Layout) -> List<Int> {
  longest = yard.tracks.flat_map(track => track.cars.map(car => car.length)).max() else return []
  var limits = layout.max_room.map(room => min(room, longest))
  limits.sort()
  limits.dedup()
  limits.reversed()
}

// The cost of crossing a track that has a car too long for the way, and so might not be emptied.
const last_resort = 1 << 56

// What a track costs on a way with this limit, with the moves that would clear it.
fn clearing_costs(yard: Yard, layout: Layout, track: Int, limit: Int, cars_stay: Bool) -> Costs {
  proved require yard.has_layout_of(layout.yard) and yard.has_track(track)

  cars = yard.tracks[track].cars
  room = if cars_stay { yard.tracks[track].room } else { layout.max_room[track] }
  to_clear = if cars.any(car => car.length > limit) { last_resort } else { 2 * cars.size }
  Costs {
    to_enter: if room >= limit { 1 } else { none },
    to_cross: if layout.can_be_crossed[track] and not cars_stay { to_clear } else { none },
  }
}

// Sends onward the cars of each track that blocks a way. It starts with the farthest, which opens
// the way for the next.
fn clear_way(edit draft: Draft, layout: Layout, reserved: Reserved, way: [Move], limit: Int) {
  proved require identical(layout.yard, draft.start)
  proved require every move in way { layout.yard.has_track(move.from.track) }
  claim extends(draft, old draft)

  for stop in reverse 1..way.size {
    onward = way[stop].from
    track = onward.track
    all_of_it = layout.max_room[track]
    needed = if way[stop - 1].to == onward { limit } else { all_of_it }
    if draft.yard.tracks[track].room >= needed { continue }

    nearer = reserve(reserved, layout, way[..stop].map(move => move.from.track))
    _ = park_until(edit draft, layout, nearer, onward, all_of_it)

    // A car that's too long for the rest of the way may be able to leave by the other end.
    if draft.yard.tracks[track].cars.any(car => car.length > limit) {
      _ = park_until(edit draft, layout, nearer, onward.far_end(), all_of_it)
    }
  }
}

// Keeps parked cars off these tracks too.
pub fn reserve(reserved: Reserved, layout: Layout, tracks: [Int]) -> Reserved {
  proved require every track in tracks { layout.yard.has_track(track) }

  var more = copy reserved
  for track in tracks { more.room[track] = layout.max_room[track] }
  more
}
