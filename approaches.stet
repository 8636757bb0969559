// How a string of cars would get from each track to the end where a train is brought in.

must not panic

import ./held { Limits, limits_in }
import ./layout { Layout, slot }
import ./track { End, Track }
import ./yard { TrackEnd, Yard }

pub data Approach {
  // The end by which the string leaves its track.
  exit: End,
  // The longest string that could go this way, once it had been cleared.
  max_length: Int,
  // Whether the string arrives with its order from west to east reversed.
  is_reversed: Bool,
  // How many ends the search from the entry had reached when it found this way. It only breaks ties
  // between ways for equally long strings, since it finds the shorter first.
  order_reached: Size,
}

// The way of a string that first goes from `from` to `to`, and then goes this way from there.
fn Approach.preceded_by(self, from: TrackEnd, to: TrackEnd) -> Approach {
  Approach { ..self, exit: from.end, is_reversed: @is_reversed != (from.end == to.end) }
}

fn Approach.beats(self, other: Approach) -> Bool {
  (@max_length, other.order_reached) > (other.max_length, @order_reached)
}

// The best approach from each end that has one. None crosses the destination.
pub type Approaches {
  pub readonly entry: TrackEnd,
  by_exit: Map<TrackEnd, Approach>,
  // The limits of each track that's open at both ends, but can't be crossed. Any other has only one
  // way out, or can be cleared from whichever end its cars fit.
  limits: Map<Int, Limits>,
  // The ends where a car that came off one under repair would be cut off from the entry. None is
  // listed if that's so of them all, since the cars in the way have to go somewhere.
  pub readonly dead_ends: Set<TrackEnd>,
}

fn Approaches.new(yard: Yard, layout: Layout, entry: TrackEnd) -> Approaches {
  proved require yard.has_layout_of(layout.yard) and layout.yard.has_track(entry.track)
  claim result.entry == entry

  onward = onward_approaches(layout, entry)

  // The first move may be off a track under repair, so it's found among the connections.
  var by_exit = Map<TrackEnd, Approach>()
  for (from, to) in yard.connections {
    approach = (onward.get(to) else continue).preceded_by(from, to)
    if by_exit.get(from) is some(other) and not approach.beats(other) { continue }
    by_exit[from] = approach
  }

  var dead_ends = Set<TrackEnd>()
  for (_, to) in yard.connections {
    if onward.has(to) { continue }
    dead_ends.add(to)
    if not onward.has(to.far_end()) { dead_ends.add(to.far_end()) }
  }

  Approaches {
    entry,
    by_exit,
    limits: limits_of_divided_tracks(yard, layout),
    dead_ends: if onward.size > 1 { dead_ends } else { Set() },
  }
}

// These count the tracks under repair too. That only sways which end a cut is coupled for, since
// its route is found afresh when it's dug out.
fn limits_of_divided_tracks(yard: Yard, layout: Layout) -> Map<Int, Limits> {
  proved require yard.has_layout_of(layout.yard)

  var divided = Map<Int, Limits>()
  for track, limits in limits_in(yard, counts_repair_tracks: true) {
    if not layout.can_be_crossed[track] and yard.tracks[track].open_ends is :both {
      divided[track] = limits
    }
  }

  divided
}

// Returns the best way on to the entry for a string that has just come to each end. This is
// Dijkstra's search, for the way that takes the longest string. A move between sound tracks can be
// taken back, so the ways out of the entry are also ways in.
fn onward_approaches(layout: Layout, entry: TrackEnd) -> Map<TrackEnd, Approach> {
  proved require layout.yard.has_track(entry.track)

  var onward = Map<TrackEnd, Approach>(), waiting = Heap<(TrackEnd, Approach)>()
  var is_reached = List.filled(2 * layout.max_room.size, false)
  max_length = layout.max_room[entry.track]
  waiting.push(
    (entry, Approach { exit: entry.end, max_length, is_reversed: false, order_reached: 0 }),
    is_better,
  )
  while waiting.pop(is_better) is some((at, rest)) {
    invariant every each in waiting.items() { layout.yard.has_track(each.0.track) }
    decreases (is_reached.count(each => not each), waiting.size)

    if is_reached[slot(at)] { continue }
    is_reached[slot(at)] = true
    onward[at] = rest

    var steps = copy layout.links_of(at)
    if at.track != entry.track and layout.can_be_crossed[at.track] { steps.push(at.far_end()) }
    for from in steps {
      if is_reached[slot(from)] { continue }
      approach = Approach {
        ..rest.preceded_by(from, at),
        max_length: min(layout.max_room[from.track], rest.max_length),
        order_reached: onward.size,
      }

      waiting.push((from, approach), is_better)
    }
  }

  onward
}

fn is_better(a: (TrackEnd, Approach), b: (TrackEnd, Approach)) -> Bool { a.1.beats(b.1) }

// Returns the best approach for the car at `index` on a track, by an end that no car shuts off.
pub fn Approaches.of(self, number: Int, track: Track, index: Int) -> Approach? {
  require 0 <= index < track.cars.size

  var best: Approach? = none
  for end in End.all {
    exit = TrackEnd { track: number, end }
    approach = @by_exit.get(exit) else continue
    ahead = if end is :west { track.cars[..index] } else { track.cars[index + 1..] }
    if track.repairs > 0 and ahead.any(car => car.is_under_repair) { continue }
    if @limits.get(number) is some(limits) and ahead.any(car => car.length > limits.at(end)) {
      continue
    }

    if best is some(other) and not approach.beats(other) { continue }
    best = approach
  }

  best
}

// How cars get onto a train's destination: the approaches to the main entry, where the train is
// brought in, and to the other end.
pub type Access {
  pub readonly main: Approaches,
  pub readonly other: Approaches,
  // Whether it's better to split a string than to empty the destination for it to pass.
  spares_destination: Bool,
}
  claim @other.entry.track == @main.entry.track

pub fn Access.new(yard: Yard, layout: Layout, entry: TrackEnd, spares_destination: Bool) -> Access {
  proved require yard.has_layout_of(layout.yard) and layout.yard.has_track(entry.track)
  claim result.main.entry == entry

  Access {
    main: Approaches(yard, layout, entry),
    other: Approaches(yard, layout, entry.far_end()),
    spares_destination,
  }
}

// A car is stranded if it can only get to the main entry over the destination. Unless that's to be
// spared, it also is if every other way is for shorter strings.
pub fn Access.is_stranded(self, number: Int, track: Track, index: Int) -> Bool {
  require 0 <= index < track.cars.size

  over = @over_destination(number, track, index) else return false
  around = @main.of(number, track, index) else return true
  if @spares_destination and track.cars[index].length <= around.max_length { return false }
  around.max_length < over.max_length
}

// Returns a car's approach.
pub fn Access.of(self, number: Int, track: Track, index: Int) -> Approach? {
  require 0 <= index < track.cars.size

  if @is_stranded(number, track, index) { return @over_destination(number, track, index) }
  @main.of(number, track, index)
}

// A car that comes in by the other end may also have to leave by the main entry, and come back.
fn Access.over_destination(self, number: Int, track: Track, index: Int) -> Approach? {
  require 0 <= index < track.cars.size

  way_in = try @other.of(number, track, index)
  way_out = @main.by_exit.get(@main.entry) else return way_in
  Approach { ..way_in, max_length: min(way_in.max_length, way_out.max_length) }
}
