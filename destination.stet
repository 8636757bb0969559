// Takes cars off a train's destination, to make room for the train.

must not panic

import ./coupling { Coupled }
import ./draft { Draft, extends }
import ./layout { Layout }
import ./parking { Reserved, Rules, quicker_end }
import ./room { make_room_from }
import ./train { Train }
import ./yard { Move, TrackEnd }

// Returns the room that the destination has with only the cuts that needn't move. Those are any
// cars that fit behind the train, and then the train's own cuts for as long as they're in turn.
pub fn room_to_make(cuts: Coupled, train: Train, entry: TrackEnd) -> Int {
  proved require cuts.draft.yard.has_track(entry.track)
  claim result >= 0

  destination = cuts.draft.yard.tracks[entry.track]
  deep_end = entry.end.opposite()
  order = cuts.order()
  var room = destination.length, spare = train.spare_length, placed = 0
  for depth in 0..destination.cars.size {
    invariant room
      == destination.length - destination.seen_from(deep_end)[..depth].sum(cut => cut.length)

    cut = destination.car_at(deep_end, depth)
    if cuts.turn_of(cut) is some(turn) {
      if order.get(placed) != turn { break }
      placed += 1
    } else {
      if entry != train.to or placed > 0 or cut.length > spare { break }
      spare -= cut.length
    }

    room -= cut.length
  }

  room
}

// Parks the destination's cars from `exit` until it has `room`, and says whether it could.
pub fn take_off(
  edit draft: Draft,
  edit cuts: Coupled,
  exit: TrackEnd,
  room: Int,
  rules: Rules,
  tries_hard: Bool,
) -> Bool {
  proved require cuts.is_ready_for(exit) and room >= 0
  claim extends(draft, old draft) and cuts.is_ready_for(exit)

  moves = room_plan(edit cuts.draft, exit, room, rules, tries_hard) else return false
  cuts.make(moves, edit draft)
}

// Does the same until the destination is empty.
pub fn take_all_off(
  edit draft: Draft,
  edit cuts: Coupled,
  exit: TrackEnd,
  rules: Rules,
  tries_hard: Bool,
) -> Bool {
  proved require cuts.is_ready_for(exit)
  claim extends(draft, old draft) and cuts.is_ready_for(exit)

  all_of_it = cuts.draft.yard.tracks[exit.track].length
  take_off(edit draft, edit cuts, exit, all_of_it, rules, tries_hard)
}

// Returns moves that park cars from `exit` until its track has `room`, and leaves the draft as it
// was. Unless it tries hard, it clears no way for them.
fn room_plan(
  edit draft: Draft,
  exit: TrackEnd,
  room: Int,
  rules: Rules,
  tries_hard: Bool,
) -> List<Move>? {
  proved require draft.moves.is_empty() and draft.yard.has_track(exit.track) and room >= 0
  claim identical(draft, old draft)

  // This plans no route, so it needn't know which cars are held by length. Parking stops at a car
  // that doesn't fit, and clearing crosses the track of one only as a last resort.
  layout = Layout(draft.yard)
  reserved = reserved_for_train(exit, room, rules)
  _ = make_room_from(edit draft, layout, reserved, exit, room, clears_ways: tries_hard)
  plan = if draft.yard.tracks[exit.track].room >= room { some(draft.merged_moves()) } else { none }
  draft.rewind(0)
  plan
}

// Parks cars from the other end of a track until it has `room`, if that's quicker than the `usual`,
// or if a held car keeps some of them from that end.
pub fn park_from_far_end(edit draft: Draft, layout: Layout, usual: TrackEnd, room: Int) {
  proved require identical(layout.yard, draft.start) and layout.yard.has_track(usual.track)
  proved require room >= 0
  claim extends(draft, old draft)

  reserved = reserved_for_train(usual, room)
  if not layout.can_be_crossed[usual.track]
      or quicker_end(draft.yard, layout, reserved, usual, room) != usual {
    _ = make_room_from(edit draft, layout, reserved, usual.far_end(), room)
  }
}

// A train needs only the end where it comes in, and its `room` on that track.
fn reserved_for_train(entry: TrackEnd, room: Int, rules: Rules = Rules {}) -> Reserved {
  Reserved {
    exit: entry,
    room: Map.of_pairs([(entry.track, room)]),
    destination: entry.track,
    rules,
  }
}
