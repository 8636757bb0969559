// Builds and draws yards with a ladder at each end, for the tests that plan in them.

import random
import ./drawn_yards { fill_last_track, longest_car }
import ./helpers { east, west }
import ./model { Model }
import ./track { Car, End, OpenEnds }
import ./yard { TrackEnd }

pub const west_lead = 0
pub const east_lead = 1
pub const first_body_track = 2

// Adds a track whose cars are 50 long, and numbered from 100 times its own number, plus one.
pub fn add_track(edit model: Model, length: Int, open_ends: OpenEnds, cars: Int = 0) {
  track = model.lengths.size
  model.add_track(length, open_ends)
  model.cars[track] = List.filled_by(cars, index => Car { id: 100 * track + index + 1, length: 50 })
}

// Starts a yard with just its leads, each open toward its ladder.
pub fn two_leads(west_length: Int, east_length: Int, cars_on_west_lead: Int = 0) -> Model {
  var model = Model {}
  add_track(edit model, west_length, :east, cars_on_west_lead)
  add_track(edit model, east_length, :west)
  model
}

// Adds a track on one ladder or on both. An end that's on neither is closed, unless the track
// `is_through`.
pub fn add_body_track(
  edit model: Model,
  length: Int,
  ladders: OpenEnds,
  cars: Int = 0,
  is_through: Bool = false,
) {
  track = model.lengths.size
  add_track(edit model, length, if is_through { :both } else { ladders }, cars)
  if ladders is not :east { model.connect(east(west_lead), west(track)) }
  if ladders is not :west { model.connect(east(track), west(east_lead)) }
}

// Draws a yard whose body tracks are each filled to between `low` and `high` percent. A few of them
// are stubs that only one lead serves, and a few cars wait on the leads. A track that holds a car
// under repair has no room to spare, so it comes on top of the 10 to 14 others.
pub fn ladder_yard(edit rng: random.Rng, low: Int, high: Int) -> Model {
  var model = Model {}
  for ladder_end in [OpenEnds.east, :west] {
    model.add_track(300 + rng.below(600), random_lead_ends(edit rng, ladder_end))
    percent = rng.below(40)
    fill_last_track(edit rng, edit model, percent)
  }

  count = 10 + rng.below(5)
  var sound_tracks = 0
  while sound_tracks < count {
    track = model.lengths.size
    is_stub = sound_tracks >= 8 and rng.below(2) == 0
    open_ends = if is_stub { [OpenEnds.west, :east][rng.below(2)] } else { :both }
    add_body_track(edit model, 1_200 + rng.below(1_400), open_ends)

    percent = low + rng.below(high - low + 1)
    fill_last_track(edit rng, edit model, percent)
    for edit car in model.cars[track] { car.is_under_repair = rng.below(80) == 0 }
    if not model.has_repair_on(track) { sound_tracks += 1 }
  }

  model
}

// A lead is open toward the ladder, and may go on to the main line.
fn random_lead_ends(edit rng: random.Rng, ladder_end: OpenEnds) -> OpenEnds {
  if rng.below(2) == 0 { ladder_end } else { :both }
}

// Draws a yard that's at most half full. Some of its through tracks go on to the main line at one
// end, which is open but has no connection.
pub fn yard_with_departures(edit rng: random.Rng) -> Model {
  var model = ladder_yard(edit rng, 20, 50)
  for track in first_body_track..first_body_track + 4 {
    way_out = TrackEnd { track, end: End.all[rng.below(2)] }
    model.connections.retain(((from, to)) => from != way_out and to != way_out)
  }

  model
}

// Draws a yard whose west lead is short or busy, and whose east lead takes any track's cars whole.
// Tracks 2 and 3 are stubs on the west and east ladders, with one car each. The rest are on both.
pub fn uneven_leads(edit rng: random.Rng) -> Model {
  var model = Model {}
  model.add_track(longest_car + rng.below(600), :east)
  if rng.below(2) == 0 { fill_last_track(edit rng, edit model, 100) }
  model.lengths[west_lead] += longest_car
  model.add_track(1_500, :west)
  for track in first_body_track..first_body_track + 12 {
    open_ends = if track == 2 { OpenEnds.west } else if track == 3 { :east } else { :both }
    add_body_track(edit model, 3_000, open_ends)
    fill_last_track(edit rng, edit model, 50)
    if open_ends is not :both { model.cars[track].truncate(1) }
  }

  model
}

// Draws two ladders with 12 stubs, of which these are on the west one, and an empty track between
// the ladders. Returns one of that track's ends too.
pub fn bridged_yard(edit rng: random.Rng, west_stubs: [Int]) -> (Model, TrackEnd) {
  var model = two_leads(300 + rng.below(600), 300 + rng.below(600))
  for track in first_body_track..first_body_track + 12 {
    ladder = if west_stubs.has(track) { OpenEnds.west } else { :east }
    add_body_track(edit model, 1_200 + rng.below(1_400), ladder)
    fill_last_track(edit rng, edit model, 40)
  }

  to = TrackEnd { track: model.lengths.size, end: End.all[rng.below(2)] }
  add_body_track(edit model, 1_200, :both)
  (model, to)
}

// Adds an empty track on one ladder or on both, and returns one of its open ends.
pub fn add_destination(edit rng: random.Rng, edit model: Model) -> TrackEnd {
  track = model.lengths.size
  ladders = OpenEnds.all[rng.below(3)]
  add_body_track(edit model, 1_200 + rng.below(1_400), ladders, is_through: rng.below(2) == 1)

  ends = model.open_ends.filter(at => at.track == track)
  ends[rng.below(ends.size)]
}
