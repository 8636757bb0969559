// A stand-in for the yard, in which a train can be fetched by digging out one cut after another.

must not panic

import ./approaches { Access, Approach }
import ./draft { Draft, extends }
import ./track { Car, End }
import ./train { Train, TrainCar }
import ./yard { Move, Refusal, TrackEnd, Yard }

// Each of this yard's cars stands for a cut of the real one's, so that no plan can split a cut. The
// destination's other end usually has no connections here, so that no route disturbs what's been
// brought in.
pub type Coupled {
  pub draft: Draft,
  // By a cut's id, its turn to be brought in, or none if it's outside the train. Several may share
  // a turn.
  turns: List<Size?>,
}

// Couples the cars for their approaches, and is ready to bring cuts in by the main entry. Unless it
// keeps strings, each car is a cut of its own.
pub fn Coupled.new(yard: Yard, train: Train, access: Access, keeps_strings: Bool) -> Coupled
    fails Refusal {
  claim if succeeds { result.is_ready_for(access.main.entry) }

  // The first block in goes deepest.
  entry = access.main.entry
  var order = train.cars.sorted_by(car => car.block)
  if entry == train.to { order.reverse() }
  blocks = order.chunks_by(car => car.block)

  var turn_of = Map<Int, Size>()
  for turn, block in blocks {
    for car in block { turn_of[car.id] = turn }
  }

  var cars = List<List<Car>>(), turns = List<Size?>()
  for number, track in yard.tracks {
    var cuts = List.filled_by(track.cars.size, index => {
      Car { id, length, is_under_repair } = track.cars[index]
      turn = turn_of.get(id)
      approach = if turn is none { none } else { access.of(number, track, index) }
      Cut { length, is_under_repair, turn, approach }
    })

    if keeps_strings { cuts = strings_among(cuts, blocks, entry.end) }
    cars.push(List.filled_by(cuts.size, index => Car {
      id: turns.size + index,
      length: cuts[index].length,
      is_under_repair: cuts[index].is_under_repair,
    }))

    turns.extend(cuts.map(cut => cut.turn))
  }

  Coupled { draft: Draft(stand_in(yard, cars, entry, is_through: false)), turns }
}

pub spec fn Coupled.is_ready_for(self, entry: TrackEnd) -> Bool {
  @draft.moves.is_empty() and @draft.yard.is_open(entry)
}

// Gets ready to bring cuts in by another end of the destination. If it `is_through`, its far end
// keeps its connections, so that other cars can pass over it while it's empty.
pub fn Coupled.switch_to(edit self, entry: TrackEnd, real: Yard, is_through: Bool = false)
    fails Refusal {
  claim if succeeds { @is_ready_for(entry) }

  @draft = Draft(stand_in(real, @draft.yard.tracks.map(track => track.cars), entry, is_through))
}

// Builds a yard like the `real` one, but with other cars. Unless it `is_through`, it has no
// connections across from `entry`.
fn stand_in(real: Yard, cars: [List<Car>], entry: TrackEnd, is_through: Bool) -> Yard
    fails Refusal {
  claim if succeeds { result.is_open(entry) }

  var yard = Yard.new()
  for track in real.tracks { _ = yard.add_track(track.length, :both) }
  for track, cuts in cars {
    for cut in cuts { yard.add_car(TrackEnd { track, end: :east }, cut) }
  }

  for (a, b) in real.connections {
    if is_through or (a != entry.far_end() and b != entry.far_end()) { yard.connect(a, b) }
  }

  yard.check_open(entry)
  yard
}

// Cars that stand together on a track. If they're of several blocks, no other cut has a turn
// among theirs, so any of them will do.
data Cut { length: Int, is_under_repair: Bool, turn: Size?, approach: Approach? }

// Couples the cars of each block that stand together, and then the whole blocks that would arrive
// in the right order. No string is made too long for its approach.
fn strings_among(cars: [Cut], blocks: [[TrainCar]], entry: End) -> List<Cut> {
  var strings = List<Cut>(), last_whole_block: Int? = none
  for run in cars.chunks_by(car => car.turn) {
    var pieces = List<Cut>()
    for car in run { couple_or_push(edit pieces, car) }

    if pieces is [piece] and piece.turn is some(turn) and blocks.get(turn)?.size == run.size {
      // The earlier turn has to arrive deeper.
      is_west_deeper = (entry is :east) != (piece.approach?.is_reversed == true)
      if last_whole_block == (if is_west_deeper { turn - 1 } else { turn + 1 }) {
        couple_or_push(edit strings, piece)
      } else {
        strings.push(piece)
      }

      last_whole_block = turn
    } else {
      strings.extend(pieces)
      last_whole_block = none
    }
  }

  strings
}

// Couples a cut to the last one, if it has an approach that's long enough for both.
fn couple_or_push(edit cuts: List<Cut>, cut: Cut) {
  if cut.approach is some(approach)
      and edit cuts.last() is some(last)
      and last.length.checked_add(cut.length) is some(length)
      and length <= approach.max_length {
    last.length = length
  } else {
    cuts.push(cut)
  }
}

pub fn Coupled.turn_of(self, cut: Car) -> Size? { try @turns.get(cut.id) }

// Lists each cut's turn, earliest first.
pub fn Coupled.order(self) -> List<Size> { @turns.filter_map(turn => turn).sorted() }

// Makes moves of cuts here and in the `real` yard, and says whether both allowed them all.
pub fn Coupled.make(edit self, moves: [Move], edit real: Draft) -> Bool {
  claim extends(real, old real)
  claim @draft.moves.is_empty() and @draft.yard.has_layout_of(old @draft.yard)

  for move in moves {
    is_made = @draft.try_move(move)
    @draft.start_here()
    if not is_made { return false }
    room = @draft.yard.tracks[move.from.track].room
    track = real.yard.tracks.get(move.from.track) else return false
    if not real.try_move(Move { ..move, count: track.cars_for_room(move.from.end, room) }) {
      return false
    }
  }

  @draft.start_here()
  true
}
