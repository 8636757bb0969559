// A stand-in for the yard, in which a train can be fetched by digging out one cut after another.

must not panic

import ./approaches { Approach, Approaches }
import ./draft { Draft }
import ./track { Car, End }
import ./train { TrainCar }
import ./yard { Move, Refusal, TrackEnd, Yard }

// Each of this yard's cars stands for a cut of the real one's, so that no plan can split a cut. The
// destination's other end has no connections here, so no route disturbs what's been brought in.
pub type Coupled {
  pub draft: Draft,
  // By a cut's id, its turn to be brought in, or none if it isn't to be. Several may share a turn.
  turns: List<Size?>,
}

// `blocks` are the cars that have to come in, in the order that they have to. Unless it keeps
// strings, each car is a cut of its own.
pub fn Coupled.new(
  yard: Yard,
  blocks: [[TrainCar]],
  approaches: Approaches,
  keeps_strings: Bool,
) -> Coupled fails Refusal {
  claim if succeeds {
    result.draft.moves.is_empty() and result.draft.yard.is_open(approaches.entry)
  }

  var turn_of = Map<Int, Size>()
  for turn, block in blocks {
    for car in block { turn_of[car.id] = turn }
  }

  var coupled = Yard.new(), turns = List<Size?>()
  for number, track in yard.tracks {
    var cuts = List.filled_by(track.cars.size, index => {
      Car { id, length, is_under_repair } = track.cars[index]
      turn = turn_of.get(id)
      approach = if turn is none { none } else { approaches.of(number, track, index) }
      Cut { length, is_under_repair, turn, approach }
    })

    if keeps_strings { cuts = strings_among(cuts, blocks, approaches.entry.end) }
    east = TrackEnd { track: coupled.add_track(track.length, :both), end: :east }
    for cut in cuts {
      coupled.add_car(east, Car {
        id: turns.size,
        length: cut.length,
        is_under_repair: cut.is_under_repair,
      })

      turns.push(cut.turn)
    }
  }

  entry = approaches.entry
  far_end = TrackEnd { ..entry, end: entry.end.opposite() }
  for (a, b) in yard.connections {
    if a != far_end and b != far_end { coupled.connect(a, b) }
  }

  coupled.check_open(entry)
  Coupled { draft: Draft(coupled), turns }
}

// Cars that stand together on a track. If they're of several blocks, no other cut has a turn
// among theirs, so any of them will do.
data Cut { length: Int, is_under_repair: Bool, turn: Size?, approach: Approach? }

// Couples the cars of each block that stand together, and then the whole blocks that would arrive
// in the right order. No string is made too long for its approach.
fn strings_among(cars: [Cut], blocks: [[TrainCar]], entry: End) -> List<Cut> {
  var strings = List<Cut>(), last_whole_block: Int? = none
  for run in cars.chunks_by(car => car.turn) {
    var pieces = List<Cut>()
    for car in run { couple_or_push(edit pieces, car) }

    if pieces is [piece] and piece.turn is some(turn) and blocks.get(turn)?.size == run.size {
      // The earlier turn has to arrive deeper.
      is_west_deeper = (entry is :east) != (piece.approach?.is_reversed == true)
      if last_whole_block == (if is_west_deeper { turn - 1 } else { turn + 1 }) {
        couple_or_push(edit strings, piece)
      } else {
        strings.push(piece)
      }

      last_whole_block = turn
    } else {
      strings.extend(pieces)
      last_whole_block = none
    }
  }

  strings
}

// Couples a cut to the last one, if it has an approach that's long enough for both.
fn couple_or_push(edit cuts: List<Cut>, cut: Cut) {
  if cut.approach is some(approach)
      and edit cuts.last() is some(last)
      and last.length.checked_add(cut.length) is some(length)
      and length <= approach.max_length {
    last.length = length
  } else {
    cuts.push(cut)
  }
}

pub fn Coupled.turn_of(self, cut: Car) -> Size? { try @turns.get(cut.id) }

// Makes moves of cuts here and in the `real` yard, and says whether both allowed them all.
pub fn Coupled.make(edit self, moves: [Move], edit real: Draft) -> Bool {
  claim identical(real.start, old real.start) and (old real.moves).is_prefix_of(real.moves)
  claim @draft.moves.is_empty()

  for move in moves {
    invariant identical(real.start, old real.start) and (old real.moves).is_prefix_of(real.moves)

    is_made = @draft.try_move(move)
    @draft.start_here()
    if not is_made { return false }
    room = @draft.yard.tracks[move.from.track].room
    track = real.yard.tracks.get(move.from.track) else return false
    if not real.try_move(Move { ..move, count: track.cars_for_room(move.from.end, room) }) {
      return false
    }
  }

  @draft.start_here()
  true
}
