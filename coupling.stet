// A stand-in for the yard, in which a train can be fetched by digging out one cut after another.

must not panic

import ./draft { Draft }
import ./track { Car }
import ./train { TrainCar }
import ./yard { Move, Refusal, TrackEnd, Yard }

// Each of this yard's cars stands for a cut of the real one's. The destination's other end has no
// connections here, so no route disturbs the cars that have been brought in.
pub type Coupled {
  pub draft: Draft,
  // By a cut's id, its turn to be brought in, or none if it isn't to be. Several may share a turn.
  turns: List<Size?>,
}

// `blocks` are the cars that have to come in by `entry`, in the order that they have to.
pub fn Coupled.new(yard: Yard, blocks: [[TrainCar]], entry: TrackEnd) -> Coupled fails Refusal {
  claim if succeeds {
    result.draft.moves.is_empty() and result.draft.yard.is_open(entry)
  }

  var turn_of = Map<Int, Size>()
  for turn, block in blocks {
    for car in block { turn_of[car.id] = turn }
  }

  var coupled = Yard.new(), turns = List<Size?>()
  for track in yard.tracks {
    east = TrackEnd { track: coupled.add_track(track.length, :both), end: :east }
    for car in track.cars {
      coupled.add_car(east, Car { ..car, id: turns.size })
      turns.push(turn_of.get(car.id))
    }
  }

  far_end = TrackEnd { ..entry, end: entry.end.opposite() }
  for (a, b) in yard.connections {
    if a != far_end and b != far_end { coupled.connect(a, b) }
  }

  coupled.check_open(entry)
  Coupled { draft: Draft(coupled), turns }
}

pub fn Coupled.turn_of(self, cut: Car) -> Size? { try @turns.get(cut.id) }

// Makes moves of cuts here and in the `real` yard, and says whether both allowed them all.
pub fn Coupled.make(edit self, moves: [Move], edit real: Draft) -> Bool {
  claim identical(real.start, old real.start) and (old real.moves).is_prefix_of(real.moves)
  claim @draft.moves.is_empty()

  for move in moves {
    invariant identical(real.start, old real.start) and (old real.moves).is_prefix_of(real.moves)

    is_made = @draft.try_move(move)
    @draft.start_here()
    if not is_made { return false }
    room = @draft.yard.tracks[move.from.track].room
    track = real.yard.tracks.get(move.from.track) else return false
    if not real.try_move(Move { ..move, count: track.cars_for_room(move.from.end, room) }) {
      return false
    }
  }

  @draft.start_here()
  true
}
