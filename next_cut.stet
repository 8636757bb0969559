// Chooses which of a train's cuts to dig out next, and how to park the cars in its way.

must not panic

import ./approaches { Access, Approaches }
import ./coupling { Coupled }
import ./parking { Rules }
import ./route { Goal }
import ./yard { Yard, id_names_one_car }

// Which cuts may come next.
pub type Pick =
  | earliest_turn
  // To stand right, cuts that come by the other end have to come in the opposite order.
  | latest_stranded
  | any_stranded

// Returns the goal of bringing in the least buried of the cuts that `pick` allows, by one of the
// `approaches`. Returns none if all of those have come in.
pub fn next_goal(cuts: Coupled, access: Access, approaches: Approaches, pick: Pick) -> Goal? {
  proved require cuts.draft.yard.is_open(approaches.entry)
  claim if result is some(goal) { goal.is_in(cuts.draft.yard) and goal.to == approaches.entry }

  yard = cuts.draft.yard
  waiting = waiting_cuts(cuts, approaches.entry.track)
  choices = picked(yard, waiting, access, pick)
  next = try choices.min_by(cut => cut.depth(yard, approaches))
  car = yard.tracks[next.track].cars[next.index]
  proof id_names_one_car(yard, next.track, car)
  Goal { car, to: approaches.entry, rules: parking_rules(waiting, approaches) }
}

// Where a cut of the train stands, and its turn to be brought in.
data Waiting { track: Int, index: Int, turn: Size }

spec fn Waiting.is_in(self, yard: Yard) -> Bool {
  yard.has_track(@track) and 0 <= @index < yard.tracks[@track].cars.size
}

// Lists the train's cuts that aren't on the destination.
fn waiting_cuts(cuts: Coupled, destination: Int) -> List<Waiting> {
  claim every cut in result { cut.is_in(cuts.draft.yard) }

  var waiting = List<Waiting>()
  for number, track in cuts.draft.yard.tracks {
    if number == destination { continue }
    for index, cut in track.cars {
      if cuts.turn_of(cut) is some(turn) { waiting.push(Waiting { track: number, index, turn }) }
    }
  }

  waiting
}

fn picked(yard: Yard, waiting: [Waiting], access: Access, pick: Pick) -> List<Waiting> {
  proved require every cut in waiting { cut.is_in(yard) }
  claim every cut in result { cut.is_in(yard) }

  if pick is :earliest_turn {
    earliest = waiting.min_by(cut => cut.turn) else return []
    return waiting.filter(cut => cut.turn == earliest.turn)
  }

  stranded = waiting.filter(cut => access.is_stranded(cut.track, yard.tracks[cut.track], cut.index))
  if pick is :any_stranded { return stranded }
  latest = stranded.max_by(cut => cut.turn) else return []
  stranded.filter(cut => cut.turn == latest.turn)
}

// Counts the cuts between this one and the end that it will leave by.
fn Waiting.depth(self, yard: Yard, approaches: Approaches) -> Int {
  proved require @is_in(yard)

  track = yard.tracks[@track]
  exit = approaches.of(@track, track, @index)?.exit else approaches.entry.end
  if exit is :west { @index } else { track.cars.size - 1 - @index }
}

// No turn is as late as this, since no list is as long.
const last_turn = 1 << 48

// Has cars parked where they won't bury the next cuts, or be cut off from the entry. The
// destination is the most urgent track of all.
fn parking_rules(waiting: [Waiting], approaches: Approaches) -> Rules {
  var rules = Rules { seals_destination: true, closed: approaches.dead_ends }
  rules.urgency[approaches.entry.track] = last_turn + 1
  for Waiting { track, turn, .. } in waiting {
    rules.urgency[track] = max(last_turn - turn, rules.urgency.get(track) else 0)
  }

  rules
}
