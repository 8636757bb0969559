// Finds plans for yards that are too tight for the direct way, by making other moves first.

import ./direct { direct_plan }
import ./draft { Draft }
import ./layout { Layout }
import ./route { Goal }
import ./track { Car }
import ./yard { Move, Yard }

pub type Outcome = found(List<Move>) | tried_everything | reached_limit

// Tries the direct way from the yard as it stands, then from each position that's one move away,
// then two, and so on. The direct way can't fail once the goal is met, so if the positions run out,
// there's no plan. `max_positions` doesn't count the first.
pub fn search(yard: Yard, layout: Layout, goal: Goal, max_positions: Int) -> Outcome {
  proved require identical(layout.yard, yard) and goal.is_in(yard)

  var draft = Draft(yard)
  if direct_plan(edit draft, layout, goal) is some(moves) { return :found(moves) }

  var seen = Set<List<Difference>>(), queue = Deque<List<Move>>()
  seen.add([])
  queue.push_back([])
  while queue.pop_front() is some(moves_so_far) {
    draft.make(moves_so_far)
    for (from, to) in yard.connections {
      // If a string can't make a move, nor can a longer one.
      var count = 1
      while draft.try_move(Move { from, to, count }) {
        position = differences(draft, yard, goal.car)
        if not seen.has(position) {
          if seen.size > max_positions { return :reached_limit }
          if direct_plan(edit draft, layout, goal) is some(moves) { return :found(moves) }
          seen.add(position)
          queue.push_back(draft.moves)
        }

        draft.rewind(moves_so_far.size)
        count += 1
      }
    }

    draft.rewind(0)
  }

  :tried_everything
}

// All that a plan depends on about a car. Swapping two of one kind doesn't make a new position.
type Kind = wanted | under_repair | ordinary(Int)

// How a track differs from the start: it has `middle` between cars that are as they were.
type Difference { track: Int, same_at_west: Int, middle: List<Kind>, same_at_east: Int }

// Identifies a position by what has changed, which stays small however large the yard is.
fn differences(draft: Draft, start: Yard, wanted: Car) -> List<Difference> {
  var touched = draft.moves.flat_map(move => [move.from.track, move.to.track]).sorted()
  touched.dedup()
  touched.filter_map(track => {
    before = kinds(start.tracks[track].cars, wanted)
    now = kinds(draft.yard.tracks[track].cars, wanted)
    if now == before { return none }

    same_at_west = common_prefix(before, now)
    same_at_east = common_prefix(before[same_at_west..].reversed(), now[same_at_west..].reversed())
    Difference {
      track,
      same_at_west,
      middle: now[same_at_west..now.size - same_at_east],
      same_at_east,
    }
  })
}

fn kinds(cars: [Car], wanted: Car) -> List<Kind> {
  cars.map(car => {
    if car.id == wanted.id { return Kind.wanted }
    if car.is_under_repair { :under_repair } else { :ordinary(car.length) }
  })
}

fn common_prefix(a: [Kind], b: [Kind]) -> Int {
  var size = 0
  while size < a.size and size < b.size and a[size] == b[size] { size += 1 }
  size
}
