// The order of the cars on a rail yard's tracks, for a program in C. yard.stet has the calls that
// build a yard and move its cars, and this file has the two that propose moves.

must not panic

import ./aftermath { Parked, leaves_none_out, parked_cars, put_back, puts_back }
import ./draft { is_merged }
import ./fixed_order { is_out_of_order_for_good }
import ./held { is_too_full_for }
import ./layout { Layout }
import ./request { Request }
import ./route { Goal }
import ./search { search }
import ./train {
  Train, TrainCar, is_fault_of_train, is_made_up, makes_up, members_come_first,
  same_ids_are_made_up, same_outcome,
}
import ./yard {
  Move, Refusal, TrackEnd, Yard, digs_out, id_names_one_car, keeps_off, keeps_off_repairs,
  replay_keeps_cars, replay_keeps_layout, replay_leaves_alone, replayed,
}

// A middling value for `max_positions`, which isn't a limit on time. In a large yard, a search that
// reaches it can take seconds for one car, and minutes for a long train. README.md has figures.
export const usual_max_positions = 10_000

pub data Plan {
  // The pulls and shoves that dig the car out. There are none if it's already where it's wanted.
  moves: List<Move>,
  // The other cars that those moves leave on another track.
  parked: List<Parked>,
  // Further moves that return all the other cars to their places, and leave this one where it was
  // wanted. This is none if it would be in their way, as it is when it was only uncovered, or if
  // any of them came off a track that holds a car under repair.
  put_back: List<Move>?,
}

pub data TrainPlan {
  // The pulls and shoves that make the train up. There are none if it's made up already.
  moves: List<Move>,
  // The ids of the train's cars, as they then stand from the end where it was wanted.
  cars: List<Int>,
  // The cars outside the train that those moves leave on another track.
  parked: List<Parked>,
  // Further moves that return all the cars outside the train to their places, and leave the train
  // as it stands. This may be none if one of those came or went on the destination, and is if one
  // came off a track that holds a car under repair.
  put_back: List<Move>?,
}

pub type NoPlan =
  // A car or a track doesn't exist, the end is closed, or a car is under repair and has to move. A
  // train is also refused for no cars, a car that's listed twice or is under repair anywhere, or a
  // length that overfills the destination.
  | refused(Refusal)
  // The connections, the tracks' lengths, cars under repair or tracks that are left alone keep a
  // car from that end.
  | no_route
  // No position that the cars can get into has the car, or the train, at that end. That's also the
  // answer if a car in the way is too long ever to leave its track.
  | no_room
  // The search reached `max_positions`. There may still be a plan.
  | gave_up

// Proposes moves after which `car` stands first at the open end `to`. That may be an end of its own
// track, if it only has to be uncovered. The yard isn't changed.
//
// A yard with room to spare seldom needs a search. In a tight one, this searches up to
// `max_positions` other arrangements of the cars. Each takes longer in a larger yard, and is kept
// in memory until the call returns.
export fn plan_dig(yard: Yard, car: Int, to: TrackEnd, max_positions: Int) -> Plan fails NoPlan {
  // **A proposed list can be carried out as written,** and it digs out the car.
  claim if succeeds { digs_out(yard, result.moves, car, to) }

  // **So can the put-back moves,** and they return every other car to its place.
  claim if succeeds and result.put_back is some(back) {
    replayed(yard, result.moves) is some(after) and puts_back(back, yard, after, [car], to)
  }

  // **Neither list sets cars on a track that holds a car under repair.**
  claim if succeeds {
    keeps_off_repairs(result.moves, yard) and keeps_off_repairs(result.put_back else [], yard)
  }

  // Neither list takes a move straight back, or splits one move into two in a row.
  claim if succeeds {
    is_merged(result.moves) and is_merged(result.put_back else [])
  }

  // Each car that's listed as parked came from its `home`, and is left where the list says.
  claim if succeeds and replayed(yard, result.moves) is some(after) {
    every each in result.parked { each.is_true_of(yard, after, [car]) }
  }

  // No car is left out of that list, apart from the one that was dug out.
  claim if succeeds and replayed(yard, result.moves) is some(after) {
    leaves_none_out(result.parked, yard, after, [car])
  }

  // **It never says that a car can't be dug out when some list of moves would do it.**
  claim if fails problem and problem is not :gave_up {
    every moves: List<Move> { not digs_out(yard, moves, car, to) }
  }

  claim if fails :refused(reason) { is_fault_of_request(reason, yard, car, to) }

  claim terminates

  goal = goal_in(yard, car, to) catch reason { fail :refused(reason) }
  moves = moves_to_meet(yard, :dig(goal), max_positions)
  after = yard.try_moves(moves) catch _ { panic("the planner's moves can be carried out") }
  Plan {
    moves,
    parked: parked_cars(yard, after, [car]),
    put_back: put_back(yard, moves, after, [car], to),
  }
}

// Proposes moves after which `cars` are the first ones at the open end `to`, with the lower blocks
// nearer to it. They may be listed in any order. No move is from or to a track that's `left_alone`.
// The yard isn't changed, and `max_positions` limits the search as it does for `plan_dig`. A search
// takes longer for a longer train, and can take minutes at `usual_max_positions`.
export fn plan_train(
  yard: Yard,
  cars: [TrainCar],
  to: TrackEnd,
  left_alone: [Int],
  max_positions: Int,
) -> TrainPlan fails NoPlan {
  // **The moves can be carried out as written,** and leave the train made up as its `cars` say.
  claim if succeeds {
    result.cars.size == cars.size
      and replayed(yard, result.moves) is some(after)
      and is_made_up(after, cars, to)
      and after.has_in_front(result.cars, to)
  }

  // **So can the put-back moves.** They return every other car to its place, and leave the train.
  claim if succeeds and result.put_back is some(back) {
    replayed(yard, result.moves) is some(after)
      and puts_back(back, yard, after, result.cars, to)
      and makes_up(after, back, cars, to)
  }

  // **Neither list touches a track that's left alone,** or sets cars on one under repair.
  claim if succeeds {
    keeps_off(result.moves, left_alone) and keeps_off(result.put_back else [], left_alone)
  }

  claim if succeeds {
    keeps_off_repairs(result.moves, yard) and keeps_off_repairs(result.put_back else [], yard)
  }

  // Neither list takes a move straight back, or splits one move into two in a row.
  claim if succeeds {
    is_merged(result.moves) and is_merged(result.put_back else [])
  }

  // The parked cars are just those outside the train that end on another track.
  claim if succeeds and replayed(yard, result.moves) is some(after) {
    leaves_none_out(result.parked, yard, after, result.cars)
      and every each in result.parked { each.is_true_of(yard, after, result.cars) }
  }

  // **It never says that a train can't be made up when some list of moves would do it.**
  claim if fails problem and problem is :no_route | :no_room {
    every moves: List<Move> {
      not (keeps_off(moves, left_alone) and makes_up(yard, moves, cars, to))
    }
  }

  claim if fails :refused(reason) {
    is_fault_of_train(reason, yard, cars, to)
      or (reason is :no_such_track(track) and left_alone.has(track) and not yard.has_track(track))
  }

  claim terminates

  train = Train(yard, cars, to) catch reason { fail :refused(reason) }
  usable = yard.leaving_alone(left_alone) catch reason { fail :refused(reason) }

  moves = moves_to_meet(usable, :make_up(train), max_positions) catch problem {
    proof if problem is not :gave_up {
      prove every list: List<Move> {
        not (keeps_off(list, left_alone) and makes_up(yard, list, cars, to))
      } by {
        same_outcome(usable, yard, left_alone, list, cars, to)
      }
    }

    fail problem
  }

  after = usable.try_moves(moves) catch _ { panic("the planner's moves can be carried out") }
  ids = train.line_up(after) else panic("the planner's moves make the train up")
  back = put_back(usable, moves, after, ids, to)

  proof replay_leaves_alone(usable, yard, left_alone, moves)
  spec really_after = replayed(yard, moves) else yard
  proof if back is some(list) {
    replay_leaves_alone(after, really_after, left_alone, list)
    same_ids_are_made_up(really_after, replayed(really_after, list) else yard, ids, cars, to)
  }

  TrainPlan { moves, cars: ids, parked: parked_cars(usable, after, ids), put_back: back }
}

// Looks for a reason why there can be no plan, and searches only if it finds none.
fn moves_to_meet(yard: Yard, request: Request, max_positions: Int) -> List<Move> fails NoPlan {
  proved require request.is_in(yard)
  claim if succeeds { request.is_met_by(yard, result) and is_merged(result) }
  claim never fails :refused(_)
  claim if fails problem and problem is not :gave_up {
    every moves: List<Move> { not request.is_met_by(yard, moves) }
  }

  if request is :make_up(train) and train.line_up(yard) is not none { return [] }

  layout = Layout(yard, request.held_ids_in(yard))
  if not request.is_in_reach(yard, layout) {
    // If only held cars are in the way, there's a route, but those cars have no room to leave it.
    fail if request.is_in_reach(yard, Layout(yard)) { :no_room } else { :no_route }
  }

  if request is :make_up(train) {
    if is_too_full_for(yard, train.to.track, train.members) {
      prove every moves: List<Move> { not makes_up(yard, moves, train.cars, train.to) } by {
        members_come_first(train, yard, moves, layout.held_ids)
      }

      fail :no_room
    }

    if is_out_of_order_for_good(yard, train) { fail :no_room }
  }

  match search(yard, layout, request, max_positions) {
    :found(moves) => moves
    :tried_everything => fail :no_room
    :reached_limit => fail :gave_up
  }
}

fn goal_in(yard: Yard, id: Int, to: TrackEnd) -> Goal fails Refusal {
  claim if succeeds {
    result.is_in(yard) and result.car.id == id and result.to == to
  }

  claim if fails reason { is_fault_of_request(reason, yard, id, to) }
  claim if fails {
    every moves: List<Move> { not digs_out(yard, moves, id, to) }
  } by {
    refusal_is_final(yard, id, to, moves)
  }

  at = yard.locate(id)
  yard.check_open(to)
  car = yard.tracks[at.track].cars[at.index]
  if car.is_under_repair and at.track != to.track { fail :car_under_repair(id) }
  Goal { car, to }
}

spec fn is_fault_of_request(reason: Refusal, yard: Yard, id: Int, to: TrackEnd) -> Bool {
  match reason {
    :no_such_car(named) => named == id and not yard.has_car(id)
    :car_under_repair(named) => named == id and is_under_repair_elsewhere(yard, id, to.track)
    else => yard.is_fault_of_end(reason, to)
  }
}

// Says that a car is under repair on another track than this one.
spec fn is_under_repair_elsewhere(yard: Yard, id: Int, track: Int) -> Bool {
  any number, other in yard.tracks {
    number != track and any car in other.cars { car.id == id and car.is_under_repair }
  }
}

proof fn refusal_is_final(yard: Yard, id: Int, to: TrackEnd, moves: [Move]) {
  claim if digs_out(yard, moves, id, to) {
    yard.has_car(id) and yard.is_open(to) and not is_under_repair_elsewhere(yard, id, to.track)
  }

  after = replayed(yard, moves) else return
  if not after.has_first(id, to) { return }
  replay_keeps_layout(yard, moves, after)
  replay_keeps_cars(yard, moves, after)
  first = after.seen_from(to)[0]
  id_names_one_car(after, to.track, first)
}
