// Carries out a plan in the model, and checks all that it says.

import ./aftermath { Parked }
import ./model { Model }
import ./railyard { Plan, TrainPlan }
import ./train { TrainCar }
import ./yard { TrackEnd }

pub fn check_plan(before: Model, car: Int, to: TrackEnd, plan: Plan) {
  _ = check_fetching(before, [car], to, plan)
  expect plan.moves.is_empty() == (before.first_at(to) == car)
}

pub fn check_train_plan(before: Model, train: [TrainCar], to: TrackEnd, plan: TrainPlan) {
  TrainPlan { moves, cars, parked, put_back } = plan
  after = check_fetching(before, cars, to, Plan { moves, parked, put_back })
  expect after.has_made_up(train, to) and cars.size == train.size
  expect moves.is_empty() == before.has_made_up(train, to)
}

// Checks a plan that's to leave the `wanted` cars first at `to`, in that order. Returns the yard
// that its moves make.
fn check_fetching(before: Model, wanted: [Int], to: TrackEnd, plan: Plan) -> Model {
  after = before.after_all(plan.moves) else panic("the model refuses the plan")
  expect after.ids_from(to).first_items(wanted.size) == wanted
  expect every i in 1..plan.moves.size {
    plan.moves[i - 1].from != plan.moves[i].from or plan.moves[i - 1].to != plan.moves[i].to
  }

  homes = before.others(wanted)
  var parked = List<Parked>()
  for track, ids in after.others(wanted) {
    for id in ids.filter(each => not homes[track].has(each)) {
      home = homes.find_where(others => others.has(id)) else panic("a new car")
      parked.push(Parked { car: id, home, track })
    }
  }

  expect plan.parked == parked
  if parked.any(each => before.has_repair_on(each.home)) {
    expect plan.put_back is none
  } else if plan.put_back is some(back) {
    last = after.after_all(back) else panic("the model refuses to put the cars back")
    expect last.ids_from(to).first_items(wanted.size) == wanted and last.others(wanted) == homes
  } else {
    // The wanted cars can only be in the way of others that came or went on their track.
    expect before.moves_others_on(to.track, plan.moves, wanted)
  }

  after
}
