// A request to make up a train: which ones are refused, and when the train is made up.

must not panic

part proofs/made_up

import ./track { Car, are_free, has_no_repairs, is_exposed }
import ./yard {
  Move, Refusal, TrackEnd, Yard, id_names_one_car, ids_differ, keeps_off, replay_keeps_cars,
  replay_leaves_alone, replayed,
}

// A car that's wanted in a train. A lower block stands nearer the end where the train is wanted.
pub data TrainCar { id: Int, block: Int }

// To get `cars` to stand first at the open end `to`, in block order.
pub type Train {
  pub readonly cars: List<TrainCar>,
  // Each car's block, by its id.
  pub readonly blocks: Map<Int, Int>,
  pub readonly to: TrackEnd,
  // The same cars as the yard has them, their length, and how much longer the destination is.
  pub readonly members: List<Car>,
  pub readonly length: Int,
  pub readonly spare_length: Int,
}
  claim @cars.size > 0 and lists_blocks(@blocks, @cars)
  claim @length == @members.sum(car => car.length) and @length >= 0

spec fn lists_blocks(blocks: Map<Int, Int>, cars: [TrainCar]) -> Bool {
  cars.all_distinct(car => car.id)
    and (every car in cars { blocks.get(car.id) == car.block })
    and every id, _ in blocks { names(cars, id) }
}

spec fn names(cars: [TrainCar], id: Int) -> Bool {
  any car in cars { car.id == id }
}

// Says that its end is open, and that its members are just its cars, all in the yard and sound.
pub spec fn Train.is_in(self, yard: Yard) -> Bool {
  yard.is_open(@to)
    and (every car in @members {
      names(@cars, car.id)
        and yard.has_car(car.id)
        and yard.is_only(car)
        and not car.is_under_repair
    })
    and every wanted in @cars {
      any car in @members { car.id == wanted.id }
    }
}

pub fn Train.new(yard: Yard, cars: [TrainCar], to: TrackEnd) -> Train fails Refusal {
  claim if succeeds {
    result.cars == cars and result.to == to and result.is_in(yard)
  }

  claim if fails reason { is_fault_of_train(reason, yard, cars, to) }

  blocks = blocks_of(cars)
  yard.check_open(to)
  members = yard.tracks.flat_map(track => track.cars.filter(car => blocks.has(car.id)))
  prove every id: Int { blocks.has(id) == names(cars, id) }
  prove every track in yard.tracks {
    track.cars.filter(car => blocks.has(car.id)) == track.cars.filter(car => names(cars, car.id))
  }

  prove members == among(yard, cars)
  proof among_has_just_the_train(yard, cars)
  ids = Set.of(members.map(car => car.id))
  if cars.first_where(car => not ids.has(car.id)) is some(car) { fail :no_such_car(car.id) }

  var spare_length = yard.tracks[to.track].length
  for index, car in members {
    invariant spare_length
      == yard.tracks[to.track].length - members[..index].sum(each => each.length)
    invariant has_no_repairs(members[..index])

    if car.is_under_repair { fail :car_under_repair(car.id) }
    if car.length > spare_length { fail :overfills(to.track) }
    spare_length -= car.length
  }

  length = yard.tracks[to.track].length - spare_length
  Train { cars, blocks, to, members, length, spare_length }
}

fn blocks_of(cars: [TrainCar]) -> Map<Int, Int> fails Refusal {
  claim if succeeds { cars.size > 0 and lists_blocks(result, cars) }
  claim if fails reason { is_fault_of_list(reason, cars) }

  if cars.is_empty() { fail :bad_count }
  var blocks = Map<Int, Int>()
  for index, car in cars {
    invariant lists_blocks(blocks, cars[..index])

    if blocks.has(car.id) { fail :duplicate_car(car.id) }
    blocks[car.id] = car.block
  }

  blocks
}

// Returns the train's cars as they stand from its end, or none if it isn't made up.
pub fn Train.line_up(self, yard: Yard) -> List<Int>? {
  claim (result is not none) == is_made_up(yard, @cars, @to)
  claim if result is some(ids) { ids.size == @cars.size and yard.has_in_front(ids, @to) }

  proof blocks_tell_all(self, yard)
  ids = try yard.first_ids(@to, @cars.size)
  if not ids.all(id => @blocks.has(id)) { return none }
  if ids.map(id => @blocks[id]).is_sorted() { ids } else { none }
}

// Says that `cars` are the first ones at the open end `to`, with no other car among them, and that
// a lower block always stands nearer that end than a higher one.
pub spec fn is_made_up(yard: Yard, cars: [TrainCar], to: TrackEnd) -> Bool {
  line = yard.seen_from(to)
  yard.is_open(to)
    and cars.size <= line.size
    and (every depth in 0..cars.size { names(cars, line[depth].id) })
    and (every car in cars {
      any depth in 0..cars.size { line[depth].id == car.id }
    })
    and every far in 0..cars.size {
      every near in 0..far { may_precede(cars, line[near].id, line[far].id) }
    }
}

// Says that `moves` can be carried out, and then leave the train made up.
pub spec fn makes_up(yard: Yard, moves: [Move], cars: [TrainCar], to: TrackEnd) -> Bool {
  replayed(yard, moves) is some(after) and is_made_up(after, cars, to)
}

spec fn may_precede(cars: [TrainCar], near: Int, far: Int) -> Bool {
  every a in cars {
    every b in cars { a.id != near or b.id != far or a.block <= b.block }
  }
}

pub spec fn is_fault_of_train(reason: Refusal, yard: Yard, cars: [TrainCar], to: TrackEnd) -> Bool {
  match reason {
    :bad_count | :duplicate_car(_) => is_fault_of_list(reason, cars)
    :no_such_car(id) => names(cars, id) and not yard.has_car(id)
    :car_under_repair(id) => any car in among(yard, cars) { car.id == id and car.is_under_repair }
    :overfills(track) => {
      track == to.track
        and yard.has_track(track)
        and among(yard, cars).sum(car => car.length) > yard.tracks[track].length
    }
    else => yard.is_fault_of_end(reason, to)
  }
}

spec fn is_fault_of_list(reason: Refusal, cars: [TrainCar]) -> Bool {
  match reason {
    :bad_count => cars.is_empty()
    :duplicate_car(id) => any index, car in cars { car.id == id and names(cars[..index], id) }
    else => false
  }
}

// The yard's cars that are in the train.
spec fn among(yard: Yard, cars: [TrainCar]) -> [Car] {
  yard.tracks.flat_map(track => track.cars.filter(car => names(cars, car.id)))
}
