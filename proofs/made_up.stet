// What it takes for a train to be made up, and what follows from that.

part of train

// Says that the first cars have blocks, and that those are in order. That's all that a search sees.
pub spec fn Train.shows_blocks_in(self, yard: Yard) -> Bool {
  line = yard.seen_from(@to)
  yard.is_open(@to)
    and @cars.size <= line.size
    and (every depth in 0..@cars.size { @blocks.has(line[depth].id) })
    and every far in 0..@cars.size {
      every near in 0..far { @blocks[line[near].id] <= @blocks[line[far].id] }
    }
}

// No id is in the yard twice, so as many cars as the train has must be all of them.
pub proof fn blocks_tell_all(train: Train, yard: Yard) {
  claim is_made_up(yard, train.cars, train.to) == train.shows_blocks_in(yard)

  if not train.shows_blocks_in(yard) { return }
  first = yard.seen_from(train.to)[..train.cars.size]
  ids_differ(yard, train.to)
  ids = train.cars.map(car => car.id)
  pigeonhole(first, car => car.id, ids)
}

// In a train that's made up, each of its cars has only its own ahead of it, and one has none.
pub proof fn members_come_first(train: Train, start: Yard, moves: [Move], held_ids: Set<Int>) {
  require train.is_in(start), every id in held_ids { not train.blocks.has(id) }
  claim if makes_up(start, moves, train.cars, train.to) and replayed(start, moves) is some(after) {
    (every car in train.members { is_exposed(after.seen_from(train.to), car, held_ids) })
      and any car in train.members { after.has_first(car.id, train.to) }
  }

  after = replayed(start, moves) else return
  if not is_made_up(after, train.cars, train.to) { return }
  replay_keeps_cars(start, moves, after)
  line = after.seen_from(train.to)
  prove every depth in 0..train.cars.size { train.members.has(line[depth]) } by {
    prove any car in train.members { car.id == line[depth].id }
  }

  prove are_free(line[..train.cars.size], held_ids)
  prove every car in train.members { is_exposed(line, car, held_ids) }
}

pub proof fn same_ids_are_made_up(a: Yard, b: Yard, ids: [Int], cars: [TrainCar], to: TrackEnd) {
  require is_made_up(a, cars, to), ids.size == cars.size
  require a.has_in_front(ids, to), b.has_in_front(ids, to)
  claim is_made_up(b, cars, to)
}

pub proof fn same_outcome(
  usable: Yard,
  whole: Yard,
  tracks: [Int],
  moves: [Move],
  cars: [TrainCar],
  to: TrackEnd,
) {
  require usable.leaves_alone(whole, tracks)
  claim makes_up(usable, moves, cars, to)
    == (keeps_off(moves, tracks) and makes_up(whole, moves, cars, to))

  replay_leaves_alone(usable, whole, tracks, moves)
}

proof fn among_has_just_the_train(yard: Yard, cars: [TrainCar]) {
  spec members = among(yard, cars)
  claim every car in members {
    names(cars, car.id) and car.length > 0 and yard.has_car(car.id) and yard.is_only(car)
  }

  claim every wanted in cars {
    not yard.has_car(wanted.id) or any car in members { car.id == wanted.id }
  }

  prove every car in members {
    names(cars, car.id) and any track in yard.tracks { track.cars.has(car) }
  }

  prove every number, track in yard.tracks {
    every car in track.cars {
      car.length > 0 and yard.has_car(car.id) and yard.is_only(car)
    }
  } by {
    id_names_one_car(yard, number, car)
  }

  prove every wanted in cars {
    not yard.has_car(wanted.id) or any car in members { car.id == wanted.id }
  } by {
    if yard.locate(wanted.id) returns at {
      car = yard.tracks[at.track].cars[at.index]
      prove yard.tracks[at.track].cars.filter(each => names(cars, each.id)).has(car)
      prove members.has(car)
    }
  }
}
