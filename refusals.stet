// What each refusal says about a yard. The office acts on the track or the car that a refusal
// names, so the calls claim that it's really at fault. If several things are wrong, any may be
// named.

part of yard

pub spec fn Yard.is_fault_of_end(self, reason: Refusal, at: TrackEnd) -> Bool {
  match reason {
    :no_such_track(track) => track == at.track and not @has_track(track)
    :closed_end(named) => named == at and @has_track(at.track) and not @is_open(at)
    else => false
  }
}

spec fn Yard.is_fault_of_ends(self, reason: Refusal, a: TrackEnd, b: TrackEnd) -> Bool {
  match reason {
    :same_track(track) => track == a.track and track == b.track
    else => @is_fault_of_end(reason, a) or @is_fault_of_end(reason, b)
  }
}

spec fn Yard.is_fault_of_arrival(self, reason: Refusal, at: TrackEnd, car: Car) -> Bool {
  match reason {
    :bad_length => car.length <= 0
    :duplicate_car(id) => id == car.id and @has_car(id)
    :overfills(track) =>
      track == at.track and @has_track(track) and car.length > @tracks[track].room
    else => @is_fault_of_end(reason, at)
  }
}

spec fn Yard.is_fault_of_car_length(self, reason: Refusal, car: Int, length: Int) -> Bool {
  match reason {
    :bad_length => length <= 0
    :no_such_car(id) => id == car and not @has_car(id)
    :overfills(track) => @has_track(track) and not would_fit(@tracks[track], car, length)
    else => false
  }
}

spec fn Yard.is_fault_of_track_length(self, reason: Refusal, track: Int, length: Int) -> Bool {
  match reason {
    :bad_length => length <= 0
    :no_such_track(named) => named == track and not @has_track(track)
    :overfills(named) =>
      named == track and @has_track(track) and @tracks[track].cars.sum(car => car.length) > length
    else => false
  }
}

spec fn Yard.is_fault_of_pull(self, reason: Refusal, from: TrackEnd, count: Int) -> Bool {
  cars = @seen_from(from)
  match reason {
    :too_few_cars(track) => track == from.track and @has_track(track) and count > cars.size
    :car_under_repair(id) => {
      any depth, car in cars { depth < count and car.id == id and car.is_under_repair }
    }
    else => @is_fault_of_end(reason, from)
  }
}

spec fn Yard.is_fault_of_move(self, reason: Refusal, move: Move) -> Bool {
  cars = @seen_from(move.from)
  match reason {
    :not_connected => not @connections.has((move.from, move.to))
    :bad_count => move.count <= 0
    :overfills(track) => {
      track == move.to.track
        and @has_track(track)
        and 0 <= move.count <= cars.size
        and cars[..move.count].sum(car => car.length) > @tracks[track].room
    }
    :car_under_repair(id) => {
      @is_fault_of_pull(reason, move.from, move.count)
        or any car in @seen_from(move.to) { car.id == id and car.is_under_repair }
    }
    else => {
      @is_fault_of_ends(reason, move.from, move.to)
        or @is_fault_of_pull(reason, move.from, move.count)
    }
  }
}

// Says that the moves before the one that's named can be made, and that it then has this fault.
spec fn Yard.is_fault_of_list(self, bad: BadMove, moves: [Move]) -> Bool {
  0 <= bad.index < moves.size
    and replayed(self, moves[..bad.index]) is some(draft)
    and draft.is_fault_of_move(bad.reason, moves[bad.index])
}
