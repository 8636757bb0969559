// Why parking a string brings the buried car closer, and leaves its route free.

part of parking

proof fn trip_does_its_job(yard: Yard, reserved: Reserved, from: TrackEnd, left: Int, trip: Trip) {
  require trip.is_sound(yard, reserved, from, left)

  spec after = trip.way(from).outcome(yard, trip.count)
  claim reserved.keeps_room(yard, after)
  claim if from.track != reserved.exit.track {
    reserved.keeps_exit(yard, after)
      and after.tracks[from.track].room == yard.tracks[from.track].room + trip.length
  }

  claim every car: Car {
    if from == reserved.exit and stands_behind(yard.seen_from(from), car, left) {
      stands_behind(after.seen_from(from), car, left - trip.length)
    }
  } by {
    comes_forward(yard.seen_from(from), car, left, trip.count)
    stays_behind(yard.seen_from(from)[trip.count..], car, left - trip.length, after.seen_from(from))
  }
}

pub proof fn shortfall_shrinks(reserved: Reserved, before: Yard, after: Yard, track: Int) {
  require reserved.keeps_room(before, after), reserved.room.has(track)
  claim reserved.shortfall_in(after) <= reserved.shortfall_in(before)
  claim if gains_room(before, after, track, reserved.room[track]) {
    reserved.shortfall_in(after) < reserved.shortfall_in(before)
  }
}
