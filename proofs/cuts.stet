// Why parking a string brings the buried car closer, and leaves its route free.

part of parking

proof fn cut_does_its_job(yard: Yard, reserved: Reserved, from: TrackEnd, left: Int, cut: Cut) {
  require cut.is_sound(yard, reserved, from, left)

  spec after = cut.way(from).outcome(yard, cut.count)
  claim reserved.keeps_room(yard, after)
  claim if from.track != reserved.exit.track {
    reserved.keeps_exit(yard, after)
      and after.tracks[from.track].room == yard.tracks[from.track].room + cut.length
  }

  claim every car: Car {
    if from == reserved.exit and stands_behind(yard.seen_from(from), car, left) {
      stands_behind(after.seen_from(from), car, left - cut.length)
    }
  } by {
    comes_forward(yard.seen_from(from), car, left, cut.count)
    stays_behind(yard.seen_from(from)[cut.count..], car, left - cut.length, after.seen_from(from))
  }
}

pub proof fn shortfall_shrinks(reserved: Reserved, before: Yard, after: Yard, track: Int) {
  require reserved.keeps_room(before, after), reserved.room.has(track)
  claim reserved.shortfall_in(after) <= reserved.shortfall_in(before)
  claim if gains_room(before, after, track, reserved.room[track]) {
    reserved.shortfall_in(after) < reserved.shortfall_in(before)
  }
}
