// Why the cars of a line that's shut keep their order, for as long as they're on it.

part of fixed_order

spec fn ids_seen(yard: Yard, end: TrackEnd?) -> [Int] {
  if end is some(at) { yard.seen_from(at).map(car => car.id) } else { [] }
}

spec fn Line.ids(self, yard: Yard) -> [Int] {
  ids_seen(yard, @front).reversed() + ids_seen(yard, @to) + ids_seen(yard, @back)
}

spec fn Line.is_shut_in(self, yard: Yard) -> Bool {
  (@front is none or @front?.track != @back?.track) and every from: TrackEnd {
    every to: TrackEnd {
      if yard.has_link(from, to) and @has(to.track) {
        (from == @front and to == @to) or (from == @back and to == @to.far_end())
      }
    }
  }
}
