// What a search remembers.

part of search

// The positions that a search has seen, and the moves to those that it has yet to go on from.
type Visits {
  seen: Set<List<Difference>>,
  queue: Deque<List<Move>>,
  start: ProofOnly<Yard>,
  request: ProofOnly<Request>,
  // A yard for each position, in the order that they were seen.
  yards: ProofOnly<List<Yard>>,
}
  claim every yard in @yards { not @request.is_met_in(yard) }
  claim every position in @seen {
    any yard in @yards { describes(position, @start, yard, @request) }
  }
  claim @queue.size <= @yards.size and @seen.size == @yards.size
  claim every index, moves in @queue.items() {
    leads_to(@start, moves, @yards[@yards.size - @queue.size + index])
  }

spec fn Visits.is_for(self, yard: Yard, request: Request) -> Bool {
  identical(@start, yard) and identical(@request, request)
}

spec fn Visits.is_within(self, max_positions: Int) -> Bool {
  @yards.size <= max(max_positions, 0) + 1
}

// How many of `yards` have left the queue.
spec fn Visits.taken(self) -> Int { @yards.size - @queue.size }

fn Visits.new(yard: Yard, request: Request) -> Visits {
  proved require not request.is_met_in(yard)
  claim result.yards.size == 1
  claim result.is_for(yard, request)
    and result.taken() == 0
    and is_among(result.yards, yard, request)

  var seen = Set<List<Difference>>(), queue = Deque<List<Move>>()
  seen.add([])
  queue.push_back([])
  Visits {
    seen,
    queue,
    start: proof_only(yard),
    request: proof_only(request),
    yards: proof_only([yard]),
  }
}

fn Visits.next(edit self) -> List<Move>? {
  claim @is_for(old @start, old @request) and identical(@yards, old @yards)
  claim if result is some(moves) {
    @taken() == (old self).taken() + 1 and leads_to(@start, moves, @yards[@taken() - 1])
  } else {
    @taken() == (old self).taken() and @taken() == @yards.size
  }

  @queue.pop_front()
}

fn Visits.has(self, position: List<Difference>, draft: Draft) -> Bool {
  proved require describes(position, @start, draft.yard, @request)
  claim result == @seen.has(position)
  claim if result { is_among(@yards, draft.yard, @request) } by {
    if @yards.first_where(yard => describes(position, @start, yard, @request)) is some(yard) {
      described_alike(position, @start, yard, draft.yard, @request)
    }
  }

  @seen.has(position)
}

fn Visits.add(edit self, take position: List<Difference>, draft: Draft) {
  proved require identical(draft.start, @start)
    and describes(position, @start, draft.yard, @request)
  proved require not @seen.has(position) and not @request.is_met_in(draft.yard)
  claim @yards.size == (old @yards).size + 1
  claim @is_for(old @start, old @request) and @taken() == (old self).taken()
  claim grows(old @yards, @yards) and is_among(@yards, draft.yard, @request)

  @seen.add(position)
  @queue.push_back(draft.moves)
  @yards = proof_only(@yards + [draft.yard])
}

spec fn grows(before: [Yard], after: [Yard]) -> Bool {
  before.size <= after.size and every index, yard in before { identical(after[index], yard) }
}

proof fn stays_among(before: [Yard], after: [Yard], request: Request) {
  require grows(before, after)
  claim every yard: Yard {
    if is_among(before, yard, request) { is_among(after, yard, request) }
  }
}
