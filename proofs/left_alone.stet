// Why planning in a yard with no connections to some tracks is just planning to keep off them.

part of yard

pub proof fn replay_leaves_alone(usable: Yard, whole: Yard, tracks: [Int], moves: [Move]) {
  require usable.leaves_alone(whole, tracks)
  claim (replayed(usable, moves) is not none)
    == (keeps_off(moves, tracks) and replayed(whole, moves) is not none)
  claim if replayed(usable, moves) is some(a) and replayed(whole, moves) is some(b) {
    a.leaves_alone(b, tracks)
  }

  last = moves.last() else return
  earlier = moves[..moves.size - 1]
  replay_leaves_alone(usable, whole, tracks, earlier)
  prove keeps_off(moves, tracks)
    == (keeps_off(earlier, tracks)
      and not tracks.has(last.from.track)
      and not tracks.has(last.to.track))
  a = replayed(usable, earlier) else return
  b = replayed(whole, earlier) else return
  move_leaves_alone(a, b, tracks, last)
}

proof fn move_leaves_alone(usable: Yard, whole: Yard, tracks: [Int], move: Move) {
  require usable.leaves_alone(whole, tracks)
  claim usable.allows(move)
    == (whole.allows(move) and not tracks.has(move.from.track) and not tracks.has(move.to.track))
  claim if usable.allows(move) { moved(usable, move).leaves_alone(moved(whole, move), tracks) }

  if not usable.allows(move) { return }
}
