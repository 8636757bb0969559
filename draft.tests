import ./helpers { east, ladder, move, west }
import ./track { Car }
import ./yard { opposite }

// A positive count is a pull to the lead, and a negative one is a shove back.
fn merged(counts: [Int]) -> List<Int> {
  var yard = ladder(50, [(50, [1, 2])])
  yard.add_car(west(0), Car { id: 3, length: 10 })
  var draft = Draft(yard)
  for count in counts {
    pull = move(count.abs(), east(1), west(0))
    expect draft.try_move(if count > 0 { pull } else { opposite(pull) })
  }

  draft.merged_moves().map(each => if each.to == west(0) { each.count } else { -each.count })
}

test "moves in a row over one connection become one, or none" {
  expect merged([1, 1]) == [2]
  expect merged([2, -1]) == [1]
  expect merged([1, -2]) == [-1]
  expect merged([2, -1, -1]).is_empty()
}
