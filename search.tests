import ./helpers { block, east, in_order, ladder, picture }
import ./train { Train, TrainCar }

fn search_for(yard: Yard, cars: [TrainCar]) -> Outcome {
  search(yard, Layout(yard), :make_up(Train(yard, cars, east(1))), Int.max_value())
}

test "a search tells like cars apart by their blocks" {
  yard = ladder(10, [(20, [1, 2]), (10, []), (10, [])])
  :found(moves) = search_for(yard, in_order([1, 2])) else panic("the cars can change places")
  expect picture(yard.try_moves(moves)) == "| 2 1 | |"
  expect search_for(yard, block(1, [1, 2])) == :found([])
  expect search_for(ladder(10, [(20, [1, 2]), (20, [])]), in_order([1, 2])) == :tried_everything
}
