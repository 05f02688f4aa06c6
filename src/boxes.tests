import ./helpers { fact }

test "an answer that comes exactly at the limit is in time" {
  expect judge(fact("7 x 8"), Answer { number: 56, took: 3s }, 3s) == :fast
  expect judge(fact("7 x 8"), Answer { number: 56, took: 3s + 1us }, 3s) == :slow
}

test "a wrong answer is wrong at any speed" {
  number: Int? = each(15, -56, none)
  expect judge(fact("7 x 8"), Answer { number, took: each(0s, 1h) }, 3s) == :wrong
}

test "each verdict's move from each box" {
  all: List<BoxNumber> = [1, 2, 3, 4, 5]
  expect all.map(box => next_box(box, :fast)) == [2, 3, 4, 5, 5]
  expect all.map(box => next_box(box, :slow)) == [1, 2, 3, 4, 5]
  expect all.map(box => next_box(box, :wrong)) == [1, 1, 1, 1, 1]
}
