import ./helpers { fact }

test "a fact that's always right and fast comes up ever more rarely" {
  var progress = Progress.new(), asked_in = List<Int>()
  for session in 1..=40 {
    is_resting = progress.is_resting(fact("7x8"))
    progress.count_session()
    if not is_resting {
      progress.record(fact("7x8"), :fast)
      asked_in.push(session)
    }
  }

  expect asked_in == [1, 2, 5, 11, 23, 35]
}

test "a fact whose rest is over doesn't rest again until it's answered" {
  var progress = Progress.new()
  for _ in 0..2 { progress.record(fact("7x8"), :fast) }
  for _ in 0..5 { progress.count_session() }
  expect not progress.is_resting(fact("7x8"))
}

test "a fact is overdue by the sessions since its rest ended, until it's answered" {
  var progress = Progress.new(), overdue = List<Int>()
  for _ in 0..2 { progress.record(fact("7x8"), :fast) }
  for _ in 0..5 {
    progress.count_session()
    overdue.push(progress.card(fact("7x8")).overdue)
  }

  expect overdue == [0, 0, 1, 2, 3]
  progress.record(fact("7x8"), each(Verdict.all))
  expect progress.card(fact("7x8")).overdue == 0
}

test "nothing is overdue in progress that was saved before that was counted" {
  saved = `{"cards":{"7 × 8":{"box":3,"sat_out":N}}}`.replace("N", each("2", "11"))
  progress = json.decode_saved<Progress>(saved)
  expect not progress.is_resting(fact("7x8")) and progress.card(fact("7x8")).overdue == 0
}

test "progress is saved as readable JSON" {
  var progress = Progress.new()
  progress.record(fact("7x8"), :fast)
  saved = `{"cards":{"7 × 8":{"box":2,"sat_out":0,"overdue":0}},`
    + `"previous":{"fact":"7 × 8","was_wrong":false},"sessions_without_new":0}`
  expect json.encode(progress) == saved
  expect json.decode_saved<Progress>(saved) == progress
}

test "any progress reads back" (progress: Progress) {
  expect json.decode_saved<Progress>(json.encode(progress)) == progress
}

test "a saved box outside 1 to 5 is refused" {
  saved = `{"cards":{"7 × 8":{"box":N}}}`.replace("N", each("0", "6"))
  expect json.decode_saved<Progress>(saved) fails json.Error { .. }
}
