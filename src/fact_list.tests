import ./helpers { fact }

const two_facts = "1 + 2, 3 x 4\n"

fn mistakes(text: Str) -> List<Text> {
  _ = parse(text) catch e { return e.messages }
  []
}

test "the starter list is valid" {
  list = parse(starter)
  expect list.time_limit == 6s and list.facts.size == 14
}

test "comments, blank lines, spare commas and Windows habits are allowed" {
  list = parse("\u{feff}# mine\r\n7x8,, 3+4, # hard: 9x9\r\n\r\nTime Limit : 4 # for now\r\n5*5")
  expect list.time_limit == 4s
  expect list.facts.keys() == [fact("7x8"), fact("3+4"), fact("5x5")]
}

test "a fact that's listed twice counts once" {
  expect parse("time limit: 4\n7x8, 8x7\n7 * 8").facts.keys() == [fact("7x8"), fact("8x7")]
}

test "the time limit is in seconds" {
  (text, expected) = each(("6", 6s), ("2.5s", 2500ms), ("1 second", 1s), ("90 Seconds", 90s))
  expect parse("time limit: {text}\n{two_facts}").time_limit == expected
}

test "any other time limit is a mistake" {
  text = each("", "0", "-1", "soon", "5 minutes", "500ms", "2,5", "9999999999999999999999")
  expect mistakes("time limit: {text}\n{two_facts}")
    == ["line 1: the time limit has to be a number of seconds above 0, such as 2.5"]
}

test "every mistake is reported, with its line" {
  expect mistakes("time limit: 4\n7 x 8, 9 - 2\ntime limit: 5\n1000000000 + 1") == [
    "line 2: \"9 - 2\" isn't a fact such as 7 x 8 or 3 + 4",
    "line 3: the time limit is given twice",
    "line 4: \"1000000000 + 1\" isn't a fact such as 7 x 8 or 3 + 4",
  ]
}

test "a list needs a time limit and two different facts" {
  expect mistakes(two_facts) == ["a line such as \"time limit: 6 seconds\" is missing"]
  expect mistakes("time limit: 4\n" + each("", "7x8", "7x8, 7*8"))
    == ["two facts or more are needed, so that a missed one isn't asked twice in a row"]
}

test "a damaged list is refused or can be practiced" (position: u16, inserted: Text) {
  at = Int(position) % starter.size
  list = parse(starter[..at] + inserted + starter[at + 1..]) catch e {
    expect not e.messages.is_empty()
    return
  }

  expect list.time_limit > 0s and list.facts.size >= 2
}
