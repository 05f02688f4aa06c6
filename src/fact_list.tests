import ./helpers { fact, facts_of }

const two_facts = "1 + 2, 3 x 4\n"

fn mistakes(text: Str) -> List<Text> {
  _ = parse(text) catch e { return e.messages }
  []
}

test "the starter list is valid" {
  list = parse(starter)
  expect list.time_limit == 6s and list.session_size == 20 and list.facts.size == 14
}

test "comments, blank lines, spare commas and Windows habits are allowed" {
  list = parse("\u{feff}# mine\r\n7x8,, 3+4, # hard: 9x9\r\n\r\nTime Limit : 4 # for now\r\n5*5")
  expect list.time_limit == 4s
  expect list.facts.keys() == [fact("7x8"), fact("3+4"), fact("5x5")]
}

test "a fact that's listed twice counts once" {
  expect parse("time limit: 4\n7x8, 8x7\n7 * 8").facts.keys() == [fact("7x8"), fact("8x7")]
}

fn listed(entries: Str) -> List<Fact> { parse("time limit: 4\n{entries}").facts.keys() }

test "a range includes its ends, and the right number runs fastest" {
  entry = each("2..3 x 5..6", "2..3*5..6", " 2 .. 3 × 5\t..\u{a0}06 ")
  expect listed(entry) == facts_of("2x5 2x6 3x5 3x6")
}

test "either number may be a range, even of one number" {
  expect listed("0..2 + 9, 7 x 2..3, 5..5 x 5") == facts_of("0+9 1+9 2+9 7x2 7x3 5x5")
  expect listed("999999998..999999999 + 0") == facts_of("999999998+0 999999999+0")
}

test "a fact that tables share keeps its first place" {
  expect listed("7 x 3, 7 x 2..4\n6..7 x 4, 7 x 2") == facts_of("7x3 7x2 7x4 6x4")
}

test "a range that runs downward is a mistake" {
  entry = each("3..2 x 5", "5 + 3..2", "9..1 x 9..1", "3..2 x 0..999999999")
  expect mistakes("time limit: 4\n{two_facts}{entry}")
    == ["line 3: \"{entry}\" has a range that runs downward"]
}

test "an entry may give 10,000 facts, and a list more" {
  expect listed("1..100 x 1..100, 0 + 0..9999").size == 20_000
}

test "an entry that gives more than 10,000 facts is a mistake" {
  entry = each("1..100 x 0..100", "0 + 0..10000", "0..10000 + 0", "0..999999999 x 0..999999999")
  expect mistakes("time limit: 4\n{two_facts}{entry}")
    == ["line 3: \"{entry}\" gives more than 10,000 facts"]
}

test "a range needs two dots between two numbers" {
  range = each("..", "2..", "..3", "2...3", "2. .3", "2.3", "1..2..3", "-1..2", "1..1000000000")
  entry = each("{range} x 5", "5 x {range}")
  expect mistakes("time limit: 4\n{entry}")
    == ["line 2: \"{entry}\" isn't a fact such as 7 x 8 or 3 + 4"]
}

test "the time limit is in seconds" {
  (text, expected) = each(("6", 6s), ("2.5s", 2500ms), ("1 second", 1s), ("90 Seconds", 90s))
  expect parse("time limit: {text}\n{two_facts}").time_limit == expected
}

test "any other time limit is a mistake" {
  text = each("", "0", "-1", "soon", "5 minutes", "500ms", "2,5", "9999999999999999999999")
  expect mistakes("time limit: {text}\n{two_facts}")
    == ["line 1: the time limit has to be a number of seconds above 0, such as 2.5"]
}

test "the session size is a number of facts, and may be left out" {
  (text, expected) = each(("2", 2), ("1000", 1000), ("20 facts", 20), ("020FACTS", 20))
  expect parse("time limit: 4\nsession size: {text}\n{two_facts}").session_size == expected
  expect parse("time limit: 4\n# session size: {text}\n{two_facts}").session_size is none
}

test "the session size is placed and spaced as freely as the time limit" {
  line = each("session size:4", " Session Size\t: 4\u{a0}Facts  # for now\r")
  text = each("\u{feff}{line}\ntime limit: 4\n{two_facts}", "{two_facts}time limit: 4\n{line}")
  expect parse(text).session_size == 4
}

test "any other session size is a mistake" {
  text =
    each("", "facts", "0", "1", "1001", "-5", "2.5", "1,000", "2..5", "20 sums", "9".repeat(30))
  expect mistakes("time limit: 4\nsession size: {text}\n{two_facts}")
    == ["line 2: the session size has to be a whole number from 2 to 1000"]
}

test "a second session size is a mistake, even if it's the same" {
  expect mistakes(
    "session size: 5\ntime limit: 4\nsession size: {each("5", "6", "x")}\n{two_facts}"
  ) == ["line 3: the session size is given twice"]
}

test "every mistake is reported, with its line" {
  expect mistakes("time limit: 4\n7 x 8, 9 - 2\ntime limit: 5\n1000000000 + 1") == [
    "line 2: \"9 - 2\" isn't a fact such as 7 x 8 or 3 + 4",
    "line 3: the time limit is given twice",
    "line 4: \"1000000000 + 1\" isn't a fact such as 7 x 8 or 3 + 4",
  ]
}

test "a list needs a time limit and two different facts" {
  expect mistakes(two_facts) == ["a line such as \"time limit: 6 seconds\" is missing"]
  expect mistakes("time limit: 4\n" + each("", "7x8", "7x8, 7*8"))
    == ["two facts or more are needed, so that a missed one isn't asked twice in a row"]
}

test "a damaged list is refused or can be practiced" (position: u16, inserted: Text) {
  at = Int(position) % starter.size
  list = parse(starter[..at] + inserted + starter[at + 1..]) catch e {
    expect not e.messages.is_empty()
    return
  }

  expect list.time_limit > 0s and list.facts.size >= 2
}
