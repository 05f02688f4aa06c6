import json
import ./fact_list { SessionSize }
import ./helpers { facts_of }

// Reads cards such as "1x1:3:2", which is in box 3, and 2 sessions overdue. "1x1:3" is resting.
fn progress_of(cards: Str) -> Progress {
  members = cards.words().map(card => {
    parts = card.split(':').list()
    rest = if parts.get(2) is some(overdue) { `,"sat_out":11,"overdue":` + overdue } else { "" }
    "\"{parts[0]}\":\{\"box\":{parts[1]}{rest}}"
  })

  json.decode_saved<Progress>("\{\"cards\":\{{members.join(",")}}}")
}

// Returns the picks from 1 × 1 to 1 × 6, in that order.
fn picked(size: SessionSize?, cards: Str) -> List<Fact> {
  list = FactList {
    time_limit: 5s,
    session_size: size,
    facts: Set.of(facts_of("1x1 1x2 1x3 1x4 1x5 1x6")),
  }

  picks(list, progress_of(cards)).sorted_by(fact => fact.right)
}

test "with no size, all that isn't resting is picked" {
  expect picked(none, "1x1:3 1x2:5:0 1x3:2") == facts_of("1x2 1x3 1x4 1x5 1x6")
}

test "waiting facts fill the room that's left, in list order" {
  expect picked(3, "") == facts_of("1x1 1x2 1x3")
  expect picked(4, "1x1:3 1x3:1 1x6:4:0") == facts_of("1x2 1x3 1x4 1x6")
  expect picked(1000, "1x1:3") == facts_of("1x2 1x3 1x4 1x5 1x6")
}

test "boxes 1 and 2 are picked even beyond the size, and so is one review" {
  expect picked(2, "1x4:1 1x5:2 1x6:1") == facts_of("1x4 1x5 1x6")
  expect picked(each(2, 3, 4), "1x2:4:0 1x3:4:1 1x4:1 1x5:2 1x6:1") == facts_of("1x3 1x4 1x5 1x6")
}

test "if boxes 1 and 2 are empty, a waiting fact gets a place ahead of the reviews" {
  expect picked(3, "1x1:3:0 1x2:3:0 1x3:3:0 1x4:3:0") == facts_of("1x1 1x2 1x5")
  expect picked(3, "1x1:3:0 1x2:3:0 1x3:3:0 1x4:2") == facts_of("1x1 1x2 1x4")
  expect picked(3, "1x1:3:0 1x2:3:0 1x3:3:0 1x4:3:0 1x5:3 1x6:3") == facts_of("1x1 1x2 1x3")
}

test "the longest overdue goes first, then the lower box, then list order" {
  cards = "1x5:3:1 1x1:5:1 1x2:3:0 1x3:3:1 1x4:5:2 1x6:1"
  expect picked(2, cards) == facts_of("1x4 1x6")
  expect picked(3, cards) == facts_of("1x3 1x4 1x6")
  expect picked(4, cards) == facts_of("1x3 1x4 1x5 1x6")
  expect picked(5, cards) == facts_of("1x1 1x3 1x4 1x5 1x6")
}

test "a fact that's off the list takes no room" {
  expect picked(2, "9x9:1 8x8:3:9 1x1:3:0 1x2:3:0") == facts_of("1x1 1x3")
}
