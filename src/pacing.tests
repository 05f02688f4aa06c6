import json
import ./fact_list { SessionSize }
import ./helpers { facts_of }

// Reads cards such as "1x1:3:2", which is in box 3, and 2 sessions overdue. "1x1:3" is resting.
fn progress_of(cards: Str) -> Progress {
  members = cards.words().map(card => {
    parts = card.split(':').list()
    rest = if parts.get(2) is some(overdue) { `,"sat_out":11,"overdue":` + overdue } else { "" }
    "\"{parts[0]}\":\{\"box\":{parts[1]}{rest}}"
  })

  json.decode_saved<Progress>("\{\"cards\":\{{members.join(",")}}}")
}

// Returns the picks in list order.
fn picked(size: SessionSize?, cards: Str, listed: Str = "1x1 1x2 1x3 1x4 1x5 1x6") -> List<Fact> {
  in_order = facts_of(listed)
  list = FactList { time_limit: 5s, session_size: size, facts: Set.of(in_order) }
  picks(list, progress_of(cards)).sorted_by(fact => in_order.find(fact) else panic("not listed"))
}

test "with no size, all that isn't resting is picked" {
  expect picked(none, "1x1:3 1x2:5:0 1x3:2") == facts_of("1x2 1x3 1x4 1x5 1x6")
}

test "waiting facts fill the room that's left, in list order" {
  expect picked(3, "") == facts_of("1x1 1x2 1x3")
  expect picked(4, "1x1:3 1x3:1 1x6:4:0") == facts_of("1x2 1x3 1x4 1x6")
  expect picked(1000, "1x1:3") == facts_of("1x2 1x3 1x4 1x5 1x6")
}

test "boxes 1 and 2 are picked even beyond the size, and so is one review" {
  expect picked(2, "1x4:1 1x5:2 1x6:1") == facts_of("1x4 1x5 1x6")
  expect picked(each(2, 3, 4), "1x2:4:0 1x3:4:1 1x4:1 1x5:2 1x6:1") == facts_of("1x3 1x4 1x5 1x6")
}

test "if boxes 1 and 2 are empty, a waiting fact gets a place ahead of the reviews" {
  expect picked(3, "1x1:3:0 1x2:3:0 1x3:3:0 1x4:3:0") == facts_of("1x1 1x2 1x5")
  expect picked(3, "1x1:3:0 1x2:3:0 1x3:3:0 1x4:2") == facts_of("1x1 1x2 1x4")
  expect picked(3, "1x1:3:0 1x2:3:0 1x3:3:0 1x4:3:0 1x5:3 1x6:3") == facts_of("1x1 1x2 1x3")
}

test "the longest overdue goes first, then the lower box, then list order" {
  cards = "1x5:3:1 1x1:5:1 1x2:3:0 1x3:3:1 1x4:5:2 1x6:1"
  expect picked(2, cards) == facts_of("1x4 1x6")
  expect picked(3, cards) == facts_of("1x3 1x4 1x6")
  expect picked(4, cards) == facts_of("1x3 1x4 1x5 1x6")
  expect picked(5, cards) == facts_of("1x1 1x3 1x4 1x5 1x6")
}

test "a fact that's off the list takes no room" {
  expect picked(2, "9x9:1 8x8:3:9 1x1:3:0 1x2:3:0") == facts_of("1x1 1x3")
}

test "a turnaround takes one place, wherever it is in the list" {
  listed = "2x3 4x5 6x6 3x2 7x7 5x4"
  expect picked(2, "", listed) == facts_of("2x3 3x2")
  expect picked(4, "", listed) == facts_of("2x3 4x5 3x2 5x4")
  expect picked(6, "", listed) == facts_of(listed)
}

test "a turnaround that's off the list or resting isn't picked, and has no place kept" {
  expect picked(3, "1x1:3:0 2x2:3:0", "3x7 7+3 1x1 2x2") == facts_of("3x7 1x1 2x2")
  expect picked(3, "1x1:3:0 2x2:3:0 7x3:3", "3x7 7x3 1x1 2x2") == facts_of("3x7 1x1 2x2")
}

test "a fact that takes the last place starts alone, so the size is kept" {
  expect picked(3, "", "2x3 4x5 6x6 3x2 5x4") == facts_of("2x3 4x5 3x2")
  expect picked(2, "1x1:1", "1x1 2x3 6x6 3x2") == facts_of("1x1 2x3")
}

test "if boxes 1 and 2 are empty, a turnaround goes ahead of every review but the first" {
  (cards, listed) = ("1x1:3:0 2x2:3:0 3x3:3:0", "1x1 2x2 3x3 7x8 9x9 8x7")
  expect picked(2, cards, listed) == facts_of("1x1 7x8")
  expect picked(3, cards, listed) == facts_of("1x1 7x8 8x7")
  expect picked(4, cards, listed) == facts_of("1x1 2x2 7x8 8x7")
}

test "facts that are catching up go first, in list order, and the others follow" {
  (cards, listed) = ("2x9:3 3x9:1 4+9:3", "9x4 5x6 9x3 9x2 2x9 6x5 7x7")
  expect picked(2, cards, listed) == facts_of("9x3 9x2")
  expect picked(3, cards, listed) == facts_of("9x4 9x3 9x2")
  expect picked(5, cards, listed) == facts_of("9x4 5x6 9x3 9x2 6x5")
}

test "a fact that's catching up has one place kept at most, and otherwise waits for room" {
  (reviews, listed) = ("1x1:3:0 2x2:3:0 2x9:3 3x9:3", "1x1 2x2 4x4 5x6 6x5 9x3 9x2")
  expect picked(3, reviews, listed) == facts_of("1x1 2x2 9x3")
  expect picked(3, "{reviews} 4x4:2", listed) == facts_of("1x1 2x2 4x4")
}
