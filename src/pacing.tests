// Tests of which facts are picked: first by `picks` alone, and then through whole sessions.
import json
import server/scenarios { write_file }
import ./fact_list { SessionSize }
import ./helpers { facts_of }
import ./scenes { list_of, printed, status_of, with_child }

// Reads cards such as "1x1:3:2", which is in box 3, and 2 sessions overdue. "1x1:3" is resting.
fn progress_of(cards: Str) -> Progress {
  members = cards.words().map(card => {
    parts = card.split(':').list()
    rest = if parts.get(2) is some(overdue) { `,"sat_out":11,"overdue":` + overdue } else { "" }
    "\"{parts[0]}\":\{\"box\":{parts[1]}{rest}}"
  })

  json.decode_saved<Progress>("\{\"cards\":\{{members.join(",")}}}")
}

// Returns the picks in list order.
fn picked(size: SessionSize?, cards: Str, listed: Str = "1x1 1x2 1x3 1x4 1x5 1x6") -> List<Fact> {
  in_order = facts_of(listed)
  list = FactList { time_limit: 5s, session_size: size, facts: Set.of(in_order) }
  picks(list, progress_of(cards)).sorted_by(fact => in_order.find(fact) else panic("not listed"))
}

test "with no size, all that isn't resting is picked" {
  expect picked(none, "1x1:3 1x2:5:0 1x3:2") == facts_of("1x2 1x3 1x4 1x5 1x6")
}

test "waiting facts fill the room that's left, in list order" {
  expect picked(3, "") == facts_of("1x1 1x2 1x3")
  expect picked(4, "1x1:3 1x3:1 1x6:4:0") == facts_of("1x2 1x3 1x4 1x6")
  expect picked(1000, "1x1:3") == facts_of("1x2 1x3 1x4 1x5 1x6")
}

test "boxes 1 and 2 are picked even beyond the size, and so is one review" {
  expect picked(2, "1x4:1 1x5:2 1x6:1") == facts_of("1x4 1x5 1x6")
  expect picked(each(2, 3, 4), "1x2:4:0 1x3:4:1 1x4:1 1x5:2 1x6:1") == facts_of("1x3 1x4 1x5 1x6")
}

test "if boxes 1 and 2 are empty, a waiting fact gets a place ahead of the reviews" {
  expect picked(3, "1x1:3:0 1x2:3:0 1x3:3:0 1x4:3:0") == facts_of("1x1 1x2 1x5")
  expect picked(3, "1x1:3:0 1x2:3:0 1x3:3:0 1x4:2") == facts_of("1x1 1x2 1x4")
  expect picked(3, "1x1:3:0 1x2:3:0 1x3:3:0 1x4:3:0 1x5:3 1x6:3") == facts_of("1x1 1x2 1x3")
}

test "the longest overdue goes first, then the lower box, then list order" {
  cards = "1x5:3:1 1x1:5:1 1x2:3:0 1x3:3:1 1x4:5:2 1x6:1"
  expect picked(2, cards) == facts_of("1x4 1x6")
  expect picked(3, cards) == facts_of("1x3 1x4 1x6")
  expect picked(4, cards) == facts_of("1x3 1x4 1x5 1x6")
  expect picked(5, cards) == facts_of("1x1 1x3 1x4 1x5 1x6")
}

test "a fact that's off the list takes no room" {
  expect picked(2, "9x9:1 8x8:3:9 1x1:3:0 1x2:3:0") == facts_of("1x1 1x3")
}

test "a turnaround takes one place, wherever it is in the list" {
  listed = "2x3 4x5 6x6 3x2 7x7 5x4"
  expect picked(2, "", listed) == facts_of("2x3 3x2")
  expect picked(4, "", listed) == facts_of("2x3 4x5 3x2 5x4")
  expect picked(6, "", listed) == facts_of(listed)
}

test "a turnaround that's off the list or resting isn't picked, and has no place kept" {
  expect picked(3, "1x1:3:0 2x2:3:0", "3x7 7+3 1x1 2x2") == facts_of("3x7 1x1 2x2")
  expect picked(3, "1x1:3:0 2x2:3:0 7x3:3", "3x7 7x3 1x1 2x2") == facts_of("3x7 1x1 2x2")
}

test "a fact that takes the last place starts alone, so the size is kept" {
  expect picked(3, "", "2x3 4x5 6x6 3x2 5x4") == facts_of("2x3 4x5 3x2")
  expect picked(2, "1x1:1", "1x1 2x3 6x6 3x2") == facts_of("1x1 2x3")
}

test "if boxes 1 and 2 are empty, a turnaround goes ahead of every review but the first" {
  (cards, listed) = ("1x1:3:0 2x2:3:0 3x3:3:0", "1x1 2x2 3x3 7x8 9x9 8x7")
  expect picked(2, cards, listed) == facts_of("1x1 7x8")
  expect picked(3, cards, listed) == facts_of("1x1 7x8 8x7")
  expect picked(4, cards, listed) == facts_of("1x1 2x2 7x8 8x7")
}

test "facts that are catching up go first, in list order, and the others follow" {
  (cards, listed) = ("2x9:3 3x9:1 4+9:3", "9x4 5x6 9x3 9x2 2x9 6x5 7x7")
  expect picked(2, cards, listed) == facts_of("9x3 9x2")
  expect picked(3, cards, listed) == facts_of("9x4 9x3 9x2")
  expect picked(5, cards, listed) == facts_of("9x4 5x6 9x3 9x2 6x5")
}

test "a fact that's catching up has one place kept at most, and otherwise waits for room" {
  (reviews, listed) = ("1x1:3:0 2x2:3:0 2x9:3 3x9:3", "1x1 2x2 4x4 5x6 6x5 9x3 9x2")
  expect picked(3, reviews, listed) == facts_of("1x1 2x2 9x3")
  expect picked(3, "{reviews} 4x4:2", listed) == facts_of("1x1 2x2 4x4")
}

test "reviews that were held over go ahead of one whose rest has just ended" with scenarios {
  progress = """
    \{"cards": \{"2 + 2": \{"box": 5, "sat_out": 11}, "2 + 3": \{"box": 3, "sat_out": 2},
    "2 + 4": \{"box": 4, "sat_out": 5}, "2 + 5": \{"box": 1, "sat_out": 0},
    "2 + 7": \{"box": 3, "sat_out": 1}}, "previous": \{"fact": "2 + 5", "was_wrong": true}}
    """
  with_child(list_of("2 + 2..8", size: 2), progress, () => {
    expect printed("--dir kid", "5\n7\n") == [
      "2 facts to practice. Try to answer each within 6s. Type q to stop.",
      "2 + 3 = ?",
      "Right! Up to box 4.",
      "2 + 5 = ?",
      "Right! Up to box 2.",
      "2 right and fast, 0 right but slow, 0 missed. All done!",
    ]
    expect printed("--dir kid status") == status_of(
      ["empty", "2 + 5", "2 + 7", "2 + 3, 2 + 4", "2 + 2"],
      [
        "Waiting to start: 2 + 6, 2 + 8",
        "Next session: 2 + 4, 2 + 5",
        "Due next session: 2 of 7. Held over: 2. Time limit: 6s. Session size: 2.",
      ],
    )
  })
}

test "the low boxes and one review may exceed the size" with scenarios {
  progress = """
    \{"cards": \{"6 × 2": \{"box": 4, "sat_out": 5}, "6 × 3": \{"box": 4, "sat_out": 5},
    "6 × 4": \{"box": 1, "sat_out": 0}, "6 × 5": \{"box": 2, "sat_out": 0},
    "6 × 6": \{"box": 1, "sat_out": 0}}, "previous": \{"fact": "6 × 5", "was_wrong": false}}
    """
  with_child(list_of("6 x 1..6", size: 2), progress, () => {
    expect printed("--dir kid status") == status_of(
      ["6 × 4, 6 × 6", "6 × 5", "empty", "6 × 2, 6 × 3", "empty"],
      [
        "Waiting to start: 6 × 1",
        "Next session: 6 × 2, 6 × 4, 6 × 5, 6 × 6",
        "Due next session: 4 of 6. Held over: 1. Time limit: 6s. Session size: 2.",
      ],
    )
  })
}

test "a fact that's shown but not answered is still waiting" with scenarios {
  progress = """
    \{"cards": \{"7 × 8": \{"box": 5, "sat_out": 11}, "6 × 6": \{"box": 5, "sat_out": 11},
    "1 × 9": \{"box": 5, "sat_out": 0}}, "previous": \{"fact": "1 × 9", "was_wrong": false}}
    """
  with_child(list_of("7 x 8, 6 x 6, 1 x 9\n9 x 1..2", size: 2), progress, () => {
    expect printed("--dir kid", "56\nq\n") == [
      "2 facts to practice. Try to answer each within 6s. Type q to stop.",
      "7 × 8 = ?",
      "Right! It stays in box 5.",
      "9 × 1 = ?",
      "1 right and fast, 0 right but slow, 0 missed. 1 fact left for next time.",
    ]
    expect printed("--dir kid status") == status_of(
      ["empty", "empty", "empty", "empty", "7 × 8, 6 × 6, 1 × 9"],
      [
        "Waiting to start: 9 × 1, 9 × 2",
        "Next session: 6 × 6, 9 × 1",
        "Due next session: 2 of 5. Held over: 0. Time limit: 6s. Session size: 2.",
      ],
    )
  })
}

test "the fact that's asked ahead of a lone miss is counted, but isn't a pick" with scenarios {
  progress = """
    \{"cards": \{"7 × 8": \{"box": 1}, "3 + 4": \{"box": 4}},
    "previous": \{"fact": "7 × 8", "was_wrong": true}}
    """
  with_child(list_of("7 x 8, 3 + 4", size: 2), progress, () => {
    expect printed("--dir kid status")[5..] == [
      "Waiting to start: none",
      "Next session: 7 × 8",
      "Due next session: 1 of 2. Held over: 0. Time limit: 6s. Session size: 2.",
    ]
    expect printed("--dir kid", "q\n").last()
      == "0 right and fast, 0 right but slow, 0 missed. 2 facts left for next time."
    expect printed("--dir kid", "7\n56\n")[..4] == [
      "2 facts to practice. Try to answer each within 6s. Type q to stop.",
      "3 + 4 = ?",
      "Right! Up to box 5.",
      "7 × 8 = ?",
    ]
  })
}

test "a fact grows overdue while it's off the list and there's no size" with scenarios {
  progress =
    `{"cards": {"1 + 1": {"box": 3}, "1 + 2": {"box": 3}, "1 + 3": {"box": 5, "sat_out": 11}}}`
  with_child(list_of("1 + 1..2"), progress, () => {
    for _ in 0..2 {
      expect printed("--dir kid") == ["Nothing is due this session. Well done!"]
    }

    write_file("kid/facts.txt", list_of("1 + 1..4", size: 2))
    expect printed("--dir kid status")[6] == "Next session: 1 + 3, 1 + 4"
  })
}

test "a table's facts start with their turnarounds, and are shown in list order" with scenarios {
  with_child(list_of("2..4 x 2..4", size: 5), `{}`, () => {
    expect printed("--dir kid status") == status_of(["empty"; 5], [
      "Waiting to start: 2 × 2, 2 × 3, 2 × 4, 3 × 2, 3 × 3, 3 × 4, 4 × 2, 4 × 3, 4 × 4",
      "Next session: 2 × 2, 2 × 3, 2 × 4, 3 × 2, 4 × 2",
      "Due next session: 5 of 9. Held over: 0. Time limit: 6s. Session size: 5.",
    ])
  })
}

test "the same numbers with another sign aren't a turnaround" with scenarios {
  with_child(list_of("3 + 4, 5 x 6, 4 x 3, 6 + 5, 6 x 5", size: 3), `{}`, () => {
    expect printed("--dir kid status") == status_of(["empty"; 5], [
      "Waiting to start: 3 + 4, 5 × 6, 4 × 3, 6 + 5, 6 × 5",
      "Next session: 3 + 4, 5 × 6, 6 × 5",
      "Due next session: 3 of 5. Held over: 0. Time limit: 6s. Session size: 3.",
    ])
  })
}

test "reviews are fitted in after the first waiting fact and its turnaround" with scenarios {
  progress = """
    \{"cards": \{"6 × 6": \{"box": 5, "sat_out": 11}, "7 × 7": \{"box": 5, "sat_out": 11},
    "8 × 8": \{"box": 4, "sat_out": 5}}, "previous": \{"fact": "7 × 7", "was_wrong": false}}
    """
  with_child(list_of("6 x 6, 7 x 7, 8 x 8\n7 x 8, 9 x 9, 8 x 7", size: 4), progress, () => {
    expect printed("--dir kid status") == status_of(
      ["empty", "empty", "empty", "8 × 8", "6 × 6, 7 × 7"],
      [
        "Waiting to start: 7 × 8, 9 × 9, 8 × 7",
        "Next session: 6 × 6, 8 × 8, 7 × 8, 8 × 7",
        "Due next session: 4 of 6. Held over: 1. Time limit: 6s. Session size: 4.",
      ],
    )
  })
}

test "a fact whose turnaround has been answered starts ahead of the others" with scenarios {
  progress = """
    \{"cards": \{"2 + 2": \{"box": 3}, "2 + 4": \{"box": 1}},
    "previous": \{"fact": "2 + 2", "was_wrong": false}}
    """
  with_child(list_of("2..4 + 2..4", size: 4), progress, () => {
    expect printed("--dir kid status") == status_of(
      ["2 + 4", "empty", "2 + 2", "empty", "empty"],
      [
        "Waiting to start: 2 + 3, 3 + 2, 3 + 3, 3 + 4, 4 + 2, 4 + 3, 4 + 4",
        "Next session: 2 + 3, 2 + 4, 3 + 2, 4 + 2",
        "Due next session: 4 of 9. Held over: 0. Time limit: 6s. Session size: 4.",
      ],
    )
  })
}

test "a fact catches up with a turnaround that has left the list" with scenarios {
  progress = """
    \{"cards": \{"2 × 9": \{"box": 2}, "3 × 9": \{"box": 3}, "4 × 4": \{"box": 4, "sat_out": 5}},
    "previous": \{"fact": "2 × 9", "was_wrong": false}}
    """
  with_child(list_of("4 x 4, 5 x 5, 9 x 3, 9 x 2", size: 2), progress, () => {
    expect printed("--dir kid status") == status_of(
      ["empty", "empty", "empty", "4 × 4", "empty"],
      [
        "Waiting to start: 5 × 5, 9 × 3, 9 × 2",
        "Next session: 4 × 4, 9 × 3",
        "Due next session: 2 of 4. Held over: 0. Time limit: 6s. Session size: 2.",
      ],
    )
  })
}

test "a fact that catches up starts from box 1, and its turnaround stays put" with scenarios {
  progress = """
    \{"cards": \{"7 × 8": \{"box": 4}, "5 × 5": \{"box": 1}},
    "previous": \{"fact": "5 × 5", "was_wrong": true}}
    """
  with_child(list_of("7 x 8, 5 x 5, 6 x 6, 8 x 7", size: 2), progress, () => {
    expect printed("--dir kid", "56\n25\n") == [
      "2 facts to practice. Try to answer each within 6s. Type q to stop.",
      "8 × 7 = ?",
      "Right! Up to box 2.",
      "5 × 5 = ?",
      "Right! Up to box 2.",
      "2 right and fast, 0 right but slow, 0 missed. All done!",
    ]
    expect printed("--dir kid status") == status_of(
      ["empty", "5 × 5, 8 × 7", "empty", "7 × 8", "empty"],
      [
        "Waiting to start: 6 × 6",
        "Next session: 5 × 5, 8 × 7",
        "Due next session: 2 of 4. Held over: 0. Time limit: 6s. Session size: 2.",
      ],
    )
  })
}

test "a turnaround that had no place is still waiting, and is the next to start" with scenarios {
  progress = `{"cards": {"5 × 5": {"box": 2}}, "previous": {"fact": "5 × 5", "was_wrong": false}}`
  with_child(list_of("5 x 5, 7 x 8, 6 x 6, 8 x 7", size: 2), progress, () => {
    expect printed("--dir kid status")[6] == "Next session: 5 × 5, 7 × 8"
    expect printed("--dir kid", "56\n25\n").last()
      == "2 right and fast, 0 right but slow, 0 missed. All done!"
    expect printed("--dir kid status")[5..7]
      == ["Waiting to start: 6 × 6, 8 × 7", "Next session: 7 × 8, 8 × 7"]
  })
}

fn write_list_of_size(size: Int) {
  facts = "7 x 8, 2 + 2, 3 + 3, 4 + 4, 5 + 5, 6 + 6\n3 x 7, 9 x 9, 7 x 3"
  write_file("kid/facts.txt", list_of(facts, size: size))
}

// The child keeps missing 7 × 8, and has five reviews. This was saved before new work was counted.
const stuck = """
  \{"cards": \{"7 × 8": \{"box": 1}, "2 + 2": \{"box": 5, "sat_out": 11},
  "3 + 3": \{"box": 5, "sat_out": 11}, "4 + 4": \{"box": 5, "sat_out": 11},
  "5 + 5": \{"box": 5, "sat_out": 11}, "6 + 6": \{"box": 5, "sat_out": 11}},
  "previous": \{"fact": "7 × 8", "was_wrong": true}}
  """

fn review_and_miss(number: Int) {
  write_list_of_size(2)
  expect printed("--dir kid", "{number + number}\n54\n") == [
    "2 facts to practice. Try to answer each within 6s. Type q to stop.",
    "{number} + {number} = ?",
    "Right! It stays in box 5.",
    "7 × 8 = ?",
    "Not quite: 7 × 8 = 56. It stays in box 1.",
    "1 right and fast, 0 right but slow, 1 missed. 1 fact left for next time.",
  ]
}

fn check_next_session(size: Int, picks: Str) {
  write_list_of_size(size)
  expect printed("--dir kid status") == status_of(
    ["7 × 8", "empty", "empty", "empty", "2 + 2, 3 + 3, 4 + 4, 5 + 5, 6 + 6"],
    [
      "Waiting to start: 3 × 7, 9 × 9, 7 × 3",
      "Next session: {picks}",
      "Due next session: {size} of 9. Held over: 2. Time limit: 6s. Session size: {size}.",
    ],
  )
}

test "after two sessions without new work, a family takes what places it can" with scenarios {
  with_child(progress: stuck, () => {
    review_and_miss(2)
    _ = printed("--dir kid", "q\n")  // A run with no answer isn't a session.
    check_next_session(3, "7 × 8, 3 + 3, 4 + 4")
    review_and_miss(3)
    check_next_session(2, "7 × 8, 4 + 4")
    check_next_session(3, "7 × 8, 4 + 4, 3 × 7")
    check_next_session(4, "7 × 8, 4 + 4, 3 × 7, 7 × 3")
  })
}

test "sessions with nothing due, another list and no size count as without new work"
    with scenarios {
  progress = stuck.replace(`"cards": {`, `"cards": {"1 + 2": {"box": 3}, "1 + 3": {"box": 3}, `)
  with_child(list_of("1 + 2..3"), progress, () => {
    for _ in 0..2 {
      expect printed("--dir kid") == ["Nothing is due this session. Well done!"]
    }

    write_list_of_size(3)
    expect printed("--dir kid status")[6] == "Next session: 7 × 8, 2 + 2, 3 × 7"
  })
}
