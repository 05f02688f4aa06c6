// These tests run the real main on a simulated machine, with lists that have tables and sizes.
import server/scenarios { run_command, write_file }
import ./main

fn with_files(list: Str, progress: Str, scene: fn()) {
  scenarios.run(main.main, autostart: false, () => {
    write_file("sam/facts.txt", "time limit: 6 seconds\n{list}\n")
    write_file("sam/progress.json", progress)
    scene()
  })
}

fn printed(command: Str, input: Str = "") -> List<Text> {
  run = run_command("--dir sam {command}", input: input)
  expect run.exit_code == 0 and run.stderr == ""
  run.stdout.lines().map(line => "{line}")
}

// The status that has these five boxes, and then these lines.
fn status_of(contents: [Str; 5], lines: List<Text>) -> List<Text> {
  boxes_shown: List<Text> = [
    "Box 1 (every session): {contents[0]}",
    "Box 2 (every session): {contents[1]}",
    "Box 3 (every 3 sessions): {contents[2]}",
    "Box 4 (every 6 sessions): {contents[3]}",
    "Box 5 (every 12 sessions): {contents[4]}",
  ]

  boxes_shown + lines
}

test "a new child's facts are all waiting, and in no box" with scenarios {
  with_files("7 x 2..4, 2..3 + 5 .. 6\n7 x 3\nSession Size: 4 facts  # for now", `{}`, () => {
    expect printed("status") == status_of(["empty"; 5], [
      "Waiting to start: 7 × 2, 7 × 3, 7 × 4, 2 + 5, 2 + 6, 3 + 5, 3 + 6",
      "Next session: 7 × 2, 7 × 3, 7 × 4, 2 + 5",
      "Due next session: 4 of 7. Held over: 0. Time limit: 6s. Session size: 4.",
    ])
  })
}

test "reviews that were held over go ahead of one whose rest has just ended" with scenarios {
  progress = """
    \{"cards": \{"2 + 2": \{"box": 5, "sat_out": 11}, "2 + 3": \{"box": 3, "sat_out": 2},
    "2 + 4": \{"box": 4, "sat_out": 5}, "2 + 5": \{"box": 1, "sat_out": 0},
    "2 + 7": \{"box": 3, "sat_out": 1}}, "previous": \{"fact": "2 + 5", "was_wrong": true}}
    """
  with_files("session size: 2\n2 + 2..8", progress, () => {
    expect printed("", "5\n7\n") == [
      "2 facts to practice. Try to answer each within 6s. Type q to stop.",
      "2 + 3 = ?",
      "Right! Up to box 4.",
      "2 + 5 = ?",
      "Right! Up to box 2.",
      "2 right and fast, 0 right but slow, 0 missed. All done!",
    ]
    expect printed("status") == status_of(
      ["empty", "2 + 5", "2 + 7", "2 + 3, 2 + 4", "2 + 2"],
      [
        "Waiting to start: 2 + 6, 2 + 8",
        "Next session: 2 + 4, 2 + 5",
        "Due next session: 2 of 7. Held over: 2. Time limit: 6s. Session size: 2.",
      ],
    )
  })
}

test "the low boxes and one review may exceed the size" with scenarios {
  progress = """
    \{"cards": \{"6 × 2": \{"box": 4, "sat_out": 5}, "6 × 3": \{"box": 4, "sat_out": 5},
    "6 × 4": \{"box": 1, "sat_out": 0}, "6 × 5": \{"box": 2, "sat_out": 0},
    "6 × 6": \{"box": 1, "sat_out": 0}}, "previous": \{"fact": "6 × 5", "was_wrong": false}}
    """
  with_files("session size: 2\n6 x 1..6", progress, () => {
    expect printed("status") == status_of(
      ["6 × 4, 6 × 6", "6 × 5", "empty", "6 × 2, 6 × 3", "empty"],
      [
        "Waiting to start: 6 × 1",
        "Next session: 6 × 2, 6 × 4, 6 × 5, 6 × 6",
        "Due next session: 4 of 6. Held over: 1. Time limit: 6s. Session size: 2.",
      ],
    )
  })
}

test "a fact that's shown but not answered is still waiting" with scenarios {
  progress = """
    \{"cards": \{"7 × 8": \{"box": 5, "sat_out": 11}, "6 × 6": \{"box": 5, "sat_out": 11},
    "1 × 9": \{"box": 5, "sat_out": 0}}, "previous": \{"fact": "1 × 9", "was_wrong": false}}
    """
  with_files("session size: 2\n7 x 8, 6 x 6, 1 x 9\n9 x 1..2", progress, () => {
    expect printed("", "56\nq\n") == [
      "2 facts to practice. Try to answer each within 6s. Type q to stop.",
      "7 × 8 = ?",
      "Right! It stays in box 5.",
      "9 × 1 = ?",
      "1 right and fast, 0 right but slow, 0 missed. 1 fact left for next time.",
    ]
    expect printed("status") == status_of(
      ["empty", "empty", "empty", "empty", "7 × 8, 6 × 6, 1 × 9"],
      [
        "Waiting to start: 9 × 1, 9 × 2",
        "Next session: 6 × 6, 9 × 1",
        "Due next session: 2 of 5. Held over: 0. Time limit: 6s. Session size: 2.",
      ],
    )
  })
}

test "with no size, a table's new facts are in box 1" with scenarios {
  with_files("0..2 + 9, 5..5 x 5", `{"cards": {"1 + 9": {"box": 3, "sat_out": 0}}}`, () => {
    expect printed("status") == status_of(
      ["0 + 9, 2 + 9, 5 × 5", "empty", "1 + 9", "empty", "empty"],
      ["Due next session: 3 of 4. Time limit: 6s."],
    )
  })
}

test "an entry that's too large stops the command, and its line is named" with scenarios {
  with_files("session size: 20\n1..100 x 0..100\n3 + 4, 4 + 3", `{}`, () => {
    run = run_command("--dir sam {each("status", "practice")}")
    expect run.exit_code == 1 and run.stdout == "" and run.stderr.contains("line 3")
  })
}

test "the fact that's asked ahead of a lone miss is counted, but isn't a pick" with scenarios {
  progress = """
    \{"cards": \{"7 × 8": \{"box": 1}, "3 + 4": \{"box": 4}},
    "previous": \{"fact": "7 × 8", "was_wrong": true}}
    """
  with_files("session size: 2\n7 x 8, 3 + 4", progress, () => {
    expect printed("status")[5..] == [
      "Waiting to start: none",
      "Next session: 7 × 8",
      "Due next session: 1 of 2. Held over: 0. Time limit: 6s. Session size: 2.",
    ]
    expect printed("", "q\n").last()
      == "0 right and fast, 0 right but slow, 0 missed. 2 facts left for next time."
    expect printed("", "7\n56\n")[..4] == [
      "2 facts to practice. Try to answer each within 6s. Type q to stop.",
      "3 + 4 = ?",
      "Right! Up to box 5.",
      "7 × 8 = ?",
    ]
  })
}

test "a fact grows overdue while it's off the list and there's no size" with scenarios {
  progress =
    `{"cards": {"1 + 1": {"box": 3}, "1 + 2": {"box": 3}, "1 + 3": {"box": 5, "sat_out": 11}}}`
  with_files("1 + 1..2", progress, () => {
    for _ in 0..2 {
      expect printed("") == ["Nothing is due this session. Well done!"]
    }

    write_file("sam/facts.txt", "time limit: 6\nsession size: 2\n1 + 1..4\n")
    expect printed("status")[6] == "Next session: 1 + 3, 1 + 4"
  })
}

test "a table's facts start with their turnarounds, and are shown in list order" with scenarios {
  with_files("session size: 5\n2..4 x 2..4", `{}`, () => {
    expect printed("status") == status_of(["empty"; 5], [
      "Waiting to start: 2 × 2, 2 × 3, 2 × 4, 3 × 2, 3 × 3, 3 × 4, 4 × 2, 4 × 3, 4 × 4",
      "Next session: 2 × 2, 2 × 3, 2 × 4, 3 × 2, 4 × 2",
      "Due next session: 5 of 9. Held over: 0. Time limit: 6s. Session size: 5.",
    ])
  })
}

test "the same numbers with another sign aren't a turnaround" with scenarios {
  with_files("session size: 3\n3 + 4, 5 x 6, 4 x 3, 6 + 5, 6 x 5", `{}`, () => {
    expect printed("status") == status_of(["empty"; 5], [
      "Waiting to start: 3 + 4, 5 × 6, 4 × 3, 6 + 5, 6 × 5",
      "Next session: 3 + 4, 5 × 6, 6 × 5",
      "Due next session: 3 of 5. Held over: 0. Time limit: 6s. Session size: 3.",
    ])
  })
}

test "reviews are fitted in after the first waiting fact and its turnaround" with scenarios {
  progress = """
    \{"cards": \{"6 × 6": \{"box": 5, "sat_out": 11}, "7 × 7": \{"box": 5, "sat_out": 11},
    "8 × 8": \{"box": 4, "sat_out": 5}}, "previous": \{"fact": "7 × 7", "was_wrong": false}}
    """
  with_files("session size: 4\n6 x 6, 7 x 7, 8 x 8\n7 x 8, 9 x 9, 8 x 7", progress, () => {
    expect printed("status") == status_of(
      ["empty", "empty", "empty", "8 × 8", "6 × 6, 7 × 7"],
      [
        "Waiting to start: 7 × 8, 9 × 9, 8 × 7",
        "Next session: 6 × 6, 8 × 8, 7 × 8, 8 × 7",
        "Due next session: 4 of 6. Held over: 1. Time limit: 6s. Session size: 4.",
      ],
    )
  })
}

test "a fact whose turnaround has been answered starts ahead of the others" with scenarios {
  progress = """
    \{"cards": \{"2 + 2": \{"box": 3}, "2 + 4": \{"box": 1}},
    "previous": \{"fact": "2 + 2", "was_wrong": false}}
    """
  with_files("session size: 4\n2..4 + 2..4", progress, () => {
    expect printed("status") == status_of(
      ["2 + 4", "empty", "2 + 2", "empty", "empty"],
      [
        "Waiting to start: 2 + 3, 3 + 2, 3 + 3, 3 + 4, 4 + 2, 4 + 3, 4 + 4",
        "Next session: 2 + 3, 2 + 4, 3 + 2, 4 + 2",
        "Due next session: 4 of 9. Held over: 0. Time limit: 6s. Session size: 4.",
      ],
    )
  })
}

test "a fact catches up with a turnaround that has left the list" with scenarios {
  progress = """
    \{"cards": \{"2 × 9": \{"box": 2}, "3 × 9": \{"box": 3}, "4 × 4": \{"box": 4, "sat_out": 5}},
    "previous": \{"fact": "2 × 9", "was_wrong": false}}
    """
  with_files("session size: 2\n4 x 4, 5 x 5, 9 x 3, 9 x 2", progress, () => {
    expect printed("status") == status_of(
      ["empty", "empty", "empty", "4 × 4", "empty"],
      [
        "Waiting to start: 5 × 5, 9 × 3, 9 × 2",
        "Next session: 4 × 4, 9 × 3",
        "Due next session: 2 of 4. Held over: 0. Time limit: 6s. Session size: 2.",
      ],
    )
  })
}

test "a fact that catches up starts from box 1, and its turnaround stays put" with scenarios {
  progress = """
    \{"cards": \{"7 × 8": \{"box": 4}, "5 × 5": \{"box": 1}},
    "previous": \{"fact": "5 × 5", "was_wrong": true}}
    """
  with_files("session size: 2\n7 x 8, 5 x 5, 6 x 6, 8 x 7", progress, () => {
    expect printed("", "56\n25\n") == [
      "2 facts to practice. Try to answer each within 6s. Type q to stop.",
      "8 × 7 = ?",
      "Right! Up to box 2.",
      "5 × 5 = ?",
      "Right! Up to box 2.",
      "2 right and fast, 0 right but slow, 0 missed. All done!",
    ]
    expect printed("status") == status_of(
      ["empty", "5 × 5, 8 × 7", "empty", "7 × 8", "empty"],
      [
        "Waiting to start: 6 × 6",
        "Next session: 5 × 5, 8 × 7",
        "Due next session: 2 of 4. Held over: 0. Time limit: 6s. Session size: 2.",
      ],
    )
  })
}

test "a turnaround that had no place is still waiting, and is the next to start" with scenarios {
  progress = `{"cards": {"5 × 5": {"box": 2}}, "previous": {"fact": "5 × 5", "was_wrong": false}}`
  with_files("session size: 2\n5 x 5, 7 x 8, 6 x 6, 8 x 7", progress, () => {
    expect printed("status")[6] == "Next session: 5 × 5, 7 × 8"
    expect printed("", "56\n25\n").last()
      == "2 right and fast, 0 right but slow, 0 missed. All done!"
    expect printed("status")[5..7]
      == ["Waiting to start: 6 × 6, 8 × 7", "Next session: 7 × 8, 8 × 7"]
  })
}

fn write_list_of_size(size: Int) {
  facts = "7 x 8, 2 + 2, 3 + 3, 4 + 4, 5 + 5, 6 + 6\n3 x 7, 9 x 9, 7 x 3"
  write_file("sam/facts.txt", "time limit: 6 seconds\nsession size: {size}\n{facts}\n")
}

// Sam keeps missing 7 × 8, and has five reviews. This was saved before new work was counted.
const stuck = """
  \{"cards": \{"7 × 8": \{"box": 1}, "2 + 2": \{"box": 5, "sat_out": 11},
  "3 + 3": \{"box": 5, "sat_out": 11}, "4 + 4": \{"box": 5, "sat_out": 11},
  "5 + 5": \{"box": 5, "sat_out": 11}, "6 + 6": \{"box": 5, "sat_out": 11}},
  "previous": \{"fact": "7 × 8", "was_wrong": true}}
  """

fn review_and_miss(number: Int) {
  write_list_of_size(2)
  expect printed("", "{number + number}\n54\n") == [
    "2 facts to practice. Try to answer each within 6s. Type q to stop.",
    "{number} + {number} = ?",
    "Right! It stays in box 5.",
    "7 × 8 = ?",
    "Not quite: 7 × 8 = 56. It stays in box 1.",
    "1 right and fast, 0 right but slow, 1 missed. 1 fact left for next time.",
  ]
}

fn check_next_session(size: Int, picks: Str) {
  write_list_of_size(size)
  expect printed("status") == status_of(
    ["7 × 8", "empty", "empty", "empty", "2 + 2, 3 + 3, 4 + 4, 5 + 5, 6 + 6"],
    [
      "Waiting to start: 3 × 7, 9 × 9, 7 × 3",
      "Next session: {picks}",
      "Due next session: {size} of 9. Held over: 2. Time limit: 6s. Session size: {size}.",
    ],
  )
}

test "after two sessions without new work, a family takes what places it can" with scenarios {
  with_files("", stuck, () => {
    review_and_miss(2)
    _ = printed("", "q\n")  // A run with no answer isn't a session.
    check_next_session(3, "7 × 8, 3 + 3, 4 + 4")
    review_and_miss(3)
    check_next_session(2, "7 × 8, 4 + 4")
    check_next_session(3, "7 × 8, 4 + 4, 3 × 7")
    check_next_session(4, "7 × 8, 4 + 4, 3 × 7, 7 × 3")
  })
}

test "sessions with nothing due, another list and no size count as without new work"
    with scenarios {
  progress = stuck.replace(`"cards": {`, `"cards": {"1 + 2": {"box": 3}, "1 + 3": {"box": 3}, `)
  with_files("1 + 2..3", progress, () => {
    for _ in 0..2 {
      expect printed("") == ["Nothing is due this session. Well done!"]
    }

    write_list_of_size(3)
    expect printed("status")[6] == "Next session: 7 × 8, 2 + 2, 3 × 7"
  })
}
