// Tests of what status shows. Which facts it says are picked is tested in pacing.tests.
import server/scenarios { write_file }
import ./scenes { list_of, one_family, printed, status_of, with_child }

test "a new child's facts are all waiting, and in no box" with scenarios {
  list = list_of("7 x 2..4, 2..3 + 5 .. 6\n7 x 3\nSession Size: 4 facts  # for now")
  with_child(list, `{}`, () => {
    expect printed("--dir kid status") == status_of(["empty"; 5], [
      "Waiting to start: 7 × 2, 7 × 3, 7 × 4, 2 + 5, 2 + 6, 3 + 5, 3 + 6",
      "Next session: 7 × 2, 7 × 3, 7 × 4, 2 + 5",
      "Due next session: 4 of 7. Held over: 0. Time limit: 6s. Session size: 4.",
    ])
  })
}

test "with no size, a table's new facts are in box 1" with scenarios {
  progress = `{"cards": {"1 + 9": {"box": 3, "sat_out": 0}}}`
  with_child(list_of("0..2 + 9, 5..5 x 5"), progress, () => {
    expect printed("--dir kid status") == status_of(
      ["0 + 9, 2 + 9, 5 × 5", "empty", "1 + 9", "empty", "empty"],
      ["Due next session: 3 of 4. Time limit: 6s."],
    )
  })
}

test "status shows the boxes, which outlast changes to the list" with scenarios {
  with_child(one_family, () => {
    for _ in 0..2 { _ = printed("--dir kid", "56\n56\n") }
    write_file("kid/facts.txt", "time limit: 2.5\n1 + 2, 8*7")
    expect printed("--dir kid status") == status_of(
      ["1 + 2", "empty", "8 × 7", "empty", "empty"],
      ["Due next session: 1 of 2. Time limit: 2.5s."],
    )

    _ = printed("--dir kid", "3\n")
    write_file("kid/facts.txt", one_family)
    expect printed("--dir kid status")[2] == "Box 3 (every 3 sessions): 7 × 8, 8 × 7"
  })
}

test "each fact is shown once and in one spelling, however it was typed" with scenarios {
  list = "\u{feff}# Sam\r\n7X8, 7*8, 8 × 7,, 03+4 # 9 x 9\r\nTime Limit : 2.5s\r\n"
  with_child(list, `{"cards": {"7x8": {"box": 3, "sat_out": 0}}}`, () => {
    expect printed("--dir kid status") == status_of(
      ["8 × 7, 3 + 4", "empty", "7 × 8", "empty", "empty"],
      ["Due next session: 2 of 3. Time limit: 2.5s."],
    )
  })
}
