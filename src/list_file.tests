// Tests of how a command gets the list from facts.txt. What the text means is in fact_list.tests.
import server/scenarios { CommandResult, run_command, write_file }
import ./scenes { list_of, one_family, printed, status_of, usual_folder, with_child }

test "with no list yet, the starter list is practiced" with scenarios {
  with_child(one_family, folder: usual_folder, () => {
    write_file("ann/note.txt", "Ann's folder\n")
    folder = each("--dir ann", "HOME=/home/new")
    all_facts = "3 + 4, 4 + 3, 5 + 8, 8 + 5, 6 + 7, 7 + 6, 9 + 9, "
      + "2 × 6, 6 × 2, 3 × 4, 4 × 3, 7 × 8, 8 × 7, 5 × 5"
    expect printed("{folder} status") == status_of(["empty"; 5], [
      "Waiting to start: {all_facts}",
      "Next session: {all_facts}",
      "Due next session: 14 of 14. Held over: 0. Time limit: 6s. Session size: 20.",
    ])
    expect run_command(folder).stdout.starts_with("14 facts")
  })
}

test "a bad list stops the session" with scenarios {
  with_child("time limit: 5\n7 x", folder: usual_folder, () => {
    mistake = "  line 2: \"7 x\" isn't a fact such as 7 x 8 or 3 + 4\n"
    expect run_command("") == CommandResult {
      exit_code: 1,
      stderr: "drill: {usual_folder}/facts.txt needs mending:\n{mistake}",
    }
  })
}

test "an entry that's too large stops the command, and its line is named" with scenarios {
  with_child(list_of("1..100 x 0..100\n3 + 4, 4 + 3", size: 20), `{}`, () => {
    run = run_command("--dir kid {each("status", "practice")}")
    expect run.exit_code == 1 and run.stdout == "" and run.stderr.contains("line 3")
  })
}

test "the parent is told of every mistake at once, in the order of the lines" with scenarios {
  list =
    "time limit: soon\nsession size: 1\n7 x 8, 9 - 2\ntime limit: 0\nsession size: 5\n3..2 x 5\n"
  with_child(list, () => {
    run = run_command("--dir kid status")
    expect run.exit_code == 1 and run.stdout == ""
    expect run.stderr.lines() == [
      "drill: kid/facts.txt needs mending:",
      "  line 1: the time limit has to be a number of seconds above 0, such as 2.5",
      "  line 2: the session size has to be a whole number from 2 to 1000",
      "  line 3: \"9 - 2\" isn't a fact such as 7 x 8 or 3 + 4",
      "  line 4: the time limit is given twice",
      "  line 5: the session size is given twice",
      "  line 6: \"3..2 x 5\" has a range that runs downward",
    ]
  })
}

test "one fact in two spellings is too few to practice" with scenarios {
  with_child(list_of("7 x 8, 7..7 * 8"), () => {
    run = run_command("--dir kid", input: "56\n")
    expect run.exit_code == 1 and run.stdout == ""
    expect run.stderr.contains("two facts or more are needed")
  })
}
