// Tests of the command line.
import server/scenarios { run_command }
import ./scenes { with_child }

test "with a bad command line, nothing is asked" with scenarios {
  with_child(() => {
    run = run_command("--dir sam practise")
    expect run.exit_code == 2 and run.stdout == ""
  })
}

test "the help names all that an edit can change" with scenarios {
  with_child(() => {
    run = run_command("--help")
    expect run.exit_code == 0
      and run.stdout.lines() == [
        "usage: drill [options] [COMMAND]",
        "Drills addition and multiplication facts in five Leitner boxes.",
        "  --dir FOLDER  keep the fact list and progress here, such as one folder for each child",
        "  practice      ask the facts that are due, which is the default",
        "  edit          change the facts, the time limit and the session size in your editor",
        "  status        show which box each fact is in",
        "  -h, --help",
      ]
  })
}
