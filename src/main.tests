// These tests run the real main on a simulated machine.
import ./scenes { wait_for_questions }
import server/scenarios {
  CommandResult, HostProcess, becomes_true, check_all_or_nothing, main_host, power_loss, read_file,
  run_command, set_disk_fault, start_command, wait, write_file,
}

const list_file = "/home/kid/.local/share/drill/facts.txt"
const progress_file = "/home/kid/.local/share/drill/progress.json"

// One family has one answer, so the same input suits either order of the questions.
const one_family = "time limit: 5\n7 x 8, 8 x 7\n"

fn with_list(list: Str, scene: fn()) {
  scenarios.run(
    main,
    autostart: false,
    settings: ["HOME=/home/kid"],
    files: [(list_file, list)],
    scene,
  )
}

// Runs a session, and returns its lines, with 8 × 7 written as 7 × 8.
fn transcript(input: [u8]) -> List<Text> {
  run = run_command("", input: input)
  expect run.exit_code == 0 and run.stderr == ""
  run.stdout.lines().map(line => line.replace("8 × 7", "7 × 8"))
}

test "a session says how each answer went, and the next one goes on from there" with scenarios {
  with_list(one_family, () => {
    expect transcript("54\n56\n 056 \n") == [
      "2 facts to practice. Try to answer each within 5s. Type q to stop.",
      "7 × 8 = ?",
      "Not quite: 7 × 8 = 56. It stays in box 1.",
      "7 × 8 = ?",
      "Right! Up to box 2.",
      "7 × 8 = ?",
      "Right! Up to box 2.",
      "2 right and fast, 0 right but slow, 1 missed. All done!",
    ]
    expect transcript("56\n99999999999999999999\n")[2..] == [
      "Right! Up to box 3.",
      "7 × 8 = ?",
      "Not quite: 7 × 8 = 56. Back to box 1.",
      "1 right and fast, 0 right but slow, 1 missed. 1 fact left for next time.",
    ]
  })
}

test "each question has its own clock, which a slip doesn't restart" with scenarios {
  with_list(one_family, () => {
    child = start_command("")
    wait_for_questions(child, 1)
    wait(3s)
    child.type_text("\n")
    wait(3s)
    child.type_text("56\n")
    wait_for_questions(child, 3)
    wait(4s)
    child.type_text("56\n")
    expect child.wait_for_exit(1s) == 0
    expect child.stdout().lines().filter(line => line.starts_with("Right"))
      == ["Right, but a little slow. It stays in box 1.", "Right! Up to box 2."]
  })
}

test "slips and stopping aren't answers" with scenarios {
  with_list(one_family, () => {
    lines = transcript(concat(["5o\n-\n", [0xff], "\n", each("", "q\n56\n", "Quit\n")]))
    expect lines.count(line => line == "Type a number, or q to stop.") == 3
    expect lines.last()
      == "0 right and fast, 0 right but slow, 0 missed. 2 facts left for next time."
    expect read_file(progress_file) is none
  })
}

test "sessions with nothing due still bring resting facts back" with scenarios {
  with_list(one_family, () => {
    var asked_in = List<Int>()
    for session in 1..=12 {
      is_empty = transcript("56\n56\n") == ["Nothing is due this session. Well done!"]
      if not is_empty { asked_in.push(session) }
    }

    expect asked_in == [1, 2, 5, 11]
  })
}

test "a file isn't taken for a folder" with scenarios {
  with_list(one_family, () => {
    expect run_command("--dir {list_file} {each("practice", "status")}")
      == CommandResult { exit_code: 1, stderr: "drill: {list_file}: it isn't a folder\n" }
  })
}

fn wait_for_screen(child: HostProcess, text: Str) {
  expect becomes_true(1s, () => child.terminal_output().contains(text))
}

test "at a terminal an answer can be corrected, and Ctrl-C or Ctrl-D stops" with scenarios {
  with_list(one_family, () => {
    child = start_command("", has_terminal: true)
    wait_for_screen(child, "×")
    child.type_text("57\u{7f}6\r")
    wait_for_screen(child, "Right! Up to box 2.")
    wait(1s)
    child.type_text(each("\u{3}", "\u{4}"))
    expect child.wait_for_exit(1s) == 0
    wait_for_screen(child, "1 right and fast, 0 right but slow, 0 missed. 1 fact left")
  })
}

test "at a terminal the clock runs until Enter" with scenarios {
  with_list(one_family, () => {
    child = start_command("", has_terminal: true)
    wait_for_screen(child, "×")
    child.type_text("56")
    wait(6s)
    child.type_text("\r")
    wait_for_screen(child, "Right, but a little slow. It stays in box 1.")
    child.type_text("q\r")
    expect child.wait_for_exit(1s) == 0
  })
}

fn status_lines() -> List<Text> { run_command("status").stdout.lines().map(line => "{line}") }

test "status shows the boxes, which outlast changes to the list" with scenarios {
  with_list(one_family, () => {
    for _ in 0..2 { _ = transcript("56\n56\n") }
    write_file(list_file, "time limit: 2.5\n1 + 2, 8*7")
    expect status_lines() == [
      "Box 1 (every session): 1 + 2",
      "Box 2 (every session): empty",
      "Box 3 (every 3 sessions): 8 × 7",
      "Box 4 (every 6 sessions): empty",
      "Box 5 (every 12 sessions): empty",
      "Due next session: 1 of 2. Time limit: 2.5s.",
    ]

    _ = transcript("3\n")
    write_file(list_file, one_family)
    expect status_lines()[2] == "Box 3 (every 3 sessions): 7 × 8, 8 × 7"
  })
}

test "a run never opens with the miss that ended the last one" with scenarios {
  with_list(one_family, () => {
    var missed = ""
    for _ in 0..20 {
      question = "{run_command("", input: "1\n").stdout.lines()[1]}"
      expect question.ends_with(" = ?") and question != missed
      missed = question
    }
  })
}

test "the folder comes from --dir, XDG_DATA_HOME or HOME, in that order" with scenarios {
  (command, folder) = each(
    ("XDG_DATA_HOME=/data --dir sam", "sam"),
    ("XDG_DATA_HOME=/data", "/data/drill"),
    ("HOME=/home/sam", "/home/sam/.local/share/drill"),
  )

  with_list(one_family, () => {
    write_file("sam/note.txt", "")
    expect run_command(command, input: "1\n").exit_code == 0
    expect read_file("{folder}/progress.json") is not none and read_file(progress_file) is none
  })
}

test "with no folder or a bad command line, nothing is asked" with scenarios {
  scenarios.run(main, autostart: false, () => {
    hint = "drill: HOME isn't set, so name a folder with --dir\n"
    expect run_command("HOME= practice") == CommandResult { exit_code: 1, stderr: hint }
    run = run_command("--dir sam practise")
    expect run.exit_code == 2 and run.stdout == ""
  })
}

test "the help names all that an edit can change" with scenarios {
  scenarios.run(main, autostart: false, () => {
    run = run_command("--help")
    expect run.exit_code == 0
      and run.stdout.lines() == [
        "usage: drill [options] [COMMAND]",
        "Drills addition and multiplication facts in five Leitner boxes.",
        "  --dir FOLDER  keep the fact list and progress here, such as one folder for each child",
        "  practice      ask the facts that are due, which is the default",
        "  edit          change the facts, the time limit and the session size in your editor",
        "  status        show which box each fact is in",
        "  -h, --help",
      ]
  })
}
