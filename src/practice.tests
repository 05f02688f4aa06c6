// Tests of a session as the child sees it: the questions, the verdicts, the clock and the terminal.
import sim
import server/scenarios {
  HostProcess, becomes_true, move_clock, power_loss, read_file, run_command, start_command, wait,
  write_file,
}
import extra/tui
import ./model { Model, draw_verdict }
import ./scenes { list_of, one_family, printed, wait_for_questions, with_child }

// Writes 8 × 7 as 7 × 8, since either may be asked first.
fn as_one_fact(lines: [Text]) -> List<Text> { lines.map(line => line.replace("8 × 7", "7 × 8")) }

test "a session says how each answer went, and the next one goes on from there" with scenarios {
  with_child(one_family, () => {
    expect as_one_fact(printed("--dir kid", "54\n56\n 056 \n")) == [
      "2 facts to practice. Try to answer each within 5s. Type q to stop.",
      "7 × 8 = ?",
      "Not quite: 7 × 8 = 56. It stays in box 1.",
      "7 × 8 = ?",
      "Right! Up to box 2.",
      "7 × 8 = ?",
      "Right! Up to box 2.",
      "2 right and fast, 0 right but slow, 1 missed. All done!",
    ]
    expect as_one_fact(printed("--dir kid", "56\n99999999999999999999\n"))[2..] == [
      "Right! Up to box 3.",
      "7 × 8 = ?",
      "Not quite: 7 × 8 = 56. Back to box 1.",
      "1 right and fast, 0 right but slow, 1 missed. 1 fact left for next time.",
    ]
  })
}

test "slips and stopping aren't answers" with scenarios {
  with_child(one_family, () => {
    input = concat(["5o\n-\n", [0xff], "\n", each("", "q\n56\n", "Quit\n")])
    lines = printed("--dir kid", input)
    expect lines.count(line => line == "Type a number, or q to stop.") == 3
    expect lines.last()
      == "0 right and fast, 0 right but slow, 0 missed. 2 facts left for next time."
    expect read_file("kid/progress.json") is none
  })
}

test "sessions with nothing due still bring resting facts back" with scenarios {
  with_child(one_family, () => {
    var asked_in = List<Int>()
    for session in 1..=12 {
      is_empty = printed("--dir kid", "56\n56\n") == ["Nothing is due this session. Well done!"]
      if not is_empty { asked_in.push(session) }
    }

    expect asked_in == [1, 2, 5, 11]
  })
}

test "a fact comes back from its rest, is missed, and then follows another" with scenarios {
  progress = """
    \{"cards": \{"7 × 8": \{"box": 3, "sat_out": 1}, "3 + 4": \{"box": 5, "sat_out": 0}},
    "previous": \{"fact": "3 + 4", "was_wrong": false}}
    """
  with_child(list_of("7 x 8, 3 + 4"), progress, () => {
    expect printed("--dir kid", "56\n") == ["Nothing is due this session. Well done!"]
    expect printed("--dir kid", "fifty-six\n\n-56\n") == [
      "1 fact to practice. Try to answer each within 6s. Type q to stop.",
      "7 × 8 = ?",
      "Type a number, or q to stop.",
      "7 × 8 = ?",
      "Type a number, or q to stop.",
      "7 × 8 = ?",
      "Not quite: 7 × 8 = 56. Back to box 1.",
      "0 right and fast, 0 right but slow, 1 missed. 1 fact left for next time.",
    ]
    expect printed("--dir kid", "7\n 056 \n") == [
      "2 facts to practice. Try to answer each within 6s. Type q to stop.",
      "3 + 4 = ?",
      "Right! It stays in box 5.",
      "7 × 8 = ?",
      "Right! Up to box 2.",
      "2 right and fast, 0 right but slow, 0 missed. All done!",
    ]
  })
}

test "the retry of a miss moves the fact like any other answer" with scenarios {
  progress = """
    \{"cards": \{"7 × 8": \{"box": 2, "sat_out": 0}, "3 + 4": \{"box": 2, "sat_out": 0}},
    "previous": \{"fact": "3 + 4", "was_wrong": false}}
    """
  with_child(list_of("7 x 8, 3 + 4"), progress, () => {
    expect printed("--dir kid", "54\n7\n56\n") == [
      "2 facts to practice. Try to answer each within 6s. Type q to stop.",
      "7 × 8 = ?",
      "Not quite: 7 × 8 = 56. Back to box 1.",
      "3 + 4 = ?",
      "Right! Up to box 3.",
      "7 × 8 = ?",
      "Right! Up to box 2.",
      "2 right and fast, 0 right but slow, 1 missed. All done!",
    ]
  })
}

test "a run never opens with the miss that ended the last one" with scenarios {
  with_child(one_family, () => {
    var missed = ""
    for _ in 0..20 {
      question = printed("--dir kid", "1\n")[1]
      expect question.ends_with(" = ?") and question != missed
      missed = question
    }
  })
}

// Only the two facts of a family share an answer, so one that's judged against another is wrong.
const pool: List<Text> = ["2 × 3", "3 × 2", "2 + 3", "3 + 2", "7 × 8", "8 × 7", "5 × 5", "9 + 0"]

fn right_answer(name: Str) -> Int {
  [left, sign, right] = name.words().list() else panic("{name} isn't a question")
  (a, b) = (left.to_int() else panic("{name}"), right.to_int() else panic("{name}"))
  if sign == "+" { a + b } else { a * b }
}

// A child who knows only what's printed.
type Child { process: HostProcess, lines_read: Size = 0 }

fn Child.start() -> Child { Child { process: start_command("--dir kid") } }

fn Child.read_line(edit self) -> Text {
  expect becomes_true(1s, () => @process.stdout().count("\n") > @lines_read)
  @lines_read += 1
  "{@process.stdout().lines()[@lines_read - 1]}"
}

// Answers the question so as to get this verdict, and returns what the program says to that.
fn Child.answer(edit self, name: Str, verdict: Verdict, time_limit: Duration) -> Text {
  wait(if verdict is :slow { time_limit + 100ms } else { time_limit - 1s })
  @process.type_text("{right_answer(name) + Int(verdict is :wrong)}\n")
  @read_line()
}

type Stop = quit | end_of_input | kill | power_cut

fn Child.stop(self, how: Stop) {
  match how {
    :quit => @process.type_text("q\n")
    :end_of_input => @process.close_input()
    :kill => @process.signal(:kill)
    :power_cut => power_loss()
  }

  code = @process.wait_for_exit(1s)
  if how is :quit | :end_of_input { expect code == 0 }
}

fn expected_feedback(name: Str, verdict: Verdict, box: Int) -> Text {
  match verdict {
    :fast if box < 5 => "Right! Up to box {box + 1}."
    :fast => "Right! It stays in box 5."
    :slow => "Right, but a little slow. It stays in box {box}."
    :wrong if box > 1 => "Not quite: {name} = {right_answer(name)}. Back to box 1."
    :wrong => "Not quite: {name} = {right_answer(name)}. It stays in box 1."
  }
}

// Plays one run, which may be stopped at any question, and brings the model up to date.
fn play(edit rng: random.Rng, edit kept: Model, listed: [Text], time_limit: Duration, size: Int?) {
  var child = Child.start(), now = copy kept
  now.begin_session(listed, size)
  greeting = child.read_line()
  if now.due.is_empty() {
    expect greeting == "Nothing is due this session. Well done!"
    expect child.process.wait_for_exit(1s) == 0
    kept = now
    return
  }

  expect greeting.starts_with("{now.opening_count()} fact")
  while child.read_line().strip_suffix(" = ?") is some(name) {
    expect listed.has(name)
    now.check_question(name)
    if rng.chance(0.1) { return child.stop(Stop.all[rng.below(Stop.all.size)]) }

    verdict = draw_verdict(edit rng)
    expect child.answer(name, verdict, time_limit)
      == expected_feedback(name, verdict, now.box(name))
    now.answer(name, verdict)
    kept = copy now
  }

  expect now.is_finished() and child.process.wait_for_exit(1s) == 0
}

fn joined(names: [Text], if_empty: Str) -> Text {
  if names.is_empty() { if_empty } else { names.join(", ") }
}

fn check_status(kept: Model, listed: [Text], size: Int? = none) {
  lines = printed("--dir kid status")
  for box in 1..=5 {
    names =
      listed.filter(name => kept.box(name) == box and (size is none or not kept.is_waiting(name)))
    expect lines[box - 1].ends_with(": " + joined(names, "empty"))
  }

  var next = copy kept
  next.begin_session(listed, size)
  due = "Due next session: {next.due.size} of {listed.size}."
  if size is none {
    expect lines[5].starts_with(due)
    return
  }

  expect lines[5]
    == "Waiting to start: " + joined(listed.filter(name => kept.is_waiting(name)), "none")
  expect lines[6] == "Next session: " + joined(listed.filter(name => next.due.has(name)), "none")
  expect lines[7].starts_with("{due} Held over: {next.held_over(listed).size}.")
}

// Each time that the parent changes the list, they choose one of the session sizes.
fn follow_model(seed: Int, sizes: [Int?]) {
  with_child(() => {
    var size: Int? = none
    var rng = random.new(seed), kept = Model.new(), listed = List<Text>(), time_limit = 0s
    for run in 0..14 {
      // Now and then the parent changes the list.
      if run == 0 or rng.chance(0.15) {
        listed = rng.sample(pool, rng.between(2, pool.size))
        time_limit = 1s * rng.between(2, 9)
        size = sizes[rng.below(sizes.size)]
        write_file("kid/facts.txt", list_of(listed.join(", "), time_limit, size))
      }

      play(edit rng, edit kept, listed, time_limit, size)
      check_status(kept, listed, size)
    }
  })
}

test "what the child sees follows a model of the spec, run after run" (seed: Int) with scenarios {
  follow_model(seed, [none])
}

test "it follows the model too while a session size comes and goes" (seed: Int) with scenarios {
  follow_model(seed, [2, 2, 3, 4, none])
}

test "every kind of answer from every box is kept once it's told" with scenarios {
  (box, verdict, how) = (each(1..=5), each(Verdict.all), each(Stop.all))
  with_child(list_of("7 × 8, 2 + 3", 5s), () => {
    // Both facts have rested for as long as any does, so there's a second question to stop at.
    card = "\"box\":{box},\"sat_out\":11"
    write_file("kid/progress.json", "\{\"cards\":\{\"7 × 8\":\{{card}},\"2 + 3\":\{{card}}}}")
    var child = Child.start()
    _ = child.read_line()
    name = "{child.read_line().trim_suffix(" = ?")}"
    expect child.answer(name, verdict, 5s) == expected_feedback(name, verdict, box)
    child.stop(how)

    new_box = match verdict {
      :fast => [2, 3, 4, 5, 5][box - 1]
      :slow => box
      :wrong => 1
    }

    saved = read_file("kid/progress.json") else ""
    expect saved.contains("\"{name}\":\{\"box\":{new_box},\"sat_out\":0,\"overdue\":0}")
      and saved.count("\{{card},\"overdue\":1}") == 1
    expect saved.contains("\"previous\":\{\"fact\":\"{name}\",\"was_wrong\":{verdict is :wrong}}")
  })
}

// Types the line at the first question about a family, and returns what the program says to it.
fn reply_to(line: Str) -> Text { printed("--dir kid", "{line}\n")[2] }

test "only the very number is right" with scenarios {
  with_child(one_family, () => {
    // The last two are 56 in their last 18 digits, and in their low 64 bits.
    near_miss =
      each("-56", "-056", "55", "57", "65", "560", "1000000000000000056", "18446744073709551672")
    expect reply_to(near_miss).starts_with("Not quite")
  })
}

test "a number that's too large isn't taken for 0" with scenarios {
  with_child(list_of("0 × 8, 8 × 0", 5s), () => {
    expect reply_to("99999999999999999999").starts_with("Not quite")
  })
}

test "the largest answer can be typed" with scenarios {
  with_child(list_of("999999999 × 999999998, 999999998 × 999999999", 5s), () => {
    expect reply_to("999999997000000002") == "Right! Up to box 2."
  })
}

test "the right digits among other marks are no answer" with scenarios {
  with_child(one_family, () => {
    slip = each("--56", "+56", "56-", "5 6", "56.5", "56 57", "=56")
    expect reply_to(slip) == "Type a number, or q to stop."
  })
}

test "each question has its own clock, which a slip doesn't restart" with scenarios {
  with_child(one_family, () => {
    child = start_command("--dir kid")
    wait_for_questions(child, 1)
    wait(3s)
    child.type_text("\n")
    wait(3s)
    child.type_text("56\n")
    wait_for_questions(child, 3)
    wait(4s)
    child.type_text("56\n")
    expect child.wait_for_exit(1s) == 0
    expect child.stdout().lines().filter(line => line.starts_with("Right"))
      == ["Right, but a little slow. It stays in box 1.", "Right! Up to box 2."]
  })
}

test "the parent's time limit holds to the millisecond" with scenarios {
  sim.set_max_delay(0ms)  // Otherwise each simulated read or write takes 2 ms.
  (took, expected) =
    each((2499ms, "Right! Up to box 2."), (2501ms, "Right, but a little slow. It stays in box 1."))

  with_child("time limit: 2.5\n7 x 8, 8 x 7\n", () => {
    child = start_command("--dir kid")

    // The time that it takes to save the first answer isn't counted against the second.
    wait(1s)
    child.type_text("56\n")
    for _ in 0..1000 {
      if child.stdout().count(" = ?") < 2 { wait(1ms) }
    }

    wait(took)
    child.type_text("56\n")
    expect child.wait_for_exit(1s) == 0 and child.stdout().lines()[4] == expected
  })
}

// While a computer sleeps, its date moves on, but its monotonic clock stands still.
fn close_lid(length: Duration) { move_clock(length) }

test "an answer that comes after the computer slept for an hour is slow" with scenarios {
  with_child(one_family, () => {
    var child = Child.start()
    for _ in 0..2 { _ = child.read_line() }
    close_lid(1h)
    child.process.type_text("56\n")
    expect child.read_line() == "Right, but a little slow. It stays in box 1."
    child.stop(:quit)
  })
}

// What may happen between a question and its answer.
type Delay = think(Pause) | sleep(Pause) | slip
type Pause = Int where 1 <= it <= 3  // in tens of seconds
type Delays = List<Delay> where it.size <= 5

test "an answer is fast just when it came in time, however that time was spent" (delays: Delays)
    with scenarios {
  with_child(list_of("7 × 8, 8 × 7", 45s), () => {
    var child = Child.start(), passed = 0s
    for _ in 0..2 { _ = child.read_line() }
    for delay in delays {
      match delay {
        :think(pause) => wait(10s * pause)
        :sleep(pause) => close_lid(10s * pause)
        :slip => {
          child.process.type_text("\n")
          for _ in 0..2 { _ = child.read_line() }
        }
      }

      if delay is :think(pause) | :sleep(pause) { passed += 10s * pause }
    }

    child.process.type_text("56\n")
    verdict: Verdict = if passed <= 45s { :fast } else { :slow }
    expect child.read_line() == expected_feedback("7 × 8", verdict, 1)
    child.stop(:quit)
  })
}

test "setting the date back buys no time" with scenarios {
  with_child(one_family, () => {
    var child = Child.start()
    for _ in 0..2 { _ = child.read_line() }
    move_clock(-1h)
    expect child.answer("7 × 8", :slow, 5s) == expected_feedback("7 × 8", :slow, 1)
    child.stop(:quit)
  })
}

fn wait_for_screen(child: HostProcess, text: Str) {
  expect becomes_true(1s, () => child.terminal_output().contains(text))
}

test "at a terminal an answer can be corrected, and Ctrl-C or Ctrl-D stops" with scenarios {
  with_child(one_family, () => {
    child = start_command("--dir kid", has_terminal: true)
    wait_for_screen(child, "×")
    child.type_text("57\u{7f}6\r")
    wait_for_screen(child, "Right! Up to box 2.")
    wait(1s)
    child.type_text(each("\u{3}", "\u{4}"))
    expect child.wait_for_exit(1s) == 0
    wait_for_screen(child, "1 right and fast, 0 right but slow, 0 missed. 1 fact left")
  })
}

test "at a terminal the clock runs until Enter" with scenarios {
  with_child(one_family, () => {
    child = start_command("--dir kid", has_terminal: true)
    wait_for_screen(child, "×")
    child.type_text("56")
    wait(6s)
    child.type_text("\r")
    wait_for_screen(child, "Right, but a little slow. It stays in box 1.")
    child.type_text("q\r")
    expect child.wait_for_exit(1s) == 0
  })
}

fn screen_lines(child: HostProcess) -> List<Text> {
  var pane = tui.Pane.new(80, 24, 0)
  _ = pane.push(child.terminal_output().bytes)
  pane.frame(0).text().lines().filter(line => not line.is_blank()).map(line => "{line.trim()}")
}

test "at a terminal the question on the screen is the one that's judged" with scenarios {
  with_child(list_of(pool.join(", "), 5s), () => {
    child = start_command("--dir kid", has_terminal: true)
    var expected = Model.new()
    expected.begin_session(pool)
    for verdict in [Verdict.wrong, :fast, :wrong, :fast, :fast, :wrong] {
      wait(1s)
      name = "{(screen_lines(child).last() else "").trim_suffix(" =")}"
      expected.check_question(name)
      child.type_text("{right_answer(name) + Int(verdict is :wrong)}\r")
      wait(1s)
      expect screen_lines(child).last_items(2)[0] == expected_feedback(name, verdict, 1)
      expected.answer(name, verdict)
    }

    child.type_text("q\r")
    expect child.wait_for_exit(1s) == 0
    check_status(expected, pool)
  })
}

test "each session has a new order" with scenarios {
  // Twenty families have so many orders that no two of these runs will share one by chance.
  list = each(list_of("0 × 1..20", 5s), list_of("0 × 1..20, 1 × 1..9", 5s, 20))
  with_child(list, () => {
    var orders = Set<Text>()
    for _ in 0..12 {
      // With the same start each time, only the shuffle can make the order differ.
      write_file("kid/progress.json", `{}`)
      run = run_command("--dir kid", input: "0\n".repeat(20))
      expect run.stdout.ends_with("20 right and fast, 0 right but slow, 0 missed. All done!\n")
      orders.add(run.stdout)
    }

    expect orders.size == 12
  })
}
