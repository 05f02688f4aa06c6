// Tests of progress.json: that a save lasts, and that it replaces nobody else's work.
import io
import system
import tasks
import server/scenarios {
  CommandResult, becomes_true, check_all_or_nothing, main_host, power_loss, read_file, remove_file,
  run_command, set_disk_fault, start_command, wait, write_file,
}
import ./scenes {
  link, list_of, one_family, printed, switch_link, usual_folder, wait_for_questions, whole_disk,
  with_child,
}

const usual_progress = "{usual_folder}/progress.json"

test "damaged progress stops the session, and is left alone" with scenarios {
  // Only the list may have a range, even of one number.
  damaged = each("\{", `{"cards": {"7..7 × 8": {"box": 3, "sat_out": 0}}}`)
  with_child(one_family, damaged, folder: usual_folder, () => {
    run = run_command("", input: "56\n")
    expect run.exit_code == 1 and run.stdout == ""
    expect run.stderr.starts_with("drill: {usual_progress} is damaged, so mend it or remove it")
    expect read_file(usual_progress) == damaged
  })
}

test "an answer that the child was told about survives a power cut" with scenarios {
  with_child(one_family, folder: usual_folder, () => {
    child = start_command("")
    child.type_text("56\n")
    expect becomes_true(1s, () => child.stdout().contains("Up to box 2"))
    power_loss()
    expect printed("status")[1].count("×") == 1
  })
}

test "an answer survives a power cut in a folder that the parent has only just made"
    with scenarios {
  losses = each(0..10)
  with_child(one_family, folder: usual_folder, () => {
    main_host().run_function(() => io.make_folders("sam", durable: false))
    expect run_command("--dir sam", input: "1\n").exit_code == 0
    main_host().edit_disk(disk => disk.restart(losses))
    expect read_file("sam/progress.json") is not none
  })
}

test "whatever fails during a save, the boxes are the old ones or the new" with scenarios {
  with_child(one_family, folder: usual_folder, () => {
    // This leaves one fact due, so the session that's interrupted saves just once.
    write_file(usual_progress, `{"cards":{"8 × 7":{"box":5}}}`)
    check_all_or_nothing("practice", input: "56\n", reads: ["status"])
  })
}

test "an answer that can't be saved stops the session, with no talk of boxes" with scenarios {
  with_child(one_family, folder: usual_folder, () => {
    set_disk_fault(:full)
    run = run_command("", input: "56\n56\n")
    expect run.exit_code == 1 and run.stderr.contains(usual_progress)
    expect run.stdout.count(" = ?") == 1 and not run.stdout.contains("box")
  })
}

// How many facts are in box 2, and whether the last answer was wrong, after `count` of the answers
// 54, 56 and 56.
table after_answers(count: Int) -> (Size, Bool) {
  0    => (0, false)
  1    => (0, true)
  2    => (1, false)
  else => (2, false)
}

test "whatever fails during a session, no answer that was told is lost" with scenarios {
  with_child(list_of("7 × 8, 8 × 7", 60s), () => {
    run = simulate(() => run_command("--dir kid", input: "54\n56\n56\n"))
    told = run.stdout.count("box")
    if run.exit_code == 0 { expect told == 3 }

    // One more may have been saved just before it could be told.
    power_loss()
    expect run_command("--dir kid status").exit_code == 0
    saved = read_file("kid/progress.json") else ""
    kept = (saved.count(`"box":2`), saved.contains(`"was_wrong":true`))
    expect kept == after_answers(told) or kept == after_answers(told + 1)
  })
}

test "a session with nothing due says so only once it has been counted" with scenarios {
  with_child(one_family, `{"cards":{"7 × 8":{"box":3},"8 × 7":{"box":3}}}`, () => {
    set_disk_fault(:full)
    run = run_command("--dir kid")
    expect run.exit_code == 1 and run.stdout == "" and run.stderr.contains("kid/progress.json")
  })
}

test "a second session is refused while one is running, but status isn't" with scenarios {
  with_child(one_family, folder: usual_folder, () => {
    first = start_command("")
    wait_for_questions(first, 1)
    refusal = "drill: another session is already running in {usual_folder}\n"
    expect run_command("", input: "56\n") == CommandResult { exit_code: 1, stderr: refusal }
    expect printed("status")[0] == "Box 1 (every session): 7 × 8, 8 × 7"

    first.type_text("56\n56\n")
    expect first.wait_for_exit(1s) == 0
    expect printed("status")[1] == "Box 2 (every session): 7 × 8, 8 × 7"
  })
}

test "another session is reported first, then a bad list, and then damaged progress"
    with scenarios {
  with_child(one_family, () => {
    first = start_command("--dir kid")
    wait_for_questions(first, 1)
    write_file("kid/facts.txt", "oops")
    write_file("kid/progress.json", "oops")
    expect run_command("--dir kid").stderr.starts_with("drill: another session")

    first.close_input()
    expect first.wait_for_exit(1s) == 0
    expect run_command("--dir kid {each("practice", "status")}").stderr
      .starts_with("drill: kid/facts.txt needs mending")
  })
}

test "two sessions at once lose no answer" with scenarios {
  with_child(list_of("7 × 8, 8 × 7", 60s), () => {
    runs = simulate(only: [], () => tasks.map_index(2, _ => run_command("--dir kid", "56\n56\n")))
    played = runs.count(run => run.exit_code == 0)
    expect played > 0 and runs.count(run => run.stderr.contains("already running")) == 2 - played
    expect (read_file("kid/progress.json") else "").count("\"box\":{1 + played}") == 2
  })
}

const progress_changed =
  "drill: the progress in today changed during this session, so that answer wasn't saved\n"

const anns_progress = `{"cards": {"7 × 8": {"box": 3}, "8 × 7": {"box": 3}}}`

test "switching the folder's link during a session leaves the other child's boxes alone"
    with scenarios {
  with_child(one_family, folder: "sam", () => {
    write_file("ann/progress.json", anns_progress)
    link("today", "sam")
    child = start_command("--dir today")
    wait(500ms)
    switch_link("today", "ann")
    child.type_text("56\n56\n")
    code = child.wait_for_exit(1s)
    expect read_file("ann/progress.json") == anns_progress
    expect code == 1 and child.stderr() == progress_changed
    expect child.stdout().lines().size == 2  // The greeting and one question, but no verdict.
  })
}

// What a parent may do while a question waits in the folder today. A twin's progress is the same
// as Sam's, byte for byte, or is missing if his is.
type Meanwhile =
  | nothing
  | list_edited
  | progress_copied_back
  | progress_restored
  | progress_removed
  | progress_damaged
  | progress_made_a_folder
  | folder_moved_away
  | swapped_for_ann
  | swapped_for_twin

// Returns whether that leaves the session with the progress that it had. `folder` is Sam's real
// one, which is today itself or else where today leads.
fn meddle(meanwhile: Meanwhile, folder: Str) -> Bool {
  file = "{folder}/progress.json"
  had = read_file(file)
  match meanwhile {
    :nothing => return true
    :list_edited => {
      write_file("{folder}/facts.txt", one_family + "2 + 2")
      return true
    }
    :progress_copied_back => {
      remove_file(file)
      if had is some(text) { write_file(file, text) }
      return true
    }
    :progress_restored => write_file(file, anns_progress)
    :progress_removed => {
      remove_file(file)
      return had is none
    }
    :progress_damaged => write_file(file, (had else "\{}").replace("\{", "["))  // The size is kept.
    :progress_made_a_folder => {
      remove_file(file)
      write_file("{file}/note.txt", "")
    }
    :folder_moved_away => rename("today", "yesterday")
    :swapped_for_ann | :swapped_for_twin => {
      write_file("ann/facts.txt", one_family)
      hers: Text? = if meanwhile is :swapped_for_ann { anns_progress } else { had }
      if hers is some(text) { write_file("ann/progress.json", text) }
      rename("today", "yesterday")
      if folder == "today" { rename("ann", "today") } else { link("today", "ann") }
    }
  }

  false
}

fn rename(from: Str, to: Str) {
  main_host().run_function(() => io.rename(system.any_path(from), system.any_path(to)))
}

test "whatever happens during a session, an answer only replaces the progress that it builds on"
    with scenarios {
  (meanwhile, answers_before) = (each(Meanwhile.all), each(0, 1))
  (folder, is_new_child) = (each("today", "sam"), each(false, true))
  with_child(one_family, folder: folder, () => {
    if not is_new_child {
      write_file("{folder}/progress.json", `{"cards": {"1 + 1": {}}}`)
    }

    if folder == "sam" { link("today", "sam") }

    child = start_command("--dir today")
    child.type_text("56\n".repeat(answers_before))
    wait(500ms)
    is_still_his = meddle(meanwhile, folder)
    (disk_before, printed_before) = (whole_disk(), child.stdout())
    child.type_text("56\n56\n")
    code = child.wait_for_exit(1s)
    if is_still_his {
      expect code == 0 and (read_file("{folder}/progress.json") else "").count(`"box":2`) == 2
    } else {
      expect whole_disk() == disk_before
      expect code == 1 and child.stderr() == progress_changed and child.stdout() == printed_before
    }
  })
}
