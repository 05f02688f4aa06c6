// These tests run the real main on a simulated machine, in a folder that has links.
import system
import tasks
import server/scenarios {
  CommandResult, checkpoint, main_host, read_file, remove_file, run_command, start_command, wait,
  write_file,
}
import ./main
import ./scenes { link, run_without_complaint, whole_disk }

const list = "time limit: 5\n7 x 8, 8 x 7\n"

// Each file, with what it holds at first and a command that needs it.
const needs: List<(Text, Text, Text)> = [
  ("facts.txt", list, "status"),
  ("facts.txt", list, "practice"),
  ("facts.txt", list, "edit"),
  ("progress.json", "\{}", "status"),
  ("progress.json", "\{}", "practice"),
]

// The editor takes a second, and changes nothing.
fn fake_editor() -> u8 {
  _ = tasks.sleep(1s)
  0
}

// Ann's folder is /here/ann, and is also known as kid. Her own copies are ann/own and ann/sub/deep.
fn with_folders(name: Str, contents: Str, scene: fn()) {
  scenarios.run(
    main.main,
    autostart: false,
    settings: ["EDITOR=ed"],
    other_programs: _ => fake_editor(),
    () => {
      for path in ["ann/own", "ann/sub/deep", "ann2/other", "sam/other", "sam/{name}"] {
        write_file(path, contents)
      }

      link("kid", "ann")
      link("ann/to_sam", "../sam")
      link("ann/to_sub", "sub")
      scene()
    },
  )
}

fn refusal(path: Str) -> CommandResult {
  advice = "Put a copy of the file there instead."
  CommandResult {
    exit_code: 1,
    stderr: "drill: {path} is a link that leads out of its folder. {advice}\n",
  }
}

test "a link that leads out is refused in the parent's words" with scenarios {
  ((name, contents, command), folder) = (each(needs), each("ann", "kid"))
  target = each(
    "../sam/{name}",
    "/here/sam/{name}",
    "to_sam/{name}",
    "to_sub/../../ann2/other",
    "../sam/own",
    "../nowhere/file",
    "/backup/ann/{name}",
    "..",
  )
  with_folders(name, contents, () => {
    write_file("sam/own", contents)
    link("ann/{name}", target)
    expect run_without_complaint("--dir {folder} {command}") == refusal("{folder}/{name}")
    expect read_file("sam/{name}") == contents
  })
}

test "a link that stays inside works, in a folder that may be a link too" with scenarios {
  ((name, contents, command), folder) = (each(needs), each("ann", "kid"))
  target =
    each("own", "../ann/own", "/here/ann/own", "/here/kid/own", "to_sub/../own", "../{folder}/own")
  with_folders(name, contents, () => {
    link("ann/{name}", target)
    run = run_without_complaint("--dir {folder} {command}")
    expect run.exit_code == 0 and run.stderr == ""
    if name == "facts.txt" { expect not run.stdout.contains("14") }  // It isn't the starter list.
    is_saved = name == "progress.json" and command == "practice"
    expect (read_file("ann/own") != contents) == is_saved
  })
}

table Step | text: Str {
  up       | ".."
  same     | "."
  ann      | "ann"
  ann2     | "ann2"
  sam      | "sam"
  sub      | "sub"
  to_sam   | "to_sam"
  to_sub   | "to_sub"
}

type Steps = List<Step> where it.size <= 4

test "a link is refused just when the disk says that it leads out" (
  steps: Steps,
  is_absolute: Bool,
  is_chained: Bool,
) with scenarios {
  with_folders("facts.txt", list, () => {
    start = if is_absolute { "/here/" } else { "" }
    target = start + steps.map(step => "{step.text}/").join("") + "file"
    link("ann/facts.txt", if is_chained { "next" } else { target })
    link("ann/next", target)

    // The disk can only say where a link ends if there's a file there.
    end = system.any_path(if is_absolute { target } else { "ann/{target}" })
    has_end = main_host().run_function(() => {
      io.save(end, list) catch io.Error { reason: :missing, .. } { return false }
      true
    })

    run = run_without_complaint("--dir ann status")
    if not has_end { return }

    is_inside = main_host().run_function(() => io.is_within("ann/facts.txt", "ann"))
    if is_inside { expect run.exit_code == 0 } else { expect run == refusal("ann/facts.txt") }
  })
}

// Only the runtime can tell this from a way back into the folder, so here it complains as well.
test "a full path to another child's file is refused, even if Ann has one of that name"
    with scenarios {
  with_folders("own", list, () => {
    link("ann/facts.txt", "/here/sam/own")
    expect run_command("--dir ann status") == refusal("ann/facts.txt")
  })
}

test "a loop of links isn't said to lead out" with scenarios {
  with_folders("facts.txt", list, () => {
    link("ann/facts.txt", "facts.txt")
    message = "drill: ann/facts.txt: the path or the operation is invalid\n"
    expect run_without_complaint("--dir ann") == CommandResult { exit_code: 1, stderr: message }
  })
}

test "an edit doesn't need progress.json, wherever that leads" with scenarios {
  with_folders("progress.json", "\{}", () => {
    link("ann/progress.json", "../sam/progress.json")
    expect run_without_complaint("--dir ann edit").exit_code == 0
  })
}

test "a link that's made while a command waits is refused at the save" with scenarios {
  (name, contents, command) = each(("facts.txt", list, "edit"), ("progress.json", "\{}", ""))
  with_folders(name, contents, () => {
    start = checkpoint()
    process = start_command("--dir ann {command}")
    wait(500ms)
    link("ann/{name}", "../sam/{name}")
    process.type_text("1\n")
    expect process.wait_for_exit(2s) == 1 and not start.was_logged("denied")
    expect process.stderr().starts_with(refusal("ann/{name}").stderr)
    expect read_file("sam/{name}") == contents
    if command == "edit" { expect read_file("ann/draft-1.txt") == fact_list.starter }
  })
}

const progress_changed =
  "drill: the progress in today changed during this session, so that answer wasn't saved\n"

const anns_progress = `{"cards": {"7 × 8": {"box": 3}, "8 × 7": {"box": 3}}}`

fn switch_link(at: Str, target: Str) {
  main_host().run_function(() => io.remove(system.any_path(at)))
  link(at, target)
}

test "switching the folder's link during a session leaves the other child's boxes alone"
    with scenarios {
  scenarios.run(main.main, autostart: false, () => {
    write_file("sam/facts.txt", list)
    write_file("ann/progress.json", anns_progress)
    link("today", "sam")
    child = start_command("--dir today")
    wait(500ms)
    switch_link("today", "ann")
    child.type_text("56\n56\n")
    code = child.wait_for_exit(1s)
    expect read_file("ann/progress.json") == anns_progress
    expect code == 1 and child.stderr() == progress_changed
    expect child.stdout().lines().size == 2  // The greeting and one question, but no verdict.
  })
}

// What a parent may do while a question waits in the folder today. A twin's progress is the same
// as Sam's, byte for byte, or is missing if his is.
type Meanwhile =
  | nothing
  | list_edited
  | progress_copied_back
  | progress_restored
  | progress_removed
  | progress_damaged
  | progress_made_a_folder
  | folder_moved_away
  | swapped_for_ann
  | swapped_for_twin

// Returns whether that leaves the session with the progress that it had. `folder` is Sam's real
// one, which is today itself or else where today leads.
fn meddle(meanwhile: Meanwhile, folder: Str) -> Bool {
  file = "{folder}/progress.json"
  had = read_file(file)
  match meanwhile {
    :nothing => return true
    :list_edited => {
      write_file("{folder}/facts.txt", list + "2 + 2")
      return true
    }
    :progress_copied_back => {
      remove_file(file)
      if had is some(text) { write_file(file, text) }
      return true
    }
    :progress_restored => write_file(file, anns_progress)
    :progress_removed => {
      remove_file(file)
      return had is none
    }
    :progress_damaged => write_file(file, (had else "\{}").replace("\{", "["))  // The size is kept.
    :progress_made_a_folder => {
      remove_file(file)
      write_file("{file}/note.txt", "")
    }
    :folder_moved_away => rename("today", "yesterday")
    :swapped_for_ann | :swapped_for_twin => {
      write_file("ann/facts.txt", list)
      hers: Text? = if meanwhile is :swapped_for_ann { anns_progress } else { had }
      if hers is some(text) { write_file("ann/progress.json", text) }
      rename("today", "yesterday")
      if folder == "today" { rename("ann", "today") } else { link("today", "ann") }
    }
  }

  false
}

fn rename(from: Str, to: Str) {
  main_host().run_function(() => io.rename(system.any_path(from), system.any_path(to)))
}

test "whatever happens during a session, an answer only replaces the progress that it builds on"
    with scenarios {
  (meanwhile, answers_before) = (each(Meanwhile.all), each(0, 1))
  (folder, is_new_child) = (each("today", "sam"), each(false, true))
  scenarios.run(main.main, autostart: false, () => {
    write_file("{folder}/facts.txt", list)
    if not is_new_child {
      write_file("{folder}/progress.json", `{"cards": {"1 + 1": {}}}`)
    }

    if folder == "sam" { link("today", "sam") }

    child = start_command("--dir today")
    child.type_text("56\n".repeat(answers_before))
    wait(500ms)
    is_still_his = meddle(meanwhile, folder)
    (disk_before, printed_before) = (whole_disk(), child.stdout())
    child.type_text("56\n56\n")
    code = child.wait_for_exit(1s)
    if is_still_his {
      expect code == 0 and (read_file("{folder}/progress.json") else "").count(`"box":2`) == 2
    } else {
      expect whole_disk() == disk_before
      expect code == 1 and child.stderr() == progress_changed and child.stdout() == printed_before
    }
  })
}
