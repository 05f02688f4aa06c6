// Tests of progress.json: that a save lasts, and that it replaces nobody else's work.
import io
import system
import server/scenarios { main_host, read_file, remove_file, start_command, wait, write_file }
import ./scenes { link, one_family, whole_disk, with_child }

const progress_changed =
  "drill: the progress in today changed during this session, so that answer wasn't saved\n"

const anns_progress = `{"cards": {"7 × 8": {"box": 3}, "8 × 7": {"box": 3}}}`

fn switch_link(at: Str, target: Str) {
  main_host().run_function(() => io.remove(system.any_path(at)))
  link(at, target)
}

test "switching the folder's link during a session leaves the other child's boxes alone"
    with scenarios {
  with_child(one_family, folder: "sam", () => {
    write_file("ann/progress.json", anns_progress)
    link("today", "sam")
    child = start_command("--dir today")
    wait(500ms)
    switch_link("today", "ann")
    child.type_text("56\n56\n")
    code = child.wait_for_exit(1s)
    expect read_file("ann/progress.json") == anns_progress
    expect code == 1 and child.stderr() == progress_changed
    expect child.stdout().lines().size == 2  // The greeting and one question, but no verdict.
  })
}

// What a parent may do while a question waits in the folder today. A twin's progress is the same
// as Sam's, byte for byte, or is missing if his is.
type Meanwhile =
  | nothing
  | list_edited
  | progress_copied_back
  | progress_restored
  | progress_removed
  | progress_damaged
  | progress_made_a_folder
  | folder_moved_away
  | swapped_for_ann
  | swapped_for_twin

// Returns whether that leaves the session with the progress that it had. `folder` is Sam's real
// one, which is today itself or else where today leads.
fn meddle(meanwhile: Meanwhile, folder: Str) -> Bool {
  file = "{folder}/progress.json"
  had = read_file(file)
  match meanwhile {
    :nothing => return true
    :list_edited => {
      write_file("{folder}/facts.txt", one_family + "2 + 2")
      return true
    }
    :progress_copied_back => {
      remove_file(file)
      if had is some(text) { write_file(file, text) }
      return true
    }
    :progress_restored => write_file(file, anns_progress)
    :progress_removed => {
      remove_file(file)
      return had is none
    }
    :progress_damaged => write_file(file, (had else "\{}").replace("\{", "["))  // The size is kept.
    :progress_made_a_folder => {
      remove_file(file)
      write_file("{file}/note.txt", "")
    }
    :folder_moved_away => rename("today", "yesterday")
    :swapped_for_ann | :swapped_for_twin => {
      write_file("ann/facts.txt", one_family)
      hers: Text? = if meanwhile is :swapped_for_ann { anns_progress } else { had }
      if hers is some(text) { write_file("ann/progress.json", text) }
      rename("today", "yesterday")
      if folder == "today" { rename("ann", "today") } else { link("today", "ann") }
    }
  }

  false
}

fn rename(from: Str, to: Str) {
  main_host().run_function(() => io.rename(system.any_path(from), system.any_path(to)))
}

test "whatever happens during a session, an answer only replaces the progress that it builds on"
    with scenarios {
  (meanwhile, answers_before) = (each(Meanwhile.all), each(0, 1))
  (folder, is_new_child) = (each("today", "sam"), each(false, true))
  with_child(one_family, folder: folder, () => {
    if not is_new_child {
      write_file("{folder}/progress.json", `{"cards": {"1 + 1": {}}}`)
    }

    if folder == "sam" { link("today", "sam") }

    child = start_command("--dir today")
    child.type_text("56\n".repeat(answers_before))
    wait(500ms)
    is_still_his = meddle(meanwhile, folder)
    (disk_before, printed_before) = (whole_disk(), child.stdout())
    child.type_text("56\n56\n")
    code = child.wait_for_exit(1s)
    if is_still_his {
      expect code == 0 and (read_file("{folder}/progress.json") else "").count(`"box":2`) == 2
    } else {
      expect whole_disk() == disk_before
      expect code == 1 and child.stderr() == progress_changed and child.stdout() == printed_before
    }
  })
}
