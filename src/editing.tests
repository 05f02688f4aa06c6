// Tests of the edit command. ADD and EXIT steer the stand-in editor, which is in scenes.tests.
import unix
import server/scenarios {
  CommandResult, HostProcess, becomes_true, main_host, power_loss, read_file, remove_file,
  run_command, set_disk_fault, start_command, wait, write_file,
}
import ./scenes { link, one_family, printed, switch_link, with_child }

const old_list = one_family

test "a good edit is saved just as it was typed" with scenarios {
  with_child(old_list, () => {
    expect run_command("ADD='2+3 # new' --dir kid edit")
      == CommandResult { stdout: "Saved 3 facts, with a time limit of 5s.\n" }
    expect read_file("kid/facts.txt") == old_list + "2+3 # new"
  })
}

test "a saved edit gives its session size" with scenarios {
  with_child(old_list, () => {
    write_file("kid/facts.txt", "time limit: 6\n1..10 + 1..10, 1..10 x 1..10\n")
    expect run_command("ADD='session size: 20' --dir kid edit") == CommandResult {
      stdout: "Saved 200 facts, with a time limit of 6s and a session size of 20.\n",
    }
  })
}

test "a bad range or session size is kept as a draft, like any mistake" with scenarios {
  added = each("3..2 x 5", "1..100 x 0..100", "session size: 1")
  with_child(old_list, () => {
    run = run_command("ADD='{added}' --dir kid edit")
    expect run.exit_code == 1 and run.stderr.contains("\n  line 3: ")
    expect read_file("kid/facts.txt") == old_list
    expect read_file("kid/draft-1.txt") == old_list + added
  })
}

fn unchanged_notice(folder: Str) -> Text {
  "Nothing was changed.\nIf your editor is still open, what you type there won't be used. "
    + "Choose one that waits, such as \"code --wait\", or edit {folder}/facts.txt directly.\n"
}

test "an editor that hands the text straight back isn't told that it was saved" with scenarios {
  with_child(old_list, () => {
    expect run_command("--dir kid edit") == CommandResult { stdout: unchanged_notice("kid") }
    expect read_file("kid/facts.txt") == old_list
  })
}

test "the first edit begins with the starter list" with scenarios {
  with_child(old_list, () => {
    expect run_command("--dir new edit").exit_code == 0
    expect read_file("new/facts.txt") == fact_list.starter
  })
}

test "only an edit that ends unlike it began is told that it was saved" with scenarios {
  (folder, given) = each(("kid", old_list), ("new", fact_list.starter))
  (change, is_second_try) = (each("", " ", "# a comment", "7x8"), each(false, true))
  with_child(old_list, () => {
    mistake = if is_second_try { "oops" } else { "" }
    parent = start_command("ADD='{mistake}{change}' --dir {folder} edit", has_terminal: true)
    if is_second_try {
      wait(2s)
      parent.type_text("y\r")
    }

    expect parent.wait_for_exit(2s) == 0 and read_file("{folder}/facts.txt") == given + change
    shown = parent.terminal_output().replace("\r", "")
    expect shown.contains("Saved") == (change != "")
    expect shown.contains(unchanged_notice(folder)) == (change == "")
  })
}

test "each edit with a mistake gets its own draft, and the list stays" with scenarios {
  with_child(old_list, () => {
    run = run_command("ADD=oops --dir kid edit")
    expect run.exit_code == 1
    expect run.stderr.lines() == [
      "drill: the list needs mending:",
      "  line 3: \"oops\" isn't a fact such as 7 x 8 or 3 + 4",
      "drill: your edit isn't in use, and is kept in kid/draft-1.txt",
    ]

    expect run_command("ADD=9-2 --dir kid edit").exit_code == 1
    expect read_file("kid/facts.txt") == old_list
    expect read_file("kid/draft-1.txt") == old_list + "oops"
    expect read_file("kid/draft-2.txt") == old_list + "9-2"
  })
}

fn wait_for_offer(parent: HostProcess, draft: Str) {
  expect becomes_true(2s, () => parent.terminal_output().contains("{draft}. Edit it again?"))
}

test "at a terminal the parent can go back to their edit and mend it" with scenarios {
  with_child(old_list, () => {
    parent = start_command("ADD=2+3,oops --dir kid edit", has_terminal: true)
    wait_for_offer(parent, "draft-1.txt")
    expect read_file("kid/draft-1.txt") == old_list + "2+3,oops"
    parent.type_text("y\r")
    expect parent.wait_for_exit(2s) == 0
    expect read_file("kid/facts.txt") == old_list + "2+3,"
    expect read_file("kid/draft-1.txt") is none
  })
}

test "a draft that the parent has added to isn't removed" with scenarios {
  with_child(old_list, () => {
    parent = start_command("ADD=oops --dir kid edit", has_terminal: true)
    wait_for_offer(parent, "draft-1.txt")
    write_file("kid/draft-1.txt", old_list + "12 x 12")
    parent.type_text("y\r")
    expect parent.wait_for_exit(2s) == 0
    expect read_file("kid/draft-1.txt") == old_list + "12 x 12"
  })
}

// What may happen to a draft while its edit is still going on.
type Meanwhile = nothing | rewritten | removed | name_reused

test "a saved edit removes the text that it kept, and no other" with scenarios {
  meanwhile = each(Meanwhile.all)
  with_child(old_list, () => {
    parent = start_command("ADD=2+3,oops --dir kid edit", has_terminal: true)
    wait_for_offer(parent, "draft-1.txt")
    match meanwhile {
      :nothing => {}
      :rewritten => write_file("kid/draft-1.txt", old_list + "2+3,4+56")  // The size is the same.
      :removed => remove_file("kid/draft-1.txt")
      :name_reused => {
        remove_file("kid/draft-1.txt")
        expect run_command("ADD=9-2 --dir kid edit").stderr.contains("kept in kid/draft-1.txt")
      }
    }

    left = if meanwhile is :nothing { none } else { read_file("kid/draft-1.txt") }
    parent.type_text("y\r")
    expect parent.wait_for_exit(2s) == 0 and read_file("kid/facts.txt") == old_list + "2+3,"
    expect read_file("kid/draft-1.txt") == left
  })
}

test "a list that's already broken can be mended" with scenarios {
  with_child(old_list, () => {
    write_file("kid/facts.txt", old_list + "oops")
    expect run_command("--dir kid edit").exit_code == 0
    expect read_file("kid/facts.txt") == old_list
  })
}

test "a broken list that comes back unchanged is still refused" with scenarios {
  with_child(old_list, () => {
    write_file("kid/facts.txt", old_list + "9-2")
    run = run_command("--dir kid edit")
    expect run.exit_code == 1 and run.stdout == ""
    expect run.stderr.starts_with("drill: the list needs mending")
  })
}

test "a missing or failing editor changes nothing" with scenarios {
  with_child(old_list, () => {
    hint = "drill: set VISUAL or EDITOR to your editor, as in: EDITOR=nano drill edit\n"
    expect run_command("EDITOR= --dir kid edit") == CommandResult { exit_code: 1, stderr: hint }
    expect run_command("EXIT=1 --dir kid edit") == CommandResult {
      exit_code: 1,
      stderr: "drill: the editor failed, so nothing was changed\n",
    }

    run = run_command("EXIT=1 ADD=2+3 --dir kid edit")
    told = "drill: the editor failed, so your edit isn't in use, and is kept in "
    draft = run.stderr.trim().strip_prefix(told) else panic("{run.stderr}")
    expect run.exit_code == 1 and read_file(draft) == old_list + "2+3"
    expect read_file("kid/facts.txt") == old_list
  })
}

test "of two edits at once, the later is kept as a draft" with scenarios {
  with_child(old_list, () => {
    first = start_command("ADD=2+3 --dir kid edit")
    wait(500ms)
    second = start_command("ADD=4+5 --dir kid edit")
    expect first.wait_for_exit(2s) == 0 and second.wait_for_exit(2s) == 1
    expect second.stderr().contains("the list was changed while you were editing it")
    expect read_file("kid/facts.txt") == old_list + "2+3"
    expect read_file("kid/draft-1.txt") == old_list + "4+5"
  })
}

test "an edit during a session loses neither the edit nor an answer" with scenarios {
  with_child(old_list, () => {
    child = start_command("--dir kid")
    expect run_command("ADD=2+3 --dir kid edit").exit_code == 0
    child.type_text("56\n56\n")
    expect child.wait_for_exit(1s) == 0
    expect printed("--dir kid status")[..2]
      == ["Box 1 (every session): 2 + 3", "Box 2 (every session): 7 × 8, 8 × 7"]
  })
}

test "if the folder's link is switched during an edit, the text stays in the first folder"
    with scenarios {
  with_child(old_list, () => {
    write_file("ann/facts.txt", old_list)
    link("today", "kid")
    parent = start_command("ADD=2+3 --dir today edit")
    wait(500ms)
    switch_link("today", "ann")
    expect parent.wait_for_exit(2s) == 1
    name = parent.stderr().trim_prefix("drill: today/").trim_suffix(": no such file or folder\n")
    expect name.starts_with("tmp-") and name.ends_with("-draft.txt")
    expect read_file("kid/{name}") == old_list + "2+3"
    expect read_file("kid/facts.txt") == old_list and read_file("ann/facts.txt") == old_list
  })
}

test "an edit that can't be kept on the disk is printed in full" with scenarios {
  (added, reason) = each(
    ("2+3 # good", "drill: kid/facts.txt: "),
    ("2+3 # bad\n9-2", "drill: the list needs mending"),
  )
  with_child(old_list, () => {
    parent = start_command("ADD='{added}' --dir kid edit")

    // By now the editor has saved its file, but it hasn't exited.
    wait(500ms)
    set_disk_fault(:full)
    expect parent.wait_for_exit(2s) == 1
    expect parent.stderr().starts_with(reason)
    expect parent.stderr().ends_with("so here is your edit:\n{old_list}{added}\n")
    expect read_file("kid/facts.txt") == old_list and read_file("kid/draft-1.txt") is none
  })
}

test "a good edit that can't replace the list is kept as a draft" with scenarios {
  with_child(old_list, () => {
    parent = start_command("ADD=2+3 --dir kid edit")
    wait(500ms)
    main_host().edit_disk(disk => disk.denied.push("kid/facts.txt"))
    expect parent.wait_for_exit(2s) == 1 and parent.stderr().contains("kept in kid/draft-1.txt")
    expect read_file("kid/facts.txt") == old_list
    expect read_file("kid/draft-1.txt") == old_list + "2+3"
  })
}

fn names_file_with(message: Str, text: Str) -> Bool {
  message.words().any(word => word.starts_with("kid/") and read_file(word.trim_suffix(":")) == text)
}

test "whichever disk call fails after the editor, the parent is shown where the edit is"
    with scenarios {
  (added, calls_that_work) = (each("2+3 ", "9-2 "), each(0..60))
  typed = old_list + added
  with_child(old_list, () => {
    parent = start_command("ADD='{added}' --dir kid edit")
    wait(500ms)
    main_host().edit_disk(disk => disk.failing_calls.push(calls_that_work))
    code = parent.wait_for_exit(2s)
    is_unused = main_host().edit_disk(disk => not replace(edit disk.failing_calls, []).is_empty())
    if calls_that_work == 59 { expect is_unused }  // So every call has had its turn.

    if code == 0 {
      expect read_file("kid/facts.txt") == typed
    } else {
      message = parent.stderr()
      expect code == 1 and (message.contains(typed) or names_file_with(message, typed))
    }
  })
}

test "Ctrl-C just after the editor exits doesn't lose the edit" with scenarios {
  with_child(old_list, () => {
    parent = start_command("ADD=2+3 --dir kid edit")
    wait(500ms)

    // The editor exits after a second, and the disk is still busy with the list 200 ms later.
    set_disk_fault(:slow(500ms))
    wait(700ms)
    parent.signal(:int)
    expect parent.wait_for_exit(5s) is not none
    expect read_file("kid/facts.txt") == old_list + "2+3"
  })
}

test "closing the window just after the editor exits leaves a refused edit in a draft"
    with scenarios {
  with_child(old_list, () => {
    parent = start_command("ADD='9 - 2' --dir kid edit")
    wait(500ms)

    // The editor exits after a second, and the disk is still busy with the draft 100 ms later.
    set_disk_fault(:slow(200ms))
    wait(600ms)
    parent.signal(:hup)
    expect parent.wait_for_exit(5s) is not none
    expect read_file("kid/facts.txt") == old_list
    expect read_file("kid/draft-1.txt") == old_list + "9 - 2"
  })
}

// Printing the text isn't enough while the disk works, since a closed window shows it to nobody.
test "whenever it's asked to stop, the edit is in the list or in a file that the parent is told of"
    with scenarios {
  (added, tenths) = (each("2+3 ", "9-2 "), each(0..12))
  signal: unix.SignalKind = each(:int, :term, :hup, :quit)
  typed = old_list + added
  with_child(old_list, () => {
    parent = start_command("ADD='{added}' --dir kid edit")

    // From here the editor has saved its file. It exits after 500 ms more.
    wait(500ms)
    set_disk_fault(:slow(200ms), optional: true)
    wait(100ms * tenths)
    if tenths == 11 { expect parent.exit_code() is not none }  // So every moment has had its turn.
    parent.signal(signal)
    expect parent.wait_for_exit(5s) is not none
    expect read_file("kid/facts.txt") == typed or names_file_with(parent.stderr(), typed)
  })
}

// Here the program may be killed, or its messages lost, so it can't always say where the edit is.
test "whatever fails during an edit, the list works and what's said to be kept is" with scenarios {
  (added, is_good) = each(("2+3 ", true), ("9-2 ", false))
  typed = old_list + added
  with_child(old_list, () => {
    run = simulate(() => run_command("ADD='{added}' --dir kid edit"))
    power_loss()
    list = read_file("kid/facts.txt")
    expect list == old_list or (is_good and list == typed)
    if run.exit_code == 0 { expect is_good and list == typed }
    if run.stderr.contains("kept in kid/draft-1.txt") {
      expect read_file("kid/draft-1.txt") == typed
    }
  })
}

test "a parent who stops mending keeps every draft" with scenarios {
  with_child(old_list, () => {
    parent = start_command("ADD=9-2, --dir kid edit", has_terminal: true)
    wait_for_offer(parent, "draft-1.txt")
    parent.type_text("\r")
    wait_for_offer(parent, "draft-2.txt")
    parent.type_text(each("n\r", "\u{3}", "\u{4}"))
    expect parent.wait_for_exit(2s) == 1
    expect read_file("kid/facts.txt") == old_list
    expect read_file("kid/draft-1.txt") == old_list + "9-2,"
    expect read_file("kid/draft-2.txt") == old_list + "9-2,9-2,"
  })
}

test "no edit touches the boxes" with scenarios {
  with_child(old_list, () => {
    _ = run_command("--dir kid", input: "56\n54\n")
    saved = read_file("kid/progress.json")
    _ = run_command("{each("ADD=2+3", "ADD=oops", "ADD=2+3 EXIT=1")} --dir kid edit")
    expect saved is not none and read_file("kid/progress.json") == saved
  })
}

const in_use = "drill: your edit is in use, but may not last a power cut"

test "an edit whose last sync fails is said to be in use" with scenarios {
  with_child(old_list, () => {
    parent = start_command("ADD=5x5 --dir kid edit")
    wait(500ms)

    // After seven changes the new list has the old one's name. Then its folder's sync fails.
    main_host().edit_disk(disk => disk.failing_changes.push(7))
    expect parent.wait_for_exit(2s) == 1
    expect read_file("kid/facts.txt") == old_list + "5x5"
    expect parent.stderr().lines() == [
      "drill: kid/facts.txt: the system reported an error",
      "{in_use}, so it's also kept in kid/draft-1.txt",
    ]
    expect read_file("kid/draft-1.txt") == old_list + "5x5"
  })
}

test "whichever disk calls fail, what's said of whether the edit is in use is true" with scenarios {
  (added, calls_that_work, failures) = (each("2+3 ", "9-2 ", ""), each(0..60), each(1, 100))
  with_child(old_list, () => {
    parent = start_command("ADD='{added}' --dir kid edit")
    wait(500ms)
    main_host().edit_disk(disk => {
      disk.failing_calls.push(calls_that_work)
      disk.failing_calls.grow_to(failures, 0)
    })

    code = parent.wait_for_exit(2s)
    unused = main_host().edit_disk(disk => replace(edit disk.failing_calls, []).size)
    if calls_that_work == 59 { expect unused == failures }  // So every call has had its turn.

    (is_in_use, message) = (read_file("kid/facts.txt") == old_list + added, parent.stderr())
    if code == 0 or message.contains(in_use) { expect is_in_use }
    if message.contains("isn't in use") { expect not is_in_use }

    // A new list is never passed over in silence. Only a disk that stays broken leaves a doubt.
    if is_in_use and added != "" and code != 0 {
      expect message.contains(if failures == 1 { in_use } else { "may or may not be in use" })
    }
  })
}
