// Tests of folders that are missing or oddly named: what's refused, and what's advised.
// test/advice.sh pastes the advice into a real shell.
import file_details
import server/scenarios { CommandResult, main_host, run_command, write_file }
import ./scenes {
  link, one_family, printed, run_without_complaint, status_of, usual_folder, whole_disk, with_child,
}

fn no_folder(name: Str, advice: Str) -> CommandResult {
  CommandResult { exit_code: 1, stderr: "drill: there's no folder {name}. {advice}\n" }
}

fn how_to_start(word: Str) -> Text { "To start a new child there, run: drill --dir {word} edit" }

test "a misspelled folder is refused, and the child's work is as it was" with scenarios {
  progress = `{"cards": {"7 × 8": {"box": 2}, "3 + 4": {"box": 5}}}`
  with_child("time limit: 6 seconds\n7 x 8, 3 + 4\n", progress, folder: "sam", () => {
    refusal = no_folder("sma", how_to_start("sma"))
    expect run_command("--dir sma status") == refusal
    expect run_command("--dir sma", input: "56\n") == refusal
    expect run_command("--dir sma status") == refusal

    expect printed("--dir sam", "56\n") == [
      "1 fact to practice. Try to answer each within 6s. Type q to stop.",
      "7 × 8 = ?",
      "Right! Up to box 3.",
      "1 right and fast, 0 right but slow, 0 missed. All done!",
    ]
    expect printed("--dir sam status") == status_of(
      ["empty", "empty", "7 × 8", "empty", "3 + 4"],
      ["Due next session: 0 of 2. Time limit: 6s."],
    )
  })
}

test "practice and status make nothing for any folder that's missing" with scenarios {
  name = each("sma", "./sma", "sma/", "kids/sam", "new/kids/sam", "/home/kid/sam")
  command = each("", "practice", "status")
  with_child(one_family, folder: usual_folder, () => {
    write_file("kids/ann/facts.txt", one_family)
    before = whole_disk()
    expect run_command("--dir {name} {command}", input: "56\n")
      == no_folder(name, how_to_start(name))
    expect whole_disk() == before
  })
}

test "only a name that needs it is quoted" {
  expect edit_command("kids/sam") == "drill --dir kids/sam edit"
  expect edit_command("../Zoë_2.b-c") == "drill --dir ../Zoë_2.b-c edit"
  expect edit_command("O'Neil") == `drill --dir 'O'\''Neil' edit`
  expect edit_command("-x") == "drill --dir=-x edit"
}

test "the advice for a new child quotes the folder's name" with scenarios {
  with_child(() => {
    expect run_command("--dir 'Mary Ann'") == no_folder("Mary Ann", how_to_start("'Mary Ann'"))
  })
}

// This is Zoë in Latin-1, as Stet holds it.
const not_utf8 = "Zo\u{10feeb}"

const way_is_missing = "its name has \"..\" and a missing folder along the way"

test "a folder that no editor can be opened in is refused in plain words" with scenarios {
  (name, as_shown, reason) = each(
    (not_utf8, `Zo\x{eb}`, "its name isn't UTF-8"),
    ("missing/../sam", "missing/../sam", way_is_missing),
    ("sma/../kids", "sma/../kids", way_is_missing),
    ("sam/../new/ann", "sam/../new/ann", way_is_missing),
  )
  with_child(one_family, folder: "sam", () => {
    write_file("kids/ann/facts.txt", one_family)
    before = whole_disk()
    expect run_without_complaint("--dir {name} edit") == CommandResult {
      exit_code: 1,
      stderr: "drill: can't edit a list in {as_shown}, since {reason}\n",
    }

    for command in ["", "practice", "status"] {
      expect run_without_complaint("--dir {name} {command}")
        == no_folder(as_shown, "A new child can't be started there, since {reason}")
    }

    expect whole_disk() == before
  })
}

table Way    | text: Str {
  up         | ".."
  same       | "."
  present    | "sam"
  missing    | "new"
  stray_byte | not_utf8
}

type Ways = List<Way> where it.size <= 3

test "an edit opens the editor or plainly makes nothing, and is only advised if it works" (
  ways: Ways,
) with scenarios {
  end = each("pat", "pat/", "sam", "..", "dangling", "dangling/", "file/pat", "locked/pat")
  name = ways.map(way => "{way.text}/").join("") + end
  with_child(one_family, folder: "sam", () => {
    write_file("file", "")
    link("dangling", "nowhere")
    main_host().run_function(() => file_details.make_folder("locked", 0o555))
    before = whole_disk()
    status = run_without_complaint("--dir {name} status")
    edit_run = run_without_complaint("--dir {name} edit")
    if edit_run.exit_code == 0 {
      expect edit_run.stdout.starts_with("Nothing was changed.") and edit_run.stderr == ""
      expect status.exit_code == 0 or status.stderr.ends_with(how_to_start(shown(name)) + "\n")
      return
    }

    expect edit_run.exit_code == 1 and whole_disk() == before
    expect edit_run.stderr.starts_with("drill: can't edit a list in {shown(name)}, since ")
    expect edit_run.stderr.count("\n") == 1 and not status.stderr.contains("edit")

    // Any other name is only refused if the disk itself would refuse it.
    if not name.contains(not_utf8) and not name.contains("..") {
      main_host().run_function(() => {
        expect io.make_folders(system.any_path(name)) fails io.Error { .. }
      })
    }
  })
}

fn shown(name: Str) -> Text {
  system.any_path(name).display().replace(not_utf8, `Zo\x{eb}`)
}
