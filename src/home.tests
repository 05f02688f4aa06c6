// Tests of which folder a command uses. Those that are missing are in folder_names.tests.
import server/scenarios { CommandResult, read_file, run_command, write_file }
import ./scenes { one_family, with_child }

test "the folder comes from --dir, XDG_DATA_HOME or HOME, in that order" with scenarios {
  (command, folder) = each(
    ("XDG_DATA_HOME=/data --dir sam", "sam"),
    ("XDG_DATA_HOME=/data", "/data/drill"),
    ("HOME=/home/sam", "/home/sam/.local/share/drill"),
  )

  with_child(one_family, folder: scenes.usual_folder, () => {
    write_file("sam/note.txt", "")
    expect run_command(command, input: "1\n").exit_code == 0
    expect read_file("{folder}/progress.json") is not none
    expect read_file("{scenes.usual_folder}/progress.json") is none
  })
}

test "with no folder to use, nothing is asked" with scenarios {
  with_child(() => {
    hint = "drill: HOME isn't set, so name a folder with --dir\n"
    expect run_command("HOME= practice") == CommandResult { exit_code: 1, stderr: hint }
  })
}

test "a file isn't taken for a folder" with scenarios {
  with_child(one_family, () => {
    expect run_command("--dir kid/facts.txt {each("practice", "status")}")
      == CommandResult { exit_code: 1, stderr: "drill: kid/facts.txt: it isn't a folder\n" }
  })
}
