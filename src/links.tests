// Tests of links in a child's folder, which may only lead to another file in it.
import server/scenarios {
  CommandResult, checkpoint, main_host, read_file, run_command, start_command, wait, write_file,
}
import ./fact_list
import ./scenes { link, one_family, run_without_complaint, with_child }

// Each file, with what it holds at first and a command that needs it.
const needs: List<(Text, Text, Text)> = [
  ("facts.txt", one_family, "status"),
  ("facts.txt", one_family, "practice"),
  ("facts.txt", one_family, "edit"),
  ("progress.json", "\{}", "status"),
  ("progress.json", "\{}", "practice"),
]

// Ann's folder is /here/ann, and is also known as kid. Her own copies are ann/own and ann/sub/deep.
fn with_links(name: Str, contents: Str, scene: fn()) {
  with_child(() => {
    for path in ["ann/own", "ann/sub/deep", "ann2/other", "sam/other", "sam/{name}"] {
      write_file(path, contents)
    }

    link("kid", "ann")
    link("ann/to_sam", "../sam")
    link("ann/to_sub", "sub")
    scene()
  })
}

fn refusal(path: Str) -> CommandResult {
  advice = "Put a copy of the file there instead."
  CommandResult {
    exit_code: 1,
    stderr: "drill: {path} is a link that leads out of its folder. {advice}\n",
  }
}

test "a link that leads out is refused in the parent's words" with scenarios {
  ((name, contents, command), folder) = (each(needs), each("ann", "kid"))
  target = each(
    "../sam/{name}",
    "/here/sam/{name}",
    "to_sam/{name}",
    "to_sub/../../ann2/other",
    "../sam/own",
    "../nowhere/file",
    "/backup/ann/{name}",
    "..",
  )
  with_links(name, contents, () => {
    write_file("sam/own", contents)
    link("ann/{name}", target)
    expect run_without_complaint("--dir {folder} {command}") == refusal("{folder}/{name}")
    expect read_file("sam/{name}") == contents
  })
}

test "a link that stays inside works, in a folder that may be a link too" with scenarios {
  ((name, contents, command), folder) = (each(needs), each("ann", "kid"))
  target =
    each("own", "../ann/own", "/here/ann/own", "/here/kid/own", "to_sub/../own", "../{folder}/own")
  with_links(name, contents, () => {
    link("ann/{name}", target)
    run = run_without_complaint("--dir {folder} {command}")
    expect run.exit_code == 0 and run.stderr == ""
    if name == "facts.txt" { expect not run.stdout.contains("14") }  // It isn't the starter list.
    is_saved = name == "progress.json" and command == "practice"
    expect (read_file("ann/own") != contents) == is_saved
  })
}

table Step | text: Str {
  up       | ".."
  same     | "."
  ann      | "ann"
  ann2     | "ann2"
  sam      | "sam"
  sub      | "sub"
  to_sam   | "to_sam"
  to_sub   | "to_sub"
}

type Steps = List<Step> where it.size <= 4

test "a link is refused just when the disk says that it leads out" (
  steps: Steps,
  is_absolute: Bool,
  is_chained: Bool,
) with scenarios {
  with_links("facts.txt", one_family, () => {
    start = if is_absolute { "/here/" } else { "" }
    target = start + steps.map(step => "{step.text}/").join("") + "file"
    link("ann/facts.txt", if is_chained { "next" } else { target })
    link("ann/next", target)

    // The disk can only say where a link ends if there's a file there.
    end = system.any_path(if is_absolute { target } else { "ann/{target}" })
    has_end = main_host().run_function(() => {
      io.save(end, one_family) catch io.Error { reason: :missing, .. } { return false }
      true
    })

    run = run_without_complaint("--dir ann status")
    if not has_end { return }

    is_inside = main_host().run_function(() => io.is_within("ann/facts.txt", "ann"))
    if is_inside { expect run.exit_code == 0 } else { expect run == refusal("ann/facts.txt") }
  })
}

// Only the runtime can tell this from a way back into the folder, so here it complains as well.
test "a full path to another child's file is refused, even if Ann has one of that name"
    with scenarios {
  with_links("own", one_family, () => {
    link("ann/facts.txt", "/here/sam/own")
    expect run_command("--dir ann status") == refusal("ann/facts.txt")
  })
}

test "a loop of links isn't said to lead out" with scenarios {
  with_links("facts.txt", one_family, () => {
    link("ann/facts.txt", "facts.txt")
    message = "drill: ann/facts.txt: the path or the operation is invalid\n"
    expect run_without_complaint("--dir ann") == CommandResult { exit_code: 1, stderr: message }
  })
}

test "an edit doesn't need progress.json, wherever that leads" with scenarios {
  with_links("progress.json", "\{}", () => {
    link("ann/progress.json", "../sam/progress.json")
    expect run_without_complaint("--dir ann edit").exit_code == 0
  })
}

test "a link that's made while a command waits is refused at the save" with scenarios {
  (name, contents, command) = each(("facts.txt", one_family, "edit"), ("progress.json", "\{}", ""))
  with_links(name, contents, () => {
    start = checkpoint()
    process = start_command("--dir ann {command}")
    wait(500ms)
    link("ann/{name}", "../sam/{name}")
    process.type_text("1\n")
    expect process.wait_for_exit(2s) == 1 and not start.was_logged("denied")
    expect process.stderr().starts_with(refusal("ann/{name}").stderr)
    expect read_file("sam/{name}") == contents
    if command == "edit" { expect read_file("ann/draft-1.txt") == fact_list.starter }
  })
}
