// Helpers for the tests that run the real main on a simulated machine.
import file_details
import io
import system
import tasks
import server/scenarios {
  CommandResult, HostProcess, becomes_true, checkpoint, main_host, run_command, write_file,
}
import ./main

// One family has one answer, so the same input suits either order of the questions.
pub const one_family = "time limit: 5\n7 x 8, 8 x 7\n"

// The folder that's used when there's no --dir.
pub const usual_folder = "/home/kid/.local/share/drill"

pub fn list_of(entries: Str, time_limit: Duration = 6s, size: Int? = none) -> Text {
  pace = if size is some(facts) { "session size: {facts}\n" } else { "" }
  "time limit: {time_limit.seconds()}\n{pace}{entries}\n"
}

// Plays the scene on a machine that has this list and this progress in a child's folder. With
// neither, the folder isn't there.
pub fn with_child(list: Str? = none, progress: Str? = none, folder: Str = "kid", scene: fn()) {
  scenarios.run(
    main.main,
    autostart: false,
    settings: ["HOME=/home/kid", "EDITOR=ed"],
    other_programs: _ => fake_editor(),
    () => {
      if list is some(text) { write_file("{folder}/facts.txt", text) }
      if progress is some(text) { write_file("{folder}/progress.json", text) }
      scene()
    },
  )
}

// The editor adds the text in ADD to the file, after taking out any "oops" that's already there.
// It then takes a second to exit, and fails if EXIT is set.
fn fake_editor() -> u8 {
  path: Path = "{Env.get("APP_FILE") else panic("the shell is told which file to edit")}"
  text = io.read_text(path) catch _ { return 1 }
  added = if text.contains("oops") { "" } else { "{Env.get("ADD") else ""}" }
  io.save(path, text.replace("oops", "") + added) catch _ { return 1 }
  _ = tasks.sleep(1s)
  if Env.get("EXIT") is not none { 1 } else { 0 }
}

// Runs a command that has to succeed, and returns the lines that it printed.
pub fn printed(arguments: Str, input: [u8] = []) -> List<Text> {
  run = run_command(arguments, input: input)
  expect run.exit_code == 0 and run.stderr == ""
  run.stdout.lines().map(line => "{line}")
}

// The status that has these five boxes, and then these lines.
pub fn status_of(contents: [Str; 5], lines: List<Text>) -> List<Text> {
  boxes_shown: List<Text> = [
    "Box 1 (every session): {contents[0]}",
    "Box 2 (every session): {contents[1]}",
    "Box 3 (every 3 sessions): {contents[2]}",
    "Box 4 (every 6 sessions): {contents[3]}",
    "Box 5 (every 12 sessions): {contents[4]}",
  ]

  boxes_shown + lines
}

// The runtime's own complaints aren't in a result's stderr, though a parent sees them there.
pub fn run_without_complaint(arguments: Str) -> CommandResult {
  start = checkpoint()
  run = run_command(arguments, input: "1\n")
  expect not start.was_logged("denied")
  run
}

pub fn link(at: Str, target: Str) {
  main_host().run_function(() => {
    file_details.make_symlink(system.any_path(target), system.any_path(at))
  })
}

// The name of every folder on the disk, and every file with its bytes.
pub fn whole_disk() -> (List<Text>, Map<Text, List<u8>>) {
  main_host().edit_disk(disk => (disk.folders.keys(), copy disk.files))
}

pub fn wait_for_questions(child: HostProcess, count: Int) {
  expect becomes_true(1s, () => child.stdout().count(" = ?\n") == count)
}

pub fn switch_link(at: Str, target: Str) {
  main_host().run_function(() => io.remove(system.any_path(at)))
  link(at, target)
}
