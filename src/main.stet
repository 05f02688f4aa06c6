// drill [--dir FOLDER] [practice | edit | status]
//
// Reads the command line, runs the command, and reports what stopped it.
import cli
import io
import screen_io
import settings
import sockets
import system
import unix
import user
import ./drafts
import ./editing
import ./home { Home, Problem }
import ./list_file
import ./practice
import ./progress_file { Hold }
import ./status

// These are the only ways in which any command changes a file, and each has its own claims.
claim never uses files except [
  files.read,
  io.make_folders,
  io.sync_parent,
  unix.FileControl.check_write_access_in,
  Hold.new,
  Hold.save,
  list_file.save,
  drafts.save,
  drafts.remove,
  user.any_editor,
]

claim never uses io.make_folders except [run]

// So only practice changes the boxes, and only an edit changes the list.
claim never uses Hold.save except [practice.run]
claim never uses list_file.save except [editing.run]
claim never uses drafts.remove except [editing.run]

// Drills addition and multiplication facts in five Leitner boxes.
data Options {
  dir: cli.File?,  // keep the fact list and progress here, such as one folder for each child
  command: Command?,
}

type Command =
  | practice   // ask the facts that are due, which is the default
  | edit_list  // change the facts, the time limit and the session size in your editor
  | status     // show which box each fact is in

Options is cli.Cli { dir as "--dir FOLDER", command as "COMMAND" }
Command is cli.Cli { edit_list as "edit" }

// A signal cancels the edit instead of ending the program, so that the parent's text is kept first.
fn run_edit(folder: Home) {
  (_, received) = sockets.until_signal([:int, :term, :hup, :quit], 5s, () => editing.run(folder))
  if received is some(signal) { Signals.exit_with_signal(signal) }
}

fn run(options: Options) {
  // Only an edit makes a folder that the parent named.
  claim before io.make_folders(_, _) { options.dir is none or options.command is some(:edit_list) }

  command = options.command else :practice
  folder = if command is :edit_list {
    home.open_to_edit(options.dir?.path() else home.usual_folder())
  } else if options.dir is some(named) {
    home.open_existing(named.path())
  } else {
    home.open_or_make(home.usual_folder())
  }

  match command {
    :practice => practice.run(folder)
    :edit_list => run_edit(folder)
    :status => Console.print(status.report(list_file.load(folder), progress_file.load(folder)))
  }
}

pub fn main() -> u8 {
  options = cli.read<Options>("drill") catch e { return cli.report(e) }
  run(options) catch e {
    message = match e {
      Problem(problem) => problem.message
      io.Error(reason) => reason.unquoted()
      settings.Invalid(setting) => "{setting}"
      system.FsError(reason) => "the terminal failed: {reason}"
      screen_io.Interrupted(_) => "interrupted"
    }

    io.print_error("drill: {message}")
    return 1
  }

  0
}
