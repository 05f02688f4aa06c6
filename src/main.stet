// drill [--dir FOLDER] [practice | status]
//
// Reads the command line, runs the command, and reports what stopped it.
import cli
import io
import screen_io
import settings
import system
import ./home { Problem }
import ./practice
import ./status

// Drills addition and multiplication facts in five Leitner boxes.
data Options {
  dir: cli.File?,  // keep the fact list and progress here, such as one folder for each child
  command: Command?,
}

type Command =
  | practice  // ask the facts that are due, which is the default
  | status    // show which box each fact is in

Options is cli.Cli { dir as "--dir FOLDER", command as "COMMAND" }

fn run(options: Options) {
  folder = home.open(options.dir?.path())
  match options.command else :practice {
    :practice => practice.run(folder)
    :status => Console.print(status.report(folder.load_list(), folder.load_progress()))
  }
}

fn main() -> u8 {
  options = cli.read<Options>("drill") catch e { return cli.report(e) }
  run(options) catch e {
    message = match e {
      Problem(problem) => problem.message
      io.Error(reason) => reason.unquoted()
      settings.Invalid(setting) => "{setting}"
      system.FsError(reason) => "the terminal failed: {reason}"
      screen_io.Interrupted(_) => "interrupted"
    }

    io.print_error("drill: {message}")
    return 1
  }

  0
}
