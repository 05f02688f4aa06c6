// drill [--dir FOLDER]
//
// Reads the command line, runs the command, and reports what stopped it.
import cli
import io
import screen_io
import settings
import system
import ./home { Problem }
import ./practice

// Drills addition and multiplication facts in five Leitner boxes.
data Options {
  dir: cli.File?,  // keep the fact list and progress here, such as one folder for each child
}

Options is cli.Cli { dir as "--dir FOLDER" }

fn run(options: Options) { practice.run(home.open(options.dir?.path())) }

fn main() -> u8 {
  options = cli.read<Options>("drill") catch e { return cli.report(e) }
  run(options) catch e {
    message = match e {
      Problem(problem) => problem.message
      io.Error(reason) => reason.unquoted()
      settings.Invalid(setting) => "{setting}"
      system.FsError(reason) => "the terminal failed: {reason}"
      screen_io.Interrupted(_) => "interrupted"
    }

    io.print_error("drill: {message}")
    return 1
  }

  0
}
