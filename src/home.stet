// The folder that holds one child's fact list and progress.
import io
import json
import settings
import ./fact_list { FactList }
import ./progress { Progress }

// Something that stops a command, in words for the parent. It may have several lines.
pub data Problem { message: Text }

pub type Home { folder: Path }

// Opens the chosen folder or else the usual one, and makes it if it's missing.
pub fn open(chosen: Path?) -> Home {
  folder = chosen
    else settings.path("XDG_DATA_HOME/drill")
    else settings.path("LOCALAPPDATA/drill")
    else settings.path("HOME/.local/share/drill")
    else fail Problem { message: "HOME isn't set, so name a folder with --dir" }
  io.make_private_folders(folder)
  Home { folder }
}

pub fn Home.list_path(self) -> Path { "{@folder}/facts.txt" }

fn Home.progress_path(self) -> Path { "{@folder}/progress.json" }

// Returns the parent's list, or the starter list if there's none yet.
pub fn Home.load_list(self) -> FactList {
  text = io.read_text(@list_path()) catch io.Error { reason: :missing, .. } { fact_list.starter }
  fact_list.parse(text) catch mistakes {
    fail Problem { message: "{@list_path()} needs mending:\n{mistakes}" }
  }
}

// A damaged file is refused, since starting afresh would overwrite it.
pub fn Home.load_progress(self) -> Progress {
  saved = io.read(@progress_path()) catch io.Error { reason: :missing, .. } {
    return Progress.new()
  }

  json.decode_saved<Progress>(saved) catch e {
    fail Problem { message: "{@progress_path()} is damaged, so mend it or remove it: {e}" }
  }
}

pub fn Home.save_progress(self, progress: Progress) {
  io.save(@progress_path(), json.encode(progress))
}

// Keeps other sessions out until the result is dropped, as each would overwrite the other's boxes.
pub fn Home.lock_progress(self) -> io.Lock {
  io.lock("{@folder}/", 0s) catch io.Error { reason: :busy, .. } {
    fail Problem { message: "another session is already running in {@folder}" }
  }
}
