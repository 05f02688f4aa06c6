// Finds and opens the folder that holds one child's fact list and progress.
import io
import settings
import system
import ./folder_names
import ./links

// Something that stops a command, in words for the parent. It may have several lines.
pub data Problem { message: Text }

pub type Home { pub readonly folder: Path }

pub fn usual_folder() -> Path {
  settings.path("XDG_DATA_HOME/drill")
    else settings.path("LOCALAPPDATA/drill")
    else settings.path("HOME/.local/share/drill")
    else fail Problem { message: "HOME isn't set, so name a folder with --dir" }
}

pub fn open_or_make(folder: Path) -> Home {
  io.make_folders(folder)
  Home { folder }
}

pub fn open_to_edit(folder: Path) -> Home {
  if folder_names.edit_obstacle(folder) is some(obstacle) {
    name = system.unquoted_line(folder.display())
    fail Problem { message: "can't edit a list in {name}, since {obstacle}" }
  }

  open_or_make(folder)
}

// A missing folder is more likely a slip of the parent's than a new child.
pub fn open_existing(folder: Path) -> Home {
  found = io.stat(folder) else {
    advice = folder_names.new_child_advice(folder)
    fail Problem { message: "there's no folder {folder}. {advice}" }
  }

  if found.kind is not :folder { fail io.error(folder, :not_folder) }

  // If the folder has only just been made, a power cut could take it and the answers in it.
  io.sync_parent(folder)
  Home { folder }
}

// A file in the folder is only read or saved after this check.
pub fn Home.refuse_link_out(self, path: Path) {
  claim never uses files except [files.read]

  if links.leads_out(@folder, path) {
    advice = "Put a copy of the file there instead."
    fail Problem { message: "{path} is a link that leads out of its folder. {advice}" }
  }
}
