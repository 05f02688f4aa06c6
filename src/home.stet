// The folder that holds one child's fact list and progress.
import file_changes { Snapshot }
import file_details
import io
import json
import settings
import system
import ./folder_names
import ./links
import ./progress { Progress }

// Something that stops a command, in words for the parent. It may have several lines.
pub data Problem { message: Text }

pub type Home { pub readonly folder: Path }

pub fn usual_folder() -> Path {
  settings.path("XDG_DATA_HOME/drill")
    else settings.path("LOCALAPPDATA/drill")
    else settings.path("HOME/.local/share/drill")
    else fail Problem { message: "HOME isn't set, so name a folder with --dir" }
}

pub fn open_or_make(folder: Path) -> Home {
  io.make_folders(folder)
  Home { folder }
}

pub fn open_to_edit(folder: Path) -> Home {
  if folder_names.edit_obstacle(folder) is some(obstacle) {
    name = system.unquoted_line(folder.display())
    fail Problem { message: "can't edit a list in {name}, since {obstacle}" }
  }

  open_or_make(folder)
}

// A missing folder is more likely a slip of the parent's than a new child.
pub fn open_existing(folder: Path) -> Home {
  found = io.stat(folder) else {
    advice = folder_names.new_child_advice(folder)
    fail Problem { message: "there's no folder {folder}. {advice}" }
  }

  if found.kind is not :folder { fail io.error(folder, :not_folder) }

  // If the folder has only just been made, a power cut could take it and the answers in it.
  io.sync_parent(folder)
  Home { folder }
}

fn Home.progress_path(self) -> Path { "{@folder}/progress.json" }

// A file in the folder is only read or saved after this check.
pub fn Home.refuse_link_out(self, path: Path) {
  claim never uses files except [files.read]

  if links.leads_out(@folder, path) {
    advice = "Put a copy of the file there instead."
    fail Problem { message: "{path} is a link that leads out of its folder. {advice}" }
  }
}

// The file of progress as a session last read or saved it, which is all that it may replace.
pub type LastSeen { file: Snapshot }

// A damaged file is refused, since starting afresh would overwrite it.
pub fn Home.load_progress(self) -> (Progress, LastSeen) {
  claim before file_changes.snapshot(path, _) { path == @progress_path() }
  claim if succeeds {
    last file_changes.snapshot returned file and file == result.1.file
  }

  // Only a missing file means a fresh start.
  claim if succeeds and result.1.file.bytes is some(bytes) {
    any json.decode_saved<Progress>(source) returned decoded {
      source == bytes and identical(decoded, result.0)
    }
  }

  @refuse_link_out(@progress_path())
  file = file_changes.snapshot(@progress_path())
  saved = file.bytes else return (Progress.new(), LastSeen { file })
  loaded = json.decode_saved<Progress>(saved) catch e {
    fail Problem { message: "{@progress_path()} is damaged, so mend it or remove it: {e}" }
  }

  (loaded, LastSeen { file })
}

// Replaces the progress, unless it's no longer what was last seen in the folder that was locked.
pub fn Home.save_progress(self, progress: Progress, lock: io.Lock, edit seen: LastSeen) {
  claim never uses files except [files.read, Snapshot.replace_if_unchanged]
  claim before Snapshot.replace_if_unchanged(expected, path, data, _) {
    path == @progress_path() and json.spells(data, progress) and expected == (old seen).file
  }

  claim if succeeds {
    any Snapshot.replace_if_unchanged(_, _, data, _) returned _ {
      seen.file.bytes is some(bytes) and bytes == data
    }
  }

  claim if fails { seen == old seen }

  // Two children's progress can be just alike, as when neither has any yet.
  if not @is_locked_by(lock) { fail @progress_changed() }

  @refuse_link_out(@progress_path())
  text = json.encode(progress)
  seen.file.replace_if_unchanged(@progress_path(), text) catch e {
    if e.reason is :changed | :is_folder | :not_file { fail @progress_changed() }
    fail e
  }

  seen.file = Snapshot { bytes: text.into_bytes() }
}

// Whether the folder's name still leads to the one that was locked.
fn Home.is_locked_by(self, lock: io.Lock) -> Bool {
  locked = file_details.metadata_of(lock.file)
  named = file_details.metadata(@folder, true) else return false
  named.device == locked.device and named.inode == locked.inode
}

fn Home.progress_changed(self) -> Problem {
  Problem {
    message: "the progress in {@folder} changed during this session, so that answer wasn't saved",
  }
}

// Keeps other sessions out until the result is dropped, as each would overwrite the other's boxes.
pub fn Home.lock_progress(self) -> io.Lock {
  claim never uses files except [io.lock]

  io.lock("{@folder}/", 0s) catch io.Error { reason: :busy, .. } {
    fail Problem { message: "another session is already running in {@folder}" }
  }
}
