// The folder that holds one child's fact list and progress.
import file_changes { Snapshot }
import file_details
import io
import json
import settings
import system
import ./fact_list { FactList }
import ./folder_names
import ./links
import ./progress { Progress }

// Something that stops a command, in words for the parent. It may have several lines.
pub data Problem { message: Text }

pub type Home { pub readonly folder: Path }

pub fn usual_folder() -> Path {
  settings.path("XDG_DATA_HOME/drill")
    else settings.path("LOCALAPPDATA/drill")
    else settings.path("HOME/.local/share/drill")
    else fail Problem { message: "HOME isn't set, so name a folder with --dir" }
}

pub fn open_or_make(folder: Path) -> Home {
  io.make_folders(folder)
  Home { folder }
}

pub fn open_to_edit(folder: Path) -> Home {
  if folder_names.edit_obstacle(folder) is some(obstacle) {
    name = system.unquoted_line(folder.display())
    fail Problem { message: "can't edit a list in {name}, since {obstacle}" }
  }

  open_or_make(folder)
}

// A missing folder is more likely a slip of the parent's than a new child.
pub fn open_existing(folder: Path) -> Home {
  found = io.stat(folder) else {
    advice = folder_names.new_child_advice(folder)
    fail Problem { message: "there's no folder {folder}. {advice}" }
  }

  if found.kind is not :folder { fail io.error(folder, :not_folder) }

  // If the folder has only just been made, a power cut could take it and the answers in it.
  io.sync_parent(folder)
  Home { folder }
}

pub fn Home.list_path(self) -> Path { "{@folder}/facts.txt" }

fn Home.progress_path(self) -> Path { "{@folder}/progress.json" }

fn Home.refuse_link_out(self, path: Path) {
  claim never uses files except [files.read]

  if links.leads_out(@folder, path) {
    advice = "Put a copy of the file there instead."
    fail Problem { message: "{path} is a link that leads out of its folder. {advice}" }
  }
}

// Returns the parent's list, or the starter list if there's none yet.
pub fn Home.load_list(self) -> FactList {
  claim before io.read_text(path, _) { path == @list_path() }
  claim before fact_list.parse(source) {
    io.read_text returned source or io.read_text failed io.Error { reason: :missing, .. }
  }

  claim if succeeds {
    last fact_list.parse returned parsed and identical(parsed, result)
  }

  @refuse_link_out(@list_path())
  text = io.read_text(@list_path()) catch io.Error { reason: :missing, .. } { fact_list.starter }
  fact_list.parse(text) catch mistakes {
    fail Problem { message: "{@list_path()} needs mending:\n{mistakes}" }
  }
}

pub fn Home.snapshot_list(self) -> Snapshot {
  @refuse_link_out(@list_path())
  file_changes.snapshot(@list_path())
}

// Replaces the list, unless the text has mistakes or someone has changed the list since it was
// read.
pub fn Home.save_list(self, original: Snapshot, text: Str) -> FactList {
  claim never uses files except [Home.refuse_link_out, Snapshot.replace_if_unchanged]
  claim before Snapshot.replace_if_unchanged(_, path, _, _) { path == @list_path() }
  claim before Snapshot.replace_if_unchanged(_, _, data, _) {
    fact_list.parse(text) returned _ and data == text.bytes
  }

  claim if succeeds { Snapshot.replace_if_unchanged(original) returned _ }

  list = fact_list.parse(text)
  @refuse_link_out(@list_path())
  original.replace_if_unchanged(@list_path(), text)
  list
}

// Saves the text under a name that no earlier draft has, and returns that.
pub fn Home.save_draft(self, text: Str) -> Path {
  claim never uses files except [io.save_new]
  claim if succeeds {
    any io.save_new(saved_at, data, _) returned _ { saved_at == result and data == text.bytes }
  }

  var number = 0
  loop {
    number += 1
    path: Path = "{@folder}/draft-{number}.txt"
    io.save_new(path, text) catch io.Error { reason: :exists, .. } { continue }
    return path
  }
}

// Removes a draft, unless it's gone or no longer holds the text that was saved in it.
pub fn remove_draft(path: Path, text: Str) {
  claim never uses files except [Snapshot.remove_if_unchanged]
  claim before Snapshot.remove_if_unchanged(expected, removed) {
    removed == path and expected.bytes is some(bytes) and bytes == text.bytes
  }

  saved = Snapshot { bytes: copy text.bytes }
  saved.remove_if_unchanged(path) catch io.Error { reason: :changed, .. } {}
}

// The file of progress as a session last read or saved it, which is all that it may replace.
pub type LastSeen { file: Snapshot }

// A damaged file is refused, since starting afresh would overwrite it.
pub fn Home.load_progress(self) -> (Progress, LastSeen) {
  claim before file_changes.snapshot(path, _) { path == @progress_path() }
  claim if succeeds {
    last file_changes.snapshot returned file and file == result.1.file
  }

  // Only a missing file means a fresh start.
  claim if succeeds and result.1.file.bytes is some(bytes) {
    any json.decode_saved<Progress>(source) returned decoded {
      source == bytes and identical(decoded, result.0)
    }
  }

  @refuse_link_out(@progress_path())
  file = file_changes.snapshot(@progress_path())
  saved = file.bytes else return (Progress.new(), LastSeen { file })
  loaded = json.decode_saved<Progress>(saved) catch e {
    fail Problem { message: "{@progress_path()} is damaged, so mend it or remove it: {e}" }
  }

  (loaded, LastSeen { file })
}

// Replaces the progress, unless it's no longer what was last seen in the folder that was locked.
pub fn Home.save_progress(self, progress: Progress, lock: io.Lock, edit seen: LastSeen) {
  claim never uses files except [files.read, Snapshot.replace_if_unchanged]
  claim before Snapshot.replace_if_unchanged(expected, path, data, _) {
    path == @progress_path() and json.spells(data, progress) and expected == (old seen).file
  }

  claim if succeeds {
    any Snapshot.replace_if_unchanged(_, _, data, _) returned _ {
      seen.file.bytes is some(bytes) and bytes == data
    }
  }

  claim if fails { seen == old seen }

  // Two children's progress can be just alike, as when neither has any yet.
  if not @is_locked_by(lock) { fail @progress_changed() }

  @refuse_link_out(@progress_path())
  text = json.encode(progress)
  seen.file.replace_if_unchanged(@progress_path(), text) catch e {
    if e.reason is :changed | :is_folder | :not_file { fail @progress_changed() }
    fail e
  }

  seen.file = Snapshot { bytes: text.into_bytes() }
}

// Whether the folder's name still leads to the one that was locked.
fn Home.is_locked_by(self, lock: io.Lock) -> Bool {
  locked = file_details.metadata_of(lock.file)
  named = file_details.metadata(@folder, true) else return false
  named.device == locked.device and named.inode == locked.inode
}

fn Home.progress_changed(self) -> Problem {
  Problem {
    message: "the progress in {@folder} changed during this session, so that answer wasn't saved",
  }
}

// Keeps other sessions out until the result is dropped, as each would overwrite the other's boxes.
pub fn Home.lock_progress(self) -> io.Lock {
  claim never uses files except [io.lock]

  io.lock("{@folder}/", 0s) catch io.Error { reason: :busy, .. } {
    fail Problem { message: "another session is already running in {@folder}" }
  }
}
