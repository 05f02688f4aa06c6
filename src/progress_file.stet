// Reads progress.json, and lets one session at a time replace it.
import file_changes { Snapshot }
import file_details
import io
import json
import ./home { Home, Problem }
import ./progress { Progress }

fn path_in(home: Home) -> Path { "{home.folder}/progress.json" }

// Returns the progress for a command that only looks at it, even while a session is running.
pub fn load(home: Home) -> Progress {
  claim if succeeds {
    last snapshot(home) returned file
      and last decode(home, file) returned decoded
      and identical(decoded, result)
  }

  decode(home, snapshot(home))
}

fn snapshot(home: Home) -> Snapshot {
  claim before file_changes.snapshot(path, _) { path == path_in(home) }
  claim if succeeds { last file_changes.snapshot returned file and file == result }

  home.refuse_link_out(path_in(home))
  file_changes.snapshot(path_in(home))
}

// A damaged file is refused, since starting afresh would overwrite it.
fn decode(home: Home, file: Snapshot) -> Progress {
  // Only a missing file means a fresh start.
  claim if succeeds and file.bytes is some(bytes) {
    any json.decode_saved<Progress>(source) returned decoded {
      source == bytes and identical(decoded, result)
    }
  }

  saved = file.bytes else return Progress.new()
  json.decode_saved<Progress>(saved) catch e {
    fail Problem { message: "{path_in(home)} is damaged, so mend it or remove it: {e}" }
  }
}

// A session's hold on the progress. The lock keeps other sessions out until the hold is dropped, as
// each would overwrite the other's boxes. `last_seen` is the file as this session last read or
// saved it, which is all that it may replace.
pub type Hold { home: Home, lock: io.Lock, last_seen: Snapshot }

// A new hold has seen no file, so it can't replace one until it has loaded it.
pub fn Hold.new(home: Home) -> Hold {
  claim never uses files except [io.lock]
  claim if succeeds { result.home == home and result.last_seen.bytes is none }

  lock = io.lock("{home.folder}/", 0s) catch io.Error { reason: :busy, .. } {
    fail Problem { message: "another session is already running in {home.folder}" }
  }

  Hold { home, lock, last_seen: Snapshot { bytes: none } }
}

pub fn Hold.load(edit self) -> Progress {
  claim @home == old @home
  claim if succeeds {
    last snapshot(@home) returned file
      and last decode(@home, file) returned decoded
      and identical(decoded, result)
      and @last_seen == file
  }

  claim if fails { @last_seen == old @last_seen }

  file = snapshot(@home)
  loaded = decode(@home, file)
  @last_seen = file
  loaded
}

// Replaces the progress, unless it's no longer what was last seen in the folder that was locked.
pub fn Hold.save(edit self, progress: Progress) {
  claim never uses files except [files.read, Snapshot.replace_if_unchanged]
  claim @home == old @home
  claim before Snapshot.replace_if_unchanged(expected, path, data, _) {
    path == path_in(old @home) and json.spells(data, progress) and expected == old @last_seen
  }

  claim if succeeds {
    any Snapshot.replace_if_unchanged(_, _, data, _) returned _ {
      @last_seen.bytes is some(bytes) and bytes == data
    }
  }

  claim if fails { @last_seen == old @last_seen }

  // Two children's progress can be just alike, as when neither has any yet.
  if not @is_same_folder() { fail changed_meanwhile(@home) }

  @home.refuse_link_out(path_in(@home))
  text = json.encode(progress)
  @last_seen.replace_if_unchanged(path_in(@home), text) catch e {
    if e.reason is :changed | :is_folder | :not_file { fail changed_meanwhile(@home) }
    fail e
  }

  @last_seen = Snapshot { bytes: text.into_bytes() }
}

// Whether the folder's name still leads to the one that was locked.
fn Hold.is_same_folder(self) -> Bool {
  locked = file_details.metadata_of(@lock.file)
  named = file_details.metadata(@home.folder, true) else return false
  named.device == locked.device and named.inode == locked.inode
}

fn changed_meanwhile(home: Home) -> Problem {
  Problem {
    message: "the progress in {home.folder} changed during this session, "
      + "so that answer wasn't saved",
  }
}
