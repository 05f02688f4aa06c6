// Keeps the parent's text beside the list, as draft-N.txt, when an edit can't be saved.
import file_changes { Snapshot }
import io
import ./home { Home }

// A file, and the text that was saved in it.
pub type Draft { pub readonly path: Path, pub readonly text: Text }

// Saves the text under a name that no earlier draft has.
pub fn save(home: Home, text: Str) -> Draft {
  claim never uses files except [io.save_new]
  claim if succeeds {
    result.text == text and any io.save_new(saved_at, data, _) returned _ {
      saved_at == result.path and data == text.bytes
    }
  }

  var number = 0
  loop {
    number += 1
    path: Path = "{home.folder}/draft-{number}.txt"
    io.save_new(path, text) catch io.Error { reason: :exists, .. } { continue }
    return Draft { path, text }
  }
}

// Removes a draft, unless it's gone or no longer holds the text that was saved in it.
pub fn remove(draft: Draft) {
  claim never uses files except [Snapshot.remove_if_unchanged]
  claim before Snapshot.remove_if_unchanged(expected, removed) {
    removed == draft.path and expected.bytes is some(bytes) and bytes == draft.text.bytes
  }

  saved = Snapshot { bytes: copy draft.text.bytes }
  saved.remove_if_unchanged(draft.path) catch io.Error { reason: :changed, .. } {}
}
