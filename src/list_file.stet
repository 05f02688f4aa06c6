// Reads and replaces facts.txt, which holds the parent's list.
import file_changes { Snapshot }
import io
import ./fact_list { FactList }
import ./home { Home, Problem }

pub fn path_in(home: Home) -> Path { "{home.folder}/facts.txt" }

// Returns the parent's list, or the starter list if there's none yet.
pub fn load(home: Home) -> FactList {
  claim before io.read_text(path, _) { path == path_in(home) }
  claim before fact_list.parse(source) {
    io.read_text returned source or io.read_text failed io.Error { reason: :missing, .. }
  }

  claim if succeeds {
    last fact_list.parse returned parsed and identical(parsed, result)
  }

  home.refuse_link_out(path_in(home))
  text = io.read_text(path_in(home)) catch io.Error { reason: :missing, .. } { fact_list.starter }
  fact_list.parse(text) catch mistakes {
    fail Problem { message: "{path_in(home)} needs mending:\n{mistakes}" }
  }
}

pub fn snapshot(home: Home) -> Snapshot {
  home.refuse_link_out(path_in(home))
  file_changes.snapshot(path_in(home))
}

// Replaces the list, unless the text has mistakes or someone has changed the list since it was
// read.
pub fn save(home: Home, original: Snapshot, text: Str) -> FactList {
  claim never uses files except [Home.refuse_link_out, Snapshot.replace_if_unchanged]
  claim before Snapshot.replace_if_unchanged(_, path, _, _) { path == path_in(home) }
  claim before Snapshot.replace_if_unchanged(_, _, data, _) {
    fact_list.parse(text) returned _ and data == text.bytes
  }

  claim if succeeds { Snapshot.replace_if_unchanged(original) returned _ }

  list = fact_list.parse(text)
  home.refuse_link_out(path_in(home))
  original.replace_if_unchanged(path_in(home), text)
  list
}
