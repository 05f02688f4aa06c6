// Takes a path apart into its names, without looking at the disk.

// Leaves out "." and empty names, but keeps "..".
pub fn names_in(path: Str) -> List<Text> {
  path.split('/').filter(name => name != "" and name != ".").map(name => "{name}")
}

pub fn last_name(path: Path) -> Text { names_in(path.display()).last() else "" }
