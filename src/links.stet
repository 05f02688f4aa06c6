// Tells whether a link leads out of its folder. The program's limits refuse such a link anyway, but
// any call that follows it makes the runtime print advice for programmers. So it's traced by hand.
import file_details
import io
import system
import ./path_names { last_name, names_in }

// The system gives up after this many, and reports a loop.
const max_links = 40

// Where a link seems to end, if nothing outside the folder is a link.
type Trail {
  end: List<Text>,              // the names in its full path
  followed: List<Text> = [],    // the links on the way, as paths below the folder
  met_full_path: Bool = false,  // whether any of those holds a full path
}

// `path` names something directly in the folder, which needn't be a link, or exist.
pub fn leads_out(folder: Path, path: Path) -> Bool {
  if file_details.metadata(path, false)?.kind is not some(:link) { return false }

  opened = io.Folder.open_to_read(folder)
  top = names_in(io.real_path(folder))
  trail = follow(opened, top, last_name(path)) else return false
  if is_at_or_below(trail.end, top) { return false }

  // The folder may have another name, as when /home is itself a link. Only the runtime can tell.
  may_be_alias = trail.met_full_path or trail.end.has(last_name(folder))
  if may_be_alias and ends_like_a_file_in(opened, trail) { return is_denied(path) }

  true
}

// `top` is the folder's real path. Returns none for a loop.
fn follow(folder: io.Folder, top: [Text], first: Str) -> Trail? {
  var trail = Trail { end: top }, ahead: List<Text> = [first]
  while ahead.pop() is some(name) {
    if name == ".." {
      _ = trail.end.pop()
      continue
    }

    trail.end.push(name)
    if not is_at_or_below(trail.end, top) { continue }

    below = trail.end[top.size..].join("/")
    if file_details.metadata_in(folder, below)?.kind is not some(:link) { continue }
    if trail.followed.size == max_links { return none }

    target = system.decode_file_name(file_details.link_target_in(folder, below))
    trail.followed.push(below)
    ahead.append(names_in(target).reversed())
    _ = trail.end.pop()
    if target.starts_with("/") {
      trail.end.clear()
      trail.met_full_path = true
    }
  }

  trail
}

// The links that were followed don't count, since coming back to one would be a loop.
fn ends_like_a_file_in(folder: io.Folder, trail: Trail) -> Bool {
  for start in 0..trail.end.size {
    tail = trail.end[start..].join("/")
    is_there = folder.exists(tail) catch io.Error { reason: :link, .. } { true }
    if is_there and not trail.followed.has(tail) { return true }
  }

  false
}

fn is_denied(path: Path) -> Bool {
  _ = io.stat(path) catch io.Error { reason: :denied, .. } { return true }
  false
}

fn is_at_or_below(names: [Text], top: [Text]) -> Bool { names.first_items(top.size) == top }
