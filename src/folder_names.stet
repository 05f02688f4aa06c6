// What the parent can do with a folder of a given name.
import io
import shlex
import system
import unicode
import unix { FileControl, FileInfo }
import ./path_names { last_name, names_in }

// Returns why an edit in this folder would fail, as far as that shows without making anything.
pub fn edit_obstacle(folder: Path) -> Text? {
  // The editor can only be given a path that's UTF-8.
  if system.raw_name_bytes(folder.display()).utf8() is none { return "its name isn't UTF-8" }
  if io.stat(folder) is not none { return none }

  // The program's limits let it ask about this one name, and about no folder on the way there.
  parent = match FileInfo.open_parent(folder, :manage) {
    :ok(opened) => opened
    :failed(:missing) if turns_back(folder) => {
      return "its name has \"..\" and a missing folder along the way"
    }
    :failed(:not_folder) => return "there's a file along the way"
    :failed(reason) => return why_forbidden(reason)
  }

  name = system.raw_name_bytes(last_name(folder))
  if FileInfo.read_link_in(parent, name) is :ok(_) { return "it's a link that leads nowhere" }
  :failed(reason) = FileControl.check_write_access_in(parent, name, false) else return none
  why_forbidden(reason)
}

// Whether ".." follows a folder's name, which leads nowhere unless that folder is there.
fn turns_back(folder: Path) -> Bool {
  names = names_in(folder.display())
  first_named = names.find_where(name => name != "..") else return false
  names[first_named..].has("..")
}

// Making the folder will report any other trouble.
fn why_forbidden(reason: system.FsError) -> Text? {
  if reason is :denied | :read_only { "you may not make a folder there" } else { none }
}

// Says how to start a new child in this missing folder, or else why that can't be done.
pub fn new_child_advice(folder: Path) -> Text {
  if edit_obstacle(folder) is some(obstacle) {
    "A new child can't be started there, since {obstacle}"
  } else {
    "To start a new child there, run: {edit_command(folder)}"
  }
}

// Returns the line that edits this folder's list, for pasting into a POSIX shell.
fn edit_command(folder: Path) -> Text {
  name = folder.display()

  // As an argument of its own, a name that begins with a dash would be taken for an option.
  option = if name.starts_with("-") { "--dir=" } else { "--dir " }
  "drill {option}{shell_word(name)} edit"
}

fn shell_word(name: Str) -> Text {
  if name.chars.all(char => is_plain(char)) { return name }

  var word = ""
  for char in shlex.quote(name).chars {
    if char.is_unsafe_to_print() and char is not '\n' | '\t' {
      // A message would show an escape in its place, so the quotes pause while printf makes it.
      codes = system.raw_name_bytes("{char}").map(byte => "\\{Int(byte).to_radix(8, 3)}")
      word.add("'\"$(printf '{codes.join("")}')\"'")
    } else {
      word.push_char(char)
    }
  }

  word
}

// A letter such as ë needs no quotes either, though shlex would add them.
fn is_plain(char: Char) -> Bool { unicode.is_letter(char) or shlex.quote("{char}") == "{char}" }
