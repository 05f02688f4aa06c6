// What the parent can do with a folder of a given name.
import shlex
import system
import unicode

// Returns the line that edits this folder's list, for pasting into a POSIX shell.
pub fn edit_command(folder: Path) -> Text {
  name = folder.display()

  // As an argument of its own, a name that begins with a dash would be taken for an option.
  option = if name.starts_with("-") { "--dir=" } else { "--dir " }
  "drill {option}{shell_word(name)} edit"
}

fn shell_word(name: Str) -> Text {
  if name.chars.all(char => is_plain(char)) { return name }

  var word = ""
  for char in shlex.quote(name).chars {
    if char.is_unsafe_to_print() and char is not '\n' | '\t' {
      // A message would show an escape in its place, so the quotes pause while printf makes it.
      codes = system.raw_name_bytes("{char}").map(byte => "\\{Int(byte).to_radix(8, 3)}")
      word.add("'\"$(printf '{codes.join("")}')\"'")
    } else {
      word.push_char(char)
    }
  }

  word
}

// A letter such as ë needs no quotes either, though shlex would add them.
fn is_plain(char: Char) -> Bool { unicode.is_letter(char) or shlex.quote("{char}") == "{char}" }
