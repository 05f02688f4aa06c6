// Lets the parent change the fact list and the time limit in their own editor.
import io
import screen_io
import terminal
import user
import extra/prompt
import ./fact_list { Mistakes }
import ./home { Home, Problem }

pub fn run(home: Home) {
  original = home.snapshot_list()
  var text = if original.bytes is some(bytes) { bytes.utf8_lossy() } else { fact_list.starter }

  // The editor's own file is gone once it exits, so each refused edit is kept until one is saved.
  var drafts = List<Path>()
  loop {
    text = open_editor(home, text)
    list = home.save_list(original, text) catch e {
      reason = match e {
        Mistakes(mistakes) => "the list needs mending:\n{mistakes}"
        io.Error { reason: :changed, .. } => "the list was changed while you were editing it"
        io.Error(error) => error.unquoted()
      }

      io.print_error("drill: {reason}")
      draft = keep_draft(home, text)
      if e is not Mistakes(_) or not wants_to_try_again(draft) {
        fail Problem { message: "your edit isn't in use, and is kept in {draft}" }
      }

      drafts.push(draft)
      continue
    }

    Console.print("Saved {list.facts.size} facts, with a time limit of {list.time_limit}.")
    for draft in drafts { io.remove(draft) }
    return
  }
}

fn open_editor(home: Home, text: Str) -> Text {
  message = match user.any_editor(text, home.folder, ".txt") {
    :saved(edited) => return edited
    :no_editor => "set VISUAL or EDITOR to your editor, as in: EDITOR=nano drill edit"
    :failed(_) => "the editor failed, so nothing was changed"
    :draft_left(draft, _) => "the editor failed, so your edit isn't in use, and is kept in {draft}"
  }

  fail Problem { message }
}

fn keep_draft(home: Home, text: Str) -> Path {
  home.save_draft(text) catch e {
    fail Problem {
      message: "a draft couldn't be kept ({e.unquoted()}), so here is your edit:\n{text}",
    }
  }
}

// Ctrl-C means no, and so does having no terminal to ask at.
fn wants_to_try_again(draft: Path) -> Bool {
  terminal.prompt(screen => with screen_io.ScreenIo = screen {
    prompt.confirm("Your edit is kept in {draft}. Edit it again?", true)
  }) catch _ {
    false
  }
}
