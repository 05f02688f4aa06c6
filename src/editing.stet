// Lets the parent change the facts, the time limit and the session size in their own editor.
import file_changes { Snapshot }
import io
import screen_io
import terminal
import user
import extra/prompt
import ./drafts { Draft }
import ./fact_list { Mistakes }
import ./home { Home, Problem }
import ./list_file

// What has become of an edit whose save failed.
table Fate | verdict: Str                                        | joiner: Str {
  unused   | "your edit isn't in use"                            | "and is"
  in_use   | "your edit is in use, but may not last a power cut" | "so it's also"
  unknown  | "the list can't be read, so your edit may or may not be in use" | "and is"
}

// Whether the text has been saved, as the list or as a draft.
spec fn is_kept(typed: Str) -> Bool {
  list_file.save(text: typed) returned _ or drafts.save(text: typed) returned _
}

spec fn is_all_kept() -> Bool {
  after open_editor(_, _) returned typed { is_kept(typed) }
}

pub fn run(home: Home) {
  // Whatever the parent typed ends up in the list, in a draft, or else in the failure's message.
  claim after open_editor(_, _) returned typed {
    is_kept(typed) or (fails Problem { message } and message.ends_with(typed))
  }

  // A print or a question can wait for ever, so none begins while their text is only in memory.
  claim before Console.print(_) { is_all_kept() }
  claim before io.print_error(_) { is_all_kept() }
  claim before wants_to_try_again(_) { is_all_kept() }

  // They're only told "Saved" if their text isn't what they were first given, and is now the list.
  claim before Console.print(line) {
    if line.starts_with("Saved") {
      last open_editor returned typed
        and not first_text returned typed
        and list_file.save(text: typed) returned _
    }
  }

  claim before open_editor(_, shown) { open_editor called or first_text returned shown }

  // Going back to the editor begins from what they typed, which is already in a draft.
  claim before open_editor(_, shown) {
    not open_editor called
      or (last open_editor returned typed and typed == shown and is_kept(typed))
  }

  // Only their own text is saved, and no draft goes until it has been.
  claim before list_file.save(_, _, saved) { last open_editor returned typed and typed == saved }
  claim before drafts.remove(removed) {
    list_file.save returned _ and any drafts.save(_, _) returned draft { draft == removed }
  }

  original = list_file.snapshot(home)
  given = first_text(original)
  var text = given

  // The editor's own file is gone once it exits, so each refused edit is kept until one is saved.
  var kept = List<Draft>()
  loop {
    text = open_editor(home, text)

    // The text is saved even if a signal has canceled the edit, here and in keep_draft.
    list = as_cleanup(() => list_file.save(home, original, text)) catch e {
      reason = match e {
        Mistakes(mistakes) => "the list needs mending:\n{mistakes}"
        io.Error { reason: :changed, .. } => "the list was changed while you were editing it"
        io.Error(error) => error.unquoted()
        Problem(problem) => problem.message
      }

      fate = if e is io.Error(error) { fate_after(error, home, text) } else { :unused }
      draft = keep_draft(home, text, reason, fate)
      io.print_error("drill: {reason}")
      if e is not Mistakes(_) or not wants_to_try_again(draft.path) {
        fail Problem { message: "{fate.verdict}, {fate.joiner} kept in {draft.path}" }
      }

      kept.push(draft)
      continue
    }

    // An editor that doesn't wait hands the text straight back.
    if text == given {
      Console.print("Nothing was changed.")
      Console.print(
        "If your editor is still open, what you type there won't be used. "
          + "Choose one that waits, such as \"code --wait\", or edit {list_file.path_in(home)} directly."
      )
    } else {
      pace = if list.session_size is some(size) { " and a session size of {size}" } else { "" }
      Console.print("Saved {list.facts.size} facts, with a time limit of {list.time_limit}{pace}.")
    }

    for draft in kept { as_cleanup(() => drafts.remove(draft)) }
    return
  }
}

fn first_text(list: Snapshot) -> Text {
  if list.bytes is some(bytes) { bytes.utf8_lossy() } else { fact_list.starter }
}

fn open_editor(home: Home, text: Str) -> Text {
  claim if succeeds {
    last user.any_editor(text) returned :saved(edited) and edited == result
  }

  message = match user.any_editor(text, home.folder, ".txt") {
    :saved(edited) => return edited
    :no_editor => "set VISUAL or EDITOR to your editor, as in: EDITOR=nano drill edit"
    :failed(_) => "the editor failed, so nothing was changed"
    :draft_left(draft, _) => "the editor failed, so your edit isn't in use, and is kept in {draft}"
  }

  fail Problem { message }
}

// A save can fail after it has replaced the list, so the list itself is asked.
fn fate_after(error: io.Error, home: Home, text: Str) -> Fate {
  list = as_cleanup(() => list_file.snapshot(home)) catch _ {
    // Any other failure came before the list was replaced.
    return if error.reason is :other { :unknown } else { :unused }
  }

  if (list.bytes else fact_list.starter.bytes) == text.bytes { :in_use } else { :unused }
}

// Even if there's no draft, the parent is told why the save failed, and if the list may have
// changed.
fn keep_draft(home: Home, text: Str, reason: Str, fate: Fate) -> Draft {
  as_cleanup(() => drafts.save(home, text)) catch e {
    warning = if fate is :unused { "" } else { "\ndrill: {fate.verdict}" }
    trouble = "{reason}{warning}\ndrill: a draft couldn't be kept ({e.unquoted()})"
    fail Problem { message: "{trouble}, so here is your edit:\n{text}" }
  }
}

// Ctrl-C means no, and so does having no terminal to ask at.
fn wants_to_try_again(draft: Path) -> Bool {
  terminal.prompt(screen => with screen_io.ScreenIo = screen {
    prompt.confirm("Your edit is kept in {draft}. Edit it again?", true)
  }) catch _ {
    false
  }
}
