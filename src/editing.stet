// Lets the parent change the facts, the time limit and the session size in their own editor.
import file_changes { Snapshot }
import io
import screen_io
import terminal
import user
import extra/prompt
import ./drafts { Draft }
import ./fact_list { FactList, Mistakes }
import ./home { Home, Problem }
import ./list_file

// What has become of an edit that couldn't be saved.
table Fate | description: Str {
  unused   | "your edit isn't in use"
  in_use   | "your edit is in use, but may not last a power cut"
  unknown  | "the list can't be read, so your edit may or may not be in use"
}

fn Fate.describe_with_draft(self, draft: Path) -> Text {
  match self {
    :unused | :unknown => "{@description}, and is kept in {draft}"
    :in_use => "{@description}, so it's also kept in {draft}"
  }
}

// Why an edit couldn't be saved, in the parent's words. Only mistakes are worth another try.
type SaveFailure { reason: Text, fate: Fate = :unused, has_mistakes: Bool = false }

// Whether the text has been saved, as the list or as a draft.
spec fn is_kept(typed: Str) -> Bool {
  list_file.save(text: typed) returned _ or drafts.save(text: typed) returned _
}

spec fn is_all_kept() -> Bool {
  after open_editor(_, _) returned typed { is_kept(typed) }
}

pub fn run(home: Home) {
  // Whatever the parent typed ends up in the list, in a draft, or else in the failure's message.
  claim after open_editor(_, _) returned typed {
    is_kept(typed) or (fails Problem { message } and message.ends_with(typed))
  }

  // A print or a question can wait for ever, so none begins while their text is only in memory.
  claim before Console.print(_) { is_all_kept() }
  claim before io.print_error(_) { is_all_kept() }
  claim before wants_to_try_again(_) { is_all_kept() }

  // They're only told "Saved" if their text isn't what they were first given, and is now the list.
  claim before Console.print(line) {
    if line.starts_with("Saved") {
      last open_editor returned typed
        and not first_text returned typed
        and list_file.save(text: typed) returned _
    }
  }

  claim before open_editor(_, shown) { open_editor called or first_text returned shown }

  // Going back to the editor begins from what they typed, which is already in a draft.
  claim before open_editor(_, shown) {
    not open_editor called
      or (last open_editor returned typed and typed == shown and is_kept(typed))
  }

  // Only their own text is saved, and no draft goes until it has been.
  claim before list_file.save(_, _, saved) { last open_editor returned typed and typed == saved }
  claim before drafts.remove(removed) {
    list_file.save returned _ and any drafts.save(_, _) returned draft { draft == removed }
  }

  original = list_file.snapshot(home)
  given = first_text(original)
  var text = given

  // The editor's own file is gone once it exits, so each refused edit is kept until one is saved.
  var kept = List<Draft>()
  loop {
    text = open_editor(home, text)
    list = save_as_list(home, original, text) catch failure {
      draft = keep_draft(home, text, failure)
      offer_another_try(failure, draft)
      kept.push(draft)
      continue
    }

    if text == given { report_unchanged(home) } else { report_saved(list) }
    for draft in kept { as_cleanup(() => drafts.remove(draft)) }
    return
  }
}

fn first_text(list: Snapshot) -> Text {
  if list.bytes is some(bytes) { bytes.utf8_lossy() } else { fact_list.starter }
}

fn open_editor(home: Home, text: Str) -> Text {
  claim if succeeds {
    last user.any_editor(text) returned :saved(edited) and edited == result
  }

  message = match user.any_editor(text, home.folder, ".txt") {
    :saved(edited) => return edited
    :no_editor => "set VISUAL or EDITOR to your editor, as in: EDITOR=nano drill edit"
    :failed(_) => "the editor failed, so nothing was changed"
    :draft_left(draft, _) => "the editor failed, so {Fate.unused.describe_with_draft(draft)}"
  }

  fail Problem { message }
}

// The text is saved even if a signal has canceled the edit, here and in keep_draft.
fn save_as_list(home: Home, original: Snapshot, text: Str) -> FactList {
  as_cleanup(() => list_file.save(home, original, text)) catch e {
    fail match e {
      Mistakes(mistakes) => {
        SaveFailure { reason: "the list needs mending:\n{mistakes}", has_mistakes: true }
      }
      io.Error(error) => SaveFailure { reason: explain(error), fate: fate_after(error, home, text) }
      Problem(problem) => SaveFailure { reason: problem.message }
    }
  }
}

fn explain(error: io.Error) -> Text {
  if error.reason is :changed { return "the list was changed while you were editing it" }
  error.unquoted()
}

// A save can fail after it has replaced the list, so the list itself is asked.
fn fate_after(error: io.Error, home: Home, text: Str) -> Fate {
  list = as_cleanup(() => list_file.snapshot(home)) catch _ {
    return if may_have_replaced_list(error) { :unknown } else { :unused }
  }

  if (list.bytes else fact_list.starter.bytes) == text.bytes { :in_use } else { :unused }
}

// A save renames a new file over the list, and then syncs the folder. Whatever stops that sync is
// reported as `:other`, after which a change may be visible (see system.FsError). So a named reason
// such as `:full` or `:denied` means that the save stopped before the rename.
fn may_have_replaced_list(error: io.Error) -> Bool { error.reason is :other }

// Even if there's no draft, the parent is told why the save failed, and if the list may have
// changed.
fn keep_draft(home: Home, text: Str, failure: SaveFailure) -> Draft {
  as_cleanup(() => drafts.save(home, text)) catch e {
    warning = if failure.fate is :unused { "" } else { "\ndrill: {failure.fate.description}" }
    trouble = "{failure.reason}{warning}\ndrill: a draft couldn't be kept ({e.unquoted()})"
    fail Problem { message: "{trouble}, so here is your edit:\n{text}" }
  }
}

// Says what went wrong, and ends the edit unless the parent goes back to mend their mistakes.
fn offer_another_try(failure: SaveFailure, draft: Draft) {
  io.print_error("drill: {failure.reason}")
  if not (failure.has_mistakes and wants_to_try_again(draft.path)) {
    fail Problem { message: failure.fate.describe_with_draft(draft.path) }
  }
}

// Ctrl-C means no, and so does having no terminal to ask at.
fn wants_to_try_again(draft: Path) -> Bool {
  terminal.prompt(screen => with screen_io.ScreenIo = screen {
    prompt.confirm("Your edit is kept in {draft}. Edit it again?", true)
  }) catch _ {
    false
  }
}

// An editor that doesn't wait hands the text straight back.
fn report_unchanged(home: Home) {
  Console.print("Nothing was changed.")
  Console.print(
    "If your editor is still open, what you type there won't be used. "
      + "Choose one that waits, such as \"code --wait\", or edit {list_file.path_in(home)} directly."
  )
}

fn report_saved(list: FactList) {
  pace = if list.session_size is some(size) { " and a session size of {size}" } else { "" }
  Console.print("Saved {list.facts.size} facts, with a time limit of {list.time_limit}{pace}.")
}
