// The text that the parent edits, which holds the time limit, any session size and the facts.
import unicode
import ./facts { Fact }

pub type SessionSize = Int where 2 <= it <= 1000

pub data FactList { time_limit: Duration, session_size: SessionSize?, facts: Set<Fact> }

// All that's wrong with a list, so that the parent can mend it in one go.
pub data Mistakes { messages: List<Text> }

pub Mistakes is Shown {
  fn text(self) -> Text { @messages.map(message => "  {message}").join("\n") }
}

pub const starter = """
  # How long an answer may take and still move its fact up a box.
  time limit: 6 seconds

  # How many facts a session picks, from 2 to 1000. New facts wait for room. Those whose turnaround
  # has been answered start first, and then the others, each group in the order below. A new fact
  # brings its turnaround along, if that's listed and new too, and there's room for both.
  # Without this line, each session asks every fact that's new or due.
  session size: 20

  # The facts to practice, on their own lines or between commas. Use + to add, and x to multiply.
  # Use whole numbers of up to nine digits, and leave out the answers.
  # A fact and its turnaround, such as 7 x 8 and 8 x 7, are a family, and are asked apart.
  # Either number may be a range, so 7 x 1..10 is one table, and 1..10 x 1..10 is ten of them.
  3 + 4, 4 + 3
  5 + 8, 8 + 5
  6 + 7, 7 + 6
  9 + 9

  2 x 6, 6 x 2
  3 x 4, 4 x 3
  7 x 8, 8 x 7
  5 x 5

  """

// A line such as "time limit: 6 seconds", which a list may have just once.
type SettingLine<T: Plain> {
  name: Str,
  rule: Str,  // what its value has to be, in the parent's words
  found: Found<T> = :no_line,
}

type Found<T> = no_line | bad_value | value(T)

// Returns what follows the setting's name and a colon, or none for any other line.
fn SettingLine.text_in(self, line: Str) -> Str? {
  (name, text) = line.cut(':')
  if unicode.trim(name).equals_no_case_ascii(@name) { text } else { none }
}

// Takes the value on a line, which is none if it couldn't be read.
fn SettingLine.set(edit self, parsed: T?, line_number: Int, edit messages: List<Text>) {
  if @found is not :no_line {
    messages.push("line {line_number}: the {@name} is given twice")
  } else if parsed is some(value) {
    @found = :value(value)
  } else {
    @found = :bad_value
    messages.push("line {line_number}: the {@name} has to be {@rule}")
  }
}

fn SettingLine.value(self) -> T? {
  if @found is :value(value) { value } else { none }
}

pub fn parse(text: Str) -> FactList {
  // A session needs a second fact to ask after a miss, and an answer needs some time.
  claim if succeeds { result.facts.size >= 2 and result.time_limit > 0s }

  // A list is never refused without a reason.
  claim if fails Mistakes { messages } { not messages.is_empty() }

  var limit = SettingLine<Duration> {
    name: "time limit",
    rule: "a number of seconds above 0, such as 2.5",
  }

  var size = SettingLine<SessionSize> {
    name: "session size",
    rule: "a whole number from 2 to 1000",
  }

  var listed = Set<Fact>(), messages = List<Text>()

  // Some editors begin a file with a byte-order mark.
  for index, line in text.trim_prefix("\u{feff}").lines() {
    invariant if limit.found is :bad_value { not messages.is_empty() }

    (line_number, content) = (index + 1, line.cut('#').0)
    if limit.text_in(content) is some(value) {
      limit.set(parse_seconds(value), line_number, edit messages)
    } else if size.text_in(content) is some(value) {
      size.set(parse_session_size(value), line_number, edit messages)
    } else {
      add_entries(edit listed, content, line_number, edit messages)
    }
  }

  if limit.found is :no_line {
    messages.push("a line such as \"time limit: 6 seconds\" is missing")
  }

  if messages.is_empty() and listed.size < 2 {
    messages.push("two facts or more are needed, so that a missed one isn't asked twice in a row")
  }

  if messages.is_empty() and limit.value() is some(time_limit) {
    return FactList { time_limit, session_size: size.value(), facts: listed }
  }

  fail Mistakes { messages }
}

// Lists the facts of a line's entries, and adds a message for each entry that's wrong.
fn add_entries(edit listed: Set<Fact>, line: Str, line_number: Int, edit messages: List<Text>) {
  for piece in line.split(',') {
    entry = unicode.trim(piece)
    if entry.is_empty() { continue }
    if add_entry(edit listed, entry) is some(mistake) {
      messages.push("line {line_number}: \"{entry}\" {mistake}")
    }
  }
}

const max_entry_facts = 10_000

// Lists the entry's facts, or else returns what's wrong with it.
fn add_entry(edit listed: Set<Fact>, entry: Str) -> Text? {
  given = facts.parse_table(entry) else return "isn't a fact such as 7 x 8 or 3 + 4"
  if given.runs_downward() { return "has a range that runs downward" }
  if given.size() > max_entry_facts {
    return "gives more than {max_entry_facts.with_commas()} facts"
  }

  given.add_to(edit listed)
  none
}

// A Duration counts microseconds.
type Seconds = Decimal(6)

// Reads "6", "2.5s" or "6 seconds".
fn parse_seconds(text: Str) -> Duration? {
  lower = unicode.trim(text).lower_ascii()
  number =
    lower.strip_suffix("seconds") else lower.strip_suffix("second") else lower.trim_suffix("s")
  seconds = try Seconds.read(unicode.trim(number))
  if seconds > 0 { Duration.checked_from_micros(seconds.units) } else { none }
}

// Reads "20" or "20 facts".
fn parse_session_size(text: Str) -> SessionSize? {
  lower = unicode.trim(text).lower_ascii()
  SessionSize.of(try unicode.trim(lower.trim_suffix("facts")).parse_digits(10))
}
