// The rules in the spec's words, for facts that are known only by their text. It calls none of the
// program's code, so that a slip there can't be here too.
import random
import ./boxes { Verdict }

pub type Model {
  session: Int = 0,
  boxes: Map<Text, Int> = Map(),
  rest_over_in: Map<Text, Int> = Map(),
  first_answers_in: Set<Int> = Set(),  // the sessions that had some fact's first answer
  last: Text = "",
  last_was_wrong: Bool = false,
  pub readonly due: Set<Text> = Set(),
  may_borrow: Bool = false,  // whether a resting fact may be asked, to keep a miss from opening
}

pub fn Model.new() -> Model { Model {} }

pub fn Model.box(self, name: Str) -> Int { @boxes.get(name) else 1 }

pub fn Model.is_waiting(self, name: Str) -> Bool { not @boxes.has(name) }

// It's below 0 while the fact rests.
fn Model.overdue(self, name: Str) -> Int { @session - (@rest_over_in.get(name) else 0) }

// The facts in boxes 3 to 5 whose rest is over, and which aren't picked.
pub fn Model.held_over(self, listed: [Text]) -> List<Text> {
  listed.filter(name => @box(name) >= 3 and @overdue(name) >= 0 and not @due.has(name))
}

// Picks a waiting fact, and its turnaround too, while there are fewer picks than `places`.
fn Model.start(edit self, name: Str, waiting: [Text], places: Int) {
  if @due.size < places { @due.add(name) }
  for other in waiting {
    if is_turnaround(other, name) and @due.size < places { @due.add(other) }
  }
}

// Whether two sessions came before this one, and neither had any fact's first answer.
fn Model.is_stalled(self) -> Bool {
  @session > 2
    and not @first_answers_in.has(@session - 1)
    and not @first_answers_in.has(@session - 2)
}

// The four steps of pacing that README.md gives, a fact at a time.
fn Model.pick(edit self, listed: [Text], size: Int) {
  var waiting = listed.filter(name => @is_waiting(name))
  waiting.sort_by(name => not @boxes.any((answered, _) => is_turnaround(answered, name)))
  @due = Set.of(listed.filter(name => not @is_waiting(name) and @box(name) <= 2))

  // A review always gets a place, and no waiting fact is picked beyond the size.
  if (@due.size == 0 or @is_stalled()) and waiting.size > 0 {
    @start(waiting[0], waiting, if @held_over(listed).is_empty() { size } else { size - 1 })
  }

  var has_review = false
  while @due.size < size or not has_review {
    left = @held_over(listed)
    var best = left.first() else break
    for name in left {
      is_tie = @overdue(name) == @overdue(best)
      if @overdue(name) > @overdue(best) or (is_tie and @box(name) < @box(best)) { best = name }
    }

    @due.add(best)
    has_review = true
  }

  for name in waiting { @start(name, waiting, size) }
}

pub fn Model.begin_session(edit self, listed: [Text], session_size: Int? = none) {
  @session += 1
  if session_size is some(size) {
    @pick(listed, size)
  } else {
    @due = Set.of(listed.filter(name => @overdue(name) >= 0))
  }

  @may_borrow = @last_was_wrong and @due.keys() == [@last]
}

pub fn Model.opening_count(self) -> Int { @due.size + Int(@may_borrow) }

pub fn Model.check_question(self, name: Str) {
  expect @due.has(name) or (@may_borrow and @overdue(name) < 0)
  expect not (@last_was_wrong and name == @last)
  if family(name) == family(@last) { expect @due.all(other => other == name or other == @last) }
}

pub fn Model.answer(edit self, name: Str, verdict: Verdict) {
  if @is_waiting(name) { @first_answers_in.add(@session) }
  var box = @box(name)
  if verdict is :fast and box < 5 { box += 1 }
  if verdict is :wrong { box = 1 }
  @boxes[name] = box
  @rest_over_in[name] = @session + [1, 1, 3, 6, 12][box - 1]
  @last = name
  @last_was_wrong = verdict is :wrong
  @may_borrow = false
  if verdict is :wrong { @due.add(name) } else { @due.retain(other => other != name) }
}

// The questions may only run out when this is true.
pub fn Model.is_finished(self) -> Bool {
  not @may_borrow and @due.all(name => @last_was_wrong and name == @last)
}

fn family(name: Str) -> List<Str> { name.words().list().sorted() }

fn is_turnaround(one: Str, other: Str) -> Bool { one != other and family(one) == family(other) }

// Most answers are fast, so that facts reach the high boxes.
pub fn draw_verdict(edit rng: random.Rng) -> Verdict {
  if rng.chance(0.7) { :fast } else if rng.chance(0.3) { :slow } else { :wrong }
}
