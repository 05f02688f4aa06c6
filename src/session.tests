import random
import ./helpers { fact, facts_of }

fn answer_for(asked: Fact, verdict: Verdict) -> Answer {
  match verdict {
    :fast => Answer { number: asked.answer(), took: 5s }
    :slow => Answer { number: asked.answer(), took: 6s }
    :wrong => Answer { number: asked.answer() + 1, took: 1s }
  }
}

// Answers one question for each verdict, and returns the facts that were asked.
fn Session.play(edit self, verdicts: [Verdict]) -> List<Fact> {
  var asked = List<Fact>()
  for verdict in verdicts {
    question = @question() else panic("the session ended early")
    expect @answer(question, answer_for(question, verdict)) == verdict
    asked.push(question)
  }

  asked
}

test "a missed fact comes back after the others" {
  var session = Session.new(Progress.new(), facts_of("7x8 3+4 5x5"), 5s)
  expect session.play([:wrong, :fast, :slow, :slow]) == facts_of("7x8 3+4 5x5 7x8")
  expect session.question() is none
}

test "a miss at the very end waits for the next session, and doesn't open it" {
  var first = Session.new(Progress.new(), facts_of("3+4 7x8"), 5s)
  _ = first.play([:fast, :wrong])
  expect first.question() is none

  var second = Session.new(first.progress, facts_of("7x8 3+4"), 5s)
  expect second.play([:fast, :fast]) == facts_of("3+4 7x8")
}

test "if only the last miss is due, the unrelated fact that's due soonest goes first" {
  var progress = Progress.new()
  for promoted in facts_of("8x7 8x7 5x5 5x5 5x5 5x5 3+4 3+4 3+4") {
    progress.record(promoted, :fast)
  }

  progress.record(fact("7x8"), :wrong)
  var session = Session.new(progress, facts_of("7x8 8x7 5x5 3+4"), 5s)
  expect session.play([:fast, :fast]) == facts_of("3+4 7x8")
  expect session.question() is none
}

// The rules in the spec's words, for facts that are known only by their text.
type Model {
  session: Int = 0,
  box: Map<Text, Int> = Map(),
  due_in: Map<Text, Int> = Map(),
  last: Text = "",
  last_was_wrong: Bool = false,
}

fn Model.due(self, listed: [Text]) -> Set<Text> {
  Set.of(listed.filter(name => (@due_in.get(name) else 0) <= @session))
}

fn Model.answer(edit self, name: Str, verdict: Verdict) {
  var box = @box.get(name) else 1
  if verdict is :fast and box < 5 { box += 1 }
  if verdict is :wrong { box = 1 }
  @box[name] = box
  @due_in[name] = @session + [1, 1, 3, 6, 12][box - 1]
  @last = name
  @last_was_wrong = verdict is :wrong
}

fn family(name: Str) -> List<Str> { name.words().list().sorted() }

test "many sessions follow a model of the spec" (seed: Int) {
  var rng = random.new(seed), progress = Progress.new(), model = Model {}
  var listed = rng.sample(facts_of("1x2 2x1 1+2 2+1 7x8 8x7 5x5 9+9"), rng.between(2, 8))
  for _ in 0..30 {
    rng.shuffle(edit listed)
    var session = Session.new(progress, listed, 5s)
    model.session += 1
    var due = model.due(listed.map(one => "{one}"))
    var may_borrow = model.last_was_wrong and due.keys() == [model.last]
    if not due.is_empty() { expect session.question() is not none }

    // Now and then the child stops early.
    while session.question() is some(asked) and not rng.chance(0.05) {
      name = "{asked}"
      expect due.has(name) or may_borrow
      expect not (model.last_was_wrong and name == model.last)
      if family(name) == family(model.last) {
        expect due.all(other => other == name or other == model.last)
      }

      verdict: Verdict = if rng.chance(0.7) {
        :fast
      } else if rng.chance(0.3) {
        :slow
      } else {
        :wrong
      }

      _ = session.answer(asked, answer_for(asked, verdict))
      model.answer(name, verdict)
      may_borrow = false
      if verdict is :wrong { due.add(name) } else { due.retain(other => other != name) }
    }

    if session.question() is none {
      expect due.all(name => model.last_was_wrong and name == model.last)
    }

    progress = session.progress
    for one in listed {
      expect progress.card(one).box == (model.box.get("{one}") else 1)
    }
  }
}
