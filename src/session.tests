import random
import ./fact_list { FactList, SessionSize }
import ./helpers { fact, facts_of }
import ./model { Model, draw_verdict }
import ./pacing

// Begins a session with no shuffle.
fn begin(progress: Progress, listed: [Fact], session_size: SessionSize? = none) -> Session {
  list = FactList { time_limit: 5s, session_size, facts: Set.of(listed) }
  Session.new(progress, pacing.picks(list, progress), listed, 5s)
}

fn answer_for(asked: Fact, verdict: Verdict) -> Answer {
  match verdict {
    :fast => Answer { number: asked.answer(), took: 5s }
    :slow => Answer { number: asked.answer(), took: 6s }
    :wrong => Answer { number: asked.answer() + 1, took: 1s }
  }
}

// Answers one question for each verdict, and returns the facts that were asked.
fn Session.play(edit self, verdicts: [Verdict]) -> List<Fact> {
  var asked = List<Fact>()
  for verdict in verdicts {
    question = @question() else panic("the session ended early")
    expect @answer(question, answer_for(question, verdict)) == verdict
    asked.push(question)
  }

  asked
}

test "a missed fact comes back after the others" {
  var session = begin(Progress.new(), facts_of("7x8 3+4 5x5"))
  expect session.play([:wrong, :fast, :slow, :slow]) == facts_of("7x8 3+4 5x5 7x8")
  expect session.question() is none
}

test "a miss at the very end waits for the next session, and doesn't open it" {
  var first = begin(Progress.new(), facts_of("3+4 7x8"))
  _ = first.play([:fast, :wrong])
  expect first.question() is none

  var second = begin(first.progress, facts_of("7x8 3+4"))
  expect second.play([:fast, :fast]) == facts_of("3+4 7x8")
}

test "if only the last miss is due, the unrelated fact with the least rest left goes first" {
  var progress = Progress.new()
  for promoted in facts_of("8x7 8x7 5x5 5x5 5x5 5x5 3+4 3+4 3+4") {
    progress.record(promoted, :fast)
  }

  progress.record(fact("7x8"), :wrong)
  var session = begin(progress, facts_of("7x8 8x7 5x5 3+4"), each(none, 2))
  expect session.play([:fast, :fast]) == facts_of("3+4 7x8")
  expect session.question() is none
}

// The program's progress, and the model that it has to agree with.
type Comparison { progress: Progress = Progress.new(), expected: Model = Model.new() }

// Plays one session in both, with random verdicts.
fn Comparison.play_session(edit self, edit rng: random.Rng, listed: [Fact], size: SessionSize?) {
  var session = begin(@progress, listed, size)
  @expected.begin_session(listed.map(one => "{one}"), size)

  // Now and then the child stops early.
  while session.question() is some(asked) and not rng.chance(0.05) {
    @expected.check_question("{asked}")
    verdict = draw_verdict(edit rng)
    _ = session.answer(asked, answer_for(asked, verdict))
    @expected.answer("{asked}", verdict)
    expect Set.of(session.due.map(one => "{one}")) == @expected.due
  }

  if session.question() is none { expect @expected.is_finished() }
  @progress = session.progress
}

fn Comparison.check_boxes(self, checked: [Fact]) {
  for one in checked { expect @progress.card(one).box == @expected.box("{one}") }
}

test "many sessions follow a model of the spec" (seed: Int) {
  var rng = random.new(seed), comparison = Comparison {}
  var listed = rng.sample(facts_of("1x2 2x1 1+2 2+1 7x8 8x7 5x5 9+9"), rng.between(2, 8))
  for _ in 0..30 {
    rng.shuffle(edit listed)
    comparison.play_session(edit rng, listed, none)
    comparison.check_boxes(listed)
  }
}

test "sessions follow the model while the list and the size change" (seed: Int) {
  var rng = random.new(seed), comparison = Comparison {}
  var listed = List<Fact>(), size: SessionSize? = none
  pool = fact_list.parse("time limit: 5\n1..4 x 1..4, 1..2 + 1..2").facts.keys()
  for run in 0..60 {
    if run == 0 or rng.chance(0.1) {
      listed = rng.sample(pool, rng.between(2, pool.size))
      rng.shuffle(edit listed)
      size = SessionSize.of(rng.between(1, 6))  // 1 gives none.
    }

    comparison.play_session(edit rng, listed, size)
    comparison.check_boxes(pool)
  }
}

test "one stubborn fact doesn't stop new work" {
  listed = fact_list.parse("time limit: 5\n1..10 + 1..10, 1..10 x 1..10").facts.keys()
  (stubborn, trouble) = (fact("1+1"), each(Verdict.wrong, :slow))
  var progress = Progress.new()
  for _ in 0..365 {
    var session = begin(progress, listed, 10), has_had_trouble = false
    while session.question() is some(asked) {
      verdict = if asked == stubborn and not has_had_trouble { trouble } else { :fast }
      _ = session.answer(asked, answer_for(asked, verdict))
      if asked == stubborn { has_had_trouble = true }
    }

    progress = session.progress
  }

  expect listed.count(one => progress.has_started(one)) == 200
}
