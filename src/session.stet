// One sitting: every due fact is asked, and a missed one comes round again.
import ./boxes { Answer, Verdict }
import ./facts { Fact }
import ./order { Previous, follows_family, was_just_missed }
import ./progress { Progress, is_counted }

// A fact is due from when the session takes it on until it's answered right. Those are its picks,
// and any spacer.
pub type Session {
  pub readonly progress: Progress,
  pub readonly due: List<Fact>,
  pub readonly time_limit: Duration,
}

// Begins a session, which asks the picked facts roughly in their order.
pub fn Session.new(
  take progress: Progress,
  picked: [Fact],
  listed: [Fact],
  time_limit: Duration,
) -> Session {
  claim result.time_limit == time_limit and result.progress.previous == (old progress).previous

  // No box moves, and each resting fact is a session closer to the end of its rest.
  claim every fact: Fact {
    result.progress.card(fact).box == (old progress).card(fact).box
      and result.progress.card(fact).rest_left()
        == max((old progress).card(fact).rest_left() - 1, 0)
  }

  claim every fact: Fact { is_counted(fact, old progress, result.progress) }
  claim result.progress.sessions_without_new == (old progress).sessions_without_new + 1

  // No pick is left out, and nothing is added, unless all that's picked was just missed.
  claim every fact in picked { result.due.has(fact) }
  claim every fact in result.due { picked.has(fact) or listed.has(fact) }
  claim if picked.any(fact => not was_just_missed(fact, (old progress).previous)) {
    result.due == picked
  }

  claim result.due.size <= picked.size + 1
  claim result.due.is_empty() == picked.is_empty()

  // If anything is due, a list of two facts or more always has a first question.
  claim if not result.due.is_empty() and listed.any(fact => fact != listed[0]) {
    result.question() is not none
  }

  var due = copy picked
  if due.first() is some(missed) and order.pick(due, progress.previous) is none {
    if spacer(progress, listed, missed) is some(fact) { due.push(fact) }
  }

  progress.count_session()
  Session { progress, due, time_limit }
}

// A session can't open with the fact that the last one ended by missing. If nothing else is due,
// this resting fact goes first, or the missed one would wait for up to 11 sessions.
fn spacer(progress: Progress, listed: [Fact], missed: Fact) -> Fact? {
  others = listed.filter(fact => fact != missed)
  others.min_by(fact => (fact.is_related(missed), progress.card(fact).rest_left()))
}

// Returns the fact to ask now, or none when the session is over.
pub fn Session.question(self) -> Fact? {
  claim if result is some(next) {
    @due.has(next) and not was_just_missed(next, @progress.previous)
  }

  claim if result is some(next) and follows_family(next, @progress.previous) {
    every fact in @due { follows_family(fact, @progress.previous) }
  }

  claim if result is none {
    every fact in @due { was_just_missed(fact, @progress.previous) }
  }

  order.pick(@due, @progress.previous)
}

// Takes the answer to `asked`, which is the current question.
pub fn Session.answer(edit self, asked: Fact, answer: Answer) -> Verdict {
  proved require @question() == asked
  claim result == boxes.judge(asked, answer, @time_limit) and @time_limit == old @time_limit
  claim @progress.card(asked).box == boxes.next_box((old @progress).card(asked).box, result)
  claim @progress.card(asked).rest_left() == boxes.sessions_off(@progress.card(asked).box)
  claim every other: Fact {
    other == asked or @progress.card(other) == (old @progress).card(other)
  }

  // An answer starts its own fact and no other, and ends its time overdue.
  claim @progress.card(asked).overdue == 0
  claim every fact: Fact {
    @progress.has_started(fact) == (fact == asked or (old @progress).has_started(fact))
  }

  // Only a fact's first answer counts as new work.
  claim @progress.sessions_without_new
    == if (old @progress).has_started(asked) { (old @progress).sessions_without_new } else { 0 }

  // A fact stops being due when it's answered right, and in no other way.
  claim every fact: Fact {
    @due.has(fact) == if fact == asked { result is :wrong } else { (old @due).has(fact) }
  }

  // No box is gained by a wrong or late answer, or by a fact that wasn't asked.
  claim every fact: Fact {
    if @progress.card(fact).box > (old @progress).card(fact).box {
      fact == asked and answer.number == asked.answer() and answer.took <= @time_limit
    }
  }

  // A miss isn't asked again at once, and a relative only follows when no third fact is due.
  claim if answer.number != asked.answer() { @question() != asked }
  claim if @question() is some(next) and next.is_related(asked) {
    every fact in @due { fact == asked or fact == next }
  }

  claim @progress.previous == Previous { fact: asked, was_wrong: result is :wrong }

  verdict = boxes.judge(asked, answer, @time_limit)
  @progress.record(asked, verdict)
  @due.retain(fact => fact != asked)

  // At the back, a few hard facts can't keep the rest from being asked.
  if verdict is :wrong { @due.push(asked) }
  verdict
}
