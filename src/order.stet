// Which of the facts that are still due is asked next.
import ./facts { Fact }

// The question that was answered last.
pub data Previous { fact: Fact, was_wrong: Bool }

pub spec fn was_just_missed(fact: Fact, previous: Previous?) -> Bool {
  previous is some(last) and last.was_wrong and last.fact == fact
}

pub spec fn follows_family(fact: Fact, previous: Previous?) -> Bool {
  previous is some(last) and last.fact.is_related(fact)
}

// Returns the fact to ask next, which is the earliest in `due` that keeps families apart.
pub fn pick(due: [Fact], previous: Previous?) -> Fact? {
  claim if result is some(next) { due.has(next) and not was_just_missed(next, previous) }

  // A family only follows itself when nothing else is due.
  claim if result is some(next) and follows_family(next, previous) {
    every fact in due { follows_family(fact, previous) }
  }

  // Nor does a fact, even one that was right, while its relative is due.
  claim if previous is some(last) and result == last.fact {
    every fact in due { fact == last.fact }
  }

  // The questions only stop when no due fact may be asked.
  claim if result is none {
    every fact in due { was_just_missed(fact, previous) }
  }

  unrelated = due.filter(fact => not (previous is some(last) and last.fact.is_related(fact)))

  // If two of the last three facts are a family, the third has to go between them.
  if due.size == 3 and unrelated.first_where(fact => has_relative(due, fact)) is some(next) {
    return next
  }

  if unrelated.first() is some(next) { return next }

  last = try previous
  if due.first_where(fact => fact != last.fact) is some(relative) { return relative }
  if last.was_wrong { none } else { due.first() }
}

fn has_relative(due: [Fact], fact: Fact) -> Bool {
  due.any(other => other != fact and other.is_related(fact))
}
