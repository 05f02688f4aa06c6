import random
import ./helpers { fact, facts_of }

fn missed(text: Str) -> Previous { Previous { fact: fact(text), was_wrong: true } }
fn got_right(text: Str) -> Previous { Previous { fact: fact(text), was_wrong: false } }

test "a missed fact waits, even if nothing else is left" {
  expect pick(facts_of("7x8 3+4"), missed("7x8")) == fact("3+4")
  expect pick(facts_of("7x8 8x7"), missed("7x8")) == fact("8x7")
  expect pick(facts_of("7x8"), missed("7x8")) is none
  expect pick([], none) is none
}

test "a relative waits while anything else is due" {
  expect pick(facts_of("8x7 3+4"), got_right("7x8")) == fact("3+4")
  expect pick(facts_of("8x7"), got_right("7x8")) == fact("8x7")
}

test "a fact that was right is only repeated if it's all that's due" {
  expect pick(facts_of("7x8 8x7"), got_right("7x8")) == fact("8x7")
  expect pick(facts_of("7x8"), got_right("7x8")) == fact("7x8")
}

test "a family isn't left for the end" {
  expect pick(facts_of("3+4 7x8 8x7"), got_right("5x5")) == fact("7x8")
}

test "with no misses, two families or more never touch themselves" (seed: Int, size: u8) {
  var rng = random.new(seed), previous: Previous? = none

  // Any three facts have at least two families among them.
  var due = rng.sample(facts_of("1x2 2x1 1+2 2+1 7x8 8x7 5x5 9+9"), 3 + Int(size) % 6)
  rng.shuffle(edit due)
  while pick(due, previous) is some(next) {
    if previous is some(last) { expect not last.fact.is_related(next) }
    due.retain(other => other != next)
    previous = Previous { fact: next, was_wrong: false }
  }

  expect due.is_empty()
}
