// The Leitner boxes: how an answer moves a fact, and how long the fact then rests.
import ./facts { Fact }

pub type BoxNumber = Int where 1 <= it <= 5

// `fast` and `slow` are both right answers.
pub type Verdict = fast | slow | wrong

// What the child typed, and how long after the question it came. A number that's too large for an
// Int is none, and is no fact's answer.
pub data Answer { number: Int?, took: Duration }

pub fn judge(fact: Fact, answer: Answer, time_limit: Duration) -> Verdict {
  claim (result is :wrong) == (answer.number != fact.answer())
  claim (result is :fast) == (answer.number == fact.answer() and answer.took <= time_limit)

  if answer.number != fact.answer() { return :wrong }
  if answer.took > time_limit { :slow } else { :fast }
}

pub fn next_box(box: BoxNumber, verdict: Verdict) -> BoxNumber {
  claim if verdict is :fast {
    result == if box == 5 { 5 } else { box + 1 }
  }

  claim if verdict is :slow { result == box }
  claim if verdict is :wrong { result == 1 }
  claim never panics

  match verdict {
    :fast => min(box + 1, 5)
    :slow => box
    :wrong => 1
  }
}

// How many sessions a fact sits out, after an answer that leaves it in this box.
pub table sessions_off(box: BoxNumber) -> Size {
  1..=2 => 0
  3     => 2
  4     => 5
  5     => 11
}

// A higher box never comes up more often than a lower one.
claim every low: BoxNumber, high: BoxNumber {
  if low <= high { sessions_off(low) <= sessions_off(high) }
}

// Boxes 1 and 2 never rest, and the others always do.
claim every box: BoxNumber { (sessions_off(box) > 0) == (box >= 3) }
