// Which facts a session takes on, so that a long list gives sessions of a steady length.
import ./fact_list { FactList, SessionSize }
import ./facts { Fact }
import ./progress { Progress }

// `low` is box 1 or 2, and `review` is a higher box once the fact's rest is over.
pub type Standing = waiting | low | review | resting

// Where a fact stands if the list has a session size.
pub fn standing(progress: Progress, fact: Fact) -> Standing {
  if not progress.has_started(fact) { return :waiting }
  if progress.card(fact).box <= 2 { return :low }
  if progress.is_due(fact) { :review } else { :resting }
}

// Returns the facts that are due in the next session.
pub fn picks(list: FactList, progress: Progress) -> List<Fact> {
  listed = list.facts.keys()
  size = list.session_size else return listed.filter(fact => progress.is_due(fact))
  fill(listed, progress, size)
}

fn fill(listed: [Fact], progress: Progress, size: SessionSize) -> List<Fact> {
  low = listed.filter(fact => standing(progress, fact) is :low)
  waiting = listed.filter(fact => standing(progress, fact) is :waiting)

  // The sort is stable, so ties stay in list order.
  var reviews = listed.filter(fact => standing(progress, fact) is :review)
  reviews.sort_by(fact => (-progress.card(fact).overdue, progress.card(fact).box))

  // If the low boxes are empty, one place is kept so that reviews can't block new work.
  kept = if low.is_empty() and not waiting.is_empty() { 1 } else { 0 }
  reviews.truncate(max(size - low.size - kept, 1))
  low + reviews + waiting.first_items(max(size - low.size - reviews.size, 0))
}
