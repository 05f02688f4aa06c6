// Which facts a session takes on, so that a long list gives sessions of a steady length.
import ./fact_list { FactList }
import ./facts { Fact }
import ./progress { Progress }

// `low` is box 1 or 2, and `review` is a higher box once the fact's rest is over.
pub type Standing = waiting | low | review | resting

// Where a fact stands if the list has a session size.
pub fn standing(progress: Progress, fact: Fact) -> Standing {
  claim (result is :waiting) == not progress.has_started(fact)
  claim (result is :low) == (progress.has_started(fact) and progress.card(fact).box <= 2)
  claim (result is :review) == (progress.card(fact).box >= 3 and not progress.is_resting(fact))

  if not progress.has_started(fact) { return :waiting }
  if progress.card(fact).box <= 2 { return :low }
  if progress.is_resting(fact) { :resting } else { :review }
}

spec fn count_of(facts: [Fact], progress: Progress, wanted: Standing) -> Int {
  facts.count(fact => standing(progress, fact) == wanted)
}

// More than the size is only picked if it's just the low boxes and at most one review.
spec fn keeps_to_size(picked: [Fact], progress: Progress, size: Int) -> Bool {
  picked.size <= size
    or (count_of(picked, progress, :waiting) == 0 and count_of(picked, progress, :review) <= 1)
}

// No review is picked while one that's longer overdue, or as long and in a lower box, is held over.
spec fn is_fair(picked: [Fact], listed: [Fact], progress: Progress) -> Bool {
  every taken in picked {
    every held in listed {
      if standing(progress, taken) is :review
          and standing(progress, held) is :review
          and not picked.has(held) {
        progress.card(taken).overdue > progress.card(held).overdue
          or (progress.card(taken).overdue == progress.card(held).overdue
            and progress.card(taken).box <= progress.card(held).box)
      }
    }
  }
}

// Whether the other fact of its family has been answered, while it hasn't.
spec fn is_catching_up(fact: Fact, progress: Progress) -> Bool {
  not progress.has_started(fact)
    and progress.has_started(Fact { ..fact, left: fact.right, right: fact.left })
}

spec fn has_catching_up_first(line: [Fact], progress: Progress) -> Bool {
  every later in 0..line.size {
    every earlier in 0..later {
      if is_catching_up(line[later], progress) { is_catching_up(line[earlier], progress) }
    }
  }
}

spec fn first_in_line(listed: [Fact], progress: Progress) -> Fact? {
  listed.first_where(fact => is_catching_up(fact, progress))
    else listed.first_where(fact => standing(progress, fact) is :waiting)
}

// Whether the fact is waiting, and so is a listed relative that isn't picked.
spec fn starts_alone(fact: Fact, picked: [Fact], list: FactList, progress: Progress) -> Bool {
  other = Fact { ..fact, left: fact.right, right: fact.left }
  not progress.has_started(fact)
    and not progress.has_started(other)
    and list.facts.has(other)
    and not picked.has(other)
}

// No other waiting fact is picked while one that's catching up is left waiting.
spec fn catches_up_first(picked: [Fact], listed: [Fact], progress: Progress) -> Bool {
  every taken in picked {
    every left_out in listed {
      if not progress.has_started(taken)
          and is_catching_up(left_out, progress)
          and not picked.has(left_out) {
        is_catching_up(taken, progress)
      }
    }
  }
}

// The places that the size leaves after boxes 1 and 2, and one review if there's any.
spec fn free_places(listed: [Fact], progress: Progress, size: Int) -> Int {
  has_review = listed.any(fact => standing(progress, fact) is :review)
  size - count_of(listed, progress, :low) - if has_review { 1 } else { 0 }
}

// Returns the facts that are due in the next session, by the four steps that README.md gives.
pub fn picks(list: FactList, progress: Progress) -> List<Fact> {
  // No fact is picked twice, off the list, or while it rests. With no size, all others are picked.
  claim result.all_distinct(fact => fact)
  claim every fact in result { list.facts.has(fact) and not progress.is_resting(fact) }
  claim if list.session_size is none {
    every fact in list.facts.keys() {
      if not progress.is_resting(fact) { result.has(fact) }
    }
  }

  // Pacing drops nothing that the child has started.
  claim every fact in list.facts.keys() {
    if standing(progress, fact) is :low { result.has(fact) }
  }

  claim is_fair(result, list.facts.keys(), progress)
  claim if list.facts.keys().any(fact => standing(progress, fact) is :review) {
    result.any(fact => standing(progress, fact) is :review)
  }

  // A session keeps to the size, but leaves nothing out while it has room.
  claim if list.session_size is some(size) { keeps_to_size(result, progress, size) }
  claim if list.session_size is some(size) and result.size < size {
    every fact in list.facts.keys() {
      if not progress.is_resting(fact) { result.has(fact) }
    }
  }

  // A family starts together, but for one whose first fact takes the session's last place.
  claim every fact in result {
    if starts_alone(fact, result, list, progress) {
      list.session_size == result.size and result.last() == fact
    }
  }

  claim catches_up_first(result, list.facts.keys(), progress)

  // Reviews can't block new work, or part its first family unless the size is 2.
  claim if list.facts.keys().all(fact => standing(progress, fact) is not :low)
      and first_in_line(list.facts.keys(), progress) is some(first) {
    result.has(first)
      and (list.session_size == 2 or not starts_alone(first, result, list, progress))
  }

  // Nor can they once new work has stalled, whatever is in the low boxes.
  claim if progress.sessions_without_new >= 2
      and list.session_size is some(size)
      and first_in_line(list.facts.keys(), progress) is some(first) {
    places = free_places(list.facts.keys(), progress, size)
    result.has(first) == (places >= 1)
      and (places < 2 or not starts_alone(first, result, list, progress))
  }

  listed = list.facts.keys()
  size = list.session_size else return listed.filter(fact => not progress.is_resting(fact))

  // 1. Every fact in box 1 or 2, even beyond the size.
  low = with_standing(listed, progress, :low)

  // 2. If there's none, or if new work has stalled, places are reserved for the first waiting fact.
  line = waiting_in_line(listed, progress)
  needs_new_work = low.is_empty() or is_stalled(progress)
  reserved = if needs_new_work { places_for_first(line, list, progress) } else { 0 }

  // 3. As many reviews as fit, but always one if there's any, even in a reserved place.
  reviews = first_reviews(listed, progress, max(size - low.size - reserved, 1))

  // 4. The waiting facts in line take the reserved places, and any room that's left.
  starting = first_to_start(line, list, progress, max(size - low.size - reviews.size, 0))

  // Only the last claim, on stalled work, needs this proof. It shows that the first waiting fact
  // and its turnaround get the reserved places just so far as those are free.
  spec free = free_places(listed, progress, size)
  prove min(reserved, free) <= size - low.size - reviews.size <= free
  prove if reserved >= 1 and free >= 1 { starting.size > 0 and starting[0] == line[0] }
  low + reviews + starting
}

// New work has stalled after this many sessions in a row with no fact's first answer.
const sessions_until_stalled = 2

fn is_stalled(progress: Progress) -> Bool {
  progress.sessions_without_new >= sessions_until_stalled
}

// How many places the first fact in line needs, along with its turnaround.
fn places_for_first(line: [Fact], list: FactList, progress: Progress) -> Size {
  first = line.first() else return 0
  if waiting_turnaround(first, list, progress) is none { 1 } else { 2 }
}

pub fn with_standing(listed: [Fact], progress: Progress, wanted: Standing) -> List<Fact> {
  claim every fact: Fact {
    result.has(fact) == (listed.has(fact) and standing(progress, fact) == wanted)
  }

  claim if listed.all_distinct(fact => fact) { result.all_distinct(fact => fact) }
  claim result.first() == listed.first_where(fact => standing(progress, fact) == wanted)
  claim result.size == count_of(listed, progress, wanted)

  listed.filter(fact => standing(progress, fact) == wanted)
}

// Returns as many reviews as there's room for, in the order of their turn.
fn first_reviews(listed: [Fact], progress: Progress, room: Int) -> List<Fact> {
  require room >= 1
  claim result.size <= room and is_fair(result, listed, progress)
  claim every fact in result { listed.has(fact) and standing(progress, fact) is :review }
  claim if listed.all_distinct(fact => fact) { result.all_distinct(fact => fact) }
  claim every fact in listed {
    if standing(progress, fact) is :review { result.has(fact) or result.size == room }
  }

  // The sort is stable, so ties stay in list order.
  var reviews = with_standing(listed, progress, :review)
  reviews.sort_by(fact => (-progress.card(fact).overdue, progress.card(fact).box))
  reviews.truncate(room)
  reviews
}

// Returns the waiting facts in the order of their turn: those that are catching up, then the
// others.
fn waiting_in_line(listed: [Fact], progress: Progress) -> List<Fact> {
  claim every fact: Fact {
    result.has(fact) == (listed.has(fact) and not progress.has_started(fact))
  }

  claim result.first() == first_in_line(listed, progress)
  claim has_catching_up_first(result, progress)

  waiting = with_standing(listed, progress, :waiting)
  catching_up = waiting.filter(fact => has_answered_turnaround(fact, progress))
  others = waiting.filter(fact => not has_answered_turnaround(fact, progress))
  proof first_catching_up_is_waiting(listed, progress)
  prove catching_up.first() == waiting.first_where(fact => is_catching_up(fact, progress))
  prove if catching_up.is_empty() { others == waiting }
  catching_up + others
}

// Leaving out the facts that have started doesn't change which is the first that's catching up.
proof fn first_catching_up_is_waiting(listed: [Fact], progress: Progress) {
  claim listed.first_where(fact => is_catching_up(fact, progress))
    == listed
      .filter(fact => standing(progress, fact) is :waiting)
      .first_where(fact => is_catching_up(fact, progress))
}

// The turnaround counts even if it has left the list.
fn has_answered_turnaround(fact: Fact, progress: Progress) -> Bool {
  fact.turnaround() is some(turnaround) and progress.has_started(turnaround)
}

// Returns as many of the facts in line as there's room for, each followed by its turnaround. The
// size comes first, so a fact that takes the last place starts alone.
fn first_to_start(line: [Fact], list: FactList, progress: Progress, room: Size) -> List<Fact> {
  proved require every fact: Fact {
    line.has(fact) == (list.facts.has(fact) and not progress.has_started(fact))
  }

  proved require has_catching_up_first(line, progress)

  claim result.size <= room and result.all_distinct(fact => fact)
  claim every fact in result { line.has(fact) }
  claim every fact in line { result.has(fact) or result.size == room }
  claim if room > 0 { result.first() == line.first() }
  claim every fact in result {
    if starts_alone(fact, result, list, progress) { result.size == room and result.last() == fact }
  }

  claim catches_up_first(result, line, progress)

  var starting = List<Fact>()
  for fact in line {
    if starting.size == room { break }
    starting.push_unique(fact)
    if starting.size < room and waiting_turnaround(fact, list, progress) is some(turnaround) {
      starting.push_unique(turnaround)
    }
  }

  starting
}

// Returns the fact's turnaround, if that's listed and waiting.
fn waiting_turnaround(fact: Fact, list: FactList, progress: Progress) -> Fact? {
  turnaround = try fact.turnaround()
  if list.facts.has(turnaround) and not progress.has_started(turnaround) {
    turnaround
  } else {
    none
  }
}
