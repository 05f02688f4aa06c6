// What's remembered from one session to the next.
import json { Json }
import ./boxes { BoxNumber, Verdict }
import ./facts { Fact }
import ./order { Previous }

// `sat_out` counts the sessions that the fact has rested since it was last answered, and `overdue`
// counts those since that rest ended.
pub data Card { box: BoxNumber = 1, sat_out: Size = 0, overdue: Size = 0 }

// A fact keeps its card when it's taken off the list, in case the parent puts it back.
// `sessions_without_new` counts the sessions since the last that had some fact's first answer.
pub type Progress {
  cards: Map<Fact, Card> = Map(),
  pub readonly previous: Previous? = none,
  pub readonly sessions_without_new: Size = 0,
}

pub Progress is Json { is_saved = true }

pub fn Progress.new() -> Progress {
  claim every fact: Fact { result.card(fact).box == 1 and not result.has_started(fact) }
  claim result.sessions_without_new == 0

  Progress {}
}

// Whether the fact has ever been answered, since only an answer makes a card.
pub fn Progress.has_started(self, fact: Fact) -> Bool { @cards.has(fact) }

pub fn Progress.card(self, fact: Fact) -> Card { @cards.get(fact) else Card {} }

// How many more sessions the fact sits out.
pub fn Card.rest_left(self) -> Size {
  claim if @box <= 2 { result == 0 }
  claim result <= 11

  max(boxes.sessions_off(@box) - @sat_out, 0)
}

// A fact whose rest is over can be picked, but it's only due if a session does pick it.
pub fn Progress.is_resting(self, fact: Fact) -> Bool { @card(fact).rest_left() > 0 }

// A session starts no fact, and adds one to how overdue a started fact is, if its rest was over.
pub spec fn is_counted(fact: Fact, before: Progress, after: Progress) -> Bool {
  is_late = before.has_started(fact) and not before.is_resting(fact)
  after.has_started(fact) == before.has_started(fact)
    and after.card(fact).overdue == before.card(fact).overdue + if is_late { 1 } else { 0 }
}

// Takes one session off each rest, and makes each fact whose rest is over more overdue.
pub fn Progress.count_session(edit self) {
  claim @previous == old @previous
  claim every fact: Fact {
    @card(fact).box == (old self).card(fact).box
      and @card(fact).rest_left() == max((old self).card(fact).rest_left() - 1, 0)
  }

  claim every fact: Fact { is_counted(fact, old self, self) }
  claim @sessions_without_new == old @sessions_without_new + 1

  // The session has had no new work so far. A first answer in it clears this.
  @sessions_without_new += 1
  for _, edit card in @cards {
    if card.rest_left() > 0 { card.sat_out += 1 } else { card.overdue += 1 }
  }
}

pub fn Progress.record(edit self, fact: Fact, verdict: Verdict) {
  claim @card(fact).box == boxes.next_box((old self).card(fact).box, verdict)
  claim @card(fact).rest_left() == boxes.sessions_off(@card(fact).box)
  claim every other: Fact { other == fact or @card(other) == (old self).card(other) }
  claim @card(fact).overdue == 0
  claim every one: Fact {
    @has_started(one) == (one == fact or (old self).has_started(one))
  }

  claim @previous == Previous { fact, was_wrong: verdict is :wrong }
  claim @sessions_without_new
    == if (old self).has_started(fact) { old @sessions_without_new } else { 0 }

  if not @has_started(fact) { @sessions_without_new = 0 }
  @cards[fact] = Card { box: boxes.next_box(@card(fact).box, verdict), sat_out: 0, overdue: 0 }
  @previous = Previous { fact, was_wrong: verdict is :wrong }
}
