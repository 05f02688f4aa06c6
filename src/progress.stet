// What's remembered from one session to the next.
import json { Json }
import ./boxes { BoxNumber, Verdict }
import ./facts { Fact }
import ./order { Previous }

// `sat_out` counts the sessions that the fact has rested since it was last answered.
pub data Card { box: BoxNumber = 1, sat_out: Size = 0 }

// A fact keeps its card when it's taken off the list, in case the parent puts it back.
pub type Progress { cards: Map<Fact, Card> = Map(), pub readonly previous: Previous? = none }

pub Progress is Json { is_saved = true }

pub fn Progress.new() -> Progress {
  claim every fact: Fact { result.card(fact).box == 1 }

  Progress {}
}

pub fn Progress.card(self, fact: Fact) -> Card { @cards.get(fact) else Card {} }

// How many more sessions the fact sits out. It's due when that's 0.
pub fn Card.rest_left(self) -> Size {
  claim if @box <= 2 { result == 0 }
  claim result <= 11

  max(boxes.sessions_off(@box) - @sat_out, 0)
}

pub fn Progress.is_due(self, fact: Fact) -> Bool { @card(fact).rest_left() == 0 }

// Brings each resting fact one session closer to being due.
pub fn Progress.count_session(edit self) {
  claim @previous == old @previous
  claim every fact: Fact {
    @card(fact).box == (old self).card(fact).box
      and @card(fact).rest_left() == max((old self).card(fact).rest_left() - 1, 0)
  }

  for _, edit card in @cards {
    if card.rest_left() > 0 { card.sat_out += 1 }
  }
}

pub fn Progress.record(edit self, fact: Fact, verdict: Verdict) {
  claim @card(fact).box == boxes.next_box((old self).card(fact).box, verdict)
  claim @card(fact).rest_left() == boxes.sessions_off(@card(fact).box)
  claim every other: Fact { other == fact or @card(other) == (old self).card(other) }
  claim @previous == Previous { fact, was_wrong: verdict is :wrong }

  @cards[fact] = Card { box: boxes.next_box(@card(fact).box, verdict) }
  @previous = Previous { fact, was_wrong: verdict is :wrong }
}
