// A session at the terminal: asks the questions, and says how each answer went.
import io
import random
import screen_io
import system
import terminal
import unicode
import extra/prompt
import ./boxes { Answer, BoxNumber, Verdict }
import ./facts { Fact }
import ./home { Home }
import ./list_file
import ./pacing
import ./progress_file { Hold }
import ./session { Session }

pub fn run(home: Home) {
  // The session has the saved boxes, all of the parent's facts, and the parent's time limit.
  claim before Session.new(boxes_so_far, _, _, _) {
    last Hold.load returned loaded and identical(loaded, boxes_so_far)
  }

  claim before Session.new(_, _, facts_to_ask, limit) {
    last list_file.load returned loaded
      and limit == loaded.time_limit
      and every one: Fact { facts_to_ask.has(one) == loaded.facts.has(one) }
  }

  // What's due is what was picked from that list and those boxes, in some order.
  claim before Session.new(boxes_so_far, due, _, _) {
    last list_file.load returned loaded and is_permutation(due, pacing.picks(loaded, boxes_so_far))
  }

  // It only ends when the questions run out or the child stops.
  claim if succeeds {
    last Session.question returned none
      or ask returned none
      or last Session.new returned begun and begun.due.is_empty()
  }

  // The child is shown the session's next question, and gets one try at it.
  claim before ask(shown) { last Session.question returned some(next) and next == shown }
  claim before ask(_) { ask.calls.size == Session.answer.calls.size }

  // What's judged is what they typed, against the fact that they were shown.
  claim before Session.answer(_, judged, given) {
    last ask(judged) returned some(typed) and typed == given
  }

  claim after ask(shown) returned some(_) { Session.answer(asked: shown) called }

  // Nothing is printed after an answer until the boxes that it left have been saved.
  claim before Console.print(_) {
    after Session.answer(answered, _, _) returned _ {
      any Hold.save(_, saved) returned _ { identical(saved, answered.progress) }
    }
  }

  // Each answer builds on those before it, and no save puts back older boxes.
  claim Session.new.calls.size <= 1
  claim before Session.answer(current, _, _) {
    if Session.answer called {
      last Session.answer(answered, _, _) returned _ and identical(current, answered)
    } else {
      last Session.new returned begun and identical(current, begun)
    }
  }

  claim before Hold.save(_, saved) {
    if Session.answer called {
      last Session.answer(answered, _, _) returned _ and identical(saved, answered.progress)
    } else {
      last Session.new returned begun and identical(saved, begun.progress)
    }
  }

  // The progress is read just once, so a save can't take a later change for the session's own.
  claim Hold.new.calls.size <= 1 and Hold.load.calls.size <= 1
  claim progress_file.load never called

  // A session with nothing due still counts, so that resting facts come back.
  claim after Session.new(_, _, _, _) returned begun {
    if succeeds and begun.due.is_empty() { Hold.save returned _ }
  }

  var hold = Hold.new(home)
  list = list_file.load(home)
  progress = hold.load()
  var picked = pacing.picks(list, progress), rng = random.new(Random.bytes(8).load_le64(0))
  rng.shuffle(edit picked)

  // This leaves it to chance which of equal facts is asked ahead of a lone miss.
  var listed = list.facts.keys()
  rng.shuffle(edit listed)

  var session = Session.new(progress, picked, listed, list.time_limit)
  if session.due.is_empty() {
    // This counts as a session, or the resting facts would never come back.
    hold.save(session.progress)
    Console.print("Nothing is due this session. Well done!")
    return
  }

  count = session.due.size.with_noun("fact")
  Console.print("{count} to practice. Try to answer each within {list.time_limit}. Type q to stop.")

  var verdicts = List<Verdict>()
  while session.question() is some(fact) {
    // The proof that each answer builds on the last needs a long search without this.
    invariant if Session.answer called {
      last Session.answer(answered, _, _) returned _ and identical(session, answered)
    } else {
      last Session.new returned begun and identical(session, begun)
    }

    answer = ask(fact) else break
    box_before = session.progress.card(fact).box
    verdict = session.answer(fact, answer)

    // This comes first, so that the child is never told of a move that's then lost.
    hold.save(session.progress)
    Console.print(feedback(fact, verdict, box_before, session.progress.card(fact).box))
    verdicts.push(verdict)
  }

  Console.print(summary(verdicts, session.due.size))
}

// Asks until a number is typed, or returns none if the child stops. A slip such as a stray Enter
// isn't a wrong answer, but the clock keeps running, so it buys no time.
fn ask(fact: Fact) -> Answer? {
  claim before read_line(question) { question == "{fact} =" }

  // The answer is the number that was typed, sign and all.
  claim if succeeds and result is some(answer) {
    last read_line returned some(line)
      and parsed_int(unicode.trim(line)) is some(number)
      and if Int.min_value() <= number <= Int.max_value() {
        answer.number == number
      } else {
        answer.number is none
      }
  }

  // Its time runs from before the question was first shown until after that line was read.
  claim before read_line(_) { Clock.monotonic called and Clock.now called }
  claim after read_line(_) returned some(_) { Clock.monotonic called and Clock.now called }
  claim if succeeds and result is some(answer) {
    Clock.monotonic.calls.size > 0
      and Clock.monotonic.calls[0].result is some(start)
      and last Clock.monotonic returned end
      and Clock.now.calls.size > 0
      and Clock.now.calls[0].result is some(start_date)
      and last Clock.now returned end_date
      and answer.took == max(end - start, end_date - start_date)
  }

  asked_at = Clock.monotonic()
  asked_date = Clock.now()
  loop {
    invariant Clock.monotonic.calls.size > 0 and Clock.monotonic.calls[0].result == asked_at
    invariant Clock.now.calls.size > 0 and Clock.now.calls[0].result == asked_date

    line = try read_line("{fact} =")

    // The monotonic clock stops while the computer sleeps, and the date can be set back.
    took = max(Clock.monotonic() - asked_at, Clock.now() - asked_date)
    typed = unicode.trim(line)
    if is_whole_number(typed) { return Answer { number: typed.to_int(), took } }
    if typed.lower_ascii() is "q" | "quit" { return none }
    Console.print("Type a number, or q to stop.")
  }
}

fn is_whole_number(text: Str) -> Bool {
  claim result == (parsed_int(text) is not none and not text.starts_with("+"))

  digits = text.trim_prefix("-")
  not digits.is_empty() and digits.bytes.all(byte => byte.is_digit())
}

// Returns none after Ctrl-C or Ctrl-D, or at the end of the input.
fn read_line(question: Str) -> Text? {
  // Each question gets a new editor, so that the up arrow can't recall an earlier answer.
  var editor = prompt.Input.new("{question} ", [])
  entered = terminal.prompt(screen => with screen_io.ScreenIo = screen {
    editor.read()
  }) catch terminal.NoTerminal { .. } {
    return read_plain_line(question)
  }

  match entered {
    :text(line) => line
    :interrupted | :eof => none
  }
}

fn read_plain_line(question: Str) -> Text? {
  Console.print("{question} ?")
  line = try io.read_stdin_line(system.no_limit)
  line.utf8_lossy()
}

fn feedback(fact: Fact, verdict: Verdict, before: BoxNumber, after: BoxNumber) -> Text {
  place = if after > before {
    "Up to box {after}."
  } else if after < before {
    "Back to box {after}."
  } else {
    "It stays in box {after}."
  }

  match verdict {
    :fast => "Right! {place}"
    :slow => "Right, but a little slow. {place}"
    :wrong => "Not quite: {fact} = {fact.answer()}. {place}"
  }
}

fn summary(verdicts: [Verdict], still_due: Size) -> Text {
  fast = verdicts.count(verdict => verdict is :fast)
  slow = verdicts.count(verdict => verdict is :slow)
  wrong = verdicts.count(verdict => verdict is :wrong)
  ending = if still_due == 0 {
    "All done!"
  } else {
    "{still_due.with_noun("fact")} left for next time."
  }

  "{fast} right and fast, {slow} right but slow, {wrong} missed. {ending}"
}
