// Shows the parent which box each fact is in, and what the next session holds.
import ./boxes { BoxNumber }
import ./fact_list { FactList }
import ./facts { Fact }
import ./pacing
import ./progress { Progress }

pub fn report(list: FactList, progress: Progress) -> Text {
  listed = list.facts.keys()
  boxed = listed.filter(fact => list.session_size is none or progress.has_started(fact))
  var lines = List<Text>()
  for box in 1..=5 {
    contents = names(boxed.filter(fact => progress.card(fact).box == box)) else "empty"
    lines.push("Box {box} ({how_often(box)}): {contents}")
  }

  picks = pacing.picks(list, progress)
  due = "Due next session: {picks.size} of {listed.size}."
  limit = "Time limit: {list.time_limit}."
  if list.session_size is some(size) {
    picked = Set.of(picks)
    waiting = pacing.with_standing(listed, progress, :waiting)
    held_over = pacing.with_standing(listed, progress, :review).count(fact => not picked.has(fact))
    lines.push("Waiting to start: {names(waiting) else "none"}")
    lines.push("Next session: {names(listed.filter(fact => picked.has(fact))) else "none"}")
    lines.push("{due} Held over: {held_over}. {limit} Session size: {size}.")
  } else {
    lines.push("{due} {limit}")
  }

  lines.join("\n")
}

fn names(listed: [Fact]) -> Text? {
  if listed.is_empty() { none } else { listed.map(fact => "{fact}").join(", ") }
}

fn how_often(box: BoxNumber) -> Text {
  interval = boxes.sessions_off(box) + 1
  if interval == 1 { "every session" } else { "every {interval} sessions" }
}
