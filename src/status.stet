// Shows the parent which box each fact is in.
import ./boxes { BoxNumber }
import ./fact_list { FactList }
import ./progress { Progress }

pub fn report(list: FactList, progress: Progress) -> Text {
  var lines = List<Text>()
  for box in 1..=5 {
    names = list.facts.keys().filter(fact => progress.card(fact).box == box).map(fact => "{fact}")
    contents = if names.is_empty() { "empty" } else { names.join(", ") }
    lines.push("Box {box} ({how_often(box)}): {contents}")
  }

  due = list.facts.count(fact => progress.is_due(fact))
  lines.push("Due next session: {due} of {list.facts.size}. Time limit: {list.time_limit}.")
  lines.join("\n")
}

fn how_often(box: BoxNumber) -> Text {
  interval = boxes.sessions_off(box) + 1
  if interval == 1 { "every session" } else { "every {interval} sessions" }
}
