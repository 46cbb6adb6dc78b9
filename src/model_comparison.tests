// What the model expects of a comparison, to the letter.
import server/scenarios { CommandResult }
import ./model_report { Contender, has_failed, knock_out }
import ./model_values { attribute_text }

// Both sides have the same routes, in the order of the file.
pub data Destination { prefix: Text, before: List<Contender>, after: List<Contender> }

const attributes: List<Text> = ["preference", "path", "communities"]

fn accepted(side: [Contender]) -> List<Contender> {
  side.filter(each => each.run.verdict == "accept")
}

fn winner(side: [Contender]) -> Contender? {
  if has_failed(side) or accepted(side).is_empty() { none } else { knock_out(accepted(side)) }
}

fn differences(was: Contender, now: Contender) -> List<Text> {
  attributes.filter(
    name => attribute_text(was.run.route, name) != attribute_text(now.run.route, name)
  )
}

fn Destination.kind(self) -> Text {
  (was, now) = (winner(@before), winner(@after))
  if has_failed(@before + @after) { return "unknown" }
  if was is not none and now is none { return "lost" }
  if was is none and now is not none { return "gained" }
  if was?.name != now?.name { return "moved" }
  if was is some(a) and now is some(b) and not differences(a, b).is_empty() { return "altered" }
  if accepted(@before).map(each => each.name) != accepted(@after).map(each => each.name) {
    return "backups"
  }

  "unchanged"
}

fn summary(side: [Contender]) -> Text {
  if has_failed(side) { return "no winner can be named" }
  best = winner(side) else return "no route was accepted"
  if accepted(side).size == 1 { return "{best.name} wins alone" }
  rival = model_report.runner_up(accepted(side))
  reason = model_report.comparison(accepted(side), rival)
  "{best.name} wins over {rival.name} {reason}"
}

fn verdict(route: Contender) -> Text {
  "{route.run.verdict.trim_suffix("e")}ed ({route.run.place})"
}

fn ending(route: Contender, attribute: Str) -> Text {
  kept = route.run.lines.filter(line => {
    line.change is some(change) and change.target == attribute and change.undone_at is none
  })

  places = if kept.is_empty() { route.place } else { kept.map(line => line.place).join(", ") }
  "{attribute_text(route.run.route, attribute)} ({places})"
}

fn Destination.explanation(self) -> Text {
  var text = "{@prefix}: {@kind()}\n  before: {summary(@before)}\n  after: {summary(@after)}\n"
  for at, was in @before {
    now = @after[at]
    if was.run.verdict != now.run.verdict or has_failed([was, now]) {
      text.add("  {was.name} verdict: {verdict(was)}, now {verdict(now)}\n")
    }

    if accepted([was, now]).size < 2 { continue }
    for name in differences(was, now) {
      text.add("  {was.name} {name}: {ending(was, name)}, now {ending(now, name)}\n")
    }
  }

  "{text}\n"
}

fn totals(all: [Destination]) -> Text {
  var text = "total {all.size}"
  for kind in "unknown lost gained moved altered backups unchanged".words() {
    text.add(", {kind} {all.count(each => each.kind() == kind)}")
  }

  moves = all
    .filter(each => each.kind() == "moved")
    .filter_map(each => ((try winner(each.before)).name, (try winner(each.after)).name))
  for count in reverse 1..moves.size + 1 {
    for pair in Set.of(moves).keys().sorted() {
      if moves.count(each => each == pair) != count { continue }
      text.add("\nmoved from {pair.0} to {pair.1}: {count}")
    }
  }

  "{text}\n"
}

pub fn expected(all: [Destination], is_brief: Bool) -> CommandResult {
  changed = all.filter(each => each.kind() != "unchanged")
  details = if is_brief { "" } else { changed.map(each => each.explanation()).join("") }
  stdout = details + totals(all)
  failures = all.count(each => each.kind() == "unknown")
  if failures > 0 {
    return CommandResult { exit_code: 3, stdout, stderr: model_report.failure_message(failures) }
  }

  CommandResult { exit_code: if changed.is_empty() { 0 } else { 5 }, stdout }
}
