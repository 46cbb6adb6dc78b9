// The explanation that the model expects for a destination, to the letter.
import ./model { Run }
import ./model_values { Variables, attribute_text }
import ./random_terms { Datum }

pub data Contender { name: Text, place: Text, med: Int, arrived: Variables, run: Run }

const criteria: List<Text> = ["preference", "path length", "med", "name"]

// A preference, or a path's length.
fn measure(datum: Datum) -> Int {
  if datum is :items(path) { path.size } else { model_values.number(datum) }
}

fn measure_of(route: Variables, name: Str) -> Int {
  measure(route.get(name) else panic("a route has it"))
}

fn Contender.preference(self) -> Int { measure_of(@run.route, "preference") }
fn Contender.length(self) -> Int { measure_of(@run.route, "path") }

// It's -1 if the route arrived with an empty path.
fn Contender.neighbor(self) -> Int {
  if @arrived.get("path") is some(:items([first, ..])) { first } else { -1 }
}

// The routes that are left after one comparison.
fn survivors(left: [Contender], criterion: Str) -> List<Contender> {
  left.filter(a => left.all(b => match criterion {
    "preference" => a.preference() >= b.preference()
    "path length" => a.length() <= b.length()
    "med" => a.neighbor() != b.neighbor() or a.med <= b.med
    else => a.name <= b.name
  }))
}

// Knocks routes out a comparison at a time, and returns the one that's left.
pub fn knock_out(all: [Contender]) -> Contender {
  var left = copy all
  for criterion in criteria { left = survivors(left, criterion) }
  [only] = left else panic("the names differ")
  only
}

// The comparison that knocks a route out, and the routes that were left until then.
fn downfall(all: [Contender], loser: Contender) -> (Text, List<Contender>) {
  var left = copy all
  for criterion in criteria {
    next = survivors(left, criterion)
    if not next.any(each => each.name == loser.name) { return (criterion, left) }
    left = next
  }

  panic("it doesn't win")
}

// The best of the rivals that were the last to be knocked out.
pub fn runner_up(all: [Contender]) -> Contender {
  var left = copy all
  for criterion in criteria {
    next = survivors(left, criterion)
    if next is [winner] {
      return knock_out(left.filter(each => each.name != winner.name))
    }

    left = next
  }

  panic("the names differ")
}

pub fn comparison(all: [Contender], loser: Contender) -> Text {
  winner = knock_out(all)
  (criterion, left) = downfall(all, loser)
  "by {criterion}: " + match criterion {
    "preference" => "{winner.preference()} is higher than {loser.preference()}"
    "path length" => "{winner.length()} is shorter than {loser.length()}"
    "med" => {
      lowest = knock_out(left.filter(each => each.neighbor() == loser.neighbor()))
      "{lowest.med} is lower than {loser.med}"
    }
    else => "{winner.name} sorts before {loser.name}"
  }
}

fn Contender.history(self, title: Str, target: Str) -> Text {
  kept = @run.lines.filter_map(line => {
    change = try line.change
    if change.target != target or change.undone_at is not none { return none }
    " -> {measure(change.after)} ({line.place})"
  })

  "    {title} of {@name}: {measure_of(@arrived, target)} ({@place}){kept.join("")}\n"
}

fn why(accepted: [Contender]) -> Text {
  if accepted.size == 1 { return "  It's the only route that was accepted.\n" }
  (winner, rival) = (knock_out(accepted), runner_up(accepted))
  criterion = downfall(accepted, rival).0
  tie = match criterion {
    "preference" => ""
    "path length" => " Both have preference {rival.preference()}."
    else => " Both have preference {rival.preference()} and path length {rival.length()}."
  }

  text = "  Decided against the runner-up, {rival.name}, {comparison(accepted, rival)}.{tie}\n"
    + winner.history("preference", "preference")
    + rival.history("preference", "preference")
  if criterion == "preference" { return text }
  lengths = winner.history("path length", "path") + rival.history("path length", "path")
  if criterion != "med" { return text + lengths }
  meds = [winner, rival].map(each => "    med of {each.name}: {each.med} ({each.place})\n")
  text + lengths + meds.join("")
}

fn Contender.standing(self, accepted: [Contender], winner: Contender?) -> Text {
  if @run.verdict == "fail" { return "failed at {@run.place}: {@run.message}" }
  if @run.verdict == "reject" { return "was rejected at {@run.place}" }
  if @run.verdict == "decline" { return "was declined at {@run.place}, and so isn't accepted" }
  best = winner else return "was accepted at {@run.place}"
  if best.name == @name { return "was accepted at {@run.place}, and wins" }
  "was accepted at {@run.place}, but loses {comparison(accepted, self)}"
}

fn attributes_text(route: Variables) -> Text {
  ["preference", "path", "communities"]
    .map(name => "{name} {attribute_text(route, name)}")
    .join(", ")
}

fn Contender.story(self) -> Text {
  var rows: List<(Text, Text)> = [("arrives", attributes_text(@arrived))]
  for line in @run.lines {
    text = match line.change {
      none => line.text
      some(change) if change.undone_at is some(place) =>
        "[discarded] {line.text}, undone by the decline at {place}"
      some(_) if @run.verdict == "fail" => "[unsettled] {line.text}"
      some(_) => "[kept] {line.text}"
    }

    rows.push((line.place, "  ".repeat(line.depth) + text))
  }

  if @run.verdict != "fail" { rows.push(("ends", attributes_text(@run.route))) }
  width = rows.map(row => row.0.size).max() else 0
  rows.map(((place, text)) => "    {place.pad_end(width)}  {text}\n").join("")
}

pub fn has_failed(contenders: [Contender]) -> Bool {
  contenders.any(each => each.run.verdict == "fail")
}

pub fn failure_message(failures: Int) -> Text {
  "routepick: evaluation failed for {failures} destination{if failures > 1 { "s" } else { "" }}\n"
}

pub fn explanation(destination: Str, contenders: [Contender], is_brief: Bool) -> Text {
  accepted = contenders.filter(each => each.run.verdict == "accept")
  winner: Contender? = if has_failed(contenders) or accepted.is_empty() {
    none
  } else {
    knock_out(accepted)
  }

  var text: Text = match winner {
    some(best) => "{destination}: {best.name} wins\n{why(accepted)}"
    none if has_failed(contenders) =>
      "{destination}: no winner can be named, because a route's evaluation failed\n"
    none => "{destination}: no route was accepted\n"
  }

  for each in contenders {
    headline = "  {each.name} ({each.place}) {each.standing(accepted, winner)}\n"
    text.add(if is_brief { headline } else { "\n{headline}{each.story()}" })
  }

  text
}
