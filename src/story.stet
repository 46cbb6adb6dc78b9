// Tells what happened to one route, a step to a line, each with its place in the source.
import unicode
import ./conditions { Operand, Reason }
import ./evaluator { Evaluation, Step }
import ./journal { Change, Rewrite }
import ./route
import ./source { Sources, Span }

// A condition doesn't list a sum or a difference of communities that has more members than this.
const max_listed = 100

type Line { span: Span, depth: Size, text: Text }

pub fn tell(sources: Sources, evaluation: Evaluation) -> Text {
  var lines = List<Line>()
  for step in evaluation.trace { lines.append(step_lines(sources, evaluation, step)) }

  var rows: List<List<Text>> = [["arrives", evaluation.journal.original.text()]]
  for line in lines {
    rows.push([sources.cite(line.span), "{"  ".repeat(line.depth)}{line.text}"])
  }

  if evaluation.outcome is :ended(_) { rows.push(["ends", evaluation.journal.current.text()]) }
  unicode.format_table(rows, [])
}

fn step_lines(sources: Sources, evaluation: Evaluation, step: Step) -> List<Line> {
  Step { depth, span, event } = step
  text = match event {
    :tested(condition, holds, reasons) =>
      return test_lines(sources, step, condition, holds, reasons)
    :changed(at) => change_text(sources, evaluation, evaluation.journal.changes[at])
    :called | :handled => sources.quote(span)
    :decided(policy, verdict) => "{policy} {verdict.present}"
    :passed_on(policy, verdict) => "so {policy} {verdict.present}"
  }

  [Line { span, depth, text }]
}

fn test_lines(
  sources: Sources,
  step: Step,
  condition: Span,
  holds: Bool,
  reasons: [Reason],
) -> List<Line> {
  answer = "{sources.quote(step.span)}: {holds}"

  // A condition that's a single test, with nothing around it, needn't be repeated.
  if reasons is [only] and only.span == condition {
    return [
      Line { span: step.span, depth: step.depth, text: answer + operands_text(sources, only) },
    ]
  }

  var lines: List<Line> = [Line { span: step.span, depth: step.depth, text: answer }]
  for reason in reasons {
    text = "because {sources.quote(reason.span)} is {reason.holds}{operands_text(sources, reason)}"
    lines.push(Line { span: reason.span, depth: step.depth + 1, text })
  }

  lines
}

// The values that were compared, apart from those that are written out in the test.
fn operands_text(sources: Sources, reason: Reason) -> Text {
  facts = reason.operands.filter_map(operand => {
    if is_too_large(operand) { return none }
    (written, found) = (sources.quote(operand.span), try operand.value.text())
    if written == found { none } else { "{written} is {found}" }
  })

  if facts.is_empty() { "" } else { " ({facts.join("; ")})" }
}

fn is_too_large(operand: Operand) -> Bool {
  operand.is_sum and operand.value is :community_set(set) and set.has_more_than(max_listed)
}

fn change_text(sources: Sources, evaluation: Evaluation, change: Change) -> Text {
  (before, after) = (rewrite_text(change.before), rewrite_text(change.after))
  effect = if before == after { "still {after}" } else { "{before} -> {after}" }
  what = "{sources.quote(change.span)}: {effect}"
  match (change.undone_by, evaluation.outcome) {
    (some(cause), _) => "[discarded] {what}, undone by the decline at {sources.cite(cause)}"
    (none, :ended(_)) => "[kept] {what}"
    // A decline might still have come.
    (none, :failed(_)) => "[unsettled] {what}"
  }
}

pub fn rewrite_text(rewrite: Rewrite) -> Text {
  match rewrite {
    :preference(preference) => "{preference}"
    :path(path) => route.path_text(path)
    :communities(communities) => route.communities_text(communities)
  }
}
