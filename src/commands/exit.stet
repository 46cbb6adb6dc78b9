// How a command ends: its exit code, and what it says when something is wrong.
import io
import system
import ../source { Problems, Sources }

pub table Exit | code: u8 {
  success      | 0
  mistakes     | 1
  cannot_start | 2
  route_failed | 3
  output_lost  | 4
  changed      | 5
}

// This is all that a command can fail with. The message is the last line that it prints.
pub data Stop { exit: Exit, message: Text }

// Prints the message, and returns the exit code.
pub fn Stop.report(self) -> u8 {
  io.report(@exit.code, "routepick: {system.unquoted_line(@message)}")
}

pub fn cannot_start(message: Str) -> Stop { Stop { exit: :cannot_start, message } }

pub fn route_failed(destinations: Int) -> Stop {
  message = "evaluation failed for {destinations.with_noun("destination", "destinations")}"
  Stop { exit: :route_failed, message }
}

// A problem can only be worded among the files that it was found in, so it's printed while those
// are at hand. The Stop just counts them.
pub fn print_mistakes(sources: Sources, problems: Problems) -> Stop {
  for problem in problems.all { io.print_error(sources.describe(problem)) }
  count_of_mistakes(problems.all.size)
}

// The same for a comparison, given each side's mistakes in words. One in a file that the sides
// share may be on one of them or on both, so each is put under a heading.
pub fn print_mistakes_by_side(before: [Text], after: [Text]) -> Stop {
  (in_before, in_after) = (Set.of(before), Set.of(after))
  var count = 0
  for (heading, found) in [
    ("before and after:", before.filter(each => in_after.has(each))),
    ("before:", before.filter(each => not in_after.has(each))),
    ("after:", after.filter(each => not in_before.has(each))),
  ] {
    if not found.is_empty() { io.print_error(heading) }
    for each in found { io.print_error(each) }
    count += found.size
  }

  count_of_mistakes(count)
}

fn count_of_mistakes(count: Int) -> Stop {
  message = "{count.with_noun("mistake", "mistakes")}, so no route was evaluated"
  Stop { exit: :mistakes, message }
}
