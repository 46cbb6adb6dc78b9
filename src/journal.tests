fn at(line: Size) -> Span { Span { file: 0, line, start: 0, end: 0 } }

fn kept_lines(journal: Journal, attribute: Attribute) -> List<Int> {
  var lines = List<Int>()
  journal.each_kept_change(attribute, change => lines.push(change.span.line))
  lines
}

test "a rollback undoes the changes since its savepoint, and each names the first that undid it" {
  var journal = Journal(Attributes { preference: 100, path: [1], communities: Set() })
  journal.record(at(1), :preference(110))
  outer = journal.savepoint()
  journal.record(at(2), :path([2, 1]))
  inner = journal.savepoint()
  journal.record(at(3), :preference(120))

  journal.roll_back(inner, at(4))
  expect journal.current == Attributes { preference: 110, path: [2, 1], communities: Set() }

  journal.record(at(5), :communities(Set.of([Community { high: 1, low: 1 }])))
  journal.roll_back(outer, at(6))
  expect journal.current == Attributes { preference: 110, path: [1], communities: Set() }
  expect journal.changes.map(change => change.undone_by?.line) == [none, 6, 4, 6]
  expect kept_lines(journal, :preference) == [1]
  expect kept_lines(journal, :path).is_empty()
  expect journal.changes[2].before == :preference(110)
}
