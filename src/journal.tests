fn at(line: Size) -> Span { Span { file: 0, line, start: 0, end: 0 } }

test "a rollback undoes the changes since its savepoint, and each names the first that undid it" {
  var journal = Journal(Attributes { preference: 100, path: [1], communities: Set() })
  journal.record(at(1), :preference(110))
  outer = journal.savepoint()
  journal.record(at(2), :path([2, 1]))
  inner = journal.savepoint()
  journal.record(at(3), :preference(120))

  journal.roll_back(inner, at(4))
  expect journal.current == Attributes { preference: 110, path: [2, 1], communities: Set() }

  journal.record(at(5), :communities(Set.of([Community { high: 1, low: 1 }])))
  journal.roll_back(outer, at(6))
  expect journal.current == Attributes { preference: 110, path: [1], communities: Set() }
  expect journal.changes.map(change => change.undone_by?.line) == [none, 6, 4, 6]
  expect journal.kept_changes(:preference).map(change => change.span.line) == [1]
  expect journal.kept_changes(:path).is_empty()
  expect journal.changes[2].before == :preference(110)
}
