fn accepted(name: Str, preference: Preference, path_length: Size) -> Entry {
  Entry { is_accepted: true, preference, path_length, med: 0, lowest_med: 0, name }
}

fn won(winner: Size, runner_up: Size, criterion: Criterion) -> Choice {
  Choice { winner, margin: Margin { runner_up, criterion } }
}

test "preference comes first, then path length, then name" {
  expect choose([accepted("a", 100, 1), accepted("b", 101, 9)]) == won(1, 0, :preference)
  expect choose([accepted("a", 100, 2), accepted("b", 100, 1)]) == won(1, 0, :path_length)
  expect choose([accepted("b", 100, 1), accepted("a", 100, 1)]) == won(1, 0, :name)
}

test "a med that isn't its neighbor's lowest counts after path length, and before name" {
  undercut = Entry { ..accepted("a", 100, 1), med: 20, lowest_med: 10 }
  lowest = Entry { ..accepted("b", 100, 1), med: 10, lowest_med: 10 }
  expect choose([undercut, lowest]) == won(1, 0, :med)
  expect choose([lowest, accepted("c", 100, 1), undercut]) == won(0, 1, :name)
}

test "the closest rival decides, wherever it's listed" {
  (best, close, far) = (accepted("a", 200, 1), accepted("b", 200, 2), accepted("c", 100, 1))
  expect choose([far, close, best]) == won(2, 1, :path_length)
  expect choose([close, best, far]) == won(1, 0, :path_length)
  expect choose([best, far, close]) == won(0, 2, :path_length)
}

test "a route that wasn't accepted is neither the winner nor a rival" {
  refused = Entry { ..accepted("a", 999, 0), is_accepted: false }
  expect choose([refused, accepted("b", 0, 9)]) == Choice { winner: 1, margin: none }
  expect choose([refused]) is none
  expect choose([]) is none
}
