import ../comparison { Side }
import ../fixtures { compiled, compiled_files, evaluated }
import ../source { File }

// A set of the communities from 1:start up to, but not including, 1:end.
fn written(start: Int, end: Int) -> Text {
  "\{{List.filled_by(end - start, at => "1:{start + at}").join(", ")}}"
}

fn with_large_sets(statements: Str) -> Side {
  text = """
    let low: community_set = {written(0, 40)}
    let high: community_set = {written(20, 60)}
    let more: community_set = low + 1:40
    policy main \{ {statements} accept }
    policy f(given: community_set) \{ accept }
    """
  compiled(text)
}

test "a large constant isn't mistaken for one that it was made from" {
  (set, start, end) = each(
    ("\{low}", 0, 40),
    ("more", 0, 41),
    ("low - 1:0", 1, 40),
    ("\{low, communities, high} - 9:9", 0, 60),
    ("more - communities - low", 40, 41),
  )
  policies = with_large_sets("communities = {set} if communities == low \{}")
  ended = evaluated(policies, "r ::/0 preference 1 communities 9:9").journal.current
  expect ended.text().ends_with(" communities {written(start, end)}")
}

test "large sets that are written at the same place in two files aren't mistaken for each other" {
  policies = compiled_files([
    File { name: "p", text: "let a: community_set = {written(10, 40)}" },
    File { name: "p", text: "let b: community_set = {written(30, 60)}" },
    File { name: "p", text: `policy main { communities = a communities -= b accept }` },
  ])
  ended = evaluated(policies, "r ::/0 preference 1").journal.current
  expect ended.text().ends_with(" communities {written(10, 30)}")
}

// One that was missed would give the right answers, but slowly.
test "a set is found wherever it's used" {
  var main = with_large_sets(`
    if not (preference > 0 and 1:1 in {low, communities}) { communities = low }
    else if low overlaps communities {}
    else { call f(low) { on accept { communities -= low } } }
    `).policy
  var count = 0
  each_set(edit main.body, (edit _set) => { count += 1 })
  expect count == 5
}
