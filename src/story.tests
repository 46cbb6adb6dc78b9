import ./fixtures { compiled, evaluated }

fn story_of(text: Str, communities: Str = "") -> Text {
  policies = compiled(text)
  done = evaluated(policies, "r 10.0.0.0/8 preference 100 path 1 2 communities {communities}")
  tell(policies.sources, done).trim_end()
}

test "kept and discarded changes are told apart" {
  text = `
    policy main {
      communities -= 1:1
      call outer
      call inner(5)
      reject
    }
    policy outer {
      call inner(50) {
        on accept { prepend AS9 }
      }
      decline
    }
    policy inner(n: number) {
      preference += n
      accept
    }
    `
  expect story_of(text) == `
    arrives  preference 100, path [AS1, AS2], communities {}
    p:2      [kept] communities -= 1:1: still {}
    p:3      call outer
    p:8        call inner(50)
    p:14         [discarded] preference += n: 100 -> 150, undone by the decline at p:11
    p:15         inner accepts
    p:9        on accept
    p:9        [discarded] prepend AS9: [AS1, AS2] -> [AS9, AS1, AS2], undone by the decline at p:11
    p:11       outer declines
    p:4      call inner(5)
    p:14       [kept] preference += n: 100 -> 105
    p:15       inner accepts
    p:4      so main accepts
    ends     preference 105, path [AS1, AS2], communities {}
    `
}

test "a condition shows the tests that settled it, and the values that they saw" {
  text = `
    let limit: number = 2
    policy main {
      if path.length > limit { reject }
      else if not path matches /AS1 .*/ { reject }
      else if preference == 100  # the usual one
        and 1:1 in communities { reject }
      accept
    }
    `
  expect story_of(text) == `
    arrives  preference 100, path [AS1, AS2], communities {}
    p:3      if path.length > limit: false (path.length is 2; limit is 2)
    p:4      else if not path matches /AS1 .*/: false
    p:4        because path matches /AS1 .*/ is true (path is [AS1, AS2])
    p:5      else if preference == 100 and 1:1 in communities: false
    p:6        because 1:1 in communities is false (communities is {})
    p:7      main accepts
    ends     preference 100, path [AS1, AS2], communities {}
    `
}

test "a change isn't called kept if the evaluation failed" {
  expect story_of(`policy main { preference = 0 preference -= 1 decline }`) == `
    arrives  preference 100, path [AS1, AS2], communities {}
    p:1      [unsettled] preference = 0: 100 -> 0
    `
}

test "members that are commented out aren't quoted" {
  text = `
    policy main {
      if destination in {
        # 192.0.2.0/24,
        # 203.0.113.0/24,
        198.51.100.0/24 } { reject }
      accept
    }
    `
  expect story_of(text) == `
    arrives  preference 100, path [AS1, AS2], communities {}
    p:2      if destination in { 198.51.100.0/24 }: false (destination is 10.0.0.0/8)
    p:6      main accepts
    ends     preference 100, path [AS1, AS2], communities {}
    `
}

// The communities from 1:1 to 1:count.
fn members(count: Size) -> Text { List.filled_by(count, at => "1:{at + 1}").join(", ") }

test "a condition leaves out a sum or a difference of more than 100 communities" {
  text = "let ours: community_set = \{{members(101)}}\n" + `
    policy main { call scrub(1:101) accept }
    policy scrub(keep: community) {
      if communities overlaps ours + keep { }
      if communities overlaps ours - keep { }
      if ours - communities == {} { reject }
      accept
    }
    `
  expect story_of(text, "9:9") == """
    arrives  preference 100, path [AS1, AS2], communities \{9:9}
    p:2      call scrub(1:101)
    p:4        if communities overlaps ours + keep: false (communities is \{9:9})
    p:5        if communities overlaps ours - keep: false (communities is \{9:9}; ours - keep is \{{members(100)}})
    p:6        if ours - communities == \{}: false
    p:7        scrub accepts
    p:2      so main accepts
    ends     preference 100, path [AS1, AS2], communities \{9:9}
    """
}

test "only its size decides whether a sum or a difference is shown, however it's made" {
  (sum, extra) = each(
    ("ours + new", 1),
    ("ours + own", 0),
    ("ours - own", -1),
    ("ours - new", 0),
    ("ours - own + own", 0),
    ("(\{ours, new} - own)", 0),
    ("communities + new", 1),
    ("communities + ours", 0),
    ("more - (more - communities)", 0),
    ("ours + new - \{own, 1:2}", -1),
  )
  size = each(100, 101)
  text = """
    policy main \{ call f(1:1, 9:9) accept }
    policy f(own: community, new: community) \{ if {sum} == \{} or 8:8 in {sum} \{} accept }
    let ours: community_set = \{{members(size - extra)}}
    let more: community_set = \{{members(300)}}
    """
  lines = story_of(text, members(size - extra).replace(",", "")).lines().map(line => "{line}")
  shown = lines.filter(line => line.contains("({sum} is \{"))
  expect shown.size == if size <= 100 { 2 } else { 0 }
  for line in shown { expect line.cut_text(" is \{").1?.count(":") == size }
}

test "plain communities, changes and the route itself are shown whole at any size" {
  text = `policy main { if communities != {} { communities += 1:201 } accept }`
  (was, now) = ("\{{members(200)}}", "\{{members(201)}}")
  expect story_of(text, members(200).replace(",", "")) == """
    arrives  preference 100, path [AS1, AS2], communities {was}
    p:1      if communities != \{}: true (communities is {was})
    p:1      [kept] communities += 1:201: {was} -> {now}
    p:1      main accepts
    ends     preference 100, path [AS1, AS2], communities {now}
    """
}
