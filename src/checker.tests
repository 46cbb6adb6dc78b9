fn mistakes(text: Str) -> List<Text> {
  _ = compile([File { name: "", text }]) catch e {
    return e.all.map(problem => "{problem.span.line} {problem.message}")
  }

  []
}

test "declarations can come in any order, and in any file" {
  first = File {
    name: "a",
    text: `policy main { call f(all) decline } let all: asn_set = {few, AS2}`,
  }

  second = File { name: "b", text: `let few: asn_set = {AS1} policy f(set: asn_set) { accept }` }
  expect compile([first, second]).policies.keys() == ["main", "f"]
}

test "type errors are caught wherever they are" {
  text = `
    policy main {
      if false { preference = AS1 }
      else if 1 { accept }
      else { communities += AS1 }
      call f(1) { on reject { prepend 1:1 } }
      accept
      path = {}
    }
    policy f(tag: community) { accept }
    policy unused { preference = tag accept }
    let unused: number = true
    `
  expect mistakes(text) == [
    "2 `preference` has to be a number, but this is an asn",
    "3 a condition has to be a bool, but this is a number",
    "4 `+` can't be used on a community_set and an asn",
    "5 `tag` of `f` has to be a community, but this is a number",
    "5 a community can't be part of a path",
    "7 `path` has to be a path, but this is a community_set",
    "10 there's no constant or parameter named `tag`",
    "11 `unused` has to be a number, but this is a bool",
  ]
}

test "a set's wrong member is the one that's blamed, even if it's the first" {
  text = `
    let bogons: prefix_set = {
      64500:1,
      10.0.0.0/8,
      192.168.0.0/16,
    }
    `
  expect mistakes(text) == ["2 a community can't be part of a prefix_set"]
}

// Members of each type of set, and every kind of place that needs one, where % is the set.
const set_types: List<(Text, List<Text>, List<Text>)> = [
  (
    "an asn_set",
    ["AS1", "AS2..AS3", `{{}, AS4}`],
    [
      "let s: asn_set = %",
      `policy p { call p2(%) accept } policy p2(s: asn_set) { accept }`,
      `policy p { path -= % accept }`,
      `policy p { if path overlaps % {} accept }`,
      "let s: pattern = /. %/",
      "let s: pattern = /!%/",
    ],
  ),
  (
    "a community_set",
    ["1:1", `{1:2} + 1:3`, `{{}, 1:4}`],
    [
      `policy p { communities = % accept }`,
      `policy p { communities += % accept }`,
      `policy p { if % overlaps communities {} accept }`,
    ],
  ),
  (
    "a prefix_set",
    ["::/0", "10.0.0.0/8 orlonger", `{{}, ::/1}`],
    [`let s: prefix_set = {{}, %}`, `policy p { if destination in % {} accept }`],
  ),
]

// A position among a type's members, or else 3 for `{}`.
type MemberChoice = Int where 0 <= it < 4
type MemberChoices = List<MemberChoice> where 1 <= it.size <= 4

// Each member has a line of its own, from line 2.
fn set_text(members: [Text]) -> Text { "\{\n{members.join(",\n")}}" }

test "a member of the wrong type is blamed alone, wherever it is" (
  choices: MemberChoices,
  spot: u8,
) {
  for (noun, members, places) in set_types {
    var lines: List<Text> = choices.map(choice => members.get(choice) else "\{}")
    lines.insert(Int(spot) % lines.size, members[0])
    for (other, strangers, _) in set_types {
      if other == noun { continue }
      for at in 0..=lines.size {
        set = set_text(lines[..at] + [strangers[choices[0] % 3]] + lines[at..])
        for place in places {
          found = mistakes(place.replace("%", set))
          expect found is [only] and only.starts_with("{at + 2} ") and only.ends_with(noun)
        }
      }
    }
  }
}

test "a set isn't blamed for a mistake that hides its type" (choices: MemberChoices) {
  for (_, members, _) in set_types {
    set = set_text(choices.map(choice => members.get(choice) else "\{}"))
    for statement in ["if nothing in {set} \{}", "call nothing({set})"] {
      found = mistakes("policy p \{ {statement} accept }")
      expect found is [only] and only.ends_with("named `nothing`")
    }
  }
}

test "circular calls are caught wherever they are" {
  text = `
    policy main { accept }
    policy a { if false { call b } accept }
    policy b { call main { on reject { call c } } accept }
    policy c { accept call a }
    policy d { if true { accept } else { call d } accept }
    `
  expect mistakes(text) == ["2 circular call: a -> b -> c -> a", "5 circular call: d -> d"]
}

test "two ways to the same policy aren't a circle" {
  expect mistakes(
    `policy a { call b call c accept } policy b { call c accept } policy c { accept }`
  ).is_empty()
}

test "constants are constant" {
  expect mistakes(`let a: asn_set = {b} let b: asn_set = {AS1, a}`)
    == ["1 circular definition: a -> b -> a"]
  expect mistakes("let a: number = preference")
    == ["1 a constant can't depend on the route's preference"]
  expect mistakes("let a: number = AS1 let b: number = a + 1")
    == ["1 `a` has to be a number, but this is an asn"]
}

test "a constant may use a later one in any part of its value, but never itself" {
  use = each("not b", "true == b", "b == true", "true and b", "b or false")
  expect mistakes("let a: bool = {use} let b: bool = true").is_empty()
  expect mistakes("let a: bool = {use} let b: bool = a") == ["1 circular definition: a -> b -> a"]
}

test "a name means one thing" {
  text = `
    let a: number = 1
    let a: bool = true
    policy p(a: asn, b: asn, b: asn) { accept }
    policy p(b: asn) { preference = a accept }
    `
  expect mistakes(text) == [
    "2 there's already a constant or parameter named `a`",
    "3 there's already a constant or parameter named `a`",
    "3 there's already a constant or parameter named `b`",
    "4 there's already a policy named `p`",
  ]
}

test "a call has to fit a policy" {
  expect mistakes("policy p(n: number) \{ accept }\npolicy q \{ call p\ncall r(x) accept }") == [
    "2 `p` takes 1 argument, not 0",
    "3 there's no policy named `r`",
    "3 there's no constant or parameter named `x`",
  ]
}

test "every way through a policy ends in a verdict" {
  open = each(
    "",
    `if true { accept }`,
    `if true { accept } else if true {} else { reject }`,
    "call f",
    `call f { on accept {} on decline { reject } }`,
  )
  expect mistakes("policy f \{ accept } policy p \{ {open} }")
    == ["1 `p` can reach its end without `accept`, `reject` or `decline`"]

  closed = each(`if true { accept } else { decline }`, `call f { on decline { reject } }`)
  expect mistakes("policy f \{ accept } policy p \{ {closed} }").is_empty()
}
