// However a policy is damaged, it's either refused with a message or runs without a panic.
import random
import ./fixtures { NoMain, compiled, explanation }
import ./source { File, Problems, Sources }

// This has every part of the language, with spaces between the tokens, and all of it is reached.
const sample = `
  let nets : prefix_set = { 10.0.0.0/8 orlonger , ::/0 length 1 .. 48 , 0.0.0.0/0 }
  let peers : asn_set = { AS1 .. AS5 , AS9 }
  let shape : pattern = / ( peers | . ) + ! AS7 * AS2 ? /
  let tags : community_set = { 1:1 , 1:2 }
  let yes : bool = true and not false
  policy main {
    call f ( preference - 1 , AS1 , 1:1 , destination , path , yes or preference > 1 ) {
      on accept { communities = { } } on reject { path = [ ] } on decline { prepend AS1 , path }
    }
    accept
  }
  policy f ( n : number , a : asn , c : community , d : prefix , p : path , b : bool ) {
    if d not in { nets , d } or p . length >= n or destination . length < -1 { reject }
    else if b and a in p and p matches / a shape / and p overlaps { a , peers } { preference += n }
    else { reject }
    if c in tags and communities != tags and [ a , p ] != p { communities += { c , tags } }
    path -= a
    decline
  }
  `

// Returns whether the text passed the checker.
fn try_out(text: Str) -> Bool {
  policies = compiled(text) catch e {
    match e {
      NoMain(_) => return true
      Problems(problems) => {
        sources = Sources { files: [File { name: "p", text }] }
        expect not problems.all.is_empty()
        for problem in problems.all { expect sources.describe(problem).starts_with("p:") }
        return false
      }
    }
  }

  routes_text = "a 10.0.0.0/9 preference 100 path 1 2\nb 10.0.0.0/9 preference 0 communities 1:1"
  _ = explanation(policies, routes_text, is_brief: false)
  true
}

test "the sample is valid" { expect try_out(sample) }

test "any token can be swapped for any value" {
  set_time_limit(120s)
  words = sample.words().list()
  values =
    "n a c d p b nets peers shape tags communities \{} [] // 9223372036854775807".words().list()
  var passed = 0
  for at in 0..words.size {
    for value in values {
      if try_out((words[..at] + [value] + words[at + 1..]).join(" ")) { passed += 1 }
    }
  }

  expect passed > 100
}

test "tokens can be moved and dropped" (seed: u64) {
  var rng = random.new(seed), words = sample.words().list()
  words[rng.below(words.size)] = words[rng.below(words.size)]
  if rng.below(2) == 0 { _ = words.remove(rng.below(words.size)) }
  _ = try_out(words.join(if rng.below(2) == 0 { " " } else { "\n" }))
}

test "anything can be put anywhere" (position: u16, inserted: Text, is_cut: Bool) {
  at = Int(position) % sample.size
  _ = try_out("{sample[..at]}{inserted}{if is_cut { "" } else { sample[at..] }}")
}
