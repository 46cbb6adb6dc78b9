// Each route, or else each problem, with its line.
fn summary(text: Str) -> List<Text> {
  routes = parse(0, text) catch e {
    return e.all.map(p => "{p.span.line} `{text[p.span.start..p.span.end]}` {p.message}")
  }

  routes.map(r => "{r.span.line} {r.name} {r.destination} {r.attributes.text()}")
}

test "routes are read with their lines" {
  text = "\u{feff}# routes\r\n\r\n"
    + "isp-a 10.0.0.0/8 preference 100 path AS1 2 communities 2:1 1:9 2:1 # best\r\n"
    + "\tlocal  2001:DB8::/32  preference 4294967295"
  expect summary(text) == [
    "3 isp-a 10.0.0.0/8 preference 100, path [AS1, AS2], communities \{1:9, 2:1}",
    "4 local 2001:db8::/32 preference 4294967295, path [], communities \{}",
  ]
  expect summary("").is_empty()
}

test "every wrong line is reported, at the word that's wrong" {
  text = """
    é 10.0.0.0/8 preference 1
    a 10.0.0.1/8 preference 1
    a 10.0.0.0/8
    a 10.0.0.0/8 preference 4294967296
    a 10.0.0.0/8 preference 1 path AS4294967296
    a 10.0.0.0/8 preference 1 communities 1:65536
    a 10.0.0.0/8 preference 1 AS1
    a 10.0.0.0 preference 1
    """
  expect summary(text) == [
    "1 `é` expected a name made of letters, digits and _ - . :",
    "2 `10.0.0.1/8` expected a destination such as 192.0.2.0/24, with no host bits set",
    "3 `` expected `preference`",
    "4 `4294967296` expected a preference from 0 to 4294967295",
    "5 `AS4294967296` expected `communities`, or an AS number from 0 to 4294967295",
    "6 `1:65536` expected a community from 0:0 to 65535:65535",
    "7 `AS1` expected `med`, `path`, `communities` or the end of the line",
    "8 `10.0.0.0` expected a destination such as 192.0.2.0/24, with no host bits set",
  ]
}

test "a med may follow the preference, and is otherwise 0" {
  text = """
    a ::/0 preference 1 med 20 path 1 communities 1:1
    b ::/0 preference 1 med 4294967295 communities 1:1
    c ::/0 preference 1 med 0
    med ::/0 preference 1 path 1 # med 5
    """
  expect parse(0, text).map(r => r.med) == [20, 4294967295, 0, 0]
}

test "a med that's out of range, lacks its number or is out of place is a mistake" {
  text = """
    a ::/0 preference 1 med 4294967296
    a ::/0 preference 1 med -1
    a ::/0 preference 1 med
    a ::/0 preference 1 med path 1
    a ::/0 med 1 preference 1
    a ::/0 preference 1 med 1 med 1
    a ::/0 preference 1 path 1 med 1
    a ::/0 preference 1 communities 1:1 med 1
    """
  expect summary(text) == [
    "1 `4294967296` expected a med from 0 to 4294967295",
    "2 `-1` expected a med from 0 to 4294967295",
    "3 `` expected a med from 0 to 4294967295",
    "4 `path` expected a med from 0 to 4294967295",
    "5 `med` expected `preference`",
    "6 `med` expected `path`, `communities` or the end of the line",
    "7 `med` expected `communities`, or an AS number from 0 to 4294967295",
    "8 `med` expected a community from 0:0 to 65535:65535",
  ]
}

test "a misspelled med is told what's expected" {
  expect summary("a 192.0.2.0/24 preference 100 metric 5")
    == ["1 `metric` expected `med`, `path`, `communities` or the end of the line"]
}

test "wherever a stray word is, the keywords that are expected are just those that would do" {
  start = "a ::/0 preference 1 {each("", "med 0", "med 5")} {each("", "path", "path 1")} "
    + each("", "communities", "communities 1:1")
  (keyword, rest) = each(("preference", "1"), ("med", "1"), ("path", "1"), ("communities", "1:1"))
  would_do = not summary("{start} {keyword} {rest}")[0].contains("expected")
  expect summary("{start} stray")[0].contains("`{keyword}`") == would_do
}

test "a name is used once for each destination, however that's spelled" {
  expect summary("a ::/0 preference 1\na 0.0.0.0/0 preference 1\na 0::0/0 preference 2")
    == ["3 `a` line 1 already has a route named a to ::/0"]
}

test "any text is read or refused" (text: Text) { _ = summary("a 10.0.0.0/8 preference {text}") }
