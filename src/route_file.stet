// Reads the candidate routes, which are written one to a line:
//
//     NAME DESTINATION preference NUMBER [med NUMBER] [path ASN...] [communities COMMUNITY...]
import addr
import ./route { Asn, Attributes, Community, Route, parse_community, parse_prefix, parse_u32 }
import ./source { Problem, Problems, Span }

const blanks = ascii_set(" \t\r")

const name_characters =
  ascii_set_where(c => c is 'a'..='z' | 'A'..='Z' | '0'..='9' | '_' | '-' | '.' | ':')

// A line that's being read. `span` is that of the word that's next, which is empty at the end.
type Line { text: Str, offset: Size, span: Span }

fn Line.new(text: Str, start: Span) -> Line {
  var line = Line { text, offset: start.start, span: start }
  line.advance()
  line
}

fn Line.word(self) -> Str { @text[@span.start - @offset..@span.end - @offset] }

fn Line.advance(edit self) {
  start = @text.skip(@span.end - @offset, blanks)
  size = @text[start..].find_in(blanks) else (@text.size - start)
  @span = Span { ..@span, start: @offset + start, end: @offset + start + size }
}

fn Line.eat(edit self, keyword: Str) -> Bool {
  if @word() != keyword { return false }
  @advance()
  true
}

// Reads the next word with `parse`, and fails if that refuses it.
fn Line.read<T: Owned>(edit self, what: Str, parse: fn(Str) -> T?) -> T {
  value = parse(@word()) else fail @expected(what)
  @advance()
  value
}

fn Line.expected(self, what: Str) -> Problem { Problem { span: @span, message: "expected {what}" } }

fn parse_name(word: Str) -> Text? {
  if word.skip(0, name_characters) == word.size { word } else { none }
}

fn Line.read_route(edit self) -> Route {
  span = @span
  name = @read("a name made of letters, digits and _ - . :", parse_name)
  destination = @read("a destination such as 192.0.2.0/24, with no host bits set", parse_prefix)
  if not @eat("preference") { fail @expected("`preference`") }
  preference = @read("a preference from 0 to 4294967295", parse_u32)
  has_med = @eat("med")
  med = if has_med { @read("a med from 0 to 4294967295", parse_u32) } else { 0 }

  var path = List<Asn>(), communities = Set<Community>()
  if @eat("path") {
    while @word() is not "" | "communities" {
      path.push(
        @read(
          "`communities`, or an AS number from 0 to 4294967295",
          word => parse_u32(word.trim_prefix("AS")),
        )
      )
    }
  }

  if @eat("communities") {
    while @word() != "" {
      communities.add(@read("a community from 0:0 to 65535:65535", parse_community))
    }
  }

  if @word() != "" {
    fail @expected(
      "{if has_med { "" } else { "`med`, " }}`path`, `communities` or the end of the line"
    )
  }

  Route { name, destination, med, attributes: Attributes { preference, path, communities }, span }
}

spec fn are_told_apart(routes: [Route]) -> Bool {
  every j in 0..routes.size {
    every i in 0..j {
      routes[i].destination != routes[j].destination or routes[i].name != routes[j].name
    }
  }
}

// Fails with a problem for each line that's wrong, or with one if the lines can't be told apart.
pub fn parse(file: Size, text: Str) -> List<Route> {
  // The last tie-breaker never ties.
  claim if succeeds { are_told_apart(result) }

  source.check_line_ends(file, text) catch problem { fail Problems { all: [problem] } }
  var routes = List<Route>(), problems = List<Problem>()
  var first_lines = Map<(addr.Net, Text), Size>()
  content = text.trim_prefix("\u{feff}")
  var offset = text.size - content.size, number = 0
  for whole_line in content.split('\n') {
    invariant every _, first in first_lines { first <= number }
    invariant every each in routes { first_lines.has((each.destination, each.name)) }
    invariant if problems.is_empty() { are_told_apart(routes) }

    number += 1
    var line = Line(whole_line.cut('#').0, Span { file, line: number, start: offset, end: offset })
    offset += whole_line.size + 1
    if line.word() == "" { continue }

    found = line.read_route() catch problem {
      problems.push(problem)
      continue
    }

    // The name is the last tie-breaker, so it has to tell a destination's routes apart.
    first_line = first_lines.get_or_insert((found.destination, found.name), number)
    if first_line != number {
      message = "line {first_line} already has a route named {found.name} to {found.destination}"
      problems.push(Problem { span: found.span, message })
    }

    routes.push(found)
  }

  if not problems.is_empty() { fail Problems { all: problems } }
  routes
}
