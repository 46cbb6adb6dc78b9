// The files that a run reads, places in them, and the mistakes found at those places.
import printf

// A piece of a file. `file` is its position in the list of files, and lines count from 1.
pub data Span { file: Size, line: Size, start: Size, end: Size } where start <= end

// The span from the start of this one to the end of a later one.
pub fn Span.through(self, last: Span) -> Span { Span { ..self, end: last.end } }

pub data Problem { span: Span, message: Text }

// Every mistake that a stage found.
pub data Problems { all: List<Problem> }

// A gap is the spaces and comments between two words. `long_gaps` has the end of each by its start.
pub data File { name: Text, text: Text, long_gaps: Map<Size, Size> = Map() }
pub data Sources { files: List<File> }

// An editor may begin a new line at any of these, but the readers only do at LF.
const other_breaks: List<Text> = ["\r", "\u{b}", "\u{c}", "\u{85}", "\u{2028}", "\u{2029}"]

// Fails if a line looks like two, since a comment in the first would hide the second.
pub fn check_line_ends(file: Size, text: Str) {
  var offset = 0, number = 0
  for line in text.split('\n') {
    number += 1
    content = line.trim()
    if other_breaks.filter_map(other => content.bytes.find_bytes(other)).min() is some(at) {
      start = offset + line.size - line.trim_start().size + at
      span = Span { file, line: number, start, end: start }
      fail Problem { span, message: "lines have to end with LF or CR LF" }
    }

    offset += line.size + 1
  }
}

// A set that's written in place can be thousands of lines long, so quotes are cut short.
const max_quote_bytes = 100
const word_ends = ascii_set(" \t\r\n#")

// A gap up to this size is quick enough to read through.
const max_short_gap_bytes = 32

// The same file with its long gaps found, so that quoting it needn't read them for every route.
pub fn File.indexed(take self) -> File {
  var long_gaps = Map<Size, Size>(), end = 0
  while @text[end..].find_in(word_ends) is some(word_size) {
    start = end + word_size
    end = @gap_end(start)
    if end - start > max_short_gap_bytes { long_gaps[start] = end }
  }

  File { ..self, long_gaps }
}

fn File.gap_end(self, start: Size) -> Size {
  if @long_gaps.get(start) is some(end) { return end }
  var rest = @text[start..].trim_start()
  while rest.starts_with("#") { rest = rest[rest.find_or_end('\n')..].trim_start() }
  @text.size - rest.size
}

pub fn Sources.cite(self, span: Span) -> Text {
  "{printf.replace_control_chars(@files[span.file].name)}:{span.line}"
}

// The span's text on one line, without its comments. This is called for every route, so it stops
// reading once it has enough.
pub fn Sources.quote(self, span: Span) -> Text {
  file = @files[span.file]
  var at = span.start, quoted = ""
  while at < span.end {
    if quoted.size > max_quote_bytes { return "{shown(quoted.first_bytes(max_quote_bytes))}..." }
    if not quoted.is_empty() { quoted.add(" ") }
    window = file.text[at..span.end].first_bytes(max_quote_bytes + 1)
    word = window[..window.find_in(word_ends) else window.size]
    quoted.add(word)
    at = file.gap_end(at + word.size)
  }

  shown(quoted)
}

// Says where the problem is, and underlines it in its line.
pub fn Sources.describe(self, problem: Problem) -> Text {
  span = problem.span
  text = @files[span.file].text
  line_start = if text[..span.start].find_last('\n') is some(at) { at + 1 } else { 0 }
  before = text[line_start..span.start].trim_prefix("\u{feff}")
  marked = text[span.start..span.end].cut('\n').0.trim_end()
  lead = before.last_bytes(max_quote_bytes).trim_start()
  rest = text[span.start..].first_bytes(max_quote_bytes).cut('\n').0
  width = max(marked.first_bytes(max_quote_bytes).char_count(), 1)

  "{@cite(span)}:{before.char_count() + 1}: {shown(problem.message)}\n"
    + "    {shown("{lead}{rest}".trim_end())}\n"
    + "    {" ".repeat(lead.char_count())}{"^".repeat(width)}"
}

fn shown(text: Str) -> Text { printf.replace_control_chars(text.replace("\t", " ")) }
