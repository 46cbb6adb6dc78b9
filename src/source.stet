// The files that a run reads, places in them, and the mistakes found at those places.
import printf

// A piece of a file. `file` is its position in the list of files, and lines count from 1.
pub data Span { file: Size, line: Size, start: Size, end: Size } where start <= end

// The span from the start of this one to the end of a later one.
pub fn Span.through(self, last: Span) -> Span { Span { ..self, end: last.end } }

pub data Problem { span: Span, message: Text }

// Every mistake that a stage found.
pub data Problems { all: List<Problem> }

pub data File { name: Text, text: Text }
pub data Sources { files: List<File> }

// A set that's written in place can be thousands of lines long, so quotes are cut short.
const max_quote_bytes = 100

pub fn Sources.cite(self, span: Span) -> Text {
  "{printf.replace_control_chars(@files[span.file].name)}:{span.line}"
}

// The span's text on one line, without its comments.
pub fn Sources.quote(self, span: Span) -> Text {
  var rest = @files[span.file].text[span.start..span.end], words = List<Str>(), size = 0
  while size <= max_quote_bytes {
    (line, later_lines) = rest.cut('\n')
    for word in line.cut('#').0.words() {
      if size > max_quote_bytes { return shown("{words.join(" ")} ...") }
      words.push(word)
      size += word.size + 1
    }

    rest = later_lines else return shown(words.join(" "))
  }

  shown("{words.join(" ")} ...")
}

// Says where the problem is, and underlines it in its line.
pub fn Sources.describe(self, problem: Problem) -> Text {
  span = problem.span
  text = @files[span.file].text
  line_start = if text[..span.start].find_last('\n') is some(at) { at + 1 } else { 0 }
  before = text[line_start..span.start].trim_prefix("\u{feff}")
  marked = text[span.start..span.end].cut('\n').0.trim_end()
  lead = before.last_bytes(max_quote_bytes).trim_start()
  rest = text[span.start..].first_bytes(max_quote_bytes).cut('\n').0
  width = max(marked.first_bytes(max_quote_bytes).char_count(), 1)

  "{@cite(span)}:{before.char_count() + 1}: {shown(problem.message)}\n"
    + "    {shown("{lead}{rest}".trim_end())}\n"
    + "    {" ".repeat(lead.char_count())}{"^".repeat(width)}"
}

fn shown(text: Str) -> Text { printf.replace_control_chars(text.replace("\t", " ")) }
