// The jobs that several commands have. Each turns what goes wrong into a Stop.
import cli
import io
import ../checker { Program }
import ../source { File, Sources }
import ../syntax { Policy }
import ./exit { Stop }

pub fn read(file: cli.File) -> File {
  text = io.read_text(file.path()) catch e { fail exit.cannot_start("{e}") }
  File { name: file.text(), text }
}

pub fn compile(sources: Sources) -> Program {
  claim if succeeds { checker.compile returned _ }

  checker.compile(sources.files) catch problems { fail exit.print_mistakes(sources, problems) }
}

pub fn outermost(program: Program, name: Str) -> read Policy {
  from program

  policy = program.policies.get(name) else fail exit.cannot_start(
    "there's no policy named `{name}` (choose the outermost one with --policy)"
  )

  if not policy.parameters.is_empty() {
    fail exit.cannot_start("`{name}` has parameters, so it can't be the outermost policy")
  }

  policy
}

pub fn print(fill: fn(fn([u8]) fails io.Error) fails io.Error) {
  io.with_stdout(fill) catch e {
    fail Stop { exit: :output_lost, message: "the output is incomplete: {e}" }
  }
}
