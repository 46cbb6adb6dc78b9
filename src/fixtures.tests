// Small comparisons for other modules' tests.
import ./checker
import ./comparison { Side }
import ./source { File, Sources }

// The policy runs these statements, and then accepts.
pub fn side(statements: Str, file: Str = "p") -> Side {
  sources = Sources { files: [File { name: file, text: "policy main \{ {statements} accept }" }] }
  program = checker.compile(sources.files)
  Side { sources, program, policy: program.policies.get("main") else panic("no main") }
}
