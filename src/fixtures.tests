// Small comparisons for other modules' tests.
import ./checker
import ./comparison { Version }
import ./source { File, Sources }

// The policy runs these statements, and then accepts.
pub fn version(statements: Str, file: Str = "p") -> Version {
  sources = Sources { files: [File { name: file, text: "policy main \{ {statements} accept }" }] }
  program = checker.compile(sources.files)
  Version { sources, program, policy: program.policies.get("main") else panic("no main") }
}
