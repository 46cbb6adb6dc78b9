// Compiles and runs small policies, for other modules' tests.
import ./checker
import ./comparison { Side }
import ./contest { Contest }
import ./evaluator { Evaluation }
import ./report
import ./route_file
import ./source { File, Sources }

pub data NoMain {}

// The outermost policy is `main`.
pub fn compiled_files(take files: List<File>) -> Side {
  program = checker.compile(files)
  policy = program.policies.get("main") else fail NoMain {}
  Side { sources: Sources { files }, program, policy }
}

pub fn compiled(text: Str, file: Str = "p") -> Side { compiled_files([File { name: file, text }]) }

// The policy runs these statements, and then accepts.
pub fn side(statements: Str, file: Str = "p") -> Side {
  compiled("policy main \{ {statements} accept }", file)
}

// The route is written as in a routes file.
pub fn evaluated(policies: Side, route: Str) -> Evaluation {
  evaluator.evaluate(
    policies.program,
    policies.policy,
    route_file.parse(policies.sources.files.size, route)[0],
  )
}

// The routes all go to one destination, and are cited as the file `r`.
pub fn explanation(policies: Side, routes_text: Str, is_brief: Bool) -> Text {
  routes = route_file.parse(policies.sources.files.size, routes_text)
  sources = Sources { files: policies.sources.files + [File { name: "r", text: routes_text }] }
  decided = Contest(policies.program, policies.policy, routes)
  report.explain(sources, routes[0].destination, decided, is_brief)
}
