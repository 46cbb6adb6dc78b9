// `routepick check`, which only looks for mistakes in policy files.
import cli
import ../evaluator
import ../source { Sources }
import ./common
import ./exit { Exit }

pub fn check(files: [cli.File]) -> Exit {
  // It never evaluates a route.
  claim never uses evaluator.evaluate

  _ = common.compile(Sources { files: files.map(common.read) })
  common.print(add => add("No mistakes were found.\n"))
  :success
}
