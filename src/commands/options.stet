// The command line. The comments on these types and their fields are what `--help` prints.
import cli

// Tries routing policies on candidate routes, and explains which route wins.
pub type Command =
  | check(file: PolicyFiles)     // look for mistakes in policy files
  | run(file: PolicyFiles, Run)  // check them, run them on routes, and explain each winner
  // show what a change does, where each FILE is on both sides
  | compare(file: List<cli.File>, Compare)

pub data Run {
  routes: cli.File,       // the candidate routes
  policy: Text = "main",  // the outermost policy
  brief: Bool,            // leave out each route's steps
}

pub data Compare {
  before: List<cli.File>,  // a policy file from before the change (required)
  after: List<cli.File>,   // a policy file from after the change (required)
  routes: cli.File,        // the candidate routes
  policy: Text = "main",   // the outermost policy on both sides
  brief: Bool,             // print only the totals
} where before.size > 0, "--before is needed", after.size > 0, "--after is needed"

type PolicyFiles = List<cli.File> where it.size > 0

Command is cli.Cli

Run is cli.Cli {
  routes as "-r --routes FILE", policy as "-p --policy NAME", brief as "-b --brief"
}

Compare is cli.Cli {
  before as "--before FILE",
  after as "--after FILE",
  routes as "-r --routes FILE",
  policy as "-p --policy NAME",
  brief as "-b --brief"
}
