// routepick check FILE...
// routepick run FILE... --routes FILE [--policy NAME] [--brief]
// routepick compare [FILE...] --before FILE --after FILE --routes FILE [--policy NAME] [--brief]
//
// Only the modules in commands/ read files or print results.
import cli
import ./commands/check
import ./commands/compare
import ./commands/options { Command }
import ./commands/run

fn main() -> u8 {
  // If the last `--routes` simply won, a change to the others' routes would go unseen.
  command = cli.read<Command>("routepick", reject_repeats: true) catch e { return cli.report(e) }

  ending = match command {
    :check(files) => check.check(files)
    :run(files, options) => run.run(files, options)
    :compare(files, options) => compare.compare(files, options)
  } catch stop {
    return stop.report()
  }

  ending.code
}
