// The tests that cover several commands. Each command's own are beside it, in commands/.
import server/scenarios { CommandResult }
import ./compare_examples
import ./example { Example }
import ./language_examples
import ./machine { NamedFile, expect_as_model, result_of }
import ./med_examples
import ./random_cases

fn as_lines(text: Str) -> Text {
  if text.is_empty() { "" } else { "{text}\n" }
}

fn expect_example(example: Example) {
  files: List<NamedFile> = example.files.map(((name, text)) => (name, as_lines(text)))
  expect result_of(example.command, files) == CommandResult {
    exit_code: example.exit_code,
    stdout: as_lines(example.stdout),
    stderr: as_lines(example.stderr),
  }
}

test "the owner's examples of the language come out to the letter" with scenarios {
  expect_example(language_examples.all[each(0..language_examples.all.size)])
}

test "the owner's comparisons come out to the letter" with scenarios {
  expect_example(compare_examples.all[each(0..compare_examples.all.size)])
}

test "the owner's examples of meds come out to the letter" with scenarios {
  expect_example(med_examples.all[each(0..med_examples.all.size)])
}

test "both commands agree with the model on routes that arrive tied" (seed: u64) with scenarios {
  _ = expect_as_model(random_cases.valid(seed, are_tied: true))
  _ = expect_as_model(random_cases.comparison(seed, are_tied: true))
}

test "both commands agree with the model on three hundred fixed ties, which meds often break"
    with scenarios {
  set_time_limit(120s)
  runs = List.filled_by(300, seed => expect_as_model(random_cases.valid(u64(seed), are_tied: true)))
  expect runs.count(text => text.contains(", by med")) >= 20
  expect runs.count(text => text.contains("loses by med") and not text.contains(", by med")) >= 20

  comparisons =
    List.filled_by(300, seed => expect_as_model(random_cases.comparison(u64(seed), are_tied: true)))
  expect comparisons.count(text => text.contains("by med")) >= 20
}
