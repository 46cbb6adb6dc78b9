// A run of the command that the owner gave, with its exact result.

// Each file has its name and its text. That and the output leave out their last line break.
pub data Example {
  command: Text,
  files: List<(Text, Text)>,
  exit_code: u8,
  stdout: Text = "",
  stderr: Text = "",
}
