// Helpers for the tests that run the command, inside `main.with_tool`.
import server/scenarios { CommandResult, read_file, run_command, write_file }
import ../update { Update }
import ../version
import ./listings { unpack }

// Writes the files `old`, `new` and any `advice`, and plans with `update` as the output.
pub fn plan_for(
  old_code: Str,
  new_code: Str,
  advised: Str = "",
  options: Str = "",
) -> CommandResult {
  write_file("old", unpack(old_code))
  write_file("new", unpack(new_code))
  if advised.is_empty() { return run_command("plan old new -o update {options}") }
  write_file("advice", unpack(advised))
  run_command("plan old new --advice advice -o update {options}")
}

// Reads back what `plan_for` has saved.
pub fn saved_update() -> Update {
  update.parse(text_of("update"), version.load(text_of("old")), version.load(text_of("new")))
}

fn text_of(file: Str) -> Text { read_file(file) else panic("it was written") }

// For a bad file or option.
pub fn refused(message: Str) -> CommandResult {
  CommandResult { exit_code: 2, stderr: "switchover: {message}\n" }
}

pub const no_update = "switchover: no checkpoint can be used, so there's no update\n"

// This and `unusable` are for listings whose one checkpoint is `p`.
pub fn approved(steps: Str, supplies: Str) -> CommandResult {
  CommandResult { stdout: "p: approved, {steps}\n{supplies}\n1 of 1 checkpoint can be used.\n" }
}

pub fn unusable(reason: Str) -> CommandResult {
  CommandResult {
    exit_code: 1,
    stdout: "p: unusable\n{reason}\n0 of 1 checkpoint can be used.\n",
    stderr: no_update,
  }
}

pub fn has_moved(name: Str) -> Text {
  "  An update of `{name}` has moved across it, and might be repeated or skipped."
}
