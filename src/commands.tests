// Helpers for the tests that run the real main on a simulated machine.
import server/scenarios { CommandResult, read_file, run_command, write_file }
import ./main

pub fn with_tool(scene: fn()) { scenarios.run(main.main, autostart: false, scene) }

// Runs a command that has to succeed with no warning, and returns what it printed.
pub fn output(arguments: Str) -> Text {
  result = run_command(arguments)
  expect (result.exit_code, result.stderr) == (0, "")
  result.stdout
}

pub fn given(commands: [Str]) {
  for command in commands { _ = output(command) }
}

pub fn failure(exit_code: Int, message: Str) -> CommandResult {
  CommandResult { exit_code, stderr: "decisions: {message}\n" }
}

// The last line of what a refused command printed, which follows any warnings.
pub fn refusal(arguments: Str) -> Text {
  saved = read_file("decisions/register.jsonl")
  result = run_command(arguments)
  expect (result.exit_code, result.stdout) == (1, "")
  expect read_file("decisions/register.jsonl") == saved
  (result.stderr.lines().last() else "").trim_prefix("decisions: ")
}

// A command that's allowed may add to the register, and one that's refused leaves it alone.
pub fn expect_allowed(command: Str, is_allowed: Bool) {
  before = saved_register()
  expect run_command(command).exit_code == if is_allowed { 0 } else { 1 }
  expect if is_allowed { saved_register().starts_with(before) } else { saved_register() == before }
}

pub fn saved_register() -> Text { read_file("decisions/register.jsonl") else "" }

pub fn edit_file(name: Str, from: Str, to: Str) {
  text = read_file("decisions/{name}") else panic("no such file")
  expect text.contains(from)
  write_file("decisions/{name}", text.replace(from, to))
}

// What `show` lists, without the dates.
pub fn history(number: Int) -> List<Text> {
  lines = run_command("show {number}").stdout.cut_text("History\n").1 else panic("no history")
  lines.lines().map(line => copy line.cut_text("  ").1?.cut_text("  ").1 else panic("no date"))
}
