// These tests run the real main on a simulated machine.
import server/scenarios {
  CommandResult, check_all_or_nothing, check_concurrent, read_file, remove_file, run_command,
  write_file,
}

fn with_tool(scene: fn()) { scenarios.run(main, autostart: false, scene) }

// Runs a command that has to succeed with no warning, and returns what it printed.
fn output(arguments: Str) -> Text {
  result = run_command(arguments)
  expect (result.exit_code, result.stderr) == (0, "")
  result.stdout
}

fn given(commands: [Str]) {
  for command in commands { _ = output(command) }
}

fn failure(exit_code: Int, message: Str) -> CommandResult {
  CommandResult { exit_code, stderr: "decisions: {message}\n" }
}

test "new writes a numbered draft" with scenarios {
  with_tool(() => {
    expect output("new 'Use MySQL'") == "Created 0001-use-mysql.md\n"
    given([
      "new 'Use Postgres' --topic storage --replaces 1 --replaces 5.a --clause 'engine=Use it.'",
    ])
    expect read_file("decisions/0002-use-postgres.md") == """
      # Use Postgres

      Topic: storage
      Replaces: 0001, 0005.a

      ## Context

      <!-- Why is this decision needed? -->

      ## Clause: engine

      Use it.

      """
    expect output("list") == "0001  draft  Use MySQL\n0002  draft  Use Postgres\n"
  })
}

test "a deleted record's number isn't used again, and nor is an unregistered file's"
    with scenarios {
  with_tool(() => {
    given(["new A"])
    remove_file("decisions/0001-a.md")
    expect run_command("new A").stdout == "Created 0002-a.md\n"
    write_file("decisions/0009-by-hand.md", "# By hand")
    expect run_command("new C").stdout == "Created 0010-c.md\n"
    write_file("decisions/{Int.max_value()}.md", "")
    expect run_command("new D").stderr.ends_with("decisions: there are no higher numbers left\n")
  })
}

test "a wrong command line, a missing folder and a damaged register exit with 2" with scenarios {
  with_tool(() => {
    for wrong in ["new", "new ' '", "new A --clause 'a b=c'", "new A --replaces x", "frobnicate"] {
      expect run_command(wrong).exit_code == 2
    }

    expect run_command("list") == failure(2, "decisions/: no such file or folder")
    write_file("docs/register.jsonl", "<<<<<<< HEAD\n")
    expect run_command("--dir docs new A") == failure(
      2,
      "register.jsonl, line 1: a merge conflict is left. Keep the lines of both sides, the shared branch's first",
    )
    expect read_file("docs/0001-a.md") is none
  })
}

test "a register with no last newline can be added to" with scenarios {
  with_tool(() => {
    given(["new A"])
    write_file("decisions/register.jsonl", (read_file("decisions/register.jsonl") else "").trim())
    given(["new B"])
    expect output("list") == "0001  draft  A\n0002  draft  B\n"
  })
}

test "whatever fails, a record is created once or not at all" with scenarios {
  with_tool(() => {
    if each(true, false) { given(["new A"]) } else { write_file("decisions/README.md", "") }
    check_all_or_nothing("new B", reads: ["list"])
  })
}

test "two new records at once get different numbers" with scenarios {
  with_tool(() => check_concurrent("new A", "new B", reads: ["list"]))
}
