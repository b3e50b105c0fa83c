// What the comparison with the folder finds, and how `restore` mends it.
import server/scenarios {
  CommandResult, check_all_or_nothing, read_file, remove_file, run_command, write_file,
}
import ./branches { merged }
import ./commands { edit_file, given, output, refusal, with_tool }
import ./samples { given_rivals, mysql }

test "an edit to accepted text is caught by every command, and changes nothing in force"
    with scenarios {
  with_tool(() => {
    given_rivals()
    expect output("check") == "The folder matches the register.\n"
    before = output("")
    edit_file("0001-mysql.md", "nightly", "weekly")
    warning = "problem: 0001-mysql.md was edited after it was accepted. Run `decisions restore 1`\n"
    expect run_command("check") == CommandResult {
      exit_code: 1,
      stdout: "{warning}  @@ -14,2 +14,2 @@\n   \n  -Dump it nightly.\n  +Dump it weekly.\nFound 1 problem.\n",
    }

    expect run_command("") == CommandResult { stdout: before, stderr: warning }
    for command in [
      "list", "show 2", "trace 1.engine", "new A", "propose 2", "reject 3", "accept 2",
    ] {
      result = run_command(command)
      expect (result.exit_code, result.stderr) == (0, warning)
    }

    expect run_command("accept 9").stderr.starts_with(warning)
  })
}

test "a checkout that changes line endings isn't an edit, but bytes that aren't text are"
    with scenarios {
  with_tool(() => {
    given_rivals()
    for name in ["0001-mysql.md", "0002-postgres.md", "register.jsonl"] {
      edit_file(name, "\n", "\r\n")
    }

    given(["check"])
    write_file("decisions/0001-mysql.md", [0xff])
    expect run_command("check").exit_code == 1
  })
}

test "check finds missing files, duplicate numbers and unregistered files" with scenarios {
  with_tool(() => {
    given_rivals()
    given(["reject 3"])
    for name in ["0001-mysql.md", "0003-sqlite.md"] { remove_file("decisions/{name}") }
    for name in ["0002-x.md", "0003-x.md", "0004-x.md", "0004-y.md", "0005-x.md", "README.md"] {
      write_file("decisions/{name}", "# X")
    }

    expect run_command("check") == CommandResult {
      exit_code: 1,
      stdout: """
        problem: 0001-mysql.md is missing. Put it back, or run `decisions restore 1`
        problem: 0002-x.md has the number of 0002-postgres.md. Run `decisions renumber 0002-x.md`
        problem: 0003-x.md has the number of 0003-sqlite.md. Run `decisions renumber 0003-x.md`
        problem: 0004-x.md shares its number with another new file. Run `decisions renumber` on one
        problem: 0004-y.md shares its number with another new file. Run `decisions renumber` on one
        problem: 0005-x.md isn't in the register. Run `decisions add`
        Found 6 problems.

        """,
    }
  })
}

test "the advice for a missing draft is to discard it" with scenarios {
  with_tool(() => {
    given(["new A"])
    remove_file("decisions/0001-a.md")
    expect run_command("check").stdout
      == "problem: 0001-a.md is missing. Put it back, or run `decisions discard 1`\nFound 1 problem.\n"
    given(["discard 1", "check"])
  })
}

test "a file that's renamed by hand is missing and a duplicate, and stays in force" with scenarios {
  with_tool(() => {
    given(["new A --clause a=A", "propose 1", "accept 1"])
    before = output("")
    write_file("decisions/0001-b.md", read_file("decisions/0001-a.md") else "")
    remove_file("decisions/0001-a.md")
    expect run_command("") == CommandResult {
      stdout: before,
      stderr: """
        problem: 0001-a.md is missing. Put it back, or run `decisions restore 1`
        problem: 0001-b.md has the number of 0001-a.md. Run `decisions renumber 0001-b.md`

        """,
    }
  })
}

test "a proposal that needs another review is noted, and passes the check" with scenarios {
  with_tool(() => {
    given_rivals()
    edit_file("0003-sqlite.md", "Use SQLite.", "Use files.")
    expect output("check")
      == "note: 0003 was edited after it was proposed. Propose it again\nThe folder matches the register.\n"
    expect run_command("accept 2 --on 2020-02-01").stderr
      == "note: 0003 is sent back for review, since 0001.engine was replaced by 0002 on 2020-02-01\n"
  })
}

test "restore brings back the accepted text, and loses no edit" with scenarios {
  with_tool(() => {
    given_rivals()
    accepted = read_file("decisions/0001-mysql.md")
    expect output("restore 1") == "0001-mysql.md matches the register already.\n"
    remove_file("decisions/0001-mysql.md")
    expect output("restore 1") == "Restored 0001-mysql.md\n"
    write_file("decisions/0001-mysql.md", "first edit")
    expect output("restore 1")
      == "Restored 0001-mysql.md, and kept the edit as 0001-mysql.md.edited\n"
    expect read_file("decisions/0001-mysql.md") == accepted

    write_file("decisions/0001-mysql.md", "second edit")
    expect run_command("restore 1").stderr.ends_with("0001-mysql.md.edited: it already exists\n")
    expect read_file("decisions/0001-mysql.md.edited") == "first edit"
    expect read_file("decisions/0001-mysql.md") == "second edit"

    _ = run_command("new A")
    expect refusal("restore 4") == "the register has no text for 0004-a.md"
  })
}

test "whatever fails, restore keeps the edit and can be run again" with scenarios {
  with_tool(() => {
    given(["new A --clause a=A", "propose 1", "accept 1"])
    write_file("decisions/0001-a.md", "edit")
    check_all_or_nothing("restore 1", reads: ["show 1"])
  })
}

test "a lost step is listed after the files' problems, and doesn't stop a restore" with scenarios {
  with_tool(() => {
    base = mysql()
    first = base.after(["new 'Use Redis' --clause cache=Redis.", "propose 2"])
    trunk = base.after(["new 'Use Postgres' --clause db=Postgres."])
    updated = merged(base, trunk, first)
    later = updated.after(["accept 3 --on 2025-02-01"]).lines_after(updated.register())
    shared = merged(base, trunk.after(["new 'Keep logs'"]), first)
    write_file("decisions/register.jsonl", shared.register() + later)
    edit_file("0001-use-mysql.md", "Nightly.", "Weekly.")
    remove_file("decisions/0003-keep-logs.md")
    expect run_command("check") == CommandResult {
      exit_code: 1,
      stdout: [
        "problem: 0001-use-mysql.md was edited after it was accepted. Run `decisions restore 1`\n",
        "  @@ -14,2 +14,2 @@\n   \n  -Nightly.\n  +Weekly.\n",
        "problem: 0003-keep-logs.md is missing. Put it back, or run `decisions discard 3`\n",
        "problem: 0004-use-redis.md was accepted from 2025-02-01 in parallel work, which doesn't count: the number 0003 doesn't belong to 0003-use-redis.md. Redo it, or run `decisions dismiss 4`\n",
        "Found 3 problems.\n",
      ].join(""),
    }

    restored = run_command("restore 1")
    expect (restored.exit_code, restored.stdout)
      == (0, "Restored 0001-use-mysql.md, and kept the edit as 0001-use-mysql.md.edited\n")
  })
}
