// These tests run the real main on a simulated machine.
import time
import server/scenarios {
  CommandResult, check_all_or_nothing, check_concurrent, read_file, remove_file, run_command,
  write_file,
}
import ./branches { commit }
import ./commands { edit_file, failure, given, output, refusal, with_tool }
import ./samples { given_rivals }

test "new writes a numbered draft" with scenarios {
  with_tool(() => {
    expect output("new 'Use MySQL'") == "Created 0001-use-mysql.md\n"
    given([
      "new 'Use Postgres' --topic storage --replaces 1 --replaces 5.a --clause 'engine=Use it.'",
    ])
    expect read_file("decisions/0002-use-postgres.md") == """
      # Use Postgres

      Topic: storage
      Replaces: 0001, 0005.a

      ## Context

      <!-- Why is this decision needed? -->

      ## Clause: engine

      Use it.

      """
    expect output("list") == "0001  draft  Use MySQL\n0002  draft  Use Postgres\n"
  })
}

test "case doesn't matter in a label, wherever it's typed" with scenarios {
  with_tool(() => {
    given(["new A --clause Engine=Old", "new B --replaces 1.ENGINE --clause B=New"])
    given(["propose 1", "accept 1 --on 2020-01-01", "propose 2", "accept 2 --on 2020-01-02"])
    expect output("trace 1.eNgine")
      == "0001.engine (replaced by 0002 on 2020-01-02)\n    Old\n0002.b (in force since 2020-01-02)\n    New\n"

    given(["new C --clause a=One --clause A=Two"])
    expect refusal("propose 3") == "0003-c.md: line 13: the label a is used twice"
    expect run_command("new D --clause 'A B=c'")
      == failure(2, "--clause needs a label of letters, digits, - and _ (see --help)")
  })
}

test "a deleted record's number isn't used again, and nor is an unregistered file's"
    with scenarios {
  with_tool(() => {
    given(["new A"])
    remove_file("decisions/0001-a.md")
    expect run_command("new A").stdout == "Created 0002-a.md\n"
    write_file("decisions/0009-by-hand.md", "# By hand")
    expect run_command("new C").stdout == "Created 0010-c.md\n"
    write_file("decisions/{Int.max_value()}.md", "")
    expect run_command("new D").stderr.ends_with("decisions: there are no higher numbers left\n")
  })
}

test "a dated note doesn't use up the numbers as far as its year" with scenarios {
  with_tool(() => {
    write_file("decisions/{each("2026-03-01_notes.md", "2026-03-01 Standup.md")}", "# Notes")
    expect run_command("new A") == CommandResult { stdout: "Created 0001-a.md\n" }
  })
}

test "a folder with a record's name is ignored, and left alone" with scenarios {
  with_tool(() => {
    notes = "decisions/{each("0005-assets.md", "0001-assets.md", "2026.md")}/notes.txt"
    write_file(notes, "Notes.")
    given(["new A --clause a=A", "propose 1", "accept 1", "", "list", "show 1", "add", "check"])
    expect output("new B") == "Created 0002-b.md\n"

    // It's not the draft's file, even if it has that name.
    remove_file("decisions/0002-b.md")
    write_file("decisions/0002-b.md/notes.txt", "Notes.")
    expect run_command("check").stdout.starts_with("problem: 0002-b.md is missing.")
    given(["discard 2", "check"])
    for path in [notes, "decisions/0002-b.md/notes.txt"] { expect read_file(path) == "Notes." }
  })
}

test "a registered file is a record, even if its name looks like a date" with scenarios {
  with_tool(() => {
    write_file(
      "decisions/register.jsonl",
      `{"entry":{"date":"2026-01-01","number":1024,"file":"1024-10-20x-faster.md","action":{"type":"created"}},"checksum":"28846af0d1c18094"}`,
    )
    write_file("decisions/1024-10-20x-faster.md", "# Faster\n## Clause: a\nA")
    given(["check", "propose 1024"])
    expect output("new '10-20x faster'") == "Created 1025-decision-10-20x-faster.md\n"
  })
}

test "a wrong command line, a missing folder and a damaged register exit with 2" with scenarios {
  with_tool(() => {
    for wrong in ["new", "new ' '", "new A --clause 'a b=c'", "new A --replaces x", "frobnicate"] {
      expect run_command(wrong).exit_code == 2
    }

    expect run_command("list") == failure(2, "decisions/: no such file or folder")
    write_file("docs/register.jsonl", "<<<<<<< HEAD\n")
    expect run_command("--dir docs new A") == failure(
      2,
      "register.jsonl, line 1: a merge conflict is left. Run `decisions merge --shared ours` if HEAD is the shared branch, or `--shared theirs` if the lower side is",
    )
    expect read_file("docs/0001-a.md") is none
  })
}

test "no command runs on a damaged register" with scenarios {
  with_tool(() => {
    given_rivals()
    write_file("decisions/0002-x.md", "# X")
    remove_file("decisions/0001-mysql.md")
    edit_file("register.jsonl", "nightly", "weekly")
    damaged = read_file("decisions/register.jsonl")
    for command in [
      "",
      "list",
      "show 1",
      "trace 1.engine",
      "check",
      "new A",
      "add",
      "propose 3",
      "accept 3",
      "reject 3",
      "discard 3",
      "renumber 0002-x.md",
      "restore 1",
      "dismiss 1",
      "merge --shared ours",
    ] {
      expect run_command(command)
        == failure(2, "register.jsonl, line 2: it was changed after it was saved")
    }

    expect read_file("decisions/register.jsonl") == damaged
    expect ["0001-mysql.md", "0004-a.md", "0004-x.md"].all(
      name => read_file("decisions/{name}") is none
    )
  })
}

test "a register with no last newline can be added to" with scenarios {
  with_tool(() => {
    given(["new A"])
    write_file("decisions/register.jsonl", (read_file("decisions/register.jsonl") else "").trim())
    given(["new B"])
    expect output("list") == "0001  draft  A\n0002  draft  B\n"
  })
}

test "whatever fails, a record is created once or not at all" with scenarios {
  with_tool(() => {
    if each(true, false) { given(["new A"]) } else { write_file("decisions/README.md", "") }
    check_all_or_nothing("new B", reads: ["list"])
  })
}

test "a new that was cut short is finished by the next, whatever its line endings" with scenarios {
  with_tool(() => {
    command = "new A --clause 'a=One{each("\n", "\r\n")}Two'"
    given([command])
    remove_file("decisions/register.jsonl")
    expect output(command) == "Created 0001-a.md\n"
  })
}

test "two new records at once get different numbers" with scenarios {
  with_tool(() => check_concurrent("new A", "new B", reads: ["list"]))
}

test "a proposal whose target was replaced meanwhile is sent back, and can be proposed again"
    with scenarios {
  with_tool(() => {
    given_rivals()
    expect run_command("accept 2 --on 2020-02-01").stdout
      == "Accepted 0002 from 2020-02-01: Postgres\n  0002 replaces 0001.engine\n"
    expect run_command("list").stdout
      == "0001  partly replaced  MySQL\n0002  accepted         Postgres\n0003  sent back        SQLite\n"
    expect refusal("accept 3")
      == "0003 is sent back for review, since 0001.engine was replaced by 0002 on 2020-02-01. Revise it and propose it again"

    edit_file("0003-sqlite.md", "Use SQLite.", "Replaces: 2.engine\nUse SQLite.")
    expect output("propose 3")
      == "Proposed 0003: SQLite\n  0003 would replace 0001.backups (MySQL)\n  0003.engine would replace 0002.engine (Postgres)\n"
    given(["accept 3"])
    expect output("list")
      == "0001  replaced  MySQL\n0002  replaced  Postgres\n0003  accepted  SQLite\n"
  })
}

test "a target is listed with the title that it was accepted with" with scenarios {
  with_tool(() => {
    given_rivals()
    edit_file("0001-mysql.md", "# MySQL", "# Edited")
    expect run_command("propose 3").stdout
      == "Proposed 0003: SQLite\n  0003 would replace 0001.engine (MySQL)\n  0003 would replace 0001.backups (MySQL)\n"
  })
}

test "accept takes only the text that was proposed, on a day that makes sense" with scenarios {
  with_tool(() => {
    given_rivals()
    expect refusal("accept 2 --on 9999-01-01") == "9999-01-01 is in the future"
    expect refusal("accept 2 --on 2020-01-09")
      == "it can't replace 0001.engine before that was accepted, on 2020-01-10"
    edit_file("0002-postgres.md", "Use Postgres.", "Use Oracle.")
    expect refusal("accept 2") == "0002 isn't the text that was proposed. Propose it again"
    remove_file("decisions/0002-postgres.md")
    expect refusal("accept 2") == "0002-postgres.md is missing"
  })
}

test "an unfinished draft can't be proposed or accepted, and a decision is final" with scenarios {
  with_tool(() => {
    given(["new A"])
    expect refusal("propose 1") == "0001-a.md: line 9: the clause rule has no text"
    expect refusal("accept 1") == "0001 hasn't been proposed"
    expect output("reject 1 --reason 'Not needed'") == "Rejected 0001\n"
    for command in ["propose", "accept", "reject"] {
      expect refusal("{command} 1") == "0001 has been decided, and that's final"
      expect refusal("{command} 2") == "there's no record 0002 in the register"
    }
  })
}

test "a target that markup would hide is refused, and not proposed as prose" with scenarios {
  with_tool(() => {
    given_rivals()
    line = each("1. Replaces: 1", "**Replaces:** ADR-0001")
    edit_file("0003-sqlite.md", "Replaces: 0001", line)
    expect refusal("propose 3")
      == "0003-sqlite.md: line 4: write \"Replaces:\" at the start of its line, with no markup"
  })
}

test "a wrapped line or a list's detail isn't taken for a field" with scenarios {
  with_tool(() => {
    given(["new 'Use MySQL' --clause engine=MySQL.", "propose 1", "accept 1", "new 'Send orders'"])
    (text, message) = each(
      (
        "Every order goes to a single Kafka\ntopic: orders, kept for a week.",
        "write \"Topic:\" directly below its heading, or rewrap this line if it's part of a sentence",
      ),
      (
        "- Use Mongo\n  Replaces: 1",
        "a field can't be indented under a list item. Move it out of the list, or reword it",
      ),
    )
    write_file("decisions/0002-send-orders.md", "# Send orders\n\n## Clause: events\n{text}\n")
    expect refusal("propose 2") == "0002-send-orders.md: line 5: {message}"
  })
}

test "neither a comment in front matter nor a clause's heading is the title" with scenarios {
  with_tool(() => {
    given(["new 'Use MySQL' --clause engine=MySQL.", "propose 1", "accept 1", "new A", "new B"])
    write_file(
      "decisions/0002-a.md",
      "---\n# These are optional metadata elements.\nstatus: proposed\n---\n\n# Use Postgres\n\n## Clause: engine\nReplaces: 1.engine\nOrders are kept in Postgres.\n",
    )
    write_file(
      "decisions/0003-b.md",
      "Use SQLite\n==========\n\n# Clause: engine\nReplaces: 1.engine\nOrders are kept in SQLite.\n\n# Clause: snapshots\nTake one every hour.\n",
    )
    expect output("list")
      == "0001  accepted  Use MySQL\n0002  draft     Use Postgres\n0003  draft     0003-b.md\n"
    expect output("propose 2")
      == "Proposed 0002: Use Postgres\n  0002.engine would replace 0001.engine (Use MySQL)\n"
    expect refusal("propose 3")
      == "0003-b.md: line 4: it needs a title, as in \"# Use Postgres\", and a \"Clause:\" heading isn't one"
  })
}

test "a record that says Supersedes is refused, and not proposed as prose" with scenarios {
  with_tool(() => {
    for (name, title, line) in [
      ("0100-a.md", "Use Postgres", "Supersedes: 1"),
      ("0200-b.md", "Move to Postgres", "Supersedes [1. Use MySQL](0001-use-mysql.md)"),
      ("0201-c.md", "One server", "Replaces 3 servers with one."),
    ] {
      write_file(
        "decisions/{name}",
        "# {title}\nTopic: storage\n\n{line}\n\n## Clause: engine\nOrders are kept in Postgres.\n",
      )
    }

    expect output("add")
      == "Added 0100-a.md as a draft\nAdded 0200-b.md as a draft\nAdded 0201-c.md as a draft\n"
    advice = "this replaces nothing. Write a line such as \"Replaces: 3, 5.backups\", or reword it"
    expect refusal("propose 100") == "0100-a.md: line 4: {advice}"
    expect refusal("propose 200") == "0200-b.md: line 4: {advice}"
    expect output("propose 201") == "Proposed 0201: One server\n"
  })
}

test "a proposal that an earlier build saved with Supersedes in it stands" with scenarios {
  with_tool(() => {
    lines = [
      `{"entry":{"date":"2027-01-06","number":2,"file":"2.md","action":{"type":"created"}},"checksum":"2e16b44f4d057cb9"}`,
      `{"entry":{"date":"2027-01-06","number":2,"file":"2.md","action":{"type":"proposed","title":"B","text":"# B\nSupersedes: 1\n## Clause: a\nB\n","digest":"1938eee64c545d45de8f43d0f971e23d706aba5b100bc36354021ce42e83df1c","clauses":{"a":{"topic":"general","text":"B"}},"replaces":{}}},"checksum":"92148b354666bf2e"}`,
    ]
    write_file("decisions/register.jsonl", lines.join("\n"))
    write_file("decisions/2.md", "# B\nSupersedes: 1\n## Clause: a\nB\n")
    given(["check", "accept 2 --on 2020-01-01", "check"])
    expect output("in-force --on 2020-01-01")
      == "In force on 2020-01-01\n\ngeneral\n  0002.a (since 2020-01-01)\n    B\n"
  })
}

test "nothing is decided by a number that two files have" with scenarios {
  with_tool(() => {
    given_rivals()
    write_file("decisions/0002-other.md", "# Other")
    for command in ["propose 2", "accept 2", "reject 2"] {
      expect refusal(command) == "0002 could mean 0002-postgres.md or 0002-other.md"
    }

    write_file("decisions/1-other.md", "# Other")
    for command in ["propose 3", "accept 3"] {
      expect refusal(command) == "0001 could mean 0001-mysql.md or 1-other.md"
    }
  })
}

test "whatever fails, an acceptance is saved whole or not at all" with scenarios {
  with_tool(() => {
    given_rivals()
    check_all_or_nothing("accept 3", reads: ["list"])
  })
}

test "rival decisions at once act as if one came after the other" with scenarios {
  with_tool(() => {
    given_rivals()
    check_concurrent("accept 2", each("accept 3", "reject 2", "propose 3", "list"), reads: ["list"])
  })
}

test "the clauses in force on a day are printed by topic" with scenarios {
  with_tool(() => {
    given_rivals()
    given(["reject 3", "new Logs --topic Operations --clause 'logs=Keep them.\n\n\tAll of them.'"])
    edit_file(
      "0004-logs.md",
      "## Context",
      "## Clause: disks\nTopic: STORAGE\nMirror them.\n## Context",
    )
    given(["propose 4", "accept 4 --on 2020-01-20", "accept 2 --on 2020-02-01"])

    expect output("in-force --on 2020-01-09") == "Nothing is in force on 2020-01-09.\n"
    expect output("in-force --on 2020-01-31") == """
      In force on 2020-01-31

      Operations
        0004.logs (since 2020-01-20)
          Keep them.

              All of them.

      storage
        0001.engine (since 2020-01-10)
          Use MySQL.
        0001.backups (since 2020-01-10)
          Dump it nightly.
        0004.disks (since 2020-01-20)
          Mirror them.

      """
    expect output("in-force --on 2020-02-01 --topic Storage") == """
      In force on 2020-02-01

      storage
        0001.backups (since 2020-01-10)
          Dump it nightly.
        0002.engine (since 2020-02-01)
          Use Postgres.
        0004.disks (since 2020-01-20)
          Mirror them.

      """
    expect output("in-force --on 9999-12-31 --topic cats")
      == "Nothing about cats is in force on 9999-12-31.\n"
    expect output("") == output("in-force") and output("").contains("Use Postgres.")
  })
}

test "a record can't send escapes to the terminal" with scenarios {
  with_tool(() => {
    given(["new 'A\u{1b}[2J' --topic '\u{1b}[2J' --clause 'a=\u{1b}[2J'"])
    for command in ["propose 1", "accept 1", "list", ""] {
      expect output(command).contains("\u{fffd}[2J")
    }
  })
}

test "show prints what became of a record" with scenarios {
  with_tool(() => {
    given_rivals()
    given(["reject 3 --reason 'Too small'"])
    expect output("show 2")
      .contains("0002 would replace 0001.engine\n\nClauses\n  0002.engine (storage, not in force)")
    given(["accept 2 --on 2020-02-01"])
    date = time.date(Clock.now())
    expect output("show 1") == """
      0001: MySQL
      Status: partly replaced
      File: 0001-mysql.md

      Clauses
        0001.engine (storage, replaced by 0002 on 2020-02-01)
          Use MySQL.
        0001.backups (storage, in force since 2020-01-10)
          Dump it nightly.

      History
        {date}  created
        {date}  proposed
        {date}  accepted from 2020-01-10

      """
    expect output("show 2").contains("Targets\n  0002 replaces 0001.engine\n")
    expect output("show 3").ends_with("  {date}  rejected: Too small\n")
    expect refusal("show 4") == "there's no record 0004 in the register"
  })
}

test "trace follows a clause to what's in force, and prints each clause once" with scenarios {
  with_tool(() => {
    given(["new A --clause a=A", "new B --replaces 1 --clause b=B --clause c=C"])
    given(["new C --clause d=D --clause 'e=Replaces: 2\nE'"])
    for number in 1..=3 {
      given(["propose {number}", "accept {number} --on 202{number}-01-01"])
    }

    expect output("trace 1.a") == """
      0001.a (replaced by 0002 on 2022-01-01)
          A
      0002.b (replaced by 0003.e on 2023-01-01)
          B
      0002.c (replaced by 0003.e on 2023-01-01)
          C
      0003.e (in force since 2023-01-01)
          E

      """
    expect refusal("trace 1.z") == "there's no clause 0001.z"
    expect run_command("trace 1").exit_code == 2
  })
}

test "an edit to accepted text is caught by every command, and changes nothing in force"
    with scenarios {
  with_tool(() => {
    given_rivals()
    expect output("check") == "The folder matches the register.\n"
    before = output("")
    edit_file("0001-mysql.md", "nightly", "weekly")
    warning = "problem: 0001-mysql.md was edited after it was accepted. Run `decisions restore 1`\n"
    expect run_command("check") == CommandResult {
      exit_code: 1,
      stdout: "{warning}  @@ -14,2 +14,2 @@\n   \n  -Dump it nightly.\n  +Dump it weekly.\nFound 1 problem.\n",
    }

    expect run_command("") == CommandResult { stdout: before, stderr: warning }
    for command in [
      "list", "show 2", "trace 1.engine", "new A", "propose 2", "reject 3", "accept 2",
    ] {
      result = run_command(command)
      expect (result.exit_code, result.stderr) == (0, warning)
    }

    expect run_command("accept 9").stderr.starts_with(warning)
  })
}

test "a checkout that changes line endings isn't an edit, but bytes that aren't text are"
    with scenarios {
  with_tool(() => {
    given_rivals()
    for name in ["0001-mysql.md", "0002-postgres.md", "register.jsonl"] {
      edit_file(name, "\n", "\r\n")
    }

    given(["check"])
    write_file("decisions/0001-mysql.md", [0xff])
    expect run_command("check").exit_code == 1
  })
}

test "check finds missing files, duplicate numbers and unregistered files" with scenarios {
  with_tool(() => {
    given_rivals()
    given(["reject 3"])
    for name in ["0001-mysql.md", "0003-sqlite.md"] { remove_file("decisions/{name}") }
    for name in ["0002-x.md", "0003-x.md", "0004-x.md", "0004-y.md", "0005-x.md", "README.md"] {
      write_file("decisions/{name}", "# X")
    }

    expect run_command("check") == CommandResult {
      exit_code: 1,
      stdout: """
        problem: 0001-mysql.md is missing. Put it back, or run `decisions restore 1`
        problem: 0002-x.md has the number of 0002-postgres.md. Run `decisions renumber 0002-x.md`
        problem: 0003-x.md has the number of 0003-sqlite.md. Run `decisions renumber 0003-x.md`
        problem: 0004-x.md shares its number with another new file. Run `decisions renumber` on one
        problem: 0004-y.md shares its number with another new file. Run `decisions renumber` on one
        problem: 0005-x.md isn't in the register. Run `decisions add`
        Found 6 problems.

        """,
    }
  })
}

test "the advice for a missing draft is to discard it" with scenarios {
  with_tool(() => {
    given(["new A"])
    remove_file("decisions/0001-a.md")
    expect run_command("check").stdout
      == "problem: 0001-a.md is missing. Put it back, or run `decisions discard 1`\nFound 1 problem.\n"
    given(["discard 1", "check"])
  })
}

test "a file that's renamed by hand is missing and a duplicate, and stays in force" with scenarios {
  with_tool(() => {
    given(["new A --clause a=A", "propose 1", "accept 1"])
    before = output("")
    write_file("decisions/0001-b.md", read_file("decisions/0001-a.md") else "")
    remove_file("decisions/0001-a.md")
    expect run_command("") == CommandResult {
      stdout: before,
      stderr: """
        problem: 0001-a.md is missing. Put it back, or run `decisions restore 1`
        problem: 0001-b.md has the number of 0001-a.md. Run `decisions renumber 0001-b.md`

        """,
    }
  })
}

test "a proposal that needs another review is noted, and passes the check" with scenarios {
  with_tool(() => {
    given_rivals()
    edit_file("0003-sqlite.md", "Use SQLite.", "Use files.")
    expect output("check")
      == "note: 0003 was edited after it was proposed. Propose it again\nThe folder matches the register.\n"
    expect run_command("accept 2 --on 2020-02-01").stderr
      == "note: 0003 is sent back for review, since 0001.engine was replaced by 0002 on 2020-02-01\n"
  })
}

test "add registers hand-written files, whose numbers are then never used again" with scenarios {
  with_tool(() => {
    for name in ["10-b.md", "9-a.md"] { write_file("decisions/{name}", "# X\n## Clause: a\nA") }
    expect output("add") == "Added 9-a.md as a draft\nAdded 10-b.md as a draft\n"
    expect output("add") == "There's nothing to add.\n"
    remove_file("decisions/10-b.md")
    given(["reject 10", "propose 9"])
    expect output("new C") == "Created 0011-c.md\n"
  })
}

fn jump_advice(file: Str) -> Text {
  "{file} would make the numbers jump by more than 100. Move it away or, if it really is a record, run `decisions add --allow-gap`"
}

test "a stray file doesn't use up the numbers" with scenarios {
  with_tool(() => {
    given(["new A"])
    stray = each("2026-roadmap.md", "20260301-notes.md")
    for name in [stray, "0001-x.md", "0002-y.md"] { write_file("decisions/{name}", "# X") }
    for command in ["new Next", "renumber 0001-x.md", "add"] {
      expect refusal(command) == jump_advice(stray)
    }

    checked = run_command("check")
    expect checked.exit_code == 1
    expect checked.stdout.ends_with("problem: {jump_advice(stray)}\nFound 3 problems.\n")

    remove_file("decisions/{stray}")
    expect run_command("new Next").stdout == "Created 0003-next.md\n"
    expect read_file("decisions/0001-x.md") == "# X"
  })
}

test "add --allow-gap registers a file that's too far ahead" with scenarios {
  with_tool(() => {
    write_file("decisions/2026-roadmap.md", "# Roadmap\n")
    for command in ["new Next", "add"] { expect refusal(command) == jump_advice("2026-roadmap.md") }
    expect output("add --allow-gap") == "Added 2026-roadmap.md as a draft\n"
    expect output("new Next") == "Created 2027-next.md\n"
    write_file("decisions/1000-between.md", "# X")
    given(["add", "check"])
  })
}

test "add counts the files that it has just taken" with scenarios {
  with_tool(() => {
    for number in 1..=300 { write_file("decisions/{number}.md", "# X") }
    write_file("decisions/401.md", "# X")
    expect refusal("add") == jump_advice("401.md")
    write_file("decisions/400.md", "# X")
    expect output("add").lines().size == 302
  })
}

test "a run that's finished later can't jump either" with scenarios {
  with_tool(() => {
    given(["new A"])
    write_file("decisions/0102-a.md", read_file("decisions/0001-a.md") else "")
    expect refusal(each("new A", "renumber 1-a.md")) == jump_advice("0102-a.md")
  })
}

test "if two stray files share a number, which add passes over, both are named" with scenarios {
  with_tool(() => {
    for name in ["2026-a.md", "2026-b.md"] { write_file("decisions/{name}", "# X") }
    expect refusal(each("new A", "renumber 2026-a.md"))
      == "{jump_advice("2026-a.md")}. Either way, first move 2026-b.md away, since it has the same number"
  })
}

test "whatever fails, add registers all of the files or none" with scenarios {
  with_tool(() => {
    given(["new A"])
    for name in ["2-b.md", "3-c.md"] { write_file("decisions/{name}", "# X") }
    check_all_or_nothing("add", reads: ["list"])
  })
}

test "renumber moves a duplicate, and nothing else" with scenarios {
  with_tool(() => {
    given(["new A"])
    for name in ["0001-x.md", "0002-y.md", "0002-z.md"] { write_file("decisions/{name}", name) }
    expect run_command("add").stdout == "There's nothing to add.\n"
    expect run_command("renumber decisions/0001-x.md").stdout
      == "0001-x.md is now the draft 0003-x.md\nWhere another record means this one by 0001, write 0003.\n"
    expect run_command("renumber 0002-y.md").exit_code == 0
    expect refusal("renumber 0002-z.md") == "0002-z.md has a number of its own. Run `decisions add`"
    expect refusal("renumber 0001-a.md") == "0001 belongs to 0001-a.md, and stays with it"
    expect refusal("renumber 0001-x.md") == "0001-x.md isn't in the folder"
    expect refusal("renumber README.md") == "README.md isn't the name of a record"
    given(["add", "check"])
    expect read_file("decisions/0003-x.md") == "0001-x.md"
    expect read_file("decisions/0004-y.md") == "0002-y.md"
  })
}

test "a mistyped renumber doesn't register another file" with scenarios {
  with_tool(() => {
    write_file("decisions/0005-x.md", "# X\n")
    expect refusal("renumber 0009-x.md") == "0009-x.md isn't in the folder"
  })
}

type Holder = nobody | file | record | deleted_record

test "renumber finishes a run that was cut short just where there could have been one"
    with scenarios {
  with_tool(() => {
    holder = each(Holder.all)
    if holder is not :nobody { write_file("decisions/0005-other.md", "# Other") }
    if holder is :record | :deleted_record { given(["add"]) }
    if holder is :deleted_record { remove_file("decisions/0005-other.md") }

    number = each(4, 5, 6)
    write_file("decisions/000{number}-x.md", "# X")
    if holder is not :nobody and number > 5 {
      expect run_command("renumber 5-x.md").stdout.starts_with("5-x.md is now the draft 0006-x.md")
    } else {
      expect refusal("renumber 5-x.md") == "5-x.md isn't in the folder"
    }
  })
}

test "whatever fails, a duplicate is renumbered once or not at all" with scenarios {
  with_tool(() => {
    given(["new A"])
    write_file("decisions/0001-x.md", "# X")
    check_all_or_nothing("renumber 0001-x.md", reads: ["list"])
  })
}

test "renumber and new at once get different numbers" with scenarios {
  with_tool(() => {
    given(["new A"])
    write_file("decisions/0001-x.md", "# X")
    check_concurrent("renumber 0001-x.md", each("new B", "add", "check"), reads: ["list", "check"])
  })
}

test "restore brings back the accepted text, and loses no edit" with scenarios {
  with_tool(() => {
    given_rivals()
    accepted = read_file("decisions/0001-mysql.md")
    expect output("restore 1") == "0001-mysql.md matches the register already.\n"
    remove_file("decisions/0001-mysql.md")
    expect output("restore 1") == "Restored 0001-mysql.md\n"
    write_file("decisions/0001-mysql.md", "first edit")
    expect output("restore 1")
      == "Restored 0001-mysql.md, and kept the edit as 0001-mysql.md.edited\n"
    expect read_file("decisions/0001-mysql.md") == accepted

    write_file("decisions/0001-mysql.md", "second edit")
    expect run_command("restore 1").stderr.ends_with("0001-mysql.md.edited: it already exists\n")
    expect read_file("decisions/0001-mysql.md.edited") == "first edit"
    expect read_file("decisions/0001-mysql.md") == "second edit"

    _ = run_command("new A")
    expect refusal("restore 4") == "the register has no text for 0004-a.md"
  })
}

test "whatever fails, restore keeps the edit and can be run again" with scenarios {
  with_tool(() => {
    given(["new A --clause a=A", "propose 1", "accept 1"])
    write_file("decisions/0001-a.md", "edit")
    check_all_or_nothing("restore 1", reads: ["show 1"])
  })
}

// Record 1 is accepted, 2 is a draft with a typo, and 3 is the proposal that was meant.
fn given_typo() {
  given([
    "new 'Use MySQL' --topic storage --clause engine=MySQL.",
    "propose 1",
    "accept 1 --on 2024-03-01",
    "new 'Use Postgers' --topic storage",
    "new 'Use Postgres' --topic storage --replaces 1.engine --clause engine=Postgres.",
    "propose 3",
  ])
}

const typo_path = "decisions/0002-use-postgers.md"

test "discard deletes a draft's file, whatever it holds, and no other" with scenarios {
  with_tool(() => {
    given_typo()
    for name in ["0002-use-postgers.md.edited", "0002-notes.txt"] {
      write_file("decisions/{name}", "Notes")
    }

    var (before, in_force) = (commit(), output(""))
    match each("untouched", "edited", "not text", "gone") {
      "edited" => write_file(typo_path, before.files["0001-use-mysql.md"])
      "not text" => write_file(typo_path, [0xff])
      "gone" => remove_file(typo_path)
      else => {}
    }

    expect output("discard 2") == "Discarded 0002-use-postgers.md\n"
    after = commit()
    expect after.register().starts_with(before.register())
    before.files["register.jsonl"] = after.register()
    _ = before.files.swap_remove("0002-use-postgers.md")
    expect after == before and output("") == in_force
  })
}

test "a discarded draft is treated as a record that doesn't exist" with scenarios {
  with_tool(() => {
    given_typo()
    given(["discard 2"])
    expect output("check") == "The folder matches the register.\n"
    expect output("list") == "0001  accepted  Use MySQL\n0003  proposed  Use Postgres\n"
    unknown = failure(1, "there's no record 0002 in the register")
    for command in ["show", "propose", "accept", "reject", "restore", "discard", "dismiss"] {
      expect run_command("{command} 2") == unknown
    }

    given(["new Next --replaces 2 --clause a=A"])
    expect run_command("trace 2.rule") == unknown and run_command("propose 4") == unknown
  })
}

test "a discarded draft's number isn't used again, even if it was the highest" with scenarios {
  with_tool(() => {
    given(["new A", "discard 1"])
    expect output("list") == "There are no records.\n"
    expect output("new A") == "Created 0002-a.md\n"
  })
}

test "a file with a discarded draft's number is reported, and can be renumbered" with scenarios {
  with_tool(() => {
    given(["new A", "discard 1"])
    (slug, advice) = each(
      ("a", "has been discarded. Delete it, or run"),
      ("other", "has the number of a discarded draft. Run"),
    )
    name = "0001-{slug}.md"
    write_file("decisions/{name}", "# Back")
    expect run_command("check") == CommandResult {
      exit_code: 1,
      stdout: "problem: {name} {advice} `decisions renumber {name}`\nFound 1 problem.\n",
    }

    expect run_command("add").stdout == "There's nothing to add.\n"
    expect refused_discard(1) == "there's no record 0001 in the register"
    expect output("renumber {name}").starts_with("{name} is now the draft 0002-{slug}.md\n")
    expect output("list") == "0002  draft  Back\n"
  })
}

// The same as `refusal`, but no file may change either.
fn refused_discard(number: Int) -> Text {
  before = commit()
  message = refusal("discard {number}")
  expect commit() == before
  message
}

test "discard refuses a proposal, a decision and a number that has no record" with scenarios {
  with_tool(() => {
    given_rivals()
    advice = "0003 has been proposed, so it can't be discarded. Use `decisions reject 3`"
    expect refused_discard(3) == advice
    edit_file("0003-sqlite.md", "Use SQLite.", "Use files.")
    expect refused_discard(3) == advice
    expect run_command("accept 2").stderr.contains("0003 is sent back")
    expect refused_discard(3) == advice

    given(["reject 3", "new A", "reject 4"])
    for number in 1..=4 {
      expect refused_discard(number) == "000{number} has been decided, and that's final"
    }

    write_file("decisions/0005-x.md", "# X")
    for number in 5..=6 {
      expect refused_discard(number) == "there's no record 000{number} in the register"
    }
  })
}

test "discard refuses a number that another file has, even if the draft's own is gone"
    with scenarios {
  with_tool(() => {
    given_typo()
    write_file("decisions/0002-use-redis.md", "# Use Redis\n\n## Clause: cache\n\nRedis.\n")
    if each(true, false) { remove_file(typo_path) }
    expect refused_discard(2) == "0002 could mean 0002-use-postgers.md or 0002-use-redis.md"
  })
}

test "discard warns of what's left, and the help lists it" with scenarios {
  with_tool(() => {
    given_typo()
    remove_file("decisions/0001-use-mysql.md")
    expect run_command("discard 2") == CommandResult {
      stdout: "Discarded 0002-use-postgers.md\n",
      stderr: "problem: 0001-use-mysql.md is missing. Put it back, or run `decisions restore 1`\n",
    }

    expect output("--help").contains("discard")
  })
}

test "whatever fails, running it again finishes a discard" with scenarios {
  with_tool(() => {
    given_typo()

    // With no title, it's listed alike whether its file has gone yet or not.
    write_file(typo_path, "No title")
    check_all_or_nothing("discard 2", reads: ["list"])
  })
}

test "a discard and another command at once act as if one came after the other" with scenarios {
  with_tool(() => {
    given(["new A --clause a=A"])
    check_concurrent("discard 1", each("propose 1", "discard 1", "new A", "check"), reads: [
      "list", "check",
    ])
  })
}
