// What all the commands share: the command line, the folder, the register and the terminal.
import server/scenarios { read_file, remove_file, run_command, write_file }
import ./commands { edit_file, failure, given, output, refusal, with_tool }
import ./samples { given_rivals }

test "case doesn't matter in a label, wherever it's typed" with scenarios {
  with_tool(() => {
    given(["new A --clause Engine=Old", "new B --replaces 1.ENGINE --clause B=New"])
    given(["propose 1", "accept 1 --on 2020-01-01", "propose 2", "accept 2 --on 2020-01-02"])
    expect output("trace 1.eNgine")
      == "0001.engine (replaced by 0002 on 2020-01-02)\n    Old\n0002.b (in force since 2020-01-02)\n    New\n"

    given(["new C --clause a=One --clause A=Two"])
    expect refusal("propose 3") == "0003-c.md: line 13: the label a is used twice"
    expect run_command("new D --clause 'A B=c'")
      == failure(2, "--clause needs a label of letters, digits, - and _ (see --help)")
  })
}

test "a folder with a record's name is ignored, and left alone" with scenarios {
  with_tool(() => {
    notes = "decisions/{each("0005-assets.md", "0001-assets.md", "2026.md")}/notes.txt"
    write_file(notes, "Notes.")
    given(["new A --clause a=A", "propose 1", "accept 1", "", "list", "show 1", "add", "check"])
    expect output("new B") == "Created 0002-b.md\n"

    // It's not the draft's file, even if it has that name.
    remove_file("decisions/0002-b.md")
    write_file("decisions/0002-b.md/notes.txt", "Notes.")
    expect run_command("check").stdout.starts_with("problem: 0002-b.md is missing.")
    given(["discard 2", "check"])
    for path in [notes, "decisions/0002-b.md/notes.txt"] { expect read_file(path) == "Notes." }
  })
}

test "a registered file is a record, even if its name looks like a date" with scenarios {
  with_tool(() => {
    write_file(
      "decisions/register.jsonl",
      `{"entry":{"date":"2026-01-01","number":1024,"file":"1024-10-20x-faster.md","action":{"type":"created"}},"checksum":"28846af0d1c18094"}`,
    )
    write_file("decisions/1024-10-20x-faster.md", "# Faster\n## Clause: a\nA")
    given(["check", "propose 1024"])
    expect output("new '10-20x faster'") == "Created 1025-decision-10-20x-faster.md\n"
  })
}

test "a wrong command line, a missing folder and a damaged register exit with 2" with scenarios {
  with_tool(() => {
    for wrong in ["new", "new ' '", "new A --clause 'a b=c'", "new A --replaces x", "frobnicate"] {
      expect run_command(wrong).exit_code == 2
    }

    expect run_command("list") == failure(2, "decisions/: no such file or folder")
    write_file("docs/register.jsonl", "<<<<<<< HEAD\n")
    expect run_command("--dir docs new A") == failure(
      2,
      "register.jsonl, line 1: a merge conflict is left. Run `decisions merge --shared ours` if HEAD is the shared branch, or `--shared theirs` if the lower side is",
    )
    expect read_file("docs/0001-a.md") is none
  })
}

test "no command runs on a damaged register" with scenarios {
  with_tool(() => {
    given_rivals()
    write_file("decisions/0002-x.md", "# X")
    remove_file("decisions/0001-mysql.md")
    edit_file("register.jsonl", "nightly", "weekly")
    damaged = read_file("decisions/register.jsonl")
    for command in [
      "",
      "list",
      "show 1",
      "trace 1.engine",
      "check",
      "new A",
      "add",
      "propose 3",
      "accept 3",
      "reject 3",
      "discard 3",
      "renumber 0002-x.md",
      "restore 1",
      "dismiss 1",
      "merge --shared ours",
    ] {
      expect run_command(command)
        == failure(2, "register.jsonl, line 2: it was changed after it was saved")
    }

    expect read_file("decisions/register.jsonl") == damaged
    expect ["0001-mysql.md", "0004-a.md", "0004-x.md"].all(
      name => read_file("decisions/{name}") is none
    )
  })
}

test "a register with no last newline can be added to" with scenarios {
  with_tool(() => {
    given(["new A"])
    write_file("decisions/register.jsonl", (read_file("decisions/register.jsonl") else "").trim())
    given(["new B"])
    expect output("list") == "0001  draft  A\n0002  draft  B\n"
  })
}

test "a record can't send escapes to the terminal" with scenarios {
  with_tool(() => {
    given(["new 'A\u{1b}[2J' --topic '\u{1b}[2J' --clause 'a=\u{1b}[2J'"])
    for command in ["propose 1", "accept 1", "list", ""] {
      expect output(command).contains("\u{fffd}[2J")
    }
  })
}
