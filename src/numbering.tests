// Which number a new record gets, and how far ahead that may be.
import server/scenarios { CommandResult, read_file, remove_file, run_command, write_file }
import ./commands { given, output, refusal, with_tool }

test "a deleted record's number isn't used again, and nor is an unregistered file's"
    with scenarios {
  with_tool(() => {
    given(["new A"])
    remove_file("decisions/0001-a.md")
    expect run_command("new A").stdout == "Created 0002-a.md\n"
    write_file("decisions/0009-by-hand.md", "# By hand")
    expect run_command("new C").stdout == "Created 0010-c.md\n"
    write_file("decisions/{Int.max_value()}.md", "")
    expect run_command("new D").stderr.ends_with("decisions: there are no higher numbers left\n")
  })
}

test "a dated note doesn't use up the numbers as far as its year" with scenarios {
  with_tool(() => {
    write_file("decisions/{each("2026-03-01_notes.md", "2026-03-01 Standup.md")}", "# Notes")
    expect run_command("new A") == CommandResult { stdout: "Created 0001-a.md\n" }
  })
}

fn jump_advice(file: Str) -> Text {
  "{file} would make the numbers jump by more than 100. Move it away or, if it really is a record, run `decisions add --allow-gap`"
}

test "a stray file doesn't use up the numbers" with scenarios {
  with_tool(() => {
    given(["new A"])
    stray = each("2026-roadmap.md", "20260301-notes.md")
    for name in [stray, "0001-x.md", "0002-y.md"] { write_file("decisions/{name}", "# X") }
    for command in ["new Next", "renumber 0001-x.md", "add"] {
      expect refusal(command) == jump_advice(stray)
    }

    checked = run_command("check")
    expect checked.exit_code == 1
    expect checked.stdout.ends_with("problem: {jump_advice(stray)}\nFound 3 problems.\n")

    remove_file("decisions/{stray}")
    expect run_command("new Next").stdout == "Created 0003-next.md\n"
    expect read_file("decisions/0001-x.md") == "# X"
  })
}

test "add --allow-gap registers a file that's too far ahead" with scenarios {
  with_tool(() => {
    write_file("decisions/2026-roadmap.md", "# Roadmap\n")
    for command in ["new Next", "add"] { expect refusal(command) == jump_advice("2026-roadmap.md") }
    expect output("add --allow-gap") == "Added 2026-roadmap.md as a draft\n"
    expect output("new Next") == "Created 2027-next.md\n"
    write_file("decisions/1000-between.md", "# X")
    given(["add", "check"])
  })
}

test "add counts the files that it has just taken" with scenarios {
  with_tool(() => {
    for number in 1..=300 { write_file("decisions/{number}.md", "# X") }
    write_file("decisions/401.md", "# X")
    expect refusal("add") == jump_advice("401.md")
    write_file("decisions/400.md", "# X")
    expect output("add").lines().size == 302
  })
}

test "a run that's finished later can't jump either" with scenarios {
  with_tool(() => {
    given(["new A"])
    write_file("decisions/0102-a.md", read_file("decisions/0001-a.md") else "")
    expect refusal(each("new A", "renumber 1-a.md")) == jump_advice("0102-a.md")
  })
}

test "if two stray files share a number, which add passes over, both are named" with scenarios {
  with_tool(() => {
    for name in ["2026-a.md", "2026-b.md"] { write_file("decisions/{name}", "# X") }
    expect refusal(each("new A", "renumber 2026-a.md"))
      == "{jump_advice("2026-a.md")}. Either way, first move 2026-b.md away, since it has the same number"
  })
}
