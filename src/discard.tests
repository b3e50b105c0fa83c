// Discarding a draft.
import server/scenarios {
  CommandResult, check_all_or_nothing, check_concurrent, remove_file, run_command, write_file,
}
import ./branches { commit }
import ./commands { edit_file, failure, given, output, refusal, with_tool }
import ./samples { given_rivals }

// Record 1 is accepted, 2 is a draft with a typo, and 3 is the proposal that was meant.
fn given_typo() {
  given([
    "new 'Use MySQL' --topic storage --clause engine=MySQL.",
    "propose 1",
    "accept 1 --on 2024-03-01",
    "new 'Use Postgers' --topic storage",
    "new 'Use Postgres' --topic storage --replaces 1.engine --clause engine=Postgres.",
    "propose 3",
  ])
}

const typo_path = "decisions/0002-use-postgers.md"

test "discard deletes a draft's file, whatever it holds, and no other" with scenarios {
  with_tool(() => {
    given_typo()
    for name in ["0002-use-postgers.md.edited", "0002-notes.txt"] {
      write_file("decisions/{name}", "Notes")
    }

    var (before, in_force) = (commit(), output(""))
    match each("untouched", "edited", "not text", "gone") {
      "edited" => write_file(typo_path, before.files["0001-use-mysql.md"])
      "not text" => write_file(typo_path, [0xff])
      "gone" => remove_file(typo_path)
      else => {}
    }

    expect output("discard 2") == "Discarded 0002-use-postgers.md\n"
    after = commit()
    expect after.register().starts_with(before.register())
    before.files["register.jsonl"] = after.register()
    _ = before.files.swap_remove("0002-use-postgers.md")
    expect after == before and output("") == in_force
  })
}

test "a discarded draft is treated as a record that doesn't exist" with scenarios {
  with_tool(() => {
    given_typo()
    given(["discard 2"])
    expect output("check") == "The folder matches the register.\n"
    expect output("list") == "0001  accepted  Use MySQL\n0003  proposed  Use Postgres\n"
    unknown = failure(1, "there's no record 0002 in the register")
    for command in ["show", "propose", "accept", "reject", "restore", "discard", "dismiss"] {
      expect run_command("{command} 2") == unknown
    }

    given(["new Next --replaces 2 --clause a=A"])
    expect run_command("trace 2.rule") == unknown and run_command("propose 4") == unknown
  })
}

test "a discarded draft's number isn't used again, even if it was the highest" with scenarios {
  with_tool(() => {
    given(["new A", "discard 1"])
    expect output("list") == "There are no records.\n"
    expect output("new A") == "Created 0002-a.md\n"
  })
}

test "a file with a discarded draft's number is reported, and can be renumbered" with scenarios {
  with_tool(() => {
    given(["new A", "discard 1"])
    (slug, advice) = each(
      ("a", "has been discarded. Delete it, or run"),
      ("other", "has the number of a discarded draft. Run"),
    )
    name = "0001-{slug}.md"
    write_file("decisions/{name}", "# Back")
    expect run_command("check") == CommandResult {
      exit_code: 1,
      stdout: "problem: {name} {advice} `decisions renumber {name}`\nFound 1 problem.\n",
    }

    expect run_command("add").stdout == "There's nothing to add.\n"
    expect refused_discard(1) == "there's no record 0001 in the register"
    expect output("renumber {name}").starts_with("{name} is now the draft 0002-{slug}.md\n")
    expect output("list") == "0002  draft  Back\n"
  })
}

// The same as `refusal`, but no file may change either.
fn refused_discard(number: Int) -> Text {
  before = commit()
  message = refusal("discard {number}")
  expect commit() == before
  message
}

test "discard refuses a proposal, a decision and a number that has no record" with scenarios {
  with_tool(() => {
    given_rivals()
    advice = "0003 has been proposed, so it can't be discarded. Use `decisions reject 3`"
    expect refused_discard(3) == advice
    edit_file("0003-sqlite.md", "Use SQLite.", "Use files.")
    expect refused_discard(3) == advice
    expect run_command("accept 2").stderr.contains("0003 is sent back")
    expect refused_discard(3) == advice

    given(["reject 3", "new A", "reject 4"])
    for number in 1..=4 {
      expect refused_discard(number) == "000{number} has been decided, and that's final"
    }

    write_file("decisions/0005-x.md", "# X")
    for number in 5..=6 {
      expect refused_discard(number) == "there's no record 000{number} in the register"
    }
  })
}

test "discard refuses a number that another file has, even if the draft's own is gone"
    with scenarios {
  with_tool(() => {
    given_typo()
    write_file("decisions/0002-use-redis.md", "# Use Redis\n\n## Clause: cache\n\nRedis.\n")
    if each(true, false) { remove_file(typo_path) }
    expect refused_discard(2) == "0002 could mean 0002-use-postgers.md or 0002-use-redis.md"
  })
}

test "discard warns of what's left, and the help lists it" with scenarios {
  with_tool(() => {
    given_typo()
    remove_file("decisions/0001-use-mysql.md")
    expect run_command("discard 2") == CommandResult {
      stdout: "Discarded 0002-use-postgers.md\n",
      stderr: "problem: 0001-use-mysql.md is missing. Put it back, or run `decisions restore 1`\n",
    }

    expect output("--help").contains("discard")
  })
}

test "whatever fails, running it again finishes a discard" with scenarios {
  with_tool(() => {
    given_typo()

    // With no title, it's listed alike whether its file has gone yet or not.
    write_file(typo_path, "No title")
    check_all_or_nothing("discard 2", reads: ["list"])
  })
}

test "a discard and another command at once act as if one came after the other" with scenarios {
  with_tool(() => {
    given(["new A --clause a=A"])
    check_concurrent("discard 1", each("propose 1", "discard 1", "new A", "check"), reads: [
      "list", "check",
    ])
  })
}
