// Merges by hand, which keep the lines of both sides and move nothing.
import server/scenarios { CommandResult, run_command, write_file }
import ./branches { by_hand, commit }
import ./commands { given, output, refusal, with_tool }
import ./names
import ./samples { given_rivals }

// Runs two lists of commands on branches of the folder as it is, and merges them by hand.
fn in_parallel(ours: [Text], theirs: [Text]) {
  base = commit()
  _ = by_hand(base, base.after(ours), base.after(theirs))
}

test "when two branches replace one clause, the second is reported until it's redone"
    with scenarios {
  with_tool(() => {
    given_rivals()
    in_parallel(["accept 2 --on 2020-03-01"], ["accept 3 --on 2020-02-01"])
    expect run_command("check") == CommandResult {
      exit_code: 1,
      stdout: """
        note: 0003 is sent back for review, since 0001.engine was replaced by 0002 on 2020-03-01
        problem: 0003-sqlite.md was accepted from 2020-02-01 in parallel work, which doesn't count: 0001.engine was replaced by 0002 on 2020-03-01. Redo it, or run `decisions dismiss 3`
        Found 1 problem.

        """,
    }

    expect not run_command("").stdout.contains("SQLite")
    given(["propose 3", "check"])
  })
}

test "when two branches decide one record, the first stands" with scenarios {
  with_tool(() => {
    given_rivals()
    given(["reject 3"])
    in_parallel(["accept 2"], ["reject 2"])
    expect run_command("check").stdout
      .starts_with("problem: 0002-postgres.md was rejected in parallel work")
    expect refusal("dismiss 1") == "there's nothing to dismiss for 0001"
    given(["dismiss 2", "check"])
    expect output("").contains("Use Postgres.")
  })
}

test "when two branches take one number, the second is renumbered and accepted again"
    with scenarios {
  with_tool(() => {
    in_parallel(
      ["new Ours --clause a=Ours", "propose 1", "accept 1"],
      ["new Theirs --clause a=Theirs", "propose 1", "accept 1 --on 2020-01-01"],
    )
    expect run_command("check").stdout == """
      problem: 0001-theirs.md has the number of 0001-ours.md. Run `decisions renumber 0001-theirs.md`
      problem: 0001-theirs.md was proposed in parallel work, which doesn't count: the number 0001 doesn't belong to 0001-theirs.md
      problem: 0001-theirs.md was accepted from 2020-01-01 in parallel work, which doesn't count: the number 0001 doesn't belong to 0001-theirs.md
      Found 3 problems.

      """
    given(["renumber 0001-theirs.md", "propose 2", "accept 2 --on 2020-01-01", "check"])
    expect output("list") == "0001  accepted  Ours\n0002  accepted  Theirs\n"
  })
}

test "an acceptance doesn't count for the same text with another branch's target" with scenarios {
  with_tool(() => {
    in_parallel(
      [
        "new Ours --clause a=Ours",
        "propose 1",
        "accept 1",
        "new X --replaces 1 --clause a=X",
        "propose 2",
      ],
      [
        "new Theirs --clause a=Theirs",
        "propose 1",
        "accept 1",
        "new X --replaces 1 --clause a=X",
        "propose 2",
        "accept 2",
      ],
    )
    expect run_command("list").stdout == "0001  accepted  Ours\n0002  proposed  X\n"
    expect run_command("check").stdout.contains("problem: 0002-x.md was accepted")
  })
}

test "an acceptance doesn't count once a whole record has come to stand for fewer clauses"
    with scenarios {
  with_tool(() => {
    given_rivals()
    in_parallel(["accept 2 --on 2020-03-01", "propose 3"], ["accept 3 --on 2020-02-01"])
    expect run_command("check") == CommandResult {
      exit_code: 1,
      stdout: """
        problem: 0003-sqlite.md was accepted from 2020-02-01 in parallel work, which doesn't count: 0003 is now proposed with other targets. Redo it, or run `decisions dismiss 3`
        Found 1 problem.

        """,
    }

    expect not run_command("").stdout.contains("SQLite")
    given(["accept 3", "check"])
  })
}

test "a proposal doesn't count if its target was accepted with another text on its branch"
    with scenarios {
  with_tool(() => {
    in_parallel(
      ["new Logs --clause 'a=Keep them.'", "propose 1", "accept 1"],
      [
        "new Logs --clause 'a=Use syslog.'",
        "propose 1",
        "accept 1",
        "new Journal --replaces 1 --clause 'a=Use journald.'",
        "propose 2",
        "accept 2",
      ],
    )
    expect run_command("list").stdout == "0001  accepted  Logs\n0002  draft     Journal\n"
    expect run_command("check").stdout.contains(
      "problem: 0002-journal.md was proposed in parallel work, which doesn't count: 0001 was accepted with another text."
    )
  })
}

test "two branches' records don't become one because their titles aren't in ASCII" with scenarios {
  with_tool(() => {
    (ours, theirs) = each(("Хранить заказы", "Писать логи"), ("Use C++", "Use C#"))
    our_file = names.file_for(1, ours)
    in_parallel(
      ["new '{ours}' --clause a=Ours", "propose 1"],
      ["new '{theirs}' --clause a=Theirs", "propose 1"],
    )
    expect run_command("list").stdout == "0001  proposed  {ours}\n"
    expect run_command("check").stdout.contains("has the number of {our_file}")
  })
}

test "a gap that a merge brings is fine" with scenarios {
  with_tool(() => {
    given(["new A"])
    write_file("decisions/2026-roadmap.md", "# Roadmap")
    in_parallel(["reject 1"], ["add --allow-gap"])
    given(["check"])
    expect output("new B") == "Created 2027-b.md\n"
  })
}
