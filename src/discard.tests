// Discarding a draft, and what becomes of that in a merge.
import server/scenarios {
  CommandResult, check_all_or_nothing, check_concurrent, remove_file, run_command, write_file,
}
import ./branches { by_hand, commit, conflict, merged }
import ./commands { edit_file, failure, given, history, output, refusal, with_tool }
import ./samples { given_rivals, mysql, postgres, redis, redis_history, rivals }

// Record 1 is accepted, 2 is a draft with a typo, and 3 is the proposal that was meant.
fn given_typo() {
  given([
    "new 'Use MySQL' --topic storage --clause engine=MySQL.",
    "propose 1",
    "accept 1 --on 2024-03-01",
    "new 'Use Postgers' --topic storage",
    "new 'Use Postgres' --topic storage --replaces 1.engine --clause engine=Postgres.",
    "propose 3",
  ])
}

const typo_path = "decisions/0002-use-postgers.md"

test "discard deletes a draft's file, whatever it holds, and no other" with scenarios {
  with_tool(() => {
    given_typo()
    for name in ["0002-use-postgers.md.edited", "0002-notes.txt"] {
      write_file("decisions/{name}", "Notes")
    }

    var (before, in_force) = (commit(), output(""))
    match each("untouched", "edited", "not text", "gone") {
      "edited" => write_file(typo_path, before.files["0001-use-mysql.md"])
      "not text" => write_file(typo_path, [0xff])
      "gone" => remove_file(typo_path)
      else => {}
    }

    expect output("discard 2") == "Discarded 0002-use-postgers.md\n"
    after = commit()
    expect after.register().starts_with(before.register())
    before.files["register.jsonl"] = after.register()
    _ = before.files.swap_remove("0002-use-postgers.md")
    expect after == before and output("") == in_force
  })
}

test "a discarded draft is treated as a record that doesn't exist" with scenarios {
  with_tool(() => {
    given_typo()
    given(["discard 2"])
    expect output("check") == "The folder matches the register.\n"
    expect output("list") == "0001  accepted  Use MySQL\n0003  proposed  Use Postgres\n"
    unknown = failure(1, "there's no record 0002 in the register")
    for command in ["show", "propose", "accept", "reject", "restore", "discard", "dismiss"] {
      expect run_command("{command} 2") == unknown
    }

    given(["new Next --replaces 2 --clause a=A"])
    expect run_command("trace 2.rule") == unknown and run_command("propose 4") == unknown
  })
}

test "a discarded draft's number isn't used again, even if it was the highest" with scenarios {
  with_tool(() => {
    given(["new A", "discard 1"])
    expect output("list") == "There are no records.\n"
    expect output("new A") == "Created 0002-a.md\n"
  })
}

test "a file with a discarded draft's number is reported, and can be renumbered" with scenarios {
  with_tool(() => {
    given(["new A", "discard 1"])
    (slug, advice) = each(
      ("a", "has been discarded. Delete it, or run"),
      ("other", "has the number of a discarded draft. Run"),
    )
    name = "0001-{slug}.md"
    write_file("decisions/{name}", "# Back")
    expect run_command("check") == CommandResult {
      exit_code: 1,
      stdout: "problem: {name} {advice} `decisions renumber {name}`\nFound 1 problem.\n",
    }

    expect run_command("add").stdout == "There's nothing to add.\n"
    expect refused_discard(1) == "there's no record 0001 in the register"
    expect output("renumber {name}").starts_with("{name} is now the draft 0002-{slug}.md\n")
    expect output("list") == "0002  draft  Back\n"
  })
}

// The same as `refusal`, but no file may change either.
fn refused_discard(number: Int) -> Text {
  before = commit()
  message = refusal("discard {number}")
  expect commit() == before
  message
}

test "discard refuses a proposal, a decision and a number that has no record" with scenarios {
  with_tool(() => {
    given_rivals()
    advice = "0003 has been proposed, so it can't be discarded. Use `decisions reject 3`"
    expect refused_discard(3) == advice
    edit_file("0003-sqlite.md", "Use SQLite.", "Use files.")
    expect refused_discard(3) == advice
    expect run_command("accept 2").stderr.contains("0003 is sent back")
    expect refused_discard(3) == advice

    given(["reject 3", "new A", "reject 4"])
    for number in 1..=4 {
      expect refused_discard(number) == "000{number} has been decided, and that's final"
    }

    write_file("decisions/0005-x.md", "# X")
    for number in 5..=6 {
      expect refused_discard(number) == "there's no record 000{number} in the register"
    }
  })
}

test "discard refuses a number that another file has, even if the draft's own is gone"
    with scenarios {
  with_tool(() => {
    given_typo()
    write_file("decisions/0002-use-redis.md", "# Use Redis\n\n## Clause: cache\n\nRedis.\n")
    if each(true, false) { remove_file(typo_path) }
    expect refused_discard(2) == "0002 could mean 0002-use-postgers.md or 0002-use-redis.md"
  })
}

test "discard warns of what's left, and the help lists it" with scenarios {
  with_tool(() => {
    given_typo()
    remove_file("decisions/0001-use-mysql.md")
    expect run_command("discard 2") == CommandResult {
      stdout: "Discarded 0002-use-postgers.md\n",
      stderr: "problem: 0001-use-mysql.md is missing. Put it back, or run `decisions restore 1`\n",
    }

    expect output("--help").contains("discard")
  })
}

test "whatever fails, running it again finishes a discard" with scenarios {
  with_tool(() => {
    given_typo()

    // With no title, it's listed alike whether its file has gone yet or not.
    write_file(typo_path, "No title")
    check_all_or_nothing("discard 2", reads: ["list"])
  })
}

test "a discard and another command at once act as if one came after the other" with scenarios {
  with_tool(() => {
    given(["new A --clause a=A"])
    check_concurrent("discard 1", each("propose 1", "discard 1", "new A", "check"), reads: [
      "list", "check",
    ])
  })
}

test "a discard on either side is kept, and taken once if both have it" with scenarios {
  with_tool(() => {
    base = rivals()
    (ours, theirs): (List<Text>, List<Text>) =
      each((["discard 4"], []), ([], ["discard 4"]), (["discard 4"], ["discard 4"]))
    _ = merged(base, base.after(["reject 2"] + ours), base.after(["reject 3"] + theirs))
    expect output("list").lines().size == 3 and commit().register().count("discarded") == 1
    expect output("new A") == "Created 0005-a.md\n"
  })
}

test "the branch can't discard what the shared side proposed or decided" with scenarios {
  with_tool(() => {
    base = rivals()
    (steps, reason): (List<Text>, Str) = each(
      (["propose 4"], "has been proposed"),
      (["propose 4", "accept 4"], "has been decided, and that's final"),
      (["reject 4"], "has been decided, and that's final"),
    )
    shared = base.after(steps)
    (listed, in_force) = (output("list"), output(""))
    branch = base.after(["discard 4"])
    _ = if each(true, false) { merged(base, shared, branch) } else { by_hand(base, shared, branch) }
    checked = run_command("check")
    expect checked.exit_code == 1
      and checked.stdout.contains(
        "problem: 0004-logs.md was discarded in parallel work, which doesn't count: 0004 {reason}. "
      )

    // Git has deleted the file.
    if steps[0] == "propose 4" {
      expect run_command("restore 4").stdout == "Restored 0004-logs.md\n"
    }

    _ = output("dismiss 4")
    expect output("") == in_force

    // A rejected draft that has no file is listed by its file's name.
    expect output("list").replace("0004-logs.md", "Logs") == listed
  })
}

test "what the branch did with a draft that the shared side discarded is reported until dismissed"
    with scenarios {
  with_tool(() => {
    base = rivals()
    shared = base.after(["discard 4"])
    (listed, in_force) = (output("list"), output("in-force --on 2025-06-01"))
    scenarios.move_clock(24h)
    (steps, done): (List<Text>, Str) = each(
      (["propose 4", "accept 4 --on 2025-01-01"], "accepted from 2025-01-01"),
      (["reject 4"], "rejected"),
      (["discard 4"], "discarded"),
    )
    branch = base.after(steps)
    _ = if each(true, false) { merged(base, shared, branch) } else { by_hand(base, shared, branch) }
    checked = run_command("check")
    expect checked.exit_code == 1
      and checked.stdout.contains(
        "problem: 0004-logs.md was {done} in parallel work, which doesn't count: 0004 has been discarded. Start a new record if it's needed, and run `decisions dismiss 4`\n"
      )
    expect output("dismiss 4") == "Dismissed what didn't count for 0004\n"
    expect output("list") == listed and output("in-force --on 2025-06-01") == in_force
  })
}

test "a number that the shared side discarded isn't given to the branch's record" with scenarios {
  with_tool(() => {
    base = mysql()
    conflict(base, base.after(["new Typo", "discard 2"]), redis(base))
    expect output("merge --shared ours")
      == "Moved 0002-use-redis.md to 0003-use-redis.md\nAccepted 0003 from 2025-02-01: Use Redis\nMerged.\n"
    expect history(3) == redis_history
  })
}

test "a discard doesn't touch the shared side's record with the same number" with scenarios {
  with_tool(() => {
    base = mysql()
    shared = base.after(["new Logs"])
    branch = base.after(["new Typo", "discard 2", "new Fixed"])
    if each(true, false) {
      _ = merged(base, shared, branch)
    } else {
      _ = by_hand(base, shared, branch)
    }

    expect output("list")
      == "0001  accepted  Use MySQL\n0002  draft     Logs\n0003  draft     Fixed\n"
  })
}

test "a discarded draft moves unannounced, and what named it names no other record" with scenarios {
  with_tool(() => {
    base = mysql()
    branch = base.after(["new Typo", "new Next --replaces 2 --clause a=A", "discard 2"])
    conflict(base, postgres(base), branch)
    expect output("merge --shared ours") == "Corrected 0003-next.md\nMerged.\n"
    expect run_command("propose 3").stderr == "decisions: there's no record 0004 in the register\n"
    expect output("new A") == "Created 0005-a.md\n"
  })
}

test "a discard follows a draft that has moved, and the file that git leaves is reported"
    with scenarios {
  with_tool(() => {
    base = mysql()
    first = base.after(["new Typo"])
    shared = merged(base, base.after(["new Logs"]), first)
    expect merged(first, shared, first.after(["discard 2"])).files["0003-typo.md"]
      == shared.files["0003-typo.md"]
    expect run_command("check").stdout.starts_with("problem: 0003-typo.md has been discarded.")
    remove_file("decisions/0003-typo.md")
    expect output("list") == "0001  accepted  Use MySQL\n0002  draft     Logs\n"
  })
}

test "a draft that was started again keeps its file, though the discarded one moved to its name"
    with scenarios {
  with_tool(() => {
    base = mysql()
    first = base.after(["new X --clause a=One", "discard 2"])
    second = first.after(["new X --clause a=Two"])
    conflict(first, merged(base, postgres(base), first), second)
    expect output("merge --shared ours") == "Moved 0003-x.md to 0004-x.md\nMerged.\n"
    expect commit().files["0004-x.md"].contains("Two")
  })
}

test "a discard that didn't count on its branch isn't revived when the proposal loses"
    with scenarios {
  with_tool(() => {
    base = mysql()
    draft = base.after(["new Logs --clause a=One", "new Next --replaces 2 --clause a=A"])
    shared = draft.after(["reject 2"])
    proposed = draft.after(["propose 2", "accept 2", "propose 3"])
    _ = merged(draft, shared, by_hand(draft, proposed, draft.after(["discard 3"])))
    expect run_command("show 3").stdout.contains("Status: draft")
  })
}
