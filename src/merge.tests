// What `merge` does with a branch's steps and files. rebase.tests goes on to the next merge.
import time
import server/scenarios {
  CommandResult, check_all_or_nothing, check_concurrent, remove_file, run_command, write_file,
}
import ./branches { Commit, by_hand, check_out, commit, conflict, merged }
import ./commands { edit_file, history, output, refusal, with_tool }
import ./samples { decide, mysql, postgres, redis, rivals, valkey }

test "the shared side wins a clause, whichever side it's on and whatever the dates" with scenarios {
  with_tool(() => {
    base = rivals()
    shared = base.after(["accept 2 --on 2025-06-01"])
    branch = base.after(["accept 3 --on 2025-01-01", "reject 4"])
    side = each("ours", "theirs")
    if side == "ours" { conflict(base, shared, branch) } else { conflict(base, branch, shared) }
    expect run_command("merge --shared {side}") == CommandResult {
      stdout: "Rejected 0004\nMerged.\n",
      stderr: """
        note: 0003 is sent back for review, since 0001.engine was replaced by 0002 on 2025-06-01
        problem: 0003-sqlite.md was accepted from 2025-01-01 in parallel work, which doesn't count: 0001.engine was replaced by 0002 on 2025-06-01. Redo it, or run `decisions dismiss 3`

        """,
    }

    expect commit().register() == shared.register() + branch.register().trim_prefix(base.register())
    expect run_command("merge --shared {side}").stdout == "There's nothing to merge.\n"
  })
}

test "a step that both sides have is taken once, unless the branch went back to it" with scenarios {
  with_tool(() => {
    base = Commit {}.after(["new A --clause a=One"])
    first = base.after(["propose 1"])
    var draft = copy base
    draft.files["0001-a.md"] = "# A\n## Clause: a\nTwo\n"
    var detour = draft.after(["propose 1"])
    detour.files["0001-a.md"] = base.files["0001-a.md"]
    (branch, proposals) = each((base, 1), (first, 2), (detour, 3))
    conflict(base, first, branch.after(["propose 1", "accept 1 --on 2020-01-01"]))
    expect output("merge --shared ours") == "Accepted 0001 from 2020-01-01: A\nMerged.\n"
    expect output("").contains("One")
    expect history(1).count(step => step == "proposed") == proposals
  })
}

// Leaves a conflict in which the shared side, theirs, has Postgres as 2. The branch has Redis as 2,
// and Valkey as 3, which replaces it.
fn given_valkey_conflict() {
  base = mysql()
  conflict(base, valkey(redis(base)), postgres(base))
}

test "a record whose number was taken moves, and its successor follows it" with scenarios {
  with_tool(() => {
    base = mysql()
    (shared, branch) = (postgres(base), valkey(redis(base)))
    conflict(base, branch, shared)
    date = time.date(Clock.now())
    scenarios.move_clock(72h)
    expect output("merge --shared theirs")
      == "Moved 0002-use-redis.md to 0004-use-redis.md\nCorrected 0003-use-valkey.md\nAccepted 0003 from 2025-04-01: Use Valkey\nAccepted 0004 from 2025-02-01: Use Redis\nMerged.\n"
    expect output("in-force --on 2025-03-01")
      == "In force on 2025-03-01\n\ncache\n  0004.cache (since 2025-02-01)\n    Redis.\n\nstorage\n  0001.backups (since 2024-03-01)\n    Nightly.\n  0002.engine (since 2025-01-01)\n    Postgres.\n"
    expect output("trace 4.cache")
      == "0004.cache (replaced by 0003 on 2025-04-01)\n    Redis.\n0003.cache (in force since 2025-04-01)\n    Valkey.\n"
    expect output("check") == "The folder matches the register.\n"
    expect commit().register().starts_with(shared.register())

    shown = output("show 4")
    expect shown.contains("File: 0004-use-redis.md\nFormerly: 0002\n")
    expect shown.ends_with(
      "History\n  {date}  created\n  {date}  proposed\n  {date}  accepted from 2025-02-01\n"
    )
    expect not output("show 3").contains("Formerly")
  })
}

test "a moved record that lost its target is sent back, and a draft still names it" with scenarios {
  with_tool(() => {
    base = mysql()
    branch = base.after(
      decide(
        2,
        "'Use SQLite' --topic storage --replaces 1.engine --clause engine=SQLite.",
        "2024-12-01",
      )
        + [
          "new 'Tune SQLite' --topic storage --replaces 2.engine --clause 'engine=SQLite, in WAL mode.'",
        ]
    )
    conflict(base, postgres(base), branch)
    edit_file("register.jsonl", "=======", "||||||| 25a4685\n=======")
    result = run_command("merge --shared ours")
    expect (result.exit_code, result.stdout)
      == (
        0,
        "Moved 0002-use-sqlite.md to 0004-use-sqlite.md\nCorrected 0003-tune-sqlite.md\nMerged.\n",
      )
    expect result.stderr.starts_with("note: 0004 is sent back")
    expect result.stderr.ends_with("Redo it, or run `decisions dismiss 4`\n")
    expect run_command("list").stdout
      == "0001  partly replaced  Use MySQL\n0002  accepted         Use Postgres\n0003  draft            Tune SQLite\n0004  sent back        Use SQLite\n"
    proposed = run_command("propose 3")
    expect proposed.exit_code == 1 and proposed.stderr.ends_with("0004 isn't an accepted record\n")
  })
}

test "a stray file doesn't use up the numbers, but a gap on either side is fine" with scenarios {
  with_tool(() => {
    given_valkey_conflict()
    stray = each("2026-roadmap.md", "0103-x.md")
    write_file("decisions/{stray}", "# Roadmap\n")
    before = commit()
    expect run_command("merge --shared theirs") == CommandResult {
      exit_code: 1,
      stderr: "decisions: {stray} would make the numbers jump by more than 100. Move it away or, if it really is a record, run `decisions add --allow-gap`\n",
    }

    expect commit() == before
    remove_file("decisions/{stray}")
    for name in ["0102-x.md", "2026-03-01-notes.md"] { write_file("decisions/{name}", "# X") }
    expect run_command("merge --shared theirs").stdout.contains("to 0103-use-redis.md")

    base = mysql()
    var gap = redis(base)
    gap.files["2026-roadmap.md"] = "# Roadmap\n"
    conflict(base, gap.after(["add --allow-gap"]), postgres(base))
    expect output("merge --shared {each("ours", "theirs")}").contains("to 2027-use-")
  })
}

test "a folder with a record's name doesn't stop a merge, or use up a number" with scenarios {
  with_tool(() => {
    given_valkey_conflict()
    write_file("decisions/0005-assets.md/notes.txt", "Notes.")
    expect output("merge --shared theirs").starts_with("Moved 0002-use-redis.md to 0004-")
  })
}

test "an edit is kept and reported, and a missing file stays missing" with scenarios {
  with_tool(() => {
    given_valkey_conflict()
    remove_file("decisions/0002-use-redis.md")
    edit_file("0003-use-valkey.md", "\n", "\r\n")
    edit_file("0003-use-valkey.md", "Valkey.", "Valkey, unlike 0002.")
    edited = commit().files["0003-use-valkey.md"]
    expect run_command("merge --shared theirs") == CommandResult {
      stdout: "Moved 0002-use-redis.md to 0004-use-redis.md\nCorrected 0003-use-valkey.md\nAccepted 0003 from 2025-04-01: Use Valkey\nAccepted 0004 from 2025-02-01: Use Redis\nMerged.\n",
      stderr: """
        problem: 0004-use-redis.md is missing. Put it back, or run `decisions restore 4`
        problem: 0003-use-valkey.md was edited after it was accepted. Run `decisions restore 3`

        """,
    }

    expect commit().files["0003-use-valkey.md"] == edited.replace(": 0002", ": 0004")
  })
}

test "a record that both sides have is corrected only for a text that's the branch's"
    with scenarios {
  with_tool(() => {
    // One text stands for Postgres on the shared side, and for Redis on the branch.
    base = mysql()
    create = "new Next --replaces 2 --clause a=A"
    ours = each(0..3)
    theirs = each(0..3)
    steps: List<Text> = [create, "propose 3", "accept 3"]
    conflict(base, postgres(base).after(steps[..ours + 1]), redis(base).after(steps[..theirs + 1]))
    is_corrected = ours < 2 and theirs > 0
    expect run_command("merge --shared ours").stdout.contains("Corrected 0003-next.md")
      == is_corrected
    expect commit().files["0003-next.md"].contains(if is_corrected { "0004" } else { "0002" })
    expect run_command("check").exit_code == if ours == 2 and theirs > 0 { 1 } else { 0 }
  })
}

test "whatever fails, running it again finishes a merge" with scenarios {
  set_time_limit(120s)
  with_tool(() => {
    given_valkey_conflict()
    check_all_or_nothing("merge --shared theirs", reads: ["list"])
  })
}

test "whatever fails, a merge that has accepted a record has said so" with scenarios {
  set_time_limit(120s)
  with_tool(() => {
    given_valkey_conflict()
    var printed = ""
    simulate(() => { printed = run_command("merge --shared theirs").stdout })
    expect printed.contains("Accepted 0004") or run_command("list").exit_code == 2
  })
}

test "records move in rising order, and keep their numbers if some files were renamed already"
    with scenarios {
  with_tool(() => {
    base = mysql()
    branch = base.after(["new X", "new X --replaces 2", "new X --replaces 3", "new Y --replaces 4"])
    conflict(base, base.after(["new A", "new B", "new C"]), branch)
    highest = each(5, 9)
    if highest == 9 { write_file("decisions/0009-x.md", "# By hand") }
    if each(true, false) { remove_file("decisions/0002-x.md") }
    before = commit()
    result = run_command("merge --shared ours")
    expect result.stdout.lines()[..3].map(line => copy line)
      == [2, 3, 4].map(was => "Moved 000{was}-x.md to {(highest + was - 1).zero_pad(4)}-x.md")
    after = commit()

    check_out(before)
    for was in 2..=4 {
      text = before.files.get("000{was}-x.md") else continue
      if each(true, false) { continue }
      remove_file("decisions/000{was}-x.md")
      write_file("decisions/{(highest + was - 1).zero_pad(4)}-x.md", text)
    }

    expect run_command("merge --shared ours") == result
    expect commit() == after
  })
}

test "a merge and another command at once act as if one came after the other" with scenarios {
  set_time_limit(120s)
  with_tool(() => {
    given_valkey_conflict()
    check_concurrent("merge --shared theirs", each("merge --shared theirs", "new A"), reads: [
      "list", "check",
    ])
  })
}

test "a step that didn't count on its branch isn't revived when its rival loses" with scenarios {
  with_tool(() => {
    base = rivals().after(["new All --replaces 1 --clause a=A", "propose 5"])
    shared = base.after(decide(6, "Backups --replaces 1.backups --clause a=A", "2025-01-01"))
    branch = by_hand(base, base.after(["accept 5"]), base.after(["accept 2 --on 2025-01-01"]))
    _ = merged(base, shared, branch)
    expect run_command("trace 1.engine").stdout.starts_with("0001.engine (in force")
    expect run_command("check").stdout.contains(
      "0002-postgres.md was accepted from 2025-01-01 in parallel work, which doesn't count: it wouldn't do what it did on its branch. Redo it"
    )
  })
}

test "a duplicate that the branch renumbered by hand isn't moved as well" with scenarios {
  with_tool(() => {
    base = mysql()
    trunk = postgres(base)
    branch = by_hand(base, trunk, redis(base)).after(["renumber 0002-use-redis.md"])
    conflict(trunk, trunk.after(["new Logs"]), branch)
    expect output("merge --shared ours")
      == "Moved 0003-use-redis.md to 0004-use-redis.md\nMerged.\n"
    expect output("list").lines().size == 4 and history(4) == ["created"]
  })
}

test "the branch's dismissal doesn't hide an acceptance that the merge cost it" with scenarios {
  with_tool(() => {
    base = rivals()
    var (accepted, shared) = (base.after(["accept 3 --on 2025-01-01"]), base.after(["accept 2"]))
    branch = by_hand(base, accepted, base.after(["reject 3"])).after(["dismiss 3"])
    if each(true, false) { shared = merged(base, shared, accepted) }
    _ = merged(base, shared, branch)
    expect run_command("check").stdout.contains("problem: 0003-sqlite.md was accepted")
    expect run_command("dismiss 3").exit_code == 0 and run_command("check").exit_code == 0
  })
}

// Early builds saved no digest for a target, and no targets for an acceptance.
fn Commit.as_early_build(self, base: Commit) -> Commit {
  var lines = base.register(), early = copy self
  for line in @register().trim_prefix(lines).lines() {
    var entry = journal.read_line(line, 1)
    match edit entry.action {
      :proposed(proposal) => for _, edit replacement in proposal.replaces {
        replacement.digest = none
      }
      :accepted(acceptance) => acceptance.replaces = none
      else => {}
    }

    lines.add("{journal.encode(entry)}\n")
  }

  early.files["register.jsonl"] = lines
  early
}

test "an early build's steps follow a record too, and replace nothing else" with scenarios {
  with_tool(() => {
    base = mysql()
    branch = valkey(redis(base)).as_early_build(base)
    _ = merged(base, postgres(base), branch)
    expect output("trace 4.cache").starts_with("0004.cache (replaced by 0003 on 2025-04-01)")

    _ = merged(
      base,
      base.after(decide(2, "'Use Redis' --clause cache=Other.", "2025-01-01")),
      branch,
    )
    expect run_command("trace 2.cache").stdout.starts_with("0002.cache (in force")
    expect run_command("check").stdout.contains("problem: 0003-use-valkey.md was accepted")

    // The shared side proposes the same text again, when it stands for fewer clauses.
    open = rivals().after(["new All --replaces 1 --clause a=A", "propose 5"])
    late = open.after(["accept 5"]).as_early_build(open)
    _ = merged(open, open.after(["accept 2", "propose 5"]), late)
    expect run_command("trace 1.backups").stdout.starts_with("0001.backups (in force")
    expect run_command("check").stdout.contains("problem: 0005-all.md was accepted")
  })
}

test "a cherry-pick says that it brings in the acceptance from the commit before" with scenarios {
  with_tool(() => {
    base = mysql().after(["new 'Use Postgres' --replaces 1 --clause engine=Postgres.", "propose 2"])
    left_out = base.after(["accept 2 --on 2025-01-01"])
    conflict(left_out, base.after(["new Other"]), left_out.after(["new Logging"]))
    expect output("merge --shared ours")
      == "Moved 0003-logging.md to 0004-logging.md\nAccepted 0002 from 2025-01-01: Use Postgres\nMerged.\n"
  })
}

test "one merge can move a rejected record, and cost another its acceptance" with scenarios {
  with_tool(() => {
    base = mysql().after([
      "new 'Use Postgres' --topic storage --replaces 1.engine --clause engine=Postgres.",
      "new 'Use SQLite' --topic storage --replaces 1.engine --clause engine=SQLite.",
      "propose 2",
      "propose 3",
    ])
    shared = base.after(["accept 2 --on 2025-06-01", "new 'Keep logs' --clause logs=Keep."])
    branch = base.after([
      "accept 3 --on 2025-01-01",
      "new 'Use Redis' --clause cache=Redis.",
      "propose 4",
      "reject 4 --reason 'Too costly'",
    ])
    conflict(base, shared, branch)
    result = run_command("merge --shared ours")
    expect (result.exit_code, result.stdout)
      == (0, "Moved 0004-use-redis.md to 0005-use-redis.md\nRejected 0005\nMerged.\n")
    expect result.stderr.contains("dismiss 3")

    date = time.date(Clock.now())
    expect run_command("show 5").stdout
      == "0005: Use Redis\nStatus: rejected\nFile: 0005-use-redis.md\nFormerly: 0004\n\nHistory\n  {date}  created\n  {date}  proposed\n  {date}  rejected: Too costly\n"
    expect run_command("dismiss 3") == CommandResult {
      stdout: "Dismissed what didn't count for 0003\n",
      stderr: "note: 0003 is sent back for review, since 0001.engine was replaced by 0002 on 2025-06-01\n",
    }
  })
}

test "a merge that needs a number after the largest is refused" with scenarios {
  with_tool(() => {
    largest = "{Int.max_value()}.md"
    base = mysql()
    var shared = postgres(base)
    shared.files[largest] = "# Last"
    is_registered = each(true, false)
    conflict(
      base,
      if is_registered { shared.after(["add --allow-gap"]) } else { shared },
      redis(base),
    )
    expect refusal("merge --shared ours").starts_with(
      if is_registered {
        "there are no higher numbers left"
      } else {
        "{largest} would make the numbers jump"
      }
    )
  })
}
