// These tests run the real main on a simulated machine.
import time
import server/scenarios {
  CommandResult, check_all_or_nothing, check_concurrent, read_file, remove_file, run_command,
  write_file,
}
import ./branches {
  Commit, by_hand, check_out, commit, conflict, conflict_below, joined, merged, partial_conflict,
}
import ./commands { edit_file, output, with_tool }
import ./journal { Acceptance, Entry }

fn decide(number: Int, arguments: Str, on: Str) -> List<Text> {
  ["new {arguments}", "propose {number}", "accept {number} --on {on}"]
}

fn mysql() -> Commit {
  Commit {}.after(
    decide(
      1,
      "'Use MySQL' --topic storage --clause engine=MySQL. --clause backups=Nightly.",
      "2024-03-01",
    )
  )
}

// What `show` lists, without the dates.
fn history(number: Int) -> List<Text> {
  lines = run_command("show {number}").stdout.cut_text("History\n").1 else panic("no history")
  lines.lines().map(line => copy line.cut_text("  ").1?.cut_text("  ").1 else panic("no date"))
}

// Has 2 and 3 as rival proposals for 1.engine, and 4 as a draft.
fn rivals() -> Commit {
  mysql().after([
    "new Postgres --replaces 1.engine --clause engine=Postgres.",
    "new SQLite --replaces 1.engine --clause engine=SQLite.",
    "new Logs --clause logs=Keep.",
    "propose 2",
    "propose 3",
  ])
}

test "the shared side wins a clause, whichever side it's on and whatever the dates" with scenarios {
  with_tool(() => {
    base = rivals()
    shared = base.after(["accept 2 --on 2025-06-01"])
    branch = base.after(["accept 3 --on 2025-01-01", "reject 4"])
    side = each("ours", "theirs")
    if side == "ours" { conflict(base, shared, branch) } else { conflict(base, branch, shared) }
    expect run_command("merge --shared {side}") == CommandResult {
      stdout: "Rejected 0004\nMerged.\n",
      stderr: """
        note: 0003 is sent back for review, since 0001.engine was replaced by 0002 on 2025-06-01
        problem: 0003-sqlite.md was accepted from 2025-01-01 in parallel work, which doesn't count: 0001.engine was replaced by 0002 on 2025-06-01. Redo it, or run `decisions dismiss 3`

        """,
    }

    expect commit().register() == shared.register() + branch.register().trim_prefix(base.register())
    expect run_command("merge --shared {side}").stdout == "There's nothing to merge.\n"
  })
}

test "it takes several conflicts, in any style and with any line endings" with scenarios {
  with_tool(() => {
    base = rivals()
    shared = base.after(["reject 3", "propose 4", "accept 2 --on 2025-06-01"]).register()
    branch = base.after(["propose 2", "propose 4", "accept 4 --on 2025-01-01"]).register()
    [a, both, b] = shared.trim_prefix(base.register()).lines() else panic("three steps")
    [x, _, y] = branch.trim_prefix(base.register()).lines() else panic("three steps")
    (start, middle, end) = each(
      ("<<<<<<< HEAD", "=======", ">>>>>>> feature"),
      ("<<<<<<< HEAD", "||||||| 25a4685\nanything\n=======", ">>>>>>> 1a2b3c4 (A commit)"),
      ("<<<<<<<", "|||||||\n<<<<<<<<< 1\n=========\n>>>>>>>>> 2\n=======", ">>>>>>>"),
      ("<<<<<<<<<< HEAD", "==========", ">>>>>>>>>> feature"),
    )
    ending = each("\n", "\r\n")
    conflicts = joined([start, a, middle, x, end, both, start, b, middle, y, end])
    write_file("decisions/register.jsonl", (base.register() + conflicts).replace("\n", ending))
    expect run_command("merge --shared ours").stdout
      == "Accepted 0004 from 2025-01-01: Logs\nMerged.\n"
    expect commit().register() == shared.replace("\n", ending) + joined([x, y])
  })
}

test "a step that both sides have is taken once, unless the branch went back to it" with scenarios {
  with_tool(() => {
    base = Commit {}.after(["new A --clause a=One"])
    first = base.after(["propose 1"])
    var draft = copy base
    draft.files["0001-a.md"] = "# A\n## Clause: a\nTwo\n"
    var detour = draft.after(["propose 1"])
    detour.files["0001-a.md"] = base.files["0001-a.md"]
    (branch, proposals) = each((base, 1), (first, 2), (detour, 3))
    conflict(base, first, branch.after(["propose 1", "accept 1 --on 2020-01-01"]))
    expect output("merge --shared ours") == "Accepted 0001 from 2020-01-01: A\nMerged.\n"
    expect output("").contains("One")
    expect history(1).count(step => step == "proposed") == proposals
  })
}

test "a missing option, broken markers or a damaged line changes nothing" with scenarios {
  with_tool(() => {
    base = rivals()
    conflict(base, base.after(["reject 2"]), base.after(["reject 3"]))
    for wrong in ["merge", "merge --shared main"] { expect run_command(wrong).exit_code == 2 }

    conflicted = commit()
    misplaced = "a conflict's marker is out of place"
    for (from, to, message) in [
      ("<<<<<<< HEAD\n", "", "line 10: {misplaced}"),
      ("=======\n", "", "line 12: {misplaced}"),
      ("=======\n", "=======", "line 11: {misplaced}"),
      ("=======\n", "========\n", "line 11: {misplaced}"),
      ("=======\n", "=======\n=======\n", "line 12: {misplaced}"),
      ("=======\n", "<<<<<<< again\n=======\n", "line 11: {misplaced}"),
      (">>>>>>> feature\n", "", "line 9: a conflict is never closed"),
      (
        `postgres.md","action":{"type":"rej`,
        `x.md","action":{"type":"rej`,
        "line 10: it was changed after it was saved",
      ),
      (
        `sqlite.md","action":{"type":"rej`,
        `x.md","action":{"type":"rej`,
        "line 12: it was changed after it was saved",
      ),
    ] {
      write_file("decisions/register.jsonl", conflicted.register().replace(from, to))
      before = commit()
      expect run_command("merge --shared ours")
        == CommandResult { exit_code: 2, stderr: "decisions: register.jsonl, {message}\n" }
      expect commit() == before
    }
  })
}

test "other commands refuse a conflict, and give git's label for each side" with scenarios {
  with_tool(() => {
    base = rivals()
    conflict(base, base.after(["reject 2"]), base.after(["reject 3"]))
    nested = "||||||| base\n<<<<<<<<< one\n=========\n>>>>>>>>> two\n======="
    write_file(
      "decisions/register.jsonl",
      commit().register().replace("=======", each("=======", nested)),
    )
    before = commit()
    for command in ["", "list", "check", "new A", "add", "accept 2", "restore 1"] {
      expect run_command(command) == CommandResult {
        exit_code: 2,
        stderr: "decisions: register.jsonl, line 9: a merge conflict is left. Run `decisions merge --shared ours` if HEAD is the shared branch, or `--shared theirs` if feature is\n",
      }
    }

    expect commit() == before
  })
}

fn postgres(base: Commit) -> Commit {
  base.after(
    decide(
      2,
      "'Use Postgres' --topic storage --replaces 1.engine --clause engine=Postgres.",
      "2025-01-01",
    )
  )
}

fn redis(base: Commit) -> Commit {
  base.after(decide(2, "'Use Redis' --topic cache --clause cache=Redis.", "2025-02-01"))
}

fn valkey(base: Commit) -> Commit {
  base.after(
    decide(3, "'Use Valkey' --topic cache --replaces 2 --clause cache=Valkey.", "2025-04-01")
  )
}

// Leaves the conflict of the ticket's example, with the shared side as theirs.
fn given_valkey_conflict() {
  base = mysql()
  conflict(base, valkey(redis(base)), postgres(base))
}

test "a record whose number was taken moves, and its successor follows it" with scenarios {
  with_tool(() => {
    base = mysql()
    (shared, branch) = (postgres(base), valkey(redis(base)))
    conflict(base, branch, shared)
    date = time.date(Clock.now())
    scenarios.move_clock(72h)
    expect output("merge --shared theirs")
      == "Moved 0002-use-redis.md to 0004-use-redis.md\nCorrected 0003-use-valkey.md\nAccepted 0003 from 2025-04-01: Use Valkey\nAccepted 0004 from 2025-02-01: Use Redis\nMerged.\n"
    expect output("in-force --on 2025-03-01")
      == "In force on 2025-03-01\n\ncache\n  0004.cache (since 2025-02-01)\n    Redis.\n\nstorage\n  0001.backups (since 2024-03-01)\n    Nightly.\n  0002.engine (since 2025-01-01)\n    Postgres.\n"
    expect output("trace 4.cache")
      == "0004.cache (replaced by 0003 on 2025-04-01)\n    Redis.\n0003.cache (in force since 2025-04-01)\n    Valkey.\n"
    expect output("check") == "The folder matches the register.\n"
    expect commit().register().starts_with(shared.register())

    shown = output("show 4")
    expect shown.contains("File: 0004-use-redis.md\nFormerly: 0002\n")
    expect shown.ends_with(
      "History\n  {date}  created\n  {date}  proposed\n  {date}  accepted from 2025-02-01\n"
    )
    expect not output("show 3").contains("Formerly")
  })
}

test "a moved record that lost its target is sent back, and a draft still names it" with scenarios {
  with_tool(() => {
    base = mysql()
    branch = base.after(
      decide(
        2,
        "'Use SQLite' --topic storage --replaces 1.engine --clause engine=SQLite.",
        "2024-12-01",
      )
        + [
          "new 'Tune SQLite' --topic storage --replaces 2.engine --clause 'engine=SQLite, in WAL mode.'",
        ]
    )
    conflict(base, postgres(base), branch)
    edit_file("register.jsonl", "=======", "||||||| 25a4685\n=======")
    result = run_command("merge --shared ours")
    expect (result.exit_code, result.stdout)
      == (
        0,
        "Moved 0002-use-sqlite.md to 0004-use-sqlite.md\nCorrected 0003-tune-sqlite.md\nMerged.\n",
      )
    expect result.stderr.starts_with("note: 0004 is sent back")
    expect result.stderr.ends_with("Redo it, or run `decisions dismiss 4`\n")
    expect run_command("list").stdout
      == "0001  partly replaced  Use MySQL\n0002  accepted         Use Postgres\n0003  draft            Tune SQLite\n0004  sent back        Use SQLite\n"
    proposed = run_command("propose 3")
    expect proposed.exit_code == 1 and proposed.stderr.ends_with("0004 isn't an accepted record\n")
  })
}

test "a stray file doesn't use up the numbers, but a gap on either side is fine" with scenarios {
  with_tool(() => {
    given_valkey_conflict()
    stray = each("2026-roadmap.md", "0103-x.md")
    write_file("decisions/{stray}", "# Roadmap\n")
    before = commit()
    expect run_command("merge --shared theirs") == CommandResult {
      exit_code: 1,
      stderr: "decisions: {stray} would make the numbers jump by more than 100. Move it away or, if it really is a record, run `decisions add --allow-gap`\n",
    }

    expect commit() == before
    remove_file("decisions/{stray}")
    for name in ["0102-x.md", "2026-03-01-notes.md"] { write_file("decisions/{name}", "# X") }
    expect run_command("merge --shared theirs").stdout.contains("to 0103-use-redis.md")

    base = mysql()
    var gap = redis(base)
    gap.files["2026-roadmap.md"] = "# Roadmap\n"
    conflict(base, gap.after(["add --allow-gap"]), postgres(base))
    expect output("merge --shared {each("ours", "theirs")}").contains("to 2027-use-")
  })
}

test "a folder with a record's name doesn't stop a merge, or use up a number" with scenarios {
  with_tool(() => {
    given_valkey_conflict()
    write_file("decisions/0005-assets.md/notes.txt", "Notes.")
    expect output("merge --shared theirs").starts_with("Moved 0002-use-redis.md to 0004-")
  })
}

test "an edit is kept and reported, and a missing file stays missing" with scenarios {
  with_tool(() => {
    given_valkey_conflict()
    remove_file("decisions/0002-use-redis.md")
    edit_file("0003-use-valkey.md", "\n", "\r\n")
    edit_file("0003-use-valkey.md", "Valkey.", "Valkey, unlike 0002.")
    edited = commit().files["0003-use-valkey.md"]
    expect run_command("merge --shared theirs") == CommandResult {
      stdout: "Moved 0002-use-redis.md to 0004-use-redis.md\nCorrected 0003-use-valkey.md\nAccepted 0003 from 2025-04-01: Use Valkey\nAccepted 0004 from 2025-02-01: Use Redis\nMerged.\n",
      stderr: """
        problem: 0004-use-redis.md is missing. Put it back, or run `decisions restore 4`
        problem: 0003-use-valkey.md was edited after it was accepted. Run `decisions restore 3`

        """,
    }

    expect commit().files["0003-use-valkey.md"] == edited.replace(": 0002", ": 0004")
  })
}

test "a record that both sides have is corrected only for a text that's the branch's"
    with scenarios {
  with_tool(() => {
    // One text stands for Postgres on the shared side, and for Redis on the branch.
    base = mysql()
    create = "new Next --replaces 2 --clause a=A"
    ours = each(0..3)
    theirs = each(0..3)
    steps: List<Text> = [create, "propose 3", "accept 3"]
    conflict(base, postgres(base).after(steps[..ours + 1]), redis(base).after(steps[..theirs + 1]))
    is_corrected = ours < 2 and theirs > 0
    expect run_command("merge --shared ours").stdout.contains("Corrected 0003-next.md")
      == is_corrected
    expect commit().files["0003-next.md"].contains(if is_corrected { "0004" } else { "0002" })
    expect run_command("check").exit_code == if ours == 2 and theirs > 0 { 1 } else { 0 }
  })
}

test "whatever fails, running it again finishes a merge" with scenarios {
  set_time_limit(120s)
  with_tool(() => {
    given_valkey_conflict()
    check_all_or_nothing("merge --shared theirs", reads: ["list"])
  })
}

test "whatever fails, a merge that has accepted a record has said so" with scenarios {
  set_time_limit(120s)
  with_tool(() => {
    given_valkey_conflict()
    var printed = ""
    simulate(() => { printed = run_command("merge --shared theirs").stdout })
    expect printed.contains("Accepted 0004") or run_command("list").exit_code == 2
  })
}

test "records move in rising order, and keep their numbers if some files were renamed already"
    with scenarios {
  with_tool(() => {
    base = mysql()
    branch = base.after(["new X", "new X --replaces 2", "new X --replaces 3", "new Y --replaces 4"])
    conflict(base, base.after(["new A", "new B", "new C"]), branch)
    highest = each(5, 9)
    if highest == 9 { write_file("decisions/0009-x.md", "# By hand") }
    if each(true, false) { remove_file("decisions/0002-x.md") }
    before = commit()
    result = run_command("merge --shared ours")
    expect result.stdout.lines()[..3].map(line => copy line)
      == [2, 3, 4].map(was => "Moved 000{was}-x.md to {(highest + was - 1).zero_pad(4)}-x.md")
    after = commit()

    check_out(before)
    for was in 2..=4 {
      text = before.files.get("000{was}-x.md") else continue
      if each(true, false) { continue }
      remove_file("decisions/000{was}-x.md")
      write_file("decisions/{(highest + was - 1).zero_pad(4)}-x.md", text)
    }

    expect run_command("merge --shared ours") == result
    expect commit() == after
  })
}

test "a merge and another command at once act as if one came after the other" with scenarios {
  set_time_limit(120s)
  with_tool(() => {
    given_valkey_conflict()
    check_concurrent("merge --shared theirs", each("merge --shared theirs", "new A"), reads: [
      "list", "check",
    ])
  })
}

const decided: List<Text> = ["created", "proposed", "accepted from 2025-02-01"]

test "at a rebase's next stop, no step is taken twice, and later ones follow their record"
    with scenarios {
  with_tool(() => {
    base = mysql()
    first = base.after(["new 'Use Redis' --topic cache --clause cache=Redis.", "propose 2"])
    second = valkey(first.after(["accept 2 --on 2025-02-01"]))
    third = second.after(["new Next --replaces 3.cache --clause a=A", "propose 4"])
    conflict(first, merged(base, postgres(base), first), second)
    expect output("merge --shared ours")
      == "Moved 0003-use-valkey.md to 0004-use-valkey.md\nCorrected 0004-use-valkey.md\nAccepted 0003 from 2025-02-01: Use Redis\nAccepted 0004 from 2025-04-01: Use Valkey\nMerged.\n"
    conflict(second, commit(), third)
    expect output("merge --shared ours")
      == "Moved 0004-next.md to 0005-next.md\nCorrected 0005-next.md\nMerged.\n"
    expect history(3) == decided
    expect output("accept 5").ends_with("0005 replaces 0004.cache\n")
    expect output("trace 3.cache").starts_with("0003.cache (replaced by 0004 on 2025-04-01)")
  })
}

test "whatever fails, a draft's target moves just once" with scenarios {
  set_time_limit(120s)
  with_tool(() => {
    base = mysql()
    first = redis(base)
    second = first.after(["new A --replaces 2", "new B --replaces 2 --replaces 3"])
    conflict(first, merged(base, postgres(base), first), second)
    before = commit()
    _ = output("merge --shared ours")
    expect commit().files["0004-b.md"].contains("Replaces: 0003, 0005\n")
    check_out(before)
    check_all_or_nothing("merge --shared ours", reads: ["list"])
  })
}

test "a record that has moved twice, or elsewhere on each side, is still one record"
    with scenarios {
  with_tool(() => {
    base = mysql()
    (first, trunk) = (redis(base), postgres(base))
    once = merged(base, trunk, first)
    twice = merged(trunk, trunk.after(["new Logs"]), once)
    expect output("show 4").contains("Formerly: 0002\nFormerly: 0003\n")
    (cut_from, number) = each((first, 2), (once, 3))
    branch = cut_from.after(["new Next --replaces {number} --clause a=A", "propose {number + 1}"])
    _ = merged(cut_from, twice, branch)
    expect history(4) == decided
    expect output("accept 5").ends_with("0005 replaces 0004.cache\n")
  })
}

test "two records with one title stay two, though one moved to the other's name" with scenarios {
  with_tool(() => {
    base = mysql()
    first = base.after(["new X --clause a=One", "reject 2"])
    second = first.after(["new X --clause a=Two", "propose 3"])
    _ = merged(first, merged(base, postgres(base), first), second)
    expect history(3) == ["created", "rejected"] and history(4) == ["created", "proposed"]
    expect commit().files["0003-x.md"].contains("One")
  })
}

test "after a squash, a file that's under both names is kept once, and no text is lost"
    with scenarios {
  with_tool(() => {
    base = mysql()
    first = base.after(["new X --clause a=One", "propose 2"])
    (shared_text, shared_steps, text, steps, kept): (Str, List<Text>, Str, List<Text>, List<Text>) =
      each(
        ("One", [], "One", [], ["One"]),
        ("One", [], "Two", ["propose 2"], ["Two"]),
        ("Two", ["propose 3"], "One", [], ["Two"]),
        ("One", [], "Two", [], ["Two", "One"]),
        ("Three", [], "Two", ["propose 2"], ["Two", "Three"]),
      )
    _ = merged(base, postgres(base), first)
    edit_file("0003-x.md", "One", shared_text)
    shared = commit().after(shared_steps)
    check_out(first)
    edit_file("0002-x.md", "One", text)
    files = merged(base, shared, commit().after(steps)).files
    expect ["0002-x.md", "0003-x.md"].filter_map(
      name => files.get(name).map(found => copy found.words().last() else "")
    ) == kept
    expect run_command("check").exit_code == kept.size - 1
  })
}

test "a record that was merged by hand and renumbered isn't brought in again" with scenarios {
  with_tool(() => {
    base = mysql()
    first = redis(base)
    shared = by_hand(base, postgres(base), first)
      .after(["renumber 0002-use-redis.md", "propose 3", "accept 3 --on 2025-02-01"])
    _ = merged(base, shared, valkey(first))
    expect output("list")
      == "0001  partly replaced  Use MySQL\n0002  accepted         Use Postgres\n0003  replaced         Use Redis\n0004  accepted         Use Valkey\n"
  })
}

test "a step that didn't count on its branch isn't revived when its rival loses" with scenarios {
  with_tool(() => {
    base = rivals().after(["new All --replaces 1 --clause a=A", "propose 5"])
    shared = base.after(decide(6, "Backups --replaces 1.backups --clause a=A", "2025-01-01"))
    branch = by_hand(base, base.after(["accept 5"]), base.after(["accept 2 --on 2025-01-01"]))
    _ = merged(base, shared, branch)
    expect run_command("trace 1.engine").stdout.starts_with("0001.engine (in force")
    expect run_command("check").stdout.contains(
      "0002-postgres.md was accepted from 2025-01-01 in parallel work, which doesn't count: it wouldn't do what it did on its branch. Redo it"
    )
  })
}

test "a duplicate that the branch renumbered by hand isn't moved as well" with scenarios {
  with_tool(() => {
    base = mysql()
    trunk = postgres(base)
    branch = by_hand(base, trunk, redis(base)).after(["renumber 0002-use-redis.md"])
    conflict(trunk, trunk.after(["new Logs"]), branch)
    expect output("merge --shared ours")
      == "Moved 0003-use-redis.md to 0004-use-redis.md\nMerged.\n"
    expect output("list").lines().size == 4 and history(4) == ["created"]
  })
}

test "the branch's dismissal doesn't hide an acceptance that the merge cost it" with scenarios {
  with_tool(() => {
    base = rivals()
    var (accepted, shared) = (base.after(["accept 3 --on 2025-01-01"]), base.after(["accept 2"]))
    branch = by_hand(base, accepted, base.after(["reject 3"])).after(["dismiss 3"])
    if each(true, false) { shared = merged(base, shared, accepted) }
    _ = merged(base, shared, branch)
    expect run_command("check").stdout.contains("problem: 0003-sqlite.md was accepted")
    expect run_command("dismiss 3").exit_code == 0 and run_command("check").exit_code == 0
  })
}

// Early builds saved no digest for a target, and no targets for an acceptance.
fn Commit.as_early_build(self, base: Commit) -> Commit {
  var lines = base.register(), early = copy self
  for line in @register().trim_prefix(lines).lines() {
    var entry = journal.read_line(line, 1)
    match edit entry.action {
      :proposed(proposal) => for _, edit replacement in proposal.replaces {
        replacement.digest = none
      }
      :accepted(acceptance) => acceptance.replaces = none
      else => {}
    }

    lines.add("{journal.encode(entry)}\n")
  }

  early.files["register.jsonl"] = lines
  early
}

test "an early build's steps follow a record too, and replace nothing else" with scenarios {
  with_tool(() => {
    base = mysql()
    branch = valkey(redis(base)).as_early_build(base)
    _ = merged(base, postgres(base), branch)
    expect output("trace 4.cache").starts_with("0004.cache (replaced by 0003 on 2025-04-01)")

    _ = merged(
      base,
      base.after(decide(2, "'Use Redis' --clause cache=Other.", "2025-01-01")),
      branch,
    )
    expect run_command("trace 2.cache").stdout.starts_with("0002.cache (in force")
    expect run_command("check").stdout.contains("problem: 0003-use-valkey.md was accepted")

    // The shared side proposes the same text again, when it stands for fewer clauses.
    open = rivals().after(["new All --replaces 1 --clause a=A", "propose 5"])
    late = open.after(["accept 5"]).as_early_build(open)
    _ = merged(open, open.after(["accept 2", "propose 5"]), late)
    expect run_command("trace 1.backups").stdout.starts_with("0001.backups (in force")
    expect run_command("check").stdout.contains("problem: 0005-all.md was accepted")
  })
}

test "later steps that are joined without a merge are reported under the new number"
    with scenarios {
  with_tool(() => {
    base = mysql()
    first = base.after(["new 'Use Redis' --clause cache=Redis.", "propose 2"])
    later = first.after(["accept 2 --on 2025-02-01"]).register()
    shared = merged(base, postgres(base), first)
    write_file(
      "decisions/register.jsonl",
      shared.register() + later.trim_prefix(each(first, base).register()),
    )
    expect run_command("check") == CommandResult {
      exit_code: 1,
      stdout: "problem: 0003-use-redis.md was accepted from 2025-02-01 in parallel work, which doesn't count: the number 0002 doesn't belong to 0002-use-redis.md. Redo it, or run `decisions dismiss 3`\nFound 1 problem.\n",
    }

    _ = output(each("accept 3", "dismiss 3"))
  })
}

test "later steps follow their record even if git leaves the earlier ones out of the conflict"
    with scenarios {
  with_tool(() => {
    base = mysql()
    first = redis(base).after(["new 'Use Valkey' --replaces 2 --clause cache=Valkey.", "propose 3"])
    second = first.after([
      "accept 3 --on 2025-04-01",
      "new A --replaces 2",
      "new B --replaces 3 --clause b=B",
      "propose 5",
    ])
    shared = merged(base, postgres(base), first)
    settled = each(shared, base).register()
    partial_conflict(first, shared, second, settled, skipped: first.register())
    expect output("merge --shared ours")
      == "Moved 0004-a.md to 0006-a.md\nCorrected 0006-a.md\nAccepted 0003 from 2025-04-01: Use Valkey\nMerged.\n"
    expect commit().files["0006-a.md"].contains("Replaces: 0004\n")
    expect output("trace 4.cache").starts_with("0004.cache (replaced by 0003 on 2025-04-01)")
    expect output("accept 5").ends_with("0005 replaces 0003.cache\n")
  })
}

test "a record moves even if git leaves the line that took its number outside the conflict"
    with scenarios {
  with_tool(() => {
    // The trunk has the first branch's line unchanged, as it would after a merge by hand.
    first = mysql().after(["new Logs"])
    trunk = first.after(["new 'Use Postgres'"])
    shared = trunk.after(["reject 2"])
    branch =
      first.after(decide(3, "Redis --clause a=A", "2025-02-01") + ["new Valkey --replaces 3"])
    partial_conflict(first, shared, branch, settled: trunk.register(), skipped: first.register())

    // An earlier run may have got this far.
    if each(true, false) {
      write_file("decisions/0005-redis.md", branch.files["0003-redis.md"])
      remove_file("decisions/0003-redis.md")
    }

    expect output("merge --shared ours")
      == "Moved 0003-redis.md to 0005-redis.md\nCorrected 0004-valkey.md\nAccepted 0005 from 2025-02-01: Redis\nMerged.\n"
    expect history(5) == decided
  })
}

test "a step isn't taken twice if git leaves both of its forms on the branch's side"
    with scenarios {
  with_tool(() => {
    base = mysql()
    first = base.after(["new Redis --clause a=A", "propose 2"])
    second = first.after(["accept 2 --on 2025-02-01", "new Valkey --replaces 2"])
    shared = merged(base, postgres(base), first)
    partial_conflict(first, shared, second, settled: shared.register(), skipped: base.register())
    expect output("merge --shared ours")
      == "Moved 0003-valkey.md to 0004-valkey.md\nCorrected 0004-valkey.md\nAccepted 0003 from 2025-02-01: Redis\nMerged.\n"
    expect history(3) == decided
    expect commit().files["0004-valkey.md"].contains("Replaces: 0003\n")
  })
}

// The branch took the `first` steps, merged main, which moved its Redis to 3, and took the
// `second`. Main then took 3 too. Leaves the rebase's second stop, where Redis is 4.
fn given_rebase_after_merging_main(first: [Text], second: [Text]) {
  base = Commit {}.after(["new One --clause a=A"])
  branch =
    base.after(["propose 1", "new 'Use Redis' --clause cache=Redis.", "propose 2"]).after(first)
  trunk = base.after(decide(2, "'Use Postgres' --clause db=Postgres.", "2025-01-01"))
  updated = merged(base, trunk, branch)
  shared = trunk.after(decide(3, "'Use Kafka' --clause queue=Kafka.", "2025-03-01"))
  conflict_below(updated, merged(base, shared, branch), updated.after(second), "one", "proposed")
}

test "a rebase keeps an acceptance that the branch made after it merged main" with scenarios {
  with_tool(() => {
    given_rebase_after_merging_main([], ["accept 3 --on 2025-02-01"])
    expect output("merge --shared ours") == "Accepted 0004 from 2025-02-01: Use Redis\nMerged.\n"
    expect history(4) == decided
  })
}

test "a rebase corrects a draft that the branch made after it merged main" with scenarios {
  with_tool(() => {
    given_rebase_after_merging_main(
      ["accept 2 --on 2025-02-01"],
      ["new 'Use Valkey' --clause cache=Valkey. --replaces 3"],
    )
    expect output("merge --shared ours")
      == "Moved 0004-use-valkey.md to 0005-use-valkey.md\nCorrected 0005-use-valkey.md\nMerged.\n"
    expect output("propose 5")
      == "Proposed 0005: Use Valkey\n  0005 would replace 0004.cache (Use Redis)\n"
  })
}

test "a rebase keeps an acceptance though both sides proposed another record that day"
    with scenarios {
  with_tool(() => {
    base = mysql().after(["new Two --clause a=B.", "propose 2", "new Three --clause x=X."])
    first = base.after([
      "accept 2 --on 2025-01-01",
      "propose 3",
      "new Four --replaces 2.a --clause a=C.",
      "propose 4",
    ])
    shared = merged(base, base.after(["propose 3", "new Other"]), first)
    conflict_below(first, shared, first.after(["accept 4 --on 2025-02-01"]), "three", "proposed")
    expect output("merge --shared ours") == "Accepted 0005 from 2025-02-01: Four\nMerged.\n"
    expect history(5) == decided
  })
}

test "whichever lines git settles by itself, the branch's next acceptances count" with scenarios {
  set_time_limit(120s)
  with_tool(() => {
    base =
      mysql().after(["new Logs --clause a=A --clause b=B", "new All --replaces 2 --clause a=A"])
    first = base.after(
      ["propose 2", "accept 2 --on 2025-01-01", "propose 3"]
        + decide(4, "Part --replaces 2.a --clause a=A", "2025-01-01")
        + ["propose 3", "new Redis --clause a=A", "propose 5"]
    )
    trunk = base.after(["new X", "new Y"])
    (cut_from, part, redis_number) = if each(false, true) {
      (merged(base, trunk, first), 6, 7)
    } else {
      (first, 4, 5)
    }

    second = cut_from.after(
      ["accept 3 --on 2025-02-01", "accept {redis_number} --on 2025-02-01"]
        + decide(redis_number + 1, "Next --replaces {part} --clause a=A", "2025-02-01")
    )
    shared = merged(base, trunk.after(["new Z"]), first)
    (slug, action) = each(
      ("logs", "proposed"),
      ("logs", "accepted"),
      ("part", "created"),
      ("part", "proposed"),
      ("part", "accepted"),
      ("all", "proposed"),
      ("redis", "created"),
      ("redis", "proposed"),
    )
    conflict_below(cut_from, shared, second, slug, action)
    _ = output("merge --shared ours")
    expect output("list") == """
      0001  accepted  Use MySQL
      0002  replaced  Logs
      0003  accepted  All
      0004  draft     X
      0005  draft     Y
      0006  draft     Z
      0007  replaced  Part
      0008  accepted  Redis
      0009  accepted  Next

      """
  })
}

test "two merges of one step leave different lines, so git can't join what follows them"
    with scenarios {
  with_tool(() => {
    base = rivals()
    (first, trunk) = (base.after(["new Redis", "propose 4"]), base.after(["new Kafka"]))
    line = copy merged(base, trunk, first).register().lines().last() else panic("it has lines")
    (shared, branch) = each((trunk.after(["new Next"]), first), (trunk, first.after(["new Next"])))
    expect not merged(base, shared, branch).register().contains(line)
  })
}

test "a step that git joins under a name from a merge that a rebase dropped is reported"
    with scenarios {
  with_tool(() => {
    base = mysql()
    (first, trunk) = (base.after(["new 'Use Redis' --clause a=A", "propose 2"]), postgres(base))
    updated = merged(base, trunk, first)
    later = updated.after(["accept 3 --on 2025-02-01"]).register().trim_prefix(updated.register())
    shared = merged(base, trunk.after(["new Logs"]), first)
    write_file("decisions/register.jsonl", shared.register() + later)
    expect run_command("check") == CommandResult {
      exit_code: 1,
      stdout: "problem: 0004-use-redis.md was accepted from 2025-02-01 in parallel work, which doesn't count: the number 0003 doesn't belong to 0003-use-redis.md. Redo it, or run `decisions dismiss 4`\nFound 1 problem.\n",
    }

    _ = output(each("accept 4", "dismiss 4"))
  })
}

test "a cherry-pick says that it brings in the acceptance from the commit before" with scenarios {
  with_tool(() => {
    base = mysql().after(["new 'Use Postgres' --replaces 1 --clause engine=Postgres.", "propose 2"])
    left_out = base.after(["accept 2 --on 2025-01-01"])
    conflict(left_out, base.after(["new Other"]), left_out.after(["new Logging"]))
    expect output("merge --shared ours")
      == "Moved 0003-logging.md to 0004-logging.md\nAccepted 0002 from 2025-01-01: Use Postgres\nMerged.\n"
  })
}

test "a discard on either side is kept, and taken once if both have it" with scenarios {
  with_tool(() => {
    base = rivals()
    (ours, theirs): (List<Text>, List<Text>) =
      each((["discard 4"], []), ([], ["discard 4"]), (["discard 4"], ["discard 4"]))
    _ = merged(base, base.after(["reject 2"] + ours), base.after(["reject 3"] + theirs))
    expect output("list").lines().size == 3 and commit().register().count("discarded") == 1
    expect output("new A") == "Created 0005-a.md\n"
  })
}

test "the branch can't discard what the shared side proposed or decided" with scenarios {
  with_tool(() => {
    base = rivals()
    (steps, reason): (List<Text>, Str) = each(
      (["propose 4"], "has been proposed"),
      (["propose 4", "accept 4"], "has been decided, and that's final"),
      (["reject 4"], "has been decided, and that's final"),
    )
    shared = base.after(steps)
    (listed, in_force) = (output("list"), output(""))
    branch = base.after(["discard 4"])
    _ = if each(true, false) { merged(base, shared, branch) } else { by_hand(base, shared, branch) }
    checked = run_command("check")
    expect checked.exit_code == 1
      and checked.stdout.contains(
        "problem: 0004-logs.md was discarded in parallel work, which doesn't count: 0004 {reason}. "
      )

    // Git has deleted the file.
    if steps[0] == "propose 4" {
      expect run_command("restore 4").stdout == "Restored 0004-logs.md\n"
    }

    _ = output("dismiss 4")
    expect output("") == in_force

    // A rejected draft that has no file is listed by its file's name.
    expect output("list").replace("0004-logs.md", "Logs") == listed
  })
}

test "what the branch did with a draft that the shared side discarded is reported until dismissed"
    with scenarios {
  with_tool(() => {
    base = rivals()
    shared = base.after(["discard 4"])
    (listed, in_force) = (output("list"), output("in-force --on 2025-06-01"))
    scenarios.move_clock(24h)
    (steps, done): (List<Text>, Str) = each(
      (["propose 4", "accept 4 --on 2025-01-01"], "accepted from 2025-01-01"),
      (["reject 4"], "rejected"),
      (["discard 4"], "discarded"),
    )
    branch = base.after(steps)
    _ = if each(true, false) { merged(base, shared, branch) } else { by_hand(base, shared, branch) }
    checked = run_command("check")
    expect checked.exit_code == 1
      and checked.stdout.contains(
        "problem: 0004-logs.md was {done} in parallel work, which doesn't count: 0004 has been discarded. Start a new record if it's needed, and run `decisions dismiss 4`\n"
      )
    expect output("dismiss 4") == "Dismissed what didn't count for 0004\n"
    expect output("list") == listed and output("in-force --on 2025-06-01") == in_force
  })
}

test "a number that the shared side discarded isn't given to the branch's record" with scenarios {
  with_tool(() => {
    base = mysql()
    conflict(base, base.after(["new Typo", "discard 2"]), redis(base))
    expect output("merge --shared ours")
      == "Moved 0002-use-redis.md to 0003-use-redis.md\nAccepted 0003 from 2025-02-01: Use Redis\nMerged.\n"
    expect history(3) == decided
  })
}

test "a discard doesn't touch the shared side's record with the same number" with scenarios {
  with_tool(() => {
    base = mysql()
    shared = base.after(["new Logs"])
    branch = base.after(["new Typo", "discard 2", "new Fixed"])
    if each(true, false) {
      _ = merged(base, shared, branch)
    } else {
      _ = by_hand(base, shared, branch)
    }

    expect output("list")
      == "0001  accepted  Use MySQL\n0002  draft     Logs\n0003  draft     Fixed\n"
  })
}

test "a discarded draft moves unannounced, and what named it names no other record" with scenarios {
  with_tool(() => {
    base = mysql()
    branch = base.after(["new Typo", "new Next --replaces 2 --clause a=A", "discard 2"])
    conflict(base, postgres(base), branch)
    expect output("merge --shared ours") == "Corrected 0003-next.md\nMerged.\n"
    expect run_command("propose 3").stderr == "decisions: there's no record 0004 in the register\n"
    expect output("new A") == "Created 0005-a.md\n"
  })
}

test "a discard follows a draft that has moved, and the file that git leaves is reported"
    with scenarios {
  with_tool(() => {
    base = mysql()
    first = base.after(["new Typo"])
    shared = merged(base, base.after(["new Logs"]), first)
    expect merged(first, shared, first.after(["discard 2"])).files["0003-typo.md"]
      == shared.files["0003-typo.md"]
    expect run_command("check").stdout.starts_with("problem: 0003-typo.md has been discarded.")
    remove_file("decisions/0003-typo.md")
    expect output("list") == "0001  accepted  Use MySQL\n0002  draft     Logs\n"
  })
}

test "a draft that was started again keeps its file, though the discarded one moved to its name"
    with scenarios {
  with_tool(() => {
    base = mysql()
    first = base.after(["new X --clause a=One", "discard 2"])
    second = first.after(["new X --clause a=Two"])
    conflict(first, merged(base, postgres(base), first), second)
    expect output("merge --shared ours") == "Moved 0003-x.md to 0004-x.md\nMerged.\n"
    expect commit().files["0004-x.md"].contains("Two")
  })
}

test "a discard that didn't count on its branch isn't revived when the proposal loses"
    with scenarios {
  with_tool(() => {
    base = mysql()
    draft = base.after(["new Logs --clause a=One", "new Next --replaces 2 --clause a=A"])
    shared = draft.after(["reject 2"])
    proposed = draft.after(["propose 2", "accept 2", "propose 3"])
    _ = merged(draft, shared, by_hand(draft, proposed, draft.after(["discard 3"])))
    expect run_command("show 3").stdout.contains("Status: draft")
  })
}
