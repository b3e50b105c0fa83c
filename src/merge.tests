// These tests run the real main on a simulated machine.
import server/scenarios { CommandResult, read_file, run_command, write_file }
import ./branches { Commit, check_out, commit, conflict, joined }
import ./main

fn with_tool(scene: fn()) { scenarios.run(main.main, autostart: false, scene) }

// Runs a command that has to succeed with no warning, and returns what it printed.
fn output(arguments: Str) -> Text {
  result = run_command(arguments)
  expect (result.exit_code, result.stderr) == (0, "")
  result.stdout
}

fn decide(number: Int, arguments: Str, on: Str) -> List<Text> {
  ["new {arguments}", "propose {number}", "accept {number} --on {on}"]
}

fn mysql() -> Commit {
  Commit {}.after(
    decide(
      1,
      "'Use MySQL' --topic storage --clause engine=MySQL. --clause backups=Nightly.",
      "2024-03-01",
    )
  )
}

// What `show` lists, without the dates.
fn history(number: Int) -> List<Text> {
  lines = run_command("show {number}").stdout.cut_text("History\n").1 else panic("no history")
  lines.lines().map(line => copy line.cut_text("  ").1?.cut_text("  ").1 else panic("no date"))
}

// Has 2 and 3 as rival proposals for 1.engine, and 4 as a draft.
fn rivals() -> Commit {
  mysql().after([
    "new Postgres --replaces 1.engine --clause engine=Postgres.",
    "new SQLite --replaces 1.engine --clause engine=SQLite.",
    "new Logs --clause logs=Keep.",
    "propose 2",
    "propose 3",
  ])
}

test "the shared side wins a clause, whichever side it's on and whatever the dates" with scenarios {
  with_tool(() => {
    base = rivals()
    shared = base.after(["accept 2 --on 2025-06-01"])
    branch = base.after(["accept 3 --on 2025-01-01", "reject 4"])
    side = each("ours", "theirs")
    if side == "ours" { conflict(base, shared, branch) } else { conflict(base, branch, shared) }
    expect run_command("merge --shared {side}") == CommandResult {
      stdout: "Merged.\n",
      stderr: """
        note: 0003 is sent back for review, since 0001.engine was replaced by 0002 on 2025-06-01
        problem: 0003-sqlite.md was accepted from 2025-01-01 in parallel work, which doesn't count: 0001.engine was replaced by 0002 on 2025-06-01. Redo it, or run `decisions dismiss 3`

        """,
    }

    expect commit().register() == shared.register() + branch.register().trim_prefix(base.register())
    expect run_command("merge --shared {side}").stdout == "There's nothing to merge.\n"
  })
}

test "it takes several conflicts, in any style and with any line endings" with scenarios {
  with_tool(() => {
    base = rivals()
    shared = base.after(["reject 3", "propose 4", "accept 2 --on 2025-06-01"]).register()
    branch = base.after(["propose 2", "propose 4", "accept 4 --on 2025-01-01"]).register()
    [a, both, b] = shared.trim_prefix(base.register()).lines() else panic("three steps")
    [x, _, y] = branch.trim_prefix(base.register()).lines() else panic("three steps")
    (start, middle, end) = each(
      ("<<<<<<< HEAD", "=======", ">>>>>>> feature"),
      ("<<<<<<< HEAD", "||||||| 25a4685\nanything\n=======", ">>>>>>> 1a2b3c4 (A commit)"),
      ("<<<<<<<", "|||||||\n<<<<<<<<< 1\n=========\n>>>>>>>>> 2\n=======", ">>>>>>>"),
      ("<<<<<<<<<< HEAD", "==========", ">>>>>>>>>> feature"),
    )
    ending = each("\n", "\r\n")
    conflicts = joined([start, a, middle, x, end, both, start, b, middle, y, end])
    write_file("decisions/register.jsonl", (base.register() + conflicts).replace("\n", ending))
    expect run_command("merge --shared ours").stdout == "Merged.\n"
    expect commit().register() == shared.replace("\n", ending) + joined([x, y])
  })
}

test "a step that both sides have is taken once, unless the branch went back to it" with scenarios {
  with_tool(() => {
    base = Commit {}.after(["new A --clause a=One"])
    first = base.after(["propose 1"])
    var draft = copy base
    draft.files["0001-a.md"] = "# A\n## Clause: a\nTwo\n"
    var detour = draft.after(["propose 1"])
    detour.files["0001-a.md"] = base.files["0001-a.md"]
    (branch, proposals) = each((base, 1), (first, 2), (detour, 3))
    conflict(base, first, branch.after(["propose 1", "accept 1 --on 2020-01-01"]))
    expect output("merge --shared ours") == "Merged.\n"
    expect output("").contains("One")
    expect history(1).count(step => step == "proposed") == proposals
  })
}

test "a missing option, broken markers or a damaged line changes nothing" with scenarios {
  with_tool(() => {
    base = rivals()
    conflict(base, base.after(["reject 2"]), base.after(["reject 3"]))
    for wrong in ["merge", "merge --shared main"] { expect run_command(wrong).exit_code == 2 }

    conflicted = commit()
    misplaced = "a conflict's marker is out of place"
    for (from, to, message) in [
      ("<<<<<<< HEAD\n", "", "line 10: {misplaced}"),
      ("=======\n", "", "line 12: {misplaced}"),
      ("=======\n", "=======", "line 11: {misplaced}"),
      ("=======\n", "========\n", "line 11: {misplaced}"),
      ("=======\n", "=======\n=======\n", "line 12: {misplaced}"),
      ("=======\n", "<<<<<<< again\n=======\n", "line 11: {misplaced}"),
      (">>>>>>> feature\n", "", "line 9: a conflict is never closed"),
      (
        `postgres.md","action":{"type":"rej`,
        `x.md","action":{"type":"rej`,
        "line 10: it was changed after it was saved",
      ),
      (
        `sqlite.md","action":{"type":"rej`,
        `x.md","action":{"type":"rej`,
        "line 12: it was changed after it was saved",
      ),
    ] {
      write_file("decisions/register.jsonl", conflicted.register().replace(from, to))
      before = commit()
      expect run_command("merge --shared ours")
        == CommandResult { exit_code: 2, stderr: "decisions: register.jsonl, {message}\n" }
      expect commit() == before
    }
  })
}

test "other commands refuse a conflict, and give git's label for each side" with scenarios {
  with_tool(() => {
    base = rivals()
    conflict(base, base.after(["reject 2"]), base.after(["reject 3"]))
    nested = "||||||| base\n<<<<<<<<< one\n=========\n>>>>>>>>> two\n======="
    write_file(
      "decisions/register.jsonl",
      commit().register().replace("=======", each("=======", nested)),
    )
    before = commit()
    for command in ["", "list", "check", "new A", "add", "accept 2", "restore 1"] {
      expect run_command(command) == CommandResult {
        exit_code: 2,
        stderr: "decisions: register.jsonl, line 9: a merge conflict is left. Run `decisions merge --shared ours` if HEAD is the shared branch, or `--shared theirs` if feature is\n",
      }
    }

    expect commit() == before
  })
}
