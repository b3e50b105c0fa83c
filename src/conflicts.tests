// Reading git's conflict in the register.
import server/scenarios { CommandResult, run_command, write_file }
import ./branches { commit, conflict, joined }
import ./commands { with_tool }
import ./samples { rivals }

test "it takes several conflicts, in any style and with any line endings" with scenarios {
  with_tool(() => {
    base = rivals()
    shared = base.after(["reject 3", "propose 4", "accept 2 --on 2025-06-01"]).register()
    branch = base.after(["propose 2", "propose 4", "accept 4 --on 2025-01-01"]).register()
    [a, both, b] = shared.trim_prefix(base.register()).lines() else panic("three steps")
    [x, _, y] = branch.trim_prefix(base.register()).lines() else panic("three steps")
    (start, middle, end) = each(
      ("<<<<<<< HEAD", "=======", ">>>>>>> feature"),
      ("<<<<<<< HEAD", "||||||| 25a4685\nanything\n=======", ">>>>>>> 1a2b3c4 (A commit)"),
      ("<<<<<<<", "|||||||\n<<<<<<<<< 1\n=========\n>>>>>>>>> 2\n=======", ">>>>>>>"),
      ("<<<<<<<<<< HEAD", "==========", ">>>>>>>>>> feature"),
    )
    ending = each("\n", "\r\n")
    conflicts = joined([start, a, middle, x, end, both, start, b, middle, y, end])
    write_file("decisions/register.jsonl", (base.register() + conflicts).replace("\n", ending))
    expect run_command("merge --shared ours").stdout
      == "Accepted 0004 from 2025-01-01: Logs\nMerged.\n"
    expect commit().register() == shared.replace("\n", ending) + joined([x, y])
  })
}

test "a missing option, broken markers or a damaged line changes nothing" with scenarios {
  with_tool(() => {
    base = rivals()
    conflict(base, base.after(["reject 2"]), base.after(["reject 3"]))
    for wrong in ["merge", "merge --shared main"] { expect run_command(wrong).exit_code == 2 }

    conflicted = commit()
    misplaced = "a conflict's marker is out of place"
    for (from, to, message) in [
      ("<<<<<<< HEAD\n", "", "line 10: {misplaced}"),
      ("=======\n", "", "line 12: {misplaced}"),
      ("=======\n", "=======", "line 11: {misplaced}"),
      ("=======\n", "========\n", "line 11: {misplaced}"),
      ("=======\n", "=======\n=======\n", "line 12: {misplaced}"),
      ("=======\n", "<<<<<<< again\n=======\n", "line 11: {misplaced}"),
      (">>>>>>> feature\n", "", "line 9: a conflict is never closed"),
      (
        `postgres.md","action":{"type":"rej`,
        `x.md","action":{"type":"rej`,
        "line 10: it was changed after it was saved",
      ),
      (
        `sqlite.md","action":{"type":"rej`,
        `x.md","action":{"type":"rej`,
        "line 12: it was changed after it was saved",
      ),
    ] {
      write_file("decisions/register.jsonl", conflicted.register().replace(from, to))
      before = commit()
      expect run_command("merge --shared ours")
        == CommandResult { exit_code: 2, stderr: "decisions: register.jsonl, {message}\n" }
      expect commit() == before
    }
  })
}

test "other commands refuse a conflict, and give git's label for each side" with scenarios {
  with_tool(() => {
    base = rivals()
    conflict(base, base.after(["reject 2"]), base.after(["reject 3"]))
    nested = "||||||| base\n<<<<<<<<< one\n=========\n>>>>>>>>> two\n======="
    write_file(
      "decisions/register.jsonl",
      commit().register().replace("=======", each("=======", nested)),
    )
    before = commit()
    for command in ["", "list", "check", "new A", "add", "accept 2", "restore 1"] {
      expect run_command(command) == CommandResult {
        exit_code: 2,
        stderr: "decisions: register.jsonl, line 9: a merge conflict is left. Run `decisions merge --shared ours` if HEAD is the shared branch, or `--shared theirs` if feature is\n",
      }
    }

    expect commit() == before
  })
}
