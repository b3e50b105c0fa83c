// Later steps of a branch that has been merged in part, as at a rebase's next stop or after a
// squash.
import server/scenarios {
  CommandResult, check_all_or_nothing, remove_file, run_command, write_file,
}
import ./branches {
  Commit, by_hand, check_out, commit, conflict, conflict_below, merged, partial_conflict,
}
import ./commands { edit_file, history, output, with_tool }
import ./samples { decide, mysql, postgres, redis, redis_history, rivals, valkey }

test "at a rebase's next stop, no step is taken twice, and later ones follow their record"
    with scenarios {
  with_tool(() => {
    base = mysql()
    first = base.after(["new 'Use Redis' --topic cache --clause cache=Redis.", "propose 2"])
    second = valkey(first.after(["accept 2 --on 2025-02-01"]))
    third = second.after(["new Next --replaces 3.cache --clause a=A", "propose 4"])
    conflict(first, merged(base, postgres(base), first), second)
    expect output("merge --shared ours")
      == "Moved 0003-use-valkey.md to 0004-use-valkey.md\nCorrected 0004-use-valkey.md\nAccepted 0003 from 2025-02-01: Use Redis\nAccepted 0004 from 2025-04-01: Use Valkey\nMerged.\n"
    conflict(second, commit(), third)
    expect output("merge --shared ours")
      == "Moved 0004-next.md to 0005-next.md\nCorrected 0005-next.md\nMerged.\n"
    expect history(3) == redis_history
    expect output("accept 5").ends_with("0005 replaces 0004.cache\n")
    expect output("trace 3.cache").starts_with("0003.cache (replaced by 0004 on 2025-04-01)")
  })
}

test "whatever fails, a draft's target moves just once" with scenarios {
  set_time_limit(120s)
  with_tool(() => {
    base = mysql()
    first = redis(base)
    second = first.after(["new A --replaces 2", "new B --replaces 2 --replaces 3"])
    conflict(first, merged(base, postgres(base), first), second)
    before = commit()
    _ = output("merge --shared ours")
    expect commit().files["0004-b.md"].contains("Replaces: 0003, 0005\n")
    check_out(before)
    check_all_or_nothing("merge --shared ours", reads: ["list"])
  })
}

test "a record that has moved twice, or elsewhere on each side, is still one record"
    with scenarios {
  with_tool(() => {
    base = mysql()
    (first, trunk) = (redis(base), postgres(base))
    once = merged(base, trunk, first)
    twice = merged(trunk, trunk.after(["new Logs"]), once)
    expect output("show 4").contains("Formerly: 0002\nFormerly: 0003\n")
    (cut_from, number) = each((first, 2), (once, 3))
    branch = cut_from.after(["new Next --replaces {number} --clause a=A", "propose {number + 1}"])
    _ = merged(cut_from, twice, branch)
    expect history(4) == redis_history
    expect output("accept 5").ends_with("0005 replaces 0004.cache\n")
  })
}

test "two records with one title stay two, though one moved to the other's name" with scenarios {
  with_tool(() => {
    base = mysql()
    first = base.after(["new X --clause a=One", "reject 2"])
    second = first.after(["new X --clause a=Two", "propose 3"])
    _ = merged(first, merged(base, postgres(base), first), second)
    expect history(3) == ["created", "rejected"] and history(4) == ["created", "proposed"]
    expect commit().files["0003-x.md"].contains("One")
  })
}

test "after a squash, a file that's under both names is kept once, and no text is lost"
    with scenarios {
  with_tool(() => {
    base = mysql()
    first = base.after(["new X --clause a=One", "propose 2"])
    (shared_text, shared_steps, text, steps, kept): (Str, List<Text>, Str, List<Text>, List<Text>) =
      each(
        ("One", [], "One", [], ["One"]),
        ("One", [], "Two", ["propose 2"], ["Two"]),
        ("Two", ["propose 3"], "One", [], ["Two"]),
        ("One", [], "Two", [], ["Two", "One"]),
        ("Three", [], "Two", ["propose 2"], ["Two", "Three"]),
      )
    _ = merged(base, postgres(base), first)
    edit_file("0003-x.md", "One", shared_text)
    shared = commit().after(shared_steps)
    check_out(first)
    edit_file("0002-x.md", "One", text)
    files = merged(base, shared, commit().after(steps)).files
    expect ["0002-x.md", "0003-x.md"].filter_map(
      name => files.get(name).map(found => copy found.words().last() else "")
    ) == kept
    expect run_command("check").exit_code == kept.size - 1
  })
}

test "a record that was merged by hand and renumbered isn't brought in again" with scenarios {
  with_tool(() => {
    base = mysql()
    first = redis(base)
    shared = by_hand(base, postgres(base), first)
      .after(["renumber 0002-use-redis.md", "propose 3", "accept 3 --on 2025-02-01"])
    _ = merged(base, shared, valkey(first))
    expect output("list")
      == "0001  partly replaced  Use MySQL\n0002  accepted         Use Postgres\n0003  replaced         Use Redis\n0004  accepted         Use Valkey\n"
  })
}

test "later steps that are joined without a merge are reported under the new number"
    with scenarios {
  with_tool(() => {
    base = mysql()
    first = base.after(["new 'Use Redis' --clause cache=Redis.", "propose 2"])
    later = first.after(["accept 2 --on 2025-02-01"]).register()
    shared = merged(base, postgres(base), first)
    write_file(
      "decisions/register.jsonl",
      shared.register() + later.trim_prefix(each(first, base).register()),
    )
    expect run_command("check") == CommandResult {
      exit_code: 1,
      stdout: "problem: 0003-use-redis.md was accepted from 2025-02-01 in parallel work, which doesn't count: the number 0002 doesn't belong to 0002-use-redis.md. Redo it, or run `decisions dismiss 3`\nFound 1 problem.\n",
    }

    _ = output(each("accept 3", "dismiss 3"))
  })
}

test "later steps follow their record even if git leaves the earlier ones out of the conflict"
    with scenarios {
  with_tool(() => {
    base = mysql()
    first = redis(base).after(["new 'Use Valkey' --replaces 2 --clause cache=Valkey.", "propose 3"])
    second = first.after([
      "accept 3 --on 2025-04-01",
      "new A --replaces 2",
      "new B --replaces 3 --clause b=B",
      "propose 5",
    ])
    shared = merged(base, postgres(base), first)
    settled = each(shared, base).register()
    partial_conflict(first, shared, second, settled, skipped: first.register())
    expect output("merge --shared ours")
      == "Moved 0004-a.md to 0006-a.md\nCorrected 0006-a.md\nAccepted 0003 from 2025-04-01: Use Valkey\nMerged.\n"
    expect commit().files["0006-a.md"].contains("Replaces: 0004\n")
    expect output("trace 4.cache").starts_with("0004.cache (replaced by 0003 on 2025-04-01)")
    expect output("accept 5").ends_with("0005 replaces 0003.cache\n")
  })
}

test "a record moves even if git leaves the line that took its number outside the conflict"
    with scenarios {
  with_tool(() => {
    // The trunk has the first branch's line unchanged, as it would after a merge by hand.
    first = mysql().after(["new Logs"])
    trunk = first.after(["new 'Use Postgres'"])
    shared = trunk.after(["reject 2"])
    branch =
      first.after(decide(3, "Redis --clause a=A", "2025-02-01") + ["new Valkey --replaces 3"])
    partial_conflict(first, shared, branch, settled: trunk.register(), skipped: first.register())

    // An earlier run may have got this far.
    if each(true, false) {
      write_file("decisions/0005-redis.md", branch.files["0003-redis.md"])
      remove_file("decisions/0003-redis.md")
    }

    expect output("merge --shared ours")
      == "Moved 0003-redis.md to 0005-redis.md\nCorrected 0004-valkey.md\nAccepted 0005 from 2025-02-01: Redis\nMerged.\n"
    expect history(5) == redis_history
  })
}

test "a step isn't taken twice if git leaves both of its forms on the branch's side"
    with scenarios {
  with_tool(() => {
    base = mysql()
    first = base.after(["new Redis --clause a=A", "propose 2"])
    second = first.after(["accept 2 --on 2025-02-01", "new Valkey --replaces 2"])
    shared = merged(base, postgres(base), first)
    partial_conflict(first, shared, second, settled: shared.register(), skipped: base.register())
    expect output("merge --shared ours")
      == "Moved 0003-valkey.md to 0004-valkey.md\nCorrected 0004-valkey.md\nAccepted 0003 from 2025-02-01: Redis\nMerged.\n"
    expect history(3) == redis_history
    expect commit().files["0004-valkey.md"].contains("Replaces: 0003\n")
  })
}

// The branch took the `first` steps, merged main, which moved its Redis to 3, and took the
// `second`. Main then took 3 too. Leaves the rebase's second stop, where Redis is 4.
fn given_rebase_after_merging_main(first: [Text], second: [Text]) {
  base = Commit {}.after(["new One --clause a=A"])
  branch =
    base.after(["propose 1", "new 'Use Redis' --clause cache=Redis.", "propose 2"]).after(first)
  trunk = base.after(decide(2, "'Use Postgres' --clause db=Postgres.", "2025-01-01"))
  updated = merged(base, trunk, branch)
  shared = trunk.after(decide(3, "'Use Kafka' --clause queue=Kafka.", "2025-03-01"))
  conflict_below(updated, merged(base, shared, branch), updated.after(second), "one", "proposed")
}

test "a rebase keeps an acceptance that the branch made after it merged main" with scenarios {
  with_tool(() => {
    given_rebase_after_merging_main([], ["accept 3 --on 2025-02-01"])
    expect output("merge --shared ours") == "Accepted 0004 from 2025-02-01: Use Redis\nMerged.\n"
    expect history(4) == redis_history
  })
}

test "a rebase corrects a draft that the branch made after it merged main" with scenarios {
  with_tool(() => {
    given_rebase_after_merging_main(
      ["accept 2 --on 2025-02-01"],
      ["new 'Use Valkey' --clause cache=Valkey. --replaces 3"],
    )
    expect output("merge --shared ours")
      == "Moved 0004-use-valkey.md to 0005-use-valkey.md\nCorrected 0005-use-valkey.md\nMerged.\n"
    expect output("propose 5")
      == "Proposed 0005: Use Valkey\n  0005 would replace 0004.cache (Use Redis)\n"
  })
}

test "a rebase keeps an acceptance though both sides proposed another record that day"
    with scenarios {
  with_tool(() => {
    base = mysql().after(["new Two --clause a=B.", "propose 2", "new Three --clause x=X."])
    first = base.after([
      "accept 2 --on 2025-01-01",
      "propose 3",
      "new Four --replaces 2.a --clause a=C.",
      "propose 4",
    ])
    shared = merged(base, base.after(["propose 3", "new Other"]), first)
    conflict_below(first, shared, first.after(["accept 4 --on 2025-02-01"]), "three", "proposed")
    expect output("merge --shared ours") == "Accepted 0005 from 2025-02-01: Four\nMerged.\n"
    expect history(5) == redis_history
  })
}

test "whichever lines git settles by itself, the branch's next acceptances count" with scenarios {
  set_time_limit(120s)
  with_tool(() => {
    base =
      mysql().after(["new Logs --clause a=A --clause b=B", "new All --replaces 2 --clause a=A"])
    first = base.after(
      ["propose 2", "accept 2 --on 2025-01-01", "propose 3"]
        + decide(4, "Part --replaces 2.a --clause a=A", "2025-01-01")
        + ["propose 3", "new Redis --clause a=A", "propose 5"]
    )
    trunk = base.after(["new X", "new Y"])
    (cut_from, part, redis_number) = if each(false, true) {
      (merged(base, trunk, first), 6, 7)
    } else {
      (first, 4, 5)
    }

    second = cut_from.after(
      ["accept 3 --on 2025-02-01", "accept {redis_number} --on 2025-02-01"]
        + decide(redis_number + 1, "Next --replaces {part} --clause a=A", "2025-02-01")
    )
    shared = merged(base, trunk.after(["new Z"]), first)
    (slug, action) = each(
      ("logs", "proposed"),
      ("logs", "accepted"),
      ("part", "created"),
      ("part", "proposed"),
      ("part", "accepted"),
      ("all", "proposed"),
      ("redis", "created"),
      ("redis", "proposed"),
    )
    conflict_below(cut_from, shared, second, slug, action)
    _ = output("merge --shared ours")
    expect output("list") == """
      0001  accepted  Use MySQL
      0002  replaced  Logs
      0003  accepted  All
      0004  draft     X
      0005  draft     Y
      0006  draft     Z
      0007  replaced  Part
      0008  accepted  Redis
      0009  accepted  Next

      """
  })
}

test "two merges of one step leave different lines, so git can't join what follows them"
    with scenarios {
  with_tool(() => {
    base = rivals()
    (first, trunk) = (base.after(["new Redis", "propose 4"]), base.after(["new Kafka"]))
    line = copy merged(base, trunk, first).register().lines().last() else panic("it has lines")
    (shared, branch) = each((trunk.after(["new Next"]), first), (trunk, first.after(["new Next"])))
    expect not merged(base, shared, branch).register().contains(line)
  })
}

test "a step that git joins under a name from a merge that a rebase dropped is reported"
    with scenarios {
  with_tool(() => {
    base = mysql()
    (first, trunk) = (base.after(["new 'Use Redis' --clause a=A", "propose 2"]), postgres(base))
    updated = merged(base, trunk, first)
    later = updated.after(["accept 3 --on 2025-02-01"]).register().trim_prefix(updated.register())
    shared = merged(base, trunk.after(["new Logs"]), first)
    write_file("decisions/register.jsonl", shared.register() + later)
    expect run_command("check") == CommandResult {
      exit_code: 1,
      stdout: "problem: 0004-use-redis.md was accepted from 2025-02-01 in parallel work, which doesn't count: the number 0003 doesn't belong to 0003-use-redis.md. Redo it, or run `decisions dismiss 4`\nFound 1 problem.\n",
    }

    _ = output(each("accept 4", "dismiss 4"))
  })
}
