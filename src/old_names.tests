import time
import server/scenarios { run_command }
import ./branches { merged, partial_conflict }
import ./commands { with_tool }
import ./journal { Action, Rejection }
import ./samples { mysql }

fn line(file: Str, action: Action) -> Text {
  number = names.leading_number(file) else panic("not a record's file")
  "{journal.encode(Entry { date: time.date(Moment.epoch()), number, file, action })}\n"
}

// The file that a step is reported under, if it names one that no line creates.
fn reported_under(file: Str, records: [Str]) -> Text {
  created = records.map(record => line(record, :created)).join("")
  journal.replay(created + line(file, :rejected(Rejection {}))).clashes[0].entry.file
}

test "a report goes to the newest record with that slug, even one that never moved" {
  expect reported_under("9-x.md", ["1-x.md", "2-x.md", "3-y.md"]) == "2-x.md"
  expect reported_under("9-z.md", ["1-x.md"]) == "9-z.md"
}

test "a report doesn't take a bare number for the slug that a move would give it" {
  expect reported_under("9-decision.md", ["1.md"]) == "9-decision.md"
  expect reported_under("9.md", ["1-decision.md"]) == "9.md"
}

test "merge takes a bare number for the slug that a move gives it" {
  home = place_named("0012-decision.md")
  expect guess_for_merge(Set.of(["9.md"]), Map.of_pairs([("7.md", home)]))
    == Map.of_pairs([("9.md", home)])
}

test "merge gives a step to a record by its slug only if just one moved record has that"
    with scenarios {
  with_tool(() => {
    // The branch's own merge moves its X to 4. The rebase drops that merge, and moves it to 5.
    (our_title, their_title) = each(("A", "Y"), ("X", "Y"), ("A", "X"))
    base = mysql()
    first = base.after(["new X", "new {their_title}"])
    trunk = base.after(["new B", "new {our_title}"])
    updated = merged(base, trunk, first)
    shared = merged(base, trunk.after(["new C"]), first)
    later = updated.after(["reject 4"])
    partial_conflict(
      updated,
      shared,
      later,
      settled: shared.register(),
      skipped: updated.register(),
    )
    is_clear = their_title != "X"
    expect run_command("merge --shared ours").stdout
      == if is_clear { "Rejected 0005\nMerged.\n" } else { "Merged.\n" }
    expect run_command("check").stdout.contains("0006-x.md was rejected") == not is_clear
  })
}
