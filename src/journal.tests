import sim
import tasks
import time
import ./proposals

const day = time.date(Moment.epoch())

fn Journal.act(edit self, file: Str, action: Action) {
  number = names.number_of(file) else panic("not a record's file")
  @add(Entry { date: day, number, file, action })
}

// The lines that a branch adds to `base`, as it takes a new record as far as its acceptance.
fn accepting(base: Str, file: Str, replaces: Str = "") -> Text {
  var journal = replay(base)
  text =
    "# {file}\n{if replaces.is_empty() { "" } else { "Replaces: {replaces}" }}\n## Clause: a\nA"
  journal.act(file, :created)
  journal.act(file, :proposed(proposals.prepare(journal.register, text)))
  journal.act(file, :accepted(Acceptance { digest: digests.of(text), from: day }))
  journal.unsaved
}

fn in_force(saved: Str) -> List<Text> { replay(saved).register.in_force(day).map(id => "{id}") }

test "what's saved is read back, whatever a checkout does to its line endings" {
  first = accepting("", "1-a.md")
  saved = (first + accepting(first, "2-b.md", "1.a")).replace("\n", each("\n", "\r\n"))
  expect in_force(saved) == ["0002.a"]
  expect replay(saved).history.size == 6 and replay(saved).clashes.is_empty()
}

test "lines that early builds saved, which say less about their targets, still count" {
  lines = [
    `{"entry":{"date":"2027-01-06","number":1,"file":"1.md","action":{"type":"created"}},"checksum":"8fc6160ed915d3a9"}`,
    `{"entry":{"date":"2027-01-06","number":2,"file":"2.md","action":{"type":"created"}},"checksum":"2e16b44f4d057cb9"}`,
    `{"entry":{"date":"2027-01-06","number":1,"file":"1.md","action":{"type":"proposed","title":"A","text":"# A\n## Clause: a\nA\n","digest":"681552e1ba377059207acc3f508cc1b6e0336914c50bec3292fe90f91a13df22","clauses":{"a":{"topic":"general","text":"A"}},"replaces":{}}},"checksum":"337214d703077874"}`,
    `{"entry":{"date":"2027-01-06","number":1,"file":"1.md","action":{"type":"accepted","digest":"681552e1ba377059207acc3f508cc1b6e0336914c50bec3292fe90f91a13df22","from":"1970-01-01"}},"checksum":"8e7617ca6c75776e"}`,
    `{"entry":{"date":"2027-01-06","number":2,"file":"2.md","action":{"type":"proposed","title":"B","text":"# B\nReplaces: 1\n## Clause: a\nB\n","digest":"e9fb1158ab343c38a87bdf001f02c9234843fe9605db4167ad15fa192aea2fb4","clauses":{"a":{"topic":"general","text":"B"}},"replaces":{"0001.a":{"file":"1.md"}}}},"checksum":"3de01fc13f60bfba"}`,
    `{"entry":{"date":"2027-01-06","number":2,"file":"2.md","action":{"type":"accepted","digest":"e9fb1158ab343c38a87bdf001f02c9234843fe9605db4167ad15fa192aea2fb4","from":"1970-01-01"}},"checksum":"a2b7b17d1a185950"}`,
  ]
  expect in_force(lines.join("\n")) == ["0002.a"]
}

test "any entry reads back as it was" (date: Date, number: Number, action: Action) {
  entry = Entry { date, number, file: "{number}.md", action }
  expect decode(encode(entry)) == entry
}

test "of two branches that replace one clause, the first keeps it" {
  base = accepting("", "1-a.md")
  merged = base + accepting(base, "3-ours.md", "1") + accepting(base, "2-theirs.md", "1")
  expect in_force(merged) == ["0003.a"]
  expect replay(merged).clashes is [Clash { refusal: :already_replaced(_, _), .. }]
}

test "a branch that loses a number doesn't replace the winner's clauses by mistake" {
  theirs = accepting("", "1-theirs.md")
  merged = accepting("", "1-ours.md") + theirs + accepting(theirs, "2-next.md", "1.a")
  expect in_force(merged) == ["0001.a"]
  expect replay(merged).register.record(1).file == "1-ours.md"
  expect replay(merged).register.record(2).stage is :draft
}

test "a duplicate's steps aren't reported for another record that has its title" {
  first = accepting("", "1-a.md")
  merged = first + accepting(first, "2-b.md") + accepting(first, "2-a.md")
  expect replay(merged).clashes.map(clash => copy clash.entry.file)
    == ["2-a.md", "2-a.md", "2-a.md"]
}

test "of a discard and a proposal on two branches, the first stands" {
  var discarding = replay("")
  discarding.act("1-a.md", :created)
  discarding.act("1-a.md", :discarded)
  (discarded, accepted) = (discarding.unsaved, accepting("", "1-a.md"))
  expect in_force(accepted + discarded) == ["0001.a"]
  expect replay(accepted + discarded).clashes.map(clash => clash.refusal) == [:already_decided(1)]
  expect replay(discarded + accepted).register.is_discarded(1)
  expect replay(discarded + accepted).clashes.map(clash => clash.refusal)
    == [:discarded(1), :discarded(1)]
}

test "a damaged register is refused, with the line" {
  saved = accepting("", "1-a.md")
  expect replay(saved.replace("Clause", "Cause")) fails Damage {
    line: 2,
    message: "it was changed after it was saved",
  }

  expect replay(saved[..saved.size - 5]) fails Damage { line: 3, .. }
  expect replay(saved + "<<<<<<< HEAD\n") fails Damage { line: 4, .. }
  expect replay(encode(Entry {
    date: day,
    number: 1,
    file: "notes.txt",
    action: :created,
  })) fails Damage { line: 1, message: "its file doesn't have its number" }
}

test "no changed byte changes an entry unseen" (position: u16, byte: u8) {
  saved = accepting("", "1-a.md")
  var damaged = copy saved.bytes
  damaged[Int(position) % damaged.size] = byte
  history = replay(saved).history
  expect (replay(damaged).history == history) catch Damage(_) { true }
}

test "a line that both branches have counts once, and isn't a clash" {
  saved = accepting("", "1-a.md")
  expect replay(saved + saved).history == replay(saved).history
  expect replay(saved + saved).clashes.is_empty()
}

test "a line that a later run would refuse is never added" {
  sim.allow_panics(1)
  expect tasks.isolated(() => {
    var journal = replay("")
    journal.add(Entry { date: day, number: 1, file: "notes.txt", action: :created })
  }) fails tasks.StopReport { .. }
}
