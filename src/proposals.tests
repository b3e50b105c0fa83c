import time

// Adds the next record, accepted.
fn accept(edit register: Register, text: Str) {
  number = register.records.size + 1
  register.create(number, "{number}.md")
  register.propose(number, prepare(register, text))
  register.accept(number, digests.of(text), time.date(Moment.epoch()))
}

fn replacing(list: Str) -> Text { "# New\nReplaces: {list}\n## Clause: c\nC" }

const two_clauses = "# Old\n## Clause: a\nA\n## Clause: b\nB"

fn with_two_clauses() -> Register {
  var register = Register.new()
  accept(edit register, two_clauses)
  register
}

fn targets(register: Register, list: Str) -> List<Text> {
  prepare(register, replacing(list)).replaces.map((id, _) => "{id}")
}

test "a whole record stands for the clauses that it has left" {
  var register = with_two_clauses()
  expect targets(register, "1") == ["0001.a", "0001.b"]
  accept(edit register, replacing("1.a"))
  expect targets(register, "1") == ["0001.b"]
  expect targets(register, "1.a") fails Refusal.already_replaced(_, _)
  accept(edit register, replacing("1"))
  expect targets(register, "1") fails Mistake {
    message: "every clause of 0001 is replaced already",
    ..,
  }
}

test "a clause can't be given two successors by one record" {
  expect targets(with_two_clauses(), each("1.a, 1.A", "1, 1.a", "1.a, 1", "1, 1")) fails Mistake {
    message: "it replaces 0001.a twice",
    ..,
  }
}

test "a target has to be accepted" {
  var register = with_two_clauses()
  register.create(2, "2.md")
  expect targets(register, each("2", "2.a")) fails Refusal.not_accepted(2)
  expect targets(register, "3") fails Refusal.unknown_record(3)
  expect targets(register, "1.z") fails Refusal.unknown_clause(_)
}

test "each target's successor is the clause that names it, or else the whole record" {
  text = "# New\nReplaces: 1.b\n## Clause: c\nC\n## Clause: d\nReplaces: 1.a\nD"
  whole = Replacement { file: "1.md", digest: digests.of(two_clauses) }
  expect prepare(with_two_clauses(), text).replaces == Map.of_pairs([
    (ClauseId { number: 1, label: "a" }, Replacement { ..whole, by: "d" }),
    (ClauseId { number: 1, label: "b" }, whole),
  ])
}
