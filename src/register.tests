fn january(day: Int) -> Date { Date.of(2026, 1, day) else panic("not a day of January") }

fn proposal_with(labels: [Label]) -> Proposal {
  Proposal {
    title: "Title",
    text: "text",
    digest: "digest",
    clauses: Map.of(labels, label => (copy label, Clause { topic: "topic", text: "rule" })),
  }
}

fn with_drafts(count: Int) -> Register {
  var register = Register.new()
  for number in 1..=count { register.create(number, "{number}.md") }
  register
}

test "a number isn't given out again, even after a rejection" {
  var register = with_drafts(1)
  register.reject(1)
  expect register.create(1, "other.md") fails :number_taken(1)
}

test "only the text that was proposed can be accepted" {
  var register = with_drafts(1)
  expect register.accept(1, "digest", january(1)) fails :not_proposed(1)
  register.propose(1, proposal_with(["a"]))
  expect register.accept(1, "edited", january(1)) fails :text_changed(1)
  register.accept(1, "digest", january(1))
  expect register.record(1).stage == :accepted(proposal_with(["a"]), january(1))
}

test "a decision is final" {
  var register = with_drafts(1)
  register.propose(1, proposal_with(["a"]))
  if each(true, false) { register.accept(1, "digest", january(1)) } else { register.reject(1) }
  expect register.propose(1, proposal_with(["b"])) fails :already_decided(1)
  expect register.accept(1, "digest", january(2)) fails :already_decided(1)
  expect register.reject(1) fails :already_decided(1)
  expect register.reject(2) fails :unknown_record(2)
}

test "a discarded draft is no record, but its number isn't given out again" {
  var register = with_drafts(2)
  register.discard(2)
  expect register.record(2) fails :unknown_record(2)
  expect register.propose(2, proposal_with(["a"])) fails :unknown_record(2)
  expect register.reject(2) fails :unknown_record(2)
  expect register.discard(2) fails :unknown_record(2)
  expect register.create(2, each("2.md", "other.md")) fails :number_taken(2)
  expect register.highest_number() == 2 and register.record(1).stage is :draft
}

test "only a draft can be discarded" {
  var register = with_drafts(2)
  register.propose(1, proposal_with(["a"]))
  expect register.discard(1) fails :already_proposed(1)
  register.accept(1, "digest", january(1))
  register.reject(2)
  expect register.discard(1) fails :already_decided(1)
  expect register.discard(2) fails :already_decided(2)
  expect register.discard(3) fails :unknown_record(3)
}

fn id(number: Number, label: Label) -> ClauseId { ClauseId { number, label } }

// A proposal whose one clause, "new", replaces these.
fn replacing(targets: [ClauseId]) -> Proposal {
  replaces =
    Map.of(targets, target => (target, Replacement { file: "{target.number}.md", by: "new" }))
  Proposal { ..proposal_with(["new"]), replaces }
}

// Record 1 is accepted on January 10 with the clauses a and b, and 2 and 3 are drafts.
fn with_one_accepted() -> Register {
  var register = with_drafts(3)
  register.propose(1, proposal_with(["a", "b"]))
  register.accept(1, "digest", january(10))
  register
}

test "a proposal replaces nothing until it's accepted" {
  var register = with_one_accepted()
  register.propose(2, replacing([id(1, "a")]))
  expect register.successors.is_empty()
  register.accept(2, "digest", january(10))
  expect register.successors
    == Map.of_pairs([(id(1, "a"), Successor { number: 2, label: "new", date: january(10) })])
}

test "of two proposals for one clause, the second goes back for review" {
  var register = with_one_accepted()
  late = replacing([id(1, "b"), id(1, "a")])
  register.propose(2, replacing([id(1, "a")]))
  register.propose(3, late)
  expect register.lost_target(late) is none
  register.accept(2, "digest", january(12))
  expect register.lost_target(late) == id(1, "a")
  expect register.accept(3, "digest", january(each(11, 12, 13))) fails :already_replaced(_, _)
  expect not register.successors.has(id(1, "b"))

  register.propose(3, replacing([id(2, "new")]))
  register.accept(3, "digest", january(13))
}

test "only a clause of an accepted record can be replaced" {
  var register = with_one_accepted()
  expect register.propose(2, replacing([id(1, "z")])) fails :unknown_clause(_)
  expect register.propose(2, replacing([id(2, "new")])) fails :not_accepted(2)
  expect register.propose(2, replacing([id(4, "a")])) fails :unknown_record(4)

  replaces = Map.of_pairs([(id(1, "a"), Replacement { file: "1-from-another-branch.md" })])
  expect register.propose(2, Proposal { ..proposal_with(["a"]), replaces }) fails :other_record(
    1,
    _,
  )
}

test "a successor can't be dated before what it replaces" {
  var register = with_one_accepted()
  register.propose(2, replacing([id(1, "a")]))
  expect register.accept(2, "digest", january(9)) fails :dated_before(_, _)
}

test "a clause is in force from its own day until its successor's" {
  var register = with_one_accepted()
  register.propose(2, replacing([id(1, "a")]))
  expect register.in_force(january(31)) == [id(1, "a"), id(1, "b")]
  register.accept(2, "digest", january(20))
  expect register.in_force(january(9)).is_empty()
  expect register.in_force(january(each(10, 19))) == [id(1, "a"), id(1, "b")]
  expect register.in_force(january(each(20, 31))) == [id(1, "b"), id(2, "new")]
}

test "a clause that's replaced on its first day is never in force, and doesn't come back" {
  var register = with_one_accepted()
  register.propose(2, replacing([id(1, "a")]))
  register.accept(2, "digest", january(10))
  register.propose(3, replacing([id(2, "new")]))
  register.accept(3, "digest", january(10))
  expect register.in_force(january(10)) == [id(1, "b"), id(3, "new")]
}
