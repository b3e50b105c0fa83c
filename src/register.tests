fn january(day: Int) -> Date { Date.of(2026, 1, day) else panic("not a day of January") }

fn proposal_with(labels: [Str]) -> Proposal {
  Proposal {
    title: "Title",
    text: "text",
    digest: "digest",
    clauses: labels.map(label => Clause { label, topic: "topic", text: "rule" }),
  }
}

fn with_drafts(count: Int) -> Register {
  var register = Register.new()
  for number in 1..=count { register.create(number, "{number}.md") }
  register
}

test "a number isn't given out again, even after a rejection" {
  var register = with_drafts(1)
  register.reject(1)
  expect register.create(1, "other.md") fails :number_taken(1)
}

test "only the text that was proposed can be accepted" {
  var register = with_drafts(1)
  expect register.accept(1, "digest", january(1)) fails :not_proposed(1)
  register.propose(1, proposal_with(["a"]))
  expect register.accept(1, "edited", january(1)) fails :text_changed(1)
  register.accept(1, "digest", january(1))
  expect register.record(1).stage == :accepted(proposal_with(["a"]), january(1))
}

test "a decision is final" {
  var register = with_drafts(1)
  register.propose(1, proposal_with(["a"]))
  if each(true, false) { register.accept(1, "digest", january(1)) } else { register.reject(1) }
  expect register.propose(1, proposal_with(["b"])) fails :already_decided(1)
  expect register.accept(1, "digest", january(2)) fails :already_decided(1)
  expect register.reject(1) fails :already_decided(1)
  expect register.reject(2) fails :unknown_record(2)
}
