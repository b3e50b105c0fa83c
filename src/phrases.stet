// The words for a record's steps and targets, which several commands print.
import ./journal { Action }
import ./names { Number, Reference, padded }
import ./register { Register }

// Says that a record has just been accepted or rejected.
pub fn decision(register: Register, number: Number) -> Text {
  match register.records[number].stage {
    :accepted(proposal, from) => "Accepted {padded(number)} from {from}: {proposal.title}\n"
    :rejected => "Rejected {padded(number)}\n"
    :draft | :proposed(_) | :discarded => panic("it has been decided")
  }
}

// A line for each clause that a proposed or accepted record replaces. A number can come to mean
// another record in a merge, so `with_titles` helps to review them.
pub fn targets(register: Register, number: Number, with_titles: Bool = false) -> Text {
  stage = register.records[number].stage
  :proposed(proposal) | :accepted(proposal, _) = stage else panic("it has been proposed")
  verb = if stage.is_open() { "would replace" } else { "replaces" }
  var text = ""
  for target, replacement in proposal.replaces {
    text.add("  {Reference { number, label: replacement.by }} {verb} {target}")
    if with_titles {
      earlier = register.accepted_proposal(target.number) catch _ { panic("a target is accepted") }
      text.add(" ({earlier.title})")
    }

    text.add("\n")
  }

  text
}

pub fn step(action: Action) -> Text {
  match action {
    :created => "created"
    :dismissed => "dismissed what didn't count after a merge"
    :discarded => "discarded"
    :proposed(_) => "proposed"
    :accepted(acceptance) => "accepted from {acceptance.from}"
    :rejected(rejection) => if rejection.reason is some(reason) {
      "rejected: {reason}"
    } else {
      "rejected"
    }
  }
}
