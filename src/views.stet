// The commands that only read. Each returns what to print.
import time { Date }
import unicode
import ./document
import ./names { ClauseId, Number, Reference, padded }
import ./phrases
import ./register { Clause, Register, Successor }
import ./workspace { Workspace }

pub fn list(workspace: Workspace) -> Text {
  register = workspace.journal.register
  numbers = register.records.keys().filter(number => not register.is_discarded(number))
  rows: List<List<Text>> = numbers.sorted().map(number => {
    [padded(number), status(register, number), title(workspace, number)]
  })

  if rows.is_empty() { "There are no records.\n" } else { unicode.format_table(rows, []) }
}

fn status(register: Register, number: Number) -> Text {
  match register.records[number].stage {
    :draft => "draft"
    :proposed(proposal) => if register.lost_target(proposal) is none {
      "proposed"
    } else {
      "sent back"
    }
    :rejected => "rejected"
    :discarded => panic("a discarded draft is never shown")
    :accepted(proposal, _) => {
      replaced = proposal.clause_ids(number).count(id => register.successors.has(id))
      if replaced == 0 {
        "accepted"
      } else if replaced < proposal.clauses.size {
        "partly replaced"
      } else {
        "replaced"
      }
    }
  }
}

fn title(workspace: Workspace, number: Number) -> Text {
  record = workspace.journal.register.records[number]
  if record.stage is :proposed(proposal) | :accepted(proposal, _) { return proposal.title }
  file = workspace.file(number, record.file) else return record.file
  document.title_of(file.contents.utf8_lossy()) else record.file
}

// Topics that differ only in case are one topic, which is spelled as its first clause has it.
pub fn in_force(register: Register, day: Date, only_topic: Text?) -> Text {
  var by_topic = register.in_force(day)
    .sorted_by(id => id.number)
    .group_by(id => unicode.name_key(register.clause(id).topic))
  if only_topic is some(topic) { by_topic.retain((key, _) => key == unicode.name_key(topic)) }

  about = if only_topic is some(topic) { " about {topic}" } else { "" }
  if by_topic.is_empty() { return "Nothing{about} is in force on {day}.\n" }

  var text = "In force on {day}\n"
  for key in by_topic.keys().sorted() {
    ids = by_topic[key]
    text.add("\n{register.clause(ids[0]).topic}\n")
    for id in ids {
      text.add("  {id} (since {register.acceptance_date(id)})\n{indented(register.clause(id))}")
    }
  }

  text
}

fn indented(clause: Clause) -> Text {
  clause.text.lines().map(line => if line.is_empty() { "\n" } else { "    {line}\n" }).join("")
}

// A proposed or accepted record is shown as the register has it, whatever its file now says.
pub fn show(workspace: Workspace, number: Number) -> Text {
  register = workspace.journal.register
  record = register.record(number)
  var text = "{padded(number)}: {title(workspace, number)}\n"
  text.add("Status: {status(register, number)}\nFile: {record.file}\n")
  history = workspace.journal.history.filter(entry => entry.number == number)
  for file in Set.of(history.flat_map(entry => copy entry.former_files())) {
    if names.leading_number(file) is some(former) and former != number {
      text.add("Formerly: {padded(former)}\n")
    }
  }

  if record.stage is :proposed(proposal) | :accepted(proposal, _) {
    if not proposal.replaces.is_empty() {
      text.add("\nTargets\n{phrases.targets(register, number)}")
    }

    text.add("\nClauses\n")
    for label, clause in proposal.clauses {
      id = ClauseId { number, label }
      state = if record.stage.is_open() { "not in force" } else { fate(register, id) }
      text.add("  {id} ({clause.topic}, {state})\n{indented(clause)}")
    }
  }

  text.add("\nHistory\n")
  for entry in history { text.add("  {entry.date}  {phrases.step(entry.action)}\n") }

  text
}

// What became of an accepted clause.
fn fate(register: Register, id: ClauseId) -> Text {
  if register.successors.get(id) is some(successor) { return "replaced by {successor}" }
  "in force since {register.acceptance_date(id)}"
}

// Follows a clause to those that are in force in its place. Where the successor is a whole record,
// it follows each of that record's clauses.
pub fn trace(register: Register, start: ClauseId) -> Text {
  var text = "", waiting = Deque<ClauseId>(), seen = Set<Reference>()
  waiting.push_back(start)
  while waiting.pop_front() is some(id) {
    if not seen.add(Reference { number: id.number, label: id.label }) { continue }
    text.add("{id} ({fate(register, id)})\n{indented(register.clause(id))}")
    Successor { number, label, .. } = register.successors.get(id) else continue
    if label is some(heir) {
      waiting.push_back(ClauseId { number, label: heir })
    } else if seen.add(Reference { number }) {
      :accepted(proposal, _) = register.record(number).stage else panic("a successor is accepted")
      for heir in proposal.clause_ids(number) { waiting.push_back(heir) }
    }
  }

  text
}
