// The commands that only read. Each returns what to print.
import time { Date }
import unicode
import ./document
import ./names { ClauseId, Number, padded }
import ./register { Clause, Register }
import ./workspace { Workspace }

pub fn list(workspace: Workspace) -> Text {
  register = workspace.journal.register
  rows: List<List<Text>> = register.records.keys().sorted().map(number => {
    [padded(number), status(register, number), title(workspace, number)]
  })

  if rows.is_empty() { "There are no records.\n" } else { unicode.format_table(rows, []) }
}

fn status(register: Register, number: Number) -> Text {
  match register.records[number].stage {
    :draft => "draft"
    :proposed(proposal) => if register.lost_target(proposal) is none {
      "proposed"
    } else {
      "sent back"
    }
    :rejected => "rejected"
    :accepted(proposal, _) => {
      replaced = proposal.clause_ids(number).count(id => register.successors.has(id))
      if replaced == 0 {
        "accepted"
      } else if replaced < proposal.clauses.size {
        "partly replaced"
      } else {
        "replaced"
      }
    }
  }
}

fn title(workspace: Workspace, number: Number) -> Text {
  record = workspace.journal.register.records[number]
  if record.stage is :proposed(proposal) | :accepted(proposal, _) { return proposal.title }
  file = workspace.file(number, record.file) else return record.file
  document.title_of(file.contents.utf8_lossy()) else record.file
}

// Topics that differ only in case are one topic, which is spelled as its first clause has it.
pub fn in_force(register: Register, day: Date, only_topic: Text?) -> Text {
  var by_topic = register.in_force(day)
    .sorted_by(id => id.number)
    .group_by(id => unicode.name_key(register.clause(id).topic))
  if only_topic is some(topic) { by_topic.retain((key, _) => key == unicode.name_key(topic)) }

  about = if only_topic is some(topic) { " about {topic}" } else { "" }
  if by_topic.is_empty() { return "Nothing{about} is in force on {day}.\n" }

  var text = "In force on {day}\n"
  for key in by_topic.keys().sorted() {
    ids = by_topic[key]
    text.add("\n{register.clause(ids[0]).topic}\n")
    for id in ids {
      text.add("  {id} (since {register.acceptance_date(id)})\n{indented(register.clause(id))}")
    }
  }

  text
}

fn indented(clause: Clause) -> Text {
  clause.text.lines().map(line => if line.is_empty() { "\n" } else { "    {line}\n" }).join("")
}
