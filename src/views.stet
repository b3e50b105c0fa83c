// The commands that only read. Each returns what to print.
import unicode
import ./document
import ./names { Number, padded }
import ./register { Register, Stage }
import ./workspace { Workspace }

pub fn list(workspace: Workspace) -> Text {
  register = workspace.journal.register
  rows: List<List<Text>> = register.records.keys().sorted().map(number => {
    [padded(number), status(register, number), title(workspace, number)]
  })

  if rows.is_empty() { "There are no records.\n" } else { unicode.format_table(rows, []) }
}

fn status(register: Register, number: Number) -> Text {
  match register.records[number].stage {
    :draft => "draft"
    :proposed(proposal) => if register.lost_target(proposal) is none {
      "proposed"
    } else {
      "sent back"
    }
    :rejected => "rejected"
    :accepted(proposal, _) => {
      replaced = proposal.clause_ids(number).count(id => register.successors.has(id))
      if replaced == 0 {
        "accepted"
      } else if replaced < proposal.clauses.size {
        "partly replaced"
      } else {
        "replaced"
      }
    }
  }
}

fn title(workspace: Workspace, number: Number) -> Text {
  record = workspace.journal.register.records[number]
  if record.stage is :proposed(proposal) | :accepted(proposal, _) { return proposal.title }
  file = workspace.file(number, record.file) else return record.file
  document.title_of(file.contents.utf8_lossy()) else record.file
}
