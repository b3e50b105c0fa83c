// The commands that change something. Each edits the workspace, and returns what to print.
import time { Date }
import ./journal { Action, Entry }
import ./names { Label, Number, Reference }
import ./workspace { Workspace }

pub data Refused { message: Text }

pub data Draft {
  title: Text,
  topic: Text,
  replaces: List<Reference> = [],
  clauses: List<(Label, Text)> = [],
}

fn Draft.text(self) -> Text {
  var text = "# {@title}\n\nTopic: {@topic}\n"
  if not @replaces.is_empty() {
    text.add("Replaces: {@replaces.map(reference => "{reference}").join(", ")}\n")
  }

  text.add("\n## Context\n\n<!-- Why is this decision needed? -->\n")
  for (label, rule) in @clauses { text.add("\n## Clause: {label}\n\n{rule}\n") }
  if @clauses.is_empty() {
    text.add(
      "\n## Clause: rule\n\n<!-- State one rule. Give each rule a section and a label. -->\n"
    )
  }

  text
}

pub fn create(edit workspace: Workspace, draft: Draft, today: Date) -> Text {
  text = draft.text()

  // A run that was cut short may have written the file already.
  leftover = workspace.unregistered().first_where(number => {
    workspace.file(number, names.file_for(number, draft.title))?.contents == text.bytes
  })

  number = leftover else next_number(workspace)
  file = names.file_for(number, draft.title)
  if leftover is none { workspace.create_file(number, file, text) }
  workspace.journal.add(Entry { date: today, number, file, action: :created })
  "Created {file}\n"
}

fn next_number(workspace: Workspace) -> Number {
  workspace.next_number() else fail Refused { message: "there are no higher numbers left" }
}
