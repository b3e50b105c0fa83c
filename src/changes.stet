// The commands that change something. Each edits the workspace, and returns what to print.
import time { Date }
import ./digests
import ./document { Mistake }
import ./journal { Acceptance, Action, Entry, Journal, Rejection }
import ./meaning { counts }
import ./names { Label, Number, Reference, padded }
import ./numbering { NoNumber }
import ./phrases
import ./proposals
import ./register { Proposal, Refusal, Register, Stage, is_accepted_by, is_replaced }
import ./workspace { File, FileChange, Workspace }

pub data Refused { message: Text }

pub data Draft {
  title: Text,
  topic: Text,
  replaces: List<Reference> = [],
  clauses: List<(Label, Text)> = [],
}

fn Draft.text(self) -> Text {
  var text = "# {@title}\n\nTopic: {@topic}\n"
  if not @replaces.is_empty() {
    text.add("Replaces: {@replaces.map(reference => "{reference}").join(", ")}\n")
  }

  text.add("\n## Context\n\n<!-- Why is this decision needed? -->\n")
  for (label, rule) in @clauses { text.add("\n## Clause: {label}\n\n{rule}\n") }
  if @clauses.is_empty() {
    text.add(
      "\n## Clause: rule\n\n<!-- State one rule. Give each rule a section and a label. -->\n"
    )
  }

  text
}

// main.stet claims that only `discard` deletes a file. Its proof needs each other command that
// changes a file to claim that it asks for no removal.
spec fn removes_a_file(workspace: Workspace) -> Bool { workspace.file_change is some(:remove(_)) }

pub fn create(edit workspace: Workspace, draft: Draft, today: Date) -> Text {
  claim if removes_a_file(workspace) { removes_a_file(old workspace) }

  text = draft.text()

  // A run that was cut short may have written the file already.
  contents = document.normalize(text)
  leftover = workspace.unregistered().first_where(number => {
    workspace.file(number, names.file_for(number, draft.title))?.contents == contents
  })

  number = leftover else workspace.next_number() else fail NoNumber.none_left
  file = names.file_for(number, draft.title)
  numbering.refuse_jump(workspace, number)
  if leftover is none { workspace.create_file(number, file, text) }
  workspace.journal.add(Entry { date: today, number, file, action: :created })
  "Created {file}\n"
}

// Registers the files that were written by hand, or that came without their lines of the register.
pub fn add(edit workspace: Workspace, allow_gap: Bool, today: Date) -> Text {
  if not allow_gap and numbering.first_jump(workspace) is some(number) {
    fail NoNumber.too_far([workspace.files[number][0].name])
  }

  var text = ""
  numbers = workspace.unregistered()
  for at, number in numbers {
    invariant every done in numbers[..at] { workspace.journal.register.records.has(done) }
    invariant every kept, _ in (old workspace).journal.register.records {
      workspace.journal.register.records.has(kept)
    }

    file = workspace.files[number][0].name
    workspace.journal.add(Entry { date: today, number, file, action: :created })
    text.add("Added {file} as a draft\n")
  }

  if text.is_empty() { "There's nothing to add.\n" } else { text }
}

// Whether a record or a file besides this one has the number, or a discarded draft had it. Of two
// files, one has to be another.
spec fn another_has(workspace: Workspace, number: Number, name: Str) -> Bool {
  (workspace.journal.register.records.get(number) is some(record)
      and (record.file != name or record.stage is :discarded))
    or workspace.files_of(number).size > 1
    or any file in workspace.files_of(number) { file.name != name }
}

// Gives the next number to a file that has a duplicate one. It never moves a registered record.
// Only `merge` does that, and only to a branch's.
pub fn renumber(edit workspace: Workspace, path: Str, today: Date) -> Text {
  // It registers nothing unless another record or file has the old number, and it only goes up.
  claim before Journal.add(_, entry) {
    named = path.cut_last('/').1 else path
    names.leading_number(named) is some(was)
      and was < entry.number
      and another_has(old workspace, was, named)
  }

  claim if removes_a_file(workspace) { removes_a_file(old workspace) }

  name = path.cut_last('/').1 else path
  taken = workspace.number_of(name)
    else fail Refused { message: "{name} isn't the name of a record" }
  if workspace.journal.register.records.get(taken) is some(record) and record.owns(name) {
    fail Refused { message: "{padded(taken)} belongs to {name}, and stays with it" }
  }

  is_gone = workspace.file(taken, name) is none
  number = if is_gone {
    moved_to(workspace, taken, name) else fail Refused { message: "{name} isn't in the folder" }
  } else if workspace.unregistered().has(taken) {
    fail Refused { message: "{name} has a number of its own. Run `decisions add`" }
  } else {
    workspace.next_number() else fail NoNumber.none_left
  }

  file = names.renumbered(name, number)
  numbering.refuse_jump(workspace, number)
  if not is_gone { workspace.move_file(taken, name, number, file) }
  workspace.journal.add(Entry { date: today, number, file, action: :created })
  "{name} is now the draft {file}\nWhere another record means this one by {padded(taken)}, write {padded(number)}.\n"
}

// The number that a run may have given this file, before it was cut short. A run only moves a file
// whose number another has, and only to a higher one.
fn moved_to(workspace: Workspace, taken: Number, name: Str) -> Number? {
  if not workspace.journal.register.records.has(taken) and workspace.files_of(taken).is_empty() {
    return none
  }

  workspace.unregistered().last_where(moved => {
    moved > taken and workspace.file(moved, names.renumbered(name, moved)) is not none
  })
}

// Writes the text that was proposed or accepted back to the record's file.
pub fn restore(edit workspace: Workspace, number: Number) -> Text {
  claim if removes_a_file(workspace) { removes_a_file(old workspace) }

  record = copy workspace.journal.register.record(number)
  name = record.file
  :proposed(proposal) | :accepted(proposal, _) = record.stage
    else fail Refused { message: "the register has no text for {name}" }
  match workspace.file(number, name).map(file => file.contents == proposal.text.bytes) {
    some(true) => "{name} matches the register already.\n"
    some(false) => {
      workspace.rewrite_file(number, name, proposal.text, "{name}.edited")
      "Restored {name}, and kept the edit as {name}.edited\n"
    }
    none => {
      workspace.create_file(number, name, proposal.text)
      "Restored {name}\n"
    }
  }
}

// It's registered and not discarded, and no other file has its number.
spec fn is_unambiguous(workspace: Workspace, number: Number) -> Bool {
  workspace.journal.register.records.get(number) is some(record)
    and record.stage is not :discarded
    and every file in workspace.files_of(number) { file.name == record.file }
}

spec fn has_clear_targets(workspace: Workspace, proposal: Proposal) -> Bool {
  every target, _ in proposal.replaces { is_unambiguous(workspace, target.number) }
}

pub fn propose(edit workspace: Workspace, number: Number, today: Date) -> Text {
  // What goes up for review is the record's own file, as it now reads.
  claim if succeeds {
    is_unambiguous(old workspace, number)
      and (old workspace).files_of(number).first() is some(file)
      and proposals.prepare((old workspace).journal.register, file.contents) returns proposal
      and has_clear_targets(old workspace, proposal)
      and workspace.journal.register.records.get(number)?.stage == Stage.proposed(proposal)
  }

  _ = workspace.journal.register.open_record(number)
  file = current_file(workspace, number)
  proposal = proposals.prepare(workspace.journal.register, file.contents) catch Mistake(mistake) {
    fail Refused { message: "{file.name}: {mistake}" }
  }

  for target, _ in proposal.replaces { refuse_duplicates(workspace, target.number) }
  add_entry(edit workspace, number, :proposed(proposal), today)
  targets = phrases.targets(workspace.journal.register, number, with_titles: true)
  "Proposed {padded(number)}: {proposal.title}\n{targets}"
}

spec fn can_accept(workspace: Workspace, number: Number, from: Date, today: Date) -> Bool {
  records = workspace.journal.register.records
  from <= today
    and is_unambiguous(workspace, number)
    and records[number].stage is :proposed(proposal)
    and workspace.files_of(number).first() is some(file)
    and digests.of(file.contents) == proposal.digest
    and has_clear_targets(workspace, proposal)
    and every target, _ in proposal.replaces {
      is_accepted_by(records, target, from) and not is_replaced(records, target)
    }
}

// Whatever register a line with this action is merged into, it accepts what was reviewed or
// nothing.
spec fn accepts_just(action: Action, reviewed: Proposal) -> Bool {
  every merged: Register, line: Entry {
    if line.action == action and counts(SpecMap.of(merged.records), line) {
      merged.records.get(line.number)?.stage is some(:proposed(proposal))
        and proposal.digest == reviewed.digest
        and proposal.replaces == reviewed.replaces
    }
  }
}

pub fn accept(edit workspace: Workspace, number: Number, from: Date, today: Date) -> Text {
  claim succeeds == can_accept(old workspace, number, from, today)
  claim if succeeds {
    (old workspace).journal.register.records[number].stage is :proposed(proposal)
      and workspace.journal.register.records.get(number)?.stage == Stage.accepted(proposal, from)
  }

  claim before add_entry(_, _, action, _) {
    if can_accept(old workspace, number, from, today) {
      (old workspace).journal.register.records[number].stage is :proposed(reviewed)
        and accepts_just(action, reviewed)
    }
  }

  if from > today { fail Refused { message: "{from} is in the future" } }
  :proposed(proposal) =
    copy workspace.journal.register.open_record(number).stage else fail Refusal.not_proposed(number)
  for target, _ in proposal.replaces { refuse_duplicates(workspace, target.number) }
  digest = digests.of(current_file(workspace, number).contents)
  acceptance = Acceptance { digest, from, replaces: proposal.replaces }
  add_entry(edit workspace, number, :accepted(acceptance), today) catch e {
    fail match e {
      :already_replaced(_, _) => Refused {
        message: "{padded(number)} is sent back for review, since {e}. Revise it and propose it again",
      }
      :text_changed(_) => Refused { message: "{e}. Propose it again" }
      else => Refused { message: "{e}" }
    }
  }

  register = workspace.journal.register
  phrases.decision(register, number) + phrases.targets(register, number)
}

// This needs no file, so it also closes a proposal whose file was deleted.
pub fn reject(edit workspace: Workspace, number: Number, reason: Text?, today: Date) -> Text {
  claim succeeds
    == (is_unambiguous(old workspace, number)
      and (old workspace).journal.register.records[number].stage is :draft | :proposed(_))
  claim if succeeds {
    workspace.journal.register.records.get(number)?.stage is some(:rejected)
  }

  refuse_duplicates(workspace, number)
  add_entry(edit workspace, number, :rejected(Rejection { reason }), today)
  phrases.decision(workspace.journal.register, number)
}

// Deletes a draft that was made by mistake. Its number stays taken.
pub fn discard(edit workspace: Workspace, number: Number, today: Date) -> Text {
  claim succeeds
    == (is_unambiguous(old workspace, number)
      and (old workspace).journal.register.records[number].stage is :draft)
  claim if succeeds {
    workspace.journal.register.records.get(number)?.stage is some(:discarded)
      and workspace.file_change
        == FileChange.remove((old workspace).journal.register.records[number].file)
  }

  file = (copy workspace.journal.register.draft(number).file) catch e {
    if e is not :already_proposed(_) { fail e }
    fail Refused { message: "{e}, so it can't be discarded. Use `decisions reject {number}`" }
  }

  refuse_duplicates(workspace, number)
  add_entry(edit workspace, number, :discarded, today)
  workspace.remove_file(number, file)
  "Discarded {file}\n"
}

// Records that someone has seen what a merge cost this record, so that it's no longer reported.
// That goes for a discarded draft too, since nothing else can end its report.
pub fn dismiss(edit workspace: Workspace, number: Number, today: Date) -> Text {
  file = copy workspace.journal.register.records.get(number)?.file
    else fail Refusal.unknown_record(number)
  if not workspace.journal.clashes.any(clash => clash.entry.file == file) {
    if workspace.journal.register.is_discarded(number) { fail Refusal.unknown_record(number) }
    fail Refused { message: "there's nothing to dismiss for {padded(number)}" }
  }

  workspace.journal.add(Entry { date: today, number, file, action: :dismissed })
  "Dismissed what didn't count for {padded(number)}\n"
}

fn add_entry(edit workspace: Workspace, number: Number, action: Action, today: Date) {
  claim if succeeds and action is :proposed(proposal) {
    workspace.journal.register.records.get(number)?.stage == Stage.proposed(proposal)
  }

  file = workspace.journal.register.record(number).file
  workspace.journal.add(Entry { date: today, number, file, action })
}

fn current_file(workspace: Workspace, number: Number) -> read File {
  refuse_duplicates(workspace, number)
  name = workspace.journal.register.record(number).file
  workspace.file(number, name) else fail Refused { message: "{name} is missing" }
}

// While another file has a record's number, there's no telling which of them someone means.
fn refuse_duplicates(workspace: Workspace, number: Number) {
  claim succeeds == is_unambiguous(workspace, number)

  name = workspace.journal.register.record(number).file
  if workspace.files_of(number).first_where(file => file.name != name) is some(other) {
    fail Refused { message: "{padded(number)} could mean {name} or {other.name}" }
  }
}
