// Compares the folder with the register, as every run does.
import diff
import ./journal { Clash, Entry }
import ./names { ClauseId, Number, padded }
import ./numbering
import ./phrases
import ./register { Record, Stage }
import ./workspace { File, Workspace }

pub type Finding =
  | edited(Number)  // an accepted record's file no longer has the accepted text
  | missing(Number)
  | duplicate(Number, file: Text)
  | unregistered(file: Text)
  | too_far_ahead(file: Text)  // it's unregistered, and a plain `add` would refuse it
  | clash(Clash)               // a merge brought in a line that doesn't count
  | revised(Number)            // a proposal's file has changed since it was proposed
  | sent_back(Number, ClauseId)

// The others are a normal part of review, and don't fail a check.
pub table is_problem(finding: Finding) -> Bool {
  :edited(_) or :missing(_) or :duplicate(_, _) or :clash(_) => true
  :unregistered(_) or :too_far_ahead(_)                      => true
  :revised(_) or :sent_back(_, _)                            => false
}

// Whether a finding about a file is no false alarm.
spec fn is_true(workspace: Workspace, finding: Finding) -> Bool {
  records = workspace.journal.register.records
  match finding {
    :edited(number) => records.get(number) is some(record)
      and record.stage is :accepted(proposal, _)
      and any file in workspace.files_of(number) {
        file.name == record.file and file.contents != proposal.text.bytes
      }
    :missing(number) => records.get(number) is some(record)
      and record.stage is not :rejected | :discarded
      and every file in workspace.files_of(number) { file.name != record.file }
    :duplicate(number, name) => (any file in workspace.files_of(number) { file.name == name })
      and if records.get(number) is some(record) {
        record.file != name or record.stage is :discarded
      } else {
        workspace.files_of(number).size > 1
      }
    :unregistered(_) | :too_far_ahead(_) | :clash(_) | :revised(_) | :sent_back(_, _) => true
  }
}

pub fn compare(workspace: Workspace) -> List<Finding> {
  // An accepted record is reported unless its file is there with the accepted text.
  claim every number, record in workspace.journal.register.records {
    if record.stage is :accepted(proposal, _) {
      result.has(:edited(number))
        or result.has(:missing(number))
        or any file in workspace.files_of(number) {
          file.name == record.file and file.contents == proposal.text.bytes
        }
    }
  }

  // A file is reported unless the register gives its number to that file, and hasn't discarded it.
  claim every number, files in workspace.files {
    every file in files {
      result.has(:duplicate(number, file.name))
        or result.has(:unregistered(file.name))
        or result.has(:too_far_ahead(file.name))
        or (workspace.journal.register.records.get(number) is some(record)
          and record.file == file.name
          and record.stage is not :discarded)
    }
  }

  // So is a step that a merge cost a registered record.
  claim every clash in workspace.journal.clashes {
    if clash.entry.action is not :created
        and workspace.journal.register.records.get(clash.entry.number)?.file == clash.entry.file {
      result.has(:clash(clash))
    }
  }

  claim every finding in result { is_true(workspace, finding) }

  var findings = List<Finding>()
  for number, record in workspace.journal.register.records {
    findings.append(compare_record(workspace, number, record))
  }

  first_jump = numbering.first_jump(workspace)
  for number, files in workspace.files {
    owner = workspace.journal.register.records.get(number)
    findings.append(compare_files(number, files, owner, first_jump))
  }

  for clash in workspace.journal.clashes {
    if matters(workspace, clash.entry) { findings.push(:clash(clash)) }
  }

  findings
}

// A file that lost its number is reported as a duplicate, and its lines are of no more interest
// once it's renumbered.
fn matters(workspace: Workspace, entry: Entry) -> Bool {
  entry.action is not :created
    and (is_registered(workspace, entry) or workspace.file(entry.number, entry.file) is not none)
}

fn is_registered(workspace: Workspace, entry: Entry) -> Bool {
  workspace.journal.register.records.get(entry.number)?.file == entry.file
}

fn compare_record(workspace: Workspace, number: Number, record: Record) -> List<Finding> {
  claim if record.stage is :accepted(proposal, _) {
    result.has(:edited(number))
      or result.has(:missing(number))
      or any file in workspace.files_of(number) {
        file.name == record.file and file.contents == proposal.text.bytes
      }
  }

  claim if identical(workspace.journal.register.records.get(number), some(record)) {
    every finding in result { is_true(workspace, finding) }
  }

  if record.stage is :rejected | :discarded { return [] }
  file = workspace.file(number, record.file) else return [:missing(number)]
  match record.stage {
    :accepted(proposal, _) if file.contents != proposal.text.bytes => [:edited(number)]
    :proposed(proposal) => if workspace.journal.register.lost_target(proposal) is some(target) {
      [:sent_back(number, target)]
    } else if file.contents != proposal.text.bytes {
      [:revised(number)]
    } else {
      []
    }
    :draft | :accepted(_, _) | :rejected | :discarded => []
  }
}

// `owner` is the record that the register gives this number to.
fn compare_files(
  number: Number,
  files: [File],
  owner: read Record?,
  first_jump: Number?,
) -> List<Finding> {
  claim every file in files {
    result.has(:duplicate(number, file.name))
      or result.has(:unregistered(file.name))
      or result.has(:too_far_ahead(file.name))
      or (owner is some(record) and record.owns(file.name))
  }

  claim every finding in result {
    finding is :unregistered(_) | :too_far_ahead(_)
      or (finding is :duplicate(its_number, name)
        and its_number == number
        and (any file in files { file.name == name })
        and if owner is some(record) { not record.owns(name) } else { files.size > 1 })
  }

  if owner is none and files.size == 1 {
    if first_jump is some(first) and first <= number { return [:too_far_ahead(files[0].name)] }
    return [:unregistered(files[0].name)]
  }

  files
    .filter(file => not (owner is some(record) and record.owns(file.name)))
    .map(file => Finding.duplicate(number, file.name))
}

pub fn describe(workspace: Workspace, finding: Finding) -> Text {
  register = workspace.journal.register
  message = match finding {
    :edited(number) => "{register.records[number].file} was edited after it was accepted. Run `decisions restore {number}`"
    :missing(number) => {
      record = register.records[number]
      remedy = if record.stage is :draft { "discard" } else { "restore" }
      "{record.file} is missing. Put it back, or run `decisions {remedy} {number}`"
    }
    :duplicate(number, file) if register.is_discarded(number) => if register.records[number].file
        == file {
      "{file} has been discarded. Delete it, or run `decisions renumber {file}`"
    } else {
      "{file} has the number of a discarded draft. Run `decisions renumber {file}`"
    }
    :duplicate(number, file) => if register.records.get(number) is some(record) {
      "{file} has the number of {record.file}. Run `decisions renumber {file}`"
    } else {
      "{file} shares its number with another new file. Run `decisions renumber` on one"
    }
    :unregistered(file) => "{file} isn't in the register. Run `decisions add`"
    :too_far_ahead(file) => numbering.advice(file)
    :clash(Clash { entry, refusal }) => {
      remedy = if not is_registered(workspace, entry) {
        ""
      } else if register.is_discarded(entry.number) {
        ". Start a new record if it's needed, and run `decisions dismiss {entry.number}`"
      } else {
        ". Redo it, or run `decisions dismiss {entry.number}`"
      }

      "{entry.file} was {phrases.step(entry.action)} in parallel work, which doesn't count: {refusal}{remedy}"
    }
    :revised(number) => "{padded(number)} was edited after it was proposed. Propose it again"
    :sent_back(number, target) => "{padded(number)} is sent back for review, since {target} was replaced by {register.successors[target]}"
  }

  "{if is_problem(finding) { "problem" } else { "note" }}: {message}"
}

// Lists the findings, with what each edit to an accepted text changed.
pub fn report(workspace: Workspace, findings: [Finding]) -> Text {
  var text = ""
  for finding in findings {
    text.add("{describe(workspace, finding)}\n")
    if finding is :edited(number) { text.add(edits(workspace, number)) }
  }

  problems = findings.count(is_problem)
  if problems == 0 { return "{text}The folder matches the register.\n" }
  "{text}Found {problems.with_noun("problem", "problems")}.\n"
}

fn edits(workspace: Workspace, number: Number) -> Text {
  record = workspace.journal.register.records[number]
  :accepted(proposal, _) = record.stage else panic("only an accepted record counts as edited")
  file = workspace.file(number, record.file) else panic("an edited record has a file")
  hunks = diff.unified(proposal.text, file.contents, 1).utf8_lossy()
  hunks.lines().map(line => "  {line}\n").join("")
}
