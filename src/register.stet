// The state of every record, and the rules for changing it. Nothing here touches a file.
import time { Date }
import ./names { Number }

pub data Clause { label: Text, topic: Text, text: Text }

// What was put up for review. `text` is the whole file, and `digest` identifies that text.
pub data Proposal { title: Text, text: Text, digest: Text, clauses: List<Clause> }

pub type Stage = draft | proposed(Proposal) | accepted(Proposal, Date) | rejected

pub data Record { file: Text, stage: Stage }

pub type Refusal =
  | number_taken(Number)
  | unknown_record(Number)
  | already_decided(Number)
  | not_proposed(Number)
  | text_changed(Number)

pub type Register { pub readonly records: Map<Number, Record> = Map() }
  // A number stays with its file, and a decision stays as it was made.
  claim every method { keeps_records(old @records, @records) }

spec fn keeps_records(was: Map<Number, Record>, now: Map<Number, Record>) -> Bool {
  every number, record in was {
    now.get(number) is some(kept)
      and kept.file == record.file
      and (record.stage is :draft | :proposed(_) or kept == record)
  }
}

pub fn Register.new() -> Register { Register {} }

pub fn Stage.is_open(self) -> Bool { self is :draft | :proposed(_) }

pub fn Register.create(edit self, number: Number, file: Str) {
  claim fails == (old @records).has(number)
  claim if succeeds { @records.get(number) == Record { file, stage: :draft } }
  claim if fails { identical(self, old self) }

  if @records.has(number) { fail Refusal.number_taken(number) }
  @records[number] = Record { file, stage: :draft }
}

// A record can be proposed again, with a new text, until it's decided.
pub fn Register.propose(edit self, number: Number, proposal: Proposal) {
  claim if succeeds { @records[number].stage == :proposed(proposal) }
  claim if fails { identical(self, old self) }

  file = @open_record(number).file
  @records[number] = Record { file, stage: :proposed(proposal) }
}

// `digest` identifies the text that the reviewers agreed to.
pub fn Register.accept(edit self, number: Number, digest: Str, date: Date) {
  claim if succeeds {
    (old @records)[number].stage is :proposed(proposal)
      and proposal.digest == digest
      and @records[number].stage == :accepted(proposal, date)
  }

  claim if fails { identical(self, old self) }

  record = @open_record(number)
  :proposed(proposal) = record.stage else fail Refusal.not_proposed(number)
  if proposal.digest != digest { fail Refusal.text_changed(number) }
  @records[number] = Record { file: record.file, stage: :accepted(proposal, date) }
}

pub fn Register.reject(edit self, number: Number) {
  claim succeeds == ((old @records).get(number) is some(record) and record.stage.is_open())
  claim if succeeds { @records[number].stage is :rejected }
  claim if fails { identical(self, old self) }

  file = @open_record(number).file
  @records[number] = Record { file, stage: :rejected }
}

pub fn Register.record(self, number: Number) -> read Record {
  @records.get(number) else fail Refusal.unknown_record(number)
}

fn Register.open_record(self, number: Number) -> read Record {
  record = @record(number)
  if not record.stage.is_open() { fail Refusal.already_decided(number) }
  record
}
