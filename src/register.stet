// The state of every record, and the rules for changing it. Nothing here touches a file.
import time { Date }
import ./names { ClauseId, Label, Number, Reference, padded }

pub data Clause { topic: Text, text: Text }

// How a proposal replaces one clause. `by` is the label of the clause that takes its place, or none
// if the record as a whole does. `file` and `digest` identify the accepted text that has the
// clause, since its number alone can come to mean another when two branches are merged. Lines that
// early builds saved have no `digest`.
pub data Replacement { file: Text, digest: Text? = none, by: Label? = none }

// What was put up for review. `text` is the whole file, and `digest` identifies that text.
pub data Proposal {
  title: Text,
  text: Text,
  digest: Text,
  clauses: Map<Label, Clause>,
  replaces: Map<ClauseId, Replacement> = Map(),
}

// A discarded draft is only kept so that its number is never used again.
pub type Stage = draft | proposed(Proposal) | accepted(Proposal, Date) | rejected | discarded

pub data Record { file: Text, stage: Stage }

// A discarded draft has no file, even if one comes back under its name.
pub fn Record.owns(self, file: Str) -> Bool { @file == file and @stage is not :discarded }

// What took a clause's place, and from which day: a record, or its clause with this label.
pub data Successor { number: Number, label: Label?, date: Date }

pub Successor is Shown {
  fn text(self) -> Text { "{Reference { number: @number, label: @label }} on {@date}" }
}

pub type Refusal =
  | number_taken(Number)
  | unknown_record(Number)
  | already_decided(Number)
  | already_proposed(Number)
  | discarded(Number)
  | not_proposed(Number)
  | text_changed(Number)
  | targets_changed(Number)
  | not_accepted(Number)
  | other_record(Number, file: Text)
  | other_text(Number)
  | unknown_clause(ClauseId)
  | already_replaced(ClauseId, Successor)
  | dated_before(ClauseId, Date)
  | void

pub Refusal is Shown {
  fn text(self) -> Text {
    match self {
      :number_taken(number) => "the number {padded(number)} is taken"
      :unknown_record(number) => "there's no record {padded(number)} in the register"
      :already_decided(number) => "{padded(number)} has been decided, and that's final"
      :already_proposed(number) => "{padded(number)} has been proposed"
      :discarded(number) => "{padded(number)} has been discarded"
      :not_proposed(number) => "{padded(number)} hasn't been proposed"
      :text_changed(number) => "{padded(number)} isn't the text that was proposed"
      :targets_changed(number) => "{padded(number)} is now proposed with other targets"
      :not_accepted(number) => "{padded(number)} isn't an accepted record"
      :other_record(number, file) => "the number {padded(number)} doesn't belong to {file}"
      :other_text(number) => "{padded(number)} was accepted with another text"
      :unknown_clause(id) => "there's no clause {id}"
      :already_replaced(id, successor) => "{id} was replaced by {successor}"
      :dated_before(id, date) => "it can't replace {id} before that was accepted, on {date}"
      :void => "it wouldn't do what it did on its branch"
    }
  }
}

pub type Register {
  pub readonly records: Map<Number, Record> = Map(),
  pub readonly successors: Map<ClauseId, Successor> = Map(),
}
  // A clause that an accepted record replaces leads to that record, and so to no other.
  claim every number, record in @records {
    if record.stage is :accepted(proposal, date) {
      every target, replacement in proposal.replaces {
        @successors.get(target) == Successor { number, label: replacement.by, date }
      }
    }
  }
  // Only an accepted record replaces anything, and only a clause that was accepted no later.
  claim every target, successor in @successors {
    replaces_on(@records, successor.number, target, successor.date)
      and is_accepted_by(@records, target, successor.date)
  }
  // A number stays with its file, a decision stays as it was made, and no proposal is discarded.
  claim every method { keeps_records(old @records, @records) }
  // Nothing but an acceptance changes what's in force, on any day.
  claim every method except [accept] {
    every id: ClauseId, day: Date { applies(@records, id, day) == applies(old @records, id, day) }
  }

spec fn replaces_on(records: Map<Number, Record>, number: Number, id: ClauseId, day: Date) -> Bool {
  records.get(number) is some(record)
    and record.stage is :accepted(proposal, date)
    and proposal.replaces.has(id)
    and date == day
}

pub spec fn is_accepted_by(records: Map<Number, Record>, id: ClauseId, day: Date) -> Bool {
  records.get(id.number) is some(record)
    and record.stage is :accepted(proposal, date)
    and proposal.clauses.has(id.label)
    and date <= day
}

// Whether any accepted record replaces this clause.
pub spec fn is_replaced(records: Map<Number, Record>, id: ClauseId) -> Bool {
  any _, record in records {
    record.stage is :accepted(proposal, _) and proposal.replaces.has(id)
  }
}

// What "in force" means. It reads only the accepted records, and not the index of successors.
spec fn applies(records: Map<Number, Record>, id: ClauseId, day: Date) -> Bool {
  is_accepted_by(records, id, day) and not is_replaced_by(records, id, day)
}

spec fn is_replaced_by(records: Map<Number, Record>, id: ClauseId, day: Date) -> Bool {
  any _, record in records {
    record.stage is :accepted(proposal, date) and proposal.replaces.has(id) and date <= day
  }
}

pub spec fn keeps_records(was: Map<Number, Record>, now: Map<Number, Record>) -> Bool {
  every number, record in was {
    now.get(number) is some(kept)
      and kept.file == record.file
      and (record.stage is :draft | :proposed(_) or identical(kept, record))
      and (record.stage is not :proposed(_) or kept.stage is not :draft | :discarded)
  }
}

spec fn leaves_others_alone(
  was: Map<Number, Record>,
  now: Map<Number, Record>,
  number: Number,
) -> Bool {
  every other: Number { other == number or identical(now.get(other), was.get(other)) }
}

pub fn Register.new() -> Register {
  claim result.records.is_empty()

  Register {}
}

pub fn Stage.is_open(self) -> Bool { self is :draft | :proposed(_) }

pub fn Register.create(edit self, number: Number, file: Str) {
  claim fails == (old @records).has(number)
  claim if succeeds { @records.get(number) == Record { file, stage: :draft } }
  claim leaves_others_alone(old @records, @records, number)
  claim if fails { identical(self, old self) }

  if @records.has(number) { fail Refusal.number_taken(number) }
  @records[number] = Record { file, stage: :draft }
}

// A record can be proposed again, with a new text, until it's decided. A target that's replaced
// already isn't refused here: a proposal from another branch then arrives as sent back.
pub fn Register.propose(edit self, number: Number, proposal: Proposal) {
  claim succeeds
    == ((old @records).get(number) is some(record)
      and record.stage is :draft | :proposed(_)
      and every target, replacement in proposal.replaces {
        (old @records).get(target.number) is some(earlier)
          and earlier.file == replacement.file
          and earlier.stage is :accepted(accepted, _)
          and (replacement.digest is none or replacement.digest == accepted.digest)
          and accepted.clauses.has(target.label)
      })

  claim if succeeds { identical(@records[number].stage, :proposed(proposal)) }
  claim leaves_others_alone(old @records, @records, number)
  claim identical(@successors, old @successors)
  claim if fails { identical(self, old self) }

  @check_proposal(number, proposal)
  @records[number] = Record { file: @records[number].file, stage: :proposed(proposal) }
}

pub fn Register.check_proposal(self, number: Number, proposal: Proposal) {
  _ = @open_record(number)
  for target, replacement in proposal.replaces {
    if @record(target.number).file != replacement.file {
      fail Refusal.other_record(target.number, replacement.file)
    }

    if replacement.digest is some(seen) and seen != @accepted_proposal(target.number).digest {
      fail Refusal.other_text(target.number)
    }

    _ = @acceptance_date(target)
  }
}

// Returns a clause that this proposal replaces and another record has replaced first. While there
// is one, the proposal is sent back for review.
pub fn Register.lost_target(self, proposal: Proposal) -> ClauseId? {
  claim (result is none)
    == every target, _ in proposal.replaces { not is_replaced(@records, target) }
  claim if result is some(target) { proposal.replaces.has(target) and @successors.has(target) }

  for target, _ in proposal.replaces {
    if @successors.has(target) { return target }
  }

  none
}

// `digest` identifies the text that the reviewers agreed to, and `replaces` has its targets, if
// they're known.
pub fn Register.accept(
  edit self,
  number: Number,
  digest: Str,
  date: Date,
  replaces: Map<ClauseId, Replacement>? = none,
) {
  claim succeeds
    == ((old @records).get(number) is some(record)
      and record.stage is :proposed(proposal)
      and proposal.digest == digest
      and (replaces is none or replaces == proposal.replaces)
      and every target, _ in proposal.replaces {
        is_accepted_by(old @records, target, date) and not is_replaced(old @records, target)
      })

  claim if succeeds {
    (old @records)[number].stage is :proposed(proposal)
      and identical(@records[number].stage, :accepted(proposal, date))
  }

  claim leaves_others_alone(old @records, @records, number)
  claim if fails { identical(self, old self) }

  proposal = copy @check_acceptance(number, digest, date, replaces)
  add_successors(edit @successors, proposal.replaces, number, date)
  @records[number] = Record { file: @records[number].file, stage: :accepted(proposal, date) }
}

// Returns the proposal that would be accepted.
pub fn Register.check_acceptance(
  self,
  number: Number,
  digest: Str,
  date: Date,
  replaces: Map<ClauseId, Replacement>?,
) -> read Proposal {
  :proposed(proposal) = @open_record(number).stage else fail Refusal.not_proposed(number)
  if proposal.digest != digest { fail Refusal.text_changed(number) }
  if replaces is some(reviewed) and reviewed != proposal.replaces {
    fail Refusal.targets_changed(number)
  }

  if @lost_target(proposal) is some(target) {
    fail Refusal.already_replaced(target, @successors[target])
  }

  @check_date(proposal, date)
  proposal
}

fn add_successors(
  edit successors: Map<ClauseId, Successor>,
  replaces: Map<ClauseId, Replacement>,
  number: Number,
  date: Date,
) {
  claim every id: ClauseId {
    if replaces.get(id) is some(replacement) {
      successors.get(id) == Successor { number, label: replacement.by, date }
    } else {
      successors.get(id) == (old successors).get(id)
    }
  }

  for target, replacement in replaces {
    successors[target] = Successor { number, label: replacement.by, date }
  }
}

fn Register.check_date(self, proposal: Proposal, date: Date) {
  claim succeeds == every target, _ in proposal.replaces { is_accepted_by(@records, target, date) }

  for target, _ in proposal.replaces {
    since = @acceptance_date(target)
    if date < since { fail Refusal.dated_before(target, since) }
  }
}

pub fn Register.reject(edit self, number: Number) {
  claim succeeds == ((old @records).get(number) is some(record) and record.stage.is_open())
  claim if succeeds { @records[number].stage is :rejected }
  claim leaves_others_alone(old @records, @records, number)
  claim if fails { identical(self, old self) }

  file = @open_record(number).file
  @records[number] = Record { file, stage: :rejected }
}

pub fn Register.discard(edit self, number: Number) {
  claim succeeds == ((old @records).get(number)?.stage is some(:draft))
  claim if succeeds { @records[number].stage is :discarded }
  claim leaves_others_alone(old @records, @records, number)
  claim if fails { identical(self, old self) }

  file = @draft(number).file
  @records[number] = Record { file, stage: :discarded }
}

// It counts discarded drafts too, and returns 0 if no number has been given out.
pub fn Register.highest_number(self) -> Int {
  claim every number, _ in @records { number <= result }
  claim result == 0 or any number, _ in @records { number == result }

  var highest = 0
  for number, _ in @records { highest = max(highest, number) }
  highest
}

pub fn Register.is_discarded(self, number: Number) -> Bool {
  @records.get(number)?.stage is some(:discarded)
}

pub fn Register.is_decided(self, number: Number) -> Bool {
  @records.get(number)?.stage is some(:accepted(_, _) | :rejected)
}

// A discarded draft is refused as though it had never been started.
pub fn Register.record(self, number: Number) -> read Record {
  record = @records.get(number) else fail Refusal.unknown_record(number)
  if record.stage is :discarded { fail Refusal.unknown_record(number) }
  record
}

pub fn Register.open_record(self, number: Number) -> read Record {
  record = @record(number)
  if not record.stage.is_open() { fail Refusal.already_decided(number) }
  record
}

pub fn Register.draft(self, number: Number) -> read Record {
  record = @open_record(number)
  if record.stage is :proposed(_) { fail Refusal.already_proposed(number) }
  record
}

pub fn Register.accepted_proposal(self, number: Number) -> read Proposal {
  :accepted(proposal, _) = @record(number).stage else fail Refusal.not_accepted(number)
  proposal
}

// Looks up a clause of an accepted record.
pub fn Register.clause(self, id: ClauseId) -> read Clause {
  @accepted_proposal(id.number).clauses.get(id.label) else fail Refusal.unknown_clause(id)
}

pub fn Register.acceptance_date(self, id: ClauseId) -> Date {
  :accepted(proposal, date) = @record(id.number).stage else fail Refusal.not_accepted(id.number)
  if not proposal.clauses.has(id.label) { fail Refusal.unknown_clause(id) }
  date
}

// A clause is in force on the day of its acceptance, and no longer on the day of its successor's.
pub fn Register.is_in_force(self, id: ClauseId, day: Date) -> Bool {
  claim result == applies(@records, id, day)

  record = @records.get(id.number) else return false
  :accepted(proposal, date) = record.stage else return false
  if day < date or not proposal.clauses.has(id.label) { return false }
  successor = @successors.get(id) else return true
  day < successor.date
}

pub fn Register.in_force(self, day: Date) -> List<ClauseId> {
  claim every id: ClauseId { result.has(id) == applies(@records, id, day) }

  @accepted_clauses().filter(id => @is_in_force(id, day))
}

fn Register.accepted_clauses(self) -> List<ClauseId> {
  claim every number, record in @records {
    if record.stage is :accepted(proposal, _) {
      every label, _ in proposal.clauses { result.has(ClauseId { number, label }) }
    }
  }

  var ids = List<ClauseId>()
  for number, record in @records {
    if record.stage is :accepted(proposal, _) { ids.append(proposal.clause_ids(number)) }
  }

  ids
}

pub fn Proposal.clause_ids(self, number: Number) -> List<ClauseId> {
  claim every label, _ in @clauses { result.has(ClauseId { number, label }) }
  claim every id in result { id.number == number and @clauses.has(id.label) }

  @clauses.map((label, _) => ClauseId { number, label })
}

// Nobody is told to follow both a clause and the record that replaces it, or left with neither.
pub proof fn hands_over(register: Register, earlier: ClauseId, number: Number, day: Date) {
  require register.records.has(number)

  claim if register.records[number].stage is :accepted(proposal, date)
      and proposal.replaces.has(earlier)
      and is_accepted_by(register.records, earlier, day) {
    register.is_in_force(earlier, day) == (day < date)
  }
}

pub proof fn one_successor(
  register: Register,
  id: ClauseId,
  a: Number,
  b: Number,
  x: Date,
  y: Date,
) {
  require replaces_on(register.records, a, id, x), replaces_on(register.records, b, id, y)

  claim a == b
}
