// What the saved register means. It's only used in claims, and shares no rule with the code, which
// is proved to agree with it.
import time { Date }
import ./journal { Entry }
import ./names { ClauseId, Number }
import ./register { Record, Stage }

// Whether an entry counts, given the records that the lines before it leave.
pub spec fn counts(records: SpecMap<Number, Record>, entry: Entry) -> Bool {
  record = records.get(entry.number) else return entry.action is :created
  record.file == entry.file and match entry.action {
    :created => false
    :proposed(proposal) => record.stage is :draft | :proposed(_)
      and every target, replacement in proposal.replaces {
        records.get(target.number)?.file == replacement.file
          and accepted_on(records, target) is not none
      }
    :accepted(acceptance) => record.stage is :proposed(proposal)
      and proposal.digest == acceptance.digest
      and every target, _ in proposal.replaces {
        accepted_on(records, target) is some(since)
          and since <= acceptance.from
          and not is_taken(records, target)
      }
    :rejected(_) => record.stage is :draft | :proposed(_)
    :dismissed => true
  }
}

spec fn accepted_on(records: SpecMap<Number, Record>, id: ClauseId) -> Date? {
  record = try records.get(id.number)
  if record.stage is :accepted(proposal, date) and proposal.clauses.has(id.label) {
    date
  } else {
    none
  }
}

spec fn is_taken(records: SpecMap<Number, Record>, id: ClauseId) -> Bool {
  any number: Number {
    records.get(number) is some(record)
      and record.stage is :accepted(proposal, _)
      and proposal.replaces.has(id)
  }
}

// An entry that counts changes its own record, and one that doesn't changes nothing.
pub spec fn with_entry(records: SpecMap<Number, Record>, entry: Entry) -> SpecMap<Number, Record> {
  if not counts(records, entry) { return records }
  was: Stage = records.get(entry.number)?.stage else :draft
  stage: Stage = match entry.action {
    :created | :dismissed => was
    :proposed(proposal) => :proposed(proposal)
    :accepted(acceptance) => if was is :proposed(proposal) {
      :accepted(proposal, acceptance.from)
    } else {
      was
    }
    :rejected(_) => :rejected
  }

  records.with_entry(entry.number, Record { file: entry.file, stage })
}

pub spec fn agree(records: Map<Number, Record>, meant: SpecMap<Number, Record>) -> Bool {
  every number: Number { identical(records.get(number), meant.get(number)) }
}
