// What the saved register means. It's only used in claims, and shares no rule with the code, which
// is proved to agree with it.
import time { Date }
import ./journal { Entry }
import ./names { ClauseId, Number }
import ./register { Record, Stage }

// Whether an entry counts, given the records that the lines before it leave.
pub spec fn counts(records: SpecMap<Number, Record>, entry: Entry) -> Bool {
  if entry.origin is some(origin) and origin.is_void { return false }
  record = records.get(entry.number) else return entry.action is :created
  record.file == entry.file and match entry.action {
    :created => false
    :proposed(proposal) => record.stage is :draft | :proposed(_)
      and every target, replacement in proposal.replaces {
        records.get(target.number)?.file == replacement.file
          and accepted_on(records, target) is not none
          and records.get(target.number)?.stage is some(:accepted(accepted, _))
          and (replacement.digest is none or replacement.digest == accepted.digest)
      }
    :accepted(acceptance) => record.stage is :proposed(proposal)
      and proposal.digest == acceptance.digest
      and (acceptance.replaces is none or acceptance.replaces == proposal.replaces)
      and every target, _ in proposal.replaces {
        accepted_on(records, target) is some(since)
          and since <= acceptance.from
          and not is_taken(records, target)
      }
    :rejected(_) => record.stage is :draft | :proposed(_)
    :dismissed => true
    :discarded => record.stage is :draft
  }
}

spec fn accepted_on(records: SpecMap<Number, Record>, id: ClauseId) -> Date? {
  record = try records.get(id.number)
  if record.stage is :accepted(proposal, date) and proposal.clauses.has(id.label) {
    date
  } else {
    none
  }
}

spec fn is_taken(records: SpecMap<Number, Record>, id: ClauseId) -> Bool {
  any number: Number {
    records.get(number) is some(record)
      and record.stage is :accepted(proposal, _)
      and proposal.replaces.has(id)
  }
}

// An entry that counts changes its own record, and one that doesn't changes nothing.
pub spec fn with_entry(records: SpecMap<Number, Record>, entry: Entry) -> SpecMap<Number, Record> {
  if not counts(records, entry) { return records }
  was: Stage = records.get(entry.number)?.stage else :draft
  stage: Stage = match entry.action {
    :created | :dismissed => was
    :proposed(proposal) => :proposed(proposal)
    :accepted(acceptance) => if was is :proposed(proposal) {
      :accepted(proposal, acceptance.from)
    } else {
      was
    }
    :rejected(_) => :rejected
    :discarded => :discarded
  }

  records.with_entry(entry.number, Record { file: entry.file, stage })
}

pub spec fn agree(records: Map<Number, Record>, meant: SpecMap<Number, Record>) -> Bool {
  every number: Number { identical(records.get(number), meant.get(number)) }
}

pub spec fn with_line(records: SpecMap<Number, Record>, line: [u8]) -> SpecMap<Number, Record> {
  // A proof's lists have no limit, but no run could hold a longer line.
  if 0 < line.size <= 1 << 48 and journal.entry_in(line) is some(entry) {
    with_entry(records, entry)
  } else {
    records
  }
}

pub spec fn records_after(lines: [List<u8>]) -> SpecMap<Number, Record> {
  last = lines.last() else return SpecMap<Number, Record>()
  with_line(records_after(lines[..lines.size - 1]), last)
}

pub spec fn records_in(saved: [u8]) -> SpecMap<Number, Record> { records_after(saved.parts('\n')) }

// A file with its last line ended.
pub spec fn sealed(saved: [u8]) -> [u8] {
  if saved.is_empty() or saved.last() == '\n' { saved } else { saved + ['\n'] }
}

// The rest are lemmas for the claims in journal.stet.
proof fn order_is_ignored(
  records: Map<Number, Record>,
  meant: SpecMap<Number, Record>,
  entry: Entry,
) {
  require agree(records, meant)

  claim counts(SpecMap.of(records), entry) == counts(meant, entry)
  claim every number: Number {
    identical(
      with_entry(SpecMap.of(records), entry).get(number),
      with_entry(meant, entry).get(number),
    )
  }
}

pub proof fn one_more_line(records: Map<Number, Record>, lines: [List<u8>], line: [u8]) {
  require agree(records, records_after(lines))

  claim every number: Number {
    identical(
      records_after(lines + [line]).get(number),
      with_line(SpecMap.of(records), line).get(number),
    )
  }

  if 0 < line.size <= 1 << 48 and journal.entry_in(line) is some(entry) {
    order_is_ignored(records, records_after(lines), entry)
  }
}

proof fn newline_changes_nothing(saved: [u8]) {
  claim identical(records_in(saved + ['\n']), records_in(saved))
}

pub proof fn sealing_changes_nothing(saved: [u8]) {
  claim identical(records_in(sealed(saved)), records_in(saved))
}

pub proof fn appending_a_line(records: Map<Number, Record>, saved: [u8], line: [u8]) {
  require agree(records, records_in(saved)), saved == sealed(saved), not line.has('\n')

  claim every number: Number {
    identical(
      records_in(saved + line + ['\n']).get(number),
      with_line(SpecMap.of(records), line).get(number),
    )
  }

  newline_changes_nothing(saved + line)
  if saved.is_empty() {
    // This is the file's only line.
    parts_one(line, '\n')

    // So it's replayed with no lines before it.
    one_more_line(records, [], line)
  } else {
    before = saved[..saved.size - 1]
    prove saved == before + ['\n']

    // The file's lines are now the earlier ones and then this one.
    parts_join(before, '\n', line)
    one_more_line(records, before.parts('\n'), line)
  }
}

pub spec fn keeps(was: SpecMap<Number, Record>, now: SpecMap<Number, Record>) -> Bool {
  every number: Number {
    if was.get(number) is some(record) {
      now.get(number) is some(kept)
        and kept.file == record.file
        and (record.stage is :draft | :proposed(_) or identical(kept, record))
        and (record.stage is not :proposed(_) or kept.stage is not :draft | :discarded)
    }
  }
}

proof fn more_lines_keep_records(lines: [List<u8>], more: [List<u8>]) {
  claim keeps(records_after(lines), records_after(lines + more))

  if more.last() is some(last) {
    before = more[..more.size - 1]
    more_lines_keep_records(lines, before)
  }
}

pub proof fn more_bytes_keep_records(saved: [u8], longer: [u8]) {
  require sealed(saved).is_prefix_of(longer)

  claim keeps(records_in(saved), records_in(longer))

  if not saved.is_empty() {
    end = sealed(saved).size - 1

    // That newline splits the longer file into the old lines and the new.
    prove longer == longer[..end] + ['\n'] + longer[end + 1..]

    // The longer file has the same lines first.
    parts_join(longer[..end], '\n', longer[end + 1..])
    more_lines_keep_records(longer[..end].parts('\n'), longer[end + 1..].parts('\n'))
  }
}
