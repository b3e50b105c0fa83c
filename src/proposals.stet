// Turns a record's text into a proposal, by working out just which clauses it would replace.
import codec
import sha256
import ./digests
import ./document { Mistake, Target }
import ./journal { Entry }
import ./meaning { counts }
import ./names { ClauseId, Reference, padded }
import ./register { Proposal, Refusal, Register, Replacement, is_replaced }

// Whether a reference stands for this clause, which has to be accepted and not yet replaced.
spec fn stands_for(register: Register, reference: Reference, id: ClauseId) -> Bool {
  id.number == reference.number
    and (reference.label is none or reference.label == id.label)
    and register.records.get(id.number) is some(record)
    and record.stage is :accepted(proposal, _)
    and proposal.clauses.has(id.label)
    and not is_replaced(register.records, id)
}

// `replaces` has the clauses that the targets stand for and no others, each with the successor that
// its target gives it.
spec fn has_just(
  replaces: Map<ClauseId, Replacement>,
  register: Register,
  targets: [Target],
) -> Bool {
  (every target in targets {
    every id: ClauseId {
      if stands_for(register, target.reference, id) {
        replaces.get(id) is some(replacement)
          and replacement.by == target.by
          and replacement.file == register.records[id.number].file
          and register.records[id.number].stage is :accepted(accepted, _)
          and replacement.digest == accepted.digest
      }
    }
  })
    and every id, _ in replaces {
      any target in targets { stands_for(register, target.reference, id) }
    }
}

// Each target stands for some clause, and no two stand for the same one.
spec fn are_valid(register: Register, targets: [Target]) -> Bool {
  (every target in targets {
    any id: ClauseId { stands_for(register, target.reference, id) }
  })
    and every later in 0..targets.size {
      every earlier in 0..later {
        every id: ClauseId {
          not (stands_for(register, targets[earlier].reference, id)
            and stands_for(register, targets[later].reference, id))
        }
      }
    }
}

pub fn prepare(register: Register, contents: [u8]) -> Proposal {
  claim if succeeds {
    result.text.bytes == contents and result.digest == codec.hex(sha256.sha256(contents))
  }

  claim if contents.utf8() is some(text) and document.parse(text) returns parsed {
    succeeds == are_valid(register, parsed.targets)
      and if succeeds {
        result.title == parsed.title
          and identical(result.clauses, parsed.clauses)
          and has_just(result.replaces, register, parsed.targets)
      }
  } else {
    fails
  }

  // A replaced clause never leads to a clause that isn't there.
  claim if succeeds {
    every _, replacement in result.replaces {
      if replacement.by is some(label) { result.clauses.has(label) }
    }
  }

  text = contents.utf8() else fail Mistake { message: "it isn't UTF-8 text" }
  parsed = document.parse(text)
  replaces = resolve_all(register, parsed.targets)
  Proposal {
    title: parsed.title,
    text,
    digest: digests.of(text),
    clauses: parsed.clauses,
    replaces,
  }
}

fn resolve_all(register: Register, targets: [Target]) -> Map<ClauseId, Replacement> {
  claim succeeds == are_valid(register, targets)
  claim if succeeds { has_just(result, register, targets) }

  var replaces = Map<ClauseId, Replacement>()
  for at, target in targets {
    invariant has_just(replaces, register, targets[..at])
    invariant are_valid(register, targets[..at])

    file = register.record(target.reference.number).file
    ids = resolve(register, target.reference)
    if ids.first_where(id => replaces.has(id)) is some(id) {
      fail Mistake { message: "it replaces {id} twice" }
    }

    accepted = register.accepted_proposal(target.reference.number)
    put_all(edit replaces, ids, Replacement { file, digest: accepted.digest, by: target.by })
  }

  replaces
}

fn put_all(edit replaces: Map<ClauseId, Replacement>, ids: [ClauseId], replacement: Replacement) {
  claim every id: ClauseId {
    replaces.get(id) == if ids.has(id) { some(replacement) } else { (old replaces).get(id) }
  }

  for id in ids { replaces[id] = replacement }
}

// A whole record stands for those of its clauses that haven't been replaced yet.
fn resolve(register: Register, reference: Reference) -> List<ClauseId> {
  claim if succeeds {
    not result.is_empty()
      and every id: ClauseId { result.has(id) == stands_for(register, reference, id) }
  }

  claim if fails {
    every id: ClauseId { not stands_for(register, reference, id) }
  }

  number = reference.number
  if reference.label is some(label) {
    id = ClauseId { number, label }
    _ = register.clause(id)
    if register.successors.get(id) is some(successor) {
      fail Refusal.already_replaced(id, successor)
    }

    return [id]
  }

  ids = register.accepted_proposal(number)
    .clause_ids(number)
    .filter(id => not register.successors.has(id))
  if ids.is_empty() {
    fail Mistake { message: "every clause of {padded(number)} is replaced already" }
  }

  ids
}

// Whatever register a proposal's line is merged into, it only counts if each target is still the
// accepted text that its author saw.
pub proof fn merging_keeps_targets(
  register: Register,
  contents: [u8],
  merged: Register,
  line: Entry,
) {
  claim if prepare(register, contents) returns proposal
      and line.action == :proposed(proposal)
      and counts(SpecMap.of(merged.records), line) {
    every id, _ in proposal.replaces {
      register.records.get(id.number)?.stage is some(:accepted(seen, _))
        and merged.records.get(id.number)?.stage is some(:accepted(found, _))
        and found.digest == seen.digest
    }
  }

  if prepare(register, contents) returns proposal {
    // The proposal has the digest of each target, as its author saw it.
    prove every id, replacement in proposal.replaces {
      register.records.get(id.number)?.stage is some(:accepted(seen, _))
        and replacement.digest == seen.digest
    }
  }
}
