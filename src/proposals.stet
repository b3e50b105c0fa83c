// Turns a record's text into a proposal, by working out just which clauses it would replace.
import codec
import sha256
import ./document { Mistake }
import ./names { ClauseId, Reference, padded }
import ./register { Proposal, Refusal, Register, Replacement }

pub fn digest(text: [u8]) -> Text { codec.hex(sha256.sha256(text)) }

pub fn prepare(register: Register, contents: [u8]) -> Proposal {
  text = contents.utf8() else fail Mistake { message: "it isn't UTF-8 text" }
  parsed = document.parse(text)
  var replaces = Map<ClauseId, Replacement>()
  for target in parsed.targets {
    file = register.record(target.reference.number).file
    for id in resolve(register, target.reference) {
      if replaces.has(id) { fail Mistake { message: "it replaces {id} twice" } }
      replaces[id] = Replacement { file, by: target.by }
    }
  }

  Proposal { title: parsed.title, text, digest: digest(text), clauses: parsed.clauses, replaces }
}

// A whole record stands for those of its clauses that haven't been replaced yet.
fn resolve(register: Register, reference: Reference) -> List<ClauseId> {
  number = reference.number
  if reference.label is some(label) {
    id = ClauseId { number, label }
    _ = register.clause(id)
    if register.successors.get(id) is some(successor) {
      fail Refusal.already_replaced(id, successor)
    }

    return [id]
  }

  :accepted(proposal, _) = register.record(number).stage else fail Refusal.not_accepted(number)
  ids = proposal.clause_ids(number).filter(id => not register.successors.has(id))
  if ids.is_empty() {
    fail Mistake { message: "every clause of {padded(number)} is replaced already" }
  }

  ids
}
