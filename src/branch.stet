// The branch's side of a conflict, and what each of its steps did there.
import ./journal { Entry }
import ./names { ClauseId, Label, Number }
import ./register { Clause, Proposal, Refusal, Register }

// A step may have lost an earlier merge, and so never have counted.
pub data Step { entry: Entry, counted: Bool }

pub data Branch { steps: List<Step>, register: Register }

pub fn replay(entries: [Entry]) -> Branch {
  var register = Register.new(), steps = List<Step>()
  for entry in entries {
    steps.push(Step { entry, counted: journal.would_count(register, entry) })
    journal.apply(edit register, entry) catch Refusal(_) {}
  }

  Branch { steps, register }
}

// The entry that made each of its records.
pub fn Branch.created(self) -> List<Entry> {
  @steps.filter(step => step.counted and step.entry.action is :created).map(step => copy step.entry)
}

// Whether a step that would count in the merged register, as `corrected`, would do there just what
// it did here. The register's own rules see to most of that, but not for early builds' lines.
pub fn Branch.agrees(
  self,
  step: Step,
  corrected: Entry,
  merged: Register,
  numbers: Map<Number, Number>,
) -> Bool {
  if not step.counted { return false }
  match corrected.action {
    :proposed(now) => step.entry.action is :proposed(was)
      and effect(was, @register, numbers) == effect(now, merged, Map())
    :accepted(acceptance) => @register.records.get(step.entry.number)?.stage
        is some(:accepted(was, from))
      and merged.records.get(corrected.number)?.stage is some(:proposed(now))
      and acceptance.from == from
      and effect(was, @register, numbers) == effect(now, merged, Map())
    :created | :rejected(_) | :dismissed => true
  }
}

// What a proposal would put in force, and each clause that it would replace, with its successor.
data Effect { clauses: Map<Label, Clause>, replaces: Map<ClauseId, (Clause, Label?)> }

fn effect(proposal: Proposal, register: Register, numbers: Map<Number, Number>) -> Effect {
  var replaces = Map<ClauseId, (Clause, Label?)>()
  for target, replacement in proposal.replaces {
    clause = register.clause(target) catch _ { panic("a proposal that counts has real targets") }
    number = numbers.get(target.number) else target.number
    replaces[ClauseId { ..target, number }] = (clause, replacement.by)
  }

  Effect { clauses: proposal.clauses, replaces }
}
