// The branch's side of a conflict, and what each of its steps did there.
import ./conflicts { Sides }
import ./journal { Entry }
import ./names { ClauseId, Label, Number }
import ./register { Clause, Proposal, Refusal, Register, Replacement }

// A step may have lost an earlier merge, and so never have counted.
pub data Step { entry: Entry, id: Text, counted: Bool }

// Git leaves out of a conflict the lines that only an earlier merge changed, if one that it didn't
// change follows them. `unseen` has the files and digests that new steps name from such lines.
// There's then no replaying those steps, so they're taken to have counted.
pub data Branch { steps: List<Step>, register: Register, unseen: Set<Text> }

pub fn replay(sides: Sides) -> Branch {
  var register = Register.new(), steps = List<Step>()
  for entry in sides.branch {
    steps.push(Step { entry, id: entry.step(), counted: journal.would_count(register, entry) })
    journal.apply(edit register, entry) catch Refusal(_) {}
  }

  shared = Set.of(sides.shared.map(entry => entry.step()))
  named = steps.flat_map(step => if shared.has(step.id) { [] } else { mentioned(step.entry) })
  unseen = Set.of(named).difference(Set.of(sides.branch.filter_map(introduced)))
  for edit step in steps {
    if not unseen.is_empty() and not shared.has(step.id) { step.counted = true }
  }

  Branch { steps, register, unseen }
}

// The file or the digest that a step gives later ones to name.
fn introduced(entry: Entry) -> Text? {
  match entry.action {
    :created => entry.file
    :proposed(proposal) => proposal.digest
    :accepted(_) | :rejected(_) | :dismissed => none
  }
}

// The files and digests that a step names.
fn mentioned(entry: Entry) -> List<Text> {
  var found: List<Text> = [entry.file]
  var targets = Map<ClauseId, Replacement>()
  if entry.action is :proposed(proposal) { targets = proposal.replaces }
  if entry.action is :accepted(acceptance) {
    found.push(acceptance.digest)
    targets = acceptance.replaces else Map()
  }

  for _, target in targets {
    found.push(target.file)
    if target.digest is some(digest) { found.push(digest) }
  }

  found
}

// The entry that made each of its records.
pub fn Branch.created(self) -> List<Entry> {
  var created = Map<Text, Entry>()
  for Step { entry, counted, .. } in @steps {
    if counted and entry.action is :created { _ = created.get_or_insert(entry.file, entry) }
  }

  created.values()
}

// Whether a step that would count in the merged register, as `corrected`, would do there just what
// it did here. The register's own rules see to most of that, but not for early builds' lines.
pub fn Branch.agrees(
  self,
  step: Step,
  corrected: Entry,
  merged: Register,
  numbers: Map<Number, Number>,
) -> Bool {
  if not step.counted { return false }
  if not @unseen.is_empty() { return true }
  match corrected.action {
    :proposed(now) => step.entry.action is :proposed(was)
      and effect(was, @register, numbers) == effect(now, merged, Map())
    :accepted(acceptance) => @register.records.get(step.entry.number)?.stage
        is some(:accepted(was, from))
      and merged.records.get(corrected.number)?.stage is some(:proposed(now))
      and acceptance.from == from
      and effect(was, @register, numbers) == effect(now, merged, Map())
    :created | :rejected(_) | :dismissed => true
  }
}

// What a proposal would put in force, and each clause that it would replace, with its successor.
data Effect { clauses: Map<Label, Clause>, replaces: Map<ClauseId, (Clause, Label?)> }

fn effect(proposal: Proposal, register: Register, numbers: Map<Number, Number>) -> Effect {
  var replaces = Map<ClauseId, (Clause, Label?)>()
  for target, replacement in proposal.replaces {
    clause = register.clause(target) catch _ { panic("a proposal that counts has real targets") }
    number = numbers.get(target.number) else target.number
    replaces[ClauseId { ..target, number }] = (clause, replacement.by)
  }

  Effect { clauses: proposal.clauses, replaces }
}
