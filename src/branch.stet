// The branch's side of a conflict, and what each of its steps did there.
import ./conflicts { Sides }
import ./journal { Entry }
import ./names { ClauseId, Label, Number }
import ./register { Clause, Proposal, Refusal, Register, Replacement }

// A step may have lost an earlier merge, and so never have counted.
pub data Step { entry: Entry, id: Text, counted: Bool }

// Git may settle part of the register by itself, where an earlier merge left a line unchanged. What
// looks like the branch then has some of the shared side's lines, and may lack some of its own. So
// it isn't exact, and can't be replayed, and its new steps are taken to have counted.
pub data Branch {
  steps: List<Step>,
  register: Register,
  is_exact: Bool,
  unseen: Set<Text>,  // the files and digests that new steps name from lines that it lacks
}

// `folder` has the names of the records' files.
pub fn replay(sides: Sides, folder: [Text]) -> Branch {
  var register = Register.new(), steps = List<Step>()
  for entry in sides.branch {
    steps.push(Step { entry, id: entry.step(), counted: journal.would_count(register, entry) })
    journal.apply(edit register, entry) catch Refusal(_) {}
  }

  shared = Set.of(sides.shared.map(entry => entry.step()))
  named = steps.flat_map(step => if shared.has(step.id) { [] } else { mentioned(step.entry) })
  unseen = Set.of(named).difference(Set.of(sides.branch.filter_map(introduced)))
  crowded_out = find_crowded_out(sides, register, folder)
  is_exact = unseen.is_empty() and crowded_out.is_empty()
  for edit step in steps {
    if not is_exact and (not shared.has(step.id) or crowded_out.has(step.entry.file)) {
      step.counted = true
    }
  }

  Branch { steps, register, is_exact, unseen }
}

// The records that seem to have lost their numbers on the branch to the shared side's lines. One
// that really did, and was renumbered or deleted, no longer has a file.
fn find_crowded_out(sides: Sides, register: Register, folder: [Text]) -> Set<Text> {
  shared = Set.of(sides.shared.map(entry => copy entry.file))
  registered = shared.union(Set.of(sides.branch.map(entry => copy entry.file)))
  known = Set.of(folder + sides.shared.flat_map(entry => copy entry.former_files()))

  // A run may have renamed the file, and then been cut short.
  titles = Set.of(folder.filter(file => not registered.has(file)).map(names.without_number))
  Set.of(sides.branch.filter_map(entry => {
    is_crowded_out = not shared.has(entry.file)
      and entry.action is :created
      and shared.has(try register.records.get(entry.number)?.file)
      and (known.has(entry.file) or titles.has(names.without_number(entry.file)))
    if is_crowded_out { some(copy entry.file) } else { none }
  }))
}

// The file or the digest that a step gives later ones to name.
fn introduced(entry: Entry) -> Text? {
  match entry.action {
    :created => entry.file
    :proposed(proposal) => proposal.digest
    :accepted(_) | :rejected(_) | :dismissed | :discarded => none
  }
}

// The files and digests that a step names.
fn mentioned(entry: Entry) -> List<Text> {
  var found: List<Text> = [entry.file]
  var targets = Map<ClauseId, Replacement>()
  if entry.action is :proposed(proposal) { targets = proposal.replaces }
  if entry.action is :accepted(acceptance) {
    found.push(acceptance.digest)
    targets = acceptance.replaces else Map()
  }

  for _, target in targets {
    found.push(target.file)
    if target.digest is some(digest) { found.push(digest) }
  }

  found
}

// The entry that made each of its records.
pub fn Branch.created(self) -> List<Entry> {
  var created = Map<Text, Entry>()
  for Step { entry, counted, .. } in @steps {
    if counted and entry.action is :created { _ = created.get_or_insert(entry.file, entry) }
  }

  created.values()
}

// Whether a step that would count in the merged register, as `corrected`, would do there just what
// it did here. The register's own rules see to most of that, but not for early builds' lines.
pub fn Branch.agrees(
  self,
  step: Step,
  corrected: Entry,
  merged: Register,
  numbers: Map<Number, Number>,
) -> Bool {
  if not step.counted { return false }
  if not @is_exact { return true }
  match corrected.action {
    :proposed(now) => step.entry.action is :proposed(was)
      and effect(was, @register, numbers) == effect(now, merged, Map())
    :accepted(acceptance) => @register.records.get(step.entry.number)?.stage
        is some(:accepted(was, from))
      and merged.records.get(corrected.number)?.stage is some(:proposed(now))
      and acceptance.from == from
      and effect(was, @register, numbers) == effect(now, merged, Map())
    :created | :rejected(_) | :dismissed | :discarded => true
  }
}

// What a proposal would put in force, and each clause that it would replace, with its successor.
data Effect { clauses: Map<Label, Clause>, replaces: Map<ClauseId, (Clause, Label?)> }

fn effect(proposal: Proposal, register: Register, numbers: Map<Number, Number>) -> Effect {
  var replaces = Map<ClauseId, (Clause, Label?)>()
  for target, replacement in proposal.replaces {
    clause = register.clause(target) catch _ { panic("a proposal that counts has real targets") }
    number = numbers.get(target.number) else target.number
    replaces[ClauseId { ..target, number }] = (clause, replacement.by)
  }

  Effect { clauses: proposal.clauses, replaces }
}
