// The branch's side of a conflict, and what each of its steps did there.
import ./conflicts { Sides }
import ./journal { Acceptance, Entry, Journal }
import ./names { ClauseId, Label, Number }
import ./register { Clause, Proposal, Refusal, Register, Replacement }

// A step may have lost an earlier merge, and so never have counted.
pub data Step { entry: Entry, id: Text, counted: Bool }

// Git may settle part of the register by itself, above a line that it finds on both sides. What
// looks like the branch then has some of the shared side's lines, and may lack some of its own. So
// it isn't exact, and can't be replayed. Its new steps are then taken to have counted, and so are
// those that count on the shared side.
pub data Branch {
  steps: List<Step>,
  register: Register,
  is_exact: Bool,
  unseen: Set<Text>,  // the files that its steps name, and that none of its lines creates
}

// `shared` is what the shared side replays to, and `folder` has the names of the records' files.
pub fn replay(sides: Sides, shared: Journal, folder: [Text]) -> Branch {
  var register = Register.new(), steps = List<Step>()
  for entry in sides.branch {
    steps.push(Step { entry, id: entry.step(), counted: journal.would_count(register, entry) })
    journal.apply(edit register, entry) catch Refusal(_) {}
  }

  // A step that doesn't count on the shared side may be one that git joined to no record at all.
  standing = Set.of(shared.history.map(entry => entry.step()))
  fallen = Set.of(sides.shared.map(entry => entry.step())).difference(standing)
  needed = steps.flat_map(step => if fallen.has(step.id) { [] } else { builds_on(step.entry) })
  lacking = Set.of(needed).difference(Set.of(sides.branch.flat_map(establishes)))
  crowded_out = find_crowded_out(sides, register, standing, folder)
  is_exact = lacking.is_empty() and crowded_out.is_empty()
  for edit step in steps {
    if not is_exact and (not fallen.has(step.id) or crowded_out.has(step.entry.file)) {
      step.counted = true
    }
  }

  unseen = lacking.filter_map(fact => if fact is :created(file) { some(copy file) } else { none })
  Branch { steps, register, is_exact, unseen: Set.of(unseen) }
}

// The records that seem to have lost their numbers on the branch to the shared side's lines. One
// that really did, and was renumbered or deleted, no longer has a file, here or on the shared side.
fn find_crowded_out(
  sides: Sides,
  register: Register,
  standing: Set<Text>,
  folder: [Text],
) -> Set<Text> {
  shared = Set.of(sides.shared.map(entry => copy entry.file))
  registered = shared.union(Set.of(sides.branch.map(entry => copy entry.file)))
  known = Set.of(folder + sides.shared.flat_map(entry => copy entry.former_files()))

  // A run may have renamed the file, and then been cut short.
  unregistered = folder.filter(file => not registered.has(file))
  slugs = Set.of(unregistered.map(file => copy names.moved_slug(file)))
  Set.of(sides.branch.filter_map(entry => {
    is_crowded_out = not shared.has(entry.file)
      and entry.action is :created
      and shared.has(try register.records.get(entry.number)?.file)
      and (known.has(entry.file)
        or standing.has(entry.step())
        or slugs.has(names.moved_slug(entry.file)))
    if is_crowded_out { some(copy entry.file) } else { none }
  }))
}

// Something that an earlier line did. A whole register has that line, even if it didn't count.
type Fact =
  | created(file: Text)
  | proposed(digest: Text, targets: List<ClauseId>?)  // none stands for any
  | accepted(file: Text)

fn establishes(entry: Entry) -> List<Fact> {
  match entry.action {
    :created => [:created(entry.file)]
    :proposed(Proposal { digest, replaces, .. }) => [
      :proposed(digest, none),
      :proposed(digest, replaces.keys()),
    ]
    :accepted(_) => [:accepted(entry.file)]
    :rejected(_) | :dismissed | :discarded => []
  }
}

fn builds_on(entry: Entry) -> List<Fact> {
  var found: List<Fact> = [:created(entry.file)]
  var targets = Map<ClauseId, Replacement>()
  if entry.action is :proposed(proposal) { targets = proposal.replaces }
  if entry.action is :accepted(Acceptance { digest, replaces, .. }) {
    found.push(:proposed(digest, replaces.map(reviewed => reviewed.keys())))
    targets = replaces else Map()
  }

  for _, target in targets {
    found.append([:created(target.file), :accepted(target.file)])
    if target.digest is some(digest) { found.push(:proposed(digest, none)) }
  }

  found
}

// The entry that made each of its records.
pub fn Branch.created(self) -> List<Entry> {
  var created = Map<Text, Entry>()
  for Step { entry, counted, .. } in @steps {
    if counted and entry.action is :created { _ = created.get_or_insert(entry.file, entry) }
  }

  created.values()
}

// Whether a step that would count in the merged register, as `corrected`, would do there just what
// it did here. The register's own rules see to most of that, but not for early builds' lines.
pub fn Branch.agrees(
  self,
  step: Step,
  corrected: Entry,
  merged: Register,
  numbers: Map<Number, Number>,
) -> Bool {
  if not step.counted { return false }
  if not @is_exact { return true }
  match corrected.action {
    :proposed(now) => step.entry.action is :proposed(was)
      and effect(was, @register, numbers) == effect(now, merged, Map())
    :accepted(acceptance) => @register.records.get(step.entry.number)?.stage
        is some(:accepted(was, from))
      and merged.records.get(corrected.number)?.stage is some(:proposed(now))
      and acceptance.from == from
      and effect(was, @register, numbers) == effect(now, merged, Map())
    :created | :rejected(_) | :dismissed | :discarded => true
  }
}

// What a proposal would put in force, and each clause that it would replace, with its successor.
data Effect { clauses: Map<Label, Clause>, replaces: Map<ClauseId, (Clause, Label?)> }

fn effect(proposal: Proposal, register: Register, numbers: Map<Number, Number>) -> Effect {
  var replaces = Map<ClauseId, (Clause, Label?)>()
  for target, replacement in proposal.replaces {
    clause = register.clause(target) catch _ { panic("a proposal that counts has real targets") }
    number = numbers.get(target.number) else target.number
    replaces[ClauseId { ..target, number }] = (clause, replacement.by)
  }

  Effect { clauses: proposal.clauses, replaces }
}
