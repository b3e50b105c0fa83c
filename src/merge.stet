// Resolves a conflict in the register, by putting the branch's steps after the shared side's lines.
import ./branch { Branch, Step }
import ./conflicts { Sides }
import ./corrections { Corrections }
import ./digests
import ./journal { Entry, Journal, Origin }
import ./meaning { sealed }
import ./moves
import ./names { Number }
import ./old_names
import ./phrases
import ./refiling { Folder, Refiling }
import ./register { Refusal, Register, keeps_records }

pub data Merge {
  lines: List<u8>,   // the whole of the new register
  journal: Journal,  // what they replay to
  refiling: Refiling,
  decided: List<Number>,  // the records that it accepts or rejects, in rising order
}

// What it prints.
pub fn Merge.report(self) -> Text {
  @refiling.report + @decided.map(number => phrases.decision(@journal.register, number)).join("")
}

pub fn plan(sides: Sides, folder: Folder) -> Merge {
  claim if succeeds { sides.shared_lines.is_prefix_of(result.lines) }

  // It never changes a number, a decision or a successor that the shared side had.
  claim if succeeds
      and sealed(sides.shared_lines) == sides.shared_lines
      and journal.replay(sides.shared_lines) returns had {
    keeps_records(had.register.records, result.journal.register.records)
      and every id, successor in had.register.successors {
        result.journal.register.successors.get(id) == successor
      }
  }

  // It lists just the records that end up accepted or rejected, and weren't on the shared side.
  claim if succeeds and journal.replay(sides.shared_lines) returns had {
    every number: Number {
      result.decided.has(number)
        == (result.journal.register.records.get(number)?.stage is some(:accepted(_, _) | :rejected)
          and had.register.records.get(number)?.stage is not some(:accepted(_, _) | :rejected))
    }
  }

  shared = journal.replay(sides.shared_lines)
  incoming = branch.replay(sides, shared, folder.files.keys())
  step_ids = incoming.steps.map(step => copy step.id).join(" ")
  var merger = Merger {
    id: digests.short(concat([sides.shared_lines, step_ids])),
    register: shared.register,
    corrections: Corrections(
      moves.plan(sides, shared.register, incoming, folder.files.keys()),
      sides.shared,
    ),
    rewrites_all: not incoming.is_exact
      or shared.register.records.any(
        (number, record) => incoming.register.records.get(number)?.file != record.file
      ),
    reported: Set.of(shared.clashes.map(clash => clash.entry.step())),
  }

  for entry in sides.shared { merger.shared_steps.increment(entry.step()) }
  for step in incoming.steps { merger.bring_in(step, incoming) }

  lines = concat([sides.shared_lines, merger.lines])
  merged = journal.replay(lines)
  proof if sealed(sides.shared_lines) == sides.shared_lines {
    journal.later_runs_keep_decisions(sides.shared_lines, lines)
  }

  records = incoming.created().map(old_names.place_of)
  files = refiling.plan(folder, records, merger.corrections, merged, digests.of(lines))
  decided = merged.register.records.keys()
    .filter(number => merged.register.is_decided(number) and not shared.register.is_decided(number))
    .sorted()
  Merge { lines, journal: merged, refiling: files, decided }
}

type Merger {
  // It's made from both sides, since a rebase takes again the steps that the branch's own merge
  // did.
  id: Text,
  register: Register,
  corrections: Corrections,

  // Git joins later steps to a line that it finds unchanged, and they may mean other records by
  // their numbers. If no line is, it stops at a conflict that has the whole of their branch.
  rewrites_all: Bool,

  // The shared side's steps that `check` reports, and how often each side has taken each step.
  reported: Set<Text>,
  shared_steps: Map<Text, Int> = Map(),
  met: Map<(Text, Origin?), Int> = Map(),

  // The files of the records that a new step has counted for, and of those that have lost one.
  changed: Set<Text> = Set(),
  with_losses: Set<Text> = Set(),
  lines: Text = "",
}

// What becomes of one of the branch's steps.
type Outcome =
  | skipped  // the shared side has it already, so it gets no line
  | taken    // it counts
  | voided   // the register's rules would let it count, so its line has to say that it doesn't
  | lost     // the rules refuse it, and its line is kept for `check` to report

fn Merger.bring_in(edit self, step: Step, incoming: Branch) {
  var entry = @corrections.step(step.entry)
  origin = origin_of(entry, step, @id)
  if @rewrites_all or entry != step.entry { entry.origin = origin }

  is_shared = @meet(step)
  if_new = @outcome_if_new(step, entry, incoming)
  is_skipped = is_shared and not (if_new is :taken and @is_undone(entry))
  outcome: Outcome = if is_skipped { :skipped } else { if_new }
  match outcome {
    // An earlier merge may have cost the branch this step already.
    :skipped => if if_new is not :taken and @reported.has(step.id) { @note_loss(step, entry) }
    :taken => {
      @write(entry)
      journal.apply(edit @register, entry) catch Refusal(_) {
        panic("a step that would count does")
      }

      @changed.add(entry.file)
      _ = @with_losses.swap_remove(entry.file)
    }
    :voided => {
      @write(Entry { ..entry, origin: Origin { ..origin, is_void: true } })
      @note_loss(step, entry)
    }
    :lost => {
      @write(entry)
      @note_loss(step, entry)
    }
  }
}

// The outcome of a step that the shared side doesn't have. `entry` is its corrected form.
fn Merger.outcome_if_new(self, step: Step, entry: Entry, incoming: Branch) -> Outcome {
  if not journal.would_count(@register, entry) { return :lost }
  if not incoming.agrees(step, entry, @register, @corrections.moves.numbers) { return :voided }

  // The branch can't have dismissed what a merge has since cost it.
  if entry.action is :dismissed and @with_losses.has(entry.file) { :voided } else { :taken }
}

// Counts this step, and returns whether the shared side has taken it as often, since one can be
// taken twice in a day. A line and its rewritten form are counted apart, so that both match the
// same one.
fn Merger.meet(edit self, step: Step) -> Bool {
  if @corrections.moves.brought_in.has(step.entry.file) { return false }
  edit times = @met.get_or_insert((step.id, step.entry.origin), 0)
  times += 1
  times <= (@shared_steps.get(step.id) else 0)
}

// A step that both sides have is taken again if a new one has undone it, as when the branch went
// back to an earlier proposal.
fn Merger.is_undone(self, entry: Entry) -> Bool {
  entry.action is not :dismissed and @changed.has(entry.file)
}

// It's no loss if the step never counted, or only creates a record that's there already.
fn Merger.note_loss(edit self, step: Step, entry: Entry) {
  if step.counted and entry.action is not :created { @with_losses.add(entry.file) }
}

fn Merger.write(edit self, entry: Entry) { @lines.add("{journal.encode(entry)}\n") }

fn origin_of(corrected: Entry, step: Step, merge_id: Str) -> Origin {
  var origin = copy step.entry.origin else Origin { step: step.id, merges: 0 }
  if corrected.file != step.entry.file { origin.files.push(step.entry.file) }
  if step.entry.action is :proposed(was)
      and corrected.action is :proposed(now)
      and was.digest != now.digest {
    origin.digests.push(was.digest)
  }

  Origin { ..origin, merges: origin.merges + 1, merge_id, is_void: false }
}
