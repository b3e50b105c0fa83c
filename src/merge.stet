// Resolves a conflict in the register, by putting the branch's steps after the shared side's lines.
import ./conflicts { Sides }
import ./corrections { Corrections }
import ./journal { Entry, Journal, Origin }
import ./moves
import ./proposals
import ./refiling { Folder, Refiling }
import ./register { Refusal, Register }

// `lines` is the whole of the new register, and `journal` is what they replay to.
pub data Merge { lines: List<u8>, journal: Journal, refiling: Refiling }

pub fn plan(sides: Sides, folder: Folder) -> Merge {
  shared = journal.replay(sides.shared_lines).register
  var branch = Register.new(), created = List<Entry>()
  for entry in sides.branch {
    journal.apply(edit branch, entry) catch Refusal(_) { continue }
    if entry.action is :created { created.push(entry) }
  }

  corrections = Corrections(moves.plan(sides, shared, created, folder.files.keys()))
  has_other_records =
    shared.records.any((number, record) => branch.records.get(number)?.file != record.file)
  var merger = Merger { register: shared, corrections, rewrites_all: has_other_records }
  for entry in sides.shared { merger.shared_steps.increment(entry.step()) }
  for entry in sides.branch { merger.bring_in(entry) }

  lines = concat([sides.shared_lines, merger.lines])
  merged = journal.replay(lines)
  records = created.map(moves.place_of)
  Merge {
    refiling: refiling.plan(folder, records, merger.corrections, merged, proposals.digest(lines)),
    lines,
    journal: merged,
  }
}

type Merger {
  register: Register,
  corrections: Corrections,

  // Git joins later steps to a line that it finds unchanged, and they may mean other records by
  // their numbers. If no line is, it stops at a conflict that has the whole of their branch.
  rewrites_all: Bool,
  lines: Text = "",
  // those that have yet to be met on the branch, and how many
  shared_steps: Map<Text, Int> = Map(),
  changed: Set<Text> = Set(),  // the files of the records that a new step has counted for
}

fn Merger.bring_in(edit self, original: Entry) {
  var entry = @corrections.step(original)
  if @rewrites_all or entry != original { entry.origin = origin_of(entry, original) }

  // A step that both sides have is only taken again if a new one has undone it, as when the branch
  // went back to an earlier proposal.
  if not @corrections.moves.brought_in.has(original.file)
      and @meet(entry.step())
      and not (@changed.has(entry.file) and journal.would_count(@register, entry)) {
    return
  }

  @lines.add("{journal.encode(entry)}\n")
  journal.apply(edit @register, entry) catch Refusal(_) { return }
  @changed.add(entry.file)
}

fn origin_of(entry: Entry, original: Entry) -> Origin {
  var files = copy original.former_files()
  if entry.file != original.file { files.push(original.file) }
  Origin { step: original.step(), files, merges: (original.origin?.merges else 0) + 1 }
}

// Whether the shared side has this step. One can be taken twice in a day, so they're paired off.
fn Merger.meet(edit self, step: Str) -> Bool {
  edit left = @shared_steps.get(step) else return false
  if left == 0 { return false }
  left -= 1
  true
}
