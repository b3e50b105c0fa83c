// Resolves a conflict in the register, by putting the branch's steps after the shared side's lines.
import ./conflicts { Sides }
import ./journal { Entry, Journal }
import ./meaning { agree, records_in }
import ./register { Refusal, Register }

// `lines` is the whole of the new register, and `journal` is what they replay to.
pub data Merge { lines: List<u8>, journal: Journal }

pub fn plan(sides: Sides) -> Merge {
  var merger = Merger { register: journal.replay(sides.shared_lines).register }
  for entry in sides.shared { merger.shared_steps.increment(entry.step()) }
  for entry in sides.branch { merger.bring_in(entry) }

  lines = concat([sides.shared_lines, merger.lines])
  Merge { journal: journal.replay(lines), lines }
}

type Merger {
  register: Register,
  lines: Text = "",
  // those that have yet to be met on the branch, and how many
  shared_steps: Map<Text, Int> = Map(),
  changed: Set<Text> = Set(),  // the files of the records that a new step has counted for
}

fn Merger.bring_in(edit self, entry: Entry) {
  // A step that both sides have is only taken again if a new one has undone it, as when the branch
  // went back to an earlier proposal.
  if @meet(entry.step())
      and not (@changed.has(entry.file) and journal.would_count(@register, entry)) {
    return
  }

  @lines.add("{journal.encode(entry)}\n")
  journal.apply(edit @register, entry) catch Refusal(_) { return }
  @changed.add(entry.file)
}

// Whether the shared side has this step. One can be taken twice in a day, so they're paired off.
fn Merger.meet(edit self, step: Str) -> Bool {
  edit left = @shared_steps.get(step) else return false
  if left == 0 { return false }
  left -= 1
  true
}
