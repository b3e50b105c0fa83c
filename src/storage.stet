// Reads and writes the folder. No other module touches a file.
import file_changes { Snapshot }
import io
import ./conflicts { Side, Sides }
import ./journal { Journal }
import ./meaning { agree, records_in, sealed }
import ./merge
import ./refiling { Folder, Refiling }
import ./workspace { Workspace }

pub const register_file = "register.jsonl"

// It's only there while a merge is unfinished.
const receipts_file = "merge.pending"

pub fn create_folder(folder: Path) { io.make_folders(folder) }

pub fn read(folder: Path) -> Workspace {
  _lock = io.lock("{folder}/", shared: true)
  saved = file_changes.snapshot("{folder}/{register_file}")
  load(folder, journal.replay(saved.bytes else []))
}

// Runs `action` while other runs wait, and saves what it did, unless it fails.
pub fn change<E>(folder: Path, action: fn(edit Workspace) fails E) -> Workspace {
  claim if succeeds and not result.journal.unsaved.is_empty() {
    any save(_, _, changed) returned _ { identical(changed, result.journal) }
  } except [action]

  _lock = io.lock("{folder}/")
  saved = file_changes.snapshot("{folder}/{register_file}")
  var workspace = load(folder, journal.replay(saved.bytes else []))
  action(edit workspace)

  // The file goes first. A crash in between then leaves a file that has yet to be registered, and
  // not a record that has no file. After a removal, it leaves a draft that can be discarded again.
  match workspace.file_change {
    some(:create(name, text)) => io.save_new("{folder}/{name}", text)
    some(:rename(from, to)) => io.rename_new("{folder}/{from}", "{folder}/{to}")
    some(:rewrite(name, text, backup)) => {
      io.rename_new("{folder}/{name}", "{folder}/{backup}")
      io.save_new("{folder}/{name}", text)
    }
    some(:remove(name)) => remove_draft(folder, name)
    none => {}
  }

  if workspace.journal.unsaved.is_empty() {
    // An earlier run may have done the work, and then failed to make it last.
    io.sync_parent("{folder}/{register_file}")
  } else {
    save(folder, saved, workspace.journal)
  }

  workspace
}

fn remove_draft(folder: Path, name: Str) {
  if not is_folder(folder, name) { io.remove("{folder}/{name}") }
}

// main.stet claims that the journal always is the one that was read from `seen`.
fn save(folder: Path, seen: Snapshot, changed: Journal) {
  // It only adds to the saved register.
  claim before Snapshot.replace_if_unchanged(snapshot, _, contents) {
    if snapshot.bytes is some(saved) { contents.starts_with(saved) }
  }

  claim before Snapshot.replace_if_unchanged(_, _, contents) {
    if changed.found == (seen.bytes else []) {
      agree(changed.register.records, records_in(contents))
    }
  }

  claim if succeeds { Snapshot.replace_if_unchanged returned _ }

  seen.replace_if_unchanged("{folder}/{register_file}", extended(seen, changed.unsaved))
}

fn extended(saved: Snapshot, lines: Str) -> List<u8> {
  claim result == sealed(saved.bytes else []) + lines.bytes

  var contents = copy saved.bytes else []

  // An editor may have dropped the last newline while a merge was resolved.
  if not contents.is_empty() and not contents.ends_with("\n") { contents.push('\n') }
  contents.extend(lines)
  contents
}

// Resolves the register's conflict while other runs wait, and returns whether there was one.
// `announce` gets what will then be in the folder, and what to print.
pub fn resolve<E>(folder: Path, shared: Side, announce: fn(Workspace, Str) fails E) -> Bool {
  // What's saved begins with the whole lines of the side that was named, as the file had them. By
  // `later_runs_keep_decisions`, no run then finds another number, decision or successor for them.
  claim before Snapshot.replace_if_unchanged(seen, _, contents) {
    conflicts.split(seen.bytes else [], shared) returns some(sides)
      and sealed(sides.shared_lines).is_prefix_of(contents)
  }

  // A merge that's refused, or whose conflict can't be read, changes no file.
  claim before refile(_, _) { merge.plan returned _ }
  claim before Snapshot.replace_if_unchanged(_, _, _) { refile returned _ }

  _lock = io.lock("{folder}/")
  saved = file_changes.snapshot("{folder}/{register_file}")
  sides = conflicts.split(saved.bytes else [], shared) else {
    announce(load(folder, journal.replay(saved.bytes else [])), "")

    // An earlier run may have done the work, and then failed to finish it or to make it last.
    remove_receipts(folder)
    return false
  }

  // The register goes last, so that no other command runs until the files are done.
  merged = merge.plan(sides, read_for_merge(folder, sides))
  refile(folder, merged.refiling)
  announce(load(folder, merged.journal), merged.report())
  saved.replace_if_unchanged("{folder}/{register_file}", merged.lines)
  remove_receipts(folder)
  true
}

fn read_for_merge(folder: Path, sides: Sides) -> Folder {
  var found = Folder {}
  for name in io.list_names(folder) {
    if sides.is_record(name) and read_record(folder, name) is some(contents) {
      found.files[name] = contents
    }

    if name == receipts_file {
      for line in io.read_text("{folder}/{name}").lines() { found.receipts.add(line) }
    }
  }

  found
}

// This syncs the folder, even if there are none.
fn remove_receipts(folder: Path) { io.remove("{folder}/{receipts_file}") }

fn refile(folder: Path, refiling: Refiling) {
  if not refiling.receipts.is_empty() {
    io.save("{folder}/{receipts_file}", refiling.receipts.join("\n"))
  }

  for name in refiling.removed { io.remove("{folder}/{name}") }
  for name, contents in refiling.corrected { io.save("{folder}/{name}", contents) }
  for from, to in refiling.renamed {
    io.rename_new("{folder}/{from}", "{folder}/{to}", durable: false)
  }

  // That includes whatever an earlier run renamed.
  io.sync_parent("{folder}/{register_file}")
}

fn load(folder: Path, take saved: Journal) -> Workspace {
  var workspace = Workspace(saved)
  for name in io.list_names(folder) {
    number = workspace.number_of(name) else continue
    contents = read_record(folder, name) else continue
    workspace.add_file(number, name, contents)
  }

  workspace
}

// Returns none for a folder, which is never a record.
fn read_record(folder: Path, name: Str) -> List<u8>? {
  io.read("{folder}/{name}") catch e {
    if is_folder(folder, name) { return none }
    fail e
  }
}

fn is_folder(folder: Path, name: Str) -> Bool { io.stat("{folder}/{name}")?.kind is some(:folder) }
