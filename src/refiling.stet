// Works out what a merge does to the records' files.
import ./corrections { Corrections }
import ./digests
import ./document
import ./journal { Journal }
import ./moves { Moves }
import ./old_names { Place }
import ./register { Register }

pub data Folder {
  files: Map<Text, List<u8>> = Map(),  // each record's file, byte for byte, by its name
  receipts: Set<Text> = Set(),         // those that a run saved before it was cut short
}

// It's done in this order, so a file is corrected under the name that it has. Correcting it twice
// could take a target from 2 to 3 and on to 4, so there's a receipt for each corrected text.
pub data Refiling {
  receipts: List<Text> = [],
  removed: List<Text> = [],
  corrected: Map<Text, List<u8>> = Map(),
  renamed: Map<Text, Text> = Map(),
  report: Text = "",
}

// One of the branch's records, and the file that holds it.
data Located {
  was: Place,
  now: Place,
  is_new: Bool,  // the shared side doesn't have it
  name: Text,    // its old name if the file has yet to be renamed, or else its new one
  spare: Text?,  // a second copy, to be removed
}

// `records` has the branch's records as it named them, and `merged` has them as they now are.
// `register_digest` is that of the merged register, and keeps one merge from using another's
// receipts.
pub fn plan(
  folder: Folder,
  records: [Place],
  corrections: Corrections,
  merged: Journal,
  register_digest: Str,
) -> Refiling {
  located = records
    .sorted_by(was => corrections.moves.place(was.number, was.file).number)
    .map(was => locate(folder, was, corrections.moves, merged))
  var refiling = Refiling { removed: located.filter_map(record => copy record.spare) }
  var corrected = Set<Text>()
  for record in located {
    file = record.now.file
    contents = folder.files.get(record.name) else continue
    if record.name != file { refiling.renamed[record.name] = file }

    found = receipt(register_digest, file, contents)
    if folder.receipts.has(found) {
      // An earlier run corrected it, and this one may be cut short too.
      refiling.receipts.push(found)
    } else {
      wanted = corrected_text(record, contents, corrections, merged.register) else continue
      refiling.receipts.push(receipt(register_digest, file, wanted))
      refiling.corrected[record.name] = wanted
    }

    corrected.add(file)
  }

  moved = located.filter(record => is_announced(record, folder, merged.register))
  refiling.report = report(moved, corrected)
  refiling
}

fn locate(folder: Folder, was: Place, moves: Moves, merged: Journal) -> Located {
  now = moves.place(was.number, was.file)
  is_new = moves.brought_in.has(was.file)

  // An earlier merge may have given its old name to another record with the same slug.
  is_left_behind = now != was
    and folder.files.has(was.file)
    and not (merged.register.records.get(was.number) is some(other) and other.owns(was.file))
  if not is_left_behind {
    return Located { was, now, is_new, name: now.file, spare: none }
  }

  spare = spare_copy(folder, was, moves, merged)
  is_free = spare == now.file or not folder.files.has(now.file)
  Located { was, now, is_new, name: if is_free { was.file } else { now.file }, spare }
}

// Returns none if the file is to stay as it is.
fn corrected_text(
  record: Located,
  contents: [u8],
  corrections: Corrections,
  merged: Register,
) -> List<u8>? {
  // A new record's file that still has its old name can't be the shared side's.
  is_from_branch = record.is_new and record.name == record.was.file
  if is_registered_text(merged, record.now, contents) and not is_from_branch { return none }

  wanted = if record.is_new {
    document.retarget(contents, corrections.moves.numbers)
  } else {
    try corrections.proposed_text(record.now.file, contents)
  }

  if wanted == contents { none } else { wanted }
}

// A record that an earlier merge moved is only mentioned if this one renames or removes a file.
fn is_announced(record: Located, folder: Folder, merged: Register) -> Bool {
  if record.now == record.was { return false }
  if record.spare is not none or record.name == record.was.file { return true }

  // A discarded draft takes a number too, but there may be nothing of it to look for there.
  record.is_new and (folder.files.has(record.name) or not merged.is_discarded(record.now.number))
}

fn report(moved: [Located], corrected: Set<Text>) -> Text {
  var text = ""
  for record in moved { text.add("Moved {record.was.file} to {record.now.file}\n") }
  for file in corrected { text.add("Corrected {file}\n") }
  text
}

// Git can leave a file under both names, as when it replays a commit that was merged already.
// Returns one that can go, because the other file or the register has its text.
fn spare_copy(folder: Folder, was: Place, moves: Moves, merged: Journal) -> Text? {
  now = moves.place(was.number, was.file)
  moved = document.normalize(try folder.files.get(now.file))
  left = document.normalize(document.retarget(folder.files[was.file], moves.numbers))
  if left == moved { return was.file }
  (name, text) = if is_registered_text(merged.register, now, left) {
    (now.file, moved)
  } else {
    (was.file, left)
  }

  is_saved = merged.history.any(entry => {
    entry.number == now.number
      and entry.action is :proposed(proposal)
      and proposal.text.bytes == text
  })

  if is_saved { name } else { none }
}

fn receipt(register_digest: Str, file: Str, contents: [u8]) -> Text {
  digests.of(concat(["{register_digest}/{file}/", contents]))
}

// Such a text is corrected already, or else it's the shared side's, even if the branch proposed it.
fn is_registered_text(register: Register, place: Place, contents: [u8]) -> Bool {
  register.records.get(place.number)?.stage is some(:proposed(proposal) | :accepted(proposal, _))
    and proposal.text.bytes == document.normalize(contents)
}
