// Works out what a merge does to the records' files.
import ./corrections { Corrections }
import ./document
import ./journal { Journal }
import ./moves { Moves }
import ./old_names { Place }
import ./proposals
import ./register { Register }

pub data Folder {
  files: Map<Text, List<u8>> = Map(),  // each record's file, byte for byte, by its name
  receipts: Set<Text> = Set(),         // those that a run saved before it was cut short
}

// It's done in this order, so a file is corrected under the name that it has. Correcting it twice
// could take a target from 2 to 3 and on to 4, so there's a receipt for each corrected text.
pub data Refiling {
  receipts: List<Text> = [],
  removed: List<Text> = [],
  corrected: Map<Text, List<u8>> = Map(),
  renamed: Map<Text, Text> = Map(),
  report: Text = "",
}

// `records` has the branch's records as it named them, and `merged` has them as they now are.
// `merge_id` keeps one merge from using another's receipts.
pub fn plan(
  folder: Folder,
  records: [Place],
  corrections: Corrections,
  merged: Journal,
  merge_id: Str,
) -> Refiling {
  moves = corrections.moves
  var refiling = Refiling {}, corrected = Set<Text>()
  for was in records.sorted_by(record => moves.place(record.number, record.file).number) {
    now = moves.place(was.number, was.file)
    is_new = moves.brought_in.has(was.file)
    var name = copy now.file
    if now != was {
      // An earlier merge may have given its old name to another record with the same slug.
      is_there = folder.files.has(was.file)
        and not (merged.register.records.get(was.number) is some(other) and other.owns(was.file))
      spare = if is_there { spare_copy(folder, was, moves, merged) } else { none }
      if spare is some(file) { refiling.removed.push(file) }
      if is_there and (spare == now.file or not folder.files.has(now.file)) { name = was.file }

      // A discarded draft takes a number too, but there's nothing of it to look for there.
      is_gone = merged.register.is_discarded(now.number) and not folder.files.has(name)
      if (is_new and not is_gone) or spare is not none or name == was.file {
        refiling.report.add("Moved {was.file} to {now.file}\n")
      }
    }

    contents = folder.files.get(name) else continue
    if name != now.file { refiling.renamed[name] = now.file }

    var wanted = copy contents
    if not folder.receipts.has(receipt(merge_id, now.file, contents)) {
      if is_registered_text(merged.register, now, contents) and not (is_new and name == was.file) {
        continue
      }

      wanted = if is_new {
        document.retarget(contents, moves.numbers)
      } else {
        corrections.proposed_text(now.file, contents) else continue
      }

      if wanted == contents { continue }
      refiling.corrected[name] = wanted
    }

    refiling.receipts.push(receipt(merge_id, now.file, wanted))
    corrected.add(now.file)
  }

  for file in corrected { refiling.report.add("Corrected {file}\n") }
  refiling
}

// Git can leave a file under both names, as when it replays a commit that was merged already.
// Returns one that can go, because the other file or the register has its text.
fn spare_copy(folder: Folder, was: Place, moves: Moves, merged: Journal) -> Text? {
  now = moves.place(was.number, was.file)
  moved = document.normalize(try folder.files.get(now.file))
  left = document.normalize(document.retarget(folder.files[was.file], moves.numbers))
  if left == moved { return was.file }
  (name, text) = if is_registered_text(merged.register, now, left) {
    (now.file, moved)
  } else {
    (was.file, left)
  }

  is_saved = merged.history.any(entry => {
    entry.number == now.number
      and entry.action is :proposed(proposal)
      and proposal.text.bytes == text
  })

  if is_saved { name } else { none }
}

fn receipt(merge_id: Str, file: Str, contents: [u8]) -> Text {
  proposals.digest(concat(["{merge_id}/{file}/", contents]))
}

// Such a text is corrected already, or else it's the shared side's, even if the branch proposed it.
fn is_registered_text(register: Register, place: Place, contents: [u8]) -> Bool {
  register.records.get(place.number)?.stage is some(:proposed(proposal) | :accepted(proposal, _))
    and proposal.text.bytes == document.normalize(contents)
}
