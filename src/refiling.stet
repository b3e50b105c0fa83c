// Works out what a merge does to the records' files.
import ./corrections { Corrections }
import ./document
import ./moves { Place }
import ./proposals
import ./register { Register }

pub data Folder {
  files: Map<Text, List<u8>> = Map(),  // each record's file, byte for byte, by its name
  receipts: Set<Text> = Set(),         // those that a run saved before it was cut short
}

// A file is corrected under the name that it has, and then renamed. Correcting it twice could take
// a target from 2 to 3 and on to 4, so a receipt for each corrected text is saved first.
pub data Refiling {
  receipts: List<Text> = [],
  corrected: Map<Text, List<u8>> = Map(),
  renamed: Map<Text, Text> = Map(),
  report: Text = "",
}

// `records` has the branch's records as it named them, and `merged` has them as they now are.
// `merge_id` keeps one merge from using another's receipts.
pub fn plan(
  folder: Folder,
  records: [Place],
  corrections: Corrections,
  merged: Register,
  merge_id: Str,
) -> Refiling {
  moves = corrections.moves
  var refiling = Refiling {}, corrected = ""
  for was in records.sorted_by(record => moves.place(record.number, record.file).number) {
    now = moves.place(was.number, was.file)
    if now != was { refiling.report.add("Moved {was.file} to {now.file}\n") }
    name = if folder.files.has(was.file) { was.file } else { now.file }
    contents = folder.files.get(name) else continue
    if name != now.file { refiling.renamed[name] = now.file }

    var wanted = copy contents
    if not folder.receipts.has(receipt(merge_id, now.file, contents)) {
      is_new = moves.brought_in.has(was.file)
      if is_registered_text(merged, now, contents) and not (is_new and name == was.file) {
        continue
      }

      wanted = if is_new {
        document.retarget(contents, moves.numbers)
      } else {
        corrections.proposed_text(now.file, contents) else continue
      }

      if wanted == contents { continue }
      refiling.corrected[name] = wanted
    }

    refiling.receipts.push(receipt(merge_id, now.file, wanted))
    corrected.add("Corrected {now.file}\n")
  }

  refiling.report.add(corrected)
  refiling
}

fn receipt(merge_id: Str, file: Str, contents: [u8]) -> Text {
  proposals.digest(concat(["{merge_id}/{file}/", contents]))
}

// Such a text is corrected already, or else it's the shared side's, even if the branch proposed it.
fn is_registered_text(register: Register, place: Place, contents: [u8]) -> Bool {
  register.records.get(place.number)?.stage is some(:proposed(proposal) | :accepted(proposal, _))
    and proposal.text.bytes == document.normalize(contents)
}
