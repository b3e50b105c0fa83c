// Works out what a merge does to the records' files.
import ./corrections { Corrections }
import ./document
import ./moves { Place }
import ./register { Register }

// Each record's file, byte for byte, by its name.
pub data Folder { files: Map<Text, List<u8>> }

// A file is corrected under the name that it has, and then renamed.
pub data Refiling {
  corrected: Map<Text, List<u8>> = Map(),
  renamed: Map<Text, Text> = Map(),
  report: Text = "",
}

// `records` has the branch's records as it named them, and `merged` has them as they now are.
pub fn plan(
  folder: Folder,
  records: [Place],
  corrections: Corrections,
  merged: Register,
) -> Refiling {
  moves = corrections.moves
  var refiling = Refiling {}, corrected = ""
  for was in records.sorted_by(record => moves.place(record.number, record.file).number) {
    now = moves.place(was.number, was.file)
    if now != was { refiling.report.add("Moved {was.file} to {now.file}\n") }
    contents = folder.files.get(was.file) else continue
    if now != was { refiling.renamed[was.file] = now.file }

    wanted = if moves.brought_in.has(was.file) {
      document.retarget(contents, moves.numbers)
    } else if is_registered_text(merged, now, contents) {
      continue
    } else {
      corrections.proposed_text(now.file, contents) else continue
    }

    if wanted == contents { continue }
    refiling.corrected[was.file] = wanted
    corrected.add("Corrected {now.file}\n")
  }

  refiling.report.add(corrected)
  refiling
}

// That may be a text that the shared side accepted, even if the branch proposed it too.
fn is_registered_text(register: Register, place: Place, contents: [u8]) -> Bool {
  register.records.get(place.number)?.stage is some(:proposed(proposal) | :accepted(proposal, _))
    and proposal.text.bytes == document.normalize(contents)
}
