// Reads the two sides of a register that has git's conflicts in it.
import ./journal { Damage, Entry }
import ./meaning { sealed }
import ./names

// Ours is the upper side of a conflict.
pub type Side = ours | theirs

// Each side has the lines outside the conflicts too.
pub data Sides { shared_lines: List<u8>, shared: List<Entry>, branch: List<Entry> }

// A registered file is a record, even if its name looks like a date.
pub fn Sides.is_record(self, file: Str) -> Bool {
  names.number_of(file) is not none
    or @shared.any(entry => entry.file == file)
    or @branch.any(entry => entry.file == file)
}

data Marker { sign: Char, size: Int, label: Text }

// Git's markers are this long, unless they're nested or it's told otherwise.
const min_marker_size = 7

fn marker_of(line: [u8]) -> Marker? {
  sign = try line.first()
  if sign is not '<' | '|' | '=' | '>' { return none }
  size = line.find_where(byte => byte != sign) else line.size
  if size < min_marker_size { return none }
  Marker { sign: Char(sign), size, label: line[size..].trim().utf8_lossy() }
}

pub fn is_marker(line: [u8]) -> Bool { marker_of(line) is not none }

// What to do about the register's conflict, with git's label for each side.
pub fn advice(saved: [u8]) -> Text {
  markers = saved.split('\n').filter_map(marker_of)
  ours = label_of(markers, '<') else "the upper side"
  theirs = label_of(markers, '>') else "the lower side"
  "a merge conflict is left. Run `decisions merge --shared ours` if {ours} is the shared branch, or `--shared theirs` if {theirs} is"
}

fn label_of(markers: [Marker], sign: Char) -> Text? {
  marker = try markers.first_where(found => found.sign == sign and found.size == markers[0].size)
  if marker.label.is_empty() { none } else { marker.label }
}

type Part = outside | ours | base | theirs

table part_after(part: Part, sign: Char, has_label: Bool) -> Part? {
  :outside       | '<' | _     => :ours
  :ours          | '|' | _     => :base
  :ours or :base | '=' | false => :theirs
  :theirs        | '>' | _     => :outside
  _              | _   | _     => none
}

// Returns none if there's no conflict.
pub fn split(saved: [u8], shared: Side) -> Sides? {
  claim if succeeds and result is some(sides) { sealed(sides.shared_lines) == sides.shared_lines }

  lines = (saved.strip_suffix("\n") else saved).split('\n').list()
  if not lines.any(is_marker) { return none }

  (shared_part, branch_part): (Part, Part) = if shared is :ours {
    (:ours, :theirs)
  } else {
    (:theirs, :ours)
  }

  var sides = Sides { shared_lines: [], shared: [], branch: [] }
  var part: Part = :outside, marker_size = 0, opened_at = 0
  for index, text in lines {
    line = index + 1
    if marker_of(text) is some(Marker { sign, size, label }) {
      if part is :outside {
        marker_size = size
        opened_at = line
      }

      // A base that git merged from several can have conflicts of its own, with longer markers.
      if part is :base and size > marker_size { continue }
      misplaced = Damage { line, message: "a conflict's marker is out of place" }
      if size != marker_size { fail misplaced }
      part = part_after(part, sign, not label.is_empty()) else fail misplaced
    } else if part is not :base {
      if part != branch_part { sides.shared_lines.append(concat([text, "\n"])) }
      if text.trim().is_empty() { continue }
      entry = journal.read_line(text, line)
      if part != branch_part { sides.shared.push(entry) }
      if part != shared_part { sides.branch.push(entry) }
    }
  }

  if part is not :outside {
    fail Damage { line: opened_at, message: "a conflict is never closed" }
  }

  sides
}
