// Keeps track of the Markdown lists that a line is in, as a text is read from the top.
import ./names { decimal_digits }

// Markdown's tab stops are this far apart, and a line that's indented this far is code.
pub const code_indent = 4

pub fn indent_of(line: Str) -> Int {
  var columns = 0
  for byte in line.bytes {
    match byte {
      ' ' => columns += 1
      '\t' => columns += code_indent - columns % code_indent
      else => break
    }
  }

  columns
}

// Returns the "-" or "1." that begins an item of a list.
pub fn list_marker(line: Str) -> Str? {
  marker = try line.words().first()
  size = marker.skip(0, decimal_digits)
  is_marker = if size == 0 { marker is "-" | "+" | "*" } else { marker[size..] is "." | ")" }
  if is_marker { marker } else { none }
}

// Markdown ends an item at a line that's indented less than the item's text, and `margins` follows
// that, to tell code from text. But a reader takes any indented line below an item to be part of
// it, so `is_under_item` lasts longer.
pub type Lists {
  margins: List<Int> = [],  // where the text of each open item begins, the innermost last
  is_under_item: Bool = false,
}

pub fn Lists.new() -> Lists { Lists {} }

pub fn Lists.is_in_item(self) -> Bool { not @margins.is_empty() }

// Whether a reader would take this line as part of an item, even if Markdown doesn't.
pub fn Lists.looks_nested(self, line: Str) -> Bool { @is_under_item and indent_of(line) > 0 }

// How far a line is indented inside its item, if it's in one.
pub fn Lists.depth_of(self, line: Str) -> Int { indent_of(line) - (@margins.last() else 0) }

// Opens an item for each of the line's markers, and returns what follows them.
pub fn Lists.open_items(edit self, line: Str) -> Text {
  var column = indent_of(line), rest = line.trim()
  while list_marker(rest) is some(marker) {
    after = rest[marker.size..].trim_start()
    column += rest.size - after.size
    @margins.push(column)
    @is_under_item = true
    rest = after
  }

  rest
}

// Closes the items that this line isn't indented far enough to be in.
pub fn Lists.close_items(edit self, line: Str) {
  indent = indent_of(line)
  @margins.retain(margin => margin <= indent)
}

// For a reader, a list ends at a heading or a line that isn't indented, once its items have closed.
pub fn Lists.end_for_reader(edit self, line: Str, is_heading: Bool) {
  if not @is_in_item() and (is_heading or indent_of(line) == 0) { @is_under_item = false }
}
