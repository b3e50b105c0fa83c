// How records and clauses are named, both in the folder and in what people type.
import unicode
import ./digests

pub const decimal_digits = ascii_set("0123456789")

pub type Number = Int where it >= 1

// Labels are kept in lower case, so that two can't differ by case alone.
pub type Label = Text
  where not it.is_empty() and it.bytes.all(byte => byte is 'a'..='z' | '0'..='9' | '-' | '_'),
    "needs a label of lower-case letters, digits, - and _"

// A clause, which is written as 7.backups.
pub data ClauseId { number: Number, label: Label }

pub ClauseId is Shown {
  fn text(self) -> Text { "{padded(@number)}.{@label}" }
}

pub ClauseId is FromText {
  misfit = "must be a clause, as in 7.backups"
  fn read(text: Str) -> ClauseId? {
    reference = try parse_reference(text)
    ClauseId { number: reference.number, label: try reference.label }
  }
}

// A whole record, as in 7, or one of its clauses, as in 7.backups.
pub data Reference { number: Number, label: Label? = none }

pub Reference is Shown {
  fn text(self) -> Text {
    if @label is some(label) { "{padded(@number)}.{label}" } else { padded(@number) }
  }
}

pub Reference is FromText {
  misfit = "must be a record or a clause, as in 7 or 7.backups"
  fn read(text: Str) -> Reference? { parse_reference(text) }
}

pub fn padded(number: Number) -> Text { number.zero_pad(4) }

fn parse_number(digits: Str) -> Number? { Number.of(try digits.parse_digits(10)) }

pub fn parse_label(text: Str) -> Label? { Label.of(text.lower_ascii()) }

pub fn parse_reference(text: Str) -> Reference? {
  (digits, rest) = text.cut('.')
  number = try parse_number(digits)
  label = rest else return Reference { number }
  Reference { number, label: try parse_label(label) }
}

// Returns none for a file that isn't a record. That includes dated notes such as
// 2026-03-01-meeting.md, which would otherwise use up every number as far as their year.
pub fn number_of(file: Str) -> Number? {
  if starts_with_date(file) { none } else { leading_number(file) }
}

// The number in a registered file's name. That's a record even if it looks like a dated note.
pub fn leading_number(file: Str) -> Number? {
  stem = try file.strip_suffix(".md")
  parse_number(stem.cut('-').0)
}

fn starts_with_date(name: Str) -> Bool {
  [year, month, day, ..] = name.split('-').list() else return false
  year.size == 4
    and leading_digits(year) == 4
    and not year.starts_with("0")
    and 1 <= month.size <= 2
    and leading_digits(month) == month.size
    and 1 <= leading_digits(day) <= 2
}

fn leading_digits(text: Str) -> Int { text.skip(0, decimal_digits) }

// Well below the 255 bytes that file systems allow in a name.
const max_slug_bytes = 60

const punctuation = ascii_set(" .,:;!?'\"()/_-")

// Whether a title means the same once this is dropped from it, as an accent is.
fn is_ornament(character: Char) -> Bool {
  character is '\u{300}'..='\u{36f}'
    or (u8.of(Int(character)) is some(byte) and punctuation.has(byte))
}

// Names a file for its title. The name is ASCII, so that every system spells it the same way. Two
// branches that make one name have made one record, so a name that can't hold all of its title ends
// with a digest of it.
pub fn file_for(number: Number, title: Str) -> Text {
  decomposed = unicode.nfkd(title)
  var slug = ""
  for byte in decomposed.bytes {
    if byte.is_letter() or byte.is_digit() {
      slug.push(byte.lower_ascii())
    } else if byte < 0x80 and not slug.ends_with("-") {
      slug.push('-')
    }
  }

  words = slug.first_bytes(max_slug_bytes).trim_chars("-")
  is_whole = slug.size <= max_slug_bytes
    and decomposed.char_list().all(c => c is 'a'..='z' | 'A'..='Z' | '0'..='9' or is_ornament(c))
  ending = if is_whole { "" } else { "-{digests.of(decomposed).first_bytes(8)}" }
  file_with_slug(number, "{if words.is_empty() { "decision" } else { words }}{ending}")
}

fn file_with_slug(number: Number, slug: Str) -> Text {
  file = "{padded(number)}-{slug}.md"
  if number_of(file) == number { file } else { "{padded(number)}-decision-{slug}.md" }
}

// The name of a record's file once it has another number.
pub fn renumbered(file: Str, number: Number) -> Text { file_with_slug(number, moved_slug(file)) }

// What follows the number in a file's name, as "use-redis" does in 0002-use-redis.md. `new` makes
// it from the title, but it stays when the title is edited. A bare number, such as 7.md, has none.
pub fn slug_of(file: Str) -> Str? { file.cut('-').1?.trim_suffix(".md") }

// The slug that a file takes with it to another number.
pub fn moved_slug(file: Str) -> Str { slug_of(file) else "decision" }
