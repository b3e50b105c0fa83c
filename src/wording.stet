// Spots the lines that a reader would take to name a target, such as "Supersedes 1".
import unicode

const digits = ascii_set("0123456789")
const roman_digits = ascii_set("ivx")
const name_bytes = ascii_set_where(byte => byte is 'a'..='z' | '0'..='9' | '-' | '_')
const entity_bytes = ascii_set_where(byte => byte is 'a'..='z' | '0'..='9' | '#')
const markup_starts = ascii_set("<]&*`\\")
const padding = ascii_set(" _~")
const sentence_ends = ascii_set(".!?)\"")

pub fn seems_to_name_a_target(line: Str) -> Bool {
  lower = line.trim().lower_ascii()
  text = without_markup(lower)
  (word, rest) = first_word(text)
  if word is not "replaces" | "supersedes" | "supercedes" { return false }

  // It's just the last word of a sentence that was wrapped.
  if lower != word and lower.trim_chars(sentence_ends) == word { return false }

  (gap, next) = cut_where(rest, is_alphanumeric)
  is_link = gap.trim_chars(padding).ends_with("[")
  gap.has(':') or (is_link and next.skip(0, digits) > 0) or has_only_references(next)
}

// Leaves out what a reader doesn't see, but keeps the brackets that show where a link is.
fn without_markup(line: Str) -> Text {
  var text = "", rest = line
  while rest.find_in(markup_starts) is some(at) {
    (shown, closer) = markup_at(rest[at..])
    text.add(rest[..at])
    text.add(shown)
    rest = rest[at + 1..]
    if closer is some(end) { rest = rest.cut_text(end).1 else "" }
  }

  text + rest
}

// Returns what stands for the markup that `text` begins with, and what closes that markup if it's
// more than one character.
fn markup_at(text: Str) -> (Str, Str?) {
  match text.bytes {
    ['<', '!', '-', '-', ..] => ("", "-->")
    ['<', 'a', ' ', ..] => (" [", ">")
    ['<', '/' | 'a'..='z', ..] if text.get(text.skip(2, name_bytes)) is some(' ' | '/' | '>') =>
      (" ", ">")
    [']', '(', ..] => ("]", ")")
    [']', '[', ..] => ("]", "]")
    ['&', ..] if text.get(text.skip(1, entity_bytes)) == ';' => (" ", ";")
    ['*' | '`' | '\\', ..] => ("", none)
    else => (text[..1], none)
  }
}

// Returns the first run of letters that isn't a list's "a.", "iv)" or "[x]", and what follows it.
fn first_word(text: Str) -> (Str, Str) {
  var rest = text
  loop {
    (word, after) = cut_where(cut_where(rest, unicode.is_letter).1, c => not unicode.is_letter(c))
    is_marker = (word.size == 1 or word.trim_chars(roman_digits).is_empty())
      and after.get(0) is some('.' | ')' | ']')
    if not is_marker { return (word, after) }
    rest = after
  }
}

// Whether its only letters are in labels, as in "1.engine, 2.". That's so of an empty text too,
// which is what follows the word if it's a whole heading, however that's marked.
fn has_only_references(text: Str) -> Bool {
  var rest = text
  loop {
    rest = cut_where(rest, is_alphanumeric).1
    end = rest.skip(0, digits)
    if end == 0 { return rest.is_empty() }
    rest = if rest.get(end) == '.' { rest[rest.skip(end + 1, name_bytes)..] } else { rest[end..] }
  }
}

fn is_alphanumeric(character: Char) -> Bool {
  character is '0'..='9' or unicode.is_letter(character)
}

// Cuts a text just before the first character that matches, or else at its end.
fn cut_where(text: Str, matches: fn(Char) -> Bool) -> (Str, Str) {
  for (at, character) in unicode.char_indices(text) {
    if matches(character) { return (text[..at], text[at..]) }
  }

  (text, "")
}
