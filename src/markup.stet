// Looks under a line's markup, in two ways.
//
// `field_name` only has to spell what comes before a colon. So it drops all that it can, and joins
// the letters that are left, as in "<b>R</b>eplaces:". `visible_text` is for reading on past the
// first word, to tell "Replaces 1" from "Replaces < 3 servers". So it keeps the gaps between words,
// the punctuation and a link's brackets, and drops only what it knows to be markup.
import unicode

// Those of a tag's name, and of a clause's label, in a line that's in lower case.
pub const name_bytes = ascii_set_where(byte => byte is 'a'..='z' | '0'..='9' | '-' | '_')

const entity_bytes = ascii_set_where(byte => byte is 'a'..='z' | '0'..='9' | '#')
const markup_starts = ascii_set("<]&*`\\")
const roman_digits = ascii_set("ivx")

// Whether these letters only label an item of a list, as in "a.", "iv)" or "[x]".
fn is_item_label(letters: Str, next: Char) -> Bool {
  next is '.' | ')' | ']' and (letters.size == 1 or letters.trim_chars(roman_digits).is_empty())
}

// What comes before a line's colon, without its markup and in lower case. That's "replaces" for
// "1. **Replaces:** ADR-3", and "topic1" for "- Topic 1: cats". Markup is all but letters and the
// digits after them, as well as HTML tags, a link's address and an item's label.
pub fn field_name(line: Str) -> Text? {
  var name = "", previous = Char(' '), skip_until: Char? = none
  spaced = line.replace("&nbsp;", " ").lower_ascii()
  for character in spaced.chars {
    match character {
      _ if skip_until is not none => if skip_until == character { skip_until = none }
      ':' => return name
      '<' => skip_until = '>'
      '(' if previous == ']' => skip_until = ')'
      '0'..='9' => if not name.is_empty() { name.push_char(character) }
      _ if unicode.is_letter(character) => name.push_char(character)
      else => if is_item_label(name, character) { name.clear() }
    }

    previous = character
  }

  none
}

// Leaves out what a reader doesn't see, but keeps the brackets that show where a link is.
pub fn visible_text(line: Str) -> Text {
  var text = "", rest = line
  while rest.find_in(markup_starts) is some(at) {
    (shown, closer) = markup_at(rest[at..])
    text.add(rest[..at])
    text.add(shown)
    rest = rest[at + 1..]
    if closer is some(end) { rest = rest.cut_text(end).1 else "" }
  }

  text + rest
}

// Returns what stands for the markup that `text` begins with, and what closes that markup if it's
// more than one character.
fn markup_at(text: Str) -> (Str, Str?) {
  match text.bytes {
    ['<', '!', '-', '-', ..] => ("", "-->")
    ['<', 'a', ' ', ..] => (" [", ">")
    ['<', '/' | 'a'..='z', ..] if text.get(text.skip(2, name_bytes)) is some(' ' | '/' | '>') =>
      (" ", ">")
    [']', '(', ..] => ("]", ")")
    [']', '[', ..] => ("]", "]")
    ['&', ..] if text.get(text.skip(1, entity_bytes)) == ';' => (" ", ";")
    ['*' | '`' | '\\', ..] => ("", none)
    else => (text[..1], none)
  }
}

// Returns the first run of letters that isn't an item's label, and what follows it.
pub fn first_word(text: Str) -> (Str, Str) {
  var rest = text
  loop {
    (word, after) = cut_where(cut_where(rest, unicode.is_letter).1, c => not unicode.is_letter(c))
    if not (after.get(0) is some(next) and is_item_label(word, Char(next))) { return (word, after) }
    rest = after
  }
}

// Cuts a text just before the first character that matches, or else at its end.
pub fn cut_where(text: Str, matches: fn(Char) -> Bool) -> (Str, Str) {
  for (at, character) in unicode.char_indices(text) {
    if matches(character) { return (text[..at], text[at..]) }
  }

  (text, "")
}
