// Spots the lines that a reader would take to name a target, such as "Supersedes 1".
import unicode
import ./markup { cut_where, name_bytes }
import ./names { decimal_digits }

const padding = ascii_set(" _~")
const sentence_ends = ascii_set(".!?)\"")

pub fn seems_to_name_a_target(line: Str) -> Bool {
  lower = line.trim().lower_ascii()
  text = markup.visible_text(lower)
  (word, rest) = markup.first_word(text)
  if word is not "replaces" | "supersedes" | "supercedes" { return false }

  // It's just the last word of a sentence that was wrapped.
  if lower != word and lower.trim_chars(sentence_ends) == word { return false }

  (gap, next) = cut_where(rest, is_alphanumeric)
  is_link = gap.trim_chars(padding).ends_with("[")
  gap.has(':') or (is_link and next.skip(0, decimal_digits) > 0) or has_only_references(next)
}

// Whether its only letters are in labels, as in "1.engine, 2.". That's so of an empty text too,
// which is what follows the word if it's a whole heading, however that's marked.
fn has_only_references(text: Str) -> Bool {
  var rest = text
  loop {
    rest = cut_where(rest, is_alphanumeric).1
    end = rest.skip(0, decimal_digits)
    if end == 0 { return rest.is_empty() }
    rest = if rest.get(end) == '.' { rest[rest.skip(end + 1, name_bytes)..] } else { rest[end..] }
  }
}

fn is_alphanumeric(character: Char) -> Bool {
  character is '0'..='9' or unicode.is_letter(character)
}
