// Reads a record's Markdown. Only the title, the clause headings, and the lines that begin with
// "Topic:" or "Replaces:" mean anything. The rest is for people.
import unicode
import ./names { Label, Reference }
import ./register { Clause }

pub const default_topic = "general"

const digits = ascii_set("0123456789")
const roman_digits = ascii_set("ivx")
const non_letters = ascii_set_where(byte => not byte.is_letter())

const clause_advice = "write \"## Clause: LABEL\", with a label of letters, digits, - and _"

// Something that a "Replaces:" line names. `by` is the label of the clause that has the line.
pub data Target { reference: Reference, by: Label? = none }

pub data Document { title: Text, clauses: Map<Label, Clause>, targets: List<Target> }

// It has a title and a clause, and a clause that's named as a successor is one of its own.
spec fn is_complete(document: Document) -> Bool {
  not document.title.is_empty()
    and not document.clauses.is_empty()
    and every target in document.targets {
      if target.by is some(label) { document.clauses.has(label) }
    }
}

pub data Mistake { line: Int? = none, message: Text }

pub Mistake is Shown {
  fn text(self) -> Text {
    if @line is some(line) { "line {line}: {@message}" } else { @message }
  }
}

// Drops what an editor or a checkout changes by itself: a byte-order mark, and CR before LF.
// Normalizing again changes nothing, so a file that's restored from its saved text matches it.
pub fn normalize(contents: [u8]) -> List<u8> {
  // It hides no other edit.
  claim without_returns(result) == without_returns(unmarked(contents))
  claim if not contents.has('\r') { result == unmarked(contents) }

  var rest = contents, text = List<u8>()
  while rest.strip_prefix("\u{feff}") is some(after) {
    invariant unmarked(rest) == unmarked(contents)

    rest = after
  }

  for at, byte in rest {
    invariant without_returns(text) == without_returns(rest[..at])
    invariant if not contents.has('\r') { text == rest[..at] }

    while byte == '\n' and text.last() == '\r' { _ = text.pop() }
    text.push(byte)
  }

  text
}

spec fn without_returns(text: [u8]) -> [u8] { text.filter(byte => byte != '\r') }

spec fn unmarked(text: [u8]) -> [u8] {
  if text.starts_with("\u{feff}") { unmarked(text[3..]) } else { text }
}

// The title of a text that may be unfinished.
pub fn title_of(text: Str) -> Text? {
  text.lines().filter_map(line => heading_of(line)).first_where(heading => heading.level == 1)?.text
}

pub fn parse(text: Str) -> Document {
  claim if succeeds { is_complete(result) }

  var parser = Parser {}
  for line in text.lines() { parser.add_line(line) }
  parser.finish()
}

type Heading { level: Int, text: Text }

fn heading_of(line: Str) -> Heading? {
  level = line.skip(0, "#")
  if level == 0 or line.get(level) is not some(' ' | '\t') { return none }
  Heading { level, text: unicode.trim(line[level..]) }
}

// Returns the value in "Name: value", whatever the name's case.
fn field(line: Str, name: Str) -> Str? {
  (before, after) = line.cut(':')
  if before.trim_end().equals_no_case_ascii(name) { unicode.trim(try after) } else { none }
}

// What comes before a line's colon, without its markup and in lower case. That's "replaces" for
// "1. **Replaces:** ADR-3", and "topic1" for "- Topic 1: cats". Markup is all but letters and the
// digits after them, as well as HTML tags, a link's address, and the letters of "a.", "iv." or
// "[x]".
fn name_under_markup(line: Str) -> Text? {
  var name = "", previous = Char(' '), skip_until: Char? = none
  spaced = line.replace("&nbsp;", " ").lower_ascii()
  for character in spaced.chars {
    match character {
      _ if skip_until is not none => if skip_until == character { skip_until = none }
      ':' => return name
      '<' => skip_until = '>'
      '(' if previous == ']' => skip_until = ')'
      '.' | ')' | ']' => if name.size == 1 or name.trim_chars(roman_digits).is_empty() {
        name.clear()
      }
      '0'..='9' => if not name.is_empty() { name.push_char(character) }
      else => if unicode.is_letter(character) { name.push_char(character) }
    }

    previous = character
  }

  none
}

fn is_about_a_clause(heading: Heading) -> Bool {
  words = heading.text.split_in(non_letters)
  words.first_where(word => not word.is_empty()) is some(word)
    and word.equals_no_case_ascii("clause")
}

fn is_list_item(line: Str) -> Bool {
  marker = line.words().first() else return false
  size = marker.skip(0, digits)
  if size == 0 { marker is "-" | "+" | "*" } else { marker[size..] is "." | ")" }
}

// Returns the run of backticks or tildes that opens a block of code.
fn fence_of(line: Str) -> Str? {
  if line.starts_with("~~~") { return line[..line.skip(0, "~")] }
  size = line.skip(0, "`")
  if size >= 3 and not line[size..].has('`') { line[..size] } else { none }
}

// A block inside which headings and fields are only text.
type Block = code(fence: Text) | comment

type Section { line: Int, level: Int, label: Label, topic: Text? = none, text: Text = "" }

type Parser {
  line: Int = 0,
  title: Text? = none,
  topic: Text? = none,
  targets: List<Target> = [],
  sections: List<Section> = [],
  is_in_clause: Bool = false,
  is_in_list: Bool = false,
  is_after_blank: Bool = false,
  block: Block? = none,
}
  claim every target in @targets {
    if target.by is some(label) {
      any section in @sections { section.label == label }
    }
  }

fn Parser.mistake(self, message: Str) -> Mistake { Mistake { line: @line, message } }

fn Parser.add_line(edit self, line: Str) {
  @line += 1
  if line.starts_with("<<<<<<< ") { fail @mistake("a merge conflict is left in the text") }

  trimmed = line.trim()
  if @block is none and trimmed.starts_with("<!--") { @block = :comment }
  match copy @block {
    some(:comment) => if trimmed.contains("-->") {
      if not trimmed.ends_with("-->") { fail @mistake("put the text after --> on its own line") }
      @block = none
    }
    some(:code(fence)) => {
      if trimmed.starts_with(fence) and fence_of(trimmed) == trimmed { @block = none }
      @add_text(line)
    }
    none => @add_plain_line(line)
  }

  @is_after_blank = trimmed.is_empty()
}

fn Parser.add_plain_line(edit self, line: Str) {
  // Outside a list, Markdown takes a line that's indented by four spaces or a tab as code.
  unindented = line[min(line.skip(0, " "), 3)..]
  is_indented = unindented.get(0) is some(' ' | '\t')
  if not is_indented and is_list_item(line) {
    @is_in_list = true
  } else if @is_after_blank and line.get(0) is not some(' ' | '\t') | none {
    @is_in_list = false
  }

  var is_title = false
  if heading_of(unindented) is some(heading) {
    @is_in_list = false
    is_title = heading.level == 1 and @title is none
    if is_title {
      @title = heading.text
    } else if is_about_a_clause(heading) {
      return @start_clause(heading)
    }

    if @sections.last() is some(section) and heading.level <= section.level {
      @is_in_clause = false
    }
  }

  if field(unindented, "topic") is some(topic) { return @set_topic(topic) }
  if field(unindented, "replaces") is some(list) { return @add_targets(list) }
  if @is_in_list or not is_indented { @refuse_hidden_field(line, is_title) }

  if fence_of(line.trim()) is some(fence) { @block = :code(fence) }
  @add_text(line)
}

// A field in markup would otherwise pass as prose, and the record be accepted without it.
fn Parser.refuse_hidden_field(self, line: Str, is_title: Bool) {
  name = name_under_markup(line) else return
  if name.trim_chars(digits) == "replaces" {
    fail @mistake("write \"Replaces:\" at the start of its line, with no markup")
  }

  if is_title { return }
  if name == "topic" {
    fail @mistake("write \"Topic:\" at the start of its line, with no markup")
  }

  if name == "clause" { fail @mistake(clause_advice) }
}

fn Parser.start_clause(edit self, heading: Heading) {
  label = names.parse_label(field(heading.text, "clause") else "") else fail @mistake(clause_advice)
  @sections.push(Section { line: @line, level: heading.level, label })
  @is_in_clause = true
}

fn Parser.add_text(edit self, line: Str) {
  if @is_in_clause {
    @sections[@sections.size - 1].text.add("{line.trim_end()}\n")
  }
}

fn Parser.set_topic(edit self, topic: Str) {
  if topic.is_empty() { fail @mistake("the topic is empty") }
  second = @mistake("this is a second topic")
  edit slot = if @is_in_clause { @sections[@sections.size - 1].topic } else { @topic }
  if slot is not none { fail second }
  slot = topic
}

fn Parser.add_targets(edit self, list: Str) {
  by: Label? = if @is_in_clause { @sections[@sections.size - 1].label } else { none }
  for item in list.split(',') {
    reference = names.parse_reference(item.trim())
      else fail @mistake("list what it replaces as in \"Replaces: 3, 5.backups\"")
    @targets.push(Target { reference, by })
  }
}

fn Parser.finish(self) -> Document {
  claim if succeeds { is_complete(result) }

  if @block is not none {
    fail Mistake { message: "a block of code or a comment is never closed" }
  }

  title = @title else ""
  if title.is_empty() {
    fail Mistake { message: "it needs a title, as in \"# Use Postgres\"" }
  }

  if @sections.is_empty() {
    fail Mistake { message: "it needs a \"## Clause: LABEL\" section" }
  }

  var clauses = Map<Label, Clause>()
  for Section { line, label, topic, text, .. } in @sections {
    if clauses.has(label) {
      fail Mistake { line, message: "the label {label} is used twice" }
    }

    if text.is_blank() {
      fail Mistake { line, message: "the clause {label} has no text" }
    }

    clauses[label] = Clause {
      topic: topic else @topic else default_topic,
      text: text.trim_chars("\n"),
    }
  }

  Document { title, clauses, targets: @targets }
}
