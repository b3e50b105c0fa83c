// Reads a record's Markdown. Only the title, the clause headings, and the lines that begin with
// "Topic:" or "Replaces:" mean anything. The rest is for people.
import unicode
import ./lists { Lists, code_indent, indent_of, list_marker }
import ./markup
import ./names { Label, Number, Reference, decimal_digits, padded }
import ./register { Clause }
import ./wording

pub const default_topic = "general"

const non_letters = ascii_set_where(byte => not byte.is_letter())

const title_advice = "it needs a title, as in \"# Use Postgres\""

const clause_advice = "write \"## Clause: LABEL\", with a label of letters, digits, - and _"

const target_advice =
  "this replaces nothing. Write a line such as \"Replaces: 3, 5.backups\", or reword it"

// Something that a "Replaces:" line names. `by` is the label of the clause that has the line.
pub data Target { reference: Reference, by: Label? = none }

pub data Document { title: Text, clauses: Map<Label, Clause>, targets: List<Target> }

// It has a title and a clause, and a clause that's named as a successor is one of its own.
spec fn is_complete(document: Document) -> Bool {
  not document.title.is_empty()
    and not document.clauses.is_empty()
    and every target in document.targets {
      if target.by is some(label) { document.clauses.has(label) }
    }
}

pub data Mistake { line: Int? = none, message: Text }

pub Mistake is Shown {
  fn text(self) -> Text {
    if @line is some(line) { "line {line}: {@message}" } else { @message }
  }
}

// Drops what an editor or a checkout changes by itself: a byte-order mark, and CR before LF.
// Normalizing again changes nothing, so a file that's restored from its saved text matches it.
pub fn normalize(contents: [u8]) -> List<u8> {
  // It hides no other edit.
  claim without_returns(result) == without_returns(unmarked(contents))
  claim if not contents.has('\r') { result == unmarked(contents) }

  var rest = contents, text = List<u8>()
  while rest.strip_prefix("\u{feff}") is some(after) {
    invariant unmarked(rest) == unmarked(contents)

    rest = after
  }

  for at, byte in rest {
    invariant without_returns(text) == without_returns(rest[..at])
    invariant if not contents.has('\r') { text == rest[..at] }

    while byte == '\n' and text.last() == '\r' { _ = text.pop() }
    text.push(byte)
  }

  text
}

spec fn without_returns(text: [u8]) -> [u8] { text.filter(byte => byte != '\r') }

spec fn unmarked(text: [u8]) -> [u8] {
  if text.starts_with("\u{feff}") { unmarked(text[3..]) } else { text }
}

// The title of a text that may be unfinished.
pub fn title_of(text: Str) -> Text? {
  read_lines(text, until: parser => parser.title is not none).title
}

pub fn parse(text: Str) -> Document {
  claim if succeeds { is_complete(result) }

  read_lines(text, until: parser => parser.first_mistake is not none).finish()
}

// Gives targets their new numbers, on the lines that `parse` takes them from, and changes no other
// byte. The text may be unfinished.
pub fn retarget(contents: [u8], numbers: Map<Number, Number>) -> List<u8> {
  parser = read_lines(normalize(contents).utf8_lossy(), until: _ => false)
  var lines: List<List<u8>> = contents.split('\n').map(line => copy line)
  for line in parser.target_lines {
    (name, some(list)) = copy lines[line - 1].cut(':') else panic("a field has a colon")
    items = list.split(',').map(item => retarget_item(item, numbers))
    lines[line - 1] = concat([name, ":", items.join(",".bytes)])
  }

  lines.join("\n".bytes)
}

fn retarget_item(item: [u8], numbers: Map<Number, Number>) -> List<u8> {
  reference = names.parse_reference(unicode.trim(item.utf8_lossy())) else return item
  number = numbers.get(reference.number) else return item
  start = item.find_in(decimal_digits) else panic("a reference has a number")
  concat([item[..start], padded(number), item[item.skip(start, decimal_digits)..]])
}

// It goes on past a mistake, unless `until` stops it there.
fn read_lines(text: Str, until: fn(Parser) -> Bool) -> Parser {
  lines = text.lines()
  var parser = Parser { front_matter: front_matter_size(lines) }
  for line in lines {
    parser.add_line(line) catch mistake {
      if parser.first_mistake is none { parser.first_mistake = mistake }
    }

    if until(parser) { break }
  }

  parser
}

// How many lines at the top are front matter, with the "---" at each end.
fn front_matter_size(lines: [Str]) -> Int {
  if lines.first()?.trim_end() != "---" { return 0 }
  lines[1..].find_where(line => line.trim_end() == "---").map(inside => inside + 2) else 0
}

type Heading { level: Int, text: Text }

fn heading_of(line: Str) -> Heading? {
  level = line.skip(0, "#")
  if level == 0 or line.get(level) is not some(' ' | '\t') { return none }
  Heading { level, text: unicode.trim(line[level..]) }
}

// Returns the value in "Name: value", whatever the name's case.
fn field(line: Str, name: Str) -> Str? {
  (before, after) = line.cut(':')
  if before.trim_end().equals_no_case_ascii(name) { unicode.trim(try after) } else { none }
}

fn label_of(heading: Heading) -> Label? { names.parse_label(try field(heading.text, "clause")) }

fn is_about_a_clause(heading: Heading) -> Bool {
  words = heading.text.split_in(non_letters)
  words.first_where(word => not word.is_empty()) is some(word)
    and word.equals_no_case_ascii("clause")
}

// Whether this ends a paragraph, and so can't be a wrapped line of one.
fn begins_block(text: Str) -> Bool {
  heading_of(text) is not none
    or fence_of(text) is not none
    or list_marker(text) is not none
    or is_rule(text)
    or text.starts_with("<!--")
}

// Below a line of text, this makes that text a heading.
fn is_rule(text: Str) -> Bool {
  text.trim_chars("-").is_empty() or text.trim_chars("=").is_empty()
}

fn leaves_comment_open(line: Str) -> Bool {
  var is_open = false
  for index, part in line.split('`').list() {
    if index % 2 == 1 { continue }  // It's between backticks.
    pieces = part.split_text("<!--")
    is_open = (is_open or pieces.size > 1) and not pieces[pieces.size - 1].contains("-->")
  }

  is_open
}

// Returns the run of backticks or tildes that opens a block of code.
fn fence_of(line: Str) -> Str? {
  if line.starts_with("~~~") { return line[..line.skip(0, "~")] }
  size = line.skip(0, "`")
  if size >= 3 and not line[size..].has('`') { line[..size] } else { none }
}

// A block inside which headings and fields are only text.
type Block = code(fence: Text) | html_code | comment

type Section { line: Int, level: Int, label: Label, topic: Text? = none, text: Text = "" }

// What's above a line in its section. Below text, "topic:" may only be where a sentence wrapped.
type Position = under_title | under_heading | below_text

type Parser {
  front_matter: Int,  // the last line of it, if there's any
  line: Int = 0,
  first_mistake: Mistake? = none,

  // What's open in the Markdown, which decides whether a line is code or text.
  block: Block? = none,
  lists: Lists = Lists.new(),
  is_in_paragraph: Bool = false,

  // Where the line is in the record, which decides what a heading or a field means.
  has_underlined_heading: Bool = false,
  is_in_clause: Bool = false,
  position: Position = :under_title,

  // What has been found.
  title: Text? = none,
  topic: Text? = none,
  targets: List<Target> = [],
  target_lines: List<Int> = [],
  sections: List<Section> = [],
}
  claim every target in @targets {
    if target.by is some(label) {
      any section in @sections { section.label == label }
    }
  }

fn Parser.mistake(self, message: Str) -> Mistake { Mistake { line: @line, message } }

fn Parser.add_line(edit self, line: Str) {
  @line += 1
  if line.starts_with("<<<<<<< ") { fail @mistake("a merge conflict is left in the text") }

  if @block is none { return @add_line_outside_block(line) }
  @add_line_of_block(line)
}

fn Parser.is_in_front_matter(self) -> Bool { @line <= @front_matter }

fn Parser.add_line_of_block(edit self, line: Str) {
  trimmed = line.trim()
  match copy @block else panic("a block is open") {
    :comment => if trimmed.cut_text("-->").1 is some(after) {
      @block = none
      if not after.is_empty() { fail @mistake("put the text after --> on its own line") }
    }
    :code(fence) => {
      depth = @lists.depth_of(line)
      if depth < 0 and not trimmed.is_empty() {
        fail @mistake("indent the code as far as the text of its list item")
      }

      if depth < code_indent and trimmed.starts_with(fence) and fence_of(trimmed) == trimmed {
        @block = none
      }

      @add_text(line)
    }
    :html_code => {
      if trimmed.cut_text("</pre>").1 is some(after) {
        @block = none
        @refuse_other_wording(after)
      }

      @add_text(line)
    }
  }
}

fn Parser.add_line_outside_block(edit self, line: Str) {
  follows_paragraph = replace(edit @is_in_paragraph, false)
  trimmed = line.trim()
  if trimmed.is_empty() { return @add_text(line) }

  if follows_paragraph
      and not @lists.is_in_item()
      and is_rule(trimmed)
      and indent_of(line) < code_indent {
    return @underline()
  }

  if not follows_paragraph or begins_block(trimmed) { @lists.close_items(line) }

  is_deep = @lists.depth_of(line) >= code_indent
  if is_deep and not follows_paragraph {
    // In a list it's too easy to indent by too much, so a field is refused even there.
    if @lists.is_in_item() { @refuse_hidden_field(line, is_title: false) }
    return @add_text(line)
  }

  if trimmed.starts_with("<!--") or trimmed.starts_with("<pre>") or trimmed.starts_with("<pre ") {
    @block = if trimmed.starts_with("<!--") { :comment } else { :html_code }
    return @add_line_of_block(line)
  }

  is_heading = heading_of(trimmed) is not none
  @lists.end_for_reader(line, is_heading)
  if not is_deep and fence_of(@lists.open_items(line)) is some(fence) {
    @block = :code(fence)
    return @add_text(line)
  }

  @is_in_paragraph = not is_heading and not is_rule(trimmed)
  @add_plain_line(line)
}

// The text above has turned out to be a heading.
fn Parser.underline(edit self) {
  if @is_in_front_matter() { return }
  if @is_in_clause {
    fail @mistake("begin a heading with #, or put a blank line above this one")
  }

  @has_underlined_heading = true
  @position = :under_heading
}

fn Parser.add_plain_line(edit self, line: Str) {
  if leaves_comment_open(line) {
    fail @mistake("begin a comment of several lines on its own line")
  }

  unindented = line[min(line.skip(0, " "), code_indent - 1)..]
  if not @is_in_front_matter() and heading_of(unindented) is some(heading) {
    return @add_heading(line, heading)
  }

  if field(unindented, "topic") is some(topic) {
    @refuse_under_item(line)
    return @set_topic(topic)
  }

  if field(unindented, "replaces") is some(list) {
    @target_lines.push(@line)  // An earlier build may have saved it, even if it's refused now.
    @refuse_under_item(line)
    return @add_targets(list)
  }

  @add_prose(line)
}

fn Parser.add_heading(edit self, line: Str, heading: Heading) {
  if heading.level == 1 and @title is none {
    if markup.field_name(heading.text) != "clause" { return @set_title(line, heading) }

    // This heading, or the underlined one, was meant as the title. So a later one isn't.
    if label_of(heading) is none or @has_underlined_heading {
      fail @mistake("{title_advice}, and a \"Clause:\" heading isn't one")
    }
  }

  if is_about_a_clause(heading) {
    @refuse_under_item(line)
    return @start_clause(heading)
  }

  if @sections.last() is some(section) and heading.level <= section.level { @is_in_clause = false }
  @add_prose(line)
  if not @is_in_clause { @position = :under_heading }
}

fn Parser.set_title(edit self, line: Str, heading: Heading) {
  @title = heading.text
  @is_in_clause = false
  @position = :under_title
  @refuse_hidden_field(line, is_title: true)
}

fn Parser.add_prose(edit self, line: Str) {
  @refuse_hidden_field(line, is_title: false)
  @refuse_other_wording(line)
  @add_text(line)
}

// Such a line says something about its item, and not about the record.
fn Parser.refuse_under_item(self, line: Str) {
  if @lists.looks_nested(line) {
    fail @mistake(
      "a field can't be indented under a list item. Move it out of the list, or reword it"
    )
  }
}

// A field in markup would otherwise pass as prose, and the record be accepted without it.
fn Parser.refuse_hidden_field(self, line: Str, is_title: Bool) {
  name = markup.field_name(line) else return
  if name.trim_chars(decimal_digits) == "replaces" {
    fail @mistake("write \"Replaces:\" at the start of its line, with no markup")
  }

  if is_title { return }
  if name == "topic" {
    fail @mistake("write \"Topic:\" at the start of its line, with no markup")
  }

  if name == "clause" { fail @mistake(clause_advice) }
}

fn Parser.refuse_other_wording(self, line: Str) {
  if wording.seems_to_name_a_target(line) { fail @mistake(target_advice) }
}

fn Parser.start_clause(edit self, heading: Heading) {
  label = label_of(heading) else fail @mistake(clause_advice)
  @sections.push(Section { line: @line, level: heading.level, label })
  @is_in_clause = true
  @position = :under_heading
}

fn Parser.add_text(edit self, line: Str) {
  if @position is :under_heading and not line.is_blank() { @position = :below_text }
  if @is_in_clause {
    @sections[@sections.size - 1].text.add("{line.trim_end()}\n")
  }
}

fn Parser.set_topic(edit self, topic: Str) {
  if @position is :below_text {
    fail @mistake(
      "write \"Topic:\" directly below its heading, or rewrap this line if it's part of a sentence"
    )
  }

  if topic.is_empty() { fail @mistake("the topic is empty") }
  second = @mistake("this is a second topic")
  edit slot = if @is_in_clause { @sections[@sections.size - 1].topic } else { @topic }
  if slot is not none { fail second }
  slot = topic
}

fn Parser.add_targets(edit self, list: Str) {
  by: Label? = if @is_in_clause { @sections[@sections.size - 1].label } else { none }
  for item in list.split(',') {
    reference = names.parse_reference(item.trim())
      else fail @mistake("list what it replaces as in \"Replaces: 3, 5.backups\"")
    @targets.push(Target { reference, by })
  }
}

fn Parser.finish(self) -> Document {
  claim if succeeds { is_complete(result) }

  if @first_mistake is some(mistake) { fail mistake }
  if @block is not none {
    fail Mistake { message: "a block of code or a comment is never closed" }
  }

  title = @title else ""
  if title.is_empty() { fail Mistake { message: title_advice } }

  if @sections.is_empty() {
    fail Mistake { message: "it needs a \"## Clause: LABEL\" section" }
  }

  var clauses = Map<Label, Clause>()
  for Section { line, label, topic, text, .. } in @sections {
    if clauses.has(label) {
      fail Mistake { line, message: "the label {label} is used twice" }
    }

    if text.is_blank() {
      fail Mistake { line, message: "the clause {label} has no text" }
    }

    clauses[label] = Clause {
      topic: topic else @topic else default_topic,
      text: text.trim_chars("\n"),
    }
  }

  Document { title, clauses, targets: @targets }
}
