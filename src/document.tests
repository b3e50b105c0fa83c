const sample = """
  # Use Postgres
  Topic: storage
  Replaces: 3, 0004.Cache

  ## Context
  MySQL lost our orders.

  ## Clause: engine
  Orders are kept in Postgres.

  ### Exception
  Except on Sundays.

  ## clause: Backups
  TOPIC: operations
  Replaces: 5.dumps

  Dump it nightly.

  ## Consequences
  Replaces: 6
  """

test "a record has a title, clauses and targets" {
  expect parse(sample) == Document {
    title: "Use Postgres",
    clauses: Map.of_pairs([
      (
        "engine",
        Clause {
          topic: "storage",
          text: "Orders are kept in Postgres.\n\n### Exception\nExcept on Sundays.",
        },
      ),
      ("backups", Clause { topic: "operations", text: "Dump it nightly." }),
    ]),
    targets: [
      Target { reference: Reference { number: 3 } },
      Target { reference: Reference { number: 4, label: "cache" } },
      Target { reference: Reference { number: 5, label: "dumps" }, by: "backups" },
      Target { reference: Reference { number: 6 } },
    ],
  }
}

test "code is only text, and a comment is left out" {
  code = "````\n```\n## Clause: b\nReplaces: 1\n````\n    Replaces: 2"
  expect parse("# T\n## Clause: a\n{code}\n<!--\nReplaces: 3\n-->\n<!-- ## Clause: c -->")
    == Document {
      title: "T",
      clauses: Map.of_pairs([("a", Clause { topic: "general", text: code })]),
      targets: [],
    }
}

test "a clause ends at the next clause, even a deeper one" {
  parsed = parse("# T\n## Clause: a\nA\n### Clause: b\nB\n### Notes\nReplaces: 1\nC")
  expect parsed.clauses.map((label, clause) => "{label}={clause.text}") == ["a=A", "b=B"]
  expect parsed.targets == [Target { reference: Reference { number: 1 } }]
}

test "a title can begin with the word Clause" {
  expect parse("# Clause numbering\n## Clause: a\nText").title == "Clause numbering"
}

fn mistake_in(text: Str) -> Text {
  _ = parse(text) catch mistake { return "{mistake}" }
  "none"
}

test "a mistake says where it is" {
  expect mistake_in("") == "it needs a title, as in \"# Use Postgres\""
  expect mistake_in("# T") == "it needs a \"## Clause: LABEL\" section"
  expect mistake_in("# T\n## Clause: a\n\n## Other\nx") == "line 2: the clause a has no text"
  expect mistake_in("# T\n## Clause: a\nx\n## Clause: A\ny") == "line 4: the label a is used twice"
  expect mistake_in("# T\n## {each("Clause a", "Clause:", "Clause: a b")}\nx")
    == "line 2: write \"## Clause: LABEL\", with a label of letters, digits, - and _"
  expect mistake_in("# T\nReplaces: {each("", "3 4", "3,", "the old one")}")
    == "line 2: list what it replaces as in \"Replaces: 3, 5.backups\""
  expect mistake_in("# T\nTopic: a\nTopic: b") == "line 3: this is a second topic"
  expect mistake_in("# T\nTopic:") == "line 2: the topic is empty"
  expect mistake_in("# T\n<<<<<<< HEAD") == "line 2: a merge conflict is left in the text"
  expect mistake_in("# T\n<!-- a --> b") == "line 2: put the text after --> on its own line"
  expect mistake_in("# T\n## Clause: a\nx\n{each("```", "~~~", "<!--")}")
    == "a block of code or a comment is never closed"
}

test "line endings and a byte-order mark aren't part of the text" {
  expect normalize("\u{feff}a\r\nb\r\n") == "a\nb\n".bytes
  expect normalize("a\rb\u{feff}\r") == "a\rb\u{feff}\r".bytes
}

test "an unfinished draft has a title" {
  expect title_of("\n# Use Postgres \n## Clause: a") == "Use Postgres"
  expect title_of("## Context") is none
}

test "any line in any place is read or refused" (position: u8, line: Text) {
  var lines = sample.lines().map(kept => copy kept)
  lines.insert(Int(position) % lines.size, line)
  document = parse(lines.join("\n")) catch _ { return }
  expect not document.title.is_empty() and document.clauses.size > 0
}

table Piece       | text: Str {
  mark            | "\u{feff}"
  carriage_return | "\r"
  newline         | "\n"
  letter          | "a"
}

test "normalizing again changes nothing" (pieces: List<Piece>) {
  once = normalize(pieces.map(piece => piece.text).join(""))
  expect normalize(once) == once
}

test "a target in a list, a heading or bold type isn't passed over as prose" {
  line = each("- Replaces: 3", "**Replaces:** 3", "* **Replaces**: `3`", "## Replaces: 3")
  expect mistake_in("# T\n{line}\n## Clause: a\nx")
    == "line 2: write \"Replaces:\" at the start of its line, with no markup"
}

test "no markup hides a target, however the target is spelled" {
  before = each("- ", "1. ", "12) ", "a. ", "> ", "- [ ] ", "- [x] ", "| ", "• ", "\u{a0}", "### ")
  name = each("Replaces:", "**REPLACES:**", "__Replaces__:", "<b>Replaces</b>:", "[Replaces]:")
  target = each("1", "ADR-0001", "the old cron job", "")
  expect mistake_in("# T\n{before}{name} {target}\n## Clause: a\nx")
    == "line 2: write \"Replaces:\" at the start of its line, with no markup"
}

test "an indented target is refused in a list, and is code once the list has ended" {
  item = each("- Links", "1. Links", "- Links\n", "- Links,\nwrapped")
  line = each("    - Replaces: 1", "\t- Replaces: 1", "    Replaces: 1")
  expect mistake_in("# T\n## Clause: a\n{item}\n{line}").ends_with("with no markup")
  expect parse("# T\n## Clause: a\n{item}\n{each("\nText", "### More")}\n\n{line}").targets == []
}

test "prose may use the word replaces" {
  line = each(
    "It replaces: nothing",
    "- Replaces the cron job",
    "Replaces cron: yes",
    "これ replaces: 1",
  )
  expect parse("# T\n## Clause: a\n{line}").clauses["a"].text == line
}

test "a clause or a topic in markup isn't passed over as prose" {
  heading =
    each("## **Clause: b**", "## 2. Clause: b", "##Clause: b", "## Clause-b", "**Clause:** b")
  expect mistake_in("# T\n## Clause: a\nA\n{heading}\nB")
    == "line 4: write \"## Clause: LABEL\", with a label of letters, digits, - and _"
  expect mistake_in("# T\n**Topic:** storage\n## Clause: a\nA")
    == "line 2: write \"Topic:\" at the start of its line, with no markup"
}

test "a colon inside the markup doesn't hide a target" {
  line = each(`<span style="color:red">Replaces:</span> 1`, "[Replaces](https://wiki/adr): 1")
  expect mistake_in("# T\n{line}\n## Clause: a\nx").ends_with("with no markup")
}

table Markup    | before: Str                | after: Str {
  bullet        | "- "                       | ""
  number        | "12. "                     | ""
  letter        | "a) "                      | ""
  roman         | "iv. "                     | ""
  task          | "- [x] "                   | ""
  quote         | "> "                       | ""
  cell          | "| "                       | ""
  heading       | "## "                      | ""
  tight_heading | "##"                       | ""
  emoji         | "📌 "                      | ""
  hard_space    | "\u{a0}"                   | "\u{a0}"
  entity        | "&nbsp;"                   | ""
  bold          | "**"                       | "**"
  code          | "`"                        | "`"
  tag           | "<b>"                      | "</b>"
  style         | `<span style="color:red">` | "</span>"
  link          | "["                        | "](https://wiki/adr)"
}

type Layers = List<Markup> where it.size <= 3

fn with_line(line: Str) -> Text { "# T\n## Clause: a\nA\n{line}\nB" }

test "in any markup, a field means what it does without, or is refused" (layers: Layers) {
  (prefix, name, value) = each(("## ", "Clause", "b"), ("", "Topic", "cats"), ("", "Replaces", "1"))
  colon = each(":", "")  // It's inside the markup, or else after it.
  marked = marked_up("{name}{colon}", layers)

  text = with_line("LINE").replace("A\n", if name == "Topic" { "\n" } else { "A\n" })
  plain = parse(text.replace("LINE", "{prefix}{name}: {value}"))
  line = "{marked}{if colon.is_empty() { ":" } else { "" }} {value}"
  expect (parse(text.replace("LINE", line)) == plain) catch Mistake(mistake) { mistake.line == 4 }
}

fn marked_up(text: Str, layers: Layers) -> Text {
  var marked = "{text}"
  for layer in layers { marked = "{layer.before}{marked}{layer.after}" }
  marked
}

type Verb = replaces | supersedes | supercedes

// Each bit of `capitals` puts one letter in upper case.
data Spelling { verb: Verb, capitals: u16 }

fn Spelling.word(self) -> Text {
  var word = ""
  for at in 0..@verb.name.size {
    letter = @verb.name[at..at + 1]
    word.add(if ((Int(@capitals) >> at) & 1) == 1 { letter.upper_ascii() } else { letter })
  }

  word
}

// The ways to go on from such a word to a target.
table Pointer    | text: Str {
  colon          | ": the old cron job"
  spaced_colon   | " : ADR-1"
  number         | " 1"
  sentence       | " 0001."
  hash           | " #1"
  clauses        | " 1.engine, 2."
  long_label     | "\t1.Cold-store_2; 3"
  marked_numbers | " **1**, `2`.`a` &amp; _3_"
  dash           | " — “1”"
  hard_space     | "&nbsp;1"
  cell           | " | 1 |"
  html_cell      | "</td><td>1</td>"
  comment        | " 1 <!-- old > new -->"
  link           | " [1. Use MySQL](0001-use-mysql.md)"
  link_and_text  | " [1](1.md), which was too slow"
  bold_link      | " [**1**. Use MySQL](https://wiki/1)"
  link_in_cell   | " | [0001 MySQL](1.md) |"
  reference_link | " [1. Use MySQL][mysql]"
  hash_link      | " [#1][mysql]"
  wiki_link      | " [[0001-use-mysql]]"
  html_link      | ` <a href="https://wiki/1">1. Use MySQL</a>`
}

// The places where a line is read, which LINE stands for.
table Place    | text: Str {
  above_title  | "LINE\n# T\n## Clause: a\nA"
  below_title  | "# T\nLINE\n## Clause: a\nA"
  below_text   | "# T\n## Clause: a\nA\nLINE"
  indented     | "# T\n## Clause: a\nA\n    LINE"
  in_list      | "# T\n## Clause: a\n- A\n\n    LINE"
  after_code   | "# T\n## Clause: a\n~~~\n~~~\nLINE"
  after_pre    | "# T\n## Clause: a\n<pre>\n</pre>LINE"
  after_clause | "# T\n## Clause: a\nA\n## Status\n\nLINE"
}

fn expect_refused(place: Place, line: Str) {
  number = place.text.cut_text("LINE").0.count("\n") + 1
  mistake = mistake_in(place.text.replace("LINE", line))
  expect mistake.starts_with("line {number}: ") and mistake.contains("\"Replaces:")
}

test "a line that points to a target in another way is refused, in any markup and any place" (
  spelling: Spelling,
  layers: Layers,
  place: Place,
) {
  for pointer in Pointer.all {
    expect_refused(place, marked_up(spelling.word(), layers) + pointer.text)
    expect_refused(place, marked_up(spelling.word() + pointer.text, layers))
  }
}

test "so is a heading of just such a word" (spelling: Spelling, layers: Layers, place: Place) {
  for heading in [
    "## WORD", "### WORD ###", "## WORD?", "> ## WORD", "WORD\n---", "<h2>WORD</h2>",
  ] {
    expect_refused(place, heading.replace("WORD", marked_up(spelling.word(), layers)))
  }
}

test "prose may begin with such a word" (spelling: Spelling, layers: Layers, place: Place) {
  for rest in [
    " 3 servers with one.",
    " 3rd-party tools",
    " 1 and 2",
    " 3 台",
    " cron: yes",
    " < 3 servers",
    " [the cron job](1.md)",
    "[^1] the cron job",
    " <https://wiki/cron>",
    " cron, see [1](1.md)",
  ] {
    line = marked_up(spelling.word(), layers) + rest
    expect parse(place.text.replace("LINE", line)).targets == []
  }
}

test "such a word is only text in a title, in code, in a comment or at the end of a sentence" (
  spelling: Spelling,
  pointer: Pointer,
) {
  line = spelling.word() + pointer.text
  for wrapper in Wrapper.all.filter(wrapper => wrapper.is_shown or pointer is not :comment) {
    expect parse(with_line("\n" + wrapper.text.replace("LINE", line))).targets == []
  }

  for text in [
    "- Sample:\n\n      Supersedes{pointer.text}",
    "- <!-- > {spelling.word()} 1 -->",
    "It {line}",
    "Delete what it\n{spelling.word()}.",
  ] {
    expect parse(with_line(text)).clauses["a"].text == "A\n{text}\nB"
  }

  for title in [spelling.word(), "{spelling.word()} 1", "Supersedes{pointer.text}"] {
    expect parse("# {title}\n## Clause: a\nA").title == title
  }
}

test "prose and titles may use the words clause and topic" {
  line = each("Clause 4: the vendor pays", "- Topic 1: cats", "This clause: no", "### Clauses: all")
  expect parse("# T\n## Clause: a\n{line}").clauses["a"].text == line
  title = each("Topic: how to name one", "Clause 4: the vendor pays")
  expect parse("# {title}\n## Clause: a\nA").title == title
}

test "a fence in a list or in indented code doesn't swallow the next clause" {
  code = each("- ```\n  x\n  ```", "    ```")
  expect parse("# T\n## Clause: a\n{code}\n## Clause: b\n{code}").clauses.keys() == ["a", "b"]
}

test "a comment in indented code is part of the clause" {
  text = "Every page begins with:\n\n    <!-- license -->"
  expect parse("# T\n## Clause: a\n{text}").clauses["a"].text == text
}

test "text between two comments isn't lost" {
  expect mistake_in(with_line("<!-- a --> Never on Fridays. <!-- b -->"))
    == "line 4: put the text after --> on its own line"
}

test "a target that's commented out doesn't take effect" {
  expect mistake_in(with_line("Soon. <!-- Not yet:\nReplaces: 1\n-->"))
    == "line 4: begin a comment of several lines on its own line"
  expect mistake_in(with_line(each("Begin with `<!--`.", "Soon. <!-- Why? -->"))) == "none"
}

test "a target that's indented below a line of text isn't code" {
  expect mistake_in("# T\nTopic: a\n    Replaces: 1\n## Clause: a\nA").ends_with("with no markup")
}

test "an underlined heading doesn't become part of a clause" {
  expect mistake_in(with_line("\nRejected options\n{each("---", "=====")}"))
    == "line 6: begin a heading with #, or put a blank line above this one"
  expect mistake_in(with_line(each("\n---", "- Item\n---"))) == "none"
  expect mistake_in("---\nTopic: a\n---\n# T\nContext\n---\n## Clause: a\nA") == "none"
}

test "a draft's title isn't taken from a comment or from code" {
  expect title_of("<!--\n# Hint\n-->\n```\n# Code\n```\nReplaces: ?\n# Real") == "Real"
}

// The ways to write a line that isn't to be obeyed. LINE stands for it.
table Wrapper       | text: Str                                     | is_shown: Bool {
  backticks         | "````\nLINE\n````"                            | true
  tildes            | "  ~~~ md\nLINE\n~~~~"                        | true
  deep_fences       | "~~~\n    ~~~\nLINE\n    ~~~\n~~~"            | true
  spaces            | "    LINE"                                    | true
  tab               | "\tLINE"                                      | true
  after_marker      | "- ~~~\n  LINE\n  ~~~"                        | true
  after_two_markers | "1. - ~~~\n     LINE\n     ~~~"               | true
  in_item           | "1. Run\nthis:\n\n    ~~~\n    LINE\n    ~~~" | true
  in_inner_item     | "- A\n\t- B\n\t\t~~~\n\t\tLINE\n\t\t~~~"      | true
  html              | "<pre>\nLINE\n</pre>"                         | true
  comment           | "<!--\nLINE\n-->"                             | false
  short_comment     | "  <!-- LINE -->"                             | false
}

table Bait      | text: Str {
  target        | "Replaces: 99"
  marked_target | "- **Replaces:** 99"
  topic         | "Topic: cats"
  clause        | "## Clause: z"
  heading       | "# Heading"
  underline     | "---"
  fence         | "```"
  comment       | "<!-- x"
}

test "code is kept and a comment is left out, and neither changes what's around it" (
  blocks: List<(Wrapper, Bait)>,
) {
  var text = "# T\n## Clause: first\nA\n"
  var expected = parse(text)
  for index, (wrapper, bait) in blocks {
    block = wrapper.text.replace("LINE", bait.text)
    label = Label("c{index}")
    text.add("## Clause: {label}\nBefore\n\n{block}\nReplaces: {index + 1}\nAfter\n")
    shown = if wrapper.is_shown { "{block}\n" } else { "" }
    expected.clauses[label] = Clause { topic: "general", text: "Before\n\n{shown}After" }
    expected.targets.push(Target { reference: Reference { number: index + 1 }, by: label })
  }

  expect parse(text) == expected
}

// What can come between a heading and a field.
table Filler   | text: Str                            | is_text: Bool {
  blank        | ""                                   | false
  comment      | "<!-- Why? -->"                      | false
  long_comment | "<!--\n## Hint\nWhy?\n-->"           | false
  target       | "Replaces: 1"                        | false
  prose        | "Every order goes to a single Kafka" | true
  item         | "- Orders"                           | true
  quote        | "> Orders"                           | true
  rule         | "***"                                | true
  fenced       | "~~~\n# Orders\n~~~"                 | true
  indented     | "\n    # Orders"                     | true
  html         | "<pre>\n# Orders\n</pre>"            | true
}

// The headings that a line can be under, each at the end of a record's first lines.
table Above   | text: Str                                | is_title: Bool {
  title       | "## Clause: a\nA\n# T"                   | true
  clause      | "# T\nText\n## Clause: a"                | false
  next_clause | "# T\n## Clause: b\nB\n### Clause: a"    | false
  section     | "# T\nText\n## Clause: a\nA\n## Context" | false
  top_section | "# T\n## Clause: a\nA\n# Context"        | false
  underlined  | "# T\n## Clause: a\nA\n## Notes\nText\n\nContext\n---" | false
}

type Fillers = List<Filler> where it.size <= 4

test "a topic is taken only where it can't be part of the text" (above: Above, fillers: Fillers) {
  before = "{above.text}\n{fillers.map(filler => "{filler.text}\n").join("")}"
  text = "{before}{each("Topic", "topic")}: orders\nThe end."
  if above.is_title or not fillers.any(filler => filler.is_text) {
    expect parse(text).clauses["a"].topic == "orders"
  } else {
    expect mistake_in(text).starts_with("line {before.count("\n") + 1}: write \"Topic:\"")
  }
}

test "a heading inside a clause is part of its text, so no topic can follow it" {
  expect mistake_in(with_line("### Kafka\ntopic: orders")).starts_with("line 5: write \"Topic:\"")
}

test "a field that's indented under a list item is refused, and counts once it's out of the list" {
  item = each("- Use Mongo", "10. Use Mongo", "  * Use Mongo", "- Use\n  - Mongo")
  more = each("", "\n", "wrapped\n", "\n More\n", "<!-- Why? -->\n", "Replaces: 2\n")
  indent = " ".repeat(each(1..=3))
  for line in ["Replaces: 1", "Topic: orders"] {
    (before, after) = ("# T\n{item}\n{more}", "{line}\n## Clause: a\nA")
    expect mistake_in(before + indent + after)
      .starts_with("line {before.count("\n") + 1}: a field can't be indented")

    outside = parse(before + after)
    expect outside != parse("{before}## Clause: a\nA")
    for end in ["\nText\n", "## More\n"] { expect parse(before + end + indent + after) == outside }
  }
}

test "a clause can't begin inside a list item" {
  expect mistake_in(with_line("- Use Mongo\n  ## Clause: b")).starts_with("line 5: a field can't")
}

// The lines of front matter that mean nothing to the record.
table Metadata     | text: Str {
  blank            | ""
  key              | "status: proposed"
  list             | "deciders:\n  - Ann"
  comment          | "# These are optional metadata elements."
  indented_comment | "  # Or these"
  loud_comment     | "## Clause numbers are optional"
  underlined       | "Notes\n====="
}

test "front matter changes nothing but what its fields say" (metadata: List<Metadata>) {
  lines = metadata.map(line => "{line.text}\n").join("")
  (inside, below) = each(("Topic: cats\n", ""), ("", "Text\nTopic: cats\n"))
  text = "---\n{lines}Replaces: 2\n{inside}---\n{below}# T\n## Clause: a\nA"
  expect parse(text) == parse("# T\nReplaces: 2\nTopic: cats\n## Clause: a\nA")
  expect title_of(text) == "T"
  expect parse(retarget(text, swapped).utf8_lossy()).targets[0].reference.number == 3
}

test "it's only front matter if it begins the file, and ends" {
  before = each("---\n# T\n", "Text\n\n---\n# T\n---\n")
  expect parse("{before}## Clause: a\nA").title == "T"
  expect mistake_in("---\n## Clause: b\nB\n---\n# T\n## Clause: a\nA").starts_with("line 2: ")
}

table Opening  | text: Str       | title: Str? {
  plain        | "# T"           | "T"
  nothing      | ""              | none
  underlined   | "T\n==="        | none
  smaller      | "## T"          | none
  front_matter | "---\n# T\n---" | none
}

test "a record has its own title and all of its clauses, or is refused for having no title" {
  opening = each(Opening.all)
  (first, second) = (each("#", "##"), each("#", "##"))
  text = "{opening.text}\n\n{first} {each("Clause:", "clause :")} a\nA\n{second} Clause: b\nB"
  expect title_of(text) == opening.title.map(title => copy title)
  if opening.title is none {
    expect mistake_in(text).contains("it needs a title")
  } else {
    expect parse(text).clauses.keys() == ["a", "b"]
  }
}

test "a clause's heading isn't the title, and nor is a section below an underlined one" {
  for start in ["# Clause: what it is", "# **Clause: b**", "T\n===\n# Clause: b\nB\n# Notes"] {
    expect mistake_in("{start}\n## Clause: a\nA").contains("it needs a title")
  }

  expect parse("# Clause: a\nA\n# T") == parse("# T\n# Clause: a\nA")
}

const swapped = Map<Number, Number>.of_pairs([(2, 3), (3, 12345)])

test "a moved target gets its new number, padded, and no other byte changes" {
  (before, after) = each(
    ("Replaces: 2", "Replaces: 0003"),
    ("\u{feff}Replaces: 2\r\r\nReplaces: 1\r\n", "\u{feff}Replaces: 0003\r\r\nReplaces: 1\r\n"),
    ("  REPLACES :\u{a0}00002.A2 ,\t3,1.2, 20 \n", "  REPLACES :\u{a0}0003.A2 ,\t12345,1.2, 20 \n"),
    ("- Saved by an earlier build\n  Replaces: 2", "- Saved by an earlier build\n  Replaces: 0003"),
    ("## Clause: no good\nReplaces: TBD, 2,\n", "## Clause: no good\nReplaces: TBD, 0003,\n"),
  )
  expect retarget(before, swapped) == after.bytes
  expect retarget(concat([before, [0xa, 0xff]]), swapped) == concat([after, [0xa, 0xff]])
}

test "a number that isn't a target isn't corrected" {
  text = each(
    "# 2\nSee 0002, or [it](0002-a.md).\nTopic: 2\n",
    "```\nReplaces: 2\n```\n",
    "<!--\nReplaces: 2\n-->\n",
    "<pre>\nReplaces: 2\n</pre>\n",
    "\n    Replaces: 2\n",
    "Replaces: 2 servers\n",
  )
  expect retarget(text, swapped) == text.bytes
}

test "any bytes stay as they are if nothing moved" (before: List<u8>, after: List<u8>) {
  contents = concat([before, "\nReplaces: 2,", after])
  expect retarget(contents, Map()) == contents
}

test "a corrected text reads as it did, but for its targets' numbers" (position: u8, line: Text) {
  var lines = sample.lines().map(kept => copy kept)
  lines.insert(Int(position) % lines.size, each(line, "Replaces: 3.x, 2", "```", "<!--", "- List"))
  text = lines.join("\n")
  before = parse(text) catch _ { return }
  targets = before.targets.map(target => {
    number = swapped.get(target.reference.number) else target.reference.number
    Target { ..target, reference: Reference { ..target.reference, number } }
  })

  expect parse(retarget(text, swapped).utf8_lossy()) == Document { ..before, targets }
}
