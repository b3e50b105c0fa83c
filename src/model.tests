// A slow model of SPEC.md and NOTES.md, which shares no code with the program. Every record has the
// clauses a and b, and every acceptance is in the first days of January 2020.

pub const labels: List<Text> = ["a", "b"]
pub const last_day = 3

// A "Replaces:" line, in the clause `by` or else above the clauses.
pub data Target { number: Int, label: Text?, by: Text? }

// What a record's file says. `wording` tells one text from another.
pub data Page {
  wording: Int,
  topic: Text? = none,
  topic_of_b: Text? = none,
  targets: List<Target> = [],
}

pub fn padded(number: Int) -> Text { number.zero_pad(4) }

pub fn Page.text(self) -> Text {
  var text = "# T{@wording}\n{topic_line(@topic)}{@target_lines(none)}"
  text.add("## Clause: a\n{@target_lines("a")}Rule {@wording}a\n")
  text + "## Clause: B\n{topic_line(@topic_of_b)}Rule {@wording}b\n{@target_lines("b")}"
}

fn topic_line(topic: Text?) -> Text {
  if topic is some(name) { "Topic: {name}\n" } else { "" }
}

fn Page.target_lines(self, by: Text?) -> Text {
  names =
    @targets.filter(target => target.by == by).map(target => name_of(target.number, target.label))
  if names.is_empty() { "" } else { "Replaces: {names.join(", ")}\n" }
}

fn name_of(number: Int, label: Text?) -> Text {
  if label is some(name) { "{padded(number)}.{name}" } else { padded(number) }
}

data Takeover { number: Int, file: Text, page: Page?, label: Text, by: Text? }

pub data Record {
  file: Text,
  page: Page? = none,  // none until it's proposed
  takeovers: List<Takeover> = [],
  accepted_on: Int? = none,
  is_rejected: Bool = false,
  is_discarded: Bool = false,
}

pub fn Record.is_open(self) -> Bool {
  @accepted_on is none and not @is_rejected and not @is_discarded
}

type Deed =
  | created
  | proposed(Page, List<Takeover>)
  | accepted(Page, List<Takeover>, Int)
  | rejected
  | dismissed
  | discarded

data Event { file: Text, deed: Deed }

pub data Model {
  files: Map<Text, Page> = Map(),
  records: Map<Int, Record> = Map(),
  counted: List<Event> = [],
  void: List<Event> = [],  // what a merge cost, until it's dealt with
}

fn number_in(file: Str) -> Int {
  file[..4].to_int() else panic("a model's file has four digits")
}

pub fn Model.highest(self) -> Int {
  (@records.keys() + @files.keys().map(number_in)).max() else 0
}

fn Model.highest_registered(self) -> Int { @records.keys().max() else 0 }

fn Model.files_with(self, number: Int) -> List<Text> {
  @files.keys().filter(file => number_in(file) == number)
}

pub fn Model.is_registered(self, file: Str) -> Bool { @records.get(number_in(file))?.file == file }

pub fn Model.is_discarded(self, number: Int) -> Bool { @records.get(number)?.is_discarded == true }

// Whether it's the file of a record that still exists.
fn Model.belongs(self, file: Str) -> Bool {
  @is_registered(file) and not @is_discarded(number_in(file))
}

fn Model.is_ambiguous(self, number: Int) -> Bool {
  @files_with(number).any(file => not @is_registered(file))
}

pub fn Model.is_duplicate(self, file: Str) -> Bool {
  number = number_in(file)
  not @belongs(file) and (@records.has(number) or @files_with(number).size > 1)
}

// The name of what replaced a clause, and the day.
pub fn Model.successor(self, number: Int, label: Str) -> (Text, Int)? {
  var found = List<(Text, Int)>()
  for heir, record in @records {
    day = record.accepted_on else continue
    for takeover in record.takeovers {
      if takeover.number == number and takeover.label == label {
        found.push((name_of(heir, takeover.by), day))
      }
    }
  }

  expect found.size <= 1
  found.pop()
}

fn Model.is_sent_back(self, record: Record) -> Bool {
  record.takeovers.any(takeover => @successor(takeover.number, takeover.label) is not none)
}

fn Model.can_replace(self, takeover: Takeover, day: Int) -> Bool {
  @is_registered(takeover.file)
    and @records[takeover.number].page == takeover.page
    and @records[takeover.number].accepted_on is some(since)
    and since <= day
}

// Whether a step counts, whichever branch took it.
fn Model.allows(self, file: Str, deed: Deed) -> Bool {
  record = @records.get(number_in(file)) else return deed is :created
  if record.file != file { return false }
  match deed {
    :created => false
    :proposed(_, takeovers) =>
      record.is_open() and takeovers.all(takeover => @can_replace(takeover, last_day))
    :accepted(page, takeovers, day) => record.is_open()
      and record.page == page
      and record.takeovers == takeovers
      and not @is_sent_back(record)
      and record.takeovers.all(takeover => @can_replace(takeover, day))
    :rejected => record.is_open()
    :dismissed => true
    :discarded => record.is_open() and record.page is none
  }
}

fn Model.attempt(edit self, file: Str, deed: Deed) -> Bool {
  if not @allows(file, deed) { return false }
  edit record = @records.get_or_insert(number_in(file), Record { file })
  match deed {
    :proposed(page, takeovers) => record = Record { file, page, takeovers }
    :accepted(_, _, day) => record.accepted_on = day
    :rejected => record.is_rejected = true
    :discarded => record.is_discarded = true
    :created | :dismissed => {}
  }

  @counted.push(Event { file, deed })
  @void.retain(event => event.file != file)
  true
}

// A command returns the file that it makes, or else whether it's allowed.
pub fn Model.create(edit self, slug: Str, page: Page) -> Text? {
  if @highest() + 1 > @highest_registered() + 100 { return none }
  file = "{padded(@highest() + 1)}-{slug}.md"
  @files[file] = page
  expect @attempt(file, :created)
  file
}

pub fn Model.propose(edit self, number: Int) -> Bool {
  file = copy @records.get(number)?.file else return false
  page = copy @files.get(file) else return false
  var takeovers = List<Takeover>()
  for Target { number: other, label, by } in page.targets {
    if @records.get(other)?.accepted_on is none or @is_ambiguous(other) { return false }
    named =
      labels.filter(name => (label is none or label == name) and @successor(other, name) is none)
    if named.is_empty() { return false }
    for name in named {
      if takeovers.any(earlier => earlier.number == other and earlier.label == name) {
        return false
      }

      earlier = @records[other]
      takeovers.push(Takeover {
        number: other,
        file: earlier.file,
        page: earlier.page,
        label: name,
        by,
      })
    }
  }

  not @is_ambiguous(number) and @attempt(file, :proposed(page, takeovers))
}

pub fn Model.accept(edit self, number: Int, day: Int) -> Bool {
  Record { file, takeovers, .. } = copy @records.get(number) else return false
  page = copy @files.get(file) else return false
  if @is_ambiguous(number) or takeovers.any(takeover => @is_ambiguous(takeover.number)) {
    return false
  }

  @attempt(file, :accepted(page, takeovers, day))
}

pub fn Model.reject(edit self, number: Int) -> Bool {
  file = copy @records.get(number)?.file else return false
  not @is_ambiguous(number) and @attempt(file, :rejected)
}

pub fn Model.discard(edit self, number: Int) -> Bool {
  file = copy @records.get(number)?.file else return false
  if @is_ambiguous(number) or not @attempt(file, :discarded) { return false }
  _ = @files.swap_remove(file)
  true
}

pub fn Model.has_lost_a_step(self, number: Int) -> Bool {
  @void.any(event => @records.get(number)?.file == event.file)
}

pub fn Model.dismiss(edit self, number: Int) -> Bool {
  file = copy @records.get(number)?.file else return false
  @has_lost_a_step(number) and @attempt(file, :dismissed)
}

// A merge by hand. Our steps come first, and theirs count where they still can.
pub fn Model.merge(edit self, base: Model, theirs: Model) {
  for event in theirs.counted[base.counted.size..] {
    if not @attempt(event.file, event.deed) and not @counted.has(event) { @void.push(event) }
  }

  @merge_files(base, theirs)
}

// A file that both changed is ours.
pub fn Model.merge_files(edit self, base: Model, theirs: Model) {
  for file in base.files.keys() + theirs.files.keys() {
    if @files.get(file) != base.files.get(file) { continue }
    if theirs.files.get(file) is some(page) {
      @files[file] = page
    } else {
      _ = @files.swap_remove(file)
    }
  }
}

fn renamed(file: Str, number: Int) -> Text { "{padded(number)}{file[4..]}" }

// The new number of each of their records whose number we have for another file.
fn Model.moves(self, theirs: Model) -> Map<Int, Int> {
  taken = theirs.records.keys()
    .sorted()
    .filter(number => @records.has(number) and not @is_registered(theirs.records[number].file))
  registered = max(@highest_registered(), theirs.highest_registered())
  in_use = @files.keys().map(number_in).filter(number => number > registered).sorted()

  // A file that's just where a missing one would go is taken to have been moved already.
  highest = ([registered] + in_use).first_where(top => @files.keys().all(file => {
    number_in(file) <= top
      or (taken.get(number_in(file) - top - 1) is some(was)
        and not @files.has(theirs.records[was].file)
        and renamed(theirs.records[was].file, number_in(file)) == file)
  })) else panic("no file is above the highest")

  var moves = Map<Int, Int>()
  for at, number in taken { moves[number] = highest + 1 + at }
  moves
}

fn moved(file: Str, moves: Map<Int, Int>) -> Text {
  renamed(file, moves.get(number_in(file)) else number_in(file))
}

fn Page.following(self, moves: Map<Int, Int>) -> Page {
  targets =
    @targets.map(target => Target { ..target, number: moves.get(target.number) else target.number })
  Page { ..self, targets }
}

fn Takeover.following(self, moves: Map<Int, Int>) -> Takeover {
  file = moved(@file, moves)
  Takeover { ..self, number: number_in(file), file, page: @page.map(page => page.following(moves)) }
}

fn Event.following(self, moves: Map<Int, Int>) -> Event {
  deed: Deed = match @deed {
    :proposed(page, takeovers) =>
      :proposed(page.following(moves), takeovers.map(one => one.following(moves)))
    :accepted(page, takeovers, day) =>
      :accepted(page.following(moves), takeovers.map(one => one.following(moves)), day)
    else => @deed
  }

  Event { file: moved(@file, moves), deed }
}

// The `merge` command, once the files are merged. We're the shared side. Returns what it prints.
pub fn Model.merge_by_command(edit self, base: Model, theirs: Model) -> Text {
  moves = @moves(theirs)
  shared = copy self
  var ours = copy @counted[base.counted.size..], changed = Set<Text>(), lost = Set<Text>()
  for original in theirs.counted[base.counted.size..] {
    event = original.following(moves)
    if ours.find(event) is some(at) {
      _ = ours.remove(at)
      if event.deed is :dismissed or not changed.has(event.file) { continue }
    }

    if not (event.deed is :dismissed and lost.has(event.file))
        and @attempt(event.file, event.deed) {
      changed.add(event.file)
      _ = lost.swap_remove(event.file)
    } else if event.deed is not :created {
      lost.add(event.file)
      if not @counted.has(event) { @void.push(event) }
    }
  }

  var printed = "", corrected = List<Text>()
  for number in theirs.records.keys().sorted() {
    was = theirs.records[number].file
    file = moved(was, moves)
    is_seen = not @is_discarded(number_in(file)) or @files.has(was) or @files.has(file)
    if file != was and is_seen { printed.add("Moved {was} to {file}\n") }
    page = @files.swap_remove(was) else copy @files.get(file) else continue
    is_proposed = theirs.counted.any(
      event => event.file == was and event.deed is :proposed(text, _) and text == page
    )
    is_ours = @records[number_in(file)].page == page and shared.is_registered(file)
    @files[file] = if (is_proposed and not is_ours) or not shared.is_registered(file) {
      page.following(moves)
    } else {
      page
    }

    if @files[file] != page { corrected.push("Corrected {file}\n") }
  }

  "{printed}{corrected.sorted().join("")}{@decided_since(shared)}Merged.\n"
}

// A line for each record that's accepted or rejected, and wasn't so on the shared side.
fn Model.decided_since(self, shared: Model) -> Text {
  var printed = ""
  for number in @records.keys().sorted() {
    (now, was) = (@records[number], shared.records.get(number))
    if (now.accepted_on, now.page) is (some(day), some(page)) and was?.accepted_on is none {
      printed.add("Accepted {padded(number)} from 2020-01-0{day}: T{page.wording}\n")
    }

    if now.is_rejected and was?.is_rejected != true { printed.add("Rejected {padded(number)}\n") }
  }

  printed
}

fn Model.new_files(self) -> List<Text> {
  @files.keys().filter(file => not @is_registered(file) and not @is_duplicate(file))
}

// Whether no steps of 100 or less, over new files, lead from the register to this one.
fn Model.is_too_far(self, file: Str) -> Bool {
  number = number_in(file)
  if number <= @highest_registered() + 100 { return false }
  below = copy @new_files().filter(other => number_in(other) < number).max() else return true
  number > number_in(below) + 100 or @is_too_far(below)
}

pub fn Model.add(edit self, allows_gap: Bool) -> Bool {
  if not allows_gap and @new_files().any(file => @is_too_far(file)) { return false }
  for file in @new_files() { expect @attempt(file, :created) }
  true
}

pub fn Model.renumber(edit self, file: Str) -> Bool {
  if not @is_duplicate(file) { return false }
  if @create(file[5..file.size - 3], copy @files[file]) is none { return false }
  _ = @files.swap_remove(file)
  true
}

pub fn Model.restore(edit self, number: Int) -> Bool {
  some(Record { file, page: some(page), is_rejected: false, .. }) =
    copy @records.get(number) else return false
  @files[file] = page
  true
}

pub fn Model.status(self, number: Int) -> Text {
  record = @records[number]
  if record.is_discarded { return "discarded" }
  if record.is_rejected { return "rejected" }
  if record.page is none { return "draft" }
  if record.is_open() {
    return if @is_sent_back(record) { "sent back" } else { "proposed" }
  }

  match labels.count(label => @successor(number, label) is not none) {
    0 => "accepted"
    1 => "partly replaced"
    else => "replaced"
  }
}

// What `in-force` prints for each topic that has a clause.
pub fn Model.in_force(self, day: Int) -> Map<Text, Text> {
  var by_topic = Map<Text, Text>()
  for number in @records.keys().sorted() {
    Record { page: some(page), accepted_on: some(since), .. } = @records[number] else continue
    for label in labels {
      if day < since or (@successor(number, label) is some((_, until)) and until <= day) {
        continue
      }

      topic = (if label == "b" { page.topic_of_b } else { none }) else page.topic else "general"
      by_topic.get_or_insert(topic.lower_ascii(), "\n{topic}\n").add(
        "  {padded(number)}.{label} (since 2020-01-0{since})\n    Rule {page.wording}{label}\n"
      )
    }
  }

  by_topic
}

// The first four words of each line that `check` prints about a record or a file.
pub fn Model.findings(self) -> List<Text> {
  var lines = List<Text>()
  for number, record in @records {
    if record.is_rejected or record.is_discarded { continue }
    is_edited = record.page is not none and @files.get(record.file) != record.page
    if not @files.has(record.file) {
      lines.push("problem: {record.file} is missing.")
    } else if not record.is_open() {
      if is_edited { lines.push("problem: {record.file} was edited") }
    } else if @is_sent_back(record) {
      lines.push("note: {padded(number)} is sent")
    } else if is_edited {
      lines.push("note: {padded(number)} was edited")
    }
  }

  for file, _ in @files {
    if @belongs(file) { continue }
    if @is_registered(file) {
      lines.push("problem: {file} has been")
    } else if @records.has(number_in(file)) {
      lines.push("problem: {file} has the")
    } else if @is_duplicate(file) {
      lines.push("problem: {file} shares its")
    } else {
      lines.push("problem: {file} {if @is_too_far(file) { "would make" } else { "isn't in" }}")
    }
  }

  for Event { file, deed } in @void {
    if not @is_registered(file) and not @files.has(file) { continue }
    match deed {
      :created => {}  // The file is reported as a duplicate.
      :proposed(_, _) => lines.push("problem: {file} was proposed")
      :accepted(_, _, _) => lines.push("problem: {file} was accepted")
      :rejected => lines.push("problem: {file} was rejected")
      :dismissed => lines.push("problem: {file} was dismissed")
      :discarded => lines.push("problem: {file} was discarded")
    }
  }

  lines.sorted()
}
