// Takes random steps in both the real program and the model, and compares what they then say.
import sim
import server/scenarios { read_file, remove_file, run_command, write_file }
import ./branches { Commit, check_out, commit, with_both_sides, with_conflict }
import ./commands { expect_allowed, saved_register, with_tool }
import ./model { Model, Page, Target, labels, last_day, padded }

type Step =
  | decide  // create, propose and accept
  | submit  // create and propose
  | create
  | rewrite  // edit an open record
  | propose
  | accept
  | reject
  | discard
  | start_again  // create and discard
  | tamper       // edit any file
  | delete
  | restore
  | hand_write
  | stray  // hand-write files that may be too far ahead, and deal with them
  | add
  | renumber
  | dismiss

fn one_of<T: Copy>(choices: [T]) -> T { choices[Sim.below(choices.size)] }

// Mostly one of the numbers that suit a step, and now and then any number, even an unused one.
fn pick(model: Model, suitable: [Int]) -> Int {
  if suitable.is_empty() or Sim.below(8) == 0 {
    1 + Sim.below(model.highest() + 1)
  } else {
    one_of(suitable)
  }
}

fn open_record(model: Model) -> Int {
  pick(model, model.records.keys().filter(number => model.records[number].is_open()))
}

fn any_record(model: Model) -> Int { pick(model, model.records.keys()) }

fn any_file(model: Model) -> Text? {
  if model.files.is_empty() { none } else { one_of(model.files.keys()) }
}

fn any_slug() -> Text { one_of(["x", "y", "z"]) }

fn any_label() -> Text? { labels.get(Sim.below(3)) }

fn any_topic() -> Text? {
  topics: List<Text> = ["cache", "Storage", "STORAGE"]
  topics.get(Sim.below(5))
}

fn any_page(model: Model) -> Page {
  live =
    model.records.keys().filter(number => model.status(number) is "accepted" | "partly replaced")
  var targets = List<Target>()
  for _ in 0..(if live.is_empty() { 0 } else { one_of([1, 1, 1, 2, 0]) }) {
    targets.push(Target { number: pick(model, live), label: any_label(), by: any_label() })
  }

  // They're kept in the order of the text, so that two pages are equal just when their texts are.
  targets.sort_by(target => target.by else "")
  Page { wording: Sim.below(100), topic: any_topic(), topic_of_b: any_topic(), targets }
}

fn write_page(edit model: Model, file: Str, page: Page) {
  model.files[file] = page
  write_file("decisions/{file}", page.text())
}

fn create(edit model: Model) -> Int? {
  slug = any_slug()
  page = any_page(model)
  file = model.create(slug, page) else {
    expect_allowed("new {slug}", false)
    return none
  }

  expect run_command("new {slug}").stdout == "Created {file}\n"
  write_page(edit model, file, page)
  model.highest()
}

fn propose(edit model: Model, number: Int) {
  expect_allowed("propose {number}", model.propose(number))
}

fn accept(edit model: Model, number: Int) {
  day = 1 + Sim.below(last_day)
  expect_allowed("accept {number} --on 2020-01-0{day}", model.accept(number, day))
}

fn discard(edit model: Model, number: Int) {
  expect_allowed("discard {number}", model.discard(number))
}

fn rewrite(edit model: Model, number: Int) {
  file = copy model.records.get(number)?.file else return
  write_page(edit model, file, any_page(model))
}

fn restore(edit model: Model, number: Int) {
  file: Text = copy model.records.get(number)?.file else "no record"
  before = read_file("decisions/{file}")
  expect_allowed("restore {number}", model.restore(number))
  is_overwritten = read_file("decisions/{file}") != before
  expect read_file("decisions/{file}.edited") == if is_overwritten { before } else { none }
  if is_overwritten and before is not none { remove_file("decisions/{file}.edited") }
}

fn renumber(edit model: Model) {
  duplicates = model.files.keys().filter(file => model.is_duplicate(file))
  file = if duplicates.is_empty() { any_file(model) else return } else { one_of(duplicates) }
  expect_allowed("renumber {file}", model.renumber(file))
}

// It leaves nothing that's too far ahead, which would stop the rest of the walk creating records.
fn stray(edit model: Model) {
  var files = List<Text>()
  for _ in 0..=Sim.below(3) {
    file = "{padded(model.highest() + one_of([0, 1, 99, 100, 101]))}-{any_slug()}.md"
    write_page(edit model, file, any_page(model))
    files.push(file)
  }

  take_step(edit model, one_of([Step.create, Step.renumber, Step.add]))
  compare_findings(model)
  if Sim.below(2) == 0 {
    expect_allowed("add --allow-gap", model.add(allows_gap: true))
  }

  for file in files {
    if not model.is_registered(file) and model.files.swap_remove(file) is not none {
      remove_file("decisions/{file}")
    }
  }
}

fn take_step(edit model: Model, step: Step) {
  match step {
    :create => _ = create(edit model)
    :submit | :decide => {
      number = create(edit model) else return
      propose(edit model, number)
      if step is :decide { accept(edit model, number) }
    }
    :rewrite => rewrite(edit model, open_record(model))
    :propose => propose(edit model, open_record(model))
    :accept => accept(edit model, open_record(model))
    :reject => {
      number = open_record(model)
      expect_allowed("reject {number}", model.reject(number))
    }
    :discard => discard(edit model, open_record(model))
    :start_again => if create(edit model) is some(number) { discard(edit model, number) }
    :tamper => if any_file(model) is some(file) { write_page(edit model, file, any_page(model)) }
    :delete => if any_file(model) is some(file) {
      _ = model.files.swap_remove(file)
      remove_file("decisions/{file}")
    }
    :restore => restore(edit model, any_record(model))
    :hand_write => {
      number = max(1, model.highest() + 2 - Sim.below(5))
      write_page(edit model, "{padded(number)}-{any_slug()}.md", any_page(model))
    }
    :stray => stray(edit model)
    :add => expect_allowed("add", model.add(allows_gap: false))
    :renumber => renumber(edit model)
    :dismiss => {
      number = pick(model, model.records.keys().filter(number => model.has_lost_a_step(number)))
      expect_allowed("dismiss {number}", model.dismiss(number))
    }
  }
}

// The folder that a model has, with this register.
fn commit_of(model: Model, register: Str) -> Commit {
  var files = Map<Text, Text>.of_pairs(model.files.map((file, page) => (copy file, page.text())))
  files["register.jsonl"] = register
  Commit { files }
}

// Two branches each take a few steps, and are merged by hand or by the command. The model merges
// the records' files, and unlike branches.tests it leaves out one that we deleted and they edited.
fn work_in_parallel(edit ours: Model) {
  base = copy ours
  start = commit()
  shared = work_on_a_branch(edit ours)

  check_out(start)
  var theirs = copy base
  branch = work_on_a_branch(edit theirs)

  if Sim.below(3) == 0 {
    ours.merge(base, theirs)
    return check_out(commit_of(ours, with_both_sides(start, shared, branch)))
  }

  ours.merge_files(base, theirs)
  (side, upper, lower) = if Sim.below(2) == 0 {
    ("ours", shared, branch)
  } else {
    ("theirs", branch, shared)
  }

  settled = start.register()
  register = with_conflict(settled, upper.lines_after(settled), lower.lines_after(settled))
  check_out(commit_of(ours, register))
  merged = run_command("merge --shared {side}")
  expect (merged.exit_code, merged.stdout) == (0, ours.merge_by_command(base, theirs))
  expect saved_register().starts_with(shared.register())
}

// Half of the steps are of the kinds that can clash.
fn work_on_a_branch(edit model: Model) -> Commit {
  clashing: List<Step> = [:decide, :decide, :propose, :accept, :accept, :reject, :discard]
  for _ in 0..=Sim.below(3) {
    take_step(edit model, if Sim.below(2) == 0 { one_of(clashing) } else { one_of(Step.all) })
  }

  done = commit()
  expect done == commit_of(model, done.register())
  done
}

fn compare_findings(model: Model) {
  checked = run_command("check")
  findings = checked.stdout.lines()
    .filter(line => line.starts_with("problem: ") or line.starts_with("note: "))
    .map(line => line.words().list().first_items(4).join(" "))
  expect findings.sorted() == model.findings()
  expect checked.exit_code == if findings.any(line => line.starts_with("problem")) { 1 } else { 0 }
  for file, page in model.files { expect read_file("decisions/{file}") == page.text() }
  expect commit().files.count((name, _) => name.ends_with(".md")) == model.files.size
}

fn compare_in_force(model: Model, day: Int) {
  date = "2020-01-0{day}"
  by_topic = model.in_force(day)
  all = by_topic.keys().sorted().map(topic => by_topic[topic]).join("")
  expect run_command("in-force --on {date}").stdout
    == if all.is_empty() { "Nothing is in force on {date}.\n" } else { "In force on {date}\n{all}" }
  expect run_command("in-force --on {date} --topic storagE").stdout
    == if by_topic.get("storage") is some(clauses) {
      "In force on {date}\n{clauses}"
    } else {
      "Nothing about storagE is in force on {date}.\n"
    }
}

fn compare_record(model: Model, number: Int) {
  record = model.records[number]
  if record.is_discarded { return expect_allowed("show {number}", false) }
  shown = run_command("show {number}").stdout
  expect shown.contains("\nStatus: {model.status(number)}\nFile: {record.file}\n")
  since = record.accepted_on else return
  for label in labels {
    fate = if model.successor(number, label) is some((heir, day)) {
      "replaced by {heir} on 2020-01-0{day}"
    } else {
      "in force since 2020-01-0{since}"
    }

    expect run_command("trace {number}.{label}").stdout
      .starts_with("{padded(number)}.{label} ({fate})\n")
  }
}

fn walk(steps: [Step]) {
  var model = Model {}
  take_step(edit model, :decide)
  for step in steps {
    take_step(edit model, step)
    compare_findings(model)
    if Sim.below(5) == 0 {
      work_in_parallel(edit model)
      compare_findings(model)
    }
  }

  for day in 1..=last_day { compare_in_force(model, day) }
  for number, _ in model.records { compare_record(model, number) }
  expect run_command("list").stdout.lines().filter_map(line => line[..4].to_int())
    == model.records.keys().filter(number => not model.is_discarded(number)).sorted()
}

test "a random walk agrees with the full model" (steps: [Step; 24]) with scenarios {
  set_time_limit(120s)
  with_tool(() => walk(steps))
}
