// A slow model of SPEC.md, which shares no code with the program or with model.tests. That one has
// all that a team does, while this one is dense in rival proposals. There are four records, and
// each has the clauses a and b.
import server/scenarios { read_file, run_command, write_file }
import ./commands { expect_allowed, given, with_tool }

type RecordNumber = Int where 1 <= it <= 4
type Day = Int where 1 <= it <= 3
type Part = a | b | whole

type Step =
  | propose(RecordNumber, target: (RecordNumber, Part)?)
  | accept(RecordNumber, Day)
  | propose_and_accept(RecordNumber, target: (RecordNumber, Part), Day)
  | reject(RecordNumber)

type Steps = List<Step> where it.size <= 12

type ModelRecord {
  targets: List<Text>? = none,  // none until it's proposed
  accepted_on: Int? = none,
  is_rejected: Bool = false,
}

type Model { records: List<ModelRecord> }

fn Model.accepted_on(self, clause: Str) -> Int? { @records[Int(clause[3] - '1')].accepted_on }

fn Model.is_replaced(self, clause: Str, day: Int) -> Bool {
  @records.any(record => {
    record.accepted_on is some(since) and since <= day and (record.targets else []).has(clause)
  })
}

fn Model.is_open(self, number: Int) -> Bool {
  @records[number - 1].accepted_on is none and not @records[number - 1].is_rejected
}

fn Model.propose(edit self, number: Int, target: (RecordNumber, Part)?) -> Bool {
  if not @is_open(number) { return false }
  var targets = List<Text>()
  if target is some((other, part)) {
    for label in [Part.a, Part.b] {
      clause = "000{other}.{label.name}"
      is_named = part == label or part is :whole
      if is_named and @accepted_on(clause) is not none and not @is_replaced(clause, 31) {
        targets.push(clause)
      }
    }

    if targets.is_empty() { return false }
  }

  @records[number - 1].targets = targets
  true
}

fn Model.accept(edit self, number: Int, day: Int) -> Bool {
  targets = copy @records[number - 1].targets else return false
  is_allowed = @is_open(number)
    and targets.all(
      clause => @accepted_on(clause) is some(since)
        and since <= day
        and not @is_replaced(clause, 31)
    )
  if is_allowed { @records[number - 1].accepted_on = day }
  is_allowed
}

fn Model.in_force(self, day: Int) -> List<Text> {
  var lines = List<Text>()
  for number in 1..=4 {
    for label in ["a", "b"] {
      clause = "000{number}.{label}"
      if @accepted_on(clause) is some(since) and since <= day and not @is_replaced(clause, day) {
        lines.push("  {clause} (since 2020-01-0{since})\n    Rule {number}{label}\n")
      }
    }
  }

  lines
}

// A refused text is taken back, so that the earlier proposal can still be accepted.
fn propose_in_both(edit model: Model, number: Int, target: (RecordNumber, Part)?) {
  path = "decisions/{number}.md"
  before = read_file(path) else panic("every record has a file")
  replaces = match target {
    some((other, :whole)) => "Replaces: {other}"
    some((other, part)) => "Replaces: {other}.{part.name}"
    none => ""
  }

  write_file(path, "# T\n{replaces}\n## Clause: a\nRule {number}a\n## Clause: b\nRule {number}b\n")
  is_allowed = model.propose(number, target)
  expect_allowed("propose {number}", is_allowed)
  if not is_allowed { write_file(path, before) }
}

fn accept_in_both(edit model: Model, number: Int, day: Int) {
  expect_allowed("accept {number} --on 2020-01-0{day}", model.accept(number, day))
}

test "the commands agree with a model of the spec" (steps: Steps) with scenarios {
  set_time_limit(120s)
  with_tool(() => {
    var model = Model { records: List.filled(4, ModelRecord {}) }
    for number in 1..=4 { write_file("decisions/{number}.md", "") }
    given(["add"])
    propose_in_both(edit model, 2, none)
    accept_in_both(edit model, 2, 1)

    for step in steps {
      match step {
        :propose(number, target) => propose_in_both(edit model, number, target)
        :accept(number, day) => accept_in_both(edit model, number, day)
        :propose_and_accept(number, target, day) => {
          propose_in_both(edit model, number, target)
          accept_in_both(edit model, number, day)
        }
        :reject(number) => {
          expect_allowed("reject {number}", model.is_open(number))
          if model.is_open(number) { model.records[number - 1].is_rejected = true }
        }
      }
    }

    for day in 1..=3 {
      expect run_command("in-force --on 2020-01-0{day}").stdout
        == "In force on 2020-01-0{day}\n\ngeneral\n{model.in_force(day).join("")}"
    }

    expect_allowed("check", true)
  })
}
