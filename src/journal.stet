// The saved form of the register: one line for each thing that happened. Commands add lines at the
// end, except that `merge` also rewrites a branch's lines as it puts them after the shared side's.
// Every run replays the lines through the register's rules. So the lines of two branches can be put
// one after the other, and those that would break a rule don't count.
import json { Json, RawJson }
import time { Date }
import ./conflicts
import ./digests
import ./meaning { agree, counts, records_after, records_in, sealed, with_entry }
import ./names { ClauseId, Number }
import ./old_names
import ./register { Proposal, Refusal, Register, Replacement, keeps_records }

// It names both the text and the targets that were reviewed, since one text can stand for other
// clauses on another branch. Lines that early builds saved have no `replaces`.
pub data Acceptance { digest: Text, from: Date, replaces: Map<ClauseId, Replacement>? = none }

pub data Rejection { reason: Text? = none }

pub type Action =
  | created
  | proposed(Proposal)
  | accepted(Acceptance)
  | rejected(Rejection)
  | dismissed
  | discarded

pub Action is Json { tag = :member("type") }

// What a step was before `merge` rewrote its line.
pub data Origin {
  step: Text,
  files: List<Text> = [],    // the names that its record had, the earliest first
  digests: List<Text> = [],  // those that a proposal's text had
  merges: Int = 1,           // how many have rewritten it
  merge_id: Text = "",       // the last of them, so that no other leaves the same line
  is_void: Bool = false,     // it mustn't count, since it wouldn't do what it did on its branch
}

// `date` is the day on which it was recorded.
pub data Entry { date: Date, number: Number, file: Text, action: Action, origin: Origin? = none }

pub Entry is Json { is_saved = true }

// Tells this step from others, on any branch and however a merge has rewritten it.
pub fn Entry.step(self) -> Text { @origin?.step else checksum(json.encode_raw(self)) }

fn Entry.is_void(self) -> Bool { @origin is some(origin) and origin.is_void }

pub fn Entry.former_files(self) -> [Text] {
  if @origin is some(origin) { origin.files } else { [] }
}

pub fn Entry.first_file(self) -> Text { @former_files().first() else @file }

// The checksum keeps a search and replace over the whole folder from rewording a decision unseen.
data Line { entry: RawJson, checksum: Text }

Line is Json { is_saved = true }

// A line that doesn't count, because of the lines before it.
pub data Clash { entry: Entry, refusal: Refusal }

pub data Damage { line: Int, message: Text }

data BadLine { message: Text }

pub type Journal {
  pub readonly register: Register,
  pub readonly history: List<Entry> = [],  // the entries that count
  pub readonly clashes: List<Clash> = [],  // those that nobody has dealt with
  pub readonly unsaved: Text = "",
  pub readonly found: ProofOnly<List<u8>>,  // the saved register that it was read from
}
  // A later run will find just these records, once the unsaved lines are added to the file.
  claim agree(@register.records, records_in(sealed(@found) + @unsaved.bytes))
  claim @unsaved.is_empty() or @unsaved.ends_with("\n")

pub fn replay(saved: [u8]) -> Journal {
  claim if succeeds { agree(result.register.records, records_in(saved)) }
  claim if succeeds { result.found == saved and result.unsaved.is_empty() }

  // No line is passed over for being unreadable, and nothing else stops a run.
  claim succeeds
    == every text in saved.parts('\n') { text.trim().is_empty() or entry_in(text) is not none }

  spec lines = saved.parts('\n')
  var register = Register.new(), history = List<Entry>(), clashes = List<Clash>(), line = 0
  for text in saved.split('\n') {
    invariant 0 <= line <= lines.size and _rest.remaining() == lines[line..]
    invariant agree(register.records, records_after(lines[..line]))
    invariant every done in lines[..line] { done.trim().is_empty() or entry_in(done) is not none }

    proof meaning.one_more_line(register.records, lines[..line], text)
    prove lines[..line + 1] == lines[..line] + [text]
    line += 1
    if text.trim().is_empty() { continue }
    entry = read_line(text, line) catch damage {
      fail if conflicts.is_marker(text) {
        Damage { line, message: conflicts.advice(saved) }
      } else {
        damage
      }
    }

    apply(edit register, entry) catch refusal {
      if not has_counted(history, entry) {
        clashes.push(clash_of(history, clashes, entry, refusal))
      }

      continue
    }

    remember(edit history, edit clashes, entry)
  }

  proof meaning.sealing_changes_nothing(saved)
  Journal { register, history, clashes, found: proof_only(saved) }
}

pub fn Journal.add(edit self, entry: Entry) {
  claim succeeds == counts(SpecMap.of(old @register.records), entry)
  claim every number: Number {
    @register.records.get(number)
      == with_entry(SpecMap.of(old @register.records), entry).get(number)
  }

  claim @found == old @found
  claim if fails { identical(self, old self) }

  // What takes effect is the entry as a later run will read it. A line that didn't read back would
  // stop every later run, so it's never saved.
  line = encode(entry)
  saved = entry_in(line) else panic("a new line can be read")
  if saved != entry or line.has('\n') { panic("a new line reads back as it was") }

  proof meaning.appending_a_line(@register.records, sealed(@found) + @unsaved.bytes, line)
  apply(edit @register, saved)
  remember(edit @history, edit @clashes, saved)
  @unsaved.add("{line}\n")
}

pub fn apply(edit register: Register, entry: Entry) {
  // Another branch's record with the same number never changes this one.
  claim if (old register).records.get(entry.number) is some(record) and record.file != entry.file {
    fails
  }

  claim succeeds == counts(SpecMap.of((old register).records), entry)
  claim agree(register.records, with_entry(SpecMap.of((old register).records), entry))
  claim if fails { identical(register, old register) }

  number = entry.number
  if register.records.get(number) is some(record) and record.file != entry.file {
    fail Refusal.other_record(number, entry.file)
  }

  if entry.is_void() { fail Refusal.void }
  if register.is_discarded(number) and entry.action is not :dismissed {
    fail Refusal.discarded(number)
  }

  match entry.action {
    :created => register.create(number, entry.file)
    :proposed(proposal) => register.propose(number, proposal)
    :accepted(acceptance) =>
      register.accept(number, acceptance.digest, acceptance.from, acceptance.replaces)
    :rejected(_) => register.reject(number)
    :dismissed => if not register.records.has(number) { fail Refusal.unknown_record(number) }
    :discarded => register.discard(number)
  }
}

// Whether `apply` would succeed. `merge` has to know that before it decides to take a step, and
// trying it on a copy of the register would be slow. Both claim to follow `counts`, so they can't
// drift apart.
pub fn would_count(register: Register, entry: Entry) -> Bool {
  claim result == counts(SpecMap.of(register.records), entry)

  if entry.is_void() { return false }
  record = register.records.get(entry.number) else return entry.action is :created
  if record.file != entry.file { return false }
  match entry.action {
    :created => return false
    :proposed(proposal) => register.check_proposal(entry.number, proposal) catch _ { return false }
    :accepted(Acceptance { digest, from, replaces }) => _ = register.check_acceptance(
      entry.number, digest, from, replaces,
    ) catch _ {
      return false
    }
    :rejected(_) => return record.stage.is_open()
    :dismissed => {}
    :discarded => return record.stage is :draft
  }

  true
}

// A step that both branches have, as after a cherry-pick, counts once.
fn has_counted(history: [Entry], entry: Entry) -> Bool {
  step = entry.step()
  history.any(earlier => {
    (earlier.origin is some(origin) and origin.step == step)
      or (earlier.number == entry.number
        and earlier.date == entry.date
        and earlier.file == entry.file
        and earlier.action == entry.action)
  })
}

// A step that names a record as it was before a merge moved it is reported where that record is.
fn clash_of(history: [Entry], clashes: [Clash], entry: Entry, refusal: Refusal) -> Clash {
  if refusal is :other_record(number, _) | :unknown_record(number)
      and number == entry.number
      and old_names.find_for_report(entry, history, clashes) is some(moved) {
    return Clash { entry: Entry { ..entry, number: moved.number, file: moved.file }, refusal }
  }

  Clash { entry, refusal }
}

// An entry that counts settles the clashes of its own file, and no others.
fn remember(edit history: List<Entry>, edit clashes: List<Clash>, take entry: Entry) {
  claim identical(history, old history + [old entry])
  claim identical(clashes, (old clashes).filter(clash => clash.entry.file != (old entry).file))

  clashes.retain(clash => clash.entry.file != entry.file)
  history.push(entry)
}

fn checksum(entry: RawJson) -> Text { digests.short(entry.text()) }

pub fn encode(entry: Entry) -> Text {
  raw = json.encode_raw(entry)
  json.encode(Line { entry: raw, checksum: checksum(raw) })
}

// Returns none for a line that's blank or damaged.
pub fn entry_in(text: [u8]) -> Entry? {
  if text.trim().is_empty() { return none }
  decode(text) catch _ { return none }
}

pub fn read_line(text: [u8], line: Int) -> Entry {
  decode(text) catch bad { fail Damage { line, message: bad.message } }
}

fn decode(text: [u8]) -> Entry {
  saved = json.decode_saved<Line>(text) catch e { fail BadLine { message: "{e}" } }
  if saved.checksum != checksum(saved.entry) {
    fail BadLine { message: "it was changed after it was saved" }
  }

  entry = json.decode_saved<Entry>(saved.entry.text()) catch e { fail BadLine { message: "{e}" } }

  if names.leading_number(entry.file) != entry.number
      or entry.former_files().any(file => names.leading_number(file) is none) {
    fail BadLine { message: "its file doesn't have its number" }
  }

  entry
}

// Whatever lines are added, by a command, a merge or a forger, no later run gives a number to
// another file, changes a decision, discards a proposal, or gives a replaced clause another
// successor.
pub proof fn later_runs_keep_decisions(saved: [u8], longer: [u8]) {
  require sealed(saved).is_prefix_of(longer)

  claim if replay(saved) returns earlier and replay(longer) returns later {
    keeps_records(earlier.register.records, later.register.records)
      and every id, successor in earlier.register.successors {
        later.register.successors.get(id) == successor
      }
  }

  meaning.more_bytes_keep_records(saved, longer)
}
