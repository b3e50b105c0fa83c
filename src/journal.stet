// The saved form of the register: one line for each thing that happened, which is only added to.
// Every run replays the lines through the register's rules. So the lines of two branches can be put
// one after the other, and those that would break a rule don't count.
import json { Json, RawJson }
import time { Date }
import ./meaning { agree, counts, with_entry }
import ./names { Number }
import ./proposals
import ./register { Proposal, Refusal, Register }

pub data Acceptance { digest: Text, from: Date }
pub data Rejection { reason: Text? = none }

pub type Action =
  | created
  | proposed(Proposal)
  | accepted(Acceptance)
  | rejected(Rejection)
  | dismissed

pub Action is Json { tag = :member("type") }

// `date` is the day on which it was recorded.
pub data Entry { date: Date, number: Number, file: Text, action: Action }

pub Entry is Json { is_saved = true }

// The checksum keeps a search and replace over the whole folder from rewording a decision unseen.
data Line { entry: RawJson, checksum: Text }

Line is Json { is_saved = true }

// A line that doesn't count, because of the lines before it.
pub data Clash { entry: Entry, refusal: Refusal }

pub data Damage { line: Int, message: Text }

pub type Journal {
  pub readonly register: Register,
  pub readonly history: List<Entry> = [],  // the entries that count
  pub readonly clashes: List<Clash> = [],  // those that nobody has dealt with
  pub readonly unsaved: Text = "",
}

pub fn replay(saved: [u8]) -> Journal {
  var register = Register.new(), history = List<Entry>(), clashes = List<Clash>(), line = 0
  for text in saved.split('\n') {
    line += 1
    if text.trim().is_empty() { continue }
    entry = decode(text, line)
    apply(edit register, entry) catch refusal {
      // A line that both branches have, as after a cherry-pick, has counted once.
      if not history.has(entry) { clashes.push(Clash { entry, refusal }) }
      continue
    }

    remember(edit history, edit clashes, entry)
  }

  Journal { register, history, clashes }
}

pub fn Journal.add(edit self, entry: Entry) {
  apply(edit @register, entry)
  remember(edit @history, edit @clashes, entry)
  @unsaved.add(encode(entry))
}

fn apply(edit register: Register, entry: Entry) {
  // Another branch's record with the same number never changes this one.
  claim if (old register).records.get(entry.number) is some(record) and record.file != entry.file {
    fails
  }

  claim succeeds == counts(SpecMap.of((old register).records), entry)
  claim agree(register.records, with_entry(SpecMap.of((old register).records), entry))
  claim if fails { identical(register, old register) }

  number = entry.number
  if register.records.get(number) is some(record) and record.file != entry.file {
    fail Refusal.other_record(number, entry.file)
  }

  match entry.action {
    :created => register.create(number, entry.file)
    :proposed(proposal) => register.propose(number, proposal)
    :accepted(acceptance) => register.accept(number, acceptance.digest, acceptance.from)
    :rejected(_) => register.reject(number)
    :dismissed => _ = register.record(number)
  }
}

// An entry that counts settles the clashes of its own file, and no others.
fn remember(edit history: List<Entry>, edit clashes: List<Clash>, take entry: Entry) {
  claim identical(history, old history + [old entry])
  claim identical(clashes, (old clashes).filter(clash => clash.entry.file != (old entry).file))

  clashes.retain(clash => clash.entry.file != entry.file)
  history.push(entry)
}

fn checksum(entry: RawJson) -> Text { proposals.digest(entry.text()).first_bytes(16) }

fn encode(entry: Entry) -> Text {
  raw = json.encode_raw(entry)
  "{json.encode(Line { entry: raw, checksum: checksum(raw) })}\n"
}

fn decode(text: [u8], line: Int) -> Entry {
  if ["<<<<<<<", "|||||||", "=======", ">>>>>>>"].any(marker => text.starts_with(marker)) {
    fail Damage {
      line,
      message: "a merge conflict is left. Keep the lines of both sides, the shared branch's first",
    }
  }

  saved = json.decode_saved<Line>(text) catch e { fail Damage { line, message: "{e}" } }
  if saved.checksum != checksum(saved.entry) {
    fail Damage { line, message: "it was changed after it was saved" }
  }

  entry = json.decode_saved<Entry>(saved.entry.text()) catch e {
    fail Damage { line, message: "{e}" }
  }

  if names.number_of(entry.file) != entry.number {
    fail Damage { line, message: "its file doesn't have its number" }
  }

  entry
}
