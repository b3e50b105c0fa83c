// The command line. It exits with 1 if a rule refuses the command or a check finds a problem, and
// with 2 if the command line is wrong or the folder can't be read or written.
import cli
import file_changes
import io
import printf
import system
import time { Date }
import zone
import ./changes { Draft, Refused }
import ./conflicts { Side }
import ./document
import ./findings
import ./journal { Damage, Journal }
import ./merge
import ./names { ClauseId, Label, Number, Reference }
import ./numbering { NoNumber }
import ./register { Refusal }
import ./storage
import ./views
import ./workspace { Workspace }

// What's saved carries on from the register that this run read, so a later run finds its records.
claim before storage.save(_, seen, changed) { changed.found == (seen.bytes else []) }

// Only these write the register. One adds to it, and the other to the shared side of its conflict.
claim never uses file_changes.Snapshot.replace_if_unchanged except [storage.save, storage.resolve]

// No other file is overwritten or removed, except by a merge or a discard.
claim never uses files except [
  files.read,
  io.lock,
  io.make_folders,
  io.rename_new,
  io.save_new,
  io.sync_parent,
  file_changes.Snapshot.replace_if_unchanged,
  storage.refile,
  storage.remove_draft,
  storage.remove_receipts,
]

claim never uses storage.refile except [storage.resolve]
claim never uses storage.remove_draft except [storage.change]
claim never uses storage.remove_receipts except [storage.resolve]

// These are the only ways to write, and `run` claims that no reading command takes any.
claim never uses files except [
  files.read,
  io.lock,
  storage.change,
  storage.create_folder,
  storage.resolve,
]

// Keeps a team's numbered decisions, and shows which of their clauses are in force. With no
// command, it prints those in force today.
data Options {
  dir: cli.File?,  // the folder of records (default: decisions)
  command: Command?,
}

Options is cli.Cli { dir as "-d --dir DIR", command as "COMMAND" }

type Command =
  | new(title: OneLine, New)  // start a draft with the next number
  | propose(number: Number)  // put a record up for review, as its file now reads
  | accept(number: Number, Accept)  // put a proposal in force
  | reject(number: Number, Reject)  // close a draft or a proposal for good
  | discard(number: Number)  // delete a draft that was made by mistake
  | in_force(InForce)  // print the clauses in force, by topic
  | list  // list the records
  | show(number: Number)  // print a record's clauses and history
  | trace(clause: ClauseId)  // follow a clause, such as 3.backups, through its successors
  | check  // compare the folder with the register, and exit with 1 if there's a problem
  | add(Add)  // register the files that were written by hand, as drafts
  | renumber(file: Text)  // give a new number to a file that has a duplicate one
  | restore(number: Number)  // write a record's registered text back to its file
  | merge(Merge)  // resolve git's conflict in the register, and keep the branch's decisions
  | dismiss(number: Number)  // stop reporting a record's steps that didn't count after a merge

type OneLine = Text where not it.is_blank() and not it.has('\n'), "has to be one line of text"

// A label as it's typed, in any case.
data TypedLabel { label: Label }

TypedLabel is Shown {
  fn text(self) -> Text { @label }
}

TypedLabel is FromText {
  misfit = "needs a label of letters, digits, - and _"
  fn read(text: Str) -> TypedLabel? { TypedLabel { label: try names.parse_label(text) } }
}

data New {
  topic: OneLine = document.default_topic,  // what it's about
  clauses: List<(TypedLabel, Text)>,        // add a clause
  replaces: List<Reference>,                // a record or a clause to replace, as in 3 or 3.backups
}

New is cli.Cli {
  clauses as "--clause LABEL=TEXT", replaces as "--replaces TARGET"
}

data Accept {
  on: Date?,  // the day from which it's in force (default: today)
}

Accept is cli.Cli { on as "--on DATE" }

data Reject {
  reason: OneLine?,  // why, for the record's history
}

Reject is cli.Cli

data InForce {
  on: Date? = none,     // the day to look at (default: today)
  topic: Text? = none,  // print only this topic
}

InForce is cli.Cli { on as "--on DATE" }

data Add {
  allow_gap: Bool,  // add them even if the numbers then jump by more than 100
}

Add is cli.Cli

data Merge {
  shared: Side,  // which side of the conflict is the shared branch: ours is the upper one
}

Merge is cli.Cli { shared as "--shared" }

fn today() -> Date { zone.local(system.time_zone()).to_local(Clock.now()).date }

// Records are other people's text, so nothing in them may act on the terminal.
fn printable(line: Str) -> Text { printf.replace_control_chars(line.replace("\t", "    ")) }

fn print(text: Str) {
  for line in text.lines() { Console.print(printable(line)) }
}

// Fails unless it has all been written.
fn print_now(text: Str) {
  io.write_stdout(text.lines().map(line => "{printable(line)}\n").join(""))
}

fn warnings(workspace: Workspace) -> List<Text> {
  findings.compare(workspace).map(finding => findings.describe(workspace, finding))
}

fn warn(lines: [Text]) {
  for line in lines { io.print_error(printf.replace_control_chars(line)) }
}

fn view<E>(folder: Path, describe: fn(Workspace) -> Text fails E) {
  claim never uses files except [files.read, io.lock]

  workspace = storage.read(folder)
  warn(warnings(workspace))
  print(describe(workspace))
}

// Warns of what's left once the change is made, or else of what it found.
fn change<E>(folder: Path, action: fn(edit Workspace, Date) -> Text fails E) {
  date = today()
  var message = "", found = List<Text>()
  changed = storage.change(folder, (edit workspace) => {
    found = warnings(workspace)
    message = action(edit workspace, date)
  }) catch e {
    warn(found)
    fail e
  }

  warn(warnings(changed))
  print(message)
}

fn check(folder: Path) -> u8 {
  claim if succeeds {
    last findings.compare returned found
      and (result == 0) == every finding in found { finding is :revised(_) | :sent_back(_, _) }
  }

  claim never uses files except [files.read, io.lock]

  workspace = storage.read(folder)
  found = findings.compare(workspace)
  print(findings.report(workspace, found))
  if found.any(findings.is_problem) { 1 } else { 0 }
}

fn run(folder: Path, command: Command) -> u8 {
  claim if command is :in_force(_) | :list | :show(_) | :trace(_) | :check {
    storage.change never called and storage.create_folder never called
  }

  claim if command is not :merge(_) { storage.resolve never called }

  // Without --allow-gap, no command registers a number more than 100 above the highest before it.
  // A merge adds no entry this way, and moves.stet has the claim for the numbers that it gives.
  claim before Journal.add(so_far, entry) {
    if entry.action is :created and command is not :add(Add { allow_gap: true }) {
      entry.number <= 100
        or any number, _ in so_far.register.records { entry.number <= number + 100 }
    }
  }

  // Only `discard N` deletes this way, and only the file that the saved register has as draft N.
  claim before storage.remove_draft(_, name) {
    command is :discard(number)
      and last journal.replay returned saved
      and saved.register.records.get(number) is some(record)
      and record.stage is :draft
      and record.file == name
  }

  // A merge says what it decides before that takes effect, since a later run would find nothing to
  // tell if this one were cut short.
  claim before file_changes.Snapshot.replace_if_unchanged(_, _, _) {
    if command is :merge(_) {
      last merge.plan returned merged and print_now(text: merged.report()) returned _
    }
  }

  match command {
    :new(title, New { topic, replaces, clauses }) => {
      storage.create_folder(folder)
      labeled = clauses.map(((typed, rule)) => (typed.label, rule))
      draft = Draft { title, topic, replaces, clauses: labeled }
      change(folder, (edit workspace, date) => changes.create(edit workspace, draft, date))
    }
    :propose(number) =>
      change(folder, (edit workspace, date) => changes.propose(edit workspace, number, date))
    :accept(number, Accept { on }) => change(
      folder,
      (edit workspace, date) => changes.accept(edit workspace, number, on else date, date),
    )
    :reject(number, Reject { reason }) =>
      change(folder, (edit workspace, date) => changes.reject(edit workspace, number, reason, date))
    :discard(number) =>
      change(folder, (edit workspace, date) => changes.discard(edit workspace, number, date))
    :in_force(InForce { on, topic }) => {
      day = on else today()
      view(folder, workspace => views.in_force(workspace.journal.register, day, topic))
    }
    :list => view(folder, workspace => views.list(workspace))
    :show(number) => view(folder, workspace => views.show(workspace, number))
    :trace(clause) => view(folder, workspace => views.trace(workspace.journal.register, clause))
    :check => return check(folder)
    :dismiss(number) =>
      change(folder, (edit workspace, date) => changes.dismiss(edit workspace, number, date))
    :restore(number) =>
      change(folder, (edit workspace, _) => changes.restore(edit workspace, number))
    :add(Add { allow_gap }) =>
      change(folder, (edit workspace, date) => changes.add(edit workspace, allow_gap, date))
    :renumber(file) =>
      change(folder, (edit workspace, date) => changes.renumber(edit workspace, file, date))
    :merge(Merge { shared }) => {
      has_merged = storage.resolve(folder, shared, (merged, message) => {
        warn(warnings(merged))
        print_now(message)
      })

      print(if has_merged { "Merged." } else { "There's nothing to merge." })
    }
  }

  0
}

fn report(exit_code: u8, message: Str) -> u8 {
  io.report(exit_code, "decisions: {system.unquoted_line(message)}")
}

pub fn main() -> u8 {
  options = cli.read<Options>("decisions") catch e { return cli.report(e) }
  folder: Path = if options.dir is some(dir) { dir.path() } else { "decisions" }
  run(folder, options.command else :in_force(InForce {})) catch e {
    match e {
      Refusal(refusal) => report(1, "{refusal}")
      Refused(refused) => report(1, refused.message)
      NoNumber(reason) => report(1, "{reason}")
      Damage(damage) => report(2, "{storage.register_file}, line {damage.line}: {damage.message}")
      io.Error(error) => report(2, error.unquoted())
      zone.UnknownZone(error) => report(2, "{error}")
    }
  }
}
