# decisions

Years of design decisions pile up until nobody knows which still apply. This command keeps them as numbered Markdown records with labeled clauses. It tracks which clauses later records replace, and prints what was in force on any date.

## Try it
Build it, and go to an empty folder:

    stet build
    cp tmp/main tmp/decisions
    export PATH="$PWD/tmp:$PATH"
    cd "$(mktemp -d)"

Accept one decision, and then another that replaces one of its clauses:

    decisions new "Use MySQL" --topic storage \
      --clause "engine=Orders are kept in MySQL." --clause "backups=Dump it every night."
    decisions propose 1
    decisions accept 1 --on 2024-03-01

    decisions new "Use Postgres" --topic storage --replaces 1.engine \
      --clause "engine=Orders are kept in Postgres."
    decisions propose 2
    decisions accept 2 --on 2025-06-01

    decisions in-force --on 2025-12-31

The last command prints:

    In force on 2025-12-31

    storage
      0001.backups (since 2024-03-01)
        Dump it every night.
      0002.engine (since 2025-06-01)
        Orders are kept in Postgres.

The records are now in ./decisions, or in the folder that `--dir` names. Beside them is the register, register.jsonl, which has a line for each step that was taken. Commit both.

It's proved that a number stays with its record, that a proposal replaces nothing until it's accepted, and that every replaced clause has exactly one successor. Reading the Markdown, printing, and most of what a merge does to a branch are only tested. [What is proved](#what-is-proved) has the details.

## Commands
| Command | What it does |
|-|-|
| `new TITLE` | Writes a draft with the next number, for you to edit |
| `propose N` | Puts the file's text up for review, and lists its targets, the clauses that it would replace. Run it again after an edit |
| `accept N [--on DATE]` | Puts a proposal in force, from today or an earlier day |
| `reject N [--reason TEXT]` | Closes a draft or a proposal for good |
| `discard N` | Deletes a draft that was made by mistake, and its file. The number isn't used again |
| `in-force [--on DATE] [--topic TOPIC]` | Prints the clauses in force, by topic. With no command, it does this for today |
| `list`, `show N` | Print every record's status, or one record's clauses and history |
| `trace N.LABEL` | Follows a clause through its successors |
| `check` | Lists edits to accepted text, missing files, duplicate numbers and unregistered files |
| `add [--allow-gap]` | Registers files that were written by hand, as drafts. A number that's more than 100 above the highest, as in a stray 2026-roadmap.md, needs `--allow-gap` |
| `renumber FILE` | Gives the next number to a file that has a duplicate one |
| `restore N` | Writes the registered text back, and keeps the edit as FILE.edited |
| `merge --shared ours\|theirs` | Resolves git's conflict in the register, and keeps the branch's decisions |
| `dismiss N` | Stops reporting a step that didn't count after a merge |

Every command compares the folder with the register, and warns on standard error. Only `check` fails for that, so run it in CI. The exit code is 1 for a refusal or a failed check, and 2 for a wrong command line, a damaged register or a file that can't be read or written.

## Writing a record
This could be 0003-move-backups.md:

    # Move backups
    Topic: storage
    Replaces: 2

    ## Context
    Any text.

    ## Clause: engine
    Orders are kept in managed Postgres.

    ## Clause: snapshots
    Topic: operations
    Replaces: 1.backups
    Take a snapshot every hour.

`Replaces:` lists whole records and single clauses, with commas between them. Inside a clause, that clause is the successor. Anywhere else, the record as a whole is. A clause has the record's topic unless it gives its own, above its text.

That's the only way to name a target. `propose` refuses a line that looks like another way, such as `Supersedes 1` or `**Replaces:** 1`. [NOTES.md](NOTES.md) has the exact rules.

## Merging branches
If two branches both added to register.jsonl, git reports a conflict. Leave it there, and run `merge`, naming the side that's the shared branch. If that's main:

| You're on | And ran | So run |
|-|-|-|
| main | `git merge feature` | `decisions merge --shared ours` |
| feature | `git merge main` | `decisions merge --shared theirs` |
| feature | `git rebase main` | `decisions merge --shared ours`, at each stop |
| any branch | `git pull` | `decisions merge --shared theirs` |
| any branch | `git pull --rebase` | `decisions merge --shared ours`, at each stop |

After a pull, the shared side is what you fetched, and not your unpushed work, even on main.

The shared side's lines stay as they are, and the branch's steps follow with their own dates. A branch's record whose number was taken gets the next free one, and keeps its history. The branch's `Replaces:` lines follow it, even in drafts and accepted texts. Say that main accepted 0002, Postgres, while the branch accepted its own 0002, Redis, and then replaced that with 0003, Valkey. `merge` prints:

    Moved 0002-use-redis.md to 0004-use-redis.md
    Corrected 0003-use-valkey.md
    Accepted 0003 from 2025-04-01: Use Valkey
    Accepted 0004 from 2025-02-01: Use Redis
    Merged.

`merge` never runs git, so then run `decisions check` and `git add -A decisions`, and commit or continue the rebase. Where the two sides disagree, as when both replaced one clause, the shared side wins. `check` reports the branch's steps that didn't count, until you redo them or run `dismiss N`.

## What is proved
The compiler proves these rules for one register as it grows. In a merge, that's the shared side's. A record that was accepted on the branch can end up with a new number, or as a proposal, a draft or discarded.

**Numbers**
- A registered number stays with its file, and the next number is above every number in the register and the folder. That `new` and `renumber` use that number is only tested.
- Without `--allow-gap`, no command but `merge` registers a number more than 100 above the highest before it. That nearer numbers are allowed, and which file a refusal names, is only tested.
- `renumber` registers nothing unless another record, file or discarded draft has the old number, and the new one is higher.

**Decisions**
- A step on one record leaves every other record alone. An accepted, rejected or discarded record never changes, and nothing but an acceptance changes what's in force.
- `propose` registers the text of the record's own file, with its SHA-256 digest. The proposal replaces just the clauses that its `Replaces:` lines stand for, and their successor is the record or one of its clauses. Finding those lines, and each clause's words and topic, is only tested.
- `accept` is allowed just when the file's digest is the proposal's, the date isn't after today, each target was accepted by that date and hasn't been replaced, and no other file has its number or a target's. `propose` refuses those duplicates too, and `reject` refuses one of its own number.
- Every replaced clause has exactly one immediate successor, in an accepted record, and it hands over on the day of that acceptance.
- The clauses found for a date are just those accepted by then and not replaced by then.
- `discard` is allowed just when the record is a draft and no other file has its number. It deletes only the file that the saved register names for that draft. Joining that name to the folder's path, and sparing a folder that has it, is only tested.

**The saved register**
- Each run finds just the records that the lines mean, by a separate statement of the rules in src/meaning.stet, and an unreadable line stops it. Reading one line's JSON is only tested.
- A change that succeeds has been written, and replays to the records that the command ended with. This doesn't cover `merge`, and it rests on reading each line back, as described below.
- Once a step has counted, no later line can give its number to another file, change its decision, discard a record that it proposed, or give a clause another successor.
- In a merge by hand, an acceptance only counts for the text and the targets that it reviewed, and a proposal only if each target has the accepted text that it saw. Texts are compared by digest, and lines that early builds saved aren't covered.
- Apart from `merge` and that deletion by `discard`, the program only creates files, renames them to free names, syncs them, and adds to the end of the register. The commands that only read never write.

**`merge`**
- The register that it saves begins with the shared side's lines, and keeps their numbers, decisions and successors. The branch can still change or close their drafts and open proposals. Finding each side's lines in a conflict is only tested.
- It lists just the records that end up accepted or rejected and weren't so on the shared side, and it saves the register only once it has printed its report. The list's order and wording are only tested.
- It changes no record's file until the whole merge has been worked out without a refusal, and it saves the register after the files. Which files it changes is only tested.
- The numbers that it picks rise one at a time, and the first is 1 to 100 above the highest on either side. Finding that highest number, and which records move, is only tested.

**`check`**
- It finds every accepted record whose file is missing or has another text, apart from carriage returns and leading byte-order marks, and every record file that doesn't own its number. Loading the files is only tested.
- What it reports as edited, missing or a duplicate really is, and it passes just when it finds nothing but notes.

### Checked on every run
- Each new line is read back before it takes effect, and a difference would stop the command with nothing saved. `merge` instead replays the whole new register first.
- `merge` lets an acceptance count only with the clauses, date and targets that it had on its branch. Where git has settled part of the register by itself, only the digests and targets in the acceptance's own line are compared.
- Each line has a checksum, which catches a stray edit but not a forgery. A saved proposal isn't checked against its text again.

### Only tested
Everything else is only tested. That includes reading the command line, Markdown, the folder and the date, naming files, surviving crashes, locking, and all that's printed. It also includes most of `new`, `add`, `renumber`, `restore` and `dismiss`, and that a discarded draft is shown as no record. For `merge`, it includes that the branch's steps are kept and none is taken twice, that just the moved targets are corrected, and that an acceptance either still counts or is reported.

The tests compare the commands with two separate models, try generated Markdown, cut the power during commands, run several at once, and merge, rebase and squash random branches with real git. `stet prove` checks the proofs, and `stet test --scripts` runs the tests.

On 10,000 records, a command takes about half a second. A large `merge` is the exception, since moving 5,000 records takes about three seconds.

## Rarer merges
**If `merge` is cut short,** run it again, and leave its file merge.pending alone until then.

**Conflicts in the records' own files** are yours to resolve. Where the sides differ only by a number that an earlier `merge` corrected, keep the shared side's.

**If one side discarded a draft that the other proposed or decided,** the shared side wins. If the record stands and git deleted its file, run `restore N`. If the discard stands, start a new record, whose text you may have to find in git's history, and run `dismiss N`. `check` reports a discarded draft's file that git has left, for you to delete or renumber.

**To merge by hand,** keep the lines of both sides, with the shared branch's first, and run `check`. Earlier lines win, and nothing moves. A record whose number was taken needs `renumber`, which makes it a draft, and you have to correct the `Replaces:` lines that name it.

**To back out of a merge,** run `git add -A decisions`, so that git knows of the moved files. Then run `git merge --abort`, or the same for `rebase`, `cherry-pick` or `revert`.

## Known limits
`check` passes after most of these. So before you accept a record, read `show N` and the targets that `propose` lists, each of which ends with its record's title. Before you commit a merge, read what `merge` prints, and `git diff`.

### In a record
- Other wordings of a target pass as prose, and the old clause then stays in force. That's so for "This supersedes 1", "Replaces 1 and 2" and "Supersedes ADR-0001", for a line that begins with an icon such as ℹ️, `:warning:` or `[!NOTE]`, and for the second line of a list of targets.
- `<pre>` is only taken as code in lower case, at the start of a line. Otherwise a `#` line inside it ends the clause, and a `Replaces:` line counts.
- If a span of code wraps onto a second line, a comment that begins later in that line can go unnoticed. A `Replaces:` line inside the comment then counts.
- If a clause has another nested in it, text under a later subheading is in neither.
- An underlined heading isn't a title, so a `# Context` below it becomes one.
- A topic keeps its quotes, markup and comment, so `--topic storage` leaves out `Topic: "storage"`.
- `in-force` prints the direction marks of right-to-left text as �.

### In a merge
- Prose and links aren't corrected when a record moves, so "see 0002" then points to another record. Nor is a `Replaces:` line that can't be read, such as `Replaces: 2 (Redis)`.
- A draft's target can keep its old number too. That happens if both sides have the draft and the branch hasn't proposed that text, as in a rebase when a later commit wrote the target. It can also happen if git doesn't stop at the commit that wrote it.
- If both sides took the same step on one day, their lines are identical, and git may join a rebase's next commit with no conflict, so that nothing moves. It may also hide a text that the branch's own merge of main corrected. That can leave a draft's target wrong, or cost an acceptance, which `check` reports.
- Two branches' records with the same number and title have one file name, and so become one record. The branch's text can take the place of the other's open proposal, or its discard can remove the other's draft, and git may show no conflict. If two decisions were meant, keep the text that `show N` prints in the file, give the other its own record with `new`, and run `dismiss N` if `check` asks for that.
- A branch's rejection closes a record even if the shared side has proposed a new text since. A text that the branch proposed and accepted also wins over the shared side's newer proposal.
- If you cherry-pick a later commit, or skip or revert one, git can still put the omitted commit's lines in the conflict, and `merge` keeps them. If it lists a decision that you didn't want, back out, start again, and delete those lines from the conflict before you run `merge`. After a `git revert`, run `list` too, since `merge` doesn't list a step that stays on the shared side.
- Drafts are much alike, so git may take a discard and a new draft for a rename. It can then put one draft's words into the other, and `merge` can change a right target to a wrong one.
- Git's rerere repeats an earlier resolution of the register, but moves and corrects no file, so turn it off.
- Rebasing a commit that was merged already can leave a record's file under both its names. Delete the old one, though `check` advises `renumber`.

### In the register
If whole lines are deleted, even just the last, that can undo an acceptance or free a number unnoticed. Only version control guards against it.
