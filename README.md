# decisions

Keeps a team's numbered decisions, tracks which clauses later ones replace, and shows what was in force on any date.

Build it with `stet build`, and put tmp/main on your PATH as `decisions`.

    decisions new "Use MySQL" --topic storage \
      --clause "engine=Orders are kept in MySQL." --clause "backups=Dump it every night."
    decisions propose 1
    decisions accept 1 --on 2024-03-01

    decisions new "Use Postgres" --topic storage --replaces 1.engine \
      --clause "engine=Orders are kept in Postgres."
    decisions propose 2
    decisions accept 2 --on 2025-06-01

    decisions in-force --on 2025-12-31

The last command prints:

    In force on 2025-12-31

    storage
      0001.backups (since 2024-03-01)
        Dump it every night.
      0002.engine (since 2025-06-01)
        Orders are kept in Postgres.

## Commands
Records are Markdown files in ./decisions, or in the folder that `--dir` names. The register is register.jsonl, beside them. Commit both.

| Command | What it does |
|-|-|
| `new TITLE` | Writes a draft with the next number, for you to edit |
| `propose N` | Puts the file's text up for review, and lists each target with its record's title. Run it again after an edit |
| `accept N [--on DATE]` | Puts a proposal in force, from today or an earlier day |
| `reject N [--reason TEXT]` | Closes a draft or a proposal for good |
| `discard N` | Deletes a draft that was made by mistake, and its file. The number isn't used again |
| `in-force [--on DATE] [--topic TOPIC]` | Prints the clauses in force, by topic. With no command, it does this for today |
| `list`, `show N` | Print every record's status, or one record's clauses and history |
| `trace N.LABEL` | Follows a clause through its successors |
| `check` | Lists edits to accepted text, missing files, duplicate numbers and unregistered files |
| `add [--allow-gap]` | Registers files that were written by hand, as drafts |
| `renumber FILE` | Gives the next number to a file that has a duplicate one |
| `restore N` | Writes the registered text back, and keeps the edit as FILE.edited |
| `merge --shared ours\|theirs` | Resolves git's conflict in the register, and keeps the branch's decisions |
| `dismiss N` | Stops reporting a step that didn't count after a merge |

Every command compares the folder with the register, and warns on standard error. A warning alone fails no command but `check`, so run that in CI. The exit code is 1 for a refusal or a failed check, and 2 for a wrong command line, a damaged register or a file that can't be read or written. It's 101 if the output can't be written, though the change has then been saved. But if `merge` can't write what it's doing, it exits with 2 and leaves the conflict.

Only a draft can be discarded, and not while another file has its number. To close a proposal, use `reject`. Afterwards `list` leaves the draft out, and its number is refused as one that has no record. If a file turns up with that number, even the draft's own, `check` reports it, and `renumber` makes a new draft of it.

Numbers are never given back, so `new`, `renumber`, `merge` and `add` refuse to register one that's more than 100 above the highest registered. They name the file that causes the jump, such as a stray 2026-roadmap.md. Move it away or, if it really is a record, run `add --allow-gap`. `add` goes in rising order and counts the files that it has just taken, and if one is too far ahead it adds none. Gaps that are in the register already, or that a merge brings, are fine.

## A record
This could be 0003-move-backups.md:

    # Move backups
    Topic: storage
    Replaces: 2

    ## Context
    Any text.

    ## Clause: engine
    Orders are kept in managed Postgres.

    ## Clause: snapshots
    Topic: operations
    Replaces: 1.backups
    Take a snapshot every hour.

The title is the first heading with a single `#`, apart from a `Clause:` heading. No line of front matter, between two `---` lines at the top, is a heading, though its `Topic:` and `Replaces:` lines count.

`Replaces:` lists whole records and single clauses, with commas between them. Inside a clause, that clause is the successor. Anywhere else, the record as a whole is. A clause has the record's topic unless it gives its own.

Under any heading but the title, `Topic:` has to come before the text, though comments and `Replaces:` lines may be above it. `propose` refuses a later one, which could be a sentence that wrapped. It also refuses a field that's indented under a list item, however little.

That's the only way to name a target. Outside the title, code and comments, `propose` refuses any other line whose first word, markup aside, is Replaces, Supersedes or Supercedes, in any case, if that word stands alone, as in a heading, or is followed by:
- a colon;
- a link whose text begins with a digit, as in `Supersedes [1. Use MySQL](0001-use-mysql.md)`;
- or only record or clause numbers and punctuation, as in `Replaces 1.engine, 2.` or `| Replaces | 1 |`.

**Other wordings go unnoticed.** "This supersedes 1" and "Replaces 1 and 2" are prose, just as "Replaces 3 servers with one." is, so read the targets that `propose` lists before you accept. Proposals and acceptances that are saved already stand.

## Merging branches
If two branches both added to register.jsonl, git reports a conflict. Leave it there, and run `merge`, naming the side that's the shared branch. Ours is the upper side of the conflict. If main is the shared branch:

| You're on | And ran | So run |
|-|-|-|
| main | `git merge feature` | `decisions merge --shared ours` |
| feature | `git merge main` | `decisions merge --shared theirs` |
| feature | `git rebase main` | `decisions merge --shared ours`, at each stop |
| any branch | `git pull` | `decisions merge --shared theirs` |
| any branch | `git pull --rebase` | `decisions merge --shared ours`, at each stop |

After a pull, the shared side is what you fetched, and not your unpushed work, even on main.

Other commands refuse the conflict, and give git's label for each side. `merge` never runs git, so then run `decisions check` and `git add -A decisions`, and commit or continue the rebase. If `merge` is cut short, run it again, and leave its file merge.pending alone until then.

The shared side's lines stay as they are, and the branch's steps follow with their own dates. Say that main accepted 0002, Postgres, and the branch accepted its own 0002, Redis, and then 0003, Valkey, with `Replaces: 0002`:

    Moved 0002-use-redis.md to 0004-use-redis.md
    Corrected 0003-use-valkey.md
    Accepted 0003 from 2025-04-01: Use Valkey
    Accepted 0004 from 2025-02-01: Use Redis
    Merged.

Just before "Merged.", it lists each record that it makes accepted or rejected, and that wasn't so on the shared side. They take effect with "Merged.".

A record whose number was taken gets the next one above all those in use, and keeps its history. `show` gives its former number. The branch's `Replaces:` lines follow it, even in drafts and accepted texts, and `check` doesn't call that an edit. **Prose and links aren't corrected,** so "see 0002" now points to another record.

**Sometimes nothing can tell which record a draft meant,** and its target keeps the old number. That's so if both sides have the draft and the branch hasn't proposed that text, as in a rebase when a later commit wrote the target. It can also happen when git doesn't stop at the commit that wrote the target, or when both sides took the same step on one day. So before you accept, read the title at the end of each target that `propose` lists:

    Proposed 0005: Use Valkey
      0005 would replace 0004.cache (Use Redis)

Later steps follow a moved record too, at a rebase's next stop or from a branch that was cut from the merged one, and no step is taken twice. If git joins such steps without a conflict, `check` reports those that don't count. Conflicts in the records' own files are yours to resolve. Where the two sides differ only by a number that an earlier `merge` corrected, keep the shared side's.

Otherwise the shared side wins, and `check` reports the steps that didn't count:
- A record whose target clause was taken is sent back for review.
- A proposal doesn't count if its target was accepted with another text, and an acceptance doesn't if the record is now proposed with another text or other targets.
- A discard doesn't count if the shared side proposed or decided that record. If git deleted the file of a proposed or accepted one, run `restore N`.
- Nothing counts for a draft that the shared side discarded. Start a new record if it's needed, and run `dismiss N`.

`merge` doesn't delete a discarded draft's file that git has left. `check` reports it, for you to delete or renumber.

**Leaving out a commit may not leave out its steps.** If you cherry-pick a later commit, or skip or revert one, git can still put that commit's lines in the conflict, and `merge` keeps them. So read the "Accepted" and "Rejected" lines before you commit. After a `git revert`, run `list` too, since a step that stays on the shared side isn't listed. To back out:
1. Run `git add -A decisions`, so that git knows of the moved files, and then `git cherry-pick --abort`, or the same for `rebase`, `merge` or `revert`.
2. Start again, and delete the unwanted lines from the conflict in register.jsonl before you run `merge`.

To merge by hand, keep the lines of both sides, **with the shared branch's first**, and run `decisions check`. Earlier lines win, as above, but nothing moves. A record whose number was taken needs `renumber`, and is then a draft, and you have to correct the `Replaces:` lines that name it.

**The same number and title on two branches make one record,** since they make one file name. Git reports a conflict in that file if the texts differ, but `check` sees no duplicate, and the later branch's proposal takes the place of an open one. If two decisions were meant:
1. Merge the register as above, and run `show N` to see which text it holds. Keep that one in the file, or either if it's still a draft.
2. Give the other text a record of its own with `new`, and propose it there.
3. If `check` reports steps that didn't count for N, run `dismiss N`.

## Known limits
`check` passes after most of these. REVIEWS.md has examples.

**In a record.** Read the targets that `propose` lists, and `show N`, before you accept.
- `<pre>` is only code in lower case, at the start of a line. Otherwise a `#` line inside it ends the clause, and a `Replaces:` line counts.
- A comment that begins in mid-line, just after a wrapped span of code, can go unnoticed. A `Replaces:` line inside it then counts.
- A target passes as prose after some icons, such as ℹ️, `:warning:` or `[!NOTE]`. So do `Supersedes ADR-0001`, and a list of targets that goes on in the next line.
- Text under a heading that follows a nested clause is in no clause.
- An underlined heading isn't a title, so a `# Context` below it becomes one.
- A topic keeps its quotes, markup and comment, so `--topic storage` leaves out `"storage"`.
- `in-force` prints a direction mark as �.

**In a merge.** Read `git diff` before you commit.
- If both sides took the same step on one day, git may join a rebase's next commit with no conflict, and then nothing moves. It may also hide a text that the branch's own merge of main corrected. Either can cost an acceptance, which `check` reports.
- Two branches' records with one number and title are one record, and git may show no conflict. One's text can then take the other's place, or its discard remove the other's draft.
- A branch's rejection closes a record even if the shared side has proposed a new text since. A text that the branch proposed and accepted also wins over the shared side's newer proposal.
- Drafts are much alike, so git may take a discard and a new draft for a rename. It can then put one draft's words into the other, and `merge` can change a right target to a wrong one.
- A `Replaces:` line that can't be read, such as `Replaces: 2 (Redis)`, isn't corrected.
- Git's rerere resolves the register, but moves and corrects no file, so turn it off.
- Rebasing a commit that was merged already can leave a record's file under both names. Delete the old one, though `check` advises `renumber`.

**In the register.** If its last line is lost, that step is undone unnoticed, even an acceptance.

## How far it's checked
### Proved
These rules follow one register as it grows. In a merge, that's the shared side's. The branch's records can get new numbers or lose steps, so one that was accepted there can end up as a proposal, as a draft or discarded. What the branch keeps is only tested, except where a rule below speaks of it.

**The register's rules** (src/register.stet, src/workspace.stet, src/changes.stet, src/main.stet)
- A registered number stays with its file, and the next number is above every number in the register and the folder. That `new` and `renumber` use that number is only tested.
- Without `--allow-gap`, no command but `merge`, which is covered below, registers a number more than 100 above the highest before it. That nearer numbers are allowed, and which file a refusal or `check` names, is only tested.
- `renumber` registers nothing unless another record or file has the old number, or a discarded draft had it, and the new number is higher.
- Creating, proposing, accepting, rejecting or discarding a record leaves every other record alone.
- An accepted, rejected or discarded record never changes, and nothing but an acceptance changes what's in force.
- The register accepts a proposal just when the acceptance has that text's digest and names no other targets, and each target was accepted by that date and hasn't been replaced.
- Every replaced clause has exactly one immediate successor, in an accepted record, and it hands over on the day of that acceptance.
- The clauses found for a date are just those accepted by then and not replaced by then. Grouping and printing them is only tested.

**Proposing and deciding** (src/proposals.stet, src/changes.stet)
- `propose` registers the text of the record's own file, with the SHA-256 digest of that text. Finding each clause's words and topic in it is only tested, so read `show N` before you accept.
- The proposal replaces just the clauses that its `Replaces:` lines stand for. Each one's successor is the new record or one of its clauses. Finding those lines, and the clause that each is in, is only tested.
- `accept` is allowed just when the register's rule above holds for the file as it now reads, the date isn't after today, and no other file has its number or a target's. `propose` and `reject` refuse a duplicate number too.
- `discard` is allowed just when the record is a draft and no other file has its number. The only file that it deletes is the one that the saved register names for that draft. Joining that name to the folder's path, and sparing a folder that has it, is only tested.

**From one run to the next** (src/journal.stet, src/storage.stet)
- Each run replays the register's lines. That gives just the records that the lines mean, by a separate statement of the rules in src/meaning.stet, and an unreadable line stops the run. Reading one line's JSON is only tested.
- What a command other than `merge` writes to the register replays to the records that it ended with, and a change that succeeds has been written. This rests on the read-back check below.
- Once a step has counted, no line added after it, by a command or a merge, can give its number to another file, change its decision, discard a record that it proposed, or give a clause another successor.
- In a merge by hand, the later branch's acceptance only counts for the text and the targets that it reviewed, and its proposal only if each target has the accepted text that it saw. Texts are compared by digest, and lines that early builds saved aren't covered. A rejection has no such rule: it closes the record even if the other side has since proposed a new text.
- Apart from `merge` and that one deletion by `discard`, the program only creates files, renames them to free names, syncs them, and adds to the end of the register. The commands that only read never write.

**The `merge` command** (src/merge.stet, src/moves.stet, src/storage.stet)
- The register that it saves begins with the shared side's lines, and keeps every number, decision and successor that they gave. That doesn't cover their drafts and open proposals, which the branch's steps can change or close. Finding each side's lines in a conflict is only tested.
- The records that it lists as accepted or rejected are just those that end up so, and weren't on the shared side. It saves the register only once it has printed its report. The list's order, and its wording in that report, are only tested.
- It changes no record's file until the whole merge has been worked out without a refusal, and it saves the register after the files. Which files it renames, rewrites or deletes is only tested.
- The numbers that it picks for moved records rise one at a time, and the first is 1 to 100 above the highest on either side. Finding that highest number, and which records move, is only tested.

**The comparison with the folder** (src/findings.stet)
- It finds every accepted record whose file is missing or has another text, and every record file that doesn't own its number. Normalizing a text leaves out only carriage returns and leading byte-order marks. Loading the files to compare is only tested.
- What it reports as edited, missing or a duplicate really is, and `check` passes just when nothing but notes was found.

### Checked at run time
- Each new line of the register is read back before it takes effect. If it differed, the command would stop with nothing saved. `merge` instead replays the whole new register before it writes anything.
- `merge` compares each acceptance's clauses, date and targets with those that it had on its branch, and lets it count only if they match. Where git has settled part of the register by itself, the branch can't be replayed, and the acceptance is matched by the digests and targets in its own line.
- Each line has a checksum, which catches a stray edit but not a forgery. A saved proposal isn't checked against its text again. Whole lines that were deleted may go unnoticed, so leave that to version control.

### Only tested
Reading the command line, Markdown, the folder and the local date, and passing those to the commands; noticing a line that seems to name a target; naming files; `new`, `add`, `renumber`, `restore` and `dismiss`, beyond the rules above; that `list`, `show` and `restore` treat a discarded draft as no record; that `merge` keeps the branch's steps, takes none twice, corrects just the moved targets and finishes a run that was cut short; noticing the steps that a merge cost, and so that an acceptance either still counts or is reported; the notes on proposals; crashes and locking; and all that's printed.

The tests compare the commands with two separate models. One walks at random through topics, targets inside clauses, edits, deleted, hand-written and stray files, discards, renumbering and merges. The Markdown reader is tried on generated markup, code and comments. Other tests cut the power during `new`, `add`, `accept`, `discard`, `renumber`, `restore` and `merge`, run commands at the same time, and merge, rebase and squash random branches with real git. Where nothing opposes a rebased branch, they check that it keeps all its decisions and targets. On 10,000 records, a command takes about half a second.
