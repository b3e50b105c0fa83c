# Reviews
Bugs 3, 5, 7, 8 and 10 and questions 8, 10 and 12 have since been dealt with. README.md gives the others that could mislead as known limits.

## 2027-01-07, after `discard` was added
I read the code, and ran the built program with git 2.39 on:
- merges, rebases, squashes, cherry-picks and reverts, by hand and in 5,000 random histories of three branches;
- Markdown that resembles fields, headings and code, and odd topics, dates and file names;
- links, CRLF checkouts, one folder inside another, a register that was cut short or forged, and 60 runs at once;
- 10,000 records with 15,000 clashing lines, and a record of 50,000 clauses.

I saw no panic, no command took 3 seconds, and `discard` never deleted another file. No merge changed a decision of the shared side's.

### Bugs, worst first
**1. A rebase leaves a new draft's target pointing at the wrong record, if both sides took the same step that day.** Start with 0001 proposed, and make these commits on one day:

    feature:  new "Use Redis" --clause cache=Redis; propose 2; accept 2; accept 1
    feature:  new "Use Valkey" --clause cache=Valkey --replaces 2
    main:     new "Use Postgres" --clause db=Postgres; propose 2; accept 2; accept 1

On feature, run `git rebase main`, and `merge --shared ours` at both stops.
- Right: Redis moves to 0003, so Valkey says `Replaces: 0003`. README.md says that the branch's `Replaces:` lines follow a moved record "even in drafts", and they do if main leaves out its `accept 1`.
- Seen: 0004-use-valkey.md still says `Replaces: 0002`, and `check` passes. `propose 4` lists 0002.db, and `accept 4` retires Postgres for good, while Redis stays in force.

**2. So does a rebase where the target was written in a later commit than the draft.** Start with 0001 accepted:

    feature:  new "Use Redis" --clause cache=Redis; propose 2; accept 2; new "Use Valkey" --clause cache=Valkey
    feature:  (add the line "Replaces: 2" to 0003-use-valkey.md); new Other
    main:     new "Use Postgres" --clause db=Postgres; propose 2; accept 2

Rebase as above.
- Right: the line follows Redis, as it does after `git merge main`, or else there's a warning. README.md excepts only "a draft that both sides have", and main never had this one.
- Seen: Redis is 0004, the line still says `Replaces: 2`, and `check` passes. `propose 3` says "0003 would replace 0002.db", which is Postgres. It's the same without `new Other`, when git doesn't stop at that commit.

**3. A line inside a list item is taken as a field, and drops out of the clause.** With 0001 accepted, propose and accept:

    # Two

    ## Turned down
    - Use Mongo
      Replaces: 1

    ## Clause: events
    Publish these:
    - Orders
      topic: orders.v1

- Right: `propose` refuses it. NOTES.md says that "an indented field is refused in a list", and it is with four spaces.
- Seen: 0001 is retired. The clause is in force under the topic "orders.v1", and its text ends at "- Orders". `propose` lists the target, but says nothing of the topic or the lost line.

**4. A `<pre>` that doesn't begin its line, or is in capitals, isn't treated as text.** Propose and accept:

    # Two
    ## Clause: x
    Keep backups.
    <details><pre>
    # the config
    days=7
    </pre></details>

    Never delete one by hand.

- Right: the whole clause is in force, or `propose` refuses it. NOTES.md says that `<pre>` is only text, and a Markdown reader sees no heading there.
- Seen: the clause in force ends at `<details><pre>`, without "Never delete one by hand.", and nothing warns. Likewise, a line `Replaces: 1` inside `<PRE>` or `- <pre>` retires 0001.

**5. `merge` puts in force an acceptance from a commit that was skipped or not picked.** Start with 0001 accepted, and 0002 proposed to replace it:

    feature:  accept 2
    feature:  new Logging
    main:     new Other

On feature, run `git rebase main`, `git rebase --skip`, and then `merge --shared ours`. Or on main, run `git cherry-pick feature` and `merge --shared ours`.
- Right: 0002 stays a proposal, since the commit that accepts it was left out, or else `merge` says what it's bringing in. Git does put that line on the branch's side of the conflict, but a diff3 conflict shows that it's the base's too.
- Seen: it prints only "Moved 0003-logging.md to 0004-logging.md" and "Merged.", and `check` passes. 0002 is accepted and 0001 is retired, in either style of conflict. An acceptance that main undid with `git revert` comes back in the same way, when a branch that was cut before the revert is merged.

**6. A rebase of a commit that was merged already can leave a record's file under both names.** The last session noticed this, and it still happens. In an empty folder, run test/rebase.py with the arguments `1595 1596`, and PROGRAM set to the built program.
- Right: `merge` removes 0004-first20.md, which differs from 0006-first20.md only by a corrected target. README.md says that later steps follow a moved record.
- Seen: both stay, and `check` fails and advises `renumber`, which would make a second record of one decision. No text is lost.

### For the owner to decide
README.md or NOTES.md allows each of these, but I tried them, and they could hurt a user.

1. **Should one team's proposal vanish into another's with the same title?** Branches a and b each make 0002 "Caching". a proposes Redis, and is merged and moved to 0003. b accepts Memcached, and is merged. Git has no conflict in either file, `merge` prints "Moved" and deletes the Redis file, and `check` passes. No command shows the Redis text any more. README.md's advice for equal titles counts on a conflict to alert you.
2. **Should a branch's rejection close a text that it never saw?** The branch rejects a proposal, while main revises it and proposes it again. After `merge` the revision is rejected for good, and `check` passes. An acceptance in the same place is reported, and doesn't count.
3. **Should a branch's discard remove main's own draft of the same title?** The branch runs `new "Use Redis"` and `discard 2`, while main writes its own 0002 "Use Redis". After `merge`, `list` leaves main's draft out, and `check` says "Delete it".
4. **May a record that was accepted on a branch be discarded?** The ticket says that an accepted record never is. If main discarded the draft, the branch's accepted file is deleted by git, and `show` and `restore` refuse its number, so "start a new record" means digging the text out of git. If a merge cost the record its proposal, `discard` deletes it and ends the report of its lost acceptance.
5. **Should `merge` warn of a draft that it can't correct?** If both sides have a draft, and the branch adds `Replaces: 2` for its own 0002, that line means main's 0002 after the merge. Neither `merge` nor `check` says so.
6. **Is it fine that a rebase can cost an acceptance with no conflict?** If the branch's first commit only repeats main's last step on the same day, such as `accept 1`, git joins the next commit by itself. Its record doesn't move, `merge` has "nothing to merge", and `check` reports a duplicate, which has to be renumbered, proposed and accepted again.
7. **Should more wordings of a target be refused?** `Supersedes ADR-0001` passes as prose, as does `1.b` on the line below `Replaces: 1.a`. The old clause then stays in force beside the new one.
8. **Should a wrapped sentence be able to set a topic?** In "Every order goes to a single Kafka", followed by the line "topic: orders, kept for a week.", that line becomes the topic and leaves the clause. `propose` shows neither the clauses nor their topics.
9. **Should a lost last line of the register be noticed?** If it was an acceptance, the record is a proposal again, the clause that it replaced is back in force, and `check` passes.

## 2027-01-07, a second look at the same code
The bugs and questions above are still open, so these are numbered on from them. I ran the built program with git 2.39 on:
- 8,000 random histories that go on after a reported problem by following `check`'s advice. They have steps on different days, edits, records as short as `new` writes them, and branches that are updated from main and later rebased;
- `git pull`, stashes, rerere, and a merge that's given up and done again;
- `merge` killed at each rename and removal, or given an error at each sync, 29,000 times in all, and then run again;
- front matter, underlined titles, nested clauses, emoji, right-to-left text, time zones, and names that aren't UTF-8;
- a register saved by the first finished build, a register of 120 MB, a write that fails, and 20,000 clauses replaced at once.

I saw no panic, and no command on the large inputs took a second. A `merge` that was cut short always finished with the same files, and the old register gave the same clauses. Each bug below leaves `check` passing.

### Bugs, worst first
**7. Rebasing a branch that has merged main can undo its acceptance, and nothing says so.** Start with 0001 as a draft. Each line is a commit:

    feature:  propose 1; new "Use Redis" --clause cache=Redis; propose 2
    main:     new "Use Postgres" --clause db=Postgres; propose 2; accept 2
    feature:  git merge main; merge --shared theirs      (Redis moves to 0003)
    feature:  accept 3
    main:     new "Use Kafka" --clause queue=Kafka; propose 3; accept 3

On feature, run `git rebase main`, and `merge --shared ours` at both stops.
- Right: Redis is 0004 and accepted, as it is after `git merge main`, or without `propose 1`. Failing that, rule 13 in NOTES.md says that `check` reports the acceptance.
- Seen: 0004 is only proposed, and its clause is out of force. `merge` gives no warning, `check` passes, and `show 4` has no acceptance in its history. It's the same in all three styles of conflict.

**8. The same rebase leaves a new draft's target pointing at main's record.** Unlike bug 1, it needs no step that both sides took. In bug 7's history, add `accept 2` to feature's first commit, and in place of `accept 3` run `new "Use Valkey" --clause cache=Valkey --replaces 3`.
- Right: Redis ends up as 0004, so Valkey says `Replaces: 0004`. README.md says that the branch's `Replaces:` lines follow a moved record "even in drafts", and after `git merge main` they do.
- Seen: 0005-use-valkey.md still says `Replaces: 0003`. `propose 5` lists 0003.queue, and `accept 5` retires Kafka for good, while Redis stays in force.

**9. `merge` changes a right target to a wrong one, after a mistyped draft was discarded and started again.** Start with 0001 accepted:

    feature:  new "Use Redis" --clause cache=Redis; propose 2; accept 2
              new "Use Valky" --clause cache=Valkey --replaces 2
    main:     new "Use Postgres" --clause db=Postgres; propose 2; accept 2
    main:     git merge feature; merge --shared ours      (Redis moves to 0004)
    feature:  new "Use Kafka" --clause queue=Kafka; propose 4; accept 4
              discard 3; new "Use Valkey" --clause cache=Valkey --replaces 2

On main, run `git merge feature` and `merge --shared ours` again.
- Right: 0005-use-valkey.md says `Replaces: 0004`, which is Redis. It does say that once git has merged, since git takes it for a rename of the discarded draft.
- Seen: `merge` prints "Corrected 0005-use-valkey.md", and makes it `Replaces: 0006`. `propose 5` lists 0006.queue, and `accept 5` retires Kafka. Without Kafka, the draft is made to replace itself.

**10. A record's title is taken from a line that isn't its title, and a clause can be lost that way.** With a clause 0001.a in force, propose and accept:

    Use Postgres
    ============

    # Clause: engine
    Replaces: 1.a
    Orders are kept in Postgres.

    # Clause: snapshots
    Take one every hour.

- Right: both clauses are in force, or `propose` refuses it. The second heading shows that a clause may be at this level.
- Seen: the record is accepted as "Clause: engine", with only `snapshots`. 0001.a is retired, and the rule that was to replace it is never in force. Likewise, if YAML front matter has the comment `# These are optional metadata elements.`, that's the record's title for good, though `# Use Postgres` follows.

**11. A `Replaces:` line in a comment retires a record, if a span of code was wrapped just before it.** With 0001 accepted, propose and accept:

    # Two
    ## Clause: x
    Run `backup --all
    --verify` every night. <!-- We dropped this:
    Replaces: 1
    -->

- Right: `propose` refuses it, since NOTES.md says that a comment that begins in mid-line "has to end on that line". A Markdown reader hides the line.
- Seen: `propose` lists 0001's clauses as targets, and `accept` retires them.

**12. A target after some icons passes as prose.** With 0001 accepted, propose and accept a record that has the line `> ℹ️ **Replaces:** 1`.
- Right: `propose` refuses it, by rule 10 in NOTES.md, since its first word is Replaces. It does with ⚠️ in place of ℹ️.
- Seen: it's accepted with no target, and both records are in force. `propose` also lets `:warning: **Replaces:** 1` and `> [!NOTE] Supersedes 1` through.

### For the owner to decide
10. **Should `check` advise `discard` for a draft whose file is missing?** It still says "Put it back, or run `decisions reject 1`". That's the outcome that the ticket set out to avoid, and a rejected record can't then be discarded.
11. **Should a branch's older text win over main's newer proposal?** Both have a draft that says "7 days". The branch proposes and accepts it, while main changes it to "30 days" and proposes that. After `merge`, "7 days" is in force, and `check` calls main's text an edit and advises `restore`. README.md's list under "the shared side wins" reads as though that acceptance wouldn't count.
12. **Should README.md say which side to name after `git pull`?** On main, the message says `--shared ours` "if HEAD is the shared branch", and it seems to be. But there ours is the unpushed work. In my try, the published 0002 moved to 0003, and lost its acceptance to the local record.
13. **Should README.md warn that git can put one draft's words into another?** Drafts from `new` are nearly alike, so git takes `discard 2; new Logging` for a rename. If main has meanwhile written "Cache in Redis." in 0002, that becomes Logging's rule, with no conflict, and `check` passes. test/rebase.py pads its records so that this can't happen.
14. **Should `merge` warn of a `Replaces:` line that it can't read?** In a draft of the branch, `Replaces: 0002 (Redis)` isn't corrected when Redis moves. `propose` later objects only to its form, and once "(Redis)" is deleted it names main's record.
15. **Should README.md warn against git's rerere?** If a merge is undone and done again, rerere resolves the register but no file, and `merge` has "nothing to merge". `check` reports a missing file and a duplicate, but not the draft whose target now means main's record.
16. **Should text that follows a nested clause be dropped?** Under `## Clause: x`, write `### Clause: y` and then `### Exceptions`. The exceptions are inside x's section, but they're in no clause, and `propose` doesn't say so.
17. **Should a topic keep its quotes, markup and comment?** `topic: "storage"` in front matter, `Topic: **storage**` and `Topic: storage <!-- or ops -->` each make a topic of their own. So `in-force --topic storage` leaves those clauses out.
18. **Should direction marks be printed as �?** U+200E and U+200F are common in Hebrew and Arabic. `in-force` prints each as �, even into a pipe, though `list` just leaves them out. Neither README.md nor NOTES.md says so.
