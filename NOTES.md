# Notes

## Open questions about the spec
None.

## Rules that must always hold
1. A number that was given to one record is never given to another, even if the first was discarded. If two branches gave out one number, the shared branch's record keeps it.
2. A proposal changes nothing that's in force until it's accepted.
3. A proposal can't be accepted if a clause that it replaces was replaced meanwhile. It goes back for review.
4. Every replaced clause leads to exactly one immediate successor.
5. What was accepted stays as it was accepted, and an edit to its file is reported. The only exception is the number of a moved target, which `merge` corrects in the branch's texts.
6. The clauses shown for a date are just those accepted by then and not replaced by then.
7. An acceptance puts in force just the text that was reviewed, and replaces just the clauses that were, even after a merge.
8. A crash, or two people running the command at once, loses nothing that was saved.
9. Every register that an older build opens still opens, with the same clauses in force on every date. Older builds needn't read a newer one's.
10. A line that seems to name a target, in one of the ways listed below, never gets into a new proposal as mere prose.
11. Without `--allow-gap`, no command registers a number more than 100 above the highest before it. For `merge`, that's the highest on either side.
12. `merge` never changes a number, a decision or a successor that the shared side had.
13. An acceptance that counted on the branch still counts after `merge`, and puts in force the same clauses, from the same date, and replaces the same clauses as it did there. Otherwise it doesn't count, and `check` says so.
14. `merge` takes no step twice, and running it again finishes a run that was cut short, with the same result.
15. `discard` deletes no file but that draft's own.
16. A record that has been proposed, accepted or rejected is never discarded, and discarding changes nothing that's in force.
17. `merge` never accepts or rejects a record without saying so, even in a run that's cut short.

## Other rules that a user would notice
### Files and numbers
- A record's file is NUMBER.md or NUMBER-anything.md, directly in the folder. Other files are ignored, as are number 0 and unregistered names that begin like a date, such as 2026-03-01-notes.md or 2026-3-1_notes.md. A folder is ignored too, but a command that needs its name for a file stops with exit code 2.
- A record is known by its file's name, so renaming it by hand is reported as a missing file and a duplicate number.
- `new` names the file for its title, in ASCII. If that loses more than case, accents and punctuation, the name ends with a digest of the title, as in 0007-use-c-529aeaee.md for "Use C++".
- `new` skips the number of a file that isn't registered. So a file that's exactly 100 ahead can be added, and stops `new` and `renumber` until it is. Gaps that are in the register already, or that a merge brings, are fine.
- `add` goes in rising order, counts the files that it has just taken, and adds none if one is too far ahead. It names the lowest such file, `new`, `renumber` and `merge` name the highest, and `check` lists them all. Files that share a number are reported as duplicates, and even `add --allow-gap` passes over them.
- A discarded draft is left out of `list`, and every command but `dismiss` refuses its number as one that has no record. The number still counts as registered, and any file that has it is reported, and can be renumbered.

### A record's text
- A proposal needs a title and at least one clause, each with some text and its own label. Labels are ASCII letters, digits, - and _. Case doesn't matter in labels and topics, and the default topic is "general".
- The title is the first heading with a single `#`, apart from a `Clause:` heading. Front matter, between two `---` lines at the very top, has no headings, though its `Topic:` and `Replaces:` lines count. A comment in it that looks like a field, such as `# Clause: x`, is refused as markup.
- A clause ends at the next clause, or the next heading of its own level or above. Under any heading but the title, `Topic:` is refused after text, which includes code and a clause's subheadings, but not comments or `Replaces:` lines.
- An underlined heading is refused in a clause, and begins a section elsewhere. If a `# Clause:` heading follows one before any title does, the record has no title, whatever headings come later.
- Code blocks and `<pre>` are only text, but an indented field is refused in a list or directly below text. Fenced code in a list has to be indented with its item, and code in a block quote is read as ordinary lines.
- An HTML comment that begins a line is left out, and nothing may follow it on that line. One that begins in mid-line is kept as text, and has to end on that line.
- A `Replaces:`, `Topic:` or `Clause:` line in a list, bold type or other markup, or indented under a list item however little, is refused, whatever follows the colon. So is any other heading that begins with the word Clause, apart from the title.
- Outside the title, code and comments, a line seems to name a target if its first word, markup aside, is Replaces, Supersedes or Supercedes, in any case, and is followed by a colon, by a link whose text begins with a digit, or by nothing but record or clause numbers and punctuation. That includes a bare `**Supersedes**`, but not a plain "replaces.", which may end a wrapped sentence. Proposals and acceptances that are saved already stand.

### Deciding and checking
- Replacing a whole record takes those of its clauses that are still in force when it's proposed. Naming one clause twice is refused, even through its whole record.
- A clause is in force on the day of its acceptance, and not on the day of its successor's. It doesn't come back when its successor is replaced. Backdating an acceptance changes what's shown for the days since, and today is the local date.
- The whole of an accepted file is protected, and not just its clauses. What's printed as in force is the accepted text, even if the file has been edited or deleted. `restore` won't overwrite an earlier FILE.edited.
- A proposal that's sent back or edited is only noted, and doesn't fail `check`. A rejected record's file may be edited or deleted.

### Merging
- Other commands refuse a conflict, and give git's label for each side. Ours is the upper one. `merge` ignores the base's lines in a diff3 conflict, even damaged ones.
- A branch's record moves only if the shared side has its number for another file. In rising order, each gets the next number above all those on either side and in the folder, and `show` gives its former one. A discarded draft moves too, and uses up a number, but `merge` only says so if it has a file.
- Later steps follow a moved record, at a rebase's next stop or from a branch that was cut from the merged one. So a branch's record under the name that the shared side moved it from is that same record, even if it was made apart. So is one that the shared side merged by hand and renumbered.
- If a name came from the branch's own merge, which a rebase drops, its record is found by what follows the number. `merge` needs just one moved record to match, while `check` takes the newest record that does.
- `merge` corrects a moved target's number in each text that the branch proposed, and in a file that has such a text or whose record it brings in. It changes no other byte, and no text that the shared side accepted.
- If git leaves a moved record's file under both names, as after a squash, `merge` removes one only if the other file or the register has its text. Otherwise the old one is reported as a duplicate.
- `merge` doesn't revive a step that didn't count on the branch itself, even if what it lost to is gone. But a duplicate of a shared number whose file is still there does move, and the branch's new steps are then all tried. So are they where git has settled some of the branch's lines by itself.
- A branch's proposal doesn't count if its target was accepted with another text, and its acceptance doesn't if the record is now proposed with another text or other targets.
- A step that didn't count, even one that git joined without a conflict, fails `check` under its record's present name until a later step on that record does count or its file is renumbered. A branch's `dismiss` doesn't count if the merge cost that record another step. A record whose only proposal didn't count is a draft, and can be discarded.
- For a discarded draft, only `dismiss` ends such a report. If both sides discarded the draft, on different days, the later line is reported.

### After a run that was cut short
- If the output can't be written, the exit code is 101, though the change has been saved. But if `merge` can't write its report, it exits with 2 and leaves the conflict.
- `discard` deletes the file before it saves the register, so the draft may be reported as missing until it's run again.
- If the file that `renumber` names is gone, another record or file has its number, and an unregistered file has the same name with a higher one, `renumber` registers that file. Likewise, if a moving record's file is gone, `merge` takes an unregistered file that has just the name that it would get.
