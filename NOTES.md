# Notes

## Open questions about the spec
SPEC.md is a brief, so these were decided without the owner.

- **May an acceptance be dated in the past?** Yes, so that old decisions can be brought in. That changes what is shown for the days since then. It can't be dated in the future, or before a record that it replaces.
- **What does replacing a whole record mean, if part of it is replaced already?** It replaces the clauses that are still in force when it's proposed.
- **Who keeps a number, or a clause, that two branches both took?** The one whose lines come first in the merged register. The other is reported, and has to be proposed and accepted again.
- **Is a rejection final?** Yes. To try again, make a new record.

## Rules that must always hold
1. A number that was given to one record is never given to another.
2. A proposal changes nothing that's in force until it's accepted.
3. A proposal can't be accepted if a clause that it replaces was replaced meanwhile. It goes back for review.
4. Every replaced clause leads to exactly one immediate successor.
5. What was accepted stays as it was accepted, and an edit to its file is reported.
6. The clauses shown for a date are just those accepted by then and not replaced by then.
7. A crash, or two people running the command at once, loses nothing that was saved.
