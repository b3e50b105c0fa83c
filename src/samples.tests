// The records that several files' tests start from.
import ./commands { given }

// Record 1 is accepted, and 2 and 3 are rival proposals for its clause "engine".
pub fn given_rivals() {
  given([
    "new MySQL --topic storage --clause 'engine=Use MySQL.' --clause 'backups=Dump it nightly.'",
    "propose 1",
    "accept 1 --on 2020-01-10",
    "new Postgres --topic storage --replaces 1.engine --clause 'engine=Use Postgres.'",
    "new SQLite --topic storage --replaces 1 --clause 'engine=Use SQLite.'",
    "propose 2",
    "propose 3",
  ])
}
