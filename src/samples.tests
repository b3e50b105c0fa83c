// The records that several files' tests start from.
import ./branches { Commit }
import ./commands { given }

// Record 1 is accepted, and 2 and 3 are rival proposals for its clause "engine".
pub fn given_rivals() {
  given([
    "new MySQL --topic storage --clause 'engine=Use MySQL.' --clause 'backups=Dump it nightly.'",
    "propose 1",
    "accept 1 --on 2020-01-10",
    "new Postgres --topic storage --replaces 1.engine --clause 'engine=Use Postgres.'",
    "new SQLite --topic storage --replaces 1 --clause 'engine=Use SQLite.'",
    "propose 2",
    "propose 3",
  ])
}

pub fn decide(number: Int, arguments: Str, on: Str) -> List<Text> {
  ["new {arguments}", "propose {number}", "accept {number} --on {on}"]
}

pub fn mysql() -> Commit {
  Commit {}.after(
    decide(
      1,
      "'Use MySQL' --topic storage --clause engine=MySQL. --clause backups=Nightly.",
      "2024-03-01",
    )
  )
}

// Has 2 and 3 as rival proposals for 1.engine, and 4 as a draft.
pub fn rivals() -> Commit {
  mysql().after([
    "new Postgres --replaces 1.engine --clause engine=Postgres.",
    "new SQLite --replaces 1.engine --clause engine=SQLite.",
    "new Logs --clause logs=Keep.",
    "propose 2",
    "propose 3",
  ])
}

pub fn postgres(base: Commit) -> Commit {
  base.after(
    decide(
      2,
      "'Use Postgres' --topic storage --replaces 1.engine --clause engine=Postgres.",
      "2025-01-01",
    )
  )
}

pub fn redis(base: Commit) -> Commit {
  base.after(decide(2, "'Use Redis' --topic cache --clause cache=Redis.", "2025-02-01"))
}

// What `history` gives for Redis, wherever it has moved.
pub const redis_history: List<Text> = ["created", "proposed", "accepted from 2025-02-01"]

pub fn valkey(base: Commit) -> Commit {
  base.after(
    decide(3, "'Use Valkey' --topic cache --replaces 2 --clause cache=Valkey.", "2025-04-01")
  )
}
