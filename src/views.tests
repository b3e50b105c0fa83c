// What `in-force`, `show` and `trace` print.
import time
import server/scenarios { run_command }
import ./commands { edit_file, given, output, refusal, with_tool }
import ./samples { given_rivals }

test "the clauses in force on a day are printed by topic" with scenarios {
  with_tool(() => {
    given_rivals()
    given(["reject 3", "new Logs --topic Operations --clause 'logs=Keep them.\n\n\tAll of them.'"])
    edit_file(
      "0004-logs.md",
      "## Context",
      "## Clause: disks\nTopic: STORAGE\nMirror them.\n## Context",
    )
    given(["propose 4", "accept 4 --on 2020-01-20", "accept 2 --on 2020-02-01"])

    expect output("in-force --on 2020-01-09") == "Nothing is in force on 2020-01-09.\n"
    expect output("in-force --on 2020-01-31") == """
      In force on 2020-01-31

      Operations
        0004.logs (since 2020-01-20)
          Keep them.

              All of them.

      storage
        0001.engine (since 2020-01-10)
          Use MySQL.
        0001.backups (since 2020-01-10)
          Dump it nightly.
        0004.disks (since 2020-01-20)
          Mirror them.

      """
    expect output("in-force --on 2020-02-01 --topic Storage") == """
      In force on 2020-02-01

      storage
        0001.backups (since 2020-01-10)
          Dump it nightly.
        0002.engine (since 2020-02-01)
          Use Postgres.
        0004.disks (since 2020-01-20)
          Mirror them.

      """
    expect output("in-force --on 9999-12-31 --topic cats")
      == "Nothing about cats is in force on 9999-12-31.\n"
    expect output("") == output("in-force") and output("").contains("Use Postgres.")
  })
}

test "show prints what became of a record" with scenarios {
  with_tool(() => {
    given_rivals()
    given(["reject 3 --reason 'Too small'"])
    expect output("show 2")
      .contains("0002 would replace 0001.engine\n\nClauses\n  0002.engine (storage, not in force)")
    given(["accept 2 --on 2020-02-01"])
    date = time.date(Clock.now())
    expect output("show 1") == """
      0001: MySQL
      Status: partly replaced
      File: 0001-mysql.md

      Clauses
        0001.engine (storage, replaced by 0002 on 2020-02-01)
          Use MySQL.
        0001.backups (storage, in force since 2020-01-10)
          Dump it nightly.

      History
        {date}  created
        {date}  proposed
        {date}  accepted from 2020-01-10

      """
    expect output("show 2").contains("Targets\n  0002 replaces 0001.engine\n")
    expect output("show 3").ends_with("  {date}  rejected: Too small\n")
    expect refusal("show 4") == "there's no record 0004 in the register"
  })
}

test "trace follows a clause to what's in force, and prints each clause once" with scenarios {
  with_tool(() => {
    given(["new A --clause a=A", "new B --replaces 1 --clause b=B --clause c=C"])
    given(["new C --clause d=D --clause 'e=Replaces: 2\nE'"])
    for number in 1..=3 {
      given(["propose {number}", "accept {number} --on 202{number}-01-01"])
    }

    expect output("trace 1.a") == """
      0001.a (replaced by 0002 on 2022-01-01)
          A
      0002.b (replaced by 0003.e on 2023-01-01)
          B
      0002.c (replaced by 0003.e on 2023-01-01)
          C
      0003.e (in force since 2023-01-01)
          E

      """
    expect refusal("trace 1.z") == "there's no clause 0001.z"
    expect run_command("trace 1").exit_code == 2
  })
}
