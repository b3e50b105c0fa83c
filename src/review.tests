// Proposing, accepting and rejecting a record.
import server/scenarios {
  check_all_or_nothing, check_concurrent, remove_file, run_command, write_file,
}
import ./commands { edit_file, given, output, refusal, with_tool }
import ./samples { given_rivals, mysql }

test "a proposal whose target was replaced meanwhile is sent back, and can be proposed again"
    with scenarios {
  with_tool(() => {
    given_rivals()
    expect run_command("accept 2 --on 2020-02-01").stdout
      == "Accepted 0002 from 2020-02-01: Postgres\n  0002 replaces 0001.engine\n"
    expect run_command("list").stdout
      == "0001  partly replaced  MySQL\n0002  accepted         Postgres\n0003  sent back        SQLite\n"
    expect refusal("accept 3")
      == "0003 is sent back for review, since 0001.engine was replaced by 0002 on 2020-02-01. Revise it and propose it again"

    edit_file("0003-sqlite.md", "Use SQLite.", "Replaces: 2.engine\nUse SQLite.")
    expect output("propose 3")
      == "Proposed 0003: SQLite\n  0003 would replace 0001.backups (MySQL)\n  0003.engine would replace 0002.engine (Postgres)\n"
    given(["accept 3"])
    expect output("list")
      == "0001  replaced  MySQL\n0002  replaced  Postgres\n0003  accepted  SQLite\n"
  })
}

test "a target is listed with the title that it was accepted with" with scenarios {
  with_tool(() => {
    given_rivals()
    edit_file("0001-mysql.md", "# MySQL", "# Edited")
    expect run_command("propose 3").stdout
      == "Proposed 0003: SQLite\n  0003 would replace 0001.engine (MySQL)\n  0003 would replace 0001.backups (MySQL)\n"
  })
}

test "accept takes only the text that was proposed, on a day that makes sense" with scenarios {
  with_tool(() => {
    given_rivals()
    expect refusal("accept 2 --on 9999-01-01") == "9999-01-01 is in the future"
    expect refusal("accept 2 --on 2020-01-09")
      == "it can't replace 0001.engine before that was accepted, on 2020-01-10"
    edit_file("0002-postgres.md", "Use Postgres.", "Use Oracle.")
    expect refusal("accept 2") == "0002 isn't the text that was proposed. Propose it again"
    remove_file("decisions/0002-postgres.md")
    expect refusal("accept 2") == "0002-postgres.md is missing"
  })
}

test "an unfinished draft can't be proposed or accepted, and a decision is final" with scenarios {
  with_tool(() => {
    given(["new A"])
    expect refusal("propose 1") == "0001-a.md: line 9: the clause rule has no text"
    expect refusal("accept 1") == "0001 hasn't been proposed"
    expect output("reject 1 --reason 'Not needed'") == "Rejected 0001\n"
    for command in ["propose", "accept", "reject"] {
      expect refusal("{command} 1") == "0001 has been decided, and that's final"
      expect refusal("{command} 2") == "there's no record 0002 in the register"
    }
  })
}

test "a target that markup would hide is refused, and not proposed as prose" with scenarios {
  with_tool(() => {
    given_rivals()
    line = each("1. Replaces: 1", "**Replaces:** ADR-0001")
    edit_file("0003-sqlite.md", "Replaces: 0001", line)
    expect refusal("propose 3")
      == "0003-sqlite.md: line 4: write \"Replaces:\" at the start of its line, with no markup"
  })
}

test "a wrapped line or a list's detail isn't taken for a field" with scenarios {
  with_tool(() => {
    given(["new 'Use MySQL' --clause engine=MySQL.", "propose 1", "accept 1", "new 'Send orders'"])
    (text, message) = each(
      (
        "Every order goes to a single Kafka\ntopic: orders, kept for a week.",
        "write \"Topic:\" directly below its heading, or rewrap this line if it's part of a sentence",
      ),
      (
        "- Use Mongo\n  Replaces: 1",
        "a field can't be indented under a list item. Move it out of the list, or reword it",
      ),
    )
    write_file("decisions/0002-send-orders.md", "# Send orders\n\n## Clause: events\n{text}\n")
    expect refusal("propose 2") == "0002-send-orders.md: line 5: {message}"
  })
}

test "neither a comment in front matter nor a clause's heading is the title" with scenarios {
  with_tool(() => {
    given(["new 'Use MySQL' --clause engine=MySQL.", "propose 1", "accept 1", "new A", "new B"])
    write_file(
      "decisions/0002-a.md",
      "---\n# These are optional metadata elements.\nstatus: proposed\n---\n\n# Use Postgres\n\n## Clause: engine\nReplaces: 1.engine\nOrders are kept in Postgres.\n",
    )
    write_file(
      "decisions/0003-b.md",
      "Use SQLite\n==========\n\n# Clause: engine\nReplaces: 1.engine\nOrders are kept in SQLite.\n\n# Clause: snapshots\nTake one every hour.\n",
    )
    expect output("list")
      == "0001  accepted  Use MySQL\n0002  draft     Use Postgres\n0003  draft     0003-b.md\n"
    expect output("propose 2")
      == "Proposed 0002: Use Postgres\n  0002.engine would replace 0001.engine (Use MySQL)\n"
    expect refusal("propose 3")
      == "0003-b.md: line 4: it needs a title, as in \"# Use Postgres\", and a \"Clause:\" heading isn't one"
  })
}

test "a record that says Supersedes is refused, and not proposed as prose" with scenarios {
  with_tool(() => {
    for (name, title, line) in [
      ("0100-a.md", "Use Postgres", "Supersedes: 1"),
      ("0200-b.md", "Move to Postgres", "Supersedes [1. Use MySQL](0001-use-mysql.md)"),
      ("0201-c.md", "One server", "Replaces 3 servers with one."),
    ] {
      write_file(
        "decisions/{name}",
        "# {title}\nTopic: storage\n\n{line}\n\n## Clause: engine\nOrders are kept in Postgres.\n",
      )
    }

    expect output("add")
      == "Added 0100-a.md as a draft\nAdded 0200-b.md as a draft\nAdded 0201-c.md as a draft\n"
    advice = "this replaces nothing. Write a line such as \"Replaces: 3, 5.backups\", or reword it"
    expect refusal("propose 100") == "0100-a.md: line 4: {advice}"
    expect refusal("propose 200") == "0200-b.md: line 4: {advice}"
    expect output("propose 201") == "Proposed 0201: One server\n"
  })
}

test "a proposal that an earlier build saved with Supersedes in it stands" with scenarios {
  with_tool(() => {
    lines = [
      `{"entry":{"date":"2027-01-06","number":2,"file":"2.md","action":{"type":"created"}},"checksum":"2e16b44f4d057cb9"}`,
      `{"entry":{"date":"2027-01-06","number":2,"file":"2.md","action":{"type":"proposed","title":"B","text":"# B\nSupersedes: 1\n## Clause: a\nB\n","digest":"1938eee64c545d45de8f43d0f971e23d706aba5b100bc36354021ce42e83df1c","clauses":{"a":{"topic":"general","text":"B"}},"replaces":{}}},"checksum":"92148b354666bf2e"}`,
    ]
    write_file("decisions/register.jsonl", lines.join("\n"))
    write_file("decisions/2.md", "# B\nSupersedes: 1\n## Clause: a\nB\n")
    given(["check", "accept 2 --on 2020-01-01", "check"])
    expect output("in-force --on 2020-01-01")
      == "In force on 2020-01-01\n\ngeneral\n  0002.a (since 2020-01-01)\n    B\n"
  })
}

test "nothing is decided by a number that two files have" with scenarios {
  with_tool(() => {
    given_rivals()
    write_file("decisions/0002-other.md", "# Other")
    for command in ["propose 2", "accept 2", "reject 2"] {
      expect refusal(command) == "0002 could mean 0002-postgres.md or 0002-other.md"
    }

    write_file("decisions/1-other.md", "# Other")
    for command in ["propose 3", "accept 3"] {
      expect refusal(command) == "0001 could mean 0001-mysql.md or 1-other.md"
    }
  })
}

test "whatever fails, an acceptance is saved whole or not at all" with scenarios {
  with_tool(() => {
    given_rivals()
    check_all_or_nothing("accept 3", reads: ["list"])
  })
}

test "rival decisions at once act as if one came after the other" with scenarios {
  with_tool(() => {
    given_rivals()
    check_concurrent("accept 2", each("accept 3", "reject 2", "propose 3", "list"), reads: ["list"])
  })
}

test "a target counts only as a plain field, and not in a list, markup, a comment or code"
    with scenarios {
  with_tool(() => {
    _ = mysql().after(["new 'Use Postgres'", "new 'Use SQLite'", "new 'Take snapshots'"])
    write_file(
      "decisions/0002-use-postgres.md",
      "# Use Postgres\n\n## Turned down\n- Use Mongo\n  Replaces: 1\n\n## Clause: engine\nPostgres.\n",
    )
    write_file(
      "decisions/0003-use-sqlite.md",
      "# Use SQLite\n\niv. <b>Replaces</b>: ADR-0001\n\n## Clause: engine\nSQLite.\n",
    )
    write_file(
      "decisions/0004-take-snapshots.md",
      """
        # Take snapshots

        - Topic 1: cost
        - Replaces the cron job

        <!-- Replaces: 1 -->

        ## Clause: snapshots
        Replaces: 1.BACKUPS
        Topic: operations
        Take one every hour.

        1. Write this:

           ```
           Replaces: 1.engine
           ```

        """,
    )
    expect refusal("propose 2")
      == "0002-use-postgres.md: line 5: a field can't be indented under a list item. Move it out of the list, or reword it"
    expect refusal("propose 3")
      == "0003-use-sqlite.md: line 3: write \"Replaces:\" at the start of its line, with no markup"
    expect output("propose 4")
      == "Proposed 0004: Take snapshots\n  0004.snapshots would replace 0001.backups (Use MySQL)\n"
  })
}
