// Making drafts, with `new`, `add` and `renumber`.
import server/scenarios {
  check_all_or_nothing, check_concurrent, read_file, remove_file, run_command, write_file,
}
import ./commands { given, output, refusal, with_tool }

test "new writes a numbered draft" with scenarios {
  with_tool(() => {
    expect output("new 'Use MySQL'") == "Created 0001-use-mysql.md\n"
    given([
      "new 'Use Postgres' --topic storage --replaces 1 --replaces 5.a --clause 'engine=Use it.'",
    ])
    expect read_file("decisions/0002-use-postgres.md") == """
      # Use Postgres

      Topic: storage
      Replaces: 0001, 0005.a

      ## Context

      <!-- Why is this decision needed? -->

      ## Clause: engine

      Use it.

      """
    expect output("list") == "0001  draft  Use MySQL\n0002  draft  Use Postgres\n"
  })
}

test "whatever fails, a record is created once or not at all" with scenarios {
  with_tool(() => {
    if each(true, false) { given(["new A"]) } else { write_file("decisions/README.md", "") }
    check_all_or_nothing("new B", reads: ["list"])
  })
}

test "a new that was cut short is finished by the next, whatever its line endings" with scenarios {
  with_tool(() => {
    command = "new A --clause 'a=One{each("\n", "\r\n")}Two'"
    given([command])
    remove_file("decisions/register.jsonl")
    expect output(command) == "Created 0001-a.md\n"
  })
}

test "two new records at once get different numbers" with scenarios {
  with_tool(() => check_concurrent("new A", "new B", reads: ["list"]))
}

test "add registers hand-written files, whose numbers are then never used again" with scenarios {
  with_tool(() => {
    for name in ["10-b.md", "9-a.md"] { write_file("decisions/{name}", "# X\n## Clause: a\nA") }
    expect output("add") == "Added 9-a.md as a draft\nAdded 10-b.md as a draft\n"
    expect output("add") == "There's nothing to add.\n"
    remove_file("decisions/10-b.md")
    given(["reject 10", "propose 9"])
    expect output("new C") == "Created 0011-c.md\n"
  })
}

test "whatever fails, add registers all of the files or none" with scenarios {
  with_tool(() => {
    given(["new A"])
    for name in ["2-b.md", "3-c.md"] { write_file("decisions/{name}", "# X") }
    check_all_or_nothing("add", reads: ["list"])
  })
}

test "renumber moves a duplicate, and nothing else" with scenarios {
  with_tool(() => {
    given(["new A"])
    for name in ["0001-x.md", "0002-y.md", "0002-z.md"] { write_file("decisions/{name}", name) }
    expect run_command("add").stdout == "There's nothing to add.\n"
    expect run_command("renumber decisions/0001-x.md").stdout
      == "0001-x.md is now the draft 0003-x.md\nWhere another record means this one by 0001, write 0003.\n"
    expect run_command("renumber 0002-y.md").exit_code == 0
    expect refusal("renumber 0002-z.md") == "0002-z.md has a number of its own. Run `decisions add`"
    expect refusal("renumber 0001-a.md") == "0001 belongs to 0001-a.md, and stays with it"
    expect refusal("renumber 0001-x.md") == "0001-x.md isn't in the folder"
    expect refusal("renumber README.md") == "README.md isn't the name of a record"
    given(["add", "check"])
    expect read_file("decisions/0003-x.md") == "0001-x.md"
    expect read_file("decisions/0004-y.md") == "0002-y.md"
  })
}

test "a mistyped renumber doesn't register another file" with scenarios {
  with_tool(() => {
    write_file("decisions/0005-x.md", "# X\n")
    expect refusal("renumber 0009-x.md") == "0009-x.md isn't in the folder"
  })
}

type Holder = nobody | file | record | deleted_record

test "renumber finishes a run that was cut short just where there could have been one"
    with scenarios {
  with_tool(() => {
    holder = each(Holder.all)
    if holder is not :nobody { write_file("decisions/0005-other.md", "# Other") }
    if holder is :record | :deleted_record { given(["add"]) }
    if holder is :deleted_record { remove_file("decisions/0005-other.md") }

    number = each(4, 5, 6)
    write_file("decisions/000{number}-x.md", "# X")
    if holder is not :nobody and number > 5 {
      expect run_command("renumber 5-x.md").stdout.starts_with("5-x.md is now the draft 0006-x.md")
    } else {
      expect refusal("renumber 5-x.md") == "5-x.md isn't in the folder"
    }
  })
}

test "whatever fails, a duplicate is renumbered once or not at all" with scenarios {
  with_tool(() => {
    given(["new A"])
    write_file("decisions/0001-x.md", "# X")
    check_all_or_nothing("renumber 0001-x.md", reads: ["list"])
  })
}

test "renumber and new at once get different numbers" with scenarios {
  with_tool(() => {
    given(["new A"])
    write_file("decisions/0001-x.md", "# X")
    check_concurrent("renumber 0001-x.md", each("new B", "add", "check"), reads: ["list", "check"])
  })
}
