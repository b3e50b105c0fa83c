#!/usr/bin/env python3
"""Runs each command on 10,000 records of five clauses, in one chain of partial replacements.

The register is written here by hand, so this also shows that its saved form is still read.
"""
import hashlib
import json
import os
import pathlib
import subprocess
import time

COUNT = 10_000
RULE = "Follow this rule. " * 10 + "Always."
folder = pathlib.Path("decisions")


def digest(text):
    return hashlib.sha256(text.encode()).hexdigest()


def line(number, file, action):
    entry = json.dumps({"date": "2020-01-01", "number": number, "file": file, "action": action})
    return f'{{"entry":{entry},"checksum":"{digest(entry)[:16]}"}}\n'


def write_record(number, register, ending=""):
    file = f"{number}{ending}.md"
    text = f"# Record {number}\nTopic: topic {number % 50}\n"
    text += "".join(f"## Clause: {label}\n{RULE}\n" for label in "abcde")
    replaces = {}
    if number > 1:
        text += f"Replaces: {number - 1}.e\n"
        replaces[f"{number - 1}.e"] = {"file": f"{number - 1}{ending}.md", "by": "e"}
    (folder / file).write_text(text)
    clauses = {label: {"topic": f"topic {number % 50}", "text": RULE} for label in "abcde"}
    proposal = {"title": f"Record {number}", "text": text, "digest": digest(text)}
    for action in [
        {"type": "created"},
        {"type": "proposed", **proposal, "clauses": clauses, "replaces": replaces},
        {"type": "accepted", "digest": digest(text), "from": "2020-01-01"},
    ]:
        register.write(line(number, file, action))


def run(*arguments, exit_code=0):
    start = time.monotonic()
    done = subprocess.run([os.environ["PROGRAM"], *arguments], capture_output=True, text=True)
    assert done.returncode == exit_code, (arguments, done.stderr)
    print(f"{arguments[0]}: {time.monotonic() - start:.2f} s")
    return done.stdout


folder.mkdir()
with open(folder / "register.jsonl", "w") as register:
    for number in range(1, COUNT + 1):
        write_record(number, register)

assert run("check") == "The folder matches the register.\n"
assert run("in-force").count(RULE) == 4 * COUNT + 1
assert run("list").count("partly replaced") == COUNT - 1
assert run("trace", "1.e").count(RULE) == COUNT
assert run("new", "Last", "--replaces", str(COUNT), "--clause", "a=A") == "Created 10001-last.md\n"
assert run("propose", "10001").count("would replace") == 5
assert run("accept", "10001").count("replaces") == 5
assert "Status: replaced" in run("show", str(COUNT))
(folder / "1.md").write_text("Edited")
assert run("restore", "1").startswith("Restored")
(folder / "1-other.md").write_text("# Other")
assert "10002-other.md" in run("renumber", "1-other.md")
assert run("reject", "10002") == "Rejected 10002\n"
(folder / "10003.md").write_text("# By hand")
assert run("add") == "Added 10003.md as a draft\n"
assert run("discard", "10003") == "Discarded 10003.md\n"

# As many files again, each as far ahead as it may be, but with one missing in the middle.
ahead = [10003 + 100 * step for step in range(1, COUNT + 2)]
middle = ahead.pop(COUNT // 2)
for number in ahead:
    (folder / f"{number}.md").write_text("# By hand")
assert run("check", exit_code=1).count("--allow-gap") == COUNT // 2
assert run("add", exit_code=1) == ""
assert run("new", "Next", exit_code=1) == ""

# The missing one has lines of a megabyte or more, which only prove to be prose at their ends.
pieces = ["1.a, ", "<b>1</b> ", "< 1 ", "& 1 ", "[#1](a) "]
prose = "".join(f"Supersedes {piece * 250_000}servers\n" for piece in pieces)
(folder / f"{middle}.md").write_text(f"# Long\n{prose}## Clause: a\nA\n")
assert run("add").count("Added") == COUNT + 1
assert run("propose", str(middle)) == f"Proposed {middle}: Long\n"

# Two branches take the same 5,000 numbers, and each of the branch's records replaces the last.
folder = pathlib.Path("merging")
folder.mkdir()
half = COUNT // 2
with open(folder / "register.jsonl", "w") as register:
    for marker, ending in [("<<<<<<< HEAD", ""), ("=======", "-b")]:
        register.write(f"{marker}\n")
        for number in range(1, half + 1):
            write_record(number, register, ending)
    register.write(">>>>>>> feature\n")
assert run("list", "--dir", "merging", exit_code=2) == ""
merged = run("merge", "--shared", "ours", "--dir", "merging")
assert (merged.count("Moved"), merged.count("Corrected")) == (half, half - 1)
assert merged.count("Accepted") == half
assert run("check", "--dir", "merging") == "The folder matches the register.\n"
assert run("trace", f"{half + 1}.e", "--dir", "merging").count(RULE) == half
