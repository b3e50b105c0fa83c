#!/usr/bin/env python3
"""Merges, rebases and squashes random branches with real git, and checks what must hold."""
import os
import pathlib
import random
import re
import sys

from project import conflicts, decisions, git, listing, new, records, start

SEEDS = range(*map(int, sys.argv[1:])) if sys.argv[1:] else range(24)


def saved_steps():
    """The title and the action of each line in the register, whether or not it counted."""
    register = pathlib.Path("decisions/register.jsonl").read_text()
    return set(re.findall(r'(\w+)\.md","action":\{"type":"(\w+)"', register))


def discards():
    return {title for title, action in saved_steps() if action == "discarded"}


def work(rng, name, commits):
    """Takes random steps, in a few commits."""
    for commit in range(commits):
        for step in range(rng.randint(1, 3)):
            rows = listing()
            live = [number for number, status, _ in rows if status == "accepted"]
            undecided = [row[0] for row in rows if row[1] in ("draft", "proposed")]
            if undecided and rng.random() < 0.4:
                number = rng.choice(undecided)
            else:
                targets = ["--replaces", rng.choice(live)] if live and rng.random() < 0.7 else []
                number = new(f"{name}{commit}{step}", *targets)
            for command in rng.choice([[], ["propose"], ["reject"], ["discard"]] + [["propose", "accept"]] * 4):
                on = ["--on", f"2020-01-0{rng.randint(1, 2)}"] if command == "accept" else []
                decisions(command, number, *on, must=False)
        git("add", "-A")
        git("commit", "-qm", f"{name} {commit}", "--allow-empty")


def resolve(shared):
    conflicted = conflicts()
    assert conflicted
    for state, path in conflicted:
        if path == "decisions/register.jsonl":
            assert decisions("merge", "--shared", shared).stdout.endswith("Merged.\n")
        elif state != "AA":
            # One side discarded a draft that the other moved or corrected. Its file is kept for now.
            assert re.search(r"(\w+)\.md", path)[1] in discards(), (state, path)
        else:
            # Both sides added a file that's been corrected since. README.md says which to keep.
            git("checkout", f"--{shared}", path)
    git("add", "-A")


def integrate(way, branch):
    """Leaves main with the branch's work, and checks it against what each side had.

    Returns False if git left a duplicate number, which `check` then reports.
    """
    git("checkout", "-q", "main")
    shared, shared_steps, shared_discards = records(), saved_steps(), discards()
    git("checkout", "-q", branch)
    theirs, their_discards = records(), discards()
    git("checkout", "-qB", "work", "main" if way in ("merge", "squash") else branch)
    if way == "rebase":
        stopped = git("rebase", "main", must=False).returncode
        while stopped:
            resolve("ours")
            stopped = git("rebase", "--continue", must=False).returncode
    else:
        arguments = {"merge": [branch], "squash": ["--squash", branch], "update": ["main"]}[way]
        if git("merge", *arguments, must=False).returncode:
            resolve("theirs" if way == "update" else "ours")
        git("commit", "-qm", "Merge", "--allow-empty")
    git("checkout", "-qB", "main")

    # Do as `check` says about the files that git left, or deleted for a discard that didn't count.
    report = decisions("check", must=False).stdout
    for file, title in re.findall(r"problem: (\d+-(\w+)\.md) has been discarded", report):
        assert title in shared_discards | their_discards, report
        os.remove(f"decisions/{file}")
    for title, number in re.findall(r"(\w+)\.md is missing.*restore (\d+)", report):
        assert title in shared_discards | their_discards, report
        decisions("restore", number)
    git("add", "-A")
    git("commit", "-qm", "Tidy up", "--allow-empty")

    merged, report = records(), decisions("check", must=False).stdout
    lines = pathlib.Path("decisions/register.jsonl").read_text().splitlines()
    for duplicate in re.findall(r"problem: (\S+) has the number of", report):
        # Git joined it without a conflict, so it was never given to `merge`.
        assert any(duplicate in line and '"created"' in line and '"origin"' not in line for line in lines)
        return False
    assert all("doesn't count" in line for line in report.splitlines() if "problem:" in line), report
    for title in shared_discards - set(shared):
        assert title not in merged, title
    for title in their_discards - set(theirs):
        assert title not in merged or f"{title}.md was discarded" in report, (title, report)
    for title, (number, targets, steps) in shared.items():
        if title not in merged:
            assert steps == ["created"] and title in their_discards, title
            continue
        assert merged[title][0] == number and merged[title][2][: len(steps)] == steps, title
        if steps[-1].startswith(("accepted", "rejected")):
            assert merged[title] == shared[title], title
    for title, (_, targets, steps) in theirs.items():
        if title not in merged:
            assert title in shared_discards, title
            # If an earlier merge cost it that step, and left it a draft, the discard settled that.
            is_settled = (title, steps[-1].split()[0]) in shared_steps
            assert is_settled or f"{title}.md was {steps[-1]}" in report, (title, report)
            continue
        number, merged_targets, merged_steps = merged[title]
        assert len(merged_steps) <= len(steps) or title in shared, title
        if steps[-1].startswith("accepted"):
            is_same = (merged_targets, merged_steps[-1]) == (targets, steps[-1])
            is_reported = f"{number}-{title}.md was {steps[-1]}" in report
            is_settled = title in shared and merged_steps[-1] in shared[title][2][-1:]
            assert is_same != is_reported or (is_settled and not is_same), (title, report)
            # It's lost only to a rival for its own decision, or for what it builds on.
            assert is_same or targets or title in shared, title
    return True


for seed in SEEDS:
    start(seed)
    rng = random.Random(seed)
    work(rng, "base", 1)

    # The second branch is cut from the first, which is merged before it.
    for branch in ("first", "second"):
        git("checkout", "-qb", branch)
        work(rng, branch, rng.randint(1, 3))
    for branch in ("first", "second"):
        git("checkout", "-q", "main")
        work(rng, f"main{branch}", 1)
        if not integrate(rng.choice(["merge", "update", "rebase", "squash"]), branch):
            break
    os.chdir("..")
