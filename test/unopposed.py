#!/usr/bin/env python3
"""Rebases random branches that main does nothing to oppose, and so have to keep all that they did.

A branch may merge main along the way, and main may echo it, by taking a step that it takes too.
"""
import os
import pathlib
import random
import re
import sys
import time

from project import conflicts, decisions, git, listing, new, records, start

SEEDS = range(*map(int, sys.argv[1:])) if sys.argv[1:] else range(60)
STAGES = ["created", "proposed", "accepted"]

# A step is only the same on both sides if it's taken on one day, so keep away from midnight.
os.environ["TZ"] = f"NOON{time.gmtime().tm_hour - 12:+}"


def advance(rng, number):
    """Takes a record a step or two further, if it can go any."""
    for command in rng.choice([["propose"], ["accept"], ["propose", "accept"]]):
        status = next(status for listed, status, _ in listing() if listed == number)
        if (status, command) in [("draft", "propose"), ("proposed", "accept")]:
            on = ["--on", "2020-01-01"] if command == "accept" else []
            decisions(command, number, *on, must=False)


def work(rng, name, may_change):
    """Commits a few steps on new records, and on those whose titles begin with `may_change`."""
    for step in range(rng.randint(1, 3)):
        rows = listing()
        live = [number for number, status, _ in rows if status == "accepted"]
        own = [row for row in rows if row[2].startswith(may_change)]
        undecided = [number for number, status, _ in own if status in ("draft", "proposed")]
        if undecided and rng.random() < 0.6:
            advance(rng, rng.choice(undecided))
        else:
            has_target = name.startswith("feature") and live and rng.random() < 0.6
            number = new(f"{name}{step}", *(["--replaces", rng.choice(live)] if has_target else []))
            if rng.random() < 0.7:
                advance(rng, number)
    git("add", "-A")
    git("commit", "-qm", name, "--allow-empty")


def resolve(shared):
    assert conflicts() == [("UU", "decisions/register.jsonl")]
    decisions("merge", "--shared", shared)
    git("add", "-A")


def state():
    """By title: the last step that counted, the titles that it replaces, and those that its file names."""
    found = records()
    titles = {number: title for title, (number, _, _) in found.items()}
    for title, (number, targets, steps) in found.items():
        text = pathlib.Path(f"decisions/{number}-{title}.md").read_text()
        found[title] = (steps[-1], targets, [titles.get(n) for n in re.findall(r"Replaces: (\d+)", text)])
    return found


def try_history(rng, merges_main, has_echoes):
    for title in ("base0", "base1", "base2"):
        new(title)
    decisions("propose", 1)
    git("add", "-A")
    git("commit", "-qm", "base")
    git("branch", "feature")
    for turn in range(rng.randint(2, 3)):
        git("checkout", "-q", "feature")
        if merges_main and git("merge", "main", must=False).returncode:
            resolve("theirs")
            git("commit", "-qm", "Merge main")
        for commit in range(rng.randint(1, 2)):
            work(rng, f"feature{turn}{commit}", ("feature", "base"))
        git("checkout", "-q", "main")
        work(rng, f"main{turn}", ("main", "base") if has_echoes else ("main",))
    shared = state()
    git("checkout", "-q", "feature")
    theirs = state()

    # The rebase stops at a conflict, or at the first commit that has a problem to report.
    stopped = git("rebase", "main", "--exec", '"$PROGRAM" check', must=False).returncode
    while stopped:
        if not conflicts():
            # Git only joins a commit by itself below a line that both sides wrote.
            assert has_echoes, decisions("check", must=False).stdout
            return
        resolve("ours")
        checked = decisions("check", must=False)
        if checked.returncode:
            # README.md gives this limit: git hid a text that the branch's own merge had corrected.
            assert merges_main and has_echoes, checked.stdout
            assert re.search("isn't the text that was|with another text", checked.stdout), checked.stdout
            return
        stopped = git("rebase", "--continue", must=False).returncode

    merged = state()
    for title in {*shared, *theirs}:
        sides = [side[title] for side in (shared, theirs) if title in side]
        step, targets, named = max(sides, key=lambda side: STAGES.index(side[0].split()[0]))
        assert merged[title][:2] == (step, targets), (title, merged[title])
        # After an echo, nothing can tell which record a draft meant.
        assert merged[title][2] == named or (has_echoes and step == "created"), (title, merged[title])


for seed in SEEDS:
    start(seed)
    try_history(random.Random(seed), merges_main=seed % 4 != 0, has_echoes=seed % 2 == 0)
    os.chdir("..")
