"""Runs git and the built program in a project, for the scripts that merge branches.

Every record has its own title and its own rule, so it can be recognized under any number.
"""
import os
import pathlib
import re
import shutil
import subprocess
import sys

os.environ.update(GIT_CONFIG_GLOBAL="/dev/null", GIT_CONFIG_NOSYSTEM="1", GIT_EDITOR="true")

if not shutil.which("git"):
    pathlib.Path(os.environ["SKIP_FILE"]).write_text("git isn't installed")
    sys.exit()


def run(*command, must=True):
    done = subprocess.run(command, capture_output=True, text=True)
    assert done.returncode == 0 or not must, (command, done.stdout, done.stderr)
    return done


def git(*arguments, must=True):
    return run("git", *arguments, must=must)


def decisions(*arguments, must=True):
    return run(os.environ["PROGRAM"], *map(str, arguments), must=must)


def listing():
    # A rejected draft whose file is gone is listed by that file's name.
    row = r"^(\d+)  (\w+(?: \w+)?) +(?:\d+-)?(\w+)(?:\.md)?$"
    return re.findall(row, decisions("list").stdout, re.M)


def records():
    """By title: the number, the titles that it replaces, and the steps that counted."""
    titles = {number: title for number, _, title in listing()}
    assert len(set(titles.values())) == len(titles), "a record was brought in twice"
    found = {}
    for number, title in titles.items():
        shown = decisions("show", number).stdout
        targets = sorted(titles[n] for n in re.findall(r"replaces? (\d+)\.a", shown))
        found[title] = (number, targets, re.findall(r"^  \d{4}-\S+  (.*)", shown, re.M))
    return found


def start(seed):
    """Makes an empty project, and goes into it."""
    print("seed", seed, flush=True)
    git("init", "-qb", "main", f"project{seed}")
    os.chdir(f"project{seed}")
    git("config", "user.name", "Tester")
    git("config", "user.email", "tester@example.com")
    git("config", "merge.conflictStyle", ["merge", "diff3", "zdiff3"][seed % 3])
    os.mkdir("decisions")


def new(title, *options):
    """Returns the new draft's number."""
    # The rule is long, so that git doesn't take one record for another's rename.
    return decisions("new", title, "--clause", "a=" + f"{title} " * 60, *options).stdout[8:12]


def conflicts():
    """The state and the path of each file that git couldn't merge."""
    return re.findall(r"^(AA|DD|U.|.U) (.*)", git("status", "--porcelain").stdout, re.M)
