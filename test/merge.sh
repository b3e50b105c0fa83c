#!/bin/sh
# Two git branches take the same number and replace the same clause, and are then merged.
set -eu

command -v git > /dev/null || { echo "git isn't installed" > "$SKIP_FILE"; exit 0; }

expect_output() {
  code=0
  "$PROGRAM" "$1" > ../out 2>&1 || code=$?
  if [ "$code" != "$2" ] || ! grep -qF -- "$3" ../out; then
    echo "$1: expected exit code $2 and '$3', but got $code: $(cat ../out)"
    exit 1
  fi
}

# Takes a number, a title and any other options, and commits an accepted record.
decide() {
  number=$1 title=$2
  shift 2
  "$PROGRAM" new "$title" --clause "engine=Use $title." "$@"
  "$PROGRAM" propose "$number"
  "$PROGRAM" accept "$number"
  git add -A
  git commit -qm "$title"
}

export GIT_CONFIG_GLOBAL=/dev/null GIT_CONFIG_NOSYSTEM=1
git init -q -b main project
cd project
git config user.name Tester
git config user.email tester@example.com

decide 1 MySQL
git checkout -qb side
decide 2 SQLite --replaces 1
git checkout -q main
decide 2 Postgres --replaces 1

if git merge -q side; then echo "expected a conflict in the register"; exit 1; fi
expect_output check 2 'a merge conflict is left'
grep -Ev '^(<<<<<<<|=======|>>>>>>>)' decisions/register.jsonl > ../resolved
mv ../resolved decisions/register.jsonl

expect_output check 1 '0002-sqlite.md has the number of 0002-postgres.md'
expect_output in-force 0 'Use Postgres.'
"$PROGRAM" renumber decisions/0002-sqlite.md
expect_output check 0 'The folder matches the register.'

# Its target is gone, so it has to replace that target's successor.
if "$PROGRAM" propose 3; then echo "a clause was replaced twice"; exit 1; fi
sed 's/Replaces: 0001/Replaces: 0002/' decisions/0003-sqlite.md > ../revised
mv ../revised decisions/0003-sqlite.md
"$PROGRAM" propose 3
"$PROGRAM" accept 3
expect_output in-force 0 'Use SQLite.'
