// Stands in for git, on the simulated machine.
import server/scenarios { main_host, read_file, remove_file, run_command, write_file }

const register_file = "register.jsonl"

// The folder, as a commit has it.
pub data Commit { files: Map<Text, Text> = Map() }

pub fn Commit.register(self) -> Text { @files.get(register_file) else "" }

pub fn commit() -> Commit {
  var names = List<Text>()
  main_host().edit_disk(disk => {
    for path, _ in disk.files {
      if path.cut_text("decisions/").1 is some(name) { names.push(name) }
    }
  })

  Commit {
    files: Map.of(names, name => (copy name, read_file("decisions/{name}") else panic("not text"))),
  }
}

pub fn check_out(wanted: Commit) {
  for name, _ in commit().files { remove_file("decisions/{name}") }
  for name, text in wanted.files { write_file("decisions/{name}", text) }
}

// Returns the commit that these commands make of this one.
pub fn Commit.after(self, commands: [Text]) -> Commit {
  check_out(self)
  for command in commands { expect run_command(command).exit_code == 0 }
  commit()
}

// Leaves the folder as git would, with one conflict from the first line that differs. It doesn't
// follow renames, and a file that both sides changed is ours, if that has it.
pub fn conflict(base: Commit, ours: Commit, theirs: Commit) {
  var merged = copy ours
  for name in base.files.keys() + theirs.files.keys() {
    if theirs.files.get(name) == base.files.get(name) { continue }
    if ours.files.has(name) and ours.files.get(name) != base.files.get(name) { continue }
    if theirs.files.get(name) is some(text) {
      merged.files[name] = text
    } else {
      _ = merged.files.swap_remove(name)
    }
  }

  (upper, lower) = (ours.register().lines(), theirs.register().lines())
  var same = 0
  while same < upper.size and upper.get(same) == lower.get(same) { same += 1 }
  merged.files[register_file] = "{joined(upper[..same])}<<<<<<< HEAD\n{joined(upper[same..])}=======\n{joined(lower[same..])}>>>>>>> feature\n"
  check_out(merged)
}

// The same, if git finds this step's line on both sides. It then settles all that's above by
// itself, and keeps our lines there, since their commit only added to the end.
pub fn conflict_below(base: Commit, ours: Commit, theirs: Commit, slug: Str, action: Str) {
  conflict(base, ours, theirs)
  (upper, lower) = (ours.register().lines(), theirs.register().lines())
  step = "-{slug}.md\",\"action\":\{\"type\":\"{action}\""
  settled = 1 + (upper.find_last_where(line => line.contains(step)) else panic("we lack that step"))
  skipped =
    1 + (lower.find_last_where(line => line.contains(step)) else panic("they lack that step"))
  write_file(
    "decisions/{register_file}",
    "{joined(upper[..settled])}<<<<<<< HEAD\n{joined(upper[settled..])}=======\n{joined(lower[skipped..])}>>>>>>> feature\n",
  )
}

pub fn joined(lines: [Str]) -> Text { lines.map(line => "{line}\n").join("") }
