// Stands in for git, on the simulated machine.
import server/scenarios { main_host, read_file, remove_file, run_command, write_file }

const register_file = "register.jsonl"

// The folder, as a commit has it.
pub data Commit { files: Map<Text, Text> = Map() }

pub fn Commit.register(self) -> Text { @files.get(register_file) else "" }

pub fn commit() -> Commit {
  var names = List<Text>()
  main_host().edit_disk(disk => {
    for path, _ in disk.files {
      if path.cut_text("decisions/").1 is some(name) { names.push(name) }
    }
  })

  Commit {
    files: Map.of(names, name => (copy name, read_file("decisions/{name}") else panic("not text"))),
  }
}

pub fn check_out(wanted: Commit) {
  for name, _ in commit().files { remove_file("decisions/{name}") }
  for name, text in wanted.files { write_file("decisions/{name}", text) }
}

// Returns the commit that these commands make of this one.
pub fn Commit.after(self, commands: [Text]) -> Commit {
  check_out(self)
  for command in commands { expect run_command(command).exit_code == 0 }
  commit()
}

// The folder as git merges it, with this register. It doesn't follow renames, and a file that both
// sides changed is ours, if that has it.
fn check_out_merge(base: Commit, ours: Commit, theirs: Commit, register: Str) {
  var folder = copy ours
  for name in base.files.keys() + theirs.files.keys() {
    if theirs.files.get(name) == base.files.get(name) { continue }
    if ours.files.has(name) and ours.files.get(name) != base.files.get(name) { continue }
    if theirs.files.get(name) is some(text) {
      folder.files[name] = text
    } else {
      _ = folder.files.swap_remove(name)
    }
  }

  folder.files[register_file] = register
  check_out(folder)
}

// A register that ends in a conflict.
pub fn with_conflict(settled: Str, upper: Str, lower: Str) -> Text {
  "{settled}<<<<<<< HEAD\n{upper}=======\n{lower}>>>>>>> feature\n"
}

// A register that has been merged by hand.
pub fn with_both_sides(base: Commit, shared: Commit, branch: Commit) -> Text {
  shared.register() + branch.lines_after(base.register())
}

// Leaves the folder as git would, with one conflict from the first line that differs.
pub fn conflict(base: Commit, ours: Commit, theirs: Commit) {
  (upper, lower) = (ours.register().lines(), theirs.register().lines())
  var same = 0
  while same < upper.size and upper.get(same) == lower.get(same) { same += 1 }
  common = joined(upper[..same])
  partial_conflict(base, ours, theirs, settled: common, skipped: common)
}

// The same, if git settles the top of the register by itself. Our first lines, `settled`, stand
// above the conflict, and their first lines, `skipped`, are left out of it.
pub fn partial_conflict(base: Commit, ours: Commit, theirs: Commit, settled: Str, skipped: Str) {
  register = with_conflict(settled, ours.lines_after(settled), theirs.lines_after(skipped))
  check_out_merge(base, ours, theirs, register)
}

// Git does that if it finds this step's line on both sides. It keeps our lines down to there, since
// their commit only added to the end.
pub fn conflict_below(base: Commit, ours: Commit, theirs: Commit, slug: Str, action: Str) {
  step = "-{slug}.md\",\"action\":\{\"type\":\"{action}\""
  partial_conflict(base, ours, theirs, ours.lines_through(step), theirs.lines_through(step))
}

fn Commit.lines_through(self, step: Str) -> Text {
  lines = @register().lines().map(line => "{line}\n")
  last = lines.find_last_where(line => line.contains(step)) else panic("both sides have the step")
  lines[..last + 1].join("")
}

pub fn Commit.lines_after(self, first: Str) -> Text {
  copy @register().strip_prefix(first) else panic("its register begins with those lines")
}

// Merges a branch into the shared one, and returns the commit.
pub fn merged(base: Commit, shared: Commit, branch: Commit) -> Commit {
  conflict(base, shared, branch)
  expect run_command("merge --shared ours").exit_code == 0
  commit()
}

// The same, by keeping the lines of both sides.
pub fn by_hand(base: Commit, shared: Commit, branch: Commit) -> Commit {
  check_out_merge(base, shared, branch, with_both_sides(base, shared, branch))
  commit()
}

pub fn joined(lines: [Str]) -> Text { lines.map(line => "{line}\n").join("") }
