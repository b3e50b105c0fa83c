// Tells which record an old name means, once a merge may have moved that record.
//
// A line that `merge` rewrites keeps its record's former names. But a rebase drops the branch's own
// merges, and then only a name's slug is left to guess by. The two guesses below differ on purpose.
// A wrong one in `merge` would put a step on another record, while a wrong one in a report only
// misplaces the news of a step that doesn't count, which would otherwise go unseen.
import ./journal { Clash, Entry }
import ./names { Number }
import ./register { Register }

pub data Place { number: Number, file: Text }

pub fn place_of(entry: Entry) -> Place { Place { number: entry.number, file: entry.file } }

pub fn place_named(file: Str) -> Place {
  Place { number: names.leading_number(file) else panic("a record's file has a number"), file }
}

// Where a side has each record, by the name that the record was created with.
pub fn by_first_name(steps: [Entry], register: Register) -> Map<Text, Place> {
  var homes = Map<Text, Place>(), duplicates = Map<Text, Text>()
  for entry in steps {
    if entry.action is not :created { continue }
    slug = names.moved_slug(entry.file)
    if register.records.get(entry.number)?.file != entry.file {
      duplicates[slug] = entry.first_file()
      continue
    }

    _ = homes.get_or_insert(entry.first_file(), place_of(entry))

    // It lost its number in a merge by hand, and `renumber` then made this of it.
    if duplicates.swap_remove(slug) is some(first) {
      _ = homes.get_or_insert(first, place_of(entry))
    }
  }

  homes
}

// Where each of these files has gone, if just one record that has moved has its slug. `homes` comes
// from `by_first_name`. Since they've all moved, a bare number goes by the slug that it would gain.
pub fn guess_for_merge(files: Set<Text>, homes: Map<Text, Place>) -> Map<Text, Place> {
  moved = homes
    .filter_map((first, home) => if home.file == first { none } else { some(copy home) })
    .group_by(home => copy names.moved_slug(home.file))
  var guesses = Map<Text, Place>()
  for file in files {
    if moved.get(names.moved_slug(file)) is some([home]) { guesses[file] = home }
  }

  guesses
}

// The newest record with this file's slug, even if there are several or it never moved. Since the
// names needn't have moved, they're compared as they are, and a bare number only matches another.
fn guess_for_report(file: Str, history: [Entry]) -> Place? {
  slug = names.slug_of(file)

  // This runs for each line that clashes, and the ending is a quicker way to rule most names out.
  ending = "{slug else ""}.md"
  found = history.last_where(entry => {
    entry.action is :created and entry.file.ends_with(ending) and names.slug_of(entry.file) == slug
  })

  place_of(try found)
}

// Where to report a step that names no record. `history` and `clashes` have the lines before it.
pub fn find_for_report(entry: Entry, history: [Entry], clashes: [Clash]) -> Place? {
  if history.last_where(earlier => earlier.former_files().has(entry.file)) is some(moved) {
    return place_of(moved)
  }

  // A name that some line creates is a duplicate's own, and didn't come from a dropped merge.
  if entry.action is :created { return none }
  created = clashes.find_last_where(
    clash => clash.entry.action is :created and clash.entry.file == entry.file
  )
  if created is none { guess_for_report(entry.file, history) } else { none }
}
