// Works out which number and file each of the branch's records has after a merge.
import ./branch { Branch }
import ./conflicts { Sides }
import ./journal { Entry }
import ./names { Number }
import ./numbering { NoNumber }
import ./old_names { Place, place_named, place_of }
import ./register { Register }

// A record goes by the name that its file has on the branch.
pub data Moves {
  places: Map<Text, Place> = Map(),      // of the records that move
  numbers: Map<Number, Number> = Map(),  // the same, for a text that has only their numbers
  brought_in: Set<Text> = Set(),         // the records that the shared side doesn't have
}

pub fn Moves.place(self, number: Number, file: Str) -> Place {
  @places.get(file) else Place { number, file }
}

fn Moves.add(edit self, from: Place, to: Place) {
  if from == to { return }
  @places[from.file] = to
  @numbers[from.number] = to.number
}

// `folder` has the names of the records' files.
pub fn plan(sides: Sides, shared: Register, incoming: Branch, folder: [Text]) -> Moves {
  created = incoming.created()
  homes = old_names.by_first_name(sides.shared, shared)

  var moves = Moves {}
  newcomers = moves.match_first_names(created, homes, shared)
  moves.follow_former_names(incoming.unseen, sides.shared)
  moves.guess_the_rest(incoming.unseen, homes, shared)

  registered = max(shared.highest_number(), created.map(entry => entry.number).max() else 0)
  moves.number_newcomers(newcomers, shared, registered, folder)
  moves
}

// An earlier merge may have moved a record on either side, so it's known by its first name. Returns
// the records that the shared side doesn't have.
fn Moves.match_first_names(
  edit self,
  created: [Entry],
  homes: Map<Text, Place>,
  shared: Register,
) -> List<Place> {
  var matched = Map<Text, Text>(), unmatched = List<Place>()
  for entry in created {
    first = entry.first_file()
    if homes.get(first) is some(home) and matched.get_or_insert(home.file, first) == first {
      @add(place_of(entry), home)
    } else {
      unmatched.push(place_of(entry))
    }
  }

  // One name on both sides is one record too, unless another has turned out to be that one.
  unmatched.filter(place => not is_registered(shared, place) or matched.has(place.file))
}

// No line of the branch creates the `unseen` files, so they have no first names to match.
fn Moves.follow_former_names(edit self, unseen: Set<Text>, shared: [Entry]) {
  for entry in shared {
    for file in entry.former_files() {
      if unseen.has(file) { @add(place_named(file), place_of(entry)) }
    }
  }
}

// What's still unknown by now got its name from a merge that a rebase has dropped.
fn Moves.guess_the_rest(edit self, unseen: Set<Text>, homes: Map<Text, Place>, shared: Register) {
  unknown =
    unseen.filter(file => not @places.has(file) and not is_registered(shared, place_named(file)))
  for file, home in old_names.guess_for_merge(unknown, homes) { @add(place_named(file), home) }
}

// Those whose numbers the shared side has taken get new ones, in rising order. `registered` is the
// highest number on either side.
fn Moves.number_newcomers(
  edit self,
  newcomers: [Place],
  shared: Register,
  registered: Int,
  folder: [Text],
) {
  for place in newcomers { @brought_in.add(place.file) }
  displaced =
    newcomers.filter(place => shared.records.has(place.number)).sorted_by(place => place.number)
  for at, number in new_numbers(registered, displaced, folder.map(place_named)) {
    @add(displaced[at], Place { number, file: names.renumbered(displaced[at].file, number) })
  }
}

fn is_registered(register: Register, place: Place) -> Bool {
  register.records.get(place.number)?.file == place.file
}

fn new_numbers(registered: Int, displaced: [Place], folder: [Place]) -> List<Number> {
  // They're new, they rise one at a time, and they don't jump.
  claim if succeeds {
    result.size == displaced.size and every at, number in result {
      number == result[0] + at and registered < result[0] <= registered + 100
    }
  }

  if displaced.is_empty() { return [] }
  highest = highest_in_use(registered, displaced, folder)
  if numbering.is_too_far(highest + 1, registered) {
    causes = folder.filter(found => found.number == highest)
    fail NoNumber.too_far(causes.map(found => copy found.file))
  }

  if highest > Int.max_value() - displaced.size { fail NoNumber.none_left }

  List.filled_by(displaced.size, at => Number(highest + at + 1))
}

// It leaves out the files that a run renamed before it was cut short, so they keep those numbers.
fn highest_in_use(registered: Int, displaced: [Place], folder: [Place]) -> Int {
  claim result >= registered

  present = Set.of(folder.map(found => copy found.file))
  ahead = folder.filter(found => found.number > registered).sorted_by(found => found.number)
  var highest = registered
  for at, next in ahead {
    are_renamed = ahead[at..].all(found => {
      displaced.get(found.number - highest - 1) is some(place)
        and names.renumbered(place.file, found.number) == found.file
        and not present.has(place.file)
    })

    if are_renamed { break }
    highest = next.number
  }

  highest
}
