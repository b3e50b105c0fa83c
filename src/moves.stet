// Works out which number and file each of the branch's records has after a merge.
import ./changes { Refused }
import ./journal { Entry }
import ./names { Number }
import ./register { Register }
import ./workspace { max_jump }

pub data Place { number: Number, file: Text }

// A record goes by the name that its file has on the branch.
pub data Moves {
  places: Map<Text, Place> = Map(),      // of the records that move
  numbers: Map<Number, Number> = Map(),  // the same, for a text that has only their numbers
  brought_in: Set<Text> = Set(),         // the records that the shared side doesn't have
}

pub fn Moves.place(self, number: Number, file: Str) -> Place {
  @places.get(file) else Place { number, file }
}

fn Moves.add(edit self, from: Place, to: Place) {
  @places[from.file] = to
  @numbers[from.number] = to.number
}

// `created` has the entry that made each of the branch's records, and `folder` the records' files.
pub fn plan(shared: Register, created: [Entry], folder: [Text]) -> Moves {
  var moves = Moves {}, displaced = List<Place>()
  for Entry { number, file, .. } in created {
    owner = shared.records.get(number)?.file
    if owner == file { continue }
    moves.brought_in.add(file)
    if owner is not none { displaced.push(Place { number, file }) }
  }

  if displaced.is_empty() { return moves }
  displaced.sort_by(place => place.number)
  registered = max(shared.highest_number(), created.map(entry => entry.number).max() else 0)
  highest = highest_in_use(registered, displaced, folder)
  if highest - registered >= max_jump {
    fail changes.jump_refusal(folder.filter(file => number_in(file) == highest))
  }

  for at, place in displaced {
    number =
      Number(highest.checked_add(at + 1) else fail Refused { message: changes.no_numbers_left })
    moves.add(place, Place { number, file: names.renumbered(place.file, number) })
  }

  moves
}

// It leaves out the files that a run renamed before it was cut short, so they keep those numbers.
fn highest_in_use(registered: Int, displaced: [Place], folder: [Text]) -> Int {
  present = Set.of(folder)
  ahead = folder.filter(file => number_in(file) > registered).sorted_by(number_in)
  var highest = registered
  for at, next in ahead {
    are_renamed = ahead[at..].all(file => {
      displaced.get(number_in(file) - highest - 1) is some(place)
        and names.renumbered(place.file, number_in(file)) == file
        and not present.has(place.file)
    })

    if are_renamed { break }
    highest = number_in(next)
  }

  highest
}

pub fn number_in(file: Str) -> Number {
  names.leading_number(file) else panic("a record's file has a number")
}
