// What one run works on: the record files that are in the folder, and the saved register.
import ./document
import ./journal { Journal }
import ./names { Number }

// `contents` has been normalized.
pub data File { name: Text, contents: List<u8> }

pub type FileChange =
  | create(name: Text, text: Text)
  | rename(from: Text, to: Text)
  | rewrite(name: Text, text: Text, backup: Text)
  | remove(name: Text)

pub type Workspace {
  pub journal: Journal,
  pub readonly files: Map<Number, List<File>> = Map(),  // a list, since a number may be duplicated
  pub readonly file_change: FileChange? = none,  // what has yet to be done to the real folder
}

pub fn Workspace.new(take journal: Journal) -> Workspace { Workspace { journal } }

// Returns none for a file that isn't a record.
pub fn Workspace.number_of(self, name: Str) -> Number? {
  number = try names.leading_number(name)
  if @journal.register.records.get(number)?.file == name { number } else { names.number_of(name) }
}

pub fn Workspace.add_file(edit self, number: Number, name: Str, contents: [u8]) {
  @files.get_or_insert(number, []).push(File { name, contents: document.normalize(contents) })
}

pub fn Workspace.create_file(edit self, number: Number, name: Str, text: Str) {
  @add_file(number, name, text)
  @file_change = :create(name, text)
}

pub fn Workspace.move_file(
  edit self,
  number: Number,
  name: Str,
  new_number: Number,
  new_name: Str,
) {
  edit files = @files[number]
  moved = files.remove(files.find_where(file => file.name == name) else panic("no such file"))
  @add_file(new_number, new_name, moved.contents)
  @file_change = :rename(name, new_name)
}

// The file that's there is kept, under the name `backup`.
pub fn Workspace.rewrite_file(edit self, number: Number, name: Str, text: Str, backup: Str) {
  @files[number].retain(file => file.name != name)
  @add_file(number, name, text)
  @file_change = :rewrite(name, text, backup)
}

// It may be gone already.
pub fn Workspace.remove_file(edit self, number: Number, name: Str) {
  if edit @files.get(number) is some(files) { files.retain(file => file.name != name) }
  if @files_of(number).is_empty() { _ = @files.swap_remove(number) }
  @file_change = :remove(name)
}

pub fn Workspace.files_of(self, number: Number) -> [File] { @files.get(number) else [] }

pub fn Workspace.file(self, number: Number, name: Str) -> read File? {
  @files_of(number).first_where(file => file.name == name)
}

// Returns none if the highest number that there is has been used.
pub fn Workspace.next_number(self) -> Number? {
  claim if result is some(next) {
    (every number, _ in @journal.register.records { number < next })
      and every number, _ in @files { number < next }
  }

  var highest = @journal.register.highest_number()
  for number, _ in @files { highest = max(highest, number) }
  Number(try highest.checked_add(1))
}

// The numbers that just one file has, and that aren't in the register, in order.
pub fn Workspace.unregistered(self) -> List<Number> {
  @files.keys()
    .filter(number => @files[number].size == 1 and not @journal.register.records.has(number))
    .sorted()
}
