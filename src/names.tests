test "a record's file begins with its number" {
  expect number_of("0007-use-postgres.md") == 7
  expect number_of("7.md") == 7
  expect number_of("12345-large.md") == 12345
  expect number_of("0007-24-07-support.md") == 7
}

test "other files aren't records" {
  file =
    each("README.md", "0000-template.md", "0007-a.txt", "7a.md", "-7.md", "2026-03-01-notes.md")
  expect number_of(file) is none
}

type Year = Int where 1000 <= it <= 9999
type Month = Int where 1 <= it <= 12
type Day = Int where 1 <= it <= 31

test "no name that begins with a date is a record's" (
  year: Year,
  month: Month,
  day: Day,
  rest: Text,
) {
  width = each(1, 2)
  after = each("", "-", "_", " ", ".", "T", "th", "—")
  if after.is_empty() and rest.get(0) is some('0'..='9') { return }  // That's another day, or none.
  expect number_of("{year}-{month.zero_pad(width)}-{day.zero_pad(width)}{after}{rest}.md") is none
}

test "a file is named for its title" {
  expect file_for(7, "Use Postgres, not MySQL!") == "0007-use-postgres-not-mysql.md"
  expect file_for(7, "../Café menu") == "0007-cafe-menu.md"
  expect file_for(7, "決定") == "0007-decision-df3535a6.md"
  expect file_for(7, "x".repeat(300)) == "0007-{"x".repeat(60)}-0d4e2ca9.md"
  expect file_for(2026, "24/07 support") == "2026-decision-24-07-support.md"
}

test "a new file always has the number that it was given" (number: Number, title: Text) {
  expect number_of(file_for(number, title)) == number
}

test "so does a renumbered one" (number: Number, rest: Text) {
  expect number_of(renumbered("7-{rest}.md", number)) == number
  expect number_of(renumbered("7-03-01-notes.md", 2026)) == 2026
}

test "a reference names a record or a clause" {
  expect parse_reference("7") == Reference { number: 7 }
  expect parse_reference("0007.Backups") == Reference { number: 7, label: "backups" }
  expect parse_reference(each("", "0", "-1", "7.", ".a", "7.a b", "7.a.b", "9".repeat(30))) is none
  expect "{ClauseId { number: 7, label: "backups" }}" == "0007.backups"
}

test "a renumbered file keeps the rest of its name" {
  expect renumbered("7-Use_it-now.md", 12) == "0012-Use_it-now.md"
  expect renumbered("7.md", 12) == "0012-decision.md"
}

table Word   | text: Str {
  plain      | "use"
  letter     | "C"
  plus       | "C++"
  sharp      | "C#"
  number     | "2"
  less       | "<2"
  percent    | "2%"
  russian    | "заказы"
  greek      | "αρχεία"
  japanese   | "決定"
  half_latin | "Cø"
  emoji      | "👍"
  long       | "internationalization-and-localization-of-every-message-we-ever-print"
}

fn file_for_words(words: [Word]) -> Text { file_for(7, words.map(word => word.text).join(" ")) }

test "titles that differ in a word get different files" (before: List<Word>, after: List<Word>) {
  files = Word.all.map(word => file_for_words(before + [word] + after))
  expect Set.of(files + [file_for_words(before + after)]).size == files.size + 1
}

test "a slug is what follows the number, and a bare number gains one when it moves" {
  expect slug_of("0002-use-redis.md") == "use-redis" and slug_of("7.md") is none
  file = each("0002-use-redis.md", "7-.md", "7.md")
  expect slug_of(renumbered(file, 12)) == moved_slug(file)
}
