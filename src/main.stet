import ./names

fn main() { Console.print(names.file_for(1, "Record decisions")) }
