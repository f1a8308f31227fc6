// Lays out what a console shows. Each function returns lines, with no prefixes or line ends.
import unicode
import ./protocol { Verb }
import ./stop { Stop }

pub fn help() -> List<Text> {
  columns(Verb.all.map(verb => row([verb.form, verb.purpose])))
}

pub fn status(stop: Stop) -> List<Text> {
  columns(stop.crew.map((name, mechanic) => row(["mechanic", name, mechanic.skills.join(",")])))
}

fn row(cells: [Str]) -> List<Text> { cells.map(cell => Text(cell)) }

fn columns(rows: [List<Text>]) -> List<Text> {
  unicode.format_table(rows, []).lines().map(line => Text(line.trim_end()))
}
