// Reads the required orderings. Each line is a chain such as `schema.sql -> app.conf -> VERSION`,
// in which each file has to be done before the next.
import graph
import system

// A file of the batch. `after` has the positions of the files that must be done before it.
pub data Item { name: Text, after: List<Size> }

pub type Problem =
  | no_arrow(line_number: Int)
  | unknown_file(line_number: Int, name: Text)
  | cycle(names: List<Text>)

pub fn Problem.message(self) -> Text {
  match self {
    :no_arrow(line_number) =>
      "line {line_number} of the orderings should look like: first -> second"
    :unknown_file(line_number, name) =>
      "line {line_number} of the orderings names \"{name}\", which isn't in the batch"
    :cycle(names) => "the orderings go in a circle: {names.join(" -> ")} -> {names[0]}"
  }
}

// Returns the files with their orderings, arranged so that each comes after those that it follows.
pub fn arrange(names: [Text], orderings: [u8]) -> List<Item> {
  pairs = parse(system.decode_file_name(orderings), Set.of(names))
  sorted = match graph.dependency_order(names, pairs) {
    :sorted(sorted) => sorted
    :cycle(cycle) => fail Problem.cycle(cycle.reversed())
  }

  var items = sorted.map(name => Item { name, after: [] }), positions = Map<Text, Size>()
  for position, name in sorted { positions[name] = position }
  for (later, earlier) in pairs {
    items[positions[later]].after.push_unique(positions[earlier])
  }

  items
}

pub fn is_ignored(line: Str) -> Bool { line.is_blank() or line.trim_start().starts_with("#") }

pub fn name_in(text: Str) -> Str { text.trim().trim_prefix("./") }

// Returns each ordering as the later file's name and the earlier one's.
fn parse(text: Str, names: Set<Text>) -> List<(Text, Text)> {
  var pairs = List<(Text, Text)>()
  for index, line in text.lines() {
    if is_ignored(line) { continue }
    chain: List<Text> = line.split_text("->").map(name => name_in(name))
    if chain.size < 2 { fail Problem.no_arrow(index + 1) }

    // A misspelled name mustn't quietly turn an ordering off.
    if chain.first_where(name => not names.has(name)) is some(name) {
      fail Problem.unknown_file(index + 1, name)
    }

    for at in 1..chain.size { pairs.push((chain[at], chain[at - 1])) }
  }

  pairs
}
