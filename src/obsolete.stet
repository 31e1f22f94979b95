// Reads the list of obsolete files, which has a path below the target on each line.
import system
import ./orderings
import ./output { Refusal }

pub fn parse(list: [u8]) -> Set<Text> {
  var names = Set<Text>()
  for line in system.decode_file_name(list).lines() {
    if orderings.is_ignored(line) { continue }
    name = orderings.name_in(line)
    if name.starts_with("/") { fail refusal(line.trim(), "it's an absolute path") }
    if name.split('/').has("..") { fail refusal(line.trim(), "it has .. as a part") }
    names.add(tidied(name))
  }

  names
}

pub fn refusal(name: Str, reason: Str) -> Refusal {
  Refusal { message: "{name} can't be listed for removal: {reason}" }
}

// Gives a path one spelling, so that no other gets it past a check. One that can only be a folder's
// keeps a slash at its end, and so never leads to a file.
fn tidied(name: Str) -> Text {
  parts = name.split('/').list()
  path = parts.filter(part => part is not "" | ".").join("/")
  if path == "" { "./" } else if parts.last() is some("" | ".") { "{path}/" } else { path }
}
