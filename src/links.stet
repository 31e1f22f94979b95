// Works out where a name below the target leads, wherever its symbolic links go. This is the only
// code that looks outside the command's own files, and it reads nothing but links and metadata.
import file_details
import io
import system
import unix { Metadata }

const most_links = 40  // Linux gives up after following this many.

// `path` is absolute, has no link in it, and ends with a slash. `file` is what's there, if
// anything.
pub data Destination { path: Text, file: Metadata? }

// Follows `name` as Linux would, but on to a place that doesn't exist yet. `top` is the target's
// own path, in a Destination's form. Returns none if the name can't lead anywhere, as in a circle.
pub fn follow(target: io.Folder, top: Str, name: Str) -> Destination? {
  var here = Destination { path: top, file: none }, ahead = parts_of(name), followed = 0
  while ahead.pop() is some(part) {
    if here.file is some(file) and file.kind is not :folder { return none }
    if part is "" | "." { continue }
    if part == ".." {
      here = Destination { path: "{here.path.trim_suffix("/").cut_last('/').0}/", file: none }
      continue
    }

    // The folders above the target are known to be real, and this user may not be able to look.
    path = here.path + part
    if top.starts_with("{path}/") {
      here = Destination { path: "{path}/", file: none }
      continue
    }

    file = look_at(target, top, path) else return missing(path, ahead)
    if file.kind is not :link {
      here = Destination { path: "{path}/", file }
      continue
    }

    followed += 1
    if followed > most_links { return none }
    text = system.decode_file_name(read_link(target, top, path))
    if text.starts_with("/") { here = Destination { path: "/", file: none } }
    ahead.append(parts_of(text))
  }

  here
}

// The parts of a path, with the first at the end.
fn parts_of(path: Str) -> List<Text> { path.split('/').map(part => Text(part)).reversed() }

// A missing folder can't be left by `..`, so then it's making that folder that would matter.
fn missing(path: Str, ahead: [Text]) -> Destination {
  var whole = "{path}/"
  for part in reverse ahead {
    if part == ".." { break }
    if part is not "" | "." { whole.add("{part}/") }
  }

  Destination { path: whole, file: none }
}

// Below the target these go through its open folder, which takes a path of any length.
fn look_at(target: io.Folder, top: Str, path: Str) -> Metadata? {
  if path.strip_prefix(top) is some(name) { return file_details.metadata_in(target, name) }
  file_details.metadata(system.any_path(path), follow: false)
}

fn read_link(target: io.Folder, top: Str, path: Str) -> List<u8> {
  if path.strip_prefix(top) is some(name) { return file_details.link_target_in(target, name) }
  file_details.link_target(system.any_path(path))
}
