// Keeps what a skipped name leads to from being changed under another name.
part of folders

// The skipped names, by where they lead. `by_identity` has the files with one link, since two names
// for such a file are one name to the disk. `drafts` has the paths below the target that are named
// like a draft.
data Spared {
  by_path: Map<Text, Text> = Map(),
  by_identity: Map<Identity, Text> = Map(),
  drafts: List<Text> = [],
}

fn find_spared(target: io.Folder, top: Str, skipped: Set<Text>) -> Spared {
  var spared = Spared {}
  for name in skipped {
    place = destination(target, top, name) else continue
    _ = spared.by_path.get_or_insert(place.path, name)
    if place.file is some(file) and file.links <= 1 {
      _ = spared.by_identity.get_or_insert(Identity(file), name)
    }

    below = place.path.strip_prefix(top)?.trim_suffix("/") else continue
    if is_named_like_draft(below) { spared.drafts.push(below) }
  }

  spared
}

fn destination(target: io.Folder, top: Str, name: Str) -> Destination? {
  links.follow(target, top, name) catch e {
    // A name that can't even be looked up may still be skipped. But if the disk won't say where a
    // link goes, any file might be the one to spare.
    if e.reason is not :denied | :invalid and has_link(target, name.trim_suffix("/")) {
      fail Refusal { message: "can't tell where the skipped {name} leads ({e.unquoted()})" }
    }

    Destination { path: "{top}{name}/", file: none }
  }
}

// Whether this name is known to be a symbolic link, or to go through one.
fn has_link(target: io.Folder, name: Str) -> Bool {
  found = file_details.metadata_in(target, name) catch e { return e.reason is :link }
  found?.kind is some(:link)
}

// Finds a skipped name that leads to this absolute path, or to a folder that it's in.
fn Spared.name_for(self, path: Str) -> Text? {
  if @by_path.is_empty() { return none }
  var place = ""
  for part in path.trim_suffix("/").split('/') {
    place.add("{part}/")
    if @by_path.get(place) is some(name) { return name }
  }

  none
}

// Finds a skipped name that leads to this path below the target, or to a folder that it's in.
fn Folders.spared_for(self, name: Str) -> Text? { @spared.name_for(@real_target + name) }

// Finds a skipped name whose file or folder would be changed by doing this file.
pub fn Folders.skipped_in_way(self, name: Str) -> Text? {
  if @spared_for(name) is some(skipped) { return skipped }
  if not @scope.lists(name) and @skip_sparing_draft(name) is some(skipped) { return skipped }
  if @spared.by_identity.is_empty() { return none }
  file = try look_up(@target, name)
  @spared.by_identity.get(Identity(file))
}
