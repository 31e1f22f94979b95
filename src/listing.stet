// Lists the batch's files, and refuses a batch that could harm its own sources, reserve or lists.
part of folders

// Returns the names of the batch's files, which are all those in the source folder or the list.
pub fn Folders.names(self) -> List<Text> {
  real_source = real_folder_path(@sources.path)
  for entry in @sources.entries { @check_source_entry(entry, real_source) }
  var names = @sources.entries.map(entry => entry.name)
  if @scope.listed is some(listed) {
    @check_obsolete(listed, kept: names, real_source: real_source)
    names.append(listed.keys())
  }

  names.sorted()
}

// Fails unless this is a regular file that isn't a draft, and whose original is outside the source.
fn Folders.check_source_entry(self, entry: io.Entry, real_source: Str) {
  if entry.stat.kind is not :file {
    fail @sources.folder.error(entry.name, why_not_a_file(entry.stat.kind))
  }

  if is_named_like_draft(entry.name) {
    fail Refusal {
      message: "{@sources.folder.name_of(entry.name)} is named like an unfinished copy",
    }
  }

  if (@real_target + entry.name).starts_with(real_source) {
    fail Refusal { message: "{@target.name_of(entry.name)} is inside the folder of new versions" }
  }
}

// Fails if a listed name leads into the source folder, or is in it too. Its files are `kept`.
fn Folders.check_obsolete(self, listed: Set<Text>, kept: [Text], real_source: Str) {
  for name in listed {
    if "{@real_target}{name}/".starts_with(real_source) {
      fail obsolete.refusal(name, "it leads into the folder of new versions")
    }
  }

  // Two names for a file with one link are one name to the disk, as when it ignores case.
  var originals = Set<Identity>()
  for name in kept {
    if look_up(@target, name) is some(file) and file.links <= 1 { originals.add(Identity(file)) }
  }

  for name in listed {
    is_original = look_up(@target, name) is some(file) and originals.has(Identity(file))
    if is_original or look_up(@sources.folder, name.trim_suffix("/")) is not none {
      fail obsolete.refusal(name, "it's in the folder of new versions too")
    }
  }
}

// Fails if a listed name leads to this file, which the same command will need again.
pub fn Folders.check_unlisted(self, path: Path, role: Str) {
  listed = @scope.listed else return
  file = file_details.metadata(path, follow: true) else fail io.error(path, :missing)
  for name in listed {
    if is_at(@target, name, file) { fail obsolete.refusal(name, "it's {role}") }
  }
}

// Fails unless shrinking this file would make room in the target, and harm none of the batch.
pub fn Folders.check_reserve(self, reserve: Metadata, names: [Text]) {
  claim if succeeds {
    reserve.device == @device and every name in names {
      is_not_at(@target, name, reserve) and is_not_at(@sources.folder, name, reserve)
    }
  }

  if reserve.device != @device { fail Refusal { message: "the reserve is on another disk" } }
  for name in names {
    if is_at(@target, name, reserve) or is_at(@sources.folder, name, reserve) {
      fail Refusal { message: "the reserve is {name}, which is part of the batch" }
    }
  }
}

// Fails if a skipped name leads to the reserve, which a run may shrink or fill.
pub fn Folders.check_unskipped(self, reserve: Path) {
  if @spared.by_path.is_empty() { return }
  if @spared.name_for(io.real_path(reserve)) is some(name) {
    fail Refusal { message: "using the reserve would change {name}, which is skipped" }
  }
}

// Whether this name has been looked up in this folder, and didn't lead to the file.
spec fn is_not_at(folder: io.Folder, name: Str, file: Metadata) -> Bool {
  any is_at(looked_in, looked_up, sought) returned false {
    identical(looked_in, folder) and looked_up == name and sought == file
  }
}

fn is_at(folder: io.Folder, name: Str, file: Metadata) -> Bool {
  look_up(folder, name) is some(metadata) and metadata.is_same_file(file)
}
