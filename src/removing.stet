// Removes the files that are listed as obsolete.
part of folders

// Fails if a listed name is in the source too, whose files are `kept`.
fn Folders.check_obsolete(self, listed: Set<Text>, kept: [Text]) {
  // Two names for a file with one link are one name to the disk, as when it ignores case.
  var originals = Set<(Int, Int)>()
  for name in kept {
    if look_up(@target, name) is some(file) and file.links <= 1 {
      originals.add((file.device, file.inode))
    }
  }

  for name in listed {
    is_original = look_up(@target, name) is some(file) and originals.has((file.device, file.inode))
    if is_original or look_up(@sources.folder, name.trim_suffix("/")) is not none {
      fail obsolete.refusal(name, "it's in the folder of new versions too")
    }
  }
}

// Fails if a listed name leads to this file, which the same command will need again.
pub fn Folders.check_unlisted(self, path: Path, role: Str) {
  listed = @scope.listed else return
  file = file_details.metadata(path, follow: true) else fail io.error(path, :missing)
  for name in listed {
    if is_at(@target, name, file) { fail obsolete.refusal(name, "it's {role}") }
  }
}

// The space that removing this file should give back, or none if it isn't there. Fails unless it's
// a regular file on the target's disk.
pub fn Folders.removal_frees(self, name: Str) -> Size? {
  if @has(name) { @frees(name) } else { none }
}

// Whether removing this file should give its inode back.
pub fn Folders.is_only_name(self, name: Str) -> Bool {
  look_up(@target, name) is some(file) and file.links <= 1
}

// Removes a listed file, and returns what `removal_frees` said of it. `confirm` makes that durable.
pub fn Folders.remove(self, name: Str) -> Size? {
  require @scope.lists(name)
  proved require not @scope.skips(name)

  // It has just been seen to be a regular file on the target's disk.
  claim before io.Folder.remove(folder, path, _) {
    identical(folder, @target)
      and path == name
      and @scope.lists(path)
      and last Folders.original(_, name) returned file
      and file.kind is :file
  }

  claim if succeeds {
    if result is none { Folders.has(_, name) returned false } else { io.Folder.remove returned _ }
  }

  freed = try @removal_frees(name)
  @target.remove(name, durable: false)
  freed
}
