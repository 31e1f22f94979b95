// Removes the files that are listed as obsolete.
part of folders

// The space that removing this file should give back, or none if it isn't there. Fails unless it's
// a regular file on the target's disk.
pub fn Folders.removal_frees(self, name: Str) -> Size? {
  if @has(name) { @frees(name) } else { none }
}

// Whether removing this file should give its inode back.
pub fn Folders.is_only_name(self, name: Str) -> Bool {
  look_up(@target, name) is some(file) and file.links <= 1
}

// Removes a listed file, and returns what `removal_frees` said of it. `confirm` makes that durable.
pub fn Folders.remove(self, name: Str) -> Size? {
  require @scope.lists(name)
  proved require not @scope.skips(name)

  // It has just been seen to be a regular file on the target's disk.
  claim before io.Folder.remove(folder, path, _) {
    identical(folder, @target)
      and path == name
      and @scope.lists(path)
      and last Folders.original(_, name) returned file
      and file.kind is :file
  }

  claim if succeeds {
    if result is none { Folders.has(_, name) returned false } else { io.Folder.remove returned _ }
  }

  freed = try @removal_frees(name)
  @target.remove(name, durable: false)
  freed
}
