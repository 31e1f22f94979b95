// Creates the files that have no original, and the folders that they need.
part of folders

// The rename itself fails if anything has the name. The draft is private until it's filled.
const creation_options = file_changes.SaveOptions { overwrite: :nothing }

// Measures a file that's to be created.
pub fn Folders.examine_new(self, name: Str) -> NewVersion { @measure(@sources.folder.open(name)) }

// The room for the folders that this file lacks, each of which counts as one block.
pub fn Folders.room_for_folders(self, name: Str) -> Size { @folders_to_make(name).size * @block }

// Fails if this file's name is taken, or if no folders could lead to it on the target's disk.
fn Folders.folders_to_make(self, name: Str) -> List<Text> {
  if @has(name) { fail @target.error(name, :exists) }
  missing = @missing_above(name)
  @check_disk(missing.first() else name)
  missing
}

// The folders on the way to this name that the target doesn't have, from the top down.
fn Folders.missing_above(self, name: Str) -> List<Text> {
  var missing = List<Text>(), folder = split_name(name).0
  while folder != "" and not @has(folder) {
    missing.push(folder)
    folder = split_name(folder).0
  }

  missing.reversed()
}

// Writes a hidden copy, syncs it, and gives it the name if that's still free. Returns the space
// that it took. If this fails, the copy is removed, but the folders that are counted in `made`
// stay.
pub fn Folders.create(self, name: Str, version: NewVersion, edit made: Size) -> Size {
  proved require not @scope.skips(name)
  claim before file_changes.with_uncommitted_file_in(_, path, options, _) {
    path == name and options.overwrite is :nothing
  }

  claim before Folders.fill(_, _, _, _, wanted) { wanted is :of_source(_) }
  claim before file_changes.PendingFile.commit(_) { Folders.fill returned _ }
  claim if succeeds { file_changes.PendingFile.commit returned _ }
  claim never fails Failure { is_lack_of_room: true, .. }

  source = @open_source(name)
  model = file_details.metadata_of(source.file)
  missing = @folders_to_make(name)

  // A killed run may have made the lowest folder that exists, and not have synced its name.
  lowest = split_name(missing.first() else name).0
  if lowest != "" { @target.sync(split_name(lowest).0) }
  for folder in missing {
    if @make_folder(folder) { made += 1 }
  }

  file_changes.with_uncommitted_file_in(@target, name, creation_options, draft => {
    used = @fill(draft.file, source, version.layout, :of_source(model))
    draft.commit()
    used
  })
}

// Makes a folder like the source's, unless something has just taken the name. It's hidden until it
// has its mode and owner, since the next run couldn't tell an unfinished one from the user's own.
fn Folders.make_folder(self, name: Str) -> Bool {
  claim before file_details.set_metadata(_, _, mode) {
    mode is some(bits) and (bits & 0o6700) == 0o700
  }

  claim before io.Folder.rename_new(_, from, _) {
    folder_draft returned from and file_details.set_metadata returned _
  }

  model = file_details.metadata_of(@sources.folder.subfolder(name))
  @target.with_parent(name, (parent, base) => {
    draft = folder_draft(base)
    if parent.exists(draft) { fail parent.error(draft, :exists) }
    parent.make_folders(draft, mode: 0o700, durable: false)
    {
      rights.give_to_folder(parent, draft, model, @is_root)
      parent.rename_new(draft, base)
      true
    } catch e {
      _ = parent.remove_folder_if_empty(draft)
      if e is io.Error { reason: :exists, .. } { false } else { fail e }
    }
  })
}
