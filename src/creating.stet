// Creates the files that have no original.
part of folders

// The rename itself fails if anything has the name. The draft is private until it's filled.
const creation_options = file_changes.SaveOptions { overwrite: :nothing }

// The bits of a source's mode that are passed on, which is all but the set-ID bits.
const passed_on_bits = 0o1777

// Measures a file that's to be created.
pub fn Folders.examine_new(self, name: Str) -> NewVersion {
  @check_free(name)
  source = @source.open(name)
  @measure(source, source.stat())
}

// Fails unless a file could be created with this name, as things stand now.
pub fn Folders.check_free(self, name: Str) {
  if @has(name) { fail @target.error(name, :exists) }
  @check_disk(name)
}

// Writes a hidden copy, syncs it, and gives it the name if that's still free. If this fails, the
// copy is removed. Returns the space that it took.
pub fn Folders.create(self, name: Str, version: NewVersion) -> Size {
  source = @source.open(name)
  model = file_details.metadata_of(source)
  @check_free(name)
  file_changes.with_uncommitted_file_in(@target, name, creation_options, draft => {
    used = @fill_new(draft.file, source, version.layout, model) catch FsError(reason) {
      fail @target.error(name, reason)
    }

    if source.stat() != version.stat { fail source.error(:changed) }
    draft.commit()
    used
  })
}

fn Folders.fill_new(self, draft: FileId, source: io.File, layout: Layout, model: Metadata) -> Size {
  blocks.write_copy(source, layout, draft)
  if @gives_owners {
    if FileControl.chown_in(draft, [], model.user, model.group) is :failed(reason) { fail reason }
  }

  if FileControl.chmod_in(draft, [], model.mode & passed_on_bits) is :failed(reason) { fail reason }
  match FileInfo.stat_of(draft) {
    :ok(written) => blocks.allocated(written)
    :failed(reason) => fail reason
  }
}
