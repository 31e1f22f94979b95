// What replacing and creating have in common: measuring a source, and writing it to a draft.
part of folders

// How a source file is to be copied. `need` is the space that its copy takes.
pub data NewVersion { layout: Layout, need: Size }

fn Folders.measure(self, source: io.File) -> NewVersion {
  layout = blocks.layout_of(source, @block)
  NewVersion { layout, need: blocks.space_for_copy(source, layout) }
}

// Fails if this file's source has changed since the run started, or is open for writing.
pub fn Folders.open_source(self, name: Str) -> Source { @sources.open(name, @fingerprints) }

// Gives an empty draft its source's contents and the `wanted` rights. Returns the space it took.
fn Folders.fill(self, draft: FileId, source: Source, layout: Layout, wanted: Rights) -> Size {
  claim if succeeds {
    last FileInfo.stat_of(draft) returned :ok(written) and result == written.blocks * 512
  }

  claim if succeeds {
    Sources.write_copy returned _
      and (not @is_root or rights.give_owner(draft, wanted.model()) returned _)
  }

  // A created file is given a mode, and never one with set-ID bits.
  claim if succeeds and wanted is :of_source(_) { FileControl.chmod_in returned :done }
  claim before FileControl.chmod_in(file, _, mode) {
    file == draft and (wanted is :of_original(_) or (mode & 0o6000) == 0)
  }

  {
    wanted.give_before_writing(draft, @is_root)
    @sources.write_copy(source, layout, draft)
    blocks.allocated(wanted.give_after_writing(draft, @is_root))
  } catch FsError(reason) {
    fail @target.error(source.name, reason)
  }
}
