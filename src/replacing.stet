// Replaces an original with its new version.
part of folders

// The space that a new version took, and the space that its original should give back.
pub data Swap { used: Size, freed: Size }

// A bare draft starts out private. The other kind inherits what it can of the original's rights,
// even if that's read-only.
const bare_draft = file_changes.SaveOptions { overwrite: :any_file }
const inheriting_draft = file_changes.SaveOptions { overwrite: :read_only }

const sticky_and_open_to_all = 0o1002

spec fn was_opened(file: io.File, folder: io.Folder, name: Str) -> Bool {
  any io.Folder.open(opened_in, path) returned opened {
    identical(opened_in, folder) and path == name and identical(opened, file)
  }
}

// Measures a file's new version, or returns none if the target has those bytes already.
pub fn Folders.examine(self, name: Str) -> NewVersion? {
  claim if succeeds and result is none {
    any blocks.have_same_bytes(first, second) returned true {
      was_opened(first, @sources.folder, name) and was_opened(second, @target, name)
    }
  }

  _ = @original(name)
  source = @sources.folder.open(name)
  if blocks.have_same_bytes(source, @target.open(name)) { return none }
  @measure(source)
}

// Writes the new version beside the original, syncs it, and renames it over the original, which
// nothing else ever touches. If this fails, the copy is removed.
pub fn Folders.replace(self, name: Str, version: NewVersion) -> Swap {
  proved require not @scope.skips(name)
  claim before Folders.fill(_, _, _, _, wanted) { wanted is :of_original(_) }
  claim before file_changes.PendingFile.commit(_) { Folders.fill returned _ }
  claim if succeeds { file_changes.PendingFile.commit returned _ }
  claim never fails Failure { is_lack_of_room: true, .. }

  source = @open_source(name)
  kept = Kept(@target.open(name))
  file_changes.with_uncommitted_file_in(@target, name, @draft_options(name, kept), draft => {
    original = draft.replaces else fail @target.error(name, :missing)
    if not original.is_same_file(kept.original) { fail @target.error(name, :changed) }
    used = @fill(draft.file, source, version.layout, :of_original(kept))

    // The original may have gained or lost a link since it was measured for the plan.
    freed = @frees(name)
    draft.commit()
    Swap { used, freed }
  })
}

// Only the library can copy some attributes. And it only refuses a file that may have been planted
// in a folder such as /tmp if the draft is to inherit from it.
fn Folders.draft_options(self, name: Str, kept: Kept) -> file_changes.SaveOptions {
  mode = @target.with_parent(name, (folder, _) => file_details.metadata_of(folder).mode)
  may_be_planted = (mode & sticky_and_open_to_all) == sticky_and_open_to_all
    and (kept.original.user != Process.user() or kept.original.links > 1)
  if may_be_planted or kept.has_opaque_names() { inheriting_draft } else { bare_draft }
}
