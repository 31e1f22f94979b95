// The folder of new versions and the folder of originals. A file is known by its path below both,
// and no symbolic link below either is followed, except to see what a skipped name leads to.
part copying, creating, drafts, listing, removing, replacing, skipping

import file_changes
import file_details
import file_trees
import io
import system { FileId, FileKind, FsError }
import unix { FileControl, FileInfo, Metadata, Process }
import ./blocks { BlockSize, Layout }
import ./failure { Failure }
import ./identity { Identity }
import ./links { Destination }
import ./obsolete
import ./output { Refusal, say }
import ./rights { Kept, Rights }
import ./sources { Fingerprints, Source, Sources }

pub type Folders {
  sources: Sources,
  fingerprints: Fingerprints,
  target: io.Folder,
  real_target: Text,  // the target's absolute path, with no link in it and a slash at its end
  is_root: Bool,
  spared: Spared,
  pub readonly device: Int,
  pub readonly block: BlockSize,
  pub readonly scope: Scope,
}

// What a run may do besides replacing files. `listed` has the files to remove, if there's a list.
// `skipped` has the files to leave as they are.
pub data Scope { may_create: Bool, listed: Set<Text>?, skipped: Set<Text> }

pub fn Scope.only_replaces(self) -> Bool { not @may_create and @listed is none }
pub fn Scope.lists(self, name: Str) -> Bool { @listed is some(names) and names.has(name) }
pub fn Scope.skips(self, name: Str) -> Bool { @skipped.has(name) }

pub fn Folders.new(
  take sources: Sources,
  target_path: Path,
  take target: io.Folder,
  take scope: Scope,
) -> Folders {
  metadata = file_details.metadata_of(target)
  real_target = real_folder_path(target_path)
  spared = find_spared(target, real_target, scope.skipped)
  fingerprints = sources.fingerprints(() => files_that_may_go(target, sources, scope))
  Folders {
    sources,
    fingerprints,
    target,
    real_target,
    is_root: Process.user() == 0,
    spared,
    device: metadata.device,
    block: metadata.block_size,
    scope,
  }
}

// The originals, listed files and abandoned drafts, each with its names.
fn files_that_may_go(
  target: io.Folder,
  sources: Sources,
  scope: Scope,
) -> Map<Identity, List<Text>> {
  var names = sources.entries.map(entry => entry.name)
  for folder in Set.of(names.map(name => Text(split_name(name).0))) {
    names.append(drafts_in(target, folder) catch _ { continue })
  }

  if scope.listed is some(listed) { names.append(listed.keys()) }
  var files = Map<Identity, List<Text>>()
  for name in names {
    // One that can't be looked up will fail, and so stay.
    found = look_up(target, name) catch _ { continue }
    if found is some(file) { files.get_or_insert(Identity(file), []).push(name) }
  }

  files
}

// The space that replacing or removing this file should give back, as things stand now.
pub fn Folders.frees(self, name: Str) -> Size {
  claim if succeeds and result > 0 {
    last Folders.original(_, name) returned file and file.links <= 1 and result == file.blocks * 512
  }

  // Linux only tells of writers, and not to every user. Space that a reader holds fails to appear.
  blocks.freed_by_unlinking(@original(name), @target.is_open_for_writing(name) == true)
}

spec fn was_synced(folder: io.Folder, name: Str) -> Bool {
  any io.Folder.sync(synced_in, path) returned _ { identical(synced_in, folder) and path == name }
}

// Makes sure that a file which is new or gone already will stay so through a power cut. If its
// folder is gone too, this syncs nothing, which README.md gives as a limit.
pub fn Folders.confirm(self, name: Str) {
  claim if succeeds {
    io.Folder.sync.calls.size == 2 and io.Folder.sync never failed
  }

  claim if succeeds {
    was_synced(@target, name) and was_synced(@target, split_name(name).0)
  }

  @target.sync(name)
  @target.sync(split_name(name).0)
}

// Has the disk finish its background work, which is when Btrfs and XFS free blocks. Nothing depends
// on that succeeding, since the room is measured afterward and each file is synced by itself.
pub fn Folders.hurry_freeing(self) { _ = FileControl.sync_filesystem(@target.handle) }

// Returns none too for a name that can't be reached, and so can't be changed.
fn look_up(folder: io.Folder, name: Str) -> Metadata? {
  file_details.metadata_in(folder, name) catch io.Error { reason: :link | :denied | :invalid, .. } {
    none
  }
}

fn Folders.original(self, name: Str) -> Metadata {
  claim if succeeds {
    any file_details.metadata_in(folder, path) returned found {
      identical(folder, @target) and path == name and found == result
    }
  }

  original = file_details.metadata_in(@target, name) else fail @target.error(name, :missing)
  if original.kind is not :file { fail @target.error(name, why_not_a_file(original.kind)) }
  @check_disk(name)
  original
}

// Fails unless this name's folder exists, and is on the target's disk.
fn Folders.check_disk(self, name: Str) {
  // The folder is asked and not the file, whose device on an overlay may be its layer's.
  device = @target.with_parent(name, (folder, _) => file_details.metadata_of(folder).device)
  if device != @device { fail @target.error(name, :cross_device) }
}

// Whether anything has this name in the target.
pub fn Folders.has(self, name: Str) -> Bool { file_details.metadata_in(@target, name) is not none }

table why_not_a_file(kind: FileKind) -> FsError {
  :folder => :is_folder
  :link   => :link
  else    => :not_file
}

// A folder's absolute path, with no link in it and a slash at its end.
fn real_folder_path(path: Path) -> Text { io.real_path(path).trim_suffix("/") + "/" }

// Splits a path into its folder, which is "" for the top one, and its last name.
fn split_name(path: Str) -> (Str, Str) {
  if path.cut_last('/') is (folder, some(name)) { (folder, name) } else { ("", path) }
}
