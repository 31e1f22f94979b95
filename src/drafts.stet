// A draft is the hidden copy in which a file or a folder is made, before it gets its name. This
// names drafts, finds those that a killed run abandoned, and removes them unless they're spared.
part of folders

// A draft's name has room for 222 bytes of its file's name, which is cut between two characters.
const shortest_cut_name = 219

fn is_named_like_draft(path: Str) -> Bool { file_trees.is_unfinished(split_name(path).1) }

// The library calls a file's draft .NAME.HASH.saving~, with only the start of a NAME that's too
// long for that.
fn is_draft_of(draft: Str, name: Str) -> Bool {
  ((draft_folder, draft_base), (folder, base)) = (split_name(draft), split_name(name))
  middle = draft_base.strip_prefix(".")?.strip_suffix(".saving~") else return false
  (start, _) = middle.cut_last('.')
  draft_folder == folder
    and (start == base or (start.size >= shortest_cut_name and base.starts_with(start)))
}

// The path that a folder has while it's being made.
fn folder_draft(path: Str) -> Text {
  base = split_name(path).1
  "{path.trim_suffix(base)}.{base.first_bytes(shortest_cut_name)}.folder.saving~"
}

// The paths of all that's named like a draft in this folder of the target.
fn drafts_in(target: io.Folder, folder: Str) -> List<Text> {
  prefix = if folder == "" { "" } else { "{folder}/" }
  names = target.list_names(folder) catch io.Error {
    reason: :missing | :not_folder | :denied,
    ..,
  } {
    return []
  }

  names.filter(name => is_named_like_draft(name)).map(name => "{prefix}{name}")
}

// Finds a skipped name that leads to a draft of this file, which a new draft would remove.
fn Folders.skip_sparing_draft(self, name: Str) -> Text? {
  @spared_for(try @spared.drafts.first_where(draft => is_draft_of(draft, name) and @has(draft)))
}

// The files that may have an abandoned draft, the abandoned drafts of folders, and the space that
// all of those hold.
pub data Abandoned { of_files: List<Text> = [], folders: List<Text> = [], space: Size = 0 }

pub fn Abandoned.is_empty(self) -> Bool { @of_files.is_empty() and @folders.is_empty() }

// Finds the drafts of these files that a killed run left behind, apart from any that are spared.
pub fn Folders.abandoned(self, names: [Text]) -> Abandoned {
  var found = Abandoned {}, drafts_by_folder = Map<Text, List<Text>>(), counted = Set<Text>()
  for name in names {
    folder = split_name(name).0
    if @spared_for(folder) is not none { continue }
    if not drafts_by_folder.has(folder) {
      drafts_by_folder[folder] = drafts_in(@target, folder)
      if @abandoned_folder(name) is some((draft, space)) and not counted.has(draft) {
        counted.add(draft)
        found.folders.push(draft)
        found.space += space
      }
    }

    if drafts_by_folder[folder].is_empty() or @skip_sparing_draft(name) is not none { continue }
    for draft in drafts_by_folder[folder] {
      // One that's listed is counted when its removal is.
      if not is_draft_of(draft, name) or @scope.lists(draft) { continue }
      found.of_files.push(name)
      if counted.has(draft) { continue }
      counted.add(draft)
      metadata = file_details.metadata_in(@target, draft) else continue
      found.space += blocks.freed_by_unlinking(metadata, is_held_open: false)
    }
  }

  found
}

// Finds the hidden folder that a killed run left on its way to this file, and the space it holds.
fn Folders.abandoned_folder(self, name: Str) -> (Text, Size)? {
  if not @scope.may_create { return none }
  draft = folder_draft(try @missing_above(name).first())
  if @spared_for(draft) is not none { return none }
  found = try file_details.metadata_in(@target, draft)
  if found.kind is :folder { (draft, blocks.allocated(found)) } else { none }
}

// Removes what `abandoned` finds for these files, and returns the space of the drafts that went.
pub fn Folders.remove_abandoned(self, names: [Text]) -> Int {
  found = @abandoned(names)
  for name in found.of_files {
    @remove_draft_of(name) catch e { say("note: a draft may be left ({e.unquoted()})") }
  }

  for draft in found.folders {
    @remove_abandoned_folder(draft) catch e { say("note: a draft may be left ({e.unquoted()})") }
  }

  if found.is_empty() { 0 } else { found.space - @abandoned(names).space }
}

// Starting a draft removes the abandoned one of that file, and nothing else. Don't use
// `file_changes.remove_temps` here, which would also remove an original with a name like
// tmp-1-2-3-4.
fn Folders.remove_draft_of(self, name: Str) {
  file_changes.with_uncommitted_file_in(@target, name, inheriting_draft, _ => {})
}

// One that something has been put in stays.
fn Folders.remove_abandoned_folder(self, draft: Str) { _ = @target.remove_folder_if_empty(draft) }
