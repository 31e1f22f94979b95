// Keeps a skipped file from being changed along with another file.
part of folders

// The skipped files that another name could reach. `by_inode` has those with one link, since two
// names for such a file are one name to the disk. `drafts` has those named like a hidden copy.
data Exposed { by_inode: Map<(Int, Int), Text>, drafts: List<Text> }

fn find_exposed(target: io.Folder, skipped: Set<Text>) -> Exposed {
  var by_inode = Map<(Int, Int), Text>()
  for name in skipped {
    // One that the disk can't even look up may still be skipped.
    found = look_up(target, name) catch _ { continue }
    if found is some(file) and file.links <= 1 { by_inode[(file.device, file.inode)] = name }
  }

  drafts = skipped.keys().filter(name => file_trees.is_unfinished(split_name(name).1))
  Exposed { by_inode, drafts }
}

// Finds a skipped file that doing this one would change.
pub fn Folders.skipped_in_way(self, name: Str) -> Text? {
  if not @scope.lists(name) and @skipped_draft(name) is some(draft) { return draft }
  if @exposed.by_inode.is_empty() { return none }
  file = try look_up(@target, name)
  @exposed.by_inode.get((file.device, file.inode))
}

// Finds a skipped hidden copy of this file, which starting a new draft would remove.
fn Folders.skipped_draft(self, name: Str) -> Text? {
  (folder, base) = split_name(name)
  @exposed.drafts.first_where(draft => {
    split_name(draft).0 == folder and is_draft_of(split_name(draft).1, base) and @has(draft)
  })
}
