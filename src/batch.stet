// The files of a batch, and how far each has got.
//
// None of this is saved, since there may be no room for a journal. A run finds out what an earlier
// one did by comparing each file with its new version, or looking for it if it's obsolete.
import ./blocks { BlockSize }
import ./failure { as_failure }
import ./folders { Folders, NewVersion, Scope, Swap }
import ./jobs { Job }
import ./orderings { Item }

const first_margin_blocks = 4
const last_margin_blocks = 256

// What's done to a file.
pub type Kind = replace | create | remove

// What a file still needs.
pub type Change =
  | replace(NewVersion)
  | create(NewVersion, folder_room: Size)  // That room is for the folders that it lacks.
  | remove

pub type State =
  | to_do(Change)
  | to_confirm  // It's new or gone already, but a killed run may not have synced that.
  | changed(Kind)
  | confirmed              // It was new or gone already, and has been synced.
  | confirmed_behind_skip  // The same, but it must follow a skipped file, as must its followers.
  | skipped
  | failed(reason: Text)

// `after` has the positions of the entries that must be done first, which all come before this one.
// `margin` is the extra room that's left for a file once the disk has refused it.
pub data Entry { name: Text, after: List<Size>, state: State, margin: Size = 0 }

// Only a file that's done lets its followers go.
pub fn Entry.is_done(self) -> Bool { @state is :changed(_) | :confirmed }

// Whether a run that leaves the file like this may exit with 0. Its followers may still be held.
pub fn Entry.counts_as_success(self) -> Bool {
  @is_done() or @state is :skipped | :confirmed_behind_skip
}

// What's still to be done to this file, if anything can be.
pub fn Entry.kind(self) -> Kind? {
  :to_do(change) = @state else return none
  match change {
    :replace(_) => :replace
    :create(_, _) => :create
    :remove => :remove
  }
}

// The room that it takes to do this file, with its margin.
pub fn Entry.need(self) -> Size {
  :to_do(change) = @state else return 0
  match change {
    :replace(version) => version.need + @margin
    :create(version, folder_room) => version.need + folder_room + @margin
    :remove => @margin  // That stays 0, since only a copy is ever refused.
  }
}

// `examined` has the files whose abandoned drafts a run removes. It includes those that are only
// left because of a skip or their source, since their drafts would strand space.
pub type Batch { pub readonly entries: List<Entry>, pub readonly examined: List<Text> }
  claim are_in_order(@entries)

  // No step drops a file or an ordering.
  claim every method {
    @entries.size == (old @entries).size and every at, entry in @entries {
      entry.name == (old @entries)[at].name and entry.after == (old @entries)[at].after
    }
  }

  // No step makes work for a file that had none, or skips one.
  claim every method {
    every at, entry in @entries {
      (entry.kind() is none or (old @entries)[at].kind() is not none)
        and (entry.state is not :skipped or (old @entries)[at].state is :skipped)
    }
  }

// Whether no file is done unless all those that must come before it are.
pub spec fn are_in_order(entries: [Entry]) -> Bool {
  every entry in entries {
    if entry.is_done() {
      every first in entry.after { first < entries.size and entries[first].is_done() }
    }
  }
}

// Whether there's nothing to do to any file that the user skips, and no other is marked skipped.
pub spec fn obeys_skips(entries: [Entry], scope: Scope) -> Bool {
  every entry in entries {
    if scope.skips(entry.name) { entry.kind() is none } else { entry.state is not :skipped }
  }
}

// Whether the same files are done in both, but for any at the position `apart_from`.
spec fn are_same_done(earlier: [Entry], later: [Entry], apart_from: Size?) -> Bool {
  earlier.size == later.size
    and every at, entry in later { apart_from == at or entry.is_done() == earlier[at].is_done() }
}

// The changes that could still be made. Job `id` is for the entry at `positions[id]`.
pub data Pending { jobs: List<Job> = [], positions: List<Size> = [] }

// The jobs for those of these entries that have one, in the same order.
pub fn Pending.ids_of(self, positions: [Size]) -> List<Size> {
  var ids = Map<Size, Size>()
  for id, position in @positions { ids[position] = id }
  positions.filter_map(position => ids.get(position))
}

pub fn survey(folders: Folders, items: [Item]) -> Batch {
  claim result.entries.size == items.size
  claim obeys_skips(result.entries, folders.scope)
  claim every at, entry in result.entries {
    entry.name == items[at].name and entry.after == items[at].after and not entry.is_done()
  }

  var entries = List<Entry>(), examined = List<Text>()
  for item in items {
    finding = examine(folders, item.name)
    if finding is not :cant_examine(_) { examined.push(item.name) }
    state = first_state(folders, item.name, finding)
    entries.push(Entry { name: item.name, after: item.after, state })
  }

  Batch { entries, examined }
}

// Finds out from the disk how far each file has got, as the next run would.
pub fn Batch.surveyed_again(self, folders: Folders) -> Batch {
  survey(folders, @entries.map(entry => Item { name: entry.name, after: entry.after }))
}

// What the disk shows of a file when a run begins. No skip has any part in this.
type Finding =
  | needs(Change)
  | new_or_gone
  | unsteady_source(reason: Text)  // It has changed, or is open for writing.
  | cant_examine(reason: Text)

// The first row that fits wins. So a file that needs nothing lets its followers go even if it's
// skipped, and any other that's skipped is no trouble even if it would have failed.
fn first_state(folders: Folders, name: Str, finding: Finding) -> State {
  match (finding, folders.scope.skips(name)) {
    (:new_or_gone, _) => :to_confirm
    (_, true) => :skipped
    (:unsteady_source(reason) | :cant_examine(reason), false) => :failed(reason)
    (:needs(change), false) => match harm_to_skipped(folders, name) {
      some(reason) => :failed(reason)
      none => :to_do(change)
    }
  }
}

// Says why doing this file would, or might, change what a skipped name leads to.
fn harm_to_skipped(folders: Folders, name: Str) -> Text? {
  in_way = folders.skipped_in_way(name) catch e { return e.unquoted() }
  "that would change {try in_way}, which is skipped"
}

fn examine(folders: Folders, name: Str) -> Finding {
  claim if result is :new_or_gone {
    if folders.scope.lists(name) {
      Folders.has(_, name) returned false
    } else {
      Folders.examine(_, name) returned none
    }
  }

  // Only a listed file is to be removed, and only a free name is to be created, with the option.
  claim if result is :needs(:remove) { folders.scope.lists(name) }
  claim if result is :needs(:create(_, _)) {
    folders.scope.may_create and Folders.has(_, name) returned false
  }

  change = needed_change(folders, name) catch e { return :cant_examine(e.unquoted()) }

  // What was read from a source only counts if that's still the same afterward.
  if not folders.scope.lists(name) {
    _ = as_failure(() => folders.open_source(name)) catch e { return :unsteady_source(e.reason) }
  }

  if change is some(needed) { :needs(needed) } else { :new_or_gone }
}

fn needed_change(folders: Folders, name: Str) -> Change? {
  if folders.scope.lists(name) { return folders.removal_frees(name).map(_ => Change.remove) }
  if folders.scope.may_create and not folders.has(name) {
    folder_room = folders.room_for_folders(name)
    return :create(folders.examine_new(name), folder_room)
  }

  folders.examine(name).map(version => Change.replace(version))
}

pub fn Batch.skipped_count(self) -> Size { @entries.count(entry => entry.state is :skipped) }

// Whether this job asks for the room that the entry's copy needs, and gains just what its original
// was measured to free, less that copy. So a margin is asked for, but is neither gained nor lost.
spec fn is_measured(job: Job, entry: Entry) -> Bool {
  freed = job.frees - entry.margin
  entry.state is :to_do(change) and job.is_removal == (change is :remove) and match change {
    :replace(version) => job.need == version.need + entry.margin and was_measured(entry.name, freed)
    :create(version, folder_room) =>
      job.need == version.need + folder_room + entry.margin and freed == 0
    :remove => job.need == entry.margin and (freed == 0 or was_measured(entry.name, freed))
  }
}

spec fn was_measured(file: Str, space: Int) -> Bool {
  any Folders.frees(_, name) returned freed { name == file and freed == space }
}

// Measures each original afresh, and returns the jobs that aren't held up by a failure.
pub fn Batch.pending(edit self, folders: Folders) -> Pending {
  claim are_same_done(old @entries, @entries, apart_from: none)
  claim result.jobs.size == result.positions.size
  claim every id, position in result.positions {
    position < @entries.size and is_measured(result.jobs[id], @entries[position])
  }

  // For each entry, the jobs that its followers have to wait for, or none if they never can go. An
  // entry that needs no job passes on what it waits for, so a chain holds across an unchanged file.
  var pending = Pending {}, gates = List<List<Size>?>()
  for position in 0..@entries.size {
    invariant pending.jobs.size == pending.positions.size
    invariant every id, earlier in pending.positions {
      earlier < position and is_measured(pending.jobs[id], @entries[earlier])
    }

    edit entry = @entries[position]
    gates.push(none)
    after = all_gates(gates, entry.after) else continue
    match entry.state {
      :to_do(_) => {
        frees = entry.measure(folders) catch e {
          entry.state = :failed(e.unquoted())
          continue
        }

        gates[position] = [pending.jobs.size]
        is_removal = entry.state is :to_do(:remove)
        pending.jobs.push(Job {
          need: entry.need(),
          frees: frees + entry.margin,
          after,
          is_removal,
        })

        pending.positions.push(position)
      }
      :to_confirm => gates[position] = after
      :changed(_) | :confirmed => gates[position] = []
      :skipped | :confirmed_behind_skip | :failed(_) => {}
    }
  }

  pending
}

// Checks that a file can still be done, and returns what that would free.
fn Entry.measure(edit self, folders: Folders) -> Size {
  if @state is :to_do(:remove) { return folders.removal_frees(@name) else 0 }
  :to_do(:create(_, folder_room)) = edit @state else return folders.frees(@name)
  folder_room = folders.room_for_folders(@name)
  0
}

pub fn Batch.is_ready(self, position: Size) -> Bool {
  @entries[position].after.all(first => @entries[first].is_done())
}

// Whether this is the name at that position, and all that must come before it is done.
spec fn has_turn(entries: [Entry], position: Size, name: Str) -> Bool {
  name == entries[position].name
    and every first in entries[position].after { entries[first].is_done() }
}

// Replaces a file whose turn has come.
pub fn Batch.replace(edit self, folders: Folders, position: Size) -> Swap {
  proved require @is_ready(position) and obeys_skips(@entries, folders.scope)
  claim before Folders.replace(_, name, _) { has_turn(old @entries, position, name) }
  claim are_same_done(old @entries, @entries, apart_from: position)
  claim if succeeds { Folders.replace returned _ } else { identical(self, old self) }

  :to_do(:replace(version)) = @entries[position].state else panic("only a pending file is planned")
  swap = as_failure(() => folders.replace(@entries[position].name, version))
  @entries[position].state = :changed(:replace)
  swap
}

// Creates a file whose turn has come, and returns the space that it took. Even if that fails,
// `made` counts the folders that were made for it.
pub fn Batch.create(edit self, folders: Folders, position: Size, edit made: Size) -> Size {
  proved require @is_ready(position) and obeys_skips(@entries, folders.scope)
  claim before Folders.create(_, name, _, _) { has_turn(old @entries, position, name) }
  claim are_same_done(old @entries, @entries, apart_from: position)
  claim if succeeds { Folders.create returned _ } else { identical(self, old self) }

  :to_do(:create(version, _)) =
    @entries[position].state else panic("only a pending file is planned")
  used = as_failure(() => folders.create(@entries[position].name, version, edit made))
  @entries[position].state = :changed(:create)
  used
}

// Removes a listed file whose turn has come, unless it has gone by itself. `freed` is set as soon
// as it's removed, even if syncing that then fails.
pub fn Batch.remove(edit self, folders: Folders, position: Size, edit freed: Size?) {
  proved require @is_ready(position) and obeys_skips(@entries, folders.scope)
  claim before Folders.remove(_, name) { has_turn(old @entries, position, name) }
  claim are_same_done(old @entries, @entries, apart_from: position)
  claim if succeeds {
    after Folders.remove(_, name) returned _ { Folders.confirm(_, name) returned _ }
      and Folders.remove returned _
  } else {
    identical(self, old self)
  }

  if @entries[position].state is not :to_do(:remove) { panic("only a pending file is planned") }
  freed = folders.remove(@entries[position].name)
  folders.confirm(@entries[position].name)
  @entries[position].state = if freed is none { :confirmed } else { :changed(:remove) }
}

// Finishes each file that was new or gone already and whose turn has come. One whose turn a skipped
// file keeps from coming is synced too, since the run may succeed without it being marked done.
pub fn Batch.confirm_ready(edit self, folders: Folders) {
  claim every at, entry in @entries {
    if (entry.is_done() and not (old @entries)[at].is_done())
        or (entry.state is :confirmed_behind_skip
          and (old @entries)[at].state is not :confirmed_behind_skip) {
      (old @entries)[at].state is :to_confirm
        and any Folders.confirm(_, name) returned _ { name == entry.name }
    }
  }

  for position in 0..@entries.size {
    if @entries[position].state is not :to_confirm { continue }
    if not @entries[position].after.all(first => @entries[first].counts_as_success()) { continue }
    folders.confirm(@entries[position].name) catch e {
      @give_up(position, e.unquoted())
      continue
    }

    @entries[position].state = if @is_ready(position) { :confirmed } else { :confirmed_behind_skip }
  }
}

pub fn Batch.give_up(edit self, position: Size, reason: Str) {
  require not @entries[position].is_done()
  claim are_same_done(old @entries, @entries, apart_from: none)

  @entries[position].state = :failed(reason)
}

// A disk needs some blocks for its own records, and only says how many by refusing. So each refusal
// makes the margin four times as wide. Returns false if it's at its widest already.
pub fn Batch.widen_margin(edit self, position: Size, block: BlockSize) -> Bool {
  claim are_same_done(old @entries, @entries, apart_from: none)
  claim if result { @entries[position].margin <= 256 * block } else { identical(self, old self) }

  margin = max(@entries[position].margin * 4, first_margin_blocks * block)
  if margin > last_margin_blocks * block { return false }
  @entries[position].margin = margin
  true
}

fn all_gates(gates: [List<Size>?], positions: [Size]) -> List<Size>? {
  var ids = Set<Size>()
  for position in positions { ids.extend(try gates[position]) }
  ids.keys()
}
