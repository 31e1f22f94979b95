// Sets up and inspects the simulated machine that the scenes run on. The new versions are in
// new/, and the originals in disk/. Sizes are in blocks of 4 KiB.
import file_changes
import file_details
import io
import system
import unix { DiskSpace, FileInfo }
import server/scenarios { main_host, read_file_bytes, run_command, write_file }

pub const block = 4096

pub fn old_bytes(blocks: Int) -> List<u8> { List.filled(blocks * block, u8('o')) }
pub fn new_bytes(blocks: Int) -> List<u8> { List.filled(blocks * block, u8('n')) }

pub fn add_file(name: Str, old_blocks: Int, new_blocks: Int) {
  write_file("disk/{name}", old_bytes(old_blocks))
  write_file("new/{name}", new_bytes(new_blocks))
}

// Puts files in disk/ that have no new versions, and lists them in a file called gone.
pub fn add_obsolete(files: [(Str, Int)]) {
  make_folders("new")
  for (name, blocks) in files { write_file("disk/{name}", old_bytes(blocks)) }
  write_file("gone", files.map(file => "{file.0}\n").join(""))
}

// Makes a reserve called spare, which has a block for its label and `blocks` to spend.
pub fn add_reserve(blocks: Int) {
  expect run_command("reserve spare {(blocks + 1) * block}").exit_code == 0
}

// Leaves a draft of this file in disk/, as a killed run would, and returns its path.
pub fn add_draft(name: Str, blocks: Int) -> Text {
  others = names_on_disk()
  path = main_host().run_function(() => {
    file_changes.with_uncommitted_file_in(
      io.Folder.open_to_edit("disk"),
      name,
      file_changes.SaveOptions {},
      _ => {
        names_on_disk().first_where(found => not others.has(found)) else panic("a draft has a name")
      },
    ) catch e {
      panic("{e}")
    }
  })

  write_file(path, new_bytes(blocks))
  path
}

pub fn make_folders(path: Path) {
  main_host().run_function(() => io.make_folders(path) catch e { panic("{e}") })
}

pub fn link(from: Path, at: Path) {
  main_host().run_function(() => file_details.make_hard_link(from, at) catch e { panic("{e}") })
}

pub fn symlink(target: Path, at: Path) {
  main_host().run_function(() => file_details.make_symlink(target, at) catch e { panic("{e}") })
}

pub fn chmod(path: Path, mode: Int) {
  main_host().run_function(() => file_details.chmod(path, mode) catch e { panic("{e}") })
}

// Gives a file or a folder an owner, a group and a mode.
pub fn set_rights(path: Str, user: Int, group: Int, mode: Int) {
  main_host().run_function(() => {
    file_details.chown(system.any_path(path), user, group) catch e { panic("{e}") }
    file_details.chmod(system.any_path(path), mode) catch e { panic("{e}") }
  })
}

pub fn set_attribute(path: Path, name: Str, value: [u8]) {
  main_host().run_function(() => {
    file = io.open_to_write(path) catch e { panic("{e}") }
    expect unix.FileControl.set_attribute(file.handle, name, value) is :done
  })
}

// Has this user run the next command, with a umask that would hide new files from everyone else.
pub fn run_next_as(runner: Int) {
  main_host().edit_disk(disk => {
    (disk.user, disk.group, disk.default_umask) = (runner, runner, 0o077)
  })

  for _ in 0..2 { unix.Process.user.answer_next(runner) }
}

pub fn is_new(name: Str) -> Bool {
  read_file_bytes("disk/{name}") == read_file_bytes("new/{name}")
}

pub fn blocks_in(path: Str) -> Int {
  (read_file_bytes(path) else panic("it's missing")).size.ceil_div(block)
}

// The paths of all the files in disk/, including hidden ones.
pub fn names_on_disk() -> List<Text> {
  main_host()
    .edit_disk(disk => disk.files.keys().filter(name => name.starts_with("disk/")).sorted())
}

// A file's or a folder's owner, group and mode, or none if it's missing.
pub fn rights(path: Str) -> (Int, Int, Int)? {
  main_host().run_function(() => {
    found = file_details.metadata(system.any_path(path), follow: false) catch e { panic("{e}") }
    found.map(file => (file.user, file.group, file.mode))
  })
}

pub fn attribute(path: Path, name: Str) -> List<u8>? {
  main_host().run_function(() => {
    file = io.open(path) catch e { panic("{e}") }
    if FileInfo.get_attribute(file.handle, name) is :ok(value) { value } else { none }
  })
}

pub fn set_free(blocks: Int) {
  main_host().edit_disk(disk => disk.free_bytes = blocks * block)
}

// Leaves a run this much room, and returns the option that it needs. A drill has a roomy disk, so
// nothing but the run's own count keeps it within the room.
pub fn limit_room(blocks: Int, is_drill: Bool) -> Text {
  set_free(if is_drill { 10_000 } else { blocks })
  if is_drill { "--room {blocks * block}" } else { "" }
}

// Has the disk report plenty of room and no free inodes, for the next few looks.
pub fn use_up_inodes() {
  room = 1 << 20
  space = DiskSpace { total: room, free: room, available: room, files: 99, files_free: 0 }
  for _ in 0..3 { FileInfo.disk_space.answer_next(:ok(space)) }
}

// Has the disk report its space as a real one might. What can really be written is still what
// `set_free` gave.
pub data Reported {
  total: Int = 1 << 20,
  kept_for_root: Int = 0,       // This much of what can be written isn't available to other users.
  out_of_reach: Int = 0,        // This much more shows as free, but nobody can have it.
  over_quota: Int = 0,          // This much more shows as available, but is refused.
  counts_inodes: Bool = false,  // There are only as many free inodes as free blocks.
}

pub Reported is FileInfo {
  forward stat, stat_of, id_of, open_parent, read_folder, read_names, read_link_in, get_attribute
  forward read_attributes, check_access, has_writer_in, real_path_of, take_cause, forget_causes
  forward are_new_files_private

  fn disk_space(self, path: Path) -> FileInfo.disk_space {
    answer = FileInfo.disk_space(path)
    :ok(real) = answer else return answer
    :ok(DiskSpace {
      ..real,
      total: @total * block,
      free: real.available + (@over_quota + @out_of_reach) * block,
      available: max(real.available + (@over_quota - @kept_for_root) * block, 0),
      files: if @counts_inodes { @total } else { real.files },
      files_free: if @counts_inodes { real.available / block } else { real.files_free },
    })
  }
}

// A 4 GiB ext4 disk, which keeps 5% for root and gives 4,096 blocks to nobody.
pub const ext4 = Reported { kept_for_root: 52_428, out_of_reach: 4096 }

// A roomy disk, on which `set_free` gives what's left of a quota.
pub const quota = Reported { over_quota: 100_000 }

// Has each hard link pass for another spelling of the same name, as on a disk that ignores case.
pub data Spellings {}

pub Spellings is FileInfo {
  forward stat_of, id_of, open_parent, read_folder, read_names, read_link_in, get_attribute
  forward read_attributes, check_access, has_writer_in, real_path_of, take_cause, forget_causes
  forward are_new_files_private, disk_space

  fn stat(self, at: system.At, follow: Bool) -> FileInfo.stat {
    answer = FileInfo.stat(at, follow)
    :ok(real) = answer else return answer
    :ok(unix.Metadata { ..real, links: 1 })
  }
}
