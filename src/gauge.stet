// Says how much room there is on a disk, and notices when there's less than there should be.
import io
import tasks
import unix { DiskSpace, FileInfo, Process }
import ./blocks { BlockSize }
import ./folders { Folders }
import ./output { say, size }

// How long freed space is given to appear, and how often it's looked for.
pub const patience = 1s
const look_every = 50ms

pub type Gauge {
  path: Path,
  block: BlockSize,
  is_root: Bool,
  expected: Int = 0,  // the room that there'd be if all that this run has freed had come back
  allowance: Int?,    // what's left of the room that the operator gave, if they gave one
}

// `given` is the most room to assume at the start.
pub fn Gauge.new(path: Path, block: BlockSize, given: Size? = none) -> Gauge {
  var gauge = Gauge { path, block, is_root: Process.user() == 0, allowance: given }
  gauge.expected = gauge.room_in(space_at(path))
  gauge
}

// The free space that ext4 holds back even from root: 4,096 blocks, or 2% of a smaller disk.
fn kept_from_all(space: DiskSpace, block: BlockSize) -> Int {
  min(4096, space.total / block / 50) * block
}

// `available` leaves out the blocks that are kept for root, so it may be 0 while root can write.
fn Gauge.room_in(self, space: DiskSpace) -> Int {
  var room = space.available
  if @is_root { room = max(room, space.free - kept_from_all(space, @block)) }
  if @allowance is some(allowed) { room = min(room, allowed) }
  room
}

pub fn Gauge.room(edit self) -> Int {
  room = @room_in(space_at(@path))
  @expected = max(@expected, room)
  room
}

// Starts a gauge of what the disk itself shows, which a given room may hide from this one.
pub fn Gauge.of_whole_disk(self) -> Gauge { Gauge(@path, @block) }

// Every draft needs an inode, and no amount of reserve makes up for one.
pub fn Gauge.is_out_of_inodes(self) -> Bool {
  space = space_at(@path)
  space.files > 0 and space.files_free == 0
}

// Notes that this run has freed space, or used it if `gain` is negative.
pub fn Gauge.record(edit self, gain: Int) {
  @expected += gain
  if edit @allowance is some(allowed) { allowed += gain }
}

// Some disks free blocks in the background, so this waits a little for any room that's overdue,
// after calling `hurry`. Returns how much still hasn't come, and stops expecting it.
pub fn Gauge.settle(edit self, hurry: fn()) -> Size {
  var room = @room()
  if room < @expected { hurry() }
  deadline = Clock.monotonic() + patience
  while room < @expected and Clock.monotonic() < deadline {
    if tasks.sleep(look_every) is not :woke { break }
    earlier = room
    room = @room()

    // Something else is filling the disk, so waiting only loses more.
    if room < earlier { break }
  }

  replace(edit @expected, room) - room
}

// Waits for any space that's overdue, and returns the room that there is then.
pub fn Gauge.settled_room(edit self, folders: Folders) -> Int {
  missing = @settle(() => folders.hurry_freeing())
  if missing > 0 { say("note: {size(missing)} less is free than expected") }
  @room()
}

fn space_at(path: Path) -> DiskSpace {
  match FileInfo.disk_space(path) {
    // A disk that doesn't keep count reports zeros, which mustn't be taken for a full one.
    :ok(space) => if space.total > 0 { space } else { fail io.error(path, :unsupported) }
    :failed(reason) => fail io.error(path, reason)
  }
}
