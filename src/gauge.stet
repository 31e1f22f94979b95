// Says how much room there is on a disk, and notices when there's less than there should be.
import io
import tasks
import unix { DiskSpace, FileInfo, Process }

// How long freed space is given to appear, and how often it's looked for.
const patience = 1s
const look_every = 50ms

pub type Gauge {
  path: Path,
  expected: Int = 0,  // the room that there'd be if all that this run has freed had come back
  allowance: Int?,    // what's left of the room that the operator gave, if they gave one
  root_floor: Int?,   // how many of the free bytes root leaves alone, if it uses any of its own
}

// `given` is the most room to assume at the start.
pub fn Gauge.new(path: Path, given: Size? = none) -> Gauge {
  space = space_at(path)
  floor = if Process.user() == 0 { root_floor(space, given) } else { none }
  var gauge = Gauge { path, allowance: given, root_floor: floor }
  gauge.expected = gauge.room_in(space)
  gauge
}

// ext4 keeps some blocks for root. Once those are being used, `available` stays at 0 whatever is
// freed, though root can write. So root counts what's freed from then on, and digs no deeper than
// it was at the start unless it's given the room.
fn root_floor(space: DiskSpace, given: Size?) -> Int? {
  if given is some(room) { return max(space.free - room, 0) }
  if space.available == 0 { space.free } else { none }
}

fn Gauge.room_in(self, space: DiskSpace) -> Int {
  var room = space.available
  if @root_floor is some(floor) { room = max(room, space.free - floor) }
  if @allowance is some(allowed) { room = min(room, allowed) }
  room
}

pub fn Gauge.room(edit self) -> Int {
  room = @room_in(space_at(@path))
  @expected = max(@expected, room)
  room
}

// The free space that root is leaving alone, for want of being given the room.
pub fn Gauge.left_to_root(self) -> Int {
  if @allowance is none { @root_floor else 0 } else { 0 }
}

// Every draft needs an inode, and no amount of reserve makes up for one.
pub fn Gauge.is_out_of_inodes(self) -> Bool {
  space = space_at(@path)
  space.files > 0 and space.files_free == 0
}

// Notes that this run has freed space, or used it if `gain` is negative.
pub fn Gauge.record(edit self, gain: Int) {
  @expected += gain
  if edit @allowance is some(allowed) { allowed += gain }
}

// Some disks free blocks in the background, so this waits a little for any room that's overdue,
// after calling `hurry`. Returns how much still hasn't come, and stops expecting it.
pub fn Gauge.settle(edit self, hurry: fn()) -> Size {
  var room = @room()
  if room < @expected { hurry() }
  deadline = Clock.monotonic() + patience
  while room < @expected and Clock.monotonic() < deadline {
    if tasks.sleep(look_every) is not :woke { break }
    earlier = room
    room = @room()

    // Something else is filling the disk, so waiting only loses more.
    if room < earlier { break }
  }

  replace(edit @expected, room) - room
}

fn space_at(path: Path) -> DiskSpace {
  match FileInfo.disk_space(path) {
    // A disk that doesn't keep count reports zeros, which mustn't be taken for a full one.
    :ok(space) => if space.total > 0 { space } else { fail io.error(path, :unsupported) }
    :failed(reason) => fail io.error(path, reason)
  }
}
