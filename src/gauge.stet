// Says how much room there is on a disk, and notices when there's less than there should be.
import io
import tasks
import unix { DiskSpace, FileInfo }

// How long freed space is given to appear, and how often it's looked for.
const patience = 1s
const look_every = 50ms

// `expected` is the room that there'd be if all that this run has freed had come back.
pub type Gauge { path: Path, expected: Int }

pub fn Gauge.new(path: Path) -> Gauge { Gauge { path, expected: space_at(path).available } }

pub fn Gauge.room(edit self) -> Int {
  room = space_at(@path).available
  @expected = max(@expected, room)
  room
}

// Every draft needs an inode, and no amount of reserve makes up for one.
pub fn Gauge.is_out_of_inodes(self) -> Bool {
  space = space_at(@path)
  space.files > 0 and space.files_free == 0
}

// Notes that this run has freed space, or used it if `gain` is negative.
pub fn Gauge.record(edit self, gain: Int) { @expected += gain }

// Some disks free blocks in the background, so this waits a little for any room that's overdue,
// after calling `hurry`. Returns how much still hasn't come, and stops expecting it.
pub fn Gauge.settle(edit self, hurry: fn()) -> Size {
  var room = @room()
  if room < @expected { hurry() }
  deadline = Clock.monotonic() + patience
  while room < @expected and Clock.monotonic() < deadline {
    if tasks.sleep(look_every) is not :woke { break }
    earlier = room
    room = @room()

    // Something else is filling the disk, so waiting only loses more.
    if room < earlier { break }
  }

  replace(edit @expected, room) - room
}

fn space_at(path: Path) -> DiskSpace {
  match FileInfo.disk_space(path) {
    // A disk that doesn't keep count reports zeros, which mustn't be taken for a full one.
    :ok(space) => if space.total > 0 { space } else { fail io.error(path, :unsupported) }
    :failed(reason) => fail io.error(path, reason)
  }
}
