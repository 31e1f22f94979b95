// Says how much room there is on a disk.
import io
import unix { DiskSpace, FileInfo }

pub fn space_at(path: Path) -> DiskSpace {
  match FileInfo.disk_space(path) {
    // A disk that doesn't keep count reports zeros, which mustn't be taken for a full one.
    :ok(space) => if space.total > 0 { space } else { fail io.error(path, :unsupported) }
    :failed(reason) => fail io.error(path, reason)
  }
}
