// An ext4 disk with blocks of one byte, which keeps 200 from everyone and 300 more for root.
fn ext4(free: Int) -> DiskSpace {
  DiskSpace { total: 10_000, free, available: max(free - 500, 0), files: 9, files_free: 9 }
}

// The room that's seen at the start, and then after the free space has changed.
fn rooms(free_before: Int, free_after: Int, given: Size? = none) -> (Int, Int) {
  for free in [free_before, free_before, free_after] {
    FileInfo.disk_space.answer_next(:ok(ext4(free)))
  }

  var gauge = Gauge("disk", 1, given)
  first = gauge.room()
  gauge.record(free_after - free_before)
  (first, gauge.room())
}

test "root has the blocks that are kept for it, and a given room only lowers that" {
  for _ in 0..6 { Process.user.answer_next(0) }
  expect rooms(600, 700) == (400, 500)
  expect rooms(300, 340) == (100, 140)
  expect rooms(200, 240) == (0, 40)
  expect rooms(150, 240) == (0, 40)
  expect rooms(300, 340, given: 30) == (30, 70)
  expect rooms(300, 340, given: 9000) == (100, 140)
}

test "ext4 keeps 4,096 blocks from root, or 2% of the disk in whole blocks if that's fewer" {
  block = each(1024, 4096)
  (total, kept) = each((49, 0), (1049, 20), (204_799, 4095), (204_800, 4096), (1 << 40, 4096))
  expect kept_from_all(DiskSpace { ..ext4(0), total: total * block }, block) == kept * block
}

test "root has all that's available to others, on a disk that keeps nothing back" {
  Process.user.answer_next(0)
  for _ in 0..2 {
    FileInfo.disk_space.answer_next(:ok(DiskSpace { ..ext4(300), available: 300 }))
  }

  var gauge = Gauge("disk", 1)
  expect gauge.room() == 300
}

test "other users only have what's available to them" {
  for _ in 0..3 { Process.user.answer_next(1000) }
  expect rooms(300, 340) == (0, 0)
  expect rooms(300, 520, given: 100) == (0, 20)
  expect rooms(900, 940, given: 100) == (100, 140)
}

test "a disk that doesn't keep count isn't taken for a full one" {
  FileInfo.disk_space.answer_next(:ok(DiskSpace { ..ext4(0), total: 0 }))
  expect space_at("disk") fails io.Error { reason: :unsupported, .. }
}

test "overdue room is waited for, but not while the disk is filling" {
  is_filling = each(false, true)
  looks: List<Int> = if is_filling { [1000, 900, 800] } else { [1000] + List.filled(21, 900) }
  for free in looks { FileInfo.disk_space.answer_next(:ok(ext4(free))) }
  Process.user.answer_next(1000)

  var gauge = Gauge("disk", 1)
  start = Clock.monotonic()
  expect gauge.settle(() => {}) == if is_filling { 200 } else { 100 }
  expect Clock.monotonic() - start == if is_filling { look_every } else { patience }
}
