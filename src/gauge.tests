// An ext4 disk that keeps 500 for root.
fn ext4(free: Int) -> DiskSpace {
  DiskSpace { total: 10_000, free, available: max(free - 500, 0), files: 9, files_free: 9 }
}

// The room that's seen at the start, and then after the free space has changed.
fn rooms(free_before: Int, free_after: Int, given: Size? = none) -> (Int, Int) {
  for free in [free_before, free_before, free_after] {
    FileInfo.disk_space.answer_next(:ok(ext4(free)))
  }

  var gauge = Gauge("disk", given)
  first = gauge.room()
  gauge.record(free_after - free_before)
  (first, gauge.room())
}

test "root reuses what it frees, but takes more of its own blocks only if it's told to" {
  for _ in 0..4 { Process.user.answer_next(0) }
  expect rooms(600, 700) == (100, 200)
  expect rooms(300, 340) == (0, 40)
  expect rooms(300, 340, given: 100) == (100, 140)
  expect rooms(300, 340, given: 9000) == (300, 340)
}

test "other users only have what's available to them" {
  for _ in 0..3 { Process.user.answer_next(1000) }
  expect rooms(300, 340) == (0, 0)
  expect rooms(300, 520, given: 100) == (0, 20)
  expect rooms(900, 940, given: 100) == (100, 140)
}

test "a disk that doesn't keep count isn't taken for a full one" {
  FileInfo.disk_space.answer_next(:ok(DiskSpace { ..ext4(0), total: 0 }))
  expect space_at("disk") fails io.Error { reason: :unsupported, .. }
}

test "overdue room is waited for, but not while the disk is filling" {
  is_filling = each(false, true)
  looks: List<Int> = if is_filling { [1000, 900, 800] } else { [1000] + List.filled(21, 900) }
  for free in looks { FileInfo.disk_space.answer_next(:ok(ext4(free))) }
  Process.user.answer_next(1000)

  var gauge = Gauge("disk")
  start = Clock.monotonic()
  expect gauge.settle(() => {}) == if is_filling { 200 } else { 100 }
  expect Clock.monotonic() - start == if is_filling { look_every } else { patience }
}
