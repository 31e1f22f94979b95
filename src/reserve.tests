import system { FakeDisk, Fs }
import unix { FileControl, FileInfo }

with Fs, Disk, FileInfo, FileControl = FakeDisk.new()

fn empty_reserve(blocks: Int) -> Reserve {
  var reserve = Reserve(io.open_to_write("spare"))
  reserve.set_full_size(blocks * 4096)
  reserve
}

test "a label reads back" (full: Size) { expect read_label(label(full)) == full }

test "a rebuild takes what the disk really has, if that's less than it reported" {
  reserve = empty_reserve(100)
  Fs.free_bytes = 38 * 4096 - label_size
  reserve.rebuild(90 * 4096)
  expect reserve.level().held == 38 * 4096
}

test "a disk that can't allocate gets zeros written to it" {
  reserve = empty_reserve(4)
  Disk.reserve.answer_next(:failed(:unsupported))
  reserve.rebuild(1 << 20)
  expect Reserve(io.open("spare")).level() == Level { full: 16384, held: 16384, block: 4096 }
  expect read_label(io.read("spare")[..label_size]) == 16384
}
