import system { FakeDisk, Fs }
import unix { FileControl, FileInfo }

with Fs, Disk, FileInfo, FileControl = FakeDisk.new()

fn empty_reserve(blocks: Int) -> Reserve {
  var reserve = Reserve(io.open_to_write("spare"))
  reserve.set_full_size(blocks * 4096)
  reserve
}

test "a label reads back" (full: Size) { expect read_label(label(full)) == full }

test "a rebuild takes what the disk really has, if that's less than it reported" {
  reserve = empty_reserve(100)
  Fs.free_bytes = 38 * 4096 - label_size
  reserve.rebuild(90 * 4096)
  expect reserve.level().held == 38 * 4096
}

test "a disk that can't allocate gets zeros written to it" {
  reserve = empty_reserve(4)
  Disk.reserve.answer_next(:failed(:unsupported))
  reserve.rebuild(1 << 20)
  expect Reserve(io.open("spare")).level() == Level { full: 16384, held: 16384, block: 4096 }
  expect read_label(io.read("spare")[..label_size]) == 16384
}

fn reserve_of(bytes: [u8]) -> Reserve {
  io.save("spare", bytes)
  Reserve(io.open("spare"))
}

test "one byte of data anywhere in a large file keeps it from being a reserve" {
  mib = 1 << 20
  var bytes = List.filled(2 * mib + 5, u8(0))
  expect reserve_of(bytes).level().held == 2 * mib + 4096

  bytes[each(0, 1, label_size - 1, label_size, 4096, mib - 1, mib, 2 * mib, 2 * mib + 4)] = 1
  expect reserve_of(bytes) fails Refusal { message: "spare holds data, so it can't be a reserve" }
}

test "a label that was only partly written is allowed, if zeros follow it" {
  written = label(8192).bytes[..each(1..label_size)]
  var bytes = written + List.filled(8192 - written.size, u8(0))
  expect reserve_of(bytes).level() == Level { full: 8192, held: 8192, block: 4096 }

  bytes[written.size] = '!'
  expect reserve_of(bytes) fails Refusal { .. }
}

test "a spend gives up what was asked in whole blocks, but never the label's block" {
  reserve = empty_reserve(5)
  reserve.rebuild(1 << 20)
  (amount, blocks) = each((0, 0), (1, 1), (4096, 1), (4097, 2), (4 * 4096, 4), (1 << 30, 4))
  expect reserve.spend(amount) == blocks * 4096
  expect Reserve(io.open("spare")).level().owed() == blocks * 4096
}

type Blocks = Int where 1 <= it <= 12

test "whatever a spend gives up is owed, whatever the label said" (
  labeled: Blocks?,
  held: Blocks,
  asked: Blocks,
) {
  head = if labeled is some(blocks) { label(blocks * 4096) } else { "" }
  io.save("spare", concat([head, List.filled(held * 4096 - head.size, u8(0))]))
  reserve = Reserve(io.open_to_write("spare"))
  owed_before = reserve.level().owed()
  expect owed_before == max((labeled else 0) - held, 0) * 4096

  _ = reserve.spend(asked * 4096)
  given_up = held * 4096 - io.read("spare").size
  expect Reserve(io.open("spare")).level().owed() == owed_before + given_up
}

test "a power cut during a plain file's first spend doesn't lose the debt" {
  io.save("spare", List.filled(4 * 4096, u8(0)))
  reserve = Reserve(io.open_to_write("spare"))
  Disk.power_loss_after = each(0..=4)
  _ = reserve.spend(8192) catch _ { 0 }
  Disk.restart(each(0..10))
  expect Reserve(io.open("spare")).level().full == 4 * 4096
}

test "with no room to write its label, a reserve is spent only if it has one already" {
  io.save("spare", List.filled(4 * 4096, u8(0)))
  reserve = Reserve(io.open_to_write("spare"))
  Disk.write_at.answer_next(:failed(:full))
  expect reserve.spend(4096) fails io.Error { reason: :full, .. }
  expect reserve.level().owed() == 0

  expect reserve.spend(4096) == 4096
  Disk.write_at.answer_next(:failed(:full))
  expect reserve.spend(4096) == 4096
}

test "neither holes nor the blocks that map a file count as held" {
  file = empty_reserve(1).metadata()
  expect held_by(Metadata { ..file, size: 1 << 30, blocks: 16 }) == 8192
  expect held_by(Metadata { ..file, size: 8192, blocks: 24 }) == 8192
}

test "what's only like a label isn't one" {
  expect read_label("noroom reserve 00000000000000008192\n") == 8192
  expect read_label("noroom reserve 8192\n") is none
  expect read_label("noroom reserve 0000000000000000819x\n") is none
  expect read_label("noroom reserve 99999999999999999999\n") is none
}
