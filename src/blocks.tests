import system { FakeDisk, Fs }
import unix { FileControl, FileInfo }

with Fs, Disk, FileInfo, FileControl = FakeDisk.new()

fn file_with(name: Str, bytes: [u8]) -> io.File {
  io.save("./{name}", bytes)
  io.open("./{name}")
}

test "an original frees its blocks and not its length, and nothing if it's still in use" {
  plain = file_details.metadata_of(file_with("a", "x"))
  sparse = Metadata { ..plain, size: 1 << 30, blocks: 16 }
  expect is_sparse(sparse) and not is_sparse(plain)
  expect freed_by_unlinking(sparse, is_held_open: false) == 8192
  expect freed_by_unlinking(sparse, is_held_open: true) == 0
  expect freed_by_unlinking(Metadata { ..sparse, links: 2 }, is_held_open: false) == 0
}

type Byte = zero | one

test "a copy has the same bytes, and takes no more than was measured" (
  pattern: List<Byte>,
  has_holes: Bool,
) {
  bytes = pattern.map(byte => u8(Int(byte)))
  source = file_with("source", bytes)
  layout = Layout { size: bytes.size, block: 3, has_holes }
  stored_blocks = bytes.chunks(3).filter(block => not has_holes or block.has(1)).size
  expect space_for_copy(source, layout) == 3 * stored_blocks

  draft = io.open_to_write("draft")
  free_before = Fs.free_bytes
  expect write_copy(source, layout, draft.handle.id()) == checksum(source, layout)
  expect io.read("draft") == bytes
  expect free_before - Fs.free_bytes <= 3 * stored_blocks
}

test "files that are longer than a chunk are copied and compared to the end" {
  var bytes = List.filled(chunk_size + 5000, u8(0))
  (bytes[chunk_size - 1], bytes[chunk_size]) = (1, 2)
  source = file_with("source", bytes)
  layout = Layout { size: bytes.size, block: 4096, has_holes: true }
  expect space_for_copy(source, layout) == 8192

  draft = io.open_to_write("draft")
  expect write_copy(source, layout, draft.handle.id()) == checksum(source, layout)
  expect have_same_bytes(source, draft)
  draft.write_at(bytes.size - 1, [9])
  expect not have_same_bytes(source, draft)
  expect not have_same_bytes(file_with("short", "ab"), file_with("long", "abc"))
}
