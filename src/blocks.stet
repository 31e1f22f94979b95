// Measures what files really take on a disk, and copies them so that they take what was measured.
import file_details
import io
import system { Disk, FileId }
import unix { Metadata }
import xxh

// The unit in which a disk hands out space.
pub type BlockSize = Int where 0 < it <= 1 << 32

const chunk_size = 1 << 20

// The space that a file holds, which for a sparse one is less than its length.
pub fn allocated(file: Metadata) -> Size { file.blocks * 512 }

pub fn is_sparse(file: Metadata) -> Bool { allocated(file) < file.size }

// The space that comes back when this name of a file goes. Another name keeps every block in use,
// and so does a program that has the file open.
pub fn freed_by_unlinking(original: Metadata, is_held_open: Bool) -> Size {
  claim if original.links > 1 or is_held_open {
    result == 0
  } else {
    result == original.blocks * 512
  }

  if original.links > 1 or is_held_open { 0 } else { allocated(original) }
}

// How a file will be written. As with `cp`, a sparse one gets a hole for each block of zeros, and
// any other is stored in full, since a swap file or a database may rely on that.
pub data Layout { size: Size, block: BlockSize, has_holes: Bool }

pub fn layout_of(file: io.File, block: BlockSize) -> Layout {
  metadata = file_details.metadata_of(file)
  Layout { size: metadata.size, block, has_holes: is_sparse(metadata) }
}

// The space that a copy will take. The blocks of the source can't say, since its disk may have
// blocks of another size, or compress them.
pub fn space_for_copy(source: io.File, layout: Layout) -> Size {
  if not layout.has_holes { return layout.size.round_up(layout.block) }
  var total = 0
  each_stored_run(source, layout, (_, bytes) => total += bytes.size.round_up(layout.block))
  total
}

// Writes a copy of `source` to the empty file `draft`, and returns the checksum of what it wrote.
pub fn write_copy(source: io.File, layout: Layout, draft: FileId) -> u64 {
  // Only the draft is changed, and no failure to size it or write to it is overlooked.
  claim before Disk.write_at(file, _, _) { file == draft }
  claim before Disk.resize(file, size) { file == draft and size == layout.size }
  claim if succeeds {
    Disk.write_at never returned :failed(_) and Disk.resize never returned :failed(_)
  }

  if layout.has_holes {
    if Disk.resize(draft, layout.size) is :failed(reason) { fail reason }
  } else if layout.size > 0 {
    // Claiming the space first keeps other writers from taking it, and finds a full disk at once.
    if Disk.reserve(draft, 0, layout.size) is :failed(reason) and reason != :unsupported {
      fail reason
    }
  }

  var hash = xxh.Xxh64.new()
  each_stored_run(source, layout, (at, bytes) => {
    add_run(edit hash, at, bytes)
    if Disk.write_at(draft, at, bytes) is :failed(reason) { fail reason }
  })

  hash.digest()
}

// The checksum that a copy would have if it were written now.
pub fn checksum(source: io.File, layout: Layout) -> u64 {
  var hash = xxh.Xxh64.new()
  each_stored_run(source, layout, (at, bytes) => add_run(edit hash, at, bytes))
  hash.digest()
}

fn add_run(edit hash: xxh.Xxh64, at: Size, bytes: [u8]) {
  hash.add(u64(at).le_bytes())
  hash.add(bytes)
}

pub fn have_same_bytes(first: io.File, second: io.File) -> Bool {
  claim never uses files except [files.read]
  claim every a: List<u8>, b: List<u8> {
    if succeeds and io.holds(first.name, a) and io.holds(second.name, b) { result == (a == b) }
  }

  size = first.size()
  if second.size() != size { return false }
  var at = 0
  while at < size {
    invariant at >= 0
    invariant every a: List<u8>, b: List<u8> {
      if io.holds(first.name, a) and io.holds(second.name, b) {
        a.size == size and b.size == size and every i in 0..min(at, size) { a[i] == b[i] }
      }
    }

    count = min(chunk_size, size - at)
    if read_part(first, at, count) != read_part(second, at, count) { return false }
    at += chunk_size
  }

  true
}

pub fn has_only_zeros(file: io.File, from: Size) -> Bool {
  claim never uses files except [files.read]
  claim every contents: List<u8> {
    if succeeds and io.holds(file.name, contents) {
      result == every i in from..contents.size { contents[i] == 0 }
    }
  }

  size = file.size()
  var at: Int = from
  while at < size {
    invariant every contents: List<u8> {
      if io.holds(file.name, contents) {
        size == contents.size and every i in from..min(at, size) { contents[i] == 0 }
      }
    }

    if not is_all_zeros(read_part(file, at, min(chunk_size, size - at))) { return false }
    at += chunk_size
  }

  true
}

// This has no early exit, so that it compiles to vector code. It sees every hole of a sparse file.
fn is_all_zeros(bytes: [u8]) -> Bool {
  claim result == every byte in bytes { byte == 0 }

  var bits: u8 = 0
  for byte in bytes { bits |= byte }
  bits == 0
}

// Calls `f` with the offset and the bytes of each part of the file that isn't left as a hole.
fn each_stored_run<E>(file: io.File, layout: Layout, f: fn(Size, [u8]) fails E) {
  step = chunk_size.round_up(layout.block)
  for start in 0..layout.size by step {
    chunk = read_part(file, start, min(step, layout.size - start))
    var run_start = 0
    for at in 0..chunk.size by layout.block {
      end = min(at + layout.block, chunk.size)
      if not (layout.has_holes and is_all_zeros(chunk[at..end])) { continue }
      if run_start < at { f(start + run_start, chunk[run_start..at]) }
      run_start = end
    }

    if run_start < chunk.size { f(start + run_start, chunk[run_start..]) }
  }
}

fn read_part(file: io.File, at: Int, count: Int) -> List<u8> {
  file.read_exact(at, count) else fail file.error(:changed)
}
