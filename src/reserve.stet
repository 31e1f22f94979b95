// The emergency reserve: a file that holds space so that it can be given up later.
//
// It begins with a label that gives its full size, and its first block is never spent. So what's
// owed can always be worked out from the file alone, and recording a debt takes no space.
import file_details
import io
import system { Disk }
import unix { Metadata }
import ./blocks { BlockSize }
import ./output { Refusal }

const label_start = "noroom reserve "
const label_digits = 20
const label_size = label_start.size + label_digits + 1
const zeros_per_write = 1 << 20

// What a reserve should hold and what it does, in bytes.
pub data Level { full: Size, held: Size, block: BlockSize }

pub fn Level.owed(self) -> Size { max(@full - @held, 0) }
pub fn Level.spendable(self) -> Size { max(@held - @block, 0) }

pub type Reserve { file: io.File, full: Size, pub readonly block: BlockSize }

// Accepts a file with a label, or one that's all zeros, as fallocate makes. Any other may be
// somebody's data, and shrinking it would destroy that.
pub fn Reserve.new(take file: io.File) -> Reserve {
  claim never uses files except [files.read]
  claim every contents: List<u8> {
    if succeeds and io.holds((old file).name, contents) {
      contents.starts_with(label_start) or is_only_a_label(contents, label(result.full))
    }
  }

  // All that it holds is to be kept, so no part of it can be spent without being owed.
  claim if succeeds {
    last file_details.metadata_of returned found and result.full >= held_by(found)
  }

  metadata = file_details.metadata_of(file)
  if metadata.kind is not :file { fail Refusal { message: "{file.name} isn't a regular file" } }
  if metadata.links > 1 {
    fail Refusal { message: "{file.name} has another hard link, so it can't be a reserve" }
  }

  head = file.read_exact(0, min(metadata.size, label_size)) else fail file.error(:changed)
  labeled_size = read_label(head)
  full = max(labeled_size else 0, held_by(metadata))
  if labeled_size is none and not is_blank(file, head, full) {
    fail Refusal { message: "{file.name} holds data, so it can't be a reserve" }
  }

  Reserve { file, full, block: metadata.block_size }
}

pub fn Reserve.metadata(self) -> Metadata { file_details.metadata_of(@file) }

pub fn Reserve.level(self) -> Level {
  Level { full: @full, held: held_by(@metadata()), block: @block }
}

// Whether a label with this size has been written or read back, and synced after every write.
spec fn is_label_saved(full: Size) -> Bool {
  is_written = any io.File.write_at(_, at, bytes) returned _ {
    at == 0 and bytes == label(full).bytes
  }

  is_read_back = any io.File.read_exact(_, at, _) returned head {
    at == 0 and head is some(bytes) and bytes == label(full).bytes
  }

  (is_written or is_read_back)
    and last io.File.sync returned _
    and after io.File.write_at returned _ { io.File.sync returned _ }
}

// Changes what the reserve should hold. `rebuild` then fills it.
pub fn Reserve.set_full_size(edit self, size: Size) {
  claim before io.File.resize(_, length) { length >= size and is_label_saved(length) }

  full = size.round_up(@block)
  @file.write_at(0, label(full))
  @file.sync()
  @full = full
  if @file.size() > full { @file.resize(full) }
}

// Gives up `amount`, in whole blocks, by cutting off the end of the file. Returns what it gave up.
pub fn Reserve.spend(self, amount: Size) -> Int {
  // The label has to be on the disk first, or a crash would forget the debt.
  claim before io.File.resize(_, _) { is_label_saved(@full) }

  // It aims to give up what was asked, and less than a block more.
  claim Reserve.shrink_to.calls.size <= 1
  claim before Reserve.shrink_to(_, goal) {
    last Reserve.level returned level and amount <= level.held - goal < amount + @block
  }

  claim never uses io.File.resize except [Reserve.shrink_to]

  // A label that reads back may not be on the disk, if its sync failed. So it's written again,
  // unless the disk has no room even for that.
  @file.write_at(0, label(@full)) catch e {
    if not (e.reason is :full and @has_label()) { fail e }
  }

  @file.sync()
  held_before = @level().held
  @shrink_to(held_before - amount.round_up(@block))
  @file.sync()
  held_before - @level().held
}

fn Reserve.has_label(self) -> Bool {
  @file.read_exact(0, label_size) is some(head) and head == label(@full).bytes
}

// Cutting off a hole frees nothing, so this measures after each cut.
fn Reserve.shrink_to(self, goal: Int) {
  // A cut spares the label's block, and takes off no more than the file holds beyond the goal.
  claim before io.File.resize(_, length) {
    last io.File.size returned size
      and last Reserve.level returned level
      and length >= @block
      and size - length <= level.held - goal
  }

  loop {
    (length, excess) = (@file.size().round_up(@block), @level().held - goal)
    if excess <= 0 or length <= @block { break }
    @file.resize(max(length - excess, @block))
  }
}

// Takes back what's owed, as far as `room` and the disk allow.
pub fn Reserve.rebuild(self, room: Int) {
  metadata = @metadata()
  goal = held_by(metadata) + min(@full - held_by(metadata), room)
  var at = if blocks.is_sparse(metadata) { 0 } else { metadata.size }, longest_step = goal
  while at < @full {
    step = min(goal - @level().held, longest_step) / @block * @block
    if step <= 0 { break }
    end = at.round_up(@block) + step
    @allocate(at, end) catch io.Error { reason: :full, .. } {
      // The disk's own records take some of the room that it reports.
      longest_step = step / 2
      continue
    }

    at = end
  }

  @file.sync()
}

fn Reserve.allocate(self, start: Int, end: Int) {
  :failed(reason) = Disk.reserve(@file.handle, start, end - start) else return
  if reason != :unsupported { fail @file.error(reason) }
  for at in max(start, label_size)..end by zeros_per_write {
    @file.write_at(at, List.filled(min(zeros_per_write, end - at), u8(0)))
  }
}

// Holes hold nothing, and the blocks that map a large file are no part of its size.
fn held_by(file: Metadata) -> Size {
  min(file.size, blocks.allocated(file)).round_up(file.block_size)
}

fn label(full: Size) -> Text { "{label_start}{full.zero_pad(label_digits)}\n" }

fn read_label(head: [u8]) -> Size? {
  digits = try (try head.strip_prefix(label_start)).strip_suffix("\n")
  if digits.size != label_digits { return none }
  Size.of(try digits.parse_digits(10))
}

// Whether each byte is a zero, or else is the one that this label has in that place.
spec fn is_only_a_label(contents: [u8], text: [u8]) -> Bool {
  every i in 0..contents.size {
    contents[i] == 0 or (i < text.size and contents[i] == text[i])
  }
}

// Whether the file is all zeros, apart from whatever a failed write left of its label.
fn is_blank(file: io.File, head: [u8], full: Size) -> Bool {
  start_of_label = head[..head.find_or_end(0)]
  label(full).bytes.starts_with(start_of_label)
    and blocks.has_only_zeros(file, from: start_of_label.size)
}
