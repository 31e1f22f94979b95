// Decides how much more to spend when something else takes a part of what the reserve gives up.
//
// A log on a full disk takes a few blocks as soon as there are any, so a spend has to leave it
// some. A runaway writer or a snapshot takes all that there is, and mustn't get the whole reserve.
import ./blocks { BlockSize }

const first_blocks = 4
const last_blocks = 256
const largest_share_of_reserve = 8  // an eighth

// Returns the cushion to try after a spend with `cushion` fell short, because `lost` went missing.
// Returns none if it's time to keep the rest of the reserve, which is `spendable`.
pub fn widened(cushion: Size, lost: Int, spendable: Int, block: BlockSize) -> Size? {
  claim if result is some(wider) { cushion < wider <= 256 * block }

  widest = (spendable / largest_share_of_reserve / block).clamp(first_blocks, last_blocks) * block
  if cushion >= widest { return none }
  max(cushion * 4, lost).clamp(first_blocks * block, widest)
}

expect widened(0, lost: 1, spendable: 9000, block: 1) == 4
expect widened(4, lost: 5, spendable: 9000, block: 1) == 16
expect widened(0, lost: 999, spendable: 9000, block: 1) == 256
expect widened(256, lost: 999, spendable: 9000, block: 1) is none
expect widened(4, lost: 5, spendable: 80, block: 1) == 10
expect widened(0, lost: 1, spendable: 2, block: 1) == 4
