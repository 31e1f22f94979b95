// Tells whether two names lead to one file.
import unix { Metadata }

// What all of a file's hard links have in common, and no other file has while it exists.
pub data Identity { device: Int, inode: Int }

pub fn Identity.new(file: Metadata) -> Identity {
  Identity { device: file.device, inode: file.inode }
}
