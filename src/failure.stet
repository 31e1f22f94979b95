// Why one file of a batch couldn't be done.
import io

// `is_lack_of_room` is true if the disk refused a copy, so that more room might help.
pub data Failure { reason: Text, is_lack_of_room: Bool = false }

// Does some work on a file, and turns whatever stops it into a Failure.
pub fn as_failure<T: Owned>(work: fn() -> T fails io.Error | Failure) -> T {
  work() catch io.Error(problem) {
    fail Failure { reason: problem.unquoted(), is_lack_of_room: problem.reason is :full }
  }
}
