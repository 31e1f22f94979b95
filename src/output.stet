// Prints the program's lines.
import io
import printf

// Why a command won't start.
pub data Refusal { message: Text }

// Standard output may be a file on the full disk, or a terminal that has gone. That mustn't stop a
// run partway or hide a debt, so a line that can't be written goes to standard error.
pub fn say(line: Str) {
  safe = printf.replace_control_chars(line)
  io.write_stdout("{safe}\n") catch _ { io.print_error(safe) }
}

pub fn size(bytes: Int) -> Text { printf.format_size(bytes, :binary) }
