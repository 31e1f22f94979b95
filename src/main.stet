// Reads the command line, opens what it names, and turns the outcome into an exit code.
import cli
import io
import settings
import system
import ./batch { Batch }
import ./folders { Folders }
import ./gauge
import ./orderings
import ./output { say, size }
import ./planner
import ./report
import ./reserve { Reserve }
import ./saver

// Replaces a batch of files on a nearly full disk. Each file below SOURCE replaces the one with the
// same name below TARGET, in an order that lets the early ones make room for the later ones.
type Command =
  | plan(source: cli.File, target: cli.File, Options)  // show the order, and change nothing
  | apply(source: cli.File, target: cli.File, Options)  // replace the files, or carry on doing so
  | reserve(file: cli.File, size: ByteCount?)  // make a reserve, or pay back what it's owed

data Options {
  order: cli.File?,  // required orderings, in lines such as: first -> second
}

Command is cli.Cli
Options is cli.Cli { order as "--order FILE" }

// A size such as 512M.
data ByteCount { bytes: Size }

ByteCount is Shown {
  fn text(self) -> Text { "{@bytes}" }
}

ByteCount is FromText {
  misfit = "must be a size such as 512M"
  fn read(text: Str) -> ByteCount? {
    ByteCount { bytes: try Size.of(try settings.SizeBase.binary.parse_size(text)) }
  }
}

const files_left: u8 = 1
const could_not_start: u8 = 2
const reserve_owed: u8 = 3

fn survey(folders: Folders, source: Path, options: Options) -> Batch {
  required = if options.order is some(file) { io.read(file.path()) } else { [] }
  batch.survey(folders, orderings.arrange(folders.names(source), required))
}

fn preview(source: Path, target: Path, options: Options) -> u8 {
  folders = Folders(source, target, io.Folder.open_to_read(target))
  var files = survey(folders, source, options)

  room = gauge.space_at(target).available + folders.abandoned(files.names_not_failed()).space
  pending = files.pending(folders)
  plan = planner.plan(pending.jobs, room, 0)
  say("free: {size(room)}")
  room_after = report.steps(files, pending, plan, room)
  left = report.leftovers(files, pending, plan.order, room_after)
  already_new = files.entries.size - plan.order.size - left
  say("{plan.order.size} to replace, {already_new} already new, {left} left")
  if left > 0 { files_left } else { 0 }
}

fn apply(source: Path, target: Path, options: Options) -> u8 {
  target_folder = io.Folder.open_to_edit(target)

  // Two runs would each count on the same room. A lock on the folder takes no space.
  _lock = target_folder.lock(wait: 0s)
  folders = Folders(source, target, target_folder)
  files = survey(folders, source, options)
  if saver.run(folders, copy target, files) > 0 { files_left } else { 0 }
}

fn open_reserve(path: Path, create: Bool) -> Reserve {
  file = io.open_to_write(path, create: create)
  file.lock(wait: 0s)
  Reserve(file)
}

fn fill_reserve(path: Path, full: ByteCount?) -> u8 {
  if full?.bytes == 0 {
    fail output.Refusal { message: "a reserve's size can't be 0" }
  }

  var reserve = open_reserve(path, create: full is not none)
  if full is some(count) { reserve.set_full_size(count.bytes) }
  reserve.rebuild(gauge.space_at(path).available)
  level = reserve.level()
  report.reserve_level(level)
  if level.owed() > 0 { reserve_owed } else { 0 }
}

fn run(command: Command) -> u8 {
  match command {
    :plan(source, target, options) => preview(source.path(), target.path(), options)
    :apply(source, target, options) => apply(source.path(), target.path(), options)
    :reserve(file, full) => fill_reserve(file.path(), full)
  }
}

fn main() -> u8 {
  command = cli.read<Command>("noroom") catch e { return cli.report(e) }
  run(command) catch e {
    message = match e {
      io.Error(problem) => problem.unquoted()
      orderings.Problem(problem) => problem.message()
      output.Refusal(problem) => problem.message
    }

    io.report(could_not_start, "noroom: {system.unquoted_line(message)}")
  }
}
