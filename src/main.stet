// Reads the command line, opens what it names, and turns the outcome into an exit code.
import cli
import io
import system
import ./batch { Batch }
import ./folders { Folders }
import ./orderings
import ./output { say, size }
import ./planner
import ./report
import ./saver

// Replaces a batch of files on a nearly full disk. Each file below SOURCE replaces the one with the
// same name below TARGET, in an order that lets the early ones make room for the later ones.
type Command =
  | plan(source: cli.File, target: cli.File, Options)   // show the order, and change nothing
  | apply(source: cli.File, target: cli.File, Options)  // replace the files, or carry on doing so

data Options {
  order: cli.File?,  // required orderings, in lines such as: first -> second
}

Command is cli.Cli
Options is cli.Cli { order as "--order FILE" }

const files_left: u8 = 1
const could_not_start: u8 = 2

fn survey(folders: Folders, source: Path, options: Options) -> Batch {
  required = if options.order is some(file) { io.read(file.path()) } else { [] }
  batch.survey(folders, orderings.arrange(folders.names(source), required))
}

fn preview(source: Path, target: Path, options: Options) -> u8 {
  folders = Folders(source, target, io.Folder.open_to_read(target))
  var files = survey(folders, source, options)

  room = folders.space().available + folders.abandoned(files.names_not_failed()).space
  pending = files.pending(folders)
  plan = planner.plan(pending.jobs, room, 0)
  say("free: {size(room)}")
  room_after = report.steps(files, pending, plan, room)
  left = report.leftovers(files, pending, plan.order, room_after)
  already_new = files.entries.size - plan.order.size - left
  say("{plan.order.size} to replace, {already_new} already new, {left} left")
  if left > 0 { files_left } else { 0 }
}

fn apply(source: Path, target: Path, options: Options) -> u8 {
  target_folder = io.Folder.open_to_edit(target)

  // Two runs would each count on the same room. A lock on the folder takes no space.
  _lock = target_folder.lock(wait: 0s)
  folders = Folders(source, target, target_folder)
  files = survey(folders, source, options)
  if saver.run(folders, files) > 0 { files_left } else { 0 }
}

fn run(command: Command) -> u8 {
  match command {
    :plan(source, target, options) => preview(source.path(), target.path(), options)
    :apply(source, target, options) => apply(source.path(), target.path(), options)
  }
}

fn main() -> u8 {
  command = cli.read<Command>("noroom") catch e { return cli.report(e) }
  run(command) catch e {
    message = match e {
      io.Error(problem) => problem.unquoted()
      orderings.Problem(problem) => problem.message()
      folders.Refusal(problem) => problem.message
    }

    io.report(could_not_start, "noroom: {system.unquoted_line(message)}")
  }
}
