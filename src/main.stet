// Reads the command line, opens what it names, and turns the outcome into an exit code.
import cli
import file_changes
import file_details
import io
import settings
import sockets
import system
import unix
import ./batch { Batch }
import ./blocks
import ./folders { Folders, Scope }
import ./gauge { Gauge }
import ./obsolete
import ./orderings
import ./output
import ./planner
import ./preview
import ./report { Outcome }
import ./reserve { Reserve }
import ./rights { Kept }
import ./saver
import ./sources { Sources }
import ./spending { Spender }

// Nothing renames or cuts a file by its name. Apart from locking and syncing, the program can only
// start a draft of a file or a folder, give a draft its name, drop a draft, change a file that it
// has open for writing, and remove an obsolete file.
claim never uses files except [
  files.read,
  io.Folder.open_to_edit,
  io.Folder.lock,
  io.File.lock,
  io.Folder.sync,
  io.File.sync,
  unix.FileControl.sync_filesystem,
  file_changes.with_uncommitted_file_in,
  file_changes.PendingFile.commit,
  io.open_to_write,
  io.File.write_at,
  io.File.resize,
  system.Disk.write_at,
  system.Disk.resize,
  system.Disk.reserve,
  unix.FileControl.chmod_in,
  unix.FileControl.chown_in,
  io.Folder.make_folders,
  file_details.set_metadata,
  io.Folder.rename_new,
  io.Folder.remove_folder_if_empty,
  io.Folder.remove,
  unix.FileControl.set_attribute,
]

// Nothing is removed unless it's in the list that was read, apart from drafts.
claim never uses io.Folder.remove except [Folders.remove]

claim before io.Folder.remove(_, name, _) {
  any obsolete.parse returned listed { listed.has(name) }
}

claim never uses io.Folder.remove_folder_if_empty except [
  Folders.make_folder,
  Folders.remove_abandoned_folder,
]

// A folder is only made for a file that's being created.
claim never uses io.Folder.make_folders except [Folders.make_folder]
claim never uses io.Folder.rename_new except [Folders.make_folder]
claim never uses Folders.make_folder except [Folders.create]

// Other than a draft, only the reserve is ever opened for writing.
claim never uses io.open_to_write except [open_reserve]

// It's cut in just two places, each of which saves its label first.
claim never uses io.File.resize except [Reserve.spend, Reserve.set_full_size]
claim never uses system.Disk.resize except [io.File.resize, blocks.write_copy]

// Only a plan or a refusal spends it, and only the reserve command changes its full size.
claim never uses Reserve.spend except [Spender.make_room, saver.Saver.answer_refusal]
claim never uses Spender.make_room except [saver.Saver.do_all]
claim never uses saver.Saver.answer_refusal except [saver.Saver.follow]
claim never uses Reserve.set_full_size except [fill_reserve]

// Apart from what a draft inherits, a mode is only set in these places, which guard the set-ID
// bits.
claim never uses unix.FileControl.chmod_in except [
  Kept.give_before_writing,
  Kept.give_after_writing,
  rights.give_source_mode,
  Folders.make_folder,
  file_changes.with_uncommitted_file_in,
  file_changes.PendingFile.commit,
]

// An attribute is set in just one place.
claim never uses unix.FileControl.set_attribute except [
  Kept.give_attribute,
  file_changes.with_uncommitted_file_in,
  file_changes.PendingFile.commit,
]

// The only way to change a file is through the batch, which keeps the orderings.
claim never uses file_changes.PendingFile.commit except [Folders.replace, Folders.create]
claim never uses Folders.replace except [Batch.replace]
claim never uses Folders.create except [Batch.create]
claim never uses Folders.remove except [Batch.remove]

// Files are changed and reserve is spent only in the part of a run that a panic can't escape.
claim never uses Folders.replace except [saver.carry_out]
claim never uses Folders.create except [saver.carry_out]
claim never uses Folders.remove except [saver.carry_out]
claim never uses Reserve.spend except [saver.carry_out]

// Only these two plan, and each claims to give the planner the jobs as they were last measured.
claim never uses planner.plan except [preview.run, saver.Saver.do_all]

// Replaces a batch of files on a nearly full disk. Each file below SOURCE replaces the one with the
// same name below TARGET, in an order that lets the early ones make room for the later ones. It
// can also create and remove files.
type Command =
  | plan(source: cli.File, target: cli.File, Options)  // show the order, and change nothing
  | apply(source: cli.File, target: cli.File, Options)  // replace the files, or carry on doing so
  | reserve(file: cli.File, size: ByteCount?)  // make a reserve, or pay back what it's owed

data Options {
  create: Bool,        // also create the files that TARGET doesn't have
  remove: cli.File?,   // obsolete files to remove from TARGET, one on each line
  skip: List<Text>,    // leave this file of the batch as it is
  order: cli.File?,    // required orderings, in lines such as: first -> second
  reserve: cli.File?,  // a reserve file that may be shrunk if it has to be
  room: ByteCount?,    // start with no more than this free, as under a quota or in a drill
}

Command is cli.Cli

Options is cli.Cli {
  remove as "--remove FILE",
  skip as "--skip NAME",
  order as "--order FILE",
  reserve as "--reserve FILE",
  room as "--room SIZE"
}

// A size such as 512M.
data ByteCount { bytes: Size }

ByteCount is Shown {
  fn text(self) -> Text { "{@bytes}" }
}

ByteCount is FromText {
  misfit = "must be a size such as 512M"
  fn read(text: Str) -> ByteCount? {
    ByteCount { bytes: try Size.of(try settings.SizeBase.binary.parse_size(text)) }
  }
}

const could_not_start: u8 = 2

fn scope_of(options: Options) -> Scope {
  listed = options.remove.map(file => obsolete.parse(io.read(file.path())))
  Scope { may_create: options.create, listed, skipped: Set.of(options.skip.map(skipped_name)) }
}

fn skipped_name(given: Text) -> Text { given.trim_prefix("./") }

// A misspelled name mustn't let the file that was meant be changed.
fn check_skipped(given: [Text], names: [Text]) {
  known = Set.of(names)
  if given.first_where(name => not known.has(skipped_name(name))) is some(name) {
    fail output.Refusal { message: "--skip names \"{name}\", which isn't a file of the batch" }
  }
}

fn survey(folders: Folders, options: Options, reserve: Reserve?) -> Batch {
  // A reserve is checked against every file of the batch.
  claim before orderings.arrange(names, _) {
    reserve is none
      or any Folders.check_reserve(_, file, checked) returned _ {
        checked == names and Reserve.metadata returned file
      }
  }

  names = folders.names()
  check_skipped(options.skip, names)
  if reserve is some(spare) { folders.check_reserve(spare.metadata(), names) }
  if options.reserve is some(file) { folders.check_unskipped(file.path()) }
  if options.remove is some(file) { folders.check_unlisted(file.path(), "the list itself") }
  if options.order is some(file) { folders.check_unlisted(file.path(), "the orderings") }
  required = if options.order is some(file) { io.read(file.path()) } else { [] }
  batch.survey(folders, orderings.arrange(names, required))
}

fn plan(source: Path, target: Path, options: Options) -> Outcome {
  claim never uses files except [files.read]

  folders = Folders(Sources(source), target, io.Folder.open_to_read(target), scope_of(options))
  reserve = options.reserve.map(file => Reserve(io.open(file.path())))
  files = survey(folders, options, reserve)
  preview.run(folders, Gauge(target, folders.block, options.room?.bytes), files, reserve)
}

fn apply(source: Path, target: Path, options: Options) -> Outcome {
  // A run gets the batch that was surveyed, and the reserve that was checked against it.
  claim before saver.run(_, _, _, given, spare) {
    any survey(_, _, checked) returned found {
      identical(found, given) and identical(checked, spare)
    }
  }

  target_folder = io.Folder.open_to_edit(target)

  // Two runs would each count on the same room. A lock on the folder takes no space.
  _lock = target_folder.lock(wait: 0s)
  folders = Folders(Sources(source), target, target_folder, scope_of(options))
  reserve = options.reserve.map(file => open_reserve(file.path(), create: false))
  files = survey(folders, options, reserve)
  sockets.receive_signals([:int, :term, :hup], signals => {
    saver.run(folders, signals, Gauge(target, folders.block, options.room?.bytes), files, reserve)
  })
}

fn open_reserve(path: Path, create: Bool) -> Reserve {
  file = io.open_to_write(path, create: create)
  file.lock(wait: 0s)
  Reserve(file)
}

fn fill_reserve(path: Path, full: ByteCount?) -> Outcome {
  if full?.bytes == 0 {
    fail output.Refusal { message: "a reserve's size can't be 0" }
  }

  var reserve = open_reserve(path, create: full is not none)
  if full is some(count) { reserve.set_full_size(count.bytes) }
  reserve.rebuild(Gauge(path, reserve.block).room())
  level = reserve.level()
  report.reserve_level(level)
  Outcome { leaves_no_file: true, is_reserve_whole: level.owed() == 0 }
}

fn run(command: Command) -> Outcome {
  // A failure becomes exit code 2, which says that nothing was replaced or spent.
  claim if fails { saver.carry_out never called }

  match command {
    :plan(source, target, options) => plan(source.path(), target.path(), options)
    :apply(source, target, options) => apply(source.path(), target.path(), options)
    :reserve(file, full) => fill_reserve(file.path(), full)
  }
}

fn main() -> u8 {
  claim every saver.run returned outcome { result == outcome.exit_code() }

  // If the last of two values won, an ordering or a debt would be dropped without a word.
  command = cli.read<Command>("noroom", reject_repeats: true) catch e { return cli.report(e) }
  run(command).exit_code() catch e {
    message = match e {
      io.Error(problem) => problem.unquoted()
      orderings.Problem(problem) => problem.message()
      output.Refusal(problem) => problem.message
    }

    io.report(could_not_start, "noroom: {system.unquoted_line(message)}")
  }
}
