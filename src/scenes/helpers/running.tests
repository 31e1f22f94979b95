// Runs the real main on the simulated machine, alone or beside another program, and reads what it
// prints.
import io
import sim
import unix { FileInfo }
import server/scenarios { CommandResult, HostProcess, main_host, run_command }
import /src/main
import ./machine { Reported, Spellings }

pub fn with_tool(scene: fn()) { scenarios.run(main.main, autostart: false, scene) }

pub fn with_tool_on(disk: Reported, scene: fn()) {
  scenarios.run(() => with FileInfo = disk { main.main() }, autostart: false, scene)
}

// Runs the tool on a disk that has an inode for each block that's free.
pub fn with_few_inodes(scene: fn()) { with_tool_on(Reported { counts_inodes: true }, scene) }

// Runs the tool on a disk whose hard links are real ones, or else pass for spellings of one name.
pub fn with_tool_on_links(is_spelling: Bool, scene: fn()) {
  if not is_spelling { return with_tool(scene) }
  scenarios.run(() => with FileInfo = Spellings {} { main.main() }, autostart: false, scene)
}

pub fn printed(exit_code: Int, lines: [Text]) -> CommandResult {
  CommandResult { exit_code, stdout: lines.join("\n") + "\n" }
}

// Runs a command that shouldn't start, and returns its message.
pub fn refusal(command: Str) -> Text {
  result = run_command(command)
  expect result.exit_code == 2 and result.stdout == ""
  result.stderr.trim_prefix("noroom: ").trim_end()
}

// The rest of each line that begins with `start`, up to the next space.
pub fn words_after(start: Str, text: Str) -> List<Text> {
  text.lines().filter_map(line => line.strip_prefix(start)?.cut(' ').0)
}

pub fn total_after(start: Str, text: Str) -> F64 {
  words_after(start, text).sum(size => size.to_float() else panic("a size"))
}

// What a run prints as a file is refused with no margin, and then with each wider one.
pub fn refused_at_every_margin(name: Str) -> List<Text> {
  List.filled(5, "note: the disk had no room for {name} after all")
}

// Runs a command while another program does `meddle` every millisecond.
pub fn run_beside(command: Str, meddle: fn(HostProcess)) -> CommandResult {
  process = scenarios.start_command(command)
  while process.exit_code() is none {
    meddle(process)
    scenarios.wait(1ms)
  }

  CommandResult { exit_code: process.wait_for_exit(1s) else -1, stdout: process.stdout() }
}

// Runs a command, and has another program do `meddle` once, as soon as the run has printed `cue`.
pub fn run_with_cue(command: Str, cue: Str, meddle: fn(HostProcess)) -> CommandResult {
  var has_meddled = false
  run_beside(command, process => {
    if has_meddled or not process.stdout().contains(cue) { return }
    meddle(process)
    has_meddled = true
  })
}

// Runs a command once for each of its file operations, which must be fewer than `limit`, and does
// `meddle` just before that one. Returns both results, with none if the command had ended by then.
pub fn pause_at_each_operation<A, B>(
  limit: Int,
  command: concurrent fn() -> A,
  meddle: concurrent fn() -> B,
) -> (A, B?) {
  operation = each(1..=limit)
  results = sim.pause_at_file_operation(operation, 1m, command, _ => meddle())
  if operation == limit { expect results.1 is none }  // So no operation was left out.
  results
}

pub fn kill_at_each_operation(limit: Int, command: Str) {
  _ = pause_at_each_operation(limit, () => run_command(command), () => scenarios.kill())
}

pub type Access = reading | writing

// Opens a file as another program would. Its blocks can't be freed until that's dropped.
fn hold(path: Path, access: Access) -> io.File {
  main_host().run_function(() => match access {
    :reading => io.open(path) catch e { panic("{e}") }
    :writing => io.open_to_write(path) catch e { panic("{e}") }
  })
}

// Runs a command while another program has this file open.
pub fn run_while_open(path: Path, access: Access, command: Str) -> CommandResult {
  var held: io.File? = hold(path, access)
  result = run_command(command)
  main_host().run_function(() => _ = held.take())
  result
}

// Applies the batch while another program keeps disk/slow open for the first 600 ms.
pub fn apply_with_late_space(options: Str = "") -> CommandResult {
  var held: io.File? = hold("disk/slow", :reading)
  release_at = Clock.monotonic() + 600ms
  run_beside("apply new disk --reserve spare {options}", _ => {
    if Clock.monotonic() > release_at { main_host().run_function(() => held = none) }
  })
}
