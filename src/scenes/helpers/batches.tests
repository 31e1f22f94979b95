// The batches that several subjects use: a chain of replacements, a release, and drawn jobs.
import sim
import unix
import server/scenarios { CommandResult, read_file_bytes, run_command, write_file }
import /src/jobs { Job }
import ./machine {
  add_file, add_obsolete, block, blocks_in, is_new, link, make_folders, names_on_disk, new_bytes,
  old_bytes, rights, set_free,
}
import ./running { run_with_cue }

// The orderings go against the order that room alone would choose. Only one copy fits at a time, so
// a second run can't finish unless it removes what the first left.
pub fn set_up_chain() {
  add_file("etc/first", 2, 2)
  add_file("second", 2, 2)
  add_file("var/third", 3, 1)
  write_file("order", "etc/first -> second -> var/third")
  set_free(2)
}

pub fn expect_chain_is_sound() {
  for (name, blocks) in [("etc/first", 2), ("second", 2), ("var/third", 3)] {
    expect is_new(name) or read_file_bytes("disk/{name}") == old_bytes(blocks)
  }

  expect is_new("etc/first") or not is_new("second")
  expect is_new("second") or not is_new("var/third")
}

// Runs the chain with no room, and has the planner panic once reserve has been spent, by giving it
// more room than its arithmetic can hold.
pub fn run_with_panic(options: Str = "") -> CommandResult {
  sim.allow_panics(1)
  run_with_cue("apply new disk --order order --reserve spare {options}", "replaced", _ => {
    most = Int.max_value()
    absurd = unix.DiskSpace { total: most, free: most, available: most, files: 9, files_free: 9 }
    for _ in 0..4 { unix.FileInfo.disk_space.answer_next(:ok(absurd)) }
  })
}

pub const release = "apply new disk --create --remove gone --order order --reserve spare"

// Each step of this chain is in another folder, so that no sync does for two of them.
pub fn set_up_release() {
  add_obsolete([("tmp/dump", 1), ("old/v1", 3)])
  write_file("new/lib/auth/v2", new_bytes(2))
  add_file("bin/app", 2, 2)
  write_file("disk/old/unlisted", "mine")
  write_file("order", "tmp/dump -> lib/auth/v2 -> bin/app -> old/v1")
  write_file("spare", List.filled(7 * block, u8(0)))
  set_free(0)
}

// Returns how many steps of the chain are done.
pub fn expect_release_is_sound() -> Int {
  steps: List<(Text, List<u8>?, List<u8>?)> = [
    ("tmp/dump", old_bytes(1), none),
    ("lib/auth/v2", none, new_bytes(2)),
    ("bin/app", old_bytes(2), new_bytes(2)),
    ("old/v1", old_bytes(3), none),
  ]
  done = steps.count(((name, _, later)) => read_file_bytes("disk/{name}") == later)
  for at, (name, earlier, later) in steps {
    expect read_file_bytes("disk/{name}") == if at < done { later } else { earlier }
  }

  expect read_file_bytes("disk/old/unlisted") == "mine".bytes
  done
}

pub fn expect_release_finishes() {
  expect run_command(release).exit_code == 0
  scenarios.power_loss()
  expect expect_release_is_sound() == 4 and blocks_in("spare") == 7
  expect names_on_disk() == ["disk/bin/app", "disk/lib/auth/v2", "disk/old/unlisted"]
  for path in [".lib", "lib/.auth"] { expect rights("disk/{path}.folder.saving~") is none }
}

// Puts the jobs' files on the machine, with a list called gone and orderings called order. Job 0 is
// the file f0, and sizes are in blocks. A copy that frees nothing is a creation if `may_create` is
// true. Any other job that frees nothing has an original with a second link.
pub fn add_jobs(jobs: [Job], may_create: Bool = false) {
  for folder in ["new", "disk"] { make_folders("./{folder}") }
  var gone = "", order = ""
  for id, job in jobs {
    if job.is_removal { gone.add("f{id}\n") } else { write_file("new/f{id}", new_bytes(job.need)) }
    if job.frees > 0 {
      write_file("disk/f{id}", old_bytes(job.frees))
    } else if job.is_removal or not may_create {
      write_file("disk/f{id}", old_bytes(3))
      link("disk/f{id}", "./link{id}")
    }

    for first in job.after { order.add("f{first} -> f{id}\n") }
  }

  write_file("gone", gone)
  write_file("order", order)
}
