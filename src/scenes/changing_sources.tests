// Sources that change during a run, or are open for writing.
import file_details
import io
import system
import server/scenarios { main_host, read_file_bytes, run_command, write_file }
import ./helpers/batches { set_up_chain }
import ./helpers/machine {
  add_draft, add_file, add_obsolete, block, is_new, link, make_folders, names_on_disk, new_bytes,
  old_bytes,
}
import ./helpers/running {
  pause_at_each_operation, run_while_open, run_with_cue, with_tool, words_after,
}

// Ways to give new/a other bytes, while it keeps its size and its modification time.
type Meddling = overwrite | swap | swap_folder

fn meddle_with_source(how: Meddling) {
  main_host()
    .run_function(
      () => {
        path: Path = "new/a"
        was = file_details.metadata_of(io.open(path))
        if how is :swap_folder {
          io.rename("new", "earlier", durable: false)
          io.make_folders("new", durable: false)
        }

        bytes = List.filled(was.size, u8('B'))
        if how is :overwrite {
          io.open_to_write(path, durable: false).write_at(0, bytes)
        } else {
          io.save(path, bytes, durable: false)
        }

        file_details.set_times(path, was.modified, was.accessed)
      } catch e {
        panic("{e}")
      }
    )
}

test "a new version that changes during the run waits for the next run" with scenarios {
  with_tool(() => {
    set_up_chain()
    result = run_with_cue("apply new disk --order order", "replaced", _ => {
      write_file("new/var/third", List.filled(each(9, block, 2 * block), u8(1)))
    })

    expect result.exit_code == 1 and read_file_bytes("disk/var/third") == old_bytes(3)
    expect result.stdout.contains(
      "failed: var/third (new/var/third: it has changed since it was read)"
    )
    expect run_command("apply new disk --order order").exit_code == 0 and is_new("var/third")
  })
}

test "whenever a source changes before its copy is whole, no outdated version goes in"
    with scenarios {
  set_time_limit(120s)
  with_tool(() => {
    make_folders("disk")
    original: List<u8>? = each(some(old_bytes(2)), none)
    if original is some(bytes) { write_file("disk/a", bytes) }
    write_file("new/a", new_bytes(2))
    scenarios.wait(1s)
    how = each(Meddling.all)
    (result, was_copied) = pause_at_each_operation(
      120,
      () => run_command("apply new disk --create"),
      () => {
        meddle_with_source(how)
        names_on_disk().any(path => read_file_bytes(path) == new_bytes(2))
      },
    )

    if result.exit_code == 0 {
      expect is_new("a") or (was_copied == true and read_file_bytes("disk/a") == new_bytes(2))
    } else {
      expect result.stdout.contains("failed: a (new/a: it has changed since it was read)\n")
      expect read_file_bytes("disk/a") == original
      expect run_command("apply new disk --create").exit_code == 0 and is_new("a")
    }
  })
}

test "a source that's open for writing fails and holds back its followers, in a plan too"
    with scenarios {
  with_tool(() => {
    add_file("b", 1, 1)
    write_file("new/a", new_bytes(1))
    original: List<u8>? = each(some(old_bytes(1)), some(new_bytes(1)), none)
    if original is some(bytes) { write_file("disk/a", bytes) }
    write_file("order", "a -> b")
    for command in ["plan", "apply"] {
      result = run_while_open("new/a", :writing, "{command} new disk --create --order order")
      expect result.exit_code == 1
        and result.stdout.contains(
          "failed: a (new/a: it's open for writing)\nheld back: b (must follow a)\n"
        )
    }

    expect read_file_bytes("disk/a") == original and not is_new("b")
    expect run_while_open("new/a", :writing, "apply new disk --create --skip a").exit_code == 0
  })
}

test "the run's own changes to a source's other links don't fail it, but a write still does"
    with scenarios {
  with_tool(() => {
    add_obsolete([("last", 1)])
    write_file("gone", "last\nlisted")
    write_file("new/a", old_bytes(2))
    if each(false, true) { write_file("disk/a", "x") }
    write_file("new/replaced", new_bytes(1))
    for name in ["first", "second"] { add_file(name, 1, 1) }
    draft = add_draft("first", 1)
    scenarios.remove_file(draft)
    for other in ["disk/listed", "disk/replaced", draft] { link("new/a", system.any_path(other)) }
    write_file("order", "listed -> replaced -> first -> second -> a -> last")
    scenarios.wait(1s)
    is_written = each(false, true)
    command = "apply new disk --create --remove gone --order order"
    result = run_with_cue(command, "replaced first", _ => {
      if is_written { meddle_with_source(:overwrite) }
    })

    expect words_after("failed: ", result.stdout) == if is_written { ["a"] } else { [] }
    expect result.exit_code == if is_written { 1 } else { 0 }
  })
}
