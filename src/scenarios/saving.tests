// Saving while something else happens: a kill, a failing disk, another run or a file of the user's.
import io
import server/scenarios {
  CommandResult, check_all_or_nothing, check_concurrent, read_file, run_command, write_file,
}
import sim
import system { Disk, Fs }
import unix { FileControl, FileInfo }
import ../main {
  Files, all_files, bad_load, not_one_run, not_replaced, pick_again, pick_look, pick_tables,
  pick_two, table_sums, with_tool,
}

fn forbid_swaps() {
  scenarios.main_host().edit_disk(disk => { disk.supports_swaps = false })
}

fn folder_inodes() -> Map<Text, Int> {
  scenarios.main_host().edit_disk(disk => Map.of(disk.folders.keys(), path => {
    with Fs, Disk, FileInfo, FileControl = edit disk {
      stat = io.stat(system.any_path(path)) catch e { panic("{e}") }
      (path, stat?.inode else panic("it's listed"))
    }
  }))
}

data Replaced { ended: CommandResult, old_files: Files, new_files: Files }

// Picks again, and acts once on the way. The test is run for each moment at which that could be.
// `act` gets the process, and where a shell that was in the old folder now is, or else "o".
fn pick_again_with(act: concurrent fn(Int, Str)) -> Replaced {
  expect run_command(pick_tables).exit_code == 0
  (old_files, earlier) = (all_files(), sim.file_operations())
  expect run_command(pick_again).exit_code == 0
  (new_files, operation) = (all_files(), each(1..=sim.file_operations() - earlier))
  expect run_command("{pick_tables} --replace").exit_code == 0
  old_inode = folder_inodes()["o"]
  (ended, acted) = sim.pause_at_file_operation(
    operation,
    1m,
    () => run_command(pick_again),
    caller => {
      inodes = folder_inodes()
      act(caller, inodes.keys().first_where(path => inodes[path] == old_inode) else "o")
    },
  )

  expect acted is not none
  Replaced { ended, old_files, new_files }
}

fn my_files() -> List<Text> { all_files().keys().filter(path => read_file(path) == "mine") }

// The user's files are all in the folder, and the rest are one whole set, less any that the user
// wrote over.
fn expect_beside_one_set(replaced: Replaced, count: Int) {
  mine = my_files()
  expect mine.size == count and mine.all(path => path.starts_with("o/"))
  expect replaced.ended.exit_code is 0 | 2
  var set = if replaced.ended.exit_code == 0 { copy replaced.new_files } else { replaced.old_files }
  for path in mine { set[path] = "mine".bytes }
  expect all_files() == set
}

test "a kill, a power cut or a failing disk leaves all of the slices or none" with scenarios {
  set_time_limit(240s)
  with_tool(() => check_all_or_nothing(pick_two, reads: ["estimate slices"]))
}

test "a kill, a power cut or a failing disk leaves the old slices or the new" with scenarios {
  set_time_limit(240s)
  with_tool(() => {
    expect run_command("{pick_tables} --slices 2").exit_code == 0
    check_all_or_nothing("{pick_look} --replace", reads: ["estimate o"])
  })
}

test "two runs that save to one folder don't mix their slices" with scenarios {
  other = each("pick two.asm --interval 200 --out slices", "estimate slices")
  with_tool(() => check_concurrent(pick_two, other, reads: ["estimate slices"], busy: ["busy"]))
}

test "two runs that replace one folder don't mix their slices" with scenarios {
  other = each("{pick_tables} --replace", "{pick_tables}", "estimate o")
  with_tool(() => {
    expect run_command("{pick_tables} --slices 2").exit_code == 0
    check_concurrent("{pick_look} --replace", other, reads: ["estimate o"], busy: ["busy"])
  })
}

test "an estimate is never of a mix, though the folder is replaced as it reads" with scenarios {
  operation = each(1..=20)
  with_tool(() => {
    expect run_command("{pick_tables} --slices 2").exit_code == 0
    earlier = run_command("estimate o")
    (ended, replaced) = sim.pause_at_file_operation(
      operation,
      1m,
      () => run_command("estimate o"),
      _ => run_command("{pick_tables} --slices 3 --replace").exit_code,
    )

    if replaced is none {
      expect ended == earlier
    } else {
      expect operation < 20 and replaced == 0
      expect ended == run_command("estimate o") or ended == not_one_run()
    }
  })
}

test "a file that's put in the folder during the run is kept" with scenarios {
  (has_old_set, operation) = (each(true, false), each(1..=100))
  with_tool(() => {
    if has_old_set { expect run_command(pick_tables).exit_code == 0 }
    var files = all_files()
    (ended, was_in_time) = sim.pause_at_file_operation(
      operation,
      1m,
      () => run_command("{pick_look} --replace"),
      _ => {
        // The run is over once its only snapshot is on the disk.
        is_running = all_files().all((path, contents) => {
          not path.ends_with(".snapshot") or files.get(path) == contents
        })

        if is_running { write_file("o/notes.txt", "mine") }
        is_running
      },
    )

    // The pauses cover the whole run.
    if operation is 1 | 100 { expect (was_in_time == true) == (operation == 1) }
    if was_in_time == true {
      files["o/notes.txt"] = "mine".bytes
      expect ended == not_replaced("notes.txt") and all_files() == files
    }
  })
}

test "a late file ends up beside one whole set, whatever its name" with scenarios {
  set_time_limit(240s)
  name = each("notes.txt", "kept/notes.txt", "phase-1.snapshot", "phase-1-2.snapshot")
  with_tool(() => {
    expect_beside_one_set(pick_again_with((_, _) => write_file("o/{name}", "mine")), 1)
    expect my_files() == ["o/{name}"]
  })
}

test "a late file from a shell in the old folder is kept, even if its name is taken"
    with scenarios {
  set_time_limit(240s)
  name = each("notes.txt", "phase-1.snapshot", "phase-2.snapshot")
  with_tool(
    () => expect_beside_one_set(
      pick_again_with((_, old_folder) => write_file("{old_folder}/{name}", "mine")),
      1,
    )
  )
}

test "late files in both folders are kept, on a disk that can't swap folders" with scenarios {
  set_time_limit(240s)
  with_tool(() => {
    forbid_swaps()
    expect_beside_one_set(
      pick_again_with((_, old_folder) => {
        write_file("{old_folder}/earlier.txt", "mine")
        write_file("o/later.txt", "mine")
      }),
      2,
    )
  })
}

test "after a kill, the next pick puts a late file back beside one whole set" with scenarios {
  set_time_limit(240s)
  (can_swap, next) = each((true, pick_again), (true, pick_look), (false, pick_again))
  with_tool(() => {
    if not can_swap { forbid_swaps() }
    replaced = pick_again_with((caller, old_folder) => {
      write_file("{old_folder}/notes.txt", "mine")
      sim.kill(caller)
    })

    expect run_command(next).exit_code == 2
    var files = all_files()
    expect files.swap_remove("o/notes.txt") == "mine".bytes
    expect files == replaced.old_files or files == replaced.new_files
  })
}

test "a file that a kill left hidden outlives its folder, and overwrites no other" with scenarios {
  with_tool(() => {
    for set in [1, 2] {
      write_file(".partial-tree-of-o/{set}/notes.txt", "mine, {set}")
    }

    write_file("fault.asm", bad_load)
    expect run_command("pick fault.asm -o o").exit_code == 1
    expect run_command(pick_look).exit_code == 0
    expect read_file("o/notes.txt") == "mine, 1" and read_file("o/notes.txt.2") == "mine, 2"
    expect not folder_inodes().has(".partial-tree-of-o")
  })
}

test "a file that a kill left hidden joins a new set, and then counts as the user's"
    with scenarios {
  with_tool(() => {
    write_file("p.asm", table_sums)
    write_file(".partial-tree-of-o/1/mine.asm", "set r1, 6\nmul r1, r1, 7\nhalt r1\n")
    command = "pick p.asm --out o --interval 196 --limit 1176"
    expect run_command(command) == CommandResult {
      stdout: """
        Ran 1,176 instructions in 6 intervals, and reached the limit.

        Phase  Timeline                                                      Busiest block
            1  ████████████████████████████████████████████████████████████  next, line 7

        Phase  Interval  Start  Instructions  Cycles    CPI  Weight    Share
            1         4    588           196     304  1.551   1,176  100.00%

        The slices are 16.67% of the run.
        Estimated: 1,824 cycles for 1,176 instructions (1.551 per instruction)

        """,
    }

    expect run_command("{command} --replace") == not_replaced("mine.asm")
    expect run_command("measure o/mine.asm")
      == CommandResult { stdout: "Measured: 5 cycles for 3 instructions (1.667 per instruction)\n" }
    expect run_command("estimate o --l1 1 --l2 2") == CommandResult {
      stdout: """
        Phase  Interval  Start  Instructions  Cycles     CPI  Weight    Share
            1         4    588           196   5,920  30.204   1,176  100.00%

        The slices are 16.67% of the run.
        Estimated: 35,520 cycles for 1,176 instructions (30.204 per instruction)

        """,
    }
  })
}
