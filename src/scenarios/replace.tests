// What `pick` does when its folder is already there: which it replaces, and which it refuses.
import file_details
import system { Disk, Fs }
import unix { FileControl, FileInfo }
import server/scenarios { CommandResult, read_file, remove_file, run_command, write_file }
import ../layout { snapshot_name }
import ../main {
  all_files, bad_input, bad_load, copy_file, endless, missing, not_replaced, not_saved,
  phases_warning, pick_again, pick_look, pick_tables, pick_two, saved_bytes, two_jobs, with_tool,
}
import ../snapshot { Row }
import ../timeline
import ./formats { file_of, format_2 }

const fill_and_divide = """
  .memory 512
  fill: store r1, r1, 0
  add r1, r1, 1
  blt r1, 48, fill
  key: rem r2, r4, 7
  add r3, r3, r2
  add r4, r4, 1
  blt r4, 36, key
  halt r3
  """

const short_sum = """
  .memory 128
  sum: load r2, r1, 0
  add r3, r3, r2
  add r1, r1, 4
  blt r1, 64, sum
  halt r1
  """

test "an --out that's taken is refused before the run" with scenarios {
  with_tool(() => {
    write_file("spin.asm", endless)
    expect run_command(pick_two).exit_code == 0
    before = read_file("slices/timeline.csv")
    for name in ["slices", "spin.asm"] {
      expect run_command("pick spin.asm -o {name}") == not_saved("{name}: it already exists")
    }

    expect read_file("slices/timeline.csv") == before and read_file("spin.asm") == endless
  })
}

test "the help describes --replace" with scenarios {
  with_tool(() => {
    expect run_command("pick --help").stdout.contains("a folder that pick saved before")
  })
}

test "--replace picks again into one folder, with other options or another program" with scenarios {
  with_tool(() => {
    write_file("p.asm", fill_and_divide)
    write_file("q.asm", short_sum)
    expect run_command("pick p.asm --out o --interval 36 --tolerance 30 --slices 3 --replace")
      == CommandResult {
        stdout: """
          Ran 289 instructions in 9 intervals, and halted with 105.

          Phase  Timeline                                                      Busiest block
              1  ██████████████████████████████······························  fill, line 2
              2  ······························██████████████████████████████  key, line 5

          Phase  Interval  Start  Instructions  Cycles    CPI  Weight   Share
              1         1      0            36     180  5.000      36  12.46%
              1         2     36            36      48  1.333      36  12.46%
              1         4    108            36      48  1.333      72  24.91%
              2         5    144            36     303  8.417      36  12.46%
              2         6    180            36     255  7.083      72  24.91%
              2         8    252            36     219  6.083      37  12.80%

          The slices are 74.74% of the run.
          Estimated: 1,362 cycles for 289 instructions (4.713 per instruction)
          Margin: 15.81%, most from phase 1

          """,
      }

    expect run_command("pick p.asm --out o --interval 36 --max-phases 1 --slices 2")
      == not_saved("o: it already exists")

    expect run_command("pick p.asm --out o --interval 36 --max-phases 1 --slices 2 --replace")
      == CommandResult {
        stdout: """
          Ran 289 instructions in 9 intervals, and halted with 105.

          Phase  Timeline                                                      Busiest block
              1  ████████████████████████████████████████████████████████████  key, line 5

          Phase  Interval  Start  Instructions  Cycles    CPI  Weight   Share
              1         3     72            36      36  1.000     144  49.83%
              1         5    144            36     303  8.417     145  50.17%

          The slices are 24.91% of the run.
          Estimated: 1,364 cycles for 289 instructions (4.720 per instruction)
          Margin: 138.59%, most from phase 1

          """,
        stderr: phases_warning,
      }

    for path in ["o/phase-2.snapshot", "o/phase-1-3.snapshot"] {
      expect run_command("replay {path}") == missing(path)
    }

    expect run_command("pick q.asm --replace --out o --interval 8 --tolerance 30 --slices 3")
      == CommandResult {
        stdout: """
          Ran 65 instructions in 9 intervals, and halted with 64.

          Phase  Timeline                                                      Busiest block
              1  ████████████████████████████████████████████████████████████  sum, line 2

          Phase  Interval  Start  Instructions  Cycles     CPI  Weight   Share
              1         2      8             8     153  19.125      24  36.92%
              1         4     24             8     153  19.125      24  36.92%
              1         8     56             8     141  17.625      17  26.15%

          The slices are 36.92% of the run.
          Estimated: 1,218 cycles for 65 instructions (18.738 per instruction)
          Margin: 4.36%, most from phase 1

          """,
      }

    expect run_command("estimate o --memory-cycles 300") == CommandResult {
      stdout: """
        Phase  Interval  Start  Instructions  Cycles     CPI  Weight   Share
            1         2      8             8     333  41.625      24  36.92%
            1         4     24             8     333  41.625      24  36.92%
            1         8     56             8     321  40.125      17  26.15%

        The slices are 36.92% of the run.
        Estimated: 2,680 cycles for 65 instructions (41.231 per instruction)
        Margin: 1.98%, most from phase 1

        """,
    }

    expect run_command("replay o/phase-1-3.snapshot") == CommandResult {
      stdout: """
        0: load r2, r1, 0 @56
        1: add r3, r3, r2
        2: add r1, r1, 4
        3: blt r1, 64, 0
        0: load r2, r1, 0 @60
        1: add r3, r3, r2
        2: add r1, r1, 4
        3: blt r1, 64, 0

        """,
    }
  })
}

test "--replace prints and leaves just what a fresh pick does" with scenarios {
  picks = [
    "{pick_tables} --slices 11",
    "{pick_tables} --slices 3 --warmup 0 --max-phases 1",
    "{pick_look}",
  ]

  (first, second) = (picks[each(0..3)], picks[each(0..3)])
  with_tool(() => {
    (fresh, files) = (run_command(first), all_files())
    expect run_command("{second} --replace").exit_code == 0
    expect run_command("{first} --replace") == fresh and all_files() == files
  })
}

test "--replace takes an old, mixed, incomplete or emptied set" with scenarios {
  with_tool(() => {
    (fresh, files) = (run_command(pick_look), all_files())
    for name in ["o/phase-1.snapshot", "o/timeline.csv"] { remove_file(name) }
    if each(true, false) {
      expect run_command("{pick_tables} --slices 2 --replace").exit_code == 0
      write_file("o/phase-1.snapshot", file_of(format_2))
      write_file("o/timeline.csv", "{timeline.csv_header}An edited timeline goes too.")
      remove_file("o/phase-2.snapshot")
    }

    expect run_command("{pick_look} --replace") == fresh and all_files() == files
  })
}

test "a run that faults leaves the old slices" with scenarios {
  with_tool(() => {
    expect run_command(pick_tables).exit_code == 0
    write_file("fault.asm", bad_load)
    files = all_files()
    expect run_command("pick fault.asm -o o --replace") == run_command("measure fault.asm")
    expect all_files() == files
  })
}

test "a folder that holds a file of the user's is refused before the run" with scenarios {
  (path, contents) = each(
    ("notes.txt", "Try a longer warm-up."),
    (".hidden", ""),
    ("best.snapshot", snapshot.magic),
    ("kept/phase-1.snapshot", snapshot.magic),
    ("phase-9.snapshot/notes.txt", "Try a longer warm-up."),
    ("phase-1.snapshot", "This has only the name of a snapshot."),
    ("timeline.csv", "day,task\n"),
    ("timeline.csv", "interval,start,instructions,phase,remark\n"),
  )

  with_tool(() => {
    if each(true, false) { expect run_command(pick_tables).exit_code == 0 }
    write_file("spin.asm", endless)
    write_file("o/{path}", contents)
    files = all_files()
    expect run_command("pick spin.asm -o o --replace") == not_replaced(path.cut('/').0)
    expect all_files() == files
  })
}

test "--replace never removes the program" with scenarios {
  with_tool(() => {
    expect run_command(pick_tables).exit_code == 0
    write_file("o/two.asm", two_jobs)
    files = all_files()
    expect run_command("pick o/two.asm -o o --replace") == not_replaced("two.asm")
    expect run_command("pick two.asm -o two.asm --replace")
      == not_saved("two.asm: it's a file, and only a folder can be replaced")
    expect all_files() == files
  })
}

test "--replace keeps a snapshot that was renamed or copied with a number" with scenarios {
  with_tool(() => {
    expect run_command(pick_tables).exit_code == 0
    name = each("phase-2-20270108.snapshot", "phase-2-2.snapshot")
    copy_file("o/phase-2.snapshot", "o/{name}")
    if each(true, false) { remove_file("o/phase-2.snapshot") }
    files = all_files()
    expect run_command("{pick_tables} --replace") == not_replaced(name) and all_files() == files
  })
}

test "--replace keeps a copy of pick's file under a name that only looks like its own"
    with scenarios {
  numbers = ["", "0", "01", "+1", "-1", "1-", "1-0", "1-1", "1-02", "1-2-3", "1-old", "1 copy"]
  names = numbers.map(number => "phase-{number}.snapshot") + [
    "phase-99999999999999999999.snapshot",
    "phase-1",
    "phase-1.snapshot.bak",
    "my-phase-1.snapshot",
    "best.snapshot",
    "Timeline.csv",
    "timeline.csv~",
  ]

  (original, name) = (each("phase-1.snapshot", "timeline.csv"), names[each(0..names.size)])
  with_tool(() => {
    expect run_command(pick_tables).exit_code == 0
    copy_file("o/{original}", "o/{name}")
    files = all_files()
    expect run_command("{pick_tables} --replace") == not_replaced(name) and all_files() == files
  })
}

test "--replace keeps a snapshot that's too damaged to tell" with scenarios {
  with_tool(() => {
    name = "phase-1-20270108.snapshot"
    write_file("p.asm", "set r1, 5\nhalt r1\n")
    write_file("o/timeline.csv", "interval,start,instructions,phase\n1,0,2,1\n")
    write_file("o/{name}", "slicepick snapshot\nthe rest of this copy is lost\n")
    expect run_command("pick p.asm --out o --replace") == not_replaced(name)
    expect run_command("replay o/{name}") == bad_input("o/{name}: the snapshot is damaged")
  })
}

type Damage = intact | cut(u16) | flipped(u16) | added_to

test "a snapshot is only ever removed if it's whole, and where pick put it" (
  which: u8,
  phase: u8,
  group: u8,
  damage: Damage,
) with scenarios {
  names = ["1", "1-2", "2", "2-2"].map(numbers => "phase-{numbers}.snapshot")
  name = snapshot_name(Row { phase: phase % 3, group: group % 3 })
  with_tool(() => {
    expect run_command("{pick_tables} --slices 2").exit_code == 0
    var contents = saved_bytes("o/{names[which % 4]}")
    match damage {
      :intact => {}
      :cut(at) => contents.truncate(at % contents.size)
      :flipped(at) => contents[at % contents.size] ^= 1
      :added_to => contents.extend("a remark")
    }

    write_file("o/{name}", contents)
    files = all_files()
    ended = run_command("{pick_look} --replace")
    if name == names[which % 4] and damage == :intact {
      expect ended.exit_code == 0
    } else {
      expect ended == not_replaced(name) and all_files() == files
    }
  })
}

test "another user's folder isn't replaced, and their hidden one isn't used" with scenarios {
  (path, reason) = each(("o", "access is denied"), (".partial-tree-of-o", "it's busy"))
  with_tool(() => {
    write_file("{path}/timeline.csv", timeline.csv_header)
    scenarios.main_host().edit_disk(disk => {
      with Fs, Disk, FileInfo, FileControl = edit disk {
        file_details.chown(system.any_path(path), 1000, none) catch e { panic("{e}") }
      }
    })

    expect run_command(pick_again) == not_saved("o: {reason}")
    expect read_file("o/phase-1.snapshot") is none
  })
}
