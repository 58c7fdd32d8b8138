// These tests run the real main on a simulated machine.
import codec
import file_details
import sim
import system { Disk, Fs }
import unix { FileControl, FileInfo }
import server/scenarios {
  CommandResult, check_all_or_nothing, check_concurrent, read_file, read_file_bytes, remove_file,
  run_command, write_file,
}

// Multiplies for 1,201 instructions, divides for 601, and halts.
const two_jobs = """
  .memory 8
            set r1, 400
  multiply: mul r2, r2, 3
            sub r1, r1, 1
            bne r1, 0, multiply
            set r1, 200
  divide:   div r2, r2, 3
            sub r1, r1, 1
            bne r1, 0, divide
            halt r2
  """

// Divides for a while, and then runs one loop on a small table and on a large one.
const two_tables = """
  .memory 4096
  key: rem r2, r1, 7
  add r3, r3, r2
  add r1, r1, 1
  blt r1, 35, key
  set r5, 40
  set r6, 7
  call look
  set r5, 32
  set r6, 4095
  call look
  halt r3
  look: add r2, r2, 72
  and r4, r2, r6
  load r7, r4, 0
  add r3, r3, r7
  sub r5, r5, 1
  bne r5, 0, look
  ret
  """

// Goes round and round 32 lines of memory.
const one_table = """
  .memory 256
  look: add r2, r2, 8
  and r2, r2, 255
  load r3, r2, 0
  add r4, r4, r3
  add r1, r1, 1
  blt r1, 200, look
  halt r1
  """

const endless = "jump 0"
const one_load = ".memory 1\nload r1, r0, 0\nhalt r1"
const bad_load = "load r1, r0, 5\nhalt r0"

fn with_tool(scene: fn()) {
  scenarios.run(
    main,
    autostart: false,
    files: [("two.asm", two_jobs), ("tables.asm", two_tables), ("look.asm", one_table)],
    scene,
  )
}

// A failure that's the fault of a program or a snapshot.
fn bad_input(message: Str) -> CommandResult {
  CommandResult { exit_code: 1, stderr: "slicepick: {message}\n" }
}

fn not_one_run() -> CommandResult {
  bad_input("the snapshots aren't the complete set from one run")
}

fn missing(path: Str) -> CommandResult {
  CommandResult { exit_code: 2, stderr: "slicepick: \"{path}\": no such file or folder\n" }
}

fn not_saved(message: Str) -> CommandResult {
  CommandResult { exit_code: 2, stderr: "slicepick: can't save {message}\n" }
}

fn saved_bytes(path: Str) -> List<u8> { read_file_bytes(path) else panic("{path} wasn't saved") }

fn copy_file(from: Str, to: Str) { write_file(to, saved_bytes(from)) }

type Files = Map<Text, List<u8>>

fn all_files() -> Files { scenarios.main_host().edit_disk(disk => disk.files) }

const pick_two = "pick two.asm --interval 300 --out slices"

// The lone `halt` is too small to be a phase, and joins the first.
const two_jobs_estimate = """
  Phase  Interval  Start  Instructions  Cycles    CPI  Weight   Share
      1         3    601           300     300  1.000   1,202  66.67%
      2         5  1,201           301   1,984  6.591     601  33.33%

  The slices are 33.33% of the run.
  Estimated: 5,163 cycles for 1,803 instructions (2.864 per instruction)
  """

test "pick prints the timeline and the estimate, and saves the intervals" with scenarios {
  with_tool(() => {
    expect run_command(pick_two) == CommandResult {
      stdout: """
        Ran 1,803 instructions in 7 intervals, and halted with 0.

        Phase  Timeline                                                      Busiest block
            1  ████████████████████████████████████████···················░  multiply, line 3
            2  ·······································░████████████████████  divide, line 7

        {two_jobs_estimate}

        """,
    }

    expect read_file("slices/timeline.csv") == """
      interval,start,instructions,phase
      1,0,301,1
      2,301,300,1
      3,601,300,1
      4,901,300,1
      5,1201,301,2
      6,1502,300,2
      7,1802,1,1

      """
  })
}

test "the same options give the same files" with scenarios {
  with_tool(() => {
    expect run_command(pick_two) == run_command("{pick_two}2")
    for name in ["phase-1.snapshot", "phase-2.snapshot"] {
      expect saved_bytes("slices/{name}") == saved_bytes("slices2/{name}")
    }
  })
}

test "--check changes no result" with scenarios {
  with_tool(() => {
    expect run_command(pick_two) == run_command("{pick_two}2 --check")
  })
}

test "a program that never halts is cut off at the limit" with scenarios {
  with_tool(() => {
    write_file("spin.asm", endless)
    expect run_command("pick spin.asm --limit 2k -o slices").stdout
      .starts_with("Ran 2,000 instructions in 1 interval, and reached the limit.\n")
  })
}

test "an --out that's taken is refused before the run" with scenarios {
  with_tool(() => {
    write_file("spin.asm", endless)
    expect run_command(pick_two).exit_code == 0
    before = read_file("slices/timeline.csv")
    for name in ["slices", "spin.asm"] {
      expect run_command("pick spin.asm -o {name}") == not_saved("{name}: it already exists")
    }

    expect read_file("slices/timeline.csv") == before and read_file("spin.asm") == endless
  })
}

test "a kill, a power cut or a failing disk leaves all of the slices or none" with scenarios {
  set_time_limit(240s)
  with_tool(() => check_all_or_nothing(pick_two, reads: ["estimate slices"]))
}

test "two runs that save to one folder don't mix their slices" with scenarios {
  other = each("pick two.asm --interval 200 --out slices", "estimate slices")
  with_tool(() => check_concurrent(pick_two, other, reads: ["estimate slices"], busy: ["busy"]))
}

test "estimate needs only the snapshots, and can try another core" with scenarios {
  with_tool(() => {
    write_file("load.asm", one_load)
    expect run_command(pick_two).exit_code == 0
    expect run_command("pick load.asm -o load").exit_code == 0
    for name in ["two.asm", "load.asm", "slices/timeline.csv"] { remove_file(name) }
    expect run_command("estimate slices") == CommandResult { stdout: "{two_jobs_estimate}\n" }
    expect run_command("estimate load --memory-cycles 99").stdout.contains("Estimated: 100 cycles")
  })
}

test "estimate refuses a mixed, damaged or incomplete set" with scenarios {
  with_tool(() => {
    expect run_command(pick_two).exit_code == 0
    second = "slices/phase-2.snapshot"
    saved = saved_bytes(second)

    // This run has the same length and the same weights.
    write_file("other.asm", two_jobs.replace("div r2, r2, 3", "div r2, r2, 5"))
    expect run_command("pick other.asm --interval 300 -o other").exit_code == 0
    copy_file("other/phase-2.snapshot", second)
    expect run_command("estimate slices") == not_one_run()

    write_file(second, saved[..saved.size - 1])
    expect run_command("estimate slices") == bad_input("{second}: the snapshot is damaged")

    remove_file(second)
    expect run_command("estimate slices") == missing(second)
  })
}

test "of several bad snapshots, estimate reports the first" with scenarios {
  with_tool(() => {
    expect run_command("{pick_two} --tolerance 0").exit_code == 0
    remove_file("slices/phase-4.snapshot")
    for phase in reverse 1..=3 {
      name = "slices/phase-{phase}.snapshot"
      write_file(name, "")
      expect run_command("estimate slices") == bad_input("{name}: it isn't a snapshot")
    }
  })
}

test "replay lists the slice's instructions" with scenarios {
  with_tool(() => {
    expect run_command(pick_two).exit_code == 0
    expect run_command("replay slices/phase-2.snapshot").stdout
      == "4: add r1, r0, 200\n"
        + "5: div r2, r2, 3\n6: sub r1, r1, 1\n7: bne r1, 0, 5\n".repeat(100)

    write_file("load.asm", ".memory 9\nload r1, r0, 8\nhalt r1")
    expect run_command("pick load.asm -o load").exit_code == 0
    expect run_command("replay load/phase-1.snapshot").stdout
      == "0: load r1, r0, 8 @8\n1: halt r1\n"
    expect run_command("replay two.asm") == bad_input("two.asm: it isn't a snapshot")
  })
}

test "measure times the whole run" with scenarios {
  with_tool(() => {
    write_file("load.asm", one_load)
    expect run_command("measure load.asm --memory-cycles 1999").stdout
      == "Measured: 2,000 cycles for 2 instructions (1000.000 per instruction)\n"
    expect run_command("measure two.asm").stdout.contains(" for 1,803 instructions ")
    expect run_command("measure two.asm --limit 1k").stdout.contains(" for 1,000 instructions ")
  })
}

test "a mistake or a fault is reported with its line" with scenarios {
  with_tool(() => {
    write_file("typo.asm", "halt r0\nhlat r0")
    expect run_command("measure typo.asm")
      == bad_input("typo.asm: line 2: 'hlat' isn't an instruction")

    write_file("fault.asm", "start:\nload r1, r0, 5\nhalt r0")
    expect run_command("measure fault.asm")
      == bad_input("fault.asm: start, line 2: address 5 is outside the memory")
    expect run_command("pick fault.asm -o slices") == run_command("measure fault.asm")
    expect read_file("slices/timeline.csv") is none
  })
}

test "a missing file or a wrong option exits with 2" with scenarios {
  with_tool(() => {
    expect run_command("measure x") == missing("x")
    expect run_command("measure two.asm --l1 3").exit_code == 2
    expect run_command("measure two.asm --limit many").exit_code == 2
    for option in ["--interval 0", "--limit 0", "-k 0", "--tolerance 101"] {
      expect run_command("pick two.asm -o slices {option}").exit_code == 2
    }
  })
}

const pick_tables = "pick tables.asm --out o --interval 36 --tolerance 30"

const tables_timeline = """
  Ran 581 instructions in 16 intervals, and halted with 105.

  Phase  Timeline                                                      Busiest block
      1  ███████████████▒············································  key, line 2
      2  ···············▓████████████████████████████████████████████  look, line 13
  """

test "several slices of each phase are saved, estimated and replayed" with scenarios {
  with_tool(() => {
    expect run_command("{pick_tables} --slices 3") == CommandResult {
      stdout: """
        {tables_timeline}

        Phase  Interval  Start  Instructions  Cycles     CPI  Weight   Share
            1         1      0            36     315   8.750      36   6.20%
            1         2     36            36     255   7.083      36   6.20%
            1         4    108            41     336   8.195      77  13.25%
            2         7    221            36      48   1.333     144  24.78%
            2         9    293            36      48   1.333     148  25.47%
            2        15    513            36     750  20.833     140  24.10%

        The slices are 38.04% of the run.
        Estimated: 4,507 cycles for 581 instructions (7.757 per instruction)
        Margin: 107.92%, most from phase 2

        """,
    }

    expect run_command("estimate o --memory-cycles 300") == CommandResult {
      stdout: """
        Phase  Interval  Start  Instructions  Cycles     CPI  Weight   Share
            1         1      0            36     315   8.750      36   6.20%
            1         2     36            36     255   7.083      36   6.20%
            1         4    108            41     516  12.585      77  13.25%
            2         7    221            36      48   1.333     144  24.78%
            2         9    293            36      48   1.333     148  25.47%
            2        15    513            36   1,830  50.833     140  24.10%

        The slices are 38.04% of the run.
        Estimated: 9,045 cycles for 581 instructions (15.568 per instruction)
        Margin: 136.52%, most from phase 2

        """,
    }

    passes = [374, 446, 518, 590, 662, 734].map(address => {
      "11: add r2, r2, 72\n12: and r4, r2, r6\n13: load r7, r4, 0 @{address}\n"
        + "14: add r3, r3, r7\n15: sub r5, r5, 1\n16: bne r5, 0, 11\n"
    })

    expect run_command("replay o/phase-2-3.snapshot") == CommandResult { stdout: passes.join("") }
  })
}

test "a phase has no more slices than intervals" with scenarios {
  with_tool(() => {
    picked = run_command("pick tables.asm --out o --interval 140 --tolerance 30 --slices 50")
    expect picked == CommandResult {
      stdout: """
        Ran 581 instructions in 5 intervals, and halted with 105.

        Phase  Timeline                                                      Busiest block
            1  ██████████████▒·············································  key, line 2
            2  ··············▒█████████████████████████████████████████████  look, line 13

        Phase  Interval  Start  Instructions  Cycles     CPI  Weight   Share
            1         1      0           140     973   6.950     140  24.10%
            2         2    140           141     460   3.262     141  24.27%
            2         3    281           142     914   6.437     142  24.44%
            2         4    423           144   3,000  20.833     144  24.78%
            2         5    567            14     276  19.714      14   2.41%

        The slices are 100.00% of the run.
        Estimated: 5,623 cycles for 581 instructions (9.678 per instruction)
        Margin: 0.00%

        """,
    }
  })
}

test "--slices changes neither the timeline nor the busiest block" with scenarios {
  with_tool(() => {
    // The only phase begins with one loop, and is mostly the other.
    options = "--interval 36 --tolerance 100"
    one = run_command("pick tables.asm {options} -o one").stdout.lines().first_items(4).join("\n")
    expect one.ends_with("look, line 13")
    expect run_command("pick tables.asm {options} -o many --slices 9").stdout.starts_with(one)
    expect read_file("many/timeline.csv") == read_file("one/timeline.csv")
  })
}

test "--slices has to be a whole number of at least 1" with scenarios {
  with_tool(() => {
    for number in ["0", "-1", "1.5", "2k", "many"] {
      ended = run_command("{pick_tables} --slices {number}")
      expect ended.exit_code == 2 and ended.stdout == "" and ended.stderr.contains("--slices")
    }
  })
}

test "a group from another run or another place gives no estimate" with scenarios {
  with_tool(() => {
    expect run_command("{pick_tables} --slices 3").exit_code == 0
    expect run_command("pick tables.asm -o other --interval 36 --tolerance 30 --slices 4").exit_code
      == 0
    (from, to) = each(
      ("other/phase-1", "o/phase-1"),
      ("other/phase-2-3", "o/phase-2-3"),
      ("o/phase-2-2", "o/phase-2-3"),
      ("o/phase-1-2", "o/phase-1"),
    )

    copy_file("{from}.snapshot", "{to}.snapshot")
    expect run_command("estimate o") == not_one_run()
  })
}

test "of several bad groups, estimate reports the first in the table" with scenarios {
  with_tool(() => {
    expect run_command("{pick_tables} --slices 11").exit_code == 0
    for name in ["2-11", "2-10", "2-2", "2", "1-4", "1-2", "1"] {
      path = "o/phase-{name}.snapshot"
      remove_file(path)
      expect run_command("estimate o") == missing(path)

      write_file(path, "")
      expect run_command("estimate o") == bad_input("{path}: it isn't a snapshot")
    }
  })
}

// The last version before --slices saved this, for one_table with `--warmup 30`, which now warns.
const earlier_snapshot = """
  c2xpY2VwaWNrIHNuYXBzaG90CkPeStf1TfbmhU9b9GEojbHJauGCjE7FlRkAAacG1zqecyV/wJAourTsAsBNKQACAAgCwOv6
  AAIAGP8DwO6/AAIAAATATSkDBAAAAcBNKQABAAEAwMk/AAEAGMgAwEQMAAEAAIcAAMcaKhuMTi+Yo9I99gLrBAAAAAAAAQEB
  AQEBAQEBAQEBAQEBAQEBAQEAAAAAAAAAABkAARlYAlAAZCAAAAAAAAAAAAAAAAAAVAAAAAAAAAAAAAAAAAAAAAAAAAAAggYH
  2MdlwqY2BQHCpjYFAcKmNgUBwqY2BQHCpjYFAUUAAQIDBB9OhUxuipSHvIWlSwdkGskZznjoBYNtRNhdGskBH1rGJaNOxjqM
  GbEEGHgZsQQA
  """

fn earlier_snapshot_bytes() -> List<u8> {
  codec.from_base64(earlier_snapshot.replace("\n", "")) else panic("it's mistyped")
}

test "a folder from before --slices gives the same output, and no warning" with scenarios {
  with_tool(() => {
    write_file("earlier/phase-1.snapshot", earlier_snapshot_bytes())
    expect run_command("estimate earlier") == CommandResult {
      stdout: """
        Phase  Interval  Start  Instructions  Cycles     CPI  Weight    Share
            1         6    600           120   2,596  21.633   1,201  100.00%

        The slices are 9.99% of the run.
        Estimated: 25,982 cycles for 1,201 instructions (21.634 per instruction)

        """,
    }
  })
}

// The last version that listed branches saved this, as phase-1-2.snapshot of the pick below.
const listed_branches = """
  c2xpY2VwaWNrIHNuYXBzaG90Cnr+TLBQkzz1hU9b9GEojbHJauGCjE7FlRkAAacG1zqecyV/wJAourTsAsBNKQACAAgCwOv6
  AAIAGP8DwO6/AAIAAATATSkDBAAAAcBNKQABAAEAwMk/AAEAGMgAwEQMAAEAAIcAAMcaKhuMTi+Yo9I99gLrBAEBAQEBAQEB
  AQEBAQEAAAAAAAAAAAAAAAABAQEBAQEBABkAARnQAlAAeMAAAAAAAAAAAAAAAAAAVAAAAAAAAAAAAAAAAAAAAAAAAAAAggYH
  2MdlwqY2BQHCpjYFAcKmNgUBwqY2BQHCpjYFAUUUFRYXGB9OhUxuipSHvIY1QaVLB2QayRnOeOgBBoRtRNhdS8IayQEfcKuv
  flNGzbGDeAa1E8svAkELGB4ZsQQYeBlZAgA=
  """

test "a set isn't mixed with one that counted fewer branches, but can replace it" with scenarios {
  with_tool(() => {
    command = "{pick_look} --warmup 30 --slices 2"
    (fresh, files) = (run_command(command), all_files())
    earlier = codec.from_base64(listed_branches.replace("\n", "")) else panic("it's mistyped")
    write_file("o/phase-1-2.snapshot", earlier)
    expect run_command("estimate o") == not_one_run()
    expect run_command("{command} --replace") == fresh and all_files() == files
  })
}

test "there's a margin if several slices were asked for, though each phase has one" with scenarios {
  with_tool(() => {
    one = run_command("pick two.asm -o one --slices 1").stdout
    expect run_command("pick two.asm -o two --slices 2").stdout == "{one}Margin: 0.00%\n"
    expect run_command("estimate two").stdout
      == "{run_command("estimate one").stdout}Margin: 0.00%\n"
  })
}

const phases_warning = "slicepick: warning: the phases are still outside the tolerance, "
  + "so the estimate may be far off; try a larger --max-phases\n"

test "pick warns if --max-phases stopped it outside the tolerance" with scenarios {
  with_tool(() => {
    expect run_command("pick tables.asm --out o --interval 36 --max-phases 1") == CommandResult {
      stdout: """
        Ran 581 instructions in 16 intervals, and halted with 105.

        Phase  Timeline                                                      Busiest block
            1  ████████████████████████████████████████████████████████████  look, line 13

        Phase  Interval  Start  Instructions  Cycles    CPI  Weight    Share
            1        10    329            36      48  1.333     581  100.00%

        The slices are 6.20% of the run.
        Estimated: 775 cycles for 581 instructions (1.334 per instruction)

        """,
      stderr: phases_warning,
    }

    expect run_command("estimate o").stderr == ""

    // Two phases are just enough.
    expect run_command("{pick_two} --max-phases 2")
      is CommandResult { exit_code: 0, stderr: "", .. }
  })
}

const pick_look = "pick look.asm --out o --interval 120 --tolerance 30"

const warmup_warning =
  "slicepick: warning: loads into cold caches come to over 5% of the estimate, "
    + "so it may be too high; pick with a larger --warmup\n"

test "pick and estimate warn of a short warm-up, for any number of slices" with scenarios {
  one = """
    Phase  Interval  Start  Instructions  Cycles     CPI  Weight    Share
        1         6    600           120   2,596  21.633   1,201  100.00%

    The slices are 9.99% of the run.
    Estimated: 25,982 cycles for 1,201 instructions (21.634 per instruction)

    """

  two = """
    Phase  Interval  Start  Instructions  Cycles     CPI  Weight   Share
        1         4    360           120   2,596  21.633     600  49.96%
        1         7    720           120   2,596  21.633     601  50.04%

    The slices are 19.98% of the run.
    Estimated: 25,982 cycles for 1,201 instructions (21.634 per instruction)
    Margin: 0.00%

    """

  (count, estimated) = each((1, one), (2, two))
  with_tool(() => {
    expect run_command("{pick_look} --warmup 30 --slices {count}") == CommandResult {
      stdout: """
        Ran 1,201 instructions in 11 intervals, and halted with 200.

        Phase  Timeline                                                      Busiest block
            1  ████████████████████████████████████████████████████████████  look, line 2

        {estimated}
        """,
      stderr: warmup_warning,
    }

    expect run_command("estimate o") == CommandResult { stdout: estimated, stderr: warmup_warning }
  })
}

test "no load is cold if the warm-up reaches back to the run's start" with scenarios {
  with_tool(() => {
    // The last slice starts at 513, and loads only lines that the run hasn't used before.
    (warmup, stderr) = each((512, warmup_warning), (513, ""))
    expect run_command("{pick_tables} --slices 3 --warmup {warmup}").stderr == stderr
    expect run_command("estimate o").stderr == stderr
  })
}

test "the warning about --warmup is for the core that's being timed" with scenarios {
  with_tool(() => {
    // The warm-up has 20 of the 32 lines, which fill a cache of 1 KiB.
    expect run_command("{pick_look} --warmup 120").stderr == warmup_warning
    expect run_command("estimate o --l1 1 --l2 1") is CommandResult { exit_code: 0, stderr: "", .. }
  })
}

test "both warnings can be given, on a line each" with scenarios {
  with_tool(() => {
    expect run_command("{pick_tables} --slices 3 --warmup 0 --max-phases 1").stderr
      == phases_warning + warmup_warning
  })
}

fn not_replaced(name: Str) -> CommandResult {
  not_saved("o: it holds \"{name}\", which isn't one of pick's files")
}

const fill_and_divide = """
  .memory 512
  fill: store r1, r1, 0
  add r1, r1, 1
  blt r1, 48, fill
  key: rem r2, r4, 7
  add r3, r3, r2
  add r4, r4, 1
  blt r4, 36, key
  halt r3
  """

const short_sum = """
  .memory 128
  sum: load r2, r1, 0
  add r3, r3, r2
  add r1, r1, 4
  blt r1, 64, sum
  halt r1
  """

test "--replace picks again into one folder, with other options or another program" with scenarios {
  with_tool(() => {
    write_file("p.asm", fill_and_divide)
    write_file("q.asm", short_sum)
    expect run_command("pick p.asm --out o --interval 36 --tolerance 30 --slices 3 --replace")
      == CommandResult {
        stdout: """
          Ran 289 instructions in 9 intervals, and halted with 105.

          Phase  Timeline                                                      Busiest block
              1  ██████████████████████████████······························  fill, line 2
              2  ······························██████████████████████████████  key, line 5

          Phase  Interval  Start  Instructions  Cycles    CPI  Weight   Share
              1         1      0            36     180  5.000      36  12.46%
              1         2     36            36      48  1.333      36  12.46%
              1         4    108            36      48  1.333      72  24.91%
              2         5    144            36     303  8.417      36  12.46%
              2         6    180            36     255  7.083      72  24.91%
              2         8    252            36     219  6.083      37  12.80%

          The slices are 74.74% of the run.
          Estimated: 1,362 cycles for 289 instructions (4.713 per instruction)
          Margin: 15.81%, most from phase 1

          """,
      }

    expect run_command("pick p.asm --out o --interval 36 --max-phases 1 --slices 2")
      == not_saved("o: it already exists")

    expect run_command("pick p.asm --out o --interval 36 --max-phases 1 --slices 2 --replace")
      == CommandResult {
        stdout: """
          Ran 289 instructions in 9 intervals, and halted with 105.

          Phase  Timeline                                                      Busiest block
              1  ████████████████████████████████████████████████████████████  key, line 5

          Phase  Interval  Start  Instructions  Cycles    CPI  Weight   Share
              1         3     72            36      36  1.000     144  49.83%
              1         5    144            36     303  8.417     145  50.17%

          The slices are 24.91% of the run.
          Estimated: 1,364 cycles for 289 instructions (4.720 per instruction)
          Margin: 138.59%, most from phase 1

          """,
        stderr: phases_warning,
      }

    for path in ["o/phase-2.snapshot", "o/phase-1-3.snapshot"] {
      expect run_command("replay {path}") == missing(path)
    }

    expect run_command("pick q.asm --replace --out o --interval 8 --tolerance 30 --slices 3")
      == CommandResult {
        stdout: """
          Ran 65 instructions in 9 intervals, and halted with 64.

          Phase  Timeline                                                      Busiest block
              1  ████████████████████████████████████████████████████████████  sum, line 2

          Phase  Interval  Start  Instructions  Cycles     CPI  Weight   Share
              1         2      8             8     153  19.125      24  36.92%
              1         4     24             8     153  19.125      24  36.92%
              1         8     56             8     141  17.625      17  26.15%

          The slices are 36.92% of the run.
          Estimated: 1,218 cycles for 65 instructions (18.738 per instruction)
          Margin: 4.36%, most from phase 1

          """,
      }

    expect run_command("estimate o --memory-cycles 300") == CommandResult {
      stdout: """
        Phase  Interval  Start  Instructions  Cycles     CPI  Weight   Share
            1         2      8             8     333  41.625      24  36.92%
            1         4     24             8     333  41.625      24  36.92%
            1         8     56             8     321  40.125      17  26.15%

        The slices are 36.92% of the run.
        Estimated: 2,680 cycles for 65 instructions (41.231 per instruction)
        Margin: 1.98%, most from phase 1

        """,
    }

    expect run_command("replay o/phase-1-3.snapshot") == CommandResult {
      stdout: """
        0: load r2, r1, 0 @56
        1: add r3, r3, r2
        2: add r1, r1, 4
        3: blt r1, 64, 0
        0: load r2, r1, 0 @60
        1: add r3, r3, r2
        2: add r1, r1, 4
        3: blt r1, 64, 0

        """,
    }
  })
}

test "--replace prints and leaves just what a fresh pick does" with scenarios {
  picks = [
    "{pick_tables} --slices 11",
    "{pick_tables} --slices 3 --warmup 0 --max-phases 1",
    "{pick_look}",
  ]

  (first, second) = (picks[each(0..3)], picks[each(0..3)])
  with_tool(() => {
    (fresh, files) = (run_command(first), all_files())
    expect run_command("{second} --replace").exit_code == 0
    expect run_command("{first} --replace") == fresh and all_files() == files
  })
}

test "--replace takes an old, mixed, incomplete or emptied set" with scenarios {
  with_tool(() => {
    (fresh, files) = (run_command(pick_look), all_files())
    for name in ["o/phase-1.snapshot", "o/timeline.csv"] { remove_file(name) }
    if each(true, false) {
      expect run_command("{pick_tables} --slices 2 --replace").exit_code == 0
      write_file("o/phase-1.snapshot", earlier_snapshot_bytes())
      write_file("o/timeline.csv", "{timeline.csv_header}An edited timeline goes too.")
      remove_file("o/phase-2.snapshot")
    }

    expect run_command("{pick_look} --replace") == fresh and all_files() == files
  })
}

test "a folder that holds a file of the user's is refused before the run" with scenarios {
  (path, contents) = each(
    ("notes.txt", "Try a longer warm-up."),
    (".hidden", ""),
    ("best.snapshot", snapshot.magic),
    ("kept/phase-1.snapshot", snapshot.magic),
    ("phase-9.snapshot/notes.txt", "Try a longer warm-up."),
    ("phase-1.snapshot", "This has only the name of a snapshot."),
    ("timeline.csv", "day,task\n"),
    ("timeline.csv", "interval,start,instructions,phase,remark\n"),
  )

  with_tool(() => {
    if each(true, false) { expect run_command(pick_tables).exit_code == 0 }
    write_file("spin.asm", endless)
    write_file("o/{path}", contents)
    files = all_files()
    expect run_command("pick spin.asm -o o --replace") == not_replaced(path.cut('/').0)
    expect all_files() == files
  })
}

test "--replace keeps a snapshot that was renamed or copied with a number" with scenarios {
  with_tool(() => {
    expect run_command(pick_tables).exit_code == 0
    name = each("phase-2-20270108.snapshot", "phase-2-2.snapshot")
    copy_file("o/phase-2.snapshot", "o/{name}")
    if each(true, false) { remove_file("o/phase-2.snapshot") }
    files = all_files()
    expect run_command("{pick_tables} --replace") == not_replaced(name) and all_files() == files
  })
}

test "--replace keeps a snapshot that's too damaged to tell" with scenarios {
  with_tool(() => {
    name = "phase-1-20270108.snapshot"
    write_file("p.asm", "set r1, 5\nhalt r1\n")
    write_file("o/timeline.csv", "interval,start,instructions,phase\n1,0,2,1\n")
    write_file("o/{name}", "slicepick snapshot\nthe rest of this copy is lost\n")
    expect run_command("pick p.asm --out o --replace") == not_replaced(name)
    expect run_command("replay o/{name}") == bad_input("o/{name}: the snapshot is damaged")
  })
}

type Damage = intact | cut(u16) | flipped(u16) | added_to

test "a snapshot is only ever removed if it's whole, and where pick put it" (
  which: u8,
  phase: u8,
  group: u8,
  damage: Damage,
) with scenarios {
  names = ["1", "1-2", "2", "2-2"].map(numbers => "phase-{numbers}.snapshot")
  name = snapshot_name(Place { phase: phase % 3, group: group % 3 })
  with_tool(() => {
    expect run_command("{pick_tables} --slices 2").exit_code == 0
    var contents = saved_bytes("o/{names[which % 4]}")
    match damage {
      :intact => {}
      :cut(at) => contents.truncate(at % contents.size)
      :flipped(at) => contents[at % contents.size] ^= 1
      :added_to => contents.extend("a remark")
    }

    write_file("o/{name}", contents)
    files = all_files()
    ended = run_command("{pick_look} --replace")
    if name == names[which % 4] and damage == :intact {
      expect ended.exit_code == 0
    } else {
      expect ended == not_replaced(name) and all_files() == files
    }
  })
}

test "--replace never removes the program" with scenarios {
  with_tool(() => {
    expect run_command(pick_tables).exit_code == 0
    write_file("o/two.asm", two_jobs)
    files = all_files()
    expect run_command("pick o/two.asm -o o --replace") == not_replaced("two.asm")
    expect run_command("pick two.asm -o two.asm --replace")
      == not_saved("two.asm: it's a file, and only a folder can be replaced")
    expect all_files() == files
  })
}

test "a run that faults leaves the old slices" with scenarios {
  with_tool(() => {
    expect run_command(pick_tables).exit_code == 0
    write_file("fault.asm", bad_load)
    files = all_files()
    expect run_command("pick fault.asm -o o --replace") == run_command("measure fault.asm")
    expect all_files() == files
  })
}

test "the help describes --replace" with scenarios {
  with_tool(() => {
    expect run_command("pick --help").stdout.contains("a folder that pick saved before")
  })
}

test "a kill, a power cut or a failing disk leaves the old slices or the new" with scenarios {
  set_time_limit(240s)
  with_tool(() => {
    expect run_command("{pick_tables} --slices 2").exit_code == 0
    check_all_or_nothing("{pick_look} --replace", reads: ["estimate o"])
  })
}

test "two runs that replace one folder don't mix their slices" with scenarios {
  other = each("{pick_tables} --replace", "{pick_tables}", "estimate o")
  with_tool(() => {
    expect run_command("{pick_tables} --slices 2").exit_code == 0
    check_concurrent("{pick_look} --replace", other, reads: ["estimate o"], busy: ["busy"])
  })
}

test "a file that's put in the folder during the run is kept" with scenarios {
  (has_old_set, operation) = (each(true, false), each(1..=100))
  with_tool(() => {
    if has_old_set { expect run_command(pick_tables).exit_code == 0 }
    var files = all_files()
    (ended, was_in_time) = sim.pause_at_file_operation(
      operation,
      1m,
      () => run_command("{pick_look} --replace"),
      _ => {
        // The run is over once its only snapshot is on the disk.
        is_running = all_files().all((path, contents) => {
          not path.ends_with(".snapshot") or files.get(path) == contents
        })

        if is_running { write_file("o/notes.txt", "mine") }
        is_running
      },
    )

    // The pauses cover the whole run.
    if operation is 1 | 100 { expect (was_in_time == true) == (operation == 1) }
    if was_in_time == true {
      files["o/notes.txt"] = "mine".bytes
      expect ended == not_replaced("notes.txt") and all_files() == files
    }
  })
}

// This saves phase-1-2.snapshot in place of the phase-2.snapshot that pick_tables does.
const pick_again = "{pick_look} --slices 2 --replace"

data Replaced { ended: CommandResult, old_files: Files, new_files: Files }

fn folder_inodes() -> Map<Text, Int> {
  scenarios.main_host().edit_disk(disk => Map.of(disk.folders.keys(), path => {
    with Fs, Disk, FileInfo, FileControl = edit disk {
      stat = io.stat(system.any_path(path)) catch e { panic("{e}") }
      (path, stat?.inode else panic("it's listed"))
    }
  }))
}

// Picks again, and acts once on the way. The test is run for each moment at which that could be.
// `act` gets the process, and where a shell that was in the old folder now is, or else "o".
fn pick_again_with(act: concurrent fn(Int, Str)) -> Replaced {
  expect run_command(pick_tables).exit_code == 0
  (old_files, earlier) = (all_files(), sim.file_operations())
  expect run_command(pick_again).exit_code == 0
  (new_files, operation) = (all_files(), each(1..=sim.file_operations() - earlier))
  expect run_command("{pick_tables} --replace").exit_code == 0
  old_inode = folder_inodes()["o"]
  (ended, acted) = sim.pause_at_file_operation(
    operation,
    1m,
    () => run_command(pick_again),
    caller => {
      inodes = folder_inodes()
      act(caller, inodes.keys().first_where(path => inodes[path] == old_inode) else "o")
    },
  )

  expect acted is not none
  Replaced { ended, old_files, new_files }
}

fn my_files() -> List<Text> { all_files().keys().filter(path => read_file(path) == "mine") }

// The user's files are all in the folder, and the rest are one whole set, less any that the user
// wrote over.
fn expect_beside_one_set(replaced: Replaced, count: Int) {
  mine = my_files()
  expect mine.size == count and mine.all(path => path.starts_with("o/"))
  expect replaced.ended.exit_code is 0 | 2
  var set = if replaced.ended.exit_code == 0 { copy replaced.new_files } else { replaced.old_files }
  for path in mine { set[path] = "mine".bytes }
  expect all_files() == set
}

fn forbid_swaps() {
  scenarios.main_host().edit_disk(disk => { disk.supports_swaps = false })
}

test "a late file ends up beside one whole set, whatever its name" with scenarios {
  set_time_limit(240s)
  name = each("notes.txt", "kept/notes.txt", "phase-1.snapshot", "phase-1-2.snapshot")
  with_tool(() => {
    expect_beside_one_set(pick_again_with((_, _) => write_file("o/{name}", "mine")), 1)
    expect my_files() == ["o/{name}"]
  })
}

test "a late file from a shell in the old folder is kept, even if its name is taken"
    with scenarios {
  set_time_limit(240s)
  name = each("notes.txt", "phase-1.snapshot", "phase-2.snapshot")
  with_tool(
    () => expect_beside_one_set(
      pick_again_with((_, old_folder) => write_file("{old_folder}/{name}", "mine")),
      1,
    )
  )
}

test "late files in both folders are kept, on a disk that can't swap folders" with scenarios {
  set_time_limit(240s)
  with_tool(() => {
    forbid_swaps()
    expect_beside_one_set(
      pick_again_with((_, old_folder) => {
        write_file("{old_folder}/earlier.txt", "mine")
        write_file("o/later.txt", "mine")
      }),
      2,
    )
  })
}

test "after a kill, the next pick puts a late file back beside one whole set" with scenarios {
  set_time_limit(240s)
  (can_swap, next) = each((true, pick_again), (true, pick_look), (false, pick_again))
  with_tool(() => {
    if not can_swap { forbid_swaps() }
    replaced = pick_again_with((caller, old_folder) => {
      write_file("{old_folder}/notes.txt", "mine")
      sim.kill(caller)
    })

    expect run_command(next).exit_code == 2
    var files = all_files()
    expect files.swap_remove("o/notes.txt") == "mine".bytes
    expect files == replaced.old_files or files == replaced.new_files
  })
}

test "a file that a kill left hidden outlives its folder, and overwrites no other" with scenarios {
  with_tool(() => {
    for set in [1, 2] {
      write_file(".partial-tree-of-o/{set}/notes.txt", "mine, {set}")
    }

    write_file("fault.asm", bad_load)
    expect run_command("pick fault.asm -o o").exit_code == 1
    expect run_command(pick_look).exit_code == 0
    expect read_file("o/notes.txt") == "mine, 1" and read_file("o/notes.txt.2") == "mine, 2"
    expect not folder_inodes().has(".partial-tree-of-o")
  })
}

test "another user's folder isn't replaced, and their hidden one isn't used" with scenarios {
  (path, reason) = each(("o", "access is denied"), (".partial-tree-of-o", "it's busy"))
  with_tool(() => {
    write_file("{path}/timeline.csv", timeline.csv_header)
    scenarios.main_host().edit_disk(disk => {
      with Fs, Disk, FileInfo, FileControl = edit disk {
        file_details.chown(system.any_path(path), 1000, none) catch e { panic("{e}") }
      }
    })

    expect run_command(pick_again) == not_saved("o: {reason}")
    expect read_file("o/phase-1.snapshot") is none
  })
}

test "an estimate is never of a mix, though the folder is replaced as it reads" with scenarios {
  operation = each(1..=20)
  with_tool(() => {
    expect run_command("{pick_tables} --slices 2").exit_code == 0
    earlier = run_command("estimate o")
    (ended, replaced) = sim.pause_at_file_operation(
      operation,
      1m,
      () => run_command("estimate o"),
      _ => run_command("{pick_tables} --slices 3 --replace").exit_code,
    )

    if replaced is none {
      expect ended == earlier
    } else {
      expect operation < 20 and replaced == 0
      expect ended == run_command("estimate o") or ended == not_one_run()
    }
  })
}

fn pick_remainders(passes: Int) -> CommandResult {
  write_file(
    "p.asm",
    "a: rem r2, r5, 7\nadd r3, r3, r2\nadd r5, r5, 1\nblt r5, {passes}, a\nhalt r5",
  )
  run_command("pick p.asm --out o --interval 80 --max-phases 1 --tolerance 50")
}

test "the run's first interval is passed over for another of its phase" with scenarios {
  with_tool(() => {
    expect pick_remainders(70) == CommandResult {
      stdout: """
        Ran 281 instructions in 4 intervals, and halted with 70.

        Phase  Timeline                                                      Busiest block
            1  ████████████████████████████████████████████████████████████  a, line 1

        Phase  Interval  Start  Instructions  Cycles    CPI  Weight    Share
            1         3    160            80     460  5.750     281  100.00%

        The slices are 28.47% of the run.
        Estimated: 1,616 cycles for 281 instructions (5.751 per instruction)

        """,
    }
  })
}

test "the run's first interval is the slice if its phase has only the last as well" with scenarios {
  with_tool(() => {
    expect pick_remainders(30) == CommandResult {
      stdout: """
        Ran 121 instructions in 2 intervals, and halted with 30.

        Phase  Timeline                                                      Busiest block
            1  ████████████████████████████████████████████████████████████  a, line 1

        Phase  Interval  Start  Instructions  Cycles    CPI  Weight    Share
            1         1      0            80     616  7.700     121  100.00%

        The slices are 66.12% of the run.
        Estimated: 932 cycles for 121 instructions (7.702 per instruction)

        """,
    }
  })
}

// Each round calls 12 routines, and then has 20,000 other branches.
fn pick_calls(options: Str) -> CommandResult {
  calls = List.filled_by(12, n => "call f{n}\n").join("")
  routines = List.filled_by(12, n => "f{n}: beq r0, 0, g{n}\nhalt r0\ng{n}: ret\n").join("")
  countdown = "set r1, 20000\nw: sub r1, r1, 1\nbne r1, 0, w\n"
  write_file("p.asm", "top:\n{calls}{countdown}jump top\n{routines}")
  run_command("pick p.asm --out o --limit 240228 {options}")
}

test "a warm-up counts all of its branches" with scenarios {
  with_tool(() => {
    expect pick_calls("--interval 40038 --slices 6") == CommandResult {
      stdout: """
        Ran 240,228 instructions in 6 intervals, and reached the limit.

        Phase  Timeline                                                      Busiest block
            1  ████████████████████████████████████████████████████████████  w, line 15

        Phase  Interval    Start  Instructions  Cycles    CPI  Weight   Share
            1         1        0        40,038  40,350  1.008  40,038  16.67%
            1         2   40,038        40,038  40,158  1.003  40,038  16.67%
            1         3   80,076        40,038  40,050  1.000  40,038  16.67%
            1         4  120,114        40,038  40,050  1.000  40,038  16.67%
            1         5  160,152        40,038  40,050  1.000  40,038  16.67%
            1         6  200,190        40,038  40,050  1.000  40,038  16.67%

        The slices are 100.00% of the run.
        Estimated: 240,708 cycles for 240,228 instructions (1.002 per instruction)
        Margin: 0.00%

        """,
    }
  })
}

test "a warm-up counts no branch from before it began" with scenarios {
  with_tool(() => {
    expect pick_calls("--interval 40038 --slices 6 --warmup 39000") == CommandResult {
      stdout: """
        Ran 240,228 instructions in 6 intervals, and reached the limit.

        Phase  Timeline                                                      Busiest block
            1  ████████████████████████████████████████████████████████████  w, line 15

        Phase  Interval    Start  Instructions  Cycles    CPI  Weight   Share
            1         1        0        40,038  40,350  1.008  40,038  16.67%
            1         2   40,038        40,038  40,314  1.007  40,038  16.67%
            1         3   80,076        40,038  40,314  1.007  40,038  16.67%
            1         4  120,114        40,038  40,314  1.007  40,038  16.67%
            1         5  160,152        40,038  40,314  1.007  40,038  16.67%
            1         6  200,190        40,038  40,314  1.007  40,038  16.67%

        The slices are 100.00% of the run.
        Estimated: 241,920 cycles for 240,228 instructions (1.007 per instruction)
        Margin: 0.00%

        """,
    }
  })
}

test "a warm-up that begins inside another counts just its own branches" with scenarios {
  with_tool(() => {
    expect pick_calls("--interval 20019 --slices 12 --warmup 70000") == CommandResult {
      stdout: """
        Ran 240,228 instructions in 12 intervals, and reached the limit.

        Phase  Timeline                                                      Busiest block
            1  ████████████████████████████████████████████████████████████  w, line 15

        Phase  Interval    Start  Instructions  Cycles    CPI  Weight  Share
            1         1        0        20,019  20,319  1.015  20,019  8.33%
            1         2   20,019        20,019  20,031  1.001  20,019  8.33%
            1         3   40,038        20,019  20,127  1.005  20,019  8.33%
            1         4   60,057        20,019  20,031  1.001  20,019  8.33%
            1         5   80,076        20,019  20,019  1.000  20,019  8.33%
            1         6  100,095        20,019  20,031  1.001  20,019  8.33%
            1         7  120,114        20,019  20,019  1.000  20,019  8.33%
            1         8  140,133        20,019  20,031  1.001  20,019  8.33%
            1         9  160,152        20,019  20,019  1.000  20,019  8.33%
            1        10  180,171        20,019  20,031  1.001  20,019  8.33%
            1        11  200,190        20,019  20,019  1.000  20,019  8.33%
            1        12  220,209        20,019  20,031  1.001  20,019  8.33%

        The slices are 100.00% of the run.
        Estimated: 240,708 cycles for 240,228 instructions (1.002 per instruction)
        Margin: 0.00%

        """,
    }
  })
}
