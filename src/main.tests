// These tests run the real main on a simulated machine.
import server/scenarios {
  CommandResult, read_file, read_file_bytes, remove_file, run_command, write_file,
}

// Multiplies for 1,201 instructions, divides for 601, and halts.
pub const two_jobs = """
  .memory 8
            set r1, 400
  multiply: mul r2, r2, 3
            sub r1, r1, 1
            bne r1, 0, multiply
            set r1, 200
  divide:   div r2, r2, 3
            sub r1, r1, 1
            bne r1, 0, divide
            halt r2
  """

// Divides for a while, and then runs one loop on a small table and on a large one.
const two_tables = """
  .memory 4096
  key: rem r2, r1, 7
  add r3, r3, r2
  add r1, r1, 1
  blt r1, 35, key
  set r5, 40
  set r6, 7
  call look
  set r5, 32
  set r6, 4095
  call look
  halt r3
  look: add r2, r2, 72
  and r4, r2, r6
  load r7, r4, 0
  add r3, r3, r7
  sub r5, r5, 1
  bne r5, 0, look
  ret
  """

// Goes round and round 32 lines of memory.
const one_table = """
  .memory 256
  look: add r2, r2, 8
  and r2, r2, 255
  load r3, r2, 0
  add r4, r4, r3
  add r1, r1, 1
  blt r1, 200, look
  halt r1
  """

pub const endless = "jump 0"
const one_load = ".memory 1\nload r1, r0, 0\nhalt r1"
pub const bad_load = "load r1, r0, 5\nhalt r0"

pub const pick_two = "pick two.asm --interval 300 --out slices"
pub const pick_tables = "pick tables.asm --out o --interval 36 --tolerance 30"
pub const pick_look = "pick look.asm --out o --interval 120 --tolerance 30"

// This saves phase-1-2.snapshot in place of the phase-2.snapshot that pick_tables does.
pub const pick_again = "{pick_look} --slices 2 --replace"

pub const phases_warning = "slicepick: warning: the phases are still outside the tolerance, "
  + "so the estimate may be far off; try a larger --max-phases\n"

const warmup_warning =
  "slicepick: warning: loads into cold caches come to over 5% of the estimate, "
    + "so it may be too high; pick with a larger --warmup\n"

pub fn with_tool(scene: fn()) {
  scenarios.run(
    main,
    autostart: false,
    files: [("two.asm", two_jobs), ("tables.asm", two_tables), ("look.asm", one_table)],
    scene,
  )
}

// A failure that's the fault of a program or a snapshot.
pub fn bad_input(message: Str) -> CommandResult {
  CommandResult { exit_code: 1, stderr: "slicepick: {message}\n" }
}

pub fn not_one_run() -> CommandResult {
  bad_input("the snapshots aren't the complete set from one run")
}

pub fn missing(path: Str) -> CommandResult {
  CommandResult { exit_code: 2, stderr: "slicepick: \"{path}\": no such file or folder\n" }
}

pub fn not_saved(message: Str) -> CommandResult {
  CommandResult { exit_code: 2, stderr: "slicepick: can't save {message}\n" }
}

pub fn not_replaced(name: Str) -> CommandResult {
  not_saved("o: it holds \"{name}\", which isn't one of pick's files")
}

pub fn saved_bytes(path: Str) -> List<u8> {
  read_file_bytes(path) else panic("{path} wasn't saved")
}

pub fn copy_file(from: Str, to: Str) { write_file(to, saved_bytes(from)) }

pub type Files = Map<Text, List<u8>>

pub fn all_files() -> Files { scenarios.main_host().edit_disk(disk => disk.files) }

// The lone `halt` is too small to be a phase, and joins the first.
const two_jobs_estimate = """
  Phase  Interval  Start  Instructions  Cycles    CPI  Weight   Share
      1         3    601           300     300  1.000   1,202  66.67%
      2         5  1,201           301   1,984  6.591     601  33.33%

  The slices are 33.33% of the run.
  Estimated: 5,163 cycles for 1,803 instructions (2.864 per instruction)
  """

test "pick prints the timeline and the estimate, and saves the intervals" with scenarios {
  with_tool(() => {
    expect run_command(pick_two) == CommandResult {
      stdout: """
        Ran 1,803 instructions in 7 intervals, and halted with 0.

        Phase  Timeline                                                      Busiest block
            1  ████████████████████████████████████████···················░  multiply, line 3
            2  ·······································░████████████████████  divide, line 7

        {two_jobs_estimate}

        """,
    }

    expect read_file("slices/timeline.csv") == """
      interval,start,instructions,phase
      1,0,301,1
      2,301,300,1
      3,601,300,1
      4,901,300,1
      5,1201,301,2
      6,1502,300,2
      7,1802,1,1

      """
  })
}

test "the same options give the same files" with scenarios {
  with_tool(() => {
    expect run_command(pick_two) == run_command("{pick_two}2")
    for name in ["phase-1.snapshot", "phase-2.snapshot"] {
      expect saved_bytes("slices/{name}") == saved_bytes("slices2/{name}")
    }
  })
}

test "--check changes no result" with scenarios {
  with_tool(() => {
    expect run_command(pick_two) == run_command("{pick_two}2 --check")
  })
}

test "a program that never halts is cut off at the limit" with scenarios {
  with_tool(() => {
    write_file("spin.asm", endless)
    expect run_command("pick spin.asm --limit 2k -o slices").stdout
      .starts_with("Ran 2,000 instructions in 1 interval, and reached the limit.\n")
  })
}

test "estimate needs only the snapshots, and can try another core" with scenarios {
  with_tool(() => {
    write_file("load.asm", one_load)
    expect run_command(pick_two).exit_code == 0
    expect run_command("pick load.asm -o load").exit_code == 0
    for name in ["two.asm", "load.asm", "slices/timeline.csv"] { remove_file(name) }
    expect run_command("estimate slices") == CommandResult { stdout: "{two_jobs_estimate}\n" }
    expect run_command("estimate load --memory-cycles 99").stdout.contains("Estimated: 100 cycles")
  })
}

test "estimate refuses a mixed, damaged or incomplete set" with scenarios {
  with_tool(() => {
    expect run_command(pick_two).exit_code == 0
    second = "slices/phase-2.snapshot"
    saved = saved_bytes(second)

    // This run has the same length and the same weights.
    write_file("other.asm", two_jobs.replace("div r2, r2, 3", "div r2, r2, 5"))
    expect run_command("pick other.asm --interval 300 -o other").exit_code == 0
    copy_file("other/phase-2.snapshot", second)
    expect run_command("estimate slices") == not_one_run()

    write_file(second, saved[..saved.size - 1])
    expect run_command("estimate slices") == bad_input("{second}: the snapshot is damaged")

    remove_file(second)
    expect run_command("estimate slices") == missing(second)
  })
}

test "of several bad snapshots, estimate reports the first" with scenarios {
  with_tool(() => {
    expect run_command("{pick_two} --tolerance 0").exit_code == 0
    remove_file("slices/phase-4.snapshot")
    for phase in reverse 1..=3 {
      name = "slices/phase-{phase}.snapshot"
      write_file(name, "")
      expect run_command("estimate slices") == bad_input("{name}: it isn't a snapshot")
    }
  })
}

test "replay lists the slice's instructions" with scenarios {
  with_tool(() => {
    expect run_command(pick_two).exit_code == 0
    expect run_command("replay slices/phase-2.snapshot").stdout
      == "4: add r1, r0, 200\n"
        + "5: div r2, r2, 3\n6: sub r1, r1, 1\n7: bne r1, 0, 5\n".repeat(100)

    write_file("load.asm", ".memory 9\nload r1, r0, 8\nhalt r1")
    expect run_command("pick load.asm -o load").exit_code == 0
    expect run_command("replay load/phase-1.snapshot").stdout
      == "0: load r1, r0, 8 @8\n1: halt r1\n"
    expect run_command("replay two.asm") == bad_input("two.asm: it isn't a snapshot")
  })
}

test "measure times the whole run" with scenarios {
  with_tool(() => {
    write_file("load.asm", one_load)
    expect run_command("measure load.asm --memory-cycles 1999").stdout
      == "Measured: 2,000 cycles for 2 instructions (1000.000 per instruction)\n"
    expect run_command("measure two.asm").stdout.contains(" for 1,803 instructions ")
    expect run_command("measure two.asm --limit 1k").stdout.contains(" for 1,000 instructions ")
  })
}

test "a mistake or a fault is reported with its line" with scenarios {
  with_tool(() => {
    write_file("typo.asm", "halt r0\nhlat r0")
    expect run_command("measure typo.asm")
      == bad_input("typo.asm: line 2: 'hlat' isn't an instruction")

    write_file("fault.asm", "start:\nload r1, r0, 5\nhalt r0")
    expect run_command("measure fault.asm")
      == bad_input("fault.asm: start, line 2: address 5 is outside the memory")
    expect run_command("pick fault.asm -o slices") == run_command("measure fault.asm")
    expect read_file("slices/timeline.csv") is none
  })
}

test "a missing file or a wrong option exits with 2" with scenarios {
  with_tool(() => {
    expect run_command("measure x") == missing("x")
    expect run_command("measure two.asm --l1 3").exit_code == 2
    expect run_command("measure two.asm --limit many").exit_code == 2
    for option in ["--interval 0", "--limit 0", "-k 0", "--tolerance 101"] {
      expect run_command("pick two.asm -o slices {option}").exit_code == 2
    }
  })
}

const tables_timeline = """
  Ran 581 instructions in 16 intervals, and halted with 105.

  Phase  Timeline                                                      Busiest block
      1  ███████████████▒············································  key, line 2
      2  ···············▓████████████████████████████████████████████  look, line 13
  """

test "several slices of each phase are saved, estimated and replayed" with scenarios {
  with_tool(() => {
    expect run_command("{pick_tables} --slices 3") == CommandResult {
      stdout: """
        {tables_timeline}

        Phase  Interval  Start  Instructions  Cycles     CPI  Weight   Share
            1         1      0            36     315   8.750      36   6.20%
            1         2     36            36     255   7.083      36   6.20%
            1         4    108            41     336   8.195      77  13.25%
            2         7    221            36      48   1.333     144  24.78%
            2         9    293            36      48   1.333     148  25.47%
            2        15    513            36     750  20.833     140  24.10%

        The slices are 38.04% of the run.
        Estimated: 4,507 cycles for 581 instructions (7.757 per instruction)
        Margin: 107.92%, most from phase 2

        """,
    }

    expect run_command("estimate o --memory-cycles 300") == CommandResult {
      stdout: """
        Phase  Interval  Start  Instructions  Cycles     CPI  Weight   Share
            1         1      0            36     315   8.750      36   6.20%
            1         2     36            36     255   7.083      36   6.20%
            1         4    108            41     516  12.585      77  13.25%
            2         7    221            36      48   1.333     144  24.78%
            2         9    293            36      48   1.333     148  25.47%
            2        15    513            36   1,830  50.833     140  24.10%

        The slices are 38.04% of the run.
        Estimated: 9,045 cycles for 581 instructions (15.568 per instruction)
        Margin: 136.52%, most from phase 2

        """,
    }

    passes = [374, 446, 518, 590, 662, 734].map(address => {
      "11: add r2, r2, 72\n12: and r4, r2, r6\n13: load r7, r4, 0 @{address}\n"
        + "14: add r3, r3, r7\n15: sub r5, r5, 1\n16: bne r5, 0, 11\n"
    })

    expect run_command("replay o/phase-2-3.snapshot") == CommandResult { stdout: passes.join("") }
  })
}

test "a phase has no more slices than intervals" with scenarios {
  with_tool(() => {
    picked = run_command("pick tables.asm --out o --interval 140 --tolerance 30 --slices 50")
    expect picked == CommandResult {
      stdout: """
        Ran 581 instructions in 5 intervals, and halted with 105.

        Phase  Timeline                                                      Busiest block
            1  ██████████████▒·············································  key, line 2
            2  ··············▒█████████████████████████████████████████████  look, line 13

        Phase  Interval  Start  Instructions  Cycles     CPI  Weight   Share
            1         1      0           140     973   6.950     140  24.10%
            2         2    140           141     460   3.262     141  24.27%
            2         3    281           142     914   6.437     142  24.44%
            2         4    423           144   3,000  20.833     144  24.78%
            2         5    567            14     276  19.714      14   2.41%

        The slices are 100.00% of the run.
        Estimated: 5,623 cycles for 581 instructions (9.678 per instruction)
        Margin: 0.00%

        """,
    }
  })
}

test "--slices changes neither the timeline nor the busiest block" with scenarios {
  with_tool(() => {
    // The only phase begins with one loop, and is mostly the other.
    options = "--interval 36 --tolerance 100"
    one = run_command("pick tables.asm {options} -o one").stdout.lines().first_items(4).join("\n")
    expect one.ends_with("look, line 13")
    expect run_command("pick tables.asm {options} -o many --slices 9").stdout.starts_with(one)
    expect read_file("many/timeline.csv") == read_file("one/timeline.csv")
  })
}

test "--slices has to be a whole number of at least 1" with scenarios {
  with_tool(() => {
    for number in ["0", "-1", "1.5", "2k", "many"] {
      ended = run_command("{pick_tables} --slices {number}")
      expect ended.exit_code == 2 and ended.stdout == "" and ended.stderr.contains("--slices")
    }
  })
}

test "a group from another run or another place gives no estimate" with scenarios {
  with_tool(() => {
    expect run_command("{pick_tables} --slices 3").exit_code == 0
    expect run_command("pick tables.asm -o other --interval 36 --tolerance 30 --slices 4").exit_code
      == 0
    (from, to) = each(
      ("other/phase-1", "o/phase-1"),
      ("other/phase-2-3", "o/phase-2-3"),
      ("o/phase-2-2", "o/phase-2-3"),
      ("o/phase-1-2", "o/phase-1"),
    )

    copy_file("{from}.snapshot", "{to}.snapshot")
    expect run_command("estimate o") == not_one_run()
  })
}

test "of several bad groups, estimate reports the first in the table" with scenarios {
  with_tool(() => {
    expect run_command("{pick_tables} --slices 11").exit_code == 0
    for name in ["2-11", "2-10", "2-2", "2", "1-4", "1-2", "1"] {
      path = "o/phase-{name}.snapshot"
      remove_file(path)
      expect run_command("estimate o") == missing(path)

      write_file(path, "")
      expect run_command("estimate o") == bad_input("{path}: it isn't a snapshot")
    }
  })
}

test "there's a margin if several slices were asked for, though each phase has one" with scenarios {
  with_tool(() => {
    one = run_command("pick two.asm -o one --slices 1").stdout
    expect run_command("pick two.asm -o two --slices 2").stdout == "{one}Margin: 0.00%\n"
    expect run_command("estimate two").stdout
      == "{run_command("estimate one").stdout}Margin: 0.00%\n"
  })
}

test "pick warns if --max-phases stopped it outside the tolerance" with scenarios {
  with_tool(() => {
    expect run_command("pick tables.asm --out o --interval 36 --max-phases 1") == CommandResult {
      stdout: """
        Ran 581 instructions in 16 intervals, and halted with 105.

        Phase  Timeline                                                      Busiest block
            1  ████████████████████████████████████████████████████████████  look, line 13

        Phase  Interval  Start  Instructions  Cycles    CPI  Weight    Share
            1        10    329            36      48  1.333     581  100.00%

        The slices are 6.20% of the run.
        Estimated: 775 cycles for 581 instructions (1.334 per instruction)

        """,
      stderr: phases_warning,
    }

    expect run_command("estimate o").stderr == ""

    // Two phases are just enough.
    expect run_command("{pick_two} --max-phases 2")
      is CommandResult { exit_code: 0, stderr: "", .. }
  })
}

test "pick and estimate warn of a short warm-up, for any number of slices" with scenarios {
  one = """
    Phase  Interval  Start  Instructions  Cycles     CPI  Weight    Share
        1         6    600           120   2,596  21.633   1,201  100.00%

    The slices are 9.99% of the run.
    Estimated: 25,982 cycles for 1,201 instructions (21.634 per instruction)

    """

  two = """
    Phase  Interval  Start  Instructions  Cycles     CPI  Weight   Share
        1         4    360           120   2,596  21.633     600  49.96%
        1         7    720           120   2,596  21.633     601  50.04%

    The slices are 19.98% of the run.
    Estimated: 25,982 cycles for 1,201 instructions (21.634 per instruction)
    Margin: 0.00%

    """

  (count, estimated) = each((1, one), (2, two))
  with_tool(() => {
    expect run_command("{pick_look} --warmup 30 --slices {count}") == CommandResult {
      stdout: """
        Ran 1,201 instructions in 11 intervals, and halted with 200.

        Phase  Timeline                                                      Busiest block
            1  ████████████████████████████████████████████████████████████  look, line 2

        {estimated}
        """,
      stderr: warmup_warning,
    }

    expect run_command("estimate o") == CommandResult { stdout: estimated, stderr: warmup_warning }
  })
}

test "no load is cold if the warm-up reaches back to the run's start" with scenarios {
  with_tool(() => {
    // The last slice starts at 513, and loads only lines that the run hasn't used before.
    (warmup, stderr) = each((512, warmup_warning), (513, ""))
    expect run_command("{pick_tables} --slices 3 --warmup {warmup}").stderr == stderr
    expect run_command("estimate o").stderr == stderr
  })
}

test "the warning about --warmup is for the core that's being timed" with scenarios {
  with_tool(() => {
    // The warm-up has 20 of the 32 lines, which fill a cache of 1 KiB.
    expect run_command("{pick_look} --warmup 120").stderr == warmup_warning
    expect run_command("estimate o --l1 1 --l2 1") is CommandResult { exit_code: 0, stderr: "", .. }
  })
}

test "both warnings can be given, on a line each" with scenarios {
  with_tool(() => {
    expect run_command("{pick_tables} --slices 3 --warmup 0 --max-phases 1").stderr
      == phases_warning + warmup_warning
  })
}

fn pick_remainders(passes: Int) -> CommandResult {
  write_file(
    "p.asm",
    "a: rem r2, r5, 7\nadd r3, r3, r2\nadd r5, r5, 1\nblt r5, {passes}, a\nhalt r5",
  )
  run_command("pick p.asm --out o --interval 80 --max-phases 1 --tolerance 50")
}

test "the run's first interval is passed over for another of its phase" with scenarios {
  with_tool(() => {
    expect pick_remainders(70) == CommandResult {
      stdout: """
        Ran 281 instructions in 4 intervals, and halted with 70.

        Phase  Timeline                                                      Busiest block
            1  ████████████████████████████████████████████████████████████  a, line 1

        Phase  Interval  Start  Instructions  Cycles    CPI  Weight    Share
            1         3    160            80     460  5.750     281  100.00%

        The slices are 28.47% of the run.
        Estimated: 1,616 cycles for 281 instructions (5.751 per instruction)

        """,
    }
  })
}

test "the run's first interval is the slice if its phase has only the last as well" with scenarios {
  with_tool(() => {
    expect pick_remainders(30) == CommandResult {
      stdout: """
        Ran 121 instructions in 2 intervals, and halted with 30.

        Phase  Timeline                                                      Busiest block
            1  ████████████████████████████████████████████████████████████  a, line 1

        Phase  Interval  Start  Instructions  Cycles    CPI  Weight    Share
            1         1      0            80     616  7.700     121  100.00%

        The slices are 66.12% of the run.
        Estimated: 932 cycles for 121 instructions (7.702 per instruction)

        """,
    }
  })
}

// Each round calls 12 routines, and then has 20,000 other branches.
fn pick_calls(options: Str) -> CommandResult {
  calls = List.filled_by(12, n => "call f{n}\n").join("")
  routines = List.filled_by(12, n => "f{n}: beq r0, 0, g{n}\nhalt r0\ng{n}: ret\n").join("")
  countdown = "set r1, 20000\nw: sub r1, r1, 1\nbne r1, 0, w\n"
  write_file("p.asm", "top:\n{calls}{countdown}jump top\n{routines}")
  run_command("pick p.asm --out o --limit 240228 {options}")
}

test "a warm-up counts all of its branches" with scenarios {
  with_tool(() => {
    expect pick_calls("--interval 40038 --slices 6") == CommandResult {
      stdout: """
        Ran 240,228 instructions in 6 intervals, and reached the limit.

        Phase  Timeline                                                      Busiest block
            1  ████████████████████████████████████████████████████████████  w, line 15

        Phase  Interval    Start  Instructions  Cycles    CPI  Weight   Share
            1         1        0        40,038  40,350  1.008  40,038  16.67%
            1         2   40,038        40,038  40,158  1.003  40,038  16.67%
            1         3   80,076        40,038  40,050  1.000  40,038  16.67%
            1         4  120,114        40,038  40,050  1.000  40,038  16.67%
            1         5  160,152        40,038  40,050  1.000  40,038  16.67%
            1         6  200,190        40,038  40,050  1.000  40,038  16.67%

        The slices are 100.00% of the run.
        Estimated: 240,708 cycles for 240,228 instructions (1.002 per instruction)
        Margin: 0.00%

        """,
    }
  })
}

test "a warm-up counts no branch from before it began" with scenarios {
  with_tool(() => {
    expect pick_calls("--interval 40038 --slices 6 --warmup 39000") == CommandResult {
      stdout: """
        Ran 240,228 instructions in 6 intervals, and reached the limit.

        Phase  Timeline                                                      Busiest block
            1  ████████████████████████████████████████████████████████████  w, line 15

        Phase  Interval    Start  Instructions  Cycles    CPI  Weight   Share
            1         1        0        40,038  40,350  1.008  40,038  16.67%
            1         2   40,038        40,038  40,314  1.007  40,038  16.67%
            1         3   80,076        40,038  40,314  1.007  40,038  16.67%
            1         4  120,114        40,038  40,314  1.007  40,038  16.67%
            1         5  160,152        40,038  40,314  1.007  40,038  16.67%
            1         6  200,190        40,038  40,314  1.007  40,038  16.67%

        The slices are 100.00% of the run.
        Estimated: 241,920 cycles for 240,228 instructions (1.007 per instruction)
        Margin: 0.00%

        """,
    }
  })
}

test "a warm-up that begins inside another counts just its own branches" with scenarios {
  with_tool(() => {
    expect pick_calls("--interval 20019 --slices 12 --warmup 70000") == CommandResult {
      stdout: """
        Ran 240,228 instructions in 12 intervals, and reached the limit.

        Phase  Timeline                                                      Busiest block
            1  ████████████████████████████████████████████████████████████  w, line 15

        Phase  Interval    Start  Instructions  Cycles    CPI  Weight  Share
            1         1        0        20,019  20,319  1.015  20,019  8.33%
            1         2   20,019        20,019  20,031  1.001  20,019  8.33%
            1         3   40,038        20,019  20,127  1.005  20,019  8.33%
            1         4   60,057        20,019  20,031  1.001  20,019  8.33%
            1         5   80,076        20,019  20,019  1.000  20,019  8.33%
            1         6  100,095        20,019  20,031  1.001  20,019  8.33%
            1         7  120,114        20,019  20,019  1.000  20,019  8.33%
            1         8  140,133        20,019  20,031  1.001  20,019  8.33%
            1         9  160,152        20,019  20,019  1.000  20,019  8.33%
            1        10  180,171        20,019  20,031  1.001  20,019  8.33%
            1        11  200,190        20,019  20,019  1.000  20,019  8.33%
            1        12  220,209        20,019  20,031  1.001  20,019  8.33%

        The slices are 100.00% of the run.
        Estimated: 240,708 cycles for 240,228 instructions (1.002 per instruction)
        Margin: 0.00%

        """,
    }
  })
}
