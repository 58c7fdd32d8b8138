// These tests run the real main on a simulated machine.
import server/scenarios {
  CommandResult, check_all_or_nothing, check_concurrent, read_file, read_file_bytes, remove_file,
  run_command, write_file,
}

// Multiplies for 1,201 instructions, divides for 601, and halts.
const two_jobs = """
  .memory 8
            set r1, 400
  multiply: mul r2, r2, 3
            sub r1, r1, 1
            bne r1, 0, multiply
            set r1, 200
  divide:   div r2, r2, 3
            sub r1, r1, 1
            bne r1, 0, divide
            halt r2
  """

fn with_tool(scene: fn()) {
  scenarios.run(main, autostart: false, files: [("two.asm", two_jobs)], scene)
}

fn refused(message: Str) -> CommandResult {
  CommandResult { exit_code: 1, stderr: "slicepick: {message}\n" }
}

const pick_two = "pick two.asm --interval 300 --out slices"

// The lone `halt` is too small to be a phase, and joins the first.
const two_jobs_estimate = """
  Phase  Interval  Start  Instructions  Cycles    CPI  Weight   Share
      1         3    601           300     300  1.000   1,202  66.67%
      2         5  1,201           301   1,984  6.591     601  33.33%

  The slices are 33.33% of the run.
  Estimated: 5,163 cycles for 1,803 instructions (2.864 per instruction)
  """

test "pick prints the timeline and the estimate, and saves the intervals" with scenarios {
  with_tool(() => {
    expect run_command(pick_two) == CommandResult {
      stdout: """
        Ran 1,803 instructions in 7 intervals, and halted with 0.

        Phase  Timeline                                                      Busiest block
            1  ████████████████████████████████████████···················░  multiply, line 3
            2  ·······································░████████████████████  divide, line 7

        {two_jobs_estimate}

        """,
    }

    expect read_file("slices/timeline.csv") == """
      interval,start,instructions,phase
      1,0,301,1
      2,301,300,1
      3,601,300,1
      4,901,300,1
      5,1201,301,2
      6,1502,300,2
      7,1802,1,1

      """
  })
}

test "the same options give the same files" with scenarios {
  with_tool(() => {
    expect run_command(pick_two) == run_command("{pick_two}2")
    for name in ["phase-1.snapshot", "phase-2.snapshot"] {
      expect read_file_bytes("slices/{name}") is some(saved)
        and read_file_bytes("slices2/{name}") == saved
    }
  })
}

test "--check changes no result" with scenarios {
  with_tool(() => {
    expect run_command(pick_two) == run_command("{pick_two}2 --check")
  })
}

test "a program that never halts is cut off at the limit" with scenarios {
  with_tool(() => {
    write_file("spin.asm", "jump 0")
    expect run_command("pick spin.asm --limit 2k -o slices").stdout
      .starts_with("Ran 2,000 instructions in 1 interval, and reached the limit.\n")
  })
}

test "a name that's taken is refused before the run" with scenarios {
  with_tool(() => {
    write_file("spin.asm", "jump 0")
    expect run_command(pick_two).exit_code == 0
    before = read_file("slices/timeline.csv")
    for name in ["slices", "spin.asm"] {
      expect run_command("pick spin.asm -o {name}") == CommandResult {
        exit_code: 2,
        stderr: "slicepick: can't save {name}: it already exists\n",
      }
    }

    expect read_file("slices/timeline.csv") == before and read_file("spin.asm") == "jump 0"
  })
}

test "a kill, a power cut or a failing disk leaves all of the slices or none" with scenarios {
  with_tool(() => check_all_or_nothing(pick_two, reads: ["estimate slices"]))
}

test "two runs that save to one folder don't mix their slices" with scenarios {
  other = each("pick two.asm --interval 200 --out slices", "estimate slices")
  with_tool(() => check_concurrent(pick_two, other, reads: ["estimate slices"], busy: ["busy"]))
}

test "estimate needs only the snapshots, and can try another core" with scenarios {
  with_tool(() => {
    write_file("load.asm", ".memory 1\nload r1, r0, 0\nhalt r1")
    expect run_command(pick_two).exit_code == 0
      and run_command("pick load.asm -o load").exit_code == 0
    for name in ["two.asm", "load.asm", "slices/timeline.csv"] { remove_file(name) }
    expect run_command("estimate slices") == CommandResult { stdout: "{two_jobs_estimate}\n" }
    expect run_command("estimate load --memory-cycles 99").stdout.contains("Estimated: 100 cycles")
  })
}

test "estimate refuses a mixed, damaged or incomplete set" with scenarios {
  with_tool(() => {
    expect run_command(pick_two).exit_code == 0
    second = "slices/phase-2.snapshot"
    saved = read_file_bytes(second) else panic("it wasn't saved")

    // This run has the same length and the same weights.
    write_file("other.asm", two_jobs.replace("div r2, r2, 3", "div r2, r2, 5"))
    expect run_command("pick other.asm --interval 300 -o other").exit_code == 0
    write_file(second, read_file_bytes("other/phase-2.snapshot") else panic("it wasn't saved"))
    expect run_command("estimate slices")
      == refused("the snapshots aren't the complete set from one run")

    write_file(second, saved[..saved.size - 1])
    expect run_command("estimate slices") == refused("{second}: the snapshot is damaged")

    remove_file(second)
    expect run_command("estimate slices")
      == CommandResult { exit_code: 2, stderr: "slicepick: \"{second}\": no such file or folder\n" }
  })
}

test "of several bad snapshots, estimate reports the first" with scenarios {
  with_tool(() => {
    expect run_command("{pick_two} --tolerance 0").exit_code == 0
    remove_file("slices/phase-4.snapshot")
    for phase in reverse 1..=3 {
      name = "slices/phase-{phase}.snapshot"
      write_file(name, "")
      expect run_command("estimate slices") == refused("{name}: it isn't a snapshot")
    }
  })
}

test "replay lists the slice's instructions" with scenarios {
  with_tool(() => {
    expect run_command(pick_two).exit_code == 0
    expect run_command("replay slices/phase-2.snapshot").stdout
      == "4: add r1, r0, 200\n"
        + "5: div r2, r2, 3\n6: sub r1, r1, 1\n7: bne r1, 0, 5\n".repeat(100)

    write_file("load.asm", ".memory 9\nload r1, r0, 8\nhalt r1")
    expect run_command("pick load.asm -o load").exit_code == 0
    expect run_command("replay load/phase-1.snapshot").stdout
      == "0: load r1, r0, 8 @8\n1: halt r1\n"
    expect run_command("replay two.asm") == refused("two.asm: it isn't a snapshot")
  })
}

test "measure times the whole run" with scenarios {
  with_tool(() => {
    write_file("load.asm", ".memory 1\nload r1, r0, 0\nhalt r1")
    expect run_command("measure load.asm --memory-cycles 1999").stdout
      == "Measured: 2,000 cycles for 2 instructions (1000.000 per instruction)\n"
    expect run_command("measure two.asm").stdout.contains(" for 1,803 instructions ")
    expect run_command("measure two.asm --limit 1k").stdout.contains(" for 1,000 instructions ")
  })
}

test "a mistake or a fault is reported with its line" with scenarios {
  with_tool(() => {
    write_file("typo.asm", "halt r0\nhlat r0")
    expect run_command("measure typo.asm")
      == refused("typo.asm: line 2: 'hlat' isn't an instruction")

    write_file("fault.asm", "start:\nload r1, r0, 5\nhalt r0")
    expect run_command("measure fault.asm")
      == refused("fault.asm: start, line 2: address 5 is outside the memory")
    expect run_command("pick fault.asm -o slices") == run_command("measure fault.asm")
    expect read_file("slices/timeline.csv") is none
  })
}

test "a missing file or a wrong option exits with 2" with scenarios {
  with_tool(() => {
    expect run_command("measure x")
      == CommandResult { exit_code: 2, stderr: "slicepick: \"x\": no such file or folder\n" }
    expect run_command("measure two.asm --l1 3").exit_code == 2
    expect run_command("measure two.asm --limit many").exit_code == 2
    for option in ["--interval 0", "--limit 0", "-k 0", "--tolerance 101"] {
      expect run_command("pick two.asm -o slices {option}").exit_code == 2
    }
  })
}
