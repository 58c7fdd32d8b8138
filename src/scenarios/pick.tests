// The phases and slices that `pick` finds, and what it prints and saves.
import server/scenarios { CommandResult, read_file, run_command, write_file }
import ../main { endless, pick_tables, pick_two, saved_bytes, with_tool }

// The lone `halt` is too small to be a phase, and joins the first.
pub const two_jobs_estimate = """
  Phase  Interval  Start  Instructions  Cycles    CPI  Weight   Share
      1         3    601           300     300  1.000   1,202  66.67%
      2         5  1,201           301   1,984  6.591     601  33.33%

  The slices are 33.33% of the run.
  Estimated: 5,163 cycles for 1,803 instructions (2.864 per instruction)
  """

fn pick_remainders(passes: Int) -> CommandResult {
  write_file(
    "p.asm",
    "a: rem r2, r5, 7\nadd r3, r3, r2\nadd r5, r5, 1\nblt r5, {passes}, a\nhalt r5",
  )
  run_command("pick p.asm --out o --interval 80 --max-phases 1 --tolerance 50")
}

test "pick prints the timeline and the estimate, and saves the intervals" with scenarios {
  with_tool(() => {
    expect run_command(pick_two) == CommandResult {
      stdout: """
        Ran 1,803 instructions in 7 intervals, and halted with 0.

        Phase  Timeline                                                      Busiest block
            1  ████████████████████████████████████████···················░  multiply, line 3
            2  ·······································░████████████████████  divide, line 7

        {two_jobs_estimate}

        """,
    }

    expect read_file("slices/timeline.csv") == """
      interval,start,instructions,phase
      1,0,301,1
      2,301,300,1
      3,601,300,1
      4,901,300,1
      5,1201,301,2
      6,1502,300,2
      7,1802,1,1

      """
  })
}

test "the same options give the same files" with scenarios {
  with_tool(() => {
    expect run_command(pick_two) == run_command("{pick_two}2")
    for name in ["phase-1.snapshot", "phase-2.snapshot"] {
      expect saved_bytes("slices/{name}") == saved_bytes("slices2/{name}")
    }
  })
}

test "--check changes no result" with scenarios {
  with_tool(() => {
    expect run_command(pick_two) == run_command("{pick_two}2 --check")
  })
}

test "pick --check accepts arithmetic on the most extreme numbers" with scenarios {
  with_tool(() => {
    write_file(
      "p.asm",
      """
        set r1, 0x8000000000000000
        div r2, r1, -1
        shr r2, r2, 124
        set r3, -7
        div r4, r3, 2
        rem r5, r3, 2
        mul r2, r2, r4
        add r2, r2, r5
        sub r1, r1, 1
        bge r1, r3, end
        set r2, 0
        end: halt r2
        """,
    )

    expect run_command("pick p.asm --out o --check") == CommandResult {
      stdout: """
        Ran 11 instructions in 1 interval, and halted with -25.

        Phase  Timeline     Busiest block
            1  ███████████  line 1

        Phase  Interval  Start  Instructions  Cycles    CPI  Weight    Share
            1         1      0            11      62  5.636      11  100.00%

        The slices are 100.00% of the run.
        Estimated: 62 cycles for 11 instructions (5.636 per instruction)

        """,
    }
  })
}

test "a program that never halts is cut off at the limit" with scenarios {
  with_tool(() => {
    write_file("spin.asm", endless)
    expect run_command("pick spin.asm --limit 2k -o slices").stdout
      .starts_with("Ran 2,000 instructions in 1 interval, and reached the limit.\n")
  })
}

test "the run's first interval is passed over for another of its phase" with scenarios {
  with_tool(() => {
    expect pick_remainders(70) == CommandResult {
      stdout: """
        Ran 281 instructions in 4 intervals, and halted with 70.

        Phase  Timeline                                                      Busiest block
            1  ████████████████████████████████████████████████████████████  a, line 1

        Phase  Interval  Start  Instructions  Cycles    CPI  Weight    Share
            1         3    160            80     460  5.750     281  100.00%

        The slices are 28.47% of the run.
        Estimated: 1,616 cycles for 281 instructions (5.751 per instruction)

        """,
    }
  })
}

test "the run's first interval is the slice if its phase has only the last as well" with scenarios {
  with_tool(() => {
    expect pick_remainders(30) == CommandResult {
      stdout: """
        Ran 121 instructions in 2 intervals, and halted with 30.

        Phase  Timeline                                                      Busiest block
            1  ████████████████████████████████████████████████████████████  a, line 1

        Phase  Interval  Start  Instructions  Cycles    CPI  Weight    Share
            1         1      0            80     616  7.700     121  100.00%

        The slices are 66.12% of the run.
        Estimated: 932 cycles for 121 instructions (7.702 per instruction)

        """,
    }
  })
}

test "several slices of each phase are saved, estimated and replayed" with scenarios {
  with_tool(() => {
    expect run_command("{pick_tables} --slices 3") == CommandResult {
      stdout: """
        Ran 581 instructions in 16 intervals, and halted with 105.

        Phase  Timeline                                                      Busiest block
            1  ███████████████▒············································  key, line 2
            2  ···············▓████████████████████████████████████████████  look, line 13

        Phase  Interval  Start  Instructions  Cycles     CPI  Weight   Share
            1         1      0            36     315   8.750      36   6.20%
            1         2     36            36     255   7.083      36   6.20%
            1         4    108            41     336   8.195      77  13.25%
            2         7    221            36      48   1.333     144  24.78%
            2         9    293            36      48   1.333     148  25.47%
            2        15    513            36     750  20.833     140  24.10%

        The slices are 38.04% of the run.
        Estimated: 4,507 cycles for 581 instructions (7.757 per instruction)
        Margin: 107.92%, most from phase 2

        """,
    }

    expect run_command("estimate o --memory-cycles 300") == CommandResult {
      stdout: """
        Phase  Interval  Start  Instructions  Cycles     CPI  Weight   Share
            1         1      0            36     315   8.750      36   6.20%
            1         2     36            36     255   7.083      36   6.20%
            1         4    108            41     516  12.585      77  13.25%
            2         7    221            36      48   1.333     144  24.78%
            2         9    293            36      48   1.333     148  25.47%
            2        15    513            36   1,830  50.833     140  24.10%

        The slices are 38.04% of the run.
        Estimated: 9,045 cycles for 581 instructions (15.568 per instruction)
        Margin: 136.52%, most from phase 2

        """,
    }

    passes = [374, 446, 518, 590, 662, 734].map(address => {
      "11: add r2, r2, 72\n12: and r4, r2, r6\n13: load r7, r4, 0 @{address}\n"
        + "14: add r3, r3, r7\n15: sub r5, r5, 1\n16: bne r5, 0, 11\n"
    })

    expect run_command("replay o/phase-2-3.snapshot") == CommandResult { stdout: passes.join("") }
  })
}

test "a phase has no more slices than intervals" with scenarios {
  with_tool(() => {
    picked = run_command("pick tables.asm --out o --interval 140 --tolerance 30 --slices 50")
    expect picked == CommandResult {
      stdout: """
        Ran 581 instructions in 5 intervals, and halted with 105.

        Phase  Timeline                                                      Busiest block
            1  ██████████████▒·············································  key, line 2
            2  ··············▒█████████████████████████████████████████████  look, line 13

        Phase  Interval  Start  Instructions  Cycles     CPI  Weight   Share
            1         1      0           140     973   6.950     140  24.10%
            2         2    140           141     460   3.262     141  24.27%
            2         3    281           142     914   6.437     142  24.44%
            2         4    423           144   3,000  20.833     144  24.78%
            2         5    567            14     276  19.714      14   2.41%

        The slices are 100.00% of the run.
        Estimated: 5,623 cycles for 581 instructions (9.678 per instruction)
        Margin: 0.00%

        """,
    }
  })
}

test "--slices changes neither the timeline nor the busiest block" with scenarios {
  with_tool(() => {
    // The only phase begins with one loop, and is mostly the other.
    options = "--interval 36 --tolerance 100"
    one = run_command("pick tables.asm {options} -o one").stdout.lines().first_items(4).join("\n")
    expect one.ends_with("look, line 13")
    expect run_command("pick tables.asm {options} -o many --slices 9").stdout.starts_with(one)
    expect read_file("many/timeline.csv") == read_file("one/timeline.csv")
  })
}

test "there's a margin if several slices were asked for, though each phase has one" with scenarios {
  with_tool(() => {
    one = run_command("pick two.asm -o one --slices 1").stdout
    expect run_command("pick two.asm -o two --slices 2").stdout == "{one}Margin: 0.00%\n"
    expect run_command("estimate two").stdout
      == "{run_command("estimate one").stdout}Margin: 0.00%\n"
  })
}
