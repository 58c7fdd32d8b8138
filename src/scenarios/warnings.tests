// The warnings about --max-phases and --warmup.
import server/scenarios { CommandResult, run_command }
import ../main { phases_warning, pick_look, pick_tables, pick_two, with_tool }

const warmup_warning =
  "slicepick: warning: loads into cold caches come to over 5% of the estimate, "
    + "so it may be too high; pick with a larger --warmup\n"

test "pick warns if --max-phases stopped it outside the tolerance" with scenarios {
  with_tool(() => {
    expect run_command("pick tables.asm --out o --interval 36 --max-phases 1") == CommandResult {
      stdout: """
        Ran 581 instructions in 16 intervals, and halted with 105.

        Phase  Timeline                                                      Busiest block
            1  ████████████████████████████████████████████████████████████  look, line 13

        Phase  Interval  Start  Instructions  Cycles    CPI  Weight    Share
            1        10    329            36      48  1.333     581  100.00%

        The slices are 6.20% of the run.
        Estimated: 775 cycles for 581 instructions (1.334 per instruction)

        """,
      stderr: phases_warning,
    }

    expect run_command("estimate o").stderr == ""

    // Two phases are just enough.
    expect run_command("{pick_two} --max-phases 2")
      is CommandResult { exit_code: 0, stderr: "", .. }
  })
}

test "pick and estimate warn of a short warm-up, for any number of slices" with scenarios {
  one = """
    Phase  Interval  Start  Instructions  Cycles     CPI  Weight    Share
        1         6    600           120   2,596  21.633   1,201  100.00%

    The slices are 9.99% of the run.
    Estimated: 25,982 cycles for 1,201 instructions (21.634 per instruction)

    """

  two = """
    Phase  Interval  Start  Instructions  Cycles     CPI  Weight   Share
        1         4    360           120   2,596  21.633     600  49.96%
        1         7    720           120   2,596  21.633     601  50.04%

    The slices are 19.98% of the run.
    Estimated: 25,982 cycles for 1,201 instructions (21.634 per instruction)
    Margin: 0.00%

    """

  (count, estimated) = each((1, one), (2, two))
  with_tool(() => {
    expect run_command("{pick_look} --warmup 30 --slices {count}") == CommandResult {
      stdout: """
        Ran 1,201 instructions in 11 intervals, and halted with 200.

        Phase  Timeline                                                      Busiest block
            1  ████████████████████████████████████████████████████████████  look, line 2

        {estimated}
        """,
      stderr: warmup_warning,
    }

    expect run_command("estimate o") == CommandResult { stdout: estimated, stderr: warmup_warning }
  })
}

test "no load is cold if the warm-up reaches back to the run's start" with scenarios {
  with_tool(() => {
    // The last slice starts at 513, and loads only lines that the run hasn't used before.
    (warmup, stderr) = each((512, warmup_warning), (513, ""))
    expect run_command("{pick_tables} --slices 3 --warmup {warmup}").stderr == stderr
    expect run_command("estimate o").stderr == stderr
  })
}

test "the warning about --warmup is for the core that's being timed" with scenarios {
  with_tool(() => {
    // The warm-up has 20 of the 32 lines, which fill a cache of 1 KiB.
    expect run_command("{pick_look} --warmup 120").stderr == warmup_warning
    expect run_command("estimate o --l1 1 --l2 1") is CommandResult { exit_code: 0, stderr: "", .. }
  })
}

test "both warnings can be given, on a line each" with scenarios {
  with_tool(() => {
    expect run_command("{pick_tables} --slices 3 --warmup 0 --max-phases 1").stderr
      == phases_warning + warmup_warning
  })
}
