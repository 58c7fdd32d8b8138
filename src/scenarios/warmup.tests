// Which branches a slice's warm-up counts.
import server/scenarios { CommandResult, run_command, write_file }
import ../main { with_tool }

// Each round calls 12 routines, and then has 20,000 other branches.
fn pick_calls(options: Str) -> CommandResult {
  calls = List.filled_by(12, n => "call f{n}\n").join("")
  routines = List.filled_by(12, n => "f{n}: beq r0, 0, g{n}\nhalt r0\ng{n}: ret\n").join("")
  countdown = "set r1, 20000\nw: sub r1, r1, 1\nbne r1, 0, w\n"
  write_file("p.asm", "top:\n{calls}{countdown}jump top\n{routines}")
  run_command("pick p.asm --out o --limit 240228 {options}")
}

test "a warm-up counts all of its branches" with scenarios {
  with_tool(() => {
    expect pick_calls("--interval 40038 --slices 6") == CommandResult {
      stdout: """
        Ran 240,228 instructions in 6 intervals, and reached the limit.

        Phase  Timeline                                                      Busiest block
            1  ████████████████████████████████████████████████████████████  w, line 15

        Phase  Interval    Start  Instructions  Cycles    CPI  Weight   Share
            1         1        0        40,038  40,350  1.008  40,038  16.67%
            1         2   40,038        40,038  40,158  1.003  40,038  16.67%
            1         3   80,076        40,038  40,050  1.000  40,038  16.67%
            1         4  120,114        40,038  40,050  1.000  40,038  16.67%
            1         5  160,152        40,038  40,050  1.000  40,038  16.67%
            1         6  200,190        40,038  40,050  1.000  40,038  16.67%

        The slices are 100.00% of the run.
        Estimated: 240,708 cycles for 240,228 instructions (1.002 per instruction)
        Margin: 0.00%

        """,
    }
  })
}

test "a warm-up counts no branch from before it began" with scenarios {
  with_tool(() => {
    expect pick_calls("--interval 40038 --slices 6 --warmup 39000") == CommandResult {
      stdout: """
        Ran 240,228 instructions in 6 intervals, and reached the limit.

        Phase  Timeline                                                      Busiest block
            1  ████████████████████████████████████████████████████████████  w, line 15

        Phase  Interval    Start  Instructions  Cycles    CPI  Weight   Share
            1         1        0        40,038  40,350  1.008  40,038  16.67%
            1         2   40,038        40,038  40,314  1.007  40,038  16.67%
            1         3   80,076        40,038  40,314  1.007  40,038  16.67%
            1         4  120,114        40,038  40,314  1.007  40,038  16.67%
            1         5  160,152        40,038  40,314  1.007  40,038  16.67%
            1         6  200,190        40,038  40,314  1.007  40,038  16.67%

        The slices are 100.00% of the run.
        Estimated: 241,920 cycles for 240,228 instructions (1.007 per instruction)
        Margin: 0.00%

        """,
    }
  })
}

test "a warm-up that begins inside another counts just its own branches" with scenarios {
  with_tool(() => {
    expect pick_calls("--interval 20019 --slices 12 --warmup 70000") == CommandResult {
      stdout: """
        Ran 240,228 instructions in 12 intervals, and reached the limit.

        Phase  Timeline                                                      Busiest block
            1  ████████████████████████████████████████████████████████████  w, line 15

        Phase  Interval    Start  Instructions  Cycles    CPI  Weight  Share
            1         1        0        20,019  20,319  1.015  20,019  8.33%
            1         2   20,019        20,019  20,031  1.001  20,019  8.33%
            1         3   40,038        20,019  20,127  1.005  20,019  8.33%
            1         4   60,057        20,019  20,031  1.001  20,019  8.33%
            1         5   80,076        20,019  20,019  1.000  20,019  8.33%
            1         6  100,095        20,019  20,031  1.001  20,019  8.33%
            1         7  120,114        20,019  20,019  1.000  20,019  8.33%
            1         8  140,133        20,019  20,031  1.001  20,019  8.33%
            1         9  160,152        20,019  20,019  1.000  20,019  8.33%
            1        10  180,171        20,019  20,031  1.001  20,019  8.33%
            1        11  200,190        20,019  20,019  1.000  20,019  8.33%
            1        12  220,209        20,019  20,031  1.001  20,019  8.33%

        The slices are 100.00% of the run.
        Estimated: 240,708 cycles for 240,228 instructions (1.002 per instruction)
        Margin: 0.00%

        """,
    }
  })
}
