// These tests run the real main on a simulated machine.
import server/scenarios { CommandResult, run_command, write_file }

// Multiplies for 1,201 instructions, divides for 601, and halts.
const two_jobs = """
  .memory 8
            set r1, 400
  multiply: mul r2, r2, 3
            sub r1, r1, 1
            bne r1, 0, multiply
            set r1, 200
  divide:   div r2, r2, 3
            sub r1, r1, 1
            bne r1, 0, divide
            halt r2
  """

fn with_tool(scene: fn()) {
  scenarios.run(main, autostart: false, files: [("two.asm", two_jobs)], scene)
}

fn refused(message: Str) -> CommandResult {
  CommandResult { exit_code: 1, stderr: "slicepick: {message}\n" }
}

test "measure times the whole run" with scenarios {
  with_tool(() => {
    write_file("load.asm", ".memory 1\nload r1, r0, 0\nhalt r1")
    expect run_command("measure load.asm --memory-cycles 1999").stdout
      == "Measured: 2,000 cycles for 2 instructions (1000.000 per instruction)\n"
    expect run_command("measure two.asm").stdout.contains(" for 1,803 instructions ")
    expect run_command("measure two.asm --limit 1k").stdout.contains(" for 1,000 instructions ")
  })
}

test "a mistake or a fault is reported with its line" with scenarios {
  with_tool(() => {
    write_file("typo.asm", "halt r0\nhlat r0")
    expect run_command("measure typo.asm")
      == refused("typo.asm: line 2: 'hlat' isn't an instruction")

    write_file("fault.asm", "start:\nload r1, r0, 5\nhalt r0")
    expect run_command("measure fault.asm")
      == refused("fault.asm: start, line 2: address 5 is outside the memory")
  })
}

test "a missing file or a wrong option exits with 2" with scenarios {
  with_tool(() => {
    expect run_command("measure x")
      == CommandResult { exit_code: 2, stderr: "slicepick: \"x\": no such file or folder\n" }
    expect run_command("measure two.asm --l1 3").exit_code == 2
    expect run_command("measure two.asm --limit many").exit_code == 2
  })
}
