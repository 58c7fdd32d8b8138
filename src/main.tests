// Runs the real main on a simulated machine. The programs, commands and helpers here are shared
// with the tests in scenarios/, which has a file for each subject. The tests below cover `replay`,
// `measure` and the command line.
import server/scenarios { CommandResult, read_file, read_file_bytes, run_command, write_file }

// Multiplies for 1,201 instructions, divides for 601, and halts.
pub const two_jobs = """
  .memory 8
            set r1, 400
  multiply: mul r2, r2, 3
            sub r1, r1, 1
            bne r1, 0, multiply
            set r1, 200
  divide:   div r2, r2, 3
            sub r1, r1, 1
            bne r1, 0, divide
            halt r2
  """

// Divides for a while, and then runs one loop on a small table and on a large one.
const two_tables = """
  .memory 4096
  key: rem r2, r1, 7
  add r3, r3, r2
  add r1, r1, 1
  blt r1, 35, key
  set r5, 40
  set r6, 7
  call look
  set r5, 32
  set r6, 4095
  call look
  halt r3
  look: add r2, r2, 72
  and r4, r2, r6
  load r7, r4, 0
  add r3, r3, r7
  sub r5, r5, 1
  bne r5, 0, look
  ret
  """

// Goes round and round 32 lines of memory.
const one_table = """
  .memory 256
  look: add r2, r2, 8
  and r2, r2, 255
  load r3, r2, 0
  add r4, r4, r3
  add r1, r1, 1
  blt r1, 200, look
  halt r1
  """

pub const table_sums = """
  ; Sums a table of 3 KiB again and again.
  .const words, 0x180
  .memory words
  top:  call sum
        jump top
  sum:  set r1, 0
  next: load r2, r1, 0
        add r3, r3, r2
        add r1, r1, 8
        blt r1, words, next
        ret
  """

pub const endless = "jump 0"
pub const one_load = ".memory 1\nload r1, r0, 0\nhalt r1"
pub const bad_load = "load r1, r0, 5\nhalt r0"

pub const pick_two = "pick two.asm --interval 300 --out slices"
pub const pick_tables = "pick tables.asm --out o --interval 36 --tolerance 30"
pub const pick_look = "pick look.asm --out o --interval 120 --tolerance 30"

// This saves phase-1-2.snapshot in place of the phase-2.snapshot that pick_tables does.
pub const pick_again = "{pick_look} --slices 2 --replace"

pub const phases_warning = "slicepick: warning: the phases are still outside the tolerance, "
  + "so the estimate may be far off; try a larger --max-phases\n"

pub fn with_tool(scene: fn()) {
  scenarios.run(
    main,
    autostart: false,
    files: [("two.asm", two_jobs), ("tables.asm", two_tables), ("look.asm", one_table)],
    scene,
  )
}

// A failure that's the fault of a program or a snapshot.
pub fn bad_input(message: Str) -> CommandResult {
  CommandResult { exit_code: 1, stderr: "slicepick: {message}\n" }
}

pub fn not_one_run() -> CommandResult {
  bad_input("the snapshots aren't the complete set from one run")
}

pub fn missing(path: Str) -> CommandResult {
  CommandResult { exit_code: 2, stderr: "slicepick: \"{path}\": no such file or folder\n" }
}

pub fn not_saved(message: Str) -> CommandResult {
  CommandResult { exit_code: 2, stderr: "slicepick: can't save {message}\n" }
}

pub fn not_replaced(name: Str) -> CommandResult {
  not_saved("o: it holds \"{name}\", which isn't one of pick's files")
}

pub fn saved_bytes(path: Str) -> List<u8> {
  read_file_bytes(path) else panic("{path} wasn't saved")
}

pub fn copy_file(from: Str, to: Str) { write_file(to, saved_bytes(from)) }

pub type Files = Map<Text, List<u8>>

pub fn all_files() -> Files { scenarios.main_host().edit_disk(disk => disk.files) }

test "replay lists the slice's instructions" with scenarios {
  with_tool(() => {
    expect run_command(pick_two).exit_code == 0
    expect run_command("replay slices/phase-2.snapshot").stdout
      == "4: add r1, r0, 200\n"
        + "5: div r2, r2, 3\n6: sub r1, r1, 1\n7: bne r1, 0, 5\n".repeat(100)

    write_file("load.asm", ".memory 9\nload r1, r0, 8\nhalt r1")
    expect run_command("pick load.asm -o load").exit_code == 0
    expect run_command("replay load/phase-1.snapshot").stdout
      == "0: load r1, r0, 8 @8\n1: halt r1\n"
    expect run_command("replay two.asm") == bad_input("two.asm: it isn't a snapshot")
  })
}

test "measure times the whole run" with scenarios {
  with_tool(() => {
    write_file("load.asm", one_load)
    expect run_command("measure load.asm --memory-cycles 1999").stdout
      == "Measured: 2,000 cycles for 2 instructions (1000.000 per instruction)\n"
    expect run_command("measure two.asm").stdout.contains(" for 1,803 instructions ")
    expect run_command("measure two.asm --limit 1k").stdout.contains(" for 1,000 instructions ")
  })
}

test "measure takes a limit and every option of the core" with scenarios {
  with_tool(() => {
    write_file("p.asm", table_sums)
    expect run_command("measure p.asm --limit 1k --l1 1 --l2 4 --memory-cycles 200")
      == CommandResult {
        stdout: "Measured: 13,475 cycles for 1,002 instructions (13.448 per instruction)\n",
      }
  })
}

test "a mistake or a fault is reported with its line" with scenarios {
  with_tool(() => {
    write_file("typo.asm", "halt r0\nhlat r0")
    expect run_command("measure typo.asm")
      == bad_input("typo.asm: line 2: 'hlat' isn't an instruction")

    write_file("fault.asm", "start:\nload r1, r0, 5\nhalt r0")
    expect run_command("measure fault.asm")
      == bad_input("fault.asm: start, line 2: address 5 is outside the memory")
    expect run_command("pick fault.asm -o slices") == run_command("measure fault.asm")
    expect read_file("slices/timeline.csv") is none
  })
}

test "a write to r0 is a mistake" with scenarios {
  with_tool(() => {
    write_file("p.asm", "set r1, 1\nadd r0, r1, 1\nhalt r1\n")
    ended = run_command("measure p.asm")
    expect ended.exit_code == 1 and ended.stdout == ""
    expect ended.stderr.contains("line 2: r0 is always 0")
  })
}

test "pick reports a fault that comes after many passes of a loop" with scenarios {
  with_tool(() => {
    write_file("p.asm", ".memory 5000\nfill: add r1, r1, 1\nstore r1, r1, 0\njump fill\n")
    expect run_command("pick p.asm --out o")
      == bad_input("p.asm: fill, line 3: address 5000 is outside the memory")
  })
}

test "a missing file or a wrong option exits with 2" with scenarios {
  with_tool(() => {
    expect run_command("measure x") == missing("x")
    expect run_command("measure two.asm --l1 3").exit_code == 2
    expect run_command("measure two.asm --limit many").exit_code == 2
    for option in ["--interval 0", "--limit 0", "-k 0", "--tolerance 101"] {
      expect run_command("pick two.asm -o slices {option}").exit_code == 2
    }
  })
}

test "--slices has to be a whole number of at least 1" with scenarios {
  with_tool(() => {
    for number in ["0", "-1", "1.5", "2k", "many"] {
      ended = run_command("{pick_tables} --slices {number}")
      expect ended.exit_code == 2 and ended.stdout == "" and ended.stderr.contains("--slices")
    }
  })
}

test "the help of estimate and of measure ends with the core's options" with scenarios {
  with_tool(() => {
    expect run_command("{each("estimate", "measure")} --help").stdout.ends_with("""
        --l1 KIB           the size of the first-level cache (32 by default)
        --l2 KIB           the size of the second-level cache (512 by default)
        --memory-cycles N  how long a load from memory takes (14 to 100000) (120 by default)
        -h, --help

      """)
  })
}
