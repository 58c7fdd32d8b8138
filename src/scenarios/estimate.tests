// How `estimate` reads a saved set, and which sets it refuses.
import server/scenarios { CommandResult, remove_file, run_command, write_file }
import ../main {
  bad_input, copy_file, missing, not_one_run, one_load, pick_tables, pick_two, saved_bytes,
  two_jobs, with_tool,
}
import ./pick { two_jobs_estimate }

test "estimate needs only the snapshots, and can try another core" with scenarios {
  with_tool(() => {
    write_file("load.asm", one_load)
    expect run_command(pick_two).exit_code == 0
    expect run_command("pick load.asm -o load").exit_code == 0
    for name in ["two.asm", "load.asm", "slices/timeline.csv"] { remove_file(name) }
    expect run_command("estimate slices") == CommandResult { stdout: "{two_jobs_estimate}\n" }
    expect run_command("estimate load --memory-cycles 99").stdout.contains("Estimated: 100 cycles")
  })
}

test "estimate refuses a mixed, damaged or incomplete set" with scenarios {
  with_tool(() => {
    expect run_command(pick_two).exit_code == 0
    second = "slices/phase-2.snapshot"
    saved = saved_bytes(second)

    // This run has the same length and the same weights.
    write_file("other.asm", two_jobs.replace("div r2, r2, 3", "div r2, r2, 5"))
    expect run_command("pick other.asm --interval 300 -o other").exit_code == 0
    copy_file("other/phase-2.snapshot", second)
    expect run_command("estimate slices") == not_one_run()

    write_file(second, saved[..saved.size - 1])
    expect run_command("estimate slices") == bad_input("{second}: the snapshot is damaged")

    remove_file(second)
    expect run_command("estimate slices") == missing(second)
  })
}

test "a group from another run or another row gives no estimate" with scenarios {
  with_tool(() => {
    expect run_command("{pick_tables} --slices 3").exit_code == 0
    expect run_command("pick tables.asm -o other --interval 36 --tolerance 30 --slices 4").exit_code
      == 0
    (from, to) = each(
      ("other/phase-1", "o/phase-1"),
      ("other/phase-2-3", "o/phase-2-3"),
      ("o/phase-2-2", "o/phase-2-3"),
      ("o/phase-1-2", "o/phase-1"),
    )

    copy_file("{from}.snapshot", "{to}.snapshot")
    expect run_command("estimate o") == not_one_run()
  })
}

test "of several bad snapshots, estimate reports the first" with scenarios {
  with_tool(() => {
    expect run_command("{pick_two} --tolerance 0").exit_code == 0
    remove_file("slices/phase-4.snapshot")
    for phase in reverse 1..=3 {
      name = "slices/phase-{phase}.snapshot"
      write_file(name, "")
      expect run_command("estimate slices") == bad_input("{name}: it isn't a snapshot")
    }
  })
}

test "of several bad groups, estimate reports the first in the table" with scenarios {
  with_tool(() => {
    expect run_command("{pick_tables} --slices 11").exit_code == 0
    for name in ["2-11", "2-10", "2-2", "2", "1-4", "1-2", "1"] {
      path = "o/phase-{name}.snapshot"
      remove_file(path)
      expect run_command("estimate o") == missing(path)

      write_file(path, "")
      expect run_command("estimate o") == bad_input("{path}: it isn't a snapshot")
    }
  })
}
