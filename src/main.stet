// The slicepick command. Only this module and saving.stet read or write anything.
import cli
import cores
import file_trees
import io
import system
import ./assembler { Assembly }
import ./audit
import ./capture
import ./code
import ./counts
import ./estimate { TimedSlice }
import ./layout { snapshot_name, timeline_name }
import ./machine
import ./margin
import ./options { Command, CoreOptions, Measure, Pick }
import ./phases
import ./profile { Profile }
import ./report
import ./saving { Unsaved }
import ./slicing { Slicing }
import ./snapshot { Flaw, Row, Run, Snapshot, first_row }
import ./timeline
import ./timing { Design }

// Something is wrong with a program or a snapshot that the user gave us.
type BadInput { message: Text }

fn read_program(file: cli.File) -> Assembly {
  assembler.assemble(io.read_text(file.path())) catch assembler.Mistake(mistake) {
    fail BadInput { message: "{file.text()}: line {mistake.line_number}: {mistake.problem}" }
  }
}

fn faulted(file: cli.File, assembly: Assembly, fault: machine.Fault) -> BadInput {
  BadInput { message: "{file.text()}: {assembly.place(fault.pc)}: {fault.kind}" }
}

// What a command has to say once it has succeeded.
type Results { text: Text = "", warnings: List<Text> = [] }

fn print_results(results: Results) {
  io.write_stdout(results.text)
  for warning in results.warnings { io.print_error("slicepick: warning: {warning}") }
}

fn time_and_encode(taken: Snapshot) -> (TimedSlice, List<u8>) {
  // The file is the snapshot, and the timed slice has that snapshot's label and start.
  claim snapshot.decode(result.1) == taken
  claim result.0.label == taken.label and result.0.start == taken.start.executed

  proof snapshot.reads_back(taken)
  (estimate.time_slice(taken, Design {}) catch flaw { panic("{flaw.message}") }, taken.encode())
}

// Returns the saved slices, by phase and then by group.
fn save_slices(
  edit folder: file_trees.TreeWriter,
  program: code.Program,
  edit recorded: Profile,
  chosen: Slicing,
) -> List<TimedSlice> {
  claim if succeeds { capture.is_full_set(result, recorded, chosen) }

  var slices = List<TimedSlice>()
  capture.each_snapshot(program, edit recorded, chosen, time_and_encode, ((slice, encoded)) => {
    slices.push(slice)
    folder.add_file(snapshot_name(slice.label.row()), fill: add => add(encoded))
  })

  slices.sort_by(slice => (slice.label.phase, slice.label.group))
  if not capture.is_full_set(slices, recorded, chosen) {
    panic("the snapshots aren't the run's slices")
  }

  slices
}

fn pick(file: cli.File, given: Pick) {
  // The saved slices' weights add up to the run's instruction count.
  claim every save_slices(recorded: recorded) returned slices {
    slices.sum(slice => slice.label.weight) == recorded.instructions
  }

  // Intervals with identical block counts belong to the same phase.
  claim before timeline.write_csv(recorded, found) {
    every i, one in recorded.intervals {
      every j, other in recorded.intervals {
        if counts.are_same(one.blocks, other.blocks) {
          found.of_interval[i] == found.of_interval[j]
        }
      }
    }
  }

  // With --check, phases are only found for a run that has passed it.
  claim before phases.find(intervals) {
    if given.check {
      any audit.check_all(_, recorded) returned _ { identical(recorded.intervals[..], intervals) }
    }
  }

  // Nothing is replaced without --replace, and no file is changed in any other way.
  claim before saving.save(_, _, may_replace) { may_replace == given.replace }
  claim never uses files except [files.read, saving.save, file_trees.TreeWriter.add_file]

  assembly = read_program(file)
  results = saving.save(given.out.path(), given.out.text(), given.replace, (edit folder) => {
    pick_into(edit folder, file, assembly, given)
  })

  print_results(results)
}

// Runs the program, finds its phases, and adds the timeline and the slices to the folder.
fn pick_into(
  edit folder: file_trees.TreeWriter,
  file: cli.File,
  assembly: Assembly,
  given: Pick,
) -> Results {
  program = assembly.program
  var recorded = profile.record(program, given.interval.value, given.limit?.value) catch fault {
    fail faulted(file, assembly, fault)
  }

  if given.check { audit.check_all(program, recorded) }
  found = phases.find(recorded.intervals, given.max_phases, F64(given.tolerance) / 100.0)
  folder.add_file(timeline_name, fill: add => timeline.write_csv(recorded, found, add))

  chosen = slicing.choose(recorded.intervals, found, given.slices, given.warmup.value)
  slices = save_slices(edit folder, program, edit recorded, chosen)

  var results = Results { text: "{report.run(assembly, recorded, found)}\n" }
  if found.is_capped { results.warnings.push(report.too_few_phases) }
  results.add_estimate(slices)
  results
}

fn Results.add_estimate(edit self, slices: [TimedSlice]) {
  // Like the estimate, a margin only comes from a complete set of slices.
  claim before margin.of(given, whole) { estimate.whole_run(given) returned whole }

  whole = estimate.whole_run(slices) catch e { fail BadInput { message: e.message } }
  @text.add(report.estimated(slices, whole))
  if margin.of(slices, whole) is some(found) { @text.add(report.margin_line(found)) }
  if estimate.is_too_cold(slices, whole) { @warnings.push(report.too_cold) }
}

fn flawed(name: Str, flaw: Flaw) -> BadInput { BadInput { message: "{name}: {flaw.message}" } }

// Snapshots are timed side by side. A failure is kept as a value, so that the one that's reported
// is always the first.
type Outcome = timed(TimedSlice) | flawed(Flaw) | unread(io.Error)

fn read_snapshot(folder: Path, row: Row) -> Snapshot {
  snapshot.decode(io.read("{folder}/{snapshot_name(row)}"))
}

fn time_saved(folder: Path, row: Row, design: Design) -> Outcome {
  :timed(estimate.time_slice(read_snapshot(folder, row), design) catch e {
    return match e {
      Flaw(flaw) => :flawed(flaw)
      io.Error(reason) => :unread(reason)
    }
  })
}

// Returns the run that the first snapshot is from, and how many of its size to time at once.
fn plan_estimate(folder: Path) -> (Run, Size) {
  first = read_snapshot(folder, first_row)
  (first.label.run, (code.max_memory_words / (first.start.words.size + 1)).clamp(1, 256))
}

fn estimate_saved(folder: cli.File, core: CoreOptions) {
  (path, design) = (folder.path(), core.design())
  (saved_run, batch_size) = plan_estimate(path) catch Flaw(flaw) {
    fail flawed("{folder.text()}/{snapshot_name(first_row)}", flaw)
  }

  var slices = List<TimedSlice>(), next: Row? = first_row
  while next is not none {
    var batch = List<Row>()
    while batch.size < batch_size and next is some(row) {
      batch.push(row)
      next = saved_run.row_after(row)
    }

    for at, outcome in cores.map(batch, row => time_saved(path, row, design)) {
      match outcome {
        :timed(slice) if slice.label.run == saved_run and slice.label.row() == batch[at] =>
          slices.push(slice)
        :timed(_) => fail BadInput { message: estimate.Unusable.not_one_run.message }
        :flawed(flaw) => fail flawed("{folder.text()}/{snapshot_name(batch[at])}", flaw)
        :unread(reason) => fail reason
      }
    }
  }

  var results = Results {}
  results.add_estimate(slices)
  print_results(results)
}

fn replay(file: cli.File) {
  (print_replay(snapshot.decode(io.read(file.path())))) catch Flaw(flaw) {
    fail flawed(file.text(), flaw)
  }
}

fn print_replay(saved: Snapshot) {
  // A dry run comes first, so that no wrong instruction is ever printed.
  saved.replay(_ => {})
  lines = List.filled_by(saved.program.code.size, pc => "{pc}: {saved.program.code[pc]}")
  io.with_stdout(add => {
    var text = ""
    saved.replay(step => {
      text.add(lines[step.pc])
      if step.address is some(address) { text.add(" @{address}\n") } else { text.push('\n') }
      if text.size > 1 << 16 {
        add(text)
        text.clear()
      }
    })

    add(text)
  })
}

fn measure(file: cli.File, given: Measure) {
  assembly = read_program(file)
  measured = timing.measure(assembly.program, given.core.design(), given.limit?.value) catch fault {
    fail faulted(file, assembly, fault)
  }

  io.write_stdout(report.measured(measured))
}

fn run(command: Command) {
  match command {
    :pick(file, given) => pick(file, given)
    :estimate(folder, core) => estimate_saved(folder, core)
    :replay(file) => replay(file)
    :measure(file, given) => measure(file, given)
  }
}

fn main() -> u8 {
  command = cli.read<Command>("slicepick") catch e { return cli.report(e) }
  run(command) catch e {
    return match e {
      BadInput(bad) => io.report(1, "slicepick: {system.unquoted_line(bad.message)}")
      Unsaved(unsaved) => io.report(2, "slicepick: {system.unquoted_line(unsaved.message)}")
      io.Error(reason) => io.report(2, "slicepick: {reason}")
    }
  }

  0
}
