// The slicepick command. Only this module reads or writes anything.
import cli
import io
import system
import ./assembler { Assembly }
import ./machine
import ./options { Command, Measure }
import ./report
import ./timing

// Something is wrong with what the user gave us.
type Refusal { message: Text }

fn read_program(file: cli.File) -> Assembly {
  assembler.assemble(io.read_text(file.path())) catch assembler.Mistake(mistake) {
    fail Refusal { message: "{file.text()}: line {mistake.line_number}: {mistake.problem}" }
  }
}

fn faulted(file: cli.File, assembly: Assembly, fault: machine.Fault) -> Refusal {
  Refusal { message: "{file.text()}: {assembly.place(fault.pc)}: {fault.kind}" }
}

fn measure(file: cli.File, given: Measure) {
  assembly = read_program(file)
  measured = timing.measure(assembly.program, given.design(), given.limit?.value) catch fault {
    fail faulted(file, assembly, fault)
  }

  io.write_stdout(report.measured(measured))
}

fn run(command: Command) {
  match command {
    :measure(file, given) => measure(file, given)
  }
}

fn main() -> u8 {
  command = cli.read<Command>("slicepick") catch e { return cli.report(e) }
  run(command) catch e {
    return match e {
      Refusal(refusal) => io.report(1, "slicepick: {system.unquoted_line(refusal.message)}")
      io.Error(error) => io.report(2, "slicepick: {error}")
    }
  }

  0
}
