// The text that the commands print.
import ./timing { Timing }

fn cycles_per_instruction(timing: Timing) -> Text {
  (F64(timing.cycles) / F64(timing.instructions)).to_fixed(3)
}

pub fn measured(timing: Timing) -> Text {
  "Measured: {timing.cycles.with_commas()} cycles for {timing.instructions.with_commas()} "
    + "instructions ({cycles_per_instruction(timing)} per instruction)\n"
}
