// The text that the commands print. A person counts intervals and phases from 1.
import unicode
import ./assembler { Assembly }
import ./estimate { TimedSlice }
import ./margin { Margin }
import ./phases { Phases }
import ./profile { Profile }
import ./timeline
import ./timing { Timing }

pub const too_few_phases = "the phases are still outside the tolerance, "
  + "so the estimate may be far off; try a larger --max-phases"

pub const too_cold = "loads into cold caches come to over 5% of the estimate, "
  + "so it may be too high; pick with a larger --warmup"

// Describes the run, and draws its timeline with the busiest block of each typical interval.
pub fn run(assembly: Assembly, recorded: Profile, found: Phases) -> Text {
  ending = if recorded.answer is some(answer) {
    "halted with {answer}"
  } else {
    "reached the limit"
  }

  var text = "Ran {recorded.instructions.with_commas()} instructions in "
    + "{recorded.intervals.size.with_noun("interval")}, and {ending}.\n\n"

  var rows: List<List<Text>> = [["Phase", "Timeline", "Busiest block"]]
  for phase, strip in timeline.strips(recorded, found) {
    busiest = recorded.intervals[found.typical[phase]].busiest_block
    rows.push(["{phase + 1}", strip, assembly.place(busiest)])
  }

  text + unicode.format_table(rows, [:right])
}

pub fn estimated(slices: [TimedSlice], whole: Timing) -> Text {
  var rows: List<List<Text>> = [
    ["Phase", "Interval", "Start", "Instructions", "Cycles", "CPI", "Weight", "Share"],
  ]

  for slice in slices {
    label = slice.label
    rows.push([
      "{label.phase + 1}",
      "{label.interval + 1}",
      slice.start.with_commas(),
      label.instructions.with_commas(),
      slice.cycles.with_commas(),
      cycles_per_instruction(slice.cycles, label.instructions),
      label.weight.with_commas(),
      percent(label.weight, whole.instructions),
    ])
  }

  timed = slices.sum(slice => slice.label.instructions)
  unicode.format_table(rows, List.filled(8, unicode.Align.right))
    + "\nThe slices are {percent(timed, whole.instructions)} of the run.\n"
    + "Estimated: {totals(whole)}\n"
}

pub fn margin_line(found: Margin) -> Text {
  size = found.percent.to_fixed(2)
  source = if size == "0.00" { "" } else { ", most from phase {found.widest_phase + 1}" }
  "Margin: {size}%{source}\n"
}

expect margin_line(Margin { percent: 0.0049, widest_phase: 1 }) == "Margin: 0.00%\n"

expect margin_line(Margin { percent: 0.0051, widest_phase: 1 })
  == "Margin: 0.01%, most from phase 2\n"

pub fn measured(whole: Timing) -> Text { "Measured: {totals(whole)}\n" }

fn totals(whole: Timing) -> Text {
  "{whole.cycles.with_commas()} cycles for {whole.instructions.with_commas()} instructions "
    + "({cycles_per_instruction(whole.cycles, whole.instructions)} per instruction)"
}

fn cycles_per_instruction(cycles: Int, instructions: Int) -> Text {
  (F64(cycles) / F64(instructions)).to_fixed(3)
}

fn percent(part: Int, whole: Int) -> Text { "{(100.0 * F64(part) / F64(whole)).to_fixed(2)}%" }
