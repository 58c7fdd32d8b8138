import ./assembler
import ./helpers { only_label }
import ./image
import ./machine { Machine }
import ./snapshot { Label, Snapshot }
import ./warmth { Warmth }

fn snapshot_at(row: Row) -> Snapshot {
  program = assembler.assemble("halt r0").program
  var running = Machine.new(program)
  image.Visit { start, followed, .. } = image.visit(program, edit running, 1)
  Row { phase, group } = row
  label = Label { ..only_label(interval: 0, instructions: 1, weight: 1), phase, group }
  Snapshot { label, path: followed.path, program, start, warmth: Warmth {} }
}

test "every snapshot knows the name that it was given" (row: Row) {
  expect given_name(snapshot_at(row).encode()) == snapshot_name(row)
  expect first_line(snapshot_name(row)) == "slicepick snapshot\n"
}

expect first_line("timeline.csv") == "interval,start,instructions,phase\n"
