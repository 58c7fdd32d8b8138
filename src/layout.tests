import ./assembler
import ./image
import ./machine { Machine }
import ./snapshot { Label, Run, Snapshot }
import ./warmth { Warmth }

fn snapshot_at(place: Place) -> Snapshot {
  program = assembler.assemble("halt r0").program
  var running = Machine.new(program)
  image.Visit { start, followed, .. } = image.visit(program, edit running, 1)
  run = Run { id: 0, instructions: 1, phase_count: 1 }
  Place { phase, group } = place
  label = Label { run, phase, group, interval: 0, instructions: 1, weight: 1 }
  Snapshot { label, path: followed.path, program, start, warmth: Warmth {} }
}

test "every snapshot knows the name that it was given" (place: Place) {
  expect given_name(snapshot_at(place).encode()) == snapshot_name(place)
  expect first_line(snapshot_name(place)) == "slicepick snapshot\n"
}

expect first_line("timeline.csv") == "interval,start,instructions,phase\n"
