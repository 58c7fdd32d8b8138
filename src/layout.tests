import ./assembler
import ./image
import ./machine { Machine }
import ./snapshot { Label, Run, Snapshot }
import ./warmth { Warmth }

fn snapshot_at(place: Place) -> Snapshot {
  program = assembler.assemble("halt r0").program
  var running = Machine.new(program)
  image.Visit { start, followed, .. } = image.visit(program, edit running, 1)
  run = Run { id: 0, instructions: 1, phase_count: 1 }
  Place { phase, group } = place
  label = Label { run, phase, group, interval: 0, instructions: 1, weight: 1 }
  Snapshot { label, path: followed.path, program, start, warmth: Warmth {} }
}

test "every snapshot knows the name that it was given" (place: Place) {
  expect given_name(snapshot_at(place).encode()) == snapshot_name(place)
  expect first_line(snapshot_name(place)) == "slicepick snapshot\n"
}

expect first_line("timeline.csv") == "interval,start,instructions,phase\n"

fn first_file() -> List<u8> { snapshot_at(snapshot.first_place).encode() }

test "a name that only looks like one of pick's isn't recognized" {
  name = each(
    "",
    "Timeline.csv",
    "timeline.csv~",
    "best.snapshot",
    "phase-1",
    "phase-1.snapshot.bak",
    "my-phase-1.snapshot",
    "phase-99999999999999999999.snapshot",
  )

  expect first_line(name) == snapshot.magic and given_name(first_file()) != name
}

test "a snapshot's numbers have only one spelling" {
  numbers = each("", "0", "01", "+1", "-1", "1-", "1-0", "1-1", "1-02", "1-2-3", "1-old", "1 copy")
  expect given_name(first_file()) != "phase-{numbers}.snapshot"
}
