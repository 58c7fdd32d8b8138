import ./assembler
import ./runner { Runner }
import ./checkpoints { Checkpoints }
import ./helpers { blank_interval }
import ./profile { Interval }

// Makes a run from each interval's length and phase, of which there are two.
fn run_of(parts: [(Int, Size)]) -> (Profile, Phases) {
  unused = Runner.new(assembler.assemble("halt r0").program)
  var intervals = List<Interval>(), start = 0
  for (instructions, _) in parts {
    intervals.push(Interval { ..blank_interval(instructions), start })
    start += instructions
  }

  (
    Profile {
      intervals,
      instructions: start,
      answer: none,
      checkpoints: Checkpoints.new(0),
      runner: unused,
    },
    Phases { of_interval: parts.map(part => part.1), typical: [0, 0], is_capped: false },
  )
}

fn csv_of(recorded: Profile, found: Phases) -> Text {
  var csv = List<u8>()
  write_csv(recorded, found, piece => csv.extend(piece))
  csv.utf8_lossy()
}

test "a short run has a column for each instruction" {
  (recorded, found) = run_of([(2, 0), (3, 1), (1, 0)])
  expect strips(recorded, found) == ["██···█", "··███·"]
  expect csv_of(recorded, found) == "interval,start,instructions,phase\n1,0,2,1\n2,2,3,2\n3,5,1,1\n"
}

test "a column that's shared is shaded, and the briefest phase still shows" {
  (recorded, found) = run_of([(1500, 0), (1000, 1), (1500, 0), (1, 1), (55_999, 0)])
  expect strips(recorded, found) == ["█▒▒" + "█".repeat(57), "·▒▒·░" + "·".repeat(55)]
}

test "a long CSV has every interval once" {
  (recorded, found) = run_of(List.filled(10_000, (7, Size(1))))
  csv = csv_of(recorded, found)
  expect csv.lines().size == 10_001 and csv.ends_with("\n10000,69993,7,2\n")
}
