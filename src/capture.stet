// The second pass, which goes back to the start of each slice and takes its snapshot.
import xxh
import ./code { Program }
import ./image
import ./machine { Fault, Machine }
import ./phases { Phases }
import ./profile { Profile }
import ./runner { Runner }
import ./snapshot { Label, Run, Snapshot }
import ./warmth

// Passes on one snapshot at a time, in the order that they ran, since each may be large. A
// snapshot's warmth covers about `warmup` instructions.
pub fn each_snapshot<E>(
  program: Program,
  recorded: Profile,
  found: Phases,
  warmup: Size,
  visit: fn(Snapshot) fails E,
) fails E {
  run = Run {
    id: run_id(program, recorded, found, warmup),
    instructions: recorded.instructions,
    phase_count: found.slices.size,
  }

  // One slice's warm-up may begin before the slice ahead of it, so the scout stops where each
  // warm-up begins, and a copy goes on from there.
  var scout = Machine.new(program), fast = Runner.new(program)
  numbers = List.filled_by(found.slices.size, phase => phase)
  for phase in numbers.sorted_by(phase => found.slices[phase].interval) {
    slice = found.slices[phase]
    interval = recorded.intervals[slice.interval]
    warm_from = interval.start - warmup
    recorded.checkpoints.skip_toward(edit scout, warm_from)
    _ = fast.run_until(edit scout, warm_from) catch fault { ran_before(fault) }

    var running = copy scout
    warm = warmth.record(program, edit running, interval.start) catch fault { ran_before(fault) }
    label = Label {
      run,
      phase,
      interval: slice.interval,
      instructions: interval.instructions,
      weight: slice.weight,
    }

    plain = image.visit(program, edit running, interval.instructions) catch fault {
      ran_before(fault)
    }

    if plain.fingerprint != interval.fingerprint { panic("the two passes ran differently") }
    visit(Snapshot {
      label,
      path: plain.path,
      program: copy program,
      start: plain.start,
      warmth: warm,
    })
  }
}

fn ran_before(fault: Fault) -> never {
  panic("a fault that the first pass didn't have: {fault.kind}")
}

fn run_id(program: Program, recorded: Profile, found: Phases, warmup: Size) -> u64 {
  var facts = "{program.code}".into_bytes()
  facts.put_le_i64(program.memory_words)
  facts.put_le_i64(warmup)
  for slice in found.slices {
    interval = recorded.intervals[slice.interval]
    for number in [interval.start, interval.instructions, slice.weight] { facts.put_le_i64(number) }
  }

  xxh.xxh64(facts)
}
