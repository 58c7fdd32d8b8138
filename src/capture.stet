// The second pass, which goes back to the start of each slice and takes its snapshot.
import cores
import parallel
import xxh
import ./checkpoints { Checkpoint }
import ./code { Program }
import ./image
import ./machine { Fault, Machine }
import ./phases { Phases }
import ./profile { Interval, Profile }
import ./runner { Runner }
import ./snapshot { Label, Run, Snapshot }
import ./warmth

// Work pauses for snapshots to be passed on once they have about this many bytes.
const max_held_bytes = 1 << 25

// A slice to take, and where its warm-up begins.
data Wanted { label: Label, interval: Interval, warm_from: Int }

// Takes the slices that come after one checkpoint, in order.
type Scout { wanted: Deque<Wanted>, progress: Progress }

type Progress = waiting(Checkpoint) | begun(Machine, Runner)

type Job = scout(Scout) | prepare(Snapshot)

type Done<R> = taken(Snapshot, Scout?) | prepared(R, bytes: Size)

type Agenda<R> {
  scouts: List<Scout>,  // The next is last.
  taken: List<Snapshot> = [],
  prepared: List<R> = [],
  held_bytes: Size = 0,
}

// Prepares each snapshot on some core, and passes on the results in no fixed order. A snapshot's
// warmth covers about `warmup` instructions. This uses up the checkpoints.
pub fn each_snapshot<R: Owned, E>(
  program: Program,
  edit recorded: Profile,
  found: Phases,
  warmup: Size,
  prepare: pure fn(Snapshot) -> R,
  visit: fn(R) fails E,
) fails E {
  wanted = wanted_slices(program, recorded, found, warmup)
  var agenda = Agenda<R> { scouts: scouts_for(wanted, recorded.checkpoints.take_all()) }
  at_once = cores.count()
  while not (agenda.scouts.is_empty() and agenda.taken.is_empty()) {
    agenda = parallel.work_through(
      agenda,
      at_once,
      next: (edit left) => left.next_job(at_once),
      run: (take job) => match take job {
        :scout(scout) => take_next<R>(scout, program, recorded.runner)
        :prepare(taken) => Done.prepared(
          prepare(taken),
          8 * taken.start.words.size + 4 * taken.warmth.lines.size + 16 * program.code.size,
        )
      },
      finish: (edit left, take done) => left.add(done),
    )

    for prepared in agenda.prepared.take() { visit(prepared) }
    agenda.held_bytes = 0
  }
}

// Scouts come first, since their work can't be shared out, unless snapshots are piling up.
fn Agenda.next_job(edit self, at_once: Int) -> Job? {
  if @held_bytes >= max_held_bytes { return none }
  if @taken.size < at_once and @scouts.pop() is some(scout) { return :scout(scout) }
  :prepare(try @taken.pop())
}

fn Agenda.add(edit self, take done: Done<R>) {
  match take done {
    :taken(taken, rest) => {
      @taken.push(taken)
      if take rest is some(scout) { @scouts.push(scout) }
    }
    :prepared(prepared, bytes) => {
      @prepared.push(prepared)
      @held_bytes += bytes
    }
  }
}

// Returns them in the order that they ran.
fn wanted_slices(program: Program, recorded: Profile, found: Phases, warmup: Size) -> List<Wanted> {
  run = Run {
    id: run_id(program, recorded, found, warmup),
    instructions: recorded.instructions,
    phase_count: found.slices.size,
  }

  wanted = List.filled_by(found.slices.size, phase => {
    slice = found.slices[phase]
    interval = recorded.intervals[slice.interval]
    label = Label {
      run,
      phase,
      interval: slice.interval,
      instructions: interval.instructions,
      weight: slice.weight,
    }

    Wanted { label, interval, warm_from: max(interval.start - warmup, 0) }
  })

  wanted.sorted_by(each => each.interval.start)
}

// Gives each slice to the last checkpoint before its warm-up. The longest job is last in the list.
fn scouts_for(wanted: [Wanted], take kept: List<Checkpoint>) -> List<Scout> {
  var scouts = List<(Int, Scout)>(), end = wanted.size
  while kept.pop() is some(checkpoint) {
    first = wanted.partition_point(each => each.warm_from < checkpoint.executed)
    if first == end { continue }
    length = wanted[end - 1].interval.start - checkpoint.executed
    var own = Deque<Wanted>()
    for each in wanted[first..end] { own.push_back(each) }
    scouts.push((length, Scout { wanted: own, progress: :waiting(checkpoint) }))
    end = first
  }

  scouts.sort_by(((length, _)) => length)
  var sorted = List<Scout>()
  for (_, scout) in take scouts { sorted.push(scout) }
  sorted
}

// `warmed` is the first pass's runner, whose traces needn't be compiled again.
fn take_next<R>(take scout: Scout, program: Program, warmed: Runner) -> Done<R> {
  Scout { wanted, progress } = take scout
  var rest = wanted
  var (at_start, fast) = match take progress {
    :waiting(checkpoint) => (checkpoint.machine(program.memory_words), copy warmed)
    :begun(running, runner) => (running, runner)
  }

  slice = rest.pop_front() else panic("a scout has no slice")

  // One slice's warm-up may begin before the slice ahead of it, so the scout stops where each
  // warm-up begins, and a copy goes on from there.
  _ = fast.run_until(edit at_start, slice.warm_from) catch fault { ran_before(fault) }
  var running = copy at_start
  warm = warmth.record(program, edit running, slice.interval.start) catch fault {
    ran_before(fault)
  }

  plain = image.visit(program, edit running, slice.interval.instructions) catch fault {
    ran_before(fault)
  }

  if plain.fingerprint != slice.interval.fingerprint { panic("the two passes ran differently") }

  taken = Snapshot {
    label: slice.label,
    path: plain.path,
    program: copy program,
    start: plain.start,
    warmth: warm,
  }

  :taken(
    taken,
    if rest.is_empty() { none } else { Scout { wanted: rest, progress: :begun(at_start, fast) } },
  )
}

fn ran_before(fault: Fault) -> never {
  panic("a fault that the first pass didn't have: {fault.kind}")
}

fn run_id(program: Program, recorded: Profile, found: Phases, warmup: Size) -> u64 {
  var facts = "{program.code}".into_bytes()
  facts.put_le_i64(program.memory_words)
  facts.put_le_i64(warmup)
  for slice in found.slices {
    interval = recorded.intervals[slice.interval]
    for number in [interval.start, interval.instructions, slice.weight] { facts.put_le_i64(number) }
  }

  xxh.xxh64(facts)
}
