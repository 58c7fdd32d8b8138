// The second pass, which goes back to the start of each slice and takes its snapshot.
import cores
import parallel
import xxh
import ./checkpoints { Checkpoint }
import ./code { Program }
import ./estimate { TimedSlice }
import ./profile { Profile }
import ./runner { Runner }
import ./scout { Scout, Wanted }
import ./slicing { Slice, Slicing }
import ./snapshot { Label, Run, Snapshot }
import ./warmth { Warmth }

// Work pauses for snapshots to be passed on once they have about this many bytes.
const max_held_bytes = 1 << 25

// The slices that come after one checkpoint. A scout only takes up memory once it has begun.
type Trip = waiting(List<Wanted>, Checkpoint) | begun(Scout, Runner)

type Job = scout(Trip) | prepare(Snapshot)

type Done<R> = taken(Snapshot, Trip?) | prepared(R, bytes: Size)

type Agenda<R> {
  trips: List<Trip>,  // The next is last.
  taken: List<Snapshot> = [],
  prepared: List<R> = [],
  held_bytes: Size = 0,
}

// Prepares each snapshot on some core, and passes on the results in no fixed order. This uses up
// the checkpoints.
pub fn each_snapshot<R: Owned, E>(
  program: Program,
  edit recorded: Profile,
  chosen: Slicing,
  prepare: pure fn(Snapshot) -> R,
  visit: fn(R) fails E,
) fails E {
  wanted = wanted_slices(program, recorded, chosen)
  var agenda = Agenda<R> { trips: trips_for(wanted, recorded.checkpoints.take_all()) }
  at_once = cores.count()
  while not (agenda.trips.is_empty() and agenda.taken.is_empty()) {
    agenda = parallel.work_through(
      agenda,
      at_once,
      next: (edit left) => left.next_job(at_once),
      run: (take job) => match take job {
        :scout(trip) => take_next<R>(trip, program, recorded)
        :prepare(taken) => Done.prepared(prepare(taken), rough_bytes(taken))
      },
      finish: (edit left, take done) => left.add(done),
    )

    for prepared in agenda.prepared.take() { visit(prepared) }
    agenda.held_bytes = 0
  }
}

fn rough_bytes(taken: Snapshot) -> Size {
  Warmth { lines, learned } = taken.warmth
  8 * (taken.start.words.size + taken.start.is_kept.size + learned.targets.size)
    + 4 * (lines.size + learned.counters.size)
    + 16 * taken.program.code.size
}

// Scouts come first, since their work can't be shared out, unless snapshots are piling up.
fn Agenda.next_job(edit self, at_once: Int) -> Job? {
  if @held_bytes >= max_held_bytes { return none }
  if @taken.size < at_once and @trips.pop() is some(trip) { return :scout(trip) }
  :prepare(try @taken.pop())
}

fn Agenda.add(edit self, take done: Done<R>) {
  match take done {
    :taken(taken, rest) => {
      @taken.push(taken)
      if take rest is some(trip) { @trips.push(trip) }
    }
    :prepared(prepared, bytes) => {
      @prepared.push(prepared)
      @held_bytes += bytes
    }
  }
}

// Whether there's just one slice for each group, in order, and each has a true label. A proof can't
// follow jobs through parallel.work_through, so what comes back from the cores is checked by this.
pub fn is_full_set(slices: [TimedSlice], recorded: Profile, chosen: Slicing) -> Bool {
  claim if result {
    slices.sum(slice => slice.label.weight) == chosen.slices.sum(slice => slice.weight)
  }

  slices.size == chosen.slices.size and every at, slice in slices {
    is_true_label(slice.label, slice.start, chosen.slices[at], recorded, chosen)
  }
}

// Whether a label and a start are those of a slice of this run.
fn is_true_label(
  label: Label,
  start: Int,
  slice: Slice,
  recorded: Profile,
  chosen: Slicing,
) -> Bool {
  recorded.intervals.get(slice.interval) is some(interval)
    and (label.phase, label.group) == (slice.phase, slice.group)
    and (label.interval, label.weight) == (slice.interval, slice.weight)
    and (start, label.instructions) == (interval.start, interval.instructions)
    and (label.run.instructions, label.run.phase_count)
      == (recorded.instructions, chosen.sampling.interval_counts.size)
    and label.run.sampling == chosen.sampling
}

// Returns them in the order that they ran.
fn wanted_slices(program: Program, recorded: Profile, chosen: Slicing) -> List<Wanted> {
  // Each slice is wanted just once, with its own label and its own interval.
  claim result.size == chosen.slices.size
  claim every slice in chosen.slices {
    result.any(each => is_true_label(each.label, each.interval.start, slice, recorded, chosen))
  }

  claim every each in result {
    chosen.slices.any(
      slice => is_true_label(each.label, each.interval.start, slice, recorded, chosen)
    ) and identical(each.interval, recorded.intervals[each.label.interval])
  }

  run = Run {
    id: run_id(program, recorded, chosen),
    instructions: recorded.instructions,
    phase_count: chosen.sampling.interval_counts.size,
    sampling: chosen.sampling,
  }

  wanted = chosen.slices.map(slice => {
    interval = recorded.intervals[slice.interval]
    label = Label {
      run,
      phase: slice.phase,
      group: slice.group,
      interval: slice.interval,
      instructions: interval.instructions,
      weight: slice.weight,
    }

    Wanted { label, interval, warm_from: max(interval.start - chosen.sampling.warmup, 0) }
  })

  wanted.sorted_by(each => each.interval.start)
}

// Gives each slice to the last checkpoint before its warm-up that's worth a trip. The longest trip
// is last in the list.
fn trips_for(wanted: [Wanted], take kept: List<Checkpoint>) -> List<Trip> {
  var trips = List<Trip>(), end = wanted.size
  while kept.pop() is some(checkpoint) {
    first = wanted.partition_point(each => each.warm_from < checkpoint.executed)
    if first == end or (first > 0 and is_mostly_repeated(wanted[first - 1..end])) { continue }
    trips.push(:waiting(copy wanted[first..end], checkpoint))
    end = first
  }

  trips.sorted_by(trip => match trip {
    :waiting(own, checkpoint) => own[own.size - 1].interval.start - checkpoint.executed
    :begun(_, _) => 0
  })
}

// Whether a trip for all but the first of these would record more before that one, which another
// trip has to reach anyway, than after it.
fn is_mostly_repeated(wanted: [Wanted]) -> Bool {
  reached = wanted[0].interval.start
  reached - wanted[1].warm_from > wanted[wanted.size - 1].interval.start - reached
}

fn take_next<R>(take trip: Trip, program: Program, recorded: Profile) -> Done<R> {
  var (going, fast) = match take trip {
    :begun(begun, runner) => (begun, runner)
    :waiting(wanted, checkpoint) => (Scout.new(program, wanted, checkpoint), copy recorded.runner)
  }

  taken = going.take_next(program, edit fast) catch fault {
    panic("a fault that the first pass didn't have: {fault.kind}")
  }

  :taken(taken, if going.is_done() { none } else { :begun(going, fast) })
}

fn run_id(program: Program, recorded: Profile, chosen: Slicing) -> u64 {
  var facts = "{snapshot.format_4_salt}{program.code}".into_bytes()
  facts.put_le_i64(program.memory_words)
  facts.put_le_i64(chosen.sampling.warmup)
  for slice in chosen.slices {
    interval = recorded.intervals[slice.interval]
    for number in [interval.start, interval.instructions, slice.weight] { facts.put_le_i64(number) }
  }

  xxh.xxh64(facts)
}
