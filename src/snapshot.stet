// A snapshot has all that's needed to replay and time one slice, without the rest of the run.
//
// Its file is a magic line, a CRC-64 of the rest, and then a Snapshot in Stet's binary format.
//
// There have been four formats. `pick` saves the last, and all four have to open.
//
// | Format | Memory             | Run.sampling | Branches of the warm-up       |
// |--------|--------------------|--------------|-------------------------------|
// | 1      | All of it          | None         | A list of the last 16,384     |
// | 2      | Only what's used   | None         | A list of the last 16,384     |
// | 3      | Only what's used   | Saved        | A list of the last 16,384     |
// | 4      | Only what's used   | Saved        | What they all taught the core |
//
// No file has this number in it, since each part is upgraded by itself as it's read.
// - The whole memory is a WholeImage (image.stet), which becomes an Image that keeps every word.
// - A run with no sampling has one slice for each phase, in group 0. It gives no margin, and no
//   warning about --warmup.
// - A list of branches is in a ListedWarmth (warmth.stet), and is taught to a fresh predictor.
//
// scenarios/formats.tests has a file in each format.
import bytes { Bytes }
import crc
import ./code { Program }
import ./image { Image }
import ./machine { Step }
import ./model { State, state_of }
import ./trail { Trail }
import ./warmth { Warmth }

pub const magic = "slicepick snapshot\n"

// Formats 3 and 4 label a run alike, but warm it up differently. So format 4 hashes this into each
// run's id, which keeps their snapshots from forming one set. Changing it would change every file.
pub const format_4_salt = "all branches "

pub type Positive = Size where it > 0

// What the snapshots of one run have in common.
pub data Run {
  id: u64,  // A hash of the program and of how the run was sliced.
  instructions: Positive,
  phase_count: Positive,
  sampling: Sampling? = none,  // It's none in formats 1 and 2.
} where sampling is not some(given) or given.interval_counts.size == phase_count

pub data Sampling {
  per_phase: Int where it > 0,      // How many slices were asked for.
  interval_counts: List<Positive>,  // How many intervals each phase has.
  warmup: Size,                     // How many instructions before each slice warm the core.
}

// A row of the table of slices.
pub data Row { phase: Size, group: Size }

pub const first_row = Row { phase: 0, group: 0 }

// Returns the next row of the run's table, or none after the last.
pub fn Run.row_after(self, row: Row) -> Row? {
  require row.phase < @phase_count

  groups = if @sampling is some(given) {
    min(given.per_phase, given.interval_counts[row.phase])
  } else {
    1
  }

  if row.group + 1 < groups { return Row { phase: row.phase, group: row.group + 1 } }
  if row.phase + 1 < @phase_count { Row { phase: row.phase + 1, group: 0 } } else { none }
}

// Which part of its run a snapshot replays, and what it stands for.
pub data Label {
  run: Run,
  phase: Size,
  group: Size = 0,
  interval: Size,
  instructions: Positive,
  weight: Positive,
}

pub fn Label.row(self) -> Row { Row { phase: @phase, group: @group } }

pub data Snapshot {
  label: Label,
  path: u64,  // The path that the interval took.
  program: Program,
  start: Image,
  warmth: Warmth,
} where start.pc < program.code.size, start.memory_words == program.memory_words

pub Snapshot is Bytes { is_saved = true }

pub table Flaw   | message: Str {
  not_a_snapshot | "it isn't a snapshot"
  damaged        | "the snapshot is damaged"
  unreadable     | "the snapshot isn't in a form that this version can read"
  diverged       | "the snapshot doesn't replay the instructions that were recorded"
}

pub fn Snapshot.encode(self) -> List<u8> {
  body = bytes.encode(self)
  concat([magic, crc.crc64(0, body).le_bytes(), body])
}

pub fn decode(file: [u8]) -> Snapshot fails Flaw {
  rest = file.strip_prefix(magic) else fail :not_a_snapshot
  checksum = rest.le64(0) else fail :damaged
  if crc.crc64(0, rest[8..]) != checksum { fail :damaged }
  bytes.try_decode<Snapshot>(rest[8..]) else fail :unreadable
}

pub proof fn reads_back(saved: Snapshot) { claim decode(saved.encode()) == saved }

// Whether it was taken of the instructions that its program runs from `origin`.
pub spec fn Snapshot.is_of(self, origin: State) -> Bool {
  followed = trail.after(@program, origin, @label.instructions)
  @start.is_of(origin)
    and image.covers(@start.is_kept, @program, origin, @label.instructions)
    and followed.path == @path
    and followed.is_between_blocks
}

// Passes on each of the slice's instructions as it runs, and then fails if they weren't the ones
// that were recorded.
pub inline fn Snapshot.replay<E>(self, visit: fn(Step) fails E) fails Flaw | E {
  // It passes on just the steps that the whole machine would take, in order, with their addresses
  // and the words that they find there.
  claim before pass_on(step) {
    every origin: State {
      if @is_of(origin) {
        model.step_after(@program, origin, pass_on.calls.size) == step
      }
    }
  }

  claim if succeeds { pass_on.calls.size == @label.instructions }

  // A snapshot that's right is never refused.
  claim every origin: State {
    if @is_of(origin) { never fails Flaw }
  }

  var running = @start.machine(), followed = Trail.new()
  finder = @start.word_finder()
  for done in 0..@label.instructions {
    invariant pass_on.calls.size == done
    invariant every origin: State {
      if @is_of(origin) {
        @start.is_in_step(@program, origin, done, state_of(running))
          and followed == trail.after(@program, origin, done)
      }
    }

    spec part = state_of(running)
    spec expected = @start.next_step(@program, part)
    prove every origin: State {
      if @is_of(origin) {
        expected is some(step)
          and model.step_after(@program, origin, done) == step
          and @start.is_in_step(@program, origin, done + 1, @start.applied(part, step))
      }
    } by {
      image.stays_in_step(@start, @program, origin, done, part)
    }

    if running.is_halted { fail Flaw.diverged }
    running.step_then(
      @program,
      address => finder.find(address),
      step => {
        followed.follow(step)
        pass_on(step, visit)
      },
    ) catch machine.Fault(_) {
      fail Flaw.diverged
    }

    prove expected is some(step) and state_of(running) == @start.applied(part, step)
  }

  if followed.path != @path or not followed.is_between_blocks { fail Flaw.diverged }
}

// A claim can't name a closure's calls, but it can name this.
inline fn pass_on<E>(step: Step, visit: fn(Step) fails E) fails E { visit(step) }
