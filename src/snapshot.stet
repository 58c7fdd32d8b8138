// A snapshot has all that's needed to replay and time one slice, without the rest of the run.
//
// Its file is a magic line, a CRC-64 of the rest, and then a Snapshot in Stet's binary format.
import bytes { Bytes }
import crc
import ./code { Program }
import ./image { Image }
import ./machine { Step }
import ./trail { Trail }
import ./warmth { Warmth }

const magic = "slicepick snapshot\n"

pub type Positive = Size where it > 0

// What the snapshots of one run have in common.
pub data Run {
  id: u64,  // A hash of the program and of how the run was sliced.
  instructions: Positive,
  phase_count: Positive,
}

// Which part of its run a snapshot replays, and what it stands for.
pub data Label { run: Run, phase: Size, interval: Size, instructions: Positive, weight: Positive }

pub data Snapshot {
  label: Label,
  path: u64,  // The path that the interval took.
  program: Program,
  start: Image,
  warmth: Warmth,
} where start.pc < program.code.size, start.memory_words == program.memory_words

pub Snapshot is Bytes { is_saved = true }

pub table Flaw   | message: Str {
  not_a_snapshot | "it isn't a snapshot"
  damaged        | "the snapshot is damaged"
  unreadable     | "the snapshot isn't in a form that this version can read"
  diverged       | "the snapshot doesn't replay the instructions that were recorded"
}

pub fn Snapshot.encode(self) -> List<u8> {
  body = bytes.encode(self)
  concat([magic, crc.crc64(0, body).le_bytes(), body])
}

pub fn decode(file: [u8]) -> Snapshot fails Flaw {
  rest = file.strip_prefix(magic) else fail :not_a_snapshot
  checksum = rest.le64(0) else fail :damaged
  if crc.crc64(0, rest[8..]) != checksum { fail :damaged }
  bytes.try_decode<Snapshot>(rest[8..]) else fail :unreadable
}

pub proof fn reads_back(saved: Snapshot) { claim decode(saved.encode()) == saved }

// Passes on each of the slice's instructions as it runs, and then fails if they weren't the ones
// that were recorded.
pub inline fn Snapshot.replay<E>(self, visit: fn(Step) fails E) fails Flaw | E {
  var running = @start.machine(), trail = Trail.new()
  places = @start.places()
  for _ in 0..@label.instructions {
    if running.is_halted { fail Flaw.diverged }
    running.step_then(
      @program,
      address => places.find(address),
      step => {
        trail.follow(step)
        visit(step)
      },
    ) catch machine.Fault(_) {
      fail Flaw.diverged
    }
  }

  if trail.path != @path or not trail.is_between_blocks { fail Flaw.diverged }
}
