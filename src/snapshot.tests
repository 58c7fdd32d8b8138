import ./assembler
import ./helpers { only_label }
import ./image
import ./machine { Machine }
import ./runner { Runner }

// Takes a snapshot of a countdown from 5 in memory, after its first block.
fn countdown() -> Snapshot {
  program = assembler.assemble("""
    .memory 2
          set r1, 5
    next: store r1, r0, 1
          jump test
    test: load r1, r0, 1
          sub r1, r1, 1
          bne r1, 0, next
          halt r1
    """).program
  var running = Machine.new(program), fast = Runner.new(program)
  _ = fast.run_until(edit running, 1)
  image.Visit { start, followed, .. } = image.visit(program, edit running, 8)
  label = only_label(interval: 1, instructions: 8, weight: 27)
  Snapshot { label, path: followed.path, program, start, warmth: Warmth { lines: [0] } }
}

// Returns the snapshot's image, with another word in place of the one that it loads first.
fn with_one_word(snapshot: Snapshot, address: Int, word: Int) -> Image {
  var program = copy snapshot.program
  var running = Machine { ..snapshot.start.machine(), memory: [word, word] }
  program.code[running.pc].constant = address
  image.visit(program, edit running, 1).start
}

fn replayed(snapshot: Snapshot) -> List<Int> {
  var pcs = List<Int>()
  snapshot.replay(step => pcs.push(step.pc))
  pcs
}

test "a snapshot reads back, and replays its instructions" {
  expect decode(countdown().encode()) == countdown()
  expect replayed(countdown()) == [3, 4, 5, 1, 2, 3, 4, 5]
}

test "a replay that takes another path, or stops at another place, is refused" {
  var snapshot = countdown()
  snapshot.label.instructions = each(5, 7, 9, 100)
  expect replayed(snapshot) fails Flaw.diverged

  snapshot = countdown()
  snapshot.start = with_one_word(snapshot, 1, 1)
  expect replayed(snapshot) fails Flaw.diverged

  snapshot = countdown()
  snapshot.start = with_one_word(snapshot, 0, 5)
  expect replayed(snapshot) fails Flaw.diverged

  snapshot = countdown()
  snapshot.program.code[3].constant = 2
  expect replayed(snapshot) fails Flaw.diverged
}

test "a file that's cut short or changed anywhere is refused" {
  file = countdown().encode()
  for at in 0..file.size {
    flaw: Flaw = if at < magic.size { :not_a_snapshot } else { :damaged }
    var changed = copy file
    changed[at] ^= 1
    for bad in [copy file[..at], changed] {
      _ = decode(bad) catch found {
        expect found == flaw
        continue
      }

      panic("damage at byte {at} wasn't noticed")
    }
  }
}

test "a forged file with a good checksum can't crash a replay" (at: u16, byte: u8) {
  expect_no_crash(at, _ => byte)
}

test "a forged file with any one byte off by one can't crash a replay" {
  for at in 0..bytes.encode(countdown()).size { expect_no_crash(at, byte => byte +% 1) }
}

fn expect_no_crash(at: Int, change: fn(u8) -> u8) {
  var body = bytes.encode(countdown())
  body[at % body.size] = change(body[at % body.size])
  snapshot = decode(concat([magic, crc.crc64(0, body).le_bytes(), body])) catch flaw {
    expect flaw == :unreadable
    return
  }

  _ = replayed(snapshot) catch flaw { expect flaw == :diverged }
}
