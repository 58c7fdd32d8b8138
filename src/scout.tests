import ./assembler
import ./checkpoints { Checkpoints }
import ./digest
import ./helpers { expect_panic, only_label }
import ./profile

// Each pass has six instructions. It takes turns at two blocks, and the word at 0 says which is
// first. It stores a word that it never loads.
const turns = """
  .memory 3
  top:  load r1, r0, 0
        beq r1, 0, zero
        store r0, r0, 0
        set r1, 7
        store r1, r0, 1
        jump top
  zero: set r1, 1
        store r1, r0, 0
        set r1, 7
        jump top
  """

// Takes the snapshot of two passes, from a checkpoint at their start which may have gone wrong.
fn take_after(change: fn(edit Machine), source: Str = turns) -> Snapshot {
  program = assembler.assemble(turns).program
  interval = profile.record(program, 12, 240).intervals[10]
  var running = Machine.new(program), kept = Checkpoints.new(3)
  for _ in 0..interval.start { _ = running.step(program) }
  change(edit running)
  kept.offer(running)

  label = only_label(interval: 10, instructions: 12, weight: 240)
  wanted = Wanted { label, interval, warm_from: interval.start }
  second = assembler.assemble(source).program
  var going = Scout.new(second, [wanted], kept.take_all()[1])
  var fast = Runner.new(second)
  going.take_next(second, edit fast)
}

fn set_word(edit running: Machine, address: Size, word: Int) {
  running.memory[address] = word
  running.digest = digest.of(running.memory)
}

test "a slice that both passes agree on is taken" {
  expect take_after((edit _running) => {}).start.executed == 120
}

const differed = "the two passes ran differently"

test "the same blocks in another order are noticed, though the registers end the same" {
  expect_panic(differed, () => {
    _ = take_after((edit running) => set_word(edit running, 0, 1))
  })
}

test "a wrong word is noticed, though the slice never uses it" {
  expect_panic(differed, () => {
    _ = take_after((edit running) => set_word(edit running, 2, 1))
  })

  expect_panic("the memory doesn't match its digest", () => {
    _ = take_after((edit running) => { running.memory[2] = 1 })
  })
}

test "a wrong store is noticed, though nothing loads it" {
  source = turns.replace("store r1, r0, 1", each("store r1, r0, 2", "store r0, r0, 1"))
  expect_panic(differed, () => {
    _ = take_after((edit _running) => {}, source)
  })
}
