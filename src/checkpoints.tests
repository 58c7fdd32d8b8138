fn machine_at(executed: Int) -> Machine { Machine { memory: [executed], executed } }

test "checkpoints stay few and evenly spread, however long the run" {
  (step, count) = (each(10, 100_000), each(1000, 5000))
  var checkpoints = Checkpoints.new(1)
  for i in 1..=count {
    checkpoints.offer(machine_at(i * step))
    expect checkpoints.kept.size <= 1 + max_count
  }

  for i in 0..=count by 7 {
    latest =
      checkpoints.kept.last_where(kept => kept.executed <= i * step) else panic("there's none")
    expect latest.machine(1) == machine_at(latest.executed)
    expect i * step - latest.executed <= count * step / 16
  }
}

test "each checkpoint gives its machine back" (rounds: List<List<(u16, Int)>>) {
  var running = Machine { pc: 3, memory: List.filled(20_000, 0) }, offered = [copy running].list()
  var checkpoints = Checkpoints.new(20_000)
  offered[0].pc = 0
  for stores in rounds.first_items(10) {
    for (at, word) in stores { running.memory[at % 20_000] = word }
    (running.executed, running.registers[2]) = (running.executed + checkpoints.gap, stores.size)
    running.digest += 1
    checkpoints.offer(running)
    offered.push(running)
  }

  expect checkpoints.take_all().map(kept => kept.machine(20_000)) == offered
}

test "a memory that hardly changes is only copied once" {
  var running = Machine { memory: List.filled(20_000, 1) }, checkpoints = Checkpoints.new(20_000)
  for round in 0..5 {
    (running.executed, running.memory[19_999]) = (running.executed + checkpoints.gap, round)
    checkpoints.offer(running)
  }

  expect checkpoints.kept.size == 6 and checkpoints.total_words() == 20_000 + 4 * page_words
}

test "no checkpoint is kept of a memory that's too large to copy" {
  var checkpoints = Checkpoints { gap: 1, max_total_words: 999 }
  checkpoints.offer(Machine { memory: List.filled(1000, 1), executed: 1 << 40 })
  expect checkpoints.total_words() == 0 and checkpoints.kept.size == 1
}
