fn machine_at(executed: Int) -> Machine { Machine { memory: [executed], executed } }

test "they stay few and evenly spread, however long the run" {
  (step, count) = (each(10, 100_000), each(1000, 5000))
  var checkpoints = Checkpoints.new(1)
  for i in 1..=count {
    checkpoints.offer(machine_at(i * step))
    expect checkpoints.kept.size <= max_count
  }

  for i in 0..=count by 7 {
    var running = machine_at(0)
    checkpoints.skip_toward(edit running, i * step)
    expect running == machine_at(running.executed)
    expect 0 <= i * step - running.executed <= count * step / 16
  }
}

test "a machine that's already further on stays where it is" {
  var checkpoints = Checkpoints.new(1), running = machine_at(150)
  checkpoints.offer(machine_at(100))
  checkpoints.skip_toward(edit running, 200)
  expect running == machine_at(150)
}

test "none are kept of a very large memory" {
  var checkpoints = Checkpoints.new(1 << 26)
  checkpoints.offer(machine_at(1 << 40))
  expect checkpoints.kept.is_empty()
}
