// Turns traces into the engine's micro-ops.
import ./code { Instruction, Program, register_count }
import ./engine { Kind, Pair, Slot, MicroOp, slot_count }
import ./graph { Graph, Node, Value }
import ./schedule { Task }
import ./trace { Trace }

// The slots begin with the registers, the digest and the passing values, which all traces share.
// Constants and tallies fill them from the other end.
const first_passing = engine.digest_slot + 1

// This is 32 MB.
const max_pairs = 1 << 20

pub data Compiled {
  pairs: List<Pair> = [],
  slots: Box<engine.Slots> = Box.of([0; slot_count]),
  constants: Map<Int, Slot> = Map(),
  passing_end: Size = first_passing,
  kept_start: Size = slot_count,
}

// Each node may need a slot at each end. The rest are for looking ahead, and for ending the trace.
pub fn Compiled.has_room(self, built: Trace) -> Bool {
  @pairs.size < max_pairs and @kept_start - @passing_end >= 2 * built.graph.nodes.size + 2048
}

// Forgets every trace, and keeps the registers and the digest.
pub fn Compiled.clear(edit self) {
  @pairs.clear()
  @constants.clear()
  (@passing_end, @kept_start) = (first_passing, slot_count)
}

fn Compiled.constant(edit self, number: Int) -> Slot {
  if number == 0 { return 0 }
  if @constants.get(number) is some(slot) { return slot }
  @kept_start -= 1
  slot = Slot(@kept_start)
  @slots[slot] = number
  @constants[number] = slot
  slot
}

// Returns the slot where the trace's tallies begin.
pub fn Compiled.add(edit self, program: Program, take built: Trace) -> Size {
  @kept_start -= built.tally_count
  first_tally = @kept_start
  @slots[first_tally..][..built.tally_count].fill(0)

  // An input that ends up in another register is copied, as its own may be overwritten first.
  for register, edit value in built.registers {
    if 0 < value < register_count and value != register {
      value = built.graph.push(Node { operation: :add, a: value })
    }
  }

  tasks = schedule.of(edit built, program.memory_words)
  homes = @place(built, tasks)
  var micro_ops = List<(Kind, MicroOp)>()
  for task in tasks {
    values = task.operands
    (a, b, c, fourth) = (homes[values[0]], homes[values[1]], homes[values[2]], homes[values[3]])
    to: Slot = match task.kind {
      :store | :store_if => fourth
      else => homes[task.result]
    }

    d = match task.kind {
      :equal | :less => Slot(first_tally + task.number)
      :locate => fourth
      else => @constant(task.number)
    }

    micro_ops.push((task.kind, MicroOp { to, a, b, c, d }))
  }

  for register, value in built.registers {
    if homes[value] != register {
      micro_ops.push((:add, MicroOp { to: Slot(register), a: homes[value] }))
    }
  }

  if micro_ops.size % 2 == 0 { micro_ops.push((:nothing, MicroOp {})) }
  (kind, last, [next, taken]) = @ending(program, built.exit)
  micro_ops.push((kind, last))
  for two in micro_ops.chunks(2) {
    kinds = engine.kinds(two[0].0, two[1].0)
    @pairs.push(Pair { kinds, first: two[0].1, second: two[1].1, next, taken: i32(taken) })
  }

  if @passing_end > @kept_start { panic("the slots ran out") }
  first_tally
}

// Returns each value's slot. A register's last value goes straight into it, unless its input is
// needed later. Other values use a slot again once they can, so that few are in the cache.
fn Compiled.place(edit self, built: Trace, tasks: [Task]) -> List<Slot> {
  count = built.graph.nodes.size
  var homes = List.filled(count, Slot(0)), last_read = List.filled(count, 0)
  for register in 0..register_count { homes[register] = Slot(register) }
  for at, task in tasks {
    for value in task.operands {
      last_read[value] = at
      @place_if_constant(built.graph, value, edit homes)
    }
  }

  for value in built.registers {
    last_read[value] = tasks.size
    @place_if_constant(built.graph, value, edit homes)
  }

  var free = List<Slot>(), end: Size = first_passing
  for at, task in tasks {
    for value in task.operands {
      if last_read[value] != at or not (first_passing <= homes[value] < end) { continue }
      free.push(homes[value])
      last_read[value] = -1
    }

    if task.kind is :prefetch | :store | :store_if { continue }
    homes[task.result] = if last_read[task.result] == tasks.size
        and built.registers.find(task.result) is some(register)
        and last_read[register] <= at {
      Slot(register)
    } else {
      free.pop() else Slot(replace(edit end, end + 1))
    }
  }

  @passing_end = max(@passing_end, end)
  homes
}

fn Compiled.place_if_constant(edit self, nodes: Graph, value: Value, edit homes: [Slot]) {
  if nodes.number_in(value) is some(number) { homes[value] = @constant(number) }
}

// Returns the micro-op that ends a trace, and its targets.
fn Compiled.ending(edit self, program: Program, exit: trace.Exit) -> (Kind, MicroOp, [u32; 2]) {
  pc = match exit {
    :goto(target) => return (:jump, MicroOp {}, [u32(target), 0])
    :decide(at) => at
  }

  Instruction { op, first, second, constant, target, .. } = program.code[pc]
  b: Slot = if second == 0 { @constant(constant) } else { second }
  (micro_op, next) = (MicroOp { a: first, b }, u32(pc + 1))
  match op {
    :beq => (:beq, micro_op, [next, target])
    :bne => (:beq, micro_op, [target, next])
    :blt => (:blt, micro_op, [next, target])
    :bge => (:blt, micro_op, [target, next])
    else => (:jr, MicroOp { a: first, d: @constant(pc) }, [0, 0])
  }
}
