// Runs a program quickly, and counts its blocks.
//
// It begins a block at a time, and compiles a trace from each block that has run often. It has to
// agree with Machine.step, and shares only the digest with it, so that each checks the other.
import ./batch { Batch }
import ./code { Program, register_count }
import ./compiler { Compiled }
import ./counts { BlockCount, Counts }
import ./engine { Entry, digest_slot }
import ./machine { Fault, Machine }
import ./model { State }
import ./plan { Plan }
import ./trace { Share, Survey }

// Compiling a block takes about as long as running it this many times.
const default_patience = 48

// If the busy code is too large to keep compiled, this is enough to make compiling it again cheap.
const max_wariness = 64

// A stretch can end inside a trace, and the next then runs the rest of it block by block. Such a
// run counts for this much less, or in time every block would have a trace of its own.
const resumed_discount = 64

// Traces are settled at least this often, which is when busy loops are noticed.
const settling_period = 1 << 20

// Starting a batch takes about as long as a trace takes for this many instructions. A loop goes
// back to its trace once it has lost its credit, which it earns by the instructions that it runs.
const batch_cost = 300
const full_credit = 100 * batch_cost

// An entry with this size has no trace that the engine can run, since it's a loop in batches.
const in_batches = engine.no_trace - 1

// What's known about the block that begins at some pc.
type Block { heat: u32 = 0, is_in_trace: Bool = false }

// How a trace's tallies, which are in slots, give the runs of its blocks.
type Ledger {
  shares: List<Share>,
  first_tally: Size,
  tally_count: Size,
  next_trial: Int = 0,  // How often it has to have run before it's tried as a loop.
}

type Loop {
  planned: Plan,
  shares: List<Share>,
  tallies: List<Int>,
  size: Size,
  credit: Int = full_credit,
  trace_size: u32,  // What its entry had before.
}

// Between calls, nothing has any runs. A fault ends the run, so neither the runner nor the machine
// may be used after one.
pub type Runner {
  survey: Survey,
  patience: Size,
  wariness: Size = 1,  // Patience is multiplied by this, which grows when the slots run out.
  full_size: Size,
  counts: Counts,
  blocks: List<Block>,
  compiled: Compiled = Compiled {},
  entries: List<Entry>,
  ledgers: Map<Size, Ledger> = Map(),
  loops: Map<Size, Loop> = Map(),
  batch: Batch = Batch.new(),
  entered: List<u32> = [],  // The traces whose runs haven't been added to their blocks'.
}

// `stretch` is about how many instructions it'll be asked for at a time. A trace has to be much
// shorter, since it only runs if all of it fits.
pub fn Runner.new(
  program: Program,
  stretch: Size = settling_period,
  patience: Size = default_patience,
) -> Runner {
  count = program.code.size
  Runner {
    survey: Survey.of(program),
    patience,
    full_size: min(stretch / 16, trace.max_full_size),
    counts: Counts.new(count),
    blocks: List.filled(count, Block {}),
    entries: List.filled(count, Entry {}),
  }
}

// Runs whole blocks until the machine has executed at least `goal` instructions in all, or halts.
// Returns the blocks in order of `pc`, so that the same counts give the same list.
pub fn Runner.run_until(edit self, edit running: Machine, goal: Int) -> List<BlockCount>
    fails Fault {
  claim if succeeds {
    counts.is_tidy(result, @block_sizes()) and @block_sizes() == (old self).block_sizes()
  }

  @compiled.slots[..register_count].copy_from(running.registers)
  @compiled.slots[digest_slot] = Int.wrap(running.digest)
  while running.executed < goal and not running.is_halted {
    budget = min(goal - running.executed, settling_period)
    @spend(edit running, budget)
    @settle(edit running, budget)
  }

  running.registers.copy_from(@compiled.slots[..register_count])
  running.digest = u64.wrap(@compiled.slots[digest_slot])
  @counts.take_all(@survey.sizes)
}

pub spec fn Runner.block_sizes(self) -> [u32] { @survey.sizes }

// Has the next stretch's counts include these.
pub fn Runner.carry_over(edit self, blocks: [BlockCount]) {
  for block in blocks { @counts.add(block.pc, block.runs) }
}

// Runs some blocks, within a budget. A trace is charged as if it skipped nothing, so there may turn
// out to be more left once the traces have been settled.
fn Runner.spend(edit self, edit running: Machine, budget: Int) fails Fault {
  var left = budget, has_left_trace = false
  while left > 0 and not running.is_halted {
    pc = running.pc
    if @entries[pc].size <= left {
      (running.pc, left) = engine.run(
        @compiled.pairs,
        edit @entries,
        edit @entered,
        edit @compiled.slots,
        edit running.memory,
        pc,
        left,
      )
      if @entries[running.pc].size < in_batches { return }
      has_left_trace = true
      continue
    }

    if @entries[pc].size == in_batches { left -= @run_loop(edit running, left) }

    before = running.executed
    is_hot = @run_blocks(edit running, left, replace(edit has_left_trace, false))
    left -= running.executed - before
    if is_hot {
      @settle(edit running, budget)
      @compile(running.pc)
      return
    }
  }
}

// Runs a block at a time, until there's a faster way or the budget is spent. Returns true if it has
// stopped because it's time to compile the next block.
fn Runner.run_blocks(edit self, edit running: Machine, budget: Int, has_left_trace: Bool) -> Bool
    fails Fault {
  (sizes, entries) = (@survey.sizes[..], @entries[..])
  edit memory = running.memory[..]
  edit slots = @compiled.slots[..=digest_slot]
  hot = @patience * @wariness * resumed_discount
  var pc = running.pc, left = budget, is_resumed = not has_left_trace, is_hot = false
  loop {
    if entries[pc].size == engine.no_trace {
      edit block = @blocks[pc]
      block.heat += if block.is_in_trace and is_resumed { 1 } else { resumed_discount }
      if block.heat > hot {
        (block.heat, is_hot) = (0, @survey.can_enter(pc))
        if is_hot { break }
      }
    }

    @counts.add(pc, 1)
    @survey.total_runs[pc] += 1
    left -= sizes[pc]
    pc = run_block(@survey.program, pc, edit slots, edit memory) else {
      (pc, running.is_halted) = (pc + sizes[pc] - 1, true)
      break
    }

    if left <= 0 or entries[pc].size <= left or entries[pc].size == in_batches { break }
    is_resumed = true
  }

  (running.pc, running.executed) = (pc, running.executed + budget - left)
  is_hot
}

fn Runner.compile(edit self, pc: Size) {
  var built = trace.build(@survey, pc, @full_size)
  if not @compiled.has_room(built) {
    for head, _ in @ledgers { @entries[head] = Entry {} }
    @ledgers.clear()
    @loops.clear()
    @compiled.clear()
    @wariness = min(8 * @wariness, max_wariness)
    @blocks.fill(Block {})
  }

  for share in built.shares { @blocks[share.block] = Block { is_in_trace: true } }
  @entries[pc] = Entry { first_pair: u32(@compiled.pairs.size), size: u32(built.size) }
  (shares, tally_count) = (built.shares.take(), built.tally_count)
  first_tally = @compiled.add(@survey.program, built)
  @ledgers[pc] = Ledger { shares, first_tally, tally_count }
}

// Adds the traces' runs to their blocks', and to the machine's count.
fn Runner.settle(edit self, edit running: Machine, budget: Int) {
  while @entered.pop() is some(head) {
    runs = replace(edit @entries[head].runs, 0)
    ledger = @ledgers[head]
    edit tallies = @compiled.slots[ledger.first_tally..][..ledger.tally_count]
    tallies[0] = runs
    running.executed += share_out(ledger.shares, edit tallies, edit @counts, edit @survey)

    is_busy = runs > 4 * @patience and 16 * runs * @entries[head].size >= budget
    if is_busy and @survey.total_runs[head] >= ledger.next_trial { @try_batches(head) }
  }
}

// Counts the blocks that some tallies stand for, and clears those. Returns how many instructions
// ran.
fn share_out(
  shares: [Share],
  edit tallies: [Int],
  edit counted: Counts,
  edit survey: Survey,
) -> Int {
  var instructions = 0
  for Share { block, term } in shares {
    runs = term.sign * tallies[term.tally]
    instructions += runs * survey.sizes[block]
    counted.add(block, runs)
    survey.total_runs[block] += runs
  }

  tallies.fill(0)
  instructions
}

fn Runner.try_batches(edit self, head: Size) {
  @ledgers[head].next_trial = 4 * @survey.total_runs[head]
  pass = trace.build_loop(@survey, head) else return
  planned = plan.of(pass, @survey.program.memory_words) else return
  @loops[head] = Loop {
    planned,
    shares: pass.shares,
    tallies: List.filled(pass.tally_count, 0),
    size: pass.size,
    trace_size: replace(edit @entries[head].size, in_batches),
  }
}

// Runs passes of the loop that the machine is at, and returns how many instructions they had. Some
// of the budget is always left.
fn Runner.run_loop(edit self, edit running: Machine, budget: Int) -> Int {
  edit looped = @loops[running.pc]
  most = (budget - 1) / looped.size
  passes =
    @batch.run(looped.planned, edit @compiled.slots, edit running.memory, edit looped.tallies, most)
  instructions = share_out(looped.shares, edit looped.tallies, edit @counts, edit @survey)
  running.executed += instructions

  looped.credit = min(looped.credit + passes * looped.size - batch_cost, full_credit)
  if looped.credit < 0 {
    @entries[running.pc].size = looped.trace_size
    @loops.swap_remove(running.pc)
  }

  instructions
}

spec fn state_in(pc: Size, slots: [Int], memory: [Int]) -> State {
  State { pc, registers: registers_in(slots), memory, is_halted: false }
}

spec fn registers_in(slots: [Int]) -> [Int; register_count] {
  opaque

  claim every at, value in result { value == (slots.get(at) else 0) }

  var registers = [0; register_count]
  for at in 0..register_count { registers[at] = slots.get(at) else 0 }
  registers
}

// Runs one block, and returns where the next begins, or none if it halts. The slots are the
// engine's, which begin with the registers and the digest.
inline fn run_block(program: Program, start: Size, edit slots: [Int], edit memory: [Int]) -> Size?
    fails Fault {
  require slots.size > digest_slot
  spec origin = state_in(start, old slots, old memory)
  spec size = model.block_size(program, start)

  // It does just what the block's instructions do one at a time, and only faults if they do.
  claim if succeeds {
    end = state_in(result else start + size - 1, slots, memory)
    model.after(program, origin, size) == State { ..end, is_halted: result is none }
  }

  claim if fails {
    any done in 0..size { model.step_after(program, origin, done) is none }
  }

  code = program.code[..]
  var pc = start
  loop {
    invariant start <= pc and model.block_size(program, pc) == size - (pc - start)
    invariant model.after(program, origin, pc - start) == state_in(pc, slots, memory)

    instruction = code[pc]
    a = slots[instruction.first]
    x = slots[instruction.second] +% instruction.constant
    pc += 1
    match instruction.op {
      :add => slots[instruction.data] = a +% x
      :sub => slots[instruction.data] = a -% x
      :mul => slots[instruction.data] = a *% x
      :div => {
        if x == 0 { fail Fault { pc: pc - 1, kind: :division_by_zero } }
        slots[instruction.data] = if x == -1 { 0 -% a } else { a / x }
      }
      :rem => {
        if x == 0 { fail Fault { pc: pc - 1, kind: :division_by_zero } }
        slots[instruction.data] = if x == -1 { 0 } else { a % x }
      }
      :bit_and => slots[instruction.data] = a & x
      :bit_or => slots[instruction.data] = a | x
      :bit_xor => slots[instruction.data] = a ^ x
      :shl => slots[instruction.data] = a <<% (x & 63)
      :shr => slots[instruction.data] = Int.wrap(u64.wrap(a) >> (x & 63))
      :load => {
        at = a +% x
        if not (0 <= at < memory.size) { fail Fault { pc: pc - 1, kind: :bad_address(at) } }
        slots[instruction.data] = memory[at]
      }
      :store => {
        at = a +% x
        if not (0 <= at < memory.size) { fail Fault { pc: pc - 1, kind: :bad_address(at) } }
        engine.store(at, slots[instruction.data], edit slots, edit memory)
      }
      :beq => return if a == x { instruction.target } else { pc }
      :bne => return if a != x { instruction.target } else { pc }
      :blt => return if a < x { instruction.target } else { pc }
      :bge => return if a >= x { instruction.target } else { pc }
      :jump => return instruction.target
      :call => {
        slots[instruction.data] = pc
        return instruction.target
      }
      :jr => {
        if not (0 <= a < code.size) { fail Fault { pc: pc - 1, kind: :bad_jump(a) } }
        return a
      }
      :halt => return none
    }
  }
}
