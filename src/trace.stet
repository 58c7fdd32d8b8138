// A trace is a stretch of code with one entry and one exit, that runs without a branch.
//
// It follows jumps, calls and the returns from those calls. At a short forward branch, which may be
// hard to guess, it runs both sides, and keeps each instruction's result only if that would have
// run.
import ./code { Instruction, Op, Program, register_count }
import ./graph { Graph, Node, Operation, Value, always }
import ./model

// A trace takes no more blocks once it has some number of instructions, up to this.
pub const max_full_size = 4096
const max_block_size = 1024

// The most instructions that one branch can skip, and that branches which overlap can span.
const max_skip = 24
const max_span = 64

// Runs whose count has more terms than this get a tally of their own. Or else each branch in a
// chain would take longer to count than the one before it.
const max_terms = 4

const max_loop_size = 64

// A loop whose count is known is unrolled, unless it usually makes more passes than this.
const max_unrolled = 32

pub data Trace {
  graph: Graph,
  registers: [Value; register_count],  // What they hold at the end.
  shares: List<Share> = [],
  tally_count: Size = 1,
  size: Size = 0,  // The most instructions that it can run.
  exit: Exit = :goto(0),
  role: Role = :other,
}

// A trace goes on to a known block, or ends with the branch or `jr` at some pc.
pub type Exit = goto(Size) | decide(Size)

// A short trace that ends by branching back is probably one pass of a loop.
pub type Role = first_pass | later_pass | other

// Tally 0 counts a trace's runs, and each other one counts how often a test held. How often a block
// ran is a sum of tallies, each added or taken away.
pub data Term { tally: u16, sign: i8 }
pub data Share { block: u32, term: Term }

// The code, and what's known of the block that begins at each pc.
pub data Survey { program: Frozen<Program>, sizes: List<u32>, total_runs: List<Int> }

pub fn Survey.of(program: Program) -> Survey {
  claim every pc in 0..program.code.size {
    result.sizes.get(pc) is some(size) and size == model.block_size(program, pc)
  }

  var sizes = List.filled(program.code.size, u32(1))
  for pc, instruction in reverse program.code {
    invariant every at, size in sizes {
      size == if at < pc { 1 } else { model.block_size(program, at) }
    }

    if not instruction.op.ends_block() { sizes[pc] = sizes[pc + 1] + 1 }
  }

  Survey { program: Frozen.of(program), sizes, total_runs: List.filled(program.code.size, 0) }
}

pub fn Survey.can_enter(self, pc: Size) -> Bool {
  @sizes[pc] <= max_block_size and @program.code[pc + @sizes[pc] - 1].op != :halt
}

fn Survey.is_long_loop(self, branch: Size) -> Bool {
  target = @program.code[branch].target
  target <= branch and @total_runs[target] / max_unrolled > @total_runs[branch + 1]
}

// Returns where the sides of the branch at `pc` meet again, if it's worth running them all. That
// isn't so if the branch is nearly always taken.
fn Survey.meeting_place(self, pc: Size, head: Size) -> Size? {
  if @total_runs[pc + 1] < @total_runs[head] / 8 { return none }

  var at = pc, end = pc + 1
  while at < end {
    instruction = @program.code[at]
    if instruction.op.form == :branch or instruction.op == :jump {
      if not (at < instruction.target <= min(at + 1 + max_skip, pc + max_span)) { return none }
      end = max(end, instruction.target)
    } else if instruction.op.ends_block() {
      return none
    } else if instruction.op is :load | :store and @program.memory_words == 0 {
      return none  // One that wouldn't have run uses address 0.
    }

    at += 1
  }

  if @can_enter(end) { end } else { none }
}

// Some of a trace's runs: those in which `mask` holds, which are as many as the sum of `terms`.
data Flow { mask: Value, terms: List<Term> }

fn every_run() -> Flow { Flow { mask: always, terms: [Term { tally: 0, sign: 1 }] } }

pub fn build(survey: Survey, head: Size, full_size: Size) -> Trace {
  var trace = Trace.new(), pc = head
  loop {
    (last, known) = trace.add_blocks(survey, pc, head, full_size)
    pc = known else return trace.ending_at(survey.program.code[last], last, head)

    // It's best to end between routines, since a loop's count is only known from its start.
    is_return = survey.program.code[last].op == :jr
    is_full = trace.size >= full_size or (is_return and trace.size >= full_size / 2)
    if pc == head or is_full or not survey.can_enter(pc) {
      return Trace { ..trace, exit: :goto(pc) }
    }
  }
}

// Returns the usual pass of a short loop through `head`, if there is one. It has a guard for each
// branch that has to go the usual way.
pub fn build_loop(survey: Survey, head: Size) -> Trace? {
  var trace = Trace.new(), pc = head
  loop {
    (last, known) = trace.add_blocks(survey, pc, head, max_loop_size)
    pc = known else try trace.guard(survey, last, head)
    if trace.size > max_loop_size or not survey.can_enter(pc) { return none }
    if pc == head { return Trace { ..trace, exit: :goto(pc) } }
  }
}

fn Trace.ending_at(take self, last: Instruction, pc: Size, head: Size) -> Trace {
  is_pass = last.op.form == :branch and last.target <= pc and @size <= 2 * max_loop_size
  role: Role = if not is_pass {
    :other
  } else if last.target == head {
    :later_pass
  } else {
    :first_pass
  }

  Trace { ..self, exit: :decide(pc), role }
}

fn Trace.new() -> Trace {
  var registers = [graph.zero; register_count]
  for register in 0..register_count { registers[register] = Value(register) }
  Trace { graph: Graph.new(), registers }
}

// Adds the block at `start`, and any that follow it by short branches. Returns the pc of the last
// instruction, and where that goes if it's known.
fn Trace.add_blocks(
  edit self,
  survey: Survey,
  start: Size,
  head: Size,
  full_size: Size,
) -> (Size, Size?) {
  code = survey.program.code
  @begin_block(start, every_run())
  var pc = start
  loop {
    last = pc + survey.sizes[pc] - 1
    for at in pc..last { @compute(code[at], at, always) }
    @size += survey.sizes[pc]

    known = @follow(survey, last)
    if known is not none or code[last].op.form != :branch or @size >= full_size {
      return (last, known)
    }

    pc = survey.meeting_place(last, head) else return (last, none)
    @run_all_sides(code, last, pc)
  }
}

// Adds a guard that the branch at `pc` goes its usual way, and returns where that is.
fn Trace.guard(edit self, survey: Survey, pc: Size, head: Size) -> Size? {
  branch = survey.program.code[pc]
  if branch.op.form != :branch { return none }

  is_usual = survey.total_runs[branch.target] > survey.total_runs[pc + 1]
  is_taken = branch.target == head or (pc + 1 != head and is_usual)
  holds = @graph.push(@check(branch, always))
  mask = if is_taken == (branch.op is :beq | :blt) {
    holds
  } else {
    @graph.compute(:bit_xor, holds, always)
  }

  _ = @graph.push(Node { operation: :guard, a: mask })
  if is_taken { branch.target } else { pc + 1 }
}

fn Trace.begin_block(edit self, pc: Size, flow: Flow) {
  for term in flow.terms { @shares.push(Share { block: u32(pc), term }) }
}

// Adds the branch at `start`, and all that comes between it and `end`.
fn Trace.run_all_sides(edit self, code: [Instruction], start: Size, end: Size) {
  // The runs that reach each instruction, from the one above it or from a branch.
  var arrivals = List.filled(end - start + 1, List<Flow>())
  arrivals[0].push(every_run())
  for pc in start..end {
    flow = @join(arrivals[pc - start]) else continue
    instruction = code[pc]
    if instruction.op.form == :compute {
      @compute(instruction, pc, flow.mask)
      arrivals[pc + 1 - start].push(flow)
      continue
    }

    var taken = copy flow
    if instruction.op != :jump {
      (if_taken, not_taken) = @fork(instruction, flow)
      @begin_block(pc + 1, not_taken)
      arrivals[pc + 1 - start].push(not_taken)
      taken = if_taken
    }

    @begin_block(instruction.target, taken)
    arrivals[instruction.target - start].push(taken)
  }

  @size += end - start - 1
}

fn Trace.join(edit self, flows: [Flow]) -> Flow? {
  var joined = copy try flows.first()
  for flow in flows[1..] {
    joined.mask = @graph.compute(:bit_or, joined.mask, flow.mask)
    joined.terms.extend(flow.terms)
  }

  if joined.terms.size <= max_terms { return joined }
  @counted(Node { operation: :equal, a: joined.mask, b: always, c: always })
}

// Adds a test with a tally of its own, and returns the runs in which it holds.
fn Trace.counted(edit self, check: Node) -> Flow {
  tally = u16(@tally_count)
  @tally_count += 1
  Flow { mask: @graph.push(Node { ..check, number: tally }), terms: [Term { tally, sign: 1 }] }
}

// Returns the test that holds if a `beq` or a `blt` is taken, or if the other branches aren't.
fn Trace.check(edit self, branch: Instruction, mask: Value) -> Node {
  (a, b) = @operands(branch, mask)
  if branch.op is :beq | :bne { @graph.equality(a, b) } else { Node { operation: :less, a, b } }
}

// Splits a flow into the runs that take a branch, and those that don't.
fn Trace.fork(edit self, branch: Instruction, flow: Flow) -> (Flow, Flow) {
  var check = @check(branch, flow.mask)
  if flow.mask != always {
    check = Node { operation: :equal, a: flow.mask, b: always, c: @graph.push(check) }
  }

  holds = @counted(check)
  rest = Flow {
    mask: @graph.compute(:bit_xor, holds.mask, flow.mask),
    terms: flow.terms + [Term { ..holds.terms[0], sign: -1 }],
  }

  if branch.op is :beq | :blt { (holds, rest) } else { (rest, holds) }
}

fn Trace.operands(edit self, instruction: Instruction, mask: Value) -> (Value, Value) {
  x = if instruction.second == 0 {
    @graph.constant(instruction.constant)
  } else {
    @graph.given(mask, @registers[instruction.second])
  }

  (@graph.given(mask, @registers[instruction.first]), x)
}

// Adds an instruction that runs only if `mask` holds.
fn Trace.compute(edit self, instruction: Instruction, pc: Size, mask: Value) {
  (a, b) = @operands(instruction, mask)
  (operation, data) = (operation_of(instruction.op), @registers[instruction.data])
  value = match operation {
    :store => {
      _ = @graph.push(Node { operation, a, b, c: mask, d: @graph.given(mask, data), number: pc })
      return
    }
    :load => @graph.push(Node { operation, a, b, c: mask, number: pc })
    :div | :rem => {
      divisor = if (@graph.number_in(b) else 0) != 0 { b } else { @graph.select(mask, b, always) }
      @graph.push(Node { operation, a, b: divisor, number: pc })
    }
    else => @graph.compute(operation, a, b)
  }

  @registers[instruction.data] = @graph.select(mask, value, data)
}

table operation_of(op: Op) -> Operation {
  :add     => :add
  :sub     => :sub
  :mul     => :mul
  :div     => :div
  :rem     => :rem
  :bit_and => :bit_and
  :bit_or  => :bit_or
  :bit_xor => :bit_xor
  :shl     => :shl
  :shr     => :shr
  :load    => :load
  :store   => :store
  else     => panic("it ends a block")
}

// Returns where the instruction that ends a block goes, if that's known.
fn Trace.follow(edit self, survey: Survey, pc: Size) -> Size? {
  instruction = survey.program.code[pc]
  match instruction.op {
    :jump => instruction.target
    :call => {
      @registers[instruction.data] = @graph.constant(pc + 1)
      instruction.target
    }
    :jr => {
      target = try @graph.number_in(@registers[instruction.first])
      if 0 <= target < survey.sizes.size { target } else { none }
    }
    else => {
      if survey.is_long_loop(pc) { return none }
      (first, second) = @operands(instruction, always)
      (a, x) = (try @graph.number_in(first), try @graph.number_in(second))
      is_taken = match instruction.op {
        :beq => a == x
        :bne => a != x
        :blt => a < x
        else => a >= x
      }

      if is_taken { instruction.target } else { pc + 1 }
    }
  }
}
