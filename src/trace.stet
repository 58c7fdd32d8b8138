// A trace is a series of blocks that's known before it runs, since it only follows jumps, calls and
// the returns from those calls. It has one entry and one exit.
import ./code { Instruction, Op, Program, register_count }
import ./graph { Graph, Node, Operation, Value }

// A trace takes no more blocks once it has this many instructions, and no block that has more.
pub const full_size = 512

pub data Trace {
  graph: Graph,
  registers: [Value; register_count],  // What they hold at the end.
  blocks: List<u32> = [],
  size: Size = 0,  // How many instructions it has.
  exit: Exit = :goto(0),
}

// A trace goes on to a known block, or ends with the branch or `jr` at some pc.
pub type Exit = goto(Size) | decide(Size)

// `sizes` has the size of the block that begins at each pc.
pub fn can_enter(program: Program, sizes: [u32], pc: Size) -> Bool {
  sizes[pc] <= full_size and program.code[pc + sizes[pc] - 1].op != :halt
}

pub fn build(program: Program, sizes: [u32], head: Size) -> Trace {
  var trace = Trace { graph: Graph.new(), registers: [0; register_count] }, pc = head
  for register in 0..register_count { trace.registers[register] = Value(register) }
  loop {
    trace.blocks.push(u32(pc))
    trace.size += sizes[pc]
    last = pc + sizes[pc] - 1
    for at in pc..last { trace.compute(program.code[at], at) }
    pc = trace.follow(program, last) else return Trace { ..trace, exit: :decide(last) }
    if pc == head or trace.size >= full_size or not can_enter(program, sizes, pc) {
      return Trace { ..trace, exit: :goto(pc) }
    }
  }
}

fn Trace.operands(edit self, instruction: Instruction) -> (Value, Value) {
  x = if instruction.second == 0 {
    @graph.constant(instruction.constant)
  } else {
    @registers[instruction.second]
  }

  (@registers[instruction.first], x)
}

fn Trace.compute(edit self, instruction: Instruction, pc: Size) {
  (a, b) = @operands(instruction)
  operation = operation_of(instruction.op)
  edit data = @registers[instruction.data]
  match operation {
    :store => _ = @graph.push(Node { operation, a, b, c: data, number: pc })
    :load | :div | :rem => data = @graph.push(Node { operation, a, b, number: pc })
    else => data = @graph.compute(operation, a, b)
  }
}

fn operation_of(op: Op) -> Operation {
  match op {
    :add => :add
    :sub => :sub
    :mul => :mul
    :div => :div
    :rem => :rem
    :bit_and => :bit_and
    :bit_or => :bit_or
    :bit_xor => :bit_xor
    :shl => :shl
    :shr => :shr
    :load => :load
    :store => :store
    else => panic("{op.word} ends a block")
  }
}

// Returns where the instruction that ends a block goes, if that's known.
fn Trace.follow(edit self, program: Program, pc: Size) -> Size? {
  instruction = program.code[pc]
  match instruction.op {
    :jump => instruction.target
    :call => {
      @registers[instruction.data] = @graph.constant(pc + 1)
      instruction.target
    }
    :jr => {
      target = try @graph.number_in(@registers[instruction.first])
      if 0 <= target < program.code.size { target } else { none }
    }
    else => none
  }
}
