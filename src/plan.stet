// Plans how to run many passes of a loop at once, in a batch.
//
// Each value gets a column, with an item for each pass, and each stage fills a whole column. That
// only works if whatever one pass hands to the next, apart from memory, follows a simple rule.
import ./code { Register, register_count }
import ./graph { Graph, Node, Operation, Value, always }
import ./trace { Trace }

// The most passes in a batch. A register's column has one more item, for after the last pass, and
// may be filled in whole rows.
pub const max_passes = 256
pub const row_size = 8
const column_size = max_passes + row_size

// Where a column begins. A stage only reads columns that come before its own.
pub type Column = u32

// One of the operations that take a register from one pass to the next.
pub data Link { operation: Operation, operand: Column }

// A load or a store, whose `word` is the column that it fills or saves.
pub data Access {
  a: Column,
  b: Column,
  mask: Column?,
  stride: Int?,  // How far its address moves in each pass, if that's fixed.
  word: Column,
  is_store: Bool,
  order: Value,  // It's higher for one that comes later in a pass.
}

pub type Work =
  | linear(Register, factor: Column, step: Column)  // Both are the same in every pass.
  | follow(Register, offset: Column)                // It loads its next value, at a fixed offset.
  | carry(Register, Link, Link?)
  | delay(Register, Column)  // The register holds what the last pass computed.
  | compute(Operation, a: Column, b: Column, c: Column)
  | access(Access)  // A store is only checked, until it's known how many passes can run.
  // A test that has to come out so.
  | guard(Operation, a: Column, b: Column, c: Column, holds: Bool)

pub data Stage { to: Column, work: Work }

pub data Plan {
  cell_count: Size = 0,
  constants: List<(Column, Int)> = [],
  fixed: List<(Column, Register)> = [],  // The registers that it reads and never changes.
  stages: List<Stage> = [],
  accesses: List<Access> = [],  // In the order of a pass.
  tallies: List<(Column, Size)> = [],
  results: List<(Column, Register)> = [],
}

type Planner {
  graph: Graph,
  registers: [Value; register_count],
  has_stores: Bool,
  plan: Plan = Plan {},
  columns: Map<Value, Column> = Map(),
  begun: Set<Value> = Set(),
  inputs: List<u16> = [],  // For each value, a bit for each register that it depends on.
}

// Returns none if the passes can't be run side by side.
pub fn of(pass: Trace, memory_words: Size) -> Plan? {
  nodes = pass.graph.nodes
  has_stores = nodes.any(node => node.operation == :store)
  var planner = Planner { graph: pass.graph, registers: pass.registers, has_stores }

  // The guards come first, since they can make the batch shorter.
  for node in nodes {
    if node.operation != :guard { continue }
    opposite = pass.graph.negated(node.a)
    check = nodes[opposite else node.a]
    (a, b, c) = try planner.operands(check)
    _ = planner.add(:guard(check.operation, a, b, c, holds: opposite is none))
  }

  for value, node in nodes {
    if not pass.graph.has_effect(node, memory_words) { continue }
    column = try planner.column(Value(value))
    if node.operation is :equal | :less { planner.plan.tallies.push((column, node.number)) }
  }

  for register, value in pass.registers {
    if value == register { continue }
    column = try planner.column(value)
    planner.plan.results.push((column, Register(u8(register))))
  }

  planner.plan.accesses.sort_by(access => access.order)
  planner.plan
}

fn Planner.new_column(edit self) -> Column {
  @plan.cell_count += column_size
  Column(@plan.cell_count - column_size)
}

fn Planner.add(edit self, work: Work) -> Column {
  to = @new_column()
  @plan.stages.push(Stage { to, work })
  to
}

// Returns a value's column, after adding the stages that fill it. It's none if they need each
// other.
fn Planner.column(edit self, value: Value) -> Column? {
  node = @graph.nodes[value]

  // A register's next value comes with its own, since that's the same column one item later.
  if @registers.find(value) is some(register)
      and value != register
      and not @begun.has(Value(register))
      and @depends_on(value, register)
      and node.operation != :input
      and @links(value, register) is not none {
    _ = try @column(Value(register))
  }

  if @columns.get(value) is some(column) { return column }
  if @begun.has(value) { return none }
  @begun.add(value)
  column = match node.operation {
    :constant => {
      to = @new_column()
      @plan.constants.push((to, node.number))
      to
    }
    :input => try @input(Register(u8(node.number)))
    :load | :store => try @access(value)
    else => {
      (a, b, c) = try @operands(node)
      @add(:compute(node.operation, a, b, c))
    }
  }

  @columns[value] = column
  column
}

fn Planner.operands(edit self, node: Node) -> (Column, Column, Column)? {
  (try @column(node.a), try @column(node.b), try @column(node.c))
}

fn Planner.access(edit self, value: Value) -> Column? {
  node = @graph.nodes[value]
  (a, b, stored) = (try @column(node.a), try @column(node.b), try @column(node.d))
  mask: Column? = if node.c == always { none } else { some(try @column(node.c)) }
  stride = if mask is none { @stride(Node { ..node, operation: :add }) } else { none }
  is_store = node.operation == :store
  word = if is_store { stored } else { Column(@plan.cell_count) }
  access = Access { a, b, mask, stride, word, is_store, order: value }
  @plan.accesses.push(access)
  @add(:access(access))
}

// Plans the column of what a register holds as each pass begins.
fn Planner.input(edit self, register: Register) -> Column? {
  next = @registers[register]
  if next == register {
    to = @new_column()
    @plan.fixed.push((to, register))
    return to
  }

  if not @depends_on(next, register) { return @add(:delay(register, try @column(next))) }

  links = try @links(next, register)
  is_fixed = links.all(((_, operand)) => @stride(@graph.nodes[operand]) == 0)
  var planned = List<Link>()
  for (operation, operand) in links {
    planned.push(Link { operation, operand: try @column(operand) })
  }

  work: Work = match planned {
    [Link { operation: :add, operand }] if is_fixed => :linear(register, try @constant(1), operand)
    [Link { operation: :mul, operand }, Link { operation: :add, operand: step }] if is_fixed =>
      :linear(register, operand, step)
    [Link { operation: :load, operand }] if is_fixed => :follow(register, operand)
    [only] => :carry(register, only, none)
    [first, second] => :carry(register, first, second)
    else => return none
  }

  to = @add(work)
  if not @columns.has(next) { @columns[next] = to + 1 }
  to
}

fn Planner.constant(edit self, number: Int) -> Column? { @column(@graph.constant(number)) }

// Returns how a value is made from a register, as a series of operations whose other operands don't
// depend on that register.
fn Planner.links(edit self, value: Value, register: Size) -> List<(Operation, Value)>? {
  if value == register { return [] }
  node = @graph.nodes[value]
  if node.operation == :select { return @chosen_links(node, register) }

  is_load = node.operation == :load and node.c == always and not @has_stores
  if not (is_load or node.operation.commutes or node.operation is :sub | :shl | :shr) {
    return none
  }

  is_swapped = @depends_on(node.b, register)
  if is_swapped and not (is_load or node.operation.commutes) { return none }
  (inner, operand) = if is_swapped { (node.b, node.a) } else { (node.a, node.b) }
  if @depends_on(operand, register) { return none }
  try @links(inner, register) + [(node.operation, operand)]
}

// An operation that only one side of a choice has is always done, with an operand that changes
// nothing on the other side.
fn Planner.chosen_links(edit self, choice: Node, register: Size) -> List<(Operation, Value)>? {
  if @depends_on(choice.a, register) { return none }
  (yes, no) = (try @links(choice.b, register), try @links(choice.c, register))
  shared = yes.common_prefix(no).size
  var links = copy yes[..shared]
  for is_yes in [true, false] {
    for (operation, operand) in if is_yes { yes[shared..] } else { no[shared..] } {
      if operation == :load { return none }
      idle = @graph.constant(graph.identity(operation))
      (b, c) = if is_yes { (operand, idle) } else { (idle, operand) }
      links.push((operation, @graph.select(choice.a, b, c)))
    }
  }

  if links.size <= 2 { links } else { none }
}

fn Planner.depends_on(edit self, value: Value, register: Size) -> Bool {
  for node in @graph.nodes[@inputs.size..] {
    var bits: u16 = if node.operation == :input { u16(1) << node.number } else { 0 }
    if node.operation is not :input | :constant {
      for operand in node.operands() { bits |= @inputs[operand] }
    }

    @inputs.push(bits)
  }

  (@inputs[value] >> register) & 1 == 1
}

// How much a node's value grows in each pass, if that's plainly always the same.
fn Planner.stride(self, node: Node) -> Int? {
  if node.operation != :add { return @own_stride(node) }
  (a, b) = (@graph.nodes[node.a], @graph.nodes[node.b])
  (longer, other) = if a.operation == :add { (a, b) } else { (b, a) }
  (try @stride(longer)) +% (try @own_stride(other))
}

fn Planner.own_stride(self, node: Node) -> Int? {
  if node.operation == :constant { return 0 }
  if node.operation != :input { return none }
  next = @graph.nodes[@registers[node.number]]
  if next == node { return 0 }
  if next.operation == :add and next.a == node.number { @graph.number_in(next.b) } else { none }
}
