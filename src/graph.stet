// What a stretch of code computes, as a list of nodes that each have one value.
//
// Nodes are simplified as they're added, so constants are folded and nothing is computed twice.
import ./code { register_count }

// The position of a node, which comes after its operands.
pub type Value = u32

pub table Operation | commutes: Bool {
  input             | false  // The register `number`, as it was at the start.
  constant          | false
  add               | true
  sub               | false
  mul               | true
  bit_and           | true
  bit_or            | true
  bit_xor           | true
  shl               | false
  shr               | false
  div               | false
  rem               | false
  load              | false  // The word at a + b.
  store             | false  // Writes c at a + b.
}

// A node that can fault has its instruction's pc as its `number`.
pub data Node { operation: Operation, a: Value = 0, b: Value = 0, c: Value = 0, number: Int = 0 }

pub fn Node.operands(self) -> [Value; 3] { [@a, @b, @c] }

// The first nodes are the registers' inputs, and r0's is a constant.
pub const zero: Value = 0

pub type Graph {
  pub readonly nodes: List<Node> = [],
  highest: List<u64> = [],  // The most that each value can be, when it's read without a sign.
  known: Map<Node, Value> = Map(),
}

pub fn Graph.new() -> Graph {
  var graph = Graph {}
  _ = graph.constant(0)
  for number in 1..register_count { _ = graph.push(Node { operation: :input, number }) }
  graph
}

// Adds a node as it is, even if there's another like it.
pub fn Graph.push(edit self, node: Node) -> Value {
  @highest.push(@highest_of(node))
  @nodes.push(node)
  Value(@nodes.size - 1)
}

fn Graph.find_or_push(edit self, node: Node) -> Value {
  if @known.get(node) is some(value) { return value }
  value = @push(node)
  @known[node] = value
  value
}

pub fn Graph.constant(edit self, number: Int) -> Value {
  @find_or_push(Node { operation: :constant, number })
}

pub fn Graph.number_in(self, value: Value) -> Int? {
  if @nodes[value].operation == :constant { @nodes[value].number } else { none }
}

// Adds arithmetic that can't fault.
pub fn Graph.compute(edit self, operation: Operation, a: Value, b: Value) -> Value {
  if operation.commutes and @number_in(a) is not none and @number_in(b) is none {
    return @compute(operation, b, a)
  }

  if @number_in(b) is some(right) {
    if @number_in(a) is some(left) { return @constant(apply(operation, left, right)) }
    if right == identity(operation) { return a }
    if right == 0 and operation is :mul | :bit_and { return zero }
    if operation == :sub { return @compute(:add, a, @constant(0 -% right)) }

    // The operations that commute also associate.
    inner = @nodes[a]
    if operation.commutes and inner.operation == operation and @number_in(inner.b) is some(first) {
      return @compute(operation, inner.a, @constant(apply(operation, first, right)))
    }
  }

  if a == b and operation is :sub | :bit_xor { return zero }
  if a == b and operation is :bit_and | :bit_or { return a }
  @find_or_push(Node { operation, a, b })
}

// The right operand that leaves the left one as it is.
pub table identity(operation: Operation) -> Int {
  :mul     => 1
  :bit_and => -1
  else     => 0
}

// Computes an operation that doesn't use memory. A divisor can't be 0.
pub inline fn apply(operation: Operation, a: Int, b: Int) -> Int {
  match operation {
    :add => a +% b
    :sub => a -% b
    :mul => a *% b
    :bit_and => a & b
    :bit_or => a | b
    :bit_xor => a ^ b
    :shl => a <<% (b & 63)
    :shr => Int.wrap(u64.wrap(a) >> (b & 63))
    :div => if b == -1 { 0 -% a } else { a / b }
    :rem => if b == -1 { 0 } else { a % b }
    else => panic("{operation} isn't arithmetic")
  }
}

fn Graph.highest_of(self, node: Node) -> u64 {
  match node.operation {
    :constant => u64.wrap(node.number)
    :add => @highest[node.a].saturating_add(@highest[node.b])
    :bit_and => min(@highest[node.a], @highest[node.b])
    :shr => @highest[node.a] >> ((@number_in(node.b) else 0) & 63)
    else => u64.max_value()
  }
}

// Whether a node has to run even if nothing needs its value, since it may fault or write memory.
pub fn Graph.has_effect(self, node: Node, memory_words: Size) -> Bool {
  match node.operation {
    :div | :rem => (@number_in(node.b) else 0) == 0
    :load => @highest[node.a].saturating_add(@highest[node.b]) >= u64(memory_words)
    :store => true
    else => false
  }
}

// Returns how often each value is used by the roots, and by what they need.
pub fn Graph.count_uses(self, roots: [Value]) -> List<Int> {
  var counts = List.filled(@nodes.size, 0)
  for root in roots { counts[root] += 1 }
  for value, node in reverse @nodes {
    if counts[value] == 0 { continue }
    for operand in node.operands() { counts[operand] += 1 }
  }

  counts
}
