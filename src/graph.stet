// What a stretch of code computes, as a list of nodes that each have one value.
//
// Nodes are simplified as they're added, so constants are folded and little is computed twice.
import ./code { register_count }

// The position of a node, which comes after its operands.
pub type Value = u32

pub table Operation | commutes: Bool {
  input             | false  // The register `number`, as it was at the start.
  constant          | false
  add               | true
  sub               | false
  mul               | true
  bit_and           | true
  bit_or            | true
  bit_xor           | true
  shl               | false
  shr               | false
  div               | false
  rem               | false
  equal             | false  // The mask of a & c == b.
  less              | false  // The mask of a < b.
  select            | false  // b if the mask a holds, and otherwise c.
  guard             | false  // A loop's pass is only right if the mask a holds.
  load              | false  // The word at a + b, if the mask c holds.
  store             | false  // Writes d at a + b, if the mask c holds.
}

// A mask is -1 if it holds, and otherwise 0. The `number` of a node that can fault is its
// instruction's pc, and that of a test is the tally that counts it, if any.
pub data Node {
  operation: Operation,
  a: Value = 0,
  b: Value = 0,
  c: Value = 0,
  d: Value = 0,
  number: Int = 0,
}

pub fn Node.operands(self) -> [Value; 4] { [@a, @b, @c, @d] }

// The first nodes are the registers' inputs, and r0's is a constant.
pub const zero: Value = 0
pub const always: Value = register_count

const recent_bits = 10

pub type Graph {
  pub readonly nodes: List<Node> = [],
  highest: List<u64> = [],  // The most that each value can be, when it's read without a sign.
  // By a hash, with no room for a clash.
  recent: List<Value> = List.filled(1 << recent_bits, zero),
}
  claim @highest.size == @nodes.size
  // No value is ever above its bound.
  claim every values: List<Int> {
    if are_right(@nodes, values) {
      every value, most in @highest { u64.wrap(at(values, value)) <= most }
    }
  }

// Whether these could be the nodes' values in one run. Inputs, loads, divisions and tests may have
// any.
pub spec fn Graph.allows(self, values: [Int]) -> Bool { are_right(@nodes, values) }

spec fn are_right(nodes: [Node], values: [Int]) -> Bool {
  at(values, zero) == 0
    and at(values, always) == -1
    and every value, node in nodes { is_right(node, at(values, value), values) }
}

spec fn at(values: [Int], value: Int) -> Int { values.get(value) else 0 }

spec fn is_right(node: Node, own: Int, values: [Int]) -> Bool {
  (a, b, c) = (at(values, node.a), at(values, node.b), at(values, node.c))
  match node.operation {
    :constant => own == node.number
    :select => (a == -1 and own == b) or (a == 0 and own == c)
    else => if is_arithmetic(node.operation) { own == computed(node.operation, a, b) } else { true }
  }
}

spec fn computed(operation: Operation, a: Int, b: Int) -> Int {
  match operation {
    :add => a +% b
    :sub => a -% b
    :mul => a *% b
    :bit_and => a & b
    :bit_or => a | b
    :bit_xor => a ^ b
    :shl => a <<% (b & 63)
    :shr => Int.wrap(u64.wrap(a) >> (b & 63))
    else => 0
  }
}

spec fn is_arithmetic(operation: Operation) -> Bool {
  operation.commutes or operation is :sub | :shl | :shr
}

pub fn Graph.new() -> Graph {
  var graph = Graph {}
  _ = graph.push(Node { operation: :constant })
  for number in 1..register_count { _ = graph.push(Node { operation: :input, number }) }
  _ = graph.push(Node { operation: :constant, number: -1 })
  graph
}

// Adds a node as it is, even if there's another like it.
pub fn Graph.push(edit self, node: Node) -> Value {
  claim @nodes == old @nodes + [node] and result == old @nodes.size

  @highest.push(@highest_of(node))
  @nodes.push(node)
  Value(@nodes.size - 1)
}

fn Graph.find_or_push(edit self, node: Node) -> Value {
  claim (old @nodes).is_prefix_of(@nodes) and @nodes.get(result) == node

  fields =
    u64.wrap(node.number) ^ (u64(node.a) << 8) ^ (u64(node.b) << 32) ^ u64(Int(node.operation))
  place = (fields *% 0x9e37_79b9_7f4a_7c15) >> (64 - recent_bits)
  if @nodes[@recent[place]] != node { @recent[place] = @push(node) }
  @recent[place]
}

pub fn Graph.constant(edit self, number: Int) -> Value {
  claim every values: List<Int> {
    if @allows(values) { (old self).allows(values) and at(values, result) == number }
  }

  if number == 0 { return zero }
  if number == -1 { return always }
  @find_or_push(Node { operation: :constant, number })
}

pub fn Graph.number_in(self, value: Value) -> Int? {
  if @nodes[value].operation == :constant { @nodes[value].number } else { none }
}

// Adds arithmetic that can't fault.
pub fn Graph.compute(edit self, operation: Operation, a: Value, b: Value) -> Value {
  // However it's simplified, the result has the same value.
  claim every values: List<Int> {
    if is_arithmetic(operation) and @allows(values) {
      (old self).allows(values)
        and at(values, result) == computed(operation, at(values, a), at(values, b))
    }
  }

  if operation.commutes and @number_in(a) is not none and @number_in(b) is none {
    return @compute(operation, b, a)
  }

  if @number_in(b) is some(right) {
    if @number_in(a) is some(left) { return @constant(apply(operation, left, right)) }
    if right == identity(operation) { return a }
    if right == 0 and operation is :mul | :bit_and { return zero }
    if operation == :sub { return @compute(:add, a, @constant(0 -% right)) }

    // The operations that commute also associate.
    inner = @nodes[a]
    if operation.commutes and inner.operation == operation and @number_in(inner.b) is some(first) {
      prove every x: Int {
        computed(operation, computed(operation, x, first), right)
          == computed(operation, x, computed(operation, first, right))
      } by {
        associates(operation, x, first, right)
      }

      return @compute(operation, inner.a, @constant(apply(operation, first, right)))
    }
  }

  if a == b and operation is :sub | :bit_xor { return zero }
  if a == b and operation is :bit_and | :bit_or { return a }
  @find_or_push(Node { operation, a, b })
}

// Returns a test of whether a == b, which takes over any shift and mask that pick bits out of a.
pub fn Graph.equality(edit self, a: Value, b: Value) -> Node {
  claim every values: List<Int> {
    if @allows(values) {
      ((at(values, result.a) & at(values, result.c)) == at(values, result.b))
        == (at(values, a) == at(values, b))
    }
  }

  masked = @nodes[a]
  if masked.operation != :bit_and { return Node { operation: :equal, a, b, c: always } }

  shifted = @nodes[masked.a]
  if shifted.operation == :shr
      and @number_in(shifted.b) is some(count)
      and @number_in(masked.b) is some(bits)
      and @number_in(b) is some(wanted)
      and apply(:shr, apply(:shl, wanted, count), count) == wanted {
    prove every values: List<Int> {
      if @allows(values) {
        (at(values, a) == at(values, b))
          == ((at(values, shifted.a) & shl(bits, count)) == shl(wanted, count))
      }
    } by {
      prove at(values, masked.a) == shr(at(values, shifted.a), count)
      shift_moves_across(at(values, shifted.a), bits, wanted, count)
    }

    moved = @constant(apply(:shl, wanted, count))
    return Node {
      operation: :equal,
      a: shifted.a,
      b: moved,
      c: @constant(apply(:shl, bits, count)),
    }
  }

  Node { operation: :equal, a: masked.a, b, c: masked.b }
}

// Returns the mask that this one is the opposite of, if it's written that way.
pub fn Graph.negated(self, mask: Value) -> Value? {
  claim every values: List<Int> {
    if @allows(values) and result is some(opposite) {
      at(values, opposite) == -1 - at(values, mask)
    }
  }

  node = @nodes[mask]
  if node.operation == :bit_xor and node.b == always { node.a } else { none }
}

pub fn Graph.select(edit self, mask: Value, yes: Value, no: Value) -> Value {
  claim every values: List<Int> {
    if @allows(values) and at(values, mask) is 0 | -1 {
      (old self).allows(values)
        and at(values, result) == at(values, if at(values, mask) == 0 { no } else { yes })
    }
  }

  if mask == always { return yes }
  if @negated(mask) is some(opposite) { return @select(opposite, no, yes) }
  (b, c) = (@side(mask, yes, holds: true), @side(mask, no, holds: false))
  if b == c { b } else { @find_or_push(Node { operation: :select, a: mask, b, c }) }
}

// What a value is whenever the mask holds.
pub fn Graph.given(self, mask: Value, value: Value) -> Value {
  claim every values: List<Int> {
    if @allows(values) and at(values, mask) == -1 { at(values, result) == at(values, value) }
  }

  opposite = @negated(mask) else return @side(mask, value, holds: true)
  @side(opposite, value, holds: false)
}

fn Graph.side(self, mask: Value, value: Value, holds: Bool) -> Value {
  claim every values: List<Int> {
    if @allows(values) and at(values, mask) == -Int(holds) {
      at(values, result) == at(values, value)
    }
  }

  node = @nodes[value]
  if node.operation != :select or node.a != mask { value } else if holds { node.b } else { node.c }
}

// The right operand that leaves the left one as it is.
pub table identity(operation: Operation) -> Int {
  :mul     => 1
  :bit_and => -1
  else     => 0
}

// Computes an operation that doesn't use memory. A divisor can't be 0.
pub inline fn apply(operation: Operation, a: Int, b: Int) -> Int {
  match operation {
    :add => a +% b
    :sub => a -% b
    :mul => a *% b
    :bit_and => a & b
    :bit_or => a | b
    :bit_xor => a ^ b
    :shl => shl(a, b)
    :shr => shr(a, b)
    :div => div(a, b)
    :rem => rem(a, b)
    else => panic("{operation} isn't arithmetic")
  }
}

pub inline fn shl(a: Int, b: Int) -> Int { a <<% (b & 63) }

pub inline fn shr(a: Int, b: Int) -> Int { Int.wrap(u64.wrap(a) >> (b & 63)) }

pub inline fn div(a: Int, b: Int) -> Int {
  if b == -1 { 0 -% a } else { a / b }
}

pub inline fn rem(a: Int, b: Int) -> Int {
  if b == -1 { 0 } else { a % b }
}

pub inline fn blend(mask: Int, yes: Int, no: Int) -> Int { no ^ ((yes ^ no) & mask) }

fn Graph.highest_of(self, node: Node) -> u64 {
  claim every values: List<Int> {
    own = at(values, @nodes.size)
    if @allows(values) and is_right(node, own, values) { u64.wrap(own) <= result }
  } by {
    stays_below(at(values, node.a), at(values, node.b), @highest.get(node.a) else 0)
  }

  match node.operation {
    :constant => u64.wrap(node.number)
    :add => @highest[node.a].saturating_add(@highest[node.b])
    :bit_and => min(@highest[node.a], @highest[node.b])
    :shr => @highest[node.a] >> ((@number_in(node.b) else 0) & 63)
    :select => max(@highest[node.b], @highest[node.c])
    else => u64.max_value()
  }
}

// About how many different values a + b can have.
pub fn Graph.spread(self, a: Value, b: Value) -> u64 {
  spreads = [a, b].map(value => if @number_in(value) is none { @highest[value] } else { 0 })
  spreads[0].saturating_add(spreads[1])
}

// Whether a node has to run even if nothing needs its value, since it may fault, write or count.
pub fn Graph.has_effect(self, node: Node, memory_words: Size) -> Bool {
  // A load or a division is only dropped if it can't fault.
  claim every values: List<Int> {
    if @allows(values) and not result {
      match node.operation {
        :load => 0 <= at(values, node.a) +% at(values, node.b) < memory_words
        :div | :rem => at(values, node.b) != 0
        else => node.operation != :store
      }
    }
  }

  match node.operation {
    :div | :rem => (@number_in(node.b) else 0) == 0
    :load => @highest[node.a].saturating_add(@highest[node.b]) >= u64(memory_words)
    :store => true
    :equal | :less => node.number != 0
    else => false
  }
}

// Returns how often each value is used by the roots, and by what they need.
pub fn Graph.count_uses(self, roots: [Value]) -> List<Int> {
  var counts = List.filled(@nodes.size, 0)
  for root in roots { counts[root] += 1 }
  for value, node in reverse @nodes {
    if counts[value] == 0 { continue }
    for operand in node.operands() { counts[operand] += 1 }
  }

  counts
}

proof fn associates(operation: Operation, a: Int, b: Int, c: Int) {
  require operation.commutes
  claim computed(operation, computed(operation, a, b), c)
    == computed(operation, a, computed(operation, b, c))

  prove (a *% b) *% c == a *% (b *% c)
  prove (a & b) & c == a & (b & c) by bits
  prove (a ^ b) ^ c == a ^ (b ^ c) by bits
}

proof fn shift_moves_across(x: Int, bits: Int, wanted: Int, count: Int) {
  require shr(shl(wanted, count), count) == wanted
  claim ((shr(x, count) & bits) == wanted) == ((x & shl(bits, count)) == shl(wanted, count))

  field = shr(x, count) & bits
  prove shl(field, count) == (x & shl(bits, count)) by bits
  prove shr(shl(field, count), count) == field by bits
}

proof fn stays_below(a: Int, b: Int, most: u64) {
  claim u64.wrap(a +% b) <= u64.wrap(a) + u64.wrap(b)
  claim u64.wrap(a & b) <= u64.wrap(a) and u64.wrap(a & b) <= u64.wrap(b) by bits
  claim u64.wrap(shr(a, b)) <= u64.wrap(a)
  claim if u64.wrap(a) <= most { u64.wrap(shr(a, b)) <= most >> (b & 63) }
}
