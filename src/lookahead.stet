// Works out the addresses that a loop's later passes will use, so that their words can be fetched.
//
// That's possible for those that come from counters and random number generators. They're only
// guesses, and change no result.
import ./graph { Graph, Value }
import ./trace { Trace }

// How many passes ahead to look.
const distance = 3

// Returns each address as two values to add. `is_wanted` is given the same for this pass.
pub fn addresses(
  edit built: Trace,
  is_wanted: fn(Graph, Value, Value) -> Bool,
) -> List<(Value, Value)> {
  // The pass that enters a loop has to look out for all of the first few.
  nearest = match built.role {
    :first_pass => 1
    :later_pass => distance
    :other => return []
  }

  count = built.graph.nodes.size
  var found = List<(Value, Value)>()
  for passes in nearest..=distance {
    var later = List<Value?>()
    for value in 0..count {
      node = built.graph.nodes[value]
      later.push(value_after(passes, Value(value), later, edit built))
      if node.operation is :load | :store
          and is_wanted(built.graph, node.a, node.b)
          and later[node.a] is some(a)
          and later[node.b] is some(b) {
        found.push((a, b))
      }
    }
  }

  found
}

// `later` has the answers for the values before this one.
fn value_after(passes: Int, value: Value, later: [Value?], edit built: Trace) -> Value? {
  node = built.graph.nodes[value]
  match node.operation {
    :constant => value
    :input => {
      (factor, step) = try as_linear(built.graph, built.registers[value], value)
      var times = 1, plus = 0
      for _ in 0..passes { (times, plus) = (times *% factor, plus *% factor +% step) }
      edit nodes = built.graph
      nodes.compute(:add, nodes.compute(:mul, value, nodes.constant(times)), nodes.constant(plus))
    }
    :add | :sub | :mul | :bit_and | :bit_or | :bit_xor | :shl | :shr =>
      built.graph.compute(node.operation, try later[node.a], try later[node.b])
    else => none
  }
}

// Returns the numbers by which a value is `input * factor + step`, if it has that form.
fn as_linear(nodes: Graph, value: Value, input: Value) -> (Int, Int)? {
  if value == input { return (1, 0) }
  node = nodes.nodes[value]
  if node.operation is not :add | :mul { return none }
  number = try nodes.number_in(node.b)
  (factor, step) = try as_linear(nodes, node.a, input)
  if node.operation == :add { (factor, step +% number) } else { (factor *% number, step *% number) }
}
