import ./assembler
import ./trace { Survey }

fn evaluate(nodes: Graph, value: Value, input: Int) -> Int {
  node = nodes.nodes[value]
  match node.operation {
    :constant => node.number
    :input => input
    else =>
      graph.apply(node.operation, evaluate(nodes, node.a, input), evaluate(nodes, node.b, input))
  }
}

// The addresses that the trace at `head` looks out for, if r1 is 1.
fn guesses(head: Size) -> List<Int> {
  program = assembler.assemble("""
    .memory 1000
           set r4, 0
    again: mul r1, r1, 3
           add r1, r1, 1
           and r2, r1, 255
           load r3, r2, 500
           store r3, r3, 0
           bne r3, 0, again
           halt r0
    """).program
  var built = trace.build(Survey.of(program), head, 100)
  found = addresses(edit built, (_, _, _) => true)
  found.map(((a, b)) => evaluate(built.graph, a, 1) + evaluate(built.graph, b, 1))
}

test "an address from a generator is foreseen, but not one that was loaded" {
  expect guesses(0) == [513, 540, 621] and guesses(1) == [621]
}
