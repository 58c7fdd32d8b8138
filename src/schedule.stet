// Chooses the micro-ops that a trace needs, and their order.
import ./engine { Kind }
import ./graph { Graph, Node, Operation, Value, always }
import ./lookahead
import ./trace { Trace }

// Words are fetched this many accesses before they're needed, if their addresses are known by then.
const fetch_distance = 48

// It isn't worth fetching a word fewer micro-ops ahead than this, or from a range that fits in a
// cache.
const least_lead = 8
const cached_words = 1 << 16

// A micro-op whose operands are still values.
pub data Task { kind: Kind, result: Value, operands: [Value; 4], number: Int = 0 }

pub fn of(edit built: Trace, memory_words: Size) -> List<Task> {
  if memory_words <= cached_words { return tasks_of(built, [], memory_words) }
  ahead = lookahead.addresses(edit built, is_scattered)
  with_prefetches(built.graph, tasks_of(built, ahead, memory_words), ahead)
}

fn is_scattered(nodes: Graph, a: Value, b: Value) -> Bool { nodes.spread(a, b) > cached_words }

fn prefetch(a: Value, b: Value) -> Task {
  Task { kind: :prefetch, result: graph.zero, operands: [a, b, 0, 0] }
}

// Lists the work that's needed, in order, including that for the addresses in `ahead`.
fn tasks_of(built: Trace, ahead: [(Value, Value)], memory_words: Size) -> List<Task> {
  nodes = built.graph.nodes
  var roots = built.registers.list()
  for (a, b) in ahead { roots.extend([a, b]) }
  for value, node in nodes {
    if built.graph.has_effect(node, memory_words) { roots.push(Value(value)) }
  }

  var use_counts = built.graph.count_uses(roots), tasks = List<Task>()
  for value, node in reverse nodes {
    if use_counts[value] == 0 or node.operation is :input | :constant { continue }
    inner = nodes[node.a]
    if use_counts[node.a] == 1 and fused(inner.operation, node.operation) is some(kind) {
      use_counts[node.a] = 0
      tasks.push(Task { kind, result: Value(value), operands: [inner.a, inner.b, node.b, 0] })
    } else {
      tasks.push(Task {
        kind: kind_of(node),
        result: Value(value),
        operands: node.operands(),
        number: node.number,
      })
    }
  }

  tasks.reverse()
  tasks
}

table fused(inner: Operation, outer: Operation) -> Kind? {
  :mul | :add     => :mul_add
  :shr | :bit_and => :field
  _    | _        => none
}

fn kind_of(node: Node) -> Kind {
  if node.operation == :store and node.c != always { return :store_if }
  Kind.from_name(node.operation.name) else panic("{node.operation} takes no micro-op")
}

// A processor looks only a few dozen micro-ops ahead, so it would wait for scattered words nearly
// one at a time. This moves the work for each address earlier, and fetches its word from there.
fn with_prefetches(nodes: Graph, tasks: [Task], ahead: [(Value, Value)]) -> List<Task> {
  // A value can be computed once this many tasks have run, since only arithmetic can be moved.
  var ready = List.filled(nodes.nodes.size, 0)
  var accesses = List<Int>()
  var fetches = List<(Int, Task)>()
  for at, task in tasks {
    [a, b, c, _] = task.operands
    ready[task.result] = if task.kind is :load | :div | :rem {
      at + 1
    } else {
      max(max(ready[a], ready[b]), ready[c])
    }

    if task.kind is not :load | :store | :store_if { continue }
    when = max(max(ready[a], ready[b]), accesses.get(accesses.size - fetch_distance) else 0)
    accesses.push(at)
    if at - when >= least_lead and is_scattered(nodes, a, b) {
      fetches.push((when, prefetch(a, b)))
    }
  }

  for (a, b) in ahead { fetches.push((0, prefetch(a, b))) }

  var waiting = List<Task?>.filled(nodes.nodes.size, none), ordered = List<Task>(), next = 0
  for task in tasks { waiting[task.result] = task }

  fetches.sort_by_int(fetch => fetch.0)
  for at, task in tasks {
    while fetches.get(next) is some((when, fetch)) and when == at {
      push_after_operands(
        as_locate(fetch, nodes, edit waiting) else fetch,
        edit waiting,
        edit ordered,
      )
      next += 1
    }

    if waiting[task.result].take() is not none { ordered.push(task) }
  }

  ordered
}

// Joins a fetch with the task that makes its address, if that picks out some bits and is still to
// come.
fn as_locate(fetch: Task, nodes: Graph, edit waiting: [Task?]) -> Task? {
  [offset, base, _, _] = fetch.operands
  if nodes.number_in(base) is none { return none }
  [a, b, c, _] = try waiting[offset]?.operands
  operands = match waiting[offset]?.kind {
    some(:field) => [a, b, c, base]
    some(:shr) => [a, b, always, base]
    some(:bit_and) => [a, graph.zero, b, base]
    else => return none
  }

  waiting[offset] = none
  Task { kind: :locate, result: offset, operands }
}

fn push_after_operands(task: Task, edit waiting: [Task?], edit ordered: List<Task>) {
  for value in task.operands {
    if waiting[value].take() is some(earlier) {
      push_after_operands(earlier, edit waiting, edit ordered)
    }
  }

  ordered.push(task)
}
