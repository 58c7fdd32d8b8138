// Runs a loop's passes side by side, by its plan.
//
// A batch changes nothing until all its columns are filled. So anything unusual just ends it before
// the pass where that happens: a branch that leaves the loop, a fault, or a word that one pass
// stores and a later one needs. The runner then does that pass in the ordinary way.
import ./code { register_count }
import ./digest
import ./engine
import ./graph { Operation, apply, blend }
import ./plan { Access, Link, Plan, Stage, max_passes, row_size }
import ./walk { Walk }

// Columns are large, so one Batch serves all of a program's loops.
pub type Batch {
  cells: List<Int> = [],
  walks: List<Walk> = List.filled(register_count, Walk.new()),
}

pub fn Batch.new() -> Batch { Batch {} }

// Runs up to `most` passes, and returns how many. Tally 0 counts them too. The slots are the
// engine's, which begin with the registers and the digest.
pub simd fn Batch.run(
  edit self,
  planned: Plan,
  edit slots: [Int],
  edit memory: [Int],
  edit tallies: [Int],
  most: Int,
) -> Int {
  @cells.grow_to(planned.cell_count, 0)
  edit cells = @cells[..]
  edit walks = @walks[..]
  for (to, number) in planned.constants { cells[to..][..max_passes].fill(number) }
  for (to, register) in planned.fixed { cells[to..][..max_passes].fill(slots[register]) }

  var done = 0
  while done < most {
    wanted = min(max_passes, most - done)
    var count = wanted
    for stage in planned.stages {
      count =
        fill(stage, cells[..stage.to], edit cells[stage.to..], count, slots, memory, edit walks)
      if count == 0 { return done }
    }

    count = independent_passes(planned.accesses, cells, count)
    if count == 0 { return done }

    for access in planned.accesses {
      if access.is_store {
        engine.add_to_digest(store(access, cells, count, edit memory), edit slots)
      }
    }

    for (column, register) in planned.results { slots[register] = cells[column + count - 1] }
    for (column, tally) in planned.tallies {
      tallies[tally] += count_held(cells[column..][..count])
    }

    tallies[0] += count
    done += count
    if count < wanted { break }
  }

  done
}

// Fills a column for `count` passes, and returns how many of them can still run.
inline fn fill(
  stage: Stage,
  cells: [Int],
  edit column: [Int],
  count: Size,
  slots: [Int],
  memory: [Int],
  edit walks: [Walk],
) -> Size {
  match stage.work {
    :linear(register, factor, step) => linear(
      slots[register],
      cells[factor],
      cells[step],
      edit column[..(count + 1).round_up(row_size)],
    )
    :follow(register, offset) => {
      column[0] = slots[register]
      links = memory.slice(cells[offset], memory.size) else return 0
      return walks[register].follow(links, column[0], edit column[1..count + 1])
    }
    :carry(register, first, second) => {
      column[0] = slots[register]
      return carry(column[0], first, second, cells, edit column[1..count + 1], memory)
    }
    :delay(register, from) => {
      column[0] = slots[register]
      column[1..count].copy_from(cells[from..][..count - 1])
    }
    :compute(operation, a, b, c) => {
      (xs, ys, zs) = (cells[a..][..count], cells[b..][..count], cells[c..][..count])
      return compute(operation, xs, ys, zs, edit column[..count])
    }
    :access(access) => return load_or_check(access, cells, edit column[..count], memory)
    :guard(operation, a, b, c, holds) => {
      (xs, ys, zs) = (cells[a..][..count], cells[b..][..count], cells[c..][..count])
      return guard(operation, xs, ys, zs, holds)
    }
  }

  count
}

// Each item is the last one times `factor`, plus `step`.
simd fn linear(first: Int, factor: Int, step: Int, edit to: [Int]) {
  if factor == 1 {
    var row = [first; row_size]
    for k in 0..row_size { row[k] = first +% k *% step }
    for at in 0..to.size by row_size {
      to[at..][..row_size].copy_from(row)
      for k in 0..row_size { row[k] = row[k] +% row_size *% step }
    }

    return
  }

  // Two moves make one of the same form, so the part that's filled can double each time.
  var filled: Size = 1, times = factor, plus = step
  to[0] = first
  while filled < to.size {
    more = min(filled, to.size - filled)
    scale(to[..filled][..more], times, plus, edit to[filled..][..more])
    (filled, times, plus) = (filled + more, times *% times, times *% plus +% plus)
  }
}

inline fn scale(from: [Int], times: Int, plus: Int, edit to: [Int]) {
  require from.size == to.size

  for k in 0..to.size { to[k] = from[k] *% times +% plus }
}

// Calls `f` with the operation as a literal, so that each gets a loop of its own.
inline fn with_arithmetic(operation: Operation, f: fn(fn(Int, Int) -> Int)) {
  match operation {
    :add => f((a, b) => a +% b)
    :sub => f((a, b) => a -% b)
    :mul => f((a, b) => a *% b)
    :bit_and => f((a, b) => a & b)
    :bit_or => f((a, b) => a | b)
    :bit_xor => f((a, b) => a ^ b)
    :shl => f((a, b) => graph.shl(a, b))
    :shr => f((a, b) => graph.shr(a, b))
    else => panic("{operation} isn't plain arithmetic")
  }
}

// Fills `to` with a register's value after each pass, and returns how many passes could run.
fn carry(
  start: Int,
  first: Link,
  second: Link?,
  cells: [Int],
  edit to: [Int],
  memory: [Int],
) -> Size {
  xs = cells[first.operand..][..to.size]
  var value = start
  if first.operation == :load or second?.operation == :load {
    for k in 0..to.size {
      value = link(first.operation, value, xs[k], memory) else return k
      if second is some(last) {
        value = link(last.operation, value, cells[last.operand + k], memory) else return k
      }

      to[k] = value
    }

    return to.size
  }

  last = second else {
    with_arithmetic(first.operation, f => {
      for k in 0..to.size {
        value = f(value, xs[k])
        to[k] = value
      }
    })

    return to.size
  }

  ys = cells[last.operand..][..to.size]
  with_arithmetic(first.operation, f => with_arithmetic(last.operation, g => {
    for k in 0..to.size {
      value = g(f(value, xs[k]), ys[k])
      to[k] = value
    }
  }))

  to.size
}

inline fn link(operation: Operation, a: Int, b: Int, memory: [Int]) -> Int? {
  if operation == :load { try memory.get(a +% b) } else { apply(operation, a, b) }
}

simd fn compute(operation: Operation, a: [Int], b: [Int], c: [Int], edit to: [Int]) -> Size {
  require a.size == to.size, b.size == to.size, c.size == to.size

  match operation {
    :div | :rem => return divide(operation, a, b, edit to)
    :equal => for k in 0..to.size { to[k] = -Int((a[k] & c[k]) == b[k]) }
    :less => for k in 0..to.size { to[k] = -Int(a[k] < b[k]) }
    :select => for k in 0..to.size { to[k] = blend(a[k], b[k], c[k]) }
    else => with_arithmetic(operation, f => {
      for k in 0..to.size { to[k] = f(a[k], b[k]) }
    })
  }

  to.size
}

inline fn divide(operation: Operation, a: [Int], b: [Int], edit to: [Int]) -> Size {
  require a.size == to.size, b.size == to.size

  var bits = 0
  for k in 0..to.size { bits |= a[k] | b[k] | (b[k] -% 1) }
  if bits >> 31 != 0 {
    for k in 0..to.size {
      if b[k] == 0 { return k }
      to[k] = apply(operation, a[k], b[k])
    }

    return to.size
  }

  // Only floats have a vector division. It's exact once truncated, since a quotient of numbers this
  // small is never rounded up to a whole number.
  for k in 0..to.size {
    quotient = (small_float(a[k]) / small_float(b[k])).floor()
    to[k] = small_int(quotient)
  }

  if operation == :rem {
    for k in 0..to.size { to[k] = a[k] -% Int(u32.wrap(to[k])) *% Int(u32.wrap(b[k])) }
  }

  to.size
}

// The floats from 2^52 up are whole numbers, and their low bits count from there.
const two_to_52 = 4_503_599_627_370_496.0

inline fn small_float(n: Int) -> F64 { F64.from_bits(two_to_52.bits() | u64.wrap(n)) - two_to_52 }

inline fn small_int(x: F64) -> Int { Int.wrap((x + two_to_52).bits() ^ two_to_52.bits()) }

// Returns for how many passes a test comes out as it has to.
simd fn guard(operation: Operation, a: [Int], b: [Int], c: [Int], holds: Bool) -> Size {
  require b.size == a.size, c.size == a.size

  if operation == :less {
    leading(a.size, holds, k => a[k] < b[k])
  } else {
    leading(a.size, holds, k => (a[k] & c[k]) == b[k])
  }
}

// It's nearly always all of them, which a loop with no exit finds out faster.
inline fn leading(count: Size, wanted: Bool, holds: fn(Size) -> Bool) -> Size {
  var held = 0
  for k in 0..count { held = held +% Int(holds(k)) }
  if held == count * Int(wanted) { return count }

  var k: Size = 0
  while holds(k) == wanted { k += 1 }
  k
}

inline fn count_held(masks: [Int]) -> Int {
  var count = 0
  for mask in masks { count = count -% mask }
  count
}

spec fn address_in(access: Access, cells: [Int], pass: Int) -> Int {
  opaque

  sum = (cells.get(access.a + pass) else 0) +% (cells.get(access.b + pass) else 0)
  if access.mask is some(mask) { sum & (cells.get(mask + pass) else 0) } else { sum }
}

inline fn address(access: Access, cells: [Int], pass: Size) -> Int {
  claim result == address_in(access, cells, pass)

  sum = cells[access.a + pass] +% cells[access.b + pass]
  if access.mask is some(mask) { sum & cells[mask + pass] } else { sum }
}

// Returns how many passes use words that are in the memory, and loads those unless it's a store.
simd fn load_or_check(access: Access, cells: [Int], edit to: [Int], memory: [Int]) -> Size {
  first = address(access, cells, 0)
  if not (0 <= first < memory.size) { return 0 }

  if access.stride == 1 {
    count = min(to.size, memory.size - first)
    if not access.is_store { to[..count].copy_from(memory[first..first + count]) }
    return count
  }

  if access.stride == -1 {
    count = min(to.size, first + 1)
    if not access.is_store {
      copy_reversed(memory[first + 1 - count..first + 1], edit to[..count])
    }

    return count
  }

  // A store's words are loaded too, which brings them into the cache side by side.
  for k, edit item in to { item = memory.get(address(access, cells, k)) else return k }
  to.size
}

// Returns what the stores add to the memory's digest.
simd fn store(access: Access, cells: [Int], count: Size, edit memory: [Int]) -> u64 {
  (words, first) = (cells[access.word..][..count], address(access, cells, 0))
  if access.stride == 1 {
    return store_row(first, edit memory[first..first + count], k => words[k])
  }

  if access.stride == -1 {
    lowest = first + 1 - count
    return store_row(lowest, edit memory[lowest..][..count], k => words[count - 1 - k])
  }

  var change: u64 = 0
  for k, word in words {
    at = address(access, cells, k)
    before = memory[at]
    after = if access.mask is some(mask) { blend(cells[mask + k], word, before) } else { word }
    memory[at] = after
    change = change +% digest.change(at, before, after)
  }

  change
}

// `row` is the memory from the address `start`.
inline fn store_row(start: Size, edit row: [Int], word_for: fn(Size) -> Int) -> u64 {
  var change: u64 = 0
  for k in 0..row.size {
    word = word_for(k)
    change = change +% digest.change(start + k, row[k], word)
    row[k] = word
  }

  change
}

inline fn copy_reversed(from: [Int], edit to: [Int]) {
  require from.size == to.size

  for k in 0..to.size { to[k] = from[to.size - 1 - k] }
}

// A batch does all its loads, and then each store for all its passes. Returns for how many passes
// that has the same effect as doing them in order.
fn independent_passes(accesses: [Access], cells: [Int], most: Size) -> Size {
  spec are_strides_true = accesses.all(access => keeps_stride(access, cells, most))
  claim result <= most
  claim if are_strides_true {
    every late in accesses {
      every early in accesses { is_in_order(early, late, cells, result) }
    }
  }

  var count = most
  for late in accesses {
    invariant count <= most

    if not late.is_store { continue }
    spec so_far = count
    for compared, early in accesses {
      invariant count <= so_far
      invariant if are_strides_true {
        every at in 0..compared { is_in_order(accesses[at], late, cells, count) }
      }

      if count == 0 or (early.is_store and early.order >= late.order) { continue }
      count = passes_before_clash(early, late, cells, count)
    }
  }

  count
}

spec fn keeps_stride(access: Access, cells: [Int], count: Int) -> Bool {
  stride = access.stride else return true
  every pass in 0..count {
    address_in(access, cells, pass) == address_in(access, cells, 0) + pass * stride
  }
}

// Whether the batch never does `early` before a store `late` to the same word, if the program does
// that store first.
spec fn is_in_order(early: Access, late: Access, cells: [Int], count: Int) -> Bool {
  if not late.is_store or (early.is_store and early.order >= late.order) { return true }
  every pass in 0..count {
    every stored in 0..pass + Int(late.order < early.order) {
      address_in(early, cells, pass) != address_in(late, cells, stored)
    }
  }
}

// The batch does `early` before the store `late`, which is wrong if the program stores first.
fn passes_before_clash(early: Access, late: Access, cells: [Int], count: Size) -> Size {
  claim result <= count
  claim if keeps_stride(early, cells, count) and keeps_stride(late, cells, count) {
    is_in_order(early, late, cells, result)
  }

  if early.stride is some(stride) and stride != 0 and late.stride == stride {
    // `early` reaches each word this many passes after `late` does.
    gap = address(late, cells, 0) - address(early, cells, 0)
    lag = gap / stride
    if gap % stride != 0 or lag < 0 or (lag == 0 and early.order < late.order) { return count }
    return min(count, lag)
  }

  (one, other) = (bounds(early, cells, count), bounds(late, cells, count))
  if one.1 < other.0 or other.1 < one.0 { count } else { 0 }
}

// The lowest address that it uses, and the highest.
fn bounds(access: Access, cells: [Int], count: Size) -> (Int, Int) {
  claim if keeps_stride(access, cells, count) {
    every pass in 0..count { result.0 <= address_in(access, cells, pass) <= result.1 }
  }

  (first, last) = (address(access, cells, 0), address(access, cells, count - 1))
  var low = min(first, last), high = max(first, last)
  if access.stride is none {
    for k in 0..count {
      (low, high) = (min(low, address(access, cells, k)), max(high, address(access, cells, k)))
    }
  }

  (low, high)
}
