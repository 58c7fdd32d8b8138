// Runs compiled traces, one after another.
//
// Every operand is a slot, whether it's a register, a constant or a passing value. Choosing the
// code for a micro-op costs more than most micro-ops do, so they come in pairs, and each pair of
// kinds has its own.
import ./code { register_count }
import ./digest
import ./graph { blend, div, rem, shl, shr }
import ./machine { Fault }

pub const slot_count = 1 << 16
pub type Slot = u16

// The slots begin with the registers, and then the memory's digest.
pub const digest_slot = register_count

pub type Slots = [Int; slot_count]

pub type Kind =
  | nothing
  | add
  | sub
  | mul
  | bit_and
  | bit_or
  | bit_xor
  | shl
  | shr
  | div
  | rem
  | mul_add  // a * b + c
  | field    // (a >> b) & c
  | locate   // The same, and it starts to fetch the word at that plus d.
  | equal    // The mask of a & c == b. It's counted in d, as that of `less` is.
  | less
  | select
  | load      // The word at (a + b) & c.
  | store     // Writes `to` at a + b.
  | store_if  // The same, if the mask c holds.
  | prefetch  // Starts to fetch the word at a + b.
  // These end a trace, and are second in their pair.
  | beq       // Goes to the pair's `taken` or `next`, as `blt` does.
  | blt
  | jump
  | jr

// The operands of one piece of a trace's work. One that can fault has its instruction's pc in d.
pub data MicroOp { to: Slot = 0, a: Slot = 0, b: Slot = 0, c: Slot = 0, d: Slot = 0 }

// `taken` has a sign so that using it needs a guard. Without that a branch becomes a conditional
// move, and the next trace has to wait for the comparison, which can take twice as long.
pub data Pair { kinds: u32, first: MicroOp, second: MicroOp, next: u32, taken: i32 }

pub inline fn kinds(first: Kind, second: Kind) -> u32 {
  u32(Int(first) * (Int(Kind.jr) + 1) + Int(second))
}

// The trace that begins at some pc. If there's none, its size is more than any budget.
pub data Entry { first_pair: u32 = 0, size: u32 = no_trace, runs: Int = 0 }

pub const no_trace = u32.max_value()

// Runs traces from `start` for as long as the next fits in the budget, and lists in `entered` those
// that had no runs yet. Returns where it stopped, and what's left of the budget.
pub simd fn run(
  pairs: [Pair],
  edit entries: [Entry],
  edit entered: List<u32>,
  edit slots: Slots,
  edit memory: [Int],
  start: Size,
  budget: Int,
) -> (Size, Int) fails Fault {
  require budget < no_trace

  var pc = start, left = budget
  loop {
    edit entry = entries[pc]
    if entry.size > left { return (pc, left) }
    left -= entry.size
    if entry.runs == 0 { entered.push(u32(pc)) }
    entry.runs += 1

    var at: Size = entry.first_pair, is_done = false
    while not is_done {
      pair = pairs[at]
      at += 1

      // Once it's all inlined, these tests become tables of jumps, and slow/suite.sh fails if they
      // don't. There are too many for one table, so the common pairs come first.
      is_known = any_common((first, run_first) => any_common((second, run_second) => {
        run_if_match(pair, first, run_first, second, run_second, edit slots, edit memory)
      }))
        or any_work((first, run_first) => any_ending((second, next_pc) => {
          if pair.kinds != kinds(first, second) { return false }
          run_first(pair.first, edit slots, edit memory)
          (pc, is_done) = (next_pc(pair, slots, entries.size), true)
          true
        }))
        or any_common((first, run_first) => any_rare((second, run_second) => {
          run_if_match(pair, first, run_first, second, run_second, edit slots, edit memory)
        }))
        or any_rare((first, run_first) => any_work((second, run_second) => {
          run_if_match(pair, first, run_first, second, run_second, edit slots, edit memory)
        }))

      if not is_known { panic("a pair has no code") }
    }
  }
}

inline fn run_if_match(
  pair: Pair,
  first: Kind,
  run_first: fn(MicroOp, edit Slots, edit [Int]) fails Fault,
  second: Kind,
  run_second: fn(MicroOp, edit Slots, edit [Int]) fails Fault,
  edit slots: Slots,
  edit memory: [Int],
) -> Bool fails Fault {
  if pair.kinds != kinds(first, second) { return false }
  run_first(pair.first, edit slots, edit memory)
  run_second(pair.second, edit slots, edit memory)
  true
}

// These offer each kind of micro-op, with its code, until one is accepted. In that code i is the
// micro-op, s the slots and m the memory.
inline fn any_work(
  f: fn(Kind, fn(MicroOp, edit Slots, edit [Int]) fails Fault) -> Bool fails Fault,
) -> Bool fails Fault {
  any_common(f) or any_rare(f)
}

inline fn any_common(
  f: fn(Kind, fn(MicroOp, edit Slots, edit [Int]) fails Fault) -> Bool fails Fault,
) -> Bool fails Fault {
  f(:add, (i, edit s, edit _m) => { s[i.to] = s[i.a] +% s[i.b] })
    or f(:sub, (i, edit s, edit _m) => { s[i.to] = s[i.a] -% s[i.b] })
    or f(:mul, (i, edit s, edit _m) => { s[i.to] = s[i.a] *% s[i.b] })
    or f(:bit_and, (i, edit s, edit _m) => { s[i.to] = s[i.a] & s[i.b] })
    or f(:bit_or, (i, edit s, edit _m) => { s[i.to] = s[i.a] | s[i.b] })
    or f(:bit_xor, (i, edit s, edit _m) => { s[i.to] = s[i.a] ^ s[i.b] })
    or f(:shl, (i, edit s, edit _m) => { s[i.to] = shl(s[i.a], s[i.b]) })
    or f(:shr, (i, edit s, edit _m) => { s[i.to] = shr(s[i.a], s[i.b]) })
    or f(:mul_add, (i, edit s, edit _m) => { s[i.to] = s[i.a] *% s[i.b] +% s[i.c] })
    or f(:locate, (i, edit s, edit m) => {
      offset = shr(s[i.a], s[i.b]) & s[i.c]
      m.prefetch(offset +% s[i.d])
      s[i.to] = offset
    })
    or f(:equal, (i, edit s, edit _m) => tally(i, edit s, (s[i.a] & s[i.c]) == s[i.b]))
    or f(:select, (i, edit s, edit _m) => { s[i.to] = blend(s[i.a], s[i.b], s[i.c]) })
    or f(:load, (i, edit s, edit m) => {
      s[i.to] = m[checked((s[i.a] +% s[i.b]) & s[i.c], m.size, i, s)]
    })
    or f(:store, (i, edit s, edit m) => {
      store(checked(s[i.a] +% s[i.b], m.size, i, s), s[i.to], edit s, edit m)
    })
    or f(:field, (i, edit s, edit _m) => { s[i.to] = shr(s[i.a], s[i.b]) & s[i.c] })
}

inline fn any_rare(
  f: fn(Kind, fn(MicroOp, edit Slots, edit [Int]) fails Fault) -> Bool fails Fault,
) -> Bool fails Fault {
  f(:nothing, (_, edit _s, edit _m) => {})
    or f(:div, (i, edit s, edit _m) => { s[i.to] = div(s[i.a], divisor(i, s)) })
    or f(:rem, (i, edit s, edit _m) => { s[i.to] = rem(s[i.a], divisor(i, s)) })
    or f(:less, (i, edit s, edit _m) => tally(i, edit s, s[i.a] < s[i.b]))
    or f(:prefetch, (i, edit s, edit m) => m.prefetch(s[i.a] +% s[i.b]))
    or f(:store_if, (i, edit s, edit m) => {
      address = checked((s[i.a] +% s[i.b]) & s[i.c], m.size, i, s)
      store(address, blend(s[i.c], s[i.to], m[address]), edit s, edit m)
    })
}

inline fn any_ending(
  f: fn(Kind, fn(Pair, Slots, Size) -> Size fails Fault) -> Bool fails Fault,
) -> Bool fails Fault {
  f(:beq, (p, s, _) => if s[p.second.a] == s[p.second.b] { p.taken } else { p.next })
    or f(:blt, (p, s, _) => if s[p.second.a] < s[p.second.b] { p.taken } else { p.next })
    or f(:jump, (p, _, _) => p.next)
    or f(:jr, (p, s, code_size) => {
      target = s[p.second.a]
      if 0 <= target < code_size { return target }
      fail Fault { pc: s[p.second.d], kind: :bad_jump(target) }
    })
}

pub inline fn store(address: Size, word: Int, edit slots: [Int], edit memory: [Int]) {
  before = replace(edit memory[address], word)
  add_to_digest(digest.change(address, before, word), edit slots)
}

pub inline fn add_to_digest(change: u64, edit slots: [Int]) {
  slots[digest_slot] = slots[digest_slot] +% Int.wrap(change)
}

inline fn divisor(micro_op: MicroOp, slots: Slots) -> Int fails Fault {
  if slots[micro_op.b] == 0 {
    fail Fault { pc: slots[micro_op.d], kind: :division_by_zero }
  }

  slots[micro_op.b]
}

inline fn tally(micro_op: MicroOp, edit slots: Slots, holds: Bool) {
  slots[micro_op.to] = -Int(holds)
  slots[micro_op.d] += Int(holds)
}

inline fn checked(address: Int, memory_words: Size, micro_op: MicroOp, slots: Slots) -> Size
    fails Fault {
  if u64.wrap(address) < u64(memory_words) { return address }
  fail Fault { pc: slots[micro_op.d], kind: :bad_address(address) }
}
