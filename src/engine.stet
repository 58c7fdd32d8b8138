// Runs compiled traces, one after another.
//
// Every operand is a slot, whether it's a register, a constant or a passing value.
import ./graph { apply, blend }
import ./machine { Fault }

pub const slot_count = 1 << 16
pub type Slot = u16

pub type Kind =
  | add
  | sub
  | mul
  | bit_and
  | bit_or
  | bit_xor
  | shl
  | shr
  | div
  | rem
  | mul_add  // a * b + c
  | field    // (a >> b) & c
  | equal    // The mask of a & c == b. It's counted in d, as that of `less` is.
  | less
  | select
  | load      // The word at (a + b) & c.
  | store     // Writes `to` at a + b.
  | store_if  // The same, if the mask c holds.
  // These end a trace. A branch goes to its second target if it's taken, and `jr` goes to a.
  | beq
  | bne
  | blt
  | bge
  | jump
  | jr

// A step that can fault has its instruction's pc in d.
pub data Step {
  kind: Kind,
  to: Slot = 0,
  a: Slot = 0,
  b: Slot = 0,
  c: Slot = 0,
  d: Slot = 0,
  targets: [u32; 2] = [0, 0],
}

// The trace that begins at some pc. If there's none, its size is more than any budget.
pub data Entry { first_step: u32 = 0, size: u32 = no_trace, runs: Int = 0 }

pub const no_trace = u32.max_value()
pub const max_budget = 1 << 31

// Runs traces from `start` for as long as the next fits in the budget, and lists in `entered` those
// that had no runs yet. Returns where it stopped, and what's left of the budget.
pub simd fn run(
  steps: [Step],
  edit entries: [Entry],
  edit entered: List<u32>,
  edit slots: [Int],
  edit memory: [Int],
  start: Size,
  budget: Int,
) -> (Size, Int) fails Fault {
  require slots.size == slot_count, budget <= max_budget

  var pc = start, left = budget
  loop {
    edit entry = entries[pc]
    if entry.size > left { return (pc, left) }
    left -= entry.size
    if entry.runs == 0 { entered.push(u32(pc)) }
    entry.runs += 1

    var at: Size = entry.first_step
    loop {
      step = steps[at]
      at += 1
      match step.kind {
        :add => slots[step.to] = apply(:add, slots[step.a], slots[step.b])
        :sub => slots[step.to] = apply(:sub, slots[step.a], slots[step.b])
        :mul => slots[step.to] = apply(:mul, slots[step.a], slots[step.b])
        :bit_and => slots[step.to] = apply(:bit_and, slots[step.a], slots[step.b])
        :bit_or => slots[step.to] = apply(:bit_or, slots[step.a], slots[step.b])
        :bit_xor => slots[step.to] = apply(:bit_xor, slots[step.a], slots[step.b])
        :shl => slots[step.to] = apply(:shl, slots[step.a], slots[step.b])
        :shr => slots[step.to] = apply(:shr, slots[step.a], slots[step.b])
        :div => slots[step.to] = apply(:div, slots[step.a], divisor(step, slots))
        :rem => slots[step.to] = apply(:rem, slots[step.a], divisor(step, slots))
        :mul_add => slots[step.to] = slots[step.a] *% slots[step.b] +% slots[step.c]
        :field => slots[step.to] = apply(:shr, slots[step.a], slots[step.b]) & slots[step.c]
        :equal => tally(step, edit slots, (slots[step.a] & slots[step.c]) == slots[step.b])
        :less => tally(step, edit slots, slots[step.a] < slots[step.b])
        :select => slots[step.to] = blend(slots[step.a], slots[step.b], slots[step.c])
        :load => slots[step.to] = memory[address(step, slots, slots[step.c], memory.size)]
        :store => memory[address(step, slots, -1, memory.size)] = slots[step.to]
        :store_if => {
          edit word = memory[address(step, slots, slots[step.c], memory.size)]
          word = blend(slots[step.c], slots[step.to], word)
        }
        :beq => {
          pc = after_branch(step, slots[step.a] == slots[step.b])
          break
        }
        :bne => {
          pc = after_branch(step, slots[step.a] != slots[step.b])
          break
        }
        :blt => {
          pc = after_branch(step, slots[step.a] < slots[step.b])
          break
        }
        :bge => {
          pc = after_branch(step, slots[step.a] >= slots[step.b])
          break
        }
        :jump => {
          pc = step.targets[0]
          break
        }
        :jr => {
          target = slots[step.a]
          if not (0 <= target < entries.size) {
            fail Fault { pc: slots[step.d], kind: :bad_jump(target) }
          }

          pc = target
          break
        }
      }
    }
  }
}

inline fn after_branch(step: Step, is_taken: Bool) -> Size {
  if is_taken { step.targets[1] } else { step.targets[0] }
}

inline fn tally(step: Step, edit slots: [Int], holds: Bool) {
  slots[step.to] = -Int(holds)
  slots[step.d] += Int(holds)
}

inline fn divisor(step: Step, slots: [Int]) -> Int fails Fault {
  if slots[step.b] == 0 { fail Fault { pc: slots[step.d], kind: :division_by_zero } }
  slots[step.b]
}

inline fn address(step: Step, slots: [Int], mask: Int, memory_words: Size) -> Size fails Fault {
  at = (slots[step.a] +% slots[step.b]) & mask
  if not (0 <= at < memory_words) { fail Fault { pc: slots[step.d], kind: :bad_address(at) } }
  at
}
