// A copy of the machine's state that leaves out its unused memory.
import ./code { register_count }
import ./machine { Machine }

const page_words = 512

// Each page leaves out the zeros at its end.
pub data Image {
  pc: Size,
  registers: [Int; register_count],
  executed: Size,
  memory_words: Size,
  pages: List<List<Int>>,
} where pages.size == memory_words.ceil_div(page_words)

pub fn Image.of(running: Machine) -> Image {
  require not running.is_halted
  claim result.machine() == running

  Image {
    pc: running.pc,
    registers: running.registers,
    executed: running.executed,
    memory_words: running.memory.size,
    pages: List.filled_by(running.memory.size.ceil_div(page_words), number => {
      start = number * page_words
      trimmed(running.memory[start..min(start + page_words, running.memory.size)])
    }),
  }
}

fn trimmed(page: [Int]) -> List<Int> {
  claim every at, word in page { (result.get(at) else 0) == word }

  last = page.find_last_where(word => word != 0) else return []
  copy page[..last + 1]
}

pub fn Image.machine(self) -> Machine {
  memory = List.filled_by(@memory_words, at => @pages[at / page_words].get(at % page_words) else 0)
  Machine { pc: @pc, registers: @registers, memory, executed: @executed }
}

test "an image gives its machine back" (size: u16, stores: List<(u16, Int)>) {
  var running = Machine { pc: 3, memory: List.filled(size % 2000, 0), executed: 77 }
  running.registers[2] = -1
  for (at, word) in stores {
    if running.memory.size > 0 { running.memory[Int(at) % running.memory.size] = word }
  }

  expect Image.of(running).machine() == running
}

expect Image.of(Machine { memory: [0, 7] + List.filled(600, 0) }).pages == [[0, 7], []]
