import ./assembler
import ./helpers { SourceLine, plain_interval, program_of }

test "an image runs just as its machine does" (lines: List<SourceLine>, before: u8, size: u8) {
  program = program_of(lines)
  var running = Machine.new(program)
  _ = plain_interval(program, edit running, before) catch _ { return }
  var after = copy running
  count = plain_interval(program, edit after, size).pcs.size catch _ { return }
  if running.is_halted { return }

  start = copy running
  image = visit(program, edit running, count).start
  expect running == start

  var restored = image.machine()
  restored.digest = start.digest  // An image has only part of the memory, and so no digest of it.
  finder = image.word_finder()
  for _ in 0..count {
    expected = running.step(program)
    restored.step_then(
      program,
      address => finder.find(address),
      step => { expect step == expected },
    )
    expect Machine { ..restored, memory: [] } == Machine { ..running, memory: [] }
  }
}

test "only the words that are used are kept, as they were at the start" {
  program = assembler.assemble("""
    .memory 200
    store r0, r0, 130
    load r1, r0, 130
    load r1, r0, 3
    load r1, r0, 4
    halt r1
    """).program
  var running = Machine { memory: List.filled_by(200, at => 1000 + at) }
  image = visit(program, edit running, 3).start
  expect image.words == [1003, 1130]
  expect [-1, 3, 4, 130, 256].map(at => image.word_finder().find(at)) == [none, 0, none, 1, none]
}

test "no memory is set aside for an image in format 1 that's larger than any machine" {
  memory_words = 2 * max_memory_words
  pages = List.filled(memory_words / page_words, List<Int>())
  forged = WholeImage { pc: 0, registers: [0; register_count], executed: 0, memory_words, pages }
  expect forged.with_all_kept().words.is_empty()
}

test "an image in format 1 keeps every word, and none beyond the memory" {
  memory_words: Size = each(0, 1, 63, 64, 65, 600)
  pages = List.filled(memory_words.ceil_div(page_words), [7].list())
  image = WholeImage {
    pc: 0,
    registers: [0; register_count],
    executed: 0,
    memory_words,
    pages,
  }.with_all_kept()

  finder = image.word_finder()
  for at in 0..memory_words {
    expect finder.find(at) == at and image.words[at] == 7 * Int(at % page_words == 0)
  }

  expect finder.find(memory_words) is none
}

test "an image whose marks don't match its words or its memory isn't read" {
  image = Image {
    pc: 0,
    registers: [0; register_count],
    executed: 0,
    memory_words: 6,
    is_kept: [0b10_1010],
    words: [1, 2, 3],
  }

  file = bytes.encode(image)
  other = bytes.encode(Image { ..image, is_kept: [0b10_1001] })
  at = file.common_prefix(other).size
  for (bits, is_read) in [
    (0b11_1000, true),
    (0b10_1011, false),
    (0b10_1000, false),
    (0b100_1010, false),
  ] {
    var forged = copy file
    forged[at] = u8(bits)
    expect (bytes.try_decode<Image>(forged) is not none) == is_read
  }
}
