import ./assembler
import ./code { Op }
import ./helpers { Line, plain_interval, program_of }

// Runs both ways in several stretches, and compares everything after each.
fn expect_agreement(program: Program, size: Int) {
  var plain = Machine.new(program), fast = Machine.new(program), runner = Runner.new(program)
  for _ in 0..8 {
    goal = fast.executed + size
    expected = plain_interval(program, edit plain, size) catch fault {
      _ = runner.run_until(edit fast, goal) catch fast_fault {
        expect fast_fault == fault
        return
      }

      panic("the runner missed a fault")
    }

    blocks = runner.run_until(edit fast, goal)
    expect fast == plain
    expect Map.of(blocks, block => (Int(block.pc), Int(block.runs))) == expected.block_runs
    expect blocks.map(block => block.pc).is_sorted() and blocks.size == expected.block_runs.size
    expect blocks.sum(block => Int(block.size) * block.runs) == expected.pcs.size
  }
}

test "the runner agrees with the plain machine" (lines: List<Line>, size: u8) {
  expect_agreement(program_of(lines), size)
}

test "every op agrees at the edges of its operands" {
  edges = [Int.min_value(), -7, -1, 0, 1, 2, 3, 4, 63, 64, Int.max_value()]
  op = each(Op.all)
  for a in edges {
    for x in edges {
      line = match op.form {
        :compute => "{op.word} r3, r1, r2"
        :branch => "{op.word} r1, {x}, 5"
        :direct => "{op.word} 5"
        :register => "{op.word} r1"
      }

      source = ".memory 4\nset r1, {a}\nset r2, {x}\nset r3, 9\n{line}\nset r4, 1\nhalt r3"
      expect_agreement(assembler.assemble(source).program, 1)
    }
  }
}
