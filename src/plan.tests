import ./assembler
import ./trace { Survey }

fn plan_of(body: Str) -> Plan? {
  program =
    assembler.assemble(".memory 100\ntop:\n{body}\nadd r9, r9, 1\nblt r9, 50, top\nhalt r0").program
  of(try trace.build_loop(Survey.of(program), 0), program.memory_words)
}

test "sums, hashes, random numbers and chains of links can be carried from pass to pass" {
  body = each(
    "load r2, r9, 0\nxor r1, r1, r2\nmul r1, r1, 31",
    "mul r1, r1, 5\nadd r1, r1, 1\nblt r1, 0, skip\nxor r2, r2, r1\nskip: add r2, r2, r9",
    "load r1, r1, 0\nadd r2, r2, r1",
    "add r1, r1, r2\nload r2, r9, 0",
  )

  expect plan_of(body) is not none
}

test "a loop has no plan if a pass needs more than that from the last" {
  body = each(
    "shl r2, r1, 13\nxor r1, r1, r2",
    "add r1, r1, r2\nadd r2, r2, r1",
    "add r1, r1, 3\nxor r1, r1, r9\nmul r1, r1, 5",
    "blt r9, 7, skip\nload r1, r1, 0\nskip:",
    "load r2, r1, 0\nblt r9, 7, skip\nset r1, r2\nskip:",
    "load r1, r1, 0\nstore r9, r9, 0",
    "blt r1, 7, skip\nadd r1, r1, r9\nskip:",
  )

  expect plan_of(body) is none
}

test "an address that moves by a fixed step has a stride" {
  body = "load r2, r9, 4\nstore r2, r1, r3\nsub r1, r1, 2\nstore r2, r2, 0"
  expect plan_of(body)?.accesses.map(access => access.stride) == [1, -2, none]
}
