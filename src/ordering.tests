import random
import ./assembly
import ./helpers { random_instruction, random_routine }
import ./machine { Instruction, Jump }

fn suggested(first: Str, second: Str) -> Order {
  suggest(assembly.parse("observe r0\n{first}"), assembly.parse("observe r0\n{second}"))
}

test "registers are kept together only if a product reaches an output" {
  expect suggested("add r0, r1", "") == :bits
  expect suggested("mul r0, r1", "") == :registers
  expect suggested("", "mulh r1, 3\nadd r0, r1") == :registers
  expect suggested("mul r1, r0", "mulh r1, r0") == :bits
}

test "a product counts on either side of a branch" {
  branch = each("jz", "jnz")
  expect suggested("{branch} end\nmul r0, r1\nend:", "") == :registers
  expect suggested("{branch} scale\nret\nscale: mul r0, r1", "") == :registers
}

// Returns a copy that jumps over `size` new instructions, just before the one at `start`.
fn with_dead_code(edit rng: random.Rng, routine: Routine, start: Size, size: Size) -> Routine {
  resume = start + 1 + size
  moved = routine.instructions.map(instruction => match instruction {
    :jump(jump) if jump.to > start => Instruction.jump(Jump { ..jump, to: jump.to + 1 + size })
    else => instruction
  })

  skip = Instruction.jump(Jump { test: :always, when: true, to: resume })
  end = moved.size + 1 + size
  dead = List.filled_by(size, at => random_instruction(edit rng, start + 1 + at, end))
  Routine { ..routine, instructions: moved[..start] + [skip] + dead + moved[start..] }
}

test "code that never runs doesn't change the order" (seed: u32) {
  var rng = random.new(seed)
  routine = random_routine(edit rng, 1 + rng.below(16))
  for start in 0..=routine.instructions.size {
    padded = with_dead_code(edit rng, routine, start, rng.below(16))
    expect suggest(padded, padded) == suggest(routine, routine)
  }
}
