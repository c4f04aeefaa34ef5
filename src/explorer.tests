import random
import ./assembly
import ./helpers {
  levels_of, random_registers, random_routine, random_start, small_assumptions, small_inputs,
  value_in, wide_routine,
}
import ./machine { Machine }

fn expect_same_outputs(explorer: Explorer, end: State, routine: Routine, inputs: [Machine]) {
  for start in inputs {
    levels = levels_of(start, explorer.order)
    expected = routine.run(start)
    for place in routine.outputs {
      expect value_in(explorer.store, end, place, levels) == expected.value(place)
    }
  }
}

test "the diagrams give a routine's outputs for every input" (
  seed: u32,
  other_input: Machine,
  order: Order,
) {
  var rng = random.new(seed), explorer = Explorer(1 << 23, order)
  routine = random_routine(edit rng, rng.below(24))
  explorer.run(routine)
  expect_same_outputs(explorer, explorer.ends[0], routine, small_inputs() + [other_input])
  expect explorer.waiting.is_empty()
}

test "just the inputs that meet the assumptions are allowed, however often nodes are reclaimed" (
  seed: u32,
  order: Order,
) {
  var rng = random.new(seed), explorer = Explorer(1 << 12, order), expected = small_inputs()
  for assumption in small_assumptions(edit rng, 30) {
    remaining = expected.filter(start => assumption.holds(start))
    match explorer.input_breaking(assumption) {
      some(input) => expect expected.has(input) and not remaining.has(input)
      none => expect remaining.size == expected.size
    }

    expect explorer.narrow_to(assumption) == not remaining.is_empty()
    if not remaining.is_empty() { expected = remaining }
    expect explorer.any_allowed_input() is some(input) and expected.has(input)
  }

  expect expected == small_inputs()
    .filter(start => explorer.store.evaluate(explorer.allowed, levels_of(start, order)))
}

test "the diagrams give a routine's outputs for every allowed input" (
  seed: u32,
  order: Order,
  relevant: Places,
) {
  var rng = random.new(seed), explorer = Explorer(1 << 23, order, relevant), inputs = small_inputs()
  for assumption in small_assumptions(edit rng, 3) {
    if explorer.narrow_to(assumption) { inputs.retain(start => assumption.holds(start)) }
  }

  routine = random_routine(edit rng, rng.below(24))
  explorer.run(routine)
  expect_same_outputs(explorer, explorer.ends[0], routine, inputs)
}

// Two registers and four flags have only 2^20 values, so any function of them fits.
test "the diagrams give the outputs of routines on any two whole registers" (
  seed: u32,
  order: Order,
) {
  var rng = random.new(seed), explorer = Explorer(1 << 27, order)
  registers = random_registers(edit rng, 2)
  routines = List.filled_by(2, _ => wide_routine(edit rng, registers, 1 + rng.below(6)))
  for routine in routines { explorer.run(routine) }
  starts = List.filled_by(500, _ => random_start(edit rng))
  for at, routine in routines {
    expect_same_outputs(explorer, explorer.ends[at], routine, starts)
  }
}

test "the diagrams give a 64-bit sum or difference, and a sum of two products" {
  set_time_limit(120s)
  (lines, order) = each(
    (List.filled_by(8, r => "adc r{r}, r{r + 8}\n").join(""), Order.bits),
    (List.filled_by(8, r => "sbc r{r}, r{15 - r}\n").join(""), Order.bits),
    (
      "mov r1, r0\nmul r0, r9\nmulh r1, r9\nadd r0, r1\njc end\nmul r12, r15\nadd r0, r12\nend:",
      Order.registers,
    ),
  )

  routine = assembly.parse("observe r0, r1, r2, r3, r4, r5, r6, r7, z, c, n, v\n{lines}")
  var rng = random.new(1), explorer = Explorer(1 << 27, order)
  explorer.run(routine)
  starts = List.filled_by(2000, _ => random_start(edit rng))
  expect_same_outputs(explorer, explorer.ends[0], routine, starts)
}

test "jumps may overlap, share a label, go nowhere or never be reached" {
  routine = assembly.parse("""
    observe r0, c
      cmp r0, 100
      jlo first
      jeq second
      jv next
    next:
      test r1, 1
      jz first
      add r0, 1
    first:
      add r0, 2
      jc second
      ret
      jmp second
      mov r0, 9
    second:
      neg r0
    """)

  var explorer = Explorer(1 << 20, :bits)
  explorer.run(routine)
  expect_same_outputs(explorer, explorer.ends[0], routine, small_inputs())
}

test "a long routine fits in a small store, with a flow waiting and a result kept" {
  steps =
    List.filled_by(300, step => "add r0, {step % 256}\njnc s{step}\nxor r0, r1\ns{step}: ror r0\n")
  first = assembly.parse("observe r0, r1\nadd r1, r0")
  second = assembly.parse("observe r0\nand r1, 1\njv end\n{steps.join("")}end:")
  var explorer = Explorer(1 << 16, :bits)
  explorer.run(first)
  explorer.run(second)
  expect_same_outputs(explorer, explorer.ends[0], first, small_inputs())
  expect_same_outputs(explorer, explorer.ends[1], second, small_inputs())
}

test "a long routine leaves most of a large budget untouched" {
  var explorer = Explorer(1 << 26, :bits)
  explorer.run(assembly.parse("observe r0\n" + "add r0, 77\nrol r0\nxor r0, 5\n".repeat(500)))
  expect explorer.store.node_count() < 20_000
}

test "a routine with 2^200 paths is handled in one pass" {
  steps = List.filled_by(200, step => "shl r0\njnc skip_{step}\nxor r0, 0x1d\nskip_{step}:\n")
  routine = assembly.parse("observe r0\n" + steps.join(""))
  var explorer = Explorer(1 << 22, :bits)
  explorer.run(routine)
  expect_same_outputs(explorer, explorer.ends[0], routine, small_inputs()[..256])
}
