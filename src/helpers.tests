import random
import ./assumptions { Assumption, Comparison, Operand, Relation, Value }
import ./circuits { State }
import ./diagram { Store }
import ./machine {
  Computation, Flag, Instruction, Jump, Machine, Operation, Place, Register, Routine, Source, Test,
  register_count,
}
import ./ordering { Order }

// Returns each level's value in a starting state.
pub fn levels_of(start: Machine, order: Order) -> [Bool; ordering.level_count] {
  var values = [false; ordering.level_count]
  for flag in Flag.all { values[ordering.flag_level(flag)] = start.flag(flag) }
  for register in 0..register_count {
    for bit in 0..8 {
      values[order.bit_level(register, bit)] = (start.registers[register] >> bit) & 1 == 1
    }
  }

  values
}

// Returns the value that a state's diagrams give a place.
pub fn value_in(store: Store, state: State, place: Place, levels: [Bool]) -> u8 {
  var value: u8 = 0
  for bit, bit_diagram in state.word(place) {
    if store.evaluate(bit_diagram, levels) { value |= u8(1) << bit }
  }

  value
}

// Generated routines use just r0 to r2, so that their instructions depend on each other.
const registers_used = 3

pub fn random_instruction(edit rng: random.Rng, at: Size, size: Size) -> Instruction {
  if rng.below(4) == 0 {
    test_made = Test.all[rng.below(Test.all.size)]
    return :jump(Jump {
      test: test_made,
      when: rng.below(2) == 0,
      to: at + 1 + rng.below(size - at),
    })
  }

  operation = Operation.all[rng.below(Operation.all.size)]
  target = rng.below(registers_used)
  source: Source = if rng.below(3) == 0 {
    :constant(u8(rng.below(256)))
  } else {
    :register(rng.below(registers_used))
  }

  :compute(Computation { operation, target, source })
}

// Its first instructions leave only 8 bits of r0, 2 bits of r1 and the flags c and v to matter. So
// its diagrams stay small, and `small_inputs` can list every case.
pub fn random_routine(edit rng: random.Rng, size: Size) -> Routine {
  var instructions: List<Instruction> = [
    :compute(Computation { operation: :mov, target: 2, source: :constant(0x5a) }),
    :compute(Computation { operation: :bit_and, target: 1, source: :constant(0x81) }),
  ]

  first = instructions.size
  for at in first..first + size {
    instructions.push(random_instruction(edit rng, at, first + size))
  }

  places = List.filled_by(registers_used, r => Place.register(r)) + Flag.all.map(f => Place.flag(f))
  required = Place.register(rng.below(registers_used))
  Routine { instructions, outputs: places.filter(place => place == required or rng.below(4) == 0) }
}

pub fn small_inputs() -> List<Machine> {
  List.filled_by(1 << 12, input => {
    var start = Machine {}
    start.registers[0] = u8.wrap(input)
    start.registers[1] = u8(((input >> 8) & 1) | (((input >> 9) & 1) << 7))
    start.flags[Int(Flag.c)] = (input >> 10) & 1 == 1
    start.flags[Int(Flag.v)] = (input >> 11) & 1 == 1
    start
  })
}

pub fn pick<T: Copy>(edit rng: random.Rng, choices: [T]) -> T { choices[rng.below(choices.size)] }

// Half of these are values at which a carry or a sign changes.
pub fn random_byte(edit rng: random.Rng) -> u8 {
  if rng.below(2) == 0 { return u8(rng.below(256)) }
  pick<u8>(edit rng, [0, 1, 0x7f, 0x80, 0x81, 0xfe, 0xff])
}

pub fn random_start(edit rng: random.Rng) -> Machine {
  var start = Machine {}
  for edit register in start.registers { register = random_byte(edit rng) }
  for edit flag in start.flags { flag = rng.below(2) == 0 }
  start
}

// Returns an instruction on these registers, of a kind that assembly text can spell.
pub fn wide_instruction(
  edit rng: random.Rng,
  registers: [Register],
  at: Size,
  size: Size,
) -> Instruction {
  target = pick(edit rng, registers)
  match random_instruction(edit rng, at, size) {
    :jump(jump) => :jump(Jump { ..jump, when: jump.when or jump.test is :always })
    :compute(Computation { operation, .. }) => {
      source: Source = if operation.form is :unary {
        :register(target)
      } else if rng.below(4) == 0 {
        :constant(random_byte(edit rng))
      } else {
        :register(pick(edit rng, registers))
      }

      :compute(Computation { operation, target, source })
    }
  }
}

pub fn random_registers(edit rng: random.Rng, count: Size) -> List<Register> {
  var registers = List.filled_by(register_count, r => Register(r))
  rng.shuffle(edit registers)
  registers[..count]
}

// Every bit of these registers and every flag is unknown when it starts, and most are observed.
pub fn wide_routine(edit rng: random.Rng, registers: [Register], size: Size) -> Routine {
  instructions = List.filled_by(size, at => wide_instruction(edit rng, registers, at, size))
  outputs = machine.all_places.filter(place => match place {
    :register(r) => r == registers[0] or (registers.has(r) and rng.below(4) != 0)
    :flag(_) => rng.below(2) == 0
  })

  Routine { instructions, outputs }
}

// Returns a routine on two to four whole registers, and a copy with one instruction replaced.
pub fn wide_pair(edit rng: random.Rng) -> (Routine, Routine) {
  registers = random_registers(edit rng, 2 + rng.below(3))
  size = 1 + rng.below(8)
  before = wide_routine(edit rng, registers, size)
  var instructions = before.instructions
  at = rng.below(size)
  instructions[at] = wide_instruction(edit rng, registers, at, size)
  (before, Routine { ..before, instructions })
}

fn random_value(edit rng: random.Rng, registers: [Register], size: Size) -> Value {
  var places = registers.map(register => Place.register(register))
  rng.shuffle(edit places)
  places[..size]
}

fn random_bits(edit rng: random.Rng, size: Size) -> u32 {
  var bits: u32 = 0
  for _ in 0..size { bits = (bits << 8) | random_byte(edit rng) }
  bits
}

// Returns a comparison of flags or of these registers, of a kind that assembly text can spell.
pub fn random_comparison(edit rng: random.Rng, registers: [Register]) -> Comparison {
  relation = pick(edit rng, Relation.all)
  has_number = rng.below(3) != 0
  if rng.below(5) == 0 {
    (first, second) = (pick(edit rng, Flag.all), pick(edit rng, Flag.all))
    other: Operand = if has_number { :number(rng.below(2)) } else { :value([:flag(second)]) }
    return Comparison { left: [:flag(first)], relation, right: other }
  }

  size = 1 + rng.below(min(registers.size, 4))
  is_signed = rng.below(2) == 0
  mask = if rng.below(3) == 0 { random_bits(edit rng, size) } else { assumptions.no_mask }
  offset = if is_signed { 1 << (8 * size - 1) } else { 0 }
  right: Operand = if has_number {
    :number(Int(random_bits(edit rng, size)) - offset)
  } else {
    :value(random_value(edit rng, registers, size))
  }

  Comparison { is_signed, left: random_value(edit rng, registers, size), mask, relation, right }
}

// It depends only on the bits that `small_inputs` covers.
fn small_comparison(edit rng: random.Rng) -> Comparison {
  loop {
    var comparison = random_comparison(edit rng, [0, 1])
    if comparison.names(:flag(:z)) or comparison.names(:flag(:n)) { continue }
    if comparison.right is :value(value) and value.has(:register(1)) { continue }
    if comparison.left.reversed().find(:register(1)) is some(at) {
      comparison.mask &= ~(u32(0x7e) << (8 * at)) & u32((1 << (8 * comparison.left.size)) - 1)
    }

    return comparison
  }
}

pub fn small_assumptions(edit rng: random.Rng, count: Size) -> List<Assumption> {
  List.filled_by(count, at => Assumption {
    line: at + 1,
    comparisons: List.filled_by(1 + rng.below(2), _ => small_comparison(edit rng)),
  })
}
