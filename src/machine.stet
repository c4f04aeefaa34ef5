// The invented eight-bit machine: what it holds, its instructions, and what they do to actual
// values. This is the definition that the diagrams have to agree with.
import ./assumptions { Assumption }

pub const register_count = 16
pub const flag_count = 4

pub type Register = Int where 0 <= it < register_count

// Zero, carry, negative and signed overflow.
pub type Flag = z | c | n | v

// Anywhere that the machine keeps a value.
pub type Place = register(Register) | flag(Flag)

pub const all_places: List<Place> =
  List.filled_by(register_count, r => Place.register(r)) + Flag.all.map(flag => Place.flag(flag))

pub proof fn every_place_is_listed() {
  claim every place: Place { all_places.has(place) }
}

pub fn Place.label(self) -> Text {
  match self {
    :register(register) => "r{register}"
    :flag(flag) => flag.name
  }
}

// What an operation does with its target register. Every operation also has a source.
pub table Form | reads_target: Bool | writes_target: Bool {
  move         | false              | true
  unary        | false              | true  // It's written with one register, which is also its source.
  binary       | true               | true
  comparison   | true               | false
}

pub table Operation | form: Form  | reads_carry: Bool | sets_zn: Bool | sets_c: Bool | sets_v: Bool {
  mov               | :move       | false             | false         | false        | false
  add               | :binary     | false             | true          | true         | true
  adc               | :binary     | true              | true          | true         | true
  sub               | :binary     | false             | true          | true         | true
  sbc               | :binary     | true              | true          | true         | true
  cmp               | :comparison | false             | true          | true         | true
  neg               | :unary      | false             | true          | true         | true
  mul               | :binary     | false             | true          | false        | false
  mulh              | :binary     | false             | true          | false        | false
  bit_and           | :binary     | false             | true          | false        | false
  bit_or            | :binary     | false             | true          | false        | false
  bit_xor           | :binary     | false             | true          | false        | false
  bit_test          | :comparison | false             | true          | false        | false
  bit_not           | :unary      | false             | true          | false        | false
  swap              | :unary      | false             | true          | false        | false
  shl               | :unary      | false             | true          | true         | false
  shr               | :unary      | false             | true          | true         | false
  sar               | :unary      | false             | true          | true         | false
  rol               | :unary      | true              | true          | true         | false
  ror               | :unary      | true              | true          | true         | false
}

pub fn Operation.sets(self, flag: Flag) -> Bool {
  match flag {
    :z | :n => @sets_zn
    :c => @sets_c
    :v => @sets_v
  }
}

pub type Source = register(Register) | constant(u8)
pub data Computation { operation: Operation, target: Register, source: Source }

// What a jump tests. After `cmp a, b`, below and below_or_equal compare a with b as unsigned
// numbers, and less and less_or_equal compare them as signed ones.
pub type Test = always | zero | below | negative | overflow | below_or_equal | less | less_or_equal

// The jump is taken if its test's answer is `when`. `to` is the position of an instruction.
pub data Jump { test: Test, when: Bool, to: Size }

pub type Instruction = compute(Computation) | jump(Jump)

// A routine ends when it passes its last instruction. Its outputs are the places that are observed
// then, and all the others are scratch.
pub data Routine {
  instructions: List<Instruction>,
  outputs: List<Place>,
  assumed: List<Assumption> = [],
} where jumps_forward(instructions)

pub fn Routine.allows(self, start: Machine) -> Bool { assumptions.all_hold(@assumed, start) }

pub fn jumps_forward(instructions: [Instruction]) -> Bool {
  every at in 0..instructions.size {
    instructions[at] is not :jump(jump) or at < jump.to <= instructions.size
  }
}

pub data Machine {
  registers: [u8; register_count] = [0; register_count],
  flags: [Bool; flag_count] = [false; flag_count],
}

pub fn Machine.flag(self, flag: Flag) -> Bool { @flags[Int(flag)] }

// A flag's value is 0 or 1.
pub fn Machine.value(self, place: Place) -> u8 {
  match place {
    :register(register) => @registers[register]
    :flag(flag) => if @flag(flag) { 1 } else { 0 }
  }
}

// Returns what the machine holds when the routine ends.
pub fn Routine.run(self, start: Machine) -> Machine {
  claim terminates
  claim never panics
  claim result == run_from(self, 0, start)

  var machine = start, at = 0
  while at < @instructions.size {
    invariant 0 <= at and run_from(self, at, machine) == run_from(self, 0, start)

    match @instructions[at] {
      :compute(computation) => {
        machine = machine.after(computation)
        at += 1
      }
      :jump(jump) => at = if machine.passes(jump.test) == jump.when { jump.to } else { at + 1 }
    }
  }

  machine
}

// The rest of a run, for proofs by induction.
pub spec fn run_from(routine: Routine, at: Int, machine: Machine) -> Machine {
  decreases routine.instructions.size - at

  if not 0 <= at < routine.instructions.size { return machine }
  match routine.instructions[at] {
    :compute(computation) => run_from(routine, at + 1, machine.after(computation))
    :jump(jump) => run_from(
      routine,
      if machine.passes(jump.test) == jump.when { jump.to } else { at + 1 },
      machine,
    )
  }
}

pub fn Machine.passes(self, test: Test) -> Bool {
  match test {
    :always => true
    :zero => @flag(:z)
    :below => @flag(:c)
    :negative => @flag(:n)
    :overflow => @flag(:v)
    :below_or_equal => @flag(:c) or @flag(:z)
    :less => @flag(:n) != @flag(:v)
    :less_or_equal => @flag(:n) != @flag(:v) or @flag(:z)
  }
}

pub fn Machine.after(self, computation: Computation) -> Machine {
  Computation { operation, target, source } = computation
  operand = match source {
    :register(register) => @registers[register]
    :constant(value) => value
  }

  outcome = calculate(operation, @registers[target], operand, @flag(:c))
  var next = self
  if operation.form.writes_target { next.registers[target] = outcome.value }
  if operation.sets(:z) { next.flags[Int(Flag.z)] = outcome.value == 0 }
  if operation.sets(:c) { next.flags[Int(Flag.c)] = outcome.carry }
  if operation.sets(:n) { next.flags[Int(Flag.n)] = outcome.value >= 0x80 }
  if operation.sets(:v) { next.flags[Int(Flag.v)] = outcome.overflow }
  next
}

pub data Outcome { value: u8, carry: Bool = false, overflow: Bool = false }

pub fn calculate(operation: Operation, target: u8, source: u8, carry: Bool) -> Outcome {
  carry_in = u8(Int(carry))
  is_odd = source & 1 == 1
  match operation {
    :mov => Outcome { value: source }
    :add => sum(target, source, 0)
    :adc => sum(target, source, carry_in)
    :sub | :cmp => difference(target, source, 0)
    :sbc => difference(target, source, carry_in)
    :neg => difference(0, source, 0)
    :mul => Outcome { value: target *% source }
    :mulh => Outcome { value: u8((Int(target) * source) >> 8) }
    :bit_and | :bit_test => Outcome { value: target & source }
    :bit_or => Outcome { value: target | source }
    :bit_xor => Outcome { value: target ^ source }
    :bit_not => Outcome { value: ~source }
    :swap => Outcome { value: source.rotate_left(4) }
    :shl => Outcome { value: source <<% 1, carry: source >= 0x80 }
    :rol => Outcome { value: (source <<% 1) | carry_in, carry: source >= 0x80 }
    :shr => Outcome { value: source >> 1, carry: is_odd }
    :sar => Outcome { value: (source >> 1) | (source & 0x80), carry: is_odd }
    :ror => Outcome { value: (source >> 1) | (carry_in <<% 7), carry: is_odd }
  }
}

fn sum(a: u8, b: u8, carry: u8) -> Outcome {
  exact = Int(a) + b + carry
  Outcome {
    value: u8.wrap(exact),
    carry: exact > 255,
    overflow: not -128 <= signed(a) + signed(b) + carry <= 127,
  }
}

// The carry flag says that the subtraction had to borrow.
fn difference(a: u8, b: u8, borrow: u8) -> Outcome {
  exact = Int(a) - b - borrow
  Outcome {
    value: u8.wrap(exact),
    carry: exact < 0,
    overflow: not -128 <= signed(a) - signed(b) - borrow <= 127,
  }
}

fn signed(byte: u8) -> Int {
  if byte < 0x80 { byte } else { Int(byte) - 256 }
}

// Says that a source is this number, or a register that holds it.
pub spec fn Source.gives(self, start: Machine, value: u8) -> Bool {
  self == :constant(value) or (self is :register(register) and start.registers[register] == value)
}

// The table of operations agrees with README.md's, on what each one writes and what it leaves
// alone. The circuits read the same table, so they're no check on it.
pub proof fn operations_write_what_they_say(
  start: Machine,
  operation: Operation,
  target: Register,
  source: Source,
  b: u8,
) {
  require source.gives(start, b)

  spec end = start.after(Computation { operation, target, source })
  spec outcome = calculate(operation, start.registers[target], b, start.flag(:c))
  spec is_arithmetic = operation is :add | :adc | :sub | :sbc | :neg | :cmp
  spec is_shift = operation is :shl | :shr | :sar | :rol | :ror
  claim every r in 0..register_count {
    end.registers[r]
      == if r == target and operation is not :cmp | :bit_test {
        outcome.value
      } else {
        start.registers[r]
      }
  }

  claim end.flag(:z) == if operation is :mov { start.flag(:z) } else { outcome.value == 0 }
  claim end.flag(:n) == if operation is :mov { start.flag(:n) } else { i8.wrap(outcome.value) < 0 }
  claim end.flag(:c) == if is_arithmetic or is_shift { outcome.carry } else { start.flag(:c) }
  claim end.flag(:v) == if is_arithmetic { outcome.overflow } else { start.flag(:v) }
}
