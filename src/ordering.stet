// Gives each bit of the machine's starting state its level in the diagrams. The choice never
// changes a verdict, but it decides how many nodes are needed to reach one.
import ./diagram { Level }
import ./machine { Flag, Machine, Register, flag_count, register_count }

pub const level_count = flag_count + 8 * register_count

pub type Bit = Int where 0 <= it < 8

pub fn flag_level(flag: Flag) -> Level { 8 * register_count + Int(flag) }

// Bits of the same weight are kept together, which makes sums and comparisons small.
pub fn bit_level(register: Register, bit: Bit) -> Level { (7 - bit) * register_count + register }

// Returns the starting state in which just these levels are 1.
pub fn machine_with(levels: [Level]) -> Machine {
  var start = Machine {}
  for flag in Flag.all { start.flags[Int(flag)] = levels.has(flag_level(flag)) }
  for register in 0..register_count {
    for bit in 0..8 {
      if levels.has(bit_level(register, bit)) { start.registers[register] |= u8(1) << bit }
    }
  }

  start
}

// If two bits shared a level, the inputs in which they differ would never be considered.
pub proof fn levels_are_distinct(
  a: Register,
  a_bit: Bit,
  b: Register,
  b_bit: Bit,
  flag: Flag,
  other: Flag,
) {
  claim if bit_level(a, a_bit) == bit_level(b, b_bit) { a == b and a_bit == b_bit }
  claim if flag_level(flag) == flag_level(other) { flag == other }
  claim bit_level(a, a_bit) != flag_level(flag)
}
