// Gives each bit of the machine's starting state its level in the diagrams. The order can't turn
// equal into different, but it decides how many nodes are needed to tell which it is.
import ./diagram { Assignment, Level }
import ./liveness
import ./machine { Flag, Machine, Register, Routine, flag_count, register_count }

pub const level_count = flag_count + 8 * register_count

pub type Bit = Int where 0 <= it < 8

// `bits` keeps bits of the same weight together, which suits sums and comparisons. `registers`
// keeps each register together, which suits products, where any bit affects many others.
pub type Order = bits | registers

pub fn suggest(first: Routine, second: Routine) -> Order {
  if needs_product(first) or needs_product(second) { :registers } else { :bits }
}

// Says whether some path through the routine has a product that may affect an output.
fn needs_product(routine: Routine) -> Bool {
  live = liveness.live_places(routine)
  var is_reached = List.filled(routine.instructions.size + 1, false)
  is_reached[0] = true
  for at, instruction in routine.instructions {
    if not is_reached[at] { continue }

    match instruction {
      :compute(computation) => {
        is_product = computation.operation is :mul | :mulh
        if is_product and liveness.is_needed(computation, live[at + 1]) { return true }
        is_reached[at + 1] = true
      }
      :jump(jump) => {
        is_conditional = jump.test is not :always
        if is_conditional or jump.when { is_reached[jump.to] = true }
        if is_conditional or not jump.when { is_reached[at + 1] = true }
      }
    }
  }

  false
}

pub fn flag_level(flag: Flag) -> Level { 8 * register_count + Int(flag) }

pub fn Order.bit_level(self, register: Register, bit: Bit) -> Level {
  match self {
    :bits => (7 - bit) * register_count + register
    :registers => (register_count - 1 - register) * 8 + (7 - bit)
  }
}

// Says that each bit of a starting state is the value of its level.
pub spec fn Order.encodes(self, assignment: Assignment, start: Machine) -> Bool {
  (every flag: Flag { assignment[flag_level(flag)] == start.flag(flag) })
    and every register in 0..register_count {
      every bit in 0..8 {
        assignment[@bit_level(register, bit)] == ((start.registers[register] >> bit) & 1 == 1)
      }
    }
}

pub spec fn Order.assignment_of(self, start: Machine) -> Assignment {
  opaque

  // Every starting state has one, so no two bits share a level.
  claim @encodes(result, start)

  var assignment: Assignment = [false; 256]
  for level in 0..level_count {
    invariant every done in 0..level { assignment[done] == @value_at(done, start) }

    assignment[level] = @value_at(level, start)
  }

  assignment
}

spec fn Order.value_at(self, level: Int, start: Machine) -> Bool {
  require 0 <= level < level_count

  if level >= 8 * register_count { return start.flags[level - 8 * register_count] }
  (register, bit) = match self {
    :bits => (level % register_count, 7 - level / register_count)
    :registers => (register_count - 1 - level / 8, 7 - level % 8)
  }

  (start.registers[register] >> bit) & 1 == 1
}

// Returns the starting state in which just these levels are 1.
pub fn Order.machine_with(self, levels: [Level]) -> Machine {
  var start = Machine {}
  for flag in Flag.all { start.flags[Int(flag)] = levels.has(flag_level(flag)) }
  for register in 0..register_count {
    for bit in 0..8 {
      if levels.has(@bit_level(register, bit)) { start.registers[register] |= u8(1) << bit }
    }
  }

  start
}
