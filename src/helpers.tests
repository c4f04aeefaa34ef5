import ./circuits { State }
import ./diagram { Store }
import ./machine { Flag, Machine, Place, register_count }
import ./ordering

// Returns each level's value in a starting state.
pub fn levels_of(start: Machine) -> [Bool; ordering.level_count] {
  var values = [false; ordering.level_count]
  for flag in Flag.all { values[ordering.flag_level(flag)] = start.flag(flag) }
  for register in 0..register_count {
    for bit in 0..8 {
      values[ordering.bit_level(register, bit)] = (start.registers[register] >> bit) & 1 == 1
    }
  }

  values
}

// Returns the value that a state's diagrams give a place.
pub fn value_in(store: Store, state: State, place: Place, levels: [Bool]) -> u8 {
  var value: u8 = 0
  for bit, bit_diagram in state.word(place) {
    if store.evaluate(bit_diagram, levels) { value |= u8(1) << bit }
  }

  value
}
