// Finds the places that are live at each point of a routine, which are those whose values may still
// affect an output. Nothing else needs a diagram, so work on scratch values costs no nodes.
import ./machine {
  Computation, Flag, Instruction, Place, Routine, Test, flag_count, register_count,
}

pub data Places {
  registers: [Bool; register_count] = [false; register_count],
  flags: [Bool; flag_count] = [false; flag_count],
}

pub fn Places.has(self, place: Place) -> Bool {
  match place {
    :register(register) => @registers[register]
    :flag(flag) => @flags[Int(flag)]
  }
}

fn Places.add(edit self, place: Place) {
  match place {
    :register(register) => @registers[register] = true
    :flag(flag) => @flags[Int(flag)] = true
  }
}

fn Places.union(self, other: Places) -> Places {
  var union = self
  for at in 0..register_count { union.registers[at] = @registers[at] or other.registers[at] }
  for at in 0..flag_count { union.flags[at] = @flags[at] or other.flags[at] }
  union
}

// Returns the places that are live before each instruction, and then those at the end.
pub fn live_places(routine: Routine) -> List<Places> {
  size = routine.instructions.size
  var live = List.filled(size + 1, Places {})
  for place in routine.outputs { live[size].add(place) }
  for at in reverse 0..size { live[at] = live_before(routine.instructions[at], at, live) }
  live
}

// Returns the places whose starting values may affect the outputs of either routine.
pub fn inputs_of(first: Routine, second: Routine) -> List<Place> {
  live = live_places(first)[0].union(live_places(second)[0])
  machine.all_places.filter(place => live.has(place))
}

// Says whether a computation writes anything that's live after it.
pub fn is_needed(computation: Computation, live_after: Places) -> Bool {
  operation = computation.operation
  (operation.form.writes_target and live_after.registers[computation.target])
    or Flag.all.any(flag => operation.sets(flag) and live_after.has(:flag(flag)))
}

fn live_before(instruction: Instruction, at: Size, live: [Places]) -> Places {
  match instruction {
    :compute(computation) => before_computation(computation, live[at + 1])
    :jump(jump) => {
      if jump.test is :always {
        return live[if jump.when { jump.to } else { at + 1 }]
      }

      flags = Places { flags: flags_read(jump.test) }
      flags.union(live[at + 1]).union(live[jump.to])
    }
  }
}

fn before_computation(computation: Computation, live_after: Places) -> Places {
  if not is_needed(computation, live_after) { return live_after }

  Computation { operation, target, source } = computation
  var live = live_after
  if operation.form.writes_target { live.registers[target] = false }
  for flag in Flag.all {
    if operation.sets(flag) { live.flags[Int(flag)] = false }
  }

  if operation.form.reads_target { live.add(:register(target)) }
  if operation.reads_carry { live.add(:flag(:c)) }
  if source is :register(register) { live.add(:register(register)) }
  live
}

table flags_read(test_made: Test) -> [Bool; flag_count] {
  //                  z      c      n      v
  :always         => [false, false, false, false]
  :zero           => [true, false, false, false]
  :below          => [false, true, false, false]
  :negative       => [false, false, true, false]
  :overflow       => [false, false, false, true]
  :below_or_equal => [true, true, false, false]
  :less           => [false, false, true, true]
  :less_or_equal  => [true, false, true, true]
}
