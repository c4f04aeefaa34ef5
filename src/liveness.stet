// Finds the places that are live at each point of a routine, which are those whose values may still
// affect an output. Nothing else needs a diagram, so work on scratch values costs no nodes.
import ./assumptions { Assumption, Comparison }
import ./machine {
  Computation, Flag, Jump, Machine, Place, Routine, Test, flag_count, register_count,
}

pub data Places {
  registers: [Bool; register_count] = [false; register_count],
  flags: [Bool; flag_count] = [false; flag_count],
}

pub const every_place = Places { registers: [true; register_count], flags: [true; flag_count] }

pub fn Places.has(self, place: Place) -> Bool {
  match place {
    :register(register) => @registers[register]
    :flag(flag) => @flags[Int(flag)]
  }
}

fn Places.add(edit self, place: Place) {
  match place {
    :register(register) => @registers[register] = true
    :flag(flag) => @flags[Int(flag)] = true
  }
}

fn Places.union(self, other: Places) -> Places {
  claim every at in 0..register_count {
    result.registers[at] == (@registers[at] or other.registers[at])
  }

  claim every at in 0..flag_count { result.flags[at] == (@flags[at] or other.flags[at]) }

  var union = self
  for at in 0..register_count { union.registers[at] = @registers[at] or other.registers[at] }
  for at in 0..flag_count { union.flags[at] = @flags[at] or other.flags[at] }
  union
}

// Returns the places that are live before each instruction, and then those at the end.
pub fn live_places(routine: Routine) -> List<Places> {
  claim describes(result, routine)

  size = routine.instructions.size
  var live = List.filled(size + 1, Places {})
  for place in routine.outputs { live[size].add(place) }
  for at in reverse 0..size {
    // Jumps only go forward, so each entry is final once it's written, and one pass is enough.
    invariant every done in at..size { follows_from_later(live, routine, done) }

    live[at] = match routine.instructions[at] {
      :compute(computation) => before_computation(computation, live[at + 1])
      :jump(jump) => before_jump(jump, live[jump.to], live[at + 1])
    }
  }

  live
}

// Returns the places whose starting values may affect the outputs of either routine, or whether the
// first one allows the input.
pub fn places_that_matter(first: Routine, second: Routine) -> List<Place> {
  live = live_places(first)[0].union(live_places(second)[0])
  named = assumptions.named_by(first.assumed)
  machine.all_places.filter(place => live.has(place) or named.has(place))
}

// Returns the places whose starting values may affect the outputs of either routine, and those that
// a chain of the first one's assumptions ties to them.
pub fn tied_to_outputs(first: Routine, second: Routine) -> Places {
  var tied = live_places(first)[0].union(live_places(second)[0]), earlier = Places {}
  while tied != earlier {
    earlier = tied
    for assumption in first.assumed {
      if not tied.has_any_of(assumption) { continue }
      for comparison in assumption.comparisons { tied = tied.union(places_in(comparison)) }
    }
  }

  tied
}

pub fn Places.has_any_of(self, assumption: Assumption) -> Bool {
  machine.all_places.any(place => @has(place) and assumption.names(place))
}

pub fn places_in(comparison: Comparison) -> Places {
  claim every place: Place {
    if comparison.names(place) { result.has(place) }
  }

  var places = Places {}
  for place in comparison.left { places.add(place) }
  if comparison.right is :value(value) {
    for place in value { places.add(place) }
  }

  places
}

// Says whether a computation writes anything that's live after it.
pub fn is_needed(computation: Computation, live_after: Places) -> Bool {
  operation = computation.operation
  (operation.form.writes_target and live_after.registers[computation.target])
    or Flag.all.any(flag => operation.sets(flag) and live_after.has(:flag(flag)))
}

fn before_jump(jump: Jump, if_taken: Places, otherwise: Places) -> Places {
  if jump.test is :always {
    return if jump.when { if_taken } else { otherwise }
  }

  Places { flags: flags_read(jump.test) }.union(if_taken).union(otherwise)
}

fn before_computation(computation: Computation, live_after: Places) -> Places {
  if not is_needed(computation, live_after) { return live_after }

  Computation { operation, target, source } = computation
  var live = live_after
  if operation.form.writes_target { live.registers[target] = false }
  for flag in Flag.all {
    if operation.sets(flag) { live.flags[Int(flag)] = false }
  }

  if operation.form.reads_target { live.add(:register(target)) }
  if operation.reads_carry { live.add(:flag(:c)) }
  if source is :register(register) { live.add(:register(register)) }
  live
}

table flags_read(test_made: Test) -> [Bool; flag_count] {
  //                  z      c      n      v
  :always         => [false, false, false, false]
  :zero           => [true, false, false, false]
  :below          => [false, true, false, false]
  :negative       => [false, false, true, false]
  :overflow       => [false, false, false, true]
  :below_or_equal => [true, true, false, false]
  :less           => [false, false, true, true]
  :less_or_equal  => [true, false, true, true]
}

// Two starting states that agree in the places that matter give the same outputs.
pub proof fn other_places_change_no_output(
  first: Routine,
  second: Routine,
  a: Machine,
  b: Machine,
) {
  require every place in places_that_matter(first, second) { a.value(place) == b.value(place) }
  claim every place in first.outputs { first.run(a).value(place) == first.run(b).value(place) }
  claim every place in second.outputs { second.run(a).value(place) == second.run(b).value(place) }

  runs_stay_alike(first, live_places(first), 0, a, b)
  runs_stay_alike(second, live_places(second), 0, a, b)
}

// If one of two such states is allowed, so is the other.
pub proof fn other_places_break_no_assumption(
  first: Routine,
  second: Routine,
  a: Machine,
  b: Machine,
) {
  require every place in places_that_matter(first, second) { a.value(place) == b.value(place) }
  claim first.allows(a) == first.allows(b)

  assumptions.only_named_places_matter(first.assumed, a, b)
}

pub spec fn describes(live: [Places], routine: Routine) -> Bool {
  size = routine.instructions.size
  live.size == size + 1
    and every place in routine.outputs { live[size].has(place) }
    and every at in 0..size { follows_from_later(live, routine, at) }
}

spec fn follows_from_later(live: [Places], routine: Routine, at: Int) -> Bool {
  live[at] == match routine.instructions[at] {
    :compute(computation) => before_computation(computation, live[at + 1])
    :jump(jump) => before_jump(jump, live[jump.to], live[at + 1])
  }
}

pub spec fn are_alike(a: Machine, b: Machine, live: Places) -> Bool {
  every at in 0..register_count { not live.registers[at] or a.registers[at] == b.registers[at] }
    and every at in 0..flag_count { not live.flags[at] or a.flags[at] == b.flags[at] }
}

proof fn computation_stays_alike(
  computation: Computation,
  live_after: Places,
  a: Machine,
  b: Machine,
) {
  require are_alike(a, b, before_computation(computation, live_after))
  claim are_alike(a.after(computation), b.after(computation), live_after)
}

pub proof fn runs_stay_alike(routine: Routine, live: [Places], at: Size, a: Machine, b: Machine) {
  require describes(live, routine), at <= routine.instructions.size, are_alike(a, b, live[at])
  claim every place in routine.outputs {
    machine.run_from(routine, at, a).value(place) == machine.run_from(routine, at, b).value(place)
  }

  decreases routine.instructions.size - at

  if at == routine.instructions.size { return }
  match routine.instructions[at] {
    :compute(computation) => {
      computation_stays_alike(computation, live[at + 1], a, b)
      runs_stay_alike(routine, live, at + 1, a.after(computation), b.after(computation))
    }
    :jump(jump) => {
      next = if a.passes(jump.test) == jump.when { jump.to } else { at + 1 }
      runs_stay_alike(routine, live, next, a, b)
    }
  }
}
