// Why one well-chosen input can stand for all of them. None of this is ever run.
part of verdict

const place_count = register_count + flag_count

// How many assumptions an input meets, before the first that it breaks.
spec fn met_count(assumed: [Assumption], start: Machine) -> Int {
  opaque

  claim 0 <= result <= assumed.size
  claim every count in 0..=assumed.size { meets_first(count, assumed, start) == (count <= result) }

  assumed.find_where(assumption => not assumption.holds(start)) else assumed.size
}

// Each answer says that no input ranks above some number. From the lowest, the ranks are for inputs
// that get further and further through the first routine's assumptions, those that agree, those
// that don't, and those that break earlier and earlier assumptions of the second routine.
spec fn rank(before: Routine, after: Routine, start: Machine) -> Int {
  opaque

  met = met_count(before.assumed, start)
  if met < before.assumed.size { return met }
  unmet = after.assumed.size - met_count(after.assumed, start)
  if unmet == 0 and agree_on(before, after, start) { met } else { met + 1 + unmet }
}

// An input of the highest rank.
spec fn worst_input(before: Routine, after: Routine) -> Machine {
  opaque

  search(before, after, Machine {}, 0, 0)
}

// Tries each value from `value` up in the place at `at`, and every value in the later places.
spec fn search(before: Routine, after: Routine, start: Machine, at: Int, value: Int) -> Machine {
  require 0 <= at <= place_count, 0 <= value <= 255
  decreases (place_count - at, 256 - value)

  if at == place_count { return start }
  first = search(before, after, with_value(start, at, u8(value)), at + 1, 0)
  if value == 255 { return first }
  other = search(before, after, start, at, value + 1)
  if rank(before, after, first) >= rank(before, after, other) { first } else { other }
}

spec fn with_value(start: Machine, at: Int, value: u8) -> Machine {
  require 0 <= at < place_count

  var next = start
  if at < register_count {
    next.registers[at] = value
  } else {
    next.flags[at - register_count] = value == 1
  }

  next
}

spec fn value_at(start: Machine, at: Int) -> u8 {
  require 0 <= at < place_count

  if at < register_count { start.registers[at] } else { u8(Int(start.flags[at - register_count])) }
}

proof fn search_finds(
  before: Routine,
  after: Routine,
  target: Machine,
  start: Machine,
  at: Int,
  value: Int,
) {
  require 0 <= value <= if 0 <= at < place_count { value_at(target, at) } else { 0 }
  require 0 <= at <= place_count
  require every r in 0..register_count { r >= at or start.registers[r] == target.registers[r] }
  require every f in 0..flag_count {
    register_count + f >= at or start.flags[f] == target.flags[f]
  }

  claim rank(before, after, search(before, after, start, at, value)) >= rank(before, after, target)
  decreases (place_count - at, 256 - value)

  if at == place_count { return }

  if value < value_at(target, at) {
    search_finds(before, after, target, start, at, value + 1)
  } else {
    search_finds(before, after, target, with_value(start, at, u8(value)), at + 1, 0)
  }
}

proof fn worst_input_separates(before: Routine, after: Routine) {
  claim if is_fine(before, after, worst_input(before, after)) {
    every start: Machine { is_fine(before, after, start) }
  }

  none_ranks_higher(before, after)
}

proof fn worst_input_meets_most(before: Routine, after: Routine, count: Size) {
  require count <= before.assumed.size
  require not meets_first(count, before.assumed, worst_input(before, after))
  claim every start: Machine { not meets_first(count, before.assumed, start) }

  none_ranks_higher(before, after)
}

proof fn worst_input_breaks_first(before: Routine, after: Routine, count: Size) {
  require count <= after.assumed.size
  require if before.allows(worst_input(before, after)) {
    meets_first(count, after.assumed, worst_input(before, after))
  }

  claim every start: Machine {
    if before.allows(start) { meets_first(count, after.assumed, start) }
  }

  none_ranks_higher(before, after)
}

proof fn none_ranks_higher(before: Routine, after: Routine) {
  claim every start: Machine {
    rank(before, after, start) <= rank(before, after, worst_input(before, after))
  } by {
    search_finds(before, after, start, Machine {}, 0, 0)
  }
}
