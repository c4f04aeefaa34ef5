// Why one well-chosen input can stand for all of them. None of this is ever run.
part of verdict

const place_count = register_count + flag_count

// An input that separates the routines, if any does.
spec fn worst_input(before: Routine, after: Routine) -> Machine {
  opaque

  search(before, after, Machine {}, 0, 0) else Machine {}
}

// Tries each value from `value` up in the place at `at`, and every value in the later places, until
// the routines disagree.
spec fn search(before: Routine, after: Routine, start: Machine, at: Int, value: Int) -> Machine? {
  require 0 <= at <= place_count, 0 <= value <= 256
  decreases (place_count - at, 256 - value)
  claim if result is some(found) { not agree_on(before, after, found) }

  if at == place_count {
    return if agree_on(before, after, start) { none } else { start }
  }

  if value == 256 { return none }
  search(before, after, with_value(start, at, u8(value)), at + 1, 0)
    else search(before, after, start, at, value + 1)
}

spec fn with_value(start: Machine, at: Int, value: u8) -> Machine {
  require 0 <= at < place_count

  var next = start
  if at < register_count {
    next.registers[at] = value
  } else {
    next.flags[at - register_count] = value == 1
  }

  next
}

spec fn value_at(start: Machine, at: Int) -> u8 {
  require 0 <= at < place_count

  if at < register_count { start.registers[at] } else { u8(Int(start.flags[at - register_count])) }
}

proof fn search_finds(
  before: Routine,
  after: Routine,
  target: Machine,
  start: Machine,
  at: Int,
  value: Int,
) {
  require 0 <= value <= if 0 <= at < place_count { value_at(target, at) } else { 0 }
  require 0 <= at <= place_count, not agree_on(before, after, target)
  require every r in 0..register_count { r >= at or start.registers[r] == target.registers[r] }
  require every f in 0..flag_count {
    register_count + f >= at or start.flags[f] == target.flags[f]
  }

  claim search(before, after, start, at, value) is not none
  decreases (place_count - at, 256 - value)

  if at == place_count { return }

  if value < value_at(target, at) {
    search_finds(before, after, target, start, at, value + 1)
  } else {
    search_finds(before, after, target, with_value(start, at, u8(value)), at + 1, 0)
  }
}

proof fn worst_input_separates(before: Routine, after: Routine, start: Machine) {
  require agree_on(before, after, worst_input(before, after))
  claim agree_on(before, after, start)

  if not agree_on(before, after, start) { search_finds(before, after, start, Machine {}, 0, 0) }
}

proof fn equal_words_agree(store: Store, a: Word, b: Word) {
  require has_word(store, a), has_word(store, b), every bit in 0..8 { a[bit] == b[bit] }
  claim byte_of(a) == byte_of(b)

  prove every bit in 0..8 { a[bit].answer == b[bit].answer }
}
