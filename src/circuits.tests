import random
import ./helpers { levels_of, random_comparison, random_registers, random_start, value_in }
import ./machine { Machine }

const used: List<Place> = [:register(1), :flag(:z), :flag(:c), :flag(:n), :flag(:v)]

test "each operation matches the machine, for every pair of bytes and either carry" {
  set_time_limit(120s)
  computation = Computation { operation: each(Operation.all), target: 1, source: :register(2) }
  var store = Store(1 << 23)
  state = State.unknown(edit store, :bits, liveness.every_place)
    .after(edit store, computation, liveness.every_place)
  for input in 0..1 << 17 {
    var start = Machine {}
    start.registers[1] = u8.wrap(input)
    start.registers[2] = u8.wrap(input >> 8)
    start.flags[Int(Flag.c)] = input >> 16 == 1
    levels = levels_of(start, :bits)
    end = start.after(computation)
    expect used.all(place => value_in(store, state, place, levels) == end.value(place))
  }
}

test "an operation changes just what the machine does" (
  computation: Computation,
  start: Machine,
  order: Order,
) {
  var store = Store(1 << 23)
  state = State.unknown(edit store, order, liveness.every_place)
    .after(edit store, computation, liveness.every_place)
  levels = levels_of(start, order)
  for place in machine.all_places {
    expect value_in(store, state, place, levels) == start.after(computation).value(place)
  }
}

test "each jump's test matches the machine, for every setting of the flags" {
  test_made = each(Test.all)
  var store = Store(1 << 13)
  passes = State.unknown(edit store, :bits, liveness.every_place).passes(edit store, test_made)
  for setting in 0..16 {
    var start = Machine {}
    for at in 0..flag_count { start.flags[at] = (setting >> at) & 1 == 1 }
    expect store.evaluate(passes, levels_of(start, :bits)) == start.passes(test_made)
  }
}

// Makes the left side's highest bytes the same as the right side's, so that a lower one decides.
fn tie_high_bytes(edit start: Machine, comparison: Comparison, count: Size) {
  for at, place in comparison.left[..count] {
    :register(register) = place else return
    start.registers[register] = match comparison.right {
      :value(value) => start.value(value[at])
      :number(number) => u8.wrap(number >> (8 * (comparison.left.size - 1 - at)))
    }
  }
}

test "a comparison's diagram says where it holds" (seed: u32, order: Order) {
  var rng = random.new(seed), store = Store(1 << 24)
  registers = random_registers(edit rng, if order is :bits { 6 } else { 2 })
  state = State.unknown(edit store, order, liveness.every_place)
  for _ in 0..10 {
    comparison = random_comparison(edit rng, registers)
    holds = state.meets(edit store, comparison)
    for _ in 0..100 {
      var start = random_start(edit rng)
      tie_high_bytes(edit start, comparison, rng.below(comparison.left.size + 1))
      expect store.evaluate(holds, levels_of(start, order)) == comparison.holds(start)
    }
  }
}

test "a starting state is recovered from its levels" (start: Machine, order: Order) {
  values = levels_of(start, order)
  var levels = List<diagram.Level>()
  for level, is_set in values {
    if is_set { levels.push(level) }
  }

  expect order.machine_with(levels) == start
}
