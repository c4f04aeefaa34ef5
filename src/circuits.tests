import ./helpers { levels_of, value_in }
import ./machine { Machine }

const everything = Places { registers: [true; register_count], flags: [true; flag_count] }
const used: List<Place> = [:register(1), :flag(:z), :flag(:c), :flag(:n), :flag(:v)]

test "each operation matches the machine, for every pair of bytes and either carry" {
  set_time_limit(120s)
  computation = Computation { operation: each(Operation.all), target: 1, source: :register(2) }
  var store = Store(1 << 23)
  state = State.unknown(edit store, :bits, everything).after(edit store, computation, everything)
  for input in 0..1 << 17 {
    var start = Machine {}
    start.registers[1] = u8.wrap(input)
    start.registers[2] = u8.wrap(input >> 8)
    start.flags[Int(Flag.c)] = input >> 16 == 1
    levels = levels_of(start, :bits)
    end = start.after(computation)
    expect used.all(place => value_in(store, state, place, levels) == end.value(place))
  }
}

test "an operation changes just what the machine does" (
  computation: Computation,
  start: Machine,
  order: Order,
) {
  var store = Store(1 << 23)
  state = State.unknown(edit store, order, everything).after(edit store, computation, everything)
  levels = levels_of(start, order)
  for place in machine.all_places {
    expect value_in(store, state, place, levels) == start.after(computation).value(place)
  }
}

test "each jump's test matches the machine, for every setting of the flags" {
  test_made = each(Test.all)
  var store = Store(1 << 13)
  passes = State.unknown(edit store, :bits, everything).passes(edit store, test_made)
  for setting in 0..16 {
    var start = Machine {}
    for at in 0..flag_count { start.flags[at] = (setting >> at) & 1 == 1 }
    expect store.evaluate(passes, levels_of(start, :bits)) == start.passes(test_made)
  }
}

test "a starting state is recovered from its levels" (start: Machine, order: Order) {
  values = levels_of(start, order)
  var levels = List<diagram.Level>()
  for level, is_set in values {
    if is_set { levels.push(level) }
  }

  expect order.machine_with(levels) == start
}
