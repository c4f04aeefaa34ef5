fn registers(numbers: [machine.Register]) -> Value { numbers.map(r => Place.register(r)) }

// r0 to r3 hold 0x18, 0xfc, 0x01 and 0x80, and only c is set.
fn sample() -> Machine {
  var start = Machine { flags: [false, true, false, false] }
  for at, byte in [0x18, 0xfc, 0x01, 0x80] { start.registers[at] = u8(byte) }
  start
}

fn reads_as(number: Int, left: Value, is_signed: Bool = false, mask: u32 = no_mask) -> Bool {
  Comparison { is_signed, left, mask, relation: :equal, right: :number(number) }.holds(sample())
}

test "a value is read high byte first" {
  expect reads_as(0xfc, registers([1]))
  expect reads_as(0xfc18, registers([1, 0])) and reads_as(0x18fc, registers([0, 1]))
  expect reads_as(0x8001_fc18, registers([3, 2, 1, 0]))
  expect reads_as(1, [:flag(:c)]) and reads_as(0, [:flag(:z)])
}

test "a signed value takes its sign from its own top bit, after the mask" {
  expect reads_as(-4, registers([1]), is_signed: true)
  expect reads_as(-1000, registers([1, 0]), is_signed: true)
  expect reads_as(0x01_fc18, registers([2, 1, 0]), is_signed: true)
  expect reads_as(-0x7ffe_03e8, registers([3, 2, 1, 0]), is_signed: true)
  expect reads_as(-16, registers([1]), is_signed: true, mask: 0xf0)
  expect reads_as(0x7c, registers([1]), is_signed: true, mask: 0x7f)
}

test "each relation is what its symbol says, and only the left value is masked" (
  start: Machine,
  mask: u8,
  is_signed: Bool,
) {
  other = each(0, 1)
  (x, y) = (start.registers[0] & mask, start.registers[other])
  (a, b) = if is_signed { (Int(i8.wrap(x)), Int(i8.wrap(y))) } else { (Int(x), Int(y)) }
  (left, right) = (registers([0]), Operand.value(registers([other])))
  held = Relation.all.filter(
    relation => Comparison { is_signed, left, mask, relation, right }.holds(start)
  )

  expect held.map(relation => relation.symbol).join(" ")
    == if a < b { "!= < <=" } else if a == b { "== <= >=" } else { "!= > >=" }
}

test "a line needs one of its comparisons to hold, and a list needs all of its lines" {
  carry = Comparison { left: [:flag(:c)], relation: :greater, right: :value([:flag(:v)]) }
  zero = Comparison { left: registers([2]), relation: :equal, right: :number(0) }
  either = Assumption { line: 1, comparisons: [zero, carry] }
  expect all_hold([], sample()) and all_hold([either], sample())
  expect not all_hold([either, Assumption { line: 2, comparisons: [zero] }], sample())
  expect machine.all_places.filter(place => either.names(place))
    == [Place.register(2), :flag(:c), :flag(:v)]
}
