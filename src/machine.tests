// Runs one operation, and returns the target register and the flags that are then set.
fn try_operation(operation: Operation, target: u8, source: u8, flags: Str = "") -> (u8, Text) {
  var start = Machine {}
  start.registers[3] = target
  for flag in Flag.all { start.flags[Int(flag)] = flags.contains(flag.name) }
  end = start.after(Computation { operation, target: 3, source: :constant(source) })
  (end.registers[3], Flag.all.filter(flag => end.flag(flag)).map(flag => flag.name).join(""))
}

test "adding and subtracting set every flag" {
  expect try_operation(:add, 2, 3, "zcnv") == (5, "")
  expect try_operation(:add, 0x7f, 1) == (0x80, "nv")
  expect try_operation(:add, 0x80, 0x80) == (0, "zcv")
  expect try_operation(:adc, 0xff, 0, "c") == (0, "zc")
  expect try_operation(:sub, 0, 1) == (0xff, "cn")
  expect try_operation(:sub, 0x80, 1, "c") == (0x7f, "v")
  expect try_operation(:sbc, 5, 5, "c") == (0xff, "cn")
  expect try_operation(:cmp, 5, 5) == (5, "z")
  expect try_operation(:neg, 0, 1) == (0xff, "cn")
  expect try_operation(:neg, 0, 0x80) == (0x80, "cnv")
}

test "logic and products leave carry and overflow alone, and a move leaves every flag" {
  expect try_operation(:mov, 9, 0, "n") == (0, "n")
  expect try_operation(:mul, 200, 3, "cv") == (0x58, "cv")
  expect try_operation(:mulh, 0xff, 0xff) == (0xfe, "n")
  expect try_operation(:bit_and, 0b1100, 0b1010, "zc") == (0b1000, "c")
  expect try_operation(:bit_or, 0b1100, 0b1010, "v") == (0b1110, "v")
  expect try_operation(:bit_xor, 0b1100, 0b1010) == (0b0110, "")
  expect try_operation(:bit_test, 0b1100, 0b0011) == (0b1100, "z")
  expect try_operation(:bit_not, 0, 0x0f) == (0xf0, "n")
  expect try_operation(:swap, 0, 0x1e) == (0xe1, "n")
}

test "a shift puts the bit that falls out in the carry flag" {
  expect try_operation(:shl, 0, 0x81, "c") == (0x02, "c")
  expect try_operation(:shr, 0, 0x81, "cv") == (0x40, "cv")
  expect try_operation(:sar, 0, 0x82, "c") == (0xc1, "n")
  expect try_operation(:rol, 0, 0x40, "c") == (0x81, "n")
  expect try_operation(:ror, 0, 0x03, "c") == (0x81, "cn")
}

test "a jump skips instructions only when its test has the answer that it names" {
  when = each(false, true)
  routine = Routine {
    instructions: [
      :jump(Jump { test: :zero, when, to: 2 }),
      :compute(Computation { operation: :mov, target: 0, source: :constant(7) }),
    ],
    outputs: [:register(0)],
  }

  expect routine.run(Machine {}).registers[0] == if when { 7 } else { 0 }
}

test "a jump has to go forward, and at most to the end" {
  to = each(0..4)
  jump = Instruction.jump(Jump { test: :always, when: true, to })
  expect jumps_forward([Instruction.jump(Jump { test: :always, when: true, to: 1 }), jump])
    == (to == 2)
}
