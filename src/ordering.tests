import ./assembly

fn suggested(first: Str, second: Str) -> Order {
  suggest(assembly.parse("observe r0\n{first}"), assembly.parse("observe r0\n{second}"))
}

test "registers are kept together only if a product reaches an output" {
  expect suggested("add r0, r1", "") == :bits
  expect suggested("mul r0, r1", "") == :registers
  expect suggested("", "mulh r1, 3\nadd r0, r1") == :registers
  expect suggested("mul r1, r0", "mulh r1, r0") == :bits
}
