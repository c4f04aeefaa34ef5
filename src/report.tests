test "the advice names the budget, and suggests a larger one only if there is one" {
  expect advice(1500, :bits)
    == "The diagrams don't fit in 1500 bytes. Try --order registers, or a larger --memory.\n"
  expect advice(diagram.max_budget, :registers)
    == "The diagrams don't fit in 3G. Try --order bits.\n"
}
