// Tests of what a check costs. Each has to be decided in a budget that's too small for wasted work.
// test/speed.sh has the checks that are timed.
import random
import ./assembly
import ./diagram { Budget }
import ./helpers { pick }
import ./ordering { Order }
import ./verdict { ample, answer_of, compare, compare_text }

// Returns the smallest power of two that's enough to compare a routine with itself.
fn budget_for(text: Str, order: Order) -> Budget {
  routine = assembly.parse("observe r0\n{text}")
  var budget = diagram.min_budget
  while answer_of(routine, routine, budget, order) is :verdict(:undecided) { budget *= 2 }
  budget
}

// `#` stands for a register's number, and `@` for a round's.
const range_checks: List<Text> = [
  "cmp r#, LIMIT\njhi out\n",
  "cmp r#, LIMIT\njlo out\n",
  "cmp r#, LIMIT\njle ok#\nret\nok#:\n",
  "assume r# <= LIMIT\n",
]

const masked_round = "shl r0\nmov r15, 0\nsbc r15, 0\nand r15, KEY\nxor r0, r15\n"

const branching_rounds: List<Text> = [
  "shl r0\njnc end@\nxor r0, KEY\nend@:\n",
  "test r0, 0x80\njz else@\nshl r0\nxor r0, KEY\njmp end@\nelse@: shl r0\nend@:\n",
  "shl r0\njnc end@\njn high@\nxor r0, KEY\njmp end@\nhigh@: xor r0, KEY\nend@:\n",
]

test "work on scratch registers takes no nodes" {
  expect compare_text("r0", "mulh r1, r2\nmulh r1, r3\nmulh r1, r0", "", diagram.min_budget)
    is :equal
}

test "a wide sum is decided even if it has a product that never runs" {
  sum = List.filled_by(8, r => "adc r{r}, r{r + 8}\n").join("")
  before = assembly.parse("observe r0, r7\n{sum}ret\nmul r0, r1")
  after = assembly.parse("observe r0, r7\n{sum}")
  expect compare(before, after, ample, ordering.suggest(before, after)) is :equal
}

test "assumptions about unused registers add to the budget, and don't multiply it" (
  seed: u32,
  order: Order,
) {
  set_time_limit(120s)
  var rng = random.new(seed), unused = "", used = pick<Text>(edit rng, ["", "assume r0 < 200\n"])
  for r in 2..8 {
    limit = "r{r} {pick<Str>(edit rng, ["<=", ">", "!="])} {1 + rng.below(254)}"
    unused.add("assume {limit}{pick<Str>(edit rng, ["", "", "", " or r9 < r8", " or v == 1"])}\n")
  }

  for_assumptions = budget_for(unused + used, order)
  used.add("and r1, {rng.below(16)}\n")
  for round in 0..6 {
    jump = pick<Str>(edit rng, ["jnc", "jn", "jhi", "jlt"])
    used.add("add r0, {rng.below(256)}\n{jump} s{round}\nswap r0\nadd r0, r1\ns{round}:\n")
  }

  apart = for_assumptions + budget_for(used, order)
  routine = assembly.parse("observe r0\n{unused}{used}")
  expect compare(routine, routine, apart, order) is :equal
}

test "behind range checks, branches need little more budget than masks that do the same" (
  seed: u32,
) {
  set_time_limit(120s)
  var rng = random.new(seed), checks = "", masked = "", branching = ""
  (check, key) = (pick(edit rng, range_checks), "{1 + 2 * rng.below(128)}")
  for r in 1..=7 {
    checks.add(check.replace("#", "{r}").replace("LIMIT", "{1 + rng.below(126)}"))
    masked.add("xor r0, r{r}\n{masked_round.repeat(3)}")
    branching.add("xor r0, r{r}\n")
    for bit in 0..3 {
      branching.add(pick(edit rng, branching_rounds).replace("@", "{r}_{bit}"))
    }
  }

  [first, second] =
    [masked, branching].map(body => "{checks}{body.replace("KEY", key)}out:") else never
  (before, after) = (assembly.parse("observe r0\n{first}"), assembly.parse("observe r0\n{second}"))
  expect compare(before, after, budget_for(first, :bits) * 3 / 2, :bits) is :equal
}

// For all inputs, this product of two 16-bit numbers would take hundreds of megabytes.
test "branches aren't worked out in full for inputs that a tight limit rules out" {
  var text: Text = each("assume r1:r0 <= 10\n", "cmp r1, 0\njne out\ncmp r0, 10\njhi out\n")
  text.add("mov r4, 0\nmov r5, 0\n")
  for bit in 0..16 {
    text.add("shl r4\nrol r5\nshl r2\nrol r3\njnc s{bit}\nadd r4, r0\nadc r5, r1\ns{bit}:\n")
  }

  expect compare_text("r4, r5", "{text}out:", "{text}out:") is :equal
}

test "comparisons aren't combined in full for inputs that tight limits rule out" {
  limits = List.filled_by(8, r => "assume r{r} <= 3\n").join("")
  checks = List.filled_by(4, r => "cmp r{r}, r{r + 4}\njlo out\n").join("")
  text = "{limits}{checks}not r9\nout:"
  expect compare_text("r9", text, text, 1 << 20) is :equal
}
