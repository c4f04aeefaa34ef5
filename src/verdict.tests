// Tests of what a verdict means. Those of what it costs are in cost.tests.
import random
import ./assembly
import ./assumptions { Comparison }
import ./helpers {
  random_instruction, random_routine, random_start, small_assumptions, small_inputs, wide_pair,
}
import ./machine { Computation, Instruction, Jump }

// ---- Getting an answer

pub const ample = 1 << 23

pub fn compare_text(outputs: Str, before: Str, after: Str, budget: Budget = ample) -> Verdict {
  compare(
    assembly.parse("observe {outputs}\n{before}"),
    assembly.parse("observe {outputs}\n{after}"),
    budget,
    each(Order.all),
  )
}

fn compare_wide(before: Routine, after: Routine) -> Verdict {
  compare(before, after, 1 << 21, ordering.suggest(before, after))
}

// A verdict, or the mistake that was found in its place.
pub type Answer = verdict(Verdict) | mistake(BadAssumption)

pub fn answer_of(
  before: Routine,
  after: Routine,
  budget: Budget,
  order: Order,
  given: Machine? = none,
) -> Answer {
  verdict = compare(before, after, budget, order, given) catch mistake { return :mistake(mistake) }
  :verdict(verdict)
}

// Leaves out the input that's shown, since any of several may be right.
fn Answer.gist(self) -> Text {
  match self {
    :verdict(:equal) => "equal"
    :verdict(:different(_)) => "different"
    :verdict(:undecided) => "undecided"
    :mistake(:leaves_no_input(at)) => "{at} leaves no input"
    :mistake(:assumes_more(at, _)) => "{at} assumes more"
  }
}

// ---- Plain versions, which use no diagrams

fn agree_at(before: Routine, after: Routine, input: Machine) -> Bool {
  (a, b) = (before.run(input), after.run(input))
  before.outputs.all(place => a.value(place) == b.value(place))
}

// The plain version tries every input that can matter to a generated routine.
fn agree_everywhere(before: Routine, after: Routine) -> Bool {
  small_inputs().all(input => agree_at(before, after, input))
}

// The plain version of an answer's gist keeps a list of the inputs that are still allowed.
fn plain_answer(before: Routine, after: Routine) -> Text {
  var inputs = small_inputs()
  for at, assumption in before.assumed {
    inputs.retain(input => assumption.holds(input))
    if inputs.is_empty() { return "{at} leaves no input" }
  }

  for at, assumption in after.assumed {
    if inputs.any(input => not assumption.holds(input)) { return "{at} assumes more" }
  }

  if inputs.all(input => agree_at(before, after, input)) { "equal" } else { "different" }
}

// ---- Generated pairs

// Returns a routine, and a copy with one instruction replaced. That often makes no difference, or
// one that only a few inputs show.
fn random_pair(seed: u32) -> (Routine, Routine) {
  var rng = random.new(seed)
  size = 1 + rng.below(16)
  before = random_routine(edit rng, size)
  var instructions = before.instructions
  at = instructions.size - 1 - rng.below(size)
  instructions[at] = random_instruction(edit rng, at, instructions.size)
  (before, Routine { ..before, instructions })
}

fn with_r0_masked(routine: Routine, mask: u8) -> Routine {
  first =
    Instruction.compute(Computation { operation: :bit_and, target: 0, source: :constant(mask) })
  rest = routine.instructions.map(instruction => match instruction {
    :jump(jump) => Instruction.jump(Jump { ..jump, to: jump.to + 1 })
    else => instruction
  })

  Routine { ..routine, instructions: [first] + rest }
}

// The second routine keeps some of the first one's assumptions, and sometimes has others too.
fn assuming_pair(seed: u32) -> (Routine, Routine) {
  (before, changed) = random_pair(seed)
  var rng = random.new(~seed), after = changed
  var assumed = small_assumptions(edit rng, rng.below(6))
  if rng.below(2) == 0 {
    // This change is harmless if r0 has no bits outside the mask, as it's often assumed not to.
    mask = u8(rng.below(256))
    after = with_r0_masked(before, mask)
    is_clear = Comparison {
      left: [:register(0)],
      mask: u32(~mask),
      relation: :at_most,
      right: :number(rng.below(3)),
    }

    assumed.push(Assumption { line: assumed.size + 1, comparisons: [is_clear] })
  }

  var kept = assumed.filter(_ => rng.below(2) == 0)
  if rng.below(3) == 0 { kept.append(small_assumptions(edit rng, 2)) }
  (Routine { ..before, assumed }, Routine { ..after, assumed: kept })
}

// ---- Equal or different

test "routines are equal exactly when trying every input says so" (seed: u32, order: Order) {
  (before, after) = random_pair(seed)
  match compare(before, after, ample, order) {
    :equal => expect agree_everywhere(before, after)
    :different(_) => expect not agree_everywhere(before, after)
    :undecided => panic("these routines are small")
  }
}

test "the generated pairs include plenty that are equal and plenty that aren't" {
  equal = List
    .filled_by(200, seed => random_pair(u32(seed)))
    .count(((before, after)) => compare(before, after, ample, :bits) is :equal)
  expect 50 <= equal <= 150
}

test "verdicts on wide routines match the machine" (seed: u32) {
  var rng = random.new(seed)
  for _ in 0..10 {
    (before, after) = wide_pair(edit rng)
    match compare_wide(before, after) {
      :equal => for _ in 0..500 { expect agree_at(before, after, random_start(edit rng)) }
      :different(difference) => expect not agree_at(before, after, difference.input)
      :undecided => {}
    }
  }
}

test "the wide pairs include plenty that are equal, and few that are undecided" {
  var rng = random.new(1)
  verdicts = List.filled_by(200, _ => {
    (before, after) = wide_pair(edit rng)
    compare_wide(before, after)
  })

  expect verdicts.count(verdict => verdict is :equal) >= 20
  expect verdicts.count(verdict => verdict is :undecided) <= 20
}

// These build one function in two ways, so they'd be different if a large table ever lost a node.
test "the laws of wide arithmetic hold" {
  set_time_limit(120s)
  sum = List.filled_by(8, r => "adc r{r}, r{r + 8}\n").join("")
  swapped_sum = List.filled_by(8, r => "adc r{r + 8}, r{r}\nmov r{r}, r{r + 8}\n").join("")
  (outputs, first, second) = each(
    ("r0, r1, r2, r3, r4, r5, r6, r7, z, c, n, v", sum[..], swapped_sum[..]),
    ("r5, z, n, c", "mulh r5, r12", "mulh r12, r5\nmov r5, r12"),
    ("r3, z, n", "add r3, r9\nmul r3, r14", "mul r3, r14\nmul r9, r14\nadd r3, r9"),
  )

  before = assembly.parse("observe {outputs}\n{first}")
  after = assembly.parse("observe {outputs}\n{second}")
  expect compare(before, after, 1 << 26, ordering.suggest(before, after)) is :equal
}

test "a change to any one bit of any output is found" {
  register = each(0..16)
  mask = u8(1) << each(0..8)
  expect compare_text("r{register}", "", "xor r{register}, {mask}") == :different(Difference {
    input: Machine {},
    readings: [Reading { place: :register(register), before: 0, after: mask }],
  })
}

test "the one input in 2^132 that separates two routines is found" {
  var trap = "jnz end\njnc end\njnn end\njnv end\n", input = Machine { flags: [true; 4] }
  for register in 0..16 {
    input.registers[register] = u8(200 + register)
    trap.add("cmp r{register}, {200 + register}\njne end\n")
  }

  expect compare_text("r0", "", "{trap}not r0\nend:") == :different(Difference {
    input,
    readings: [Reading { place: :register(0), before: 200, after: 55 }],
  })
}

// ---- Scratch registers

test "scratch registers and flags aren't compared" {
  by_scratch = "mov r2, r0\nmov r0, r1\nmov r1, r2"
  by_xor = "xor r0, r1\nxor r1, r0\nxor r0, r1"
  expect compare_text("r0, r1, c, v", by_scratch, by_xor) is :equal
  expect compare_text("r0, r1, {each("r2", "z", "n")}", by_scratch, by_xor) is :different(_)
}

test "overwriting any scratch register at the end changes nothing" (
  seed: u32,
  scratch: machine.Register,
  source: machine.Source,
  order: Order,
) {
  var rng = random.new(seed)
  before = random_routine(edit rng, 12)
  if before.outputs.has(:register(scratch)) { return }
  overwrite =
    machine.Instruction.compute(machine.Computation { operation: :mov, target: scratch, source })
  after = Routine { ..before, instructions: before.instructions + [overwrite] }
  expect compare(before, after, ample, order) is :equal
}

test "a leftover value that reaches an output is a difference" {
  expect compare_text("r0", "mov r5, 0\nadd r0, r5", "add r0, r5") is :different(_)
  expect compare_text("r0", "add r0, r1", "adc r0, r1") is :different(_)
}

// ---- Running out of nodes

test "a small budget gives the same verdict or none, and more memory never loses one" (
  seed: u32,
  order: Order,
) {
  (before, after) = random_pair(seed)
  expected = compare(before, after, ample, order)
  var budget = diagram.min_budget, was_decided = false
  while budget < 1 << 17 {
    verdict = compare(before, after, budget, order)
    expect verdict == expected or (verdict is :undecided and not was_decided)
    was_decided = verdict is not :undecided
    budget += budget / 4
  }
}

test "running out of nodes in either routine is undecided, even if they're the same" {
  (before, after) = each(("mulh r0, r1", ""), ("", "mulh r0, r1"), ("mulh r0, r1", "mulh r0, r1"))
  expect compare_text("r0", before, after, 1 << 16) is :undecided
  expect compare_text("r0", before, after) is not :undecided
}

// Reversing the bits makes the comparisons start at the wrong end of the order. The diagrams then
// fit, but merging them has so many parts that most of them are forgotten.
test "a step whose partial results swamp the budget is undecided, and doesn't run on" {
  var largest = ""
  for r in 0..8 {
    largest.add("shr r{r}\nrol r15\n".repeat(8) + "mov r{r}, r15\n")
  }

  for r in 1..8 { largest.add("cmp r0, r{r}\njhs s{r}\nmov r0, r{r}\ns{r}:\n") }
  routine = assembly.parse("observe r0\n{largest}")
  expect compare(routine, routine, 1 << 20, :bits) is :undecided
}

// ---- Assumptions

test "with assumptions, the answer is the one from trying every input, or none in a small budget" (
  seed: u32,
  order: Order,
) {
  (before, after) = assuming_pair(seed)
  expected = plain_answer(before, after)
  expect answer_of(before, after, ample, order).gist() == expected
  var budget = diagram.min_budget
  while budget < 1 << 17 {
    answer = answer_of(before, after, budget, order)
    expect answer.gist() == expected or answer is :verdict(:undecided)
    budget += budget / 4
  }
}

test "the pairs with assumptions have plenty of each answer, and some are equal only by them" {
  pairs = List.filled_by(400, seed => assuming_pair(u32(seed)))
  answers = pairs.map(((before, after)) => answer_of(before, after, ample, :bits))
  expect answers.count(answer => answer is :verdict(:different(_))) >= 50
  expect answers.count(answer => answer is :mistake(:leaves_no_input(_))) >= 20
  expect answers.count(answer => answer is :mistake(:assumes_more(_, _))) >= 20
  var rescued = 0
  for at, (before, after) in pairs {
    if answers[at] is :verdict(:equal) and not agree_everywhere(before, after) { rescued += 1 }
  }

  expect rescued >= 20
}

// ---- A given input

test "a given input is shown if it's allowed and separates, and otherwise changes nothing" (
  seed: u32,
  order: Order,
) {
  (before, after) = assuming_pair(seed)
  var rng = random.new(seed)
  usual = answer_of(before, after, ample, order, none)
  for _ in 0..8 {
    input = random_start(edit rng)
    answer = answer_of(before, after, ample, order, input)
    if not before.allows(input) or agree_at(before, after, input) or usual is :mistake(_) {
      expect answer == usual
      small = diagram.min_budget << rng.below(6)
      expect answer_of(before, after, small, order, input)
        == answer_of(before, after, small, order, none)
    } else {
      readings = before.outputs.map(place => Reading {
        place,
        before: before.run(input).value(place),
        after: after.run(input).value(place),
      })

      expect answer == :verdict(:different(Difference { input, readings }))
    }
  }
}

test "given inputs with different results are often allowed, often not, and often meet a mistake" {
  var shown = 0, not_allowed = 0, mistaken = 0
  for seed in 0..1000 {
    (before, after) = assuming_pair(u32(seed))
    var rng = random.new(u32(seed))
    input = random_start(edit rng)
    if agree_at(before, after, input) { continue }
    if not before.allows(input) {
      not_allowed += 1
    } else if answer_of(before, after, ample, :bits, input) is :mistake(_) {
      mistaken += 1
    } else {
      shown += 1
    }
  }

  expect shown >= 50 and not_allowed >= 50 and mistaken >= 10
}
