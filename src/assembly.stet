// Reads a routine from its assembly text. README.md describes the language.
part assume_line

import ./assumptions { Assumption, Comparison, Operand, Relation, Value, is_flag }
import ./machine {
  Computation, Instruction, Jump, Machine, Operation, Place, Register, Routine, Source, Test,
}

// The line is none for a problem with the routine as a whole.
pub data SyntaxError { line: Int?, message: Text }

// A problem with the line that's being read.
type BadLine { message: Text }

// Without a label, a jump goes to the end.
type OpenJump { test: Test, when: Bool, label: Text? }

type Statement =
  | blank
  | observe(List<Place>)
  | assume(List<Comparison>)
  | compute(Computation)
  | jump(OpenJump)

type Line { label: Text?, statement: Statement }

fn Line.is_instruction(self) -> Bool { @statement is :compute(_) | :jump(_) }

const space_or_tab = ascii_set(" \t")

pub fn parse(text: Str) -> Routine {
  claim if succeeds { spells(read_lines(text), result) }
  claim if succeeds { assumes_only_at_start(read_lines(text)) }

  assemble(read_lines(text))
}

// Says that a routine has the lines' instructions and assumptions, in order and with no others, and
// observes just the places that they list.
spec fn spells(lines: [Line], routine: Routine) -> Bool {
  routine.instructions.size == position(lines, lines.size)
    and (every at in 0..lines.size { is_assembled(lines, at, routine.instructions) })
    and assumes(lines, routine.assumed)
    and every place: Place { routine.outputs.has(place) == observes(lines, place) }
}

// Says that nothing has run when an `assume` line is reached, so "here" is "at the start".
spec fn assumes_only_at_start(lines: [Line]) -> Bool {
  every at in 0..lines.size {
    if lines[at].statement is :assume(_) { position(lines, at) == 0 }
  }
}

// The number of instructions above a line.
spec fn position(lines: [Line], at: Int) -> Int {
  require 0 <= at <= lines.size

  lines[..at].count(line => line.is_instruction())
}

spec fn is_assembled(lines: [Line], at: Int, instructions: [Instruction]) -> Bool {
  require 0 <= at < lines.size

  instruction = instructions.get(position(lines, at))
  match lines[at].statement {
    :blank | :observe(_) | :assume(_) => true
    :compute(computation) => instruction is some(:compute(made)) and made == computation
    :jump(open) => instruction is some(:jump(jump)) and is_resolved(lines, at, open, jump)
  }
}

// A jump goes to the instruction that follows its label, which is on a later line.
spec fn is_resolved(lines: [Line], at: Int, open: OpenJump, jump: Jump) -> Bool {
  require 0 <= at < lines.size

  jump.test == open.test
    and jump.when == open.when
    and if open.label is none {
      jump.to == position(lines, lines.size)
    } else {
      any later in at + 1..lines.size {
        lines[later].label == open.label and jump.to == position(lines, later)
      }
    }
}

spec fn observes(lines: [Line], place: Place) -> Bool {
  any line in lines { line.statement is :observe(places) and places.has(place) }
}

// Says that there's one assumption for each `assume` line, with that line's number.
spec fn assumes(lines: [Line], assumed: [Assumption]) -> Bool {
  assumed.size == assumed_above(lines, lines.size)
    and every at in 0..lines.size { is_assumed(lines, at, assumed) }
}

spec fn assumed_above(lines: [Line], at: Int) -> Int {
  require 0 <= at <= lines.size

  lines[..at].count(line => line.statement is :assume(_))
}

spec fn is_assumed(lines: [Line], at: Int, assumed: [Assumption]) -> Bool {
  require 0 <= at < lines.size

  :assume(comparisons) = lines[at].statement else return true
  assumed.get(assumed_above(lines, at)) is some(assumption)
    and assumption.line == at + 1
    and assumption.comparisons == comparisons
}

fn read_lines(text: Str) -> List<Line> {
  // Every line is read, so one that can't be read has the whole routine refused.
  claim if succeeds {
    result.size == text.lines().size and every at, line in text.lines() {
      result[at].label == label_in(line) and result[at].statement == statement_in(line)
    }
  }

  // No label is defined twice.
  claim if succeeds {
    every b in 0..result.size {
      every a in 0..b {
        result[a].label is none or result[a].label != result[b].label
      }
    }
  }

  claim if succeeds { assumes_only_at_start(result) }

  var lines = List<Line>(), labels = Set<Text>(), has_instruction = false
  for at, line in text.lines() {
    invariant every done in 0..at {
      lines[done].label == label_in(text.lines()[done])
        and lines[done].statement == statement_in(text.lines()[done])
    }

    invariant every done in lines {
      if done.label is some(name) { labels.has(name) }
    }

    invariant assumes_only_at_start(lines) and (has_instruction or position(lines, lines.size) == 0)

    next = read_line(line, edit labels) catch problem {
      fail SyntaxError { line: at + 1, message: problem.message }
    }

    if has_instruction and next.statement is :assume(_) {
      message = "an assumption must come before the first instruction"
      fail SyntaxError { line: at + 1, message }
    }

    has_instruction = has_instruction or next.is_instruction()
    lines.push(next)
  }

  lines
}

// `labels` has those that are defined so far.
fn read_line(line: Str, edit labels: Set<Text>) -> Line {
  if line.trim().chars.first_where(c => could_break_line(c)) is some(character) {
    name = "U+{Int(character).hex(4).upper_ascii()}"
    fail BadLine { message: "{name} can't be inside a line, which has to end with LF or CR LF" }
  }

  label = label_in(line)
  if label is some(name) {
    if labels.has(name) {
      fail BadLine { message: "the label `{name}` is already defined" }
    }

    labels.add(name)
  }

  Line { label, statement: statement_in(line) }
}

// At a control character or a separator, an editor or a terminal may start a new line, or erase
// part of this one. The rest of a comment would then look like an instruction.
fn could_break_line(character: Char) -> Bool {
  character != '\t'
    and character is '\u{0}'..='\u{1f}' | '\u{7f}'..='\u{9f}' | '\u{2028}' | '\u{2029}'
}

// Drops any comment, and cuts what's left at its label's colon, if it has one. A colon in an
// assumption joins registers instead, but `assume:` is a label.
fn cut_at_label(line: Str) -> (Str, Str?) {
  code = line.cut(';').0
  (first, rest) = code.cut(':')
  is_in_assumption = rest is not none
    and first.trim().strip_prefix("assume") is some(after)
    and after.find_in(space_or_tab) == 0
  if is_in_assumption { (code, none) } else { (first, rest) }
}

fn label_in(line: Str) -> Text? {
  (first, some(_)) = cut_at_label(line) else return none
  label = first.trim()
  is_name = label.get(0) is some(initial)
    and not initial.is_digit()
    and label.bytes.all(byte => byte.is_letter() or byte.is_digit() or byte == '_')
  if not is_name { fail BadLine { message: "`{label}` can't be a label" } }
  label
}

// Returns what comes after any label and before any comment.
fn code_in(line: Str) -> Str {
  (first, rest) = cut_at_label(line)
  (rest else first).trim()
}

fn statement_in(line: Str) -> Statement {
  // Nothing but white space, a label and a comment is ever passed over.
  claim if succeeds { (result is :blank) == code_in(line).is_empty() }

  code = code_in(line)
  if code.is_empty() { return :blank }

  mnemonic = code[..code.find_in(space_or_tab) else code.size]
  listed = code[mnemonic.size..]
  operands = if listed.is_empty() {
    List<Str>()
  } else {
    listed.split(',').map(part => part.trim())
  }

  if mnemonic == "observe" {
    if operands.is_empty() {
      fail BadLine { message: "`observe` needs a register or a flag" }
    }

    :observe(operands.map(operand => parse_place(operand)))
  } else if mnemonic == "assume" {
    :assume(parse_comparisons(listed))
  } else if mnemonic == "ret" {
    if not operands.is_empty() { fail BadLine { message: "`ret` takes no operands" } }
    :jump(OpenJump { test: :always, when: true, label: none })
  } else if condition_of(mnemonic) is some((test_made, when)) {
    [label] = operands else fail BadLine { message: "`{mnemonic}` takes one label" }
    :jump(OpenJump { test: test_made, when, label })
  } else {
    :compute(parse_computation(mnemonic, operands))
  }
}

fn assemble(lines: [Line]) -> Routine {
  claim if succeeds { spells(lines, result) and not result.outputs.is_empty() }

  (labels, size) = find_labels(lines)
  var instructions = List<Instruction>()
  for at, line in lines {
    invariant instructions.size == position(lines, at)
    invariant every done in 0..at { is_assembled(lines, done, instructions) }

    match line.statement {
      :blank | :observe(_) | :assume(_) => {}
      :compute(computation) => instructions.push(:compute(computation))
      :jump(open) => {
        jump = resolve(open, at, labels, size)
        instructions.push(:jump(jump))
      }
    }
  }

  // With no outputs, any two routines would be equal.
  outputs = observed_places(lines)
  if outputs.is_empty() {
    fail SyntaxError { line: none, message: "no outputs: add a line such as `observe r0`" }
  }

  Routine { instructions, outputs, assumed: assumptions_in(lines) }
}

// Where a label is, among the lines and among the instructions.
type Target { at: Size, position: Size }

// Also returns the number of instructions.
fn find_labels(lines: [Line]) -> (Map<Text, Target>, Size) {
  claim result.1 == position(lines, lines.size)
  claim every name, target in result.0 { is_label(lines, name, target) }

  var labels = Map<Text, Target>(), size: Size = 0
  for at, line in lines {
    invariant size == position(lines, at)

    if line.label is some(name) { labels[name] = Target { at, position: size } }
    if line.is_instruction() { size += 1 }
  }

  (labels, size)
}

spec fn is_label(lines: [Line], name: Text, target: Target) -> Bool {
  target.at < lines.size
    and lines[target.at].label == name
    and target.position == position(lines, target.at)
}

fn resolve(open: OpenJump, at: Size, labels: Map<Text, Target>, size: Size) -> Jump {
  label = open.label else return Jump { test: open.test, when: open.when, to: size }
  target = labels.get(label)
    else fail SyntaxError { line: at + 1, message: "there's no label `{label}`" }
  if target.at <= at {
    fail SyntaxError { line: at + 1, message: "the jump back to `{label}` could loop" }
  }

  Jump { test: open.test, when: open.when, to: target.position }
}

fn observed_places(lines: [Line]) -> List<Place> {
  claim every place: Place { result.has(place) == observes(lines, place) }

  proof machine.every_place_is_listed()
  machine.all_places.filter(
    place => lines.any(line => line.statement is :observe(places) and places.has(place))
  )
}

fn assumptions_in(lines: [Line]) -> List<Assumption> {
  claim assumes(lines, result)

  var assumed = List<Assumption>()
  for at, line in lines {
    if line.statement is :assume(comparisons) {
      assumed.push(Assumption { line: at + 1, comparisons })
    }
  }

  assumed
}

table condition_of(mnemonic: Str) -> (Test, Bool)? {
  "jmp"          => (:always, true)
  "jz" or "jeq"  => (:zero, true)
  "jnz" or "jne" => (:zero, false)
  "jc" or "jlo"  => (:below, true)
  "jnc" or "jhs" => (:below, false)
  "jn"           => (:negative, true)
  "jnn"          => (:negative, false)
  "jv"           => (:overflow, true)
  "jnv"          => (:overflow, false)
  "jls"          => (:below_or_equal, true)
  "jhi"          => (:below_or_equal, false)
  "jlt"          => (:less, true)
  "jge"          => (:less, false)
  "jle"          => (:less_or_equal, true)
  "jgt"          => (:less_or_equal, false)
  else           => none
}

spec fn is_taken(mnemonic: Str, state: Machine) -> Bool {
  condition_of(mnemonic) is some((test_made, when)) and state.passes(test_made) == when
}

// Each jump is taken just when README.md says. Both routines are read by the same table, so
// comparing them is no check on it.
pub proof fn jumps_do_as_named(start: Machine, target: Register, source: Source, b: u8) {
  require source.gives(start, b)
  claim is_taken("jmp", start)
  claim is_taken("jz", start) == start.flag(:z) and is_taken("jnz", start) != start.flag(:z)
  claim is_taken("jc", start) == start.flag(:c) and is_taken("jnc", start) != start.flag(:c)
  claim is_taken("jn", start) == start.flag(:n) and is_taken("jnn", start) != start.flag(:n)
  claim is_taken("jv", start) == start.flag(:v) and is_taken("jnv", start) != start.flag(:v)

  spec a = start.registers[target]
  spec compared = start.after(Computation { operation: :cmp, target, source })
  claim is_taken("jeq", compared) == (a == b) and is_taken("jne", compared) == (a != b)
  claim is_taken("jlo", compared) == (a < b) and is_taken("jls", compared) == (a <= b)
  claim is_taken("jhi", compared) == (a > b) and is_taken("jhs", compared) == (a >= b)

  spec (x, y) = (i8.wrap(a), i8.wrap(b))
  claim is_taken("jlt", compared) == (x < y) and is_taken("jle", compared) == (x <= y)
  claim is_taken("jgt", compared) == (x > y) and is_taken("jge", compared) == (x >= y)
}

// An operation is written by its name, without any "bit_" in front.
fn operation_of(mnemonic: Str) -> Operation? {
  Operation.all.first_where(operation => operation.name.trim_prefix("bit_") == mnemonic)
}

fn parse_computation(mnemonic: Str, operands: [Str]) -> Computation {
  operation = operation_of(mnemonic)
    else fail BadLine { message: "there's no instruction `{mnemonic}`" }
  if operation.form is :unary {
    [only] = operands else fail BadLine { message: "`{mnemonic}` takes one register" }
    target = parse_register(only)
    return Computation { operation, target, source: :register(target) }
  }

  [first, second] = operands
    else fail BadLine { message: "`{mnemonic}` takes a register, and then a register or a number" }
  Computation { operation, target: parse_register(first), source: parse_source(second) }
}

// What the functions below accept, in the words of a message.
const any_register = "a register from r0 to r15"
pub const any_place = "{any_register}, or z, c, n or v"
pub const any_constant = "a number from -128 to 255"

fn register_of(word: Str) -> Register? {
  register = try Register.of(try (try word.strip_prefix("r")).parse_digits(10))
  if word == "r{register}" { register } else { none }
}

fn parse_register(word: Str) -> Register {
  register_of(word) else fail BadLine { message: "`{word}` isn't {any_register}" }
}

pub fn place_of(word: Str) -> Place? {
  if register_of(word) is some(register) { return :register(register) }
  :flag(try machine.Flag.from_name(word))
}

fn parse_place(word: Str) -> Place {
  place_of(word) else fail BadLine { message: "`{word}` isn't {any_place}" }
}

pub fn constant_of(word: Str) -> u8? {
  number = try number_of(word)
  if not -128 <= number <= 255 { return none }
  u8.wrap(number)  // A negative number stands for its two's complement.
}

fn parse_source(word: Str) -> Source {
  if register_of(word) is some(register) { return :register(register) }
  if constant_of(word) is some(byte) { return :constant(byte) }
  fail BadLine { message: "`{word}` isn't {any_register}, or {any_constant}" }
}

fn number_of(word: Str) -> Int? {
  if word.strip_prefix("0x") is some(digits) { return digits.parse_digits(16) }
  if word.strip_prefix("0b") is some(digits) { return digits.parse_digits(2) }
  word.to_int()
}
