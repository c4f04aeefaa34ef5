// Reads a routine from its assembly text. README.md describes the language.
import ./machine {
  Computation, Instruction, Jump, Operation, Place, Register, Routine, Source, Test,
}

// The line is none for a problem with the routine as a whole.
pub data SyntaxError { line: Int?, message: Text }

// A problem with the line that's being read.
type BadLine { message: Text }

// A jump whose label may not have been seen yet. Without a label, it goes to the end.
type OpenJump { at: Size, line: Int, test: Test, when: Bool, label: Text? }

type Assembler {
  instructions: List<Instruction> = [],
  labels: Map<Text, Size> = Map(),
  jumps: List<OpenJump> = [],
  outputs: List<Place> = [],
}

const blank = ascii_set(" \t")

pub fn parse(text: Str) -> Routine {
  var assembler = Assembler {}
  for index, line in text.trim_prefix("\u{feff}").lines() {
    assembler.read_line(line, index + 1) catch problem {
      fail SyntaxError { line: index + 1, message: problem.message }
    }
  }

  assembler.resolve_jumps()

  // With no outputs, any two routines would be equal.
  if assembler.outputs.is_empty() {
    fail SyntaxError { line: none, message: "no outputs: add a line such as `observe r0`" }
  }

  outputs = machine.all_places.filter(place => assembler.outputs.has(place))
  Routine { instructions: assembler.instructions, outputs }
}

fn Assembler.read_line(edit self, line: Str, line_number: Int) {
  if has_hidden_break(line) {
    fail BadLine { message: "a line has to end with LF or CR LF" }
  }

  (code, _) = line.cut(';')
  (first, rest) = code.cut(':')
  if rest is not none { @define_label(first.trim()) }
  statement = (rest else first).trim()
  if statement.is_empty() { return }

  mnemonic = statement[..statement.find_in(blank) else statement.size]
  listed = statement[mnemonic.size..]
  operands = if listed.is_empty() {
    List<Str>()
  } else {
    listed.split(',').map(part => part.trim())
  }

  if mnemonic == "observe" {
    if operands.is_empty() {
      fail BadLine { message: "`observe` needs a register or a flag" }
    }

    for operand in operands { @outputs.push_unique(parse_place(operand)) }
  } else if mnemonic == "ret" {
    if not operands.is_empty() { fail BadLine { message: "`ret` takes no operands" } }
    @add_jump(:always, true, none, line_number)
  } else if condition_of(mnemonic) is some((test_made, when)) {
    [label] = operands else fail BadLine { message: "`{mnemonic}` takes one label" }
    @add_jump(test_made, when, label, line_number)
  } else {
    @instructions.push(:compute(parse_computation(mnemonic, operands)))
  }
}

// An editor may start a new line at one of these, and a comment would then swallow that line.
const other_line_breaks: List<Text> = ["\r", "\u{85}", "\u{2028}", "\u{2029}"]

fn has_hidden_break(line: Str) -> Bool {
  other_line_breaks.any(line_break => line.trim().contains(line_break))
}

fn Assembler.define_label(edit self, label: Str) {
  is_name = label.get(0) is some(first)
    and not first.is_digit()
    and label.bytes.all(byte => byte.is_letter() or byte.is_digit() or byte == '_')
  if not is_name { fail BadLine { message: "`{label}` can't be a label" } }
  if @labels.has(label) {
    fail BadLine { message: "the label `{label}` is already defined" }
  }

  @labels[label] = @instructions.size
}

// Holds the jump's place with one that does nothing, until `resolve_jumps` replaces it.
fn Assembler.add_jump(edit self, test_made: Test, when: Bool, take label: Text?, line: Int) {
  at = @instructions.size
  @jumps.push(OpenJump { at, line, test: test_made, when, label })
  @instructions.push(:jump(Jump { test: :always, when: true, to: at + 1 }))
}

fn Assembler.resolve_jumps(edit self) {
  for jump in @jumps {
    var to = @instructions.size
    if jump.label is some(label) {
      to = @labels.get(label)
        else fail SyntaxError { line: jump.line, message: "there's no label `{label}`" }
      if to <= jump.at {
        fail SyntaxError { line: jump.line, message: "the jump back to `{label}` could loop" }
      }
    }

    @instructions[jump.at] = :jump(Jump { test: jump.test, when: jump.when, to })
  }
}

table condition_of(mnemonic: Str) -> (Test, Bool)? {
  "jmp"          => (:always, true)
  "jz" or "jeq"  => (:zero, true)
  "jnz" or "jne" => (:zero, false)
  "jc" or "jlo"  => (:below, true)
  "jnc" or "jhs" => (:below, false)
  "jn"           => (:negative, true)
  "jnn"          => (:negative, false)
  "jv"           => (:overflow, true)
  "jnv"          => (:overflow, false)
  "jls"          => (:below_or_equal, true)
  "jhi"          => (:below_or_equal, false)
  "jlt"          => (:less, true)
  "jge"          => (:less, false)
  "jle"          => (:less_or_equal, true)
  "jgt"          => (:less_or_equal, false)
  else           => none
}

// An operation is written by its name, without any "bit_" in front.
fn operation_of(mnemonic: Str) -> Operation? {
  Operation.all.first_where(operation => operation.name.trim_prefix("bit_") == mnemonic)
}

fn parse_computation(mnemonic: Str, operands: [Str]) -> Computation {
  operation = operation_of(mnemonic)
    else fail BadLine { message: "there's no instruction `{mnemonic}`" }
  if operation.form is :unary {
    [only] = operands else fail BadLine { message: "`{mnemonic}` takes one register" }
    target = parse_register(only)
    return Computation { operation, target, source: :register(target) }
  }

  [first, second] = operands
    else fail BadLine { message: "`{mnemonic}` takes a register, and then a register or a number" }
  Computation { operation, target: parse_register(first), source: parse_source(second) }
}

fn register_of(word: Str) -> Register? {
  register = try Register.of(try (try word.strip_prefix("r")).parse_digits(10))
  if word == "r{register}" { register } else { none }
}

fn parse_register(word: Str) -> Register {
  register_of(word) else fail BadLine { message: "`{word}` isn't a register from r0 to r15" }
}

fn parse_place(word: Str) -> Place {
  if register_of(word) is some(register) { return :register(register) }
  flag = machine.Flag.from_name(word)
    else fail BadLine { message: "`{word}` isn't a register from r0 to r15, or z, c, n or v" }
  :flag(flag)
}

fn parse_source(word: Str) -> Source {
  if register_of(word) is some(register) { return :register(register) }
  if number_of(word) is some(number) and -128 <= number <= 255 {
    return :constant(u8.wrap(number))  // A negative number stands for its two's complement.
  }

  fail BadLine { message: "`{word}` isn't a register from r0 to r15, or a number from -128 to 255" }
}

fn number_of(word: Str) -> Int? {
  if word.strip_prefix("0x") is some(digits) { return digits.parse_digits(16) }
  if word.strip_prefix("0b") is some(digits) { return digits.parse_digits(2) }
  word.to_int()
}
