// Writes routines as assembly text, for the reader's tests. The spellings come from README.md, and
// nothing is shared with the reader.
import random
import ./assumptions { Comparison, Relation }
import ./helpers { pick }
import ./machine { Computation, Flag, Operation, Place, Routine, Test }

pub table mnemonic_of(operation: Operation) -> Str {
  :mov      => "mov"
  :add      => "add"
  :adc      => "adc"
  :sub      => "sub"
  :sbc      => "sbc"
  :cmp      => "cmp"
  :neg      => "neg"
  :mul      => "mul"
  :mulh     => "mulh"
  :bit_and  => "and"
  :bit_or   => "or"
  :bit_xor  => "xor"
  :bit_test => "test"
  :bit_not  => "not"
  :swap     => "swap"
  :shl      => "shl"
  :shr      => "shr"
  :sar      => "sar"
  :rol      => "rol"
  :ror      => "ror"
}

pub fn takes_one_operand(operation: Operation) -> Bool {
  operation is :neg | :bit_not | :swap | :shl | :shr | :sar | :rol | :ror
}

table jump_mnemonics(test_made: Test, when: Bool) -> Str {
  :always         | _     => "jmp"
  :zero           | true  => "jz jeq"
  :zero           | false => "jnz jne"
  :below          | true  => "jc jlo"
  :below          | false => "jnc jhs"
  :negative       | true  => "jn"
  :negative       | false => "jnn"
  :overflow       | true  => "jv"
  :overflow       | false => "jnv"
  :below_or_equal | true  => "jls"
  :below_or_equal | false => "jhi"
  :less           | true  => "jlt"
  :less           | false => "jge"
  :less_or_equal  | true  => "jle"
  :less_or_equal  | false => "jgt"
}

pub fn spellings_of(value: u8) -> List<Text> {
  number = Int(value)
  [
    "{number}",
    "{i8.wrap(value)}",
    "0x{number.hex(1)}",
    "0x{number.hex(2).upper_ascii()}",
    "0b{number.to_radix(2, 8)}",
  ]
}

pub fn name_of(place: Place) -> Text {
  match place {
    :register(register) => "r{register}"
    :flag(:z) => "z"
    :flag(:c) => "c"
    :flag(:n) => "n"
    :flag(:v) => "v"
  }
}

fn space(edit rng: random.Rng) -> Str { pick<Str>(edit rng, ["", "", " ", "\t", "  \t "]) }

fn statement(edit rng: random.Rng, mnemonic: Str, operands: [Text]) -> Text {
  spaced = operands.map(operand => "{space(edit rng)}{operand}{space(edit rng)}")
  "{mnemonic}{pick<Str>(edit rng, [" ", "\t"])}{spaced.join(",")}"
}

fn computation_text(edit rng: random.Rng, computation: Computation) -> Text {
  var operands: List<Text> = ["r{computation.target}"]
  if not takes_one_operand(computation.operation) {
    operands.push(match computation.source {
      :register(register) => "r{register}"
      :constant(value) => pick(edit rng, spellings_of(value))
    })
  }

  statement(edit rng, mnemonic_of(computation.operation), operands)
}

table symbol_of(relation: Relation) -> Str {
  :equal    => "=="
  :unequal  => "!="
  :less     => "<"
  :at_most  => "<="
  :greater  => ">"
  :at_least => ">="
}

fn gap(edit rng: random.Rng) -> Str { pick<Str>(edit rng, [" ", "\t", "  \t "]) }

fn number_text(edit rng: random.Rng, number: Int) -> Text {
  if number < 0 { return "{number}" }
  pick<Text>(edit rng, ["{number}", "0{number}", "0x{number.hex(1)}", "0b{number.to_radix(2, 1)}"])
}

fn value_text(places: [Place]) -> Text { places.map(place => name_of(place)).join(":") }

fn comparison_text(edit rng: random.Rng, comparison: Comparison) -> Text {
  var text = if comparison.is_signed { "signed{gap(edit rng)}" } else { "" }
  text.add(value_text(comparison.left))
  if comparison.mask != assumptions.no_mask {
    text.add("{space(edit rng)}&{space(edit rng)}{number_text(edit rng, comparison.mask)}")
  }

  right = match comparison.right {
    :value(value) => value_text(value)
    :number(number) => number_text(edit rng, number)
  }

  "{text}{space(edit rng)}{symbol_of(comparison.relation)}{space(edit rng)}{right}"
}

pub fn assumption_text(edit rng: random.Rng, comparisons: [Comparison]) -> Text {
  spaced = comparisons.map(
    comparison => "{gap(edit rng)}{comparison_text(edit rng, comparison)}{gap(edit rng)}"
  )

  "{space(edit rng)}assume{spaced.join("or").trim_end()}"
}

// Some labels differ only in case, or look like a register or an instruction.
fn label_at(position: Int) -> Text {
  awkward: List<Text> = ["a", "A", "r1", "ret", "_", "observe", "z", "a1", "assume", "assumed"]
  awkward.get(position) else "label_{position}"
}

// Returns the routine's lines, without their ends, in one of the many ways to write it.
pub fn lines_of(edit rng: random.Rng, routine: Routine) -> List<Text> {
  size = routine.instructions.size
  var lines = List<Text>()
  for at in 0..=size {
    is_target = routine.instructions.any(each => each is :jump(jump) and jump.to == at)
    label = if is_target or rng.below(4) == 0 { "{label_at(at)}{space(edit rng)}:" } else { "" }
    code = match routine.instructions.get(at) {
      none => ""
      some(:compute(computation)) => computation_text(edit rng, computation)
      some(:jump(jump)) if jump.test is :always and jump.to == size and rng.below(2) == 0 => "ret"
      some(:jump(jump)) => {
        mnemonic = pick(edit rng, jump_mnemonics(jump.test, jump.when).words().list())
        statement(edit rng, mnemonic, [label_at(jump.to)])
      }
    }

    if rng.below(2) == 0 {
      lines.push("{label}{space(edit rng)}{code}")
    } else {
      lines.append([label, code])
    }

    if rng.below(8) == 0 { lines.push("unused_{at}:") }
  }

  var outputs = routine.outputs.map(place => name_of(place))
  outputs.push(pick(edit rng, outputs))
  rng.shuffle(edit outputs)
  for group in outputs.chunks(1 + rng.below(4)) {
    lines.insert(rng.below(lines.size + 1), statement(edit rng, "observe", group))
  }

  comments: List<Text> = ["", "", "", ";", "; not r0", ";a: jmp a ; observe r7", " ; 90\u{b0}, r1"]
  lines.map(line => "{space(edit rng)}{line}{space(edit rng)}{pick(edit rng, comments)}")
}

pub fn file_of(edit rng: random.Rng, lines: [Text]) -> Text {
  line_end = pick<Str>(edit rng, ["\n", "\r\n"])
  mark = pick<Str>(edit rng, ["", "\u{feff}"])
  "{mark}{lines.join(line_end)}{pick(edit rng, ["", line_end])}"
}
