import random
import unicode
import ./helpers { pick, random_comparison, random_registers, wide_routine }
import ./writer { assumption_text, file_of, lines_of, mnemonic_of, spellings_of, takes_one_operand }

fn compute(operation: Operation, target: Register, source: Source) -> Instruction {
  :compute(Computation { operation, target, source })
}

// Returns the problem with a routine that has these lines, below one that names an output.
fn problem_with(lines: Str) -> Text {
  _ = parse("observe r0\n{lines}") catch e { return "{e.line else 0}: {e.message}" }
  "no problem"
}

test "every part of the language is read" {
  routine = parse("""
    ; A comment: with a colon.
    observe c, r15
    start:\tmov r1, 0x1F  ; Another.
      and r15,r1

      jge done
      add r1, -1
      ret
    again_2:
      test r2 , 0b101
      not r3
    done:
    observe r2, c
    """)

  expect routine.outputs == [Place.register(2), :register(15), :flag(:c)]
  expect routine.instructions == [
    compute(:mov, 1, :constant(31)),
    compute(:bit_and, 15, :register(1)),
    :jump(Jump { test: :less, when: false, to: 7 }),
    compute(:add, 1, :constant(255)),
    :jump(Jump { test: :always, when: true, to: 7 }),
    compute(:bit_test, 2, :constant(5)),
    compute(:bit_not, 3, :register(3)),
  ]
}

fn any_routine(edit rng: random.Rng) -> Routine {
  registers = random_registers(edit rng, 1 + rng.below(machine.register_count))
  wide_routine(edit rng, registers, rng.below(40))
}

test "a routine reads back the same, however it's written" (seed: u32) {
  var rng = random.new(seed)
  routine = any_routine(edit rng)
  lines = lines_of(edit rng, routine)
  expect parse(file_of(edit rng, lines)) == routine
}

test "every operation is read with every register, and every number in every spelling" {
  operation = each(Operation.all)
  var text = "observe r0\n", expected = List<Instruction>()
  for target in 0..machine.register_count {
    start = "{mnemonic_of(operation)} r{target}"
    if takes_one_operand(operation) {
      text.add("{start}\n")
      expected.push(compute(operation, target, :register(target)))
      continue
    }

    for source in 0..machine.register_count {
      text.add("{start}, r{source}\n")
      expected.push(compute(operation, target, :register(source)))
    }

    for value in 0..256 {
      for number in spellings_of(u8(value)) {
        text.add("{start}, {number}\n")
        expected.push(compute(operation, target, :constant(u8(value))))
      }
    }
  }

  expect parse(text).instructions == expected
}

const bad_lines: List<Text> = [
  "nop",
  "r0",
  ",",
  "# note",
  "// note",
  "ADD r0, 1",
  "add r0",
  "add r0, 1,",
  "add r0,, 1",
  "add r0, 1 2",
  "add r0, r1 r2",
  "add r0, 1 not r0",
  "add,r0, 1",
  "add r0, 1.5",
  "add r0, 1x",
  "add r0, 0x1g",
  "add r0, --1",
  "add\u{a0}r0, 1",
  "not r0 r1",
  "not r0, r0",
  "not 1",
  "ret 0",
  "jmp",
  "jmp nowhere",
  "jz one, two",
  "observe r0 r1",
  "observe r0,",
  "x: y: ret",
  "x y:",
  "back: jmp back",
  "\u{0}",
]

test "a bad line is refused wherever it is, and its number is given" (seed: u32) {
  var rng = random.new(seed)
  routine = any_routine(edit rng)
  good = lines_of(edit rng, routine)
  for bad in bad_lines {
    at = rng.below(good.size + 1)
    lines = good[..at] + [bad + pick<Str>(edit rng, ["", " ; why"])] + good[at..]
    _ = parse(file_of(edit rng, lines)) catch e {
      expect (bad, e.line) == (bad, some(at + 1))
      continue
    }

    panic("`{bad}` was accepted")
  }
}

test "the first error is the one that's reported" {
  expect problem_with("a:\na:\nnop") == "3: the label `a` is already defined"
  expect problem_with("a:\nnop\na:") == "3: there's no instruction `nop`"
  expect problem_with("a:\na: nop") == "3: the label `a` is already defined"
  expect problem_with("jz gone\njz lost") == "2: there's no label `gone`"
}

test "a file from Windows is read" {
  expect parse("\u{feff}observe r0\r\nnot r0\r\n") == parse("observe r0\nnot r0")
}

test "a comment can't swallow a line that follows another kind of line break" {
  (line_break, name) =
    each(("\r", "U+000D"), ("\u{85}", "U+0085"), ("\u{2028}", "U+2028"), ("\u{2029}", "U+2029"))
  expect problem_with("; Adds one.{line_break}add r0, 1")
    == "2: {name} can't be inside a line, which has to end with LF or CR LF"
  expect parse("observe r0 ; out{line_break}add r0, 1{line_break}") fails SyntaxError {
    line: 1,
    ..,
  }

  expect problem_with("add r0, 1 ; Adds one.\r\r\nnot r0\r") == "no problem"
}

test "a comment can't swallow a line that follows a page break or a vertical tab" {
  line_break = each("\u{c}", "\u{b}")
  expect parse("observe r0\n; Adds one.{line_break}add r0, 1") fails SyntaxError { line: 2, .. }
  expect problem_with("add r0, 1 ; Adds one.\n\u{c}\n\u{c}not r0") == "no problem"
}

// Unicode's tables say which characters can move what follows them to another line, or hide it.
test "a comment may hold any character that can't break its line or control a terminal, and no other" {
  var misjudged = List<Int>()
  for code in 0..=0x10ffff {
    character = Char.of(u32(code)) else continue
    if character == '\n' { continue }

    is_safe = character == '\t'
      or unicode.category(character) is not :control | :line_separator | :paragraph_separator
    is_accepted = problem_with("; Adds one.{character}add r0, 1") == "no problem"
    if is_accepted != is_safe { misjudged.push(code) }
  }

  expect misjudged == []
}

test "each jump after a comparison is taken when its name says" (a: u8, b: u8) {
  (signed_a, signed_b) = (Int(i8.wrap(a)), Int(i8.wrap(b)))
  overflows = not -128 <= signed_a - signed_b <= 127
  cases: List<(Str, Bool)> = [
    ("jmp", true),
    ("jz", a == b),
    ("jeq", a == b),
    ("jnz", a != b),
    ("jne", a != b),
    ("jc", a < b),
    ("jlo", a < b),
    ("jnc", a >= b),
    ("jhs", a >= b),
    ("jls", a <= b),
    ("jhi", a > b),
    ("jn", a -% b >= 128),
    ("jnn", a -% b < 128),
    ("jv", overflows),
    ("jnv", not overflows),
    ("jlt", signed_a < signed_b),
    ("jge", signed_a >= signed_b),
    ("jle", signed_a <= signed_b),
    ("jgt", signed_a > signed_b),
  ]

  for (mnemonic, is_taken) in cases {
    routine = parse("observe r0\nmov r1, {a}\ncmp r1, {b}\n{mnemonic} end\nmov r0, 1\nend:")
    expect (mnemonic, routine.run(Machine {}).registers[0] == 0) == (mnemonic, is_taken)
  }
}

test "a routine that could loop is refused" {
  expect problem_with("top: jmp top") == "2: the jump back to `top` could loop"
  expect problem_with("top:\nsub r0, 1\njnz top") == "4: the jump back to `top` could loop"
  expect problem_with("jmp next\nnext:") == "no problem"
}

test "a routine with no outputs is refused" {
  expect parse(each("", "add r0, 1")) fails SyntaxError { line: none, .. }
  expect problem_with("observe") == "2: `observe` needs a register or a flag"
}

test "a bad label is refused" {
  expect problem_with("jz gone") == "2: there's no label `gone`"
  expect problem_with("a:\na:") == "3: the label `a` is already defined"
  expect problem_with("1st:") == "2: `1st` can't be a label"
  expect problem_with(": ret") == "2: `` can't be a label"
  expect problem_with("add r0, r1:") == "2: `add r0, r1` can't be a label"
}

test "a bad instruction is refused" {
  expect problem_with("div r0, r1") == "2: there's no instruction `div`"
  expect problem_with("bit_and r0, r1") == "2: there's no instruction `bit_and`"
  expect problem_with("shl r0, 2") == "2: `shl` takes one register"
  expect problem_with("jz") == "2: `jz` takes one label"
  expect problem_with("ret r0") == "2: `ret` takes no operands"
  expect problem_with(each("add r0", "add r0 r1", "add r0, r1, r2"))
    == "2: `add` takes a register, and then a register or a number"
}

test "a bad operand is refused" {
  register = each("r16", "r01", "r-1", "R0", "5", "c", "")
  expect problem_with("mov {register}, 1") == "2: `{register}` isn't a register from r0 to r15"
  number = each("256", "-129", "0x100", "0x", "0b2", "99999999999999999999", "r16", "")
  expect problem_with("mov r0, {number}")
    == "2: `{number}` isn't a register from r0 to r15, or a number from -128 to 255"
  expect problem_with("observe q") == "2: `q` isn't a register from r0 to r15, or z, c, n or v"
}

test "the ends of the range of numbers are accepted" {
  expect parse("observe r0\nmov r0, -128\nmov r0, 255").instructions
    == [compute(:mov, 0, :constant(128)), compute(:mov, 0, :constant(255))]
}

test "assumptions read back the same, however they're written" (seed: u32) {
  var rng = random.new(seed), routine = any_routine(edit rng), lines = List<Text>()
  registers = random_registers(edit rng, machine.register_count)
  for at in 0..rng.below(20) {
    if rng.below(4) == 0 {
      lines.push(pick<Text>(edit rng, ["", "; why", "above_{at}:"]))
    }

    comparisons = List.filled_by(1 + rng.below(3), _ => random_comparison(edit rng, registers))
    label = pick<Text>(edit rng, ["", "given_{at}:"])
    comment = pick<Str>(edit rng, ["", "; or r1:r0 == 0"])
    lines.push("{label}{assumption_text(edit rng, comparisons)}{comment}")
    routine.assumed.push(Assumption { line: lines.size, comparisons })
  }

  lines.append(lines_of(edit rng, routine))
  expect parse(file_of(edit rng, lines)) == routine
}

test "an assumption is refused at its line just if an instruction is above it" (seed: u32) {
  var rng = random.new(seed), lines = List<Text>(), has_instruction = false
  for at in 0..rng.below(6) {
    is_instruction = rng.below(4) == 0
    code = if is_instruction {
      pick<Str>(edit rng, ["ret", "jmp end", "jz gone", "mov r0, r0", "cmp r9, 1", "not r3"])
    } else {
      pick<Str>(edit rng, ["", "; ret", "observe c"])
    }

    lines.push(pick<Text>(edit rng, ["", "line_{at}: "]) + code)
    has_instruction = has_instruction or is_instruction
  }

  assumption = assumption_text(edit rng, [random_comparison(edit rng, [0, 1])])
  lines.push(pick<Text>(edit rng, ["", "here:"]) + assumption)
  refusal = "{lines.size + 1}: an assumption must come before the first instruction"
  expect problem_with("{lines.join("\n")}\nnot r0\nend:")
    == if has_instruction { refusal } else { "no problem" }
}

test "`assume` is a label just before a colon" {
  label = "assume{each("", " ", "\t")}:"
  expect parse("observe r0\njz assume\n{label}").instructions.size == 1
  expect parse("observe r0\n{label}assume r1:r0 == 5").assumed.size == 1
  expect problem_with("assume: r0 == 5") == "2: there's no instruction `r0`"
  expect problem_with("assumes r1:r0 == 5") == "2: `assumes r1` can't be a label"
}

test "a number in an assumption has to be in its value's range" {
  (value, lowest, highest) = each(
    ("c", 0, 1),
    ("r0", 0, 255),
    ("r0 & 1", 0, 255),
    ("signed r0", -128, 127),
    ("r1:r0", 0, 65_535),
    ("signed r1:r0", -32_768, 32_767),
    ("r2:r1:r0", 0, 16_777_215),
    ("signed r2:r1:r0", -8_388_608, 8_388_607),
    ("r3:r2:r1:r0", 0, 4_294_967_295),
    ("signed r3:r2:r1:r0", -2_147_483_648, 2_147_483_647),
  )

  expect problem_with("assume {value} >= {lowest} or {value} <= {highest}") == "no problem"
  for number in ["{lowest - 1}", "{highest + 1}", "0x{(highest + 1).hex(1)}", "9".repeat(20)] {
    expect problem_with("assume {value} != {number}")
      == "2: `{number}` isn't a value of the same width, or a number from {lowest} to {highest}"
  }
}

test "a mask is unsigned, and has to fit its value" {
  (value, highest) =
    each(("r0", 255), ("signed r0", 255), ("r1:r0", 65_535), ("signed r3:r2:r1:r0", 4_294_967_295))
  expect problem_with("assume {value} & 0 == 0 or {value} & {highest} == 0") == "no problem"
  mask = each(-1, highest + 1)
  expect problem_with("assume {value} & {mask} == 0")
    == "2: `{mask}` isn't a mask from 0 to {highest}"
}

const bad_assumptions: List<Text> = [
  "",
  "r0",
  "r0 ==",
  "== 1",
  "1 == r0",
  "1 == 1",
  "r0 = 1",
  "r0 === 1",
  "r0 => 1",
  "r0 < = 1",
  "r0 <> 1",
  "r0 < r1 < r2",
  "r0 == 1 2",
  "r0 == - 1",
  "(r0 == 1)",
  "R0 == 1",
  "r16 == 1",
  "r0 == 1, r1 == 1",
  "r0 == 1 and r1 == 1",
  "r0 == 1 OR r1 == 1",
  "r0 == 1or r1 == 1",
  "or r0 == 1",
  "r0 == 1 or",
  "r0 == 1 or or r1 == 1",
  "signed r0 < 0 or r1 > -1",
  "signed",
  "signedr0 == 1",
  "signed signed r0 == 1",
  "r0 < signed r1",
  "signed c == 0",
  "c & 1 == 0",
  "r0 & == 0",
  "r0 && 1 == 0",
  "r0 & 1 & 1 == 0",
  "r0 & r1 == 0",
  "r0 == r1 & 1",
  "c == r0",
  "r0 == c",
  "r0 == r2:r1",
  "r1:r0 == r2",
  "r0:r0 == 1",
  "r1:r0 == r2:r2",
  "r0:r1:r0 == 1",
  "r4:r3:r2:r1:r0 == 1",
  "r1 :r0 == 1",
  "r1: r0 == 1",
  "r1: == 1",
  "c:z == 1",
  "r0:c == 1",
]

test "a bad assumption is refused" {
  expect parse("observe r0\nassume {each(bad_assumptions)}") fails SyntaxError { line: 2, .. }
}
