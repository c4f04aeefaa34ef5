// These tests run the real main on a simulated machine.
import random
import server/scenarios { CommandResult, run_command, start_command, write_file }
import ./helpers { pick, random_comparison, random_registers, random_start, wide_pair }
import ./machine { Machine, Place, Routine }
import ./writer { assumption_text, file_of, lines_of, name_of }

// ---- Routines that several tests use

// These are equal.
const times_5 = "observe r0, z\nmul r0, 5\n"
const shifted = "; 4x + x\nobserve z, r0\nmov r1, r0\nshl r0\nshl r0\njz end\nend: add r0, r1\n"

// Both divide by ten, but the quick one is wrong from 179 on.
const tenth = "mulh r0, 205\nshr r0\nshr r0\nshr r0\n"
const quick_tenth = "mulh r0, 103\nshr r0\nshr r0\n"

// These differ from 128 on.
const unsigned_cap = "observe r0\ncmp r0, 100\njls done\nmov r0, 100\ndone:\n"
const signed_cap = "observe r0\ncmp r0, 100\njle done\nmov r0, 100\ndone:\n"

const one = "observe r0\nmov r0, 1\n"
const two = "observe r0\nmov r0, 2\n"
const looping = "observe r0, z\ntop: sub r0, 1\njnz top\n"

// ---- Running the command

fn with_tool(scene: fn()) { scenarios.run(main, autostart: false, scene) }

fn write_pair(before: Str, after: Str) {
  write_file("before.s", before)
  write_file("after.s", after)
}

fn run_pair(before: Str, after: Str, options: Str = "-m 1M") -> CommandResult {
  write_pair(before, after)
  run_command("before.s after.s {options}")
}

fn run_trying(before: Str, after: Str, input: Str, options: Str = "-m 1M") -> CommandResult {
  run_pair(before, after, "{options} --try '{input}'")
}

// Writes a routine out, below this many generated assumptions.
fn text_of(edit rng: random.Rng, routine: Routine, count: Size = 0) -> Text {
  var lines = lines_of(edit rng, routine)
  for _ in 0..count {
    registers = random_registers(edit rng, 4)
    comparisons = List.filled_by(1 + rng.below(2), _ => random_comparison(edit rng, registers))
    lines.insert(0, assumption_text(edit rng, comparisons))
  }

  file_of(edit rng, lines)
}

fn settings_text(input: Machine, places: [Place]) -> Text {
  places
    .map(place => {
      value = Int(input.value(place))
      "{name_of(place)}={if place is :flag(_) { "{value}" } else { "0x{value.hex(2)}" }}"
    })
    .join(" ")
}

// ---- What it should print

fn refused(message: Str) -> CommandResult {
  CommandResult { exit_code: 2, stderr: "agree: {message}\n" }
}

fn equal_where_allowed(outputs: Str) -> CommandResult {
  CommandResult {
    stdout: "equal\nThe routines agree on {outputs} for every input that the assumptions allow.\n",
  }
}

fn different_in_r0(input: Str, before: Str, after: Str) -> CommandResult {
  row = "r0      {before}    {after}   <- differs"
  CommandResult {
    exit_code: 1,
    stdout: "different\ninput: {input}\noutput  before  after\n{row}\n",
  }
}

fn warned(usual: CommandResult, line: Int, input: Str) -> CommandResult {
  stderr = "agree: before.s:{line}: the input from --try breaks this assumption, with {input}\n"
  CommandResult { ..usual, stderr }
}

fn number_in(word: Str) -> u8 {
  u8(word.trim_prefix("0x").parse_digits(16) else panic("a number"))
}

// Does what a user would: sets the places that a line such as `input: r0=0x65 c=1` lists.
fn set_places(edit start: Machine, line: Str) {
  settings = line.strip_prefix("input: ") else panic("an input")
  if settings == "any" { return }
  for setting in settings.words() {
    (name, some(value)) = setting.cut('=') else panic("a setting")
    match machine.all_places.first_where(place => name_of(place) == name) else panic("a place") {
      :register(register) => start.registers[register] = number_in(value)
      :flag(flag) => start.flags[Int(flag)] = number_in(value) == 1
    }
  }
}

// Checks that a difference has a row for each output, with what the routines give from this start.
fn expect_rows(rows: [Str], before: Routine, after: Routine, start: Machine) {
  expect rows.size == before.outputs.size and rows.any(row => row.ends_with("<- differs"))
  (before_end, after_end) = (before.run(start), after.run(start))
  for at, place in before.outputs {
    (a, b) = (before_end.value(place), after_end.value(place))
    words = rows[at].words().list()
    expect (words[0], number_in(words[1]), number_in(words[2])) == (name_of(place)[..], a, b)
    expect rows[at].ends_with("<- differs") == (a != b)
  }
}

// ---- Verdicts

test "equal routines exit with 0" with scenarios {
  with_tool(() => {
    expect run_pair(times_5, shifted)
      == CommandResult { stdout: "equal\nThe routines agree on r0, z for every input.\n" }
  })
}

test "different routines exit with 1, and show the input and both results" with scenarios {
  with_tool(() => {
    stdout = """
      different
      input: r0=0x40
      output  before  after
      r0      0x40    0x41   <- differs
      z       0       0

      """
    wrong = "observe r0, z\nmov r1, r0\nshl r0\nshl r0\nadc r0, r1\n"
    expect run_pair(times_5, wrong) == CommandResult { exit_code: 1, stdout }
  })
}

test "routines that read nothing differ for any input" with scenarios {
  with_tool(() => {
    expect run_pair(one, two).stdout
      == "different\ninput: any\noutput  before  after\nr0      0x01    0x02   <- differs\n"
  })
}

test "each output that differs is marked, whether it's a register or a flag" with scenarios {
  stdout = """
    different
    input: any
    output  before  after
    r0      0x00    0xff   <- differs
    z       1       0      <- differs

    """
  with_tool(() => {
    expect run_pair(
      "observe r0, z\nmov r0, 255\nadd r0, 1\n",
      "observe r0, z\nmov r0, 254\nadd r0, 1\n",
    ) == CommandResult { exit_code: 1, stdout }
  })
}

test "outputs are listed in the usual order, however the files are written" with scenarios {
  by_scratch = "\u{feff}observe c, r1\r\nmov r2, r0\r\nmov r0, r1\r\nmov r1, r2\r\nobserve r0\r\n"
  by_xor = "observe r0, r1, c\nxor r0, r1\nxor r1, r0\nxor r0, r1\n"
  with_tool(() => {
    expect run_pair(by_scratch, by_xor)
      == CommandResult { stdout: "equal\nThe routines agree on r0, r1, c for every input.\n" }
  })
}

test "the one input that skips a checksum is found, behind a range check" with scenarios {
  check = "observe r0\ncmp r1, 100\njhi out\n"
  branches = List.filled_by(8, bit => "shl r0\njnc s{bit}\nxor r0, 7\ns{bit}:\n").join("")
  masks = "shl r0\nmov r2, 0\nsbc r2, 0\nand r2, 7\nxor r0, r2\n".repeat(8)
  with_tool(() => {
    expect run_pair(
      "{check}xor r0, r1\n{branches}out:\n",
      "{check}jlo go\ncmp r0, 0x31\njeq out\ngo: xor r0, r1\n{masks}out:\n",
    ) == different_in_r0("r0=0x31 r1=0x64", "0xac", "0x31")
  })
}

test "the printed input gives the printed results, whatever the other places hold" (seed: u32)
    with scenarios {
  var rng = random.new(seed)
  with_tool(
    () => for _ in 0..4 {
      (before, after) = wide_pair(edit rng)
      texts = (text_of(edit rng, before), text_of(edit rng, after))
      ran = run_pair(texts.0, texts.1)
      printed = ran.stdout.lines()
      expect (printed[0], ran.exit_code)
        == match verdict.compare(before, after, 1 << 20, ordering.suggest(before, after)) {
          :equal => ("equal", 0)
          :different(_) => ("different", 1)
          :undecided => ("undecided", 3)
        }

      if ran.exit_code != 1 { continue }
      var start = random_start(edit rng)
      set_places(edit start, printed[1])
      expect_rows(printed[3..], before, after, start)
    }
  )
}

test "running out of nodes exits with 3" with scenarios {
  product = "observe r0, z\nmulh r0, r1\n"
  with_tool(() => {
    expect run_pair(product, product, "--memory 64K") == CommandResult {
      exit_code: 3,
      stdout: "undecided\nThe diagrams don't fit in 64K. Try --order bits, or a larger --memory.\n",
    }
  })
}

test "a verdict that can't be written exits with 2" with scenarios {
  with_tool(() => {
    write_pair(times_5, shifted)
    process = start_command("before.s after.s -m 1M")
    process.close_output()
    expect process.wait_for_exit(1m) == 2
  })
}

// ---- The command line

test "the order is guessed from the routines, unless it's given" with scenarios {
  dot = "observe r0\nmul r0, r1\nmul r2, r3\nadd r0, r2\n"
  with_tool(() => {
    expect run_pair(dot, dot, "-m 16M").exit_code == 0
    expect run_pair(dot, dot, "-m 16M --order bits") == CommandResult {
      exit_code: 3,
      stdout: "undecided\nThe diagrams don't fit in 16M. Try --order registers, or a larger --memory.\n",
    }
  })
}

test "a bad command line exits with 2" with scenarios {
  with_tool(() => {
    for size in ["lots", "0", "1023", "3073M"] {
      expect run_pair(times_5, shifted, "-m {size}")
        == refused("--memory must be a size from 1K to 3G")
    }

    expect run_command("before.s").exit_code == 2
    help = run_command("--help")
    expect help.stdout.contains("usage") and help.exit_code == 0
  })
}

test "the help describes --try, with an example" with scenarios {
  with_tool(() => {
    help = run_command("--help").stdout
    expect help.contains("--try INPUT") and help.contains("\"r0=0xc8 c=1\"\n")
    expect not help.contains("repeat")
  })
}

// ---- Routines that are refused

test "routines that can't be compared exit with 2, and get no verdict" with scenarios {
  with_tool(() => {
    write_pair(times_5, shifted)
    expect run_command("before.s gone") == refused("gone: no such file or folder")
    expect run_pair(looping, times_5) == refused("before.s:3: the jump back to `top` could loop")
    expect run_pair(times_5, "mul r0, 5\n")
      == refused("after.s: no outputs: add a line such as `observe r0`")
    expect run_pair(times_5, "observe r0\nmul r0, 5\n")
      == refused("before.s observes r0, z, but after.s observes r0")
    expect run_pair("observe r0\nadd r0, r1\n", "observe c, r0\nadd r0, r1\n")
      == refused("before.s observes r0, but after.s observes r0, c")
  })
}

test "a jump back is refused even if it's never reached" with scenarios {
  with_tool(() => {
    expect run_pair("observe r0\ntop: sub r0, 1\nret\njnz top\n", "observe r0\nsub r0, 1\n")
      == refused("before.s:4: the jump back to `top` could loop")
  })
}

test "an assumption that can't be read is refused" with scenarios {
  with_tool(() => {
    expect run_pair("observe r0\nassume r0 >= -100\n", "observe r0\n")
      == refused("before.s:2: `-100` isn't a value of the same width, or a number from 0 to 255")
  })
}

test "an assumption below an instruction is refused, in either routine" with scenarios {
  limiter = "observe r0\ncmp r0, 100\njhi big\nassume r0 <= 100\nret\nbig: mov r0, 100\n"
  with_tool(() => {
    expect run_pair(limiter, "observe r0\n")
      == refused("before.s:4: an assumption must come before the first instruction")
    expect run_pair(
      "; a percentage\nstart:\nobserve r0\nentry: assume r0 <= 100\nret\n",
      "observe r0\nret\nassume r0 <= 100\nhalt\n",
    ) == refused("after.s:3: an assumption must come before the first instruction")
  })
}

// ---- Assumptions

test "only allowed inputs are compared" with scenarios {
  with_tool(() => {
    expect run_pair(
      "observe r0\nassume r0 <= 100 ; a percentage\n{tenth}",
      "observe r0\n{quick_tenth}",
    ) == equal_where_allowed("r0")
  })
}

test "the verdict mentions assumptions just if BEFORE has one, even one that's always met"
    with scenarios {
  with_tool(() => {
    expect run_pair("observe r0\nassume r1 >= 0", "observe r0") == equal_where_allowed("r0")
    expect run_pair("observe r0\nassume:", "observe r0\nassume r1 >= 0")
      == CommandResult { stdout: "equal\nThe routines agree on r0 for every input.\n" }
  })
}

test "a difference's input lists what BEFORE's assumptions name, and not AFTER's" with scenarios {
  before = "observe r0\nassume c != 0\nassume r7==5\nassume r0 < 180\n{tenth}ret\n"
  stdout = """
    different
    input: r0=0xb3 r7=0x05 c=1
    output  before  after
    r0      0x11    0x12   <- differs

    """
  with_tool(
    () => for extra in ["", "assume r9 == 1 or c == 1"] {
      expect run_pair(before, "observe r0\n{extra}\n{quick_tenth}")
        == CommandResult { exit_code: 1, stdout }
    }
  )
}

test "AFTER may assume less, in other words" with scenarios {
  before = """
    observe r0, r1
    start: assume signed r1:r0 >= -1000
    assume signed r1:r0 <= 1000
    cmp r1, 4
    jlt assume
    mov r1, 4
    mov r0, 0
    assume: cmp r1, -4
    jge done
    mov r1, -4
    mov r0, 0
    done:
    """
  with_tool(() => {
    expect run_pair(before, "observe r0, r1\nassume r1 <= 3 or r1 & 0xfc == 0xfc\n")
      == equal_where_allowed("r0, r1")
  })
}

test "the first line that leaves no input is refused, after a bad line or unlike outputs"
    with scenarios {
  routine = """
    observe r0
    assume r0 < r1
    assume r1 <= 4
    assume r0 & 0x03 == 0
    assume r0 != 0
    assume c == 0
    add r0, r1
    """
  with_tool(() => {
    for after in [routine, "observe r0\nassume r9 == 1\nmulh r0, r1"] {
      expect run_pair(routine, after, "-m 64K")
        == refused("before.s:5: no input meets the assumptions up to here")
    }

    expect run_pair(routine, "nop") == refused("after.s:1: there's no instruction `nop`")
    expect run_pair(routine, "observe r1")
      == refused("before.s observes r0, but after.s observes r1")
  })
}

test "the first line of AFTER that an allowed input breaks is refused" with scenarios {
  with_tool(() => {
    expect run_pair(
      "observe r0\nassume r0 <= 100\n{tenth}",
      "observe r0\nassume signed r0 >= 0\nassume r0 < 100\n{quick_tenth}",
    ) == refused("after.s:3: assumes more than before.s, which allows r0=0x64")

    // The product doesn't fit, and neither it nor AFTER's other lines add to the input.
    expect run_pair(
      "observe r0\nassume v == 1\nassume r5 == 7\nmulh r0, r1",
      "observe r0\nassume r2 >= 0\nassume z == 0 or r9 != r5\nassume r3 == 1",
      "-m 64K",
    ) == refused("after.s:3: assumes more than before.s, which allows r5=0x07 r9=0x07 z=1 v=1")
    expect run_pair("observe r0", "observe r0\nassume r1 < 0")
      == refused("after.s:2: assumes more than before.s, which allows r1=0x00")
  })
}

test "a printed input is allowed and does what's said, whatever the other places hold" (seed: u32)
    with scenarios {
  var rng = random.new(seed)
  with_tool(
    () => for _ in 0..4 {
      pair = wide_pair(edit rng)
      count = rng.below(2)
      texts = (text_of(edit rng, pair.0, 2), text_of(edit rng, pair.1, count))
      (before, after) = (assembly.parse(texts.0), assembly.parse(texts.1))
      ran = run_pair(texts.0, texts.1)
      var start = random_start(edit rng)
      if ran.exit_code == 1 {
        printed = ran.stdout.lines()
        set_places(edit start, printed[1])
        expect before.allows(start)
        expect_rows(printed[3..], before, after, start)
      } else if ran.stderr.cut_text("which allows ").1 is some(settings) {
        set_places(edit start, "input: {settings}")
        expect before.allows(start) and not after.allows(start)
      }
    }
  )
}

test "an assumption that doesn't fit is undecided, in either routine" with scenarios {
  wide = "observe r3\nassume r3:r2:r1:r0 < r7:r6:r5:r4\ncmp r3, r7\njls done\nmov r3, r7\ndone:\n"
  undecided = CommandResult {
    exit_code: 3,
    stdout: "undecided\nThe diagrams don't fit in 1M. Try --order bits, or a larger --memory.\n",
  }

  with_tool(() => {
    expect run_pair(wide, "observe r3\n", "--memory 1M --order registers") == undecided
    expect run_pair("observe r3\n", wide, "--memory 1M --order registers") == undecided
    expect run_pair(wide, "observe r3\n", "--memory 1M --order bits") == equal_where_allowed("r3")
  })
}

// ---- The input from --try

test "a given input that separates the routines is the one that's shown" with scenarios {
  with_tool(() => {
    expect run_trying(unsigned_cap, signed_cap, "r0=200")
      == different_in_r0("r0=0xc8", "0x64", "0xc8")
  })
}

test "a given input lists just the places that can matter, with 0 in those left out"
    with scenarios {
  before = "observe r0, r1, c\nadd r0, r2\nadc r1, r3\n"
  after = "observe r0, r1, c\nadc r0, r2\nadc r1, r3\n"
  stdout = """
    different
    input: r0=0x0f r1=0x12 r2=0xf0 r3=0x00 c=1
    output  before  after
    r0      0xff    0x00   <- differs
    r1      0x12    0x13   <- differs
    c       0       0

    """
  with_tool(() => {
    expect run_trying(before, after, "c=1 r9=7 r2=-16 r1=0x12 r0=0b1111")
      == CommandResult { exit_code: 1, stdout }
    expect run_trying(one, two, "r0=7") == different_in_r0("any", "0x01", "0x02")
  })
}

test "a given input that separates needs room for the assumptions, but not the instructions"
    with scenarios {
  (high, low) = ("observe r0\nmulh r0, r1\n", "observe r0\nmul r0, r1\n")
  wide = "assume r5:r4:r3:r2 <= r9:r8:r7:r6"
  with_tool(() => {
    undecided = run_pair(high, low, "-m 64K")
    expect undecided.exit_code == 3
    expect run_trying(high, low, "r0=16 r1=32", "-m 1K")
      == different_in_r0("r0=0x10 r1=0x20", "0x02", "0x00")
    expect run_trying(high, low, "r0=200 r1=3", "--memory 1K")
      == different_in_r0("r0=0xc8 r1=0x03", "0x02", "0x58")
    expect run_trying(high, low, "r0=16", "-m 64K") == undecided
    expect run_trying("{wide}\n{high}", low, "r0=16 r1=32", "-m 64K") == undecided
  })
}

test "a given input that doesn't separate the routines changes nothing" with scenarios {
  negating = "observe r0\ntest r0, 0x80\njz done\nneg r0\n"
  by_scratch = "observe r0\nmov r1, r0\nshl r0\nadd r0, r1\n"
  with_tool(() => {
    expect run_trying("{negating}jnv done\nmov r0, 127\ndone:\n", "{negating}done:\n", "r0=-5")
      == different_in_r0("r0=0x80", "0x7f", "0x80")
    expect run_trying("observe r0\nmul r0, 3\n", by_scratch, "r0=0x55 r1=0x55")
      == CommandResult { stdout: "equal\nThe routines agree on r0 for every input.\n" }
  })
}

test "a given input doesn't hide a mistake in the routines" with scenarios {
  with_tool(() => {
    expect run_trying(unsigned_cap, "assume r0 != 7\n{signed_cap}", "r0=200")
      == refused("after.s:1: assumes more than before.s, which allows r0=0x07")
    expect run_trying("assume r0 < 0\n{unsigned_cap}", signed_cap, "r0=200")
      == refused("before.s:1: no input meets the assumptions up to here")
    expect run_trying(unsigned_cap, "{signed_cap}observe c", "r0=200")
      == refused("before.s observes r0, but after.s observes r0, c")
  })
}

test "a given input is shown only if it's allowed, counting the places left out" with scenarios {
  with_tool(() => {
    expect run_trying("assume r0 < 128\n{unsigned_cap}", signed_cap, "r0=200")
      == warned(equal_where_allowed("r0"), 1, "r0=0xc8")

    before = "assume r0 <= 128 or c == 1\n{unsigned_cap}"
    expect run_trying(before, signed_cap, "r0=200")
      == warned(run_pair(before, signed_cap), 1, "r0=0xc8 c=0")
    expect run_trying(before, signed_cap, "r0=200 c=1")
      == different_in_r0("r0=0xc8 c=1", "0x64", "0xc8")
  })
}

test "a given input that breaks an assumption gets a warning, and the usual answer" with scenarios {
  quick = "observe r0\n{quick_tenth}"
  with_tool(() => {
    expect run_trying("observe r0\nassume r0 <= 100 ; a percentage\n{tenth}", quick, "r0=179")
      == warned(equal_where_allowed("r0"), 2, "r0=0xb3")

    before = "observe r0\nassume c != 0\nassume r7==5\nassume r0 < 180\n{tenth}ret\n"
    expect run_trying(before, quick, "r0=189 c=1")
      == warned(different_in_r0("r0=0xb3 r7=0x05 c=1", "0x11", "0x12"), 3, "r7=0x00")
  })
}

test "the warning comes with an undecided answer too" with scenarios {
  undecided = CommandResult {
    exit_code: 3,
    stdout: "undecided\nThe diagrams don't fit in 8K. Try --order bits, or a larger --memory.\n",
  }

  with_tool(() => {
    expect run_trying(
      "observe r0\nassume r5 != 0 or c == 1\nmulh r0, r1\n",
      "observe r0\nmul r0, r1\n",
      "r0=200 r1=3",
      "--memory 1M --memory 8K",
    ) == warned(undecided, 2, "r5=0x00 c=0")
  })
}

test "any verdict, and no error, comes with the first assumption that a given input breaks" (
  seed: u32,
) with scenarios {
  var rng = random.new(seed)
  with_tool(
    () => for options in ["-m 1K", "-m 1M"] {
      pair = wide_pair(edit rng)
      count = rng.below(2)
      texts = (text_of(edit rng, pair.0, 3), text_of(edit rng, pair.1, count))
      input = random_start(edit rng)
      usual = run_pair(texts.0, texts.1, options)
      ran = run_trying(texts.0, texts.1, settings_text(input, machine.all_places), options)
      broken = assembly.parse(texts.0).assumed.filter(assumption => not assumption.holds(input))
      if broken.first() is some(first) and usual.exit_code != 2 {
        named = machine.all_places.filter(place => first.names(place))
        expect ran == warned(usual, first.line, settings_text(input, named))
      } else {
        expect ran.stderr == usual.stderr
      }
    }
  )
}

// ---- Mistakes in --try

test "a bad --try is refused, before any error in the routines" with scenarios {
  with_tool(() => {
    expect run_trying(unsigned_cap, signed_cap, "r0=200 r0=200")
      == refused("--try: `r0` is set twice")
    expect run_trying(unsigned_cap, "observe r0\nhalt\n", "r0=200 c=2")
      == refused("--try: `c=2` needs a number from 0 to 1")
    write_pair(times_5, looping)
    expect run_command("gone after.s --try ''")
      == refused("--try: it needs a setting such as `r0=0xc8`")
  })
}

test "a second --try is refused" with scenarios {
  with_tool(() => {
    expect run_pair(
      unsigned_cap,
      signed_cap,
      each("--try r0=200 --try c=1", "--try bad --try r0=200"),
    ) == refused("--try can be given only once, with all of its settings, as in \"r0=0xc8 c=1\"")
  })
}

test "--try is used or refused, however often it's given, and other options take their last value" (
  seed: u32,
) with scenarios {
  var rng = random.new(seed)
  var words: List<Text> = ["-m lots", "--order registers", "before.s", "-m 1M", "--order bits"]
  words.push(pick<Text>(edit rng, ["after.s", "after.s", "loop", "gone"]))
  values =
    List.filled_by(2 + rng.below(3), _ => pick<Str>(edit rng, ["r0=200", "c=1", "bad", "''"]))
  with_tool(() => {
    write_file("loop", looping)
    usual = run_trying(unsigned_cap, signed_cap, values[0].trim_chars("'"))
    for at, value in values {
      words.insert(rng.below(words.size + 1), "--try{pick<Str>(edit rng, [" ", "="])}{value}")
      ran = run_command(words.join(" "))
      if at > 0 {
        expect ran.exit_code == 2 and ran.stdout == "" and ran.stderr.starts_with("agree: --try ")
      } else if words.has("after.s") {
        expect ran == usual
      }
    }
  })
}

// ---- Cost

test "an instruction that no allowed input reaches takes no nodes" with scenarios {
  guarded = "cmp r2, 2\njlo plain\nmulh r0, r1\nret\nplain: xor r0, r2\n"
  (before, after) = each((guarded, "xor r0, r2\n"), ("xor r0, r2\n", guarded))
  with_tool(() => {
    expect run_pair(
      "observe r0\nassume r2 == 0 or r2 == 1\n{before}",
      "observe r0\n{after}",
      "--memory 64K",
    ) == equal_where_allowed("r0")
  })
}

test "an assumption rules out instructions through registers that they don't use" with scenarios {
  lines: List<Text> = [
    "assume r2 <= 1 or r7 == 9",
    "assume r7 < 5 or v == 1",
    "assume n == v",
    "assume n == 0",
  ]
  assumed = each(lines, lines.reversed()).join("\n")
  with_tool(() => {
    expect run_pair(
      "observe r0\n{assumed}\n",
      "observe r0\ncmp r2, 2\njlo done\nmulh r0, r1\ndone:\n",
      "--memory 64K",
    ) == equal_where_allowed("r0")
  })
}

test "a chain of comparisons between registers rules out instructions too" with scenarios {
  with_tool(() => {
    expect run_pair(
      "observe r0\nassume r8 == 1\nassume r7 <= r8\nassume r2 <= r7\n",
      "observe r0\ncmp r2, 2\njlo done\nmulh r0, r1\ndone:\n",
      "--memory 64K --order bits",
    ) == equal_where_allowed("r0")
  })
}
