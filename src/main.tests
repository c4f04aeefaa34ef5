// These tests run the real main on a simulated machine.
import random
import server/scenarios { CommandResult, run_command, start_command, write_file }
import ./helpers { random_start, wide_pair }
import ./machine { Machine, Place }
import ./writer { file_of, lines_of, name_of }

const files: List<(Str, [u8])> = [
  ("times_5", "observe r0, z\nmul r0, 5\n"),
  ("shifted", "; 4x + x\nobserve z, r0\nmov r1, r0\nshl r0\nshl r0\njz end\nend: add r0, r1\n"),
  ("wrong", "observe r0, z\nmov r1, r0\nshl r0\nshl r0\nadc r0, r1\n"),
  ("one", "observe r0\nmov r0, 1\n"),
  ("two", "observe r0\nmov r0, 2\n"),
  ("product", "observe r0, z\nmulh r0, r1\n"),
  ("dot", "observe r0\nmul r0, r1\nmul r2, r3\nadd r0, r2\n"),
  ("other_outputs", "observe r0\nmul r0, 5\n"),
  ("no_outputs", "mul r0, 5\n"),
  ("loop", "observe r0, z\ntop: sub r0, 1\njnz top\n"),
]

fn with_tool(scene: fn()) { scenarios.run(main, autostart: false, files: files, scene) }

fn refused(message: Str) -> CommandResult {
  CommandResult { exit_code: 2, stderr: "agree: {message}\n" }
}

test "equal routines exit with 0" with scenarios {
  with_tool(() => {
    expect run_command("times_5 shifted -m 1M")
      == CommandResult { stdout: "equal\nThe routines agree on r0, z for every input.\n" }
  })
}

test "different routines exit with 1, and show the input and both results" with scenarios {
  with_tool(() => {
    stdout = """
      different
      input: r0=0x40
      output  before  after
      r0      0x40    0x41   <- differs
      z       0       0

      """
    expect run_command("times_5 wrong -m 1M") == CommandResult { exit_code: 1, stdout }
  })
}

test "routines that read nothing differ for any input" with scenarios {
  with_tool(() => {
    expect run_command("one two -m 1M").stdout
      == "different\ninput: any\noutput  before  after\nr0      0x01    0x02   <- differs\n"
  })
}

fn number_in(word: Str) -> u8 {
  u8(word.trim_prefix("0x").parse_digits(16) else panic("a number"))
}

// Does what a user would: sets the places that a line such as `input: r0=0x65 c=1` lists.
fn set_inputs(edit start: Machine, line: Str) {
  settings = line.strip_prefix("input: ") else panic("an input")
  if settings == "any" { return }
  for setting in settings.words() {
    (name, some(value)) = setting.cut('=') else panic("a setting")
    match machine.all_places.first_where(place => name_of(place) == name) else panic("a place") {
      :register(register) => start.registers[register] = number_in(value)
      :flag(flag) => start.flags[Int(flag)] = number_in(value) == 1
    }
  }
}

fn expect_row(row: Str, place: Place, before: u8, after: u8) {
  words = row.words().list()
  expect (words[0], number_in(words[1]), number_in(words[2])) == (name_of(place)[..], before, after)
  expect row.ends_with("<- differs") == (before != after)
}

test "the printed input gives the printed results, whatever the other places hold" (seed: u32)
    with scenarios {
  var rng = random.new(seed)
  with_tool(
    () => for _ in 0..4 {
      (before, after) = wide_pair(edit rng)
      for (name, routine) in [("before", before), ("after", after)] {
        lines = lines_of(edit rng, routine)
        write_file("./{name}", file_of(edit rng, lines))
      }

      ran = run_command("before after -m 1M")
      printed = ran.stdout.lines()
      expect (printed[0], ran.exit_code)
        == match verdict.compare(before, after, 1 << 20, ordering.suggest(before, after)) {
          :equal => ("equal", 0)
          :different(_) => ("different", 1)
          :undecided => ("undecided", 3)
        }

      if ran.exit_code != 1 { continue }
      var start = random_start(edit rng)
      set_inputs(edit start, printed[1])
      expect printed.size == 3 + before.outputs.size and ran.stdout.contains("<- differs")
      for at, place in before.outputs {
        expect_row(
          printed[3 + at],
          place,
          before.run(start).value(place),
          after.run(start).value(place),
        )
      }
    }
  )
}

test "running out of nodes exits with 3" with scenarios {
  with_tool(() => {
    expect run_command("product product --memory 64K") == CommandResult {
      exit_code: 3,
      stdout: "undecided\nThe diagrams don't fit in 64K. Try --order bits, or a larger --memory.\n",
    }
  })
}

test "the order is guessed from the routines, unless it's given" with scenarios {
  with_tool(() => {
    expect run_command("dot dot -m 16M").exit_code == 0
    expect run_command("dot dot -m 16M --order bits") == CommandResult {
      exit_code: 3,
      stdout: "undecided\nThe diagrams don't fit in 16M. Try --order registers, or a larger --memory.\n",
    }
  })
}

test "routines that can't be compared exit with 2, and get no verdict" with scenarios {
  with_tool(() => {
    expect run_command("times_5 gone") == refused("gone: no such file or folder")
    expect run_command("loop times_5") == refused("loop:3: the jump back to `top` could loop")
    expect run_command("times_5 no_outputs")
      == refused("no_outputs: no outputs: add a line such as `observe r0`")
    expect run_command("times_5 other_outputs")
      == refused("times_5 observes r0, z, but other_outputs observes r0")
  })
}

test "a bad command line exits with 2" with scenarios {
  with_tool(() => {
    for size in ["lots", "0", "1023", "3073M"] {
      expect run_command("times_5 shifted -m {size}")
        == refused("--memory must be a size from 1K to 3G")
    }

    expect run_command("times_5").exit_code == 2
    help = run_command("--help")
    expect help.stdout.contains("usage") and help.exit_code == 0
  })
}

test "a verdict that can't be written exits with 2" with scenarios {
  with_tool(() => {
    process = start_command("times_5 shifted -m 1M")
    process.close_output()
    expect process.wait_for_exit(1m) == 2
  })
}
