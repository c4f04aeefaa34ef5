// agree BEFORE AFTER [--memory SIZE] [--order bits|registers] [--try INPUT]
import cli
import io
import settings
import system
import ./assembly
import ./diagram { Budget, max_budget, min_budget }
import ./given_input
import ./machine { Machine }
import ./ordering { Order }
import ./report { Job, Listing }
import ./verdict { Verdict }

// Proves that two routines give the same outputs, or finds an input for which they don't. Exits
// with 0 if they're equal, 1 if they're different, 2 for an error and 3 if it's undecided.
data Options {
  before: cli.File,       // the routine before it was optimized
  after: cli.File,        // the routine after it was optimized
  memory: Text = "256M",  // the budget for the diagrams
  order: Order?,          // the variable order, in place of a guess
  given: List<Text>,      // an input to show if it separates them, such as "r0=0xc8 c=1"
}

Options is cli.Cli {
  before as "BEFORE",
  after as "AFTER",
  memory as "-m --memory SIZE",
  order as "--order",
  given as "--try INPUT"
}

// Why there's no verdict, in words for the user.
type Refusal { message: Text }

const refusal_code = 2

table exit_code(outcome: Verdict) -> u8 {
  :equal        => 0
  :different(_) => 1
  :undecided    => 3
}

fn parse_budget(text: Str) -> Budget {
  if settings.SizeBase.binary.parse_size(text) is some(bytes) and Budget.of(bytes) is some(budget) {
    return budget
  }

  range = "from {report.size_text(min_budget)} to {report.size_text(max_budget)}"
  fail Refusal { message: "--memory must be a size {range}" }
}

fn parse_given(options: Options) -> Machine? {
  if options.given.size > 1 {
    message = `--try can be given only once, with all of its settings, as in "r0=0xc8 c=1"`
    fail Refusal { message }
  }

  text = try options.given.first()
  given_input.parse(text) catch e { fail Refusal { message: "--try: {e.message}" } }
}

fn read_routine(file: cli.File) -> Listing {
  claim if succeeds {
    any io.read_text(path, _) returned text {
      path == file.path() and result.routine == assembly.parse(text)
    }
  }

  text = io.read_text(file.path()) catch e { fail Refusal { message: "{e.unquoted()}" } }
  routine = assembly.parse(text) catch e {
    fail Refusal { message: report.located("{file}", e.line, e.message) }
  }

  Listing { file: "{file}", routine }
}

fn run(options: Options) -> Verdict {
  // What's compared is what the two files hold, in the right order and within the given budget.
  // The input that's tried is the one from --try, and no other was given.
  claim before verdict.compare(first, second, budget, _, input) {
    (any read_routine(file) returned listing {
      file == options.before and listing.routine == first
    })
      and (any read_routine(file) returned listing {
        file == options.after and listing.routine == second
      })
      and budget == parse_budget(options.memory)
      and if options.given is [text] {
        input == given_input.parse(text)
      } else {
        options.given.is_empty() and input is none
      }
  }

  // What's printed is that comparison's verdict, described for the same job, and nothing else.
  claim if succeeds {
    any verdict.compare(first, second, budget, order, _) returned outcome {
      job = Job {
        before: Listing { file: "{options.before}", routine: first },
        after: Listing { file: "{options.after}", routine: second },
        budget,
        order,
      }

      outcome == result and io.printed() == report.describe(outcome, job).bytes
    }
  }

  // An assumption never rules out the input from --try in silence, and nothing else is warned of.
  claim (Log.line called)
    == (succeeds and any verdict.compare(first, _, _, _, input) returned _ {
      input is some(start) and not first.allows(start)
    })

  // A mistake in --try is reported before any in the routines.
  claim before read_routine(_) { parse_given returned _ and options.given.size <= 1 }

  // A routine that's refused gets no verdict.
  claim before io.write_stdout(_) { read_routine never failed and verdict.compare returned _ }

  budget = parse_budget(options.memory)
  given = parse_given(options)
  before = read_routine(options.before)
  after = read_routine(options.after)
  if before.routine.outputs != after.routine.outputs {
    fail Refusal { message: report.mismatched_outputs(before, after) }
  }

  order = options.order else ordering.suggest(before.routine, after.routine)
  outcome = verdict.compare(before.routine, after.routine, budget, order, given) catch mistake {
    fail Refusal { message: report.explain(mistake, before, after) }
  }

  job = Job { before, after, budget, order }
  io.write_stdout(report.describe(outcome, job)) catch e {
    fail Refusal { message: "the verdict couldn't be written: {e.unquoted()}" }
  }

  if given is some(input) and report.warning_for(input, job.before) is some(warning) {
    Log.line("agree: {system.unquoted_line(warning)}")
  }

  outcome
}

fn main() -> u8 {
  claim cli.read<Options> failed _ or run called
  claim (result == 0)
    == (run returned :equal or cli.read<Options> failed cli.Error { reason: :help, .. })
  claim (result == 1) == (run returned :different(_))
  claim (result == 3) == (run returned :undecided)

  options = cli.read<Options>("agree", prints_help: false) catch e {
    if e.reason is :help {
      // --try is read as a list only so that a second use can be refused.
      for line in e.help { Console.print("{line}".trim_suffix(" (can be repeated)")) }
      return 0
    }

    _ = cli.report(e)
    return refusal_code
  }

  outcome = run(options) catch refusal {
    return io.report(refusal_code, "agree: {system.unquoted_line(refusal.message)}")
  }

  exit_code(outcome)
}
