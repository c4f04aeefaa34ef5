// Puts results into words: a verdict, a mistake in the routines, or a warning.
import ./assumptions
import ./diagram { Budget }
import ./liveness
import ./machine { Machine, Place, Routine }
import ./ordering { Order }
import ./verdict { BadAssumption, Difference, Reading, Verdict }

// A routine, and the name of the file that it was read from.
pub data Listing { file: Text, routine: Routine }

// What a verdict is about.
pub data Job { before: Listing, after: Listing, budget: Budget, order: Order }

const heading = "output  before  after\n"

// The first line is always the verdict alone, for scripts to read.
pub fn describe(outcome: Verdict, job: Job) -> Text {
  claim result.starts_with("equal\n") == (outcome is :equal)
  claim result.starts_with("undecided\n") == (outcome is :undecided)

  // A difference shows its own input in the places that matter, all its readings, and nothing else.
  claim if outcome is :different(difference) {
    result
      == "different\ninput: "
        + shown_input(
          difference.input,
          liveness.places_that_matter(job.before.routine, job.after.routine),
        )
        + "\n"
        + heading
        + difference.readings.flat_map(reading => shown_row(reading))
  }

  match outcome {
    :equal => "equal\n{agreement(job.before.routine)}"
    :different(difference) => {
      places = liveness.places_that_matter(job.before.routine, job.after.routine)
      input = input_text(difference.input, places)
      "different\ninput: {input}\n{heading}{rows_text(difference.readings)}"
    }
    :undecided => "undecided\n{advice(job.budget, job.order)}"
  }
}

fn agreement(before: Routine) -> Text {
  scope = if before.assumed.is_empty() { "" } else { " that the assumptions allow" }
  "The routines agree on {names(before.outputs)} for every input{scope}.\n"
}

fn advice(budget: Budget, order: Order) -> Text {
  other: Order = if order is :bits { :registers } else { :bits }
  more = if budget < diagram.max_budget { ", or a larger --memory" } else { "" }
  "The diagrams don't fit in {size_text(budget)}. Try --order {other.name}{more}.\n"
}

pub fn explain(mistake: BadAssumption, before: Listing, after: Listing) -> Text {
  assumed = before.routine.assumed
  match mistake {
    :leaves_no_input(at) => {
      located(before.file, assumed[at].line, "no input meets the assumptions up to here")
    }
    :assumes_more(at, input) => {
      broken = after.routine.assumed[at]
      shown = input_text(input, assumptions.named_by(assumed + [broken]))
      located(after.file, broken.line, "assumes more than {before.file}, which allows {shown}")
    }
  }
}

pub fn mismatched_outputs(before: Listing, after: Listing) -> Text {
  (first, second) = (names(before.routine.outputs), names(after.routine.outputs))
  "{before.file} observes {first}, but {after.file} observes {second}"
}

// Names the first assumption that the input from --try breaks.
pub fn warning_for(input: Machine, before: Listing) -> Text? {
  claim (result is none) == before.routine.allows(input)

  broken = try before.routine.assumed.first_where(assumption => not assumption.holds(input))
  shown = input_text(input, assumptions.named_by([broken]))
  located(before.file, broken.line, "the input from --try breaks this assumption, with {shown}")
}

// The line is none for a message about the whole file.
pub fn located(file: Str, line: Int?, message: Str) -> Text {
  if line is some(number) { "{file}:{number}: {message}" } else { "{file}: {message}" }
}

fn names(places: [Place]) -> Text { places.map(place => place.label()).join(", ") }

spec fn shown_input(input: Machine, places: [Place]) -> [u8] {
  if places.is_empty() { return "any" }
  places.flat_map(place => " " + shown_setting(input, place))[1..]
}

spec fn shown_setting(input: Machine, place: Place) -> [u8] {
  shown_name(place) + "=" + shown_value(place, input.value(place))
}

spec fn shown_row(reading: Reading) -> [u8] {
  Reading { place, before, after } = reading
  start = shown_name(place).pad_end(8, ' ') + shown_value(place, before).pad_end(8, ' ')
  if before == after { return start + shown_value(place, after) + "\n" }
  start + shown_value(place, after).pad_end(7, ' ') + "<- differs\n"
}

spec fn shown_name(place: Place) -> [u8] {
  match place {
    :register(register) => "r" + signed_decimal(register)
    :flag(flag) => flag.name.bytes
  }
}

spec fn shown_value(place: Place, value: u8) -> [u8] {
  if place is :flag(_) { return signed_decimal(value) }
  "0x" + [shown_digit(value / 16), shown_digit(value % 16)]
}

spec fn shown_digit(digit: u8) -> u8 {
  require digit < 16

  if digit < 10 { '0' + digit } else { 'a' + (digit - 10) }
}

pub fn input_text(input: Machine, places: [Place]) -> Text {
  claim result == shown_input(input, places)

  if places.is_empty() { return "any" }
  var text = ""
  for at, place in places {
    invariant places[..at].flat_map(done => " " + shown_setting(input, done))
      == if at == 0 { "" } else { " " + text }
    invariant at > 0 or text == ""

    if at > 0 { text.add(" ") }
    text.add("{place.label()}={value_text(place, input.value(place))}")
  }

  text
}

fn rows_text(readings: [Reading]) -> Text {
  claim result == readings.flat_map(reading => shown_row(reading))

  var text = ""
  for reading in readings { text.add(row_text(reading)) }

  text
}

fn row_text(reading: Reading) -> Text {
  claim result == shown_row(reading)

  place = reading.place
  (before, after) = (value_text(place, reading.before), value_text(place, reading.after))
  last = if reading.before == reading.after { after } else { "{after.pad_end(7)}<- differs" }
  "{place.label().pad_end(8)}{before.pad_end(8)}{last}\n"
}

const hex_digits = "0123456789abcdef"

fn value_text(place: Place, value: u8) -> Text {
  claim result == shown_value(place, value)

  match place {
    :register(_) => {
      var text = "0x"
      text.push(hex_digits[value >> 4])
      text.push(hex_digits[value & 0xf])
      text
    }
    :flag(_) => "{value}"
  }
}

// Writes a size in the way that --memory takes it.
pub fn size_text(bytes: Int) -> Text {
  for (shift, unit) in [(30, "G"), (20, "M"), (10, "K")] {
    if bytes % (1 << shift) == 0 { return "{bytes >> shift}{unit}" }
  }

  "{bytes} bytes"
}
