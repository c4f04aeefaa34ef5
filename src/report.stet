// Puts a verdict into words. The first line is always the verdict alone, for scripts to read.
import ./diagram { Budget }
import ./machine { Machine, Place }
import ./ordering { Order }
import ./verdict { Difference, Reading, Verdict }

const heading = "output  before  after\n"

// `places` are those whose starting values can matter.
pub fn describe(
  outcome: Verdict,
  places: [Place],
  outputs: [Place],
  has_assumptions: Bool,
  budget: Budget,
  order: Order,
) -> Text {
  claim result.starts_with("equal\n") == (outcome is :equal)
  claim result.starts_with("undecided\n") == (outcome is :undecided)

  // A difference shows its own input and readings, all of them, and nothing else.
  claim if outcome is :different(difference) {
    result
      == "different\ninput: "
        + shown_input(difference.input, places)
        + "\n"
        + heading
        + difference.readings.flat_map(reading => shown_row(reading))
  }

  match outcome {
    :equal => {
      scope = if has_assumptions { " that the assumptions allow" } else { "" }
      "equal\nThe routines agree on {names(outputs)} for every input{scope}.\n"
    }
    :different(difference) => "different\ninput: {input_text(difference.input, places)}\n{heading}{rows_text(difference.readings)}"
    :undecided => "undecided\n{advice(budget, order)}"
  }
}

pub fn names(places: [Place]) -> Text { places.map(place => place.label()).join(", ") }

spec fn shown_input(input: Machine, places: [Place]) -> [u8] {
  if places.is_empty() { return "any" }
  places.flat_map(place => " " + shown_setting(input, place))[1..]
}

spec fn shown_setting(input: Machine, place: Place) -> [u8] {
  shown_name(place) + "=" + shown_value(place, input.value(place))
}

spec fn shown_row(reading: Reading) -> [u8] {
  Reading { place, before, after } = reading
  start = shown_name(place).pad_end(8, ' ') + shown_value(place, before).pad_end(8, ' ')
  if before == after { return start + shown_value(place, after) + "\n" }
  start + shown_value(place, after).pad_end(7, ' ') + "<- differs\n"
}

spec fn shown_name(place: Place) -> [u8] {
  match place {
    :register(register) => "r" + signed_decimal(register)
    :flag(flag) => flag.name.bytes
  }
}

spec fn shown_value(place: Place, value: u8) -> [u8] {
  if place is :flag(_) { return signed_decimal(value) }
  "0x" + [shown_digit(value / 16), shown_digit(value % 16)]
}

spec fn shown_digit(digit: u8) -> u8 {
  require digit < 16

  if digit < 10 { '0' + digit } else { 'a' + (digit - 10) }
}

pub fn input_text(input: Machine, places: [Place]) -> Text {
  claim result == shown_input(input, places)

  if places.is_empty() { return "any" }
  var text = ""
  for at, place in places {
    invariant places[..at].flat_map(done => " " + shown_setting(input, done))
      == if at == 0 { "" } else { " " + text }
    invariant at > 0 or text == ""

    if at > 0 { text.add(" ") }
    text.add("{place.label()}={value_text(place, input.value(place))}")
  }

  text
}

fn rows_text(readings: [Reading]) -> Text {
  claim result == readings.flat_map(reading => shown_row(reading))

  var text = ""
  for reading in readings { text.add(row_text(reading)) }

  text
}

fn row_text(reading: Reading) -> Text {
  claim result == shown_row(reading)

  place = reading.place
  (before, after) = (value_text(place, reading.before), value_text(place, reading.after))
  last = if reading.before == reading.after { after } else { "{after.pad_end(7)}<- differs" }
  "{place.label().pad_end(8)}{before.pad_end(8)}{last}\n"
}

fn advice(budget: Budget, order: Order) -> Text {
  other: Order = if order is :bits { :registers } else { :bits }
  more = if budget < diagram.max_budget { ", or a larger --memory" } else { "" }
  "The diagrams don't fit in {size_text(budget)}. Try --order {other.name}{more}.\n"
}

const hex_digits = "0123456789abcdef"

fn value_text(place: Place, value: u8) -> Text {
  claim result == shown_value(place, value)

  match place {
    :register(_) => {
      var text = "0x"
      text.push(hex_digits[value >> 4])
      text.push(hex_digits[value & 0xf])
      text
    }
    :flag(_) => "{value}"
  }
}

// Writes a size in the way that --memory takes it.
pub fn size_text(bytes: Int) -> Text {
  for (shift, unit) in [(30, "G"), (20, "M"), (10, "K")] {
    if bytes % (1 << shift) == 0 { return "{bytes >> shift}{unit}" }
  }

  "{bytes} bytes"
}
