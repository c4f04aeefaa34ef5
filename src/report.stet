// Puts a verdict into words. The first line is always the verdict alone, for scripts to read.
import unicode
import ./diagram { Budget }
import ./machine { Place }
import ./ordering { Order }
import ./verdict { Difference, Verdict }

// `inputs` are the places whose starting values can matter.
pub fn describe(
  outcome: Verdict,
  inputs: [Place],
  outputs: [Place],
  budget: Budget,
  order: Order,
) -> Text {
  match outcome {
    :equal => "equal\nThe routines agree on {names(outputs)} for every input.\n"
    :different(difference) => "different\n{describe_difference(difference, inputs)}"
    :undecided => "undecided\n{advice(budget, order)}"
  }
}

pub fn names(places: [Place]) -> Text { places.map(place => place.label()).join(", ") }

fn describe_difference(difference: Difference, inputs: [Place]) -> Text {
  settings = inputs.map(place => {
    "{place.label()}={value_text(place, difference.input.value(place))}"
  })

  var rows: List<List<Text>> = [["output", "before", "after"]]
  for reading in difference.readings {
    place = reading.place
    var row: List<Text> = [
      place.label(),
      value_text(place, reading.before),
      value_text(place, reading.after),
    ]
    if reading.before != reading.after { row.push("<- differs") }
    rows.push(row)
  }

  input = if inputs.is_empty() { "any" } else { settings.join(" ") }
  "input: {input}\n{unicode.format_table(rows, [])}"
}

fn advice(budget: Budget, order: Order) -> Text {
  other: Order = if order is :bits { :registers } else { :bits }
  more = if budget < diagram.max_budget { ", or a larger --memory" } else { "" }
  "The diagrams don't fit in {size_text(budget)}. Try --order {other.name}{more}.\n"
}

fn value_text(place: Place, value: u8) -> Text {
  match place {
    :register(_) => "0x{Int(value).hex(2)}"
    :flag(_) => "{value}"
  }
}

// Writes a size in the way that --memory takes it.
pub fn size_text(bytes: Int) -> Text {
  for (shift, unit) in [(30, "G"), (20, "M"), (10, "K")] {
    if bytes % (1 << shift) == 0 { return "{bytes >> shift}{unit}" }
  }

  "{bytes} bytes"
}
