// Decides whether two routines agree.
import ./diagram { Budget }
import ./explorer { Explorer }
import ./machine { Machine, Place, Routine }
import ./ordering { Order }

// What each routine leaves in one output.
pub data Reading { place: Place, before: u8, after: u8 }

pub data Difference { input: Machine, readings: List<Reading> }
pub type Verdict = equal | different(Difference) | undecided

pub fn compare(before: Routine, after: Routine, budget: Budget, order: Order) -> Verdict {
  require before.outputs == after.outputs

  // The answer is undecided exactly when the nodes run out.
  claim (result is :undecided) == (Explorer.run failed _)

  // It's equal only if both routines were run to the end, and their outputs' diagrams are the same.
  claim if result is :equal {
    Explorer.run(routine: before) returned _
      and Explorer.run(routine: after) returned _
      and separating_input(outputs: before.outputs) returned none
  }

  // A difference shows what the routines really give for its input, in every output and nowhere
  // else, and at least one of those outputs differs.
  claim if result is :different(difference) {
    difference.readings.map(reading => reading.place) == before.outputs
      and every reading in difference.readings {
        reading.before == before.run(difference.input).value(reading.place)
          and reading.after == after.run(difference.input).value(reading.place)
      }
      and any reading in difference.readings { reading.before != reading.after }
  }

  var explorer = Explorer(budget, order)
  explorer.run(before) catch diagram.OutOfNodes(_) { return :undecided }
  explorer.run(after) catch diagram.OutOfNodes(_) { return :undecided }
  input = separating_input(explorer, before.outputs) else return :equal
  :different(replay(before, after, input))
}

// Returns none if each bit of each output has the same diagram after both routines.
fn separating_input(explorer: Explorer, outputs: [Place]) -> Machine? {
  proved require explorer.is_idle(), explorer.ends.size == 2
  claim (result is none) == every place in outputs {
    every bit in 0..8 {
      explorer.ends[0].word(place)[bit] == explorer.ends[1].word(place)[bit]
    }
  }

  for place in outputs {
    (a, b) = (explorer.ends[0].word(place), explorer.ends[1].word(place))
    for bit in 0..8 {
      if a[bit] != b[bit] {
        return explorer.order.machine_with(explorer.store.separating_levels(a[bit], b[bit]))
      }
    }
  }

  none
}

// The results come from running the routines and not from the diagrams, so that a mistake in the
// diagrams can't be reported as a difference.
fn replay(before: Routine, after: Routine, input: Machine) -> Difference {
  (before_end, after_end) = (before.run(input), after.run(input))
  readings = before.outputs.map(place => {
    Reading { place, before: before_end.value(place), after: after_end.value(place) }
  })

  if readings.all(reading => reading.before == reading.after) {
    panic("the diagrams differ on an input for which the routines agree")
  }

  Difference { input, readings }
}
