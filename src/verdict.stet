// Decides whether two routines agree.
part proofs/verdict

import ./circuits { Word, byte_of, has_word }
import ./diagram { Budget, Store }
import ./explorer { Explorer }
import ./machine { Machine, Place, Routine, flag_count, register_count }
import ./ordering { Order }

// What each routine leaves in one output.
pub data Reading { place: Place, before: u8, after: u8 }

pub data Difference { input: Machine, readings: List<Reading> }
pub type Verdict = equal | different(Difference) | undecided

// Says that two routines leave the same value in each output, when they start from one state.
pub spec fn agree_on(before: Routine, after: Routine, start: Machine) -> Bool {
  every place in before.outputs {
    before.run(start).value(place) == after.run(start).value(place)
  }
}

pub fn compare(before: Routine, after: Routine, budget: Budget, order: Order) -> Verdict {
  require before.outputs == after.outputs

  // Routines are equal only if every output matches, whatever the machine holds at the start.
  claim if result is :equal {
    every start: Machine { agree_on(before, after, start) }
  }

  // The answer is undecided exactly when the nodes run out.
  claim (result is :undecided) == (Explorer.run failed _)

  // There's only one store, and it has the budget that was asked for.
  claim Store.new.calls.size <= 1
  claim before Store.new(size, _) { size == budget }

  // It's equal only if both routines were run to the end, and their outputs' diagrams are the same.
  claim if result is :equal {
    Explorer.run(routine: before) returned _
      and Explorer.run(routine: after) returned _
      and separating_input(outputs: before.outputs) returned none
  }

  // A difference shows what the routines really give for its input, in every output and nowhere
  // else, and at least one of those outputs differs.
  claim if result is :different(difference) {
    difference.readings.map(reading => reading.place) == before.outputs
      and every reading in difference.readings {
        reading.before == before.run(difference.input).value(reading.place)
          and reading.after == after.run(difference.input).value(reading.place)
      }
      and any reading in difference.readings { reading.before != reading.after }
  }

  // The proof follows an input that separates the routines, if there is one.
  var explorer = Explorer(budget, order, proof_only(worst_input(before, after)))
  explorer.run(before) catch diagram.OutOfNodes(_) { return :undecided }
  explorer.run(after) catch diagram.OutOfNodes(_) { return :undecided }
  input = separating_input(explorer, before.outputs) else {
    prove every start: Machine { agree_on(before, after, start) } by {
      worst_input_separates(before, after, start)
    }

    return :equal
  }

  :different(replay(before, after, input))
}

// Returns none if each bit of each output has the same diagram after both routines.
fn separating_input(explorer: Explorer, outputs: [Place]) -> Machine? {
  proved require explorer.is_idle(), explorer.ends.size == 2
  claim (result is none) == every place in outputs {
    every bit in 0..8 {
      explorer.ends[0].word(place)[bit] == explorer.ends[1].word(place)[bit]
    }
  }

  claim if result is none {
    every place in outputs {
      explorer.ends[0].probed().value(place) == explorer.ends[1].probed().value(place)
    }
  }

  for place in outputs {
    (a, b) = (explorer.ends[0].word(place), explorer.ends[1].word(place))
    for bit in 0..8 {
      if a[bit] != b[bit] {
        return explorer.order.machine_with(explorer.store.separating_levels(a[bit], b[bit]))
      }
    }
  }

  prove every place in outputs {
    explorer.ends[0].probed().value(place) == explorer.ends[1].probed().value(place)
  } by {
    equal_words_agree(explorer.store, explorer.ends[0].word(place), explorer.ends[1].word(place))
  }

  none
}

// The results come from running the routines and not from the diagrams, so that a mistake in the
// diagrams can't be reported as a difference.
fn replay(before: Routine, after: Routine, input: Machine) -> Difference {
  (before_end, after_end) = (before.run(input), after.run(input))
  readings = before.outputs.map(place => {
    Reading { place, before: before_end.value(place), after: after_end.value(place) }
  })

  if readings.all(reading => reading.before == reading.after) {
    panic("the diagrams differ on an input for which the routines agree")
  }

  Difference { input, readings }
}
