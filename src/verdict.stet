// Decides whether two routines agree.
part proofs/verdict

import ./assumptions { Assumption }
import ./diagram { Budget, Store }
import ./explorer { Explorer }
import ./liveness
import ./machine { Machine, Place, Routine, flag_count, register_count }
import ./ordering { Order }

// What each routine leaves in one output.
pub data Reading { place: Place, before: u8, after: u8 }

pub data Difference { input: Machine, readings: List<Reading> }
pub type Verdict = equal | different(Difference) | undecided

// Why two routines get no verdict. Each case has an assumption's position in its routine's list.
pub type BadAssumption =
  // No input meets this assumption of the first routine, along with those above it.
  | leaves_no_input(at: Size)
  // The first routine allows this input, which breaks this assumption of the second.
  | assumes_more(at: Size, input: Machine)

// Says that two routines leave the same value in each output, when they start from one state.
pub spec fn agree_on(before: Routine, after: Routine, start: Machine) -> Bool {
  every place in before.outputs {
    before.run(start).value(place) == after.run(start).value(place)
  }
}

// Says that an input isn't allowed, or else that the second routine can stand in for the first.
spec fn is_fine(before: Routine, after: Routine, start: Machine) -> Bool {
  not before.allows(start) or (after.allows(start) and agree_on(before, after, start))
}

spec fn meets_first(count: Int, assumed: [Assumption], start: Machine) -> Bool {
  require count <= assumed.size

  every at in 0..count { assumed[at].holds(start) }
}

// Says that some input meets the assumptions above this one, and none meets this one as well.
spec fn is_first_to_leave_none(assumed: [Assumption], at: Size) -> Bool {
  at < assumed.size
    and (any start: Machine { meets_first(at, assumed, start) })
    and every start: Machine { not meets_first(at + 1, assumed, start) }
}

// Says that this allowed input breaks this assumption, and that none breaks an earlier one.
spec fn is_first_broken(before: Routine, after: Routine, at: Size, input: Machine) -> Bool {
  at < after.assumed.size
    and before.allows(input)
    and not after.assumed[at].holds(input)
    and every start: Machine {
      if before.allows(start) { meets_first(at, after.assumed, start) }
    }
}

// If the `given` input separates the routines, the difference is for that one.
pub fn compare(
  before: Routine,
  after: Routine,
  budget: Budget,
  order: Order,
  given: Machine? = none,
) -> Verdict {
  require before.outputs == after.outputs

  // Routines are equal only if some input is allowed, and every allowed input meets the second
  // one's assumptions and gives matching outputs.
  claim if succeeds and result is :equal {
    (any start: Machine { before.allows(start) }) and every start: Machine {
      if before.allows(start) { after.allows(start) and agree_on(before, after, start) }
    }
  }

  // A mistake in the assumptions is a real one, and is reported at the first line that has it.
  claim if fails :leaves_no_input(at) { is_first_to_leave_none(before.assumed, at) }
  claim if fails :assumes_more(at, input) { is_first_broken(before, after, at, input) }

  // The answer is undecided exactly when the nodes run out.
  claim (succeeds and result is :undecided) == (Explorer.take_with_room failed _)

  // There's only one store, and it has the budget that was asked for.
  claim Store.new.calls.size <= 1
  claim before Store.new(size, _) { size == budget }

  // It's equal only if both routines were run to the end, and no input separates their diagrams.
  claim if succeeds and result is :equal {
    Explorer.run(routine: before) returned _
      and Explorer.run(routine: after) returned _
      and separating_input(outputs: before.outputs) returned none
  }

  // A difference's input is allowed.
  claim if succeeds and result is :different(difference) { before.allows(difference.input) }

  // A difference shows what the routines really give for its input, in every output and nowhere
  // else, and at least one of those outputs differs.
  claim if succeeds and result is :different(difference) {
    difference.readings.map(reading => reading.place) == before.outputs
      and every reading in difference.readings {
        reading.before == before.run(difference.input).value(reading.place)
          and reading.after == after.run(difference.input).value(reading.place)
      }
      and any reading in difference.readings { reading.before != reading.after }
  }

  // A given input that's allowed and has different results is the one that's shown, unless the
  // assumptions have a mistake or run out of nodes.
  claim if given is some(input) and before.allows(input) and not agree_on(before, after, input) {
    Explorer.run never called
      and separating_input never called
      and if succeeds and result is not :undecided {
        result is :different(difference) and difference.input == input
      }
  }

  // A difference never hides that the second routine assumes more.
  claim if succeeds and result is :different(_) {
    every start: Machine {
      if before.allows(start) { after.allows(start) }
    }
  }

  relevant_places = liveness.tied_to_outputs(before, after)

  // The proof follows the input that would show a wrong answer to be wrong, if any would.
  var explorer = Explorer(budget, order, relevant_places, proof_only(worst_input(before, after)))
  separating = {
    narrow_inputs(edit explorer, before, after)
    check_implied(edit explorer, before, after)
    proof worst_input_breaks_first(before, after, after.assumed.size)

    // Here it can't hide a mistake in the assumptions, and the instructions don't have to fit.
    if given is some(input) and separates(before, after, input) {
      return :different(replay(before, after, input))
    }

    explorer.run(before)
    explorer.run(after)
    separating_input(edit explorer, before.outputs)
  } catch diagram.OutOfNodes(_) {
    return :undecided
  }

  proof worst_input_separates(before, after)
  input = separating else return :equal
  :different(replay(before, after, input))
}

// A given input that doesn't separate the routines never changes, loses or adds a verdict.
pub proof fn other_inputs_are_ignored(
  before: Routine,
  after: Routine,
  budget: Budget,
  order: Order,
  input: Machine,
) {
  require before.outputs == after.outputs
  require not before.allows(input) or agree_on(before, after, input)
  claim if compare(before, after, budget, order) returns usual {
    compare(before, after, budget, order, input) == usual
  }

  claim if compare(before, after, budget, order, input) returns tried {
    compare(before, after, budget, order) == tried
  }
}

// Leaves the explorer with just the inputs that the routine allows, and fails if there are none.
fn narrow_inputs(edit explorer: Explorer, before: Routine, after: Routine) {
  proved require explorer.is_idle(),
    explorer.allowed.answer,
    explorer.probe == worst_input(before, after)
  claim (fails diagram.OutOfNodes) == (Explorer.take_with_room failed _)
  claim if fails BadAssumption.leaves_no_input(at) { is_first_to_leave_none(before.assumed, at) }
  claim never fails BadAssumption.assumes_more(_, _)
  claim if succeeds {
    explorer.is_idle()
      and explorer.probe == old explorer.probe
      and explorer.ends.size == old explorer.ends.size
  }

  claim if succeeds { explorer.allowed.answer == before.allows(explorer.probe) }
  claim if succeeds {
    any start: Machine { before.allows(start) }
  }

  for at, assumption in before.assumed {
    invariant explorer.allowed.answer == meets_first(at, before.assumed, explorer.probe)

    if explorer.narrow_to(assumption) { continue }
    confirm_possible(explorer, before.assumed[..at])
    proof worst_input_meets_most(before, after, at + 1)
    fail BadAssumption.leaves_no_input(at)
  }

  confirm_possible(explorer, before.assumed)
}

// Tries an actual input on the assumptions. If there were none, any two routines would be equal.
fn confirm_possible(explorer: Explorer, assumed: [Assumption]) {
  proved require explorer.is_idle()
  claim any start: Machine { assumptions.all_hold(assumed, start) }

  if explorer.any_allowed_input() is some(input) and assumptions.all_hold(assumed, input) { return }
  panic("the diagrams allow an input that the assumptions don't")
}

// Fails if an allowed input breaks one of the second routine's assumptions.
fn check_implied(edit explorer: Explorer, before: Routine, after: Routine) {
  proved require explorer.is_idle(), explorer.probe == worst_input(before, after)
  proved require explorer.allowed.answer == before.allows(explorer.probe)
  claim (fails diagram.OutOfNodes) == (Explorer.take_with_room failed _)
  claim if fails BadAssumption.assumes_more(at, input) { is_first_broken(before, after, at, input) }
  claim never fails BadAssumption.leaves_no_input(_)
  claim if succeeds { explorer.is_idle() and explorer.keeps_results(old explorer) }
  claim if succeeds and explorer.allowed.answer { after.allows(explorer.probe) }

  for at, assumption in after.assumed {
    invariant explorer.is_idle() and explorer.keeps_results(old explorer)

    input = explorer.input_breaking(assumption) else continue
    if not before.allows(input) or assumption.holds(input) {
      panic("the diagrams are wrong about an input that breaks an assumption")
    }

    proof worst_input_breaks_first(before, after, at)
    fail BadAssumption.assumes_more(at, input)
  }
}

// Returns none if no allowed input separates the routines in any bit of any output.
fn separating_input(edit explorer: Explorer, outputs: [Place]) -> Machine? {
  proved require explorer.is_idle(), explorer.ends.size == 2
  claim fails == (Explorer.take_with_room failed _)
  claim if succeeds { explorer.keeps_results(old explorer) }
  claim if succeeds and result is none and explorer.allowed.answer {
    every place in outputs {
      explorer.ends[0].probed().value(place) == explorer.ends[1].probed().value(place)
    }
  }

  for place in outputs {
    if explorer.input_separating(place) is some(input) { return input }
  }

  none
}

// An input that isn't allowed separates nothing, whatever the routines give for it.
fn separates(before: Routine, after: Routine, input: Machine) -> Bool {
  if not before.allows(input) { return false }

  (before_end, after_end) = (before.run(input), after.run(input))
  before.outputs.any(place => before_end.value(place) != after_end.value(place))
}

// The results come from running the routines and not from the diagrams, so that a mistake in the
// diagrams can't be reported as a difference.
fn replay(before: Routine, after: Routine, input: Machine) -> Difference {
  if not before.allows(input) { panic("the diagrams differ on an input that isn't allowed") }

  (before_end, after_end) = (before.run(input), after.run(input))
  readings = before.outputs.map(place => {
    Reading { place, before: before_end.value(place), after: after_end.value(place) }
  })

  if readings.all(reading => reading.before == reading.after) {
    panic("the diagrams differ on an input for which the routines agree")
  }

  Difference { input, readings }
}
