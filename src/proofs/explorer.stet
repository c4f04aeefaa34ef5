// What stays true of an explorer's flows as it goes through a routine.
part of explorer

spec fn Flow.is_in(self, store: Store) -> Bool { @inputs.is_in(store) and @state.is_in(store) }

spec fn Flow.is_marked(self, store: Store) -> Bool {
  @inputs.is_marked(store) and @state.is_marked(store)
}

spec fn Flow.can_relocate(self, store: Store) -> Bool {
  @inputs.can_relocate(store) and @state.can_relocate(store)
}

// What the machine holds for the probe, if that's one of the flow's inputs.
spec fn Flow.probed(self) -> Machine? {
  if @inputs.has_probe() { @state.probed() } else { none }
}

// Says that the store has every diagram that the explorer holds.
spec fn Explorer.is_ready(self) -> Bool {
  @store.is_ready()
    and @order.encodes(@store.probe, @probe)
    and @store.has(@allowed)
    and @store.has(@allowed_by_relevant)
    and (@allowed_by_relevant.answer or not @allowed.answer)
    and @store.has(@allowed_by_latest)
    and @current.is_in(@store)
    and (every end in @ends { end.is_in(@store) })
    and every _, flow in @waiting { flow.is_in(@store) }
}

// Says that what was found out about the assumptions and the finished routines still stands.
pub spec fn Explorer.keeps_results(self, earlier: Explorer) -> Bool {
  @is_ready()
    and @probe == earlier.probe
    and @allowed.answer == earlier.allowed.answer
    and @allowed_by_relevant.answer == earlier.allowed_by_relevant.answer
    and @ends.size == earlier.ends.size
    and every at in 0..@ends.size { @ends[at].probed() == earlier.ends[at].probed() }
}

spec fn Explorer.means_the_same(self, earlier: Explorer) -> Bool {
  @allowed_by_latest.answer == earlier.allowed_by_latest.answer
    and @current.probed() == earlier.current.probed()
    and every to, flow in @waiting {
      earlier.waiting.get(to) is some(was) and flow.probed() == was.probed()
    }
}

// Says that running on from `at` gives the outputs that the whole routine gives for the probe.
spec fn leads_to_outputs(routine: Routine, at: Int, held: Machine?, probe: Machine) -> Bool {
  opaque

  now = held else return true
  every place in routine.outputs {
    machine.run_from(routine, at, now).value(place)
      == machine.run_from(routine, 0, probe).value(place)
  }
}

spec fn Explorer.is_on_track(self, routine: Routine, at: Int) -> Bool {
  leads_to_outputs(routine, at, @current.probed(), @probe) and every to, flow in @waiting {
    at <= to.at <= routine.instructions.size
      and leads_to_outputs(routine, to.at, flow.probed(), @probe)
  }
}

spec fn Explorer.has_arrived(self, routine: Routine, at: Size) -> Bool {
  @is_on_track(routine, at) and every to, _ in @waiting { to.at != at }
}

spec fn Explorer.can_take(self, step: Step) -> Bool {
  match step {
    :begin(_) => @is_idle()
    :arrive_at(pass, landing) => @is_on_track(pass.routine, landing.at)
    :execute(pass, at) => at < pass.routine.instructions.size and @has_arrived(pass.routine, at)
    :build(formula) => @can_build(formula)
  }
}

spec fn Explorer.has_taken(self, step: Step, earlier: Explorer, built: Diagram?) -> Bool {
  require earlier.can_take(step)

  match step {
    :begin(pass) => @is_on_track(pass.routine, 0)
    :arrive_at(pass, landing) => @is_on_track(pass.routine, landing.at)
      and every to, _ in @waiting { to != landing and earlier.waiting.has(to) }
    :execute(pass, at) => @is_on_track(pass.routine, at + 1)
    :build(formula) => @is_idle()
      and @allowed_by_latest.answer == earlier.allowed_by_latest.answer
      and built is some(made)
      and @store.has(made)
      and made.answer == earlier.answer_to(formula)
  }
}

spec fn Explorer.can_build(self, formula: Formula) -> Bool {
  @is_idle() and (formula is not :first_where_allowed(_, _) or @ends.size == 2)
}

// What a formula's diagram has to give for the probe.
spec fn Explorer.answer_to(self, formula: Formula) -> Bool {
  require @can_build(formula)

  match formula {
    :latest_or(comparison) => @allowed_by_latest.answer or comparison.holds(@probe)
    :latest_and_allowed => @allowed_by_latest.answer and @allowed.answer
    :latest_and_relevant => @allowed_by_latest.answer and @allowed_by_relevant.answer
    :first_where_allowed(place, bit) => {
      is_set(@ends[if @allowed.answer { 0 } else { 1 }].probed().value(place), bit)
    }
  }
}

proof fn same_bits_are_equal(a: u8, b: u8) {
  claim if every bit in 0..8 { is_set(a, bit) == is_set(b, bit) } { a == b }
}
