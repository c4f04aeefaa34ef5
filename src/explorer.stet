// Runs routines on a whole set of inputs at once, and compares their outputs. The set has every
// allowed input and may have others, but only the allowed ones are compared.
//
// Every jump goes forward, so one pass over the instructions is enough. A jump splits the inputs in
// two, and those that take it wait at its label to be merged with the ones that arrive there later.
// Each instruction is therefore handled once, however many paths lead through it.
//
// The claims follow one starting state, the *probe*, which can be any. Whichever flow has the probe
// among its inputs would go on to give the outputs that the routine really gives for it.
part allowed, steps, proofs/explorer

import ./assumptions { Assumption, Comparison }
import ./circuits { State, is_set }
import ./diagram { Budget, Diagram, OutOfNodes, Store, no, ran_out, yes }
import ./inputs { Inputs }
import ./liveness { Places, are_alike }
import ./machine { Computation, Jump, Machine, Place, Routine }
import ./ordering { Bit, Order }

// The routine that's being run, and the places that are live at each point of it.
type Pass { routine: read Routine, live: [Places] }
  claim liveness.describes(@live, @routine)

// The inputs that reach some point in a routine, and what the machine then holds. For any other
// input, the state means nothing.
type Flow { inputs: Inputs, state: State }

// Where a flow waits after a jump. Each position has a landing for each reach.
type Landing { at: Size, reach: Reach }

// How far a jump goes. The flows at one position rejoin in this order. So if a routine's last
// branch ends where its early exits go, their checks are only merged in once.
type Reach = short | long

// This is a rough guess at the longest side of an `if`, which an early exit usually outreaches. It
// affects only the cost, since flows can rejoin in any order.
const max_short_jump = 16

// `at` is the jump's own position.
fn landing_of(jump: Jump, at: Size) -> Landing {
  Landing { at: jump.to, reach: if jump.to - at <= max_short_jump { :short } else { :long } }
}

pub type Explorer {
  pub readonly store: Store,
  pub readonly order: Order,
  pub readonly probe: ProofOnly<Machine>,
  // An assumption is *relevant* if it names one of these places. Any other can't rule out a branch,
  // and would only make each one slower. The choice affects nothing but the cost.
  relevant_places: Places,
  // The inputs that meet all of the assumptions so far. Outputs are compared on these.
  pub readonly allowed: Diagram = yes,
  // The inputs that meet the relevant assumptions so far. Routines are run on these.
  allowed_by_relevant: Diagram = yes,
  // The inputs that meet the latest assumption, taken alone. It's built and used over several
  // steps, so it has to be where reclaiming finds it.
  allowed_by_latest: Diagram = no,
  // The state in which each routine ended, in the order that they were run.
  pub readonly ends: List<State> = [],
  current: Flow = Flow { inputs: Inputs(no), state: State {} },
  // The flows that have jumped ahead, by where they landed.
  waiting: Map<Landing, Flow> = Map(),
}

// Says that the explorer isn't partway through a routine.
pub spec fn Explorer.is_idle(self) -> Bool { @is_ready() and @waiting.is_empty() }

// For a caller that proves nothing, such as a test.
fn any_probe() -> ProofOnly<Machine> { proof_only(Machine {}) }

pub fn Explorer.new(
  budget: Budget,
  order: Order,
  relevant_places: Places = liveness.every_place,
  probe: ProofOnly<Machine> = any_probe(),
) -> Explorer {
  claim result.is_idle() and result.ends.is_empty() and result.allowed.answer
  claim result.probe == probe and result.store.budget == budget

  Explorer {
    store: Store(budget, proof_only(order.assignment_of(probe))),
    order,
    probe,
    relevant_places,
  }
}

// Adds the routine's final state to `ends`. Only its outputs mean anything.
pub fn Explorer.run(edit self, routine: Routine) {
  proved require @is_idle()

  // However full the store gets, this returns or fails, and it fails exactly if a step doesn't fit.
  claim terminates
  claim never panics except [an_input_is_missing, "deep recursion"]
  claim fails == (Explorer.take_with_room failed _)

  spec earlier = old @ends
  claim if succeeds {
    @is_idle() and @probe == old @probe and @ends.size == earlier.size + 1
  }

  claim if succeeds { @allowed.answer == old @allowed.answer }
  claim if succeeds {
    every at in 0..earlier.size { @ends[at].probed() == earlier[at].probed() }
  }

  claim if succeeds and @allowed.answer {
    every place in routine.outputs {
      @ends[earlier.size].probed().value(place) == routine.run(@probe).value(place)
    }
  }

  @allowed_by_latest = no  // The routine may need its nodes.
  live = liveness.live_places(routine)
  pass = Pass { routine, live }
  @advance(:begin(pass))
  for at in 0..routine.instructions.size {
    invariant @keeps_results(old self) and @is_on_track(routine, at)

    @gather_at(pass, at)
    if @current.inputs.is_just(no) {
      proof inputs.one_condition_decides(@store, @current.inputs, no)
      continue
    }

    @advance(:execute(pass, at))
  }

  @gather_at(pass, routine.instructions.size)
  if not @current.inputs.is_just(@allowed_by_relevant) { an_input_is_missing() }
  proof inputs.one_condition_decides(@store, @current.inputs, @allowed_by_relevant)

  // No instruction is left, so a state that leads to the outputs already holds them.
  spec end = @current.state.probed()
  prove if @allowed.answer {
    every place in routine.outputs { end.value(place) == routine.run(@probe).value(place) }
  } by {
    prove leads_to_outputs(routine, routine.instructions.size, end, @probe)
    prove machine.run_from(routine, routine.instructions.size, end) == end
  }

  @ends.push(@current.state)
}

fn an_input_is_missing() -> never { panic("every allowed input reaches the end of a routine") }

// Returns an allowed input for which two routines leave different values in a place, if any does.
pub fn Explorer.input_separating(edit self, place: Place) -> Machine? {
  proved require @is_idle(), @ends.size == 2
  spec a = (old @ends)[0].probed().value(place)
  spec b = (old @ends)[1].probed().value(place)
  claim fails == (Explorer.take_with_room failed _)
  claim if succeeds { @is_idle() and @keeps_results(old self) }
  claim if succeeds and result is none and @allowed.answer { a == b }

  for bit in 0..8 {
    invariant @is_idle() and @keeps_results(old self)
    invariant if @allowed.answer {
      every done in 0..bit { is_set(a, done) == is_set(b, done) }
    }

    first = @diagram_of(:first_where_allowed(place, bit))
    if @input_between(first, @ends[1].word(place)[bit]) is some(input) { return input }
  }

  proof same_bits_are_equal(a, b)
  none
}

// Returns an input for which two diagrams have different answers.
fn Explorer.input_between(self, a: Diagram, b: Diagram) -> Machine? {
  proved require @store.is_ready(), @store.has(a), @store.has(b)
  claim (result is none) == (a == b)
  claim if result is none { a.answer == b.answer }

  if a == b { return none }
  @order.machine_with(@store.separating_levels(a, b))
}

// Merges in the flows that have jumped to this position.
fn Explorer.gather_at(edit self, pass: Pass, at: Size) {
  proved require @is_ready(), @is_on_track(pass.routine, at)
  claim @keeps_results(old self) and fails == (Explorer.take_with_room failed _)
  claim if succeeds { @has_arrived(pass.routine, at) }

  for count, reach in Reach.all {
    invariant @keeps_results(old self) and @is_on_track(pass.routine, at)
    invariant every to, _ in @waiting { to.at != at or Int(to.reach) >= count }

    @advance(:arrive_at(pass, Landing { at, reach }))
  }
}

fn Explorer.begin(edit self, pass: Pass) {
  proved require @is_idle()
  claim @keeps_results(old self) and fails == ran_out()
  claim if fails { @has_flows_of(old self) }
  claim if succeeds { @is_on_track(pass.routine, 0) }

  @current = Flow {
    inputs: Inputs(@allowed_by_relevant),
    state: State.unknown(edit @store, @order, pass.live[0]),
  }

  proof liveness.runs_stay_alike(pass.routine, pass.live, 0, @current.state.probed(), @probe)
}

fn Explorer.arrive_at(edit self, landing: Landing) {
  proved require @is_ready()
  claim @keeps_results(old self) and fails == ran_out()
  claim if fails { @has_flows_of(old self) }
  claim if succeeds {
    every other: Landing {
      @waiting.has(other) == (other != landing and (old @waiting).has(other))
    }
  }

  claim if succeeds {
    every routine: Routine {
      if (old self).is_on_track(routine, landing.at) { @is_on_track(routine, landing.at) }
    }
  }

  jumped = @waiting.get(landing) else return
  @current = merge(edit @store, jumped, @current)
  _ = @waiting.swap_remove(landing)
}

fn Explorer.execute(edit self, pass: Pass, at: Size) {
  proved require at < pass.routine.instructions.size
  proved require @is_ready(), @has_arrived(pass.routine, at)
  claim @keeps_results(old self) and fails == ran_out()
  claim if fails { @has_flows_of(old self) }
  claim if succeeds { @is_on_track(pass.routine, at + 1) }

  Pass { routine, live } = pass
  spec before = @current.state.probed()
  match routine.instructions[at] {
    :compute(computation) => {
      @compute(computation, live[at + 1])
      proof liveness.runs_stay_alike(
        routine,
        live,
        at + 1,
        @current.state.probed(),
        before.after(computation),
      )
    }
    :jump(jump) => {
      spec taken = @current.state.only(live[jump.to]).probed()
      @branch(jump, at, live)
      proof liveness.runs_stay_alike(routine, live, at + 1, @current.state.probed(), before)
      proof liveness.runs_stay_alike(routine, live, jump.to, taken, before)
    }
  }
}

fn Explorer.compute(edit self, computation: Computation, live_after: Places) {
  proved require @is_ready()
  claim @keeps_results(old self) and fails == ran_out()
  claim if fails { @has_flows_of(old self) }
  claim identical(@waiting, old @waiting) and identical(@current.inputs, old @current.inputs)
  claim if succeeds {
    are_alike(@current.state.probed(), (old @current).state.probed().after(computation), live_after)
  }

  @current.state = @current.state.after(edit @store, computation, live_after)
}

fn Explorer.branch(edit self, jump: Jump, at: Size, live: [Places]) {
  proved require @is_ready(), at < jump.to < live.size
  spec before = old @current
  spec is_probe_taken = before.state.probed().passes(jump.test) == jump.when
  claim @keeps_results(old self) and fails == ran_out()
  claim if fails { @has_flows_of(old self) }
  claim if succeeds {
    @current.inputs.has_probe() == (before.inputs.has_probe() and not is_probe_taken)
      and are_alike(@current.state.probed(), before.state.probed(), live[at + 1])
  }

  claim if succeeds {
    every to, flow in @waiting {
      ((old @waiting).get(to) is some(earlier) and flow.probed() == earlier.probed())
        or (to == landing_of(jump, at)
          and (flow.probed() is none
            or (before.inputs.has_probe()
              and is_probe_taken
              and flow.probed() == before.state.only(live[jump.to]).probed())))
    }
  }

  passes = @current.state.passes(edit @store, jump.test)
  is_taken = if jump.when { passes } else { passes.inverse() }
  (taken, not_taken) = @current.inputs.split(edit @store, is_taken)
  var leaving = Flow { inputs: taken, state: @current.state.only(live[jump.to]) }
  var staying = not_taken
  landing = landing_of(jump, at)
  if not taken.is_just(no) and @waiting.get(landing) is some(earlier) {
    leaving = merge(edit @store, earlier, leaving)

    // Otherwise each further jump to this label would combine the same conditions again.
    staying = staying.condensed(edit @store, earlier.inputs)
  }

  if not leaving.inputs.is_just(no) { @waiting[landing] = leaving }
  @current = Flow { inputs: staying, state: @current.state.only(live[at + 1]) }
}

spec fn Explorer.has_flows_of(self, other: Explorer) -> Bool {
  identical(@current, other.current) and identical(@waiting, other.waiting)
}

// Joins two flows that have no input in common.
fn merge(edit store: Store, a: Flow, b: Flow) -> Flow {
  proved require store.is_ready(), a.is_in(store), b.is_in(store)
  claim store.keeps(old store) and fails == ran_out()
  claim if succeeds {
    result.is_in(store) and result.probed() == (a.probed() else b.probed())
  }

  if b.inputs.is_just(no) { return a }

  union = inputs.unite(edit store, a.inputs, b.inputs, a.state.differing_bits(b.state))
  merged = circuits.choose(edit store, union.is_first, a.state, b.state)

  // That's already right for the flow's inputs. But outside `within`, where it has none, it still
  // holds all of b's values, which each later instruction would go on working out. Zeros there take
  // no nodes. A register that both sides share is left alone, since confining it would be new work.
  outside = a.state.zeroed_where_differing(b.state)
  Flow { inputs: union.inputs, state: circuits.choose(edit store, union.within, merged, outside) }
}
