// Runs routines on every input at once.
//
// Every jump goes forward, so one pass over the instructions is enough. A jump splits the inputs in
// two, and those that take it wait at its label to be merged with the ones that arrive there later.
// Each instruction is therefore handled once, however many paths lead through it.
import ./circuits { State }
import ./diagram { Budget, Diagram, OutOfNodes, Store, no, yes }
import ./liveness { Places }
import ./machine { Computation, Jump, Routine }
import ./ordering { Order }

// The inputs that reach some point in a routine, and what the machine then holds. For any other
// input, the state means nothing.
type Flow { inputs: Diagram, state: State }

pub type Explorer {
  pub readonly store: Store,
  pub readonly order: Order,
  // The state in which each routine ended, in the order that they were run.
  pub readonly ends: List<State> = [],
  current: Flow = Flow { inputs: no, state: State {} },
  // The flows that have jumped ahead, by the position that they jumped to.
  waiting: Map<Size, Flow> = Map(),
}

pub fn Explorer.new(budget: Budget, order: Order) -> Explorer {
  Explorer { store: Store(budget), order }
}

// Adds the routine's final state to `ends`. Only its outputs mean anything.
pub fn Explorer.run(edit self, routine: Routine) {
  live = liveness.live_places(routine)
  @with_room((edit explorer) => explorer.begin(live[0]))
  for at, instruction in routine.instructions {
    @with_room((edit explorer) => explorer.arrive_at(at))
    if @current.inputs == no { continue }
    @with_room((edit explorer) => match instruction {
      :compute(computation) => explorer.compute(computation, live[at + 1])
      :jump(jump) => explorer.branch(jump, live[jump.to], live[at + 1])
    })
  }

  @with_room((edit explorer) => explorer.arrive_at(routine.instructions.size))
  if @current.inputs != yes { panic("every input reaches the end of a routine") }
  @ends.push(@current.state)
}

// Takes a step. If the store fills up, reclaims what it can and tries once more, so a step that
// fails has to leave the flows as they were.
fn Explorer.with_room(edit self, step: fn(edit Explorer) fails OutOfNodes) {
  if @store.is_worth_reclaiming() { @reclaim() }
  step(edit self) catch _ {
    @reclaim()
    step(edit self)
  }
}

fn Explorer.reclaim(edit self) {
  claim never allocates

  @store.start_marking()
  for end in @ends { end.mark(edit @store) }
  @current.mark(edit @store)
  for _, flow in @waiting { flow.mark(edit @store) }

  @store.compact()
  for edit end in @ends { end = end.relocate(@store) }
  @current = @current.relocate(@store)
  for _, edit flow in @waiting { flow = flow.relocate(@store) }
  @store.resume()
}

fn Flow.mark(self, edit store: Store) {
  store.mark(@inputs)
  @state.mark(edit store)
}

fn Flow.relocate(self, store: Store) -> Flow {
  Flow { inputs: store.relocate(@inputs), state: @state.relocate(store) }
}

fn Explorer.begin(edit self, live: Places) {
  @current = Flow { inputs: yes, state: State.unknown(edit @store, @order, live) }
}

fn Explorer.arrive_at(edit self, at: Size) {
  claim if fails { @has_flows_of(old self) }

  jumped = @waiting.get(at) else return
  @current = merge(edit @store, jumped, @current)
  _ = @waiting.swap_remove(at)
}

fn Explorer.compute(edit self, computation: Computation, live_after: Places) {
  claim if fails { @has_flows_of(old self) }

  @current.state = @current.state.after(edit @store, computation, live_after)
}

fn Explorer.branch(edit self, jump: Jump, live_if_taken: Places, live_otherwise: Places) {
  claim if fails { @has_flows_of(old self) }

  passes = @current.state.passes(edit @store, jump.test)
  is_taken = if jump.when { passes } else { passes.inverse() }
  staying = @store.both(@current.inputs, is_taken.inverse())
  var leaving = Flow {
    inputs: @store.both(@current.inputs, is_taken),
    state: @current.state.only(live_if_taken),
  }

  if @waiting.get(jump.to) is some(earlier) { leaving = merge(edit @store, earlier, leaving) }
  if leaving.inputs != no { @waiting[jump.to] = leaving }
  @current = Flow { inputs: staying, state: @current.state.only(live_otherwise) }
}

spec fn Explorer.has_flows_of(self, other: Explorer) -> Bool {
  @current == other.current and identical(@waiting, other.waiting)
}

// Joins two flows that have no input in common.
fn merge(edit store: Store, a: Flow, b: Flow) -> Flow {
  if b.inputs == no { return a }
  Flow {
    inputs: store.either(a.inputs, b.inputs),
    state: circuits.choose(edit store, a.inputs, a.state, b.state),
  }
}
