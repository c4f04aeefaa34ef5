// The explorer makes nodes one step at a time, and reclaims them only between steps. So a step is
// what has to fit in the budget.
part of explorer

type Step = begin(Pass) | arrive_at(Pass, Landing) | execute(Pass, Size) | build(Formula)

// A diagram that's built in one step, from those that the explorer holds.
type Formula =
  | latest_or(Comparison)
  | latest_and_allowed
  | latest_and_relevant
  // A bit of an output, from the first routine for an allowed input and from the second otherwise.
  | first_where_allowed(Place, Bit)

// Takes a step through a routine. There may be very many, so this reclaims before it has to.
inline fn Explorer.advance(edit self, step: Step) {
  if @store.is_worth_reclaiming() { @reclaim() }
  _ = @take_with_room(step)
}

inline fn Explorer.diagram_of(edit self, formula: Formula) -> Diagram {
  @take_with_room(:build(formula)) else never
}

// Takes a step. If the store fills up, reclaims what it can and tries once more, so a step that
// fails has to leave the flows as they were.
fn Explorer.take_with_room(edit self, step: Step) -> Diagram? {
  proved require @is_ready(), @can_take(step)
  claim @keeps_results(old self)
  claim if succeeds { @has_taken(step, old self, result) }
  claim succeeds == (Explorer.take_step returned _)
  claim if fails { Explorer.take_step.calls.size == 2 }
  claim before Explorer.take_step {
    after Explorer.take_step failed _ { Explorer.reclaim called }
  }

  @take_step(step) catch _ {
    @reclaim()
    @take_step(step)
  }
}

// Returns the diagram, if the step is to build one.
fn Explorer.take_step(edit self, step: Step) -> Diagram? {
  proved require @is_ready(), @can_take(step)
  claim @keeps_results(old self) and fails == ran_out()
  claim if step is :build(_) { @allowed_by_latest.answer == old @allowed_by_latest.answer }
  claim if fails { @has_flows_of(old self) }
  claim if succeeds { @has_taken(step, old self, result) }

  match step {
    :begin(pass) => @begin(pass)
    :arrive_at(_, landing) => @arrive_at(landing)
    :execute(pass, at) => @execute(pass, at)
    :build(formula) => return @build(formula)
  }

  none
}

fn Explorer.build(edit self, formula: Formula) -> Diagram {
  proved require @can_build(formula)
  claim terminates
  claim never panics except ["deep recursion"]
  claim @keeps_results(old self) and @has_flows_of(old self) and fails == ran_out()
  claim @allowed_by_latest.answer == old @allowed_by_latest.answer
  claim if succeeds {
    @store.has(result) and result.answer == (old self).answer_to(formula)
  }

  match formula {
    :latest_or(comparison) => {
      start = State.unknown(edit @store, @order, liveness.places_in(comparison))
      proof assumptions.comparison_stays_alike(comparison, start.probed(), @probe)
      holds = start.meets(edit @store, comparison)
      @store.either(@allowed_by_latest, holds)
    }
    :latest_and_allowed => @store.both(@allowed_by_latest, @allowed)
    :latest_and_relevant => @store.both(@allowed_by_latest, @allowed_by_relevant)
    :first_where_allowed(place, bit) => {
      @store.choose(@allowed, @ends[0].word(place)[bit], @ends[1].word(place)[bit])
    }
  }
}

fn Explorer.reclaim(edit self) {
  proved require @is_ready()
  claim never allocates
  claim @keeps_results(old self) and @means_the_same(old self)

  @store.start_marking()
  for at, end in @ends {
    invariant @store.is_paused() and @store.has_diagrams_of(old @store)
    invariant every done in 0..at { @ends[done].is_marked(@store) }

    end.mark(edit @store)
  }

  @store.mark(@allowed)
  @store.mark(@allowed_by_relevant)
  @store.mark(@allowed_by_latest)
  @current.mark(edit @store)
  spec marked = @store
  for _, flow in @waiting {
    invariant @store.keeps_marks(marked)
    invariant every to, done in @waiting { _rest.has(to) or done.is_marked(@store) }

    flow.mark(edit @store)
  }

  @store.compact()
  for at, edit end in @ends {
    invariant every done in 0..at {
      @ends[done].is_in(@store) and @ends[done].probed() == (old @ends)[done].probed()
    }

    end = end.relocate(@store)
  }

  @allowed = @store.relocate(@allowed)
  @allowed_by_relevant = @store.relocate(@allowed_by_relevant)
  @allowed_by_latest = @store.relocate(@allowed_by_latest)
  @current = @current.relocate(@store)
  relocate_all(edit @waiting, @store)
  @store.resume()
}

fn relocate_all(edit flows: Map<Landing, Flow>, store: Store) {
  proved require every _, flow in flows { flow.can_relocate(store) }
  claim every to, flow in flows {
    flow.is_in(store) and (old flows).get(to) is some(was) and flow.probed() == was.probed()
  }

  for _, edit flow in flows {
    invariant every to, now in flows {
      (old flows).get(to) is some(was)
        and if _rest.has(to) {
          identical(now, was)
        } else {
          now.is_in(store) and now.probed() == was.probed()
        }
    }

    flow = flow.relocate(store)
  }
}

fn Flow.mark(self, edit store: Store) {
  proved require store.is_paused(), @is_in(store)
  claim store.keeps_marks(old store) and @is_marked(store)

  @inputs.mark(edit store)
  @state.mark(edit store)
}

fn Flow.relocate(self, store: Store) -> Flow {
  proved require @can_relocate(store)
  claim result.is_in(store) and result.probed() == @probed()

  Flow { inputs: @inputs.relocate(store), state: @state.relocate(store) }
}
