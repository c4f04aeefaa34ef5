// Works out which inputs the assumptions allow, and finds examples among them.
part of explorer

// A diagram that's built in one step, from those that the explorer holds.
type Formula =
  | latest_or(Comparison)
  | latest_and_allowed
  | latest_and_relevant
  // A bit of an output, from the first routine for an allowed input and from the second otherwise.
  | first_where_allowed(Place, Bit)

// Stops allowing the inputs that break an assumption. If that would leave none, it returns false
// and goes on allowing them.
pub fn Explorer.narrow_to(edit self, assumption: Assumption) -> Bool {
  proved require @is_idle()
  spec remains = old @allowed.answer and assumption.holds(old @probe)
  claim fails == (Explorer.build_with_room failed _)
  claim if succeeds {
    @is_idle() and @probe == old @probe and @ends.size == old @ends.size
  }

  claim if succeeds {
    if result { @allowed.answer == remains } else { not remains }
  }

  @make_latest(assumption)
  remaining = @build_with_room(:latest_and_allowed)
  if remaining == no { return false }

  @allowed = remaining
  if @relevant_places.has_any_of(assumption) {
    @allowed_by_relevant = @build_with_room(:latest_and_relevant)
  }

  true
}

pub fn Explorer.any_allowed_input(self) -> Machine? {
  proved require @is_idle()

  @input_between(@allowed, no)
}

// Returns an allowed input that breaks an assumption, if there is one.
pub fn Explorer.input_breaking(edit self, assumption: Assumption) -> Machine? {
  proved require @is_idle()
  claim fails == (Explorer.build_with_room failed _)
  claim if succeeds { @is_idle() and @keeps_results(old self) }
  claim if succeeds and result is none and @allowed.answer { assumption.holds(@probe) }

  @make_latest(assumption)
  remaining = @build_with_room(:latest_and_allowed)
  @input_between(@allowed, remaining)
}

// Returns an allowed input for which two routines leave different values in a place, if any does.
pub fn Explorer.input_separating(edit self, place: Place) -> Machine? {
  proved require @is_idle(), @ends.size == 2
  spec a = (old @ends)[0].probed().value(place)
  spec b = (old @ends)[1].probed().value(place)
  claim fails == (Explorer.build_with_room failed _)
  claim if succeeds { @is_idle() and @keeps_results(old self) }
  claim if succeeds and result is none and @allowed.answer { a == b }

  for bit in 0..8 {
    invariant @is_idle() and @keeps_results(old self)
    invariant if @allowed.answer {
      every done in 0..bit { is_set(a, done) == is_set(b, done) }
    }

    first = @build_with_room(:first_where_allowed(place, bit))
    if @input_between(first, @ends[1].word(place)[bit]) is some(input) { return input }
  }

  proof same_bits_are_equal(a, b)
  none
}

// Returns an input for which two diagrams have different answers.
fn Explorer.input_between(self, a: Diagram, b: Diagram) -> Machine? {
  proved require @store.is_ready(), @store.has(a), @store.has(b)
  claim (result is none) == (a == b)
  claim if result is none { a.answer == b.answer }

  if a == b { return none }
  @order.machine_with(@store.separating_levels(a, b))
}

// Each comparison is a step of its own, so that nodes can be reclaimed partway through a long line.
fn Explorer.make_latest(edit self, assumption: Assumption) {
  proved require @is_idle()
  claim terminates
  claim never panics except ["deep recursion"]
  claim fails == (Explorer.build_with_room failed _)
  claim if succeeds { @is_idle() and @keeps_results(old self) }
  claim if succeeds { @allowed_by_latest.answer == assumption.holds(@probe) }

  @allowed_by_latest = no
  for at, comparison in assumption.comparisons {
    invariant @is_idle() and @keeps_results(old self)
    invariant @allowed_by_latest.answer
      == assumption.comparisons[..at].any(done => done.holds(old @probe))

    if @store.is_worth_reclaiming() { @reclaim() }
    @allowed_by_latest = @build_with_room(:latest_or(comparison))
  }
}

// If the store fills up, reclaims what it can and tries once more.
fn Explorer.build_with_room(edit self, formula: Formula) -> Diagram {
  proved require @can_build(formula)
  claim @keeps_results(old self) and @waiting.is_empty()
  claim @allowed_by_latest.answer == old @allowed_by_latest.answer
  claim if succeeds {
    @store.has(result) and result.answer == (old self).answer_to(formula)
  }

  claim succeeds == (Explorer.build returned _)
  claim if fails { Explorer.build.calls.size == 2 }
  claim before Explorer.build {
    after Explorer.build failed _ { Explorer.reclaim called }
  }

  @build(formula) catch _ {
    @reclaim()
    @build(formula)
  }
}

fn Explorer.build(edit self, formula: Formula) -> Diagram {
  proved require @can_build(formula)
  claim terminates
  claim never panics except ["deep recursion"]
  claim @keeps_results(old self) and @waiting.is_empty() and fails == ran_out()
  claim @allowed_by_latest.answer == old @allowed_by_latest.answer
  claim if succeeds {
    @store.has(result) and result.answer == (old self).answer_to(formula)
  }

  match formula {
    :latest_or(comparison) => {
      start = State.unknown(edit @store, @order, liveness.places_in(comparison))
      proof assumptions.comparison_stays_alike(comparison, start.probed(), @probe)
      holds = start.meets(edit @store, comparison)
      @store.either(@allowed_by_latest, holds)
    }
    :latest_and_allowed => @store.both(@allowed_by_latest, @allowed)
    :latest_and_relevant => @store.both(@allowed_by_latest, @allowed_by_relevant)
    :first_where_allowed(place, bit) => {
      @store.choose(@allowed, @ends[0].word(place)[bit], @ends[1].word(place)[bit])
    }
  }
}
