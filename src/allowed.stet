// Works out which inputs the assumptions allow, and finds examples among them.
part of explorer

// A diagram that's built in one step, from those that the explorer holds.
type Formula =
  | meeting_or(Comparison)
  | meeting_and_allowed
  // A bit of an output, from the first routine for an allowed input and from the second otherwise.
  | first_where_allowed(Place, Bit)

// Stops allowing the inputs that break an assumption. If that would leave none, it returns false
// and goes on allowing them.
pub fn Explorer.narrow_to(edit self, assumption: Assumption) -> Bool {
  remaining = @allowed_and(assumption)
  if remaining == no { return false }
  @allowed = remaining
  true
}

pub fn Explorer.any_allowed_input(self) -> Machine? { @input_between(@allowed, no) }

// Returns an allowed input that breaks an assumption, if there is one.
pub fn Explorer.input_breaking(edit self, assumption: Assumption) -> Machine? {
  remaining = @allowed_and(assumption)
  @input_between(@allowed, remaining)
}

// Returns an allowed input for which two routines leave different values in a bit, if there is one.
pub fn Explorer.input_separating(edit self, place: Place, bit: Bit) -> Machine? {
  first = @build_with_room(:first_where_allowed(place, bit))
  @input_between(first, @ends[1].word(place)[bit])
}

// Returns an input for which two diagrams have different answers.
fn Explorer.input_between(self, a: Diagram, b: Diagram) -> Machine? {
  if a == b { return none }
  @order.machine_with(@store.separating_levels(a, b))
}

// Each comparison is a step of its own, so that nodes can be reclaimed partway through a long line.
fn Explorer.allowed_and(edit self, assumption: Assumption) -> Diagram {
  for comparison in assumption.comparisons {
    if @store.is_worth_reclaiming() { @reclaim() }
    @meeting = @build_with_room(:meeting_or(comparison))
  }

  remaining = @build_with_room(:meeting_and_allowed)
  @meeting = no
  remaining
}

// If the store fills up, reclaims what it can and tries once more.
fn Explorer.build_with_room(edit self, formula: Formula) -> Diagram {
  @build(formula) catch _ {
    @reclaim()
    @build(formula)
  }
}

fn Explorer.build(edit self, formula: Formula) -> Diagram {
  match formula {
    :meeting_or(comparison) => {
      start = State.unknown(edit @store, @order, liveness.places_in(comparison))
      holds = start.meets(edit @store, comparison)
      @store.either(@meeting, holds)
    }
    :meeting_and_allowed => @store.both(@meeting, @allowed)
    :first_where_allowed(place, bit) => {
      @store.choose(@allowed, @ends[0].word(place)[bit], @ends[1].word(place)[bit])
    }
  }
}
