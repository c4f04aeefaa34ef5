// Works out which inputs the assumptions allow, and finds examples among them.
part of explorer

// Stops allowing the inputs that break an assumption. If that would leave none, it returns false
// and goes on allowing them.
pub fn Explorer.narrow_to(edit self, assumption: Assumption) -> Bool {
  proved require @is_idle()
  spec remains = old @allowed.answer and assumption.holds(old @probe)
  claim fails == (Explorer.take_with_room failed _)
  claim if succeeds {
    @is_idle() and @probe == old @probe and @ends.size == old @ends.size
  }

  claim if succeeds {
    if result { @allowed.answer == remains } else { not remains }
  }

  @make_latest(assumption)
  remaining = @diagram_of(:latest_and_allowed)
  if remaining == no { return false }

  @allowed = remaining
  if @relevant_places.has_any_of(assumption) {
    @allowed_by_relevant = @diagram_of(:latest_and_relevant)
  }

  true
}

pub fn Explorer.any_allowed_input(self) -> Machine? {
  proved require @is_idle()

  @input_between(@allowed, no)
}

// Returns an allowed input that breaks an assumption, if there is one.
pub fn Explorer.input_breaking(edit self, assumption: Assumption) -> Machine? {
  proved require @is_idle()
  claim fails == (Explorer.take_with_room failed _)
  claim if succeeds { @is_idle() and @keeps_results(old self) }
  claim if succeeds and result is none and @allowed.answer { assumption.holds(@probe) }

  @make_latest(assumption)
  remaining = @diagram_of(:latest_and_allowed)
  @input_between(@allowed, remaining)
}

// Works out `allowed_by_latest` for an assumption. Each comparison is a step of its own, so that
// nodes can be reclaimed partway through a long line.
fn Explorer.make_latest(edit self, assumption: Assumption) {
  proved require @is_idle()
  claim terminates
  claim never panics except ["deep recursion"]
  claim fails == (Explorer.take_with_room failed _)
  claim if succeeds { @is_idle() and @keeps_results(old self) }
  claim if succeeds { @allowed_by_latest.answer == assumption.holds(@probe) }

  @allowed_by_latest = no
  for at, comparison in assumption.comparisons {
    invariant @allowed_by_latest.answer
      == assumption.comparisons[..at].any(done => done.holds(old @probe))

    if @store.is_worth_reclaiming() { @reclaim() }
    @allowed_by_latest = @diagram_of(:latest_or(comparison))
  }
}
