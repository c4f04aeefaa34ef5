// The inputs that reach some point in a routine, as the conditions that they met on the way there.
//
// One diagram for all of the conditions can be as large as their sizes multiplied. They're kept
// apart so that a branch costs about the same, whatever checks came before it: where its two sides
// meet again, only the conditions that they don't share are needed to tell them apart.
//
// The three limits below are rough choices that affect only the cost. Other values would change the
// time and the nodes that a check takes, and so whether it fits, but never what it finds.
import random
import ./diagram { Assignment, Diagram, Store, no, ran_out, yes }

// This is enough to check both ends of a range in every register, and any more are combined with
// the last. Every waiting flow has room for them all, so a larger limit takes more memory.
const max_conditions = 32

// Diagrams with up to this many nodes aren't worth confining. That's enough for a whole register
// that depends on one byte, and few enough to count at every merge.
const max_small_nodes = 1024

// How many guesses are tried before any nodes are spent on a search. If each has an even chance,
// they all miss once in 256 times. They're all wasted if there's nothing to find, so they're few.
const guess_count = 8

type Count = Int where 0 <= it <= max_conditions

// The first `count` conditions are in use, oldest first. Some input meets them all, unless `no`
// is the only one, and each after the first rules out an input that those before it don't.
pub type Inputs { conditions: [Diagram; max_conditions], count: Count }

pub fn Inputs.new(condition: Diagram) -> Inputs {
  claim result.has_probe() == condition.answer
  claim every store: Store {
    if store.has(condition) { result.is_in(store) }
  }

  Inputs { conditions: [condition; max_conditions], count: 1 }
}

pub spec fn Inputs.has_probe(self) -> Bool {
  opaque

  every at in 0..@count { @conditions[at].answer }
}

pub spec fn Inputs.is_in(self, store: Store) -> Bool {
  every at in 0..@count { store.has(@conditions[at]) }
}

pub fn Inputs.is_just(self, condition: Diagram) -> Bool {
  @count == 1 and @conditions[0] == condition
}

pub proof fn one_condition_decides(store: Store, inputs: Inputs, condition: Diagram) {
  require inputs.is_in(store), store.has(condition)
  claim if inputs.is_just(condition) { inputs.has_probe() == condition.answer }
}

// Returns those that meet a condition, and those that don't.
pub fn Inputs.split(self, edit store: Store, condition: Diagram) -> (Inputs, Inputs) {
  proved require store.is_ready(), @is_in(store), store.has(condition)
  claim store.keeps(old store) and fails == ran_out()
  claim if succeeds { result.0.is_in(store) and result.1.is_in(store) }
  claim if succeeds { result.0.has_probe() == (@has_probe() and condition.answer) }
  claim if succeeds {
    result.1.has_probe() == (@has_probe() and not condition.answer)
  }

  if not @can_meet(edit store, condition) { return (Inputs(no), self) }
  if not @can_meet(edit store, condition.inverse()) { return (self, Inputs(no)) }
  (@plus(edit store, condition), @plus(edit store, condition.inverse()))
}

fn Inputs.plus(self, edit store: Store, condition: Diagram) -> Inputs {
  proved require store.is_ready(), @is_in(store), store.has(condition)
  claim store.keeps(old store) and fails == ran_out()
  claim if succeeds {
    result.is_in(store) and result.has_probe() == (@has_probe() and condition.answer)
  }

  var narrowed = self
  if @count < max_conditions {
    narrowed.conditions[@count] = condition
    narrowed.count += 1
  } else {
    narrowed.conditions[@count - 1] = store.both(@conditions[@count - 1], condition)
  }

  narrowed
}

const guesses = make_guesses()

fn make_guesses() -> [Assignment; guess_count] {
  var rng = random.new(1), made: [Assignment; guess_count] = [[false; 256]; guess_count]
  for edit guess in made {
    for edit value in guess { value = rng.below(2) == 1 }
  }

  made
}

// Says whether any of the inputs meets a condition. A guess usually finds one, and takes no nodes.
// After a round of those, each condition that a guess breaks is made part of what's wanted, so it
// can't be broken again. The answer is therefore exact.
fn Inputs.can_meet(self, edit store: Store, condition: Diagram) -> Bool {
  proved require store.is_ready(), @is_in(store), store.has(condition)
  claim store.keeps(old store) and fails == ran_out()
  claim if succeeds and @has_probe() and condition.answer { result }

  if condition == yes { return not @is_just(no) }
  var wanted = condition
  for attempt in 0..guess_count + @count {
    invariant store.keeps(old store) and store.has(wanted)
    invariant if @has_probe() and condition.answer { wanted.answer }

    if wanted == no { break }
    var values = guesses[attempt % guess_count]
    for at in 0..@count { store.satisfy(@conditions[at], edit values) }
    store.satisfy(wanted, edit values)
    broken =
      @conditions[..@count].find_where(each => not store.evaluate(each, values)) else return true
    if attempt >= guess_count { wanted = store.both(wanted, @conditions[broken]) }
  }

  proof diagram.equal_diagrams_agree(store, wanted, no)
  wanted != no
}

// `is_first` tells which side one of the inputs came from. They're all `within` that diagram, and
// nothing outside it is worth working out.
pub data Union { inputs: Inputs, is_first: Diagram, within: Diagram }

// Neither side may be empty. `values` are the diagrams that will be merged along with them.
pub fn unite(edit store: Store, a: Inputs, b: Inputs, values: [Diagram]) -> Union {
  proved require store.is_ready(), a.is_in(store), b.is_in(store)
  proved require every value in values { store.has(value) }
  claim store.keeps(old store) and fails == ran_out()
  claim if succeeds {
    result.inputs.is_in(store) and store.has(result.is_first) and store.has(result.within)
  }

  claim if succeeds {
    result.inputs.has_probe() == (a.has_probe() or b.has_probe())
  }

  claim if succeeds and result.inputs.has_probe() {
    result.within.answer and result.is_first.answer == a.has_probe()
  }

  shared = a.shared_with(b)
  unshared = a.conditions[shared.count..a.count] + b.conditions[shared.count..b.count]
  within = shared.bounds_for(edit store, unshared + values)
  is_first = a.combine_from(edit store, shared.count, within)
  is_second = b.combine_from(edit store, shared.count, within)
  is_either = store.either(is_first, is_second)
  is_partial = is_either != within and shared.can_meet(edit store, is_either.inverse())
  Union {
    inputs: if is_partial { shared.plus(edit store, is_either) } else { shared },
    is_first,
    within,
  }
}

// Returns the same inputs, with one condition for all those that `other` doesn't share.
pub fn Inputs.condensed(self, edit store: Store, other: Inputs) -> Inputs {
  proved require store.is_ready(), @is_in(store), other.is_in(store)
  claim store.keeps(old store) and fails == ran_out()
  claim if succeeds { result.is_in(store) and result.has_probe() == @has_probe() }

  shared = @shared_with(other)
  if @count - shared.count < 2 { return self }
  within = shared.bounds_for(edit store, @conditions[shared.count..@count])
  combined = @combine_from(edit store, shared.count, within)
  shared.plus(edit store, combined)
}

// Returns the conditions that both start with.
fn Inputs.shared_with(self, other: Inputs) -> Inputs {
  claim result.count <= min(@count, other.count) and identical(result.conditions, @conditions)
  claim every at in 0..result.count { @conditions[at] == other.conditions[at] }

  var count: Count = 0
  while count < min(@count, other.count) and @conditions[count] == other.conditions[count] {
    count += 1
  }

  Inputs { ..self, count }
}

fn Inputs.combine_from(self, edit store: Store, first: Count, within: Diagram) -> Diagram {
  proved require store.is_ready(), @is_in(store), store.has(within), first <= @count
  claim store.keeps(old store) and fails == ran_out()
  claim if succeeds {
    store.has(result)
      and result.answer == (within.answer and every at in first..@count { @conditions[at].answer })
  }

  var combined = within
  for at in first..@count { combined = store.both(combined, @conditions[at]) }

  combined
}

// Returns a diagram that all of the inputs meet, to confine the work on these operands. Small ones
// would only grow by it. Large ones may owe most of their nodes to inputs that are ruled out, as in
// a product with a small factor, so they get as many of the conditions as stay small themselves.
fn Inputs.bounds_for(self, edit store: Store, operands: [Diagram]) -> Diagram {
  proved require store.is_ready(), @is_in(store), every operand in operands { store.has(operand) }
  claim store.keeps(old store) and fails == ran_out()
  claim if succeeds { store.has(result) and (result.answer or not @has_probe()) }

  if @is_just(yes) or store.fit_in(operands, max_small_nodes) { return yes }
  var bounds = yes
  for at in 0..@count {
    invariant store.keeps(old store) and store.has(bounds) and (bounds.answer or not @has_probe())

    if not store.fit_in([@conditions[at]], max_small_nodes) { break }
    tighter = store.both(bounds, @conditions[at])
    if not store.fit_in([tighter], max_small_nodes) { break }
    bounds = tighter
  }

  bounds
}

pub spec fn Inputs.is_marked(self, store: Store) -> Bool {
  every at in 0..@count { store.has_marked(@conditions[at]) }
}

pub fn Inputs.mark(self, edit store: Store) {
  proved require store.is_paused(), @is_in(store)
  claim store.keeps_marks(old store) and @is_marked(store)

  for at in 0..@count { store.mark(@conditions[at]) }
}

pub spec fn Inputs.can_relocate(self, store: Store) -> Bool {
  every at in 0..@count { store.can_relocate(@conditions[at]) }
}

pub fn Inputs.relocate(self, store: Store) -> Inputs {
  proved require @can_relocate(store)
  claim result.is_in(store) and result.has_probe() == @has_probe()

  var moved = self
  for at in 0..@count { moved.conditions[at] = store.relocate(@conditions[at]) }

  moved
}
