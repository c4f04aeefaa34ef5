import bytes
import random

// The plain version of a diagram is a truth table. With six variables, that's the bits of a u64.
const variable_count = 6

type Sample { diagram: Diagram, truth: u64 }

fn values_in(row: Int) -> List<Bool> {
  List.filled_by(variable_count, level => (row >> level) & 1 == 1)
}

fn truth_table(answer: fn([Bool]) -> Bool) -> u64 {
  var truth: u64 = 0
  for row in 0..64 {
    if answer(values_in(row)) { truth |= u64(1) << row }
  }

  truth
}

fn first_samples(edit store: Store) -> List<Sample> {
  var samples: List<Sample> = [Sample { diagram: no, truth: 0 }]
  for level in 0..variable_count {
    diagram = store.variable(level)
    samples.push(Sample { diagram, truth: truth_table(values => values[level]) })
  }

  samples
}

fn pick(edit rng: random.Rng, samples: [Sample]) -> Sample {
  sample = samples[rng.below(samples.size)]
  if rng.below(2) == 0 { return sample }
  Sample { diagram: sample.diagram.inverse(), truth: ~sample.truth }
}

fn combine(edit store: Store, edit rng: random.Rng, samples: [Sample]) -> Sample {
  a = pick(edit rng, samples)
  b = pick(edit rng, samples)
  c = pick(edit rng, samples)
  match rng.below(5) {
    0 => Sample { diagram: store.both(a.diagram, b.diagram), truth: a.truth & b.truth }
    1 => Sample { diagram: store.either(a.diagram, b.diagram), truth: a.truth | b.truth }
    2 => Sample { diagram: store.differ(a.diagram, b.diagram), truth: a.truth ^ b.truth }
    else => Sample {
      diagram: store.choose(a.diagram, b.diagram, c.diagram),
      truth: (a.truth & b.truth) | (~a.truth & c.truth),
    }
  }
}

fn expect_right_and_unique(store: Store, samples: [Sample]) {
  for a in samples {
    expect truth_table(values => store.evaluate(a.diagram, values)) == a.truth
    expect samples.all(b => (a.diagram == b.diagram) == (a.truth == b.truth))
  }
}

test "diagrams match truth tables, and stay right when the store fills up" (seed: u32) {
  var store = Store(each(min_budget, 1 << 12, 1 << 16)), rng = random.new(seed)
  var samples = first_samples(edit store)
  for _ in 0..60 {
    sample = combine(edit store, edit rng, samples) catch _ {
      expect store.count == store.nodes.size
      continue
    }

    samples.push(sample)
  }

  expect_right_and_unique(store, samples)
}

fn reclaim(edit store: Store, edit roots: [Sample]) {
  store.start_marking()
  for root in roots { store.mark(root.diagram) }
  store.compact()
  for edit root in roots { root.diagram = store.relocate(root.diagram) }
  store.resume()
}

test "reclaiming keeps the roots right, and later diagrams still share their nodes" (seed: u32) {
  var store = Store(1 << 16), rng = random.new(seed)
  var samples = first_samples(edit store)
  for _ in 0..4 {
    for _ in 0..20 { samples.push(combine(edit store, edit rng, samples)) }
    expect_right_and_unique(store, samples)
    samples = samples[..1] + samples[1..].filter(_ => rng.below(2) == 0)
    reclaim(edit store, edit samples)
    expect_right_and_unique(store, samples)
  }
}

test "reclaiming frees every node that no root leads to" {
  var store = Store(min_budget)
  samples = first_samples(edit store)
  (a, b) = (samples[1], samples[2])
  var roots = [Sample { diagram: store.both(a.diagram, b.diagram), truth: a.truth & b.truth }]
  reclaim(edit store, edit roots)
  expect store.node_count() == 2
  reclaim(edit store, edit roots[..0])
  expect store.node_count() == 0
}

test "every choice among the functions of two variables is right" {
  var store = Store(min_budget)
  (x, y) = (store.variable(0), store.variable(1))
  var functions = List<Diagram>()
  for truth in 0..16 {
    rows = List.filled_by(4, row => constant((truth >> row) & 1 == 1))
    if_0 = store.choose(x, rows[1], rows[0])
    if_1 = store.choose(x, rows[3], rows[2])
    functions.push(store.choose(y, if_1, if_0))
    for row in 0..4 {
      expect constant(store.evaluate(functions[truth], values_in(row))) == rows[row]
    }
  }

  for a in 0..16 {
    for b in 0..16 {
      for c in 0..16 {
        expect store.choose(functions[a], functions[b], functions[c])
          == functions[(a & b) | (~a & c)]
      }
    }
  }
}

test "the separating levels give two diagrams different answers" (seed: u32) {
  var store = Store(1 << 16), rng = random.new(seed)
  var samples = first_samples(edit store)
  for _ in 0..30 {
    a = combine(edit store, edit rng, samples)
    for b in samples.filter(other => other.truth != a.truth) {
      row = store.separating_levels(a.diagram, b.diagram).sum(level => 1 << level)
      expect (a.truth >> row) & 1 != (b.truth >> row) & 1
    }

    samples.push(a)
  }
}

test "values are made to satisfy a diagram, and are left alone if they already do" (seed: u32) {
  var store = Store(1 << 16), rng = random.new(seed)
  var samples = first_samples(edit store)
  for _ in 0..30 {
    sample = combine(edit store, edit rng, samples)
    start = values_in(rng.below(64))
    var values: Assignment = [false; leaf_level + 1]
    for level, value in start { values[level] = value }
    store.satisfy(sample.diagram, edit values)
    expect store.evaluate(sample.diagram, values) == (sample.truth != 0)
    if store.evaluate(sample.diagram, start) { expect values[..variable_count] == start }
    samples.push(sample)
  }
}

test "diagrams fit in just as many nodes as reclaiming would keep" (seed: u32) {
  var store = Store(1 << 16), rng = random.new(seed)
  var samples = first_samples(edit store)
  for _ in 0..30 { samples.push(combine(edit store, edit rng, samples)) }
  samples.retain(_ => rng.below(4) == 0)
  diagrams = samples.map(sample => sample.diagram)
  fits = List.filled_by(200, limit => store.fit_in(diagrams, u16(limit)))
  reclaim(edit store, edit samples)
  expect fits == List.filled_by(200, limit => store.node_count() <= limit)
}

// The store's claim takes the size of each entry on trust. The allocator rounds each table up to
// whole pages, so this budget is one that needs no rounding.
test "a store really takes its budget, and a few fields more" {
  budget = 3 << 20
  size = bytes.memory_size(Store(budget)) else panic("a store can be measured")
  expect budget <= size <= budget + 256
}

test "the last node of the budget can be used, and the one after it can't" {
  var store = Store(50 * bytes_per_node)
  for level in 0..49 { _ = store.variable(level) }
  expect store.variable(49) fails OutOfNodes {}
  expect store.variable(48) != no and store.node_count() == 49
}

// Says whether two numbers are equal. All of one's bits come first, which takes 2^width nodes.
fn same_numbers(edit store: Store, width: Int) -> Diagram {
  var same = yes
  for bit in 0..width {
    (a, b) = (store.variable(bit), store.variable(width + bit))
    differs = store.differ(a, b)
    same = store.both(same, differs.inverse())
  }

  same
}

test "nodes are still found after the tables grow, even to an odd size" {
  var store = Store(each(1 << 20, 7001 * bytes_per_node))
  same = same_numbers(edit store, 10)
  count = store.node_count()
  expect store.room > 4 * first_room
  store.memos.fill(Memo {})
  expect same_numbers(edit store, 10) == same and store.node_count() == count
}

// With 14 variables a function can take 2,000 nodes, so the tables grow several times.
const wide_count = 14
const wide_rows = 1 << wide_count

type WideSample { diagram: Diagram, truth: List<u64> }

fn WideSample.is_true_in(self, row: Int) -> Bool { (@truth[row / 64] >> (row % 64)) & 1 == 1 }

// The variables are spread from the first level to the last.
fn wide_level(variable: Int) -> Level { variable * (leaf_level - 1) / (wide_count - 1) }

// Builds the part of a truth table that starts at `first` and has this many variables.
fn build(edit store: Store, sample: WideSample, first: Int, variables: Int) -> Diagram {
  if variables == 0 { return constant(sample.is_true_in(first)) }
  if_0 = build(edit store, sample, first, variables - 1)
  if_1 = build(edit store, sample, first + (1 << (variables - 1)), variables - 1)
  variable = store.variable(wide_level(wide_count - variables))
  store.choose(variable, if_1, if_0)
}

fn from_truth(edit store: Store, take truth: List<u64>) -> WideSample {
  var sample = WideSample { diagram: no, truth }
  sample.diagram = build(edit store, sample, 0, wide_count)
  sample
}

fn wide_values(row: Int) -> List<Bool> {
  var values = List.filled(leaf_level, false)
  for variable in 0..wide_count {
    values[wide_level(variable)] = (row >> (wide_count - 1 - variable)) & 1 == 1
  }

  values
}

// Checks the rules that give each function just one edge, which no claim covers.
fn expect_canonical(edit store: Store) {
  count = store.count
  for index in 1..count {
    node = store.nodes[index]
    expect node.low() != node.high() and node.low() & 1 == 0
    expect node.level() < min(store.level_of(node.low()), store.level_of(node.high()))
    expect store.node_for(node.level(), node.low(), node.high()) == index << 1
  }

  expect store.count == count
}

test "large diagrams match truth tables and stay unique, as the store grows and is reclaimed" (
  seed: u32,
) {
  var rng = random.new(seed), samples = List<WideSample>()
  var store = Store((40_000 + rng.below(20_000)) * bytes_per_node)
  for _ in 0..3 {
    while samples.size < 3 {
      truth = List.filled_by(wide_rows / 64, _ => {
        (u64(rng.below(1 << 32)) << 32) | u64(rng.below(1 << 32))
      })

      samples.push(from_truth(edit store, truth))
    }

    for _ in 0..6 {
      [a, b, c] = List.filled_by(3, _ => samples[rng.below(samples.size)]) else never
      truth = List.filled_by(wide_rows / 64, at => {
        (a.truth[at] & ~b.truth[at]) | (~a.truth[at] & c.truth[at])
      })

      diagram = store.choose(a.diagram, b.diagram.inverse(), c.diagram)
      samples.push(from_truth(edit store, truth))
      expect samples[samples.size - 1].diagram == diagram
    }

    expect store.room >= 8 * first_room
    expect_canonical(edit store)

    rng.shuffle(edit samples)
    samples.truncate(2)
    store.start_marking()
    for sample in samples { store.mark(sample.diagram) }
    store.compact()
    for edit sample in samples { sample.diagram = store.relocate(sample.diagram) }
    store.resume()
    expect_canonical(edit store)

    for sample in samples {
      for _ in 0..200 {
        row = rng.below(wide_rows)
        expect store.evaluate(sample.diagram, wide_values(row)) == sample.is_true_in(row)
      }
    }
  }
}
