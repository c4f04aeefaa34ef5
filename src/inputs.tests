import ./helpers { pick }

// The plain version of a set of inputs lists them. Here each is a number, whose bits are the
// levels.
const level_count = 8

type Sample { inputs: Inputs, rows: List<Int> }

fn holds(store: Store, condition: Diagram, row: Int) -> Bool {
  store.evaluate(condition, List.filled_by(level_count, level => (row >> level) & 1 == 1))
}

fn all_rows() -> List<Int> { List.filled_by(1 << level_count, row => row) }

fn expect_right(store: Store, sample: Sample) {
  conditions = sample.inputs.conditions[..sample.inputs.count]
  expect all_rows().filter(row => conditions.all(each => holds(store, each, row))) == sample.rows
  expect sample.inputs.is_just(no) == sample.rows.is_empty()
}

fn random_condition(edit store: Store, edit rng: random.Rng) -> Diagram {
  var condition = yes
  for _ in 0..rng.below(5) {
    variable = store.variable(rng.below(level_count))
    if_set = pick(edit rng, [no, yes, condition.inverse()])
    condition = store.choose(variable, if_set, condition)
  }

  condition
}

fn split_sample(edit store: Store, sample: Sample, condition: Diagram) -> List<Sample> {
  (meeting, others) = sample.inputs.split(edit store, condition)
  parts: List<Sample> = [
    Sample { inputs: meeting, rows: sample.rows.filter(row => holds(store, condition, row)) },
    Sample { inputs: others, rows: sample.rows.filter(row => not holds(store, condition, row)) },
  ]

  for each in parts { expect_right(store, each) }
  parts.filter(each => not each.rows.is_empty())
}

// Returns a diagram that isn't small, on levels of its own.
fn large_value(edit store: Store) -> Diagram {
  var value = no
  for level in 100..112 {
    (a, b) = (store.variable(level), store.variable(level + 12))
    pair = store.both(a, b)
    value = store.either(value, pair)
  }

  expect not store.fit_in([value], max_small_nodes)
  value
}

fn expect_to_reunite(edit store: Store, edit rng: random.Rng, take samples: List<Sample>) {
  values = [no, large_value(edit store)]
  while samples.size > 1 {
    a = samples.remove(rng.below(samples.size))
    b = samples.remove(rng.below(samples.size))
    condensed = a.inputs.condensed(edit store, b.inputs)
    expect_right(store, Sample { ..a, inputs: condensed })

    union = unite(edit store, a.inputs, b.inputs, [pick(edit rng, values)])
    united = Sample { inputs: union.inputs, rows: (a.rows + b.rows).sorted() }
    expect_right(store, united)
    expect united.rows.filter(row => holds(store, union.is_first, row)) == a.rows
    expect united.rows.all(row => holds(store, union.within, row))
    samples.push(united)
  }

  expect samples[0].inputs.is_just(yes)
}

test "inputs are split and united as lists of them are, in any order" (seed: u32) {
  var store = Store(1 << 22), rng = random.new(seed)
  var samples: List<Sample> = [Sample { inputs: Inputs(yes), rows: all_rows() }]
  for _ in 0..40 {
    sample = samples.remove(max(rng.below(samples.size), rng.below(samples.size)))
    condition = random_condition(edit store, edit rng)
    samples.append(split_sample(edit store, sample, condition))
  }

  expect_to_reunite(edit store, edit rng, samples)
}

// Ruling out one input at a time leaves conditions that no guess meets.
test "the last input is found, behind more conditions than are kept apart" {
  var store = Store(1 << 22), rng = random.new(1), rows = all_rows()
  var samples: List<Sample> = [Sample { inputs: Inputs(yes), rows }]
  rng.shuffle(edit rows)
  for row in rows {
    var is_row = yes
    for level in 0..level_count {
      variable = store.variable(level)
      is_row =
        store.both(is_row, if (row >> level) & 1 == 1 { variable } else { variable.inverse() })
    }

    rest = samples.remove(samples.size - 1)
    samples.append(split_sample(edit store, rest, is_row))
  }

  expect_to_reunite(edit store, edit rng, samples)
}
