// The machine's instructions as circuits, which work on a diagram for each bit and so on every
// input at once. They share no arithmetic with machine.stet, so each is a check on the other.
import ./diagram { Diagram, Store, no, yes }
import ./liveness { Places }
import ./machine { Computation, Flag, Operation, Place, Test, flag_count, register_count }
import ./ordering { Order }

// The least significant bit is first.
pub type Word = [Diagram; 8]

const zero: Word = [no; 8]

// Each bit of the machine, as a function of what it held at the start.
pub data State {
  registers: [Word; register_count] = [zero; register_count],
  flags: [Diagram; flag_count] = [no; flag_count],
}

// Returns the state at the start, in which each bit of a live place is a variable of its own.
pub fn State.unknown(edit store: Store, order: Order, live: Places) -> State {
  var state = State {}
  for place in machine.all_places.filter(place => live.has(place)) {
    match place {
      :register(register) => {
        state.registers[register] = word_of(bit => store.variable(order.bit_level(register, bit)))
      }
      :flag(flag) => state.flags[Int(flag)] = store.variable(ordering.flag_level(flag))
    }
  }

  state
}

// Returns the state with zeros in the places that aren't live, so that they cost nothing to merge.
pub fn State.only(self, live: Places) -> State {
  var state = State {}
  for at, word in @registers {
    if live.registers[at] { state.registers[at] = word }
  }

  for at, flag in @flags {
    if live.flags[at] { state.flags[at] = flag }
  }

  state
}

pub fn State.mark(self, edit store: Store) {
  for word in @registers {
    for bit in word { store.mark(bit) }
  }

  for flag in @flags { store.mark(flag) }
}

pub fn State.relocate(self, store: Store) -> State {
  var state = self
  for at, word in @registers {
    state.registers[at] = word_of(bit => store.relocate(word[bit]))
  }

  for at, flag in @flags { state.flags[at] = store.relocate(flag) }
  state
}

fn State.flag(self, flag: Flag) -> Diagram { @flags[Int(flag)] }

// A flag is widened to a word whose value is 0 or 1.
pub fn State.word(self, place: Place) -> Word {
  match place {
    :register(register) => @registers[register]
    :flag(flag) => [@flag(flag), no, no, no, no, no, no, no]
  }
}

pub fn State.passes(self, edit store: Store, test_made: Test) -> Diagram {
  match test_made {
    :always => yes
    :zero => @flag(:z)
    :below => @flag(:c)
    :negative => @flag(:n)
    :overflow => @flag(:v)
    :below_or_equal => store.either(@flag(:c), @flag(:z))
    :less => store.differ(@flag(:n), @flag(:v))
    :less_or_equal => {
      is_less = store.differ(@flag(:n), @flag(:v))
      store.either(is_less, @flag(:z))
    }
  }
}

// Works out just the places that are live after the computation.
pub fn State.after(self, edit store: Store, computation: Computation, live: Places) -> State {
  if not liveness.is_needed(computation, live) { return self }

  Computation { operation, target, source } = computation
  operand = match source {
    :register(register) => @registers[register]
    :constant(value) => constant_word(value)
  }

  outcome = calculate(edit store, operation, @registers[target], operand, @flag(:c))
  var next = self
  if operation.form.writes_target { next.registers[target] = outcome.value }
  for flag in Flag.all {
    if not operation.sets(flag) or not live.has(:flag(flag)) { continue }
    next.flags[Int(flag)] = match flag {
      :z => is_zero(edit store, outcome.value)
      :c => outcome.carry
      :n => outcome.value[7]
      :v => store.differ(outcome.carry, outcome.carry_into_sign)
    }
  }

  next.only(live)
}

// Returns the state that's `if_yes` where the condition holds, and `if_no` elsewhere.
pub fn choose(edit store: Store, condition: Diagram, if_yes: State, if_no: State) -> State {
  var chosen = State {}
  for register in 0..register_count {
    (a, b) = (if_yes.registers[register], if_no.registers[register])
    chosen.registers[register] = word_of(bit => store.choose(condition, a[bit], b[bit]))
  }

  for flag in Flag.all {
    chosen.flags[Int(flag)] = store.choose(condition, if_yes.flag(flag), if_no.flag(flag))
  }

  chosen
}

// A signed result overflows when the carry into its top bit isn't the same as the carry out.
type Outcome { value: Word, carry: Diagram = no, carry_into_sign: Diagram = no }

fn calculate(edit store: Store, operation: Operation, a: Word, b: Word, carry: Diagram) -> Outcome {
  match operation {
    :mov => Outcome { value: b }
    :add => add(edit store, a, b, no)
    :adc => add(edit store, a, b, carry)
    :sub | :cmp => subtract(edit store, a, b, no)
    :sbc => subtract(edit store, a, b, carry)
    :neg => subtract(edit store, zero, b, no)
    :mul => Outcome { value: low_product(edit store, a, b) }
    :mulh => Outcome { value: high_product(edit store, a, b) }
    :bit_and | :bit_test => Outcome { value: word_of(bit => store.both(a[bit], b[bit])) }
    :bit_or => Outcome { value: word_of(bit => store.either(a[bit], b[bit])) }
    :bit_xor => Outcome { value: word_of(bit => store.differ(a[bit], b[bit])) }
    :bit_not => Outcome { value: inverse(b) }
    :swap => Outcome { value: word_of(bit => b[(bit + 4) % 8]) }
    :shl => Outcome { value: shift_left(b, no), carry: b[7] }
    :rol => Outcome { value: shift_left(b, carry), carry: b[7] }
    :shr => Outcome { value: shift_right(b, no), carry: b[0] }
    :sar => Outcome { value: shift_right(b, b[7]), carry: b[0] }
    :ror => Outcome { value: shift_right(b, carry), carry: b[0] }
  }
}

fn word_of<E>(make_bit: fn(ordering.Bit) -> Diagram fails E) -> Word {
  var word = zero
  for bit in 0..8 { word[bit] = make_bit(bit) }
  word
}

fn constant_word(value: u8) -> Word { word_of(bit => diagram.constant((value >> bit) & 1 == 1)) }
fn inverse(word: Word) -> Word { word_of(bit => word[bit].inverse()) }

fn shift_left(word: Word, incoming: Diagram) -> Word {
  word_of(bit => if bit == 0 { incoming } else { word[bit - 1] })
}

fn shift_right(word: Word, incoming: Diagram) -> Word {
  word_of(bit => if bit == 7 { incoming } else { word[bit + 1] })
}

fn is_zero(edit store: Store, word: Word) -> Diagram {
  var all_clear = yes
  for bit in word { all_clear = store.both(all_clear, bit.inverse()) }
  all_clear
}

// Returns the sum bit and the carry.
fn add_bits(edit store: Store, a: Diagram, b: Diagram, carry: Diagram) -> (Diagram, Diagram) {
  is_one = store.differ(a, b)
  (store.differ(is_one, carry), store.choose(is_one, carry, a))
}

fn add(edit store: Store, a: Word, b: Word, carry: Diagram) -> Outcome {
  var sum = Outcome { value: zero, carry }
  for bit in 0..8 {
    sum.carry_into_sign = sum.carry
    (sum.value[bit], sum.carry) = add_bits(edit store, a[bit], b[bit], sum.carry)
  }

  sum
}

// Adds the inverse of b. A borrow is the inverse of a carry.
fn subtract(edit store: Store, a: Word, b: Word, borrow: Diagram) -> Outcome {
  sum = add(edit store, a, inverse(b), borrow.inverse())
  Outcome { ..sum, carry: sum.carry.inverse(), carry_into_sign: sum.carry_into_sign.inverse() }
}

// Long multiplication, which never builds the much larger bits of the high byte.
fn low_product(edit store: Store, a: Word, b: Word) -> Word {
  var product = zero
  for row in 0..8 {
    var carry = no
    for bit in row..8 {
      term = store.both(a[bit - row], b[row])
      (product[bit], carry) = add_bits(edit store, product[bit], term, carry)
    }
  }

  product
}

// Long multiplication, which shifts each bit of the low byte out as it's finished.
fn high_product(edit store: Store, a: Word, b: Word) -> Word {
  var product = zero
  for multiplier_bit in b {
    row = word_of(bit => store.both(a[bit], multiplier_bit))
    sum = add(edit store, product, row, no)
    product = shift_right(sum.value, sum.carry)
  }

  product
}
