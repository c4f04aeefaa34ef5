// The machine's instructions as circuits, which work on a diagram for each bit and so on every
// input at once. They share no arithmetic with machine.stet, so each is a check on the other.
// The claims are about the answers for the store's probe, which diagram.stet describes.
import ./assumptions { Comparison, Relation, byte_at, low_bytes }
import ./diagram { Diagram, Store, no, ran_out, yes }
import ./liveness { Places, are_alike }
import ./machine {
  Computation, Flag, Machine, Operation, Register, Place, Test, flag_count, register_count,
}
import ./ordering { Order }

// The least significant bit is first.
pub type Word = [Diagram; 8]

const zero: Word = [no; 8]

// What a word holds for the store's probe.
pub spec fn byte_of(word: Word) -> u8 {
  opaque

  claim every bit in 0..8 { word[bit].answer == is_set(result, bit) }

  weight(word, 0)
    | weight(word, 1)
    | weight(word, 2)
    | weight(word, 3)
    | weight(word, 4)
    | weight(word, 5)
    | weight(word, 6)
    | weight(word, 7)
}

spec fn weight(word: Word, bit: ordering.Bit) -> u8 {
  if word[bit].answer { u8(1) << bit } else { 0 }
}

pub spec fn is_set(byte: u8, bit: ordering.Bit) -> Bool { (byte >> bit) & 1 == 1 }

pub spec fn has_word(store: Store, word: Word) -> Bool {
  every bit in 0..8 { store.has(word[bit]) }
}

// Each bit of the machine, as a function of what it held at the start.
pub data State {
  registers: [Word; register_count] = [zero; register_count],
  flags: [Diagram; flag_count] = [no; flag_count],
}

pub spec fn State.is_in(self, store: Store) -> Bool {
  (every at in 0..register_count { has_word(store, @registers[at]) })
    and every at in 0..flag_count { store.has(@flags[at]) }
}

// What the machine holds for the store's probe.
pub spec fn State.probed(self) -> Machine {
  opaque

  claim every at in 0..register_count { result.registers[at] == byte_of(@registers[at]) }
  claim every at in 0..flag_count { result.flags[at] == @flags[at].answer }

  var probed = Machine {}
  for at in 0..register_count { probed.registers[at] = byte_of(@registers[at]) }
  for at in 0..flag_count { probed.flags[at] = @flags[at].answer }
  probed
}

// Returns the state at the start, in which each bit of a live place is a variable of its own.
pub fn State.unknown(edit store: Store, order: Order, live: Places) -> State {
  proved require store.is_ready()
  claim store.keeps(old store) and fails == ran_out()
  claim if succeeds { result.is_in(store) }
  claim if succeeds {
    every start: Machine {
      if order.encodes(store.probe, start) { are_alike(result.probed(), start, live) }
    }
  }

  var state = State {}
  for register in 0..register_count {
    invariant every start: Machine {
      if order.encodes(store.probe, start) {
        every done in 0..register {
          if live.registers[done] { byte_of(state.registers[done]) == start.registers[done] }
        }
      }
    }

    if live.registers[register] {
      state.registers[register] = unknown_word(edit store, order, register)
    }
  }

  for at, flag in Flag.all {
    invariant every done in 0..at {
      if live.flags[done] {
        state.flags[done].answer == store.probe[ordering.flag_level(Flag.all[done])]
      }
    }

    if live.flags[at] { state.flags[at] = store.variable(ordering.flag_level(flag)) }
  }

  state
}

fn unknown_word(edit store: Store, order: Order, register: Register) -> Word {
  proved require store.is_ready()
  claim store.keeps(old store) and fails == ran_out()
  claim if succeeds { has_word(store, result) }
  claim if succeeds {
    every start: Machine {
      if order.encodes(store.probe, start) { byte_of(result) == start.registers[register] }
    }
  }

  var word = zero
  for bit in 0..8 {
    invariant every done in 0..bit {
      word[done].answer == store.probe[order.bit_level(register, done)]
    }

    word[bit] = store.variable(order.bit_level(register, bit))
  }

  word
}

// Returns the state with zeros in the places that aren't live, so that they cost nothing to merge.
pub fn State.only(self, live: Places) -> State {
  claim are_alike(result.probed(), @probed(), live)
  claim every store: Store {
    if @is_in(store) { result.is_in(store) }
  }

  var state = State {}
  for at, word in @registers {
    if live.registers[at] { state.registers[at] = word }
  }

  for at, flag in @flags {
    if live.flags[at] { state.flags[at] = flag }
  }

  state
}

// Returns this state's bits in the registers where another differs.
pub fn State.differing_bits(self, other: State) -> List<Diagram> {
  claim every store: Store {
    if @is_in(store) {
      every bit in result { store.has(bit) }
    }
  }

  var bits = List<Diagram>()
  for at, word in @registers {
    if word != other.registers[at] { bits.extend(word) }
  }

  bits
}

// Returns the state with zeros in the registers where another differs.
pub fn State.zeroed_where_differing(self, other: State) -> State {
  claim every store: Store {
    if @is_in(store) { result.is_in(store) }
  }

  var state = self
  for at, word in @registers {
    if word != other.registers[at] { state.registers[at] = zero }
  }

  state
}

pub spec fn State.is_marked(self, store: Store) -> Bool {
  (every at in 0..register_count {
    every bit in 0..8 { store.has_marked(@registers[at][bit]) }
  }) and every at in 0..flag_count { store.has_marked(@flags[at]) }
}

pub fn State.mark(self, edit store: Store) {
  proved require store.is_paused(), @is_in(store)
  claim store.keeps_marks(old store) and @is_marked(store)

  for word in @registers { mark_all(edit store, word) }

  mark_all(edit store, @flags)
}

fn mark_all(edit store: Store, roots: [Diagram]) {
  proved require store.is_paused(), every root in roots { store.has(root) }
  claim store.keeps_marks(old store) and every root in roots { store.has_marked(root) }

  for root in roots { store.mark(root) }
}

pub spec fn State.can_relocate(self, store: Store) -> Bool {
  (every at in 0..register_count {
    every bit in 0..8 { store.can_relocate(@registers[at][bit]) }
  }) and every at in 0..flag_count { store.can_relocate(@flags[at]) }
}

pub fn State.relocate(self, store: Store) -> State {
  proved require @can_relocate(store)
  claim result.is_in(store) and result.probed() == @probed()

  var state = self
  for at, word in @registers {
    invariant every done in 0..at {
      has_word(store, state.registers[done])
        and byte_of(state.registers[done]) == byte_of(@registers[done])
    }

    state.registers[at] = relocate_word(store, word)
  }

  for at, flag in @flags { state.flags[at] = store.relocate(flag) }

  state
}

fn relocate_word(store: Store, word: Word) -> Word {
  proved require every bit in 0..8 { store.can_relocate(word[bit]) }
  claim has_word(store, result) and byte_of(result) == byte_of(word)

  word_of(bit => store.relocate(word[bit]))
}

fn State.flag(self, flag: Flag) -> Diagram { @flags[Int(flag)] }

// A flag is widened to a word whose value is 0 or 1.
pub fn State.word(self, place: Place) -> Word {
  claim byte_of(result) == @probed().value(place)
  claim every store: Store {
    if @is_in(store) { has_word(store, result) }
  }

  match place {
    :register(register) => @registers[register]
    :flag(flag) => [@flag(flag), no, no, no, no, no, no, no]
  }
}

pub fn State.passes(self, edit store: Store, test_made: Test) -> Diagram {
  proved require store.is_ready(), @is_in(store)
  claim store.keeps(old store) and fails == ran_out()
  claim if succeeds {
    store.has(result) and result.answer == @probed().passes(test_made)
  }

  match test_made {
    :always => yes
    :zero => @flag(:z)
    :below => @flag(:c)
    :negative => @flag(:n)
    :overflow => @flag(:v)
    :below_or_equal => store.either(@flag(:c), @flag(:z))
    :less => store.differ(@flag(:n), @flag(:v))
    :less_or_equal => {
      is_less = store.differ(@flag(:n), @flag(:v))
      store.either(is_less, @flag(:z))
    }
  }
}

// Goes up from the low byte, so the highest byte that differs has the last word.
pub fn State.meets(self, edit store: Store, comparison: Comparison) -> Diagram {
  proved require store.is_ready(), @is_in(store)
  claim store.keeps(old store) and fails == ran_out()
  claim if succeeds {
    store.has(result) and result.answer == comparison.holds(@probed())
  }

  var holds = diagram.constant(comparison.relation is :equal | :at_most | :at_least)
  spec left = comparison.left_key(@probed())
  spec right = comparison.right_key(@probed())
  for at in 0..comparison.left.size {
    invariant store.keeps(old store) and store.has(holds)
    invariant holds.answer == comparison.relation.holds(low_bytes(left, at), low_bytes(right, at))

    (a, b) = @bytes_to_compare(edit store, comparison, at)
    holds = relate(edit store, comparison.relation, a, b, holds)
    proof assumptions.higher_byte_decides(comparison.relation, left, right, at)
  }

  proof assumptions.keys_keep_order(comparison, @probed())
  holds
}

// Returns one byte of each side, counting from the low one. Signed numbers have their sign bits
// inverted, after which they're in the same order as unsigned ones.
fn State.bytes_to_compare(
  self,
  edit store: Store,
  comparison: Comparison,
  at: Int,
) -> (Word, Word) {
  require 0 <= at < comparison.left.size
  proved require store.is_ready(), @is_in(store)
  claim store.keeps(old store) and fails == ran_out()
  claim if succeeds { has_word(store, result.0) and has_word(store, result.1) }
  claim if succeeds {
    byte_of(result.0) == byte_at(comparison.left_key(@probed()), at)
  }

  claim if succeeds {
    byte_of(result.1) == byte_at(comparison.right_key(@probed()), at)
  }

  proof assumptions.bytes_of_keys(comparison, @probed(), at)
  from_top = comparison.left.size - 1 - at
  mask = constant_word(u8.wrap(comparison.mask >> (8 * at)))
  a = choose_bits(edit store, mask, @word(comparison.left[from_top]), constant_word(0))
  b = match comparison.right {
    :value(value) => @word(value[from_top])
    :number(number) => constant_word(u8.wrap(u32.wrap(number) >> (8 * at)))
  }

  if comparison.is_signed and from_top == 0 { (invert_sign(a), invert_sign(b)) } else { (a, b) }
}

// Returns the function that says whether the relation holds where the words differ, and is
// `if_same` elsewhere.
fn relate(edit store: Store, relation: Relation, a: Word, b: Word, if_same: Diagram) -> Diagram {
  proved require store.is_ready(), has_word(store, a), has_word(store, b), store.has(if_same)
  spec x = byte_of(a)
  spec y = byte_of(b)
  claim store.keeps(old store) and fails == ran_out()
  claim if succeeds {
    store.has(result)
      and result.answer == if x == y { if_same.answer } else { relation.holds(x, y) }
  }

  if_different = match relation {
    :equal => no
    :unequal => yes
    :less | :at_most => subtract(edit store, a, b, no).carry
    :greater | :at_least => subtract(edit store, b, a, no).carry
  }

  differing_bits = choose_bits(edit store, a, inverse(b), b)
  is_same = is_zero(edit store, differing_bits)
  store.choose(is_same, if_same, if_different)
}

// Works out just the places that are live after the computation.
pub fn State.after(self, edit store: Store, computation: Computation, live: Places) -> State {
  proved require store.is_ready(), @is_in(store)
  claim store.keeps(old store) and fails == ran_out()
  claim if succeeds { result.is_in(store) }
  claim if succeeds {
    are_alike(result.probed(), @probed().after(computation), live)
  }

  if not liveness.is_needed(computation, live) { return self }

  Computation { operation, target, source } = computation
  operand = match source {
    :register(register) => @registers[register]
    :constant(value) => constant_word(value)
  }

  outcome = calculate(edit store, operation, @registers[target], operand, @flag(:c))
  var next = self
  if operation.form.writes_target { next.registers[target] = outcome.value }
  for at, flag in Flag.all {
    invariant every f in 0..flag_count {
      next.flags[f].answer
        == if f < at and operation.sets(Flag.all[f]) and live.flags[f] {
          outcome.sets(Flag.all[f])
        } else {
          @flags[f].answer
        }
    }

    if operation.sets(flag) and live.flags[at] { next.flags[at] = outcome.flag(edit store, flag) }
  }

  next.only(live)
}

// Returns the state that's `if_yes` where the condition holds, and `if_no` elsewhere.
pub fn choose(edit store: Store, condition: Diagram, if_yes: State, if_no: State) -> State {
  proved require store.is_ready(), store.has(condition), if_yes.is_in(store), if_no.is_in(store)
  spec expected = if condition.answer { if_yes.probed() } else { if_no.probed() }
  claim store.keeps(old store) and fails == ran_out()
  claim if succeeds { result.is_in(store) and result.probed() == expected }

  var chosen = State {}
  for register in 0..register_count {
    invariant store.keeps(old store) and chosen.is_in(store)
    invariant every done in 0..register {
      byte_of(chosen.registers[done]) == expected.registers[done]
    }

    (a, b) = (if_yes.registers[register], if_no.registers[register])
    chosen.registers[register] = choose_bits(edit store, repeated(condition), a, b)
  }

  for at in 0..flag_count {
    chosen.flags[at] = store.choose(condition, if_yes.flags[at], if_no.flags[at])
  }

  chosen
}

// A signed result overflows when the carry into its top bit isn't the same as the carry out.
type Outcome { value: Word, carry: Diagram = no, carry_into_sign: Diagram = no }

spec fn has_outcome(store: Store, outcome: Outcome) -> Bool {
  has_word(store, outcome.value) and store.has(outcome.carry) and store.has(outcome.carry_into_sign)
}

spec fn Outcome.overflows(self) -> Bool { @carry.answer != @carry_into_sign.answer }

spec fn Outcome.sets(self, flag: Flag) -> Bool {
  match flag {
    :z => byte_of(@value) == 0
    :c => @carry.answer
    :n => byte_of(@value) >= 0x80
    :v => @overflows()
  }
}

fn Outcome.flag(self, edit store: Store, flag: Flag) -> Diagram {
  proved require store.is_ready(), has_outcome(store, self)
  claim store.keeps(old store) and fails == ran_out()
  claim if succeeds { store.has(result) and result.answer == @sets(flag) }

  match flag {
    :z => is_zero(edit store, @value)
    :c => @carry
    :n => @value[7]
    :v => store.differ(@carry, @carry_into_sign)
  }
}

fn calculate(edit store: Store, operation: Operation, a: Word, b: Word, carry: Diagram) -> Outcome {
  proved require store.is_ready(), has_word(store, a), has_word(store, b), store.has(carry)
  spec expected = machine.calculate(operation, byte_of(a), byte_of(b), carry.answer)
  claim store.keeps(old store) and fails == ran_out()
  claim if succeeds { has_outcome(store, result) }
  claim if succeeds { byte_of(result.value) == expected.value }
  claim if succeeds and operation.sets_c { result.carry.answer == expected.carry }
  claim if succeeds and operation.sets_v { result.overflows() == expected.overflow }

  match operation {
    :mov => Outcome { value: b }
    :add => add(edit store, a, b, no)
    :adc => add(edit store, a, b, carry)
    :sub | :cmp => subtract(edit store, a, b, no)
    :sbc => subtract(edit store, a, b, carry)
    :neg => subtract(edit store, constant_word(0), b, no)
    :mul => Outcome { value: low_product(edit store, a, b) }
    :mulh => Outcome { value: high_product(edit store, a, b) }
    :bit_and | :bit_test => Outcome { value: choose_bits(edit store, a, b, constant_word(0)) }
    :bit_or => Outcome { value: choose_bits(edit store, a, constant_word(0xff), b) }
    :bit_xor => Outcome { value: choose_bits(edit store, a, inverse(b), b) }
    :bit_not => Outcome { value: inverse(b) }
    :swap => Outcome { value: swap_halves(b) }
    :shl => Outcome { value: shift_left(b, no), carry: b[7] }
    :rol => Outcome { value: shift_left(b, carry), carry: b[7] }
    :shr => Outcome { value: shift_right(b, no), carry: b[0] }
    :sar => Outcome { value: shift_right(b, b[7]), carry: b[0] }
    :ror => Outcome { value: shift_right(b, carry), carry: b[0] }
  }
}

fn word_of<E>(make_bit: fn(ordering.Bit) -> Diagram fails E) -> Word {
  var word = zero
  for bit in 0..8 { word[bit] = make_bit(bit) }
  word
}

fn constant_word(value: u8) -> Word {
  claim byte_of(result) == value
  claim every store: Store { has_word(store, result) }

  word_of(bit => diagram.constant((value >> bit) & 1 == 1))
}

fn inverse(word: Word) -> Word {
  claim byte_of(result) == ~byte_of(word)
  claim every store: Store {
    if has_word(store, word) { has_word(store, result) }
  }

  word_of(bit => word[bit].inverse())
}

fn invert_sign(word: Word) -> Word {
  claim byte_of(result) == byte_of(word) ^ 0x80
  claim every store: Store {
    if has_word(store, word) { has_word(store, result) }
  }

  word_of(bit => if bit == 7 { word[bit].inverse() } else { word[bit] })
}

fn swap_halves(word: Word) -> Word {
  claim byte_of(result) == byte_of(word).rotate_left(4)
  claim every store: Store {
    if has_word(store, word) { has_word(store, result) }
  }

  word_of(bit => word[(bit + 4) % 8])
}

fn shift_left(word: Word, incoming: Diagram) -> Word {
  claim byte_of(result) == (byte_of(word) <<% 1) | u8(Int(incoming.answer))
  claim every store: Store {
    if has_word(store, word) and store.has(incoming) { has_word(store, result) }
  }

  word_of(bit => if bit == 0 { incoming } else { word[bit - 1] })
}

fn shift_right(word: Word, incoming: Diagram) -> Word {
  claim byte_of(result) == (byte_of(word) >> 1) | (u8(Int(incoming.answer)) << 7)
  claim every store: Store {
    if has_word(store, word) and store.has(incoming) { has_word(store, result) }
  }

  word_of(bit => if bit == 7 { incoming } else { word[bit + 1] })
}

// Takes each bit from `if_yes` where the mask's bit is 1, and from `if_no` elsewhere.
fn choose_bits(edit store: Store, mask: Word, if_yes: Word, if_no: Word) -> Word {
  proved require store.is_ready(),
    has_word(store, mask),
    has_word(store, if_yes),
    has_word(store, if_no)
  claim store.keeps(old store) and fails == ran_out()
  claim if succeeds { has_word(store, result) }
  claim if succeeds {
    byte_of(result) == (byte_of(mask) & byte_of(if_yes)) | (~byte_of(mask) & byte_of(if_no))
  }

  var chosen = zero
  for bit in 0..8 {
    invariant every done in 0..bit {
      chosen[done].answer
        == if mask[done].answer { if_yes[done].answer } else { if_no[done].answer }
    }

    chosen[bit] = store.choose(mask[bit], if_yes[bit], if_no[bit])
  }

  chosen
}

fn is_zero(edit store: Store, word: Word) -> Diagram {
  proved require store.is_ready(), has_word(store, word)
  claim store.keeps(old store) and fails == ran_out()
  claim if succeeds { store.has(result) and result.answer == (byte_of(word) == 0) }

  var all_clear = yes
  for at, bit in word {
    invariant store.keeps(old store) and store.has(all_clear)
    invariant all_clear.answer == (low_bits(word, at) == 0)

    all_clear = store.both(all_clear, bit.inverse())
  }

  all_clear
}

// The number that a word's lowest bits hold for the probe.
spec fn low_bits(word: Word, count: Int) -> Int {
  require 0 <= count <= 8

  Int(byte_of(word)) & ((1 << count) - 1)
}

// Returns the sum bit and the carry.
fn add_bits(edit store: Store, a: Diagram, b: Diagram, carry: Diagram) -> (Diagram, Diagram) {
  proved require store.is_ready(), store.has(a), store.has(b), store.has(carry)
  claim store.keeps(old store) and fails == ran_out()
  claim if succeeds { store.has(result.0) and store.has(result.1) }
  claim if succeeds {
    Int(result.0.answer) + 2 * Int(result.1.answer)
      == Int(a.answer) + Int(b.answer) + Int(carry.answer)
  }

  is_one = store.differ(a, b)
  (store.differ(is_one, carry), store.choose(is_one, carry, a))
}

fn add(edit store: Store, a: Word, b: Word, carry: Diagram) -> Outcome {
  proved require store.is_ready(), has_word(store, a), has_word(store, b), store.has(carry)
  claim store.keeps(old store) and fails == ran_out()
  claim if succeeds { has_outcome(store, result) }
  claim if succeeds {
    byte_of(result.value) + 256 * Int(result.carry.answer)
      == byte_of(a) + byte_of(b) + Int(carry.answer)
  }

  claim if succeeds {
    result.carry_into_sign.answer == (low_bits(a, 7) + low_bits(b, 7) + Int(carry.answer) >= 128)
  }

  var sum = Outcome { value: zero, carry }
  for bit in 0..8 {
    invariant store.keeps(old store) and has_outcome(store, sum)
    invariant low_bits(sum.value, bit) + (Int(sum.carry.answer) << bit)
      == low_bits(a, bit) + low_bits(b, bit) + Int(carry.answer)
    invariant if bit == 8 {
      sum.carry_into_sign.answer == (low_bits(a, 7) + low_bits(b, 7) + Int(carry.answer) >= 128)
    }

    sum.carry_into_sign = sum.carry
    (sum.value[bit], sum.carry) = add_bits(edit store, a[bit], b[bit], sum.carry)
  }

  sum
}

// Adds the inverse of b. A borrow is the inverse of a carry.
fn subtract(edit store: Store, a: Word, b: Word, borrow: Diagram) -> Outcome {
  proved require store.is_ready(), has_word(store, a), has_word(store, b), store.has(borrow)
  claim store.keeps(old store) and fails == ran_out()
  claim if succeeds { has_outcome(store, result) }
  claim if succeeds {
    byte_of(result.value) - 256 * Int(result.carry.answer)
      == byte_of(a) - byte_of(b) - Int(borrow.answer)
  }

  claim if succeeds {
    result.carry_into_sign.answer == (low_bits(a, 7) - low_bits(b, 7) - Int(borrow.answer) < 0)
  }

  sum = add(edit store, a, inverse(b), borrow.inverse())
  Outcome { ..sum, carry: sum.carry.inverse(), carry_into_sign: sum.carry_into_sign.inverse() }
}

// Long multiplication, which never builds the much larger bits of the high byte.
fn low_product(edit store: Store, a: Word, b: Word) -> Word {
  proved require store.is_ready(), has_word(store, a), has_word(store, b)
  claim store.keeps(old store) and fails == ran_out()
  claim if succeeds {
    has_word(store, result) and byte_of(result) == byte_of(a) *% byte_of(b)
  }

  var product = constant_word(0)
  for row in 0..8 {
    invariant store.keeps(old store) and has_word(store, product)
    invariant byte_of(product) == (byte_of(a) * low_bits(b, row)) % 256

    product = add_row(edit store, product, a, b[row], row)
  }

  product
}

// Adds a, shifted left by `row`, where the multiplier's bit is 1.
fn add_row(
  edit store: Store,
  product: Word,
  a: Word,
  multiplier_bit: Diagram,
  row: ordering.Bit,
) -> Word {
  proved require store.is_ready(),
    has_word(store, product),
    has_word(store, a),
    store.has(multiplier_bit)
  spec addend = if multiplier_bit.answer { byte_of(a) <<% row } else { 0 }
  claim store.keeps(old store) and fails == ran_out()
  claim if succeeds {
    has_word(store, result) and byte_of(result) == byte_of(product) +% addend
  }

  var sum = product, carry = no
  for bit in row..8 {
    invariant store.keeps(old store) and has_word(store, sum) and store.has(carry)
    invariant low_bits(sum, bit) + (Int(carry.answer) << bit)
      == low_bits(product, bit) + (Int(addend) & ((1 << bit) - 1))

    term = store.both(a[bit - row], multiplier_bit)
    prove term.answer == is_set(addend, bit)
    spec earlier = sum
    (sum[bit], carry) = add_bits(edit store, product[bit], term, carry)
    prove low_bits(sum, bit) == low_bits(earlier, bit)
    proof one_more_bit(byte_of(sum), bit)
    proof one_more_bit(byte_of(product), bit)
    proof one_more_bit(addend, bit)
  }

  sum
}

// Long multiplication, which shifts each bit of the low byte out as it's finished.
fn high_product(edit store: Store, a: Word, b: Word) -> Word {
  proved require store.is_ready(), has_word(store, a), has_word(store, b)
  claim store.keeps(old store) and fails == ran_out()
  claim if succeeds {
    has_word(store, result) and byte_of(result) == (Int(byte_of(a)) * byte_of(b)) >> 8
  }

  var product = constant_word(0)
  for at, multiplier_bit in b {
    invariant store.keeps(old store) and has_word(store, product)
    invariant byte_of(product) == (byte_of(a) * low_bits(b, at)) >> at

    row = choose_bits(edit store, a, repeated(multiplier_bit), constant_word(0))
    sum = add(edit store, product, row, no)
    product = shift_right(sum.value, sum.carry)
  }

  product
}

fn repeated(bit: Diagram) -> Word {
  claim byte_of(result) == if bit.answer { 0xff } else { 0 }
  claim every store: Store {
    if store.has(bit) { has_word(store, result) }
  }

  [bit; 8]
}

proof fn one_more_bit(byte: u8, bit: ordering.Bit) {
  claim Int(byte) & ((1 << (bit + 1)) - 1)
    == (Int(byte) & ((1 << bit) - 1)) + (Int(is_set(byte, bit)) << bit)
}
