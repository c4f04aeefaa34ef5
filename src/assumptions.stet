// What an `assume` line says about actual values. This is the definition that the diagrams have to
// agree with.
part proofs/assumptions

import ./machine { Machine, Place }

// A flag, or one to four registers that hold one number, high byte first.
pub type Value = List<Place> where 1 <= it.size <= 4

pub fn is_flag(value: Value) -> Bool { value[0] is :flag(_) }

pub table Relation | symbol: Str {
  equal            | "=="
  unequal          | "!="
  less             | "<"
  at_most          | "<="
  greater          | ">"
  at_least         | ">="
}

pub fn Relation.holds(self, a: Int, b: Int) -> Bool {
  match self {
    :equal => a == b
    :unequal => a != b
    :less => a < b
    :at_most => a <= b
    :greater => a > b
    :at_least => a >= b
  }
}

pub type Operand = value(Value) | number(Int)

pub const no_mask: u32 = 0xffff_ffff

// The mask is only for the left value.
pub data Comparison {
  is_signed: Bool = false,
  left: Value,
  mask: u32 = no_mask,
  relation: Relation,
  right: Operand,
} where right.fits(left, is_signed)

// Says whether an operand has a value's size, or is a number in its range.
pub fn Operand.fits(self, left: Value, is_signed: Bool) -> Bool {
  match self {
    :value(value) => value.size == left.size
    :number(number) => lowest(left, is_signed) <= number <= highest(left, is_signed)
  }
}

// How many numbers a value's bytes can hold.
fn span(value: Value) -> Int { 1 << (8 * value.size) }

pub fn lowest(value: Value, is_signed: Bool) -> Int {
  if is_signed { -span(value) / 2 } else { 0 }
}

pub fn highest(value: Value, is_signed: Bool) -> Int {
  if is_flag(value) { 1 } else { lowest(value, is_signed) + span(value) - 1 }
}

fn bits_of(value: Value, start: Machine) -> u32 {
  claim result < span(value)
  claim every at in 0..value.size {
    byte_at(result, at) == start.value(value[value.size - 1 - at])
  }

  var bits: u32 = 0
  for count, place in value {
    invariant bits < 1 << (8 * count)

    bits = (bits << 8) | start.value(place)
  }

  bits
}

pub fn Comparison.holds(self, start: Machine) -> Bool {
  right = match @right {
    :value(value) => @number_of(bits_of(value, start))
    :number(number) => number
  }

  @relation.holds(@number_of(bits_of(@left, start) & @mask), right)
}

fn Comparison.number_of(self, bits: u32) -> Int {
  if @is_signed and bits >= span(@left) / 2 { Int(bits) - span(@left) } else { bits }
}

pub fn Comparison.names(self, place: Place) -> Bool {
  @left.has(place) or (@right is :value(value) and value.has(place))
}

// One `assume` line, with its number in the file. It holds if any of its comparisons does.
pub data Assumption { line: Int, comparisons: List<Comparison> }

pub fn Assumption.holds(self, start: Machine) -> Bool {
  @comparisons.any(comparison => comparison.holds(start))
}

pub fn Assumption.names(self, place: Place) -> Bool {
  @comparisons.any(comparison => comparison.names(place))
}

pub fn all_hold(assumed: [Assumption], start: Machine) -> Bool {
  assumed.all(assumption => assumption.holds(start))
}

// Returns the places that the assumptions name, in the usual order.
pub fn named_by(assumed: [Assumption]) -> List<Place> {
  machine.all_places.filter(place => assumed.any(assumption => assumption.names(place)))
}

// An input still meets or breaks each assumption, whatever the places that none of them names hold.
pub proof fn only_named_places_matter(assumed: [Assumption], a: Machine, b: Machine) {
  require every place in named_by(assumed) { a.value(place) == b.value(place) }
  claim every assumption in assumed { assumption.holds(a) == assumption.holds(b) }

  machine.every_place_is_listed()
  prove every assumption in assumed { assumption.holds(a) == assumption.holds(b) } by {
    prove every comparison in assumption.comparisons {
      comparison.holds(a) == comparison.holds(b)
    } by {
      comparison_stays_alike(comparison, a, b)
    }
  }
}
