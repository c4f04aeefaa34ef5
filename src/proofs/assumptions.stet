// Why a comparison can be worked out a byte at a time, from just the places that it names.
part of assumptions

// Counts from the low byte.
pub spec fn byte_at(bits: u32, at: Int) -> u8 {
  require 0 <= at < 4

  u8.wrap(bits >> (8 * at))
}

pub spec fn low_bytes(bits: u32, count: Int) -> u32 {
  require 0 <= count <= 4

  bits & u32((1 << (8 * count)) - 1)
}

pub proof fn higher_byte_decides(relation: Relation, a: u32, b: u32, at: Int) {
  require 0 <= at < 4
  claim relation.holds(low_bytes(a, at + 1), low_bytes(b, at + 1))
    == if byte_at(a, at) == byte_at(b, at) {
      relation.holds(low_bytes(a, at), low_bytes(b, at))
    } else {
      relation.holds(byte_at(a, at), byte_at(b, at))
    }
}

// An unsigned number that's in the same order as the one that the comparison reads from these bits.
spec fn Comparison.key_of(self, bits: u32) -> u32 {
  if @is_signed { bits ^ u32(span(@left) / 2) } else { bits }
}

pub spec fn Comparison.left_key(self, start: Machine) -> u32 {
  opaque

  @key_of(bits_of(@left, start) & @mask)
}

pub spec fn Comparison.right_key(self, start: Machine) -> u32 {
  opaque

  match @right {
    :value(value) => @key_of(bits_of(value, start))
    :number(number) => @key_of(u32.wrap(number))
  }
}

pub proof fn keys_keep_order(comparison: Comparison, start: Machine) {
  spec size = comparison.left.size
  claim comparison.holds(start) == comparison.relation.holds(
    low_bytes(comparison.left_key(start), size),
    low_bytes(comparison.right_key(start), size),
  )
}

pub proof fn bytes_of_keys(comparison: Comparison, start: Machine, at: Int) {
  require 0 <= at < comparison.left.size

  spec from_top = comparison.left.size - 1 - at
  spec sign = if comparison.is_signed and from_top == 0 { u8(0x80) } else { u8(0) }
  claim byte_at(comparison.left_key(start), at)
    == (start.value(comparison.left[from_top]) & byte_at(comparison.mask, at)) ^ sign

  spec right = byte_at(comparison.right_key(start), at)
  claim if comparison.right is :value(value) { right == start.value(value[from_top]) ^ sign }
  claim if comparison.right is :number(number) { right == byte_at(u32.wrap(number), at) ^ sign }

  prove every bits: u32 {
    byte_at(comparison.key_of(bits), at) == byte_at(bits, at) ^ sign
  }
}

proof fn bits_stay_alike(value: Value, a: Machine, b: Machine) {
  require every place in value { a.value(place) == b.value(place) }
  claim bits_of(value, a) == bits_of(value, b)
}

pub proof fn comparison_stays_alike(comparison: Comparison, a: Machine, b: Machine) {
  require every place: Place {
    if comparison.names(place) { a.value(place) == b.value(place) }
  }

  claim comparison.holds(a) == comparison.holds(b)

  bits_stay_alike(comparison.left, a, b)
  if comparison.right is :value(value) { bits_stay_alike(value, a, b) }
}
