// Reads the comparisons of an `assume` line.
part of assembly

const relation_marks = ascii_set("=!<>")

fn parse_comparisons(listed: Str) -> List<Comparison> {
  words = listed.words().list()
  words
    .split_where(word => word == "or")
    .map(alternative => parse_comparison(alternative.join(" ")))
}

fn parse_comparison(text: Str) -> Comparison {
  is_signed = text.starts_with("signed ")
  (left_text, relation, right_text) = cut_at_relation(text.trim_prefix("signed "))
  (value_text, mask_text) = left_text.cut('&')
  left = parse_value(value_text.trim())
  if is_flag(left) and (is_signed or mask_text is not none) {
    fail BadLine { message: "a flag takes neither `signed` nor a mask" }
  }

  mask = if mask_text is some(word) { parse_mask(word.trim(), left) } else { assumptions.no_mask }
  Comparison {
    is_signed,
    left,
    mask,
    relation,
    right: parse_operand(right_text.trim(), left, is_signed),
  }
}

fn cut_at_relation(text: Str) -> (Str, Relation, Str) {
  start = text.find_in(relation_marks)
    else fail BadLine { message: "`assume` takes comparisons such as `r0 <= 100`, joined by `or`" }
  end = text.skip(start, relation_marks)
  symbol = text[start..end]
  relation = Relation.all.first_where(each => each.symbol == symbol)
    else fail BadLine { message: "`{symbol}` isn't ==, !=, <, <=, > or >=" }
  (text[..start], relation, text[end..])
}

fn parse_value(word: Str) -> Value {
  if not word.has(':') { return [parse_place(word)] }

  places = word.split(':').map(name => Place.register(parse_register(name)))
  if Value.of(places) is some(value) and Set.of(value).size == value.size { return value }
  fail BadLine { message: "`{word}` isn't two to four different registers" }
}

fn parse_mask(word: Str, left: Value) -> u32 {
  highest = assumptions.highest(left, is_signed: false)
  if number_of(word) is some(number) and 0 <= number <= highest { return u32(number) }
  fail BadLine { message: "`{word}` isn't a mask from 0 to {highest}" }
}

fn parse_operand(word: Str, left: Value, is_signed: Bool) -> Operand {
  claim if succeeds { result.fits(left, is_signed) }

  lowest = assumptions.lowest(left, is_signed)
  highest = assumptions.highest(left, is_signed)
  if number_of(word) is some(number) and lowest <= number <= highest { return :number(number) }
  if word.get(0) is some(initial) and initial.is_letter() {
    value = parse_value(word)
    if value.size == left.size and is_flag(value) == is_flag(left) { return :value(value) }
  }

  range = "from {lowest} to {highest}"
  fail BadLine { message: "`{word}` isn't a value of the same width, or a number {range}" }
}
