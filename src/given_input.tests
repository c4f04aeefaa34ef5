import random
import ./helpers { pick, random_start }
import ./report
import ./writer { name_of, spellings_of }

test "every place takes every value in every spelling, and the others hold 0" {
  for place in machine.all_places {
    for value in 0..(if place is :flag(_) { 2 } else { 256 }) {
      for spelling in spellings_of(u8(value)) {
        input = parse("{name_of(place)}={spelling}")
        for other in machine.all_places {
          expect input.value(other) == if other == place { value } else { 0 }
        }
      }
    }
  }
}

test "an input that's printed reads back, in any order and with any spacing" (seed: u32) {
  var rng = random.new(seed), places = machine.all_places
  rng.shuffle(edit places)
  places.truncate(1 + rng.below(places.size))
  start = random_start(edit rng)
  printed = report.input_text(start, places)
  space = pick<Str>(edit rng, [" ", "   ", "\t", "\r\n"])
  input = parse(each(printed, " {printed} ".replace(" ", space)))
  for place in machine.all_places {
    expect input.value(place) == if places.has(place) { start.value(place) } else { 0 }
  }
}

fn expect_refused(text: Str, message: Text) { expect parse(text) fails BadInput { message } }

test "an empty input is refused" {
  expect_refused(each("", "  "), "it needs a setting such as `r0=0xc8`")
}

test "a setting that can't be read or is out of range is refused, even among good ones" {
  (words, problem) = each<(Str, Str)>(
    ("r0 any 200 r0:1", "isn't a setting such as `r0=0xc8`"),
    (
      "= =1 r16=1 r01=1 R0=1 C=1 x=1 r1:r0=1",
      "doesn't set a register from r0 to r15, or z, c, n or v",
    ),
    (
      "r0= r0==1 r0=r1 r0=1, r0=1,c=1 r0=c8 r0=0x r0=0b2 r0=-0x1",
      "needs a number from -128 to 255",
    ),
    ("r0=256 r0=-129 r0=0x100 r0=0x10000000000000001", "needs a number from -128 to 255"),
    ("c=2 z=-1 n=255 v=257 c=true", "needs a number from 0 to 1"),
  )

  for word in words.words() {
    for text in ["{word}", "r7=1 {word} r8=2"] { expect_refused(text, "`{word}` {problem}") }
  }
}

test "a setting has no spaces inside" {
  expect parse(each("r0 = 1", "r0 =1", "r0= 1", "r0=- 1")) fails BadInput { .. }
}

test "a place that's set twice is refused, even to the same value or to 0" {
  name = name_of(each(machine.all_places))
  other = if name == "z" { "c" } else { "z" }
  expect_refused("{name}={each(0, 1)} {other}=1 {name}={each(0, 1)}", "`{name}` is set twice")
}
