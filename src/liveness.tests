import ./assembly

fn inputs_in(text: Str) -> Text {
  routine = assembly.parse(text)
  inputs_of(routine, routine).map(place => place.label()).join(" ")
}

test "a place is an input only if it's read before it's written" {
  expect inputs_in("observe r3, v") == "r3 v"
  expect inputs_in("observe r0\nmov r0, r1") == "r1"
  expect inputs_in("observe r0\nadc r0, r1") == "r0 r1 c"
  expect inputs_in("observe r0\ncmp r2, 1\nadc r0, 1") == "r0 r2"
}

test "what only feeds a scratch value isn't an input" {
  expect inputs_in("observe r0\nmulh r1, r2\nadd r3, r1") == "r0"
  expect inputs_in("observe c\nmulh r1, r2\nadd r3, r1") == "r1 r2 r3"
}

test "both ways out of a jump count, unless it's always taken" {
  expect inputs_in("observe r0\njle end\nmov r0, r1\nend:") == "r0 r1 z n v"
  expect inputs_in("observe r0\njmp end\nmov r0, r1\nend:") == "r0"
}
