import ./assembly

fn what_matters_in(text: Str) -> Text {
  routine = assembly.parse(text)
  places_that_matter(routine, routine).map(place => place.label()).join(" ")
}

test "a place matters only if it's read before it's written" {
  expect what_matters_in("observe r3, v") == "r3 v"
  expect what_matters_in("observe r0\nmov r0, r1") == "r1"
  expect what_matters_in("observe r0\nadc r0, r1") == "r0 r1 c"
  expect what_matters_in("observe r0\ncmp r2, 1\nadc r0, 1") == "r0 r2"
}

test "what only feeds a scratch value doesn't matter" {
  expect what_matters_in("observe r0\nmulh r1, r2\nadd r3, r1") == "r0"
  expect what_matters_in("observe c\nmulh r1, r2\nadd r3, r1") == "r1 r2 r3"
}

test "both ways out of a jump count, unless it's always taken" {
  expect what_matters_in("observe r0\njle end\nmov r0, r1\nend:") == "r0 r1 z n v"
  expect what_matters_in("observe r0\njmp end\nmov r0, r1\nend:") == "r0"
}
