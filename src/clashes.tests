fn moving_to(key: Str) -> Outcome { Outcome { key, moves: true } }
fn staying_at(key: Str) -> Outcome { Outcome { key, moves: false } }

test "both sides of a collision are reported" {
  expect find_rivals([moving_to("a"), moving_to("b"), moving_to("a")]) == [2, none, 0]
  expect find_rivals([staying_at("a"), moving_to("a")]) == [1, 0]
}

test "files that stay don't clash with each other" {
  expect find_rivals([staying_at("a"), staying_at("a")]) == [none, none]
}
