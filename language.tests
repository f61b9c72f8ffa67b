import ./languages { c, javascript, python }

test "the languages that come with the package pass the check" {
  expect each(c(), python(), javascript()).check() succeeds
}

fn loop_refusal(for_loop: Str) -> Text {
  Language { ..python(), for_loop }.check() catch e { return "{e}" }
  "accepted"
}

test loop_refusal {
  "for $index = 0, $last do $body end" => "accepted"
  "for $index do $body end"            => "the template for_loop has to use $size"
  "$index $size $bdoy"                 => "the template for_loop can't use $bdoy"
  "$index $size"                       => "the template for_loop has to use $body exactly once"
  "$index $size $body $body"           => "the template for_loop has to use $body exactly once"
}

test "a template that drops an operand is refused" {
  language = Language { ..c(), offset_operators: Operators { multiply: "$left" } }
  expect language.check() fails :bad_template("offset_operators.multiply", _)
}
