import ./languages { c, javascript, python }

test "the languages that come with the package pass the check" {
  expect each(c(), python(), javascript()).check() succeeds
}

fn loop_refusal(for_loop: Str) -> Text {
  Language { ..python(), for_loop }.check() catch e { return "{e}" }
  "accepted"
}

test loop_refusal {
  "for $index = 0, $last do $body end" => "accepted"
  "for $index do $body end"            => "the template for_loop has to use $size"
  "$index $size $bdoy"                 => "the template for_loop can't use $bdoy"
  "$index $size"                       => "the template for_loop has to use $body exactly once"
  "$index $size $body $body"           => "the template for_loop has to use $body exactly once"
}

test "a template that drops an operand is refused" {
  language = Language { ..c(), offset_operators: Operators { multiply: "$left" } }
  expect language.check() fails :bad_template("offset_operators.multiply", _)
}

// Puts each template that stands for work through `change`, one language at a time.
fn with_each_changed(change: fn(Str) -> Text) -> List<Language> {
  base = c()
  usual = Operators {}
  operators = [
    Operators { add: change(usual.add) },
    Operators { subtract: change(usual.subtract) },
    Operators { multiply: change(usual.multiply) },
    Operators { negate: change(usual.negate) },
    Operators { group: change(usual.group) },
  ]

  var languages: List<Language> = [
    Language { ..base, routine: change(base.routine) },
    Language { ..base, for_loop: change(base.for_loop) },
    Language { ..base, declare_offset: change(base.declare_offset) },
    Language { ..base, declare_constant: change(base.declare_constant) },
    Language { ..base, declare_accumulator: change(base.declare_accumulator) },
    Language { ..base, assign: change(base.assign) },
    Language { ..base, add_assign: change("$target += $value;") },
    Language { ..base, subtract_assign: change("$target -= $value;") },
    Language { ..base, element: change(base.element) },
  ]

  for changed in operators {
    languages.push(Language { ..base, value_operators: changed })
    languages.push(Language { ..base, offset_operators: changed })
  }

  languages
}

test "no template may repeat or drop work, since the counts would then be wrong" {
  work = each("$body", "$value", "$target", "$offset", "$left", "$right")
  replacement = each("", "{work} {work}")
  changed = with_each_changed(text => text.replace(work, replacement)).filter(each => each != c())
  expect not changed.is_empty()
  for language in changed { expect language.check() fails :bad_template(_, _) }
}
