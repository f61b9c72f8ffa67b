// A language's limit on its integers, against all that a routine's text works out.

import indexloops { Array, Language, generate, javascript }
import random
import ./drawing { random_case }
import ./machine { Form, lisp, read_routine }

// The least and the most that an integer can be.
data Span { low: Int, high: Int }

type Reader { spans: Map<Text, Span> = Map(), largest: Int = 0 }

// The largest size of a loop, offset, or value on the way to an offset, ignoring signs.
fn largest_integer(source: Str) -> Int {
  var reader = Reader {}
  for form in read_routine(source).items[1..] { reader.visit(form) }
  reader.largest
}

fn Reader.visit(edit self, form: Form) {
  match form.word {
    "for" => @spans[form.items[0].word] = Span { low: 0, high: @span(form.items[1]).high - 1 }
    "let" if form.items[0].word.starts_with("at") =>
      @spans[form.items[0].word] = @span(form.items[1])
    "get" => _ = @span(form.items[1])
    else => {}
  }

  for item in form.items { @visit(item) }
}

fn Reader.span(edit self, form: Form) -> Span {
  found = if form.items.is_empty() {
    form.word.to_int().map(n => Span { low: n, high: n }) else @spans[form.word]
  } else {
    (a, b) = (@span(form.items[0]), @span(form.items[1]))
    match form.word {
      "+" => Span { low: a.low + b.low, high: a.high + b.high }
      "-" => Span { low: a.low - b.high, high: a.high - b.low }
      else => Span { low: a.low * b.low, high: a.high * b.high }
    }
  }

  @largest = max(@largest, max(found.low.abs(), found.high.abs()))
  found
}

test "JavaScript is refused just those routines that work out an integer past 2^53 - 1" (
  seed: u64,
) {
  var rng = random.new(seed)
  limit = (1 << 53) - 1
  case = random_case(edit rng, has_arithmetic: rng.chance(0.5))
  shift = limit - rng.below(40)
  arrays = case.arrays().map(array => Array { ..array, offset: array.offset + shift })
  counts_from_one = rng.chance(0.3)
  unlimited = generate(
    "f",
    case.formula(),
    arrays,
    lisp(counts_from_one: counts_from_one),
  ) catch :leaves_dimension(_) {
    return
  }

  language = Language { ..javascript(), counts_from_one }
  if largest_integer(unlimited.source) <= limit {
    expect generate("f", case.formula(), arrays, language) succeeds
  } else {
    expect generate("f", case.formula(), arrays, language) fails :integer_too_large(_)
  }
}

test "a described language's limit is just as exact" (seed: u64) {
  var rng = random.new(seed)
  case = random_case(edit rng, has_arithmetic: rng.chance(0.5))
  (formula, arrays, language) =
    (case.formula(), case.arrays(), lisp(counts_from_one: rng.chance(0.3)))
  unlimited = generate("f", formula, arrays, language) catch :leaves_dimension(_) { return }
  largest = largest_integer(unlimited.source)
  expect generate("f", formula, arrays, Language { ..language, max_integer: largest }) == unlimited
  expect generate("f", formula, arrays, Language {
    ..language,
    max_integer: largest - 1,
  }) fails :integer_too_large(_)
}
