fn element(array: Str, indices: List<Text>) -> Factor {
  :element(Reference { array, subscripts: indices.map(index => WrittenSubscript.alone(index)) })
}

test "a formula is a list of signed products" {
  expect parse("y[i] += 2 * A[i, j]*x[j] - (b[i])") == Formula {
    output: Reference { array: "y", subscripts: [:alone("i")] },
    update: :add,
    terms: [
      Term {
        is_negated: false,
        factors: [:number("2"), element("A", ["i", "j"]), element("x", ["j"])],
      },
      Term {
        is_negated: true,
        factors: [:group([Term { is_negated: false, factors: [element("b", ["i"])] }])],
      },
    ],
  }
}

test "a sign on any factor belongs to its term" {
  expect parse("s = a * -b") == parse("s = -a * b")
  expect parse("s = a - -b") == parse("s = +a + b")
}

test "a scalar may be written with empty brackets" {
  expect parse("s[] -= a[ ]") == parse("s -= a")
}

fn number(text: Str) -> Text {
  :number(spelling) = parse("s = {text}").terms[0].factors[0] else panic("not a number")
  spelling
}

test number {
  "0"      => "0"
  "010"    => "10"
  ".5"     => "0.5"
  "2."     => "2"
  "00.250" => "0.250"
  "1.5e-3" => "1.5e-3"
}

fn refusal(text: Str) -> Text {
  _ = parse(text) catch e { return "{e}".trim_prefix("the formula can't be read at ") }
  "accepted"
}

test refusal {
  ""          => "1:1: expected the name of an array"
  "y[i]"      => "1:5: expected =, += or -="
  "y[i] ="    => "1:7: expected an array, a number or ("
  "y[0] = 1"  => "accepted"
  "y[i,] = 1" => "1:5: expected an index or a whole number"
  "y = a b"   => "1:7: expected +, - or *"
  "y = a / b" => "1:7: expected +, - or *"
  "y = é"     => "1:5: expected an array, a number or ("
  "y = ."     => "1:5: expected a finite number"
  "y = 1e"    => "1:5: expected a finite number"
  "y = 1e999" => "1:5: expected a finite number"
}

test "unclosed and endless nesting are refused" {
  expect parse(each("y = (a", "y = a[i")) fails :syntax(_)
  expect refusal("y = " + "(".repeat(100_000)).ends_with("nested too deeply")
}

fn subscript(text: Str) -> Text {
  formula = parse("s = x[{text}]") catch e { return "{e}".cut_last(':').1 else "" }
  :element(reference) = formula.terms[0].factors[0] else panic("not an element")
  match reference.subscripts[0] {
    :alone(index) => "just {index}"
    :arithmetic(parts) => parts.map(part => "{part.times}{part.index else ""}").join(" ")
  }
}

test subscript {
  " i \n"                       => "just i"
  "i+0"                         => "1i 0"
  "1*i"                         => "1i"
  "-i"                          => "-1i"
  "010"                         => "10"
  "- 2 * i + j*3 - k*4 - 5 + i" => "-2i 3j -4k -5 1i"
  "-9223372036854775808"        => "-9223372036854775808"
  "9223372036854775808"         => " expected a number that fits in 64 bits"
  "i*i"                         => " expected a whole number"
  "i*-2"                        => " expected a whole number"
  "2*3"                         => " expected the name of an index"
  "+i"                          => " expected an index or a whole number"
  "i+-1"                        => " expected an index or a whole number"
  "i--1"                        => " expected an index or a whole number"
  "i+"                          => " expected an index or a whole number"
  "(i)"                         => " expected an index or a whole number"
}

test "nothing else is a subscript" {
  text = each("1.5", "1.", "1e1", "2i", "2*i*2", "i*2*2", "i j", "i/2", "x[i]", "--i")
  expect parse("s = x[{text}]") fails :syntax(_)
}

test "a formula may end with ranges" {
  expect parse("s = 2for i=-1..- 0 ,for = 9 .. 8 ").ranges == [
    GivenRange { index: "i", range: Range { first: -1, last: 0 } },
    GivenRange { index: "for", range: Range { first: 9, last: 8 } },
  ]
}

test "an array or an index may be called for" {
  expect parse("for[for] = for * for[for] + for").ranges.is_empty()
  expect parse("for = for for for = 0..1").terms == parse("s = for").terms
}

test "nothing else is a range" {
  text = each(
    "",
    "i",
    "i = 1",
    "i = 1..",
    "i = +1..2",
    "i = 1...2",
    "i = 1..2.5",
    "i = 1..n",
    "i = 1..2,",
    "i = 1..2 for k = 1..2",
    "i = 0..9223372036854775808",
  )
  expect parse("s = x[i] for {text}") fails :syntax(_)
  expect parse(each("s = x[i] fori = 0..1", "s = (x[i] for i = 0..1)")) fails :syntax(_)
}
