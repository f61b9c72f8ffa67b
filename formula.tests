fn element(array: Str, indices: List<Text>) -> Factor { :element(Reference { array, indices }) }

test "a formula is a list of signed products" {
  expect parse("y[i] += 2 * A[i, j]*x[j] - (b[i])") == Formula {
    output: Reference { array: "y", indices: ["i"] },
    update: :add,
    terms: [
      Term {
        is_negated: false,
        factors: [:number("2"), element("A", ["i", "j"]), element("x", ["j"])],
      },
      Term {
        is_negated: true,
        factors: [:group([Term { is_negated: false, factors: [element("b", ["i"])] }])],
      },
    ],
  }
}

test "a sign on any factor belongs to its term" {
  expect parse("s = a * -b") == parse("s = -a * b")
  expect parse("s = a - -b") == parse("s = +a + b")
}

test "a scalar may be written with empty brackets" {
  expect parse("s[] -= a[ ]") == parse("s -= a")
}

fn number(text: Str) -> Text {
  :number(spelling) = parse("s = {text}").terms[0].factors[0] else panic("not a number")
  spelling
}

test number {
  "0"      => "0"
  "010"    => "10"
  ".5"     => "0.5"
  "2."     => "2"
  "00.250" => "0.250"
  "1.5e-3" => "1.5e-3"
}

fn refusal(text: Str) -> Text {
  _ = parse(text) catch e { return "{e}".trim_prefix("the formula can't be read at ") }
  "accepted"
}

test refusal {
  ""          => "1:1: expected the name of an array"
  "y[i]"      => "1:5: expected =, += or -="
  "y[i] ="    => "1:7: expected an array, a number or ("
  "y[0] = 1"  => "1:3: expected the name of an index"
  "y[i,] = 1" => "1:5: expected the name of an index"
  "y = a b"   => "1:7: expected +, - or *"
  "y = a / b" => "1:7: expected +, - or *"
  "y = é"     => "1:5: expected an array, a number or ("
  "y = ."     => "1:5: expected a finite number"
  "y = 1e"    => "1:5: expected a finite number"
  "y = 1e999" => "1:5: expected a finite number"
}

test "unclosed and endless nesting are refused" {
  expect parse(each("y = (a", "y = a[i")) fails :syntax(_)
  expect refusal("y = " + "(".repeat(100_000)).ends_with("nested too deeply")
}
