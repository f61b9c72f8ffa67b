fn filled(template: Str) -> Text { fill(template, [("a", "$b"), ("lines", "one\n two")]) }

test filled {
  ""                  => ""
  "$a[$a]"            => "$b[$b]"
  "$\{a}d0 $$a"       => "$bd0 $a"
  "do\n\t$lines\nend" => "do\n\tone\n\t two\nend"
  "\t$lines"          => "\tone\n\t two"
}

expect placeholders("$a $$b $\{c}d $a $") == ["a", "c", "a", ""]

test "a line is filled in the same way wherever it is in the template" {
  line = each("", " ", "\t  ") + each("", "do ", "$$", "$a ") + each("$lines", "$lines $lines")
  expect filled("  begin\n{line}") == "  begin\n{filled(line)}"
}
