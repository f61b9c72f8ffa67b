import ./languages { python }

fn handed_out(wanted: Str, ignores_case: Bool) -> Text {
  hand_out(wanted.words().map(word => copy word), Language { ..python(), ignores_case }).join(" ")
}

test handed_out {
  "a A lambda", false  => "a A lambda_2"
  "a A none", true     => "a A_2 none_2"
  "a_2 a a a_3", false => "a_2 a a_3 a_3_2"
}
