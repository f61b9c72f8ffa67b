// The reasons for which a routine is refused.

import scan

pub type Problem = | syntax(scan.ParseError)

Problem is Shown {
  fn text(self) -> Text {
    match self {
      :syntax(error) => "the formula can't be read at {error.line}:{error.column}: {error.message}"
    }
  }
}
