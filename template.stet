// Text with placeholders, written $name or ${name}. $$ stands for a dollar sign.

import scan

type Piece = plain(Str) | placeholder(Str)

const letters = ascii_set_where(c => c is 'a'..='z')

fn pieces(template: Str) -> List<Piece> {
  var input = scan.new(template), found = List<Piece>()
  while not input.is_at_end() {
    if input.eat("$$") {
      found.push(:plain("$"))
    } else if input.eat("$\{") {
      found.push(:placeholder(input.eat_until('}')))
      _ = input.eat("}")
    } else if input.eat("$") {
      found.push(:placeholder(input.eat_while(letters)))
    } else {
      found.push(:plain(input.eat_until('$')))
    }
  }

  found
}

// Lists a template's placeholders, as often as they appear.
pub fn placeholders(template: Str) -> List<Text> {
  var names = List<Text>()
  for piece in pieces(template) {
    if piece is :placeholder(name) { names.push(name) }
  }

  names
}

// Each line of a value is indented like the template's line that its placeholder is on.
pub fn fill(template: Str, values: [(Str, Str)]) -> Text {
  require placeholders(template).all(name => values.any(pair => pair.0 == name))

  var text = "", line_break = break_like(template.cut('\n').0)
  for piece in pieces(template) {
    match piece {
      :plain(plain) => {
        text.add(plain)
        if plain.cut_last('\n').1 is some(line) { line_break = break_like(line) }
      }
      :placeholder(name) => {
        (_, value) = values.first_where(pair => pair.0 == name) else panic("it's required")
        text.add(value.replace("\n", line_break))
      }
    }
  }

  text
}

// A line break, followed by this line's indentation.
fn break_like(line: Str) -> Text { "\n" + line[..line.size - line.trim_start().size] }
