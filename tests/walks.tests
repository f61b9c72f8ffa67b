// Reads from a routine's text how its loops walk through memory. It has to be written in `lisp`.

import indexloops { Routine }
import ./machine { Form, read_routine }

// An innermost loop's multiplications in one call, and the furthest that any array moves in a pass.
data Walk { multiplications: Int, stride: Int }

fn walks(forms: [Form], runs: Int) -> List<Walk> {
  forms.filter(form => form.word == "for").flat_map(form => {
    passes = runs * (form.items[1].word.to_int() else panic("a loop has a size"))
    if form.items.any(item => item.word == "for") { return walks(form.items, passes) }
    [Walk { multiplications: passes * form.products(), stride: form.furthest(form.items[0].word) }]
  })
}

fn Form.products(self) -> Int { Int(@word == "times") + @items.sum(item => item.products()) }

fn Form.furthest(self, index: Str) -> Int {
  if @word == "get" {
    return (@items[1].offset(index, 1) - @items[1].offset(index, 0)).abs()
  }

  @items.map(item => item.furthest(index)).max() else 0
}

// An offset's value if every other variable is 0.
fn Form.offset(self, index: Str, value: Int) -> Int {
  if @items.is_empty() {
    return if @word == index { value } else { @word.to_int() else 0 }
  }

  (left, right) = (@items[0].offset(index, value), @items[1].offset(index, value))
  match @word {
    "+" => left + right
    "-" => left - right
    else => left * right
  }
}

// The furthest that an array moves in any loop that does at least half as much as the busiest.
pub fn busiest_stride(routine: Routine) -> Int {
  all = walks(read_routine(routine.source).items, 1)
  most = all.map(walk => walk.multiplications).max() else panic("the routine has a loop")
  all.map(walk => if 2 * walk.multiplications >= most { walk.stride } else { 0 }).max() else 0
}
