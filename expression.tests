import ./formula { parse }
import ./memory { Array, lay_out }

fn resolved(text: Str) -> Assignment? {
  memory = lay_out([
    Array { name: "A", dimensions: [3, 3] },
    Array { name: "x", dimensions: [3] },
    Array { name: "one", dimensions: [1] },
    Array { name: "empty", dimensions: [0] },
    Array { name: "same", dimensions: [3], layout: :strides([0]) },
    Array { name: "s" },
  ])

  resolve(parse(text), memory.views)
}

// An element is shown as its offset, in brackets.
fn show(node: Node, indices: [Index]) -> Text {
  match node.kind {
    :number(spelling) => spelling
    :element(access) =>
      "[{access.steps.map(step => "{step.stride}{indices[step.index].name}").join(" ")}]"
    :product(factors) => factors.map(factor => show(factor, indices)).join("*")
    :terms(terms) => {
      shown =
        terms.map(term => "{if term.is_negated { "-" } else { "+" }}{show(term.node, indices)}")
      "({shown.join(" ")})"
    }
    :sum(summed, body) =>
      "sum_{summed.map(index => indices[index].name).join("")}({show(body, indices)})"
  }
}

fn meaning(text: Str) -> Text {
  assignment = resolved(text) else return "nothing"
  show(assignment.value, assignment.indices)
}

test meaning {
  "x[i] = A[i,j] * x[j] - x[i]" => "(+sum_j([3i 1j]*[1j]) -[1i])"
  "s = A[i,i]"                  => "sum_i([4i])"
  "s = 2 * (x[i] - s)"          => "2*(+sum_i([1i]) -[])"
  "s = (x[i] - s) * (x[i] - s)" => "sum_i((+[1i] -[])*(+[1i] -[]))"
  "s = x[i] * (A[i,j] + 1)"     => "sum_i([1i]*(+sum_j([3i 1j]) +1))"
  "s = one[i] * same[j]"        => "sum_j([]*[0j])"
  "s = 1 + s * empty[i]"        => "(+1 +0)"
  "empty[i] = 1"                => "nothing"
}

test "an output whose elements coincide is refused" {
  expect resolved("same[i] = x[i]") fails Problem.output_overlaps_itself("same")
}
