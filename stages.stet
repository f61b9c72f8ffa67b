// Cuts a long chain of sums into stages. Factoring nests each sum of a matrix chain inside the
// next, and the planner recurses that deeply, so it would otherwise run out of stack.

import ./expression { Kind, Node, Signed }
import ./problem { Problem }

const sums_in_a_stage = 64

// The planner can follow this many nested sums on a stack of 1 MiB, which is what a task gets.
const max_nested_sums = 256

// A node without its parts.
type Shell = leaf(Kind) | product(Size) | terms(List<Bool>) | sum(List<Size>)

// A node, and how deeply its sums nest.
data Measured { node: Node, depth: Int }

// Replaces each sum that nests too deeply by what `stand_in` returns for it, innermost first. If
// that's none, the sum stays. Careful: nothing here may recurse over the node, or copy it.
pub fn in_stages(take root: Node, stand_in: fn(Node) -> Node?) -> Node {
  var built = List<Measured>()
  for shell in take taken_apart(root) {
    parts = built.split_off(built.size - shell.part_count())
    depth = (parts.map(part => part.depth).max() else 0) + if shell is :sum(_) { 1 } else { 0 }
    node = shell.filled(parts)
    if depth >= sums_in_a_stage and node.kind is :sum(_, _) and stand_in(node) is some(stage) {
      built.push(Measured { node: stage, depth: 0 })
    } else {
      if depth > max_nested_sums { fail Problem.sums_too_deep(max_nested_sums) }
      built.push(Measured { node, depth })
    }
  }

  built.remove(0).node
}

// Each shell comes right after those of its parts.
fn taken_apart(take root: Node) -> List<Shell> {
  var shells = List<Shell>(), pending: List<Node> = [root]
  while pending.pop() is some(node) {
    match take node.into_kind() {
      :number(digits) => shells.push(:leaf(:number(digits)))
      :element(access) => shells.push(:leaf(:element(access)))
      :product(factors) => {
        shells.push(:product(factors.size))
        pending.append(factors)
      }
      :terms(terms) => {
        shells.push(:terms(terms.map(term => term.is_negated)))
        for term in take terms { pending.push(term.node) }
      }
      :sum(summed, body) => {
        shells.push(:sum(summed))
        pending.push(body)
      }
    }
  }

  shells.reverse()
  shells
}

fn Shell.part_count(self) -> Size {
  match self {
    :leaf(_) => 0
    :product(count) => count
    :terms(signs) => signs.size
    :sum(_) => 1
  }
}

fn Shell.filled(take self, take parts: List<Measured>) -> Node {
  var nodes = List<Node>()
  for part in take parts { nodes.push(part.node) }
  Node(match take self {
    :leaf(kind) => kind
    :product(_) => :product(nodes)
    :terms(signs) => {
      var terms = List<Signed>()
      for at, node in take nodes { terms.push(Signed { is_negated: signs[at], node }) }
      :terms(terms)
    }
    :sum(summed) => :sum(summed, nodes.remove(0))
  })
}
