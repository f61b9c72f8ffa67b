// A formula with its sums made explicit, and its arrays reduced to strides.

import ./access { Access }
import ./batch { batch_indices }
import ./edges { check_edges, crosses_an_edge, gather, keeps_its_edges }
import ./formula { Factor, Formula, Range, Reference, Term, WrittenSubscript }
import ./indices { Ranges, has_no_conflict, index_ranges, references }
import ./point { Step, Subscript }
import ./problem { Problem }
import ./view { View, has_distinct_elements }

// Elsewhere an index is known by its position in the assignment's list of these.
pub data Index { name: Text, size: Int }

// `indices` are those that the value depends on, in increasing order. `height` is how many levels
// of parts there are below it.
pub type Node {
  pub readonly indices: List<Size>,
  pub readonly kind: Kind,
  pub readonly height: Int,
}
  claim lists_its_indices(@kind, @indices)

pub type Kind =
  | number(Text)
  | element(Access)
  | product(List<Node>)
  | terms(List<Signed>)
  | sum(List<Size>, Node)

pub data Signed { is_negated: Bool, node: Node }

// An index of size 1 is always 0, so it's left out of every step and sum. A sum over an index of
// size 0 is replaced by zero. That leaves only indices that need a loop.
pub type Assignment {
  pub readonly indices: List<Index>,
  pub readonly output: Access,
  pub readonly value: Node,
  pub readonly batch_indices: List<Size>,  // Outermost first (batch.stet).
}
  claim has_distinct_elements(@output.view)

pub fn Assignment.sizes(self) -> List<Int> { @indices.map(index => index.size) }

spec fn lists_its_indices(kind: Kind, indices: [Size]) -> Bool {
  match kind {
    :number(_) => true
    :element(access) => every step in access.steps { indices.has(step.index) }
    :product(factors) => every factor in factors {
      every index in factor.indices { indices.has(index) }
    }
    :terms(terms) => every term in terms {
      every index in term.node.indices { indices.has(index) }
    }
    :sum(summed, body) => every index in body.indices { summed.has(index) or indices.has(index) }
  }
}

pub fn Node.new(take kind: Kind) -> Node {
  claim result.kind == old kind

  var indices: List<Size> = match kind {
    :number(_) => []
    :element(access) => access.indices()
    :product(factors) => factors.flat_map(factor => factor.indices)
    :terms(terms) => terms.flat_map(term => term.node.indices)
    :sum(summed, body) => body.indices.filter(index => not summed.has(index))
  }

  indices.sort()
  indices.dedup()
  Node { indices, height: height_of(kind), kind }
}

fn height_of(kind: Kind) -> Int {
  match kind {
    :number(_) | :element(_) => 0
    :product(factors) => 1 + (factors.map(factor => factor.height).max() else 0)
    :terms(terms) => 1 + (terms.map(term => term.node.height).max() else 0)
    :sum(_, body) => 1 + body.height
  }
}

pub fn Node.into_kind(take self) -> Kind { @kind }

pub fn zero() -> Node { Node(:number("0")) }

pub fn product(take factors: List<Node>) -> Node {
  if factors.size == 1 { factors.remove(0) } else { Node(:product(factors)) }
}

pub fn sum(take summed: List<Size>, take body: Node) -> Node {
  if summed.is_empty() { body } else { Node(:sum(summed, body)) }
}

// Lists the elements that a node reads.
pub fn Node.accesses(self) -> List<Access> {
  claim result == reads(self)

  match @kind {
    :number(_) => []
    :element(access) => [access]
    :product(factors) => factors.flat_map(factor => factor.accesses())
    :terms(terms) => terms.flat_map(term => term.node.accesses())
    :sum(_, body) => body.accesses()
  }
}

pub spec fn reads(node: Node) -> [Access] {
  match node.kind {
    :number(_) => []
    :element(access) => [access]
    :product(factors) => factors.flat_map(factor => reads(factor))
    :terms(terms) => terms.flat_map(term => reads(term.node))
    :sum(_, body) => reads(body)
  }
}

// Returns none if an index of the output has no values, since there's then nothing to do.
pub fn resolve(formula: Formula, views: Map<Text, View>) -> Assignment? {
  claim if succeeds {
    has_no_conflict(formula, views) and keeps_its_edges(formula, views)
  }

  // A formula is only refused for leaving a dimension if that subscript reaches that value.
  claim if fails Problem.leaves_dimension(found) { crosses_an_edge(formula, views, found) }
  claim if succeeds and result is some(found) {
    views.get(formula.output.array) == found.output.view
  }

  ranges = index_ranges(formula, views)
  check_edges(formula, views, ranges)
  indices = ranges.map((name, range) => Index { name, size: size_of(range) })
  var numbers = Map<Text, Size>()
  for number, index in indices { numbers[index.name] = number }
  scope = Scope { views, ranges, indices, numbers, output: formula.output.array }

  // Two elements at one address would each get the other's terms.
  output = views[formula.output.array]
  if not output.keeps_elements_apart() { fail Problem.output_overlaps_itself(formula.output.array) }
  output_indices = Set.of(formula.output.indices())
  if output_indices.any(name => ranges[name].is_empty()) { return none }

  access = scope.access(formula.output)
  check_loop_count(access.steps.size)

  // An index that cancels out of the output sends all its values to one element, so it's summed.
  canceled = output_indices
    .map(name => numbers[name])
    .filter(index => indices[index].size > 1 and not access.steps.any(step => step.index == index))
  value = sum(canceled, scope.terms(formula.terms, output_indices))
  batch = batch_indices(formula, output)
    .map(name => numbers[name])
    .filter(index => indices[index].size > 1)
  Assignment { indices, output: access, value, batch_indices: batch }
}

// Each loop makes at least two passes, so a nest of 63 couldn't be counted. Finding that out only
// after planning it can take minutes, or all of the stack.
pub fn check_loop_count(count: Size) {
  if count >= 63 { fail Problem.too_much_work }
}

fn size_of(range: Range) -> Int {
  if range.is_empty() { return 0 }
  Int.of(i128(range.last) - range.first + 1) else fail Problem.too_much_work
}

type Scope {
  views: read Map<Text, View>,
  ranges: read Ranges,
  indices: [Index],
  numbers: Map<Text, Size>,
  output: Str,  // The output array's name.
}

// `bound` has the indices of the output and of the enclosing sums.
fn Scope.terms(self, terms: [Term], bound: Set<Text>) -> Node {
  var signed = terms.map(term => Signed { is_negated: term.is_negated, node: @term(term, bound) })
  if signed.size == 1 and not signed[0].is_negated {
    signed.remove(0).node
  } else {
    Node(:terms(signed))
  }
}

fn Scope.term(self, term: Term, bound: Set<Text>) -> Node {
  names = summed_in(term, bound)
  summed = names.map(name => @numbers[name])
  if summed.any(index => @indices[index].size == 0) { return zero() }

  inner = bound.union(names)
  factors = term.factors.map(factor => @factor(factor, inner))
  sum(summed.filter(index => @indices[index].size > 1), product(factors))
}

fn Scope.factor(self, factor: Factor, bound: Set<Text>) -> Node {
  match factor {
    :number(spelling) => Node(:number(spelling))
    :element(reference) => Node(:element(@access(reference)))
    :group(terms) => @terms(terms, bound)
  }
}

// A term sums each unbound index that it mentions, unless all the mentions are in one pair of
// parentheses, whose own terms then sum it.
fn summed_in(term: Term, bound: Set<Text>) -> Set<Text> {
  var summed = Set<Text>(), in_groups = Set<Text>()
  for factor in term.factors {
    match factor {
      :number(_) => {}
      :element(reference) => summed.extend(reference.indices())
      :group(terms) => for name in Set.of(references(terms).flat_map(each => each.indices())) {
        if in_groups.has(name) { summed.add(name) } else { in_groups.add(name) }
      }
    }
  }

  summed.difference(bound)
}

fn Scope.access(self, reference: Reference) -> Access {
  subscripts = reference.subscripts.map(written => @subscript(written))
  Access(@views[reference.array], subscripts, names_output: reference.array == @output).sorted()
}

// A loop counts from 0, so its index's first value goes into the constant. The subscript stays
// inside its dimension, which keeps the numbers small for any index that has a second value.
fn Scope.subscript(self, written: WrittenSubscript) -> Subscript {
  gathered = gather(written)
  var steps = List<Step>()
  for name, times in gathered.multiples {
    index = @numbers[name]
    if times != 0 and @indices[index].size > 1 { steps.push(Step { index, stride: Int(times) }) }
  }

  Subscript { constant: gathered.at(:first, @ranges) else panic("the edges were checked"), steps }
}
