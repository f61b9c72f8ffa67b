// Adds up many terms in several passes. In one pass, all of their tables would be needed at once.

part of plan

// How many terms with tables share a pass, if they're cheap. Any other has a pass to itself.
const cheap_terms_in_a_pass = 8

// A sum of this many values reads enough of its own arrays for them to matter more than the target.
const long_sum = 8

// A table that's filled inside `depth` of the open loops.
data Table { depth: Size, size: Int }

// The tables that a term needs from one element to the next, and the passes of any sums that it
// takes for each element. It's cheap if it has no such sum, so that a pass would cost more than the
// term does, or if a whole pass's tables are filled once, and are no larger than the running total.
data Needs { tables: List<Table>, sum_sizes: List<Int>, is_cheap: Bool }

type Passes = one | several(Split)

// What each term needs, and the position among the terms at which each pass ends.
data Split { needs: List<Needs>, ends: List<Size> }

// Stores terms in as many passes as they need. The target holds the running total between them.
fn Planner.store_terms(edit self, target: Access, update: Update, node: Node, terms: [Signed]) {
  loops = @builder.unopened(target)
  if @room.without_repeats(@builder.path, loops, node) is none
      and terms.any(term => @needs_own_order(loops, term.node)) {
    return @store_terms_in_own_orders(target, update, terms)
  }

  order = @order(loops, target.steps, node)
  match @passes(@builder.path + order, terms, @builder.depth()) {
    :one => @emit_pass(target, update, node, order)
    :several(split) => @emit_passes(target, update, terms, order, split)
  }
}

fn Planner.emit_passes(
  edit self,
  target: Access,
  update: Update,
  terms: [Signed],
  order: [Size],
  split: Split,
) {
  // Short sums stay together in their outer loops, so that the target is still in the cache. Longer
  // ones go one at a time, so that their own arrays are.
  are_short = split.needs.all(each => each.sum_sizes.all(size => size < long_sum))
  shared = if are_short { split.outermost_table() - @builder.depth() } else { 0 }
  @builder.open_loops(order[..shared])
  var start = 0
  for end in split.ends {
    total = running_total(target, update, terms[start..end], start == 0)
    @emit_pass(target, :set, total, order[shared..])
    start = end
  }

  @builder.close_loops(shared)
}

// Gives each term whose sums don't fit a pass of its own, since no one order of loops suits them
// all.
fn Planner.store_terms_in_own_orders(edit self, target: Access, update: Update, terms: [Signed]) {
  loops = @builder.unopened(target)
  var start = 0
  while start < terms.size {
    (first, rest) = (terms[start], terms[start..])
    count = max(1, rest.find_where(term => @needs_own_order(loops, term.node)) else rest.size)
    if @room.must_add_into(@builder.path, loops, first.node) {
      if start == 0 and update == :set { @store(target, :set, zero()) }
      adding: Update = if first.is_negated == (update == :subtract) { :add } else { :subtract }
      @store(target, adding, first.node)
    } else {
      @store_in_one_pass(target, :set, running_total(target, update, rest[..count], start == 0))
    }

    start += count
  }
}

// Whether a term has a sum that doesn't fit in a table, but that some order of loops doesn't
// repeat.
fn Planner.needs_own_order(self, loops: [Size], node: Node) -> Bool {
  open = @builder.path
  @room.must_add_into(open, loops, node)
    or (@room.has_oversized(node) and @room.without_repeats(open, loops, node) is not none)
}

// What the target holds once these terms have been added to it.
fn running_total(target: Access, update: Update, terms: [Signed], is_first: Bool) -> Node {
  var all =
    terms.map(term => Signed { ..term, is_negated: term.is_negated != (update == :subtract) })
  if update != :set or not is_first {
    all.insert(0, Signed { is_negated: false, node: Node(:element(target)) })
  }

  Node(:terms(all))
}

// Decides how many passes it takes to add these terms inside the loops of `path`. The first `least`
// of those go around all of the passes.
fn Planner.passes(self, path: [Size], terms: [Signed], least: Size) -> Passes {
  if @is_trial or path.size <= least { return :one }
  if terms.count(term => @may_have_table(path, term.node)) < 2 { return :one }
  needs = terms.map(term => @needs(path, term.node, least))
  ends = pass_ends(needs)
  if ends.size == 1 { :one } else { :several(Split { needs, ends }) }
}

// A quick test, which saves most formulas from any trials.
fn Planner.may_have_table(self, path: [Size], term: Node) -> Bool {
  match term.kind {
    :number(_) => false
    :element(access) => @mends_jumps and copy_depth(@room, path, access.steps) is not none
    :product(_) | :terms(_) | :sum(_, _) => true
  }
}

// Finds what a term needs inside these loops, by planning it there and throwing that away. Tables
// outside the first `least` loops are left out, since passes inside those wouldn't free them.
fn Planner.needs(self, path: [Size], term: Node, least: Size) -> Needs {
  var trial = Planner { ..self, builder: @builder.scratch(), tables: [], is_trial: true }
  trial.builder.open_loops(path)
  _ = trial.value(term)

  depth = trial.builder.depth_of(term.indices)
  tables = trial.tables.filter(table => least <= table.depth < depth)
  sum_sizes = innermost_sum_sizes(@room, path, term)
  small = @room.count(path[least..]) / cheap_terms_in_a_pass
  are_small = tables.all(table => table.depth == least and table.size <= small)
  Needs { tables, sum_sizes, is_cheap: sum_sizes.is_empty() or are_small }
}

// Where each pass ends. Two sums always share one, which takes no more room than a running total
// and one sum do.
fn pass_ends(needs: [Needs]) -> List<Size> {
  with_tables = needs.filter(each => not each.tables.is_empty())
  if with_tables.sum(each => max(each.sum_sizes.size, 1)) <= 2 { return [needs.size] }
  var ends = List<Size>(), load = 0
  for at, each in needs {
    if each.tables.is_empty() { continue }
    weight = if each.is_cheap { 1 } else { cheap_terms_in_a_pass }
    if load + weight > cheap_terms_in_a_pass {
      ends.push(at)
      load = 0
    }

    load += weight
  }

  ends + [needs.size]
}

// How many loops go around the outermost of the terms' tables.
fn Split.outermost_table(self) -> Size {
  @needs.flat_map(each => each.tables).map(table => table.depth).min()
    else panic("only tables take several passes")
}

// Whether the passes are worth a table of this size for their running total. Cheap terms would be
// slower, so for them it's no use if the total takes more room than their own tables do together.
fn Split.is_worth_a_total(self, size: Int) -> Bool {
  held = @needs.sum(each => each.tables.sum(table => i128(table.size)))
  size <= held or not @needs.all(each => each.is_cheap)
}
