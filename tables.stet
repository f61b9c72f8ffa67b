// Decides what's worked out ahead of time in a table, and inside which loops.

part of plan

type Placement =
  // The table is filled inside this many of the open loops, and has an axis for each index.
  | table(Size, List<Size>)

  // The node is worked out in its own loops alone, so one value at a time is enough.
  | no_table_needed

  // No table fits, so the node is worked out again in loops that it doesn't depend on.
  | no_room

// A place where a node might be worked out. `needed` has the open loops that it depends on. The
// first `depth` of those go around the work, and a table has to spread over the rest.
data Site { needed: [Size], depth: Size }

fn Site.outer(self) -> [Size] { @needed[..@depth] }
fn Site.spread(self) -> [Size] { @needed[@depth..] }
fn Site.needs_table(self) -> Bool { not @spread().is_empty() }

// Computes a node ahead of time for every pass of some inner loops, and returns the temporary that
// holds it. Returns none if that wouldn't help, or would take too much room.
fn Planner.tabulate(edit self, node: Node) -> Access? {
  match node.kind {
    :number(_) => none
    :element(access) => {
      if not @mends_jumps { return none }
      depth = try copy_depth(@room, @builder.path, access.steps)
      @fill_table(node, copy @builder.path.last_items(1), depth)
    }
    :product(_) | :terms(_) if not @has_levels_to_spare(node) => none
    else => match @placement(node) {
      :table(depth, spread) => @fill_table(node, spread, depth)
      :no_table_needed => none
      :no_room => {
        if node.kind is :sum(_, _) { @repeats_a_sum = true }
        none
      }
    }
  }
}

// Takes the best site that fits, unless the node's kind gives a reason for another.
fn Planner.placement(self, node: Node) -> Placement {
  needed = @builder.path.filter(index => node.indices.has(index))
  sites = @sites(node, needed).filter(site => not site.needs_table() or @room.fits(site.spread()))
  if sites.is_empty() { return :no_room }
  site = match node.kind {
    :terms(terms) => @site_for_terms(terms, sites)
    :sum(summed, body) => @with_strip(node, @site_for_sum(summed, body, sites))
    else => sites[0]
  }

  if site.needs_table() { :table(site.depth, site.spread()) } else { :no_table_needed }
}

// Lists the site that suits the node's own order of loops, and then, in case that doesn't fit, each
// from the smallest table to the largest. None leaves a row loop that it could stay in.
fn Planner.sites(self, node: Node, needed: [Size]) -> List<Site> {
  deepest = deepest_table(@builder.path, node.indices)
  best = deepest_table(@builder.path, @loops_outside(node, needed))
  shallowest = min(deepest, @row_depth())
  var sites: List<Site> = [Site { needed, depth: best }]
  for depth in reverse shallowest..=deepest { sites.push(Site { needed, depth }) }
  sites
}

// Of the loops that a node needs, returns those that are best kept outside its own. A row loop
// always is, since a table for the whole batch would cost the memory that going by rows saves.
fn Planner.loops_outside(self, node: Node, needed: [Size]) -> List<Size> {
  :sum(summed, body) = node.kind else return needed
  in_row = needed.filter(index => not @row_loops.has(index))
  order = loop_order(in_row + summed, temporary_steps(in_row, @room.indices), body, @room.indices)
  needed.filter(index => @row_loops.has(index)) + order[..first_of(summed, order)]
}

// How many of the open loops, from the outermost, are row loops.
fn Planner.row_depth(self) -> Size { deepest_table(@builder.path, @row_loops) }

// Terms that take several passes need a table for their running total. It goes outside their own
// tables, or as near to that as fits.
fn Planner.site_for_terms(self, terms: [Signed], sites: [Site]) -> Site {
  shallowest = sites.min_by(site => site.depth) else panic("there's a site")
  deepest = sites.max_by(site => site.depth) else panic("there's a site")
  :several(split) = @passes(@builder.path, terms, shallowest.depth) else return sites[0]
  total = Site { ..deepest, depth: min(split.outermost_table(), deepest.depth) }
  if split.is_worth_a_total(@room.count(total.spread())) { total } else { sites[0] }
}

// Prefers a site that lets the sums inside this one fit too.
fn Planner.site_for_sum(self, summed: [Size], body: Node, sites: [Site]) -> Site {
  sites.first_where(site => {
    @room.without_repeats(site.outer(), site.spread() + summed, body) is not none
  }) else sites[0]
}

// A sum that needs no table may still jump less in a strip, which is a table along its last loop.
fn Planner.with_strip(self, sum: Node, site: Site) -> Site {
  may_have_strip = @mends_jumps and not site.needs_table() and @row_depth() < site.depth
  if may_have_strip and prefers_strip(@room, site.needed, sum) {
    Site { ..site, depth: site.depth - 1 }
  } else {
    site
  }
}

// Computes all of a node's values before anything else, or before the rest of the row that they
// belong to, and returns a node that looks them up. Returns none if that would take too much room.
fn Planner.stage(edit self, node: Node) -> Node? {
  spread = least_spread(@builder.path, node.indices)
  if not @room.fits(spread) { return none }
  depth = deepest_table(@builder.path, node.indices)
  Node(:element(@fill_table(node, loop_order(spread, [], node, @room.indices), depth)))
}

// Computes a node for every value of these indices, inside just the first `depth` open loops.
fn Planner.fill_table(edit self, node: Node, spread: [Size], depth: Size) -> Access {
  inner_loops = @builder.pause(depth)
  temporary = @builder.temporary("partial", spread)
  @tables.push(Table { depth, size: temporary.view.end })
  @store(temporary, :set, node)
  @builder.resume(inner_loops)
  temporary
}
