// Why it's enough to try a subscript at two corners of its indices' ranges.

part of edges

spec fn Gathered.value(self, values: Values) -> Int {
  @constant + @multiples.entry_list().sum(entry => entry.value * (values.get(entry.key) else 0))
}

spec fn is_gathered(subscript: WrittenSubscript, gathered: Gathered) -> Bool {
  every values: Values { gathered.value(values) == value_of(subscript, values) }
    and every index, _ in gathered.multiples { has_index(subscript, index) }
}

spec fn end_at(index: Text, times: i128, corner: Corner, ranges: Ranges) -> Int {
  claim Int.min_value() <= result <= Int.max_value()

  range = ranges.get(index) else return 0
  end_of(range, times, corner)
}

spec fn Gathered.exactly_at(self, corner: Corner, ranges: Ranges) -> Int {
  @constant + at_ends(@multiples.entry_list(), corner, ranges)
}

spec fn at_ends(entries: [MapEntry<Text, i128>], corner: Corner, ranges: Ranges) -> Int {
  entries.sum(entry => entry.value * end_at(entry.key, entry.value, corner, ranges))
}

spec fn is_below(subscript: WrittenSubscript, size: Int, ranges: Ranges) -> Bool {
  every values: Values {
    if are_allowed(values, subscript, ranges) { 0 <= value_of(subscript, values) < size }
  }
}

spec fn is_corner(values: Values, ranges: Ranges) -> Bool {
  every index, range in ranges {
    values.get(index) == range.first or values.get(index) == range.last
  }
}

spec fn is_at_a_corner(subscript: WrittenSubscript, value: Int, ranges: Ranges) -> Bool {
  any values: Values {
    is_corner(values, ranges) and value_of(subscript, values) == value
  }
}

spec fn corner_values(
  indices: [Text],
  gathered: Gathered,
  corner: Corner,
  ranges: Ranges,
) -> Values {
  claim every index: Text {
    result.get(index)
      == if indices.has(index) {
        some(end_at(index, gathered.multiples.get(index) else 0, corner, ranges))
      } else {
        none
      }
  }

  last = indices.last() else return SpecMap()
  corner_values(indices[..indices.size - 1], gathered, corner, ranges)
    .with_entry(last, end_at(last, gathered.multiples.get(last) else 0, corner, ranges))
}

proof fn corner_is_reached(
  subscript: WrittenSubscript,
  gathered: Gathered,
  corner: Corner,
  ranges: Ranges,
) {
  require is_gathered(subscript, gathered)
  claim is_at_a_corner(subscript, gathered.exactly_at(corner, ranges), ranges)

  spec values = corner_values(ranges.keys(), gathered, corner, ranges)
  sum_same(
    gathered.multiples.entry_list(),
    entry => entry.value * (values.get(entry.key) else 0),
    entry => entry.value * end_at(entry.key, entry.value, corner, ranges),
  )

  prove is_corner(values, ranges)
}

proof fn corners_are_extreme(subscript: WrittenSubscript, gathered: Gathered, ranges: Ranges) {
  require is_gathered(subscript, gathered)
  claim every values: Values {
    if are_allowed(values, subscript, ranges) {
      gathered.exactly_at(:lowest, ranges)
        <= value_of(subscript, values)
        <= gathered.exactly_at(:highest, ranges)
    }
  } by {
    spec entries = gathered.multiples.entry_list()

    // Each multiple is least at the lowest corner, and greatest at the highest.
    sum_le(
      entries,
      entry => entry.value * end_at(entry.key, entry.value, :lowest, ranges),
      entry => entry.value * (values.get(entry.key) else 0),
    )

    sum_le(
      entries,
      entry => entry.value * (values.get(entry.key) else 0),
      entry => entry.value * end_at(entry.key, entry.value, :highest, ranges),
    )
  }
}
