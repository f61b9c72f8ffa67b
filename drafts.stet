// Plans an assignment in a few styles, and chooses the best.

part of plan

// How sums are grouped, and whether loops that jump through memory are mended (jumps.stet).
data Style { grouping: Grouping = :cheapest, mends_jumps: Bool = false }

data Draft { style: Style, built: Built, estimate: Estimate, repeats_a_sum: Bool }

// Other styles are only tried if the plain one has the fault that they mend.
fn best_draft(assignment: Assignment, update: Update, memory: Memory, room: Room) -> Draft {
  var best = draft(assignment, update, memory, room, Style {})
  for grouping in [Grouping.around_first, :around_last, :around_summed] {
    if not best.repeats_a_sum { break }

    // This grouping may nest its sums too deeply, where the cheapest didn't.
    other = draft(assignment, update, memory, room, Style { grouping }) catch Problem(_) {
      continue
    }

    if other.estimate.multiplications < best.estimate.multiplications { best = other }
  }

  // Mending jumps takes temporaries and more loops, so it has to pay for the routine as a whole.
  if best.estimate.jumps > 0.0 {
    mended = draft(assignment, update, memory, room, Style { ..best.style, mends_jumps: true })
    if mended.estimate.is_faster_than(best.estimate) { best = mended }
  }

  best
}

fn draft(
  assignment: Assignment,
  update: Update,
  memory: Memory,
  room: Room,
  style: Style,
) -> Draft {
  var planner = Planner {
    builder: Builder(assignment.indices, memory.storages.size),
    room,
    mends_jumps: style.mends_jumps,
  }

  planner.write_output(assignment, update, style.grouping)
  Planner { builder, repeats_a_sum, .. } = take planner
  built = builder.finish()
  Draft { style, estimate: Estimate(built.body), built, repeats_a_sum }
}
