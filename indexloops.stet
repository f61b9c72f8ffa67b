// Turns a formula over indexed arrays into plain nested loops in a described language.
//
//     routine = generate("apply", "y[i] = A[i,j] * x[j]", [
//       Array { name: "y", dimensions: [2] },
//       Array { name: "A", dimensions: [2, 3], layout: :column_major },
//       Array { name: "x", dimensions: [3] },
//     ], c())
//
//     Console.print(routine.source)

pub module

import ./bounds { is_safe }
import ./code { empty_code, is_for }
import ./edges { keeps_its_edges }
import ./expression { resolve }
import ./formula { parse }
import ./indices { has_no_conflict }
import ./language
import ./languages
import ./memory
import ./plan { plan }
import ./problem
import ./render
import ./work

pub type Array = memory.Array
pub type Layout = memory.Layout
pub type Language = language.Language
pub type Operators = language.Operators
pub type Allocation = language.Allocation
pub type Routine = render.Routine
pub type Parameter = render.Parameter
pub type Problem = problem.Problem
pub type IndexUse = problem.IndexUse
pub type Overrun = problem.Overrun

// Writes a routine called `name`. It takes one flat buffer for each storage, in the order in which
// `arrays` first names them. Careful: buffers that overlap have to be declared as one storage.
//
// `max_temporary` limits the elements in each temporary that only saves time. By default it's
// 65,536, or the span of the formula's largest array if that's more. Work that doesn't fit is
// regrouped, or done a row or a column at a time. It's only repeated as a last resort.
export fn generate(
  name: Str,
  formula: Str,
  arrays: [Array],
  target: Language,
  max_temporary: Int? = none,
) -> Routine fails Problem {
  // A buffer of the size that's reported holds every element of every array that's declared in it.
  claim if succeeds {
    every array in arrays {
      any parameter in result.parameters {
        parameter.storage == (array.storage else array.name) and memory.fits(array, parameter.size)
      }
    }
  }

  // A formula that takes two different sizes for an index with no range gets no code. Nor does one
  // with a subscript that would leave its dimension.
  claim if succeeds {
    last parse(text) returned written
      and text == formula
      and last memory.lay_out(declared) returned found
      and declared == arrays
      and has_no_conflict(written, found.views)
      and keeps_its_edges(written, found.views)
  }

  // Only loops that stay inside the declared arrays, and change none but the output, are written
  // out.
  claim before render.render(written, _, _) {
    is_safe(written)
      and last memory.lay_out(declared) returned found
      and declared == arrays
      and is_for(written, found)
      and last parse(_) returned parsed_formula
      and found.views.get(parsed_formula.output.array) == written.output
  }

  // The counts are those of the loops that are written out.
  claim if succeeds {
    last render.render(written, _, _) returned _
      and result.multiplications == work.in_block(written.body, target).of_values
      and result.offset_multiplications == work.in_block(written.body, target).of_offsets
  }

  parsed = parse(formula)
  placed = memory.lay_out(arrays)
  prove every array in arrays {
    memory.fits(array, placed.storages[placed.views[array.name].storage].size)
  } by {
    memory.fits_its_storage(placed.storages, placed.views, array)
  }

  code = match resolve(parsed, placed.views) {
    some(assignment) =>
      plan(assignment, parsed.update, placed, max_temporary, target.max_value_depth)
    none => empty_code(placed, placed.views[parsed.output.array])
  }

  render.render(code, target, name)
}

export fn c() -> Language { languages.c() }
export fn python() -> Language { languages.python() }
export fn javascript() -> Language { languages.javascript() }
