// The reasons for which a routine is refused.

import scan

// Careful: other hosts may know a case by its position, as C's tags do. So keep the cases in this
// order, and add a new one at the end.
pub type Problem =
  | syntax(scan.ParseError)
  | bad_name(Text)
  | duplicate_array(Text)
  | negative_dimension(Text)
  | wrong_stride_count(Text)
  | starts_before_storage(Text)
  | array_too_large(Text)
  | unknown_array(Text)
  | wrong_index_count(Text)
  | conflicting_sizes(IndexUse, IndexUse)
  | output_overlaps_itself(Text)
  | bad_template(Text, Text)  // The template's field, and what's wrong with it.
  | reserved_name(Text)
  | loops_too_deep(Int)
  | too_much_work
  | too_many_parameters(Int)
  | sums_too_deep(Int)
  | too_many_variables(Int)
  | index_has_no_size(Text)
  | leaves_dimension(Overrun)
  | subscript_too_large(Text, Int)  // The array, and which of its subscripts, counting from 1.
  | duplicate_range(Text)
  | unused_range(Text)
  | integer_too_large(Int)

// An index, and the size of a dimension that the formula uses it for.
pub data IndexUse { index: Text, array: Text, size: Int }

// A value that a subscript reaches outside its dimension. An array's first subscript has
// position 1.
pub data Overrun { array: Text, position: Int, value: Int, size: Int }

Problem is Shown {
  fn text(self) -> Text {
    match self {
      :syntax(error) => "the formula can't be read at {error.line}:{error.column}: {error.message}"
      :bad_name(name) => "\"{name}\" isn't a letter followed by letters, digits and underscores"
      :duplicate_array(name) => "{name} is declared twice"
      :negative_dimension(name) => "{name} has a negative dimension"
      :wrong_stride_count(name) => "{name} needs one stride for each dimension"
      :starts_before_storage(name) => "{name} has elements before the start of its storage"
      :array_too_large(name) => "the offsets of {name} don't fit in 64 bits"
      :output_overlaps_itself(name) =>
        "the strides of the output {name} don't keep its elements apart"
      :bad_template(field, reason) => "the template {field} {reason}"
      :reserved_name(name) => "the routine can't be called {name}, which the language reserves"
      :loops_too_deep(limit) => "the routine nests more loops than the max_loop_depth of {limit}"
      :too_many_parameters(limit) =>
        "the routine takes more buffers than the max_parameters of {limit}"
      :too_many_variables(limit) =>
        "the routine has more variables than the max_variables of {limit}"
      :integer_too_large(limit) =>
        "an offset or the size of a loop passes the max_integer of {limit}"
      :sums_too_deep(limit) =>
        "sums nest more than {limit} deep, and their results don't fit in max_temporary"
      :too_much_work => "the routine does too much work to count in 64 bits"
      :unknown_array(name) => "{name} isn't declared"
      :wrong_index_count(name) => "{name} needs one index for each dimension"
      :conflicting_sizes(a, b) =>
        "index {a.index} has size {a.size} in {a.array}, but {b.size} in {b.array}"
      :index_has_no_size(index) => "index {index} needs a range, since it's never written alone"
      :duplicate_range(index) => "index {index} has two ranges"
      :unused_range(index) => "index {index} has a range, but isn't used"
      :leaves_dimension(Overrun { array, position, value, size }) =>
        "subscript {position} of {array} reaches {value}, outside its dimension of size {size}"
      :subscript_too_large(array, position) =>
        "subscript {position} of {array} reaches a number that doesn't fit in 64 bits"
    }
  }
}
