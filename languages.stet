// The languages that come with the package. All of them compute with 64-bit floats.

import ./c_library { library_names }
import ./language { Allocation, Language }

pub fn c() -> Language {
  Language {
    // Any other header would bring in names that differ from one system to the next.
    routine: """
      #include <stddef.h>

      void $name($parameters) \{
        $body
      }
      """,
    input_parameter: "const double *$name",
    output_parameter: "double *$name",
    for_loop: "for (ptrdiff_t $index = 0; $index < $size; $index++) \{\n  $body\n}",
    declare_offset: "const ptrdiff_t $name = $value;",
    declare_constant: "const double $name = $value;",
    declare_accumulator: "double $name = $value;",
    declare_temporary: "double $name[$size];",
    allocation: Allocation {
      stack_elements: 2048,  // That's 16 KB, which even a small thread's stack can spare.
      prepare: "void *calloc(size_t, size_t), free(void *), abort(void);",
      allocate: "double *$name = calloc($size, sizeof(double));\nif (!$name) abort();",
      release: "free($name);",
    },
    assign: "$target = $value;",
    add_assign: "$target += $value;",
    subtract_assign: "$target -= $value;",
    whole_number: "$digits.0",
    max_value_depth: 63,  // Every compiler has to accept this many levels of parentheses.
    reserved_words: words("""
      alignas alignof asm auto bool break case char const constexpr continue default do double else
      enum extern false float for goto if inline int long nullptr register restrict return short
      signed sizeof static static_assert struct switch thread_local true typedef typeof
      typeof_unqual union unsigned void volatile while
      abort calloc free main
      NULL max_align_t nullptr_t offsetof ptrdiff_t rsize_t size_t unreachable wchar_t
      WIN32 WIN64 WINNT i386 linux mips sparc sun unix
      """),
    reserved_routine_names: library_names,
  }
}

pub fn python() -> Language {
  Language {
    routine: "def $name($parameters):\n    $body",
    empty_body: "pass",
    for_loop: "for $index in range($size):\n    $body",
    max_loop_depth: 20,  // CPython can't compile more.
    declare_offset: "$name = $value",
    declare_constant: "$name = $value",
    declare_accumulator: "$name = $value",
    declare_temporary: "$name = [0.0] * $size",
    assign: "$target = $value",
    add_assign: "$target += $value",
    subtract_assign: "$target -= $value",
    whole_number: "$digits.0",
    max_value_depth: 100,  // CPython takes 200 levels of parentheses, and some 3,000 operators.
    reserved_words: words("""
      False None True and as assert async await break class continue def del elif else except
      finally for from global if import in is lambda nonlocal not or pass raise return try while
      with yield
      range
      """),
  }
}

pub fn javascript() -> Language {
  Language {
    routine: "function $name($parameters) \{\n  $body\n}",
    max_parameters: 65_534,      // V8 can't compile more.
    max_variables: 120_000,      // Node's default stack holds about 125,000, so a call would throw.
    max_integer: (1 << 53) - 1,  // A larger one may be rounded.
    for_loop: "for (let $index = 0; $index < $size; $index++) \{\n  $body\n}",
    declare_offset: "const $name = $value;",
    declare_constant: "const $name = $value;",
    declare_accumulator: "let $name = $value;",
    declare_temporary: "const $name = new Float64Array($size);",
    assign: "$target = $value;",
    add_assign: "$target += $value;",
    subtract_assign: "$target -= $value;",
    max_value_depth: 100,  // An engine's compiler recurses, and can run out of stack.
    reserved_words: words("""
      arguments await break case catch class const continue debugger default delete do else enum
      eval export extends false finally for function if implements import in instanceof interface
      let new null package private protected public return static super switch this throw true try
      typeof var void while with yield
      Float64Array
      """),
    reserved_routine_names: words("Infinity NaN undefined"),  // A script can't redeclare these.
  }
}

fn words(text: Str) -> List<Text> { text.words().map(word => copy word) }
