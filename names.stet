// Hands out the names in a routine, so that no two things share one.

import ./formula { is_name }
import ./language { Language }

type Names { ignores_case: Bool, taken: Set<Text>, last_suffixes: Map<Text, Size> }

// Gives each thing the name that it wants if that's free, and otherwise that name with a number
// after it. The earlier ones have first choice.
pub fn hand_out(wanted: [Text], language: Language) -> List<Text> {
  require wanted.all(name => is_name(name))
  claim result.size == wanted.size

  // No name can bring other code into the routine, or be mistaken for a keyword or another name.
  claim every at, name in result { is_usable(name, result[..at], language) }

  var names = Names { ignores_case: language.ignores_case, taken: Set(), last_suffixes: Map() }
  for at, word in language.reserved_words {
    invariant names.ignores_case == language.ignores_case
      and names.has_taken(language.reserved_words[..at])

    names.taken.add(names.key(word))
  }

  var given = List<Text>()
  for done, name in wanted {
    invariant given.size == done and names.ignores_case == language.ignores_case
    invariant names.has_taken(language.reserved_words) and names.has_taken(given)
    invariant every at, earlier in given { is_usable(earlier, given[..at], language) }

    given.push(names.fresh(name))
  }

  given
}

fn Names.fresh(edit self, wanted: Str) -> Text {
  claim if is_name(wanted) { is_name(result) }
  claim @ignores_case == old @ignores_case
  claim not (old @taken).has(@key(result)) and @taken.has(@key(result))
  claim every key in old @taken { @taken.has(key) }

  var name: Text = wanted
  while @taken.has(@key(name)) {
    suffix = (@last_suffixes.get(wanted) else 1) + 1
    @last_suffixes[wanted] = suffix
    name = "{wanted}_{suffix}"
  }

  @taken.add(@key(name))
  name
}

fn Names.key(self, name: Str) -> Text {
  if @ignores_case { name.lower_ascii() } else { name }
}

spec fn Names.has_taken(self, names: [Text]) -> Bool {
  every name in names { @taken.has(@key(name)) }
}

spec fn is_usable(name: Text, others: [Text], language: Language) -> Bool {
  is_name(name)
    and every word in language.reserved_words { not clash(name, word, language) }
    and every other in others { not clash(name, other, language) }
}

spec fn clash(a: Text, b: Text, language: Language) -> Bool {
  a == b or (language.ignores_case and a.lower_ascii() == b.lower_ascii())
}
