// Hands out the names in a routine, so that no two things share one.

import ./language { Language }

pub type Names { ignores_case: Bool, taken: Set<Text>, last_suffixes: Map<Text, Int> }

pub fn Names.new(language: Language) -> Names {
  var names = Names { ignores_case: language.ignores_case, taken: Set(), last_suffixes: Map() }
  for word in language.reserved_words { names.taken.add(names.key(word)) }
  names
}

// Returns the wanted name if it's free, and otherwise that name with a number after it.
pub fn Names.fresh(edit self, wanted: Str) -> Text {
  var name: Text = wanted
  while @taken.has(@key(name)) {
    suffix = (@last_suffixes.get(wanted) else 1) + 1
    @last_suffixes[wanted] = suffix
    name = "{wanted}_{suffix}"
  }

  @taken.add(@key(name))
  name
}

fn Names.key(self, name: Str) -> Text {
  if @ignores_case { name.lower_ascii() } else { name }
}
