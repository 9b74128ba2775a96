// The names of animals, premises and traces.

const max_size = 64

pub fn rule() -> LogLine {
  "a name is 1 to {max_size} letters, digits or any of -_./, and needs a letter or a digit"
}

// A name has to stand as one word in a reply, and can't be mistaken for its punctuation or for a
// mark that means a blank.
pub fn is_valid(name: Str) -> Bool {
  name.size <= max_size
    and name.bytes.any(byte => byte.is_letter() or byte.is_digit())
    and name.bytes.all(byte => byte.is_letter() or byte.is_digit() or byte is '-' | '_' | '.' | '/')
}

spec fn has_letter_or_digit(name: Str) -> Bool {
  any byte in name.bytes { byte is 'a'..='z' | 'A'..='Z' | '0'..='9' }
}

// Numbers names from 0, in the order in which they're first seen.
pub type Names { ids: Map<Text, u32> = Map(), ids_by_lower_case: Map<Text, u32> = Map() }
  claim every at, entry in @ids.entry_list() { entry.value == at }

  // Both maps have the same names, with the same numbers.
  claim every name, id in @ids { @ids_by_lower_case.get(name.lower_ascii()) == id }
  claim every lower, id in @ids_by_lower_case {
    id < @ids.size and @ids.entry_list()[id].key.lower_ascii() == lower
  }

  // A mark that stands for a blank, such as a dash, is never an animal or a premises.
  claim every name, _ in @ids { has_letter_or_digit(name) }

  // No two differ only in case, so a second spelling can't split an animal or a premises in two.
  claim every a, _ in @ids {
    every b, _ in @ids { a == b or a.lower_ascii() != b.lower_ascii() }
  }

pub fn Names.new() -> Names { Names {} }

pub fn Names.count(self) -> Size { @ids.size }

pub fn Names.find(self, name: Str) -> u32? { @ids.get(name) }

pub data TwoSpellings { first: Text, second: Text }

pub fn Names.find_or_add(edit self, name: Str) -> u32 fails TwoSpellings {
  proved require is_valid(name)
  claim if succeeds { @find(name) == result }
  claim fails
    == any known, _ in old @ids { known != name and known.lower_ascii() == name.lower_ascii() }
  claim @keeps(old self)

  if @find(name) is some(id) { return id }
  new_id = u32(@ids.size)
  id = @ids_by_lower_case.get_or_insert(name.lower_ascii(), new_id)
  if id != new_id { fail TwoSpellings { first: @ids.key_at(id), second: name } }
  @ids[name] = id
  id
}

// Whether each of the earlier names still has its number.
pub spec fn Names.keeps(self, earlier: Names) -> Bool {
  every name, id in earlier.ids { @ids.get(name) == id }
}

pub fn Names.name(self, id: u32) -> Str { @ids.key_at(id) }

// So no two animals, or two premises, are ever taken for one.
pub proof fn a_number_leads_back_to_its_name(names: Names, name: Text) {
  claim if names.find(name) is some(id) { id < names.count() and names.name(id) == name }
}

expect is_valid("UK123456-700001") and is_valid("12/345/6789") and is_valid("a".repeat(64))
expect not ["", "hill farm", "a|b", "?", "a\n", "é", "a".repeat(65)].any(name => is_valid(name))
expect ["-1", "a.", "_Z_", "0"].all(name => is_valid(name))
expect not ["-", "--", "_", ".", "/", "-_./"].any(name => is_valid(name))
