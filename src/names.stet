// The names of animals, premises and traces.

pub const max_size = 64

// A name has to stand as one word in a reply, and can't be mistaken for its punctuation.
pub fn is_valid(name: Str) -> Bool {
  1 <= name.size <= max_size
    and name.bytes.all(byte => byte.is_letter() or byte.is_digit() or byte is '-' | '_' | '.' | '/')
}

// Numbers names from 0, in the order in which they're first seen.
pub type Names { ids: Map<Text, u32> = Map() }
  claim every at, entry in @ids.entry_list() { entry.value == at }

  // No two differ only in case, so a second spelling can't split an animal or a premises in two.
  claim every a, _ in @ids {
    every b, _ in @ids { a == b or a.lower_ascii() != b.lower_ascii() }
  }

pub fn Names.new() -> Names { Names {} }

pub fn Names.count(self) -> Size { @ids.size }

pub fn Names.find(self, name: Str) -> u32? { @ids.get(name) }

pub fn Names.find_or_add(edit self, name: Str) -> u32 {
  claim @find(name) == result
  claim @keeps(old self)

  @ids.get_or_insert(name, u32(@ids.size))
}

// Whether each of the earlier names still has its number.
pub spec fn Names.keeps(self, earlier: Names) -> Bool {
  every name, id in earlier.ids { @ids.get(name) == id }
}

pub fn Names.name(self, id: u32) -> Str { @ids.key_at(id) }

// So no two animals, or two premises, are ever taken for one.
pub proof fn a_number_leads_back_to_its_name(names: Names, name: Text) {
  claim if names.find(name) is some(id) { id < names.count() and names.name(id) == name }
}

expect is_valid("UK123456-700001") and is_valid("12/345/6789") and is_valid("a".repeat(64))
expect not ["", "hill farm", "a|b", "?", "a\n", "é", "a".repeat(65)].any(name => is_valid(name))
