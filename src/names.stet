// The names of animals, premises and traces.

pub const max_size = 64

// A name has to stand as one word in a reply, and can't be mistaken for its punctuation.
pub fn is_valid(name: Str) -> Bool {
  1 <= name.size <= max_size
    and name.bytes.all(byte => byte.is_letter() or byte.is_digit() or byte is '-' | '_' | '.' | '/')
}

// Numbers names from 0, in the order in which they're first seen.
pub type Names { ids: Map<Text, u32> = Map() }

pub fn Names.new() -> Names { Names {} }

pub fn Names.count(self) -> Size { @ids.size }

pub fn Names.find(self, name: Str) -> u32? { @ids.get(name) }

pub fn Names.find_or_add(edit self, name: Str) -> u32 { @ids.get_or_insert(name, u32(@ids.size)) }

pub fn Names.name(self, id: u32) -> Str { @ids.key_at(id) }

expect is_valid("UK123456-700001") and is_valid("12/345/6789") and is_valid("a".repeat(64))
expect not ["", "hill farm", "a|b", "?", "a\n", "é", "a".repeat(65)].any(name => is_valid(name))
