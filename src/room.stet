// The room that a connection's traces share. It's counted in bytes, and each thing counts for the
// most that it can take, which is when the maps and lists that hold it have just doubled.

pub const max_memory = 4 << 30  // A connection that takes more than this is reset.

// The rest is for a census, the lines that are being sent, and the rounding up of a chain's memory.
pub const per_connection = max_memory / 8 * 7

pub const per_found = 256  // an animal in a circle, or a stay or a gap that's found for one
pub const per_noted = 112  // an animal that the officer holds, a gap they were told of, or a cut
pub const per_hop = 8      // each hop along a chain that the officer holds

pub data OutOfRoom {}

// What's left while a circle is being found.
pub data Room { free: Int }

pub fn Room.take_one(edit self) fails OutOfRoom {
  if @free < per_found { fail OutOfRoom {} }
  @free -= per_found
}
