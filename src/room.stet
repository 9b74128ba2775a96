// The room that a connection's traces share.

pub const max_memory = 4 << 30  // A connection that takes more than this is reset.

// The rest is for the lines that are being sent.
pub const per_connection = max_memory / 8 * 7
