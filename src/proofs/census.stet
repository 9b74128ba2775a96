// The terms that the census's own claims use.
part of census

spec fn are_by_premises(all: [Member]) -> Bool {
  every j in 0..all.size {
    every i in 0..j { u32(all[i].premises) <= u32(all[j].premises) }
  }
}

spec fn are_ascending(rows: [Place]) -> Bool {
  every j in 0..rows.size {
    every i in 0..j { u32(rows[i].premises) < u32(rows[j].premises) }
  }
}

// Whether it's the stay in which its animal was last seen, as of that minute.
spec fn is_counted_in(records: Records, minute: Minute, stay: Stay) -> Bool {
  last_seen(records, stay.animal, minute) is some(seen) and stay.span.has(seen.seen_at)
}
