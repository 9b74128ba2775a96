// The files, questions and answers that several scenario tests share.

pub const sample: Str = embed "../../examples/moves.csv"
pub const market_list: [u8] = embed "../../examples/transit.txt"
pub const untidy_list = "town-market\n\ntown-market\ntwon-mart\n"

// The sample, and rose, who is born at glen-farm and then makes these moves.
pub fn sample_and_rose(moves: [Str]) -> Text {
  rows = moves.map(move => "rose,{move}\n").join("")
  "{sample}rose,2026-01-11T06:00,,glen-farm\n{rows}"
}

// Rose goes to market, and isn't heard of again.
pub const rose_left_at_market = sample_and_rose(["2026-02-02T09:00,glen-farm,town-market"])

// Moss meets clover at moor-farm, and has left before daisy comes.
pub const rose_and_moss = rose_left_at_market
  + "moss,2026-01-12T06:00,,moor-farm\nmoss,2026-03-10T08:00,moor-farm,glen-farm\n"

pub const bella_in_march = "forward animal bella 2026-03-01 2026-03-31"
pub const bella_in_march_and_april = "forward animal bella 2026-03-01 2026-04-30"
pub const hill_farm_in_march = "forward herd hill-farm 2026-03-01 2026-03-31"

pub const trace_rose = "trace t forward animal rose 2026-02-01 2026-03-31 2"
pub const trace_market = "trace v backward herd town-market 2026-02-01 2026-03-31 0"

pub const ivy_gap = "gap t ivy after brook-farm 2026-01-10T06:00 before moor-farm 2026-04-10T08:00"
pub const rose_gap = "rose after town-market 2026-02-02T09:00 before ? ?"
