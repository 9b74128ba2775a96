// Why a history that's rebuilt from moves in order is true to the moves as they were recorded.
part of history

pub spec fn are_in_order(moves: [Move]) -> Bool {
  every j in 0..moves.size {
    every i in 0..j { moves[i].time < moves[j].time }
  }
}

spec fn have_same_moves(a: [Move], b: [Move]) -> Bool {
  (every move in a { b.has(move) }) and every move in b { a.has(move) }
}

proof fn stays_are_true(
  stays: [Stay],
  recorded: [Move],
  moves: [Move],
  end: Minute,
  transit: Set<PremisesId>,
  premises: PremisesId,
  minute: Minute,
) {
  require are_in_order(moves) and have_same_moves(recorded, moves)
  require every move in moves { move.time <= end }
  require are_shown(stays, moves, end, transit)
    and has_every_shown_minute(stays, moves, moves.size, end, transit)
  claim has_stay_at(stays, premises, minute) == is_placed(recorded, end, transit, premises, minute)

  prove every i in 0..moves.size {
    shows(moves, i, end, transit, premises, minute)
      == vouches(recorded, moves[i], end, transit, premises, minute)
  }
}

proof fn breaks_are_unexplained(
  recorded: [Move],
  moves: [Move],
  transit: Set<PremisesId>,
  earlier: Move?,
  later: Move?,
) {
  require are_in_order(moves) and have_same_moves(recorded, moves)
  claim is_break(recorded, transit, earlier, later) == any i in 0..=moves.size {
    is_unexplained(moves, transit, i) and earlier == moves.get(i - 1) and later == moves.get(i)
  }
}
