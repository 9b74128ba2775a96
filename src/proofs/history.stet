// Why a history that's rebuilt from moves in order is true to the moves as they were listed.
part of history

spec fn are_in_order(moves: [Move]) -> Bool {
  every j in 0..moves.size {
    every i in 0..j { moves[i].time < moves[j].time }
  }
}

spec fn have_same_moves(a: [Move], b: [Move]) -> Bool {
  (every move in a { b.has(move) }) and every move in b { a.has(move) }
}

proof fn finds_previous(listed: [Move], moves: [Move], i: Int, earlier: Move?) {
  require are_in_order(moves) and have_same_moves(listed, moves) and 0 <= i < moves.size
  claim is_previous(listed, earlier, moves[i]) == (earlier == moves.get(i - 1))

  if i > 0 {
    prove listed.has(moves[i - 1]) and moves[i - 1].time < moves[i].time
  }
}

proof fn shows_what_is_vouched_for(
  listed: [Move],
  moves: [Move],
  i: Int,
  end: Minute,
  premises: PremisesId,
  minute: Minute,
) {
  require are_in_order(moves) and have_same_moves(listed, moves) and 0 <= i < moves.size
  require every move in moves { move.time <= end }
  claim shows(moves, i, end, premises, minute) == vouches(listed, moves[i], end, premises, minute)

  prove every j in 0..moves.size { is_previous(listed, moves[i], moves[j]) == (j == i + 1) } by {
    finds_previous(listed, moves, j, moves[i])
  }

  if i + 1 < moves.size {
    prove listed.has(moves[i + 1]) and is_previous(listed, moves[i], moves[i + 1])
  }
}

proof fn stays_are_true(
  stays: [Stay],
  listed: [Move],
  moves: [Move],
  end: Minute,
  premises: PremisesId,
  minute: Minute,
) {
  require are_in_order(moves) and have_same_moves(listed, moves)
  require every move in moves { move.time <= end }
  require are_shown(stays, moves, end) and cover_what_is_shown(stays, moves, moves.size, end)
  claim cover(stays, premises, minute) == is_placed(listed, end, premises, minute)

  prove every i in 0..moves.size {
    shows(moves, i, end, premises, minute) == vouches(listed, moves[i], end, premises, minute)
  } by {
    shows_what_is_vouched_for(listed, moves, i, end, premises, minute)
  }

  prove if cover(stays, premises, minute) {
    any i in 0..moves.size { shows(moves, i, end, premises, minute) }
  }

  prove if is_placed(listed, end, premises, minute) {
    any i in 0..moves.size { vouches(listed, moves[i], end, premises, minute) }
  }
}

proof fn gaps_are_true(gaps: [Gap], animal: AnimalId, listed: [Move], moves: [Move], gap: Gap) {
  require are_in_order(moves) and have_same_moves(listed, moves)
  require are_breaks(gaps, animal, moves)
  require every i in 0..moves.size {
    if is_unexplained(moves, i) {
      gaps.has(Gap { animal, earlier: moves.get(i - 1), later: moves[i] })
    }
  }

  claim gaps.has(gap) == (gap.animal == animal and is_break(listed, gap.earlier, gap.later))

  prove every i in 0..moves.size {
    is_previous(listed, gap.earlier, moves[i]) == (gap.earlier == moves.get(i - 1))
  } by {
    finds_previous(listed, moves, i, gap.earlier)
  }
}
