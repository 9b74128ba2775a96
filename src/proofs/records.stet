// Why no animal is kept at a transit premises.
part of records

proof fn leaves_or_breaks_off(
  listed: [Move],
  end: Minute,
  transit: Set<PremisesId>,
  premises: PremisesId,
  minute: Minute,
) {
  require transit.has(premises) and is_placed(listed, end, transit, premises, minute)
  claim (any move in listed {
    is_next(listed, minute, move) and move.from == premises and move.time <= minute + seven_days
  })
    or any move in listed {
      move.to == premises
        and move.time == minute
        and is_break(listed, transit, move, next_move(listed, minute))
    }

  prove every move in listed {
    if move.time < minute and vouches(listed, move, end, transit, premises, minute) {
      next_move(listed, move.time) is some(next)
        and is_next(listed, minute, next)
        and next.from == premises
        and next.time <= minute + seven_days
    }
  }
}
