// Why no animal is kept at a transit premises.
part of records

proof fn leaves_or_breaks_off(
  recorded: [Move],
  end: Minute,
  transit: Set<PremisesId>,
  premises: PremisesId,
  minute: Minute,
) {
  require transit.has(premises) and is_placed(recorded, end, transit, premises, minute)
  claim (any move in recorded {
    is_next(recorded, minute, move) and move.from == premises and move.time <= minute + seven_days
  })
    or any move in recorded {
      move.to == premises
        and move.time == minute
        and is_break(recorded, transit, move, next_move(recorded, minute))
    }

  prove every move in recorded {
    if move.time < minute and vouches(recorded, move, end, transit, premises, minute) {
      next_move(recorded, move.time) is some(next)
        and is_next(recorded, minute, next)
        and next.from == premises
        and next.time <= minute + seven_days
    }
  }
}
