// Finds the gaps that go with a circle: those of its own members, and those whose animals may have
// been in the herd or met the circle before.
part of search

fn Search.gaps_of_members(self, links: Links, edit left: Room) -> List<Gap>
    fails Canceled | OutOfRoom {
  claim if succeeds {
    every gap: Gap {
      result.has(gap) == is_members_gap(@records, @query, links, gap)
    }
  }

  var gaps = List<Gap>()
  for animal, link in links {
    invariant every gap: Gap {
      gaps.has(gap) == (is_members_gap(@records, @query, links, gap) and not _rest.has(gap.animal))
    }

    let_others_run()
    period = @query.direction.rest(@query.window, link.time) else continue
    own = @records.history(animal).gaps
    spec earlier = gaps
    for at, gap in own {
      invariant every other: Gap {
        gaps.has(other)
          == (earlier.has(other)
            or (own[..at].has(other) and is_members_gap(@records, @query, links, other)))
      }

      add_gap_if_during(edit gaps, edit left, gap, gap.span(), period)
    }
  }

  gaps
}

fn Search.gaps_of_herd(self, premises: PremisesId, edit left: Room) -> List<Gap> fails OutOfRoom {
  proved require @query.subject == :herd(premises)
  claim if succeeds {
    every gap: Gap { result.has(gap) == is_herds_gap(@records, @query, gap) }
  }

  is_transit = @records.transit.has(premises)
  var gaps = List<Gap>()
  for gap in @records.gaps_at(premises) {
    add_gap_if_during(edit gaps, edit left, gap, gap.span_at(premises, is_transit), @query.window)
  }

  gaps
}

// Adds the gap if the part of it that counts has a minute in the period.
fn add_gap_if_during(edit gaps: List<Gap>, edit left: Room, gap: Gap, counted: Span, period: Span) {
  claim if succeeds {
    every other: Gap {
      gaps.has(other)
        == ((old gaps).has(other)
          or (other == gap and any minute: Minute { counted.has(minute) and period.has(minute) }))
    }
  }

  shared = counted.overlap(period) else return
  prove counted.has(shared.first) and period.has(shared.first)
  left.take_one()
  gaps.push(gap)
}

// Adds the gaps whose animals may have been on the premises while one of `previous` was.
fn Search.add_nearby_gaps(
  self,
  edit gaps: List<Gap>,
  edit left: Room,
  previous: ProofOnly<Links>,
  premises: PremisesId,
  presence: Presence,
) {
  proved require every visit in presence.visits { @is_real_visit(previous, premises, visit) }
  claim every gap in gaps {
    (old gaps).has(gap) or is_nearby_gap(@records, @query, @cuts, previous, gap)
  }

  claim every gap in old gaps { gaps.has(gap) }
  claim every gap: Gap, minute: Minute {
    if succeeds
        and @records.has_gap(gap)
        and gap.may_be_at(@records.transit, premises, minute)
        and has_minute(presence.visits, minute) {
      gaps.has(gap)
    }
  }

  is_transit = @records.transit.has(premises)
  beside = @records.gaps_at(premises)
  for at, gap in beside {
    invariant every i in 0..at {
      every minute: Minute {
        if beside[i].may_be_at(@records.transit, premises, minute)
            and has_minute(presence.visits, minute) {
          gaps.has(beside[i])
        }
      }
    }

    meeting = presence.first_meeting(gap.span_at(premises, is_transit)) else continue
    prove stands_beside(@records, @cuts, meeting.visit.stay, gap, meeting.time)
    left.take_one()
    gaps.push(gap)
  }
}

// Each of a circle's gaps bears on any trace that's as wide.
pub proof fn a_found_gap_bears_on_the_trace(search: Search, widest: Int, at: Int, gap: Gap) {
  require 0 <= at < search.circles.size and at <= widest and search.circles[at].gaps.has(gap)
  claim bears_on(search.records, search.query, search.cuts, widest, gap)
    and search.records.has_gap(gap)

  says_why_a_circle_has_a_gap(search, at, gap)
  prove every minute: Minute {
    if reach(search.query.direction, search.circles[at].links, gap.animal, minute) {
      can_reach(search.records, search.query, search.cuts, widest + 1, gap.animal, minute)
    }
  } by {
    finds_only_what_can_be_reached(search, widest + 1, gap.animal, minute)
  }

  if at == 0 { return }
  prove every animal: AnimalId, minute: Minute {
    if reach(search.query.direction, search.circles[at - 1].links, animal, minute) {
      can_reach(search.records, search.query, search.cuts, widest, animal, minute)
    }
  }
}

// A search that's complete out to `widest` has every gap that bears on it.
pub proof fn finds_every_gap(search: Search, widest: Size, gap: Gap) {
  require search.circles.size > widest or search.is_exhausted()
  require bears_on(search.records, search.query, search.cuts, widest, gap)
  claim search.records.has_gap(gap) and any circle in search.circles { circle.gaps.has(gap) }

  spec is_found = any circle in search.circles { circle.gaps.has(gap) }
  prove every minute: Minute {
    if gap.has(minute)
        and search.query.window.has(minute)
        and can_reach(search.records, search.query, search.cuts, widest + 1, gap.animal, minute) {
      is_found
    }
  } by {
    finds_a_members_gap(search, widest, gap, minute)
  }

  prove every stay: Stay, minute: Minute {
    if search.query.window.has(minute)
        and stands_beside(search.records, search.cuts, stay, gap, minute)
        and can_reach(search.records, search.query, search.cuts, widest, stay.animal, minute) {
      is_found
    }
  } by {
    finds_a_nearby_gap(search, widest, gap, stay, minute)
  }
}
