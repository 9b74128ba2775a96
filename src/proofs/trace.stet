// The terms that the trace's own claims use, and their lemmas.
part of trace

spec fn is_past(stage: Stage, circle: Int, at: Int) -> Bool {
  match stage {
    :links(next_circle, next_at) => circle < next_circle or (circle == next_circle and at < next_at)
    :gaps(next_circle, _) => circle <= next_circle
    :drops(_) | :done => true
  }
}

spec fn is_past_gap(stage: Stage, circle: Int, at: Int) -> Bool {
  match stage {
    :links(next_circle, _) => circle < next_circle
    :gaps(next_circle, next_at) => circle < next_circle or (circle == next_circle and at < next_at)
    :drops(_) | :done => true
  }
}

spec fn has_only_real_gaps(records: Records, told: [Event]) -> Bool {
  every event in told {
    if event is :gap(gap) { records.has_gap(gap) }
  }
}

spec fn holds_uncut(told: [Event], cuts: Set<Cut>, animal: AnimalId) -> Bool {
  held(told, animal) is some(chain) and avoids(chain, cuts)
}

spec fn are_shortest_unless_cut(search: Search, widest: Int, told: [Event]) -> Bool {
  every animal: AnimalId {
    if held(told, animal) is some(chain) {
      chain.size <= widest + 1
        and is_shortest_unless_cut(search.records, search.query, search.cuts, chain)
    }
  }
}

spec fn are_reached_from(search: Search, ledger: Ledger, from: Int) -> Bool {
  from <= ledger.routes.size and every at, entry in ledger.routes.entry_list() {
    at < from or any circle in search.circles { circle.links.has(entry.key) }
  }
}

proof fn cuts_open_no_shorter_chain_to_anyone(
  before: Search,
  after: Search,
  widest: Int,
  told: [Event],
) {
  require are_shortest_unless_cut(before, widest, told)
  require identical(before.records, after.records) and before.query == after.query
  require every cut in before.cuts { after.cuts.has(cut) }
  claim are_shortest_unless_cut(after, widest, told)

  prove every animal: AnimalId {
    if held(told, animal) is some(chain) {
      is_shortest_unless_cut(after.records, after.query, after.cuts, chain)
    }
  } by {
    if held(told, animal) is some(chain) {
      cuts_open_no_shorter_chain(before.records, before.query, before.cuts, after.cuts, chain)
    }
  }
}

// A held chain is a shortest one, so all that it goes through is in circles before its animal's. If
// no new cut affects those, it's still uncut.
proof fn stays_uncut(
  search: Search,
  widest: CircleNumber,
  told: [Event],
  cuts: Set<Cut>,
  circle: Int,
  animal: AnimalId,
) {
  require are_shortest_unless_cut(search, widest, told) and holds_uncut(told, search.cuts, animal)
  require 0 <= circle < search.circles.size and search.circles[circle].links.has(animal)
  require every cut in cuts {
    search.cuts.has(cut) or every at in 0..circle {
      not affects(search.records, search.query, cut, search.circles[at].links)
    }
  }

  claim holds_uncut(told, cuts, animal)

  chain = held(told, animal) else return
  prove chain.size <= circle + 1 by { members_match_chains(search, circle + 1, animal) }

  prove every i in 0..chain.size - 1 {
    not cuts.has(:stop(chain[i].animal))
      and not (chain[i + 1].evidence is :met(own, _) and cuts.has(:exclusion(own.premises)))
  } by {
    a_cut_link_affects_a_circle(search, chain, i + 1, :stop(chain[i].animal))
    if chain[i + 1].evidence is :met(own, _) {
      a_cut_link_affects_a_circle(search, chain, i + 1, :exclusion(own.premises))
    }
  }
}

// The chain from the first circle that an animal is in is a shortest one.
proof fn a_first_chain_is_shortest(search: Search, chain: [Link], animal: AnimalId) {
  require is_chain(search.records, search.query, search.cuts, chain)
  require chain.size <= search.circles.size and chain[chain.size - 1].animal == animal
  require every at in 0..chain.size - 1 { not search.circles[at].links.has(animal) }
  claim is_shortest_unless_cut(search.records, search.query, search.cuts, chain)
    and avoids(chain, search.cuts)

  members_match_chains(search, chain.size - 1, animal)
}
