const header = "animal,time,from,to\n"
pub const birth = "cow,1970-01-01T00:10,,farm\n"
pub const sale = "cow,1970-01-01T00:20,farm,market\n"

test "the order of the lines doesn't matter, and a move that's recorded twice counts once" {
  records = load(header + each(birth + sale, sale + birth, sale + birth + sale))
  rebuilt = records.history(AnimalId(0))
  stays = rebuilt.stays.map(
    stay => (records.premises_name(stay.premises), stay.span.first, stay.span.last)
  )
  expect stays == [("farm", 10, 19), ("market", 20, 20)] and rebuilt.gaps.is_empty()
}

test "moves that would put an animal in two places at once are refused" {
  clash = each("00:20,farm,show", "00:20,market,show", "00:21,show,farm")
  expect load("{header}{birth}{sale}cow,1970-01-01T{clash}\n") fails :two_places("cow", _)
}

pub fn load_with_market(rows: Str) -> Records { load(header + rows, Set.of<Text>(["market"])) }

test "a gap that begins and ends at one market is found there once, so it takes room once" {
  records = load_with_market("{birth}{sale}cow,1970-02-01T00:00,market,farm\n")
  expect records.gaps_at(PremisesId(1)).size == 1
}
