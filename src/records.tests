const header = "animal,time,from,to\n"
const birth = "cow,1970-01-01T00:10,,farm\n"
const sale = "cow,1970-01-01T00:20,farm,market\n"

test "the order of the lines doesn't matter, and a move that's listed twice counts once" {
  records = load(header + each(birth + sale, sale + birth, sale + birth + sale))
  rebuilt = records.history(AnimalId(0))
  stays = rebuilt.stays.map(
    stay => (records.premises_name(stay.premises), stay.span.first, stay.span.last)
  )
  expect stays == [("farm", 10, 19), ("market", 20, 20)] and rebuilt.gaps.is_empty()
}

test "moves that would put an animal in two places at once are refused" {
  clash = each("00:20,farm,show", "00:20,market,show", "00:21,show,farm")
  expect load("{header}{birth}{sale}cow,1970-01-01T{clash}\n") fails :two_places("cow", _)
}

test "an animal is last seen where its latest move leaves it, whatever came before" {
  (later, place, status, since) = each(
    ("", "market", Status.unknown, 20),
    ("cow,1970-01-01T00:30,market,farm\n", "farm", Status.present, 30),
    ("cow,1970-01-01T00:30,market,\n", "market", Status.dead, 30),
    ("cow,1970-01-01T00:30,show,\n", "show", Status.dead, 30),
    ("cow,1970-01-01T00:40,,show\ncow,1970-01-01T00:30,market,\n", "show", Status.present, 40),
  )
  records = load(header + later + birth + sale, Set.of<Text>(["market"]))
  premises = records.find_premises(place) else panic("it's in a move")
  seen = records.last_seen(AnimalId(0)) else panic("it has been born")
  expect (seen.premises, seen.status, seen.since) == (premises, status, since)
}
