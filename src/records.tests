const header = "animal,time,from,to\n"
const birth = "cow,1970-01-01T00:10,,farm\n"
const sale = "cow,1970-01-01T00:20,farm,market\n"

test "the order of the lines doesn't matter, and a move that's listed twice counts once" {
  records = load(header + each(birth + sale, sale + birth, sale + birth + sale))
  rebuilt = records.history(AnimalId(0))
  stays = rebuilt.stays.map(
    stay => (records.premises_name(stay.premises), stay.span.first, stay.span.last)
  )
  expect stays == [("farm", 10, 19), ("market", 20, 20)] and rebuilt.gaps.is_empty()
}

test "moves that would put an animal in two places at once are refused" {
  clash = each("00:20,farm,show", "00:20,market,show", "00:21,show,farm")
  expect load("{header}{birth}{sale}cow,1970-01-01T{clash}\n") fails :two_places("cow", _)
}

fn load_with_market(rows: Str) -> Records { load(header + rows, Set.of<Text>(["market"])) }

fn Records.cow_at(self, minute: Minute) -> (Str, Status, Minute?)? {
  seen = try @last_seen(AnimalId(0), minute)
  (@premises_name(seen.premises), seen.status, seen.since)
}

test "an animal is last seen where its latest move leaves it, whatever came before" {
  (later, place, status, since) = each(
    ("", "market", Status.unknown, 20),
    ("cow,1970-01-01T00:30,market,farm\n", "farm", Status.present, 30),
    ("cow,1970-01-01T00:30,market,\n", "market", Status.dead, 30),
    ("cow,1970-01-01T00:30,show,\n", "show", Status.dead, 30),
    ("cow,1970-01-01T00:40,,show\ncow,1970-01-01T00:30,market,\n", "show", Status.present, 40),
  )
  records = load_with_market(later + birth + sale)
  expect records.cow_at(records.end) == (place, status, since)
}

test "an animal is present from its birth, and at a market until it leaves or dies there" {
  records = load_with_market("{birth}{sale}cow,1970-01-01T00:30,market,{each("", "farm")}\n")
  expect records.cow_at(9) is none
  for minute in 10..20 { expect records.cow_at(minute) == ("farm", :present, 10) }
  for minute in 20..30 { expect records.cow_at(minute) == ("market", :present, 20) }
}

test "in a gap, an animal is present on a farm only in the minute of its arrival" {
  records = load_with_market("{birth}cow,1970-01-01T00:30,{each("", "market")},show\n")
  expect records.cow_at(10) == ("farm", :present, 10)
  for minute in 11..30 { expect records.cow_at(minute) == ("farm", :unknown, 10) }
  expect records.cow_at(30) == ("show", :present, 30)
}

test "an animal is never present at a market that its next move doesn't leave" {
  records = load_with_market(birth + sale + each("", "cow,1970-01-01T00:30,show,farm\n"))
  for minute in 20..30 { expect records.cow_at(minute) == ("market", :unknown, 20) }
}

test "a gap that begins and ends at one market is found there once, so it takes room once" {
  records = load_with_market("{birth}{sale}cow,1970-02-01T00:00,market,farm\n")
  expect records.gaps_at(PremisesId(1)).size == 1
}

test "an animal that moves after its death is dead until then" {
  records = load_with_market("{birth}cow,1970-01-01T00:15,farm,\n{sale}")
  for minute in 15..20 { expect records.cow_at(minute) == ("farm", :dead, 15) }
}

test "with no birth, an animal is counted where its first move starts" {
  records = load_with_market(each(sale, "cow,1970-01-01T00:20,farm,\n"))
  for minute in 0..19 { expect records.cow_at(minute) == ("farm", :unknown, none) }
  expect records.cow_at(19) == ("farm", :present, none)
}
