import ./records { birth, load_with_market, sale }

fn Records.cow_at(self, minute: Minute) -> (Str, Status, Minute?)? {
  seen = try last_seen(self, AnimalId(0), minute)
  (@premises_name(seen.premises), seen.status, seen.since)
}

test "an animal is last seen where its latest move leaves it, whatever came before" {
  (later, place, status, since) = each(
    ("", "market", Status.unknown, 20),
    ("cow,1970-01-01T00:30,market,farm\n", "farm", Status.present, 30),
    ("cow,1970-01-01T00:30,market,\n", "market", Status.dead, 30),
    ("cow,1970-01-01T00:30,show,\n", "show", Status.dead, 30),
    ("cow,1970-01-01T00:40,,show\ncow,1970-01-01T00:30,market,\n", "show", Status.present, 40),
  )
  records = load_with_market(later + birth + sale)
  expect records.cow_at(records.end) == (place, status, since)
}

test "an animal is present from its birth, and at a market until it leaves or dies there" {
  records = load_with_market("{birth}{sale}cow,1970-01-01T00:30,market,{each("", "farm")}\n")
  expect records.cow_at(9) is none
  for minute in 10..20 { expect records.cow_at(minute) == ("farm", :present, 10) }
  for minute in 20..30 { expect records.cow_at(minute) == ("market", :present, 20) }
}

test "in a gap, an animal is present on a farm only in the minute of its arrival" {
  records = load_with_market("{birth}cow,1970-01-01T00:30,{each("", "market")},show\n")
  expect records.cow_at(10) == ("farm", :present, 10)
  for minute in 11..30 { expect records.cow_at(minute) == ("farm", :unknown, 10) }
  expect records.cow_at(30) == ("show", :present, 30)
}

test "an animal is never present at a market that its next move doesn't leave" {
  records = load_with_market(birth + sale + each("", "cow,1970-01-01T00:30,show,farm\n"))
  for minute in 20..30 { expect records.cow_at(minute) == ("market", :unknown, 20) }
}

test "an animal that moves after its death is dead until then" {
  records = load_with_market("{birth}cow,1970-01-01T00:15,farm,\n{sale}")
  for minute in 15..20 { expect records.cow_at(minute) == ("farm", :dead, 15) }
}

test "with no birth, an animal is counted where its first move starts" {
  records = load_with_market(each(sale, "cow,1970-01-01T00:20,farm,\n"))
  for minute in 0..19 { expect records.cow_at(minute) == ("farm", :unknown, none) }
  expect records.cow_at(19) == ("farm", :present, none)
}
