const header = "animal,time,from,to\n"

test "columns are found by name, and a birth or a death has one blank end" {
  file =
    parse("to,note,from,time,animal\r\nfarm,,,1970-01-01T00:09,a\r\n,x,farm,1970-01-01T00:05,a\r\n")
  expect file.moves[AnimalId(0)] == [
    Move { time: 9, from: none, to: PremisesId(0) },
    Move { time: 5, from: PremisesId(0), to: none },
  ]
  expect file.end == 9
}

test "a bad line is refused by its number" {
  (row, fault) = each(
    (",2026-03-02T09:30,x,y", Fault.bad_name),
    ("a,2026-03-02T09:30,x,hill farm", Fault.bad_name),
    ("A,2026-03-02T09:30,x,y", Fault.two_spellings("a", "A")),
    ("a,2026-03-02T09:30,X,y", Fault.two_spellings("x", "X")),
    ("b,2026-03-02T09:30,Farm,fARM", Fault.two_spellings("Farm", "fARM")),
    ("a,2026-03-02,x,y", Fault.bad_time),
    ("a,2026-03-02T09:30,x,x", Fault.goes_nowhere),
    ("a,2026-03-02T09:30,,", Fault.goes_nowhere),
  )
  _ = parse("{header}a,2026-01-01T00:00,,x\n\n{row}\n") catch BadLine(bad) {
    expect bad == BadLine { line: 4, fault }
    return
  }

  panic("the file was accepted")
}

// In the last, a ditto mark runs into the quote that opens a later note.
const long_cells: [Str] = ["\"lame\nseen by vet\"", "\"\r\n\"", "\"\r\"", "\"\n\n\"lot 4\""]

test "a cell of several lines is refused by the line on which its row begins" {
  var cells: List<Text> = ["b", "2026-01-01T00:00", "", "x", ""]
  cells[each(0..cells.size)] = each(long_cells)
  text = "animal,time,from,to,note\na,2026-01-01T00:00,,x,\n\n{cells.join(",")}\nc,soon,,x,\n"
  expect parse(text) fails BadLine { line: 4, fault: :several_lines }
}

test "a cell of several lines is refused in the header, even with no row after it" {
  text = "animal,time,from,to,{each(long_cells)}\n{each("", "a,2026-01-01T00:00,,x,\n")}"
  expect parse(text) fails BadLine { line: 1, fault: :several_lines }
  expect parse("\u{feff}\n\r\n{text}") fails BadLine { line: 3, fault: :several_lines }
}

const whole_notes: [Str] = ["", `"lot 4, ""sold"""`]
const stray_quotes: [Str] = [`"`, `"lot 4`, `5'6"`, `"""`]

test "whatever its notes and line endings, a file that loads has a move for each line" {
  starts = ["animal,time,from,to", "a,2026-01-01T00:00,,x", "b,2026-01-01T00:00,,x"]
  var text = "", is_well_formed = true
  for at, start in starts {
    ending = if at == 0 { "" } else { each("\n", "\r\n", "\r") }
    note = each(whole_notes + stray_quotes)
    text.add("{ending}{start},{note}")
    is_well_formed = is_well_formed and whole_notes.has(note) and ending != "\r"
  }

  file = parse("{text}\n") catch _ {
    expect not is_well_formed
    return
  }

  expect file.moves.size == starts.size - 1
}

expect parse("animal,time,from\na,2026-03-02T09:30,x\n") fails BadLine {
  fault: :missing_column,
  ..,
}
