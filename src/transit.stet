// Reads the list of premises where cattle aren't kept, such as markets and abattoirs.
import ./names

pub data NotAName { line: Size }

pub NotAName is Shown {
  fn text(self) -> LogLine { "the transit list, line {@line}: {names.rule()}" }
}

// It takes bytes, so that a line which isn't UTF-8 is refused by its number too.
pub fn parse(bytes: [u8]) -> Set<Text> fails NotAName {
  var transit_names = Set<Text>()
  for at, line in bytes.utf8_lossy().lines() {
    if line.is_blank() { continue }
    if not names.is_valid(line) { fail NotAName { line: at + 1 } }
    transit_names.add(line)
  }

  transit_names
}

expect parse("").is_empty()
expect parse("\u{feff}mart\r\n\r\n \t\nmart\nabattoir").keys() == ["mart", "abattoir"]

test "a line that isn't a name is refused by its number" {
  line = each("town market", "mart ", "mart,abattoir", "a".repeat(65))
  expect parse("mart\n\n{line}\n") fails NotAName { line: 3 }
  expect parse(concat(["mart\nmarch", [0xe9]])) fails NotAName { line: 2 }
}
