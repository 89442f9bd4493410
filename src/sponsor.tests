import unicode

// In tests, a sponsor's id is their name.
pub fn placed(name: BusinessName, first_year: Year, panel: Int, wishes: List<Int> = []) -> Sponsor {
  Sponsor { id: name, name, place: :placed(Spot { panel, first_year }), wishes }
}

pub fn newcomer(name: BusinessName, ticket: Int) -> Sponsor {
  Sponsor { id: name, name, place: :waiting(Wait { ticket, since: Moment.epoch() }) }
}

test "a move keeps the first year and the better wishes, and counts as renewing" {
  moved = placed("Ace", 1990, 9, wishes: [1, 2, 3]).moved_to(2, 2027)
  expect moved.spot() == Spot { panel: 2, first_year: 1990, renewed_for: 2027 }
  expect moved.wishes == [1]
}

test "a newcomer's first year is the season in which they get a panel" {
  moved = Sponsor { ..newcomer("Zed", 1), wishes: [1, 2] }.moved_to(9, 2027)
  expect moved.first_year() == 2027 and moved.wishes == [1, 2]
  expect moved.wants(1) and not moved.wants(3)
}

test "someone who has left has no panel, and wants none" {
  gone = Sponsor { ..each(placed("Ace", 1990, 9, wishes: [1]), newcomer("Zed", 1)), left_in: 2027 }
  expect gone.panel() is none and not gone.wants(1)
}

// ## Names as they're typed

// `plain` is how a reader would spell the word.
table Word | typed: Str    | plain: Str {
  dunn     | "Dunn"        | "dunn"
  loud     | "DUNN"        | "dunn"
  longer   | "Dunne"       | "dunne"
  cafe     | "Cafe"        | "cafe"
  accented | "Caf\u{e9}"   | "cafe"
  marked   | "Cafe\u{301}" | "cafe"
  gino     | "Gino's"      | "gino's"
  curly    | "Gino’s"      | "gino's"
}

// The page shows each of these as a gap.
const gaps: List<Text> = [" ", "  ", "\t", "\r\n", "\u{a0}", " \u{2003}", "\u{2028}", " \u{200b} "]

// And these as nothing.
const unseen: List<Text> = [
  "",
  "\u{200b}",
  "\u{200d}",
  "\u{2060}",
  "\u{feff}",
  "\u{ad}",
  "\u{202e}",
]

data TypedWord { gap: u8, unseen: u8, word: Word }

fn as_typed(words: [TypedWord]) -> Text {
  words
    .map(it => "{gaps[it.gap % gaps.size]}{it.word.typed}{unseen[it.unseen % unseen.size]}")
    .join("")
}

fn as_read(words: [TypedWord]) -> Text { words.map(it => Text(it.word.plain)).join(" ") }

// The claims about the line use name_key too, so they wouldn't notice a mistake in it.
test "a name is compared as it reads, however it was typed" (words: List<TypedWord>) {
  expect name_key(unicode.trim(as_typed(words))) == as_read(words)
}

// ## Earlier books

test "any name or contact that fits still does on one line" (
  name: BusinessName,
  line: ContactLine,
  at: u8,
) {
  for gap in [" ", "\n", "\r\n", "\r", "\n\n", ", \n"] {
    if BusinessName.of("{name.first_bytes(at)}{gap}") is some(broken) {
      expect name_on_one_line(broken) == on_one_line(broken)
    }

    if ContactLine.of("{gap}{line.first_bytes(at)}") is some(broken) {
      expect contact_on_one_line(broken) == on_one_line(broken)
    }
  }
}
