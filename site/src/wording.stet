// How the screens word things.

pub fn dollars(amount: Int) -> Text { "${amount.with_commas()}" }

pub fn more_or_less(extra_cost: Int) -> Text {
  if extra_cost == 0 { return "The same" }
  "{dollars(extra_cost.abs())} {if extra_cost > 0 { "more" } else { "less" }}"
}

pub fn price_change(extra_cost: Int) -> Text {
  if extra_cost == 0 { return "The price is the same." }
  "This one costs {more_or_less(extra_cost)}."
}

expect price_change(1_300) == "This one costs $1,300 more."
expect price_change(-200) == "This one costs $200 less."

// What a business does in a move. `from` is none for a newcomer.
pub fn move(from: Int?, to: Int) -> Text {
  held = from else return "takes panel {to} as a newcomer"
  "moves from panel {held} to panel {to}"
}

pub fn overtaken(first_in_line: Str, offered: Str) -> Text {
  "{first_in_line} is now first in line, but {offered} has the offer."
}

pub fn listed(items: [Text]) -> Text {
  if items.size < 2 { return items.join("") }
  "{items[..items.size - 1].join(", ")} and {items[items.size - 1]}"
}

pub fn left_open(panels: [Int]) -> Text {
  if panels.is_empty() { return "No panel is left open." }
  numbers = listed(panels.map(panel => "{panel}"))
  if panels.size == 1 { "Panel {numbers} is left open." } else { "Panels {numbers} are left open." }
}

expect left_open([]) == "No panel is left open."
expect left_open([4, 9, 22]) == "Panels 4, 9 and 22 are left open."

pub fn place_in_line(ahead: Int?) -> Text {
  match ahead {
    none => "Passed"
    some(0) => "First in line"
    some(count) => "{count} ahead of them"
  }
}
