// How the screens word things.

pub fn dollars(amount: Int) -> Text { "${amount.with_commas()}" }

pub fn more_or_less(extra_cost: Int) -> Text {
  if extra_cost == 0 { return "The same" }
  "{dollars(extra_cost.abs())} {if extra_cost > 0 { "more" } else { "less" }}"
}

pub fn price_change(extra_cost: Int) -> Text {
  if extra_cost == 0 { return "The price is the same." }
  "This one costs {more_or_less(extra_cost)}."
}

expect price_change(1_300) == "This one costs $1,300 more."
expect price_change(-200) == "This one costs $200 less."

pub fn left_open(panels: [Int]) -> Text {
  last = panels.last() else return "No panel is left open."
  if panels.size == 1 { return "Panel {last} is left open." }
  "Panels {panels[..panels.size - 1].map(panel => "{panel}").join(", ")} and {last} are left open."
}

expect left_open([]) == "No panel is left open."
expect left_open([4, 9, 22]) == "Panels 4, 9 and 22 are left open."

pub fn place_in_line(ahead: Int?) -> Text {
  match ahead {
    none => "Passed"
    some(0) => "First in line"
    some(count) => "{count} ahead of them"
  }
}
